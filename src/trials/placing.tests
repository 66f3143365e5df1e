import ../model
import ../order { Count }
import ../units { Dimensions }
import ./demand { Demand }
import ./sawing { expect_sound }

test "placing the parts in turn makes all that a roomy piece holds, in every style" {
  shop = model.competitive_shop(each(1, 2), 4, Dimensions { length: 300, width: 200 })
  counts = List.filled_by(12, index => Count(index % 5))
  demand = Demand(shop, counts)
  room = demand.footprint(shop.largest)
  var bench = Bench(demand, demand.shapes_that_fit(room), shop.largest)
  for style in styles {
    trial = fill(Trial.empty(), room, style, edit bench)
    expect trial.value == demand.ceiling(shop.largest)
    expect_sound(shop, demand, trial)
  }
}
