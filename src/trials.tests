import ./layout { Shop }
import ./model { TinyOrder }
import ./order { Count }
import ./parts { Part }
import ./trials/sawing { expect_sound }

test "a part that can be turned may fit more often than in either grid" {
  part = Part { name: "a", size: Dimensions { length: 3, width: 2 }, value: 1, grain: :any }
  shop = Shop { parts: [part], kerf: 0, largest: Dimensions { length: 6, width: 5 } }
  counts = [Count(9)]
  demand = Demand(shop, counts)
  expect demand.ceiling(shop.largest) == 5
  expect trials_in(demand, shop.largest).map(trial => trial.value).max() == 5
}

fn expect_sound_trials(shop: Shop, counts: [Count]) {
  demand = Demand(shop, counts)
  for trial in trials_in(demand, shop.largest) + singles(demand) {
    expect_sound(shop, demand, trial)
  }
}

test "a trial can be sawn, keeps within the counts and is worth what it says" (tiny: TinyOrder) {
  expect_sound_trials(tiny.shop(), tiny.counts())
}

test "so is one with many blocks, or large ones" {
  shop = model.competitive_shop(each(1, 2), 4, Dimensions { length: 150, width: 110 })
  expect_sound_trials(shop, List.filled(12, Count(each(1, 5, 17, 1_000_000))))
}
