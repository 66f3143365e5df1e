import ./layout { Shop }
import ./model { TinyOrder }
import ./parts { Part }

test "an order is small while its counts, each plus one, multiply to 2,000 or less" {
  expect are_few([1999, 0]) and are_few([9, 0, 9, 19]) and are_few([0])
  expect not are_few([2000]) and not are_few([2, 22, 28])
  expect not are_few(List.filled(100, Count(1_000_000)))
}

test "every offcut gets the most that any way of sawing gets within the counts" (tiny: TinyOrder) {
  (layout, counts, best) = (Layout(tiny.shop()), tiny.counts(), tiny.best_values())
  for offcut in model.every_offcut(layout.shop) {
    expect model.value_within(best_plan(layout, counts, offcut), counts)
      == best[offcut.length][offcut.width]
  }
}

test "counts that can't be reached lose nothing, however deep the pattern" {
  var shop = model.competitive_shop(each(1, 2, 3), 8, Dimensions { length: 70, width: 50 })
  shop.parts = shop.parts.sorted_by(part => -part.size.length * part.size.width)[..3].list()
  (layout, best) = (Layout(shop), model.best_values(shop))
  for length in 10..=70 by 10 {
    plan = best_plan(layout, [11, 11, 11], Dimensions { length, width: 50 })
    expect plan.value() == best[length][50]
  }
}

test "a piece is trimmed before it's divided, and its smaller half is finished first" {
  rail = Part { name: "rail", size: Dimensions { length: 30, width: 10 }, value: 5, grain: :length }
  block = Part { name: "block", size: Dimensions { length: 8, width: 8 }, value: 1, grain: :any }
  offcut = Dimensions { length: 60, width: 12 }
  plan = best_plan(Layout(Shop { parts: [rail, block], kerf: 3, largest: offcut }), [1, 1], offcut)
  expect plan.cuts.map(cut => "{cut.direction.name} {cut.at}")
    == ["rip 10", "crosscut 41", "crosscut 8", "rip 8"]
}
