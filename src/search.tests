import ./layout { Shop }
import ./model { TinyOrder }
import ./order { Count }
import ./parts { Part }

const example_parts: [u8] = embed "../example/parts.csv"

fn value_from(layout: Layout, counts: [Count], offcut: Dimensions) -> Int {
  model.value_within(good_plan(layout, Demand(layout.shop, counts), offcut), counts)
}

test "a large order from the example list averages at least 97% of three offcuts' best values" {
  set_time_limit(120s)
  list = parts.read_list(example_parts.utf8() else panic("the example is text"))
  largest = Dimensions { length: 24400, width: 12200 }
  layout = Layout(Shop { parts: list, kerf: 32, largest })
  var permille = 0
  for (length, width, best) in [(9000, 5000, 4150), (12000, 6000, 7160), (14000, 4500, 6040)] {
    value = value_from(layout, [2, 4, 1, 2, 2, 10, 6, 1], Dimensions { length, width })
    expect value <= best
    permille += 1000 * value / best
  }

  expect permille >= 3 * 970
}

test "a plan is only empty if no wanted part fits" {
  // Each of the others is worth more, and is just too long.
  list = List.filled_by(300, index => {
    size = Dimensions { length: 1000 + index / 30 + Int(index > 0), width: 10 }
    Part { name: "p{index}", size, value: if index == 0 { 1 } else { 100 }, grain: :length }
  })

  short = Part { ..list[0], size: Dimensions { length: 990, width: 10 } }
  largest = Dimensions { length: 1100, width: 10 }
  layout = Layout(Shop { parts: list + [short], kerf: 0, largest })
  counts = List.filled(300, Count(1)) + [0]
  expect value_from(layout, counts, Dimensions { length: 1000, width: 10 }) == 1
  expect value_from(layout, counts, Dimensions { length: 999, width: 10 }) == 0
}

test "panels that only just fit are made, wherever the offcut falls between the marks" {
  set_time_limit(120s)
  offcut = Dimensions { length: each(300..307), width: 100 }
  side = Part {
    name: "side",
    size: Dimensions { length: 200, width: 90 },
    value: 9000,
    grain: :length,
  }

  back = Part { ..side, name: "back", size: Dimensions { length: offcut.length - 201, width: 90 } }
  pin = Part { name: "pin", size: Dimensions { length: 10, width: 8 }, value: 50, grain: :length }
  largest = Dimensions { length: 400, width: 100 }
  layout = Layout(Shop { parts: [side, back, pin], kerf: 1, largest })
  expect value_from(layout, [1, 1, 20], offcut) == 2 * 9000 + 20 * 50
}

test "passing over pieces by their ceiling changes no value" (tiny: TinyOrder) {
  (layout, counts) = (Layout(tiny.shop()), tiny.counts())
  demand = Demand(layout.shop, counts)
  offcut = Dimensions { length: 9, width: 6 }
  var best = Trial.empty()
  for length in marks_to(marks(layout.lengths), offcut.length) {
    for width in marks_to(marks(layout.widths), offcut.width) {
      keep_best(
        edit best,
        trials_in(demand, Dimensions { length, width }),
        demand.footprint(offcut),
      )
    }
  }

  expect value_from(layout, counts, offcut) == best.value
}

test "a larger offcut never gets less, even where the search falls short" {
  set_time_limit(120s)
  layout = Layout(model.competitive_shop(1, 30, Dimensions { length: 190, width: 150 }))
  counts = List.filled(6, Count(each(3, 4))) + List.filled(6, Count(0))
  var values = List<Int>()
  for step in 0..24 {
    offcut = Dimensions { length: 166 + step, width: 138 + step / 2 }
    values.push(value_from(layout, counts, offcut))
  }

  expect values.is_sorted() and values[0] < values[23]
}
