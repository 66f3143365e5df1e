type Short = Int where 1 <= it <= 20
type Kerf = Int where 0 <= it <= 3
data Item { size: Short, value: u8, is_in_last_lane: Bool }

const limit = 70

// Tries every cut at every length.
fn plain_knapsack(items: [Item], kerf: Int) -> List<Int> {
  var best = List.filled(limit + 1, 0)
  for room in 1..=limit {
    for item in items {
      if item.size <= room { best[room] = max(best[room], item.value) }
    }

    for near in 1..room - kerf {
      best[room] = max(best[room], best[near] + best[room - kerf - near])
    }
  }

  best
}

test "each lane solves its own knapsack" (items: List<Item>, kerf: Kerf) {
  axis = Axis(items.map(item => units.Side(item.size)), kerf, limit)
  first = plain_knapsack(items.filter(item => not item.is_in_last_lane), kerf)
  last = plain_knapsack(items.filter(item => item.is_in_last_lane), kerf)

  var strip = Strip(0, axis.sizes.size)
  for size in axis.sizes {
    var offers = Choices {}
    for item in items {
      lane = if item.is_in_last_lane { lanes - 1 } else { 0 }
      if item.size == size { offers.values[lane] = max(offers.values[lane], item.value) }
    }

    best = strip.settle(size, strip.best_divisions(axis, kerf, size), offers)
    expect best.values[0] == first[size] and best.values[lanes - 1] == last[size]
  }
}

test "a value over the limit is refused" {
  var strip = Strip(0, 2)
  _ = strip.settle(1, Choices {}, Choices { values: [max_value; lanes] })
  expect strip.settle(
    2,
    Choices { values: [max_value + 1; lanes] },
    Choices {},
  ) fails TooValuable {}
}
