type Short = Int where 1 <= it <= 70
type Kerf = Int where 0 <= it <= 5

test "the sizes are rows of parts with a kerf between each two" {
  axis = Axis([100, 250], 3, 360)
  expect axis.sizes == [0, 100, 203, 250, 306, 353]
  expect [0, 99, 100, 202, 203, 360].map(length => axis.index(length)) == [0, 0, 1, 1, 2, 5]
}

test "a measurement maps to the longest row of parts that fits in it" (
  sides: List<Short>,
  kerf: Kerf,
  half_limit: Short,
) {
  limit = 2 * half_limit
  axis = Axis(sides.map(side => Side(side)), kerf, limit)

  var longest = List<Int>()
  for room in 0..=limit {
    var best = 0
    for side in sides {
      if side > room { continue }
      rest = if room - side - kerf > 0 { longest[room - side - kerf] } else { 0 }
      best = max(best, if rest > 0 { side + kerf + rest } else { side })
    }

    longest.push(best)
    expect axis.sizes[axis.index(room)] == best
  }

  expect axis.sizes.size == Set.of(longest).size
}

test "saved words give the same axis, and impossible ones give none" {
  axis = Axis([10, 25], 3, 40)
  expect Axis.from_words(axis.words(), 40) == axis
  expect Axis.from_words(axis.words(), each(31, 37, 64)) is none
  expect Axis.from_words([1], 5) is none
}
