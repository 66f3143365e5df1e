// Why counting ones gives a size's index, and why adding one side at a time finds every sum.
part of axis

proof fn count_is_index(axis: Axis, measurement: Int) {
  spec count = ones_below(axis.bits.plain(), measurement + 1)
  claim count < axis.sizes.size
  claim every index, size in axis.sizes { (index <= count) == (size <= max(measurement, 0)) }

  words = axis.bits.plain()
  ranked_bits.counts_grow(words)
  ranked_bits.count_over_zeros(words, 32 * words.size, max(measurement + 1, 32 * words.size))
}

// The sizes rise, and all but the first are sums.
pub proof fn size_is_sum(axis: Axis, index: Int) {
  require 0 <= index < axis.sizes.size
  claim axis.index_of(axis.sizes[index]) == index
  claim (index > 0) == axis.has(axis.sizes[index]) and (index > 0) == (axis.sizes[index] > 0)
}

pub proof fn sum_is_size(axis: Axis, size: Int) {
  require axis.has(size)
  claim size > 0 and axis.sizes[axis.index_of(size)] == size

  index = axis.index_of(size)
  words = axis.bits.plain()
  prove index == ones_below(words, size) + 1
}

pub proof fn sizes_rise(axis: Axis) {
  claim every j in 0..axis.sizes.size {
    every i in 0..j { axis.sizes[i] < axis.sizes[j] }
  }
}

spec fn are_closed(is_sum: [Bool], kerf: Length) -> Bool {
  every a in 1..is_sum.size {
    every b in 1..is_sum.size {
      if is_sum[a] and is_sum[b] and a + kerf + b < is_sum.size { is_sum[a + kerf + b] }
    }
  }
}

spec fn is_explained(is_sum: [Bool], sides: [Side], kerf: Length, size: Int) -> Bool {
  any side in sides {
    size == side or (0 <= size - kerf - side < is_sum.size and is_sum[size - kerf - side])
  }
}

spec fn has_side_added(before: [Bool], after: [Bool], side: Side, kerf: Length) -> Bool {
  after.size == before.size and every size in 0..after.size {
    after[size]
      == (before[size] or size == side or (side + kerf <= size and after[size - side - kerf]))
  }
}

proof fn one_more_side(before: [Bool], after: [Bool], sides: [Side], side: Side, kerf: Length) {
  require has_side_added(before, after, side, kerf), are_closed(before, kerf), sides.has(side)
  require after.size > 0, not after[0]
  require every size in 1..before.size {
    if before[size] { is_explained(before, sides, kerf, size) }
  }

  claim are_closed(after, kerf)
  claim every size in 1..after.size {
    if after[size] { is_explained(after, sides, kerf, size) }
  }
}

// Two pieces that fit side by side still do once all three sizes are rounded down.
pub proof fn rounded_pair_fits(axis: Axis, kerf: Length, limit: Int, a: Int, b: Int, whole: Int) {
  require axis.is_closed(kerf, limit), a + kerf + b <= whole <= limit
  require axis.round_down(a) > 0, axis.round_down(b) > 0
  claim axis.round_down(a) + kerf + axis.round_down(b) <= axis.round_down(whole)

  sum_is_size(axis, axis.round_down(a) + kerf + axis.round_down(b))
}
