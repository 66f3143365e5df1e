// The sizes, in one direction, at which the best plan can change.
//
// Push every part of a plan toward one edge, and each then ends at a sum of parts' sides with a
// kerf between each two. So a piece is worth no more than the largest such sum that fits in it.
part proofs/axis

import ./ranked_bits { RankedBits, is_one, lists_ones, ones_below }
import ./units { Length, Side }

pub type Axis {
  bits: RankedBits,                  // has a one at each sum
  pub readonly sizes: List<Length>,  // 0, for a piece too small for any part, and then the sums
}
  claim @sizes.size > 0 and @sizes[0] == 0 and not is_one(@bits.plain(), 0)
  claim lists_ones(@sizes[1..], @bits.plain(), 32 * @bits.plain().size)

// Whether this is one of the sums.
pub spec fn Axis.has(self, size: Int) -> Bool { is_one(@bits.plain(), size) }

// The index of the largest size that's at most `measurement`, or 0 if that's negative.
pub spec fn Axis.index_of(self, measurement: Int) -> Int {
  opaque

  claim 0 <= result < @sizes.size
  claim every index, size in @sizes { (index <= result) == (size <= max(measurement, 0)) }

  proof count_is_index(self, measurement)

  ones_below(@bits.plain(), measurement + 1)
}

pub spec fn Axis.round_down(self, measurement: Int) -> Int { @sizes[@index_of(measurement)] }

// Whether it takes every measurement up to `limit`, and has no size beyond that.
pub spec fn Axis.ends_at(self, limit: Int) -> Bool {
  @bits.plain().size == limit / 32 + 1 and every size in @sizes { size <= limit }
}

// Whether it has any two of its sums side by side, as far as `limit`.
pub spec fn Axis.is_closed(self, kerf: Int, limit: Int) -> Bool {
  opaque
  every a in 1..=limit {
    every b in 1..=limit {
      if @has(a) and @has(b) and a + kerf + b <= limit { @has(a + kerf + b) }
    }
  }
}

fn Axis.from_bits(take bits: RankedBits) -> Axis {
  proved require not is_one(bits.plain(), 0)
  claim result.bits.plain() == (old bits).plain()

  var sizes: List<Length> = [0]
  sizes.append(bits.ones())
  Axis { bits, sizes }
}

// Finds the sums up to `limit`, using each side any number of times.
pub fn Axis.new(sides: [Side], kerf: Length, limit: Side) -> Axis {
  claim result.ends_at(limit) and result.is_closed(kerf, limit)
  claim every side in sides {
    if side <= limit { result.has(side) }
  }

  // No size is stored that isn't such a sum.
  claim every size in 1..=limit {
    if result.has(size) {
      any side in sides { size == side or result.has(size - kerf - side) }
    }
  }

  var is_sum = List.filled(limit + 1, false)
  in_order = sides.sorted()
  for done, side in in_order {
    invariant is_sum.size == limit + 1 and not is_sum[0] and are_closed(is_sum, kerf)
    invariant every i in 0..done {
      if in_order[i] <= limit { is_sum[in_order[i]] }
    }

    // A side that's a sum of shorter ones adds nothing.
    if side > limit or is_sum[side] { continue }
    spec before = is_sum
    is_sum[side] = true
    step = side + kerf
    for sum in step..limit + 1 {
      invariant is_sum.size == limit + 1 and not is_sum[0]

      is_sum[sum] |= is_sum[sum - step]
    }

    proof one_more_side(before, is_sum, sides, side, kerf)
  }

  Axis.from_bits(RankedBits.from_flags(is_sum))
}

// The bit vector, for saving.
pub fn Axis.words(self) -> List<u32> { @bits.words() }

// Returns none unless the words cover just the measurements up to `limit`, and 0 isn't a sum.
pub fn Axis.from_words(words: [u32], limit: Side) -> Axis? {
  claim if result is some(axis) { axis.ends_at(limit) and axis.bits.plain() == words }

  if words.size != ranked_bits.words_needed(limit) { return none }
  bits = RankedBits.from_words(words)
  if bits.rank(0) > 0 or bits.rank(limit) < words.sum(word => word.count_ones()) { return none }
  proof ranked_bits.count_of_words(words, words.size)
  proof ranked_bits.counts_grow(words)
  Axis.from_bits(bits)
}

// The index of the largest size that's at most `measurement`, which can't be over the limit.
pub inline fn Axis.index(self, measurement: Size) -> Size {
  claim result == @index_of(measurement)

  @bits.rank(measurement)
}
