// The sizes, in one direction, at which the best plan can change.
//
// Push every part of a plan toward one edge, and each then ends at a sum of parts' sides with a
// kerf between each two. So a piece is worth no more than the largest such sum that fits in it.
import ./ranked_bits { RankedBits }
import ./units { Length, Side }

pub type Axis {
  bits: RankedBits,                  // has a one at each sum
  pub readonly sizes: List<Length>,  // 0, for a piece too small for any part, and then the sums
}

fn Axis.from_bits(take bits: RankedBits) -> Axis {
  var sizes: List<Length> = [0]
  sizes.append(bits.ones())
  Axis { bits, sizes }
}

// Finds the sums up to `limit`, using each side any number of times.
pub fn Axis.new(sides: [Side], kerf: Length, limit: Side) -> Axis {
  var is_sum = List.filled(limit + 1, false)
  for side in sides.sorted() {
    // A side that's a sum of shorter ones adds nothing.
    if side > limit or is_sum[side] { continue }
    is_sum[side] = true
    step = side + kerf
    for sum in step..=limit { is_sum[sum] |= is_sum[sum - step] }
  }

  Axis.from_bits(RankedBits.from_flags(is_sum))
}

// The bit vector, for saving.
pub fn Axis.words(self) -> List<u32> { @bits.words() }

// Returns none unless the words cover just the measurements up to `limit`, and 0 isn't a sum.
pub fn Axis.from_words(words: [u32], limit: Side) -> Axis? {
  if words.size != ranked_bits.words_needed(limit) { return none }
  bits = RankedBits.from_words(words)
  if bits.rank(0) > 0 or bits.rank(limit) < words.sum(word => word.count_ones()) { return none }
  Axis.from_bits(bits)
}

// The index of the largest size that's at most `measurement`, which can't be over the limit.
pub inline fn Axis.index(self, measurement: Size) -> Size { @bits.rank(measurement) }
