// Solves 32 neighbouring rows or columns of the table side by side, one in each vector lane.
//
// Along a strip only one side of the piece grows, so each lane is a knapsack in one dimension. Most
// cuts never need trying. A size is a *lead* if it's worth more than the size before it, and more
// than any way of dividing it in this direction. Any other near piece could be shrunk or divided at
// no loss, so some best plan is a run of leads, and the shortest of those is at most half the
// piece.
part proofs/strip

import ./axis { Axis }
import ./layout { Direction, Layout }
import ./units { Length, Value, max_value }

pub const lanes = 32

// For each lane, the value of a plan and the code of its first step. A value may be the sum of two,
// so it can be over the limit until it's settled.
pub data Choices { values: [u32; lanes] = [0; lanes], codes: [u32; lanes] = [0; lanes] }

// Some piece is worth more than `max_value`.
pub data TooValuable {}

type Lead { index: u32, size: u32 }

pub type Strip {
  first_cut_code: u32,
  values: List<[Value; lanes]> = [],  // for each size that's been settled
  leads: List<Lead> = [],  // the sizes that are leads in any lane, shortest first
  trim_codes: [u32; lanes],  // a cut at the shortest size that's worth as much as the latest one
}

pub fn Strip.new(first_cut_code: u32, size_count: Size) -> Strip {
  claim result.is_new(first_cut_code)

  var strip = Strip { first_cut_code, trim_codes: [first_cut_code; lanes] }
  strip.values.reserve(size_count)
  strip
}

// The best ways to divide a piece of this size in two. Every size that it could leave has to be
// settled already.
pub simd fn Strip.best_divisions(self, axis: Axis, kerf: Length, size: Length) -> Choices {
  claim if @has_leads_in_order() { @has_best_leads(axis, kerf, size, result) }

  var values = [u32(0); lanes], indexes = [u32(0); lanes]
  for tried, lead in @leads {
    invariant every k in 0..lanes {
      @is_best_lead(@leads[..tried], axis, kerf, size, k, values[k], indexes[k])
    }

    rest = size - kerf - lead.size
    if rest < lead.size { break }
    near = @values[lead.index]
    far = @values[axis.index(rest)]
    for k in 0..lanes {
      sum = u32(near[k]) + u32(far[k])
      indexes[k] = if sum > values[k] { lead.index } else { indexes[k] }
      values[k] = max(values[k], sum)
    }
  }

  for k in 0..lanes { indexes[k] += @first_cut_code }
  Choices { values, codes: indexes }
}

// In each lane, the more valuable choice, or `preferred` if they tie.
pub inline fn better_of(preferred: Choices, other: Choices) -> Choices {
  claim every k in 0..lanes {
    result.values[k] == max(preferred.values[k], other.values[k])
      and result.codes[k]
        == if other.values[k] > preferred.values[k] { other.codes[k] } else { preferred.codes[k] }
  }

  var best = Choices {}
  for k in 0..lanes {
    best.values[k] = max(preferred.values[k], other.values[k])
    best.codes[k] = if other.values[k] > preferred.values[k] {
      other.codes[k]
    } else {
      preferred.codes[k]
    }
  }

  best
}

// Records the next size, given its best divisions and its best choices of any other kind. If it's
// worth no more than a shorter size, its first step is a trim to that one.
pub simd fn Strip.settle(edit self, size: Length, divisions: Choices, others: Choices) -> Choices {
  claim fails == any k in 0..lanes { max(divisions.values[k], others.values[k]) > max_value }
  claim if succeeds { is_settling(old self, self, size, divisions, others, result) }

  index = u32(@values.size)
  var trims = Choices { codes: @trim_codes }
  if @values.last() is some(previous) {
    for k in 0..lanes { trims.values[k] = previous[k] }
  }

  best = better_of(trims, better_of(others, divisions))

  cut_here = @first_cut_code + index
  var leading_lanes = u32(0), highest = u32(0)
  for k in 0..lanes {
    @trim_codes[k] = if best.values[k] > trims.values[k] { cut_here } else { @trim_codes[k] }
    leading_lanes |= u32(best.values[k] > max(trims.values[k], divisions.values[k]))
    highest = max(highest, best.values[k])
  }

  if highest > max_value { fail TooValuable {} }
  if leading_lanes != 0 { @leads.push(Lead { index, size: u32(size) }) }

  var settled = [Value(0); lanes]
  for k in 0..lanes { settled[k] = best.values[k] }
  @values.push(settled)
  best
}

// Gathers one lane from each of up to 32 choices, which turns columns into rows and back.
pub inline fn transposed(tile: [Choices], lane: Size) -> Choices {
  require tile.size <= lanes, lane < lanes
  claim every k in 0..lanes {
    if k < tile.size {
      result.values[k] == tile[k].values[lane] and result.codes[k] == tile[k].codes[lane]
    } else {
      result.values[k] == 0
    }
  }

  var gathered = Choices {}
  for k, choices in tile {
    gathered.values[k] = choices.values[lane]
    gathered.codes[k] = choices.codes[lane]
  }

  gathered
}
