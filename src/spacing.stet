// The fixed sizes of the pieces that the search makes its trials in (see search.stet).
import ./axis { Axis }
import ./units { Side }

// The pieces are no further apart than this, wherever there's a size between them.
pub fn step_up(side: Int) -> Int { side + side / 50 }

// The axis's sizes, thinned out wherever they're under 2% apart. The last is always kept.
pub fn marks(axis: Axis) -> List<Side> {
  var kept = List<Side>(), reach = 0
  for index in 1..axis.sizes.size {
    if axis.sizes.get(index + 1) is some(next) and next <= reach { continue }
    size = axis.sizes[index]
    kept.push(size)
    reach = step_up(size)
  }

  kept
}

// The marks as far as the first one that's at least this long.
pub fn marks_to(all: [Side], side: Side) -> [Side] {
  all.first_items(all.count(mark => mark < side) + 1)
}
