// Why a cell's first step is also right for a piece that's a little larger.
part of planner

// Any cut that's a best one for a cell, and a trim to the cell, is a best one for a piece that's in
// it.
proof fn cell_stands_for(layout: Layout, size: Dimensions) {
  spec length = layout.lengths.round_down(size.length)
  spec width = layout.widths.round_down(size.width)
  spec best = layout.worth(length, width)
  spec kerf = layout.shop.kerf

  require layout.is_complete(), size.fits_in(layout.shop.largest)

  claim layout.worth(size.length, size.width) == best
  claim every at in 1..=length {
    if at < size.length
        and layout.worth(at, width) + layout.worth(length - at - kerf, width) == best {
      layout.worth(at, size.width) + layout.worth(size.length - at - kerf, size.width) == best
    }
  } by {
    only_sums_matter(layout, size.length, size.width)
    larger_is_no_worse(layout, at, width, at, size.width)
    larger_is_no_worse(layout, length - at - kerf, width, size.length - at - kerf, size.width)
    pair_is_no_better(layout, :crosscut, at, size.length - at - kerf, size.length, size.width)
  }

  claim every at in 1..=width {
    if at < size.width
        and layout.worth(length, at) + layout.worth(length, width - at - kerf) == best {
      layout.worth(size.length, at) + layout.worth(size.length, size.width - at - kerf) == best
    }
  } by {
    larger_is_no_worse(layout, length, at, size.length, at)
    larger_is_no_worse(layout, length, width - at - kerf, size.length, size.width - at - kerf)
    pair_is_no_better(layout, :rip, at, size.width - at - kerf, size.width, size.length)
  }

  claim every j in 0..layout.lengths.sizes.size {
    every i in 0..j { layout.lengths.sizes[i] < layout.lengths.sizes[j] }
  }

  claim every j in 0..layout.widths.sizes.size {
    every i in 0..j { layout.widths.sizes[i] < layout.widths.sizes[j] }
  }
}
