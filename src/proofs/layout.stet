// Facts about what a layout's pieces and cells are worth, which both solvers and the planner use.
part of layout

// The worth of a piece whose side is `along` in the direction that such a cut is measured in.
pub spec fn Layout.worth_along(self, direction: Direction, along: Int, across: Int) -> Int {
  if direction is :crosscut { @worth(along, across) } else { @worth(across, along) }
}

// A piece is worth at least any two that can be cut from it.
pub proof fn pair_is_no_better(
  layout: Layout,
  direction: Direction,
  a: Int,
  b: Int,
  whole: Int,
  across: Int,
) {
  require a + layout.shop.kerf + b <= whole, a <= whole, b <= whole
  claim layout.worth_along(direction, a, across) + layout.worth_along(direction, b, across)
    <= layout.worth_along(direction, whole, across)

  Shop { parts, kerf, .. } = layout.shop
  longer_is_no_worse(layout, direction, a, whole, across)
  longer_is_no_worse(layout, direction, b, whole, across)
  if a > 0 and b > 0 {
    if direction is :crosscut {
      optimum.no_crosscut_is_better(parts, kerf, whole, across, a)
    } else {
      optimum.no_rip_is_better(parts, kerf, across, whole, a)
    }
  }
}

pub proof fn longer_is_no_worse(
  layout: Layout,
  direction: Direction,
  along: Int,
  longer: Int,
  across: Int,
) {
  require along <= longer
  claim layout.worth_along(direction, along, across)
    <= layout.worth_along(direction, longer, across)
}

pub proof fn larger_is_no_worse(layout: Layout, length: Int, width: Int, longer: Int, wider: Int) {
  require length <= longer, width <= wider
  claim layout.worth(length, width) <= layout.worth(longer, wider)

  optimum.larger_is_no_worse(layout.shop.parts, layout.shop.kerf, length, width, longer, wider)
}

pub proof fn part_has_cell(layout: Layout, part: Part, length: Int, width: Int) {
  require layout.is_complete(),
    layout.shop.parts.has(part),
    layout.shop.can_make(part, length, width)
  claim layout.lengths.round_down(length) == length and layout.widths.round_down(width) == width

  axis.sum_is_size(layout.lengths, length)
}

proof fn rounding_loses_nothing(layout: Layout, length: Int, width: Int) {
  require layout.is_complete(),
    length <= layout.shop.largest.length,
    width <= layout.shop.largest.width
  claim layout.worth(length, width)
    == layout.worth(layout.lengths.round_down(length), layout.widths.round_down(width))
  decreases max(length, 0) + max(width, 0)

  if length <= 0 or width <= 0 { return }
  Shop { parts, kerf, largest } = layout.shop
  (lengths, widths) = (layout.lengths, layout.widths)
  (cell_length, cell_width) = (lengths.round_down(length), widths.round_down(width))
  best = layout.worth(cell_length, cell_width)
  larger_is_no_worse(layout, cell_length, cell_width, length, width)
  optimum.worth_is_attained(parts, kerf, length, width)

  prove every at in 1..length {
    layout.worth(at, width) + layout.worth(length - at - kerf, width) <= best
  } by {
    rounding_loses_nothing(layout, at, width)
    rounding_loses_nothing(layout, length - at - kerf, width)
    rounded_cut(layout, :crosscut, lengths, largest.length, length, at, cell_width)
  }

  prove every at in 1..width {
    layout.worth(length, at) + layout.worth(length, width - at - kerf) <= best
  } by {
    rounding_loses_nothing(layout, length, at)
    rounding_loses_nothing(layout, length, width - at - kerf)
    rounded_cut(layout, :rip, widths, largest.width, width, at, cell_length)
  }
}

proof fn rounded_cut(
  layout: Layout,
  direction: Direction,
  sums: Axis,
  limit: Int,
  whole: Int,
  at: Int,
  across: Int,
) {
  spec near = sums.round_down(at)
  spec far = sums.round_down(whole - at - layout.shop.kerf)

  require sums.is_closed(layout.shop.kerf, limit), 0 < at < whole <= limit

  claim layout.worth_along(direction, near, across) + layout.worth_along(direction, far, across)
    <= layout.worth_along(direction, sums.round_down(whole), across)

  kerf = layout.shop.kerf
  longer_is_no_worse(layout, direction, near, sums.round_down(whole), across)
  longer_is_no_worse(layout, direction, far, sums.round_down(whole), across)
  if near > 0 and far > 0 {
    axis.rounded_pair_fits(sums, kerf, limit, at, whole - at - kerf, whole)
    pair_is_no_better(layout, direction, near, far, sums.round_down(whole), across)
  }
}

// Whether no cut in this direction that leaves two pieces of some worth gives more than `value`.
pub spec fn Layout.beats_divisions(
  self,
  direction: Direction,
  along: Int,
  across: Int,
  value: Int,
) -> Bool {
  every at in 1..along {
    near = @worth_along(direction, at, across)
    far = @worth_along(direction, along - at - @shop.kerf, across)
    if near > 0 and far > 0 { near + far <= value }
  }
}

pub proof fn one_side_rounds_down(layout: Layout, length: Int, width: Int) {
  require layout.is_complete(),
    length <= layout.shop.largest.length,
    width <= layout.shop.largest.width
  claim layout.worth(length, width) == layout.worth(layout.lengths.round_down(length), width)
  claim layout.worth(length, width) == layout.worth(length, layout.widths.round_down(width))

  only_sums_matter(layout, layout.lengths.round_down(length), width)
}

pub spec fn Layout.cell_worth(self, column: Int, row: Int) -> Int {
  @worth(@lengths.sizes.get(column) else 0, @widths.sizes.get(row) else 0)
}

// Whether no part of this length, and at most this wide, is worth more than `value`.
pub spec fn Layout.beats_parts(self, length: Int, width: Int, value: Int) -> Bool {
  every part in @shop.parts {
    every narrower in 1..=width {
      if is_made_by(part, length, narrower) { part.value <= value }
    }
  }
}

// A piece is worth no more than a shorter one, a part, or a division into two pieces of some worth.
pub proof fn nothing_else_is_better(layout: Layout, length: Int, width: Int, value: Int) {
  require layout.worth(length - 1, width) <= value, layout.beats_parts(length, width, value)
  require layout.beats_divisions(:crosscut, length, width, value),
    layout.beats_divisions(:rip, width, length, value)
  claim layout.worth(length, width) <= value

  narrower_is_no_better(layout, length, width, value, width)
}

proof fn narrower_is_no_better(layout: Layout, length: Int, width: Int, value: Int, narrower: Int) {
  require layout.worth(length - 1, width) <= value, layout.beats_parts(length, width, value)
  require layout.beats_divisions(:crosscut, length, width, value),
    layout.beats_divisions(:rip, width, length, value)
  require narrower <= width
  claim layout.worth(length, narrower) <= value
  decreases max(narrower, 0)

  if narrower <= 0 { return }
  kerf = layout.shop.kerf
  optimum.worth_is_attained(layout.shop.parts, kerf, length, narrower)
  prove every at in 1..length {
    layout.worth(at, narrower) + layout.worth(length - at - kerf, narrower) <= value
  } by {
    larger_is_no_worse(layout, at, narrower, at, width)
    larger_is_no_worse(layout, length - at - kerf, narrower, length - at - kerf, width)
    larger_is_no_worse(layout, at, width, length - 1, width)
    larger_is_no_worse(layout, length - at - kerf, width, length - 1, width)
  }

  prove every at in 1..narrower {
    layout.worth(length, at) + layout.worth(length, narrower - at - kerf) <= value
  } by {
    narrower_is_no_better(layout, length, width, value, at)
    narrower_is_no_better(layout, length, width, value, narrower - at - kerf)
    larger_is_no_worse(layout, length, narrower - at - kerf, length, width - at - kerf)
  }
}

// A cut that trims a cell to one that's worth as much is a best one.
pub proof fn trim_is_best(layout: Layout, column: Int, row: Int, to_column: Int, to_row: Int) {
  spec rows = layout.widths.sizes.size

  require 0 <= to_column <= column < layout.lengths.sizes.size, 0 <= to_row <= row < rows
  require layout.cell_worth(to_column, to_row) == layout.cell_worth(column, row) > 0

  claim if to_column == column and to_row < row { layout.is_best_step(column, row, to_row) }
  claim if to_row == row and to_column < column {
    layout.is_best_step(column, row, rows + to_column)
  }

  (lengths, widths, kerf) = (layout.lengths.sizes, layout.widths.sizes, layout.shop.kerf)
  axis.sizes_rise(layout.lengths)
  pair_is_no_better(
    layout,
    :rip,
    widths[to_row],
    widths[row] - widths[to_row] - kerf,
    widths[row],
    lengths[column],
  )
  pair_is_no_better(
    layout,
    :crosscut,
    lengths[to_column],
    lengths[column] - lengths[to_column] - kerf,
    lengths[column],
    widths[row],
  )
}

pub proof fn cells_rise(layout: Layout, column: Int, row: Int, later_column: Int, later_row: Int) {
  require column <= later_column < layout.lengths.sizes.size,
    row <= later_row < layout.widths.sizes.size
  claim layout.cell_worth(column, row) <= layout.cell_worth(later_column, later_row)

  (lengths, widths) = (layout.lengths.sizes, layout.widths.sizes)
  if column >= 0 and row >= 0 {
    larger_is_no_worse(
      layout,
      lengths[column],
      widths[row],
      lengths[later_column],
      widths[later_row],
    )
  }
}
