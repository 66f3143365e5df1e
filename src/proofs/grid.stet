// What a piece is worth when it's measured in positions, and how those map to the table's cells.
part of grid

pub spec fn Ruler.size_at(self, position: Int) -> Int { position * @step - @kerf }

pub spec fn Ruler.position_of(self, size: Int) -> Int { (size + @kerf) / @step }

// The column or row of a position, or 0 before the first.
pub spec fn Ruler.index(self, position: Int) -> Int { @indexes.get(position) else 0 }

// A band's first position, or the one after the last.
pub spec fn Ruler.start(self, band: Int) -> Int { min(band * @band, @indexes.size) }

pub spec fn Ruler.bands(self) -> Int { (@indexes.size + @band - 1) / @band }

pub spec fn Ruler.before(self, band: Int) -> Int { @index(@start(band) - 1) }

pub spec fn Ruler.has_band_sizes(self, sizes: [u8]) -> Bool {
  sizes.size == @bands()
    and every band in 0..=sizes.size { tiles.total(sizes, band) == @before(band) }
}

pub proof fn bands_cover(ruler: Ruler, band: Int) {
  require 0 <= band
  claim (band < ruler.bands()) == (band * ruler.band < ruler.indexes.size)
  claim (band + 1 < ruler.bands()) == (band * ruler.band + ruler.band < ruler.indexes.size)
}

proof fn divides_too(n: Int, divisor: Int, smaller: Int) {
  require 0 <= n, 0 < divisor, 0 < smaller, n % divisor == 0, divisor % smaller == 0
  claim n % smaller == 0
}

// A layout with its grid.
pub spec data Sheet { layout: Layout, grid: Grid }

pub spec fn Sheet.is_right(self) -> Bool {
  @layout.is_exact()
    and @grid.lengths.measures(@layout, :crosscut)
    and @grid.widths.measures(@layout, :rip)
}

pub spec fn Sheet.ruler(self, direction: Direction) -> Ruler {
  if direction is :crosscut { @grid.lengths } else { @grid.widths }
}

spec fn Sheet.sums(self, direction: Direction) -> Axis {
  if direction is :crosscut { @layout.lengths } else { @layout.widths }
}

pub spec fn Sheet.has(self, x: Int, y: Int) -> Bool {
  x < @grid.lengths.indexes.size and y < @grid.widths.indexes.size
}

pub spec fn Sheet.value(self, x: Int, y: Int) -> Int {
  opaque

  claim result >= 0 and if x <= 0 or y <= 0 { result == 0 } else { true }

  @layout.worth(@grid.lengths.size_at(x), @grid.widths.size_at(y))
}

pub spec fn Sheet.value_along(self, direction: Direction, along: Int, across: Int) -> Int {
  if direction is :crosscut { @value(along, across) } else { @value(across, along) }
}

pub spec fn Sheet.is_corner(self, x: Int, y: Int) -> Bool {
  @value(x, y) > @value(x - 1, y) and @value(x, y) > @value(x, y - 1)
}

// Whether a cut at this position gives at least this value.
pub spec fn Sheet.is_cut(
  self,
  direction: Direction,
  along: Int,
  across: Int,
  cut: Int,
  value: Int,
) -> Bool {
  0 < cut < along
    and value <= @value_along(direction, cut, across) + @value_along(direction, along - cut, across)
}

pub spec fn Sheet.has_best_cut(self, direction: Direction, along: Int, across: Int) -> Bool {
  opaque

  any cut in 1..along {
    @is_cut(direction, along, across, cut, @value_along(direction, along, across))
  }
}

pub spec fn Sheet.is_part(self, part: parts.Part, x: Int, y: Int) -> Bool {
  is_made_by(part, @grid.lengths.size_at(x), @grid.widths.size_at(y))
}

pub proof fn values_rise(sheet: Sheet, x: Int, y: Int, later_x: Int, later_y: Int) {
  about sheet.value(x, y), sheet.value(later_x, later_y)
  claim if x <= later_x and y <= later_y { sheet.value(x, y) <= sheet.value(later_x, later_y) }

  (lengths, widths) = (sheet.grid.lengths, sheet.grid.widths)
  if x <= later_x and y <= later_y {
    larger_is_no_worse(
      sheet.layout,
      lengths.size_at(x),
      widths.size_at(y),
      lengths.size_at(later_x),
      widths.size_at(later_y),
    )
  }
}

pub proof fn values_add(sheet: Sheet, direction: Direction, a: Int, b: Int, across: Int) {
  require sheet.is_right(), 0 <= a, 0 <= b
  claim sheet.value_along(direction, a, across) + sheet.value_along(direction, b, across)
    <= sheet.value_along(direction, a + b, across)

  ruler = sheet.ruler(direction)
  other = if direction is :crosscut { sheet.grid.widths } else { sheet.grid.lengths }
  pair_is_no_better(
    sheet.layout,
    direction,
    ruler.size_at(a),
    ruler.size_at(b),
    ruler.size_at(a + b),
    other.size_at(across),
  )
}

// Every sum is a whole number of steps, and at least a band of them.
proof fn sum_has_position(sheet: Sheet, direction: Direction, size: Int) {
  spec ruler = sheet.ruler(direction)

  require sheet.is_right(), sheet.sums(direction).has(size)

  claim ruler.size_at(ruler.position_of(size)) == size and ruler.band <= ruler.position_of(size)

  decreases max(size, 0)

  sums = sheet.sums(direction)
  axis.sum_is_size(sums, size)
  unfold ruler.measures(sheet.layout, direction)
  prove every length in 1..=size {
    if sheet.layout.shop.has_side(direction, length)
        and (length == size or sums.has(size - ruler.kerf - length)) {
      (size + ruler.kerf) % ruler.step == 0 and ruler.band * ruler.step <= size + ruler.kerf
    }
  } by {
    if length != size {
      rest = size - ruler.kerf - length
      sum_has_position(sheet, direction, rest)
    }
  }
}

proof fn position_is_in_range(sheet: Sheet, direction: Direction, position: Int) {
  spec ruler = sheet.ruler(direction)

  require sheet.is_right()

  claim (position < ruler.indexes.size)
    == (ruler.size_at(position) <= side(sheet.layout.shop.largest, direction))
  claim if position < ruler.indexes.size {
    ruler.index(position) == sheet.sums(direction).index_of(ruler.size_at(position))
  }
}

pub proof fn position_has_cell(sheet: Sheet, x: Int, y: Int) {
  spec column = sheet.grid.lengths.index(x)
  spec row = sheet.grid.widths.index(y)

  require sheet.is_right(), sheet.has(x, y)

  claim sheet.value(x, y) == sheet.layout.cell_worth(column, row)
  claim column < sheet.layout.lengths.sizes.size and row < sheet.layout.widths.sizes.size

  only_sums_matter(sheet.layout, sheet.grid.lengths.size_at(x), sheet.grid.widths.size_at(y))
}

pub proof fn indexes_rise(sheet: Sheet, direction: Direction, position: Int, later: Int) {
  spec ruler = sheet.ruler(direction)

  require sheet.is_right(), position <= later < ruler.indexes.size

  claim ruler.index(position) <= ruler.index(later)
}

// The first position of a column or a row.
pub spec fn Sheet.position(self, direction: Direction, index: Int) -> Int {
  @ruler(direction).position_of(@sums(direction).sizes.get(index) else 0)
}

pub proof fn index_has_position(sheet: Sheet, direction: Direction, index: Int) {
  spec ruler = sheet.ruler(direction)
  spec position = sheet.position(direction, index)

  require sheet.is_right(),
    0
      < index
      < if direction is :crosscut {
        sheet.layout.lengths.sizes.size
      } else {
        sheet.layout.widths.sizes.size
      }

  claim ruler.band <= position < ruler.indexes.size
    and ruler.index(position) == index
    and ruler.index(position - 1) < index

  sums = sheet.sums(direction)
  axis.size_is_sum(sums, index)
  sum_has_position(sheet, direction, sums.sizes[index])
  unfold sheet.layout.is_complete()
  position_is_in_range(sheet, direction, position)
  position_is_in_range(sheet, direction, position - 1)
}

// No part is in the first band.
pub proof fn first_band_is_worthless(sheet: Sheet, x: Int, y: Int) {
  require sheet.is_right(), sheet.has(x, y), sheet.value(x, y) > 0
  claim sheet.grid.lengths.band <= x and sheet.grid.widths.band <= y

  (column, row) = (sheet.grid.lengths.index(x), sheet.grid.widths.index(y))
  position_has_cell(sheet, x, y)
  index_has_position(sheet, :crosscut, column)
  if x < sheet.position(:crosscut, column) {
    indexes_rise(sheet, :crosscut, x, sheet.position(:crosscut, column) - 1)
  }
}

// The part of a piece that's past a whole number of steps is worthless.
proof fn only_steps_matter(sheet: Sheet, direction: Direction, size: Int, across: Int) {
  spec ruler = sheet.ruler(direction)
  spec other = if direction is :crosscut { sheet.grid.widths } else { sheet.grid.lengths }

  require sheet.is_right(),
    0 <= size + ruler.kerf,
    size <= side(sheet.layout.shop.largest, direction),
    across < other.indexes.size

  claim sheet.layout.worth_along(direction, size, other.size_at(across))
    <= sheet.value_along(direction, ruler.position_of(size), across)

  sums = sheet.sums(direction)
  rounded = sums.round_down(size)
  if direction is :crosscut {
    one_side_rounds_down(sheet.layout, size, other.size_at(across))
  } else {
    one_side_rounds_down(sheet.layout, other.size_at(across), size)
  }

  if rounded > 0 {
    sum_has_position(sheet, direction, rounded)
    prove sheet.layout.worth_along(direction, rounded, other.size_at(across))
      == sheet.value_along(direction, ruler.position_of(rounded), across)
  }
}

// A corner's best plan is a part, or starts with a cut at a position.
pub proof fn corner_has_step(sheet: Sheet, x: Int, y: Int) {
  require sheet.is_right(), sheet.has(x, y), sheet.is_corner(x, y)
  claim sheet.has_best_cut(:crosscut, x, y)
    or sheet.has_best_cut(:rip, y, x)
    or any part in sheet.layout.shop.parts {
      sheet.is_part(part, x, y) and part.value == sheet.value(x, y)
    }

  layout = sheet.layout
  (length, width, kerf) =
    (sheet.grid.lengths.size_at(x), sheet.grid.widths.size_at(y), layout.shop.kerf)
  optimum.worth_is_attained(layout.shop.parts, kerf, length, width)
  prove every at in 1..length {
    if layout.worth(at, width) + layout.worth(length - at - kerf, width) == sheet.value(x, y) {
      sheet.has_best_cut(:crosscut, x, y)
    }
  } by {
    cut_has_position(sheet, :crosscut, x, y, at)
  }

  prove every at in 1..width {
    if layout.worth(length, at) + layout.worth(length, width - at - kerf) == sheet.value(x, y) {
      sheet.has_best_cut(:rip, y, x)
    }
  } by {
    cut_has_position(sheet, :rip, y, x, at)
  }
}

proof fn cut_has_position(sheet: Sheet, direction: Direction, along: Int, across: Int, at: Int) {
  spec ruler = sheet.ruler(direction)
  spec other = if direction is :crosscut { sheet.grid.widths } else { sheet.grid.lengths }
  spec rest = ruler.size_at(along) - at - sheet.layout.shop.kerf
  spec value = sheet.value_along(direction, along, across)

  require sheet.is_right(),
    along < ruler.indexes.size,
    across < other.indexes.size,
    0 < at < ruler.size_at(along)
  require value > sheet.value_along(direction, along - 1, across)
  require value
    == sheet.layout.worth_along(direction, at, other.size_at(across))
      + sheet.layout.worth_along(direction, rest, other.size_at(across))

  claim sheet.has_best_cut(direction, along, across)

  only_steps_matter(sheet, direction, at, across)
  only_steps_matter(sheet, direction, rest, across)
}

// A corner's best cut, or its part, is a best first step for its cell.
pub proof fn cut_is_best_step(sheet: Sheet, direction: Direction, x: Int, y: Int, cut: Int) {
  spec along = if direction is :crosscut { x } else { y }
  spec across = if direction is :crosscut { y } else { x }
  spec first_code = if direction is :crosscut { sheet.layout.widths.sizes.size } else { 0 }
  spec column = sheet.grid.lengths.index(x)
  spec row = sheet.grid.widths.index(y)

  require sheet.is_right(),
    sheet.has(x, y),
    sheet.is_corner(x, y),
    sheet.is_cut(direction, along, across, cut, sheet.value(x, y))

  claim sheet.layout.is_best_step(column, row, first_code + sheet.ruler(direction).index(cut))

  (layout, ruler, sums) = (sheet.layout, sheet.ruler(direction), sheet.sums(direction))
  (kerf, limit) = (layout.shop.kerf, side(layout.shop.largest, direction))
  position_has_cell(sheet, x, y)
  if direction is :crosscut {
    position_has_cell(sheet, cut, y)
    position_has_cell(sheet, x - cut, y)
  } else {
    position_has_cell(sheet, x, cut)
    position_has_cell(sheet, x, y - cut)
  }

  prove sheet.value_along(direction, cut, across) <= sheet.value_along(direction, along - 1, across)
  prove sheet.value_along(direction, along - cut, across)
    <= sheet.value_along(direction, along - 1, across)
  position_is_in_range(sheet, direction, along)
  position_is_in_range(sheet, direction, cut)
  position_is_in_range(sheet, direction, along - cut)
  (near, far, whole) = (
    sums.sizes[ruler.index(cut)],
    sums.sizes[ruler.index(along - cut)],
    sums.sizes[ruler.index(along)],
  )
  axis.rounded_pair_fits(
    sums,
    kerf,
    limit,
    ruler.size_at(cut),
    ruler.size_at(along - cut),
    ruler.size_at(along),
  )
  breadth = if direction is :crosscut {
    layout.widths.sizes[row]
  } else {
    layout.lengths.sizes[column]
  }

  longer_is_no_worse(layout, direction, far, whole - near - kerf, breadth)
  pair_is_no_better(layout, direction, near, whole - near - kerf, whole, breadth)
}

pub proof fn part_is_best_step(sheet: Sheet, index: Int, x: Int, y: Int) {
  spec layout = sheet.layout
  spec code = layout.widths.sizes.size + layout.lengths.sizes.size + index
  spec column = sheet.grid.lengths.index(x)
  spec row = sheet.grid.widths.index(y)

  require sheet.is_right(),
    sheet.has(x, y),
    0 <= index < layout.shop.parts.size,
    sheet.is_part(layout.shop.parts[index], x, y)

  claim layout.shop.parts[index].value <= sheet.value(x, y)
  claim if layout.shop.parts[index].value == sheet.value(x, y) > 0 {
    layout.is_best_step(column, row, code)
  }

  (length, width) = (sheet.grid.lengths.size_at(x), sheet.grid.widths.size_at(y))
  part_has_cell(layout, layout.shop.parts[index], length, width)
}

// The parts that can be made are just those that are at positions.
pub proof fn part_has_position(sheet: Sheet, part: parts.Part, length: Int, width: Int) {
  spec x = sheet.grid.lengths.position_of(length)
  spec y = sheet.grid.widths.position_of(width)

  require sheet.is_right(),
    sheet.layout.shop.parts.has(part),
    sheet.layout.shop.can_make(part, length, width)

  claim sheet.has(x, y)
    and x >= 0
    and y >= 0
    and sheet.grid.lengths.size_at(x) == length
    and sheet.grid.widths.size_at(y) == width

  sum_has_position(sheet, :crosscut, length)
  sum_has_position(sheet, :rip, width)
}

pub proof fn part_can_be_made(sheet: Sheet, part: parts.Part, x: Int, y: Int) {
  spec length = sheet.grid.lengths.size_at(x)
  spec width = sheet.grid.widths.size_at(y)

  require sheet.is_right(), sheet.has(x, y), sheet.is_part(part, x, y)

  claim sheet.layout.shop.can_make(part, length, width)
  claim sheet.grid.lengths.position_of(length) == x and sheet.grid.widths.position_of(width) == y
}

// A strip's first position in its band.
pub spec fn Ruler.strip_start(self, strip: Int) -> Int {
  opaque

  claim if strip == 0 { result == 0 } else { strip < 0 or result > 0 }

  strip * (1 << @strip_shift)
}

pub spec fn Ruler.strips(self, size: Int) -> Int { size.ceil_div(1 << @strip_shift) }

pub proof fn strips_cover(ruler: Ruler, size: Int, strip: Int) {
  require 0 <= strip, 0 <= size
  claim ruler.strip_start(strip) == strip << ruler.strip_shift
    and ruler.strip_start(strip) == strip * (1 << ruler.strip_shift)
    and ruler.strip_start(strip + 1) == (strip + 1) * (1 << ruler.strip_shift)
    and ruler.strip_start(strip) < ruler.strip_start(strip + 1)
    and (strip < ruler.strips(size)) == (ruler.strip_start(strip) < size)
}

pub proof fn place_has_strip(ruler: Ruler, place: Int, strip: Int) {
  require 0 <= place, 0 <= strip
  claim (strip <= place >> ruler.strip_shift) == (ruler.strip_start(strip) <= place)
    and (place >> ruler.strip_shift <= strip) == (place < ruler.strip_start(strip + 1))
}
