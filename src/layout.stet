// The shape of a shop's table: its rows and columns, and what its entries mean.
//
// There's a column for each length and a row for each width at which the best plan can change.
part proofs/layout

import ./axis { Axis }
import ./optimum { is_made_by }
import ./packed
import ./parts { Part }
import ./units { Dimensions, Length }

// `largest` is the largest offcut that the table covers.
pub data Shop { parts: List<Part>, kerf: Length, largest: Dimensions }

// The ways that a part can lie in the largest offcut.
pub fn Shop.orientations(self, part: Part) -> List<Dimensions> {
  claim every size: Dimensions { result.has(size) == @can_make(part, size.length, size.width) }

  part.orientations().filter(size => size.fits_in(@largest))
}

// The same for all the parts.
pub fn Shop.all_orientations(self) -> List<Dimensions> {
  claim every size in result {
    @has_side(:crosscut, size.length) and @has_side(:rip, size.width)
  }

  claim every part in @parts {
    (not @can_make(part, part.size.length, part.size.width) or result.has(part.size))
      and (not @can_make(part, part.size.width, part.size.length) or result.has(part.size.turned()))
  }

  sizes = @parts.flat_map(part => @orientations(part))

  sizes
}

pub spec fn Shop.can_make(self, part: Part, length: Int, width: Int) -> Bool {
  is_made_by(part, length, width) and length <= @largest.length and width <= @largest.width
}

// Whether some part can lie so that a cut in this direction would measure this side.
pub spec fn Shop.has_side(self, direction: Direction, side: Int) -> Bool {
  opaque

  any part in @parts {
    Dimensions { length, width } = part.size
    (@can_make(part, length, width) and side == if direction is :crosscut { length } else { width })
      or (@can_make(part, width, length)
        and side == if direction is :crosscut { width } else { length })
  }
}

// A crosscut goes across the grain and shortens a piece. A rip goes along it and narrows one.
pub type Direction = crosscut | rip

// The first thing to do with a piece. A cut gives the column or row of the size that it leaves on
// the near side, and either divides the piece or only trims it (see `is_trim`).
pub type Entry = scrap | part(index: Size) | cut(direction: Direction, index: Size)

pub data Layout { shop: Shop, lengths: Axis, widths: Axis }

// Whether there's a column and a row for every size at which the best plan can change.
pub spec fn Layout.is_complete(self) -> Bool {
  opaque

  Dimensions { length, width } = @shop.largest
  @lengths.ends_at(length)
    and @lengths.is_closed(@shop.kerf, length)
    and @widths.ends_at(width)
    and @widths.is_closed(@shop.kerf, width)
    and every part in @shop.parts {
      @has_cell_for(part, part.size.length, part.size.width)
        and @has_cell_for(part, part.size.width, part.size.length)
    }
}

spec fn Layout.has_cell_for(self, part: Part, length: Int, width: Int) -> Bool {
  if @shop.can_make(part, length, width) {
    @lengths.has(length) and @widths.has(width)
  } else {
    true
  }
}

// Whether it has no other sizes than sums of the parts' sides, with a kerf between each two.
pub spec fn Layout.has_only_sums(self, direction: Direction) -> Bool {
  opaque

  sums = if direction is :crosscut { @lengths } else { @widths }
  every size in 1..=units.max_length {
    if sums.has(size) {
      any side in 1..=size {
        @shop.has_side(direction, side) and (side == size or sums.has(size - @shop.kerf - side))
      }
    }
  }
}

// Whether it has all of those sizes, and no others.
pub spec fn Layout.is_exact(self) -> Bool {
  @is_complete() and @has_only_sums(:crosscut) and @has_only_sums(:rip)
}

pub spec fn Layout.worth(self, length: Int, width: Int) -> Int {
  optimum.worth(@shop.parts, @shop.kerf, length, width)
}

// A piece is worth just what its cell's size is, so no other size needs storing.
pub proof fn only_sums_matter(layout: Layout, length: Int, width: Int) {
  require layout.is_complete(),
    length <= layout.shop.largest.length,
    width <= layout.shop.largest.width
  claim layout.worth(length, width)
    == layout.worth(layout.lengths.round_down(length), layout.widths.round_down(width))

  rounding_loses_nothing(layout, length, width)
}

pub fn Layout.new(take shop: Shop) -> Layout {
  claim result.is_exact() and result.shop == old shop

  sizes = shop.all_orientations()
  lengths = Axis(sizes.map(size => size.length), shop.kerf, shop.largest.length)
  widths = Axis(sizes.map(size => size.width), shop.kerf, shop.largest.width)
  prove every size in sizes {
    if size.fits_in(shop.largest) { lengths.has(size.length) and widths.has(size.width) }
  }

  prove every size in 1..=units.max_length {
    if lengths.has(size) { size <= shop.largest.length }
  } by {
    axis.sum_is_size(lengths, size)
  }

  prove every size in 1..=units.max_length {
    if widths.has(size) { size <= shop.largest.width }
  } by {
    axis.sum_is_size(widths, size)
  }

  Layout { shop, lengths, widths }
}

pub fn Layout.column_count(self) -> Size { @lengths.sizes.size }

pub fn Layout.row_count(self) -> Size { @widths.sizes.size }

// The axis along which such a cut is measured.
pub fn Layout.axis(self, direction: Direction) -> read Axis {
  match direction {
    :crosscut => @lengths
    :rip => @widths
  }
}

// Whether the table's cut at `at` only trims a side this long, and leaves nothing to be used beyond
// it. One that divides the piece has the smaller half on its near side.
pub inline fn Layout.is_trim(self, at: Length, side: Length) -> Bool { 2 * at + @shop.kerf > side }

// Entries are numbered with a rip for each row, a crosscut for each column, and then the parts.
// A cut at size 0 would keep nothing, so it stands for scrap.
pub fn Layout.first_cut_code(self, direction: Direction) -> u32 {
  match direction {
    :rip => 0
    :crosscut => u32(@row_count())
  }
}

pub fn Layout.part_code(self, index: Size) -> u32 { u32(@row_count() + @column_count() + index) }

pub fn Layout.code_width(self) -> packed.Width {
  claim result == @code_bits()

  (@part_code(@shop.parts.size) - 1).bit_width()
}

// The same, for claims, which need an answer even if there are too many codes.
pub spec fn Layout.code_bits(self) -> packed.Width {
  opaque

  last_code = @widths.sizes.size + @lengths.sizes.size + @shop.parts.size - 1
  u32(last_code.clamp(1, u32.max_value())).bit_width()
}

// Returns none if no entry has this code.
pub fn Layout.entry(self, code: u32) -> Entry? {
  if code >= @part_code(@shop.parts.size) { return none }
  if code >= @part_code(0) { return :part(code - @part_code(0)) }
  direction: Direction = if code >= @first_cut_code(:crosscut) { :crosscut } else { :rip }
  index = code - @first_cut_code(direction)
  if index == 0 { :scrap } else { :cut(direction, index) }
}

// Whether some best plan for the cell starts as this code says. A worthless cell has to be scrap.
pub spec fn Layout.is_best_step(self, column: Int, row: Int, code: Int) -> Bool {
  opaque

  (lengths, widths) = (@lengths.sizes, @widths.sizes)
  if not (0 <= column < lengths.size and 0 <= row < widths.size) { return false }

  (length, width) = (lengths[column], widths[row])
  (crosscut, part) = (code - widths.size, code - widths.size - lengths.size)
  best = @worth(length, width)
  if best == 0 {
    code == 0 or crosscut == 0
  } else if 0 < code < row {
    @worth(length, widths[code]) + @worth(length, width - widths[code] - @shop.kerf) == best
  } else if 0 < crosscut < column {
    @worth(lengths[crosscut], width) + @worth(length - lengths[crosscut] - @shop.kerf, width)
      == best
  } else {
    0 <= part < @shop.parts.size
      and is_made_by(@shop.parts[part], length, width)
      and @shop.parts[part].value == best
  }
}
