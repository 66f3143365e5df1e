// The positions on which corners are solved (see shelf.stet), and their division into bands and
// strips. A tile is a band of lengths by a band of widths.
part proofs/grid

import ./axis { Axis }
import ./layout {
  Direction, Layout, larger_is_no_worse, longer_is_no_worse, part_has_cell, one_side_rounds_down,
  only_sums_matter, pair_is_no_better,
}
import ./optimum { is_made_by }
import ./parts
import ./shelf { BandSize }
import ./tiles
import ./units { Dimensions, Length }

// The positions in one direction.
pub type Ruler {
  kerf: Length,
  step: Int where it > 0,
  pub readonly band: BandSize,
  pub readonly strip_shift: Int where 0 <= it <= 8,  // a strip has 2 to this power positions
  pub readonly indexes: List<u16>,  // for each position, the column or row that it maps to
}

// `density` is the most that any part is worth for each cell of positions that it covers.
pub data Grid { lengths: Ruler, widths: Ruler, density: F64 }

// Whether every part's side is a whole number of its steps, and at least a band of them, and each
// position up to the largest offcut's maps to its own column or row.
pub spec fn Ruler.measures(self, layout: Layout, direction: Direction) -> Bool {
  opaque

  claim if result { 0 < @indexes.size <= max_positions }

  sums = if direction is :crosscut { layout.lengths } else { layout.widths }
  @kerf == layout.shop.kerf
    and @indexes.size == (side(layout.shop.largest, direction) + @kerf) / @step + 1
    and @indexes.size <= max_positions
    and (every position, index in @indexes { index == sums.index_of(@size_at(position)) })
    and every length in 1..=units.max_length {
      if layout.shop.has_side(direction, length) {
        (length + @kerf) % @step == 0 and @band * @step <= length + @kerf
      }
    }
}

const max_positions = 1 << 16

// Returns none if there's no part to make, or if a position or a value might be too large for the
// solver's numbers. Tests pass a small `max_band`, to have many tiles in a small table.
pub fn Grid.of(layout: Layout, max_band: BandSize = shelf.max_band) -> Grid? {
  claim if result is some(grid) {
    grid.lengths.measures(layout, :crosscut) and grid.widths.measures(layout, :rip)
  }

  shop = layout.shop
  sizes = shop.all_orientations()
  if sizes.is_empty() { return none }

  // A wide strip knows less about the values that it has to beat, and a narrow one has more to do
  // for each piece. Corners are closer together if the parts are small or many. The 6.5 is from
  // timing, and only matters to within a factor of two.
  typical_side = (F64(sizes.sum(size => size.length * size.width)) / F64(sizes.size)).sqrt()
  spacing = typical_side / (6.5 * F64(sizes.size).sqrt())
  stretch = (F64(shop.largest.length) / F64(shop.largest.width)).sqrt()

  lengths = try Ruler.of(layout, :crosscut, sizes, max_band, spacing * stretch)
  widths = try Ruler.of(layout, :rip, sizes, max_band, spacing / stretch)

  var density = 0.0
  for part in shop.parts {
    for size in shop.orientations(part) {
      cells = lengths.position(size.length) * widths.position(size.width)
      density = max(density, F64(part.value) / F64(cells))
    }
  }

  if density * F64(lengths.indexes.size * widths.indexes.size) > F64(units.max_value) {
    return none
  }

  Grid { lengths, widths, density }
}

fn side(size: Dimensions, direction: Direction) -> units.Side {
  match direction {
    :crosscut => size.length
    :rip => size.width
  }
}

fn Ruler.of(
  layout: Layout,
  direction: Direction,
  sizes: [Dimensions],
  max_band: BandSize,
  strip: F64,
) -> Ruler? {
  proved require every length in 1..=units.max_length {
    if layout.shop.has_side(direction, length) {
      any size in sizes { side(size, direction) == length }
    }
  }

  claim if result is some(ruler) { ruler.measures(layout, direction) }

  kerf = layout.shop.kerf
  var step = 0, shortest = Int.max_value()
  for done, size in sizes {
    invariant step >= 0 and (done == 0 or step > 0)
    invariant every i in 0..done {
      (side(sizes[i], direction) + kerf) % step == 0
        and shortest <= side(sizes[i], direction) + kerf
    }

    spec earlier = step
    step = step.gcd(side(size, direction) + kerf)
    prove every i in 0..done { (side(sizes[i], direction) + kerf) % step == 0 } by {
      divides_too(side(sizes[i], direction) + kerf, earlier, step)
    }

    shortest = min(shortest, side(size, direction) + kerf)
  }

  count = (side(layout.shop.largest, direction) + kerf) / step + 1
  if count > max_positions { return none }

  sums = layout.axis(direction)
  Ruler {
    kerf,
    step,
    band: min(shortest / step, max_band),
    strip_shift: (strip / F64(step)).log2().round().to_int_clamped(0, 8),
    indexes: List.filled_by(count, position => u16(sums.index(max(position * step - kerf, 0)))),
  }
}

// The side has to be a sum of part sizes.
pub fn Ruler.position(self, side: units.Side) -> Size { (side + @kerf) / @step }

pub fn Ruler.band_count(self) -> Size { @indexes.size.ceil_div(@band) }

// The number of positions in a band. Only the last may be short.
pub fn Ruler.size_of(self, band: Size) -> BandSize { min(@band, @indexes.size - band * @band) }

pub fn Ruler.strip_count(self, band: Size) -> Size { @size_of(band).ceil_div(1 << @strip_shift) }

// The last column or row before the band.
pub fn Ruler.index_before(self, band: Size) -> u16 {
  if band == 0 { 0 } else { @indexes[band * @band - 1] }
}

// How many columns or rows each band has.
pub fn Ruler.band_sizes(self) -> List<u8> {
  claim @has_band_sizes(result)

  sizes = List.filled_by(@band_count(), band => {
    u8(@indexes[band * @band + @size_of(band) - 1] - @index_before(band))
  })

  sizes
}
