// The positions on which corners are solved (see shelf.stet), and their division into bands and
// strips. A tile is a band of lengths by a band of widths.
import ./layout { Direction, Layout }
import ./shelf { BandSize }
import ./units { Dimensions, Length }

// The positions in one direction.
pub type Ruler {
  kerf: Length,
  step: Int where it > 0,
  pub readonly band: BandSize,
  pub readonly strip_shift: Int where 0 <= it <= 8,  // a strip has 2 to this power positions
  pub readonly indexes: List<u16>,  // for each position, the column or row that it maps to
}

// `density` is the most that any part is worth for each cell of positions that it covers.
pub data Grid { lengths: Ruler, widths: Ruler, density: F64 }

const max_positions = 1 << 16

// Returns none if there's no part to make, or if a position or a value might be too large for the
// solver's numbers. Tests pass a small `max_band`, to have many tiles in a small table.
pub fn Grid.of(layout: Layout, max_band: BandSize = shelf.max_band) -> Grid? {
  shop = layout.shop
  sizes = shop.parts.flat_map(part => shop.orientations(part))
  if sizes.is_empty() { return none }

  // A wide strip knows less about the values that it has to beat, and a narrow one has more to do
  // for each piece. Corners are closer together if the parts are small or many. The 6.5 is from
  // timing, and only matters to within a factor of two.
  typical_side = (F64(sizes.sum(size => size.length * size.width)) / F64(sizes.size)).sqrt()
  spacing = typical_side / (6.5 * F64(sizes.size).sqrt())
  stretch = (F64(shop.largest.length) / F64(shop.largest.width)).sqrt()
  lengths = try Ruler.of(layout, :crosscut, sizes, max_band, spacing * stretch)
  widths = try Ruler.of(layout, :rip, sizes, max_band, spacing / stretch)

  var density = 0.0
  for part in shop.parts {
    for size in shop.orientations(part) {
      cells = lengths.position(size.length) * widths.position(size.width)
      density = max(density, F64(part.value) / F64(cells))
    }
  }

  if density * F64(lengths.indexes.size * widths.indexes.size) > F64(units.max_value) {
    return none
  }

  Grid { lengths, widths, density }
}

fn side(size: Dimensions, direction: Direction) -> units.Side {
  match direction {
    :crosscut => size.length
    :rip => size.width
  }
}

fn Ruler.of(
  layout: Layout,
  direction: Direction,
  sizes: [Dimensions],
  max_band: BandSize,
  strip: F64,
) -> Ruler? {
  kerf = layout.shop.kerf
  var step = 0, shortest = Int.max_value()
  for size in sizes {
    step = step.gcd(side(size, direction) + kerf)
    shortest = min(shortest, side(size, direction) + kerf)
  }

  count = (side(layout.shop.largest, direction) + kerf) / step + 1
  if count > max_positions { return none }

  axis = layout.axis(direction)
  Ruler {
    kerf,
    step,
    band: min(shortest / step, max_band),
    strip_shift: (strip / F64(step)).log2().round().to_int_clamped(0, 8),
    indexes: List.filled_by(count, position => u16(axis.index(max(position * step - kerf, 0)))),
  }
}

// The side has to be a sum of part sizes.
pub fn Ruler.position(self, side: units.Side) -> Size { (side + @kerf) / @step }

pub fn Ruler.band_count(self) -> Size { @indexes.size.ceil_div(@band) }

// The number of positions in a band. Only the last may be short.
pub fn Ruler.size_of(self, band: Size) -> BandSize { min(@band, @indexes.size - band * @band) }

pub fn Ruler.strip_count(self, band: Size) -> Size { @size_of(band).ceil_div(1 << @strip_shift) }

// The last column or row before the band.
pub fn Ruler.index_before(self, band: Size) -> u16 {
  if band == 0 { 0 } else { @indexes[band * @band - 1] }
}

// How many columns or rows each band has.
pub fn Ruler.band_sizes(self) -> List<u8> {
  List.filled_by(@band_count(), band => {
    u8(@indexes[band * @band + @size_of(band) - 1] - @index_before(band))
  })
}
