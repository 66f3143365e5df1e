// What a tile is given, and why its rips, parts and entering stretches are all offered.
part of tile_solver

pub spec data Tile { sheet: Sheet, column_band: Int, row_band: Int }

pub spec fn Tile.left(self) -> Int { @column_band * @sheet.grid.lengths.band }

pub spec fn Tile.bottom(self) -> Int { @row_band * @sheet.grid.widths.band }

pub spec fn Tile.width(self) -> Int {
  min(@sheet.grid.lengths.band, @sheet.grid.lengths.indexes.size - @left())
}

pub spec fn Tile.height(self) -> Int {
  min(@sheet.grid.widths.band, @sheet.grid.widths.indexes.size - @bottom())
}

pub spec fn Tile.is_right(self) -> Bool {
  @sheet.is_right()
    and @column_band >= 0
    and @row_band >= 0
    and @left() >= 0
    and @bottom() >= 0
    and @width() > 0
    and @height() > 0
}

spec fn Tile.value(self, x: Int, y: Int) -> Int { @sheet.value(@left() + x, @bottom() + y) }

spec fn Tile.is_corner(self, x: Int, y: Int) -> Bool {
  @sheet.is_corner(@left() + x, @bottom() + y)
}

spec fn Tile.column(self, x: Int) -> Int { @sheet.grid.lengths.index(@left() + x) }

spec fn Tile.row(self, y: Int) -> Int { @sheet.grid.widths.index(@bottom() + y) }

// A strip of the tile's columns, whose shelf is for rips, or of its rows, for crosscuts.
spec fn Tile.rack(self, direction: Direction, strip: Int) -> Rack {
  (ruler, origin, size) = if direction is :rip {
    (@sheet.grid.lengths, @left(), @width())
  } else {
    (@sheet.grid.widths, @bottom(), @height())
  }

  Rack {
    sheet: @sheet,
    direction,
    origin,
    first: origin + ruler.strip_start(strip),
    end: origin + min(ruler.strip_start(strip + 1), size),
  }
}

pub spec fn Tile.is_seed(self, seed: Seed) -> Bool {
  layout = @sheet.layout
  index = seed.code - layout.widths.sizes.size - layout.lengths.sizes.size
  seed.x < @width()
    and seed.y < @height()
    and 0 <= index < layout.shop.parts.size
    and layout.shop.parts[index].value == seed.value
    and @sheet.is_part(layout.shop.parts[index], @left() + seed.x, @bottom() + seed.y)
}

pub spec fn has_seed(seeds: [Seed], x: Int, y: Int, value: Int) -> Bool {
  any seed in seeds { seed.x == x and seed.y == y and seed.value == value }
}

// Whether these are just the parts that are in the tile.
pub spec fn Tile.has_seeds(self, seeds: [Seed]) -> Bool {
  opaque

  (every seed in seeds { @is_seed(seed) }) and every part in @sheet.layout.shop.parts {
    every x in 0..@width() {
      every y in 0..@height() {
        if @sheet.is_part(part, @left() + x, @bottom() + y) { has_seed(seeds, x, y, part.value) }
      }
    }
  }
}

spec fn Tile.has_limit(self, x: Int, y: Int, limit: Int) -> Bool {
  @value(x, y) == @value(x - 1, y)
    or is_limit(@sheet, :crosscut, @left() + x, @bottom() + y, @value(x, y), limit)
}

spec fn Tile.has_values(self, y: Int, values: Values) -> Bool {
  every x in 0..288 {
    values[x] == if x < @width() { @value(x, y) } else { u32.max_value() }
  }
}

spec fn Tile.has_row(self, y: Int, values: Values, limits: [u8; 256]) -> Bool {
  @has_values(y, values) and every x in 0..@width() { @has_limit(x, y, limits[x]) }
}

pub spec fn Columns.is_ready(self, tile: Tile) -> Bool {
  opaque

  claim if result { @band == tile.column_band }

  @band == tile.column_band
    and tile.has_row(-1, @values, @limits)
    and @value_before == tile.value(-1, -1)
    and @shelves.size == tile.sheet.grid.lengths.strips(tile.width())
    and every strip, pieces in @shelves { tile.rack(:rip, strip).is_filled(pieces, tile.row_band) }
}

pub spec fn Rows.is_ready(self, tile: Tile) -> Bool {
  opaque

  claim if result { @band == tile.row_band }

  @band == tile.row_band
    and tile.are_entering(@entering, 0)
    and @shelves.size == tile.sheet.grid.widths.strips(tile.height())
    and every strip, pieces in @shelves {
      tile.rack(:crosscut, strip).is_filled(pieces, tile.column_band)
    }
}

// Whether the code is a crosscut to a column before `x`, where this row has this value.
spec fn Tile.is_trim(self, x: Int, y: Int, value: Int, code: Int) -> Bool {
  column = code - @sheet.layout.widths.sizes.size
  0 < column <= @column(x - 1) and @sheet.layout.cell_worth(column, @row(y)) == value
}

// Whether the stretch comes into column `x` from the one before.
spec fn Tile.is_entering(self, stretch: Stretch, x: Int) -> Bool {
  Stretch { value, code, y, limit, .. } = stretch
  stretch.x == 0
    and not stretch.is_corner
    and y < @height()
    and value == @value(x - 1, y)
    and value > @value(x - 1, y - 1)
    and @is_trim(x, y, value, code)
    and is_limit(@sheet, :rip, @bottom() + y, @left() + x - 1, value, limit)
}

spec fn Tile.are_entering(self, stretches: [Stretch], x: Int) -> Bool {
  opaque

  (every stretch in stretches { @is_entering(stretch, x) })
    and (every j in 0..stretches.size {
      every i in 0..j { stretches[i].y < stretches[j].y }
    })
    and every y in 0..@height() {
      @value(x - 1, y) == @value(x - 1, y - 1) or any stretch in stretches { stretch.y == y }
    }
}

spec fn row_of(offer: Offer, direction: Direction) -> Int {
  if direction is :rip { offer.along } else { offer.across }
}

// Whether a link leads to the last offer in row `y` that's before `end`.
spec fn is_link(offers: [Offer], direction: Direction, y: Int, end: Int, link: Int) -> Bool {
  0 <= link <= end <= offers.size
    and (link == 0 or row_of(offers[link - 1], direction) == y)
    and every index in link..end { row_of(offers[index], direction) != y }
}

// Whether the first `count` offers are chained, for the rows from `first` on.
spec fn are_chained(
  offers: [Offer],
  links: [u32],
  heads: [u32; 256],
  direction: Direction,
  first: Int,
  count: Int,
) -> Bool {
  0 <= first
    and 0 <= count <= min(offers.size, links.size)
    and (every y in first..256 { is_link(offers, direction, y, count, heads[y]) })
    and every index in 0..count {
      is_link(offers, direction, row_of(offers[index], direction), index, links[index])
    }
}

spec fn Chains.is_chained(self, direction: Direction, first: Int, count: Int) -> Bool {
  are_chained(@offers, @links, @heads, direction, first, count)
}

// Whether the cell can have this value by this cut. A rip at 0 stands for any other way.
spec fn Tile.is_choice(self, direction: Direction, x: Int, y: Int, value: Int, cut: Int) -> Bool {
  value <= @value(x, y)
    and if direction is :rip {
      cut == 0 or @sheet.is_cut(:rip, @bottom() + y, @left() + x, cut, value)
    } else {
      @sheet.is_cut(:crosscut, @left() + x, @bottom() + y, cut, value)
    }
}

spec fn Tile.is_offer(self, direction: Direction, offer: Offer) -> Bool {
  (x, y) = if direction is :rip { (offer.across, offer.along) } else { (offer.along, offer.across) }
  x < @width() and y < @height() and @is_choice(direction, x, y, offer.value, offer.cut)
}

spec fn Tile.has_entering_offers(self, offers: [Offer]) -> Bool {
  every y in 0..@height() {
    @value(-1, y) == @value(-1, y - 1) or has_offer(offers, y, 0, @value(-1, y))
  }
}

// Whether there's an offer for each corner that doesn't need a crosscut.
spec fn Tile.are_rips(self, offers: [Offer]) -> Bool {
  opaque

  (every offer in offers { @is_offer(:rip, offer) })
    and @has_entering_offers(offers)
    and every x in 0..@width() {
      every y in 0..@height() {
        if @is_corner(x, y) {
          @sheet.has_best_cut(:crosscut, @left() + x, @bottom() + y)
            or has_offer(offers, y, x, @value(x, y))
        }
      }
    }
}

spec fn Tile.has_rips_before(self, end: Int, offers: [Offer]) -> Bool {
  opaque

  (every offer in offers {
    @is_offer(:rip, offer) and offer.value <= @value(end - 1, offer.along)
  })
    and @has_entering_offers(offers)
    and every x in 0..min(end, @width()) {
      every y in 0..@height() {
        if @is_corner(x, y) and @sheet.has_best_cut(:rip, @bottom() + y, @left() + x) {
          has_offer(offers, y, x, @value(x, y))
        }
      }
    }
}

// Whether any corner from column `x` on would beat these values.
spec fn Tile.is_beatable(self, x: Int, to_beat: Values) -> Bool {
  every y in 0..288 {
    if y < @height() {
      to_beat[y] <= max(@value(x - 1, y), @value(x, -1))
    } else {
      to_beat[y] == u32.max_value()
    }
  }
}

spec fn is_raised_by(before: Values, after: Values, offers: [Offer]) -> Bool {
  every y in 0..288 {
    before[y] <= after[y]
      and (after[y] == before[y]
        or any offer in offers { offer.along == y and offer.value == after[y] })
  }
}

// The largest of the values up to this one.
spec fn highest(values: Values, last: Int) -> Int {
  opaque

  decreases max(last + 1, 0)

  if 0 <= last < 288 { max(highest(values, last - 1), values[last]) } else { 0 }
}

proof fn highest_rises(values: Values) {
  claim every last in 0..288 { values[last] <= highest(values, last) }
  claim every last in -1..288 {
    every earlier in -1..=last { highest(values, earlier) <= highest(values, last) }
  }
}

proof fn rips_begin(tile: Tile, entering: [Stretch], offers: [Offer]) {
  require tile.is_right(), tile.are_entering(entering, 0), offers.size == entering.size
  require every i, offer in offers {
    offer == Offer { value: entering[i].value, cut: 0, along: entering[i].y, across: 0 }
  }

  claim tile.has_rips_before(0, offers)
}

proof fn still_beatable(
  tile: Tile,
  x: Int,
  offers: [Offer],
  before: Values,
  linked: Values,
  after: Values,
) {
  require tile.is_right(),
    tile.has_rips_before(x, offers),
    tile.is_beatable(x, before),
    is_raised_by(before, linked, offers)
  require every y in 0..288 {
    linked[y] <= after[y] <= max(tile.value(x, -1), highest(linked, y))
  }

  claim tile.is_beatable(x, after)

  prove every y in 0..tile.height() {
    highest(linked, y) <= max(tile.value(x - 1, y), tile.value(x, -1))
  }
}

proof fn strip_has_rips(
  tile: Tile,
  strip: Int,
  pieces: Shelf,
  to_beat: Values,
  before: [Offer],
  after: [Offer],
) {
  spec first = tile.sheet.grid.lengths.strip_start(strip)
  spec end = tile.sheet.grid.lengths.strip_start(strip + 1)

  require tile.is_right(), 0 <= first < end, tile.rack(:rip, strip).is_filled(pieces, tile.row_band)
  require tile.has_rips_before(first, before),
    tile.is_beatable(first, to_beat),
    before.is_prefix_of(after)
  require pieces.has_offered_all(to_beat, tile.height(), after),
    every index in before.size..after.size { pieces.is_real(after[index], to_beat) }

  claim tile.has_rips_before(end, after) and tile.is_beatable(end, to_beat)

  rack = tile.rack(:rip, strip)
  unfold tile.has_rips_before(first, before)
  prove every index, offer in after {
    tile.is_offer(:rip, offer) and offer.value <= tile.value(end - 1, offer.along)
  } by {
    if index < before.size {} else { offer_is_cut(rack, pieces, to_beat, offer) }
  }

  prove every x in first..min(end, tile.width()) {
    every y in 0..tile.height() {
      if tile.is_corner(x, y)
          and tile.sheet.has_best_cut(:rip, tile.bottom() + y, tile.left() + x) {
        has_offer(after, y, x, tile.value(x, y))
      }
    }
  } by {
    corner_is_offered(
      rack,
      pieces,
      to_beat,
      tile.height(),
      after,
      tile.bottom() + y,
      tile.left() + x,
    )
  }
}

proof fn rips_end(tile: Tile, end: Int, seeds: [Seed], before: [Offer], after: [Offer]) {
  require tile.is_right(),
    end >= tile.width(),
    tile.has_rips_before(end, before),
    tile.has_seeds(seeds)
  require before.is_prefix_of(after), after.size == before.size + seeds.size
  require every i, seed in seeds {
    after[before.size + i] == Offer { value: seed.value, cut: 0, along: seed.y, across: seed.x }
  }

  claim tile.are_rips(after)

  layout = tile.sheet.layout

  prove every index, offer in after { tile.is_offer(:rip, offer) } by {
    if index < before.size {} else {
      seed = seeds[index - before.size]
      part_is_best_step(
        tile.sheet,
        seed.code - layout.widths.sizes.size - layout.lengths.sizes.size,
        tile.left() + seed.x,
        tile.bottom() + seed.y,
      )
    }
  }

  prove every x in 0..tile.width() {
    every y in 0..tile.height() {
      if tile.is_corner(x, y) {
        tile.sheet.has_best_cut(:crosscut, tile.left() + x, tile.bottom() + y)
          or has_offer(after, y, x, tile.value(x, y))
      }
    }
  } by {
    corner_has_step(tile.sheet, tile.left() + x, tile.bottom() + y)
  }
}
