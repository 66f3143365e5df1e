// Why settling a tile's rows, from left to right, gives each cell its true value and finds a
// stretch for each place where the values go up.
part of tile_solver

// Where a stretch has to begin: at a corner, or where a new value comes in from the left.
spec fn Tile.is_start(self, x: Int, y: Int) -> Bool {
  0 <= x < @width()
    and @value(x, y) > @value(x, y - 1)
    and (x == 0 or @value(x, y) > @value(x - 1, y))
}

spec fn Tile.is_stretch(self, stretch: Stretch) -> Bool {
  opaque

  claim if result {
    stretch.x <= stretch.last < @width() and stretch.y < @height()
  }

  Stretch { value, code, x, last, y, limit, is_corner } = stretch
  x <= last < @width()
    and y < @height()
    and value == @value(x, y)
    and value > @value(last, y - 1)
    and (last + 1 == @width() or value <= @value(last + 1, y - 1))
    and is_limit(@sheet, :rip, @bottom() + y, @left() + x, value, limit)
    and if is_corner {
      value > @value(x - 1, y) and @sheet.layout.is_best_step(@column(x), @row(y), code)
    } else {
      x == 0 and value == @value(-1, y) and @is_trim(0, y, value, code)
    }
}

spec fn comes_before(x: Int, y: Int, later_x: Int, later_y: Int) -> Bool {
  y < later_y or (y == later_y and x < later_x)
}

spec fn has_stretch(stretches: [Stretch], x: Int, y: Int) -> Bool {
  any stretch in stretches { stretch.x == x and stretch.y == y }
}

// Whether these are the stretches that start before a cell, in order.
spec fn Tile.are_stretches(self, stretches: [Stretch], end_x: Int, end_y: Int) -> Bool {
  opaque

  (every stretch in stretches {
    @is_stretch(stretch) and comes_before(stretch.x, stretch.y, end_x, end_y)
  })
    and (every j in 0..stretches.size {
      every i in 0..j {
        comes_before(stretches[i].x, stretches[i].y, stretches[j].x, stretches[j].y)
      }
    })
    and every y in 0..=end_y {
      every x in 0..@width() {
        if @is_start(x, y) and comes_before(x, y, end_x, end_y) { has_stretch(stretches, x, y) }
      }
    }
}

spec fn Tile.has_settled(self, end: Int, columns: Columns, stretches: [Stretch]) -> Bool {
  @has_row(end - 1, columns.values, columns.limits)
    and columns.value_before == @value(-1, end - 1)
    and @are_stretches(stretches, 0, end)
}

spec fn Tile.has_shelves(self, direction: Direction, shelves: [Shelf], target: Int) -> Bool {
  shelves.size
      == (if direction is :rip {
        @sheet.grid.lengths.strips(@width())
      } else {
        @sheet.grid.widths.strips(@height())
      })
    and every strip, pieces in shelves { @rack(direction, strip).is_filled(pieces, target) }
}

spec fn Tile.is_given(self, seeds: [Seed], rips: Chains, entering: [Stretch]) -> Bool {
  @is_right()
    and @has_seeds(seeds)
    and @are_entering(entering, 0)
    and @are_rips(rips.offers)
    and rips.is_chained(:rip, 0, rips.offers.size)
}

spec fn key_value(key: u64) -> Int { key >> 32 }

spec fn key_cut(key: u64) -> Int { ~u16.wrap(key) }

spec fn Tile.are_stale(self, bests: Bests, y: Int) -> Bool {
  every x in 0..@width() { key_value(bests[x]) <= @value(x, y - 1) }
}

spec fn Tile.is_best(self, direction: Direction, x: Int, y: Int, key: u64) -> Bool {
  key_value(key) <= @value(x, y - 1) or @is_choice(direction, x, y, key_value(key), key_cut(key))
}

spec fn Tile.are_bests(self, direction: Direction, y: Int, bests: Bests) -> Bool {
  every x in 0..@width() { @is_best(direction, x, y, bests[x]) }
}

spec fn Tile.has_bests(self, x: Int, y: Int, rip: u64, crosscut: u64) -> Bool {
  (x >= @width() or (@is_best(:rip, x, y, rip) and @is_best(:crosscut, x, y, crosscut)))
    and (not @is_start(x, y) or max(key_value(rip), key_value(crosscut)) >= @value(x, y))
}

spec fn has_entered(entering: [Stretch], y: Int, count: Int) -> Bool {
  count <= entering.size and every index, stretch in entering { (index < count) == (stretch.y < y) }
}

// Whether the rows before `y` are settled.
spec fn Settling.has_reached(
  self,
  tile: Tile,
  y: Int,
  columns: Columns,
  entering: [Stretch],
) -> Bool {
  tile.has_settled(y, columns, @stretches)
    and has_entered(entering, y, @entered)
    and tile.are_stale(@best_rips, y)
    and tile.are_stale(@best_crosscuts, y)
}

// Whether these are sound, and there's one for each corner that a crosscut gives, in the rows from
// `first` up to `end`.
spec fn Tile.are_crosscuts(self, offers: [Offer], first: Int, end: Int) -> Bool {
  opaque

  claim if result {
    every offer in offers { @is_offer(:crosscut, offer) and first <= offer.across < end }
  }

  (every offer in offers { @is_offer(:crosscut, offer) and first <= offer.across < end })
    and every x in 0..@width() {
      every y in first..end {
        if @is_corner(x, y) and @sheet.has_best_cut(:crosscut, @left() + x, @bottom() + y) {
          has_offer(offers, x, y, @value(x, y))
        }
      }
    }
}

// The next cell to settle, and the strip of rows that it's in.
spec data Front { tile: Tile, strip: Int, y: Int, x: Int }

spec fn Front.rack(self) -> Rack { @tile.rack(:crosscut, @strip) }

spec fn Front.first(self) -> Int { @tile.sheet.grid.widths.strip_start(@strip) }

spec fn Front.end(self) -> Int {
  min(@tile.sheet.grid.widths.strip_start(@strip + 1), @tile.height())
}

spec fn Front.is_inside(self) -> Bool { @tile.is_right() and 0 <= @first() <= @y < @end() }

spec fn Front.is_first(self) -> Bool { @is_inside() and @y == @first() and @x == 0 }

spec fn Front.is_given(
  self,
  seeds: [Seed],
  rips: Chains,
  entering: [Stretch],
  crosscuts: Chains,
) -> Bool {
  @is_inside()
    and @tile.is_given(seeds, rips, entering)
    and @tile.are_crosscuts(crosscuts.offers, @first(), @end())
    and crosscuts.is_chained(:crosscut, @first(), crosscuts.offers.size)
}

// A piece from the row below the tile counts as being in its first row.
spec fn Front.is_shelved(self, pieces: [Piece], x: Int, y: Int) -> Bool {
  @tile.value(x, y) <= @tile.value(x - 1, y) or any piece in pieces {
    piece.position == @tile.left() + x
      and piece.value >= @tile.value(x, y)
      and @rack().across(piece.across) <= @tile.bottom() + max(y, 0)
  }
}

spec fn Front.has_shelved_below(self, pieces: Shelf, end: Int) -> Bool {
  @rack().is_filling(pieces, @tile.column_band)
    and every x in 0..min(end, @tile.width()) { @is_shelved(pieces.pieces, x, @y - 1) }
}

spec fn Front.has_shelved(self, pieces: Shelf) -> Bool {
  @rack().is_filling(pieces, @tile.column_band) and every y in @first() - 1..=@y {
    every x in 0..@tile.width() {
      if comes_before(x, y, @x, @y) { @is_shelved(pieces.pieces, x, y) }
    }
  }
}

// The cells before the front have their true values. The rest have the row below's, or else the
// last of those.
spec fn Front.has_values(self, values: Values, limits: [u8; 256]) -> Bool {
  carried = if @x == 0 { 0 } else { @tile.value(@x - 1, @y) }
  (every x in 0..288 {
    values[x]
      == if x >= @tile.width() {
        u32.max_value()
      } else if x < @x {
        @tile.value(x, @y)
      } else {
        max(@tile.value(x, @y - 1), carried)
      }
  })
    and every x in 0..@tile.width() {
      @tile.has_limit(x, if x < @x { @y } else { @y - 1 }, limits[x])
    }
}

spec fn Front.is_reached(
  self,
  values: Values,
  limits: [u8; 256],
  stretches: [Stretch],
  pieces: Shelf,
) -> Bool {
  opaque

  @is_inside()
    and @x >= 0
    and @has_values(values, limits)
    and @tile.are_stretches(stretches, @x, @y)
    and @has_shelved(pieces)
}

spec fn is_marked(marks: [u64; 4], x: Int) -> Bool {
  0 <= x < 256 and has_bit(marks[x / 64], x % 64)
}

// Whether the offers for row `y`, from `start` on, are counted in the bests and the marks.
spec fn is_gathered(
  offers: [Offer],
  start: Int,
  direction: Direction,
  y: Int,
  below: Values,
  bests: Bests,
  marks: [u64; 4],
) -> Bool {
  every index, offer in offers {
    x = column_of(offer, direction)
    if index >= start and row_of(offer, direction) == y {
      key_value(bests[x]) >= offer.value and (offer.value <= below[x] or is_marked(marks, x))
    }
  }
}

// Whether this is the row's entering stretch, or is worth 0 if it has none.
spec fn Tile.is_entering_row(self, stretch: Stretch, y: Int) -> Bool {
  if @value(-1, y) == @value(-1, y - 1) {
    stretch.value == 0
  } else {
    stretch.y == y and @is_entering(stretch, 0)
  }
}

proof fn one_more_mark(before: [u64; 4], after: [u64; 4], x: u8, is_set: Bool) {
  require every word in 0..4 {
    after[word]
      == if word == x >> 6 { before[word] | (u64(is_set) <<% (x & 63)) } else { before[word] }
  }

  claim every at in 0..256 {
    is_marked(after, at) == (is_marked(before, at) or (is_set and at == x))
  }
}

proof fn low_bits_are_counted(mask: u32) {
  require every k in 1..32 {
    if has_bit32(mask, k) { has_bit32(mask, k - 1) }
  }

  claim every k in 0..32 { has_bit32(mask, k) == (k < mask.count_ones()) }
}

proof fn cut_has_limit(
  sheet: Sheet,
  direction: Direction,
  along: Int,
  across: Int,
  value: Int,
  cut: u16,
  limit: u8,
) {
  require limit == lead_limit
    or (limit == limit_for(cut) and sheet.is_cut(direction, along, across, cut, value))
  claim is_limit(sheet, direction, along, across, value, limit)
}

proof fn seed_is_best_step(tile: Tile, seeds: [Seed], seed: Seed) {
  require tile.is_right(),
    tile.has_seeds(seeds),
    seeds.has(seed),
    seed.value == tile.value(seed.x, seed.y) > 0
  claim tile.sheet.layout.is_best_step(tile.column(seed.x), tile.row(seed.y), seed.code)

  layout = tile.sheet.layout
  part_is_best_step(
    tile.sheet,
    seed.code - layout.widths.sizes.size - layout.lengths.sizes.size,
    tile.left() + seed.x,
    tile.bottom() + seed.y,
  )
}

proof fn strip_has_crosscuts(
  tile: Tile,
  strip: Int,
  pieces: Shelf,
  values: Values,
  offers: [Offer],
) {
  spec first = tile.sheet.grid.widths.strip_start(strip)
  spec end = min(tile.sheet.grid.widths.strip_start(strip + 1), tile.height())

  require tile.is_right(),
    0 <= first < end,
    tile.rack(:crosscut, strip).is_filled(pieces, tile.column_band),
    tile.has_values(first - 1, values)
  require pieces.has_offered_all(values, tile.width(), offers),
    every offer in offers { pieces.is_real(offer, values) }

  claim tile.are_crosscuts(offers, first, end)

  rack = tile.rack(:crosscut, strip)
  prove every offer in offers {
    tile.is_offer(:crosscut, offer) and first <= offer.across < end
  } by {
    offer_is_cut(rack, pieces, values, offer)
  }

  prove every x in 0..tile.width() {
    every y in first..end {
      if tile.is_corner(x, y)
          and tile.sheet.has_best_cut(:crosscut, tile.left() + x, tile.bottom() + y) {
        has_offer(offers, x, y, tile.value(x, y))
      }
    }
  } by {
    corner_is_offered(
      rack,
      pieces,
      values,
      tile.width(),
      offers,
      tile.left() + x,
      tile.bottom() + y,
    )
  }
}

proof fn piece_below_is_shelved(front: Front, pieces: [Piece], piece: Piece, x: Int) {
  spec tile = front.tile

  require front.is_first(),
    front.rack().is_stocked(pieces, tile.left()),
    0 <= x,
    tile.has_limit(x, front.y - 1, piece.limit)
  require piece.position == tile.left() + x,
    piece.across == 0,
    piece.value == tile.value(x, front.y - 1) > tile.value(x - 1, front.y - 1)
  require every earlier in 0..x { front.is_shelved(pieces, earlier, front.y - 1) }

  claim front.rack().is_stocked(pieces + [piece], tile.left())
  claim every earlier in 0..=x { front.is_shelved(pieces + [piece], earlier, front.y - 1) }

  limit_stays(
    tile.sheet,
    :crosscut,
    piece.position,
    tile.bottom() + front.y - 1,
    front.rack().across(0),
    piece.value,
    piece.limit,
  )
}

proof fn strip_is_shelved(front: Front, before: Shelf, after: Shelf) {
  spec tile = front.tile

  require tile.is_right(), front.y == front.end(), front.has_shelved(before)
  require after.is_closed(), after.band == before.band, after.target() == tile.column_band + 1
  require shelf.is_swept(before.pieces, after.pieces, after.target() * after.band)

  claim front.rack().is_filled(after, tile.column_band + 1)

  rack = front.rack()
  prove every across in rack.first..rack.end {
    every along in tile.left()..tile.left() + tile.width() {
      if rack.rises(along, across) { rack.has_piece(before.pieces, along, across) }
    }
  } by {
    prove front.is_shelved(before.pieces, along - tile.left(), across - tile.bottom())
  }

  closing_keeps_stock(rack, before.pieces, after.pieces, tile.left())
}

proof fn start_is_offered(
  front: Front,
  seeds: [Seed],
  rips: Chains,
  entering: [Stretch],
  crosscuts: Chains,
  x: Int,
) {
  spec tile = front.tile

  require front.is_given(seeds, rips, entering, crosscuts), tile.is_start(x, front.y)

  claim has_offer(rips.offers, front.y, x, tile.value(x, front.y))
    or has_offer(crosscuts.offers, x, front.y, tile.value(x, front.y))

  unfold tile.are_rips(rips.offers)
}

proof fn starts_are_gathered(
  front: Front,
  seeds: [Seed],
  rips: Chains,
  entering: [Stretch],
  work: Settling,
  below: Values,
  marks: [u64; 4],
) {
  spec tile = front.tile
  spec y = front.y

  require front.is_given(seeds, rips, entering, work.crosscuts), tile.has_values(y - 1, below)
  require tile.are_bests(:rip, y, work.best_rips),
    is_gathered(rips.offers, 0, :rip, y, below, work.best_rips, marks)
  require tile.are_bests(:crosscut, y, work.best_crosscuts),
    is_gathered(work.crosscuts.offers, 0, :crosscut, y, below, work.best_crosscuts, marks)

  claim every x in 0..256 {
    tile.has_bests(x, y, work.best_rips[x], work.best_crosscuts[x])
      and (is_marked(marks, x) or not tile.is_start(x, y))
  } by {
    if tile.is_start(x, y) {
      start_is_offered(front, seeds, rips, entering, work.crosscuts, x)
    }
  }

  claim tile.are_stale(work.best_rips, y + 1) and tile.are_stale(work.best_crosscuts, y + 1)
}

proof fn next_entering(tile: Tile, entering: [Stretch], y: Int, count: Size) {
  spec enters = count < entering.size and entering[count].y == y

  require tile.are_entering(entering, 0), has_entered(entering, y, count), 0 <= y < tile.height()

  claim has_entered(entering, y + 1, count + Int(enters))
  claim if enters {
    tile.is_entering(entering[count], 0)
  } else {
    tile.value(-1, y) == tile.value(-1, y - 1)
  }
}

// Nothing changes at a cell that isn't a start.
proof fn front_skips(
  front: Front,
  to: Int,
  values: Values,
  limits: [u8; 256],
  stretches: [Stretch],
  pieces: Shelf,
) {
  require front.is_reached(values, limits, stretches, pieces),
    front.x <= to,
    every x in front.x..to { not front.tile.is_start(x, front.y) }
  claim Front { ..front, x: to }.is_reached(values, limits, stretches, pieces)
  decreases to - front.x

  if front.x < to {
    front_steps(front, values, limits, stretches, pieces)
    front_skips(Front { ..front, x: front.x + 1 }, to, values, limits, stretches, pieces)
  }
}

proof fn front_steps(
  front: Front,
  values: Values,
  limits: [u8; 256],
  stretches: [Stretch],
  pieces: Shelf,
) {
  spec next = Front { ..front, x: front.x + 1 }

  require front.is_reached(values, limits, stretches, pieces),
    not front.tile.is_start(front.x, front.y)

  claim next.is_reached(values, limits, stretches, pieces)

  Front { tile, x, y, .. } = front
  if x < tile.width() and tile.value(x, y) > tile.value(x - 1, y) {
    prove tile.value(x, y) == tile.value(x, y - 1) > tile.value(x - 1, y - 1)
    limit_stays(
      tile.sheet,
      :crosscut,
      tile.left() + x,
      tile.bottom() + y - 1,
      tile.bottom() + y,
      tile.value(x, y),
      limits[x],
    )
  }

  prove next.has_shelved(pieces)
}

proof fn row_ends(
  front: Front,
  values: Values,
  limits: [u8; 256],
  stretches: [Stretch],
  pieces: Shelf,
) {
  require front.is_reached(values, limits, stretches, pieces), front.x == 256
  claim front.tile.has_row(front.y, values, limits)
    and front.tile.are_stretches(stretches, 0, front.y + 1)
  claim Front { ..front, x: 0, y: front.y + 1 }.has_shelved(pieces)
}

proof fn empty_row_is_settled(
  front: Front,
  seeds: [Seed],
  rips: Chains,
  entering: [Stretch],
  columns: Columns,
  pieces: Shelf,
  work: Settling,
) {
  require front.is_given(seeds, rips, entering, work.crosscuts),
    front.x == 0,
    rips.heads[front.y] == 0,
    work.crosscuts.heads[front.y] == 0
  require work.has_reached(front.tile, front.y, columns, entering), front.has_shelved(pieces)
  claim work.has_reached(front.tile, front.y + 1, columns, entering)
    and Front { ..front, y: front.y + 1 }.has_shelved(pieces)

  Front { tile, y, .. } = front
  prove every offer in rips.offers { offer.along != y }
  prove every offer in work.crosscuts.offers { offer.across != y }
  prove every x in 0..256 { not tile.is_start(x, y) } by {
    start_is_offered(front, seeds, rips, entering, work.crosscuts, x)
  }

  prove tile.value(-1, y) == tile.value(-1, y - 1)
  next_entering(tile, entering, y, work.entered)
  front_skips(front, 256, columns.values, columns.limits, work.stretches, pieces)
  row_ends(Front { ..front, x: 256 }, columns.values, columns.limits, work.stretches, pieces)
}

// The best offer beats the value so far just at a start, where it's the true value.
proof fn cell_begins(
  front: Front,
  values: Values,
  limits: [u8; 256],
  stretches: [Stretch],
  pieces: Shelf,
  rip: u64,
  crosscut: u64,
  entering: Stretch,
) {
  spec tile = front.tile
  spec (x, y) = (front.x, front.y)
  spec value = max(key_value(rip), key_value(crosscut))

  require front.is_reached(values, limits, stretches, pieces),
    0 <= x < 256,
    tile.has_bests(x, y, rip, crosscut),
    tile.is_entering_row(entering, y)

  claim front.is_inside()
    and front.rack().is_filling(pieces, tile.column_band)
    and (value > values[x]) == tile.is_start(x, y)
  claim if value > values[x] {
    value == tile.value(x, y) and (value == entering.value) != tile.is_corner(x, y)
  }

  claim every at in x + 1..288 { values[at - 1] <= values[at] }
}

proof fn start_is_settled(
  front: Front,
  old_values: Values,
  old_limits: [u8; 256],
  stretches: [Stretch],
  old_pieces: Shelf,
  stretch: Stretch,
  values: Values,
  limits: [u8; 256],
  pieces: Shelf,
) {
  spec tile = front.tile
  spec (x, y, value) = (front.x, front.y, stretch.value)
  spec next = Front { ..front, x: x + 1 }

  require front.is_reached(old_values, old_limits, stretches, old_pieces), tile.is_start(x, y)
  require stretch.x == x,
    stretch.y == y,
    value == tile.value(x, y),
    x <= stretch.last,
    old_values[stretch.last] < value <= old_values[stretch.last + 1]
  require every at in 0..288 {
    values[at] == if at < x { old_values[at] } else { max(old_values[at], value) }
  }

  require is_limit(tile.sheet, :rip, tile.bottom() + y, tile.left() + x, value, stretch.limit)
  require every at in 0..256 { at == x or limits[at] == old_limits[at] },
    tile.has_limit(x, y, limits[x])
  require pieces.is_open(), pieces.band == old_pieces.band, pieces.target() == old_pieces.target()
  require if stretch.is_corner {
    value > tile.value(x - 1, y)
      and tile.sheet.layout.is_best_step(tile.column(x), tile.row(y), stretch.code)
      and pieces.pieces
        == old_pieces.pieces + [
          Piece { value, position: u16.wrap(tile.left() + x), across: stretch.y, limit: limits[x] },
        ]
  } else {
    value == tile.value(-1, y)
      and x == 0
      and tile.is_trim(0, y, value, stretch.code)
      and pieces.pieces == old_pieces.pieces
  }

  claim next.is_reached(values, limits, stretches + [stretch], pieces)

  unfold front.is_reached(old_values, old_limits, stretches, old_pieces)
  one_more_stretch(tile, stretches, stretch)
  if stretch.is_corner {
    piece = pieces.pieces[old_pieces.pieces.size]
    adding_keeps_stock(front.rack(), old_pieces.pieces, piece, tile.left())
  }

  prove next.has_shelved(pieces)
}

proof fn one_more_stretch(tile: Tile, stretches: [Stretch], stretch: Stretch) {
  require tile.are_stretches(stretches, stretch.x, stretch.y), tile.is_stretch(stretch)
  claim tile.are_stretches(stretches + [stretch], stretch.x + 1, stretch.y)
}
