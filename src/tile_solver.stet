// Finds the corners of one tile, given the tiles to its left and below it.
//
// x is a position in the tile's band of lengths, and y one in its band of widths. The rips are
// found first, a strip of columns at a time. The rows are then settled in order, and each strip of
// them begins by finding its crosscuts, with the exact values of the row below to beat.
//
// A corner's first step is the one that solver.stet would choose: the first part that's listed, or
// else the shortest rip, or else the shortest crosscut.
part proofs/rack, proofs/rips, proofs/settling, proofs/handing_on

import masks
import ./grid {
  Grid, Ruler, Sheet, bands_cover, index_has_position, indexes_rise, place_has_strip,
  position_has_cell, cut_is_best_step, corner_has_step, first_band_is_worthless, part_is_best_step,
  strips_cover, values_add,
}
import ./layout { Direction, Layout, cells_rise, trim_is_best }
import ./ranked_bits
import ./shelf { BandSize, Offer, Piece, Scratch, Shelf, Values, lead_limit, limit_for }
import ./tiles { Origin, Run }

// A part that's exactly the size of a cell of the tile.
pub data Seed { x: u8, y: u8, value: u32, code: u32 }

// The cells of a row, from `x` to `last`, that are worth more than those below them because of one
// corner. `limit` is for its rip. If it's in an earlier tile, `code` is the trim to it.
type Stretch { value: u32, code: u32, x: u8, last: u8, y: u8, limit: u8, is_corner: Bool }

// What a band of lengths carries up from one tile to the next.
pub type Columns {
  pub readonly band: Size,
  shelves: List<Shelf>,  // for rips
  values: Values,  // in the last row that was settled, and the largest u32 past the band
  limits: [u8; 256] = [0; 256],  // for the crosscut of each column's latest corner
  value_before: u32 = 0,  // in that row, just left of the band
}

// What a band of widths carries from one tile to the one on its right.
pub type Rows {
  pub readonly band: Size,
  shelves: List<Shelf>,          // for crosscuts
  entering: List<Stretch> = [],  // those that reached the end of the last tile, in order
}

fn shelves_for(grid: Grid, across: Ruler, band: Size, along: Ruler) -> List<Shelf> {
  claim are_new_shelves(result, across, band, along)

  List.filled_by(across.strip_count(band), strip => {
    end = min((strip + 1) << across.strip_shift, across.size_of(band))
    Shelf(along.band, grid.density * F64(band * across.band + end))
  })
}

pub fn Columns.new(grid: Grid, band: Size) -> Columns {
  claim result.is_new(grid, band)

  values = shelf.no_values(grid.lengths.size_of(band))
  Columns { band, shelves: shelves_for(grid, grid.lengths, band, grid.widths), values }
}

pub fn Rows.new(grid: Grid, band: Size) -> Rows {
  claim result.is_new(grid, band)

  Rows { band, shelves: shelves_for(grid, grid.widths, band, grid.lengths) }
}

// `effort` is roughly the number of pairs that were looked at.
pub data Solved { runs: List<Run>, effort: Int }

// Offers, chained by their rows. A link is an index plus 1, and 0 ends a chain.
type Chains { offers: List<Offer> = [], links: List<u32> = [], heads: [u32; 256] = [0; 256] }

// The best offer so far for each column, with its value in the high half and its cut inverted in
// the low one, so that the largest is the one to keep. One from an earlier row is harmless, as it
// can't be worth more than the row below.
type Bests = [u64; 256]

inline fn key_of(offer: Offer) -> u64 {
  claim key_value(result) == offer.value and key_cut(result) == offer.cut

  (u64(offer.value) << 32) | u64(~offer.cut)
}

// Seeds have to be in the order of the list of parts.
pub fn solve(
  layout: Layout,
  grid: Grid,
  seeds: [Seed],
  edit columns: Columns,
  edit rows: Rows,
) -> Solved {
  spec tile = Tile {
    sheet: Sheet { layout, grid },
    column_band: old columns.band,
    row_band: old rows.band,
  }

  proved require tile.is_right(), tile.has_seeds(seeds), columns.is_ready(tile), rows.is_ready(tile)
  claim tile.has_right_runs(result.runs)
  claim if tile.row_band + 1 < grid.widths.bands() {
    columns.is_ready(Tile { ..tile, row_band: tile.row_band + 1 })
  }

  claim if tile.column_band + 1 < grid.lengths.bands() {
    rows.is_ready(Tile { ..tile, column_band: tile.column_band + 1 })
  }

  var scratch = Scratch()
  rips = find_rips(proof_only(layout), grid, seeds, columns, rows, edit scratch)
  stretches = settle_rows(layout, grid, seeds, rips, edit columns, edit rows, edit scratch)
  runs = hand_on(layout, grid, stretches, edit columns, edit rows)

  proof next_tiles_are_ready(tile, columns, rows)

  // Nothing more will be built on a band's pieces once its last tile is done.
  if rows.band == grid.widths.band_count() - 1 { columns.shelves = [] }
  if columns.band == grid.lengths.band_count() - 1 { rows.shelves = [] }
  Solved { runs, effort: scratch.effort }
}

// A part or an entering stretch is offered as a rip at 0, so that it wins a tie.
simd fn find_rips(
  layout: ProofOnly<Layout>,
  grid: Grid,
  seeds: [Seed],
  columns: Columns,
  rows: Rows,
  edit scratch: Scratch,
) -> Chains {
  spec tile = Tile { sheet: Sheet { layout, grid }, column_band: columns.band, row_band: rows.band }
  proved require tile.is_right(),
    tile.has_seeds(seeds),
    columns.is_ready(tile),
    tile.are_entering(rows.entering, 0)
  claim tile.are_rips(result.offers) and result.is_chained(:rip, 0, result.offers.size)

  size = grid.widths.size_of(rows.band)
  var rips = Chains {}, to_beat = shelf.no_values(size)
  rips.offers.reserve(4096)
  rips.links.reserve(4096)
  for stretch in rows.entering {
    rips.offers.push(Offer { value: stretch.value, cut: 0, along: stretch.y, across: 0 })
  }

  proof rips_begin(tile, rows.entering, rips.offers)
  for strip, pieces in columns.shelves {
    spec x = grid.lengths.strip_start(strip)

    invariant tile.has_rips_before(x, rips.offers) and tile.is_beatable(x, to_beat)

    spec (unlinked, given) = (to_beat, rips.offers)
    link_rips(edit rips, edit to_beat)
    spec linked = to_beat
    spread_upward(edit to_beat, columns.values[strip << grid.lengths.strip_shift])
    proof still_beatable(tile, x, given, unlinked, linked, to_beat)
    pieces.search(to_beat, size, edit scratch, edit rips.offers)
    proof strip_has_rips(tile, strip, pieces, to_beat, given, rips.offers)
  }

  spec joined = rips
  for done, seed in seeds {
    invariant rips.offers.size == joined.offers.size + done
      and joined.offers.is_prefix_of(rips.offers)

    rips.offers.push(Offer { value: seed.value, cut: 0, along: seed.y, across: seed.x })
  }

  proof rips_end(
    tile,
    grid.lengths.strip_start(columns.shelves.size),
    seeds,
    joined.offers,
    rips.offers,
  )
  link_rips(edit rips, edit to_beat)
  rips
}

// Chains the new offers, which the strips to their right then have to beat.
inline fn link_rips(edit rips: Chains, edit to_beat: Values) {
  proved require rips.links.size <= rips.offers.size, rips.is_chained(:rip, 0, rips.links.size)
  claim rips.offers == old rips.offers
    and rips.links.size == rips.offers.size
    and rips.is_chained(:rip, 0, rips.offers.size)
  claim is_raised_by(old to_beat, to_beat, rips.offers)

  first = rips.links.size
  rips.links.grow_to(rips.offers.size, 0)
  edit links = rips.links[..]
  offers = rips.offers[..links.size]
  for index in first..links.size {
    offer = offers[index]
    links[index] = rips.heads[offer.along]
    rips.heads[offer.along] = u32(index + 1)
    to_beat[offer.along] = max(to_beat[offer.along], offer.value)
  }
}

// Makes each value the largest of itself, those before it and `floor`.
inline fn spread_upward(edit values: Values, floor: u32) {
  claim every y in 0..288 {
    (old values)[y] <= values[y] <= max(floor, highest(old values, y))
  }

  var carried = floor
  for block in 0..16 {
    invariant carried <= max(floor, highest(old values, 16 * block - 1))

    invariant every y in 16 * block..288 { values[y] == (old values)[y] }

    start = 16 * block
    var row = [u32(0); 16]
    for k in 0..16 { row[k] = values[start + k] }
    proof highest_rises(old values)
    row = with_earlier(with_earlier(with_earlier(with_earlier(row, 1), 2), 4), 8)
    prove every k in 0..16 {
      (old values)[start + k] <= row[k] <= highest(old values, start + k)
    }

    for k in 0..16 { values[start + k] = max(row[k], carried) }
    carried = max(carried, row[15])
  }
}

inline fn with_earlier(row: [u32; 16], distance: Size) -> [u32; 16] {
  var earlier = [u32(0); 16], larger = [u32(0); 16]
  for k in 0..16 {
    earlier[k] = row[if k >= distance { k - distance } else { k }]
  }

  for k in 0..16 { larger[k] = max(row[k], earlier[k]) }
  larger
}

// What settling a tile's rows carries from one to the next.
type Settling {
  stretches: List<Stretch> = [],
  entered: Size = 0,  // the number of entering stretches that have been reached
  crosscuts: Chains = Chains {},
  best_rips: Bests = [0; 256],
  best_crosscuts: Bests = [0; 256],
}

simd fn settle_rows(
  layout: Layout,
  grid: Grid,
  seeds: [Seed],
  rips: Chains,
  edit columns: Columns,
  edit rows: Rows,
  edit scratch: Scratch,
) -> List<Stretch> {
  spec tile = Tile {
    sheet: Sheet { layout, grid },
    column_band: old columns.band,
    row_band: old rows.band,
  }

  proved require tile.is_given(seeds, rips, rows.entering),
    columns.is_ready(tile),
    rows.is_ready(tile)
  claim columns.band == tile.column_band
    and rows.band == tile.row_band
    and identical(columns.shelves, old columns.shelves)
  claim tile.has_settled(tile.height(), columns, result)
    and tile.has_shelves(:crosscut, rows.shelves, tile.column_band + 1)

  var work = Settling {}
  work.stretches.reserve(1024)
  for strip in 0..rows.shelves.size {
    spec y = min(grid.widths.strip_start(strip), tile.height())

    invariant work.has_reached(tile, y, columns, rows.entering)
      and every later in y..256 { work.crosscuts.heads[later] == 0 }
    invariant every number, pieces in rows.shelves {
      tile.rack(:crosscut, number).is_filled(pieces, tile.column_band + Int(number < strip))
    }

    proof strips_cover(grid.widths, tile.height(), strip)
    settle_strip(
      layout,
      grid,
      seeds,
      rips,
      rows.entering,
      rows.band,
      strip,
      edit columns,
      edit rows.shelves[strip],
      edit work,
      edit scratch,
    )
  }

  proof strips_cover(grid.widths, tile.height(), rows.shelves.size)
  work.stretches
}

inline fn settle_strip(
  layout: Layout,
  grid: Grid,
  seeds: [Seed],
  rips: Chains,
  entering: [Stretch],
  row_band: Size,
  strip: Size,
  edit columns: Columns,
  edit pieces: Shelf,
  edit work: Settling,
  edit scratch: Scratch,
) {
  spec tile = Tile { sheet: Sheet { layout, grid }, column_band: old columns.band, row_band }
  spec first = grid.widths.strip_start(strip)
  spec end = min(grid.widths.strip_start(strip + 1), tile.height())
  proved require tile.is_given(seeds, rips, entering),
    first < end,
    tile.rack(:crosscut, strip).is_filled(pieces, tile.column_band)
  proved require work.has_reached(tile, first, columns, entering),
    every later in first..256 { work.crosscuts.heads[later] == 0 }
  claim columns.band == old columns.band and identical(columns.shelves, old columns.shelves)
  claim work.has_reached(tile, end, columns, entering)
    and every later in end..256 { work.crosscuts.heads[later] == 0 }
  claim tile.rack(:crosscut, strip).is_filled(pieces, tile.column_band + 1)

  size = grid.lengths.size_of(columns.band)
  origin = u16(columns.band * grid.lengths.band)
  work.crosscuts.offers.clear()
  pieces.search(columns.values, size, edit scratch, edit work.crosscuts.offers)
  proof strip_has_crosscuts(tile, strip, pieces, columns.values, work.crosscuts.offers)
  link_crosscuts(edit work.crosscuts, proof_only(first))
  columns.shelve_row(size, origin, edit pieces, proof_only(Front { tile, strip, y: first, x: 0 }))

  spec crosscuts = work.crosscuts
  proof strips_cover(grid.widths, tile.height(), strip)
  strip_size = 1 << grid.widths.strip_shift
  for y in strip * strip_size..min((strip + 1) * strip_size, grid.widths.size_of(row_band)) {
    spec front = Front { tile, strip, y, x: 0 }

    invariant work.crosscuts == crosscuts
      and work.has_reached(tile, y, columns, entering)
      and front.has_shelved(pieces)

    if (rips.heads[y] | work.crosscuts.heads[y]) == 0 {
      proof empty_row_is_settled(front, seeds, rips, entering, columns, pieces, work)
      continue
    }

    settle_row(
      layout,
      grid,
      seeds,
      rips,
      entering,
      origin,
      u8(y),
      edit columns,
      edit pieces,
      edit work,
      proof_only(front),
    )
  }

  spec filled = pieces
  pieces.close_band()
  proof strip_is_shelved(Front { tile, strip, y: end, x: 0 }, filled, pieces)
}

inline fn settle_row(
  layout: Layout,
  grid: Grid,
  seeds: [Seed],
  rips: Chains,
  entering_stretches: [Stretch],
  origin: u16,
  y: u8,
  edit columns: Columns,
  edit pieces: Shelf,
  edit work: Settling,
  front: ProofOnly<Front>,
) {
  spec tile = front.tile
  proved require identical(tile.sheet, Sheet { layout, grid }),
    origin == tile.left(),
    front.y == y,
    front.x == 0
  proved require front.is_given(seeds, rips, entering_stretches, work.crosscuts)
  proved require work.has_reached(tile, y, columns, entering_stretches), front.has_shelved(pieces)
  claim columns.band == old columns.band
    and identical(columns.shelves, old columns.shelves)
    and work.crosscuts == old work.crosscuts
  claim work.has_reached(tile, y + 1, columns, entering_stretches)
    and Front { ..front, y: y + 1 }.has_shelved(pieces)

  // A bit marks each column in which some offer beats the row below.
  var marks = [u64(0); 4]
  var entering = Stretch { value: 0, code: 0, x: 0, last: 0, y: 0, limit: 0, is_corner: false }
  gather(rips, :rip, y, columns.values, edit work.best_rips, edit marks, proof_only(tile))
  gather(
    work.crosscuts,
    :crosscut,
    y,
    columns.values,
    edit work.best_crosscuts,
    edit marks,
    proof_only(tile),
  )
  proof starts_are_gathered(front, seeds, rips, entering_stretches, work, columns.values, marks)
  proof next_entering(tile, entering_stretches, y, work.entered)
  if entering_stretches.get(work.entered) is some(stretch) and stretch.y == y {
    entering = stretch
    columns.value_before = max(columns.value_before, stretch.value)
    work.entered += 1
  }

  spec var done = 0
  for word in 0..4 {
    var waiting = marks[word]
    while waiting != 0 {
      invariant 64 * word <= done <= 64 * word + 64
        and Front { ..front, x: done }.is_reached(
          columns.values, columns.limits, work.stretches, pieces,
        )
      invariant every k in 0..64 {
        has_bit(waiting, k) == (64 * word + k >= done and has_bit(marks[word], k))
      }

      x = u8(64 * word + waiting.trailing_zeros())
      prove every between in done..x { not is_marked(marks, between) }
      proof front_skips(
        Front { ..front, x: done },
        x,
        columns.values,
        columns.limits,
        work.stretches,
        pieces,
      )
      waiting = masks.clear_first_set_bit(waiting)
      settle_cell(
        layout,
        grid,
        seeds,
        entering,
        origin,
        x,
        y,
        work.best_rips[x],
        work.best_crosscuts[x],
        edit columns.values,
        edit columns.limits,
        edit work.stretches,
        edit pieces,
        proof_only(Front { ..front, x }),
      )
      spec done = x + 1
    }

    prove every between in done..64 * word + 64 { not is_marked(marks, between) }
    proof front_skips(
      Front { ..front, x: done },
      64 * word + 64,
      columns.values,
      columns.limits,
      work.stretches,
      pieces,
    )
    spec done = 64 * word + 64
  }

  proof row_ends(Front { ..front, x: 256 }, columns.values, columns.limits, work.stretches, pieces)
}

// `best_rip` and `best_crosscut` are the keys of the cell's best offers.
inline fn settle_cell(
  layout: Layout,
  grid: Grid,
  seeds: [Seed],
  entering: Stretch,
  origin: u16,
  x: u8,
  y: u8,
  best_rip: u64,
  best_crosscut: u64,
  edit values: Values,
  edit limits: [u8; 256],
  edit stretches: List<Stretch>,
  edit pieces: Shelf,
  front: ProofOnly<Front>,
) {
  spec tile = front.tile
  proved require identical(tile.sheet, Sheet { layout, grid }),
    origin == tile.left(),
    front.y == y,
    front.x == x,
    tile.has_seeds(seeds)
  proved require front.is_reached(values, limits, stretches, pieces),
    tile.has_bests(x, y, best_rip, best_crosscut),
    tile.is_entering_row(entering, y)
  claim Front { ..front, x: x + 1 }.is_reached(values, limits, stretches, pieces)

  spec (old_values, old_limits, old_stretches, old_pieces) = (values, limits, stretches, pieces)
  (rip_value, rip) = (u32(best_rip >> 32), ~u16.wrap(best_rip))
  (crosscut_value, crosscut) = (u32(best_crosscut >> 32), ~u16.wrap(best_crosscut))
  value = max(rip_value, crosscut_value)
  proof cell_begins(front, values, limits, stretches, pieces, best_rip, best_crosscut, entering)
  if value <= values[x] {
    proof front_skips(front, x + 1, values, limits, stretches, pieces)
    return
  }

  last = raise_from(edit values, x, value)
  if value == entering.value {
    stretches.push(Stretch { ..entering, last })
    proof limit_stays(
      tile.sheet,
      :rip,
      tile.bottom() + y,
      tile.left() - 1,
      tile.left(),
      value,
      entering.limit,
    )
    proof start_is_settled(
      front,
      old_values,
      old_limits,
      old_stretches,
      old_pieces,
      Stretch { ..entering, last },
      values,
      limits,
      pieces,
    )
    return
  }

  is_rip = rip_value == value
  var code = if is_rip {
    layout.first_cut_code(:rip) + grid.widths.indexes[rip]
  } else {
    layout.first_cut_code(:crosscut) + grid.lengths.indexes[crosscut]
  }

  var limit = if is_rip { limit_for(rip) } else { lead_limit }
  if is_rip & (rip == 0) {
    seed = seeds.first_where(seed => seed.x == x and seed.y == y and seed.value == value)
      else panic("only a part is offered with no cut")
    (code, limit) = (seed.code, lead_limit)
    proof seed_is_best_step(tile, seeds, seed)
  } else {
    proof cut_is_best_step(
      tile.sheet,
      if is_rip { :rip } else { :crosscut },
      tile.left() + x,
      tile.bottom() + y,
      if is_rip { rip } else { crosscut },
    )
  }

  stretch = Stretch { value, code, x, last, y, limit, is_corner: true }
  stretches.push(stretch)
  limits[x] = if crosscut_value == value { limit_for(crosscut) } else { lead_limit }
  pieces.add(Piece { value, position: origin + x, across: y, limit: limits[x] })
  proof cut_has_limit(tile.sheet, :rip, tile.bottom() + y, tile.left() + x, value, rip, limit)
  proof cut_has_limit(
    tile.sheet,
    :crosscut,
    tile.left() + x,
    tile.bottom() + y,
    value,
    crosscut,
    limits[x],
  )
  proof start_is_settled(
    front, old_values, old_limits, old_stretches, old_pieces, stretch, values, limits, pieces,
  )
}

// The rows from `first` on have to have no offers yet.
inline fn link_crosscuts(edit crosscuts: Chains, first: ProofOnly<Int>) {
  proved require first >= 0,
    every y in first..256 { crosscuts.heads[y] == 0 },
    every offer in crosscuts.offers { offer.across >= first }
  claim crosscuts.offers == old crosscuts.offers
    and crosscuts.is_chained(:crosscut, first, crosscuts.offers.size)

  crosscuts.links.grow_to(crosscuts.offers.size, 0)
  edit links = crosscuts.links[..crosscuts.offers.size]
  for index, offer in crosscuts.offers {
    links[index] = crosscuts.heads[offer.across]
    crosscuts.heads[offer.across] = u32(index + 1)
  }
}

inline fn column_of(offer: Offer, direction: Direction) -> u8 {
  match direction {
    :rip => offer.across
    :crosscut => offer.along
  }
}

inline fn gather(
  chains: Chains,
  direction: Direction,
  y: u8,
  below: Values,
  edit bests: Bests,
  edit marks: [u64; 4],
  tile: ProofOnly<Tile>,
) {
  proved require chains.is_chained(direction, y, chains.offers.size), tile.are_stale(bests, y)
  proved require every offer in chains.offers { tile.is_offer(direction, offer) }
  claim tile.are_bests(direction, y, bests)
    and is_gathered(chains.offers, 0, direction, y, below, bests, marks)
  claim every x in 0..256 {
    if is_marked(old marks, x) { is_marked(marks, x) }
  }

  offers = chains.offers[..]
  links = chains.links[..offers.size]
  var link = chains.heads[y]
  while link != 0 {
    invariant link <= offers.size and (link == 0 or row_of(offers[link - 1], direction) == y)
    invariant tile.are_bests(direction, y, bests)
      and is_gathered(offers, link, direction, y, below, bests, marks)

    spec (old_bests, old_marks) = (bests, marks)
    offer = offers[link - 1]
    x = column_of(offer, direction)
    bests[x] = max(bests[x], key_of(offer))
    marks[x >> 6] |= u64(offer.value > below[x]) << (x & 63)
    proof one_more_mark(old_marks, marks, x, offer.value > below[x])
    link = links[link - 1]
  }
}

// Raises the values from `x` on that are less than this one, and returns the last that it raised.
inline fn raise_from(edit values: Values, x: u8, value: u32) -> u8 {
  proved require values[x] < value, every at in x + 1..288 { values[at - 1] <= values[at] }
  claim every at in 0..288 {
    values[at] == if at < x { (old values)[at] } else { max((old values)[at], value) }
  }

  claim x <= result and (old values)[result] < value <= (old values)[result + 1]

  spec given = values
  prove every later in x..288 {
    every at in x..=later { given[at] <= given[later] }
  }

  var end = x
  loop {
    invariant x <= end and (end == x or given[end - 1] < value)
    invariant every at in 0..288 {
      values[at] == if x <= at < end { value } else { given[at] }
    }

    start = Int(end)
    var row = [u32(0); 32]
    for k in 0..32 { row[k] = values[start + k] }
    lower = masks.bitmask_x32(k => row[k] < value)
    raised = lower.count_ones()
    proof low_bits_are_counted(lower)
    prove every k in 0..32 { (given[start + k] < value) == (k < raised) }
    for k in 0..32 { values[start + k] = max(row[k], value) }
    end += u8(raised)
    if raised < 32 { return end - 1 }
  }
}

// A strip of rows starts with the pieces that are best in the row below it.
inline fn Columns.shelve_row(
  self,
  size: BandSize,
  origin: u16,
  edit pieces: Shelf,
  front: ProofOnly<Front>,
) {
  spec tile = front.tile
  proved require front.is_first(),
    size == tile.width(),
    origin == tile.left(),
    front.rack().is_filling(pieces, tile.column_band)
  proved require tile.has_row(front.y - 1, @values, @limits),
    @value_before == tile.value(-1, front.y - 1)
  claim front.has_shelved(pieces)

  if @values[0] > @value_before { @shelve(0, origin, edit pieces, front) }

  for block in 0..(size + 30) / 32 {
    invariant front.has_shelved_below(pieces, 32 * block + 1)

    start = 32 * block
    row = @values[start..start + 33]
    var rises = masks.bitmask_x32(k => row[k + 1] > row[k])
    spec var done = 0
    while rises != 0 {
      invariant 0 <= done <= 32 and front.has_shelved_below(pieces, start + 1 + done)
      invariant every k in 0..32 {
        has_bit32(rises, k) == (k >= done and @values[start + k + 1] > @values[start + k])
      }

      x = start + 1 + rises.trailing_zeros()
      proof ranked_bits.lowest_one(rises)
      prove every between in start + 1 + done..x { @values[between] <= @values[between - 1] }

      prove front.has_shelved_below(pieces, x)
      rises &= rises - 1
      if x < size { @shelve(x, origin, edit pieces, front) }
      spec done = x - start
    }
  }
}

inline fn Columns.shelve(self, x: Size, origin: u16, edit pieces: Shelf, front: ProofOnly<Front>) {
  spec tile = front.tile
  proved require front.is_first(),
    x < tile.width(),
    origin == tile.left(),
    front.has_shelved_below(pieces, x)
  proved require tile.has_row(front.y - 1, @values, @limits),
    tile.value(x, front.y - 1) > tile.value(x - 1, front.y - 1)
  claim front.has_shelved_below(pieces, x + 1)

  piece = Piece { value: @values[x], position: origin + u16(x), across: 0, limit: @limits[x] }
  proof piece_below_is_shelved(front, pieces.pieces, piece, x)
  pieces.add(piece)
}

// Shelves each stretch in the strips of columns that it crosses, passes on those that reach the
// next tile, and returns them all as the table's runs.
fn hand_on(
  layout: Layout,
  grid: Grid,
  stretches: [Stretch],
  edit columns: Columns,
  edit rows: Rows,
) -> List<Run> {
  spec tile = Tile {
    sheet: Sheet { layout, grid },
    column_band: old columns.band,
    row_band: old rows.band,
  }

  proved require tile.is_right(),
    tile.are_stretches(stretches, 0, tile.height()),
    tile.has_shelves(:rip, columns.shelves, tile.row_band)
  claim identical(columns, Columns { ..old columns, shelves: columns.shelves })
    and identical(rows, Rows { ..old rows, entering: rows.entering })
  claim tile.has_shelves(:rip, columns.shelves, tile.row_band + 1)
    and tile.are_entering(rows.entering, tile.width())
  claim tile.has_right_runs(result)

  (lengths, widths) = (grid.lengths, grid.widths)
  column_indexes = lengths.indexes[columns.band * lengths.band..]
  row_indexes = widths.indexes[rows.band * widths.band..]
  column_before = lengths.index_before(columns.band)
  row_before = widths.index_before(rows.band)
  edge = lengths.size_of(columns.band) - 1

  var runs = List<Run>()
  runs.reserve(stretches.size)
  rows.entering.clear()
  proof stretches_are_spans(tile, stretches)
  for index, stretch in stretches {
    invariant tile.has_shelved_stretches(columns.shelves, stretches, index)
      and tile.has_passed_on(rows.entering, stretches, index)

    Stretch { value, code, x, y, limit, is_corner, .. } = stretch

    // The next corner in the row takes over from there.
    next = stretches[min(index + 1, stretches.size - 1)]
    last = if (next.y == y) & (next.x > x) { min(stretch.last, next.x - 1) } else { stretch.last }

    spec (shelves, entering) = (columns.shelves, rows.entering)
    piece = Piece { value, position: u16(rows.band * widths.band + y), across: x, limit }
    add_to_strips(
      edit columns.shelves,
      Int(x) >> lengths.strip_shift,
      Int(last) >> lengths.strip_shift,
      piece,
    )
    proof stretch_is_shelved(tile, shelves, columns.shelves, stretches, index, piece)

    if last == edge {
      trim = if is_corner { layout.first_cut_code(:crosscut) + column_indexes[x] } else { code }
      rows.entering.push(Stretch { ..stretch, code: trim, x: 0, is_corner: false })
    }

    proof stretch_is_passed_on(tile, entering, rows.entering, stretches, index)
    runs.push(Run {
      row: u8(row_indexes[y] - row_before),
      first: if is_corner { u8(column_indexes[x] - column_before) } else { 0 },
      last: u8(column_indexes[last] - column_before),
      code,
    })
  }

  close_strips(edit columns.shelves, proof_only(tile), proof_only(stretches))
  proof all_are_passed_on(tile, rows.entering, stretches)
  proof runs_are_right(tile, stretches, runs)
  runs
}

inline fn add_to_strips(edit shelves: [Shelf], first: Size, last: Size, piece: Piece) {
  proved require every pieces in shelves {
    pieces.is_open()
      and pieces.target() * pieces.band <= piece.position < (pieces.target() + 1) * pieces.band
  }

  claim has_added(old shelves, shelves, first, last, piece)

  for strip in first..last + 1 { shelves[strip].add(piece) }
}

inline fn close_strips(
  edit shelves: [Shelf],
  tile: ProofOnly<Tile>,
  stretches: ProofOnly<List<Stretch>>,
) {
  proved require tile.is_right(),
    tile.are_spans(stretches),
    tile.has_shelved_stretches(shelves, stretches, stretches.size)
  claim tile.has_shelves(:rip, shelves, tile.row_band + 1)

  spec filled = shelves
  for strip in 0..shelves.size {
    shelves[strip].close_band()
    proof columns_are_shelved(tile, filled, stretches, strip, shelves[strip])
  }
}
