// Finds the corners of one tile, given the tiles to its left and below it.
//
// x is a position in the tile's band of lengths, and y one in its band of widths. The rips are
// found first, a strip of columns at a time. The rows are then settled in order, and each strip of
// them begins by finding its crosscuts, with the exact values of the row below to beat.
//
// A corner's first step is the one that solver.stet would choose: the first part that's listed, or
// else the shortest rip, or else the shortest crosscut.
part proofs/rack, proofs/rips

import masks
import ./grid {
  Grid, Ruler, Sheet, corner_has_step, first_band_is_worthless, part_is_best_step, strips_cover,
  values_add,
}
import ./layout { Direction, Layout }
import ./shelf { BandSize, Offer, Piece, Scratch, Shelf, Values, lead_limit, limit_for }
import ./tiles { Run }

// A part that's exactly the size of a cell of the tile.
pub data Seed { x: u8, y: u8, value: u32, code: u32 }

// The cells of a row, from `x` to `last`, that are worth more than those below them because of one
// corner. `limit` is for its rip. If it's in an earlier tile, `code` is the trim to it.
type Stretch { value: u32, code: u32, x: u8, last: u8, y: u8, limit: u8, is_corner: Bool }

// What a band of lengths carries up from one tile to the next.
pub type Columns {
  band: Size,
  shelves: List<Shelf>,  // for rips
  values: Values,  // in the last row that was settled, and the largest u32 past the band
  limits: [u8; 256] = [0; 256],  // for the crosscut of each column's latest corner
  value_before: u32 = 0,  // in that row, just left of the band
}

// What a band of widths carries from one tile to the one on its right.
pub type Rows {
  band: Size,
  shelves: List<Shelf>,          // for crosscuts
  entering: List<Stretch> = [],  // those that reached the end of the last tile, in order
}

fn shelves_for(grid: Grid, across: Ruler, band: Size, along: Ruler) -> List<Shelf> {
  List.filled_by(across.strip_count(band), strip => {
    end = min((strip + 1) << across.strip_shift, across.size_of(band))
    Shelf(along.band, grid.density * F64(band * across.band + end))
  })
}

pub fn Columns.new(grid: Grid, band: Size) -> Columns {
  values = shelf.no_values(grid.lengths.size_of(band))
  Columns { band, shelves: shelves_for(grid, grid.lengths, band, grid.widths), values }
}

pub fn Rows.new(grid: Grid, band: Size) -> Rows {
  Rows { band, shelves: shelves_for(grid, grid.widths, band, grid.lengths) }
}

// `effort` is roughly the number of pairs that were looked at.
pub data Solved { runs: List<Run>, effort: Int }

// Offers, chained by their rows. A link is an index plus 1, and 0 ends a chain.
type Chains { offers: List<Offer> = [], links: List<u32> = [], heads: [u32; 256] = [0; 256] }

// The best offer so far for each column, with its value in the high half and its cut inverted in
// the low one, so that the largest is the one to keep. One from an earlier row is harmless, as it
// can't be worth more than the row below.
type Bests = [u64; 256]

inline fn key_of(offer: Offer) -> u64 { (u64(offer.value) << 32) | u64(~offer.cut) }

// Seeds have to be in the order of the list of parts.
pub fn solve(
  layout: Layout,
  grid: Grid,
  seeds: [Seed],
  edit columns: Columns,
  edit rows: Rows,
) -> Solved {
  var scratch = Scratch()
  rips = find_rips(proof_only(layout), grid, seeds, columns, rows, edit scratch)
  stretches = settle_rows(layout, grid, seeds, rips, edit columns, edit rows, edit scratch)
  runs = hand_on(layout, grid, stretches, edit columns, edit rows)

  // Nothing more will be built on a band's pieces once its last tile is done.
  if rows.band == grid.widths.band_count() - 1 { columns.shelves = [] }
  if columns.band == grid.lengths.band_count() - 1 { rows.shelves = [] }
  Solved { runs, effort: scratch.effort }
}

// A part or an entering stretch is offered as a rip at 0, so that it wins a tie.
simd fn find_rips(
  layout: ProofOnly<Layout>,
  grid: Grid,
  seeds: [Seed],
  columns: Columns,
  rows: Rows,
  edit scratch: Scratch,
) -> Chains {
  spec tile = Tile { sheet: Sheet { layout, grid }, column_band: columns.band, row_band: rows.band }
  proved require tile.is_right(),
    tile.has_seeds(seeds),
    columns.is_ready(tile),
    tile.are_entering(rows.entering, 0)
  claim tile.are_rips(result.offers) and result.is_chained(:rip, 0, result.offers.size)

  size = grid.widths.size_of(rows.band)
  var rips = Chains {}, to_beat = shelf.no_values(size)
  rips.offers.reserve(4096)
  rips.links.reserve(4096)
  for done, stretch in rows.entering {
    invariant rips.offers.size == done
    invariant every i, offer in rips.offers {
      offer == Offer { value: rows.entering[i].value, cut: 0, along: rows.entering[i].y, across: 0 }
    }

    rips.offers.push(Offer { value: stretch.value, cut: 0, along: stretch.y, across: 0 })
  }

  proof rips_begin(tile, rows.entering, rips.offers)
  for strip, pieces in columns.shelves {
    spec x = grid.lengths.strip_start(strip)

    invariant rips.links.size <= rips.offers.size and rips.is_chained(:rip, 0, rips.links.size)
    invariant tile.has_rips_before(x, rips.offers) and tile.is_beatable(x, to_beat)

    spec (unlinked, given) = (to_beat, rips.offers)
    proof strips_cover(grid.lengths, tile.width(), strip)
    link_rips(edit rips, edit to_beat)
    spec linked = to_beat
    spread_upward(edit to_beat, columns.values[strip << grid.lengths.strip_shift])
    proof still_beatable(tile, x, given, unlinked, linked, to_beat)
    spec chained = rips
    pieces.search(to_beat, size, edit scratch, edit rips.offers)
    proof strip_has_rips(tile, strip, pieces, to_beat, given, rips.offers)
    proof chains_stay(chained, rips, :rip)
  }

  spec joined = rips
  proof strips_cover(grid.lengths, tile.width(), columns.shelves.size)
  for done, seed in seeds {
    invariant rips.offers.size == joined.offers.size + done
      and joined.offers.is_prefix_of(rips.offers)
    invariant every i in 0..done {
      rips.offers[joined.offers.size + i]
        == Offer { value: seeds[i].value, cut: 0, along: seeds[i].y, across: seeds[i].x }
    }

    rips.offers.push(Offer { value: seed.value, cut: 0, along: seed.y, across: seed.x })
  }

  proof rips_end(
    tile,
    grid.lengths.strip_start(columns.shelves.size),
    seeds,
    joined.offers,
    rips.offers,
  )
  proof chains_stay(joined, rips, :rip)
  link_rips(edit rips, edit to_beat)
  rips
}

// Chains the new offers, which the strips to their right then have to beat.
inline fn link_rips(edit rips: Chains, edit to_beat: Values) {
  proved require rips.links.size <= rips.offers.size, rips.is_chained(:rip, 0, rips.links.size)
  claim rips.offers == old rips.offers
    and rips.links.size == rips.offers.size
    and rips.is_chained(:rip, 0, rips.offers.size)
  claim is_raised_by(old to_beat, to_beat, rips.offers)

  first = rips.links.size
  rips.links.grow_to(rips.offers.size, 0)
  edit links = rips.links[..]
  offers = rips.offers[..links.size]
  for index in first..links.size {
    invariant are_chained(offers, links, rips.heads, :rip, 0, index)
      and is_raised_by(old to_beat, to_beat, offers)

    offer = offers[index]
    links[index] = rips.heads[offer.along]
    rips.heads[offer.along] = u32(index + 1)
    to_beat[offer.along] = max(to_beat[offer.along], offer.value)
  }
}

// Makes each value the largest of itself, those before it and `floor`.
inline fn spread_upward(edit values: Values, floor: u32) {
  claim every y in 0..288 {
    (old values)[y] <= values[y] <= max(floor, highest(old values, y))
  }

  var carried = floor
  for block in 0..16 {
    invariant carried <= max(floor, highest(old values, 16 * block - 1))
    invariant every y in 0..16 * block {
      (old values)[y] <= values[y] <= max(floor, highest(old values, y))
    }

    invariant every y in 16 * block..288 { values[y] == (old values)[y] }

    start = 16 * block
    var row = [u32(0); 16]
    for k in 0..16 { row[k] = values[start + k] }
    proof highest_rises(old values)
    row = with_earlier(with_earlier(with_earlier(with_earlier(row, 1), 2), 4), 8)
    prove every k in 0..16 {
      (old values)[start + k] <= row[k] <= highest(old values, start + k)
    }

    for k in 0..16 { values[start + k] = max(row[k], carried) }
    carried = max(carried, row[15])
  }
}

inline fn with_earlier(row: [u32; 16], distance: Size) -> [u32; 16] {
  var earlier = [u32(0); 16], larger = [u32(0); 16]
  for k in 0..16 {
    earlier[k] = row[if k >= distance { k - distance } else { k }]
  }

  for k in 0..16 { larger[k] = max(row[k], earlier[k]) }
  larger
}

simd fn settle_rows(
  layout: Layout,
  grid: Grid,
  seeds: [Seed],
  rips: Chains,
  edit columns: Columns,
  edit rows: Rows,
  edit scratch: Scratch,
) -> List<Stretch> {
  size = grid.lengths.size_of(columns.band)
  origin = u16(columns.band * grid.lengths.band)
  strip_size = 1 << grid.widths.strip_shift
  var stretches = List<Stretch>(), crosscuts = Chains {}, entered = 0
  var best_rips: Bests = [0; 256], best_crosscuts: Bests = [0; 256]
  stretches.reserve(1024)
  for strip, edit pieces in rows.shelves {
    crosscuts.offers.clear()
    pieces.search(columns.values, size, edit scratch, edit crosscuts.offers)
    link_crosscuts(edit crosscuts)
    columns.shelve_row(size, origin, edit pieces)

    for y in strip * strip_size..min((strip + 1) * strip_size, grid.widths.size_of(rows.band)) {
      if (rips.heads[y] | crosscuts.heads[y]) == 0 { continue }

      // A bit marks each column in which some offer beats the row below.
      var marks = [u64(0); 4]
      var entering = Stretch { value: 0, code: 0, x: 0, last: 0, y: 0, limit: 0, is_corner: false }
      gather(rips, u8(y), offer => offer.across, columns.values, edit best_rips, edit marks)
      gather(
        crosscuts,
        u8(y),
        offer => offer.along,
        columns.values,
        edit best_crosscuts,
        edit marks,
      )
      if rows.entering.get(entered) is some(stretch) and stretch.y == y {
        entering = stretch
        columns.value_before = max(columns.value_before, stretch.value)
        entered += 1
      }

      for word in 0..4 {
        var waiting = marks[word]
        while waiting != 0 {
          x = u8(64 * word + waiting.trailing_zeros())
          waiting = masks.clear_first_set_bit(waiting)
          (rip_value, rip) = (u32(best_rips[x] >> 32), ~u16.wrap(best_rips[x]))
          (crosscut_value, crosscut) = (u32(best_crosscuts[x] >> 32), ~u16.wrap(best_crosscuts[x]))
          value = max(rip_value, crosscut_value)
          if value <= columns.values[x] { continue }

          last = raise_from(edit columns.values, x, value)
          if value == entering.value {
            stretches.push(Stretch { ..entering, last })
            continue
          }

          is_rip = rip_value == value
          var code = if is_rip {
            layout.first_cut_code(:rip) + grid.widths.indexes[rip]
          } else {
            layout.first_cut_code(:crosscut) + grid.lengths.indexes[crosscut]
          }

          var limit = if is_rip { limit_for(rip) } else { lead_limit }
          if is_rip & (rip == 0) {
            seed = seeds.first_where(seed => seed.x == x and seed.y == y and seed.value == value)
              else panic("only a part is offered with no cut")
            (code, limit) = (seed.code, lead_limit)
          }

          stretches.push(Stretch { value, code, x, last, y: u8(y), limit, is_corner: true })
          columns.limits[x] = if crosscut_value == value { limit_for(crosscut) } else { lead_limit }
          pieces.add(Piece { value, position: origin + x, across: u8(y), limit: columns.limits[x] })
        }
      }
    }

    pieces.close_band()
  }

  stretches
}

inline fn link_crosscuts(edit crosscuts: Chains) {
  crosscuts.links.grow_to(crosscuts.offers.size, 0)
  edit links = crosscuts.links[..crosscuts.offers.size]
  for index, offer in crosscuts.offers {
    links[index] = crosscuts.heads[offer.across]
    crosscuts.heads[offer.across] = u32(index + 1)
  }
}

inline fn gather(
  chains: Chains,
  y: u8,
  column_of: fn(Offer) -> u8,
  below: Values,
  edit bests: Bests,
  edit marks: [u64; 4],
) {
  offers = chains.offers[..]
  links = chains.links[..offers.size]
  var link = chains.heads[y]
  while link != 0 {
    offer = offers[link - 1]
    x = column_of(offer)
    bests[x] = max(bests[x], key_of(offer))
    marks[x >> 6] |= u64(offer.value > below[x]) << (x & 63)
    link = links[link - 1]
  }
}

// Raises the values from `x` on that are less than this one, and returns the last that it raised.
inline fn raise_from(edit values: Values, x: u8, value: u32) -> u8 {
  var end = x
  loop {
    start = Int(end)
    var row = [u32(0); 32]
    for k in 0..32 { row[k] = values[start + k] }
    raised = masks.bitmask_x32(k => row[k] < value).count_ones()
    for k in 0..32 { values[start + k] = max(row[k], value) }
    end += u8(raised)
    if raised < 32 { return end - 1 }
  }
}

// A strip of rows starts with the pieces that are best in the row below it.
inline fn Columns.shelve_row(self, size: BandSize, origin: u16, edit pieces: Shelf) {
  if @values[0] > @value_before {
    pieces.add(Piece { value: @values[0], position: origin, across: 0, limit: @limits[0] })
  }

  for start in 0..size - 1 by 32 {
    row = @values[start..start + 33]
    var rises = masks.bitmask_x32(k => row[k + 1] > row[k])
    while rises != 0 {
      x = start + 1 + rises.trailing_zeros()
      rises &= rises - 1
      if x < size {
        pieces.add(Piece {
          value: @values[x],
          position: origin + u16(x),
          across: 0,
          limit: @limits[x],
        })
      }
    }
  }
}

// Shelves each stretch in the strips of columns that it crosses, passes on those that reach the
// next tile, and returns them all as the table's runs.
fn hand_on(
  layout: Layout,
  grid: Grid,
  stretches: [Stretch],
  edit columns: Columns,
  edit rows: Rows,
) -> List<Run> {
  (lengths, widths) = (grid.lengths, grid.widths)
  column_indexes = lengths.indexes[columns.band * lengths.band..]
  row_indexes = widths.indexes[rows.band * widths.band..]
  column_before = lengths.index_before(columns.band)
  row_before = widths.index_before(rows.band)
  edge = lengths.size_of(columns.band) - 1

  var runs = List<Run>()
  runs.reserve(stretches.size)
  rows.entering.clear()
  for index, stretch in stretches {
    Stretch { value, code, x, y, limit, is_corner, .. } = stretch

    // The next corner in the row takes over from there.
    next = stretches[min(index + 1, stretches.size - 1)]
    last = if (next.y == y) & (next.x > x) { min(stretch.last, next.x - 1) } else { stretch.last }

    piece = Piece { value, position: u16(rows.band * widths.band + y), across: x, limit }
    for strip in Int(x) >> lengths.strip_shift..=Int(last) >> lengths.strip_shift {
      columns.shelves[strip].add(piece)
    }

    if last == edge {
      trim = if is_corner { layout.first_cut_code(:crosscut) + column_indexes[x] } else { code }
      rows.entering.push(Stretch { ..stretch, code: trim, x: 0, is_corner: false })
    }

    runs.push(Run {
      row: u8(row_indexes[y] - row_before),
      first: if is_corner { u8(column_indexes[x] - column_before) } else { 0 },
      last: u8(column_indexes[last] - column_before),
      code,
    })
  }

  for edit pieces in columns.shelves { pieces.close_band() }
  runs
}
