// Finds the first step of the best plan for every size in the table.
//
// The best plan for a piece is one part, or the best plans for the two pieces that a cut leaves.
// The rows are solved in bands, each so narrow that ripping a piece in it leaves two pieces from
// earlier bands. So a band's rips can be tried first, down strips of columns, and then its
// crosscuts, along strips of rows. The strips are independent, and are shared among the cores.
part proofs/solver

import parallel
import ./axis
import ./layout {
  Layout, cells_rise, larger_is_no_worse, nothing_else_is_better, one_side_rounds_down,
  part_has_cell,
}
import ./optimum { is_made_by }
import ./packed
import ./parts
import ./strip {
  Choices, Span, Strip, TooValuable, better_of, lanes, leads_are_in_order,
  leads_give_best_divisions, new_strip_is_right, settling_is_right, transposed,
}
import ./units { max_value }

// A part that's exactly the size of a cell.
type Seed { row: Size, lane: Size, value: u32, code: u32 }

// A strip of columns, with its work on the current band.
type Columns {
  number: Size,  // its place among the strips
  strip: Strip,
  seeds: List<Seed> = [],            // those not yet reached, last row first
  best_parts: Choices = Choices {},  // the best of those that have been
  rips: List<Choices> = [],          // for each row of the band
  band: List<Choices> = [],          // the best choices so far, for each row of the band
}

// Passes each row's packed codes to `add_row`, in order. Fails if a size is worth too much.
pub fn solve<E>(layout: Layout, max_band_rows: Size = 128, add_row: fn([u8]) fails E) {
  require max_band_rows > 0
  proved require layout.is_complete()

  // Every cell of every row gets a best first step.
  claim before pass_on(codes, _) { is_best_row(layout, pass_on.calls.size, codes) }
  claim if succeeds { pass_on.calls.size == layout.row_count() }
  claim if fails TooValuable(_) { is_too_valuable(layout) }

  var columns = seeded_columns(layout), start = 0
  while start < layout.row_count() {
    invariant start <= layout.row_count() and pass_on.calls.size == start

    end = min(band_end(layout, start), start + max_band_rows)
    for row, codes in solve_band(layout, edit columns, start, end) {
      invariant pass_on.calls.size == start + row

      pass_on(codes, add_row)
    }

    start = end
  }
}

// Returns the packed codes of the rows from `start` up to `end`.
fn solve_band(layout: Layout, edit columns: [Columns], start: Size, end: Size) -> List<List<u8>> {
  proved require layout.is_complete(),
    columns.size == strip_count(layout),
    start <= end <= layout.row_count()
  proved require every number, strip in columns { strip.is_ready(layout, number, start) }
  proved require every row in start..end { column_span(layout, 0).is_within_reach(start, row) }
  claim if fails { is_too_valuable(layout) }
  claim if succeeds {
    every number, strip in columns { strip.is_ready(layout, number, end) }
  }

  claim if succeeds {
    result.size == end - start
      and every row, codes in result { is_best_row(layout, start + row, codes) }
  }

  columns.parallel_each((_, edit strip) => strip.try_rips(layout, start, end))
  rows = solve_rows(layout, columns, start, end)
  columns.parallel_each((_, edit strip) => strip.settle(layout, start, end, rows))
  prove every number, strip in columns {
    strip.is_ready(layout, number, end) and strip.has_best_steps(layout, number, start, end)
  }

  packed_rows = parallel.filled_by(end - start, row => pack_row(layout, columns, row))
  prove every row, codes in packed_rows { is_best_row(layout, start + row, codes) } by {
    packed_row_is_best(layout, columns, start, end, row, codes)
  }

  packed_rows
}

// Tries the band's crosscuts, for each strip of its rows. No pass fails, since a proof can't follow
// a parallel loop that may.
fn solve_rows(layout: Layout, columns: [Columns], start: Size, end: Size) -> List<List<Choices>> {
  proved require layout.is_complete(),
    columns.size == strip_count(layout),
    start <= end <= layout.row_count()
  proved require every number, strip in columns { strip.has_tried_rips(layout, number, start, end) }
  claim if succeeds { has_crosscuts(layout, result, start, end) } else { is_too_valuable(layout) }

  rows = parallel.filled_by(
    (end - start).ceil_div(lanes),
    group => try_crosscuts(layout, columns, start, end, group),
  )

  if rows.any(solved => solved.size < layout.column_count()) { fail TooValuable {} }
  rows
}

spec fn is_too_valuable(layout: Layout) -> Bool {
  layout.worth(layout.shop.largest.length, layout.shop.largest.width) > max_value
}

// Every row goes through this, so that a claim can name it.
inline fn pass_on<E>(codes: [u8], add_row: fn([u8]) fails E) { add_row(codes) }

pub spec fn is_best_row(layout: Layout, row: Int, codes: [u8]) -> Bool {
  opaque

  codes.size == (layout.column_count() * layout.code_bits() + 7) / 8
    and every column in 0..layout.column_count() {
      layout.is_best_step(column, row, packed.number_in(codes, layout.code_bits(), column))
    }
}

fn seeded_columns(layout: Layout) -> List<Columns> {
  proved require layout.is_complete()
  claim result.size == strip_count(layout)
  claim every number, strip in result { strip.is_ready(layout, number, 0) }

  var columns = List.filled_by(layout.column_count().ceil_div(lanes), number => {
    Columns { number, strip: Strip(layout.first_cut_code(:rip), layout.row_count()) }
  })

  // In reverse, so that of two equal parts the one that's listed first is reached first.
  for index, part in reverse layout.shop.parts {
    invariant every number, strip in columns { strip.is_fresh(layout, number) }
    invariant every later in index..layout.shop.parts.size {
      every size in layout.shop.orientations(layout.shop.parts[later]) {
        is_sown(layout, columns, layout.shop.parts[later], size)
      }
    }

    sizes = layout.shop.orientations(part)
    for done, size in sizes {
      invariant every number, strip in columns { strip.is_fresh(layout, number) }
      invariant every later in index + 1..layout.shop.parts.size {
        every other in layout.shop.orientations(layout.shop.parts[later]) {
          is_sown(layout, columns, layout.shop.parts[later], other)
        }
      }

      invariant every i in 0..done { is_sown(layout, columns, part, sizes[i]) }

      proof part_has_cell(layout, part, size.length, size.width)
      column = layout.lengths.index(size.length)
      row = layout.widths.index(size.width)
      seed = Seed { row, lane: column % lanes, value: part.value, code: layout.part_code(index) }
      columns[column / lanes].seeds.push(seed)
    }
  }

  spec sown = columns
  for edit strip in columns { strip.seeds.sort_by(seed => -seed.row) }
  prove every number, strip in columns { strip.is_ready(layout, number, 0) } by {
    sown_strip_is_ready(layout, sown, number, strip)
  }

  columns
}

// The first row that a rip could reduce to row `start` or a later one.
fn band_end(layout: Layout, start: Size) -> Size {
  proved require start < layout.row_count()
  claim start < result <= layout.row_count()
  claim every row in start..result { column_span(layout, 0).is_within_reach(start, row) }

  proof axis.sizes_rise(layout.widths)
  widths = layout.widths.sizes
  narrowest = widths.get(1) else return widths.size
  widths.partition_point(width => width < widths[start] + layout.shop.kerf + narrowest)
}

// Starts a band with the better of a single part and a rip, for each of its cells.
fn Columns.try_rips(edit self, layout: Layout, start: Size, end: Size) {
  spec number = old @number
  proved require @is_ready(layout, number, start), start <= end <= layout.row_count()
  proved require every row in start..end { column_span(layout, 0).is_within_reach(start, row) }
  claim @has_tried_rips(layout, number, start, end)

  spec span = column_span(layout, number)
  proof leads_are_in_order(@strip, span)
  @rips.clear()
  @band.clear()
  for row in start..end {
    proof next_row_begins(span, @seeds, @best_parts, row)
    while @seeds.last() is some(seed) and seed.row == row {
      invariant are_sound_seeds(span, @seeds, row) and has_every_part(span, @seeds, @best_parts)

      proof seed_is_sound(span, seed)
      if seed.value > @best_parts.values[seed.lane] {
        @best_parts.values[seed.lane] = seed.value
        @best_parts.codes[seed.lane] = seed.code
      }

      _ = @seeds.pop()
    }

    rips = @strip.best_divisions(layout.widths, layout.shop.kerf, layout.widths.sizes[row])
    proof leads_give_best_divisions(@strip, span, row, rips)
    proof row_is_started(span, @seeds, @best_parts, rips, row, better_of(@best_parts, rips))
    @rips.push(rips)
    @band.push(better_of(@best_parts, rips))
  }
}

// Returns the best choices for each column, in one strip of the band's rows. It stops short at a
// size that's worth too much.
fn try_crosscuts(
  layout: Layout,
  columns: [Columns],
  band_start: Size,
  band_end: Size,
  group: Size,
) -> List<Choices> {
  spec span = row_span(layout, band_start, band_end, group)
  proved require layout.is_complete(),
    columns.size == strip_count(layout),
    band_end <= layout.row_count()
  proved require every number, strip in columns {
    strip.has_tried_rips(layout, number, band_start, band_end)
  }

  claim if result.size < layout.column_count() {
    is_too_valuable(layout)
  } else {
    are_solved_rows(span, result)
  }

  (first, end) = (group * lanes, min((group + 1) * lanes, band_end - band_start))
  var strip = Strip(layout.first_cut_code(:crosscut), layout.column_count()), best = List<Choices>()
  best.reserve(layout.column_count())
  for column, length in layout.lengths.sizes {
    invariant strip.is_right(span) and strip.size_count() == column and best.size == column

    others = transposed(columns[column / lanes].band[first..end], column % lanes)
    crosscuts = strip.best_divisions(layout.lengths, layout.shop.kerf, length)
    proof {
      leads_give_best_divisions(strip, span, column, crosscuts)
      prove every k in 0..lanes {
        if first + k < end {
          is_started(layout, column, span.index(k), others.values[k], others.codes[k])
        } else {
          others.values[k] == 0
        }
      } by {
        prove column_span(layout, column / lanes).index(column % lanes) == column
      }

      crosscuts_cover(span, column, crosscuts, others)
    }

    spec before = strip
    settled = strip.settle(length, crosscuts, others) catch TooValuable {} {
      proof largest_is_too_valuable(span, column, crosscuts, others)
      return best
    }

    proof settling_is_right(before, strip, span, crosscuts, others, settled)
    proof crosscuts_solve(span, column, others, settled)
    best.push(settled)
  }

  best
}

// Finishes the band, given what `try_crosscuts` found for each strip of its rows.
fn Columns.settle(edit self, layout: Layout, start: Size, end: Size, rows: [List<Choices>]) {
  spec number = old @number
  proved require @has_tried_rips(layout, number, start, end),
    has_crosscuts(layout, rows, start, end)
  claim @is_ready(layout, number, end) and @has_best_steps(layout, number, start, end)

  spec span = column_span(layout, number)
  first_column = @number * lanes
  end_column = min(first_column + lanes, layout.column_count())
  for row in 0..end - start {
    invariant @strip.is_right(span)
      and @strip.size_count() == start + row
      and @band.size == @rips.size
    invariant every done in 0..row { has_best_codes(span, start + done, @band[done]) }

    rips = @rips[row]
    others = transposed(rows[row / lanes][first_column..end_column], row % lanes)
    proof {
      prove every k in 0..lanes {
        if first_column + k < end_column {
          is_found(layout, span.index(k), start + row, others.values[k], others.codes[k])
        } else {
          others.values[k] == 0
        }
      } by {
        cell_is_found(layout, rows, start, end, first_column + k, row)
      }

      rips_cover(span, start + row, rips, others)
    }

    spec before = @strip
    @band[row] = @strip.settle(
      layout.widths.sizes[start + row],
      rips,
      others,
    ) catch TooValuable {} {
      panic("the crosscuts have found every value already")
    }

    proof settling_is_right(before, @strip, span, rips, others, @band[row])
    proof rips_solve(span, start + row, others, @band[row])
  }
}

fn pack_row(layout: Layout, columns: [Columns], row: Size) -> List<u8> {
  proved require columns.size == strip_count(layout)
  claim is_packed_row(layout, columns, row, result)

  var writer = packed.Writer(layout.code_width())
  for number, strip in columns {
    invariant writer.width == layout.code_bits()
      and writer.added.size == min(number * lanes, layout.column_count())
    invariant every column, code in writer.added { code == code_in(columns, column, row) }

    // allow(slow-guard): one comparison for each cell is little beside the work of solving it.
    writer.add(strip.band[row].codes[..min(lanes, layout.column_count() - number * lanes)])
  }

  writer.finish()
}
