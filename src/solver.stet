// Finds the first step of the best plan for every size in the table.
//
// The best plan for a piece is one part, or the best plans for the two pieces that a cut leaves.
// The rows are solved in bands, each so narrow that ripping a piece in it leaves two pieces from
// earlier bands. So a band's rips can be tried first, down strips of columns, and then its
// crosscuts, along strips of rows. The strips are independent, and are shared among the cores.
import parallel
import ./layout { Layout }
import ./packed
import ./strip { Choices, Strip, better_of, lanes, transposed }

// A part that's exactly the size of a cell.
type Seed { row: Size, lane: Size, value: u32, code: u32 }

// A strip of columns, with its work on the current band.
type Columns {
  strip: Strip,
  seeds: List<Seed> = [],            // those not yet reached, last row first
  best_parts: Choices = Choices {},  // the best of those that have been
  rips: List<Choices> = [],          // for each row of the band
  band: List<Choices> = [],          // the best choices so far, for each row of the band
}

// Passes each row's packed codes to `add_row`, in order. Fails if a size is worth too much.
pub fn solve<E>(layout: Layout, max_band_rows: Size = 128, add_row: fn([u8]) fails E) {
  require max_band_rows > 0

  var columns = seeded_columns(layout), start = 0
  while start < layout.row_count() {
    end = min(band_end(layout, start), start + max_band_rows)
    columns.parallel_each((_, edit strip) => strip.try_rips(layout, start, end))
    rows = parallel.filled_by((end - start).ceil_div(lanes), group => {
      try_crosscuts(layout, columns, group * lanes, min((group + 1) * lanes, end - start))
    })

    columns.parallel_each((number, edit strip) => strip.settle(layout, start, rows, number * lanes))
    for row in parallel.filled_by(end - start, row => pack_row(layout, columns, row)) {
      add_row(row)
    }

    start = end
  }
}

fn seeded_columns(layout: Layout) -> List<Columns> {
  var columns = List.filled_by(layout.column_count().ceil_div(lanes), _ => {
    Columns { strip: Strip(layout.first_cut_code(:rip), layout.row_count()) }
  })

  // In reverse, so that of two equal parts the one that's listed first is reached first.
  for index, part in reverse layout.shop.parts {
    for size in layout.shop.orientations(part) {
      column = layout.lengths.index(size.length)
      row = layout.widths.index(size.width)
      seed = Seed { row, lane: column % lanes, value: part.value, code: layout.part_code(index) }
      columns[column / lanes].seeds.push(seed)
    }
  }

  for edit strip in columns { strip.seeds.sort_by(seed => -seed.row) }
  columns
}

// The first row that a rip could reduce to row `start` or a later one.
fn band_end(layout: Layout, start: Size) -> Size {
  widths = layout.widths.sizes
  narrowest = widths.get(1) else return widths.size
  widths.partition_point(width => width < widths[start] + layout.shop.kerf + narrowest)
}

// Starts a band with the better of a single part and a rip, for each of its cells.
fn Columns.try_rips(edit self, layout: Layout, start: Size, end: Size) {
  @rips.clear()
  @band.clear()
  for row in start..end {
    while @seeds.last() is some(seed) and seed.row == row {
      if seed.value > @best_parts.values[seed.lane] {
        @best_parts.values[seed.lane] = seed.value
        @best_parts.codes[seed.lane] = seed.code
      }

      _ = @seeds.pop()
    }

    rips = @strip.best_divisions(layout.widths, layout.shop.kerf, layout.widths.sizes[row])
    @rips.push(rips)
    @band.push(better_of(@best_parts, rips))
  }
}

// Returns the best choices for each column, in the band's rows from `first` up to `end`.
fn try_crosscuts(layout: Layout, columns: [Columns], first: Size, end: Size) -> List<Choices> {
  var strip = Strip(layout.first_cut_code(:crosscut), layout.column_count()), best = List<Choices>()
  best.reserve(layout.column_count())
  for column, length in layout.lengths.sizes {
    others = transposed(columns[column / lanes].band[first..end], column % lanes)
    crosscuts = strip.best_divisions(layout.lengths, layout.shop.kerf, length)
    best.push(strip.settle(length, crosscuts, others))
  }

  best
}

// Finishes the band, given what `try_crosscuts` found for each strip of its rows.
fn Columns.settle(
  edit self,
  layout: Layout,
  start: Size,
  rows: [List<Choices>],
  first_column: Size,
) {
  end_column = min(first_column + lanes, layout.column_count())
  for row, rips in @rips {
    others = transposed(rows[row / lanes][first_column..end_column], row % lanes)
    @band[row] = @strip.settle(layout.widths.sizes[start + row], rips, others)
  }
}

fn pack_row(layout: Layout, columns: [Columns], row: Size) -> List<u8> {
  var writer = packed.Writer(layout.code_width())
  for number, strip in columns {
    // allow(slow-guard): one comparison for each cell is little beside the work of solving it.
    writer.add(strip.band[row].codes[..min(lanes, layout.column_count() - number * lanes)])
  }

  writer.finish()
}
