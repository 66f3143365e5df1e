// Why a tile's stretches give right runs, and all that the tiles above it and to its right need.
part of tile_solver

pub spec fn Tile.has_right_runs(self, runs: [Run]) -> Bool {
  origin = Origin { layout: @sheet.layout, column: @column(-1), row: @row(-1) }
  origin.has_right_runs(@column(@width() - 1) - @column(-1), @row(@height() - 1) - @row(-1), runs)
}

spec fn are_new_shelves(shelves: [Shelf], across: Ruler, band: Int, along: Ruler) -> Bool {
  shelves.size == across.strips(min(across.band, across.indexes.size - band * across.band))
    and every pieces in shelves {
      pieces.is_closed()
        and pieces.band == along.band
        and pieces.target() == 0
        and pieces.pieces.size == 0
    }
}

pub spec fn Columns.is_new(self, grid: Grid, band: Int) -> Bool {
  size = min(grid.lengths.band, grid.lengths.indexes.size - band * grid.lengths.band)
  @band == band
    and @value_before == 0
    and are_new_shelves(@shelves, grid.lengths, band, grid.widths)
    and every x in 0..288 {
      @values[x] == if x < size { 0 } else { u32.max_value() }
    }
}

pub spec fn Rows.is_new(self, grid: Grid, band: Int) -> Bool {
  @band == band
    and @entering.size == 0
    and are_new_shelves(@shelves, grid.widths, band, grid.lengths)
}

pub proof fn new_columns_are_ready(tile: Tile, columns: Columns) {
  require tile.row_band == 0, columns.is_new(tile.sheet.grid, tile.column_band)
  claim columns.is_ready(tile)
}

pub proof fn new_rows_are_ready(tile: Tile, rows: Rows) {
  require tile.column_band == 0, rows.is_new(tile.sheet.grid, tile.row_band)
  claim rows.is_ready(tile)
}

proof fn next_tiles_are_ready(tile: Tile, columns: Columns, rows: Rows) {
  spec above = Tile { ..tile, row_band: tile.row_band + 1 }
  spec right = Tile { ..tile, column_band: tile.column_band + 1 }

  require tile.is_right(), columns.band == tile.column_band, rows.band == tile.row_band
  require tile.has_row(tile.height() - 1, columns.values, columns.limits),
    columns.value_before == tile.value(-1, tile.height() - 1)
  require tile.has_shelves(:rip, columns.shelves, above.row_band),
    tile.has_shelves(:crosscut, rows.shelves, right.column_band)
  require tile.are_entering(rows.entering, tile.width())

  claim if above.row_band < tile.sheet.grid.widths.bands() { columns.is_ready(above) }
  claim if right.column_band < tile.sheet.grid.lengths.bands() { rows.is_ready(right) }

  bands_cover(tile.sheet.grid.widths, tile.row_band)
  bands_cover(tile.sheet.grid.lengths, tile.column_band)
  if above.row_band < tile.sheet.grid.widths.bands() {
    prove above.bottom() == tile.bottom() + tile.height()
  }

  if right.column_band < tile.sheet.grid.lengths.bands() {
    prove right.left() == tile.left() + tile.width()
    unfold tile.are_entering(rows.entering, tile.width())
    prove right.are_entering(rows.entering, 0)
  }
}

// Where a stretch ends, once the next one in its row has taken over.
spec fn last_of(stretches: [Stretch], index: Int) -> Int {
  stretch = stretches.get(index) else return 0
  if stretches.get(index + 1) is some(next) and next.y == stretch.y {
    min(stretch.last, next.x - 1)
  } else {
    stretch.last
  }
}

spec fn is_spanned(stretches: [Stretch], x: Int, y: Int) -> Bool {
  any index, stretch in stretches {
    stretch.y == y and stretch.x <= x <= last_of(stretches, index)
  }
}

// Whether the stretches, so shortened, are in order and span just the cells that are worth more
// than those below them.
spec fn Tile.are_spans(self, stretches: [Stretch]) -> Bool {
  (every index, stretch in stretches { @is_span(stretch, last_of(stretches, index)) })
    and (every j in 0..stretches.size {
      every i in 0..j {
        comes_before(stretches[i].x, stretches[i].y, stretches[j].x, stretches[j].y)
      }
    })
    and every y in 0..@height() {
      every x in 0..@width() {
        @value(x, y) == @value(x, y - 1) or is_spanned(stretches, x, y)
      }
    }
}

spec fn Tile.is_span(self, stretch: Stretch, last: Int) -> Bool {
  @is_stretch(stretch)
    and stretch.x <= last <= stretch.last
    and @value(stretch.x, stretch.y) == stretch.value
    and @value(last, stretch.y) == stretch.value
    and stretch.value > @value(last, stretch.y - 1)
}

proof fn stretches_are_spans(tile: Tile, stretches: [Stretch]) {
  require tile.are_stretches(stretches, 0, tile.height())
  claim tile.are_spans(stretches)

  unfold tile.are_stretches(stretches, 0, tile.height())
  prove every index, stretch in stretches { tile.is_span(stretch, last_of(stretches, index)) } by {
    prove every x in stretch.x + 1..=last_of(stretches, index) {
      not has_stretch(stretches, x, stretch.y)
    }

    prove every x in stretch.x..=last_of(stretches, index) {
      tile.value(x, stretch.y) == stretch.value
    }
  }

  prove every y in 0..tile.height() {
    every x in 0..tile.width() {
      tile.value(x, y) == tile.value(x, y - 1) or is_spanned(stretches, x, y)
    }
  } by {
    cell_is_spanned(tile, stretches, x, y)
  }
}

proof fn cell_is_spanned(tile: Tile, stretches: [Stretch], x: Int, y: Int) {
  require tile.are_stretches(stretches, 0, tile.height()),
    0 <= y < tile.height(),
    0 <= x < tile.width(),
    tile.value(x, y) > tile.value(x, y - 1)
  require every index, stretch in stretches { tile.is_span(stretch, last_of(stretches, index)) }
  claim is_spanned(stretches, x, y)
  decreases x

  if tile.is_start(x, y) {} else { cell_is_spanned(tile, stretches, x - 1, y) }
}

spec fn has_added(before: [Shelf], after: [Shelf], first: Int, last: Int, piece: Piece) -> Bool {
  after.size == before.size and every strip, pieces in after {
    pieces.is_open()
      and pieces.band == before[strip].band
      and pieces.target() == before[strip].target()
      and pieces.pieces
        == if first <= strip <= last {
          before[strip].pieces + [piece]
        } else {
          before[strip].pieces
        }
  }
}

// Whether a strip's shelf has those of the first `count` stretches that cross it.
spec fn Tile.has_crossing(
  self,
  strip: Int,
  pieces: [Piece],
  stretches: [Stretch],
  count: Int,
) -> Bool {
  lengths = @sheet.grid.lengths
  every index, stretch in stretches {
    if index < count
        and stretch.x < lengths.strip_start(strip + 1)
        and lengths.strip_start(strip) <= last_of(stretches, index) {
      any piece in pieces {
        piece.position == @bottom() + stretch.y
          and piece.across == stretch.x
          and piece.value == stretch.value
      }
    }
  }
}

spec fn Tile.has_shelved_stretches(
  self,
  shelves: [Shelf],
  stretches: [Stretch],
  count: Int,
) -> Bool {
  shelves.size == @sheet.grid.lengths.strips(@width()) and every strip, pieces in shelves {
    @rack(:rip, strip).is_filling(pieces, @row_band)
      and @has_crossing(strip, pieces.pieces, stretches, count)
  }
}

proof fn stretch_is_shelved(
  tile: Tile,
  before: [Shelf],
  after: [Shelf],
  stretches: [Stretch],
  index: Int,
  piece: Piece,
) {
  spec stretch = stretches[index]
  spec lengths = tile.sheet.grid.lengths
  spec last = last_of(stretches, index)

  require 0 <= index < stretches.size,
    tile.is_span(stretch, last),
    tile.has_shelved_stretches(before, stretches, index)
  require has_added(
    before,
    after,
    Int(stretch.x) >> lengths.strip_shift,
    last >> lengths.strip_shift,
    piece,
  )
  require piece.value == stretch.value,
    piece.position == tile.bottom() + stretch.y,
    piece.across == stretch.x,
    piece.limit == stretch.limit

  claim tile.has_shelved_stretches(after, stretches, index + 1)

  prove every strip, pieces in after {
    tile.rack(:rip, strip).is_filling(pieces, tile.row_band)
      and tile.has_crossing(strip, pieces.pieces, stretches, index + 1)
  } by {
    if stretch.x < lengths.strip_start(strip + 1) and lengths.strip_start(strip) <= last {
      adding_keeps_stock(tile.rack(:rip, strip), before[strip].pieces, piece, tile.bottom())
    }
  }
}

proof fn columns_are_shelved(
  tile: Tile,
  shelves: [Shelf],
  stretches: [Stretch],
  strip: Int,
  after: Shelf,
) {
  require tile.is_right(),
    tile.are_spans(stretches),
    tile.has_shelved_stretches(shelves, stretches, stretches.size),
    0 <= strip < shelves.size
  require after.is_closed(), after.band == shelves[strip].band, after.target() == tile.row_band + 1
  require shelf.is_swept(shelves[strip].pieces, after.pieces, after.target() * after.band)
  claim tile.rack(:rip, strip).is_filled(after, tile.row_band + 1)

  (rack, before) = (tile.rack(:rip, strip), shelves[strip].pieces)
  prove tile.has_crossing(strip, before, stretches, stretches.size)
  prove every across in rack.first..rack.end {
    every along in tile.bottom()..tile.bottom() + tile.height() {
      if rack.rises(along, across) { rack.has_piece(before, along, across) }
    }
  } by {
    (x, y) = (across - tile.left(), along - tile.bottom())
    prove tile.value(x, y) > tile.value(x, y - 1) and is_spanned(stretches, x, y)
  }

  closing_keeps_stock(rack, before, after.pieces, tile.bottom())
}

// Whether these are those of the first `count` stretches that reach the tile's edge.
spec fn Tile.has_passed_on(self, entering: [Stretch], stretches: [Stretch], count: Int) -> Bool {
  (every stretch in entering {
    @is_entering(stretch, @width())
      and (count >= stretches.size or count < 0 or stretch.y < stretches[count].y)
  })
    and (every j in 0..entering.size {
      every i in 0..j { entering[i].y < entering[j].y }
    })
    and every index, stretch in stretches {
      if index < count and last_of(stretches, index) == @width() - 1 {
        any passed in entering { passed.y == stretch.y }
      }
    }
}

proof fn stretch_is_passed_on(
  tile: Tile,
  before: [Stretch],
  after: [Stretch],
  stretches: [Stretch],
  index: Int,
) {
  spec stretch = stretches[index]
  spec trim = if stretch.is_corner {
    tile.sheet.layout.widths.sizes.size + tile.column(stretch.x)
  } else {
    Int(stretch.code)
  }

  spec reaches = last_of(stretches, index) == tile.width() - 1

  require tile.is_right(),
    0 <= index < stretches.size,
    tile.are_spans(stretches),
    tile.has_passed_on(before, stretches, index)
  require before.is_prefix_of(after), after.size == before.size + Int(reaches)
  require if reaches {
    passed = after[before.size]
    passed.code == trim
      and passed == Stretch { ..stretch, code: passed.code, x: 0, is_corner: false }
  }

  claim tile.has_passed_on(after, stretches, index + 1)

  (sheet, edge) = (tile.sheet, tile.left() + tile.width() - 1)

  if reaches {
    unfold tile.is_stretch(stretch)
    limit_stays(
      sheet,
      :rip,
      tile.bottom() + stretch.y,
      tile.left() + stretch.x,
      edge,
      stretch.value,
      stretch.limit,
    )
    position_has_cell(sheet, tile.left() + stretch.x, tile.bottom() + stretch.y)
    indexes_rise(sheet, :crosscut, tile.left() + stretch.x, edge)
    indexes_rise(sheet, :crosscut, tile.left() - 1, edge)
  }
}

proof fn all_are_passed_on(tile: Tile, entering: [Stretch], stretches: [Stretch]) {
  require tile.is_right(),
    tile.are_spans(stretches),
    tile.has_passed_on(entering, stretches, stretches.size)
  claim tile.are_entering(entering, tile.width())

  edge = tile.width() - 1
  prove every y in 0..tile.height() {
    if is_spanned(stretches, edge, y) {
      any stretch in entering { stretch.y == y }
    }
  }
}

spec fn Tile.is_run_of(self, run: Run, stretch: Stretch, last: Int) -> Bool {
  run.row == @row(stretch.y) - @row(-1)
    and run.last == @column(last) - @column(-1)
    and run.code == stretch.code
    and run.first == if stretch.is_corner { @column(stretch.x) - @column(-1) } else { 0 }
}

proof fn runs_are_right(tile: Tile, stretches: [Stretch], runs: [Run]) {
  require tile.is_right(), tile.are_spans(stretches), runs.size == stretches.size
  require every index, run in runs {
    tile.is_run_of(run, stretches[index], last_of(stretches, index))
  }

  claim tile.has_right_runs(runs)

  origin = Origin { layout: tile.sheet.layout, column: tile.column(-1), row: tile.row(-1) }
  (columns, rows) =
    (tile.column(tile.width() - 1) - tile.column(-1), tile.row(tile.height() - 1) - tile.row(-1))
  prove every j in 0..runs.size {
    every i in 0..j { runs[i].row <= runs[j].row }
  } by {
    indexes_rise(tile.sheet, :rip, tile.bottom() + stretches[i].y, tile.bottom() + stretches[j].y)
  }

  prove every index, run in runs { origin.is_sound(run) } by {
    run_is_sound(tile, run, stretches[index], last_of(stretches, index))
  }

  prove every x in 1..=columns {
    every y in 1..=rows {
      origin.worth(x, y) == origin.worth(x, y - 1)
        or any run in runs { run.row == y and run.first <= x <= run.last }
    }
  } by {
    cell_has_run(tile, stretches, runs, tile.column(-1) + x, tile.row(-1) + y)
  }
}

// An index that comes after one position's, and not after another's, starts between the two.
proof fn index_is_between(sheet: Sheet, direction: Direction, index: Int, before: Int, last: Int) {
  spec ruler = sheet.ruler(direction)
  spec position = sheet.position(direction, index)

  require sheet.is_right(),
    before <= last < ruler.indexes.size,
    ruler.index(before) < index <= ruler.index(last)

  claim before < position <= last
    and ruler.index(position) == index
    and ruler.index(position - 1) < index

  index_has_position(sheet, direction, index)
  if position <= before { indexes_rise(sheet, direction, position, before) }
  if position > last { indexes_rise(sheet, direction, last, position - 1) }
}

proof fn run_is_sound(tile: Tile, run: Run, stretch: Stretch, last: Int) {
  spec origin = Origin { layout: tile.sheet.layout, column: tile.column(-1), row: tile.row(-1) }

  require tile.is_right(), tile.is_span(stretch, last), tile.is_run_of(run, stretch, last)

  claim origin.is_sound(run)

  (sheet, layout, left, y, row) =
    (tile.sheet, tile.sheet.layout, tile.left(), tile.bottom() + stretch.y, tile.row(stretch.y))
  unfold tile.is_stretch(stretch)
  position_has_cell(sheet, left - 1, y)
  position_has_cell(sheet, left + stretch.x, y)
  position_has_cell(sheet, left + last, y)
  corner = if stretch.is_corner {
    tile.column(stretch.x)
  } else {
    stretch.code - layout.widths.sizes.size
  }

  prove every x in max(run.first, 1)..=run.last {
    column = origin.column + x
    layout.cell_worth(column, row) == stretch.value
      and (column == corner or layout.is_best_step(column, row, layout.widths.sizes.size + corner))
  } by {
    cells_rise(layout, corner, row, origin.column + x, row)
    cells_rise(layout, origin.column + x, row, tile.column(last), row)
    trim_is_best(layout, origin.column + x, row, corner, row)
  }
}

proof fn cell_has_run(tile: Tile, stretches: [Stretch], runs: [Run], column: Int, row: Int) {
  spec layout = tile.sheet.layout

  require tile.is_right(), tile.are_spans(stretches), runs.size == stretches.size
  require every index, run in runs {
    tile.is_run_of(run, stretches[index], last_of(stretches, index))
  }

  require tile.column(-1) < column <= tile.column(tile.width() - 1),
    tile.row(-1) < row <= tile.row(tile.height() - 1)
  require layout.cell_worth(column, row) != layout.cell_worth(column, row - 1)

  claim any run in runs {
    tile.row(-1) + run.row == row and run.first <= column - tile.column(-1) <= run.last
  }

  (sheet, left, bottom) = (tile.sheet, tile.left(), tile.bottom())
  index_is_between(sheet, :crosscut, column, left - 1, left + tile.width() - 1)
  index_is_between(sheet, :rip, row, bottom - 1, bottom + tile.height() - 1)
  (x, y) = (sheet.position(:crosscut, column) - left, sheet.position(:rip, row) - bottom)
  position_has_cell(sheet, left + x, bottom + y)
  position_has_cell(sheet, left + x, bottom + y - 1)
  cells_rise(layout, column, tile.row(y - 1), column, row - 1)
  cells_rise(layout, column, row - 1, column, row)
  prove tile.value(x, y) > tile.value(x, y - 1) and is_spanned(stretches, x, y)
  prove every index, stretch in stretches {
    if stretch.y == y and stretch.x <= x <= last_of(stretches, index) {
      tile.row(-1) + runs[index].row == row
        and runs[index].first <= column - tile.column(-1) <= runs[index].last
    }
  } by {
    indexes_rise(sheet, :crosscut, left + stretch.x, left + x)
    indexes_rise(sheet, :crosscut, left + x, left + last_of(stretches, index))
  }
}
