// A table's first cuts, packed into runs.
//
// Nearly every first cut is a trim to a *corner*: a size that's worth more than any shorter or
// narrower one. So only the corners' codes are stored, each with the *run* of columns in its row
// that would be trimmed back to it. A cell that's in no run is ripped to the nearest row that has
// one in its column, or is scrap if there's none.
//
// The table is divided into tiles, so that a run's place takes three bytes. A tile's bytes are the
// rows of its runs, their first columns, their last columns, and then their packed codes.
part proofs/tiles

import masks
import ./layout { Layout, trim_is_best }
import ./packed

// Rows and columns count from 1 in each tile. A run that began in an earlier tile has 0 for
// `first`, and its code is the trim to its corner. Where two runs overlap, the later one counts.
pub data Run { row: u8, first: u8, last: u8, code: u32 }

// A tiled table has no more columns or rows than this.
pub const max_indexes = 1 << 16

// The runs that a tile's bytes stand for.
pub spec fn runs_in(tile: [u8], count: Size, code_width: packed.Width) -> [Run] {
  opaque

  claim result.size == count
  claim every index, run in result { run == run_in(tile, count, code_width, index) }

  range_list(0, count).map(index => run_in(tile, count, code_width, index))
}

spec fn run_in(tile: [u8], count: Size, code_width: packed.Width, index: Int) -> Run {
  Run {
    row: tile.get(index) else 0,
    first: tile.get(count + index) else 0,
    last: tile.get(2 * count + index) else 0,
    code: u32(packed.number_in(tile[min(3 * count, tile.size)..], code_width, index)),
  }
}

// The runs have to be in order of their rows, and then of their first columns.
pub fn pack(runs: [Run], code_width: packed.Width) -> List<u8> {
  claim result.size == 3 * runs.size + (runs.size * code_width + 7) / 8
  claim runs_in(result, runs.size, code_width) == runs

  var writer = packed.Writer(code_width)
  writer.add(runs.map(run => run.code))
  (rows, firsts, lasts) =
    (runs.map(run => run.row), runs.map(run => run.first), runs.map(run => run.last))
  codes = writer.finish()
  tile = concat([rows, firsts, lasts, codes])
  tile
}

pub fn byte_size(run_count: Size, code_width: packed.Width) -> Size {
  3 * run_count + packed.byte_size(run_count, code_width)
}

const lanes = 64

// A search reads this many bytes past the end of a tile, and ignores them.
pub const padding = lanes

spec fn Run.matches(self, column: Int, row: Int) -> Bool {
  @row <= row and @first <= column <= @last
}

pub spec fn is_last_match(runs: [Run], column: Int, row: Int, found: Run?) -> Bool {
  if found is some(run) {
    any index in 0..runs.size {
      runs[index] == run
        and run.matches(column, row)
        and every later in index + 1..runs.size { not runs[later].matches(column, row) }
    }
  } else {
    every run in runs { not run.matches(column, row) }
  }
}

pub spec fn are_in_rows(runs: [Run]) -> Bool {
  every j in 0..runs.size {
    every i in 0..j { runs[i].row <= runs[j].row }
  }
}

// Returns the last run that has this column, and isn't past this row.
pub simd fn find_run(
  tile: [u8],
  run_count: Size,
  code_width: packed.Width,
  column: u8,
  row: u8,
) -> Run? {
  spec runs = runs_in(tile, run_count, code_width)
  claim if are_in_rows(runs) { is_last_match(runs, column, row, result) }

  var end = run_count
  while end > 0 {
    invariant end <= run_count
    invariant if are_in_rows(runs) {
      every later in end..run_count { not runs[later].matches(column, row) }
    }

    start = max(end - lanes, 0)
    if tile[start] <= row {
      rows = tile[start..start + lanes]
      firsts = tile[run_count + start..run_count + start + lanes]
      lasts = tile[2 * run_count + start..2 * run_count + start + lanes]
      matches =
        masks.bitmask_x64(k => (rows[k] <= row) & (firsts[k] <= column) & (column <= lasts[k]))
      found = matches <<% ((lanes - (end - start)) & 63)
      prove every index in start..end {
        has_bit(matches, index - start) == runs[index].matches(column, row)
      }

      proof highest_bit(matches, end - start)
      if found != 0 {
        k = end - start - 1 - found.leading_zeros()
        code = packed.get(tile[3 * run_count..], code_width, start + k)
        prove runs[start + k] == Run { row: rows[k], first: firsts[k], last: lasts[k], code }
        return Run { row: rows[k], first: firsts[k], last: lasts[k], code }
      }
    }

    end = start
  }

  none
}

// How one axis is divided among the tiles. Index 0 has no runs, and belongs to the first band.
pub type Bands {
  befores: List<u32>,  // for each band, the index before its first
  band_of: List<u32>,  // for each index
}
  claim @befores.size > 0
    and @befores[0] == 0
    and 0 < @band_of.size <= max_indexes
    and @band_of[0] == 0
  claim every index, band in @band_of {
    band < @befores.size
      and (index == 0 or @befores[band] < index <= index_before(@befores, @band_of.size, band + 1))
  }

spec fn index_before(befores: [u32], index_count: Int, band: Int) -> Int {
  if 0 <= band < befores.size { befores[band] } else { index_count - 1 }
}

pub spec fn Bands.count(self) -> Int { @befores.size }

// The last index before a band, or of the last band if this is the one after it.
pub spec fn Bands.before(self, band: Int) -> Int { index_before(@befores, @band_of.size, band) }

pub spec fn total(sizes: [u8], count: Int) -> Int {
  if 0 < count <= sizes.size { total(sizes, count - 1) + sizes[count - 1] } else { 0 }
}

pub spec fn Bands.has_sizes(self, sizes: [u8]) -> Bool {
  @count() == sizes.size and every band in 0..=sizes.size { @before(band) == total(sizes, band) }
}

// `sizes` has the number of indexes in each band. Returns none unless they cover the axis.
pub fn Bands.of(sizes: [u8], index_count: Size) -> Bands? {
  claim if result is some(bands) { bands.has_sizes(sizes) }
  claim (result is not none)
    == (index_count <= max_indexes
      and sizes.size > 0
      and total(sizes, sizes.size) == index_count - 1)

  if index_count > max_indexes { return none }
  if sizes.is_empty() or sizes.sum(size => Int(size)) != index_count - 1 { return none }
  var befores = List<u32>(), band_of: List<u32> = [0]
  for band, size in sizes {
    invariant befores.size == band and band_of.size == total(sizes, band) + 1 and band_of[0] == 0
    invariant every index in 1..band_of.size {
      band_of[index] < band
        and total(sizes, band_of[index]) < index <= total(sizes, band_of[index] + 1)
    }

    befores.push(u32(band_of.size - 1))
    band_of.grow_by(size, u32(band))
  }

  Bands { befores, band_of }
}

// The tiles are numbered along each band of rows in turn.
pub data Tiling { columns: Bands, rows: Bands }

pub fn Tiling.tile_count(self) -> Size { @columns.befores.size * @rows.befores.size }

// The codes of some cells of one table that have been looked up. Plans ask for the same small
// pieces again and again, and for the cell that each trim leads to.
pub type Memo { slots: List<Slot>, shift: Int where 32 < it < 64 }

// A slot starts as cell 0, which is scrap.
type Slot { cell: u32 = 0, code: u32 = 0 }

// Whether every code that it holds is a best first step for its cell.
pub spec fn Memo.is_right(self, layout: Layout) -> Bool {
  every slot in @slots {
    layout.is_best_step(slot.cell % max_indexes, slot.cell / max_indexes, slot.code)
  }
}

// That's 8,192 cells in 64 KB, which is little enough to stay in a core's own cache, and to make
// afresh for each batch of lines.
const usual_memo_bits = 13

// It has room for 2 to the power of `bits` cells.
pub fn Memo.new(bits: Int = usual_memo_bits) -> Memo {
  require 0 < bits < 32
  claim every layout: Layout { result.is_right(layout) }

  Memo { slots: List.filled(1 << bits, Slot {}), shift: 64 - bits }
}

inline fn Memo.place_of(self, cell: u32) -> Size {
  Size((u64(cell) *% 0x9e37_79b9_7f4a_7c15) >> @shift)
}

inline fn cell_at(column: Size, row: Size) -> u32 {
  claim result % max_indexes == column and result / max_indexes == row

  (u32(u16(row)) << 16) | u32(u16(column))
}

inline fn Memo.note(edit self, column: Size, row: Size, code: u32) {
  cell = cell_at(column, row)
  @slots[@place_of(cell)] = Slot { cell, code }
}

// The code of a cell's first step. `find` is `find_run` for the tile with that number.
pub inline fn Tiling.code_at<E>(
  self,
  layout: Layout,
  edit memo: Memo,
  column: Size,
  row: Size,
  find: fn(Size, u8, u8) -> Run? fails E,
) -> u32 {
  spec was_right =
    (old memo).is_right(layout) and column < layout.column_count() and row < layout.row_count()

  // If the tiles are right, so is the answer, whatever was looked up before.
  claim not (was_right and has_right_answers(self, layout))
    or (memo.is_right(layout) and if succeeds { layout.is_best_step(column, row, result) })

  slot = copy memo.slots[memo.place_of(cell_at(column, row))]
  if slot.cell == cell_at(column, row) { return slot.code }

  column_band = Int(@columns.band_of[column])
  column_before = @columns.befores[column_band]
  column_in_tile = u8(column - column_before)
  var row_band = Int(@rows.band_of[row])
  var row_in_tile = u8(row - @rows.befores[row_band])
  loop {
    invariant identical(memo, old memo)
      and row_band < @rows.befores.size
      and @rows.before(row_band) + row_in_tile <= row
    invariant @rows.before(row_band) + row_in_tile <= @rows.before(row_band + 1)
    invariant not has_right_answers(self, layout)
      or layout.cell_worth(column, @rows.before(row_band) + row_in_tile)
        == layout.cell_worth(column, row)

    tile = row_band * @columns.befores.size + column_band
    prove tile % @columns.count() == column_band and tile / @columns.count() == row_band
    if ask(tile, column_in_tile, row_in_tile, find) is some(run) {
      run_row = @rows.befores[row_band] + run.row
      proof if was_right
          and layout.cell_worth(column, run_row) == layout.cell_worth(column, row) > 0
          and run_row < row {
        trim_is_best(layout, column, row, column, run_row)
      }

      code_column = if run.first == 0 { u32(column) } else { column_before + run.first }
      crosscut = layout.first_cut_code(:crosscut) + code_column
      in_row = if code_column == column { run.code } else { crosscut }
      code = if run_row < row { layout.first_cut_code(:rip) + run_row } else { in_row }
      memo.note(code_column, run_row, run.code)
      memo.note(column, run_row, in_row)
      memo.note(column, row, code)
      return code
    }

    if row_band == 0 { return layout.first_cut_code(:rip) }
    row_band -= 1
    row_in_tile = u8(@rows.befores[row_band + 1] - @rows.befores[row_band])
  }
}

// Every tile is searched through this, so that a claim can name what was found.
inline fn ask<E>(tile: Size, x: u8, y: u8, find: fn(Size, u8, u8) -> Run? fails E) -> Run? {
  find(tile, x, y)
}

pub spec fn has_right_answers(tiling: Tiling, layout: Layout) -> Bool {
  every ask(tile, x, y, _) returned found { tiling.is_right_answer(layout, tile, x, y, found) }
}

// Whether the run is the right one for the cell, if the tile has such a cell.
pub spec fn Tiling.is_right_answer(
  self,
  layout: Layout,
  tile: Int,
  x: Int,
  y: Int,
  found: Run?,
) -> Bool {
  (origin, columns, rows) = @extent(layout, tile)
  x > columns or y > rows or (x == 0 and origin.column > 0) or origin.is_right_answer(x, y, found)
}

pub spec fn Tiling.has_right_runs(self, layout: Layout, tile: Int, runs: [Run]) -> Bool {
  (origin, columns, rows) = @extent(layout, tile)
  origin.has_right_runs(columns, rows, runs)
}

// Where a tile is, and how many columns and rows it has.
pub spec fn Tiling.extent(self, layout: Layout, tile: Int) -> (Origin, Int, Int) {
  (column_band, row_band) = (tile % @columns.count(), tile / @columns.count())
  origin = Origin { layout, column: @columns.before(column_band), row: @rows.before(row_band) }
  (
    origin,
    @columns.before(column_band + 1) - origin.column,
    @rows.before(row_band + 1) - origin.row,
  )
}

// The column and the row that come just before a tile.
pub spec data Origin { layout: Layout, column: Int, row: Int }

pub spec fn Origin.worth(self, x: Int, y: Int) -> Int { @layout.cell_worth(@column + x, @row + y) }

// Whether the run stands for a best first step in each of its cells.
pub spec fn Origin.is_sound(self, run: Run) -> Bool {
  trim = @layout.row_count() + @column + run.first
  (run.first > 0 or @column > 0) and every x in max(run.first, 1)..=run.last {
    code = if run.first == 0 or x == run.first { Int(run.code) } else { trim }
    @worth(x, run.row) > 0 and @layout.is_best_step(@column + x, @row + run.row, code)
  }
}

// Whether a tile of this size has sound runs, and one for each cell that's worth more than the one
// below it.
pub spec fn Origin.has_right_runs(self, columns: Int, rows: Int, runs: [Run]) -> Bool {
  opaque

  are_in_rows(runs) and (every run in runs { @is_sound(run) }) and every x in 1..=columns {
    every y in 1..=rows {
      @worth(x, y) == @worth(x, y - 1)
        or any run in runs { run.row == y and run.first <= x <= run.last }
    }
  }
}

// Whether this is the run that a cell would be ripped to.
pub spec fn Origin.is_right_answer(self, x: Int, y: Int, found: Run?) -> Bool {
  if found is some(run) {
    run.matches(x, y) and @is_sound(run) and @worth(x, run.row) == @worth(x, y)
  } else {
    @worth(x, 0) == @worth(x, y)
  }
}
