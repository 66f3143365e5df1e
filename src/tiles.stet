// A table's first cuts, packed into runs.
//
// Nearly every first cut is a trim to a *corner*: a size that's worth more than any shorter or
// narrower one. So only the corners' codes are stored, each with the *run* of columns in its row
// that would be trimmed back to it. A cell that's in no run is ripped to the nearest row that has
// one in its column, or is scrap if there's none.
//
// The table is divided into tiles, so that a run's place takes three bytes. A tile's bytes are the
// rows of its runs, their first columns, their last columns, and then their packed codes.
part proofs/tiles

import masks
import ./layout { Layout }
import ./packed

// Rows and columns count from 1 in each tile. A run that began in an earlier tile has 0 for
// `first`, and its code is the trim to its corner. Where two runs overlap, the later one counts.
pub data Run { row: u8, first: u8, last: u8, code: u32 }

// A tiled table has no more columns or rows than this.
pub const max_indexes = 1 << 16

// The runs that a tile's bytes stand for.
pub spec fn runs_in(tile: [u8], count: Size, code_width: packed.Width) -> [Run] {
  opaque

  claim result.size == count
  claim every index, run in result { run == run_in(tile, count, code_width, index) }

  range_list(0, count).map(index => run_in(tile, count, code_width, index))
}

spec fn run_in(tile: [u8], count: Size, code_width: packed.Width, index: Int) -> Run {
  Run {
    row: tile.get(index) else 0,
    first: tile.get(count + index) else 0,
    last: tile.get(2 * count + index) else 0,
    code: u32(packed.number_in(tile[min(3 * count, tile.size)..], code_width, index)),
  }
}

// The runs have to be in order of their rows, and then of their first columns.
pub fn pack(runs: [Run], code_width: packed.Width) -> List<u8> {
  claim result.size == 3 * runs.size + (runs.size * code_width + 7) / 8
  claim runs_in(result, runs.size, code_width) == runs

  var writer = packed.Writer(code_width)
  writer.add(runs.map(run => run.code))
  (rows, firsts, lasts) =
    (runs.map(run => run.row), runs.map(run => run.first), runs.map(run => run.last))
  codes = writer.finish()
  tile = concat([rows, firsts, lasts, codes])
  prove tile == rows + firsts + lasts + codes
  prove tile[3 * runs.size..] == codes
  prove every index, run in runs { run == run_in(tile, runs.size, code_width, index) }
  tile
}

pub fn byte_size(run_count: Size, code_width: packed.Width) -> Size {
  3 * run_count + packed.byte_size(run_count, code_width)
}

const lanes = 64

// A search reads this many bytes past the end of a tile, and ignores them.
pub const padding = lanes

spec fn Run.matches(self, column: Int, row: Int) -> Bool {
  @row <= row and @first <= column <= @last
}

pub spec fn is_last_match(runs: [Run], column: Int, row: Int, found: Run?) -> Bool {
  if found is some(run) {
    any index in 0..runs.size {
      runs[index] == run
        and run.matches(column, row)
        and every later in index + 1..runs.size { not runs[later].matches(column, row) }
    }
  } else {
    every run in runs { not run.matches(column, row) }
  }
}

pub spec fn are_in_rows(runs: [Run]) -> Bool {
  every j in 0..runs.size {
    every i in 0..j { runs[i].row <= runs[j].row }
  }
}

// Returns the last run that has this column, and isn't past this row.
pub simd fn find_run(
  tile: [u8],
  run_count: Size,
  code_width: packed.Width,
  column: u8,
  row: u8,
) -> Run? {
  spec runs = runs_in(tile, run_count, code_width)
  claim if are_in_rows(runs) { is_last_match(runs, column, row, result) }

  var end = run_count
  while end > 0 {
    invariant end <= run_count
    invariant if are_in_rows(runs) {
      every later in end..run_count { not runs[later].matches(column, row) }
    }

    start = max(end - lanes, 0)
    if tile[start] <= row {
      rows = tile[start..start + lanes]
      firsts = tile[run_count + start..run_count + start + lanes]
      lasts = tile[2 * run_count + start..2 * run_count + start + lanes]
      matches =
        masks.bitmask_x64(k => (rows[k] <= row) & (firsts[k] <= column) & (column <= lasts[k]))
      found = matches <<% ((lanes - (end - start)) & 63)
      prove every index in start..end {
        has_bit(matches, index - start) == runs[index].matches(column, row)
      }

      proof highest_bit(matches, end - start)
      if found != 0 {
        k = end - start - 1 - found.leading_zeros()
        code = packed.get(tile[3 * run_count..], code_width, start + k)
        prove runs[start + k] == Run { row: rows[k], first: firsts[k], last: lasts[k], code }
        return Run { row: rows[k], first: firsts[k], last: lasts[k], code }
      }
    }

    end = start
  }

  none
}

// How one axis is divided among the tiles. Index 0 has no runs, and belongs to the first band.
pub type Bands {
  befores: List<u32>,  // for each band, the index before its first
  band_of: List<u32>,  // for each index
}

// `sizes` has the number of indexes in each band. Returns none unless they cover the axis.
pub fn Bands.of(sizes: [u8], index_count: Size) -> Bands? {
  if index_count > max_indexes { return none }
  if sizes.is_empty() or sizes.sum(size => Int(size)) != index_count - 1 { return none }
  var bands = Bands { befores: [], band_of: [0] }
  for band, size in sizes {
    bands.befores.push(u32(bands.band_of.size - 1))
    bands.band_of.grow_by(size, u32(band))
  }

  bands
}

// The tiles are numbered along each band of rows in turn.
pub data Tiling { columns: Bands, rows: Bands }

pub fn Tiling.tile_count(self) -> Size { @columns.befores.size * @rows.befores.size }

// The codes of some cells of one table that have been looked up. Plans ask for the same small
// pieces again and again, and for the cell that each trim leads to.
pub type Memo { slots: List<Slot>, shift: Int where 32 < it < 64 }

// A slot starts as cell 0, which is scrap.
type Slot { cell: u32 = 0, code: u32 = 0 }

// It has room for 2 to the power of `bits` cells.
pub fn Memo.new(bits: Int) -> Memo {
  require 0 < bits < 32

  Memo { slots: List.filled(1 << bits, Slot {}), shift: 64 - bits }
}

inline fn Memo.place_of(self, cell: u32) -> Size {
  Size((u64(cell) *% 0x9e37_79b9_7f4a_7c15) >> @shift)
}

inline fn cell_at(column: Size, row: Size) -> u32 { (u32(u16(row)) << 16) | u32(u16(column)) }

inline fn Memo.note(edit self, column: Size, row: Size, code: u32) {
  cell = cell_at(column, row)
  @slots[@place_of(cell)] = Slot { cell, code }
}

// The code of a cell's first step. `find` is `find_run` for the tile with that number.
pub inline fn Tiling.code_at<E>(
  self,
  layout: Layout,
  edit memo: Memo,
  column: Size,
  row: Size,
  find: fn(Size, u8, u8) -> Run? fails E,
) -> u32 {
  slot = copy memo.slots[memo.place_of(cell_at(column, row))]
  if slot.cell == cell_at(column, row) { return slot.code }

  column_band = Int(@columns.band_of[column])
  column_before = @columns.befores[column_band]
  column_in_tile = u8(column - column_before)
  var row_band = Int(@rows.band_of[row])
  var row_in_tile = u8(row - @rows.befores[row_band])
  loop {
    tile = row_band * @columns.befores.size + column_band
    if find(tile, column_in_tile, row_in_tile) is some(run) {
      run_row = @rows.befores[row_band] + run.row
      code_column = if run.first == 0 { u32(column) } else { column_before + run.first }
      crosscut = layout.first_cut_code(:crosscut) + code_column
      in_row = if code_column == column { run.code } else { crosscut }
      code = if run_row < row { layout.first_cut_code(:rip) + run_row } else { in_row }
      memo.note(code_column, run_row, run.code)
      memo.note(column, run_row, in_row)
      memo.note(column, row, code)
      return code
    }

    if row_band == 0 { return layout.first_cut_code(:rip) }
    row_band -= 1
    row_in_tile = u8(@rows.befores[row_band + 1] - @rows.befores[row_band])
  }
}
