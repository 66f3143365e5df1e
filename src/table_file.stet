// Reads a solved table. A plan reads only the rows or tiles that it needs, so a large table is as
// quick to use as a small one.
part proofs/table_file

import crc
import io
import ./layout { Entry, Layout }
import ./packed
import ./plan { Misfit, Plan }
import ./planner { Cell, Planner, is_best, is_for }
import ./records { Records }
import ./table_format {
  Tiled, checksum_size, header_start, is_right_row, is_sound, magic, read_header, row_size,
  rows_size, tiled_magic,
}
import ./tiles { Memo }
import ./units { Dimensions }

pub table BadTable | message: Str {
  not_a_table      | "it isn't a table of cutting plans"
  damaged          | "the table is damaged, so build it again"
}

pub type TableFile {
  pub readonly layout: Layout,
  code_width: packed.Width,  // the layout's, which is slow to work out for each lookup
  file: io.File,
  header_checksum: u32,
  records_start: Size,
  storage: Storage,
}
  claim @code_width == @layout.code_bits()

  // However they got there, tiles in memory have passed their checksums.
  claim if @storage is :tiles_in_memory(tiled, loaded) { tiled.are_sound(@header_checksum, loaded) }

// Where a cell's code is found. The bytes in memory are all the tiles, and then padding.
type Storage = rows | tiles_on_disk(Tiled) | tiles_in_memory(Tiled, List<u8>)

pub fn open(path: Path) -> TableFile {
  file = io.open(path)
  start = file.read_exact(0, header_start) else fail BadTable.not_a_table
  is_tiled = start.starts_with(tiled_magic)
  if not is_tiled and not start.starts_with(magic) { fail BadTable.not_a_table }

  header_size = Int(start.load_le32(magic.size))
  records_start = header_start + header_size + checksum_size
  if records_start > file.size() { fail BadTable.damaged }
  checked = file.read_exact(header_start, header_size + checksum_size) else fail BadTable.damaged
  header_checksum = crc.crc32(0, checked[..header_size])
  if header_checksum != checked.load_le32(header_size) { fail BadTable.damaged }

  (layout, tiled) = read_header(checked[..header_size], is_tiled) else fail BadTable.damaged
  if file.size() != records_start + (tiled?.size else rows_size(layout)) { fail BadTable.damaged }
  storage: Storage = if tiled is some(index) { :tiles_on_disk(index) } else { :rows }
  TableFile {
    layout,
    code_width: layout.code_width(),
    file,
    header_checksum,
    records_start,
    storage,
  }
}

// Where a row or a tile starts, counting from the first, and its size.
fn TableFile.extent(self, number: Size) -> (Size, Size) {
  match @storage {
    :rows => (number * row_size(@layout), row_size(@layout))
    :tiles_on_disk(tiled) | :tiles_in_memory(tiled, _) =>
      (tiled.places[number].start, tiled.record_size(number))
  }
}

fn TableFile.read_record(self, number: Size) -> List<u8> {
  claim if succeeds {
    result.size == @extent(number).1 and is_sound(@header_checksum, number, result)
  }

  (start, size) = @extent(number)
  record = @file.read_exact(@records_start + start, size) else fail BadTable.damaged
  if not is_sound(@header_checksum, number, record) { fail BadTable.damaged }
  record
}

// Reads all the tiles at once, ahead of many plans. If any is damaged, they're left to be read one
// by one, so that only a plan that needs that one is refused. Whole rows are too large to load.
pub fn TableFile.load(edit self) {
  :tiles_on_disk(tiled) = @storage else return
  var contents = List.filled(tiled.size + tiles.padding, u8(0))
  if @file.read_at(@records_start, edit contents[..tiled.size]) < tiled.size { return }
  for number, place in tiled.places {
    if not is_sound(
      @header_checksum,
      number,
      contents[place.start..place.start + tiled.record_size(number)],
    ) {
      return
    }
  }

  @storage = :tiles_in_memory(tiled, contents)
}

// The memo has to be new, or have been used with this table alone.
pub fn TableFile.best_plan(self, offcut: Dimensions, edit memo: Memo) -> Plan {
  require offcut.fits_in(@layout.shop.largest)

  // Whatever a plan reads from the file has passed its checksum.
  claim never uses files except [TableFile.read_record]
  claim if succeeds { is_for(result, @layout, offcut) }

  // If what it read is what was solved, the plan is the best one. Only a bad read refuses it.
  claim not (@has_read_right_records() and (old memo).is_right(@layout))
    or if succeeds {
      is_best(result) and memo.is_right(@layout)
    } else {
      TableFile.read_record failed _
    }

  claim if @storage is :tiles_in_memory(_, _) { TableFile.read_record never called }

  // Records are only kept for one plan, since whole rows can add up to the whole table.
  var records = Records(), planner = Planner(@layout, offcut)
  while planner.next_cell(@layout) is some(cell) {
    invariant not (@has_read_right_records() and (old memo).is_right(@layout))
      or (planner.is_on_course(@layout) and memo.is_right(@layout) and @has_right_rows(records))

    code = @code_at(cell, edit records, edit memo)
    planner.follow(@layout, cell, code) catch Misfit {} { fail BadTable.damaged }
  }

  planner.plan
}

// The cell's first step, for looking up more cells than a plan does.
pub inline fn TableFile.entry(self, cell: Cell, edit records: Records, edit memo: Memo) -> Entry {
  claim never uses files except [TableFile.read_record]

  @layout.entry(@code_at(cell, edit records, edit memo)) else fail BadTable.damaged
}

// Every lookup comes through here, whatever the storage.
inline fn TableFile.code_at(self, cell: Cell, edit records: Records, edit memo: Memo) -> u32 {
  spec was_right = (old memo).is_right(@layout)
    and @has_right_rows(old records)
    and cell.column < @layout.column_count()
    and cell.row < @layout.row_count()
  claim not (was_right and @has_read_right_records())
    or (memo.is_right(@layout)
      and @has_right_rows(records)
      and if succeeds { @layout.is_best_step(cell.column, cell.row, result) })
  claim succeeds or TableFile.read_record failed _

  match @storage {
    :rows => @code_in_row(edit records, cell)
    :tiles_on_disk(tiled) => @code_in_file(tiled, edit records, edit memo, cell)
    :tiles_in_memory(tiled, loaded) => code_in_memory(tiled, @layout, loaded, edit memo, cell)
  }
}

// Reads the row or the tile into `records`, unless it's there already. A tile gets padding.
inline fn TableFile.fetch(self, edit records: Records, number: Size) {
  if records.has(number) { return }
  var record = @read_record(number)
  if @storage is not :rows { record.grow_by(tiles.padding, 0) }
  records.put(number, record)
}

inline fn TableFile.code_in_row(self, edit records: Records, cell: Cell) -> u32 {
  claim not (@storage is :rows and @has_read_right_rows() and @has_right_rows(old records))
    or (@has_right_rows(records)
      and if succeeds {
        cell.column >= @layout.column_count() or @layout.is_best_step(cell.column, cell.row, result)
      })

  @fetch(edit records, cell.row)
  packed.get(records.get(cell.row), @code_width, cell.column)
}

fn TableFile.code_in_file(
  self,
  tiled: Tiled,
  edit records: Records,
  edit memo: Memo,
  cell: Cell,
) -> u32 {
  spec was_right = (old memo).is_right(@layout)
    and cell.column < @layout.column_count()
    and cell.row < @layout.row_count()
  claim every tiles.ask(tile, x, y, _) returned found {
    not has_read_right_tiles(tiled, @layout)
      or tiled.tiling.is_right_answer(@layout, tile, x, y, found)
  }

  claim not (was_right and tiles.has_right_answers(tiled.tiling, @layout))
    or (memo.is_right(@layout)
      and if succeeds { @layout.is_best_step(cell.column, cell.row, result) })
  claim succeeds or TableFile.read_record failed _

  known: ProofOnly<Layout> = proof_only(@layout)
  tiled.tiling.code_at(@layout, edit memo, cell.column, cell.row, (number, x, y) => {
    @fetch(edit records, number)
    tiled.search(known, records.get(number), number, x, y)
  })
}

inline fn code_in_memory(
  tiled: Tiled,
  layout: Layout,
  loaded: [u8],
  edit memo: Memo,
  cell: Cell,
) -> u32 {
  spec was_right = (old memo).is_right(layout)
    and cell.column < layout.column_count()
    and cell.row < layout.row_count()
  claim every tiles.ask(tile, x, y, _) returned found {
    not tiled.is_right(layout, loaded) or tiled.tiling.is_right_answer(layout, tile, x, y, found)
  }

  claim not (was_right and tiles.has_right_answers(tiled.tiling, layout))
    or (memo.is_right(layout) and layout.is_best_step(cell.column, cell.row, result))

  known: ProofOnly<Layout> = proof_only(layout)
  tiled.tiling.code_at(
    layout,
    edit memo,
    cell.column,
    cell.row,
    (number, x, y) => tiled.search(known, loaded[tiled.places[number].start..], number, x, y),
  )
}
