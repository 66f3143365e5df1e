// A solved table on disk. A plan reads only the rows or tiles that it needs, so a large table is as
// quick to use as a small one. Numbers are little-endian.
//
//   8 bytes    "OFFCUTS1" for a table of whole rows, or "OFFCUTS2" for one of tiles
//   4 bytes    the size of the header
//   header     the shop and the two bit vectors, and for tiles, their sizes and numbers of runs
//   4 bytes    the header's CRC-32
//   each row   its packed codes, padded to a whole byte, and then 4 bytes of CRC-32
//   or tile    its packed runs (see tiles.stet), and then 4 bytes of CRC-32
part proofs/table_file

import bytes { Bytes }
import crc
import io
import tasks
import ./axis { Axis }
import ./corners { PackedTile }
import ./grid { Grid, Sheet, bands_cover }
import ./layout { Entry, Layout, Shop }
import ./packed
import ./plan { Misfit, Plan }
import ./planner { Cell, Planner, is_best, is_for }
import ./records { Records }
import ./solver
import ./tile_solver { Tile }
import ./tiles { Bands, Memo, Tiling }
import ./units { Dimensions }

const magic = "OFFCUTS1"
const tiled_magic = "OFFCUTS2"
const header_start = 12
const checksum_size = 4

data Header { shop: Shop, lengths: List<u32>, widths: List<u32> }

data TiledHeader {
  header: Header,
  column_bands: List<u8>,
  row_bands: List<u8>,
  run_counts: List<u16>,
}

Header is Bytes { is_saved = true }
TiledHeader is Bytes { is_saved = true }

pub table BadTable | message: Str {
  not_a_table      | "it isn't a table of cutting plans"
  damaged          | "the table is damaged, so build it again"
}

// A record is a row or a tile. Its checksum also depends on its place and its header, so a stray
// one doesn't pass.
fn record_checksum(header_checksum: u32, number: Size, contents: [u8]) -> u32 {
  crc.crc32(header_checksum ^ u32(number), contents)
}

fn row_size(layout: Layout) -> Size {
  packed.byte_size(layout.column_count(), layout.code_width()) + checksum_size
}

// The bytes in all the rows.
fn rows_size(layout: Layout) -> Size { layout.row_count() * row_size(layout) }

const megabyte = 1_000_000

// Apart from its header, a table takes no more than this, which is what whole rows would.
pub fn most_megabytes(layout: Layout) -> Size { rows_size(layout).ceil_div(megabyte) }

// Solves the table and saves it. If that fails, any earlier file is kept.
pub fn build(path: Path, layout: Layout) {
  proved require layout.is_exact()

  if Grid.of(layout) is some(grid) and corners.is_worth_trying(layout, grid) {
    solved = corners.solve(layout, grid, progress => {
      stop_if_canceled(path)
      progress.is_paying(layout)
    })

    if solved is some(all)
        and all.sum(tile => tile.bytes.size + checksum_size) <= most_megabytes(layout) * megabyte {
      return save_tiles(path, layout, grid, all)
    }
  }

  build_rows(path, layout)
}

// Solving never waits, so this is where it learns of Ctrl-C.
fn stop_if_canceled(path: Path) {
  if not tasks.yield_now() { fail io.error(path, :canceled) }
}

fn header_of(layout: Layout) -> Header {
  Header { shop: layout.shop, lengths: layout.lengths.words(), widths: layout.widths.words() }
}

fn framed(kind: Str, header: [u8]) -> List<u8> {
  concat([kind, u32(header.size).le_bytes(), header, crc.crc32(0, header).le_bytes()])
}

fn build_rows(path: Path, layout: Layout) {
  proved require layout.is_complete()

  header = bytes.encode(header_of(layout))
  header_checksum = crc.crc32(0, header)
  io.save_with(path, add => {
    add(framed(magic, header))
    var row = 0
    solver.solve(layout, add_row: codes => {
      add(codes)
      add(record_checksum(header_checksum, row, codes).le_bytes())
      row += 1
      stop_if_canceled(path)
    })
  })
}

fn save_tiles(path: Path, layout: Layout, grid: Grid, solved: [PackedTile]) {
  proved require corners.are_right(Sheet { layout, grid }, solved)

  header = bytes.encode(TiledHeader {
    header: header_of(layout),
    column_bands: grid.lengths.band_sizes(),
    row_bands: grid.widths.band_sizes(),
    run_counts: solved.map(tile => tile.run_count),
  })

  header_checksum = crc.crc32(0, header)
  io.save_with(path, add => {
    add(framed(tiled_magic, header))
    for number, tile in solved {
      add(tile.bytes)
      add(record_checksum(header_checksum, number, tile.bytes).le_bytes())
    }
  })
}

pub type TableFile {
  pub readonly layout: Layout,
  file: io.File,
  header_checksum: u32,
  records_start: Size,
  storage: Storage,
}
  // However they got there, tiles in memory have passed their checksums.
  claim if @storage is :tiles_in_memory(tiled, loaded) { tiled.are_sound(@header_checksum, loaded) }

// Where a cell's code is found. The bytes in memory are all the tiles, and then padding.
type Storage = rows | tiles_on_disk(Tiled) | tiles_in_memory(Tiled, List<u8>)

// `start` is counted from the first tile.
type Place { start: Size, run_count: u16 }

type Tiled { tiling: Tiling, code_width: packed.Width, places: List<Place>, size: Size }

fn Tiled.record_size(self, number: Size) -> Size {
  tiles.byte_size(@places[number].run_count, @code_width) + checksum_size
}

pub fn open(path: Path) -> TableFile {
  file = io.open(path)
  start = file.read_exact(0, header_start) else fail BadTable.not_a_table
  is_tiled = start.starts_with(tiled_magic)
  if not is_tiled and not start.starts_with(magic) { fail BadTable.not_a_table }

  header_size = Int(start.load_le32(magic.size))
  records_start = header_start + header_size + checksum_size
  if records_start > file.size() { fail BadTable.damaged }
  checked = file.read_exact(header_start, header_size + checksum_size) else fail BadTable.damaged
  header_checksum = crc.crc32(0, checked[..header_size])
  if header_checksum != checked.load_le32(header_size) { fail BadTable.damaged }

  (layout, tiled) = read_header(checked[..header_size], is_tiled) else fail BadTable.damaged
  if file.size() != records_start + (tiled?.size else rows_size(layout)) { fail BadTable.damaged }
  storage: Storage = if tiled is some(index) { :tiles_on_disk(index) } else { :rows }
  TableFile { layout, file, header_checksum, records_start, storage }
}

fn read_header(encoded: [u8], is_tiled: Bool) -> (Layout, Tiled?)? {
  if not is_tiled {
    return (try layout_of(try bytes.try_decode<Header>(encoded)), none)
  }

  header = try bytes.try_decode<TiledHeader>(encoded)
  layout = try layout_of(header.header)
  tiling = Tiling {
    columns: try Bands.of(header.column_bands, layout.column_count()),
    rows: try Bands.of(header.row_bands, layout.row_count()),
  }

  if header.run_counts.size != tiling.tile_count() { return none }
  var tiled = Tiled { tiling, code_width: layout.code_width(), places: [], size: 0 }
  for number, run_count in header.run_counts {
    tiled.places.push(Place { start: tiled.size, run_count })
    tiled.size += tiled.record_size(number)
  }

  (layout, tiled)
}

fn layout_of(header: Header) -> Layout? {
  lengths = try Axis.from_words(header.lengths, header.shop.largest.length)
  widths = try Axis.from_words(header.widths, header.shop.largest.width)
  Layout { shop: header.shop, lengths, widths }
}

fn is_sound(header_checksum: u32, number: Size, record: [u8]) -> Bool {
  end = record.size - checksum_size
  record.load_le32(end) == record_checksum(header_checksum, number, record[..end])
}

// Where a row or a tile starts, counting from the first, and its size.
fn TableFile.extent(self, number: Size) -> (Size, Size) {
  match @storage {
    :rows => (number * row_size(@layout), row_size(@layout))
    :tiles_on_disk(tiled) | :tiles_in_memory(tiled, _) =>
      (tiled.places[number].start, tiled.record_size(number))
  }
}

fn TableFile.read_record(self, number: Size) -> List<u8> {
  claim if succeeds {
    result.size == @extent(number).1 and is_sound(@header_checksum, number, result)
  }

  (start, size) = @extent(number)
  record = @file.read_exact(@records_start + start, size) else fail BadTable.damaged
  if not is_sound(@header_checksum, number, record) { fail BadTable.damaged }
  record
}

// Reads all the tiles at once, ahead of many plans. If any is damaged, they're left to be read one
// by one, so that only a plan that needs that one is refused. Whole rows are too large to load.
pub fn TableFile.load(edit self) {
  :tiles_on_disk(tiled) = @storage else return
  var contents = List.filled(tiled.size + tiles.padding, u8(0))
  if @file.read_at(@records_start, edit contents[..tiled.size]) < tiled.size { return }
  for number, place in tiled.places {
    if not is_sound(
      @header_checksum,
      number,
      contents[place.start..place.start + tiled.record_size(number)],
    ) {
      return
    }
  }

  @storage = :tiles_in_memory(tiled, contents)
}

// The memo has to be new, or have been used with this table alone.
pub fn TableFile.best_plan(self, offcut: Dimensions, edit memo: Memo) -> Plan {
  require offcut.fits_in(@layout.shop.largest)

  // Whatever a plan reads from the file has passed its checksum.
  claim never uses files except [TableFile.read_record]
  claim if succeeds { is_for(result, @layout, offcut) }

  // If what it read is what was solved, the plan is the best one. Only a bad read refuses it.
  claim not (@has_read_right_records() and (old memo).is_right(@layout))
    or if succeeds {
      is_best(result) and memo.is_right(@layout)
    } else {
      TableFile.read_record failed _
    }

  claim if @storage is :tiles_in_memory(_, _) { TableFile.read_record never called }

  // Records are only kept for one plan, since whole rows can add up to the whole table.
  var records = Records(), planner = Planner(@layout, offcut)
  while planner.next_cell(@layout) is some(cell) {
    invariant not (@has_read_right_records() and (old memo).is_right(@layout))
      or (planner.is_on_course(@layout) and memo.is_right(@layout) and @has_right_rows(records))

    code = @code_at(cell, edit records, edit memo)
    planner.follow(@layout, cell, code) catch Misfit {} { fail BadTable.damaged }
  }

  planner.plan
}

// The cell's first step, for looking up more cells than a plan does.
pub inline fn TableFile.entry(self, cell: Cell, edit records: Records, edit memo: Memo) -> Entry {
  claim never uses files except [TableFile.read_record]

  @layout.entry(@code_at(cell, edit records, edit memo)) else fail BadTable.damaged
}

// Every lookup comes through here, whatever the storage.
inline fn TableFile.code_at(self, cell: Cell, edit records: Records, edit memo: Memo) -> u32 {
  spec was_right = (old memo).is_right(@layout)
    and @has_right_rows(old records)
    and cell.column < @layout.column_count()
    and cell.row < @layout.row_count()
  claim not (was_right and @has_read_right_records())
    or (memo.is_right(@layout)
      and @has_right_rows(records)
      and if succeeds { @layout.is_best_step(cell.column, cell.row, result) })
  claim succeeds or TableFile.read_record failed _

  match @storage {
    :rows => @code_in_row(edit records, cell)
    :tiles_on_disk(tiled) => @code_in_file(tiled, edit records, edit memo, cell)
    :tiles_in_memory(tiled, loaded) => tiled.code_in_memory(@layout, loaded, edit memo, cell)
  }
}

// Reads the row or the tile into `records`, unless it's there already. A tile gets padding.
inline fn TableFile.fetch(self, edit records: Records, number: Size) {
  if records.has(number) { return }
  var record = @read_record(number)
  if @storage is not :rows { record.grow_by(tiles.padding, 0) }
  records.put(number, record)
}

inline fn TableFile.code_in_row(self, edit records: Records, cell: Cell) -> u32 {
  claim not (@storage is :rows and @has_read_right_rows() and @has_right_rows(old records))
    or (@has_right_rows(records)
      and if succeeds {
        cell.column >= @layout.column_count() or @layout.is_best_step(cell.column, cell.row, result)
      })

  @fetch(edit records, cell.row)
  packed.get(records.get(cell.row), @layout.code_width(), cell.column)
}

fn TableFile.code_in_file(
  self,
  tiled: Tiled,
  edit records: Records,
  edit memo: Memo,
  cell: Cell,
) -> u32 {
  spec was_right = (old memo).is_right(@layout)
    and cell.column < @layout.column_count()
    and cell.row < @layout.row_count()
  claim every tiles.ask(tile, x, y, _) returned found {
    not tiled.has_read_right_tiles(@layout)
      or tiled.tiling.is_right_answer(@layout, tile, x, y, found)
  }

  claim not (was_right and tiles.has_right_answers(tiled.tiling, @layout))
    or (memo.is_right(@layout)
      and if succeeds { @layout.is_best_step(cell.column, cell.row, result) })
  claim succeeds or TableFile.read_record failed _

  known: ProofOnly<Layout> = proof_only(@layout)
  tiled.tiling.code_at(@layout, edit memo, cell.column, cell.row, (number, x, y) => {
    @fetch(edit records, number)
    tiled.search(known, records.get(number), number, x, y)
  })
}

inline fn Tiled.code_in_memory(
  self,
  layout: Layout,
  loaded: [u8],
  edit memo: Memo,
  cell: Cell,
) -> u32 {
  spec was_right = (old memo).is_right(layout)
    and cell.column < layout.column_count()
    and cell.row < layout.row_count()
  claim every tiles.ask(tile, x, y, _) returned found {
    not @is_right(layout, loaded) or @tiling.is_right_answer(layout, tile, x, y, found)
  }

  claim not (was_right and tiles.has_right_answers(@tiling, layout))
    or (memo.is_right(layout) and layout.is_best_step(cell.column, cell.row, result))

  known: ProofOnly<Layout> = proof_only(layout)
  @tiling.code_at(
    layout,
    edit memo,
    cell.column,
    cell.row,
    (number, x, y) => @search(known, loaded[@places[number].start..], number, x, y),
  )
}

// `tile` starts with the bytes of the tile that has this number.
inline fn Tiled.search(
  self,
  layout: ProofOnly<Layout>,
  tile: [u8],
  number: Size,
  x: u8,
  y: u8,
) -> tiles.Run? {
  claim if @is_right_tile(layout, number, tile) {
    @tiling.is_right_answer(layout, number, x, y, result)
  }

  run_count = @places[number].run_count
  found = tiles.find_run(tile, run_count, @code_width, x, y)
  proof if @is_right_tile(layout, number, tile) {
    runs = tiles.runs_in(tile, run_count, @code_width)
    tiles.search_is_right(@tiling, layout, number, runs, x, y, found)
  }

  found
}
