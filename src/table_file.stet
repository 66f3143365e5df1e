// A solved table on disk. A plan reads only the rows or tiles that it needs, so a large table is as
// quick to use as a small one. Numbers are little-endian.
//
//   8 bytes    "OFFCUTS1" for a table of whole rows, or "OFFCUTS2" for one of tiles
//   4 bytes    the size of the header
//   header     the shop and the two bit vectors, and for tiles, their sizes and numbers of runs
//   4 bytes    the header's CRC-32
//   each row   its packed codes, padded to a whole byte, and then 4 bytes of CRC-32
//   or tile    its packed runs (see tiles.stet), and then 4 bytes of CRC-32
part proofs/table_file

import bytes { Bytes }
import crc
import io
import tasks
import ./axis { Axis }
import ./corners { PackedTile }
import ./grid { Grid, Sheet, bands_cover }
import ./layout { Entry, Layout, Shop }
import ./packed
import ./plan { Misfit, Plan }
import ./planner { Cell, Planner, is_best, is_for }
import ./solver
import ./tile_solver { Tile }
import ./tiles { Bands, Memo, Tiling }
import ./units { Dimensions }

const magic = "OFFCUTS1"
const tiled_magic = "OFFCUTS2"
const header_start = 12
const checksum_size = 4

data Header { shop: Shop, lengths: List<u32>, widths: List<u32> }

data TiledHeader {
  header: Header,
  column_bands: List<u8>,
  row_bands: List<u8>,
  run_counts: List<u16>,
}

Header is Bytes { is_saved = true }
TiledHeader is Bytes { is_saved = true }

pub table BadTable | message: Str {
  not_a_table      | "it isn't a table of cutting plans"
  damaged          | "the table is damaged, so build it again"
}

// A record is a row or a tile. Its checksum also depends on its place and its header, so a stray
// one doesn't pass.
fn record_checksum(header_checksum: u32, number: Size, contents: [u8]) -> u32 {
  crc.crc32(header_checksum ^ u32(number), contents)
}

fn row_size(layout: Layout) -> Size {
  packed.byte_size(layout.column_count(), layout.code_width()) + checksum_size
}

// The bytes in all the rows.
fn rows_size(layout: Layout) -> Size { layout.row_count() * row_size(layout) }

const megabyte = 1_000_000

// Apart from its header, a table takes no more than this, which is what whole rows would.
pub fn most_megabytes(layout: Layout) -> Size { rows_size(layout).ceil_div(megabyte) }

// Solves the table and saves it. If that fails, any earlier file is kept.
pub fn build(path: Path, layout: Layout) {
  proved require layout.is_exact()

  if Grid.of(layout) is some(grid) and corners.is_worth_trying(layout, grid) {
    solved = corners.solve(layout, grid, progress => {
      stop_if_canceled(path)
      progress.is_paying(layout)
    })

    if solved is some(all)
        and all.sum(tile => tile.bytes.size + checksum_size) <= most_megabytes(layout) * megabyte {
      return save_tiles(path, layout, grid, all)
    }
  }

  build_rows(path, layout)
}

// Solving never waits, so this is where it learns of Ctrl-C.
fn stop_if_canceled(path: Path) {
  if not tasks.yield_now() { fail io.error(path, :canceled) }
}

fn header_of(layout: Layout) -> Header {
  Header { shop: layout.shop, lengths: layout.lengths.words(), widths: layout.widths.words() }
}

fn framed(kind: Str, header: [u8]) -> List<u8> {
  concat([kind, u32(header.size).le_bytes(), header, crc.crc32(0, header).le_bytes()])
}

fn build_rows(path: Path, layout: Layout) {
  proved require layout.is_complete()

  header = bytes.encode(header_of(layout))
  header_checksum = crc.crc32(0, header)
  io.save_with(path, add => {
    add(framed(magic, header))
    var row = 0
    solver.solve(layout, add_row: codes => {
      add(codes)
      add(record_checksum(header_checksum, row, codes).le_bytes())
      row += 1
      stop_if_canceled(path)
    })
  })
}

fn save_tiles(path: Path, layout: Layout, grid: Grid, solved: [PackedTile]) {
  proved require corners.are_right(Sheet { layout, grid }, solved)

  header = bytes.encode(TiledHeader {
    header: header_of(layout),
    column_bands: grid.lengths.band_sizes(),
    row_bands: grid.widths.band_sizes(),
    run_counts: solved.map(tile => tile.run_count),
  })

  header_checksum = crc.crc32(0, header)
  io.save_with(path, add => {
    add(framed(tiled_magic, header))
    for number, tile in solved {
      add(tile.bytes)
      add(record_checksum(header_checksum, number, tile.bytes).le_bytes())
    }
  })
}

pub type TableFile {
  pub readonly layout: Layout,
  file: io.File,
  header_checksum: u32,
  records_start: Size,
  tiled: Tiled?,
  loaded: List<u8>? = none,  // all the tiles, and then padding
}
  // However they got there, tiles in memory have passed their checksums.
  claim if @loaded is some(records) {
    @tiled is some(tiled) and tiled.are_sound(@header_checksum, records)
  }

// `start` is counted from the first tile.
type Place { start: Size, run_count: u16 }

type Tiled { tiling: Tiling, code_width: packed.Width, places: List<Place>, size: Size }

fn Tiled.record_size(self, number: Size) -> Size {
  tiles.byte_size(@places[number].run_count, @code_width) + checksum_size
}

pub fn open(path: Path) -> TableFile {
  file = io.open(path)
  start = file.read_exact(0, header_start) else fail BadTable.not_a_table
  is_tiled = start.starts_with(tiled_magic)
  if not is_tiled and not start.starts_with(magic) { fail BadTable.not_a_table }

  header_size = Int(start.load_le32(magic.size))
  records_start = header_start + header_size + checksum_size
  if records_start > file.size() { fail BadTable.damaged }
  checked = file.read_exact(header_start, header_size + checksum_size) else fail BadTable.damaged
  header_checksum = crc.crc32(0, checked[..header_size])
  if header_checksum != checked.load_le32(header_size) { fail BadTable.damaged }

  (layout, tiled) = read_header(checked[..header_size], is_tiled) else fail BadTable.damaged
  if file.size() != records_start + (tiled?.size else rows_size(layout)) { fail BadTable.damaged }
  TableFile { layout, file, header_checksum, records_start, tiled }
}

fn read_header(encoded: [u8], is_tiled: Bool) -> (Layout, Tiled?)? {
  if not is_tiled {
    return (try layout_of(try bytes.try_decode<Header>(encoded)), none)
  }

  header = try bytes.try_decode<TiledHeader>(encoded)
  layout = try layout_of(header.header)
  tiling = Tiling {
    columns: try Bands.of(header.column_bands, layout.column_count()),
    rows: try Bands.of(header.row_bands, layout.row_count()),
  }

  if header.run_counts.size != tiling.tile_count() { return none }
  var tiled = Tiled { tiling, code_width: layout.code_width(), places: [], size: 0 }
  for number, run_count in header.run_counts {
    tiled.places.push(Place { start: tiled.size, run_count })
    tiled.size += tiled.record_size(number)
  }

  (layout, tiled)
}

fn layout_of(header: Header) -> Layout? {
  lengths = try Axis.from_words(header.lengths, header.shop.largest.length)
  widths = try Axis.from_words(header.widths, header.shop.largest.width)
  Layout { shop: header.shop, lengths, widths }
}

fn is_sound(header_checksum: u32, number: Size, record: [u8]) -> Bool {
  end = record.size - checksum_size
  record.load_le32(end) == record_checksum(header_checksum, number, record[..end])
}

fn TableFile.read_record(self, number: Size, start: Size, size: Size) -> List<u8> {
  claim if succeeds {
    result.size == size and is_sound(@header_checksum, number, result)
  }

  record = @file.read_exact(@records_start + start, size) else fail BadTable.damaged
  if not is_sound(@header_checksum, number, record) { fail BadTable.damaged }
  record
}

// Reads all the tiles at once, ahead of many plans. If any is damaged, they're left to be read one
// by one, so that only a plan that needs that one is refused. Whole rows are too large to load.
pub fn TableFile.load(edit self) {
  tiled = @tiled else return
  var contents = List.filled(tiled.size + tiles.padding, u8(0))
  if @file.read_at(@records_start, edit contents[..tiled.size]) < tiled.size { return }
  for number, place in tiled.places {
    if not is_sound(
      @header_checksum,
      number,
      contents[place.start..place.start + tiled.record_size(number)],
    ) {
      return
    }
  }

  @loaded = contents
}

// The memo has to be new, or have been used with this table alone.
pub fn TableFile.best_plan(self, offcut: Dimensions, edit memo: Memo) -> Plan {
  require offcut.fits_in(@layout.shop.largest)

  // Whatever a plan reads from the file has passed its checksum.
  claim never uses files except [TableFile.read_record]
  claim if succeeds { is_for(result, @layout, offcut) }

  // If what it read is what was solved, the plan is the best one. Only a bad read refuses it.
  claim not (@has_read_right_records() and (old memo).is_right(@layout))
    or if succeeds {
      is_best(result) and memo.is_right(@layout)
    } else {
      TableFile.read_record failed _
    }

  {
    tiled = @tiled else return @plan_from_rows(offcut)
    loaded = @loaded else return @plan_from_tiles(tiled, edit memo, offcut)
    @plan_from_memory(tiled, loaded, edit memo, offcut)
  } catch Misfit {} {
    fail BadTable.damaged
  }
}

fn TableFile.plan_from_rows(self, offcut: Dimensions) -> Plan {
  claim if succeeds { is_for(result, @layout, offcut) }
  claim not @has_read_right_rows() or (not fails Misfit and if succeeds { is_best(result) })
  claim succeeds or fails Misfit or TableFile.read_record failed _

  var rows = Map<Size, List<u8>>(), planner = Planner(@layout, offcut)
  size = row_size(@layout)
  while planner.next_cell(@layout) is some(cell) {
    invariant not @has_read_right_rows()
      or (planner.is_on_course(@layout)
        and every row, record in rows { is_right_row(@layout, row, record) })

    Cell { column, row } = cell
    if not rows.has(row) { rows[row] = @read_record(row, row * size, size) }
    planner.follow(@layout, cell, packed.get(rows[row], @layout.code_width(), column))
  }

  planner.plan
}

// The tiles that one plan has read, by their numbers.
type SeenTiles = Map<Size, Frozen<List<u8>>>

fn TableFile.plan_from_tiles(self, tiled: Tiled, edit memo: Memo, offcut: Dimensions) -> Plan {
  spec was_right = @layout.is_complete() and (old memo).is_right(@layout)
  claim if succeeds { is_for(result, @layout, offcut) }
  claim not (was_right and tiled.has_read_right_tiles(@layout))
    or (not fails Misfit and memo.is_right(@layout) and if succeeds { is_best(result) })
  claim succeeds or fails Misfit or TableFile.read_record failed _

  var seen: SeenTiles = Map(), planner = Planner(@layout, offcut)
  while planner.next_cell(@layout) is some(cell) {
    invariant not (was_right and tiled.has_read_right_tiles(@layout))
      or (planner.is_on_course(@layout) and memo.is_right(@layout))

    planner.follow(@layout, cell, @code_in_file(tiled, edit seen, edit memo, cell))
  }

  planner.plan
}

inline fn TableFile.code_in_file(
  self,
  tiled: Tiled,
  edit seen: SeenTiles,
  edit memo: Memo,
  cell: Cell,
) -> u32 {
  spec was_right = (old memo).is_right(@layout)
    and cell.column < @layout.column_count()
    and cell.row < @layout.row_count()
  claim every tiles.ask(tile, x, y, _) returned found {
    not tiled.has_read_right_tiles(@layout)
      or tiled.tiling.is_right_answer(@layout, tile, x, y, found)
  }

  claim not (was_right and tiles.has_right_answers(tiled.tiling, @layout))
    or (memo.is_right(@layout)
      and if succeeds { @layout.is_best_step(cell.column, cell.row, result) })

  known: ProofOnly<Layout> = proof_only(@layout)
  tiled.tiling.code_at(@layout, edit memo, cell.column, cell.row, (number, x, y) => {
    tiled.search(known, @read_tile(tiled, edit seen, number), number, x, y)
  })
}

// Returns the tile with padding after it. One that's in `seen` isn't read again.
fn TableFile.read_tile(self, tiled: Tiled, edit seen: SeenTiles, number: Size) -> Frozen<List<u8>> {
  if not seen.has(number) {
    record = @read_record(number, tiled.places[number].start, tiled.record_size(number))
    seen[number] = Frozen.of(record + [u8(0); tiles.padding])
  }

  seen[number]
}

fn TableFile.plan_from_memory(
  self,
  tiled: Tiled,
  loaded: [u8],
  edit memo: Memo,
  offcut: Dimensions,
) -> Plan {
  spec is_right =
    @layout.is_complete() and tiled.is_right(@layout, loaded) and (old memo).is_right(@layout)
  claim if succeeds { is_for(result, @layout, offcut) }
  claim not (is_right and tiles.has_right_answers(tiled.tiling, @layout))
    or (succeeds and is_best(result) and memo.is_right(@layout))
  claim not tiled.is_right(@layout, loaded) or tiles.has_right_answers(tiled.tiling, @layout)

  var planner = Planner(@layout, offcut)
  while planner.next_cell(@layout) is some(cell) {
    invariant not (is_right and tiles.has_right_answers(tiled.tiling, @layout))
      or (planner.is_on_course(@layout) and memo.is_right(@layout))

    planner.follow(@layout, cell, tiled.code_in_memory(@layout, loaded, edit memo, cell))
  }

  planner.plan
}

inline fn Tiled.code_in_memory(
  self,
  layout: Layout,
  loaded: [u8],
  edit memo: Memo,
  cell: Cell,
) -> u32 {
  spec was_right = (old memo).is_right(layout)
    and cell.column < layout.column_count()
    and cell.row < layout.row_count()
  claim every tiles.ask(tile, x, y, _) returned found {
    not @is_right(layout, loaded) or @tiling.is_right_answer(layout, tile, x, y, found)
  }

  claim not (was_right and tiles.has_right_answers(@tiling, layout))
    or (memo.is_right(layout) and layout.is_best_step(cell.column, cell.row, result))

  known: ProofOnly<Layout> = proof_only(layout)
  @tiling.code_at(
    layout,
    edit memo,
    cell.column,
    cell.row,
    (number, x, y) => @search(known, loaded[@places[number].start..], number, x, y),
  )
}

// `tile` starts with the bytes of the tile that has this number.
inline fn Tiled.search(
  self,
  layout: ProofOnly<Layout>,
  tile: [u8],
  number: Size,
  x: u8,
  y: u8,
) -> tiles.Run? {
  claim if @is_right_tile(layout, number, tile) {
    @tiling.is_right_answer(layout, number, x, y, result)
  }

  run_count = @places[number].run_count
  found = tiles.find_run(tile, run_count, @code_width, x, y)
  proof if @is_right_tile(layout, number, tile) {
    runs = tiles.runs_in(tile, run_count, @code_width)
    tiles.search_is_right(@tiling, layout, number, runs, x, y, found)
  }

  found
}

// What's been read of one table, for looking up more cells than a plan does.
pub type Records { rows: List<List<u8>>, tiles: SeenTiles = Map(), memo: Memo = Memo() }

pub fn Records.new(table: TableFile) -> Records {
  Records { rows: List.filled(table.layout.row_count(), []) }
}

// The cell's first step. No row or tile is read twice.
pub inline fn TableFile.entry(self, cell: Cell, edit records: Records) -> Entry {
  claim never uses files except [TableFile.read_record]

  code = match (@tiled, @loaded) {
    (some(tiled), some(loaded)) => tiled.code_in_memory(@layout, loaded, edit records.memo, cell)
    (some(tiled), none) => @code_in_file(tiled, edit records.tiles, edit records.memo, cell)
    (none, _) => {
      edit record = records.rows[cell.row]
      if record.is_empty() {
        record = @read_record(cell.row, cell.row * row_size(@layout), row_size(@layout))
      }

      packed.get(record, @layout.code_width(), cell.column)
    }
  }

  @layout.entry(code) else fail BadTable.damaged
}
