// A solved table on disk. A plan reads only the rows that it needs, so a large table is as quick to
// use as a small one. Numbers are little-endian.
//
//   8 bytes    "OFFCUTS1"
//   4 bytes    the size of the header
//   header     the shop and the two bit vectors
//   4 bytes    the header's CRC-32
//   each row   its packed codes, padded to a whole byte, and then 4 bytes of CRC-32
import bytes { Bytes }
import crc
import io
import tasks
import ./axis { Axis }
import ./layout { Layout, Shop }
import ./packed
import ./plan { Misfit, Plan }
import ./planner
import ./solver
import ./units { Dimensions }

const magic = "OFFCUTS1"
const header_start = 12
const checksum_size = 4

data Header { shop: Shop, lengths: List<u32>, widths: List<u32> }

Header is Bytes { is_saved = true }

pub table BadTable | message: Str {
  not_a_table      | "it isn't a table of cutting plans"
  damaged          | "the table is damaged, so build it again"
}

// A row's checksum also depends on its place and its header, so a stray row doesn't pass.
fn row_checksum(header_checksum: u32, row: Size, codes: [u8]) -> u32 {
  crc.crc32(header_checksum ^ u32(row), codes)
}

fn row_size(layout: Layout) -> Size {
  packed.byte_size(layout.column_count(), layout.code_width()) + checksum_size
}

// The bytes in all the rows, which are most of the file.
pub fn rows_size(layout: Layout) -> Size { layout.row_count() * row_size(layout) }

// Solves the table and saves it. If that fails, any earlier file is kept.
pub fn build(path: Path, layout: Layout) {
  header = bytes.encode(Header {
    shop: layout.shop,
    lengths: layout.lengths.words(),
    widths: layout.widths.words(),
  })

  header_checksum = crc.crc32(0, header)
  io.save_with(path, add => {
    add(concat([magic, u32(header.size).le_bytes(), header, header_checksum.le_bytes()]))
    var row = 0
    solver.solve(layout, add_row: codes => {
      add(codes)
      add(row_checksum(header_checksum, row, codes).le_bytes())
      row += 1

      // Solving never waits, so this is where it learns of Ctrl-C.
      if not tasks.yield_now() { fail io.error(path, :canceled) }
    })
  })
}

pub type TableFile {
  pub readonly layout: Layout,
  file: io.File,
  header_checksum: u32,
  rows_start: Size,
}

pub fn open(path: Path) -> TableFile {
  file = io.open(path)
  start = file.read_exact(0, header_start) else fail BadTable.not_a_table
  if not start.starts_with(magic) { fail BadTable.not_a_table }

  header_size = Int(start.load_le32(magic.size))
  rows_start = header_start + header_size + checksum_size
  if rows_start > file.size() { fail BadTable.damaged }
  checked = file.read_exact(header_start, header_size + checksum_size) else fail BadTable.damaged
  header_checksum = crc.crc32(0, checked[..header_size])
  if header_checksum != checked.load_le32(header_size) { fail BadTable.damaged }

  layout = read_header(checked[..header_size]) else fail BadTable.damaged
  if file.size() != rows_start + rows_size(layout) { fail BadTable.damaged }
  TableFile { layout, file, header_checksum, rows_start }
}

fn read_header(encoded: [u8]) -> Layout? {
  header = try bytes.try_decode<Header>(encoded)
  lengths = try Axis.from_words(header.lengths, header.shop.largest.length)
  widths = try Axis.from_words(header.widths, header.shop.largest.width)
  Layout { shop: header.shop, lengths, widths }
}

fn TableFile.read_row(self, row: Size) -> List<u8> {
  size = row_size(@layout)
  var codes = @file.read_exact(@rows_start + row * size, size) else fail BadTable.damaged
  checksum = codes.load_le32(size - checksum_size)
  codes.truncate(size - checksum_size)
  if checksum != row_checksum(@header_checksum, row, codes) { fail BadTable.damaged }
  codes
}

pub fn TableFile.best_plan(self, offcut: Dimensions) -> Plan {
  require offcut.fits_in(@layout.shop.largest)

  var rows = Map<Size, List<u8>>()
  planner.best_plan(@layout, offcut, (column, row) => {
    if not rows.has(row) { rows[row] = @read_row(row) }
    packed.get(rows[row], @layout.code_width(), column)
  }) catch Misfit {} {
    fail BadTable.damaged
  }
}
