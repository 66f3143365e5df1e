// The bytes of a solved table. Numbers are little-endian.
//
//   8 bytes    "OFFCUTS1" for a table of whole rows, or "OFFCUTS2" for one of tiles
//   4 bytes    the size of the header
//   header     the shop and the two bit vectors, and for tiles, their sizes and numbers of runs
//   4 bytes    the header's CRC-32
//   each row   its packed codes, padded to a whole byte, and then 4 bytes of CRC-32
//   or tile    its packed runs (see tiles.stet), and then 4 bytes of CRC-32
part proofs/table_format

import bytes { Bytes }
import crc
import ./axis { Axis }
import ./corners { PackedTile }
import ./grid { Grid, Sheet, bands_cover }
import ./layout { Layout, Shop }
import ./packed
import ./solver
import ./tile_solver { Tile }
import ./tiles { Bands, Tiling }

pub const magic = "OFFCUTS1"
pub const tiled_magic = "OFFCUTS2"
pub const header_start = 12
pub const checksum_size = 4

data Header { shop: Shop, lengths: List<u32>, widths: List<u32> }

data TiledHeader {
  header: Header,
  column_bands: List<u8>,
  row_bands: List<u8>,
  run_counts: List<u16>,
}

Header is Bytes { is_saved = true }
TiledHeader is Bytes { is_saved = true }

// A record is a row or a tile. Its checksum also depends on its place and its header, so a stray
// one doesn't pass.
pub fn record_checksum(header_checksum: u32, number: Size, contents: [u8]) -> u32 {
  crc.crc32(header_checksum ^ u32(number), contents)
}

pub fn is_sound(header_checksum: u32, number: Size, record: [u8]) -> Bool {
  end = record.size - checksum_size
  record.load_le32(end) == record_checksum(header_checksum, number, record[..end])
}

pub fn row_size(layout: Layout) -> Size {
  packed.byte_size(layout.column_count(), layout.code_width()) + checksum_size
}

// The bytes in all the rows.
pub fn rows_size(layout: Layout) -> Size { layout.row_count() * row_size(layout) }

fn header_of(layout: Layout) -> Header {
  Header { shop: layout.shop, lengths: layout.lengths.words(), widths: layout.widths.words() }
}

pub fn rows_header(layout: Layout) -> List<u8> { bytes.encode(header_of(layout)) }

pub fn tiles_header(layout: Layout, grid: Grid, solved: [PackedTile]) -> List<u8> {
  bytes.encode(TiledHeader {
    header: header_of(layout),
    column_bands: grid.lengths.band_sizes(),
    row_bands: grid.widths.band_sizes(),
    run_counts: solved.map(tile => tile.run_count),
  })
}

// All that comes before the first row or tile.
pub fn framed(kind: Str, header: [u8]) -> List<u8> {
  concat([kind, u32(header.size).le_bytes(), header, crc.crc32(0, header).le_bytes()])
}

// `start` is counted from the first tile.
pub data Place { start: Size, run_count: u16 }

// Where the tiles are, in the table and in the file.
pub data Tiled { tiling: Tiling, code_width: packed.Width, places: List<Place>, size: Size }

pub fn Tiled.record_size(self, number: Size) -> Size {
  tiles.byte_size(@places[number].run_count, @code_width) + checksum_size
}

pub fn read_header(encoded: [u8], is_tiled: Bool) -> (Layout, Tiled?)? {
  if not is_tiled {
    return (try layout_of(try bytes.try_decode<Header>(encoded)), none)
  }

  header = try bytes.try_decode<TiledHeader>(encoded)
  layout = try layout_of(header.header)
  tiling = Tiling {
    columns: try Bands.of(header.column_bands, layout.column_count()),
    rows: try Bands.of(header.row_bands, layout.row_count()),
  }

  if header.run_counts.size != tiling.tile_count() { return none }
  var tiled = Tiled { tiling, code_width: layout.code_width(), places: [], size: 0 }
  for number, run_count in header.run_counts {
    tiled.places.push(Place { start: tiled.size, run_count })
    tiled.size += tiled.record_size(number)
  }

  (layout, tiled)
}

fn layout_of(header: Header) -> Layout? {
  lengths = try Axis.from_words(header.lengths, header.shop.largest.length)
  widths = try Axis.from_words(header.widths, header.shop.largest.width)
  Layout { shop: header.shop, lengths, widths }
}

// `tile` starts with the bytes of the tile that has this number.
pub inline fn Tiled.search(
  self,
  layout: ProofOnly<Layout>,
  tile: [u8],
  number: Size,
  x: u8,
  y: u8,
) -> tiles.Run? {
  claim if @is_right_tile(layout, number, tile) {
    @tiling.is_right_answer(layout, number, x, y, result)
  }

  run_count = @places[number].run_count
  found = tiles.find_run(tile, run_count, @code_width, x, y)
  proof if @is_right_tile(layout, number, tile) {
    runs = tiles.runs_in(tile, run_count, @code_width)
    tiles.search_is_right(@tiling, layout, number, runs, x, y, found)
  }

  found
}
