// Chooses a solver for a shop's table, and saves what it finds.
import crc
import io
import tasks
import ./corners { PackedTile }
import ./grid { Grid, Sheet }
import ./layout { Layout }
import ./solver
import ./table_format {
  checksum_size, framed, magic, record_checksum, rows_header, rows_size, tiled_magic, tiles_header,
}

const megabyte = 1_000_000

// Apart from its header, a table takes no more than this, which is what whole rows would.
pub fn most_megabytes(layout: Layout) -> Size { rows_size(layout).ceil_div(megabyte) }

// Solves the table and saves it. If that fails, any earlier file is kept.
pub fn build(path: Path, layout: Layout) {
  proved require layout.is_exact()

  // The limits can't keep this module to one file, so these do.
  claim never uses files except [io.save_with]
  claim before io.save_with(saved, _, _) { saved == path }

  if Grid.of(layout) is some(grid) and corners.is_worth_trying(layout, grid) {
    solved = corners.solve(layout, grid, progress => {
      stop_if_canceled(path)
      progress.is_paying(layout)
    })

    if solved is some(all)
        and all.sum(tile => tile.bytes.size + checksum_size) <= most_megabytes(layout) * megabyte {
      return save_tiles(path, layout, grid, all)
    }
  }

  build_rows(path, layout)
}

// Solving never waits, so this is where it learns of Ctrl-C.
fn stop_if_canceled(path: Path) {
  if not tasks.yield_now() { fail io.error(path, :canceled) }
}

fn build_rows(path: Path, layout: Layout) {
  proved require layout.is_complete()

  header = rows_header(layout)
  header_checksum = crc.crc32(0, header)
  io.save_with(path, add => {
    add(framed(magic, header))
    var row = 0
    solver.solve(layout, add_row: codes => {
      add(codes)
      add(record_checksum(header_checksum, row, codes).le_bytes())
      row += 1
      stop_if_canceled(path)
    })
  })
}

fn save_tiles(path: Path, layout: Layout, grid: Grid, solved: [PackedTile]) {
  proved require corners.are_right(Sheet { layout, grid }, solved)

  header = tiles_header(layout, grid, solved)
  header_checksum = crc.crc32(0, header)
  io.save_with(path, add => {
    add(framed(tiled_magic, header))
    for number, tile in solved {
      add(tile.bytes)
      add(record_checksum(header_checksum, number, tile.bytes).le_bytes())
    }
  })
}
