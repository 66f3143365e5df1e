// Solves the whole table by finding only its corners, which is far quicker than visiting every size
// if they're few. The tiles of a diagonal don't depend on each other, and are shared among the
// cores.
import parallel
import ./grid { Grid }
import ./layout { Layout }
import ./tile_solver { Columns, Rows, Seed }
import ./tiles

pub data PackedTile { run_count: u16 = 0, bytes: List<u8> = [] }

// Totals for the tiles that have been solved.
pub data Progress { cells: Int = 0, runs: Int = 0, effort: Int = 0 }

fn cell_count(layout: Layout) -> Int { layout.column_count() * layout.row_count() }

// A tile takes as long to start as some hundreds of cells take to solve one by one.
pub fn is_worth_trying(layout: Layout, grid: Grid) -> Bool {
  cell_count(layout) >= 400 * grid.lengths.band_count() * grid.widths.band_count()
}

// Whether the corners are few enough to go on with, when visiting every size could be done instead.
// The numbers are from timing both ways.
pub fn Progress.is_paying(self, layout: Layout) -> Bool {
  total = cell_count(layout)
  done = @cells + total / 64  // A hard start may pass.

  // A run takes ten times a cell's memory while it's solved, and three times its place in the file.
  if @runs > min(1_000_000 + total / 10, total / 2) { return false }
  if 4 * @runs > done and 4 * @cells <= total { return false }

  // A cell costs about 8 in effort, and the tiles to come are about twice as hard as those so far.
  2 * @effort / done * (total - @cells) <= 8 * total
}

// Returns the tiles along each band of rows in turn, or none if `may_go_on`, which is asked after
// each diagonal, says to give up.
pub fn solve<E>(
  layout: Layout,
  grid: Grid,
  may_go_on: fn(Progress) -> Bool fails E,
) -> List<PackedTile>? {
  column_sizes = grid.lengths.band_sizes()
  row_sizes = grid.widths.band_sizes()
  (across, up) = (column_sizes.size, row_sizes.size)
  seeds = seeds_by_tile(layout, grid)
  var columns = List<Columns>(), rows = List<Rows>(), progress = Progress {}
  var solved = List.filled(across * up, PackedTile {})

  // The lists hold the bands that the diagonal crosses, from its top left end.
  for diagonal in 0..across + up - 1 {
    if diagonal < across { columns.push(Columns(grid, diagonal)) } else { _ = rows.pop() }
    if diagonal < up { rows.insert(0, Rows(grid, diagonal)) } else { _ = columns.remove(0) }

    first = max(diagonal - up + 1, 0)
    var results = List.filled(columns.size, (PackedTile {}, 0))
    parallel.each_index(columns.size, k => {
      own_seeds = seeds.get((diagonal - first - k) * across + first + k)
      tile = tile_solver.solve(layout, grid, own_seeds else [], edit columns[k], edit rows[k])
      bytes = tiles.pack(tile.runs, layout.code_width())
      results[k] = (PackedTile { run_count: u16(tile.runs.size), bytes }, tile.effort)
    })

    for k, (tile, effort) in take results {
      (column, row) = (first + k, diagonal - first - k)
      progress.cells += Int(column_sizes[column]) * row_sizes[row]
      progress.runs += tile.run_count
      progress.effort += effort
      solved[row * across + column] = tile
    }

    if not may_go_on(progress) { return none }
  }

  solved
}

fn seeds_by_tile(layout: Layout, grid: Grid) -> Map<Size, List<Seed>> {
  var seeds = Map<Size, List<Seed>>()
  for index, part in layout.shop.parts {
    for size in layout.shop.orientations(part) {
      (x, y) = (grid.lengths.position(size.length), grid.widths.position(size.width))
      tile = y / grid.widths.band * grid.lengths.band_count() + x / grid.lengths.band
      seeds.get_or_insert(tile, []).push(Seed {
        x: u8(x % grid.lengths.band),
        y: u8(y % grid.widths.band),
        value: part.value,
        code: layout.part_code(index),
      })
    }
  }

  seeds
}
