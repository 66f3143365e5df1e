// Solves the whole table by finding only its corners, which is far quicker than visiting every size
// if they're few. The tiles of a diagonal don't depend on each other, and are shared among the
// cores.
part proofs/corners

import parallel
import ./grid { Grid, Sheet, bands_cover, part_can_be_made, part_has_position }
import ./parts { Part }
import ./units { Dimensions }
import ./layout { Layout }
import ./tile_solver {
  Columns, Rows, Seed, Tile, has_seed, new_columns_are_ready, new_rows_are_ready,
}
import ./tiles

pub data PackedTile { run_count: u16 = 0, bytes: List<u8> = [] }

// Totals for the tiles that have been solved.
pub data Progress { cells: Int = 0, runs: Int = 0, effort: Int = 0 }

fn cell_count(layout: Layout) -> Int { layout.column_count() * layout.row_count() }

// A tile takes as long to start as some hundreds of cells take to solve one by one.
pub fn is_worth_trying(layout: Layout, grid: Grid) -> Bool {
  cell_count(layout) >= 400 * grid.lengths.band_count() * grid.widths.band_count()
}

// Whether the corners are few enough to go on with, when visiting every size could be done instead.
// The numbers are from timing both ways.
pub fn Progress.is_paying(self, layout: Layout) -> Bool {
  total = cell_count(layout)
  done = @cells + total / 64  // A hard start may pass.

  // A run takes ten times a cell's memory while it's solved, and three times its place in the file.
  if @runs > min(1_000_000 + total / 10, total / 2) { return false }
  if 4 * @runs > done and 4 * @cells <= total { return false }

  // A cell costs about 8 in effort, and the tiles to come are about twice as hard as those so far.
  2 * @effort / done * (total - @cells) <= 8 * total
}

// Whether every tile's runs give a best first step for each of its cells.
pub spec fn are_right(sheet: Sheet, solved: [PackedTile]) -> Bool {
  (across, up) = (sheet.grid.lengths.bands(), sheet.grid.widths.bands())
  solved.size == across * up and every row_band in 0..up {
    every column_band in 0..across { is_solved(Tile { sheet, column_band, row_band }, solved) }
  }
}

// Returns the tiles along each band of rows in turn, or none if `may_go_on`, which is asked after
// each diagonal, says to give up.
pub fn solve<E>(
  layout: Layout,
  grid: Grid,
  may_go_on: fn(Progress) -> Bool fails E,
) -> List<PackedTile>? {
  spec sheet = Sheet { layout, grid }
  proved require sheet.is_right()
  claim if succeeds and result is some(solved) { are_right(sheet, solved) }

  column_sizes = grid.lengths.band_sizes()
  row_sizes = grid.widths.band_sizes()
  (across, up) = (column_sizes.size, row_sizes.size)
  seeds = seeds_by_tile(layout, grid)
  var columns = List<Columns>(), rows = List<Rows>(), progress = Progress {}
  var solved = List.filled(across * up, PackedTile {})

  // The lists hold the bands that the diagonal crosses, from its top left end.
  for diagonal in 0..across + up - 1 {
    invariant have_passed(sheet, diagonal - 1, columns, rows)
    invariant solved.size == across * up and are_solved_before(sheet, solved, diagonal, 0)

    move_to(grid, diagonal, edit columns, edit rows, proof_only(layout))
    first = max(diagonal - up + 1, 0)
    results = solve_diagonal(layout, grid, seeds, diagonal, edit columns, edit rows)
    spec all_results = results
    for k, (tile, effort) in take results {
      invariant solved.size == across * up and are_solved_before(sheet, solved, diagonal, first + k)

      (column, row) = (first + k, diagonal - first - k)
      progress.cells += Int(column_sizes[column]) * row_sizes[row]
      progress.runs += tile.run_count
      progress.effort += effort
      proof one_more_tile(sheet, solved, diagonal, column, all_results[k].0)
      solved[row * across + column] = tile
    }

    if not may_go_on(progress) { return none }
  }

  solved
}

// Adds the bands that begin on this diagonal, and drops those that ended on the last.
fn move_to(
  grid: Grid,
  diagonal: Size,
  edit columns: List<Columns>,
  edit rows: List<Rows>,
  layout: ProofOnly<Layout>,
) {
  spec sheet = Sheet { layout, grid }
  proved require have_passed(sheet, diagonal - 1, columns, rows),
    diagonal < grid.lengths.bands() + grid.widths.bands() - 1
  proved require grid.lengths.bands() > 0, grid.widths.bands() > 0
  claim are_ready(sheet, diagonal, columns, rows)

  if diagonal < grid.lengths.band_count() {
    columns.push(Columns(grid, diagonal))
  } else {
    _ = rows.pop()
  }

  if diagonal < grid.widths.band_count() {
    rows.insert(0, Rows(grid, diagonal))
    proof new_rows_are_ready(Tile { sheet, column_band: 0, row_band: diagonal }, rows[0])
  } else {
    _ = columns.remove(0)
  }
}

// Returns each tile with the effort that it took.
fn solve_diagonal(
  layout: Layout,
  grid: Grid,
  seeds: Map<Size, List<Seed>>,
  diagonal: Size,
  edit columns: [Columns],
  edit rows: [Rows],
) -> List<(PackedTile, Int)> {
  spec sheet = Sheet { layout, grid }
  proved require sheet.is_right(), are_sown(sheet, seeds), are_ready(sheet, diagonal, columns, rows)
  claim have_passed(sheet, diagonal, columns, rows) and result.size == columns.size
  claim every k in 0..result.size { result[k].0.is_right(tile_on(sheet, diagonal, k)) }

  var results = List.filled(columns.size, (PackedTile {}, 0))
  parallel.each_index(columns.size, k => {
    results[k] = solve_tile(layout, grid, seeds, diagonal, k, edit columns[k], edit rows[k])
  })

  results
}

// Solves the tile that's `k` from the top left end of the diagonal.
fn solve_tile(
  layout: Layout,
  grid: Grid,
  seeds: Map<Size, List<Seed>>,
  diagonal: Size,
  k: Size,
  edit columns: Columns,
  edit rows: Rows,
) -> (PackedTile, Int) {
  spec sheet = Sheet { layout, grid }
  spec tile = tile_on(sheet, diagonal, k)
  proved require sheet.is_right(),
    are_sown(sheet, seeds),
    k < count_on(sheet, diagonal),
    is_ready(tile, columns, rows)
  claim result.0.is_right(tile) and has_passed(tile, columns, rows)

  proof diagonal_has_tiles(sheet, seeds, diagonal)
  own_seeds = seeds.get(rows.band * grid.lengths.band_count() + columns.band)
  solved = tile_solver.solve(layout, grid, own_seeds else [], edit columns, edit rows)
  bytes = tiles.pack(solved.runs, layout.code_width())
  (PackedTile { run_count: u16(solved.runs.size), bytes }, solved.effort)
}

fn seeds_by_tile(layout: Layout, grid: Grid) -> Map<Size, List<Seed>> {
  spec sheet = Sheet { layout, grid }
  proved require sheet.is_right()
  claim are_sown(sheet, result)

  var seeds = Map<Size, List<Seed>>()
  for index, part in layout.shop.parts {
    invariant are_sound(sheet, seeds) and have_parts(sheet, seeds, index)

    sizes = layout.shop.orientations(part)
    for done, size in sizes {
      invariant are_sound(sheet, seeds) and have_parts(sheet, seeds, index)
      invariant every i in 0..done { is_sown(sheet, seeds, part, sizes[i]) }

      spec before = seeds
      (x, y) = (grid.lengths.position(size.length), grid.widths.position(size.width))
      tile = y / grid.widths.band * grid.lengths.band_count() + x / grid.lengths.band
      seed = Seed {
        x: u8(x % grid.lengths.band),
        y: u8(y % grid.widths.band),
        value: part.value,
        code: layout.part_code(index),
      }

      seeds.get_or_insert(tile, []).push(seed)
      proof one_more_seed(sheet, before, seeds, index, size, seed)
    }
  }

  proof all_are_sown(sheet, seeds)
  seeds
}
