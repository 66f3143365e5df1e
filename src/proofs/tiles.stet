// Why a search of a tile's bytes finds the run that its cell needs.
part of tiles

proof fn highest_bit(mask: u64, count: Int) {
  spec shifted = mask <<% ((lanes - count) & 63)
  spec highest = if shifted == 0 { -1 } else { count - 1 - shifted.leading_zeros() }

  require 0 < count <= lanes

  claim highest < count and (shifted == 0 or (highest >= 0 and has_bit(mask, highest)))
  claim every k in 0..64 {
    if highest < k < count { not has_bit(mask, k) }
  } by {
    cases count
  }
}

// A tile has the same runs wherever its bytes are kept, and whatever comes after them.
pub proof fn runs_move(bytes: [u8], start: Int, tile: [u8], count: Size, code_width: packed.Width) {
  require 0 <= start, start + tile.size <= bytes.size, bytes[start..start + tile.size] == tile
  require tile.size == 3 * count + (count * code_width + 7) / 8
  claim runs_in(bytes[start..], count, code_width) == runs_in(tile, count, code_width)

  packed.numbers_move(bytes, start + 3 * count, start + tile.size, code_width, count)
}

proof fn last_match_is_right(
  origin: Origin,
  columns: Int,
  rows: Int,
  runs: [Run],
  x: Int,
  y: Int,
  found: Run?,
) {
  require origin.has_right_runs(columns, rows, runs), is_last_match(runs, x, y, found)
  require 0 <= x <= columns, 0 <= y <= rows, x > 0 or origin.column == 0
  claim origin.is_right_answer(x, y, found)

  unfold origin.has_right_runs(columns, rows, runs)
  lowest = if found is some(run) { Int(run.row) } else { 0 }
  prove every run in runs {
    if run.matches(x, y) { run.row <= lowest and found is not none }
  }

  prove every row in lowest..=y { origin.worth(x, row) == origin.worth(x, lowest) }
}

pub proof fn search_is_right(
  tiling: Tiling,
  layout: Layout,
  tile: Int,
  runs: [Run],
  x: u8,
  y: u8,
  found: Run?,
) {
  require tiling.has_right_runs(layout, tile, runs),
    not are_in_rows(runs) or is_last_match(runs, x, y, found)
  claim tiling.is_right_answer(layout, tile, x, y, found)

  (origin, columns, rows) = tiling.extent(layout, tile)
  if x <= columns and y <= rows and (x > 0 or origin.column == 0) and origin.column >= 0 {
    last_match_is_right(origin, columns, rows, runs, x, y, found)
  }
}
