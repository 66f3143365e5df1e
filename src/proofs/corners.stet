// Why each tile of a diagonal is given the right bands and parts, and is put in the right place.
part of corners

pub spec fn tile_number(sheet: Sheet, column_band: Int, row_band: Int) -> Int {
  row_band * sheet.grid.lengths.bands() + column_band
}

pub spec fn PackedTile.is_right(self, tile: Tile) -> Bool {
  opaque

  code_width = tile.sheet.layout.code_bits()
  @bytes.size == 3 * @run_count + (@run_count * code_width + 7) / 8
    and tile.has_right_runs(tiles.runs_in(@bytes, @run_count, code_width))
}

pub spec fn is_solved(tile: Tile, solved: [PackedTile]) -> Bool {
  number = tile_number(tile.sheet, tile.column_band, tile.row_band)
  0 <= number < solved.size and solved[number].is_right(tile)
}

// Whether the earlier diagonals are solved, and this one's tiles before `end`.
spec fn are_solved_before(sheet: Sheet, solved: [PackedTile], diagonal: Int, end: Int) -> Bool {
  every row_band in 0..sheet.grid.widths.bands() {
    every column_band in 0..sheet.grid.lengths.bands() {
      if column_band + row_band < diagonal + Int(column_band < end) {
        is_solved(Tile { sheet, column_band, row_band }, solved)
      }
    }
  }
}

spec fn first_on(sheet: Sheet, diagonal: Int) -> Int {
  max(diagonal - sheet.grid.widths.bands() + 1, 0)
}

spec fn count_on(sheet: Sheet, diagonal: Int) -> Int {
  min(diagonal + 1, sheet.grid.lengths.bands()) - first_on(sheet, diagonal)
}

spec fn tile_on(sheet: Sheet, diagonal: Int, k: Int) -> Tile {
  Tile {
    sheet,
    column_band: first_on(sheet, diagonal) + k,
    row_band: diagonal - first_on(sheet, diagonal) - k,
  }
}

spec fn is_ready(tile: Tile, columns: Columns, rows: Rows) -> Bool {
  opaque

  columns.is_ready(tile) and rows.is_ready(tile)
}

spec fn has_passed(tile: Tile, columns: Columns, rows: Rows) -> Bool {
  opaque

  (tile.row_band + 1 >= tile.sheet.grid.widths.bands()
      or columns.is_ready(Tile { ..tile, row_band: tile.row_band + 1 }))
    and (tile.column_band + 1 >= tile.sheet.grid.lengths.bands()
      or rows.is_ready(Tile { ..tile, column_band: tile.column_band + 1 }))
}

spec fn are_ready(sheet: Sheet, diagonal: Int, columns: [Columns], rows: [Rows]) -> Bool {
  columns.size == count_on(sheet, diagonal)
    and rows.size == columns.size
    and every k in 0..columns.size { is_ready(tile_on(sheet, diagonal, k), columns[k], rows[k]) }
}

spec fn have_passed(sheet: Sheet, diagonal: Int, columns: [Columns], rows: [Rows]) -> Bool {
  columns.size == count_on(sheet, diagonal)
    and rows.size == columns.size
    and every k in 0..columns.size { has_passed(tile_on(sheet, diagonal, k), columns[k], rows[k]) }
}

proof fn one_more_tile(
  sheet: Sheet,
  solved: [PackedTile],
  diagonal: Int,
  column_band: Int,
  packed: PackedTile,
) {
  spec row_band = diagonal - column_band
  spec number = tile_number(sheet, column_band, row_band)

  require 0 <= column_band < sheet.grid.lengths.bands(), 0 <= row_band < sheet.grid.widths.bands()
  require solved.size == sheet.grid.lengths.bands() * sheet.grid.widths.bands(),
    are_solved_before(sheet, solved, diagonal, column_band)
  require packed.is_right(Tile { sheet, column_band, row_band })

  claim 0 <= number < solved.size
    and are_solved_before(sheet, solved.with_item_at(number, packed), diagonal, column_band + 1)
}

spec fn seeds_of(seeds: Map<Size, List<Seed>>, number: Int) -> [Seed] {
  if 0 <= number <= 1 << 56 and seeds.get(number) is some(found) { found } else { [] }
}

spec fn are_sound(sheet: Sheet, seeds: Map<Size, List<Seed>>) -> Bool {
  every row_band in 0..sheet.grid.widths.bands() {
    every column_band in 0..sheet.grid.lengths.bands() {
      every seed in seeds_of(seeds, tile_number(sheet, column_band, row_band)) {
        Tile { sheet, column_band, row_band }.is_seed(seed)
      }
    }
  }
}

spec fn is_sown(sheet: Sheet, seeds: Map<Size, List<Seed>>, part: Part, size: Dimensions) -> Bool {
  Grid { lengths, widths, .. } = sheet.grid
  (x, y) = (lengths.position_of(size.length), widths.position_of(size.width))
  has_seed(
    seeds_of(seeds, tile_number(sheet, x / lengths.band, y / widths.band)),
    x % lengths.band,
    y % widths.band,
    part.value,
  )
}

spec fn have_parts(sheet: Sheet, seeds: Map<Size, List<Seed>>, count: Int) -> Bool {
  every index, part in sheet.layout.shop.parts {
    every size: Dimensions {
      if index < count and sheet.layout.shop.can_make(part, size.length, size.width) {
        is_sown(sheet, seeds, part, size)
      }
    }
  }
}

spec fn are_sown(sheet: Sheet, seeds: Map<Size, List<Seed>>) -> Bool {
  opaque

  every row_band in 0..sheet.grid.widths.bands() {
    every column_band in 0..sheet.grid.lengths.bands() {
      Tile { sheet, column_band, row_band }.has_seeds(
        seeds_of(seeds, tile_number(sheet, column_band, row_band))
      )
    }
  }
}

proof fn one_more_seed(
  sheet: Sheet,
  before: Map<Size, List<Seed>>,
  after: Map<Size, List<Seed>>,
  index: Int,
  size: Dimensions,
  seed: Seed,
) {
  spec layout = sheet.layout
  spec (lengths, widths) = (sheet.grid.lengths, sheet.grid.widths)
  spec (x, y) = (lengths.position_of(size.length), widths.position_of(size.width))
  spec number = tile_number(sheet, x / lengths.band, y / widths.band)

  require sheet.is_right(), are_sound(sheet, before), 0 <= index < layout.shop.parts.size
  require layout.shop.can_make(layout.shop.parts[index], size.length, size.width)
  require seed.x == x % lengths.band,
    seed.y == y % widths.band,
    seed.value == layout.shop.parts[index].value
  require seed.code == layout.widths.sizes.size + layout.lengths.sizes.size + index
  require every other: Int {
    seeds_of(after, other)
      == if other == number { seeds_of(before, other) + [seed] } else { seeds_of(before, other) }
  }

  claim are_sound(sheet, after) and is_sown(sheet, after, layout.shop.parts[index], size)
  claim every part in layout.shop.parts {
    every other: Dimensions {
      if is_sown(sheet, before, part, other) { is_sown(sheet, after, part, other) }
    }
  }

  part_has_position(sheet, layout.shop.parts[index], size.length, size.width)
  tile = Tile { sheet, column_band: x / lengths.band, row_band: y / widths.band }
  bands_cover(lengths, tile.column_band)
  bands_cover(widths, tile.row_band)
  prove seeds_of(after, number)[seeds_of(before, number).size] == seed
}

proof fn all_are_sown(sheet: Sheet, seeds: Map<Size, List<Seed>>) {
  require sheet.is_right(),
    are_sound(sheet, seeds),
    have_parts(sheet, seeds, sheet.layout.shop.parts.size)
  claim are_sown(sheet, seeds)

  prove every row_band in 0..sheet.grid.widths.bands() {
    every column_band in 0..sheet.grid.lengths.bands() {
      Tile { sheet, column_band, row_band }.has_seeds(
        seeds_of(seeds, tile_number(sheet, column_band, row_band))
      )
    }
  } by {
    tile_is_sown(Tile { sheet, column_band, row_band }, seeds)
  }
}

proof fn tile_is_sown(tile: Tile, seeds: Map<Size, List<Seed>>) {
  spec sheet = tile.sheet
  spec own = seeds_of(seeds, tile_number(sheet, tile.column_band, tile.row_band))

  require sheet.is_right(),
    have_parts(sheet, seeds, sheet.layout.shop.parts.size),
    every seed in own { tile.is_seed(seed) }
  require tile.column_band >= 0, tile.row_band >= 0

  claim tile.has_seeds(own)

  prove every part in sheet.layout.shop.parts {
    every x in 0..tile.width() {
      every y in 0..tile.height() {
        if sheet.is_part(part, tile.left() + x, tile.bottom() + y) {
          has_seed(own, x, y, part.value)
        }
      }
    }
  } by {
    part_can_be_made(sheet, part, tile.left() + x, tile.bottom() + y)
  }
}

proof fn diagonal_has_tiles(sheet: Sheet, seeds: Map<Size, List<Seed>>, diagonal: Int) {
  require sheet.is_right(), are_sown(sheet, seeds)
  claim every k in 0..count_on(sheet, diagonal) {
    tile = tile_on(sheet, diagonal, k)
    tile.is_right()
      and tile.has_seeds(seeds_of(seeds, tile_number(sheet, tile.column_band, tile.row_band)))
  } by {
    bands_cover(sheet.grid.widths, tile_on(sheet, diagonal, k).row_band)
  }
}
