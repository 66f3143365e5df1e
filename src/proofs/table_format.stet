// What it means for a table's bytes to be right.
part of table_format

pub spec fn Tiled.is_right(self, layout: Layout, records: [u8]) -> Bool {
  opaque

  every number, place in @places {
    place.start <= records.size and @is_right_tile(layout, number, records[place.start..])
  }
}

pub spec fn Tiled.is_right_tile(self, layout: Layout, number: Int, tile: [u8]) -> Bool {
  opaque

  @places.get(number) is some(place)
    and @tiling.has_right_runs(layout, number, tiles.runs_in(tile, place.run_count, @code_width))
}

pub spec fn is_right_row(layout: Layout, row: Int, record: [u8]) -> Bool {
  every column in 0..layout.column_count() {
    layout.is_best_step(column, row, packed.number_in(record, layout.code_bits(), column))
  }
}

// Whether all the tiles pass their checksums.
pub spec fn Tiled.are_sound(self, header_checksum: u32, records: [u8]) -> Bool {
  every number, place in @places {
    end = place.start + @record_size(number)
    end <= records.size and is_sound(header_checksum, number, records[place.start..end])
  }
}

// The solver's rows make a right table, with their checksums after them.
pub proof fn saved_row_is_right(layout: Layout, row: Int, codes: [u8], record: [u8]) {
  require solver.is_best_row(layout, row, codes), codes.is_prefix_of(record)
  claim is_right_row(layout, row, record)
}

// So do the corner solver's tiles, if they're read back with the bands and the counts that they
// were saved with.
pub proof fn saved_tiles_are_right(
  sheet: Sheet,
  solved: [PackedTile],
  column_sizes: [u8],
  row_sizes: [u8],
  tiled: Tiled,
  records: [u8],
) {
  require sheet.is_right(),
    corners.are_right(sheet, solved),
    tiled.code_width == sheet.layout.code_bits(),
    tiled.places.size == solved.size
  require sheet.grid.lengths.has_band_sizes(column_sizes),
    tiled.tiling.columns.has_sizes(column_sizes)
  require sheet.grid.widths.has_band_sizes(row_sizes), tiled.tiling.rows.has_sizes(row_sizes)
  require every number, place in tiled.places {
    place.run_count == solved[number].run_count
      and appears_at(records, solved[number].bytes, place.start)
  }

  claim tiled.is_right(sheet.layout, records)

  across = sheet.grid.lengths.bands()
  prove every number, place in tiled.places {
    place.start <= records.size
      and tiled.tiling.has_right_runs(
        sheet.layout,
        number,
        tiles.runs_in(records[place.start..], place.run_count, tiled.code_width),
      )
  } by {
    tile = Tile { sheet, column_band: number % across, row_band: number / across }
    prove 0 <= tile.row_band < sheet.grid.widths.bands()
      and corners.tile_number(sheet, tile.column_band, tile.row_band) == number
    prove corners.is_solved(tile, solved)
    unfold solved[number].is_right(tile)
    tiles.runs_move(records, place.start, solved[number].bytes, place.run_count, tiled.code_width)
    bands_cover(sheet.grid.lengths, tile.column_band)
    bands_cover(sheet.grid.widths, tile.row_band)
    prove tiled.tiling.columns.before(tile.column_band) == sheet.grid.lengths.index(tile.left() - 1)
    prove tiled.tiling.rows.before(tile.row_band) == sheet.grid.widths.index(tile.bottom() - 1)
    prove tiled.tiling.columns.before(tile.column_band + 1)
      == sheet.grid.lengths.index(tile.left() + tile.width() - 1)
    prove tiled.tiling.rows.before(tile.row_band + 1)
      == sheet.grid.widths.index(tile.bottom() + tile.height() - 1)
  }
}
