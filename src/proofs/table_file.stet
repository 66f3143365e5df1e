// What it means for a table that's been opened to be right.
part of table_file

spec fn has_read_right_tiles(tiled: Tiled, layout: Layout) -> Bool {
  every Records.get(_, number) returned tile { tiled.is_right_tile(layout, number, tile) }
}

spec fn TableFile.has_read_right_rows(self) -> Bool {
  @layout.is_complete()
    and every TableFile.read_record(_, row) returned record { is_right_row(@layout, row, record) }
}

// The same for a table of any kind, whether or not it's been loaded.
spec fn TableFile.has_read_right_records(self) -> Bool {
  match @storage {
    :rows => @has_read_right_rows()
    :tiles_on_disk(tiled) => @layout.is_complete() and has_read_right_tiles(tiled, @layout)
    :tiles_in_memory(tiled, loaded) => @layout.is_complete() and tiled.is_right(@layout, loaded)
  }
}

spec fn TableFile.has_right_rows(self, records: Records) -> Bool {
  @storage is not :rows or every row: Size {
    if records.has(row) { is_right_row(@layout, row, records.get(row)) }
  }
}
