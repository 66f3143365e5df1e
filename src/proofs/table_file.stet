// What it means for a table that's been opened to be right.
part of table_file

spec fn Tiled.is_right(self, layout: Layout, records: [u8]) -> Bool {
  opaque

  every number, place in @places {
    place.start <= records.size
      and @tiling.has_right_runs(
        layout,
        number,
        tiles.runs_in(records[place.start..], place.run_count, @code_width),
      )
  }
}

spec fn is_right_row(layout: Layout, row: Int, record: [u8]) -> Bool {
  every column in 0..layout.column_count() {
    layout.is_best_step(column, row, packed.number_in(record, layout.code_width(), column))
  }
}

spec fn TableFile.has_read_right_rows(self) -> Bool {
  @layout.is_complete()
    and every TableFile.read_record(_, row, _, _) returned record {
      is_right_row(@layout, row, record)
    }
}
