// What each stage of a band leaves for the next, and why they end with best first steps.
part of solver

spec fn strip_count(layout: Layout) -> Int { (layout.lengths.sizes.size + lanes - 1) / lanes }

spec fn column_span(layout: Layout, number: Int) -> Span {
  Span { layout, direction: :rip, first: number * lanes, end: layout.lengths.sizes.size }
}

spec fn row_span(layout: Layout, start: Int, end: Int, group: Int) -> Span {
  first = start + group * lanes
  Span { layout, direction: :crosscut, first, end: min(first + lanes, end) }
}

// A choice may be a poor one, or be for a narrower piece. But if it's the cell's best, and no
// narrower piece does as well, its code is right.
spec fn is_sound(layout: Layout, column: Int, row: Int, value: Int, code: Int) -> Bool {
  value <= layout.cell_worth(column, row)
    and (value < layout.cell_worth(column, row)
      or value <= layout.cell_worth(column, row - 1)
      or layout.is_best_step(column, row, code))
}

// It's also as good as any part or rip.
spec fn is_started(layout: Layout, column: Int, row: Int, value: Int, code: Int) -> Bool {
  opaque

  (length, width) = (layout.lengths.sizes.get(column) else 0, layout.widths.sizes.get(row) else 0)
  is_sound(layout, column, row, value, code)
    and layout.beats_parts(length, width, value)
    and layout.beats_divisions(:rip, width, length, value)
}

// It's also the cell's best.
spec fn is_found(layout: Layout, column: Int, row: Int, value: Int, code: Int) -> Bool {
  value == layout.cell_worth(column, row) and is_sound(layout, column, row, value, code)
}

spec fn is_seed(span: Span, seed: Seed) -> Bool {
  layout = span.layout
  index = seed.code - layout.widths.sizes.size - layout.lengths.sizes.size
  seed.lane < lanes
    and seed.row < layout.widths.sizes.size
    and 0 <= index < layout.shop.parts.size
    and layout.shop.parts[index].value == seed.value
    and is_made_by(layout.shop.parts[index], span.across(seed.lane), layout.widths.sizes[seed.row])
}

spec fn are_sound_seeds(span: Span, seeds: [Seed], first_row: Int) -> Bool {
  (every seed in seeds { is_seed(span, seed) and seed.row >= first_row })
    and every j in 0..seeds.size {
      every i in 0..j { seeds[i].row >= seeds[j].row }
    }
}

spec fn has_seed(seeds: [Seed], lane: Int, row: Int, value: Int) -> Bool {
  any seed in seeds {
    seed.lane == lane and seed.row == row and seed.value == value
  }
}

// Each part has either been counted, or is still to come.
spec fn has_every_part(span: Span, seeds: [Seed], best: Choices) -> Bool {
  every part in span.layout.shop.parts {
    every k in 0..lanes {
      every row, width in span.layout.widths.sizes {
        if is_made_by(part, span.across(k), width) {
          part.value <= best.values[k] or has_seed(seeds, k, row, part.value)
        }
      }
    }
  }
}

spec fn has_parts_before(span: Span, seeds: [Seed], best: Choices, row: Int) -> Bool {
  opaque

  are_sound_seeds(span, seeds, row) and has_every_part(span, seeds, best) and every k in 0..lanes {
    best.values[k] <= span.layout.cell_worth(span.index(k), row - 1)
  }
}

spec fn Columns.is_ready(self, layout: Layout, number: Int, start: Int) -> Bool {
  opaque

  span = column_span(layout, number)
  number == @number
    and @strip.is_right(span)
    and @strip.size_count() == start
    and has_parts_before(span, @seeds, @best_parts, start)
}

spec fn is_started_row(span: Span, row: Int, choices: Choices) -> Bool {
  every k in 0..lanes {
    is_started(span.layout, span.index(k), row, choices.values[k], choices.codes[k])
  }
}

spec fn Columns.has_tried_rips(self, layout: Layout, number: Int, start: Int, end: Int) -> Bool {
  opaque

  span = column_span(layout, number)
  number == @number
    and @strip.is_right(span)
    and @strip.size_count() == start
    and has_parts_before(span, @seeds, @best_parts, end)
    and @rips.size == end - start
    and @band.size == end - start
    and (every row, rips in @rips { span.are_best_divisions(start + row, rips) })
    and every row, choices in @band { is_started_row(span, start + row, choices) }
}

spec fn is_solved(span: Span, column: Int, choices: Choices) -> Bool {
  opaque

  every k in 0..lanes {
    if span.first + k < span.end {
      is_found(span.layout, column, span.first + k, choices.values[k], choices.codes[k])
    }
  }
}

spec fn are_solved_rows(span: Span, solved: [Choices]) -> Bool {
  opaque

  solved.size == span.layout.lengths.sizes.size
    and every column, choices in solved { is_solved(span, column, choices) }
}

spec fn has_crosscuts(layout: Layout, rows: [List<Choices>], start: Int, end: Int) -> Bool {
  rows.size == (end - start + lanes - 1) / lanes
    and every group, solved in rows { are_solved_rows(row_span(layout, start, end, group), solved) }
}

spec fn has_best_codes(span: Span, row: Int, choices: Choices) -> Bool {
  every k in 0..lanes {
    if span.first + k < span.end {
      span.layout.is_best_step(span.first + k, row, choices.codes[k])
    }
  }
}

spec fn Columns.has_best_steps(self, layout: Layout, number: Int, start: Int, end: Int) -> Bool {
  opaque

  @band.size == end - start and every row, choices in @band {
    has_best_codes(column_span(layout, number), start + row, choices)
  }
}

spec fn code_in(columns: [Columns], column: Int, row: Int) -> Int {
  if not (0 <= column / lanes < columns.size
      and column >= 0
      and 0 <= row < columns[column / lanes].band.size) {
    return 0
  }

  columns[column / lanes].band[row].codes[column % lanes]
}

spec fn is_packed_row(layout: Layout, columns: [Columns], row: Int, codes: [u8]) -> Bool {
  opaque

  codes.size == (layout.column_count() * layout.code_bits() + 7) / 8
    and every column in 0..layout.column_count() {
      packed.number_in(codes, layout.code_bits(), column) == code_in(columns, column, row)
    }
}

spec fn Columns.is_fresh(self, layout: Layout, number: Int) -> Bool {
  number == @number
    and @strip.is_new(0)
    and (every k in 0..lanes { @best_parts.values[k] == 0 })
    and every seed in @seeds { is_seed(column_span(layout, number), seed) }
}

spec fn is_sown(
  layout: Layout,
  columns: [Columns],
  part: parts.Part,
  size: units.Dimensions,
) -> Bool {
  column = layout.lengths.index_of(size.length)
  column / lanes < columns.size
    and has_seed(
      columns[column / lanes].seeds,
      column % lanes,
      layout.widths.index_of(size.width),
      part.value,
    )
}

proof fn sown_strip_is_ready(layout: Layout, sown: [Columns], number: Int, sorted: Columns) {
  require layout.is_complete(), 0 <= number < sown.size, sown[number].is_fresh(layout, number)
  require every part in layout.shop.parts {
    every size in layout.shop.orientations(part) { is_sown(layout, sown, part, size) }
  }

  require sorted.number == number,
    sorted.strip.is_new(0),
    sorted.best_parts == sown[number].best_parts,
    is_permutation(sorted.seeds, sown[number].seeds)
  require every j in 0..sorted.seeds.size {
    every i in 0..j { sorted.seeds[i].row >= sorted.seeds[j].row }
  }

  claim sorted.is_ready(layout, number, 0)

  span = column_span(layout, number)
  new_strip_is_right(sorted.strip, span)
  prove every part in layout.shop.parts {
    every k in 0..lanes {
      every row, width in layout.widths.sizes {
        if is_made_by(part, span.across(k), width) {
          has_seed(sown[number].seeds, k, row, part.value)
        }
      }
    }
  } by {
    size = units.Dimensions { length: span.across(k), width }
    prove is_sown(layout, sown, part, size)
  }
}

spec fn is_column_span(span: Span) -> Bool {
  span.direction is :rip
    and span.first >= 0
    and span.end == span.layout.lengths.sizes.size
    and span.layout.is_complete()
}

proof fn next_row_begins(span: Span, seeds: [Seed], best: Choices, row: Int) {
  require is_column_span(span),
    has_parts_before(span, seeds, best, row),
    0 <= row < span.layout.widths.sizes.size
  claim are_sound_seeds(span, seeds, row) and has_every_part(span, seeds, best)
  claim every k in 0..lanes {
    is_sound(span.layout, span.index(k), row, best.values[k], best.codes[k])
  } by {
    cells_rise(span.layout, span.index(k), row - 1, span.index(k), row)
  }
}

proof fn seed_is_sound(span: Span, seed: Seed) {
  require is_column_span(span), is_seed(span, seed)
  claim is_sound(span.layout, span.index(seed.lane), seed.row, seed.value, seed.code)
}

proof fn row_is_started(
  span: Span,
  seeds: [Seed],
  best: Choices,
  rips: Choices,
  row: Int,
  started: Choices,
) {
  require is_column_span(span),
    are_sound_seeds(span, seeds, row),
    has_every_part(span, seeds, best),
    span.are_best_divisions(row, rips)
  require seeds.size == 0 or seeds[seeds.size - 1].row != row
  require every k in 0..lanes {
    is_sound(span.layout, span.index(k), row, best.values[k], best.codes[k])
  }

  require every k in 0..lanes {
    started.values[k] == max(best.values[k], rips.values[k])
      and started.codes[k]
        == if rips.values[k] > best.values[k] { rips.codes[k] } else { best.codes[k] }
  }

  claim has_parts_before(span, seeds, best, row + 1) and is_started_row(span, row, started)

  layout = span.layout
  width = layout.widths.sizes[row]
  prove every k in 0..lanes {
    every part in layout.shop.parts {
      every narrower in 1..=width {
        if is_made_by(part, span.across(k), narrower) { part.value <= best.values[k] }
      }
    }
  } by {
    part_has_cell(layout, part, span.across(k), narrower)
  }
}

spec fn are_started(span: Span, column: Int, others: Choices) -> Bool {
  span.direction is :crosscut
    and span.first >= 0
    and span.end <= span.layout.widths.sizes.size
    and span.layout.is_complete()
    and every k in 0..lanes {
      if span.first + k < span.end {
        is_started(span.layout, column, span.first + k, others.values[k], others.codes[k])
      } else {
        others.values[k] == 0
      }
    }
}

proof fn crosscuts_cover(span: Span, column: Int, crosscuts: Choices, others: Choices) {
  require are_started(span, column, others), span.are_best_divisions(column, crosscuts)
  claim span.is_covered(column, crosscuts, others)

  layout = span.layout
  length = layout.lengths.sizes[column]
  prove every k in 0..lanes {
    span.worth(k, length)
      == max(span.worth_before(k, column), max(others.values[k], crosscuts.values[k]))
  } by {
    if span.first + k < span.end {
      cell_is_covered(
        layout,
        column,
        span.first + k,
        others.values[k],
        others.codes[k],
        crosscuts.values[k],
      )
    }
  }
}

proof fn cell_is_covered(
  layout: Layout,
  column: Int,
  row: Int,
  other: Int,
  code: Int,
  crosscut: Int,
) {
  require layout.is_complete(),
    0 <= column < layout.lengths.sizes.size,
    0 <= row < layout.widths.sizes.size
  require is_started(layout, column, row, other, code), crosscut <= layout.cell_worth(column, row)
  require layout.beats_divisions(
    :crosscut,
    layout.lengths.sizes[column],
    layout.widths.sizes[row],
    crosscut,
  )
  claim layout.cell_worth(column, row)
    == max(layout.cell_worth(column - 1, row), max(other, crosscut))

  (length, width) = (layout.lengths.sizes[column], layout.widths.sizes[row])
  cells_rise(layout, column - 1, row, column, row)
  one_side_rounds_down(layout, length - 1, width)
  nothing_else_is_better(
    layout,
    length,
    width,
    max(layout.cell_worth(column - 1, row), max(other, crosscut)),
  )
}

proof fn crosscuts_solve(span: Span, column: Int, others: Choices, best: Choices) {
  require are_started(span, column, others), span.is_settled(column, others, best)
  claim is_solved(span, column, best)
}

proof fn cell_is_found(
  layout: Layout,
  rows: [List<Choices>],
  start: Int,
  end: Int,
  column: Int,
  row: Int,
) {
  require has_crosscuts(layout, rows, start, end), 0 <= row < end - start, 0 <= column
  claim rows[row / lanes].size == layout.lengths.sizes.size
  claim if column < layout.lengths.sizes.size {
    choices = rows[row / lanes][column]
    is_found(layout, column, start + row, choices.values[row % lanes], choices.codes[row % lanes])
  }
}

spec fn are_found(span: Span, row: Int, others: Choices) -> Bool {
  is_column_span(span) and every k in 0..lanes {
    if span.first + k < span.end {
      is_found(span.layout, span.first + k, row, others.values[k], others.codes[k])
    } else {
      others.values[k] == 0
    }
  }
}

proof fn rips_cover(span: Span, row: Int, rips: Choices, others: Choices) {
  require are_found(span, row, others), span.are_best_divisions(row, rips)
  claim span.is_covered(row, rips, others)

  prove every k in 0..lanes {
    span.worth_before(k, row) <= span.worth(k, span.axis().sizes[row])
  } by {
    cells_rise(span.layout, span.index(k), row - 1, span.index(k), row)
  }
}

proof fn rips_solve(span: Span, row: Int, others: Choices, best: Choices) {
  require are_found(span, row, others), span.is_settled(row, others, best)
  claim has_best_codes(span, row, best)
}

proof fn packed_row_is_best(
  layout: Layout,
  columns: [Columns],
  start: Int,
  end: Int,
  row: Int,
  codes: [u8],
) {
  require columns.size == strip_count(layout),
    0 <= row < end - start,
    is_packed_row(layout, columns, row, codes)
  require every number, strip in columns { strip.has_best_steps(layout, number, start, end) }
  claim is_best_row(layout, start + row, codes)
}

proof fn largest_is_too_valuable(span: Span, column: Int, crosscuts: Choices, others: Choices) {
  require span.layout.is_complete(),
    span.direction is :crosscut,
    span.is_covered(column, crosscuts, others)
  require any k in 0..lanes { max(crosscuts.values[k], others.values[k]) > max_value }
  claim is_too_valuable(span.layout)

  (layout, largest) = (span.layout, span.layout.shop.largest)
  prove every k in 0..lanes {
    span.worth(k, layout.lengths.sizes[column]) <= layout.worth(largest.length, largest.width)
  } by {
    larger_is_no_worse(
      layout,
      layout.lengths.sizes[column],
      span.across(k),
      largest.length,
      largest.width,
    )
  }
}
