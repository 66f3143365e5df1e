// Finds the best of the table's own plans that fit in an offcut and keep within the counts.
//
// The table trims every size to a corner (see tiles.stet), so only the corners need be seen. There
// can be millions, which is too many to make a plan for each. But a corner's plan is one part, or
// the plans of two smaller corners, so each corner's parts are counted just once, from theirs.
import ./layout { Direction }
import ./order { Count, is_within }
import ./plan { Plan }
import ./planner { Cell }
import ./records { Records }
import ./table_file { BadTable, TableFile }
import ./tiles { Memo }
import ./trials/demand { Demand }
import ./units { Dimensions }

// How many a plan makes of each part that it makes at all, in the list's order.
type Tally = List<(u32, u32)>

// Returns none if that would be more than is wanted.
fn added(ones: Tally, others: Tally, counts: [Count]) -> Tally? {
  var sum: Tally = [], next = 0
  sum.reserve(ones.size + others.size)
  for (part, made) in ones {
    while next < others.size and others[next].0 < part {
      sum.push(others[next])
      next += 1
    }

    is_shared = next < others.size and others[next].0 == part
    total = if is_shared { made + others[next].1 } else { made }
    if total > counts[part] { return none }
    sum.push((part, total))
    next += Int(is_shared)
  }

  sum.extend(others[next..])
  sum
}

// A cell whose first step isn't a trim. All the cells that are scrap share the one at the origin.
type Corner { cell: Cell, content: Content }

type Content = scrap | part(index: Size) | pair(near: Cell, far: Cell)

// What's known of the corners that have been counted.
type Census {
  counts: [Count],
  over: List<List<u64>>,  // for each row, a bit for each corner that makes too many
  records: Records = Records(),
  memo: Memo = Memo(),
  within: Map<Cell, Tally> = Map(),
  waiting: List<Corner> = [],
}

// Follows the cell's trims.
inline fn Census.corner_of(edit self, table: TableFile, start: Cell) -> Corner {
  var cell = start
  loop {
    (direction, index) = match table.entry(cell, edit @records, edit @memo) {
      :scrap => return Corner { cell: Cell { column: 0, row: 0 }, content: :scrap }
      :part(part) => return Corner { cell, content: :part(part) }
      :cut(direction, index) => (direction, index)
    }

    axis = table.layout.axis(direction)
    end = if direction is :crosscut { cell.column } else { cell.row }
    if index >= end { fail BadTable.damaged }

    (at, side) = (axis.sizes[index], axis.sizes[end])
    near = moved(cell, direction, index)
    if not table.layout.is_trim(at, side) {
      far = moved(cell, direction, axis.index(side - at - table.layout.shop.kerf))
      return Corner { cell, content: :pair(near, far) }
    }

    cell = near
  }
}

fn moved(cell: Cell, direction: Direction, index: Size) -> Cell {
  if direction is :crosscut { Cell { ..cell, column: index } } else { Cell { ..cell, row: index } }
}

inline fn Census.is_over(self, cell: Cell) -> Bool {
  @over[cell.row].get(cell.column / 64) is some(word) and (word >> (cell.column % 64)) & 1 == 1
}

inline fn Census.note(edit self, cell: Cell, take tally: Tally?) {
  if take tally is some(made) { return @within.put(cell, made) }
  @over[cell.row].grow_to(cell.column / 64 + 1, 0)
  @over[cell.row][cell.column / 64] |= u64(1) << (cell.column % 64)
}

// Counts the corner, and before it any that it's made of. A chain of those can be too long for
// recursion.
fn Census.count(edit self, table: TableFile, first: Corner) {
  if @is_over(first.cell) { return }
  @waiting.push(first)
  while @waiting.pop() is some(corner) {
    match corner.content {
      :scrap => @note(corner.cell, Tally())
      :part(part) => @note(corner.cell, added([(u32(part), 1)], [], @counts))
      :pair(near_cell, far_cell) => {
        near = @corner_of(table, near_cell)
        far = if @is_over(near.cell) { near } else { @corner_of(table, far_cell) }
        if @is_over(far.cell) {
          @note(corner.cell, none)
          continue
        }

        if not @within.has(near.cell) {
          @waiting.extend([corner, near])
        } else if not @within.has(far.cell) {
          @waiting.extend([corner, far])
        } else {
          @note(corner.cell, added(@within[near.cell], @within[far.cell], @counts))
        }
      }
    }
  }
}

// The corner's value, unless it makes too many.
fn Census.value_within(edit self, table: TableFile, corner: Corner) -> Int? {
  @count(table, corner)
  if @is_over(corner.cell) { return none }
  @within[corner.cell].sum(((part, made)) => Int(made) * table.layout.shop.parts[part].value)
}

fn size_of(table: TableFile, cell: Cell) -> Dimensions {
  Dimensions {
    length: table.layout.lengths.sizes[cell.column],
    width: table.layout.widths.sizes[cell.row],
  }
}

// Sizes that are worth too little are passed over in about this many bands of rows, and of columns.
// Each band takes a whole plan to judge.
const band_count = 32

// Returns none unless it's worth more than `to_beat`.
pub fn best_plan(
  table: TableFile,
  demand: Demand,
  offcut: Dimensions,
  to_beat: Int,
  edit memo: Memo,
) -> Plan? {
  from table

  last_column = table.layout.lengths.index(offcut.length)
  last_row = table.layout.widths.index(offcut.width)
  (band_columns, band_rows) = (1 + last_column / band_count, 1 + last_row / band_count)
  over = List.filled(last_row + 1, List<u64>())
  var seen = Census { counts: demand.counts, over }
  var best: Cell? = none, best_value = to_beat, passed = last_column
  for bottom in 1..=last_row by band_rows {
    // In this band, nothing beats `to_beat` in the columns up to `passed`.
    top = min(bottom + band_rows - 1, last_row)
    while passed > 0 {
      size = size_of(table, Cell { column: passed, row: top })
      if demand.ceiling(size) <= to_beat { break }
      if table.best_plan(size, edit memo).value() <= to_beat { break }
      passed = max(passed - band_columns, 0)
    }

    for row in bottom..=top {
      var column = last_column
      while column > passed {
        // The row has no other corner between this one and the cell.
        corner = seen.corner_of(table, Cell { column, row })
        column = max(corner.cell.column - 1, 0)
        if corner.cell.row == row
            and seen.value_within(table, corner) is some(value)
            and value > best_value {
          (best, best_value) = (corner.cell, value)
        }
      }
    }
  }

  // Only a table that the solver didn't write could have parts in what a trim takes off.
  plan = table.best_plan(size_of(table, try best), edit memo)
  if not is_within(plan, demand.counts) { fail BadTable.damaged }
  plan
}
