import random
import ./layout { Entry, Shop }
import ./parts { Part }
import ./units { Dimensions }

const code_width = 11

fn found_in(runs: [Run], column: u8, row: u8) -> Run? {
  tile = pack(runs, code_width)
  expect tile.size == byte_size(runs.size, code_width)
  find_run(tile + List.filled(padding, u8(0)), runs.size, code_width, column, row)
}

test "a search finds what a plain one does, in a tile of any size" (seed: u64, count: u8) {
  var rng = random.new(seed)
  runs = List
    .filled_by(count, code => {
      first = rng.below(30)
      Run {
        row: u8(1 + rng.below(30)),
        first: u8(first),
        last: u8(first + rng.below(4)),
        code: u32(code),
      }
    })
    .sorted_by(run => (run.row, run.first))

  for _ in 0..20 {
    (column, row) = (u8(rng.below(35)), u8(rng.below(35)))
    expect found_in(runs, column, row)
      == runs.last_where(run => run.row <= row and run.first <= column <= run.last)
  }
}

test "bands have to cover the axis exactly, and may be empty" {
  expect Bands.of([0, 2, 0, 1], 4) == Bands { befores: [0, 0, 2, 2], band_of: [0, 1, 1, 3] }
  expect Bands.of([0, 2, 0, 1], each(3, 5)) is none
  expect Bands.of([], 1) is none
  expect Bands.of(List.filled(257, u8(255)), max_indexes) is not none
  expect Bands.of(List.filled(257, u8(255)) + [1], max_indexes + 1) is none
}

test "a cell that isn't a corner is trimmed to one, rip first" {
  part = Part { name: "a", size: Dimensions { length: 1, width: 1 }, value: 1, grain: :any }
  layout = Layout(Shop { parts: [part], kerf: 0, largest: Dimensions { length: 5, width: 3 } })
  columns = Bands.of([3, 2], 6) else panic("they cover the lengths")
  rows = Bands.of([2, 1], 4) else panic("they cover the widths")

  // There's one corner, at column 2 of row 1.
  runs: List<List<Run>> = [
    [Run { row: 1, first: 2, last: 3, code: layout.part_code(0) }],
    [Run { row: 1, first: 0, last: 2, code: layout.first_cut_code(:crosscut) + 2 }],
    [],
    [],
  ]

  column = each(0..=5)
  row = each(0..=3)
  expected: Entry = if column < 2 or row < 1 {
    :scrap
  } else if row > 1 {
    :cut(:rip, 1)
  } else if column > 2 {
    :cut(:crosscut, 2)
  } else {
    :part(0)
  }

  var memo = Memo(1)
  code = Tiling { columns, rows }.code_at(
    layout,
    edit memo,
    column,
    row,
    (tile, x, y) => found_in(runs[tile], x, y),
  )
  expect layout.entry(code) == expected
}
