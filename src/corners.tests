import random
import ./layout { Shop }
import ./model { SmallShop }
import ./packed
import ./parts { Part }
import ./shelf { BandSize }
import ./solver
import ./tiles { Bands, Tiling }
import ./units { Dimensions }

// The solver that visits every size is the plain version, and is itself compared with the model.
// Every cell has to have the very same first step, so that no plan changes.
fn expect_same_first_steps(shop: Shop, max_band: BandSize) {
  layout = Layout(shop)
  grid = Grid.of(layout, max_band) else {
    expect layout.column_count() == 1
    return
  }

  solved = solve(layout, grid, _ => true) else panic("it wasn't told to give up")
  padded = solved.map(tile => tile.bytes + List.filled(tiles.padding, u8(0)))
  tiling = Tiling {
    columns: Bands.of(grid.lengths.band_sizes(), layout.column_count())
      else panic("bands cover it"),
    rows: Bands.of(grid.widths.band_sizes(), layout.row_count()) else panic("bands cover it"),
  }

  var row = 0, memo = tiles.Memo(3)
  solver.solve(layout, add_row: codes => {
    for column in 0..layout.column_count() {
      code = tiling.code_at(layout, edit memo, column, row, (tile, x, y) => {
        tiles.find_run(padded[tile], solved[tile].run_count, layout.code_width(), x, y)
      })

      expect code == packed.get(codes, layout.code_width(), column)
    }

    row += 1
  })
}

type SmallBand = Int where 1 <= it <= 12

test "the corners give every cell its first step" (small: SmallShop, max_band: SmallBand) {
  expect_same_first_steps(small.shop(), max_band)
}

test "so they do when many parts compete" {
  largest = Dimensions { length: 170, width: 130 }
  expect_same_first_steps(model.competitive_shop(each(1, 2, 3), each(7, 30), largest), each(5, 255))
}

// Parts that are worth just their areas with the kerf, in few sizes, tie in every way.
test "so they do when many plans tie" (seed: u64, kerf: model.Kerf, max_band: SmallBand) {
  var rng = random.new(seed)
  parts = List.filled_by(1 + rng.below(6), index => {
    size = Dimensions { length: 3 + rng.below(8), width: 3 + rng.below(8) }
    value = units.Value((size.length + kerf) * (size.width + kerf))
    Part { name: "p{index}", size, value, grain: if rng.below(2) == 0 { :length } else { :any } }
  })

  expect_same_first_steps(
    Shop { parts, kerf, largest: Dimensions { length: 45, width: 38 } },
    max_band,
  )
}

test "so they do in full-sized tiles, with cuts too long for a limit to tell apart" {
  set_time_limit(120s)
  var shop = model.competitive_shop(4, 260, Dimensions { length: 900, width: 830 })
  if each(false, true) {
    shop.parts = shop.parts[..3].map(part => {
      Part {
        ..part,
        size: Dimensions { length: 16 * part.size.length + 1, width: part.size.width },
        grain: :length,
      }
    })

    shop.largest.length = 22_000
  }

  expect_same_first_steps(shop, 255)
}

fn turned(shop: Shop) -> Shop {
  parts = shop.parts.map(part => Part { ..part, size: part.size.turned() })
  Shop { ..shop, parts, largest: shop.largest.turned() }
}

// With the shortest part, a band is as large as it can be, and the last one has a single position.
// With the longest, a pair's two positions and its cut are all near their limits.
test "so they do with as many positions on a side as a grid can have" {
  set_time_limit(120s)
  lengths: List<units.Side> = each([253, 1_021, 7_919], [4_099, 21_843, 32_765, 32_766, 65_533])
  parts = List.filled_by(lengths.size, index => {
    size = Dimensions { length: lengths[index], width: 10 + index % 2 }
    Part {
      name: "p{index}",
      size,
      value: units.Value((size.length + 2) * (100 + index)),
      grain: :length,
    }
  })

  var shop = Shop { parts, kerf: 2, largest: Dimensions { length: 65_533, width: 24 } }
  if each(false, true) { shop = turned(shop) }
  grid = Grid.of(Layout(shop)) else panic("it's just inside the limit")
  expect max(grid.lengths.indexes.size, grid.widths.indexes.size) == 65_536
  expect_same_first_steps(shop, 255)
}

test "so they do when the offcut is worth nearly the limit" {
  shop = model.scaled_to_grid_limit(model.competitive_shop(each(1, 2, 3), 7, Dimensions {
    length: 170,
    width: 130,
  }))

  expect Grid.of(Layout(shop)) is not none
  expect model.best_values(shop)[170][130] > units.max_value / 10 * 9
  expect_same_first_steps(shop, each(5, 255))
}

// The gauge's rate comes from the best part, so the others' wastes are far over a byte.
test "so they do when parts are worth from a cent to millions" (seed: u64, max_band: SmallBand) {
  var rng = random.new(seed)
  var shop = model.competitive_shop(seed, 4, Dimensions { length: 50, width: 44 })
  for edit part in shop.parts {
    part.value = units.Value(1 + rng.below(10.pow(rng.below(8))))
  }

  expect Grid.of(Layout(shop)) is not none
  expect_same_first_steps(shop, max_band)
}

test "it reports its progress, and gives up when it's told to" {
  layout = Layout(model.competitive_shop(1, 7, Dimensions { length: 60, width: 50 }))
  grid = Grid.of(layout) else panic("it's a small table")
  var last = Progress {}
  solved = solve(layout, grid, progress => {
    last = progress
    true
  })

  expect last.cells == (layout.column_count() - 1) * (layout.row_count() - 1)
  expect solved.map(all => all.sum(tile => Int(tile.run_count))) == last.runs
  expect solve(layout, grid, progress => progress.runs < 10) is none
}

test "corners are given up if they're crowded, or costly while there's far to go" {
  layout = Layout(model.competitive_shop(1, 7, Dimensions { length: 900, width: 900 }))
  total = cell_count(layout)
  expect Progress { cells: total / 4, runs: total / 100, effort: total }.is_paying(layout)
  expect not Progress { cells: total / 4, runs: total / 8, effort: total }.is_paying(layout)
  expect not Progress { cells: total / 4, runs: total / 100, effort: 3 * total }.is_paying(layout)
  expect Progress { cells: total - 9, runs: total / 100, effort: 30 * total }.is_paying(layout)
}
