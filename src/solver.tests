import ./layout { Shop }
import ./model { SmallShop }
import ./parts { Part }
import ./units { Dimensions }

type BandRows = Int where 1 <= it <= 40

// Checks that each cell's first step, followed by the best plans for what it leaves, is worth as
// much as the model's best plan.
fn expect_best_first_steps(shop: Shop, max_band_rows: Size) {
  layout = Layout(shop)
  best = model.best_values(shop)
  var rows = List<List<u8>>()
  solve(layout, max_band_rows, row => rows.push(copy row))
  expect rows.size == layout.row_count()

  for row, width in layout.widths.sizes {
    for column, length in layout.lengths.sizes {
      code = packed.get(rows[row], layout.code_width(), column)
      value = match (layout.entry(code) else panic("a code has no meaning")) {
        :scrap => 0
        :part(index) => {
          expect shop.parts[index].orientations().has(Dimensions { length, width })
          Int(shop.parts[index].value)
        }
        :cut(:crosscut, index) => {
          expect index < column
          near = layout.lengths.sizes[index]
          best[near][width] + best[max(length - near - shop.kerf, 0)][width]
        }
        :cut(:rip, index) => {
          expect index < row
          near = layout.widths.sizes[index]
          best[length][near] + best[length][max(width - near - shop.kerf, 0)]
        }
      }

      expect value == best[length][width]
    }
  }
}

test "every first step is a best one" (small: SmallShop, max_band_rows: BandRows) {
  expect_best_first_steps(small.shop(), max_band_rows)
}

// With sides from 40 up, a band has more rows than one strip can hold.
test "every first step is a best one, in a table of many strips" {
  largest = Dimensions { length: 170, width: 190 }
  expect_best_first_steps(model.competitive_shop(each(1, 2, 3), each(7, 40), largest), 128)
}

test "a table is refused only if a size is really worth too much" {
  size = Dimensions { length: 1, width: 1 }
  parts = [Part { name: "gem", size, value: units.max_value / 4, grain: :any }]
  expect_best_first_steps(Shop { parts, kerf: 0, largest: Dimensions { length: 2, width: 2 } }, 128)

  largest = each(Dimensions { length: 5, width: 1 }, Dimensions { length: 4, width: 4 })
  expect solve(
    Layout(Shop { parts, kerf: 0, largest }),
    add_row: _ => {},
  ) fails strip.TooValuable {}
}
