import ./layout { Shop }
import ./model { SmallShop }
import ./packed
import ./parts { Part }
import ./solver

fn best_plan(layout: Layout, offcut: Dimensions, code_at: fn(Size, Size) -> u32) -> Plan {
  var planner = Planner(layout, offcut)
  while planner.next_cell(layout) is some(cell) {
    planner.follow(layout, cell, code_at(cell.column, cell.row))
  }

  planner.plan
}

type Solved { layout: Layout, rows: List<List<u8>> }

fn solved(shop: Shop) -> Solved {
  layout = Layout(shop)
  var rows = List<List<u8>>()
  solver.solve(layout, add_row: row => rows.push(copy row))
  Solved { layout, rows }
}

fn Solved.plan(self, length: Side, width: Side) -> Plan {
  best_plan(@layout, Dimensions { length, width }, (column, row) => {
    packed.get(@rows[row], @layout.code_width(), column)
  })
}

fn one_part(length: Side, width: Side, grain: parts.Grain) -> Solved {
  part = Part { name: "a", size: Dimensions { length, width }, value: 1, grain }
  solved(Shop { parts: [part], kerf: 3, largest: Dimensions { length: 500, width: 500 } })
}

fn steps(plan: Plan) -> List<Text> { plan.cuts.map(cut => "{cut.direction.name} {cut.at}") }

fn expect_best_plans(shop: Shop) {
  table = solved(shop)
  best = model.best_values(shop)
  for length in 1..=shop.largest.length {
    for width in 1..=shop.largest.width {
      expect table.plan(length, width).value() == best[length][width]
    }
  }
}

test "every offcut gets a plan that's worth as much as the model's" (small: SmallShop) {
  expect_best_plans(small.shop())
}

test "every offcut gets a best plan when many parts compete" {
  expect_best_plans(model.competitive_shop(each(1, 2, 3), 6, Dimensions { length: 90, width: 70 }))
}

test "a larger offcut never gets a less valuable plan" (small: SmallShop) {
  table = solved(small.shop())
  var shorter = List.filled(small.width + 1, 0)
  for length in 1..=small.length {
    var values = [0] + List.filled_by(small.width, i => table.plan(length, i + 1).value())
    expect values.is_sorted()
    for width, value in values { expect value >= shorter[width] }
    shorter = values
  }
}

test "two parts need room for the blade between them, but not beside them" {
  table = one_part(100, 50, :length)
  expect [99, 100, 101, 202, 203].map(length => table.plan(length, 50).value()) == [0, 1, 1, 1, 2]
  expect steps(table.plan(100, 50)) == [] and steps(table.plan(101, 50)) == ["crosscut 100"]
}

test "a part that would only fit across the grain is made only if its grain is free" {
  expect one_part(100, 50, :length).plan(50, 100).value() == 0
  expect one_part(100, 50, :any).plan(50, 100).value() == 1
}

test "a strip is ripped to width once, and not once for each part" {
  expect steps(one_part(100, 50, :length).plan(320, 70))
    == ["rip 50", "crosscut 306", "crosscut 100", "crosscut 100"]
}

test "a table of nonsense gives a plan or a misfit, and never a panic" (
  small: SmallShop,
  first_code: u8,
  other_codes: List<u8>,
) {
  layout = Layout(small.shop())
  codes = [first_code] + other_codes
  _ = best_plan(layout, layout.shop.largest, (column, row) => {
    u32(codes[(column + 7 * row) % codes.size]) % (u32(1) << layout.code_width())
  }) catch Misfit {} {
    return
  }
}
