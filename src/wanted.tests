import io
import system { FakeDisk }
import ./layout { Shop }
import ./model { SmallShop, TinyOrder }
import ./parts { Part }
import ./plain_report
import ./table_builder

with Fs, Disk, FileInfo, FileControl = FakeDisk.new()

fn table_for(shop: Shop) -> TableFile {
  table_builder.build("t", Layout(shop))
  var table = table_file.open("t")
  table.load()
  table
}

// The usual plan's value if it keeps within the counts, or else 0.
fn usual_value(table: TableFile, counts: [Count], offcut: Dimensions, edit memo: Memo) -> Int {
  plan = table.best_plan(offcut, edit memo)
  for index, quantity in plain_report.quantities_made(plan) {
    if quantity > counts[index] { return 0 }
  }

  plan.value()
}

test kind_of {
  [199, 9]  => :small
  [200, 8]  => :small_with_hundreds
  [1999, 0] => :small_with_hundreds
  [200, 9]  => :large
}

test "a small order gets the best plan, whether or not that's the usual one" (tiny: TinyOrder) {
  (table, counts, best) = (table_for(tiny.shop()), tiny.counts(), tiny.best_values())
  var memo = Memo(8)
  for offcut in model.every_offcut(table.layout.shop) {
    expect model.value_within(plan_within(table, counts, offcut, edit memo), counts)
      == best[offcut.length][offcut.width]
  }
}

test "so does one for hundreds of a part, whether or not they all fit" {
  set_time_limit(120s)
  pin = Part { name: "pin", size: Dimensions { length: 3, width: 2 }, value: 7, grain: :any }
  top = Part { name: "top", size: Dimensions { length: 23, width: 17 }, value: 400, grain: :any }
  table =
    table_for(Shop { parts: [pin, top], kerf: 0, largest: Dimensions { length: 60, width: 35 } })
  counts: List<Count> = [200, 1]
  offcut = Dimensions { length: each(41, 45, 46, 60), width: 35 }
  var memo = Memo(8)
  expect model.value_within(plan_within(table, counts, offcut, edit memo), counts)
    == bundles.best_plan(table.layout, counts, offcut).value()
}

// Looks up every offcut, and compares every `stride`th with all that are no larger.
fn expect_no_usual_plan_is_missed(shop: Shop, counts: [Count], stride: Size) {
  (table, demand) = (table_for(shop), Demand(shop, counts))
  var memo = Memo(8), best = List.filled(shop.largest.width + 1, 0)
  for number, offcut in model.every_offcut(shop) {
    usual = usual_value(table, counts, offcut, edit memo)
    best[offcut.width] = max(usual, max(best[offcut.width], best[offcut.width - 1]))
    if number % stride != 0 { continue }

    var patterns = Patterns(shop.kerf)
    found = census.best_plan(table, demand, offcut, 0, edit memo)
    whole = if found is some(plan) { patterns.add_plan(plan) } else { none }
    expect model.value_within(patterns.plan(whole, table.layout, offcut), counts)
      == best[offcut.width]

    // A value to beat lets it pass over most sizes, but not that one.
    expect census.best_plan(table, demand, offcut, best[offcut.width], edit memo) is none
    if found is not none {
      expect census.best_plan(table, demand, offcut, best[offcut.width] - 1, edit memo)?.value()
        == best[offcut.width]
    }
  }
}

test "no smaller offcut's usual plan is missed" (small: SmallShop, seed: u8, do_all_tie: Bool) {
  var shop = small.shop()
  if do_all_tie {
    for edit part in shop.parts {
      part.value = units.Value((part.size.length + shop.kerf) * (part.size.width + shop.kerf))
    }
  }

  counts = List.filled_by(shop.parts.size, index => Count((Int(seed) * (index + 1) + index) % 7))
  expect_no_usual_plan_is_missed(shop, counts, 13)
}

test "nor in a table of corners" {
  set_time_limit(120s)
  shop = model.competitive_shop(1, 40, Dimensions { length: 330, width: 290 })
  expect_no_usual_plan_is_missed(shop, List.filled(12, Count(each(2, 9))), 4001)
  expect io.read("t").starts_with("OFFCUTS2")
}

test "nor one with a very long chain of cuts" {
  set_time_limit(120s)
  pin = Part { name: "pin", size: Dimensions { length: 1, width: 1 }, value: 1, grain: :any }
  offcut = Dimensions { length: 50_000, width: 1 }
  table = table_for(Shop { parts: [pin], kerf: 0, largest: offcut })
  var memo = Memo(8)
  counts = [Count(49_000)]
  found = census.best_plan(table, Demand(table.layout.shop, counts), offcut, 48_990, edit memo)
  expect found?.value() == 49_000
}

test "a large order gets the usual plan's value where it can, and no less from a larger offcut" {
  set_time_limit(120s)
  table = table_for(model.competitive_shop(each(1, 2), 6, Dimensions { length: 120, width: 90 }))
  var memo = Memo(8), counts = List.filled(12, Count(0)), last = 0

  // Just enough for the usual plan of an offcut halfway along, and then too many to be a small
  // order.
  halfway = table.best_plan(Dimensions { length: 110, width: 85 }, edit memo)
  for index, quantity in plain_report.quantities_made(halfway) { counts[index] = quantity }
  counts[counts.find(0) else panic("no plan has all twelve")] = 2000
  for step in 0..=20 {
    offcut = Dimensions { length: 100 + step, width: 80 + step / 2 }
    value = model.value_within(plan_within(table, counts, offcut, edit memo), counts)
    expect value >= last and value >= usual_value(table, counts, offcut, edit memo)
    last = value
  }
}

// The program wrote this before it had tiles, from the example's list.
const old_table: [u8] = embed "../test/old.table"

test "an old table serves an order as a new one does" {
  io.save("old", old_table)
  old_file = table_file.open("old")
  new_file = table_for(old_file.layout.shop)
  counts: List<Count> = each([1, 0, 0, 0, 1, 3, 2, 1], [1, 4, 1, 2, 2, 10, 6, 1])
  var old_memo = Memo(8), new_memo = Memo(8)
  offcut = old_file.layout.shop.largest
  plan = plan_within(old_file, counts, offcut, edit old_memo)
  expect model.value_within(plan, counts) > 0
  expect plan == plan_within(new_file, counts, offcut, edit new_memo)
}

test "where the search alone falls short of a smaller offcut's usual plan, that's made up" {
  set_time_limit(120s)
  table = table_for(model.competitive_shop(1, 6, Dimensions { length: 120, width: 90 }))
  var memo = Memo(8), shortfalls = 0
  for length in 100..120 by 3 {
    usual = table.best_plan(Dimensions { length, width: 87 }, edit memo)
    var counts = plain_report.quantities_made(usual).map(quantity => Count(quantity))
    counts[counts.find(0) else panic("no plan has all twelve")] = 2000
    offcut = Dimensions { length: length + 1, width: 87 }
    found = search.good_plan(table.layout, Demand(table.layout.shop, counts), offcut)
    shortfalls += Int(
      found.value() < usual.value() and usual_value(table, counts, offcut, edit memo) == 0
    )
    expect model.value_within(plan_within(table, counts, offcut, edit memo), counts)
      >= usual.value()
  }

  expect shortfalls > 0
}
