import ./units { Dimensions }

fn parts_named(names: [Str]) -> List<Part> {
  size = Dimensions { length: 10, width: 10 }
  names.map(name => Part { name, size, value: 150, grain: :any })
}

const stock: List<Part> = parts_named(["top rail", "k\u{f6}k", "cleat, small", "block"])

test "an order from a spreadsheet, in which a part that isn't named isn't wanted" {
  text = "\u{feff}Count, Name,Job\r\n1000000,block,\r\n\r\n 007 ,\"cleat, small\",hall\r\n"
  expect read_order(stock, text).wanted == [0, 0, 7, 1_000_000]
}

test "names are matched as a worker would read them" {
  expect read_order(stock, "name,count\n top\u{a0} rail\u{200b},2\nko\u{308}k,3\n").wanted
    == [2, 3, 0, 0]
}

test "an old table's look-alike names can each be ordered" {
  old_stock = parts_named(["rail\u{a0}", "rail", "rail\u{200b}"])
  expect read_order(old_stock, "name,count\nrail,1\nrail\u{200b},2\nrail\u{a0},3\n").wanted
    == [3, 1, 2]
}

fn expect_refused(row: Str, problem: Problem) {
  expect read_order(stock, "name,count\nblock,0\n{row}\n") fails BadOrder.bad_row(3, problem)
}

test "a bad row is refused, with its line" {
  expect_refused(each("Block,1", "toprail,1", ",1", ","), :unknown_name)
  expect_refused(each("block,1", "block\u{a0},0"), :repeated_name)
  count = each("", "-1", "1.5", "1e3", "two", "\"1,000\"", "1000001", "99999999999999999999")
  expect_refused("top rail,{count}", :bad_count)
}

test "an order needs a row, and both columns" {
  expect read_order(stock, each("", "name,count\n", "name,count\n\n")) fails BadOrder.no_rows
  expect read_order(stock, each("name\nblock\n", "count\n1\n")) fails csv.RecordError { .. }
}

test "what's left has the order's rows, and reads back the same" {
  list = stock + parts_named(["=1\" dowel"])
  order = read_order(list, "job,count,name\n,0,block\n,2,\"=1\"\" dowel\"\n,3,ko\u{308}k\n")
  expect order.left_text() == "name,count\nblock,0\n\"=1\"\" dowel\",2\nk\u{f6}k,3\n"
  expect read_order(list, order.left_text()) == Order { ..order, has_other_columns: false }
  expect order.has_other_columns
}

// Makes two of the first part and one of the last.
fn three_parts() -> Plan {
  var plan = Plan(stock, 0, Dimensions { length: 30, width: 10 })
  _ = plan.saw(0, :crosscut, 10)
  _ = plan.saw(2, :crosscut, 10)
  for (piece, part) in [(1, 0), (3, 3), (4, 0)] { plan.keep(piece, part) }
  plan
}

test "a plan is sawn until the offcuts or one of its parts run out" (most: Copies) {
  (rails, blocks) = (each(2, 3, 23, 24, 1999, 1_000_000), each(1, 12, 1000))
  var order = read_order(stock, "name,count\ntop rail,{rails}\nblock,{blocks}\n")
  copies = order.copies_allowed(three_parts(), most)
  expect copies == min(most, min(rails / 2, blocks))

  order.deduct(three_parts(), copies)
  expect order.left == [rails - 2 * copies, 0, 0, blocks - copies]
  expect order.offcut_count == copies and order.value == 450 * copies
}

test "a plan that makes nothing does for all the offcuts, and counts none" {
  before = read_order(stock, "name,count\nblock,0\n")
  plan = Plan(stock, 0, Dimensions { length: 30, width: 10 })
  expect before.copies_allowed(plan, 12) == 12

  var after = copy before
  after.deduct(plan, 12)
  expect after == before
}
