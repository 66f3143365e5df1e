import system { FakeDisk }
import unicode
import ./layout { Layout, Shop }
import ./model { SmallShop }
import ./parts { Part }
import ./plain_report
import ./table_builder
import ./table_file
import ./tiles
import ./units { Dimensions }

const slat = Part {
  name: "slat",
  size: Dimensions { length: 405, width: 100 },
  value: 75,
  grain: :any,
}

const stock: List<Part> = [Part { ..slat, name: "unused" }, slat]

fn plan_for(length: units.Side, width: units.Side) -> Plan {
  Plan(stock, 30, Dimensions { length, width })
}

// Every plan that's printed here is compared with the plain version too.
fn text(plan: Plan, is_for_order: Bool = false, copies: Copies? = none) -> Text {
  var printer = Printer(plan.parts, is_for_order)
  printer.add(plan, copies)
  printed = printer.take_text().into_text() else panic("a plan is printed as UTF-8")
  expect printed == plain_report.text(plan, is_for_order, copies)
  printed
}

test "the cuts in order, and then the parts" {
  var plan = plan_for(850, 200)
  _ = plan.saw(0, :rip, 100)
  _ = plan.saw(1, :crosscut, 405)
  _ = plan.saw(4, :crosscut, 405)
  plan.keep(3, 1)
  plan.keep(5, 1)
  expect text(plan) == """
    Offcut 85 x 20: 2 parts in 3 cuts, value 1.50

    Step  Cut                       Gives              Leaves
       1  rip piece A at 10         piece B (85 x 10)  scrap (85 x 7)
       2  crosscut piece B at 40.5  slat (40.5 x 10)   piece C (41.5 x 10)
       3  crosscut piece C at 40.5  slat (40.5 x 10)   dust

    Make  Part  Value
       2  slat   1.50

    """
}

test "an offcut that's too small, and one that's already a part" {
  var plan = plan_for(405, 100)
  expect text(plan) == "Offcut 40.5 x 10: no part fits, value 0.00\n"
  expect text(plan, is_for_order: true) == "Offcut 40.5 x 10: no wanted part fits, value 0.00\n"

  plan.keep(0, 1)
  expect text(plan)
    == "Offcut 40.5 x 10: 1 part in 0 cuts, value 0.75\n\nMake  Part  Value\n   1  slat   0.75\n"
}

test "labels never run out" {
  expect [0, 25, 26, 27, 701, 702].map(number => label(number))
    == ["A", "Z", "AA", "AB", "ZZ", "AAA"]
}

// A row of `count` copies of the part.
fn row_of(parts: [Part], count: Size) -> Plan {
  Dimensions { length, width } = parts[0].size
  var plan = Plan(parts, 0, Dimensions { length: length * count, width }), rest = 0
  for _ in 1..count {
    cut = plan.saw(rest, :crosscut, length)
    plan.keep(cut.near, 0)
    rest = cut.far else panic("there's room for another")
  }

  plan.keep(rest, 0)
  plan
}

test "columns line up whatever a part is called" (name: Text) {
  _ = text(row_of([Part { ..slat, name }], 3))
}

test "so do those with long, wide, joined and invisible characters" {
  name = each(
    "x".repeat(each(13, 14, 15, 22, 23, 300)),
    "hyllplan för köket",
    "棚板の前面",
    "e\u{301}\u{200e}",
    "a\u{600}",
    "\u{feff}",
    "👩\u{200d}🔧",
  )

  _ = text(row_of([Part { ..slat, name }], each(1, 2, 30)))
}

test "counts, lengths and values of every number of digits" {
  (count, length, value) = each(
    (1, 1_000_000, units.max_value),
    (2, 499_999, units.max_value),
    (9, 11_111, 11),
    (10, 9_999, 1),
    (101, 1, 999),
    (1_000, 1_000, 100),
    (10_002, 7, 12_345),
  )

  part = Part { ..slat, size: Dimensions { length, width: length }, value: units.Value(value) }
  _ = text(row_of([part], count), copies: each(none, 1, 999, 1000))
}

test "the line for several offcuts is under the heading, unless the plan makes nothing" {
  var plan = plan_for(405, 100)
  expect text(plan, copies: 12) == "Offcut 40.5 x 10: no part fits, value 0.00\n"

  plan.keep(0, 1)
  (copies, line) = each(
    (1, "Saw 1 like this: 1 part, value 0.75"),
    (12, "Saw 12 like this: 12 parts, value 9.00"),
    (1000, "Saw 1,000 like this: 1,000 parts, value 750.00"),
  )

  expect text(plan, copies: copies) == text(plan).replace("\n\n", "\n{line}\n\n")
}

test "one plan leaves nothing behind for the next" {
  var printer = Printer(stock), expected = ""
  for count in [40, 1, 3] {
    plan = row_of(stock, count)
    printer.add(plan)
    printer.add_blank_line()
    expected.add("{plain_report.text(plan)}\n")
  }

  expect printer.take_text() == expected.bytes
}

// Follows a printed plan as a worker would, knowing only the shop's list and the offcut.
type Worker { shop: Shop, bench: Map<Text, Dimensions>, made: Map<Text, Int> = Map() }

fn Worker.put_down(edit self, name: Str, size: Dimensions) {
  if @shop.parts.first_where(part => part.name == name) is some(part) {
    turned = Dimensions { length: size.width, width: size.length }
    expect size == part.size or (turned == part.size and part.grain is :any)
    @made.increment(name)
  } else if name != "scrap" {
    expect not @bench.has(name)
    @bench[name] = size
  }
}

fn Worker.follow(edit self, step: Str) {
  [_, verb, name, "at", mark, near_name, ..] = step.words().list() else panic("not a step")
  piece = @bench.swap_remove(name) else panic("no such piece is on the bench")
  at = units.read_side(mark) else panic("not a measurement")
  is_rip = verb == "rip"
  side = if is_rip { piece.width } else { piece.length }
  expect at < side and (is_rip or verb == "crosscut")

  near = if is_rip { Dimensions { ..piece, width: at } } else { Dimensions { ..piece, length: at } }
  @put_down(near_name, near)
  (_, some(after_near)) = step.cut_text("{near_name} ({near})") else panic("a size is wrong")
  leaves = after_near.trim()

  rest = side - at - @shop.kerf
  if rest <= 0 {
    expect leaves == "dust"
    return
  }

  far = if is_rip {
    Dimensions { ..piece, width: rest }
  } else {
    Dimensions { ..piece, length: rest }
  }

  @put_down(leaves.strip_suffix(" ({far})") else panic("a size is wrong"), far)
}

fn printed_plan(shop: Shop) -> Text {
  table_builder.build("t", Layout(shop))
  table = table_file.open("t")
  var memo = tiles.Memo(1)
  text(table.best_plan(shop.largest, edit memo))
}

fn expect_worker_gets_best_value(shop: Shop) {
  printed = printed_plan(shop)
  best = model.best_values(shop)[shop.largest.length][shop.largest.width]
  expect printed.lines()[0].ends_with("value {units.money_text(best)}")
  if best == 0 { return }

  sections = printed.split_text("\n\n").list()
  listed = sections[sections.size - 1].lines()[1..].map(line => line.words().list())
  var worker = Worker { shop, bench: Map() }
  if sections.size == 2 {
    worker.put_down(listed[0][1], shop.largest)
  } else {
    worker.put_down("A", shop.largest)
    for step in sections[1].lines()[1..] { worker.follow(step.replace("piece ", "")) }
  }

  expect worker.bench.is_empty() and worker.made.size == listed.size
  for words in listed { expect worker.made.get(words[1]) == words[0].to_int() }
  expect shop.parts.sum(part => (worker.made.get(part.name) else 0) * part.value) == best
}

with Fs, Disk, FileInfo, FileControl = FakeDisk.new()

test "a worker who follows the printed steps gets the printed parts" (small: SmallShop) {
  expect_worker_gets_best_value(small.shop())
}

test "so does one whose plan mixes many parts" {
  largest = Dimensions { length: 110, width: 75 }
  expect_worker_gets_best_value(model.competitive_shop(each(1, 2, 3, 4, 5), 6, largest))
}

// What each step says that it gives and leaves, without the sizes.
fn things_named(printed: Str) -> List<Text> {
  steps = printed.lines().filter(line => line.contains(" at "))
  steps.flat_map(step => {
    cells = step.split_text("  ").filter(cell => not cell.is_blank())
    cells[2..].map(cell => "{cell.trim().cut_text(" (").0}")
  })
}

// Each of these is the same name to a worker.
fn spellings_of(name: Str) -> List<Text> {
  ["{name}", name.upper_ascii(), "{name.replace(" ", "\u{a0}")}\u{200b}"]
}

// The names come from the plan itself, so this also covers any word that a later printer uses.
test "whatever a list may call its parts, a step means one thing by each name" (
  small: SmallShop,
  picks: List<(u8, u8)>,
) {
  var shop = small.shop()
  before = things_named(printed_plan(shop))
  if before.is_empty() { return }

  for index, (pick, way) in picks.first_items(shop.parts.size) {
    name = spellings_of(before[pick % before.size])[way % 3]
    _ = parts.read_list("name,length,width,value,grain\n{name},1,1,1,any\n") catch _ { continue }
    if shop.parts.any(part => as_heard(part.name) == as_heard(name)) { continue }
    shop.parts[index].name = name
  }

  // Renaming changes no cut, so the same things are named in the same order.
  after = things_named(printed_plan(shop)).map(name => as_heard(name))
  expect after.size == before.size
  for i, name in after {
    for j in 0..i { expect (after[j] == name) == (before[j] == before[i]) }
  }
}

fn as_heard(name: Str) -> Text {
  unicode.lower(name.replace("\u{a0}", " ").replace("\u{200b}", ""))
}
