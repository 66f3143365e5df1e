// How many of each part the shop wants, the CSV file that says so, and how far the work has got.
import csv
import unicode
import ./parts { Part, as_read }
import ./plan { Plan, count_made }
import ./units { Copies }

pub type Count = Int where 0 <= it <= 1_000_000

pub type Order {
  pub readonly parts: [Part],
  pub readonly wanted: List<Count>,      // for each part
  pub readonly left: List<Count>,        // the same, less what's been made
  named: List<Size>,                     // the part on each row of the file
  pub readonly has_other_columns: Bool,  // whether the file has more than a name and a count
  pub readonly offcut_count: Int = 0,    // those that gave a part
  pub readonly value: Int = 0,           // of all that's been made, in cents
}
  claim @wanted.size == @parts.size and @left.size == @parts.size

  // What's been made is the difference, which is never more than was asked for.
  claim every index, count in @left { 0 <= count <= @wanted[index] }

pub type BadOrder = no_rows | bad_row(line: Size, problem: Problem)

pub table Problem | message: Str {
  unknown_name    | "the table has no part with this name"
  repeated_name   | "an earlier row has the same name"
  bad_count       | "the count must be a whole number from 0 to 1000000"
}

pub BadOrder is Shown {
  fn text(self) -> Text {
    match self {
      :no_rows => "it lists no parts"
      :bad_row(line, problem) => "line {line}: {problem.message}"
    }
  }
}

data Row { name: Text, count: Text }

Row is csv.Csv

// Each part's index, by its name as it's spelled and as it's read. Both are needed for a table that
// was built when two names could still look the same.
fn index_by_name(parts: [Part]) -> Map<Text, Size> {
  var indexes = Map<Text, Size>()
  for index, part in reverse parts { indexes[as_read(part.name)] = index }
  for index, part in reverse parts { indexes[part.name] = index }
  indexes
}

fn read_count(text: Str) -> Count? { Count.of(try text.parse_digits(10)) }

pub fn read_order(parts: [Part], text: Str) -> Order {
  claim if succeeds {
    result.parts == parts
      and result.left == result.wanted
      and result.offcut_count == 0
      and result.value == 0
  }

  indexes = index_by_name(parts)
  var wanted = List.filled(parts.size, Count(0)), named = Set<Size>()
  var reader = csv.named_reader(text, ',')
  reader.rename_columns(name => name.trim().lower_ascii())
  while reader.next() {
    row = reader.decode<Row>(csv.RecordOptions { trim_cells: true })
    index = indexes.get(row.name)
      else indexes.get(as_read(row.name))
      else fail BadOrder.bad_row(reader.line, :unknown_name)
    if not named.add(index) { fail BadOrder.bad_row(reader.line, :repeated_name) }
    wanted[index] = read_count(row.count) else fail BadOrder.bad_row(reader.line, :bad_count)
  }

  if named.is_empty() { fail BadOrder.no_rows }
  Order {
    parts,
    wanted,
    left: wanted,
    named: named.keys(),
    has_other_columns: reader.names.size > 2,
  }
}

// Whether that many copies of the plan make no more of any part than its count.
pub fn is_within(plan: Plan, counts: [Count], copies: Copies = 1) -> Bool {
  claim result == every part, count in counts { copies * count_made(plan.pieces, part) <= count }

  var made = List.filled(counts.size, 0)
  for done, piece in plan.pieces {
    invariant made.size == counts.size and every part, count in counts {
      made[part] == copies * count_made(plan.pieces[..done], part) and made[part] <= count
    }

    if piece.fate is :part(index) {
      made[index] += copies
      if made[index] > counts[index] { return false }
    }
  }

  true
}

// How many of `most` offcuts can be sawn by a plan that keeps within the counts once.
pub fn Order.copies_allowed(self, plan: Plan, most: Copies) -> Copies {
  claim result <= most and (result == 1 or is_within(plan, @left, result))

  // It only stops short if one more would make too many of some part.
  claim result == most
    or any part, count in @left { (result + 1) * count_made(plan.pieces, part) > count }

  var low = 1, high = Int(most)
  while low < high {
    // `low` copies fit, and no more than `high` are allowed.
    invariant 1 <= low <= high <= most and (low == 1 or is_within(plan, @left, low))
    invariant high == most or not is_within(plan, @left, high + 1)

    middle = (low + high + 1) / 2
    if is_within(plan, @left, middle) { low = middle } else { high = middle - 1 }
  }

  low
}

// Whether this is the earlier order with just those copies' parts, value and offcuts counted.
pub spec fn Order.follows(self, earlier: Order, plan: Plan, copies: Int) -> Bool {
  @parts == earlier.parts
    and @wanted == earlier.wanted
    and @named == earlier.named
    and (every part, count in @left {
      count == earlier.left[part] - copies * count_made(plan.pieces, part)
    })
    and @value == earlier.value + copies * plan.total()
    and @offcut_count
      == earlier.offcut_count
        + if any piece in plan.pieces { piece.fate is :part(_) } { copies } else { 0 }
}

// Takes each copy's parts off the counts. Nothing is printed without this, so its `require` checks
// whatever chose the plan.
pub fn Order.deduct(edit self, plan: Plan, copies: Copies) {
  require is_within(plan, @left, copies)
  claim @follows(old self, plan, copies)

  for done, piece in plan.pieces {
    invariant @left.size == (old @left).size and every part, count in @left {
      count == (old @left)[part] - copies * count_made(plan.pieces[..done], part)
    }

    if piece.fate is :part(index) { @left[index] -= copies }
  }

  @offcut_count += copies * Int(plan.pieces.any(piece => piece.fate is :part(_)))
  @value += copies * plan.value()
}

pub fn Order.total_text(self) -> Text {
  var rows: List<List<Text>> = [["Wanted", "Made", "Left", "Part"]], part_count = 0
  for index, wanted in @wanted {
    made = wanted - @left[index]
    part_count += made
    if wanted > 0 {
      rows.push(["{wanted}", "{made}", "{@left[index]}", @parts[index].name])
    }
  }

  counts = "{part_count.with_noun("part")} from {@offcut_count.with_noun("offcut")}"
  table = unicode.format_table(rows, [:right, :right, :right])
  "Total: {counts}, value {units.money_text(@value)}\n\n{table}"
}

// What's still wanted, as an order with the same rows.
pub fn Order.left_text(self) -> Text {
  var writer = csv.Writer.for_programs(',', line_ending: :lf)
  writer.write_row(["name", "count"])
  for index in @named { writer.write_row([@parts[index].name, "{@left[index]}"]) }
  writer.take_text()
}
