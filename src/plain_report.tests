// The plain way to print a plan, which report.tests compares with the fast one.
import unicode
import ./parts { as_spoken }
import ./plan { Plan }
import ./units { length_text, money_text }

pub fn text(plan: Plan, is_for_order: Bool = false, copies: Int? = none) -> Text {
  quantities = quantities_made(plan)
  part_count = quantities.sum()
  if part_count == 0 {
    kind = if is_for_order { "wanted part" } else { "part" }
    return "Offcut {plan.offcut}: no {kind} fits, value {money_text(0)}\n"
  }

  counts = "{part_count.with_noun("part", "parts")} in {plan.cuts.size.with_noun("cut", "cuts")}"
  var sections: List<Text> = ["Offcut {plan.offcut}: {counts}, value {money_text(plan.value())}\n"]
  if copies is some(number) {
    all_parts = (number * part_count).with_noun("part", "parts")
    all_value = money_text(number * plan.value())
    sections[0].add("Saw {number.with_commas()} like this: {all_parts}, value {all_value}\n")
  }

  if not plan.cuts.is_empty() { sections.push(cuts_table(plan)) }
  sections.push(parts_table(plan, quantities))
  sections.join("\n")
}

// How many of each part the plan makes.
pub fn quantities_made(plan: Plan) -> List<Int> {
  var quantities = List.filled(plan.parts.size, 0)
  for piece in plan.pieces {
    if piece.fate is :part(index) { quantities[index] += 1 }
  }

  quantities
}

// Names the pieces A to Z, then AA and so on, like a spreadsheet's columns.
fn label(number: Size) -> Text {
  letter = Char(u8('A' + number % 26))
  if number < 26 { "{letter}" } else { "{label(number / 26 - 1)}{letter}" }
}

// Only a piece that will be sawn again gets a label. It says "piece", since shops letter parts too.
fn piece_names(plan: Plan) -> List<Text> {
  var names = List<Text>(), labelled = 0
  listed = plan.parts.map(part => as_spoken(part.name))
  for piece in plan.pieces {
    while listed.has(as_spoken("piece {label(labelled)}")) { labelled += 1 }
    names.push(match piece.fate {
      :spare => "scrap"
      :part(index) => plan.parts[index].name
      :sawn => "piece {label(labelled)}"
    })

    if piece.fate is :sawn { labelled += 1 }
  }

  names
}

fn cuts_table(plan: Plan) -> Text {
  names = piece_names(plan)
  var rows: List<List<Text>> = [["Step", "Cut", "Gives", "Leaves"]]
  for number, cut in plan.cuts {
    action = "{cut.direction.name} {names[cut.piece]} at {length_text(cut.at)}"
    near = "{names[cut.near]} ({plan.pieces[cut.near].size})"
    far = if cut.far is some(index) { "{names[index]} ({plan.pieces[index].size})" } else { "dust" }
    rows.push(["{number + 1}", action, near, far])
  }

  unicode.format_table(rows, [:right])
}

fn parts_table(plan: Plan, quantities: [Int]) -> Text {
  var rows: List<List<Text>> = [["Make", "Part", "Value"]]
  for index, part in plan.parts {
    quantity = quantities[index]
    if quantity > 0 {
      rows.push(["{quantity}", part.name, money_text(quantity * part.value)])
    }
  }

  unicode.format_table(rows, [:right, :left, :right])
}
