// A plan, as the worker reads it.
//
// Each table is measured first. Its space is then filled with blanks, and the words are written
// over those from left to right, eight bytes at a time.
part proofs/report

import unicode
import ./layout { Direction }
import ./parts { Part, as_spoken }
import ./plan { Piece, Plan, count_made, price }
import ./units { Copies, Dimensions }
import ./words { Word }

// Text that's kept in a printer's `spellings`, and takes up `width` columns on a terminal.
type Name { start: Size, size: Size, width: Size }

// A piece, as a step describes it: "shelf (564 x 280)". The name runs up to the bracket.
type Cell { name: Name, sides: [Word; 2] }

// Collects the text of plans that all have the same list of parts.
pub type Printer {
  is_for_order: Bool,
  text: List<u8> = [],
  spellings: List<u8> = [],
  listed_names: List<Name> = [],  // for each part, as the table of parts has it

  // As the steps have them: scrap, the parts, and then as many labels as have been needed.
  names: List<Name> = [],
  longest: Size = 0,  // no name has more bytes, or takes more columns

  // A label is passed over if a part is called that.
  taken_labels: Set<Text> = Set(),
  labels_tried: Size = 0,

  // These are about the plan that's being added.
  cells: List<Cell> = [],  // for each piece
  kept: List<Size> = [],   // the parts that it makes, counted from 1
  quantities: List<Size>,  // for each part
  made: List<Size> = [],   // the parts whose quantity isn't 0
}
  claim every index, quantity in @quantities { quantity == 0 or @made.has(index) }

// A name is copied in blocks of this size.
const block = 16

// The most that a line takes apart from its names, with room to write past its end.
const line_room = 128

const dust = Word("dust")
const times = Word(" x ")
const close = Word(")")
const line_end = Word("\n")
const gap = 2

pub fn Printer.new(parts: [Part], is_for_order: Bool = false) -> Printer {
  var printer = Printer { is_for_order, quantities: List.filled(parts.size, 0) }
  printer.names.push(printer.spell("scrap ("))
  for part in parts {
    printer.listed_names.push(printer.spell(part.name))
    printer.names.push(printer.spell("{part.name} ("))
    if as_spoken(part.name).strip_prefix("piece ") is some(rest) {
      printer.taken_labels.add(rest.upper_ascii())
    }
  }

  printer
}

fn Printer.spell(edit self, text: Str) -> Name {
  (shown, width) = as_shown(text)
  name = Name { start: @spellings.size, size: shown.size, width }
  @spellings.extend(shown)
  @spellings.grow_to(name.start + max(name.size, 1).round_up(block), ' ')
  @longest = max(@longest, max(name.size, name.width))
  name
}

// How text appears in a table, which drops some invisible marks, and how wide it is there.
fn as_shown(text: Str) -> (Text, Size) {
  if text.bytes.all(byte => byte is ' '..='~') { return (text, text.size) }
  table = unicode.format_table([[text, "|"], ["", "|"]], [])
  (shown, some(padding)) = table.cut('\n') else panic("a table has a line for each row")
  (shown.trim_suffix("  |"), padding.size - "  |\n".size)
}

// Names the pieces A to Z, then AA and so on, like a spreadsheet's columns.
fn label(number: Size) -> Text {
  letter = Char(u8('A' + number % 26))
  if number < 26 { "{letter}" } else { "{label(number / 26 - 1)}{letter}" }
}

pub fn Printer.size(self) -> Size { @text.size }

// Returns all that's been added, and starts afresh.
pub fn Printer.take_text(edit self) -> List<u8> { @text.take() }

pub fn Printer.add_blank_line(edit self) { @text.push('\n') }

// Given `copies`, it also says to saw that many, unless the plan makes nothing.
pub fn Printer.add(edit self, plan: Plan, copies: Copies? = none) {
  require plan.parts.size == @quantities.size

  // The heading has the value of the parts that the plan makes.
  claim before put_total(_, _, cents) { cents == plan.total() }
  claim put_total called

  // The "Saw" line has the plan's parts and value, times the number on that line.
  claim before add_saw_line(_, number, part_count, cents) {
    copies == number and part_count == number * plan.part_count() and cents == number * plan.total()
  }

  claim add_saw_line.calls.size == if copies is not none and plan.part_count() > 0 { 1 } else { 0 }

  @describe_pieces(plan)
  @add_heading(plan)
  proof tally_has_part_count(plan, @quantities, @made)
  if @made.is_empty() { return }
  if copies is some(number) { @add_copies(plan, number) }
  if not plan.cuts.is_empty() { @add_cuts(plan) }
  @add_parts(plan)
}

// Only a piece that will be sawn again gets a label. It says "piece", since shops letter parts too.
fn Printer.describe_pieces(edit self, plan: Plan) {
  proved require plan.parts.size == @quantities.size
  claim is_tally(plan, @quantities, @made)

  first_label = 1 + plan.parts.size
  while @names.size < first_label + plan.cuts.size {
    letters = label(@labels_tried)
    @labels_tried += 1
    if not @taken_labels.has(letters) { @names.push(@spell("piece {letters} (")) }
  }

  // No piece's fate can be guessed from the last one's, so this loop doesn't branch on it.
  @cells.grow_to(plan.pieces.size, Cell { name: @names[0], sides: [dust, dust] })
  @kept.grow_to(plan.pieces.size, 0)
  edit cells = @cells[..plan.pieces.size]
  edit kept = @kept[..plan.pieces.size]
  names = @names[..]
  var next_label = first_label, kept_count = 0
  for k, piece in plan.pieces {
    spec earlier = kept[..kept_count]
    is_sawn = Int(piece.fate is :sawn)
    part_number = if piece.fate is :part(index) { index + 1 } else { 0 }
    Dimensions { length, width } = piece.size
    cells[k] = Cell {
      name: names[part_number + is_sawn * next_label],
      sides: [words.length(length), words.length(width)],
    }

    next_label += is_sawn
    kept[kept_count] = part_number
    kept_count += Int(part_number != 0)
    proof one_more_piece(earlier, kept[..kept_count], plan.pieces, k, plan.parts.size)
  }

  tally(kept[..kept_count], edit @quantities, edit @made)
}

// Counts each part afresh, and lists those that are made.
inline fn tally(kept: [Size], edit quantities: [Size], edit made: List<Size>) {
  proved require every index, quantity in quantities { quantity == 0 or made.has(index) }
  claim every index, quantity in quantities { quantity == kept.count_of(index + 1) }
  claim lists_each_once(made, quantities)

  for done, index in made {
    invariant every part, quantity in quantities { quantity == 0 or made[done..].has(part) }

    quantities[index] = 0
  }

  made.grow_to(kept.size, 0)
  var made_count = 0
  for done, part_number in kept {
    invariant every index, quantity in quantities { quantity == kept[..done].count_of(index + 1) }

    made[made_count] = part_number - 1
    made_count += Int(quantities[part_number - 1] == 0)
    quantities[part_number - 1] += 1
  }

  made.truncate(made_count)
  made.sort()
}

// Adds blanks to the text, and returns where they start.
fn make_room(edit text: List<u8>, size: Size) -> Size {
  text.grow_by(size, ' ')
  text.size - size
}

fn Printer.add_heading(edit self, plan: Plan) {
  proved require is_tally(plan, @quantities, @made)
  claim before put_total(_, _, cents) { cents == plan.total() }

  proof tally_has_total(plan, @quantities, @made)
  var at = make_room(edit @text, 2 * line_room)
  edit out = @text[..]
  at = put_text(edit out, at, "Offcut ")
  at = @cells[0].put_size(edit out, at)
  if @made.is_empty() {
    at = put_text(
      edit out,
      at,
      if @is_for_order { ": no wanted part fits" } else { ": no part fits" },
    )
  } else {
    at = put_text(edit out, at, ": ")
    at = put_count(edit out, at, @made.sum(index => @quantities[index]), "part")
    at = put_text(edit out, at, " in ")
    at = put_count(edit out, at, plan.cuts.size, "cut")
  }

  at = put_text(edit out, at, ", value ")
  at = put_total(edit out, at, @made.sum(index => @quantities[index] * plan.parts[index].value))
  @text.truncate(line_end.put(edit out, at))
}

fn Printer.add_copies(edit self, plan: Plan, copies: Copies) {
  proved require is_tally(plan, @quantities, @made)
  claim before add_saw_line(_, number, all_parts, all_cents) {
    number == copies
      and all_parts == copies * plan.part_count()
      and all_cents == copies * plan.total()
  }

  proof tally_has_total(plan, @quantities, @made)
  proof tally_has_part_count(plan, @quantities, @made)
  part_count = @made.sum(index => @quantities[index])
  cents = @made.sum(index => @quantities[index] * plan.parts[index].value)
  add_saw_line(edit @text, copies, copies * part_count, copies * cents)
}

fn add_saw_line(edit text: List<u8>, copies: Copies, part_count: Size, cents: Size) {
  var at = make_room(edit text, line_room)
  edit out = text[..]
  at = put_text(edit out, at, "Saw ")
  at = put_text(edit out, at, copies.with_commas())
  at = put_text(edit out, at, " like this: ")
  at = put_count(edit out, at, part_count, "part")
  at = put_text(edit out, at, ", value ")
  at = words.put_money(edit out, at, cents)
  text.truncate(line_end.put(edit out, at))
}

fn Printer.add_cuts(edit self, plan: Plan) {
  cells = @cells[..]
  spellings = @spellings[..]
  var action_width = 0, near_width = 0
  for cut in plan.cuts {
    near = cells[cut.near]
    (verb, mark) = near.how_to_cut(cut.direction)
    action_width = max(action_width, verb.size + cells[cut.piece].name.size + mark.size)
    near_width = max(near_width, near.columns())
  }

  // The columns' places in a line. Beside what was measured, an action has " " and "at ", and
  // doesn't have the label's "(".
  step_end = max(words.number_size(plan.cuts.size), "Step".size)
  action_start = step_end + gap
  near_start = action_start + action_width + 3 + gap
  far_start = near_start + near_width + gap

  var at = make_room(edit @text, far_start + line_room)
  edit heading = @text[at + 1..]
  _ = put_text(edit heading, step_end - "Step".size, "Step")
  _ = put_text(edit heading, action_start, "Cut")
  _ = put_text(edit heading, near_start, "Gives")
  end = at + 1 + put_text(edit heading, far_start, "Leaves\n")
  @text[at] = '\n'
  at = end

  most = far_start + 2 * @longest + line_room
  for index, cut in plan.cuts {
    if @text.size < at + most { @text.grow_to(at + most + 1024, ' ') }
    edit line = @text[at..]
    near = cells[cut.near]
    (verb, mark) = near.how_to_cut(cut.direction)
    words.put_number_ending_at(edit line, step_end, index + 1)
    var x = verb.put(edit line, action_start) + 1
    x = cells[cut.piece].name.put(spellings, edit line, x) - "(".size
    _ = mark.put(edit line, put_text(edit line, x, "at "))

    x = near.put(spellings, edit line, near_start) + near_width - near.columns() + gap
    x = if cut.far is some(far) {
      cells[far].put(spellings, edit line, x)
    } else {
      dust.put(edit line, x)
    }

    line[x] = '\n'
    at += x + 1
  }

  @text.truncate(at)
}

fn Printer.add_parts(edit self, plan: Plan) {
  var count_width = "Make".size, name_width = "Part".size, value_width = "Value".size
  for index in @made {
    count_width = max(count_width, words.number_size(@quantities[index]))
    name_width = max(name_width, @listed_names[index].width)
    value_width = max(value_width, words.money_size(@quantities[index] * plan.parts[index].value))
  }

  name_start = count_width + gap
  end = name_start + name_width + gap + value_width
  var at = make_room(edit @text, (@made.size + 1) * (end + 1 + @longest) + line_room)
  edit out = @text[..]
  at = line_end.put(edit out, at)
  _ = put_text(edit out, at + count_width - "Make".size, "Make  Part")
  at = put_text(edit out, at + end - "Value".size, "Value\n")
  for index in @made {
    name = @listed_names[index]
    cents = @quantities[index] * plan.parts[index].value
    words.put_number_ending_at(edit out, at + count_width, @quantities[index])
    _ = name.put(@spellings, edit out, at + name_start)
    value_start = at + end + name.size - name.width - words.money_size(cents)
    at = line_end.put(edit out, words.put_money(edit out, value_start, cents))
  }

  @text.truncate(at)
}

const verbs = [Word("crosscut"), Word("rip")]

// The verb and the mark of the cut that gives this as its near piece.
inline fn Cell.how_to_cut(self, direction: Direction) -> (Word, Word) {
  (verbs[Int(direction)], @sides[Int(direction)])
}

inline fn Cell.columns(self) -> Size {
  @name.width + @sides[0].size + times.size + @sides[1].size + close.size
}

// Each of these writes at `at`, and returns where its text ends.

inline fn Cell.put(self, spellings: [u8], edit out: [u8], at: Size) -> Size {
  close.put(edit out, @put_size(edit out, @name.put(spellings, edit out, at)))
}

inline fn Cell.put_size(self, edit out: [u8], at: Size) -> Size {
  @sides[1].put(edit out, times.put(edit out, @sides[0].put(edit out, at)))
}

inline fn Name.put(self, spellings: [u8], edit out: [u8], at: Size) -> Size {
  var done = 0
  loop {
    out[at + done..at + done + block].copy_from(spellings[@start + done..@start + done + block])
    done += block
    if done >= @size { return at + @size }
  }
}

inline fn put_text(edit out: [u8], at: Size, text: Str) -> Size {
  out[at..at + text.size].copy_from(text)
  at + text.size
}

// The heading's value goes through this, so that a claim can name it.
inline fn put_total(edit out: [u8], at: Size, cents: Size) -> Size {
  words.put_money(edit out, at, cents)
}

inline fn put_count(edit out: [u8], at: Size, count: Size, noun: Str) -> Size {
  if count >= 1000 { return put_text(edit out, at, count.with_noun(noun)) }
  end = put_text(edit out, words.number(count).put(edit out, at) + 1, noun)
  if count == 1 { end } else { put_text(edit out, end, "s") }
}
