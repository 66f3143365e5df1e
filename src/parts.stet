// The shop's standing list of parts, and the CSV file that it's kept in.
import csv
import unicode
import ./units { Dimensions, Value }

// With `length`, the offcut's grain has to run along the part's length.
pub type Grain = length | any

pub data Part { name: Text, size: Dimensions, value: Value, grain: Grain }

// The sizes that a part can have as it lies in an offcut.
pub fn Part.orientations(self) -> List<Dimensions> {
  match @grain {
    :length => [@size]
    :any => [@size, @size.turned()]
  }
}

// Whether this is one of its orientations.
pub inline fn Part.can_lie_as(self, size: Dimensions) -> Bool {
  size == @size or (@grain is :any and size == @size.turned())
}

// What a worker can make out of a printed name: its words, without any invisible characters, and
// with each letter spelled in one way.
pub fn as_read(name: Str) -> Text {
  var visible = ""
  for c in name.chars {
    if not unicode.is_default_ignorable(c) { visible.push_char(c) }
  }

  unicode.words(unicode.nfc(visible)).join(" ")
}

// The same in lower case, for telling whether it could be taken for a plan's own words.
pub fn as_spoken(name: Str) -> Text { unicode.lower(as_read(name)) }

pub type BadList = no_parts | bad_row(line: Size, problem: Problem)

pub table Problem | message: Str {
  bad_name        | "the name must be one line of text, and not blank"
  name_for_waste  | "the name can't be scrap or dust, which plans use for waste"
  repeated_name   | "an earlier part has the same name"
  bad_side        | "the length and width must be in mm, from 0.1 to 100000, to a tenth at most"
  bad_value       | "the value must be from 0.01 to 20000000, to a cent at most"
  bad_grain       | "the grain must be length or any"
}

pub BadList is Shown {
  fn text(self) -> Text {
    match self {
      :no_parts => "it lists no parts"
      :bad_row(line, problem) => "line {line}: {problem.message}"
    }
  }
}

data Row { name: Text, length: Text, width: Text, value: Text, grain: Text }

Row is csv.Csv

fn Row.part(self) -> Part {
  if as_read(@name).is_empty() or @name.chars.any(c => c.is_unsafe_to_print()) {
    fail Problem.bad_name
  }

  if as_spoken(@name) is "scrap" | "dust" { fail Problem.name_for_waste }
  length = units.read_side(@length) else fail Problem.bad_side
  width = units.read_side(@width) else fail Problem.bad_side
  value = units.read_value(@value) else fail Problem.bad_value
  if value == 0 { fail Problem.bad_value }
  grain = Grain.from_name(@grain.lower_ascii()) else fail Problem.bad_grain
  Part { name: @name, size: Dimensions { length, width }, value, grain }
}

pub fn read_list(text: Str) -> List<Part> {
  var reader = csv.named_reader(text, ','), parts = List<Part>(), names = Set<Text>()
  reader.rename_columns(name => name.trim().lower_ascii())
  while reader.next() {
    row = reader.decode<Row>(csv.RecordOptions { trim_cells: true })
    part = row.part() catch problem { fail BadList.bad_row(reader.line, problem) }
    if not names.add(as_read(part.name)) { fail BadList.bad_row(reader.line, :repeated_name) }
    parts.push(part)
  }

  if parts.is_empty() { fail BadList.no_parts }
  parts
}
