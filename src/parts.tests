import unicode

const header = "name,length,width,value,grain\n"

test "a list from a spreadsheet, with its columns in any order" {
  text = "\u{feff}Grain, Name,Width,Length,Value,Note\r\nAny,\"cleat, small\", 40,150.5,0.6,oak\r\n"
  size = Dimensions { length: 1505, width: 400 }
  expect read_list(text) == [Part { name: "cleat, small", size, value: 60, grain: :any }]
}

fn expect_refused(row: Str, problem: Problem) {
  expect read_list("{header}a,1,1,1,any\n{row}\n") fails BadList.bad_row(3, problem)
}

test "a bad row is refused, with its line" {
  expect_refused(each(" ,1,1,1,any", "\"b\nc\",1,1,1,any", "b\u{1b}[2J,1,1,1,any"), :bad_name)
  expect_refused("a,2,2,2,any", :repeated_name)
  expect_refused(each("b,0,1,1,any", "b,1,0.05,1,any", "b,1,,1,any"), :bad_side)
  expect_refused(each("b,1,1,0,any", "b,1,1,-1,any", "b,1,1,0.005,any"), :bad_value)
  expect_refused(each("b,1,1,1,", "b,1,1,1,yes"), :bad_grain)
}

test "a name that can't be seen, or told from an earlier one, is refused" {
  expect_refused(each("\u{a0},1,1,1,any", "\u{200b},1,1,1,any"), :bad_name)
  expect_refused("a\u{a0},2,2,2,any", :repeated_name)
  expect read_list("{header}k\u{f6}k,1,1,1,any\nko\u{308}k,2,2,2,any\n") fails BadList.bad_row(
    3,
    :repeated_name,
  )
}

// Every character that has this Unicode property.
fn chars_with(property: Str) -> List<Char> {
  ranges = unicode.property_ranges(property) else panic("Unicode has that property")
  var chars = List<Char>()
  for at in 0..ranges.size by 2 {
    for code in ranges[at]..=ranges[at + 1] { chars.push(Char.of(u32(code)) else continue) }
  }

  chars
}

fn accepts(names: [Str]) -> Bool {
  rows = names.map(name => "\"{name.replace("\"", "\"\"")}\",1,1,1,any\n")
  _ = read_list(header + rows.join("")) catch BadList.bad_row(_, _) { return false }
  true
}

test "nothing that leaves no ink makes a name, or makes one differ" {
  expect accepts(["top rail", "toprail"])
  for space in chars_with("White_Space") {
    expect not accepts(["{space}"])
    for name in ["{space}top rail", "top{space}rail", "top {space}rail", "top rail{space}"] {
      expect not accepts(["top rail", name]) and not accepts([name, "top rail"])
    }
  }

  for unseen in chars_with("Default_Ignorable_Code_Point") {
    expect not accepts(["{unseen} {unseen}"])
    for name in ["{unseen} k\u{f6}k", "ko{unseen}\u{308}k", "k\u{f6}k{unseen}"] {
      expect not accepts(["k\u{f6}k", name])
    }
  }
}

test "nor does the way that a letter is typed" {
  for letter in chars_with("Letter") {
    (whole, apart) = ("{letter}", unicode.nfd("{letter}"))
    if apart != whole { expect accepts([whole]) and not accepts([whole, apart]) }
  }
}

test "names that can be told apart are kept as they were typed" {
  names = [
    "rail",
    "Rail",
    "r\u{e1}il",
    "ra il",
    "rail 2",
    "rail\u{a0}\u{b2}",
    "棚板",
    "👩\u{200d}🔧",
  ]
  list = read_list(header + names.map(name => "{name},1,1,1,any\n").join(""))
  expect list.map(part => part.name).join(",") == names.join(",")
}

test "a list needs a part, and the grain is never assumed" {
  expect read_list(header) fails BadList.no_parts
  expect read_list("name,length,width,value\na,1,1,1\n") fails csv.RecordError { .. }
}

test "only a part with no required grain can be turned" {
  size = Dimensions { length: 2, width: 1 }
  part = Part { name: "a", size, value: 1, grain: :length }
  expect part.orientations() == [size]
  expect Part { ..part, grain: :any }.orientations() == [size, Dimensions { length: 1, width: 2 }]
}
