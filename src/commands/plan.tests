// The plan command without an order, for one offcut or for lines of them.
import server/scenarios { CommandResult, read_file_bytes, run_command, write_file }
import ../main { build_example, damage_table, damaged, dollars, header, refusal, with_tool }
import ../layout { Shop }
import ../model { SmallShop }
import ../units { Dimensions }
import ./shop { with_awkward_shop }

test "plan prints the cuts and the value" with scenarios {
  with_tool(() => {
    write_file("tile.csv", "{header}tile,100,100,1.50,any\n")
    expect run_command("build tile.csv --largest 400x250 --kerf 3 -o t").exit_code == 0
    expected = """
      Offcut 203 x 120: 2 parts in 2 cuts, value 3.00

      Step  Cut                      Gives                Leaves
         1  rip piece A at 100       piece B (203 x 100)  scrap (203 x 17)
         2  crosscut piece B at 100  tile (100 x 100)     tile (100 x 100)

      Make  Part  Value
         2  tile   3.00

      """
    expect run_command("plan t 203x120") == CommandResult { stdout: expected }
  })
}

test "a finished part isn't called what a piece to saw is" with scenarios {
  with_tool(() => {
    write_file("b.csv", "{header}piece B,100,100,1.50,any\n")
    expect run_command("build b.csv --largest 400x250 --kerf 3 -o t").exit_code == 0
    expect run_command("plan t 203x120").stdout.lines()[3..5] == [
      "   1  rip piece A at 100       piece C (203 x 100)  scrap (203 x 17)",
      "   2  crosscut piece C at 100  piece B (100 x 100)  piece B (100 x 100)",
    ]
  })
}

test "the blade may run off the edge, and only a part whose grain is free is turned"
    with scenarios {
  with_awkward_shop(() => {
    expected = """
      Offcut 301 x 100: 1 part in 1 cut, value 5.00

      Step  Cut                      Gives             Leaves
         1  crosscut piece A at 300  rail (300 x 100)  dust

      Make  Part  Value
         1  rail   5.00

      Offcut 100 x 300: 2 parts in 3 cuts, value 2.50

      Step  Cut                     Gives                  Leaves
         1  rip piece A at 244.2    piece C (100 x 244.2)  scrap (100 x 52.6)
         2  crosscut piece C at 80  piece D (80 x 244.2)   scrap (16.8 x 244.2)
         3  rip piece D at 120.5    piece B (80 x 120.5)   piece B (80 x 120.5)

      Make  Part     Value
         2  piece B   2.50


      """
    expect run_command("plan shop.table", input: "301x100\n100x300\n")
      == CommandResult { stdout: expected }
  })
}

test "the list of parts isn't taken for its table" with scenarios {
  with_awkward_shop(() => {
    expect run_command("plan parts.csv 300x100")
      == refusal("parts.csv: it isn't a table of cutting plans")
  })
}

// From the text of the list and the options to the printed headings, which no proof covers.
fn expect_best_values(shop: Shop, kind: Str?) {
  var list: Text = header
  for part in shop.parts {
    Dimensions { length, width } = part.size
    cents = Int(part.value)
    list.add(
      "{part.name},{millimetres(length)},{millimetres(width)},{dollars(cents)},{part.grain.name}\n"
    )
  }

  write_file("list.csv", list)
  Dimensions { length, width } = shop.largest
  largest = "{millimetres(length)}x{millimetres(width)}"
  expect run_command(
    "build list.csv --largest {largest} --kerf {millimetres(shop.kerf)} -o t"
  ).exit_code == 0
  if kind is some(magic) { expect (read_file_bytes("t") else []).starts_with(magic) }

  offcuts = List.filled_by(40, i => (length - i * 7 % length, width - i * 11 % width))
  input = offcuts.map(((x, y)) => "{millimetres(x)}x{millimetres(y)}\n").join("")
  plans = run_command("plan t", input: input).stdout
  best = model.best_values(shop)
  expect plans.lines().filter_map(line => line.cut_text(", value ").1.map(value => "{value}"))
    == offcuts.map(((x, y)) => dollars(best[x][y]))
  expect plans.starts_with("{run_command("plan t {largest}").stdout}\n")
}

fn millimetres(tenths: Int) -> Text { "{tenths / 10}.{tenths % 10}" }

test "any list's plans are worth what a plain search finds" (small: SmallShop) with scenarios {
  var shop = small.shop()
  if shop.parts.is_empty() { shop = model.competitive_shop(1, 3, shop.largest) }
  with_tool(() => expect_best_values(shop, none))
}

test "so are those of a list that's solved by corners" with scenarios {
  set_time_limit(120s)
  var shop = model.competitive_shop(each(1, 2), 40, Dimensions { length: 330, width: 290 })
  shop.parts[0].value = shop.parts[0].value / 4 * 5
  with_tool(() => expect_best_values(shop, "OFFCUTS2"))
}

test "plan refuses an offcut beyond the table, and a file that isn't a sound table" with scenarios {
  with_tool(() => {
    expect run_command(build_example).exit_code == 0
    expect run_command("plan t 900x500").exit_code == 0
    expect run_command("plan t 900.1x500")
      == refusal("900.1 x 500 is beyond this table, which goes up to 900 x 500")
    expect run_command("plan t 500x900")
      == refusal("500 x 900 is beyond this table, which goes up to 900 x 500")
    expect run_command("plan t 500").exit_code == 2
    expect run_command("plan parts.csv 9x9")
      == refusal("parts.csv: it isn't a table of cutting plans")

    damage_table()
    expect run_command("plan t 900x500") == damaged
  })
}

test "plan answers each line of its input, and carries on after a mistake" with scenarios {
  with_tool(() => {
    expect run_command(build_example).exit_code == 0
    plans = "{run_command("plan t 600x400").stdout}\n{run_command("plan t 80x80").stdout}\n"
    expect run_command("plan t", input: "600x400\r\n\n80 x 80") == CommandResult { stdout: plans }
    expect run_command("plan t", input: "600x400\n600\n901x9\n80x80\n") == CommandResult {
      exit_code: 1,
      stdout: plans,
      stderr: """
        offcut: "600" must be LENGTHxWIDTH in mm, each from 0.1 to 100000, as in 600x412.5
        offcut: 901 x 9 is beyond this table, which goes up to 900 x 500

        """,
    }
  })
}

test "a long list is answered in order, by several cores" with scenarios {
  with_tool(() => {
    expect run_command(build_example).exit_code == 0
    offcuts = ["600x400", "80x80", "9x9", "396x140", "900x75", "333.3x222.2", "75x500"]
    plans = offcuts.map(offcut => "{run_command("plan t {offcut}").stdout}\n")
    var input = "\u{feff}", expected = CommandResult { exit_code: 1 }
    for number in 0..600 {
      input.add("{offcuts[number % offcuts.size]}\r\n")
      expected.stdout.add(plans[number % offcuts.size])
      if number % 250 == 0 {
        input.add("901x{number + 1}\n")
        expected.stderr.add(
          "offcut: 901 x {number + 1} is beyond this table, which goes up to 900 x 500\n"
        )
      }
    }

    expect run_command("plan t", input: input) == expected
  })
}

test "a byte-order mark is only dropped from the very start of a list" with scenarios {
  with_tool(() => {
    expect run_command(build_example).exit_code == 0
    result = run_command("plan t", input: "\u{feff}" + "\u{feff}9x9\n".repeat(700))
    expect result.stdout == "" and result.stderr.count("must be LENGTHxWIDTH") == 700
  })
}

test "a damaged table ends a list at the first offcut that needs the damaged part" with scenarios {
  with_tool(() => {
    expect run_command(build_example).exit_code == 0
    damage_table()
    expect run_command("plan t", input: "80x80\n900x500\n80x80\n")
      == CommandResult { ..damaged, stdout: "{run_command("plan t 80x80").stdout}\n" }
  })
}

test "a worker at a terminal gets each plan at once" with scenarios {
  with_tool(() => {
    expect run_command(build_example).exit_code == 0
    session = scenarios.start_command("plan t", has_terminal: true)
    expect scenarios.becomes_true(1s, () => session.terminal_output().contains("Enter each offcut"))
    session.type_text("75x75\n")
    expect scenarios.becomes_true(1s, () => session.terminal_output().contains("corner block"))
    session.signal(:kill)
  })
}
