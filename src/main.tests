// These tests run the real main on a simulated machine.
import server/scenarios {
  CommandResult, check_all_or_nothing, read_file, read_file_bytes, run_command, write_file,
}
import ./model { SmallShop }

const example_parts: [u8] = embed "../example/parts.csv"
const header = "name,length,width,value,grain\n"
const build_example = "build parts.csv --largest 900x500 --kerf 3.2 --out t"

fn with_tool(scene: fn()) {
  scenarios.run(main, autostart: false, files: [("parts.csv", example_parts)], scene)
}

fn refusal(message: Str) -> CommandResult {
  CommandResult { exit_code: 1, stderr: "offcut: {message}\n" }
}

// Flips a bit just before the last checksum, which only the largest offcuts' plans need.
fn damage_table() {
  var contents = read_file_bytes("t") else panic("the table was built")
  contents[contents.size - 5] ^= 1
  write_file("t", contents)
}

const damaged = refusal("t: the table is damaged, so build it again")

test "build says how large the table is, and which parts can't be made" with scenarios {
  with_tool(() => {
    write_file("two.csv", "{header}tile,100,100,1,any\nrail,50,400,1,length\n")
    expect run_command("build two.csv --largest 400x250 --kerf 3 -o t") == CommandResult {
      stdout: "Solving 3 lengths by 2 widths, for a table of up to about 1 MB\n",
      stderr: "offcut: rail doesn't fit in 400 x 250, so no plan will make it\n",
    }

    expect read_file_bytes("t") is not none
  })
}

test "build refuses a list that it can't use" with scenarios {
  with_tool(() => {
    options = "--largest 100x100 --kerf 0"
    expect run_command("build x {options} -o t") == refusal("x: no such file or folder")
    expect run_command("build parts.csv {options} -o ./parts.csv")
      == refusal("the table would replace the list of parts")

    write_file("bad.csv", "{header}a,1,1,1,yes\n")
    expect run_command("build bad.csv {options} -o t")
      == refusal("bad.csv: line 2: the grain must be length or any")

    write_file("gems.csv", "{header}gem,10,10,200000.01,any\n")
    result = run_command("build gems.csv {options} -o t")
    expect result.exit_code == 1
    expect result.stderr
      == "offcut: an offcut would be worth over 20000000.00, so give values in a larger unit\n"
    expect read_file_bytes("t") is none
  })
}

test "the largest size and the kerf have to be given, and exactly" with scenarios {
  with_tool(() => {
    options =
      each("--kerf 3", "--largest 9x9", "--largest 9 --kerf 3", "--largest 9x9 --kerf 3.175")
    expect run_command("build parts.csv -o t {options}").exit_code == 2
  })
}

test "whatever fails in a build, the table is the old one or the new one" with scenarios {
  with_tool(() => {
    expect run_command("build parts.csv --largest 100x100 --kerf 3 -o t").exit_code == 0
    check_all_or_nothing(build_example)
  })
}

test "plan prints the cuts and the value" with scenarios {
  with_tool(() => {
    write_file("tile.csv", "{header}tile,100,100,1.50,any\n")
    expect run_command("build tile.csv --largest 400x250 --kerf 3 -o t").exit_code == 0
    expected = """
      Offcut 203 x 120: 2 parts in 2 cuts, value 3.00

      Step  Cut                      Gives                Leaves
         1  rip piece A at 100       piece B (203 x 100)  scrap (203 x 17)
         2  crosscut piece B at 100  tile (100 x 100)     tile (100 x 100)

      Make  Part  Value
         2  tile   3.00

      """
    expect run_command("plan t 203x120") == CommandResult { stdout: expected }
  })
}

test "a finished part isn't called what a piece to saw is" with scenarios {
  with_tool(() => {
    write_file("b.csv", "{header}piece B,100,100,1.50,any\n")
    expect run_command("build b.csv --largest 400x250 --kerf 3 -o t").exit_code == 0
    expect run_command("plan t 203x120").stdout.lines()[3..5] == [
      "   1  rip piece A at 100       piece C (203 x 100)  scrap (203 x 17)",
      "   2  crosscut piece C at 100  piece B (100 x 100)  piece B (100 x 100)",
    ]
  })
}

test "nor what's thrown away" with scenarios {
  with_tool(() => {
    write_file("waste.csv", "{header}{each("scrap", "Dust")},100,100,1.50,any\n")
    expect run_command("build waste.csv --largest 400x250 --kerf 3 -o t")
      == refusal("waste.csv: line 2: the name can't be scrap or dust, which plans use for waste")
  })
}

// From the text of the list and the options to the printed headings, which no proof covers.
fn expect_best_values(shop: Shop, kind: Str?) {
  var list: Text = header
  for part in shop.parts {
    Dimensions { length, width } = part.size
    cents = Int(part.value)
    list.add(
      "{part.name},{millimetres(length)},{millimetres(width)},{dollars(cents)},{part.grain.name}\n"
    )
  }

  write_file("list.csv", list)
  Dimensions { length, width } = shop.largest
  largest = "{millimetres(length)}x{millimetres(width)}"
  expect run_command(
    "build list.csv --largest {largest} --kerf {millimetres(shop.kerf)} -o t"
  ).exit_code == 0
  if kind is some(magic) { expect (read_file_bytes("t") else []).starts_with(magic) }

  offcuts = List.filled_by(40, i => (length - i * 7 % length, width - i * 11 % width))
  input = offcuts.map(((x, y)) => "{millimetres(x)}x{millimetres(y)}\n").join("")
  plans = run_command("plan t", input: input).stdout
  best = model.best_values(shop)
  expect plans.lines().filter_map(line => line.cut_text(", value ").1.map(value => "{value}"))
    == offcuts.map(((x, y)) => dollars(best[x][y]))
  expect plans.starts_with("{run_command("plan t {largest}").stdout}\n")
}

fn millimetres(tenths: Int) -> Text { "{tenths / 10}.{tenths % 10}" }

fn dollars(cents: Int) -> Text { "{cents / 100}.{(cents % 100).zero_pad(2)}" }

test "any list's plans are worth what a plain search finds" (small: SmallShop) with scenarios {
  var shop = small.shop()
  if shop.parts.is_empty() { shop = model.competitive_shop(1, 3, shop.largest) }
  with_tool(() => expect_best_values(shop, none))
}

test "so are those of a list that's solved by corners" with scenarios {
  set_time_limit(120s)
  var shop = model.competitive_shop(each(1, 2), 40, Dimensions { length: 330, width: 290 })
  shop.parts[0].value = shop.parts[0].value / 4 * 5
  with_tool(() => expect_best_values(shop, "OFFCUTS2"))
}

test "plan refuses an offcut beyond the table, and a file that isn't a sound table" with scenarios {
  with_tool(() => {
    expect run_command(build_example).exit_code == 0
    expect run_command("plan t 900x500").exit_code == 0
    expect run_command("plan t 900.1x500")
      == refusal("900.1 x 500 is beyond this table, which goes up to 900 x 500")
    expect run_command("plan t 500x900")
      == refusal("500 x 900 is beyond this table, which goes up to 900 x 500")
    expect run_command("plan t 500").exit_code == 2
    expect run_command("plan parts.csv 9x9")
      == refusal("parts.csv: it isn't a table of cutting plans")

    damage_table()
    expect run_command("plan t 900x500") == damaged
  })
}

test "plan answers each line of its input, and carries on after a mistake" with scenarios {
  with_tool(() => {
    expect run_command(build_example).exit_code == 0
    plans = "{run_command("plan t 600x400").stdout}\n{run_command("plan t 80x80").stdout}\n"
    expect run_command("plan t", input: "600x400\r\n\n80 x 80") == CommandResult { stdout: plans }
    expect run_command("plan t", input: "600x400\n600\n901x9\n80x80\n") == CommandResult {
      exit_code: 1,
      stdout: plans,
      stderr: """
        offcut: "600" must be LENGTHxWIDTH in mm, each from 0.1 to 100000, as in 600x412.5
        offcut: 901 x 9 is beyond this table, which goes up to 900 x 500

        """,
    }
  })
}

test "a long list is answered in order, by several cores" with scenarios {
  with_tool(() => {
    expect run_command(build_example).exit_code == 0
    offcuts = ["600x400", "80x80", "9x9", "396x140", "900x75", "333.3x222.2", "75x500"]
    plans = offcuts.map(offcut => "{run_command("plan t {offcut}").stdout}\n")
    var input = "\u{feff}", expected = CommandResult { exit_code: 1 }
    for number in 0..600 {
      input.add("{offcuts[number % offcuts.size]}\r\n")
      expected.stdout.add(plans[number % offcuts.size])
      if number % 250 == 0 {
        input.add("901x{number + 1}\n")
        expected.stderr.add(
          "offcut: 901 x {number + 1} is beyond this table, which goes up to 900 x 500\n"
        )
      }
    }

    expect run_command("plan t", input: input) == expected
  })
}

test "a byte-order mark is only dropped from the very start of a list" with scenarios {
  with_tool(() => {
    expect run_command(build_example).exit_code == 0
    result = run_command("plan t", input: "\u{feff}" + "\u{feff}9x9\n".repeat(700))
    expect result.stdout == "" and result.stderr.count("must be LENGTHxWIDTH") == 700
  })
}

test "a damaged table ends a list at the first offcut that needs the damaged part" with scenarios {
  with_tool(() => {
    expect run_command(build_example).exit_code == 0
    damage_table()
    expect run_command("plan t", input: "80x80\n900x500\n80x80\n")
      == CommandResult { ..damaged, stdout: "{run_command("plan t 80x80").stdout}\n" }
  })
}

test "a worker at a terminal gets each plan at once" with scenarios {
  with_tool(() => {
    expect run_command(build_example).exit_code == 0
    session = scenarios.start_command("plan t", has_terminal: true)
    expect scenarios.becomes_true(1s, () => session.terminal_output().contains("Enter each offcut"))
    session.type_text("75x75\n")
    expect scenarios.becomes_true(1s, () => session.terminal_output().contains("corner block"))
    session.signal(:kill)
  })
}

// A shop of four parts in round sizes, whose table is shop.table.
fn with_shop(scene: fn()) {
  with_tool(() => {
    rows = "rail,300,100,5.00,length\nblock,100,100,1.00,any\n"
      + "panel,400,100,6.00,length\nstile,100,250,3.00,length\n"
    write_file("parts.csv", header + rows)
    expect run_command("build parts.csv --largest 1000x400 --kerf 3 --out shop.table")
      == CommandResult {
        stdout: "Solving 31 lengths by 5 widths, for a table of up to about 1 MB\n",
      }

    scene()
  })
}

// That shop's usual plan for 603x100, with a "Saw" line if one is given.
fn two_rails(saw_line: Str? = none) -> Text {
  """
    Offcut 603 x 100: 2 parts in 1 cut, value 10.00
    {saw_line.map(line => "{line}\n") else ""}
    Step  Cut                      Gives             Leaves
       1  crosscut piece A at 300  rail (300 x 100)  rail (300 x 100)

    Make  Part  Value
       2  rail  10.00
    """
}

test "a plan makes no more than is wanted, and the total follows it" with scenarios {
  with_shop(() => {
    write_file("one.csv", "name,count\nrail,1\nblock,1\n")
    expected = """
      Offcut 603 x 100: 2 parts in 2 cuts, value 6.00

      Step  Cut                      Gives                Leaves
         1  crosscut piece A at 403  piece B (403 x 100)  scrap (197 x 100)
         2  crosscut piece B at 100  block (100 x 100)    rail (300 x 100)

      Make  Part   Value
         1  rail    5.00
         1  block   1.00

      Total: 2 parts from 1 offcut, value 6.00

      Wanted  Made  Left  Part
           1     1     0  rail
           1     1     0  block

      """
    expect run_command("plan shop.table 603x100 --wanted one.csv")
      == CommandResult { stdout: expected }
  })
}

test "the total has the parts that were wanted, in the list's order" with scenarios {
  with_shop(() => {
    write_file(
      "job.csv",
      "Count,Name,Job\n1,panel,hall\n1, rail ,hall\n0,stile,hall\n1,block,stock\n",
    )
    expected = """
      Offcut 603 x 100: 2 parts in 2 cuts, value 7.00

      Step  Cut                      Gives                Leaves
         1  crosscut piece A at 503  piece B (503 x 100)  scrap (97 x 100)
         2  crosscut piece B at 100  block (100 x 100)    panel (400 x 100)

      Make  Part   Value
         1  block   1.00
         1  panel   6.00

      Total: 2 parts from 1 offcut, value 7.00

      Wanted  Made  Left  Part
           1     0     1  rail
           1     1     0  block
           1     1     0  panel

      """
    expect run_command("plan shop.table 603x100 --wanted job.csv")
      == CommandResult { stdout: expected }
  })
}

const week = "name,count\nrail,3\nblock,1\n"
const week_stack = "603x100\n1001x100\n100x300\n100x300\n"

const week_plans = """
  {two_rails()}

  Offcut 100 x 300: 1 part in 1 cut, value 1.00

  Step  Cut                 Gives              Leaves
     1  rip piece A at 100  block (100 x 100)  scrap (100 x 197)

  Make  Part   Value
     1  block   1.00

  Offcut 100 x 300: no wanted part fits, value 0.00

  Total: 3 parts from 2 offcuts, value 11.00

  Wanted  Made  Left  Part
       3     2     1  rail
       1     1     0  block

  """

const week_result = CommandResult {
  ..refusal("1001 x 100 is beyond this table, which goes up to 1000 x 400"),
  stdout: week_plans,
}

test "each plan of a stack comes off the counts, and a refused line takes nothing" with scenarios {
  with_shop(() => {
    write_file("week.csv", week)
    expect run_command("plan shop.table --wanted week.csv", input: week_stack) == week_result
  })
}

test "a bad order is refused before any plan" with scenarios {
  with_shop(() => {
    (text, message) = each(
      ("name,count\nblock,2\nRail,1\n", "line 3: the table has no part with this name"),
      ("name,count\nrail,1.5\n", "line 2: the count must be a whole number from 0 to 1000000"),
      ("name,count\nrail,1\nrail,2\n", "line 3: an earlier row has the same name"),
      ("name,count\n", "it lists no parts"),
    )

    write_file("bad.csv", text)
    expect run_command("plan shop.table 603x100 --wanted bad.csv") == refusal("bad.csv: {message}")
    expect run_command("plan shop.table 603x100 --wanted x") == refusal("x: no such file or folder")
  })
}

test "there's a total with no offcuts, and with nothing wanted" with scenarios {
  with_shop(() => {
    nothing = "Total: 0 parts from 0 offcuts, value 0.00\n\n"
    write_file("many.csv", "name,count\nrail,1000000\n")
    expect run_command("plan shop.table --wanted many.csv", input: "\n") == CommandResult {
      stdout: "{nothing} Wanted  Made     Left  Part\n1000000     0  1000000  rail\n",
    }

    write_file("done.csv", "name,count\nrail,0\n")
    heading = "Offcut 603 x 100: no wanted part fits, value 0.00\n"
    expect run_command("plan shop.table 603x100 --wanted done.csv")
      == CommandResult { stdout: "{heading}\n{nothing}Wanted  Made  Left  Part\n" }
  })
}

test "there's no total after a failure" with scenarios {
  with_tool(() => {
    expect run_command(build_example).exit_code == 0
    write_file("o.csv", "name,count\ncorner block,5\n")
    expect run_command("plan t 901x9 --wanted o.csv")
      == refusal("901 x 9 is beyond this table, which goes up to 900 x 500")

    damage_table()
    expect run_command("plan t --wanted o.csv", input: "80x80\n900x500\n80x80\n")
      == CommandResult { ..damaged, stdout: "{run_command("plan t 80x80").stdout}\n" }
  })
}

test "what's left is an order to carry on with, in the same file" with scenarios {
  with_shop(() => {
    write_file("week.csv", week)
    expect run_command("plan shop.table --wanted week.csv --left left.csv", input: week_stack)
      == week_result
    expect read_file("left.csv") == "name,count\nrail,1\nblock,0\n"
      and read_file("week.csv") == week

    expected = """
      Offcut 603 x 100: 1 part in 1 cut, value 5.00

      Step  Cut                      Gives             Leaves
         1  crosscut piece A at 300  rail (300 x 100)  scrap (300 x 100)

      Make  Part  Value
         1  rail   5.00

      Offcut 603 x 100: no wanted part fits, value 0.00

      Total: 1 part from 1 offcut, value 5.00

      Wanted  Made  Left  Part
           1     1     0  rail

      """
    again = "plan shop.table --wanted left.csv --left left.csv"
    expect run_command(again, input: "603x100\n603x100\n") == CommandResult { stdout: expected }
    expect read_file("left.csv") == "name,count\nrail,0\nblock,0\n"
  })
}

test "--left needs an order, and a place that isn't the table" with scenarios {
  with_shop(() => {
    write_file("week.csv", week)
    table = read_file_bytes("shop.table")
    command = "plan shop.table 603x100 --wanted week.csv --left"
    expect run_command("{command} {each("shop.table", "./shop.table")}")
      == refusal("what's left of the order would replace the table")
    expect read_file_bytes("shop.table") == table

    expect run_command("{command} no/left.csv") == refusal("no/left.csv: no such file or folder")
    expect run_command("plan shop.table 603x100 --left left.csv").exit_code == 2
    expect run_command("plan shop.table --wanted parts.csv --left left.csv").exit_code == 1
    expect read_file("left.csv") is none
  })
}

// Returns once the first plan of a stack has been printed, with the input still open.
fn start_week() -> scenarios.HostProcess {
  write_file("week.csv", week)
  session = scenarios.start_command("plan shop.table --wanted week.csv --left left.csv")
  expect scenarios.becomes_true(1s, () => read_file("left.csv") == week)
  session.type_text("603x100\n")
  expect scenarios.becomes_true(1s, () => session.stdout().contains("rail"))
  session
}

const after_one_plan = "name,count\nrail,1\nblock,1\n"

test "a run that's stopped has kept every plan that it printed" with scenarios {
  with_shop(() => {
    session = start_week()
    session.signal(each(:int, :term, :kill))
    expect session.wait_for_exit(1s) is not none and not session.stdout().contains("Total")
    expect read_file("left.csv") == after_one_plan
  })
}

test "a plan that can't be printed takes nothing off" with scenarios {
  with_shop(() => {
    session = start_week()
    session.close_output()
    session.type_text("603x100\n")
    expect session.wait_for_exit(1s) == 1 and read_file("left.csv") == after_one_plan
  })
}

test "a plan that can't be taken off isn't printed" with scenarios {
  with_shop(() => {
    session = start_week()
    printed = session.stdout()
    scenarios.main_host().edit_disk(disk => { disk.free_bytes = 0 })
    session.type_text("603x100\n")
    expect session.wait_for_exit(1s) == 1 and session.stdout() == printed
    expect read_file("left.csv") == after_one_plan
  })
}

test "whatever fails, the order's own file is the old one or the new one" with scenarios {
  with_shop(() => {
    write_file("one.csv", "name,count\nrail,1\nblock,1\n")
    check_all_or_nothing("plan shop.table 603x100 --wanted one.csv --left one.csv")
  })
}

test "several offcuts of one size get one plan" with scenarios {
  with_shop(() => {
    expected = """
      {two_rails("Saw 12 like this: 24 parts, value 120.00")}

      """
    expect run_command("plan shop.table 603x100:12") == CommandResult { stdout: expected }
    expect run_command("plan shop.table 603x100:1") == run_command("plan shop.table 603x100")
    expect run_command(each("--help", "plan --help")).stdout.contains("603x100:12")
  })
}

test "so do those on a line" with scenarios {
  with_shop(() => {
    expected = """
      Offcut 100 x 300: 1 part in 1 cut, value 3.00
      Saw 3 like this: 3 parts, value 9.00

      Step  Cut                 Gives              Leaves
         1  rip piece A at 250  stile (100 x 250)  scrap (100 x 47)

      Make  Part   Value
         1  stile   3.00

      Offcut 300 x 100: 1 part in 0 cuts, value 5.00
      Saw 1,000 like this: 1,000 parts, value 5000.00

      Make  Part  Value
         1  rail   5.00

      Offcut 50 x 50: no part fits, value 0.00

      {two_rails()}


      """
    expect run_command(
      "plan shop.table",
      input: "100 x 300 : 3\n300x100:1000\n50x50:4\n603x100:1\n",
    ) == CommandResult { stdout: expected }
  })
}

const lot_form = "must be LENGTHxWIDTH:NUMBER, with each side from 0.1 to 100000 mm "
  + "and a whole number from 1 to 1000, as in 600x412.5:12"

test "a bad number is refused as a bad size is, and offcuts beyond the table once" with scenarios {
  with_shop(() => {
    expect run_command("plan shop.table 603x100:0")
      == CommandResult { exit_code: 2, stderr: "offcut: OFFCUT {lot_form} (see --help)\n" }
    expect run_command("plan shop.table 603")
      == CommandResult { exit_code: 2, stderr: "offcut: OFFCUT {Dimensions.misfit} (see --help)\n" }
    expect run_command("build parts.csv --largest 900x400:2 --kerf 3 -o t").exit_code == 2

    stdout = """
      Offcut 300 x 100: 1 part in 0 cuts, value 5.00
      Saw 2 like this: 2 parts, value 10.00

      Make  Part  Value
         1  rail   5.00


      """
    stderr = """
      offcut: "603x100:1001" {lot_form}
      offcut: "603x100:2.5" {lot_form}
      offcut: "603x100:" {lot_form}
      offcut: 1001 x 100 is beyond this table, which goes up to 1000 x 400

      """
    input = "603x100:1001\n603x100:2.5\n603x100:\n1001x100:2\n300x100:2\n"
    expect run_command("plan shop.table", input: input)
      == CommandResult { exit_code: 1, stdout, stderr }

    write_file("week.csv", week)
    expect run_command("plan shop.table --wanted week.csv", input: input).stderr == stderr
  })
}

test "the parts from all of them come off an order" with scenarios {
  with_shop(() => {
    write_file("week.csv", "name,count\nrail,40\nblock,1\n")
    first = """
      {two_rails("Saw 12 like this: 24 parts, value 120.00")}

      Offcut 50 x 50: no wanted part fits, value 0.00

      Offcut 300 x 100: 1 part in 0 cuts, value 5.00

      Make  Part  Value
         1  rail   5.00

      Total: 25 parts from 13 offcuts, value 125.00

      Wanted  Made  Left  Part
          40    25    15  rail
           1     0     1  block

      """
    command = "plan shop.table --wanted week.csv --left left.csv"
    expect run_command(command, input: "603x100:12\n50x50:3\n300x100\n")
      == CommandResult { stdout: first }

    second = """
      Offcut 300 x 100: 1 part in 0 cuts, value 5.00
      Saw 5 like this: 5 parts, value 25.00

      Make  Part  Value
         1  rail   5.00

      Total: 5 parts from 5 offcuts, value 25.00

      Wanted  Made  Left  Part
          15     5    10  rail
           1     0     1  block

      """
    expect run_command("plan shop.table 300x100:5 --wanted left.csv")
      == CommandResult { stdout: second }
  })
}

test "a plan is for only as many as the order allows, and the rest get their own" with scenarios {
  with_shop(() => {
    write_file("five.csv", "name,count\nrail,5\n")
    expected = """
      {two_rails("Saw 2 like this: 4 parts, value 20.00")}

      Offcut 603 x 100: 1 part in 1 cut, value 5.00
      Saw 1 like this: 1 part, value 5.00

      Step  Cut                      Gives             Leaves
         1  crosscut piece A at 300  rail (300 x 100)  scrap (300 x 100)

      Make  Part  Value
         1  rail   5.00

      Offcut 603 x 100: no wanted part fits, value 0.00

      Total: 5 parts from 3 offcuts, value 25.00

      Wanted  Made  Left  Part
           5     5     0  rail

      """
    expect run_command("plan shop.table 603x100:12 --wanted five.csv --left left.csv")
      == CommandResult { stdout: expected }
    expect read_file("left.csv") == "name,count\nrail,0\n"
  })
}

type FewWanted = Int where 0 <= it <= 60
type FewCopies = Int where 2 <= it <= 15

const shop_names: List<Text> = ["rail", "block", "panel", "stile"]

fn order_text(counts: [Int]) -> Text {
  "name,count\n" + List.filled_by(counts.size, i => "{shop_names[i]},{counts[i]}\n").join("")
}

// Reads the plans as the worker would, without knowing how the offcuts were shared among them.
test "a worker who saws as many as each plan says gets just what's counted" (
  counts: [FewWanted; 4],
  number: FewCopies,
  pick: u8,
) with scenarios {
  set_time_limit(120s)
  with_shop(() => {
    size = ["603x100", "506x260", "1000x400", "50x50"][pick % 4]
    var left = counts.map(count => Int(count)), sawn = 0, all_parts = 0, all_cents = 0
    write_file("o.csv", order_text(left))
    printed = run_command("plan shop.table {size}:{number} --wanted o.csv --left left.csv").stdout
    (plans, some(total)) = printed.cut_text("Total: ") else panic("there's a total")
    for plan in plans.split_text("Offcut ").list()[1..] {
      // It's the plan that one offcut would get at this point.
      write_file("o.csv", order_text(left))
      alone = run_command("plan shop.table {size} --wanted o.csv").stdout
      (_, some(made)) = plan.cut_text("Value\n") else {
        expect alone.starts_with("Offcut {plan}") and sawn < number
        continue
      }

      saw_line = plan.lines()[1]
      expect alone.starts_with("Offcut {plan.replace("{saw_line}\n", "")}")
      copies = saw_line.words().get(1)?.to_int() else panic("it says how many")
      var part_count = 0, cents = 0, could_repeat = true
      for row in made.trim().lines() {
        [digits, name, _] = row.words().list() else panic("not a part")
        quantity = digits.to_int() else panic("not a count")
        index = shop_names.find(name) else panic("not on the list")
        left[index] -= copies * quantity
        could_repeat = could_repeat and left[index] >= quantity
        part_count += copies * quantity
        cents += copies * quantity * [500, 100, 600, 300][index]
      }

      expect saw_line
        == "Saw {copies} like this: {part_count.with_noun("part")}, value {dollars(cents)}"
      (sawn, all_parts, all_cents) = (sawn + copies, all_parts + part_count, all_cents + cents)
      expect left.all(count => count >= 0) and (sawn == number or not could_repeat)
    }

    expect sawn <= number and plans.count("no wanted part fits") == Int(sawn < number)
    expect total.lines()[0]
      == "{all_parts.with_noun("part")} from {sawn.with_noun("offcut")}, value {dollars(all_cents)}"
    expect read_file("left.csv") == order_text(left)
  })
}

test "a plan for several that can't be printed takes none of them off" with scenarios {
  with_shop(() => {
    write_file("o.csv", "name,count\nrail,40\n")
    session = scenarios.start_command("plan shop.table --wanted o.csv --left o.csv")
    session.type_text("603x100:5\n")
    expect scenarios.becomes_true(1s, () => session.stdout().contains("Saw 5"))
    session.close_output()
    session.type_text("603x100:{each(12, 20)}\n")
    expect session.wait_for_exit(1s) == 1 and read_file("o.csv") == "name,count\nrail,30\n"
  })
}

test "whatever fails, a plan's offcuts come off the order all at once" with scenarios {
  with_shop(() => {
    write_file("o.csv", "name,count\nrail,40\n")
    check_all_or_nothing("plan shop.table 603x100:12 --wanted o.csv --left o.csv")
  })
}

const job_order = "name,count,job\nrail,4,hall\nblock,1,stock\n"

const two_rails_and_total = """
  {two_rails()}

  Total: 2 parts from 1 offcut, value 10.00

  Wanted  Made  Left  Part

  """

fn taken(name: Str) -> CommandResult {
  refusal(
    "{name}: it's already there. To carry on from it, give it to --wanted too. "
      + "To start afresh, remove it or give --left a new name"
  )
}

test "--left takes only the order's own counts, or what it would first save" with scenarios {
  with_shop(() => {
    write_file("order.csv", job_order)
    write_file("left.csv", "name,count\nrail,4\nblock,1\n")
    list = read_file("parts.csv")
    command = "plan shop.table 603x100 --wanted order.csv --left"
    block = "     1     0     1  block\n"
    expect run_command("{command} left.csv")
      == CommandResult { stdout: "{two_rails_and_total}     4     2     2  rail\n{block}" }
    expect run_command("{command} left.csv") == taken("left.csv")
    expect run_command("plan shop.table 1001x100 --wanted order.csv --left left.csv")
      == taken("left.csv")
    expect run_command("plan shop.table 603x100 --wanted left.csv --left ./left.csv")
      == CommandResult { stdout: "{two_rails_and_total}     2     2     0  rail\n{block}" }

    expect run_command("{command} parts.csv") == taken("parts.csv")
    expect run_command("{command} order.csv")
      == refusal("order.csv: its other columns would be lost, so give --left a new name")
    expect read_file("parts.csv") == list and read_file("order.csv") == job_order

    // This is how the shell leaves a file that the plans are sent to.
    write_file("out.txt", "")
    expect run_command("{command} out.txt") == taken("out.txt") and read_file("out.txt") == ""
  })
}

// Ways for a file to differ from an order, or not to.
type Likeness =
  | same
  | other_count
  | other_column
  | unnamed_column
  | from_a_spreadsheet
  | rows_swapped
  | cut_short(u8)
  | added_to(u8, List<u8>)
  | unrelated(List<u8>)

const plain_order = "name,count\nrail,4\nblock,1\n"

fn Likeness.contents(self) -> List<u8> {
  match self {
    :same => concat([plain_order])
    :other_count => concat(["name,count\nrail,2\nblock,1\n"])
    :other_column => concat([job_order])
    :unnamed_column => concat(["name,count,\nrail,4,hall\nblock,1,\n"])
    :from_a_spreadsheet => concat(["\u{feff}Count, Name\r\n04,\"rail\"\r\n1,block"])
    :rows_swapped => concat(["name,count\nblock,1\nrail,4\n"])
    :cut_short(size) => concat([plain_order.first_bytes(size % plain_order.size)])
    :added_to(first, rest) => concat([plain_order, [first], rest])
    :unrelated(bytes) => bytes
  }
}

test "whatever a file holds, and whenever it got there, --left only brings counts up to date" (
  likeness: Likeness,
  is_mid_run: Bool,
) with scenarios {
  set_time_limit(120s)
  with_shop(() => {
    write_file("order.csv", plain_order)
    contents = likeness.contents()
    if not is_mid_run { write_file("left.csv", contents) }
    session = scenarios.start_command("plan shop.table --wanted order.csv --left left.csv")
    if is_mid_run {
      expect scenarios.becomes_true(1s, () => read_file("left.csv") == plain_order)
      scenarios.wait(1s)
      write_file("left.csv", contents)
    }

    session.type_text("603x100\n")
    if contents == plain_order.bytes {
      expect scenarios.becomes_true(1s, () => session.stdout().contains("2  rail"))
      expect read_file("left.csv") == "name,count\nrail,2\nblock,1\n"
      session.signal(:kill)
    } else {
      expect session.wait_for_exit(1s) == 1 and session.stdout() == ""
      expect read_file_bytes("left.csv") == contents
    }
  })
}

test "and the order's own file is only replaced if it has nothing but counts" with scenarios {
  with_shop(() => {
    (likeness, is_taken) = each(
      (Likeness.same, true),
      (Likeness.from_a_spreadsheet, true),
      (Likeness.other_column, false),
      (Likeness.unnamed_column, false),
    )

    write_file("order.csv", likeness.contents())
    result = run_command("plan shop.table 603x100 --wanted order.csv --left ./order.csv")
    if is_taken {
      expect result.exit_code == 0 and read_file("order.csv") == "name,count\nrail,2\nblock,1\n"
    } else {
      expect result.exit_code == 1 and result.stdout == "" and result.stderr.contains("columns")
      expect read_file_bytes("order.csv") == likeness.contents()
    }
  })
}

const four_rails = "name,count\nrail,4\n"
const share_rails = "plan shop.table --wanted o.csv --left o.csv"

fn in_use(name: Str) -> CommandResult { refusal("{name}: it's in use by another run") }

test "a second run on one --left file is refused until the first has ended" with scenarios {
  with_shop(() => {
    write_file("o.csv", four_rails)
    first = scenarios.start_command(share_rails)
    scenarios.wait(1s)
    expect run_command(share_rails, input: "603x100:2\n") == in_use("o.csv")

    first.type_text("603x100\n")
    expect scenarios.becomes_true(1s, () => first.stdout().contains("2  rail"))
    expect run_command(share_rails, input: "603x100:2\n") == in_use("o.csv")

    // Runs with another file, or with none, go on beside it.
    expect run_command("plan shop.table 603x100 --wanted o.csv").exit_code == 0
    expect run_command("plan shop.table 603x100 --wanted o.csv --left other.csv").exit_code == 0

    first.signal(each(:int, :kill))
    expect first.wait_for_exit(1s) is not none
    expect run_command(share_rails, input: "603x100:2\n").stdout.contains("Saw 1 like this")
    expect read_file("o.csv") == "name,count\nrail,0\n"
  })
}

test "however two runs on one file overlap, it's as if they took turns" with scenarios {
  set_time_limit(120s)
  with_shop(() => {
    write_file("o.csv", "name,count\nrail,5\n")
    second = "plan shop.table 603x100:2 --wanted o.csv --left ./o.csv"
    scenarios.check_concurrent(share_rails, second, busy: ["in use"], first_input: "603x100\n")
  })
}

type Turn = start(is_from_the_order: Bool) | saw(FewCopies) | finish | kill

// The rails in the plans, as the worker would count them.
fn rails_in(printed: Str) -> Int {
  printed.lines().sum(line => {
    if line.starts_with("Saw ") { line.words().get(4)?.to_int() else panic("no count") } else { 0 }
  })
}

test "one run at a time has the file, and all their plans add up to what's come off it" (
  turns: [Turn; 8],
) with scenarios {
  set_time_limit(120s)
  with_shop(() => {
    whole = "name,count\nrail,60\n"
    write_file("order.csv", whole)
    write_file("o.csv", whole)
    var runs = List<scenarios.HostProcess>(), holder: scenarios.HostProcess? = none
    for turn in turns {
      match (turn, holder) {
        (:start(is_from_the_order), _) => {
          may_start = holder is none and (not is_from_the_order or read_file("o.csv") == whole)
          wanted = if is_from_the_order { "order.csv" } else { "o.csv" }
          run = scenarios.start_command("plan shop.table --wanted {wanted} --left o.csv")
          runs.push(run)
          expect run.wait_for_exit(1s) == if may_start { none } else { 1 }
          expect run.stderr().contains("in use") == (holder is not none)
          if may_start { holder = run }
        }
        (:saw(copies), some(run)) => {
          run.type_text("603x100:{copies}\n")
          expect run.wait_for_exit(1s) is none
        }
        (:finish | :kill, some(run)) => {
          if turn is :kill { run.signal(:kill) } else { run.close_input() }
          expect run.wait_for_exit(1s) is not none
          holder = none
        }
        (_, none) => {}
      }

      made = runs.sum(run => rails_in(run.stdout()))
      expect made <= 60 and read_file("o.csv") == "name,count\nrail,{60 - made}\n"
    }

    if holder is some(run) { run.signal(:kill) }
  })
}
