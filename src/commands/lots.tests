// Several offcuts of one size, as in 603x100:12.
import server/scenarios { CommandResult, read_file, run_command, write_file }
import ../main { dollars }
import ../units { Dimensions }
import ./shop { FewCopies, two_rails, week, with_shop }

test "several offcuts of one size get one plan" with scenarios {
  with_shop(() => {
    expected = """
      {two_rails("Saw 12 like this: 24 parts, value 120.00")}

      """
    expect run_command("plan shop.table 603x100:12") == CommandResult { stdout: expected }
    expect run_command("plan shop.table 603x100:1") == run_command("plan shop.table 603x100")
    expect run_command(each("--help", "plan --help")).stdout.contains("603x100:12")
  })
}

test "so do those on a line" with scenarios {
  with_shop(() => {
    expected = """
      Offcut 100 x 300: 1 part in 1 cut, value 3.00
      Saw 3 like this: 3 parts, value 9.00

      Step  Cut                 Gives              Leaves
         1  rip piece A at 250  stile (100 x 250)  scrap (100 x 47)

      Make  Part   Value
         1  stile   3.00

      Offcut 300 x 100: 1 part in 0 cuts, value 5.00
      Saw 1,000 like this: 1,000 parts, value 5000.00

      Make  Part  Value
         1  rail   5.00

      Offcut 50 x 50: no part fits, value 0.00

      {two_rails()}


      """
    expect run_command(
      "plan shop.table",
      input: "100 x 300 : 3\n300x100:1000\n50x50:4\n603x100:1\n",
    ) == CommandResult { stdout: expected }
  })
}

const lot_form = "must be LENGTHxWIDTH:NUMBER, with each side from 0.1 to 100000 mm "
  + "and a whole number from 1 to 1000, as in 600x412.5:12"

test "a bad number is refused as a bad size is, and offcuts beyond the table once" with scenarios {
  with_shop(() => {
    expect run_command("plan shop.table 603x100:0")
      == CommandResult { exit_code: 2, stderr: "offcut: OFFCUT {lot_form} (see --help)\n" }
    expect run_command("plan shop.table 603")
      == CommandResult { exit_code: 2, stderr: "offcut: OFFCUT {Dimensions.misfit} (see --help)\n" }
    expect run_command("build parts.csv --largest 900x400:2 --kerf 3 -o t").exit_code == 2

    stdout = """
      Offcut 300 x 100: 1 part in 0 cuts, value 5.00
      Saw 2 like this: 2 parts, value 10.00

      Make  Part  Value
         1  rail   5.00


      """
    stderr = """
      offcut: "603x100:1001" {lot_form}
      offcut: "603x100:2.5" {lot_form}
      offcut: "603x100:" {lot_form}
      offcut: 1001 x 100 is beyond this table, which goes up to 1000 x 400

      """
    input = "603x100:1001\n603x100:2.5\n603x100:\n1001x100:2\n300x100:2\n"
    expect run_command("plan shop.table", input: input)
      == CommandResult { exit_code: 1, stdout, stderr }

    write_file("week.csv", week)
    expect run_command("plan shop.table --wanted week.csv", input: input).stderr == stderr
  })
}

test "the parts from all of them come off an order" with scenarios {
  with_shop(() => {
    write_file("week.csv", "name,count\nrail,40\nblock,1\n")
    first = """
      {two_rails("Saw 12 like this: 24 parts, value 120.00")}

      Offcut 50 x 50: no wanted part fits, value 0.00

      Offcut 300 x 100: 1 part in 0 cuts, value 5.00

      Make  Part  Value
         1  rail   5.00

      Total: 25 parts from 13 offcuts, value 125.00

      Wanted  Made  Left  Part
          40    25    15  rail
           1     0     1  block

      """
    command = "plan shop.table --wanted week.csv --left left.csv"
    expect run_command(command, input: "603x100:12\n50x50:3\n300x100\n")
      == CommandResult { stdout: first }

    second = """
      Offcut 300 x 100: 1 part in 0 cuts, value 5.00
      Saw 5 like this: 5 parts, value 25.00

      Make  Part  Value
         1  rail   5.00

      Total: 5 parts from 5 offcuts, value 25.00

      Wanted  Made  Left  Part
          15     5    10  rail
           1     0     1  block

      """
    expect run_command("plan shop.table 300x100:5 --wanted left.csv")
      == CommandResult { stdout: second }
  })
}

test "a plan is for only as many as the order allows, and the rest get their own" with scenarios {
  with_shop(() => {
    write_file("five.csv", "name,count\nrail,5\n")
    expected = """
      {two_rails("Saw 2 like this: 4 parts, value 20.00")}

      Offcut 603 x 100: 1 part in 1 cut, value 5.00
      Saw 1 like this: 1 part, value 5.00

      Step  Cut                      Gives             Leaves
         1  crosscut piece A at 300  rail (300 x 100)  scrap (300 x 100)

      Make  Part  Value
         1  rail   5.00

      Offcut 603 x 100: no wanted part fits, value 0.00

      Total: 5 parts from 3 offcuts, value 25.00

      Wanted  Made  Left  Part
           5     5     0  rail

      """
    expect run_command("plan shop.table 603x100:12 --wanted five.csv --left left.csv")
      == CommandResult { stdout: expected }
    expect read_file("left.csv") == "name,count\nrail,0\n"
  })
}

type FewWanted = Int where 0 <= it <= 60

const shop_names: List<Text> = ["rail", "block", "panel", "stile"]

fn order_text(counts: [Int]) -> Text {
  "name,count\n" + List.filled_by(counts.size, i => "{shop_names[i]},{counts[i]}\n").join("")
}

// Reads the plans as the worker would, without knowing how the offcuts were shared among them.
test "a worker who saws as many as each plan says gets just what's counted" (
  counts: [FewWanted; 4],
  number: FewCopies,
  pick: u8,
) with scenarios {
  set_time_limit(120s)
  with_shop(() => {
    size = ["603x100", "506x260", "1000x400", "50x50"][pick % 4]
    var left = counts.map(count => Int(count)), sawn = 0, all_parts = 0, all_cents = 0
    write_file("o.csv", order_text(left))
    printed = run_command("plan shop.table {size}:{number} --wanted o.csv --left left.csv").stdout
    (plans, some(total)) = printed.cut_text("Total: ") else panic("there's a total")
    for plan in plans.split_text("Offcut ").list()[1..] {
      // It's the plan that one offcut would get at this point.
      write_file("o.csv", order_text(left))
      alone = run_command("plan shop.table {size} --wanted o.csv").stdout
      (_, some(made)) = plan.cut_text("Value\n") else {
        expect alone.starts_with("Offcut {plan}") and sawn < number
        continue
      }

      saw_line = plan.lines()[1]
      expect alone.starts_with("Offcut {plan.replace("{saw_line}\n", "")}")
      copies = saw_line.words().get(1)?.to_int() else panic("it says how many")
      var part_count = 0, cents = 0, could_repeat = true
      for row in made.trim().lines() {
        [digits, name, _] = row.words().list() else panic("not a part")
        quantity = digits.to_int() else panic("not a count")
        index = shop_names.find(name) else panic("not on the list")
        left[index] -= copies * quantity
        could_repeat = could_repeat and left[index] >= quantity
        part_count += copies * quantity
        cents += copies * quantity * [500, 100, 600, 300][index]
      }

      expect saw_line
        == "Saw {copies} like this: {part_count.with_noun("part")}, value {dollars(cents)}"
      (sawn, all_parts, all_cents) = (sawn + copies, all_parts + part_count, all_cents + cents)
      expect left.all(count => count >= 0) and (sawn == number or not could_repeat)
    }

    expect sawn <= number and plans.count("no wanted part fits") == Int(sawn < number)
    expect total.lines()[0]
      == "{all_parts.with_noun("part")} from {sawn.with_noun("offcut")}, value {dollars(all_cents)}"
    expect read_file("left.csv") == order_text(left)
  })
}
