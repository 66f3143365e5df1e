// A small shop, and the plans and the order that several of these files expect of it.
import server/scenarios { CommandResult, run_command, write_file }
import ../main { header, refusal, with_tool }

// A shop of four parts in round sizes, whose table is shop.table.
pub fn with_shop(scene: fn()) {
  with_tool(() => {
    rows = "rail,300,100,5.00,length\nblock,100,100,1.00,any\n"
      + "panel,400,100,6.00,length\nstile,100,250,3.00,length\n"
    write_file("parts.csv", header + rows)
    expect run_command("build parts.csv --largest 1000x400 --kerf 3 --out shop.table")
      == CommandResult {
        stdout: "Solving 31 lengths by 5 widths, for a table of up to about 1 MB\n",
      }

    scene()
  })
}

// That shop's usual plan for 603x100, with a "Saw" line if one is given.
pub fn two_rails(saw_line: Str? = none) -> Text {
  """
    Offcut 603 x 100: 2 parts in 1 cut, value 10.00
    {saw_line.map(line => "{line}\n") else ""}
    Step  Cut                      Gives             Leaves
       1  crosscut piece A at 300  rail (300 x 100)  rail (300 x 100)

    Make  Part  Value
       2  rail  10.00
    """
}

pub const week = "name,count\nrail,3\nblock,1\n"
pub const week_stack = "603x100\n1001x100\n100x300\n100x300\n"

const week_plans = """
  {two_rails()}

  Offcut 100 x 300: 1 part in 1 cut, value 1.00

  Step  Cut                 Gives              Leaves
     1  rip piece A at 100  block (100 x 100)  scrap (100 x 197)

  Make  Part   Value
     1  block   1.00

  Offcut 100 x 300: no wanted part fits, value 0.00

  Total: 3 parts from 2 offcuts, value 11.00

  Wanted  Made  Left  Part
       3     2     1  rail
       1     1     0  block

  """

pub const week_result = CommandResult {
  ..refusal("1001 x 100 is beyond this table, which goes up to 1000 x 400"),
  stdout: week_plans,
}

pub type FewCopies = Int where 2 <= it <= 15

// A shop that's measured in tenths, with a part that's named like a piece and one that's too long.
pub fn with_awkward_shop(scene: fn()) {
  with_tool(() => {
    rows = "rail,300,100,5.00,length\npiece B,120.5,80,1.25,any\n"
      + "block,60,60,0.30,any\nplank,1200,100,20.00,length\n"
    write_file("parts.csv", header + rows)
    expect run_command("build parts.csv --largest 700x400 --kerf 3.2 --out shop.table")
      == CommandResult {
        stdout: "Solving 190 lengths by 53 widths, for a table of up to about 1 MB\n",
        stderr: "offcut: plank doesn't fit in 700 x 400, so no plan will make it\n",
      }

    scene()
  })
}
