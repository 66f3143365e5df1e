// Plans with --wanted, and their total.
import server/scenarios { CommandResult, run_command, write_file }
import ../main { build_example, damage_table, damaged, refusal, with_tool }
import ./shop { week, week_result, week_stack, with_awkward_shop, with_shop }

test "a plan makes no more than is wanted, and the total follows it" with scenarios {
  with_shop(() => {
    write_file("one.csv", "name,count\nrail,1\nblock,1\n")
    expected = """
      Offcut 603 x 100: 2 parts in 2 cuts, value 6.00

      Step  Cut                      Gives                Leaves
         1  crosscut piece A at 403  piece B (403 x 100)  scrap (197 x 100)
         2  crosscut piece B at 100  block (100 x 100)    rail (300 x 100)

      Make  Part   Value
         1  rail    5.00
         1  block   1.00

      Total: 2 parts from 1 offcut, value 6.00

      Wanted  Made  Left  Part
           1     1     0  rail
           1     1     0  block

      """
    expect run_command("plan shop.table 603x100 --wanted one.csv")
      == CommandResult { stdout: expected }
  })
}

test "the total has the parts that were wanted, in the list's order" with scenarios {
  with_shop(() => {
    write_file(
      "job.csv",
      "Count,Name,Job\n1,panel,hall\n1, rail ,hall\n0,stile,hall\n1,block,stock\n",
    )
    expected = """
      Offcut 603 x 100: 2 parts in 2 cuts, value 7.00

      Step  Cut                      Gives                Leaves
         1  crosscut piece A at 503  piece B (503 x 100)  scrap (97 x 100)
         2  crosscut piece B at 100  block (100 x 100)    panel (400 x 100)

      Make  Part   Value
         1  block   1.00
         1  panel   6.00

      Total: 2 parts from 1 offcut, value 7.00

      Wanted  Made  Left  Part
           1     0     1  rail
           1     1     0  block
           1     1     0  panel

      """
    expect run_command("plan shop.table 603x100 --wanted job.csv")
      == CommandResult { stdout: expected }
  })
}

test "a small order for hundreds of one part gets these very cuts" with scenarios {
  with_awkward_shop(() => {
    write_file("many.csv", "name,count\nblock,200\n")
    expected = """
      Offcut 186.4 x 80: 3 parts in 3 cuts, value 0.90

      Step  Cut                     Gives                 Leaves
         1  rip piece A at 60       piece C (186.4 x 60)  scrap (186.4 x 16.8)
         2  crosscut piece C at 60  block (60 x 60)       piece D (123.2 x 60)
         3  crosscut piece D at 60  block (60 x 60)       block (60 x 60)

      Make  Part   Value
         3  block   0.90

      Total: 3 parts from 1 offcut, value 0.90

      Wanted  Made  Left  Part
         200     3   197  block

      """
    expect run_command("plan shop.table 186.4x80 --wanted many.csv")
      == CommandResult { stdout: expected }
  })
}

test "a large order gets these very cuts" with scenarios {
  with_awkward_shop(() => {
    write_file("large.csv", "name,count\nrail,1\npiece B,1\nblock,1000\n")
    expected = """
      Offcut 603.2 x 100: 4 parts in 6 cuts, value 6.85

      Step  Cut                        Gives                  Leaves
         1  crosscut piece A at 550.1  piece C (550.1 x 100)  scrap (49.9 x 100)
         2  crosscut piece C at 246.9  piece D (246.9 x 100)  rail (300 x 100)
         3  rip piece D at 80          piece E (246.9 x 80)   scrap (246.9 x 16.8)
         4  crosscut piece E at 120.5  piece B (120.5 x 80)   piece F (123.2 x 80)
         5  rip piece F at 60          piece G (123.2 x 60)   scrap (123.2 x 16.8)
         6  crosscut piece G at 60     block (60 x 60)        block (60 x 60)

      Make  Part     Value
         1  rail      5.00
         1  piece B   1.25
         2  block     0.60

      Total: 4 parts from 1 offcut, value 6.85

      Wanted  Made  Left  Part
           1     1     0  rail
           1     1     0  piece B
        1000     2   998  block

      """
    expect run_command("plan shop.table 603.2x100 --wanted large.csv")
      == CommandResult { stdout: expected }
  })
}

test "each plan of a stack comes off the counts, and a refused line takes nothing" with scenarios {
  with_shop(() => {
    write_file("week.csv", week)
    expect run_command("plan shop.table --wanted week.csv", input: week_stack) == week_result
  })
}

test "a bad order is refused before any plan" with scenarios {
  with_shop(() => {
    (text, message) = each(
      ("name,count\nblock,2\nRail,1\n", "line 3: the table has no part with this name"),
      ("name,count\nrail,1.5\n", "line 2: the count must be a whole number from 0 to 1000000"),
      ("name,count\nrail,1\nrail,2\n", "line 3: an earlier row has the same name"),
      ("name,count\n", "it lists no parts"),
    )

    write_file("bad.csv", text)
    expect run_command("plan shop.table 603x100 --wanted bad.csv") == refusal("bad.csv: {message}")
    expect run_command("plan shop.table 603x100 --wanted x") == refusal("x: no such file or folder")
  })
}

test "there's a total with no offcuts, and with nothing wanted" with scenarios {
  with_shop(() => {
    nothing = "Total: 0 parts from 0 offcuts, value 0.00\n\n"
    write_file("many.csv", "name,count\nrail,1000000\n")
    expect run_command("plan shop.table --wanted many.csv", input: "\n") == CommandResult {
      stdout: "{nothing} Wanted  Made     Left  Part\n1000000     0  1000000  rail\n",
    }

    write_file("done.csv", "name,count\nrail,0\n")
    heading = "Offcut 603 x 100: no wanted part fits, value 0.00\n"
    expect run_command("plan shop.table 603x100 --wanted done.csv")
      == CommandResult { stdout: "{heading}\n{nothing}Wanted  Made  Left  Part\n" }
  })
}

test "there's no total after a failure" with scenarios {
  with_tool(() => {
    expect run_command(build_example).exit_code == 0
    write_file("o.csv", "name,count\ncorner block,5\n")
    expect run_command("plan t 901x9 --wanted o.csv")
      == refusal("901 x 9 is beyond this table, which goes up to 900 x 500")

    damage_table()
    expect run_command("plan t --wanted o.csv", input: "80x80\n900x500\n80x80\n")
      == CommandResult { ..damaged, stdout: "{run_command("plan t 80x80").stdout}\n" }
  })
}
