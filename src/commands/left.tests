// The file that --left names: what it keeps, what it refuses, and runs that share it.
import server/scenarios {
  CommandResult, check_all_or_nothing, read_file, read_file_bytes, run_command, write_file,
}
import ../main { refusal }
import ./shop { FewCopies, two_rails, week, week_result, week_stack, with_awkward_shop, with_shop }

test "what's left is an order to carry on with, in the same file" with scenarios {
  with_shop(() => {
    write_file("week.csv", week)
    expect run_command("plan shop.table --wanted week.csv --left left.csv", input: week_stack)
      == week_result
    expect read_file("left.csv") == "name,count\nrail,1\nblock,0\n"
      and read_file("week.csv") == week

    expected = """
      Offcut 603 x 100: 1 part in 1 cut, value 5.00

      Step  Cut                      Gives             Leaves
         1  crosscut piece A at 300  rail (300 x 100)  scrap (300 x 100)

      Make  Part  Value
         1  rail   5.00

      Offcut 603 x 100: no wanted part fits, value 0.00

      Total: 1 part from 1 offcut, value 5.00

      Wanted  Made  Left  Part
           1     1     0  rail

      """
    again = "plan shop.table --wanted left.csv --left left.csv"
    expect run_command(again, input: "603x100\n603x100\n") == CommandResult { stdout: expected }
    expect read_file("left.csv") == "name,count\nrail,0\nblock,0\n"
  })
}

test "an order from a spreadsheet is saved in the plain form" with scenarios {
  with_awkward_shop(() => {
    write_file("sheet.csv", "\u{feff}Count, Name\r\n03,\"rail\"\r\n0,block\r\n")
    expected = """
      Offcut 300 x 100: 1 part in 0 cuts, value 5.00
      Saw 2 like this: 2 parts, value 10.00

      Make  Part  Value
         1  rail   5.00

      Total: 2 parts from 2 offcuts, value 10.00

      Wanted  Made  Left  Part
           3     2     1  rail

      """
    expect run_command("plan shop.table 300x100:2 --wanted sheet.csv --left sheet.csv")
      == CommandResult { stdout: expected }
    expect read_file("sheet.csv") == "name,count\nrail,1\nblock,0\n"
  })
}

// Returns once the first plan of a stack has been printed, with the input still open.
fn start_week() -> scenarios.HostProcess {
  write_file("week.csv", week)
  session = scenarios.start_command("plan shop.table --wanted week.csv --left left.csv")
  expect scenarios.becomes_true(1s, () => read_file("left.csv") == week)
  session.type_text("603x100\n")
  expect scenarios.becomes_true(1s, () => session.stdout().contains("rail"))
  session
}

const after_one_plan = "name,count\nrail,1\nblock,1\n"

test "a run that's stopped has kept every plan that it printed" with scenarios {
  with_shop(() => {
    session = start_week()
    session.signal(each(:int, :term, :kill))
    expect session.wait_for_exit(1s) is not none and not session.stdout().contains("Total")
    expect read_file("left.csv") == after_one_plan
  })
}

test "a plan that can't be printed takes nothing off" with scenarios {
  with_shop(() => {
    session = start_week()
    session.close_output()
    session.type_text("603x100\n")
    expect session.wait_for_exit(1s) == 1 and read_file("left.csv") == after_one_plan
  })
}

test "a plan for several that can't be printed takes none of them off" with scenarios {
  with_shop(() => {
    write_file("o.csv", "name,count\nrail,40\n")
    session = scenarios.start_command("plan shop.table --wanted o.csv --left o.csv")
    session.type_text("603x100:5\n")
    expect scenarios.becomes_true(1s, () => session.stdout().contains("Saw 5"))
    session.close_output()
    session.type_text("603x100:{each(12, 20)}\n")
    expect session.wait_for_exit(1s) == 1 and read_file("o.csv") == "name,count\nrail,30\n"
  })
}

test "a plan that can't be taken off isn't printed" with scenarios {
  with_shop(() => {
    session = start_week()
    printed = session.stdout()
    scenarios.main_host().edit_disk(disk => { disk.free_bytes = 0 })
    session.type_text("603x100\n")
    expect session.wait_for_exit(1s) == 1 and session.stdout() == printed
    expect read_file("left.csv") == after_one_plan
  })
}

test "whatever fails, the order's own file is the old one or the new one" with scenarios {
  with_shop(() => {
    write_file("one.csv", "name,count\nrail,1\nblock,1\n")
    check_all_or_nothing("plan shop.table 603x100 --wanted one.csv --left one.csv")
  })
}

test "whatever fails, a plan's offcuts come off the order all at once" with scenarios {
  with_shop(() => {
    write_file("o.csv", "name,count\nrail,40\n")
    check_all_or_nothing("plan shop.table 603x100:12 --wanted o.csv --left o.csv")
  })
}

test "--left needs an order, and a place that isn't the table" with scenarios {
  with_shop(() => {
    write_file("week.csv", week)
    table = read_file_bytes("shop.table")
    command = "plan shop.table 603x100 --wanted week.csv --left"
    expect run_command("{command} {each("shop.table", "./shop.table")}")
      == refusal("what's left of the order would replace the table")
    expect read_file_bytes("shop.table") == table

    expect run_command("{command} no/left.csv") == refusal("no/left.csv: no such file or folder")
    expect run_command("plan shop.table 603x100 --left left.csv").exit_code == 2
    expect run_command("plan shop.table --wanted parts.csv --left left.csv").exit_code == 1
    expect read_file("left.csv") is none
  })
}

test "the table is refused as --left before it's opened, and a bad one before the lock"
    with scenarios {
  with_shop(() => {
    write_file("week.csv", week)
    command = "plan parts.csv 603x100 --wanted week.csv --left"
    expect run_command("{command} parts.csv")
      == refusal("what's left of the order would replace the table")
    expect run_command("{command} left.csv")
      == refusal("parts.csv: it isn't a table of cutting plans")
    expect read_file(".parts.csv.lock") is none and read_file(".left.csv.lock") is none
  })
}

const job_order = "name,count,job\nrail,4,hall\nblock,1,stock\n"

const two_rails_and_total = """
  {two_rails()}

  Total: 2 parts from 1 offcut, value 10.00

  Wanted  Made  Left  Part

  """

fn taken(name: Str) -> CommandResult {
  refusal(
    "{name}: it's already there. To carry on from it, give it to --wanted too. "
      + "To start afresh, remove it or give --left a new name"
  )
}

test "--left takes only the order's own counts, or what it would first save" with scenarios {
  with_shop(() => {
    write_file("order.csv", job_order)
    write_file("left.csv", "name,count\nrail,4\nblock,1\n")
    list = read_file("parts.csv")
    command = "plan shop.table 603x100 --wanted order.csv --left"
    block = "     1     0     1  block\n"
    expect run_command("{command} left.csv")
      == CommandResult { stdout: "{two_rails_and_total}     4     2     2  rail\n{block}" }
    expect run_command("{command} left.csv") == taken("left.csv")
    expect run_command("plan shop.table 1001x100 --wanted order.csv --left left.csv")
      == taken("left.csv")
    expect run_command("plan shop.table 603x100 --wanted left.csv --left ./left.csv")
      == CommandResult { stdout: "{two_rails_and_total}     2     2     0  rail\n{block}" }

    expect run_command("{command} parts.csv") == taken("parts.csv")
    expect run_command("{command} order.csv")
      == refusal("order.csv: its other columns would be lost, so give --left a new name")
    expect read_file("parts.csv") == list and read_file("order.csv") == job_order

    // This is how the shell leaves a file that the plans are sent to.
    write_file("out.txt", "")
    expect run_command("{command} out.txt") == taken("out.txt") and read_file("out.txt") == ""
  })
}

// Ways for a file to differ from an order, or not to.
type Likeness =
  | same
  | other_count
  | other_column
  | unnamed_column
  | from_a_spreadsheet
  | rows_swapped
  | cut_short(u8)
  | added_to(u8, List<u8>)
  | unrelated(List<u8>)

const plain_order = "name,count\nrail,4\nblock,1\n"

fn Likeness.contents(self) -> List<u8> {
  match self {
    :same => concat([plain_order])
    :other_count => concat(["name,count\nrail,2\nblock,1\n"])
    :other_column => concat([job_order])
    :unnamed_column => concat(["name,count,\nrail,4,hall\nblock,1,\n"])
    :from_a_spreadsheet => concat(["\u{feff}Count, Name\r\n04,\"rail\"\r\n1,block"])
    :rows_swapped => concat(["name,count\nblock,1\nrail,4\n"])
    :cut_short(size) => concat([plain_order.first_bytes(size % plain_order.size)])
    :added_to(first, rest) => concat([plain_order, [first], rest])
    :unrelated(bytes) => bytes
  }
}

test "whatever a file holds, and whenever it got there, --left only brings counts up to date" (
  likeness: Likeness,
  is_mid_run: Bool,
) with scenarios {
  set_time_limit(120s)
  with_shop(() => {
    write_file("order.csv", plain_order)
    contents = likeness.contents()
    if not is_mid_run { write_file("left.csv", contents) }
    session = scenarios.start_command("plan shop.table --wanted order.csv --left left.csv")
    if is_mid_run {
      expect scenarios.becomes_true(1s, () => read_file("left.csv") == plain_order)
      scenarios.wait(1s)
      write_file("left.csv", contents)
    }

    session.type_text("603x100\n")
    if contents == plain_order.bytes {
      expect scenarios.becomes_true(1s, () => session.stdout().contains("2  rail"))
      expect read_file("left.csv") == "name,count\nrail,2\nblock,1\n"
      session.signal(:kill)
    } else {
      expect session.wait_for_exit(1s) == 1 and session.stdout() == ""
      expect read_file_bytes("left.csv") == contents
    }
  })
}

test "and the order's own file is only replaced if it has nothing but counts" with scenarios {
  with_shop(() => {
    (likeness, is_taken) = each(
      (Likeness.same, true),
      (Likeness.from_a_spreadsheet, true),
      (Likeness.other_column, false),
      (Likeness.unnamed_column, false),
    )

    write_file("order.csv", likeness.contents())
    result = run_command("plan shop.table 603x100 --wanted order.csv --left ./order.csv")
    if is_taken {
      expect result.exit_code == 0 and read_file("order.csv") == "name,count\nrail,2\nblock,1\n"
    } else {
      expect result.exit_code == 1 and result.stdout == "" and result.stderr.contains("columns")
      expect read_file_bytes("order.csv") == likeness.contents()
    }
  })
}

const four_rails = "name,count\nrail,4\n"
const share_rails = "plan shop.table --wanted o.csv --left o.csv"

fn in_use(name: Str) -> CommandResult { refusal("{name}: it's in use by another run") }

test "a second run on one --left file is refused until the first has ended" with scenarios {
  with_shop(() => {
    write_file("o.csv", four_rails)
    first = scenarios.start_command(share_rails)
    scenarios.wait(1s)
    expect run_command(share_rails, input: "603x100:2\n") == in_use("o.csv")

    first.type_text("603x100\n")
    expect scenarios.becomes_true(1s, () => first.stdout().contains("2  rail"))
    expect run_command(share_rails, input: "603x100:2\n") == in_use("o.csv")

    // Runs with another file, or with none, go on beside it.
    expect run_command("plan shop.table 603x100 --wanted o.csv").exit_code == 0
    expect run_command("plan shop.table 603x100 --wanted o.csv --left other.csv").exit_code == 0

    first.signal(each(:int, :kill))
    expect first.wait_for_exit(1s) is not none
    expect run_command(share_rails, input: "603x100:2\n").stdout.contains("Saw 1 like this")
    expect read_file("o.csv") == "name,count\nrail,0\n"
  })
}

test "however two runs on one file overlap, it's as if they took turns" with scenarios {
  set_time_limit(120s)
  with_shop(() => {
    write_file("o.csv", "name,count\nrail,5\n")
    second = "plan shop.table 603x100:2 --wanted o.csv --left ./o.csv"
    scenarios.check_concurrent(share_rails, second, busy: ["in use"], first_input: "603x100\n")
  })
}

type Turn = start(is_from_the_order: Bool) | saw(FewCopies) | finish | kill

// The rails in the plans, as the worker would count them.
fn rails_in(printed: Str) -> Int {
  printed.lines().sum(line => {
    if line.starts_with("Saw ") { line.words().get(4)?.to_int() else panic("no count") } else { 0 }
  })
}

test "one run at a time has the file, and all their plans add up to what's come off it" (
  turns: [Turn; 8],
) with scenarios {
  set_time_limit(120s)
  with_shop(() => {
    whole = "name,count\nrail,60\n"
    write_file("order.csv", whole)
    write_file("o.csv", whole)
    var runs = List<scenarios.HostProcess>(), holder: scenarios.HostProcess? = none
    for turn in turns {
      match (turn, holder) {
        (:start(is_from_the_order), _) => {
          may_start = holder is none and (not is_from_the_order or read_file("o.csv") == whole)
          wanted = if is_from_the_order { "order.csv" } else { "o.csv" }
          run = scenarios.start_command("plan shop.table --wanted {wanted} --left o.csv")
          runs.push(run)
          expect run.wait_for_exit(1s) == if may_start { none } else { 1 }
          expect run.stderr().contains("in use") == (holder is not none)
          if may_start { holder = run }
        }
        (:saw(copies), some(run)) => {
          run.type_text("603x100:{copies}\n")
          expect run.wait_for_exit(1s) is none
        }
        (:finish | :kill, some(run)) => {
          if turn is :kill { run.signal(:kill) } else { run.close_input() }
          expect run.wait_for_exit(1s) is not none
          holder = none
        }
        (_, none) => {}
      }

      made = runs.sum(run => rails_in(run.stdout()))
      expect made <= 60 and read_file("o.csv") == "name,count\nrail,{60 - made}\n"
    }

    if holder is some(run) { run.signal(:kill) }
  })
}
