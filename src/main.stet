import cli
import io
import sockets
import system
import ./answers { Mistake }
import ./batches
import ./job { Job }
import ./layout { Layout, Shop }
import ./left_file { BadLeft, LeftFile }
import ./order
import ./parts
import ./strip { TooValuable }
import ./table_builder
import ./table_file { BadTable }
import ./units { Dimensions, Kerf, Lot }

// Works out the most valuable way to saw an offcut into stock parts. Sizes are in millimetres, as
// LENGTHxWIDTH, and the length runs along the grain. For several offcuts of one size, add a colon
// and their number, from 1 to 1000, as in 603x100:12.
type Command =
  | build(parts: cli.File, Build)  // solve every offcut for a list of parts, and save the table
  // print the cuts for an offcut, or several as 603x100:12, or read them by lines
  | plan(table: cli.File, offcut: Text?, Quota)

data Build {
  largest: Dimensions,  // the largest offcut to cover, such as 2440x1220
  kerf: Kerf,           // the width of the saw's cut, such as 3.2
  out: cli.File,        // where to save the table
}

data Quota {
  wanted: cli.File?,  // make no more than this order, a CSV file of name and count
  left: cli.File?,    // keep what's still wanted here, as an order to carry on with
} where wanted is not none or left is none, "--left needs --wanted"

Command is cli.Cli

Build is cli.Cli {
  largest as "--largest SIZE", kerf as "--kerf MM", out as "-o --out TABLE"
}

Quota is cli.Cli { wanted as "--wanted FILE", left as "--left FILE" }

// A failure with the message for the user.
type Failure { message: Text }

fn build(parts_file: cli.File, options: Build) {
  if io.is_same_file(parts_file.path(), options.out.path()) {
    fail Failure { message: "the table would replace the list of parts" }
  }

  text = io.read_text(parts_file.path())
  list = parts.read_list(text) catch e { fail Failure { message: "{parts_file.text()}: {e}" } }
  shop = Shop { parts: list, kerf: options.kerf.length, largest: options.largest }
  for part in shop.parts {
    if shop.orientations(part).is_empty() {
      warn("{part.name} doesn't fit in {shop.largest}, so no plan will make it")
    }
  }

  // This comes first, so that a table that's far larger than was meant can be stopped.
  layout = Layout(shop)
  lengths = (layout.column_count() - 1).with_noun("length", "lengths")
  widths = (layout.row_count() - 1).with_noun("width", "widths")
  megabytes = table_builder.most_megabytes(layout)
  io.write_stdout("Solving {lengths} by {widths}, for a table of up to about {megabytes} MB\n")

  table_builder.build(options.out.path(), layout) catch TooValuable {} {
    limit = units.money_text(units.max_value)
    fail Failure {
      message: "an offcut would be worth over {limit}, so give values in a larger unit",
    }
  }
}

fn plan(path: Path, offcuts: Lot?) -> u8 {
  var table = table_file.open(path)
  if offcuts is some(lot) {
    answers.print_plan(table, lot) catch Mistake { message } { fail Failure { message } }
    return 0
  }

  ask_for_offcuts()
  table.load()
  if batches.print_each_line(table) == 0 { 0 } else { 1 }
}

fn plan_order(path: Path, offcuts: Lot?, order_file: cli.File, left_path: Path?) -> u8 {
  // Until the file is locked, another run could still be changing the order.
  claim before io.read_text(_, _) { left_path is none or LeftFile.lock returned _ }

  if left_path is some(at) { left_file.refuse_table(at, path) }
  var table = table_file.open(path)
  left = left_path.map(at => LeftFile.lock(at))
  table.load()
  text = io.read_text(order_file.path())
  wanted = order.read_order(table.layout.shop.parts, text) catch e {
    fail Failure { message: "{order_file.text()}: {e}" }
  }

  if left is some(file) { file.start(order_file.path(), text, wanted) }
  var job = Job.start(wanted, left), mistake_count = 0
  if offcuts is some(lot) {
    job.print_plans(table, lot) catch Mistake { message } { fail Failure { message } }
  } else {
    ask_for_offcuts()
    mistake_count = job.print_each_line(table)
  }

  job.print_total()
  if mistake_count == 0 { 0 } else { 1 }
}

fn ask_for_offcuts() {
  if Terminal.is_terminal(:input) {
    io.print_error(
      "Enter each offcut as LENGTHxWIDTH, with the grain along the length. Ctrl-D ends."
    )
  }
}

fn refuse_offcut(typed: Str) -> u8 {
  cli.report(cli.invalid("offcut", "OFFCUT {system.unquoted_line(units.lot_misfit(typed))}"))
}

fn warn(message: Str) { io.print_error("offcut: {message}") }

fn until_stopped<R, E>(work: fn() -> R fails E) -> R {
  (outcome, received) = sockets.until_signal([:int, :term, :hup], 30s, work)
  if received is some(signal) { Signals.exit_with_signal(signal) }
  outcome
}

fn run(command: Command) -> u8 {
  match command {
    :build(parts_file, options) => {
      // A signal cancels the build, which removes its unfinished and maybe very large file.
      until_stopped(() => build(parts_file, options))
      0
    }
    :plan(file, offcut, quota) => {
      var offcuts: Lot? = none
      if offcut is some(typed) {
        offcuts = units.read_lot(typed) else return refuse_offcut(typed)
      }

      {
        order_file = quota.wanted else return plan(file.path(), offcuts)

        // A signal cancels the plan that's on its way, which puts its parts back in what's left.
        until_stopped(() => plan_order(file.path(), offcuts, order_file, quota.left?.path()))
      } catch BadTable(problem) {
        fail Failure { message: "{file.text()}: {problem.message}" }
      }
    }
  }
}

fn main() -> u8 {
  command = cli.read<Command>("offcut") catch e { return cli.report(e) }
  run(command) catch e {
    match e {
      Failure(failure) => warn(failure.message)
      BadLeft(bad) => warn("{bad}")
      io.Error(error) => warn(error.unquoted())
    }

    1
  }
}
