import cli
import io
import sockets
import ./layout { Layout, Shop }
import ./parts
import ./report { Printer }
import ./strip { TooValuable }
import ./table_file { BadTable, TableFile }
import ./units { Dimensions, Kerf }

// Works out the most valuable way to saw an offcut into stock parts. Sizes are in millimetres, as
// LENGTHxWIDTH, and the length runs along the grain.
type Command =
  | build(parts: cli.File, Build)  // solve every offcut for a list of parts, and save the table
  | plan(table: cli.File, offcut: Dimensions?)  // print an offcut's cuts, or read offcuts by lines

data Build {
  largest: Dimensions,  // the largest offcut to cover, such as 2440x1220
  kerf: Kerf,           // the width of the saw's cut, such as 3.2
  out: cli.File,        // where to save the table
}

Command is cli.Cli

Build is cli.Cli {
  largest as "--largest SIZE", kerf as "--kerf MM", out as "-o --out TABLE"
}

// A failure with the message for the user.
type Failure { message: Text }

fn build(parts_file: cli.File, options: Build) {
  if io.is_same_file(parts_file.path(), options.out.path()) {
    fail Failure { message: "the table would replace the list of parts" }
  }

  text = io.read_text(parts_file.path())
  list = parts.read_list(text) catch e { fail Failure { message: "{parts_file.text()}: {e}" } }
  shop = Shop { parts: list, kerf: options.kerf.length, largest: options.largest }
  for part in shop.parts {
    if shop.orientations(part).is_empty() {
      warn("{part.name} doesn't fit in {shop.largest}, so no plan will make it")
    }
  }

  // This comes first, so that a table that's far larger than was meant can be stopped.
  layout = Layout(shop)
  lengths = (layout.column_count() - 1).with_noun("length", "lengths")
  widths = (layout.row_count() - 1).with_noun("width", "widths")
  megabytes = table_file.rows_size(layout).ceil_div(1_000_000)
  io.write_stdout("Solving {lengths} by {widths}, for a table of about {megabytes} MB\n")

  table_file.build(options.out.path(), layout) catch TooValuable {} {
    limit = units.money_text(units.max_value)
    fail Failure {
      message: "an offcut would be worth over {limit}, so give values in a larger unit",
    }
  }
}

fn add_plan(table: TableFile, edit printer: Printer, offcut: Dimensions) {
  largest = table.layout.shop.largest
  if not offcut.fits_in(largest) {
    fail Failure { message: "{offcut} is beyond this table, which goes up to {largest}" }
  }

  printer.add(table.best_plan(offcut))
}

fn answer(table: TableFile, edit printer: Printer, line: [u8]) {
  typed = line.utf8_lossy()
  offcut = Dimensions.read(typed) else fail Failure { message: "\"{typed}\" {Dimensions.misfit}" }
  add_plan(table, edit printer, offcut)
  printer.add_blank_line()
  io.write_stdout(printer.take_text())
}

// Answers each line as it arrives. A mistyped one is reported, and doesn't end the session.
fn plan_each_line(table: TableFile) -> u8 {
  if Terminal.is_terminal(:input) {
    io.print_error(
      "Enter each offcut as LENGTHxWIDTH, with the grain along the length. Ctrl-D ends."
    )
  }

  var exit_code = u8(0), printer = Printer(table.layout.shop.parts)
  io.each_stdin_line(line => {
    if line.trim().is_empty() { return }
    answer(table, edit printer, line) catch Failure(failure) {
      warn(failure.message)
      exit_code = 1
    }
  })

  exit_code
}

fn plan(path: Path, offcut: Dimensions?) -> u8 {
  table = table_file.open(path)
  size = offcut else return plan_each_line(table)
  var printer = Printer(table.layout.shop.parts)
  add_plan(table, edit printer, size)
  io.write_stdout(printer.take_text())
  0
}

fn warn(message: Str) { io.print_error("offcut: {message}") }

fn run(command: Command) -> u8 {
  match command {
    :build(parts_file, options) => {
      // A signal cancels the build, which removes its unfinished and maybe very large file.
      (_, received) =
        sockets.until_signal([:int, :term, :hup], 30s, () => build(parts_file, options))
      if received is some(signal) { Signals.exit_with_signal(signal) }
      0
    }
    :plan(file, offcut) => plan(file.path(), offcut) catch BadTable(problem) {
      fail Failure { message: "{file.text()}: {problem.message}" }
    }
  }
}

fn main() -> u8 {
  command = cli.read<Command>("offcut") catch e { return cli.report(e) }
  run(command) catch e {
    match e {
      Failure(failure) => warn(failure.message)
      io.Error(error) => warn(error.unquoted())
    }

    1
  }
}
