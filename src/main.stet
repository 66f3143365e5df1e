import cli
import io
import ./layout { Layout, Shop }
import ./parts
import ./report
import ./strip { TooValuable }
import ./table_file { BadTable, TableFile }
import ./units { Dimensions, Kerf }

// Works out the most valuable way to saw an offcut into stock parts. Sizes are in millimetres, as
// LENGTHxWIDTH, and the length runs along the grain.
type Command =
  | build(parts: cli.File, Build)  // solve every offcut for a list of parts, and save the table
  | plan(table: cli.File, offcut: Dimensions)  // print the cuts for an offcut, such as 600x400

data Build {
  largest: Dimensions,  // the largest offcut to cover, such as 2440x1220
  kerf: Kerf,           // the width of the saw's cut, such as 3.2
  out: cli.File,        // where to save the table
}

Command is cli.Cli

Build is cli.Cli {
  largest as "--largest SIZE", kerf as "--kerf MM", out as "-o --out TABLE"
}

// A failure with the message for the user.
type Failure { message: Text }

fn build(parts_file: cli.File, options: Build) {
  if io.is_same_file(parts_file.path(), options.out.path()) {
    fail Failure { message: "the table would replace the list of parts" }
  }

  text = io.read_text(parts_file.path())
  list = parts.read_list(text) catch e { fail Failure { message: "{parts_file.text()}: {e}" } }
  shop = Shop { parts: list, kerf: options.kerf.length, largest: options.largest }
  for part in shop.parts {
    if shop.orientations(part).is_empty() {
      warn("{part.name} doesn't fit in {shop.largest}, so no plan will make it")
    }
  }

  // This comes first, so that a table that's far larger than was meant can be stopped.
  layout = Layout(shop)
  lengths = (layout.column_count() - 1).with_noun("length", "lengths")
  widths = (layout.row_count() - 1).with_noun("width", "widths")
  megabytes = table_file.rows_size(layout).ceil_div(1_000_000)
  io.write_stdout("Solving {lengths} by {widths}, for a table of about {megabytes} MB\n")

  table_file.build(options.out.path(), layout) catch TooValuable {} {
    limit = units.money_text(units.max_value)
    fail Failure {
      message: "an offcut would be worth over {limit}, so give values in a larger unit",
    }
  }
}

fn plan_text(table: TableFile, offcut: Dimensions) -> Text {
  largest = table.layout.shop.largest
  if not offcut.fits_in(largest) {
    fail Failure { message: "{offcut} is beyond this table, which goes up to {largest}" }
  }

  report.text(table.best_plan(offcut))
}

fn plan(file: cli.File, offcut: Dimensions) {
  io.write_stdout(plan_text(table_file.open(file.path()), offcut)) catch BadTable(problem) {
    fail Failure { message: "{file.text()}: {problem.message}" }
  }
}

fn warn(message: Str) { io.print_error("offcut: {message}") }

fn run(command: Command) {
  match command {
    :build(parts_file, options) => build(parts_file, options)
    :plan(file, offcut) => plan(file, offcut)
  }
}

fn main() -> u8 {
  command = cli.read<Command>("offcut") catch e { return cli.report(e) }
  run(command) catch e {
    match e {
      Failure(failure) => warn(failure.message)
      io.Error(error) => warn(error.unquoted())
    }

    return 1
  }

  0
}
