import cli
import io
import ./parts

// Works out the most valuable way to saw an offcut into stock parts.
type Command =
  | build(parts: cli.File)  // check a list of parts

Command is cli.Cli

// A failure with the message for the user.
type Failure { message: Text }

fn build(parts_file: cli.File) {
  text = io.read_text(parts_file.path())
  list = parts.read_list(text) catch e { fail Failure { message: "{parts_file.text()}: {e}" } }
  Console.print(list.size.with_noun("part", "parts"))
}

fn complain(message: Str) -> u8 {
  io.print_error("offcut: {message}")
  1
}

fn main() -> u8 {
  command = cli.read<Command>("offcut") catch e { return cli.report(e) }
  match command {
    :build(parts_file) => build(parts_file)
  } catch e {
    return match e {
      Failure(failure) => complain(failure.message)
      io.Error(error) => complain(error.unquoted())
    }
  }

  0
}
