// The file that --left names. Nothing in it is ever replaced but counts that this run has read or
// saved.
import io
import ./order { Order }

pub data BadLeft { name: Text, problem: Problem }

pub table Problem | message: Str {
  taken           | "it's already there. To carry on from it, give it to --wanted too. To start afresh, remove it or give --left a new name"
  other_columns   | "its other columns would be lost, so give --left a new name"
  printed_to      | "the plans are being sent to it, and would be lost"
  changed         | "something else has changed it during this run, so it's been left as it is"
}

fn refusal(path: Path, problem: Problem) -> BadLeft { BadLeft { name: "{path}", problem } }

pub type LeftFile { path: Path }

// Saves the whole order, which was read from `order_text` in `order_file`.
pub fn LeftFile.start(path: Path, order_file: Path, order_text: Str, wanted: Order) -> LeftFile {
  stat = io.stat(path)
  if stat is some(found) and found.kind is not :file { fail refusal(path, :taken) }
  is_own = io.is_same_file(path, order_file)
  if is_own and order.has_other_columns(order_text) { fail refusal(path, :other_columns) }

  first = wanted.left_text()
  expected: Str = if is_own { order_text } else { first }

  // A shell's `>` leaves the file empty, which is refused below, but its `>>` doesn't.
  if stat?.size == expected.size and io.is_same_file(path, "/dev/stdout") {
    fail refusal(path, :printed_to)
  }

  file = LeftFile { path }
  file.replace(expected, first) catch BadLeft { .. } { fail refusal(path, :taken) }
  file
}

// Fails unless the file holds `before`, or is gone.
fn LeftFile.replace(self, before: Str, after: Str) {
  claim if succeeds {
    any io.update(path, _, _, _) returned _ { path == @path }
  }

  io.update(@path, max_bytes: max(before.size, after.size), f: held => {
    if held is some(bytes) and bytes != before.bytes { fail refusal(@path, :changed) }
    copy after.bytes
  }) catch io.Error { reason: :too_large, .. } {
    fail refusal(@path, :changed)
  }
}

pub fn LeftFile.save(self, before: Order, after: Order) {
  claim if succeeds {
    any LeftFile.replace(_, held, saved) returned _ {
      held == before.left_text() and saved == after.left_text()
    }
  }

  @replace(before.left_text(), after.left_text())
}

// Undoes `save`, if that happened.
pub fn LeftFile.put_back(self, before: Order, after: Order) {
  if (io.read(@path) catch _ { [] }) == before.left_text().bytes { return }
  @save(before: after, after: before) catch e {
    if e is io.Error(error) {
      io.print_error("offcut: {error.unquoted()}, so it may count a plan that wasn't printed")
    }
  }
}
