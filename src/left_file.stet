// The file that --left names, and all the rules for it. One run has it at a time, and nothing in it
// is ever replaced but counts that the run has read or saved. A run calls `refuse_table`, `lock`
// and `start`, and then `save_and_print` for each plan.
import file_details
import io
import ./order { Order }

pub type BadLeft = is_the_table | refused(name: Text, problem: Problem)

pub table Problem | message: Str {
  in_use          | "it's in use by another run"
  taken           | "it's already there. To carry on from it, give it to --wanted too. To start afresh, remove it or give --left a new name"
  other_columns   | "its other columns would be lost, so give --left a new name"
  printed_to      | "the plans are being sent to it, and would be lost. To carry on from it, send them elsewhere and give it to --wanted too. To start afresh, give --left a new name"
  changed         | "something else has changed it during this run, so it's been left as it is"
}

pub BadLeft is Shown {
  fn text(self) -> Text {
    match self {
      :is_the_table => "what's left of the order would replace the table"
      :refused(name, problem) => "{name}: {problem.message}"
    }
  }
}

fn refusal(path: Path, problem: Problem) -> BadLeft { :refused("{path}", problem) }

// This is apart from `lock`, since it comes before the table is opened, and the lock comes after.
pub fn refuse_table(path: Path, table: Path) {
  if io.is_same_file(path, table) { fail BadLeft.is_the_table }
}

// The locks last until this is dropped, or the run is killed.
pub type LeftFile { path: Path, beside: io.File, original: io.Lock? }

// A save puts a new file at the name, so the lock that keeps other runs out is on a hidden file
// beside it. The file itself is locked too, for a run that comes by a hard link.
pub fn LeftFile.lock(path: Path) -> LeftFile {
  if io.stat(path) is some(stat) and stat.kind is not :file { fail refusal(path, :taken) }
  if io.is_same_file(path, "/dev/stdout") { fail refusal(path, :printed_to) }

  {
    beside = open_beside(path)
    beside.lock(wait: 0s)
    LeftFile {
      path,
      beside,
      original: if io.stat(path) is not none { io.lock(path, wait: 0s) } else { none },
    }
  } catch error {
    if error.reason is :busy { fail refusal(path, :in_use) }
    fail io.error(path, error.reason)
  }
}

// The hidden file is never removed, since another run may have it open and be about to lock it.
// Its name can't be over 255 bytes.
fn open_beside(path: Path) -> io.File {
  file_details.with_parent(file_details.resolve_link(path), (folder, name) => {
    folder.open_to_write(".{name.first_bytes(249)}.lock", durable: false)
  })
}

// Saves the whole order, which was read from `order_text` in `order_file`.
pub fn LeftFile.start(self, order_file: Path, order_text: Str, wanted: Order) {
  is_own = io.is_same_file(@path, order_file)
  if is_own and wanted.has_other_columns { fail refusal(@path, :other_columns) }

  first = wanted.left_text()
  expected: Str = if is_own { order_text } else { first }
  @replace(expected, first) catch BadLeft(_) { fail refusal(@path, :taken) }
}

// The counts are saved first, so that even after a power cut no printed plan is still wanted. If
// the plan then isn't printed, they're put back. A save that fails may have happened, so that
// counts too, unless it refused the file.
pub fn LeftFile.save_and_print(self, before: Order, after: Order, text: [u8]) {
  claim before io.write_stdout(_) {
    any LeftFile.save(_, replaced, saved) returned _ { replaced == before and saved == after }
  }

  claim if fails io.Error(_) {
    any LeftFile.put_back(_, restored, _) returned _ { restored == before }
  } else {
    LeftFile.put_back never called
  }

  {
    @save(before, after)
    io.write_stdout(text)
  } catch io.Error(error) {
    as_cleanup(() => @put_back(before, after))
    fail error
  }
}

// Fails unless the file holds `before`, or is gone.
fn LeftFile.replace(self, before: Str, after: Str) {
  claim if succeeds {
    any io.update(path, _, _, _) returned _ { path == @path }
  }

  io.update(@path, max_bytes: max(before.size, after.size), f: held => {
    if held is some(bytes) and bytes != before.bytes { fail refusal(@path, :changed) }
    copy after.bytes
  }) catch io.Error { reason: :too_large, .. } {
    fail refusal(@path, :changed)
  }
}

fn LeftFile.save(self, before: Order, after: Order) {
  claim if succeeds {
    any LeftFile.replace(_, held, saved) returned _ {
      held == before.left_text() and saved == after.left_text()
    }
  }

  @replace(before.left_text(), after.left_text())
}

// Undoes `save`, if that happened.
fn LeftFile.put_back(self, before: Order, after: Order) {
  if (io.read(@path) catch _ { [] }) == before.left_text().bytes { return }
  @save(before: after, after: before) catch e {
    if e is io.Error(error) {
      io.print_error("offcut: {error.unquoted()}, so it may count a plan that wasn't printed")
    }
  }
}
