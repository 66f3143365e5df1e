// Answers lines of offcuts without an order. No plan depends on another, so each core takes a
// batch.
import cores
import io
import ./answers { Desk, Mistake, add_plan, read_offcuts, report_mistake }
import ./input { Input }
import ./report { Printer }
import ./table_file { TableFile }

// A batch stops here, so that plans of a million parts aren't all held at once.
const most_text_bytes = 4 << 20

fn answer(table: TableFile, edit desk: Desk, line: [u8]) {
  lot = read_offcuts(line) else return
  add_plan(table, edit desk, lot)
  desk.printer.add_blank_line()
}

type Answers {
  text: List<u8>,
  mistakes: List<(Size, Mistake)>,  // each with its place in the text
  unanswered: List<List<u8>>,
}

// If the table fails, that line and the rest are left for `print`, so that the failure comes after
// the plans before it.
fn answer_batch(table: TableFile, take printer: Printer, batch: [u8]) -> Answers {
  var desk = Desk { printer }, mistakes = List<(Size, Mistake)>(), answered = 0
  lines = batch.lines()
  for line in lines {
    if desk.printer.size() >= most_text_bytes { break }
    answer(table, edit desk, line) catch e {
      Mistake(mistake) = e else break
      mistakes.push((desk.printer.size(), mistake))
    }

    answered += 1
  }

  unanswered = lines[answered..].map(line => line.list())
  Answers { text: desk.printer.take_text(), mistakes, unanswered }
}

fn Answers.print(self, table: TableFile, printer: Printer, edit mistake_count: Size) {
  var printed = 0
  for (place, mistake) in @mistakes {
    io.write_stdout(@text[printed..place])
    printed = place
    report_mistake(mistake, edit mistake_count)
  }

  io.write_stdout(@text[printed..])
  if @unanswered.is_empty() { return }

  var desk = Desk { printer }
  for line in @unanswered {
    answer(table, edit desk, line) catch Mistake(mistake) {
      report_mistake(mistake, edit mistake_count)
    }

    io.write_stdout(desk.printer.take_text())
  }
}

// Answers the lines of standard input as they arrive, in order, with a batch of them on each core.
// A mistyped one is reported, and doesn't end the session. Returns how many of those there were.
pub fn print_each_line(table: TableFile) -> Size {
  printer = Printer(table.layout.shop.parts)
  (mistake_count, _) = cores.fold_stream(
    Input(),
    Input.next_batch,
    :in_order,
    Size(0),
    batch => answer_batch(table, printer, batch),
    (edit count, take answers) => answers.print(table, printer, edit count),
  )

  mistake_count
}
