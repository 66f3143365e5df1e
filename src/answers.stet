// Answers the offcuts that are asked for, one or many.
import cores
import io
import ./left_file { LeftFile }
import ./order { Order }
import ./plan { count_made }
import ./planner { is_for }
import ./report { Printer }
import ./table_file { TableFile }
import ./tiles { Memo }
import ./units { Copies, Dimensions, Lot }
import ./wanted

// An offcut that can't be planned, with the message for the user.
pub data Mistake { message: Text }

// What one core keeps from one plan to the next.
type Desk { printer: Printer, memo: Memo = Memo() }

fn check_size(table: TableFile, offcut: Dimensions) {
  largest = table.layout.shop.largest
  if not offcut.fits_in(largest) {
    fail Mistake { message: "{offcut} is beyond this table, which goes up to {largest}" }
  }
}

// The number for a plan's "Saw" line. Among several offcuts it's given even if it's 1, or the
// worker would saw them all that way.
fn number_to_show(lot: Lot, copies: Copies) -> Copies? {
  if lot.count > 1 { copies } else { none }
}

fn add_plan(table: TableFile, edit desk: Desk, lot: Lot) {
  claim before Printer.add(_, _, shown) {
    shown == if lot.count == 1 { none } else { lot.count }
  }

  check_size(table, lot.size)
  desk.printer.add(table.best_plan(lot.size, edit desk.memo), number_to_show(lot, lot.count))
}

pub fn print_plan(table: TableFile, lot: Lot) {
  var desk = Desk { printer: Printer(table.layout.shop.parts) }
  add_plan(table, edit desk, lot)
  io.write_stdout(desk.printer.take_text())
}

// Returns none for a blank line.
fn read_offcuts(line: [u8]) -> Lot? {
  if line.trim().is_empty() { return none }
  typed = line.utf8_lossy()
  lot = units.read_lot(typed) else fail Mistake { message: "\"{typed}\" {units.lot_misfit(typed)}" }
  lot
}

fn answer(table: TableFile, edit desk: Desk, line: [u8]) {
  lot = read_offcuts(line) else return
  add_plan(table, edit desk, lot)
  desk.printer.add_blank_line()
}

// About two hundred offcuts, whose plans usually fit in a core's own cache.
const batch_bytes = 2048

// A batch stops here, so that plans of a million parts aren't all held at once.
const most_text_bytes = 4 << 20

const byte_order_mark = "\u{feff}"

// `taken` bytes of the buffer have been handed out.
type Input {
  buffer: List<u8> = [],
  taken: Size = 0,
  has_begun: Bool = false,
  has_ended: Bool = false,
}

// Returns the next whole lines. It never waits once it has one, since a worker may be waiting too.
fn Input.next_batch(edit self) -> List<u8>? {
  if not @buffer[@taken..].has('\n') { @read_line() }
  rest = @buffer[@taken..]
  if rest.is_empty() { return none }

  last = rest.first_items(batch_bytes).find_last('\n') else rest.find('\n') else (rest.size - 1)
  batch = rest[..last + 1].list()
  @taken += batch.size
  batch
}

// Reads on until a line or the input ends.
fn Input.read_line(edit self) {
  @buffer.remove_range(0, @taken)
  @taken = 0
  while not @has_ended {
    chunk = io.read_stdin_chunk()
    @has_ended = chunk is none
    if chunk is some(bytes) {
      @buffer.extend(bytes)
      if bytes.has('\n') { break }
    }
  }

  if not @has_begun and @buffer.starts_with(byte_order_mark) { @taken = byte_order_mark.size }
  @has_begun = true
}

type Answers {
  text: List<u8>,
  mistakes: List<(Size, Mistake)>,  // each with its place in the text
  unanswered: List<List<u8>>,
}

// If the table fails, that line and the rest are left for `print`, so that the failure comes after
// the plans before it.
fn answer_batch(table: TableFile, take printer: Printer, batch: [u8]) -> Answers {
  var desk = Desk { printer }, mistakes = List<(Size, Mistake)>(), answered = 0
  lines = batch.lines()
  for line in lines {
    if desk.printer.size() >= most_text_bytes { break }
    answer(table, edit desk, line) catch e {
      Mistake(mistake) = e else break
      mistakes.push((desk.printer.size(), mistake))
    }

    answered += 1
  }

  unanswered = lines[answered..].map(line => line.list())
  Answers { text: desk.printer.take_text(), mistakes, unanswered }
}

fn Answers.print(self, table: TableFile, printer: Printer, edit mistake_count: Size) {
  var printed = 0
  for (place, mistake) in @mistakes {
    io.write_stdout(@text[printed..place])
    printed = place
    report_mistake(mistake, edit mistake_count)
  }

  io.write_stdout(@text[printed..])
  if @unanswered.is_empty() { return }

  var desk = Desk { printer }
  for line in @unanswered {
    answer(table, edit desk, line) catch Mistake(mistake) {
      report_mistake(mistake, edit mistake_count)
    }

    io.write_stdout(desk.printer.take_text())
  }
}

fn report_mistake(mistake: Mistake, edit count: Size) {
  io.print_error("offcut: {mistake.message}")
  count += 1
}

// Answers the lines of standard input as they arrive, in order, with a batch of them on each core.
// A mistyped one is reported, and doesn't end the session. Returns how many of those there were.
pub fn print_each_line(table: TableFile) -> Size {
  printer = Printer(table.layout.shop.parts)
  (mistake_count, _) = cores.fold_stream(
    Input {},
    Input.next_batch,
    :in_order,
    Size(0),
    batch => answer_batch(table, printer, batch),
    (edit count, take answers) => answers.print(table, printer, edit count),
  )

  mistake_count
}

// An order that's being worked through. Each plan depends on those before it, so one core does all.
pub type Job { order: Order, desk: Desk, left_file: LeftFile? }

pub fn Job.start(take order: Order, take left_file: LeftFile?) -> Job {
  Job { desk: Desk { printer: Printer(order.parts, is_for_order: true) }, order, left_file }
}

// One plan does for the whole lot, unless that would make more than is wanted. Then it's for as
// many as the counts allow, and the rest are planned afresh.
pub fn Job.print_plans(edit self, table: TableFile, lot: Lot) {
  var rest = Int(lot.count)
  while rest > 0 { rest -= @print_plan(table, lot, rest) }
}

// Returns how many of the `rest` of the lot this plan is for.
fn Job.print_plan(edit self, table: TableFile, lot: Lot, rest: Copies) -> Copies {
  require rest <= lot.count

  // One plan is printed, it's for this offcut, and it's the one that comes off the order.
  claim if succeeds {
    any Printer.add(_, plan, shown) returned _ {
      is_for(plan, table.layout, lot.size) and @order.follows(old @order, plan, shown else 1)
    }
  }

  // It's for no more offcuts than there are, and for all of them unless the counts would run out.
  claim if succeeds {
    result <= rest
      and any Printer.add(_, plan, shown) returned _ {
        (shown else 1) == result
          and (shown is none) == (lot.count == 1)
          and (result == rest
            or any part, count in @order.left { count < count_made(plan.pieces, part) })
      }
  }

  claim if succeeds { LeftFile.save.calls.size <= 1 }
  claim Printer.add.calls.size <= 1 and io.write_stdout.calls.size <= 1
  claim if succeeds { io.write_stdout returned _ } else { @order == old @order }

  // It isn't printed until the order that's left has been saved.
  claim before io.write_stdout(_) { (old @left_file) is none or LeftFile.save returned _ }
  claim before LeftFile.save_and_print(_, before, after, _) {
    before == old @order
      and any Printer.add(_, plan, shown) returned _ { after.follows(before, plan, shown else 1) }
  }

  check_size(table, lot.size)
  plan = wanted.plan_within(table, @order.left, lot.size, edit @desk.memo)
  copies = @order.copies_allowed(plan, rest)
  var after = @order
  after.deduct(plan, copies)
  @desk.printer.add(plan, number_to_show(lot, copies))
  @desk.printer.add_blank_line()
  text = @desk.printer.take_text()
  if @left_file is some(file) {
    file.save_and_print(@order, after, text)
  } else {
    io.write_stdout(text)
  }

  @order = after
  copies
}

// Answers the lines of standard input as `print_each_line` does.
pub fn Job.print_each_line(edit self, table: TableFile) -> Size {
  var input = Input {}, mistake_count = Size(0)
  while input.next_batch() is some(batch) {
    for line in batch.lines() {
      {
        if read_offcuts(line) is some(lot) { @print_plans(table, lot) }
      } catch Mistake(mistake) {
        report_mistake(mistake, edit mistake_count)
      }
    }
  }

  mistake_count
}

pub fn Job.print_total(self) { io.write_stdout(@order.total_text()) }
