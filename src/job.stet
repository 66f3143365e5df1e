// Works through an order. Each plan depends on the counts that those before it have left, so the
// offcuts are taken one at a time, though the search for one plan may use every core.
import io
import ./answers { Desk, Mistake, check_size, number_to_show, read_offcuts, report_mistake }
import ./input { Input }
import ./left_file { LeftFile }
import ./order { Order }
import ./plan { count_made }
import ./planner { is_for }
import ./report { Printer }
import ./table_file { TableFile }
import ./units { Copies, Lot }
import ./wanted

pub type Job { order: Order, desk: Desk, left_file: LeftFile? }

pub fn Job.start(take order: Order, take left_file: LeftFile?) -> Job {
  Job { desk: Desk { printer: Printer(order.parts, is_for_order: true) }, order, left_file }
}

// One plan does for the whole lot, unless that would make more than is wanted. Then it's for as
// many as the counts allow, and the rest are planned afresh.
pub fn Job.print_plans(edit self, table: TableFile, lot: Lot) {
  var rest = Int(lot.count)
  while rest > 0 { rest -= @print_plan(table, lot, rest) }
}

// Returns how many of the `rest` of the lot this plan is for.
fn Job.print_plan(edit self, table: TableFile, lot: Lot, rest: Copies) -> Copies {
  require rest <= lot.count

  // One plan is printed, it's for this offcut, and it's the one that comes off the order.
  claim if succeeds {
    any Printer.add(_, plan, shown) returned _ {
      is_for(plan, table.layout, lot.size) and @order.follows(old @order, plan, shown else 1)
    }
  }

  // It's for no more offcuts than there are, and for all of them unless the counts would run out.
  claim if succeeds {
    result <= rest
      and any Printer.add(_, plan, shown) returned _ {
        (shown else 1) == result
          and (shown is none) == (lot.count == 1)
          and (result == rest
            or any part, count in @order.left { count < count_made(plan.pieces, part) })
      }
  }

  claim if succeeds { LeftFile.save.calls.size <= 1 }
  claim Printer.add.calls.size <= 1 and io.write_stdout.calls.size <= 1
  claim if succeeds { io.write_stdout returned _ } else { @order == old @order }

  // It isn't printed until the order that's left has been saved.
  claim before io.write_stdout(_) { (old @left_file) is none or LeftFile.save returned _ }
  claim before LeftFile.save_and_print(_, before, after, _) {
    before == old @order
      and any Printer.add(_, plan, shown) returned _ { after.follows(before, plan, shown else 1) }
  }

  check_size(table, lot.size)
  plan = wanted.plan_within(table, @order.left, lot.size, edit @desk.memo)
  copies = @order.copies_allowed(plan, rest)
  var after = @order
  after.deduct(plan, copies)
  @desk.printer.add(plan, number_to_show(lot, copies))
  @desk.printer.add_blank_line()
  text = @desk.printer.take_text()
  if @left_file is some(file) {
    file.save_and_print(@order, after, text)
  } else {
    io.write_stdout(text)
  }

  @order = after
  copies
}

// Answers the lines of standard input as they arrive. A mistyped one is reported, and doesn't end
// the session. Returns how many of those there were.
pub fn Job.print_each_line(edit self, table: TableFile) -> Size {
  var input = Input(), mistake_count = Size(0)
  while input.next_batch() is some(batch) {
    for line in batch.lines() {
      {
        if read_offcuts(line) is some(lot) { @print_plans(table, lot) }
      } catch Mistake(mistake) {
        report_mistake(mistake, edit mistake_count)
      }
    }
  }

  mistake_count
}

pub fn Job.print_total(self) { io.write_stdout(@order.total_text()) }
