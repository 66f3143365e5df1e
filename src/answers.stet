// Answers one request for a plan, or says what's wrong with it.
import io
import ./report { Printer }
import ./table_file { TableFile }
import ./tiles { Memo }
import ./units { Copies, Dimensions, Lot }

// An offcut that can't be planned, with the message for the user.
pub data Mistake { message: Text }

// What one core keeps from one plan to the next.
pub data Desk { printer: Printer, memo: Memo = Memo() }

pub fn check_size(table: TableFile, offcut: Dimensions) {
  largest = table.layout.shop.largest
  if not offcut.fits_in(largest) {
    fail Mistake { message: "{offcut} is beyond this table, which goes up to {largest}" }
  }
}

// The number for a plan's "Saw" line. Among several offcuts it's given even if it's 1, or the
// worker would saw them all that way.
pub fn number_to_show(lot: Lot, copies: Copies) -> Copies? {
  if lot.count > 1 { copies } else { none }
}

pub fn add_plan(table: TableFile, edit desk: Desk, lot: Lot) {
  claim before Printer.add(_, _, shown) {
    shown == if lot.count == 1 { none } else { lot.count }
  }

  check_size(table, lot.size)
  desk.printer.add(table.best_plan(lot.size, edit desk.memo), number_to_show(lot, lot.count))
}

pub fn print_plan(table: TableFile, lot: Lot) {
  var desk = Desk { printer: Printer(table.layout.shop.parts) }
  add_plan(table, edit desk, lot)
  io.write_stdout(desk.printer.take_text())
}

// Returns none for a blank line.
pub fn read_offcuts(line: [u8]) -> Lot? {
  if line.trim().is_empty() { return none }
  typed = line.utf8_lossy()
  lot = units.read_lot(typed) else fail Mistake { message: "\"{typed}\" {units.lot_misfit(typed)}" }
  lot
}

pub fn report_mistake(mistake: Mistake, edit count: Size) {
  io.print_error("offcut: {mistake.message}")
  count += 1
}
