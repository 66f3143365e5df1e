// Turns the table's first steps into a whole plan for one offcut.
part proofs/planner

import ./axis
import ./layout { Direction, Layout, Shop, larger_is_no_worse, only_sums_matter, pair_is_no_better }
import ./optimum { is_made_by }
import ./plan { Misfit, Plan, prospect }
import ./units { Dimensions, Side }

type Step = leave | keep(part: Size) | saw(direction: Direction, at: Side)

// A plan that's being made. Its caller looks up each cell that it asks for, in any kind of table.
pub type Planner {
  pub readonly plan: Plan,
  waiting: List<Size>,  // the pieces that are still to be looked up, with the next one last
}

pub data Cell { column: Size, row: Size }

// The plan's own claims are about this offcut, this saw and these parts.
pub spec fn is_for(plan: Plan, layout: Layout, offcut: Dimensions) -> Bool {
  plan.offcut == offcut and plan.kerf == layout.shop.kerf and plan.parts == layout.shop.parts
}

// Whether its parts are worth as much as any plan's could be.
pub spec fn is_best(plan: Plan) -> Bool {
  plan.total() == optimum.worth(plan.parts, plan.kerf, plan.offcut.length, plan.offcut.width)
}

// No other way of sawing the offcut, or any smaller one, gets more than a best plan does.
pub proof fn no_plan_beats_the_best(best: Plan, other: Plan) {
  require is_best(best),
    other.parts == best.parts,
    other.kerf == best.kerf,
    other.offcut.fits_in(best.offcut)
  claim other.total() <= best.total()

  optimum.larger_is_no_worse(
    best.parts, best.kerf, other.offcut.length, other.offcut.width, best.offcut.length,
    best.offcut.width,
  )
}

// Nothing has been lost so far, and every spare piece that's worth anything is waiting.
pub spec fn Planner.is_on_course(self, layout: Layout) -> Bool {
  opaque

  layout.is_complete()
    and is_for(@plan, layout, @plan.offcut)
    and @plan.offcut.fits_in(layout.shop.largest)
    and prospect(@plan.parts, @plan.kerf, @plan.pieces)
      == layout.worth(@plan.offcut.length, @plan.offcut.width)
    and every index, piece in @plan.pieces {
      if piece.fate is :spare and layout.worth(piece.size.length, piece.size.width) > 0 {
        @waiting.has(index)
      }
    }
}

// Whether this is the cell of the next piece.
pub spec fn Planner.asks_for(self, layout: Layout, cell: Cell) -> Bool {
  @waiting.last() is some(index)
    and @plan.pieces.get(index) is some(piece)
    and cell.column == layout.lengths.index_of(piece.size.length)
    and cell.row == layout.widths.index_of(piece.size.width)
}

pub inline fn Planner.new(layout: Layout, offcut: Dimensions) -> Planner {
  require offcut.fits_in(layout.shop.largest)
  claim is_for(result.plan, layout, offcut)
    and if layout.is_complete() { result.is_on_course(layout) } else { true }

  Planner { plan: Plan(layout.shop.parts, layout.shop.kerf, offcut), waiting: [0] }
}

// Returns none once the plan is finished.
pub inline fn Planner.next_cell(self, layout: Layout) -> Cell? {
  claim if result is some(cell) {
    @asks_for(layout, cell)
  } else {
    not @is_on_course(layout) or is_best(@plan)
  }

  size = @plan.pieces[try @waiting.last()].size
  Cell { column: layout.lengths.index(size.length), row: layout.widths.index(size.width) }
}

// Takes the step that the table has for that cell. One that the solver didn't write may fail with
// `Misfit`.
pub inline fn Planner.follow(edit self, layout: Layout, cell: Cell, code: u32) {
  proved require @asks_for(layout, cell)
  claim @plan.offcut == old @plan.offcut
    and @plan.kerf == old @plan.kerf
    and @plan.parts == old @plan.parts
  claim if (old self).is_on_course(layout) and layout.is_best_step(cell.column, cell.row, code) {
    succeeds and @is_on_course(layout)
  }

  index = @waiting.pop() else panic("it asked for a cell")
  match next_step(layout, @plan.pieces[index].size, cell, code) {
    :leave => {}
    :keep(part) => @plan.keep(index, part)
    :saw(direction, at) => {
      // The near piece is finished first, so the worker has few pieces to keep track of.
      cut = @plan.saw(index, direction, at)
      if cut.far is some(far) { @waiting.push(far) }
      @waiting.push(cut.near)
    }
  }
}

// Whether the step can be taken, and loses nothing.
spec fn is_best_for(layout: Layout, size: Dimensions, step: Step) -> Bool {
  Dimensions { length, width } = size
  Shop { parts, kerf, .. } = layout.shop
  best = layout.worth(length, width)
  match step {
    :leave => best == 0
    :keep(part) =>
      part < parts.size and is_made_by(parts[part], length, width) and parts[part].value == best
    :saw(:crosscut, at) =>
      at < length and layout.worth(at, width) + layout.worth(length - at - kerf, width) == best
    :saw(:rip, at) =>
      at < width and layout.worth(length, at) + layout.worth(length, width - at - kerf) == best
  }
}

// `code` is what the table has for the piece's column and row.
fn next_step(layout: Layout, size: Dimensions, cell: Cell, code: u32) -> Step {
  proved require cell.column == layout.lengths.index_of(size.length),
    cell.row == layout.widths.index_of(size.width)
  claim if layout.is_complete()
      and size.fits_in(layout.shop.largest)
      and layout.is_best_step(cell.column, cell.row, code) {
    succeeds and is_best_for(layout, size, result)
  }

  proof if layout.is_complete() and size.fits_in(layout.shop.largest) {
    cell_stands_for(layout, size)
  }

  entry = layout.entry(code) else fail Misfit {}
  step: Step = match entry {
    :scrap => return :leave
    :part(index) => :keep(index)
    :cut(direction, index) => :saw(direction, layout.axis(direction).sizes[index])
  }

  length = Side.of(layout.lengths.sizes[cell.column]) else fail Misfit {}
  width = Side.of(layout.widths.sizes[cell.row]) else fail Misfit {}

  // The table's own trim also takes off whatever the piece has over the table's size.
  is_trim = match step {
    :saw(:crosscut, at) => layout.is_trim(at, length)
    :saw(:rip, at) => layout.is_trim(at, width)
    :leave | :keep(_) => false
  }

  // Otherwise that comes off first, in one cut, and not later from each of the parts.
  if is_trim {
    step
  } else if size.width > width {
    :saw(:rip, width)
  } else if size.length > length {
    :saw(:crosscut, length)
  } else {
    step
  }
}
