// Turns the table's first steps into a whole plan for one offcut.
part proofs/planner

import ./axis
import ./layout { Direction, Layout, Shop, larger_is_no_worse, only_sums_matter, pair_is_no_better }
import ./optimum { is_made_by }
import ./plan { Misfit, Plan, price, prospect }
import ./units { Dimensions, Side }

type Step = leave | keep(part: Size) | saw(direction: Direction, at: Side)

// `code_at` takes a column and a row. A table that the solver didn't write may fail with `Misfit`.
pub fn best_plan<E>(
  layout: Layout,
  offcut: Dimensions,
  code_at: fn(Size, Size) -> u32 fails E,
) -> Plan {
  require offcut.fits_in(layout.shop.largest)

  // The plan's own claims are about this offcut, this saw and these parts.
  claim if succeeds {
    result.offcut == offcut
      and result.kerf == layout.shop.kerf
      and result.parts == layout.shop.parts
  }

  // If the table's cells are right, the plan is the best that there is, and it isn't refused.
  claim not has_best_steps(layout)
    or (not fails Misfit
      and if succeeds {
        result.pieces.sum(piece => price(layout.shop.parts, piece))
          == layout.worth(offcut.length, offcut.width)
      })

  // The near piece is finished first, so the worker has few pieces to keep track of.
  var plan = Plan(layout.shop.parts, layout.shop.kerf, offcut), waiting: List<Size> = [0]
  while waiting.pop() is some(index) {
    invariant plan.offcut == offcut
      and plan.kerf == layout.shop.kerf
      and plan.parts == layout.shop.parts
    invariant every i in waiting { i < plan.pieces.size }
    invariant not has_best_steps(layout) or is_on_course(layout, plan, waiting)

    size = plan.pieces[index].size
    spec (before, was_waiting) = (plan, waiting)
    (column, row) = (layout.lengths.index(size.length), layout.widths.index(size.width))
    match next_step(layout, size, column, row, look_up(column, row, code_at)) {
      :leave => {}
      :keep(part) => plan.keep(index, part)
      :saw(direction, at) => {
        cut = plan.saw(index, direction, at)
        if cut.far is some(far) { waiting.push(far) }
        waiting.push(cut.near)
      }
    }

    prove every i in was_waiting { waiting.has(i) }
    prove every i in 0..before.pieces.size { i == index or plan.pieces[i] == before.pieces[i] }
    prove every i in before.pieces.size..plan.pieces.size { waiting.has(i) }
  }

  plan
}

// Every cell is read through this, so that a claim can name what the table said.
inline fn look_up<E>(column: Size, row: Size, code_at: fn(Size, Size) -> u32 fails E) -> u32 {
  code_at(column, row)
}

spec fn has_best_steps(layout: Layout) -> Bool {
  layout.is_complete()
    and every look_up(column, row, _) returned code { layout.is_best_step(column, row, code) }
}

// Nothing has been lost so far, and every spare piece that's worth anything is waiting.
spec fn is_on_course(layout: Layout, plan: Plan, waiting: [Size]) -> Bool {
  prospect(plan.parts, plan.kerf, plan.pieces)
      == layout.worth(plan.offcut.length, plan.offcut.width)
    and every index, piece in plan.pieces {
      if piece.fate is :spare and layout.worth(piece.size.length, piece.size.width) > 0 {
        waiting.has(index)
      }
    }
}

// Whether the step can be taken, and loses nothing.
spec fn is_best_for(layout: Layout, size: Dimensions, step: Step) -> Bool {
  Dimensions { length, width } = size
  Shop { parts, kerf, .. } = layout.shop
  best = layout.worth(length, width)
  match step {
    :leave => best == 0
    :keep(part) =>
      part < parts.size and is_made_by(parts[part], length, width) and parts[part].value == best
    :saw(:crosscut, at) =>
      at < length and layout.worth(at, width) + layout.worth(length - at - kerf, width) == best
    :saw(:rip, at) =>
      at < width and layout.worth(length, at) + layout.worth(length, width - at - kerf) == best
  }
}

// `code` is what the table has for the piece's column and row.
fn next_step(layout: Layout, size: Dimensions, column: Size, row: Size, code: u32) -> Step {
  proved require column == layout.lengths.index_of(size.length),
    row == layout.widths.index_of(size.width)
  proved require size.fits_in(layout.shop.largest)
  claim if layout.is_complete() and layout.is_best_step(column, row, code) {
    succeeds and is_best_for(layout, size, result)
  }

  proof if layout.is_complete() { cell_stands_for(layout, size) }
  entry = layout.entry(code) else fail Misfit {}
  step: Step = match entry {
    :scrap => return :leave
    :part(index) => :keep(index)
    :cut(direction, index) => :saw(direction, layout.axis(direction).sizes[index])
  }

  length = Side.of(layout.lengths.sizes[column]) else fail Misfit {}
  width = Side.of(layout.widths.sizes[row]) else fail Misfit {}

  // The table's own trim also takes off whatever the piece has over the table's size.
  is_trim = match step {
    :saw(:crosscut, at) => 2 * at + layout.shop.kerf > length
    :saw(:rip, at) => 2 * at + layout.shop.kerf > width
    :leave | :keep(_) => false
  }

  // Otherwise that comes off first, in one cut, and not later from each of the parts.
  if is_trim {
    step
  } else if size.width > width {
    :saw(:rip, width)
  } else if size.length > length {
    :saw(:crosscut, length)
  } else {
    step
  }
}
