// Turns the table's first steps into a whole plan for one offcut.
import ./layout { Direction, Layout }
import ./plan { Misfit, Plan }
import ./units { Dimensions, Side }

type Step = leave | keep(part: Size) | saw(direction: Direction, at: Side)

// `code_at` takes a column and a row. A table that the solver didn't write may fail with `Misfit`.
pub fn best_plan<E>(
  layout: Layout,
  offcut: Dimensions,
  code_at: fn(Size, Size) -> u32 fails E,
) -> Plan {
  require offcut.fits_in(layout.shop.largest)

  // The plan's own claims are about this offcut, this saw and these parts.
  claim if succeeds {
    result.offcut == offcut
      and result.kerf == layout.shop.kerf
      and result.parts == layout.shop.parts
  }

  // The near piece is finished first, so the worker has few pieces to keep track of.
  var plan = Plan(layout.shop.parts, layout.shop.kerf, offcut), waiting: List<Size> = [0]
  while waiting.pop() is some(index) {
    match next_step(layout, plan.pieces[index].size, code_at) {
      :leave => {}
      :keep(part) => plan.keep(index, part)
      :saw(direction, at) => {
        cut = plan.saw(index, direction, at)
        if cut.far is some(far) { waiting.push(far) }
        waiting.push(cut.near)
      }
    }
  }

  plan
}

fn next_step<E>(layout: Layout, size: Dimensions, code_at: fn(Size, Size) -> u32 fails E) -> Step {
  column = layout.lengths.index(size.length)
  row = layout.widths.index(size.width)
  entry = layout.entry(code_at(column, row)) else fail Misfit {}
  step: Step = match entry {
    :scrap => return :leave
    :part(index) => :keep(index)
    :cut(direction, index) => :saw(direction, layout.axis(direction).sizes[index])
  }

  length = Side.of(layout.lengths.sizes[column]) else fail Misfit {}
  width = Side.of(layout.widths.sizes[row]) else fail Misfit {}

  // The table's own trim also takes off whatever the piece has over the table's size.
  is_trim = match step {
    :saw(:crosscut, at) => 2 * at + layout.shop.kerf > length
    :saw(:rip, at) => 2 * at + layout.shop.kerf > width
    :leave | :keep(_) => false
  }

  // Otherwise that comes off first, in one cut, and not later from each of the parts.
  if is_trim {
    step
  } else if size.width > width {
    :saw(:rip, width)
  } else if size.length > length {
    :saw(:crosscut, length)
  } else {
    step
  }
}
