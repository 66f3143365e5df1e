// Turns a trial into the cuts that give its parts.
import ../layout { Direction, Layout }
import ../patterns { Patterns }
import ../plan { Plan }
import ../planner { is_for }
import ../units { Dimensions }
import ./demand { Demand, Shape }
import ./trial { Trial }

// The trial has to fit in the offcut.
pub fn plan_of(trial: Trial, layout: Layout, demand: Demand, offcut: Dimensions) -> Plan {
  from layout
  claim is_for(result, layout, offcut)

  var patterns = Patterns(layout.shop.kerf)
  whole = add_pattern(demand, trial, edit patterns)
  patterns.plan(whole, layout, offcut)
}

// Adds the trial's pattern, unless it's empty.
fn add_pattern(demand: Demand, trial: Trial, edit patterns: Patterns) -> Size? {
  var wholes = List<Size>.filled(trial.blocks.size, 0)
  for index, block in reverse trial.blocks {
    Shape { part, footprint, .. } = demand.shapes[block.shape]
    one = patterns.add_part(part, footprint.size(demand.kerf) else panic("it's a part's footprint"))
    row = patterns.repeat(:crosscut, one, block.columns)
    grid = patterns.repeat(:rip, row, block.rows)
    end = block.next.get(:end).map(next => wholes[next])
    side = block.next.get(:side).map(next => wholes[next])

    // A pattern is built from the inside out, so the first cut is the last join.
    wholes[index] = match block.first_cut {
      :rip => joined(edit patterns, :rip, joined(edit patterns, :crosscut, grid, end), side)
      :crosscut => joined(edit patterns, :crosscut, joined(edit patterns, :rip, grid, side), end)
    }
  }

  wholes.first()
}

fn joined(edit patterns: Patterns, cut: Direction, one: Size, other: Size?) -> Size {
  patterns.join(cut, one, other else return one)
}
