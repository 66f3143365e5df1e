// Tries many ways of filling a piece with wanted parts. It lays out the panels, places the other
// parts around them, and then varies the best result. Each of those has a module in trials/.
import ./trials/bench { Bench, long_work, round_work, short_work }
import ./trials/demand { Demand, Shape }
import ./trials/panels { close_around, lay_out_panels, value_of_others }
import ./trials/placing { try_styles }
import ./trials/trial { Block, Trial }
import ./trials/varying { improve }
import ./units { Dimensions }

// The best layouts that come close to the piece's edge each get a round of the styles. There are
// only as many as take one `short_work` between them.
const most_close_layouts = short_work / round_work

// A trial that gets seven eighths of its ceiling has the search pass over every piece whose ceiling
// is lower. So few pieces are that promising, and they can have far more work.
fn is_promising(value: Int, ceiling: Int) -> Bool { value >= ceiling - ceiling / 8 }

// The trials in a piece that no other beats in value, length and width. They depend on nothing
// else: not on the clock, and not on which offcut they're wanted for.
pub fn trials_in(demand: Demand, piece: Dimensions) -> List<Trial> {
  claim every trial in result { trial.value <= demand.ceiling(piece) }

  (ceiling, room) = (demand.ceiling(piece), demand.footprint(piece))
  shapes = demand.shapes_that_fit(room)
  (panels, others) = (lay_out_panels(demand, shapes, piece), value_of_others(demand, shapes, piece))
  var kept = copy panels, bench = Bench(demand, shapes, piece)
  close = panels.trials.filter(layout => close_around(demand, layout, piece) != piece)
  for layout in close.first_items(most_close_layouts) {
    close_room = demand.footprint(close_around(demand, layout, piece))
    try_styles(edit kept, layout, close_room, layout.value + others, edit bench)
  }

  // Once all the other parts are in with the best of the panels, there's no more to look for.
  goal = min(ceiling, panels.best().value + others)
  try_styles(edit kept, panels.best(), room, goal, edit bench)
  try_styles(edit kept, Trial.empty(), room, goal, edit bench)
  improve(edit kept, room, goal, short_work, edit bench)
  if is_promising(kept.best().value, ceiling) {
    improve(edit kept, room, goal, long_work, edit bench)
  }

  // The search passes over pieces by their ceilings, which would be wrong if a trial could beat
  // one.
  if kept.trials.any(trial => trial.value > ceiling) { panic("no trial beats the ceiling") }
  kept.trials
}

// A trial for each shape by itself.
pub fn singles(demand: Demand) -> List<Trial> {
  List.filled_by(demand.shapes.size, shape => {
    Shape { footprint, value, .. } = demand.shapes[shape]
    var trial = Trial.empty()
    _ = trial.add(Block { shape, columns: 1, rows: 1, first_cut: :rip }, value, footprint, none)
    trial
  })
}
