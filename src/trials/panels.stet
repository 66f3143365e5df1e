// Lays out a piece's largest parts by themselves. Once small parts are in, a change at random would
// seldom find room for one.
import ../spacing { step_up }
import ../units { Dimensions }
import ./bench { Bench, short_work }
import ./demand { Demand }
import ./placing { try_styles }
import ./trial { Kept, Trial }
import ./varying { improve }

// A panel takes at least a fiftieth of the piece.
fn is_panel(demand: Demand, shape: Size, piece: Dimensions) -> Bool {
  50 * demand.shapes[shape].footprint.area() >= demand.footprint(piece).area()
}

// The trials with just the panels among these shapes.
pub fn lay_out_panels(demand: Demand, shapes: [Size], piece: Dimensions) -> Kept {
  var kept = Kept()
  var bench = Bench(demand, shapes.filter(shape => is_panel(demand, shape, piece)), piece)

  // There's no goal, since a tighter layout of the same panels is worth having.
  room = demand.footprint(piece)
  try_styles(edit kept, Trial.empty(), room, Int.max_value(), edit bench)
  improve(edit kept, room, Int.max_value(), short_work, edit bench)
  kept
}

// The value of all that's wanted of the other parts among these shapes.
pub fn value_of_others(demand: Demand, shapes: [Size], piece: Dimensions) -> Int {
  parts = shapes
    .filter(shape => not is_panel(demand, shape, piece))
    .map(shape => demand.shapes[shape].part)
  Set.of(parts).keys().sum(part => demand.counts[part] * demand.parts[part].value)
}

// The piece, cut down to the panels on each side where they come within a step of its edge. An
// offcut that's just large enough for them may be too small for the piece, while the piece that's a
// step smaller has no room for them.
pub fn close_around(demand: Demand, layout: Trial, piece: Dimensions) -> Dimensions {
  panels = layout.extent.size(demand.kerf) else return piece
  Dimensions {
    length: if step_up(panels.length) >= piece.length { panels.length } else { piece.length },
    width: if step_up(panels.width) >= piece.width { panels.width } else { piece.width },
  }
}
