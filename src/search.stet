// A good plan for an order that's too large to solve exactly.
//
// Trials in the offcut itself could be luckier in a small offcut than in a larger one. So they're
// only ever made in pieces of fixed sizes, and an offcut gets the best trial that fits in it, from
// all those pieces up to the next size above its own. A larger offcut has all of the same trials to
// choose from, and more.
import ./axis { Axis }
import ./layout { Layout }
import ./patterns { Patterns }
import ./plan { Plan }
import ./planner { is_for }
import ./trials { Demand, Trial }
import ./units { Dimensions, Side }

// The axis's sizes, thinned out wherever they're under 2% apart. The last is always kept.
fn marks(axis: Axis) -> List<Side> {
  var kept = List<Side>(), reach = 0
  for index in 1..axis.sizes.size {
    if axis.sizes.get(index + 1) is some(next) and next <= reach { continue }
    size = axis.sizes[index]
    kept.push(size)
    reach = size + size / 50
  }

  kept
}

// The marks as far as the first one that's at least this long.
fn marks_to(all: [Side], side: Side) -> [Side] {
  all.first_items(all.count(mark => mark < side) + 1)
}

fn keep_best(edit best: Trial, trials: [Trial], offcut: Dimensions) {
  for trial in trials {
    if trial.value > best.value and trial.fits_in(offcut) { best = trial }
  }
}

fn best_trial(demand: Demand, lengths: [Side], widths: [Side], offcut: Dimensions) -> Trial {
  // With these, the plan is only empty if no wanted part fits.
  var best = Trial.empty()
  keep_best(edit best, demand.singles(), offcut)

  // The largest pieces come first, and then most of the others can't do better.
  for length in reverse marks_to(lengths, offcut.length) {
    for width in reverse marks_to(widths, offcut.width) {
      piece = Dimensions { length, width }
      if demand.ceiling(piece) > best.value { keep_best(edit best, demand.trials(piece), offcut) }
    }
  }

  best
}

pub fn good_plan(layout: Layout, demand: Demand, offcut: Dimensions) -> Plan {
  from layout
  claim is_for(result, layout, offcut)

  best = best_trial(demand, marks(layout.lengths), marks(layout.widths), offcut)
  var patterns = Patterns(layout.shop.kerf)
  whole = demand.add_pattern(best, edit patterns)
  patterns.plan(whole, layout, offcut)
}
