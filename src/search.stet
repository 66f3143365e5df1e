// A good plan for an order that's too large to solve exactly.
//
// Trials in the offcut itself could be luckier in a small offcut than in a larger one. So they're
// only ever made in pieces of fixed sizes, and an offcut gets the best trial that fits in it, from
// all those pieces up to the next size above its own. A larger offcut has all of the same trials to
// choose from, and more.
import ./axis { Axis }
import ./layout { Layout }
import ./patterns { Patterns }
import ./plan { Plan }
import ./planner { is_for }
import ./trials { Demand, Trial }
import ./units { Dimensions, Side }

// The axis's sizes, thinned out wherever they're under 2% apart. The last is always kept.
fn marks(axis: Axis) -> List<Side> {
  var kept = List<Side>(), reach = 0
  for index in 1..axis.sizes.size {
    if axis.sizes.get(index + 1) is some(next) and next <= reach { continue }
    size = axis.sizes[index]
    kept.push(size)
    reach = size + size / 50
  }

  kept
}

// The marks as far as the first one that's at least this long.
fn marks_to(all: [Side], side: Side) -> [Side] {
  all.first_items(all.count(mark => mark < side) + 1)
}

// Whether none of these that fits in the offcut is worth more than that.
spec fn are_at_most(trials: [Trial], offcut: Dimensions, value: Int) -> Bool {
  every trial in trials {
    if trial.fits_in(offcut) { trial.value <= value }
  }
}

fn keep_best(edit best: Trial, trials: [Trial], offcut: Dimensions) {
  claim best.value >= old best.value and are_at_most(trials, offcut, best.value)
  claim best == old best or (trials.has(best) and best.fits_in(offcut))

  for trial in trials {
    if trial.value > best.value and trial.fits_in(offcut) { best = trial }
  }
}

fn best_trial(demand: Demand, lengths: [Side], widths: [Side], offcut: Dimensions) -> Trial {
  // It's the best of all the trials that fit, from every piece, whether that was tried or not.
  claim result.value >= 0 and are_at_most(demand.singles(), offcut, result.value)
  claim every length in marks_to(lengths, offcut.length) {
    every width in marks_to(widths, offcut.width) {
      are_at_most(demand.trials(Dimensions { length, width }), offcut, result.value)
    }
  }

  claim result.value == 0
    or (result.fits_in(offcut)
      and (demand.singles().has(result) or any length in marks_to(lengths, offcut.length) {
        any width in marks_to(widths, offcut.width) {
          demand.trials(Dimensions { length, width }).has(result)
        }
      }))

  // With these, the plan is only empty if no wanted part fits.
  var best = Trial.empty()
  keep_best(edit best, demand.singles(), offcut)

  // The largest pieces come first, and then most of the others can't do better.
  (tried_lengths, tried_widths) = (marks_to(lengths, offcut.length), marks_to(widths, offcut.width))
  for i, length in reverse tried_lengths {
    invariant every a in i..tried_lengths.size {
      every width in tried_widths {
        are_at_most(
          demand.trials(Dimensions { length: tried_lengths[a], width }),
          offcut,
          best.value,
        )
      }
    }

    spec earlier = best.value
    for j, width in reverse tried_widths {
      invariant best.value >= earlier
      invariant every b in j..tried_widths.size {
        are_at_most(
          demand.trials(Dimensions { length, width: tried_widths[b] }),
          offcut,
          best.value,
        )
      }

      piece = Dimensions { length, width }
      if demand.ceiling(piece) > best.value { keep_best(edit best, demand.trials(piece), offcut) }
    }
  }

  best
}

// The marks come from the table alone, so they're the same for both offcuts.
pub proof fn larger_gets_no_less(
  demand: Demand,
  lengths: [Side],
  widths: [Side],
  smaller: Dimensions,
  larger: Dimensions,
) {
  require smaller.fits_in(larger)
  require best_trial(demand, lengths, widths, smaller) returns _,
    best_trial(demand, lengths, widths, larger) returns _
  require every length in lengths {
    every width in widths { demand.trials(Dimensions { length, width }) returns _ }
  }

  claim best_trial(demand, lengths, widths, smaller).value
    <= best_trial(demand, lengths, widths, larger).value
}

pub fn good_plan(layout: Layout, demand: Demand, offcut: Dimensions) -> Plan {
  from layout
  claim is_for(result, layout, offcut)

  best = best_trial(demand, marks(layout.lengths), marks(layout.widths), offcut)
  var patterns = Patterns(layout.shop.kerf)
  whole = demand.add_pattern(best, edit patterns)
  patterns.plan(whole, layout, offcut)
}
