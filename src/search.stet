// A good plan for an order that's too large to solve exactly.
//
// Trials in the offcut itself could be luckier in a small offcut than in a larger one. So they're
// only ever made in pieces of fixed sizes, and an offcut gets the best trial that fits in it, from
// all those pieces up to the next size above its own. A larger offcut has all of the same trials to
// choose from, and more.
import parallel
import ./layout { Layout }
import ./plan { Plan }
import ./planner { is_for }
import ./spacing { marks, marks_to }
import ./trials { singles, trials_in }
import ./trials/demand { Demand }
import ./trials/footprint { Footprint }
import ./trials/sawing { plan_of }
import ./trials/trial { Trial }
import ./units { Dimensions, Side }

// Whether none of these that fits in the room is worth more than that.
spec fn are_at_most(trials: [Trial], room: Footprint, value: Int) -> Bool {
  every trial in trials {
    if trial.fits_in(room) { trial.value <= value }
  }
}

fn keep_best(edit best: Trial, trials: [Trial], room: Footprint) {
  claim best.value >= old best.value and are_at_most(trials, room, best.value)
  claim best == old best or (trials.has(best) and best.fits_in(room))

  for trial in trials {
    if trial.value > best.value and trial.fits_in(room) { best = trial }
  }
}

// The pieces that an offcut may take a trial from, with the largest last.
fn pieces_for(lengths: [Side], widths: [Side], offcut: Dimensions) -> List<Dimensions> {
  claim every piece: Dimensions {
    result.has(piece)
      == (marks_to(lengths, offcut.length).has(piece.length)
        and marks_to(widths, offcut.width).has(piece.width))
  }

  tried_widths = marks_to(widths, offcut.width)
  marks_to(lengths, offcut.length)
    .flat_map(length => tried_widths.map(width => Dimensions { length, width }))
    .sorted_by(piece => piece.length * piece.width)
}

// How many pieces are tried side by side, once this many have been seen. A larger batch keeps the
// cores busier, but the first ones decide which of the rest are worth trying. It doesn't depend on
// the cores, so nor does the plan.
fn batch_size(seen: Size) -> Size { 8 + seen / 4 }

// Takes pieces off the end, until it has a batch of those that might beat this value.
fn next_batch(
  demand: Demand,
  pieces: [Dimensions],
  edit end: Size,
  value: Int,
) -> List<Dimensions> {
  require 0 < end <= pieces.size
  claim end < old end and every piece in result { pieces.has(piece) }
  claim every index in end..old end {
    result.has(pieces[index]) or demand.ceiling(pieces[index]) <= value
  }

  size = batch_size(pieces.size - end)
  var batch = List<Dimensions>()
  while end > 0 and batch.size < size {
    end -= 1
    if demand.ceiling(pieces[end]) > value { batch.push(pieces[end]) }
  }

  batch
}

fn best_trial(demand: Demand, lengths: [Side], widths: [Side], offcut: Dimensions) -> Trial {
  spec offcut_room = demand.footprint(offcut)

  // It's the best of all the trials that fit, from every piece, whether that was tried or not.
  claim result.value >= 0 and are_at_most(singles(demand), offcut_room, result.value)
  claim every length in marks_to(lengths, offcut.length) {
    every width in marks_to(widths, offcut.width) {
      are_at_most(trials_in(demand, Dimensions { length, width }), offcut_room, result.value)
    }
  }

  claim result.value == 0
    or (result.fits_in(offcut_room)
      and (singles(demand).has(result) or any length in marks_to(lengths, offcut.length) {
        any width in marks_to(widths, offcut.width) {
          trials_in(demand, Dimensions { length, width }).has(result)
        }
      }))

  room = demand.footprint(offcut)

  // With these, the plan is only empty if no wanted part fits.
  var best = Trial.empty()
  keep_best(edit best, singles(demand), room)

  // The largest pieces come first, and then most of the others can't do better.
  pieces = pieces_for(lengths, widths, offcut)
  var end: Size = pieces.size
  while end > 0 {
    invariant end <= pieces.size and every index in end..pieces.size {
      are_at_most(trials_in(demand, pieces[index]), room, best.value)
    }

    batch = next_batch(demand, pieces, edit end, best.value)
    for found in parallel.map(batch, piece => trials_in(demand, piece)) {
      keep_best(edit best, found, room)
    }
  }

  best
}

// The marks come from the table alone, so they're the same for both offcuts.
pub proof fn larger_gets_no_less(
  demand: Demand,
  lengths: [Side],
  widths: [Side],
  smaller: Dimensions,
  larger: Dimensions,
) {
  require smaller.fits_in(larger)
  require best_trial(demand, lengths, widths, smaller) returns _,
    best_trial(demand, lengths, widths, larger) returns _
  require every length in lengths {
    every width in widths { trials_in(demand, Dimensions { length, width }) returns _ }
  }

  claim best_trial(demand, lengths, widths, smaller).value
    <= best_trial(demand, lengths, widths, larger).value
}

pub fn good_plan(layout: Layout, demand: Demand, offcut: Dimensions) -> Plan {
  from layout
  claim is_for(result, layout, offcut)

  plan_of(
    best_trial(demand, marks(layout.lengths), marks(layout.widths), offcut),
    layout,
    demand,
    offcut,
  )
}
