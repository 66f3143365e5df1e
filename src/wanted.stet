// Chooses an offcut's plan when only so many of each part are wanted.
import ./bundles
import ./order { Count, is_within }
import ./patterns { Patterns }
import ./plan { Plan }
import ./planner { is_for }
import ./search
import ./table_file { TableFile }
import ./tiles { Memo }
import ./trials { Demand }
import ./units { Dimensions }

// The memo has to be new, or have been used with this table alone.
pub fn plan_within(table: TableFile, counts: [Count], offcut: Dimensions, edit memo: Memo) -> Plan {
  from table, counts
  claim if succeeds { is_for(result, table.layout, offcut) }

  // If the usual plan keeps within the counts, that's the one.
  claim if succeeds {
    any TableFile.best_plan(_, size, _) returned usual {
      size == offcut and (not is_within(usual, counts) or result == usual)
    }
  }

  usual = table.best_plan(offcut, edit memo)
  if is_within(usual, counts) { return usual }
  if bundles.are_few(counts) { return bundles.best_plan(table.layout, counts, offcut) }

  // A smaller offcut whose usual plan keeps within the counts gets it, so this one can't get less.
  demand = Demand(table.layout.shop, counts)
  found = search.good_plan(table.layout, demand, offcut)
  smaller = best_usual_plan(table, demand, offcut, found.value(), edit memo) else return found
  var patterns = Patterns(table.layout.shop.kerf)
  whole = patterns.add_plan(smaller)
  patterns.plan(whole, table.layout, offcut)
}

// The sizes from `least` up to a length and a width. It's empty if either of those is too small.
type Region { least: Dimensions, length: Size, width: Size }

// The best of the table's plans that fit in the offcut and keep within the counts, unless none is
// worth more than `to_beat`.
//
// The table trims every size to a corner (see tiles.stet), so only the corners' plans need be seen.
// A size's plan shows one. No other corner in that size is both as long and as wide.
fn best_usual_plan(
  table: TableFile,
  demand: Demand,
  offcut: Dimensions,
  to_beat: Int,
  edit memo: Memo,
) -> Plan? {
  from table

  var best: Plan? = none, best_value = to_beat
  var regions: List<Region> = [
    Region {
      least: Dimensions { length: 1, width: 1 },
      length: offcut.length,
      width: offcut.width,
    },
  ]
  while regions.pop() is some(region) {
    Region { least, length, width } = region
    if length < least.length or width < least.width { continue }
    largest = Dimensions { length, width }
    ceiling = demand.ceiling(largest)
    if ceiling <= best_value { continue }

    plan = table.best_plan(largest, edit memo)
    value = plan.value()
    if value <= best_value { continue }
    if is_within(plan, demand.counts) {
      (best, best_value) = (plan, value)
      continue
    }

    corner = size_worth_over(ceiling, table, plan, edit memo) else size_used(plan)
    regions.push(Region { ..region, length: corner.length - 1 })
    regions.push(Region {
      least: Dimensions { ..least, length: max(least.length, corner.length) },
      length,
      width: corner.width - 1,
    })
  }

  best
}

// If the plan is worth more than the ceiling, this looks for a smaller size that is too. No plan
// from there up can keep within the counts. That saves looking at thousands of plans, each full of
// some small part that isn't wanted.
fn size_worth_over(ceiling: Int, table: TableFile, plan: Plan, edit memo: Memo) -> Dimensions? {
  if plan.value() <= ceiling { return none }

  // Value goes roughly by area, so a square root would leave no margin.
  share = (F64(ceiling) / F64(plan.value())).pow(1.0 / 3.0)
  Dimensions { length, width } = plan.offcut
  guess = Dimensions {
    length: (share * F64(length)).to_int_clamped(1, length),
    width: (share * F64(width)).to_int_clamped(1, width),
  }

  smaller = table.best_plan(guess, edit memo)
  if smaller.value() > ceiling { size_used(smaller) } else { none }
}

// How far the plan's parts reach.
fn size_used(plan: Plan) -> Dimensions {
  var length = 1, width = 1
  for piece in plan.pieces {
    if piece.fate is :part(_) {
      length = max(length, piece.x + piece.size.length)
      width = max(width, piece.y + piece.size.width)
    }
  }

  Dimensions { length, width }
}
