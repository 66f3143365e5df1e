// Chooses an offcut's plan when only so many of each part are wanted. Every way to a plan is here.
//
// Each has to keep two rules: a small order gets the best plan within its counts, and with the same
// counts, a larger offcut never gets less. A best plan keeps both, since a larger offcut could
// always be sawn in the same way.
import ./bundles
import ./census
import ./layout { Layout }
import ./order { Count, is_within }
import ./patterns { Patterns }
import ./plan { Plan }
import ./planner { is_for }
import ./search
import ./table_file { TableFile }
import ./tiles { Memo }
import ./trials { trials_in }
import ./trials/demand { Demand }
import ./trials/sawing { plan_of }
import ./units { Dimensions }

// This goes by the counts alone, so an order is of the same kind for every offcut.
type OrderKind = small | small_with_hundreds | large

// The time to solve a small order exactly grows steeply with its largest count. For one small part
// on a whole sheet, it's about 15 ms just below this count, and 9 s for 1,999.
const slow_count = 200

fn kind_of(counts: [Count]) -> OrderKind {
  if not bundles.are_few(counts) { return :large }
  if counts.any(count => count >= slow_count) { :small_with_hundreds } else { :small }
}

// The memo has to be new, or have been used with this table alone.
pub fn plan_within(table: TableFile, counts: [Count], offcut: Dimensions, edit memo: Memo) -> Plan {
  from table, counts
  claim if succeeds { is_for(result, table.layout, offcut) }

  // If the usual plan keeps within the counts, that's the one.
  claim if succeeds {
    any TableFile.best_plan(_, size, _) returned usual {
      size == offcut and (not is_within(usual, counts) or result == usual)
    }
  }

  // No plan beats the usual one, so if it keeps within the counts, it's a best one.
  usual = table.best_plan(offcut, edit memo)
  if is_within(usual, counts) { return usual }

  match kind_of(counts) {
    // This is solved exactly, so it's a best plan.
    :small => bundles.best_plan(table.layout, counts, offcut)

    // So many parts usually all fit, which trials find far sooner. Either way it's a best plan.
    :small_with_hundreds => plan_worth_ceiling(table.layout, counts, offcut)
      else bundles.best_plan(table.layout, counts, offcut)

    // This may not be a best plan, but it's worth as much as any smaller offcut gets.
    :large => large_order_plan(table, counts, offcut, edit memo)
  }
}

// No plan within the counts beats the offcut's ceiling, so a trial that reaches it is a best one.
fn plan_worth_ceiling(layout: Layout, counts: [Count], offcut: Dimensions) -> Plan? {
  from layout
  claim if result is some(plan) { is_for(plan, layout, offcut) }

  demand = Demand(layout.shop, counts)
  (found, ceiling) = (trials_in(demand, offcut), demand.ceiling(offcut))
  plan_of(try found.first_where(trial => trial.value == ceiling), layout, demand, offcut)
}

// A smaller offcut gets either its usual plan or what this function gives. So this one takes the
// better of the search's plan, which never falls as the offcut grows, and the best usual plan of a
// smaller offcut that keeps within the counts.
fn large_order_plan(
  table: TableFile,
  counts: [Count],
  offcut: Dimensions,
  edit memo: Memo,
) -> Plan {
  from table, counts
  claim if succeeds { is_for(result, table.layout, offcut) }

  demand = Demand(table.layout.shop, counts)
  found = search.good_plan(table.layout, demand, offcut)
  smaller = census.best_plan(table, demand, offcut, found.value(), edit memo) else return found
  var patterns = Patterns(table.layout.shop.kerf)
  whole = patterns.add_plan(smaller)
  patterns.plan(whole, table.layout, offcut)
}
