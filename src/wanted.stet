// Chooses an offcut's plan when only so many of each part are wanted.
import ./bundles
import ./census
import ./order { Count, is_within }
import ./patterns { Patterns }
import ./plan { Plan }
import ./planner { is_for }
import ./search
import ./table_file { TableFile }
import ./tiles { Memo }
import ./trials/demand { Demand }
import ./units { Dimensions }

// The memo has to be new, or have been used with this table alone.
pub fn plan_within(table: TableFile, counts: [Count], offcut: Dimensions, edit memo: Memo) -> Plan {
  from table, counts
  claim if succeeds { is_for(result, table.layout, offcut) }

  // If the usual plan keeps within the counts, that's the one.
  claim if succeeds {
    any TableFile.best_plan(_, size, _) returned usual {
      size == offcut and (not is_within(usual, counts) or result == usual)
    }
  }

  usual = table.best_plan(offcut, edit memo)
  if is_within(usual, counts) { return usual }

  demand = Demand(table.layout.shop, counts)
  if bundles.are_few(counts) {
    if bundles.may_be_slow(counts)
        and search.perfect_plan(table.layout, demand, offcut) is some(plan) {
      return plan
    }

    return bundles.best_plan(table.layout, counts, offcut)
  }

  // A smaller offcut whose usual plan keeps within the counts gets it, so this one can't get less.
  found = search.good_plan(table.layout, demand, offcut)
  smaller = census.best_plan(table, demand, offcut, found.value(), edit memo) else return found
  var patterns = Patterns(table.layout.shop.kerf)
  whole = patterns.add_plan(smaller)
  patterns.plan(whole, table.layout, offcut)
}
