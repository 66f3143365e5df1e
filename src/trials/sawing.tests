import ../layout { Shop }
import ../model

// The trial is sawn out of a piece of just the size that it says it needs.
pub fn expect_sound(shop: Shop, demand: Demand, trial: Trial) {
  expect trial.fits_in(demand.footprint(shop.largest))
  piece = trial.extent.size(shop.kerf) else Dimensions { length: 1, width: 1 }
  expect model.value_within(plan_of(trial, Layout(shop), demand, piece), demand.counts)
    == trial.value
}
