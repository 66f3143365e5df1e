import ./layout { Shop }
import ./model { SmallShop }
import ./parts { Part }

fn grid_for(length: units.Side, value: units.Value, largest_length: units.Side) -> Grid? {
  part = Part { name: "a", size: Dimensions { length, width: 8 }, value, grain: :length }
  other = Part { ..part, name: "b", size: Dimensions { length: 13, width: 8 }, value: 1 }
  Grid.of(Layout(Shop {
    parts: [part, other],
    kerf: 2,
    largest: Dimensions { length: largest_length, width: 30 },
  }))
}

test "positions are in the largest step that measures every part with its kerf" {
  grid = grid_for(8, 6, 35) else panic("it's a small table")
  expect grid.lengths.position(8) == 2 and grid.lengths.position(13) == 3
  expect grid.lengths.indexes == [0, 0, 1, 2, 3, 4, 5, 6] and grid.widths.indexes == [0, 1, 2, 3]
  expect grid.lengths.band_sizes() == [0, 2, 2, 2] and grid.widths.band_sizes() == [0, 1, 1, 1]
  expect grid.density == 3.0
}

test "there's no grid without a part, or for numbers that are too large" {
  expect grid_for(8, 6, 7) is none
  expect grid_for(9, 6, 65_533) is not none and grid_for(9, 6, 65_534) is none
  expect grid_for(8, units.max_value / 6, 35) is none
}

// The corner solver doesn't test its values, so only this keeps it from saving one over the limit.
test "no offcut is worth over the limit if there's a grid" (small: SmallShop) {
  if Grid.of(Layout(small.shop())) is none { return }
  shop = model.scaled_to_grid_limit(small.shop())
  expect model.best_values(shop)[small.length][small.width] <= units.max_value
}
