// Small shops to test with, and a plain solver that shares no logic with the real one.
import random
import ./grid { Grid }
import ./layout { Layout, Shop }
import ./parts { Grain, Part }
import ./units { Dimensions }

pub type PartSide = Int where 1 <= it <= 24
pub type PanelSide = Int where 1 <= it <= 48
pub type Price = Int where 1 <= it <= 200
pub type Kerf = Int where 0 <= it <= 4
pub data SmallPart { length: PartSide, width: PartSide, value: Price, grain: Grain }
pub data SmallShop { parts: List<SmallPart>, kerf: Kerf, length: PanelSide, width: PanelSide }

pub fn SmallShop.shop(self) -> Shop {
  parts = List.filled_by(@parts.size, index => {
    SmallPart { length, width, value, grain } = @parts[index]
    Part { name: "p{index}", size: Dimensions { length, width }, value: units.Value(value), grain }
  })

  Shop { parts, kerf: @kerf, largest: Dimensions { length: @length, width: @width } }
}

// A shop whose parts are worth roughly their areas, so that many mixtures of them compete.
pub fn competitive_shop(seed: u64, shortest: units.Side, largest: Dimensions) -> Shop {
  var rng = random.new(seed)
  parts = List.filled_by(12, index => {
    size = Dimensions { length: shortest + rng.below(20), width: shortest + rng.below(20) }
    value = units.Value(size.length * size.width * (90 + rng.below(20)))
    Part { name: "p{index}", size, value, grain: if index % 2 == 0 { :length } else { :any } }
  })

  Shop { parts, kerf: rng.below(4), largest }
}

pub fn scaled(shop: Shop, factor: Int) -> Shop {
  Shop {
    ..shop,
    parts: shop.parts.map(part => Part { ..part, value: units.Value(part.value * factor) }),
  }
}

// The shop, with its values multiplied by the most that still leaves it a grid.
pub fn scaled_to_grid_limit(shop: Shop) -> Shop {
  var low = 1, high = units.max_value / (shop.parts.map(part => Int(part.value)).max() else 1)
  while low < high {
    middle = (low + high + 1) / 2
    if Grid.of(Layout(scaled(shop, middle))) is none { high = middle - 1 } else { low = middle }
  }

  scaled(shop, low)
}

// The best value for each length and width, found by trying every part and every cut.
pub fn best_values(shop: Shop) -> List<List<Int>> {
  var best = List.filled(shop.largest.length + 1, List.filled(shop.largest.width + 1, 0))
  for length in 1..=shop.largest.length {
    for width in 1..=shop.largest.width {
      var value = 0
      for part in shop.parts {
        fits = part.size.length <= length and part.size.width <= width
        fits_turned = part.size.width <= length and part.size.length <= width
        if fits or (fits_turned and part.grain is :any) { value = max(value, part.value) }
      }

      for near in 1..length {
        value = max(value, best[near][width] + best[max(length - near - shop.kerf, 0)][width])
      }

      for near in 1..width {
        value = max(value, best[length][near] + best[length][max(width - near - shop.kerf, 0)])
      }

      best[length][width] = value
    }
  }

  best
}
