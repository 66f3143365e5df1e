// Small shops to test with, and a plain solver that shares no logic with the real one.
import random
import ./grid { Grid }
import ./layout { Layout, Shop }
import ./order { Count }
import ./parts { Grain, Part }
import ./plain_report
import ./plan { Plan }
import ./units { Dimensions }

pub type PartSide = Int where 1 <= it <= 24
pub type PanelSide = Int where 1 <= it <= 48
pub type Price = Int where 1 <= it <= 200
pub type Kerf = Int where 0 <= it <= 4
pub data SmallPart { length: PartSide, width: PartSide, value: Price, grain: Grain }
pub data SmallShop { parts: List<SmallPart>, kerf: Kerf, length: PanelSide, width: PanelSide }

pub fn SmallShop.shop(self) -> Shop {
  parts = List.filled_by(@parts.size, index => {
    SmallPart { length, width, value, grain } = @parts[index]
    Part { name: "p{index}", size: Dimensions { length, width }, value: units.Value(value), grain }
  })

  Shop { parts, kerf: @kerf, largest: Dimensions { length: @length, width: @width } }
}

// A shop whose parts are worth roughly their areas, so that many mixtures of them compete.
pub fn competitive_shop(seed: u64, shortest: units.Side, largest: Dimensions) -> Shop {
  var rng = random.new(seed)
  parts = List.filled_by(12, index => {
    size = Dimensions { length: shortest + rng.below(20), width: shortest + rng.below(20) }
    value = units.Value(size.length * size.width * (90 + rng.below(20)))
    Part { name: "p{index}", size, value, grain: if index % 2 == 0 { :length } else { :any } }
  })

  Shop { parts, kerf: rng.below(4), largest }
}

pub fn scaled(shop: Shop, factor: Int) -> Shop {
  Shop {
    ..shop,
    parts: shop.parts.map(part => Part { ..part, value: units.Value(part.value * factor) }),
  }
}

// The shop, with its values multiplied by the most that still leaves it a grid.
pub fn scaled_to_grid_limit(shop: Shop) -> Shop {
  var low = 1, high = units.max_value / (shop.parts.map(part => Int(part.value)).max() else 1)
  while low < high {
    middle = (low + high + 1) / 2
    if Grid.of(Layout(scaled(shop, middle))) is none { high = middle - 1 } else { low = middle }
  }

  scaled(shop, low)
}

// The best value for each length and width, found by trying every part and every cut.
pub fn best_values(shop: Shop) -> List<List<Int>> {
  var best = List.filled(shop.largest.length + 1, List.filled(shop.largest.width + 1, 0))
  for length in 1..=shop.largest.length {
    for width in 1..=shop.largest.width {
      var value = 0
      for part in shop.parts {
        fits = part.size.length <= length and part.size.width <= width
        fits_turned = part.size.width <= length and part.size.length <= width
        if fits or (fits_turned and part.grain is :any) { value = max(value, part.value) }
      }

      for near in 1..length {
        value = max(value, best[near][width] + best[max(length - near - shop.kerf, 0)][width])
      }

      for near in 1..width {
        value = max(value, best[length][near] + best[length][max(width - near - shop.kerf, 0)])
      }

      best[length][width] = value
    }
  }

  best
}

pub type TinySide = Int where 1 <= it <= 7
pub type TinyCount = Int where 0 <= it <= 3

pub data TinyPart {
  length: TinySide,
  width: TinySide,
  value: Price,
  grain: Grain,
  count: TinyCount,
}

pub type TinyKerf = Int where 0 <= it <= 2

// An order that's small enough to try every way of sawing.
pub data TinyOrder { parts: [TinyPart; 3], kerf: TinyKerf }

pub fn TinyOrder.shop(self) -> Shop {
  parts = @parts.map(part => {
    SmallPart { length: part.length, width: part.width, value: part.value, grain: part.grain }
  })

  SmallShop { parts, kerf: @kerf, length: 13, width: 10 }.shop()
}

pub fn TinyOrder.counts(self) -> List<Count> { @parts.map(part => Count(part.count)) }

// How many there are of each of a tiny order's parts.
type Yield = [Int; 3]

// The best value within the counts for each length and width, found by listing all that every part
// and every cut can yield.
pub fn TinyOrder.best_values(self) -> List<List<Int>> {
  Dimensions { length: longest, width: widest } = @shop().largest
  var yields = List.filled(longest + 1, List.filled(widest + 1, Set<Yield>.of([[0, 0, 0]])))
  for length in 1..=longest {
    for width in 1..=widest {
      var found = Set<Yield>.of([[0, 0, 0]])
      for index, part in @parts {
        is_turned = part.grain is :any and part.width == length and part.length == width
        if part.count > 0 and (is_turned or (part.length == length and part.width == width)) {
          found.add([Int(index == 0), Int(index == 1), Int(index == 2)])
        }
      }

      for near in 1..length {
        @add_sums(edit found, yields[near][width], yields[max(length - near - @kerf, 0)][width])
      }

      for near in 1..width {
        @add_sums(edit found, yields[length][near], yields[length][max(width - near - @kerf, 0)])
      }

      yields[length][width] = found
    }
  }

  yields.map(row => row.map(found => found.map(made => @value_of(made)).max() else 0))
}

fn TinyOrder.add_sums(self, edit found: Set<Yield>, near: Set<Yield>, far: Set<Yield>) {
  for a in near {
    for b in far {
      sum = [a[0] + b[0], a[1] + b[1], a[2] + b[2]]
      if sum[0] <= @parts[0].count and sum[1] <= @parts[1].count and sum[2] <= @parts[2].count {
        found.add(sum)
      }
    }
  }
}

fn TinyOrder.value_of(self, made: Yield) -> Int {
  made[0] * @parts[0].value + made[1] * @parts[1].value + made[2] * @parts[2].value
}

// Every offcut that the shop's table covers, with the shorter and narrower ones first.
pub fn every_offcut(shop: Shop) -> List<Dimensions> {
  Dimensions { length, width } = shop.largest
  List.filled_by(length * width, i => Dimensions { length: 1 + i / width, width: 1 + i % width })
}

// The plan's value, once it's been seen to keep within the counts.
pub fn value_within(plan: Plan, counts: [Count]) -> Int {
  for index, quantity in plain_report.quantities_made(plan) { expect quantity <= counts[index] }
  plan.value()
}
