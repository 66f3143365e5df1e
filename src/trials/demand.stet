// The parts that are still wanted, in each way that they can lie, and the most that a piece could
// give of them. Parts and shapes are given by their indexes.
import ../layout { Shop }
import ../order { Count }
import ../parts { Part }
import ../units { Dimensions, Length }
import ./footprint { Footprint }

// A wanted part, lying in one way.
pub data Shape { part: Size, footprint: Footprint, value: Size }

pub type Demand {
  pub readonly parts: [Part],
  pub readonly counts: [Count],
  pub readonly kerf: Length,
  wanted: List<Size>,  // the parts, from the most valuable for its area to the least
  pub readonly shapes: List<Shape>,
  pub readonly least: Footprint,  // no shape is shorter, or narrower
  queues: List<Queue>,            // one for each of `Priority.all`
}

// The wanted parts, in an order to place them in. Each is given by its one or two shapes.
pub type Queue = List<List<Size>>

// Which parts come first in a queue. The dearest are the most valuable for their area.
pub type Priority = widest | largest | longest | dearest

pub fn Demand.new(shop: Shop, counts: [Count]) -> Demand {
  Shop { parts, kerf, .. } = shop
  areas = parts.map(part => Footprint.of(part.size, kerf).area())
  var wanted = List<Size>.filled_by(parts.size, index => index).filter(index => counts[index] > 0)
  wanted.sort_with((a, b) => i128(parts[a].value) * areas[b] > i128(parts[b].value) * areas[a])

  shapes = wanted.flat_map(part => {
    shop.orientations(parts[part]).map(size => {
      Shape { part, footprint: Footprint.of(size, kerf), value: parts[part].value }
    })
  })

  least = Footprint {
    length: shapes.map(shape => shape.footprint.length).min() else 1,
    width: shapes.map(shape => shape.footprint.width).min() else 1,
  }

  queues = Priority.all.map(priority => queue_for(priority, shapes))
  Demand { parts: shop.parts, counts, kerf, wanted, shapes, least, queues }
}

pub fn Demand.footprint(self, size: Dimensions) -> Footprint { Footprint.of(size, @kerf) }

// The shapes have the dearest first, and each part's are together.
fn queue_for(priority: Priority, shapes: [Shape]) -> Queue {
  by_value = indexes(shapes).chunks_by(shape => shapes[shape].part).map(ways => ways.list())
  by_area = by_value.sorted_by(ways => -shapes[ways[0]].footprint.area())
  match priority {
    :widest =>
      by_area.sorted_by(ways => ways.map(shape => -shapes[shape].footprint.width).max() else 0)
    :largest => by_area
    :longest =>
      by_area.sorted_by(ways => ways.map(shape => -shapes[shape].footprint.length).min() else 0)
    :dearest => by_value
  }
}

pub fn Demand.queue(self, priority: Priority) -> read Queue { @queues[Int(priority)] }

fn indexes(shapes: [Shape]) -> List<Size> { List.filled_by(shapes.size, index => index) }

pub fn Demand.shapes_that_fit(self, room: Footprint) -> List<Size> {
  indexes(@shapes).filter(shape => @shapes[shape].footprint.fits_in(room))
}

// No plan within the counts gets more from the piece. It's what the piece's area would be worth if
// it were shared out among the wanted parts that fit, with no waste.
pub fn Demand.ceiling(self, piece: Dimensions) -> Int {
  room = @footprint(piece)
  var area_left = room.area(), value = 0
  for index in @wanted {
    part = @parts[index]
    footprint = @footprint(part.size)
    upright = footprint.count_in(room)
    can_turn = part.grain is :any and part.size.length != part.size.width
    turned = if can_turn { footprint.turned().count_in(room) } else { 0 }

    // A mixture of the two ways can hold more than either does.
    count = if upright > 0 and turned > 0 {
      @counts[index]
    } else {
      min(@counts[index], upright + turned)
    }

    each_takes = footprint.area()
    if count * each_takes > area_left {
      return value
        + (area_left.mul_div(part.value, each_takes, :floor) else panic("it's under the count's"))
    }

    area_left -= count * each_takes
    value += count * part.value
  }

  value
}
