// The best plan for a small order. A *bundle* is a choice of how many to make of each part. Every
// bundle gets the tightest patterns that hold it, by joining those of each two that add up to it.
import ./layout { Direction, Layout }
import ./order { Count }
import ./patterns { Patterns }
import ./plan { Plan }
import ./planner { is_for }
import ./units { Dimensions, Length }

// An order that has no more bundles than this always gets the best plan.
const max_bundles = 2000

pub fn are_few(counts: [Count]) -> Bool {
  var bundles = 1
  for count in counts {
    bundles *= count + 1
    if bundles > max_bundles { return false }
  }

  true
}

// A bundle's number has a digit for each wanted part, so two that add up to it have numbers that do
// too. `unit` is the number of the bundle that's just one of the part.
type Digit { part: Size, count: Count, unit: Size }

fn Digit.of(self, bundle: Size) -> Size { bundle / @unit % (@count + 1) }

// The bundles that have no more of any part than this one has, in order from the empty one.
fn portions(digits: [Digit], bundle: Size) -> List<Size> {
  var found: List<Size> = [0]
  for digit in digits {
    lower = found.size
    for i in 0..lower * digit.of(bundle) { found.push(found[i] + digit.unit) }
  }

  found
}

type Fit { length: Size, width: Size, pattern: Size }

// A bundle's patterns that fit in the offcut, each longer and narrower than the one before.
type Front = List<Fit>

type Join { width: Size, direction: Direction, one: Size, other: Size }

// Collects the joins for one bundle.
type Joiner {
  offcut: Dimensions,
  kerf: Length,
  narrowest: List<Join?>,    // for each length
  lengths: List<Size> = [],  // those that have one
}

inline fn Joiner.offer(edit self, length: Size, join: Join) {
  if length > @offcut.length or join.width > @offcut.width { return }
  if @narrowest[length] is some(rival) {
    if rival.width <= join.width { return }
  } else {
    @lengths.push(length)
  }

  @narrowest[length] = join
}

// End to end, a pair only gets narrower if its wider half does. Side by side, it only gets shorter
// if its longer half does. So each takes one walk along the two fronts.
fn Joiner.join(edit self, ones: [Fit], others: [Fit]) {
  var i = 0, j = 0
  while i < ones.size and j < others.size {
    (a, b) = (ones[i], others[j])
    width = max(a.width, b.width)
    @offer(a.length + @kerf + b.length, Join {
      width,
      direction: :crosscut,
      one: a.pattern,
      other: b.pattern,
    })

    i += Int(a.width == width)
    j += Int(b.width == width)
  }

  (i, j) = (ones.size - 1, others.size - 1)
  while i >= 0 and j >= 0 {
    (a, b) = (ones[i], others[j])
    length = max(a.length, b.length)
    @offer(length, Join {
      width: a.width + @kerf + b.width,
      direction: :rip,
      one: a.pattern,
      other: b.pattern,
    })

    i -= Int(a.length == length)
    j -= Int(b.length == length)
  }
}

// Makes patterns of the tightest joins, and starts afresh.
fn Joiner.take_front(edit self, edit patterns: Patterns) -> Front {
  var front: Front = []
  for length in @lengths.take().sorted() {
    Join { width, direction, one, other } = @narrowest[length].take() else panic("it was offered")
    if front.last() is some(shorter) and shorter.width <= width { continue }
    front.push(Fit { length, width, pattern: patterns.join(direction, one, other) })
  }

  front
}

fn front_of_part(layout: Layout, part: Size, offcut: Dimensions, edit patterns: Patterns) -> Front {
  var sizes = layout.shop.parts[part].orientations().filter(size => size.fits_in(offcut))
  sizes.sort_by(size => size.length)
  sizes.dedup()
  sizes.map(size => {
    Fit { length: size.length, width: size.width, pattern: patterns.add_part(part, size) }
  })
}

// The most valuable plan that makes no more of any part than its count.
pub fn best_plan(layout: Layout, counts: [Count], offcut: Dimensions) -> Plan {
  require are_few(counts)
  claim is_for(result, layout, offcut)

  var digits = List<Digit>(), bundle_count = 1
  for part, count in counts {
    if count > 0 { digits.push(Digit { part, count, unit: bundle_count }) }
    bundle_count *= count + 1
  }

  kerf = layout.shop.kerf
  var joiner = Joiner { offcut, kerf, narrowest: List.filled(offcut.length + 1, none) }
  var patterns = Patterns(kerf), fronts: List<Front> = [[]], best: Size? = none, best_value = 0
  for bundle in 1..bundle_count {
    if digits.first_where(digit => digit.unit == bundle) is some(single) {
      fronts.push(front_of_part(layout, single.part, offcut, edit patterns))
    } else {
      for portion in portions(digits, bundle) {
        if 0 < portion <= bundle / 2 { joiner.join(fronts[portion], fronts[bundle - portion]) }
      }

      fronts.push(joiner.take_front(edit patterns))
    }

    tightest = fronts[bundle].min_by(fit => fit.length * fit.width) else continue
    value = digits.sum(digit => digit.of(bundle) * layout.shop.parts[digit.part].value)
    if value > best_value { (best, best_value) = (tightest.pattern, value) }
  }

  patterns.plan(best, layout, offcut)
}
