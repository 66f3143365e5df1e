// Ways of laying parts together, built from the parts up. A pattern is one part, or two smaller
// patterns with a cut between them. Any offcut that it fits in can be sawn to give its parts.
import ./layout { Direction, Layout }
import ./plan { Misfit, Plan }
import ./planner { is_for }
import ./units { Dimensions, Length }

type Content = part(index: Size) | pair(direction: Direction, near: Size, far: Size)

// `size` is the smallest piece that holds it.
type Pattern { size: Dimensions, content: Content }

// Patterns are given by their indexes, and many can share a smaller one.
pub type Patterns { kerf: Length, all: List<Pattern> = [] }

pub fn Patterns.new(kerf: Length) -> Patterns { Patterns { kerf } }

fn Patterns.add(edit self, pattern: Pattern) -> Size {
  @all.push(pattern)
  @all.size - 1
}

// `size` is the way that the part lies.
pub fn Patterns.add_part(edit self, index: Size, size: Dimensions) -> Size {
  @add(Pattern { size, content: :part(index) })
}

// The smaller one goes on the near side, as in the table's plans.
pub fn Patterns.join(edit self, direction: Direction, one: Size, other: Size) -> Size {
  (a, b) = (@all[one].size, @all[other].size)
  (size, is_in_order) = match direction {
    :crosscut => (
      Dimensions { length: a.length + @kerf + b.length, width: max(a.width, b.width) },
      a.length <= b.length,
    )
    :rip => (
      Dimensions { length: max(a.length, b.length), width: a.width + @kerf + b.width },
      a.width <= b.width,
    )
  }

  (near, far) = if is_in_order { (one, other) } else { (other, one) }
  @add(Pattern { size, content: :pair(direction, near, far) })
}

// A line of `count` copies, with such a cut between each two.
pub fn Patterns.repeat(edit self, direction: Direction, one: Size, count: Size) -> Size {
  var line = one
  for _ in 1..count { line = @join(direction, one, line) }
  line
}

// The pattern of the parts that a plan makes, if it makes any.
pub fn Patterns.add_plan(edit self, plan: Plan) -> Size? {
  var held = List<Size?>()
  for piece in plan.pieces {
    held.push(if piece.fate is :part(index) { @add_part(index, piece.size) } else { none })
  }

  for cut in reverse plan.cuts {
    far = if cut.far is some(index) { held[index] } else { none }
    held[cut.piece] = match (held[cut.near], far) {
      (some(one), some(other)) => @join(cut.direction, one, other)
      (one, other) => one else other
    }
  }

  held[0]
}

// Saws the pattern out of the offcut, which it has to fit in. With none, the offcut is left whole.
pub fn Patterns.plan(self, whole: Size?, layout: Layout, offcut: Dimensions) -> Plan {
  from layout
  claim is_for(result, layout, offcut)

  var plan = Plan(layout.shop.parts, layout.shop.kerf, offcut), waiting = List<(Size, Size)>()
  if whole is some(index) { waiting.push((0, index)) }
  while waiting.pop() is some((piece, index)) {
    @take_step(edit plan, piece, index, edit waiting) catch Misfit {} {
      panic("a pattern fits in its piece")
    }
  }

  plan
}

// `waiting` has the pieces that are still to be sawn, each with its pattern, and the next one last.
fn Patterns.take_step(
  self,
  edit plan: Plan,
  piece: Size,
  index: Size,
  edit waiting: List<(Size, Size)>,
) {
  Pattern { size, content } = @all[index]
  if plan.pieces[piece].size.width != size.width {
    return waiting.push((plan.saw(piece, :rip, size.width).near, index))
  }

  if plan.pieces[piece].size.length != size.length {
    return waiting.push((plan.saw(piece, :crosscut, size.length).near, index))
  }

  match content {
    :part(part) => plan.keep(piece, part)
    :pair(direction, near, far) => {
      Dimensions { length, width } = @all[near].size
      cut = plan.saw(piece, direction, if direction is :crosscut { length } else { width })
      waiting.push((cut.far else fail Misfit {}, far))
      waiting.push((cut.near, near))
    }
  }
}
