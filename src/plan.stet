// A cutting plan. It can only be changed by sawing a piece in two or by keeping one as a part, so
// its claims hold whatever chose those steps.
import ./layout { Direction }
import ./optimum { is_made_by, worth }
import ./parts { Part }
import ./units { Dimensions, Length, Side }

// `x` and `y` are measured from a corner of the offcut, along the grain and across it.
pub data Piece { x: Length, y: Length, size: Dimensions, fate: Fate = :spare }

pub type Fate = spare | sawn | part(index: Size)

// `at` is the size of the near piece, and the kerf comes out of the far one. There's no far piece
// if the blade takes all that's left. Pieces are given by their indexes.
pub data Cut { piece: Size, direction: Direction, at: Side, near: Size, far: Size? }

pub type Plan {
  pub readonly parts: [Part],
  pub readonly kerf: Length,
  pub readonly offcut: Dimensions,
  pub readonly pieces: List<Piece>,
  pub readonly cuts: List<Cut>,  // in the order that they're made
}
  // The first piece is the whole offcut.
  claim @pieces.size > 0 and is_at(@pieces[0], 0, 0, @offcut.length, @offcut.width)

  // Everything lies inside the offcut.
  claim every piece in @pieces {
    piece.x + piece.size.length <= @offcut.length and piece.y + piece.size.width <= @offcut.width
  }

  // There's room for the blade between any two pieces that the worker ends up with.
  claim every i, a in @pieces {
    every j, b in @pieces {
      if i != j and a.fate is not :sawn and b.fate is not :sawn { are_apart(a, b, @kerf) }
    }
  }

  // Each cut runs from edge to edge, and loses the saw's width.
  claim every cut in @cuts { is_through_cut(cut, @pieces, @kerf) }

  // The list of cuts is all there: each other piece comes from one of them.
  claim every index in 1..@pieces.size {
    any cut in @cuts { cut.near == index or cut.far == index }
  }

  // The cuts can be made in that order, since none is of a piece that's been sawn or that comes
  // later.
  claim every j, later in @cuts {
    every i, cut in @cuts {
      if i < j { cut.piece != later.piece and cut.piece < later.near }
    }
  }
  claim every cut in @cuts { cut.far is none or cut.far == cut.near + 1 }

  // Each part comes out at its listed size, and isn't turned if its grain matters.
  claim every piece in @pieces {
    if piece.fate is :part(index) {
      index < @parts.size and is_made_by(@parts[index], piece.size.length, piece.size.width)
    }
  }

  // No way of sawing can get more from the offcut than it's worth.
  claim prospect(@parts, @kerf, @pieces) <= worth(@parts, @kerf, @offcut.length, @offcut.width)

spec fn are_apart(a: Piece, b: Piece, kerf: Int) -> Bool {
  a.x + a.size.length + kerf <= b.x
    or b.x + b.size.length + kerf <= a.x
    or a.y + a.size.width + kerf <= b.y
    or b.y + b.size.width + kerf <= a.y
}

spec fn is_at(piece: Piece, x: Int, y: Int, length: Int, width: Int) -> Bool {
  piece.x == x and piece.y == y and piece.size.length == length and piece.size.width == width
}

spec fn is_through_cut(cut: Cut, pieces: [Piece], kerf: Int) -> Bool {
  if not cut.piece < cut.near < pieces.size { return false }
  Piece { x, y, size, fate } = pieces[cut.piece]
  lost = cut.at + kerf
  if fate is not :sawn { return false }
  match cut.direction {
    :crosscut => cut.at < size.length
      and is_at(pieces[cut.near], x, y, cut.at, size.width)
      and if cut.far is some(far) {
        far < pieces.size and is_at(pieces[far], x + lost, y, size.length - lost, size.width)
      } else {
        size.length <= lost
      }
    :rip => cut.at < size.width
      and is_at(pieces[cut.near], x, y, size.length, cut.at)
      and if cut.far is some(far) {
        far < pieces.size and is_at(pieces[far], x, y + lost, size.length, size.width - lost)
      } else {
        size.width <= lost
      }
  }
}

// The most that the pieces could yet be worth, if each spare one were sawn as well as it can be.
pub spec fn prospect(parts: [Part], kerf: Length, pieces: [Piece]) -> Int {
  pieces.sum(piece => piece_prospect(parts, kerf, piece))
}

pub spec fn piece_prospect(parts: [Part], kerf: Length, piece: Piece) -> Int {
  if piece.fate is :spare {
    worth(parts, kerf, piece.size.length, piece.size.width)
  } else {
    price(parts, piece)
  }
}

// The listed value of the part that a piece is kept as, or 0 if it isn't kept.
pub spec fn price(parts: [Part], piece: Piece) -> Int {
  if piece.fate is :part(index) and index < parts.size { parts[index].value } else { 0 }
}

// How many of these pieces are kept as that part.
pub spec fn count_made(pieces: [Piece], part: Int) -> Int {
  pieces.count(piece => piece.fate is :part(index) and index == part)
}

// A step that the piece doesn't allow.
pub data Misfit {}

// Room for this many saves most plans from growing their lists.
const usual_cuts = 63

// A plan with no cuts. Its one piece, at index 0, is the offcut.
pub fn Plan.new(parts: [Part], kerf: Length, offcut: Dimensions) -> Plan {
  var pieces = List<Piece>(), cuts = List<Cut>()
  pieces.reserve(2 * usual_cuts + 1)
  cuts.reserve(usual_cuts)
  pieces.push(Piece { x: 0, y: 0, size: offcut })
  Plan { parts, kerf, offcut, pieces, cuts }
}

// The side of the piece along which such a cut is measured.
pub fn Piece.side(self, direction: Direction) -> Side {
  match direction {
    :crosscut => @size.length
    :rip => @size.width
  }
}

// The stretch of the piece from `start` to `end`, between two such cuts.
fn Piece.slice(self, direction: Direction, start: Length, end: Side) -> Piece {
  match direction {
    :crosscut => Piece { x: @x + start, y: @y, size: Dimensions { ..@size, length: end - start } }
    :rip => Piece { x: @x, y: @y + start, size: Dimensions { ..@size, width: end - start } }
  }
}

pub fn Plan.saw(edit self, index: Size, direction: Direction, at: Side) -> Cut {
  require index < @pieces.size, @pieces[index].fate is :spare
  claim fails == (at >= (old @pieces)[index].side(direction))

  piece = @pieces[index]
  end = piece.side(direction)
  if at >= end { fail Misfit {} }

  proof if direction is :crosscut {
    optimum.no_crosscut_is_better(@parts, @kerf, piece.size.length, piece.size.width, at)
  } else {
    optimum.no_rip_is_better(@parts, @kerf, piece.size.length, piece.size.width, at)
  }

  @pieces[index].fate = :sawn
  near = @pieces.size
  @pieces.push(piece.slice(direction, 0, at))

  has_far = at + @kerf < end
  if has_far { @pieces.push(piece.slice(direction, at + @kerf, end)) }

  cut = Cut { piece: index, direction, at, near, far: if has_far { near + 1 } else { none } }
  @cuts.push(cut)
  cut
}

pub fn Plan.keep(edit self, index: Size, part: Size) {
  require index < @pieces.size, @pieces[index].fate is :spare, part < @parts.size
  claim succeeds == is_made_by(@parts[part], @pieces[index].size.length, @pieces[index].size.width)

  if not @parts[part].can_lie_as(@pieces[index].size) { fail Misfit {} }
  @pieces[index].fate = :part(part)
}

// How many parts it makes.
pub spec fn Plan.part_count(self) -> Int { @pieces.count(piece => piece.fate is :part(_)) }

// The listed values of the parts that it makes, added up.
pub spec fn Plan.total(self) -> Int { @pieces.sum(piece => price(@parts, piece)) }

// In cents.
pub fn Plan.value(self) -> Int {
  claim result == @total()
  claim result <= worth(@parts, @kerf, @offcut.length, @offcut.width)

  @pieces.sum(piece => if piece.fate is :part(index) { Int(@parts[index].value) } else { 0 })
}
