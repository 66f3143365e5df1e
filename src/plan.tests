import ./plain_report

fn size(length: Side, width: Side) -> Dimensions { Dimensions { length, width } }

const slat = Part { name: "slat", size: size(40, 10), value: 7, grain: :length }
const stock: List<Part> = [slat, Part { ..slat, name: "cleat", value: 2, grain: :any }]

// The kerf is 3.
fn plan_for(offcut: Dimensions) -> Plan { Plan(stock, 3, offcut) }

test "the kerf comes out of the far piece" {
  var plan = plan_for(size(100, 50))
  _ = plan.saw(0, :crosscut, 40)
  expect plan.saw(2, :rip, 10) == Cut { piece: 2, direction: :rip, at: 10, near: 3, far: 4 }
  expect plan.pieces.filter(piece => piece.fate is :spare) == [
    Piece { x: 0, y: 0, size: size(40, 50) },
    Piece { x: 43, y: 0, size: size(57, 10) },
    Piece { x: 43, y: 13, size: size(57, 37) },
  ]
}

test "a cut within a kerf of the edge leaves no far piece, and one at the edge isn't a cut" {
  var plan = plan_for(size(100, 50))
  expect plan.saw(0, :crosscut, 100) fails Misfit {}
  expect plan.saw(0, :rip, 50) fails Misfit {}
  expect plan.saw(0, :crosscut, each(97, 99)).far is none
}

test "only a piece of the right size, with the right grain, is a part" {
  var plan = plan_for(size(53, 40))
  _ = plan.saw(0, :crosscut, 10)
  expect plan.keep(1, 0) fails Misfit {}
  plan.keep(1, 1)

  expect plan.keep(2, 0) fails Misfit {}
  _ = plan.saw(2, :rip, 10)
  plan.keep(3, 0)
  expect plain_report.quantities_made(plan) == [1, 1] and plan.value() == 9
}
