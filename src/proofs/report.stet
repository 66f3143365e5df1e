// Why the printer's own tally of the parts adds up to the plan's value.
part of report

spec fn are_kept(kept: [Size], pieces: [Piece], part_count: Size) -> Bool {
  every index in 0..part_count { kept.count_of(index + 1) == count_made(pieces, index) }
}

spec fn lists_each_once(made: [Size], quantities: [Size]) -> Bool {
  (every index in made { index < quantities.size and quantities[index] > 0 })
    and (every index, quantity in quantities { quantity == 0 or made.has(index) })
    and every j in 0..made.size {
      every i in 0..j { made[i] != made[j] }
    }
}

// Whether these say how many of each part the plan makes, and which parts it makes at all.
spec fn is_tally(plan: Plan, quantities: [Size], made: [Size]) -> Bool {
  quantities.size == plan.parts.size
    and lists_each_once(made, quantities)
    and every index, quantity in quantities { quantity == count_made(plan.pieces, index) }
}

proof fn one_more_piece(before: [Size], after: [Size], pieces: [Piece], k: Int, part_count: Size) {
  require 0 <= k < pieces.size, are_kept(before, pieces[..k], part_count)
  require if pieces[k].fate is :part(index) {
    after == before + [index + 1]
  } else {
    after == before
  }

  claim are_kept(after, pieces[..k + 1], part_count)
}

spec fn value_made(parts: [Part], pieces: [Piece], index: Int) -> Int {
  if parts.get(index) is some(part) { count_made(pieces, index) * part.value } else { 0 }
}

proof fn tally_has_total(plan: Plan, quantities: [Size], made: [Size]) {
  require is_tally(plan, quantities, made)
  claim made.sum(index => quantities[index] * plan.parts[index].value) == plan.total()

  parts_add_up(plan.parts, plan.pieces, made)
}

proof fn parts_add_up(parts: [Part], pieces: [Piece], made: [Size]) {
  require every j in 0..made.size {
    every i in 0..j { made[i] != made[j] }
  }

  require every piece in pieces {
    if piece.fate is :part(index) { made.has(index) }
  }

  claim made.sum(index => value_made(parts, pieces, index))
    == pieces.sum(piece => price(parts, piece))
  decreases pieces.size

  if pieces.size == 0 { return }

  (earlier, last) = (pieces[..pieces.size - 1], pieces[pieces.size - 1])
  parts_add_up(parts, earlier, made)
  prove every index in made {
    value_made(parts, pieces, index)
      == value_made(parts, earlier, index)
        + if last.fate is :part(kept) and kept == index { price(parts, last) } else { 0 }
  }
}

proof fn tally_has_part_count(plan: Plan, quantities: [Size], made: [Size]) {
  require is_tally(plan, quantities, made)
  claim made.sum(index => quantities[index]) == plan.part_count()
  claim made.is_empty() == (plan.part_count() == 0)

  counts_add_up(plan.pieces, made)
}

proof fn counts_add_up(pieces: [Piece], made: [Size]) {
  require every j in 0..made.size {
    every i in 0..j { made[i] != made[j] }
  }

  require every piece in pieces {
    if piece.fate is :part(index) { made.has(index) }
  }

  claim made.sum(index => count_made(pieces, index))
    == pieces.count(piece => piece.fate is :part(_))
  decreases pieces.size

  if pieces.size == 0 { return }

  (earlier, last) = (pieces[..pieces.size - 1], pieces[pieces.size - 1])
  counts_add_up(earlier, made)
}
