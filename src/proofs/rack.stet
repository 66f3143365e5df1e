// What a shelf has to hold, and why searching such a shelf finds every corner that starts with a
// cut along it.
part of tile_solver

// The strip that a shelf is for, from `first` up to `end`, in a band that starts at `origin`.
spec data Rack { sheet: Sheet, direction: Direction, origin: Int, first: Int, end: Int }

spec fn Rack.is_right(self) -> Bool {
  other = if @direction is :crosscut { @sheet.grid.widths } else { @sheet.grid.lengths }
  @sheet.is_right() and 0 <= @origin <= @first and @end <= other.indexes.size
}

spec fn Rack.band(self) -> Int { @sheet.ruler(@direction).band }

spec fn Rack.size(self) -> Int { @sheet.ruler(@direction).indexes.size }

spec fn Rack.value(self, along: Int, across: Int) -> Int {
  @sheet.value_along(@direction, along, across)
}

spec fn Rack.rises(self, along: Int, across: Int) -> Bool {
  @value(along, across) > @value(along - 1, across)
}

// Where a piece or an offer is. A strip of rows also has the pieces of the row below it.
spec fn Rack.across(self, place: Int) -> Int {
  if @direction is :crosscut { max(@origin + place, @first - 1) } else { @origin + place }
}

// A limit needn't be for the shortest best cut, so long as it's for one of them.
spec fn is_limit(
  sheet: Sheet,
  direction: Direction,
  along: Int,
  across: Int,
  value: Int,
  limit: Int,
) -> Bool {
  opaque

  limit == lead_limit or any cut in 1..along {
    limit == min(cut / 16, lead_limit - 1) and sheet.is_cut(direction, along, across, cut, value)
  }
}

proof fn limit_stays(
  sheet: Sheet,
  direction: Direction,
  along: Int,
  across: Int,
  wider: Int,
  value: Int,
  limit: Int,
) {
  require is_limit(sheet, direction, along, across, value, limit), across <= wider
  claim is_limit(sheet, direction, along, wider, value, limit)
}

spec fn Rack.is_piece(self, piece: Piece) -> Bool {
  across = @across(piece.across)
  across < @end
    and piece.position > 0
    and piece.value <= @value(piece.position, across)
    and is_limit(@sheet, @direction, piece.position, across, piece.value, piece.limit)
}

spec fn Rack.stands_for(self, piece: Piece, along: Int, across: Int) -> Bool {
  piece.position == along
    and piece.value >= @value(along, across)
    and @across(piece.across) <= across
}

spec fn Rack.has_piece(self, pieces: [Piece], along: Int, across: Int) -> Bool {
  any piece in pieces { @stands_for(piece, along, across) }
}

// Whether it has a best cut that's shorter than any lead which could take it as far as `reach`.
spec fn Rack.is_spent(self, along: Int, across: Int, reach: Int) -> Bool {
  any cut in 1..along {
    along + cut < reach and @sheet.is_cut(@direction, along, across, cut, @value(along, across))
  }
}

// Whether every size before `reach` that's worth more than a shorter one is there, or is spent.
spec fn Rack.is_stocked(self, pieces: [Piece], reach: Int) -> Bool {
  opaque

  (every piece in pieces { @is_piece(piece) }) and every across in @first..@end {
    every along in 0..min(reach, @size()) {
      if @rises(along, across) {
        @has_piece(pieces, along, across) or @is_spent(along, across, reach)
      }
    }
  }
}

spec fn Rack.is_filling(self, pieces: Shelf, target: Int) -> Bool {
  pieces.is_open()
    and pieces.band == @band()
    and pieces.target() == target
    and @is_stocked(pieces.pieces, target * @band())
}

spec fn Rack.is_filled(self, pieces: Shelf, target: Int) -> Bool {
  @is_filling(pieces, target) and pieces.is_closed()
}

proof fn adding_keeps_stock(rack: Rack, pieces: [Piece], piece: Piece, reach: Int) {
  require rack.is_stocked(pieces, reach), rack.is_piece(piece)
  claim rack.is_stocked(pieces + [piece], reach)
}

proof fn closing_keeps_stock(rack: Rack, before: [Piece], after: [Piece], reach: Int) {
  spec next = reach + rack.band()

  require rack.is_stocked(before, reach), shelf.is_swept(before, after, next)
  require every across in rack.first..rack.end {
    every along in reach..min(next, rack.size()) {
      if rack.rises(along, across) { rack.has_piece(before, along, across) }
    }
  }

  claim rack.is_stocked(after, next)

  prove every across in rack.first..rack.end {
    every along in 0..min(next, rack.size()) {
      every piece in before {
        if rack.stands_for(piece, along, across) and piece.is_spent(next) {
          rack.is_spent(along, across, next)
        }
      }
    }
  } by {
    limit_stays(
      rack.sheet,
      rack.direction,
      along,
      rack.across(piece.across),
      across,
      piece.value,
      piece.limit,
    )
  }
}

spec fn has_offer(offers: [Offer], along: Int, across: Int, value: Int) -> Bool {
  any offer in offers {
    offer.along == along and offer.across == across and offer.value >= value
  }
}

proof fn offer_is_cut(rack: Rack, pieces: Shelf, to_beat: Values, offer: Offer) {
  spec along = pieces.target() * rack.band() + offer.along
  spec across = rack.across(offer.across)

  require rack.is_right(), rack.is_filled(pieces, pieces.target()), pieces.is_real(offer, to_beat)

  claim rack.sheet.is_cut(rack.direction, along, across, offer.cut, offer.value)
  claim across < rack.end and to_beat[offer.along] < offer.value <= rack.value(along, across)

  unfold rack.is_stocked(pieces.pieces, pieces.target() * rack.band())
  prove every lead in pieces.pieces {
    every far in pieces.pieces {
      if pieces.is_join(offer, lead, far) {
        rack.sheet.is_cut(rack.direction, along, across, offer.cut, offer.value)
          and across < rack.end
      }
    }
  }

  values_add(rack.sheet, rack.direction, offer.cut, along - offer.cut, across)
}

// A corner in the band that's being solved, whose value beats the one that the search was given.
spec fn Rack.is_sought(
  self,
  pieces: Shelf,
  to_beat: Values,
  size: BandSize,
  along: Int,
  across: Int,
) -> Bool {
  place = along - pieces.target() * @band()
  @is_right()
    and @is_filled(pieces, pieces.target())
    and 0 <= place < size <= @band()
    and along < @size()
    and @first <= across < @end
    and @rises(along, across)
    and @value(along, across) > max(@value(along, across - 1), to_beat[place])
}

proof fn corner_is_offered(
  rack: Rack,
  pieces: Shelf,
  to_beat: Values,
  size: BandSize,
  offers: [Offer],
  along: Int,
  across: Int,
) {
  spec value = rack.value(along, across)

  require rack.is_sought(pieces, to_beat, size, along, across),
    pieces.has_offered_all(to_beat, size, offers)
  require rack.sheet.has_best_cut(rack.direction, along, across)

  claim has_offer(offers, along - pieces.target() * rack.band(), across - rack.origin, value)

  prove every cut in 1..along {
    if rack.sheet.is_cut(rack.direction, along, across, cut, value) {
      has_offer(offers, along - pieces.target() * rack.band(), across - rack.origin, value)
    }
  } by {
    cut_is_offered(rack, pieces, to_beat, size, offers, along, across, cut)
  }
}

// Either this cut's own pair is offered, or there's a shorter best cut.
proof fn cut_is_offered(
  rack: Rack,
  pieces: Shelf,
  to_beat: Values,
  size: BandSize,
  offers: [Offer],
  along: Int,
  across: Int,
  cut: Int,
) {
  spec value = rack.value(along, across)

  require rack.is_sought(pieces, to_beat, size, along, across),
    pieces.has_offered_all(to_beat, size, offers)
  require rack.sheet.is_cut(rack.direction, along, across, cut, value)

  claim has_offer(offers, along - pieces.target() * rack.band(), across - rack.origin, value)

  decreases cut

  prove every shorter in 1..cut {
    if rack.sheet.is_cut(rack.direction, along, across, shorter, value) {
      has_offer(offers, along - pieces.target() * rack.band(), across - rack.origin, value)
    }
  } by {
    cut_is_offered(rack, pieces, to_beat, size, offers, along, across, shorter)
  }

  if rack.is_shortest_cut(along, across, cut) {
    shortest_cut_is_offered(rack, pieces, to_beat, size, offers, along, across, cut)
  }
}

spec fn Rack.is_shortest_cut(self, along: Int, across: Int, cut: Int) -> Bool {
  value = @value(along, across)
  @sheet.is_cut(@direction, along, across, cut, value)
    and every shorter in 1..cut { not @sheet.is_cut(@direction, along, across, shorter, value) }
}

// A best cut of either half is a best cut of the whole.
proof fn half_has_no_shorter_cut(rack: Rack, along: Int, across: Int, cut: Int, half: Int) {
  require rack.is_right(),
    rack.is_shortest_cut(along, across, cut),
    half == cut or half == along - cut
  claim every shorter in 1..cut {
    not rack.sheet.is_cut(rack.direction, half, across, shorter, rack.value(half, across))
  } by {
    values_add(rack.sheet, rack.direction, half - shorter, along - half, across)
  }
}

proof fn half_is_shelved(
  rack: Rack,
  pieces: Shelf,
  to_beat: Values,
  size: BandSize,
  along: Int,
  across: Int,
  cut: Int,
  half: Int,
) {
  require rack.is_sought(pieces, to_beat, size, along, across),
    rack.is_shortest_cut(along, across, cut),
    half == cut or half == along - cut
  claim rack.band() <= cut <= along - cut and rack.has_piece(pieces.pieces, half, across)

  reach = pieces.target() * rack.band()
  (sheet, direction) = (rack.sheet, rack.direction)
  values_add(sheet, direction, cut, along - cut - 1, across)
  prove rack.rises(cut, across) and rack.rises(along - cut, across)
  if direction is :crosscut {
    first_band_is_worthless(sheet, cut, across)
  } else {
    first_band_is_worthless(sheet, across, cut)
  }

  half_has_no_shorter_cut(rack, along, across, cut, half)

  prove not rack.is_spent(half, across, reach)
}

proof fn limit_is_no_shorter(rack: Rack, along: Int, across: Int, cut: Int, piece: Piece) {
  require rack.is_right(),
    rack.is_shortest_cut(along, across, cut),
    piece.position == cut or piece.position == along - cut
  require rack.is_piece(piece), rack.stands_for(piece, piece.position, across)
  claim piece.limit >= min(cut / 16, lead_limit - 1)
    and (piece.position != cut or piece.limit == lead_limit)

  half_has_no_shorter_cut(rack, along, across, cut, piece.position)
}

proof fn shortest_cut_is_offered(
  rack: Rack,
  pieces: Shelf,
  to_beat: Values,
  size: BandSize,
  offers: [Offer],
  along: Int,
  across: Int,
  cut: Int,
) {
  spec value = rack.value(along, across)
  spec place = along - pieces.target() * rack.band()

  require rack.is_sought(pieces, to_beat, size, along, across),
    pieces.has_offered_all(to_beat, size, offers)
  require rack.is_shortest_cut(along, across, cut)

  claim has_offer(offers, place, across - rack.origin, value)

  half_is_shelved(rack, pieces, to_beat, size, along, across, cut, cut)
  half_is_shelved(rack, pieces, to_beat, size, along, across, cut, along - cut)

  prove every lead in pieces.pieces {
    every far in pieces.pieces {
      if rack.stands_for(lead, cut, across) and rack.stands_for(far, along - cut, across) {
        has_offer(offers, place, across - rack.origin, value)
      }
    }
  } by {
    limit_is_no_shorter(rack, along, across, cut, lead)
    limit_is_no_shorter(rack, along, across, cut, far)
    wider = rack.across(max(lead.across, far.across))
    values_add(rack.sheet, rack.direction, cut, along - cut, wider)
  }
}
