import ../model { Kerf, PanelSide, PartSide }

test "parts need a kerf between each two, and none at the edges" (
  part: PartSide,
  piece: PanelSide,
  kerf: Kerf,
) {
  size = Dimensions { length: part, width: 1 }
  room = Footprint.of(Dimensions { length: piece, width: 1 }, kerf)
  count = Footprint.of(size, kerf).count_in(room)
  expect count * part + (count - 1) * kerf <= piece < (count + 1) * part + count * kerf
  expect Footprint.of(size, kerf).size(kerf) == size
}
