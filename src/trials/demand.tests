import ../model { TinyOrder }

test "no way of sawing gets more than the ceiling" (tiny: TinyOrder) {
  (shop, counts, best) = (tiny.shop(), tiny.counts(), tiny.best_values())
  demand = Demand(shop, counts)
  for piece in model.every_offcut(shop) {
    expect demand.ceiling(piece) >= best[piece.length][piece.width]
  }
}
