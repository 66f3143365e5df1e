import random

type Target = Int where 1 <= it <= 6
type Spread = Int where 1 <= it <= 100

// Values are up to `spread` percent under the best rate, so wastes run from close to far over a
// byte.
fn expect_plain_offers(seed: u64, band: BandSize, target: Size, rate: F64, spread: Spread) {
  var rng = random.new(seed), shelf = Shelf(band, rate), pieces = List<Piece>()
  shelf.close_band()
  for earlier in 1..target {
    for _ in 0..rng.below(80) {
      position = earlier * band + rng.below(band)
      piece = Piece {
        value: worth(edit rng, position, rate, spread),
        position: u16(position),
        across: u8(rng.below(9)),
        limit: if rng.below(2) == 0 { lead_limit } else { limit_for(u16(rng.below(position))) },
      }

      shelf.add(piece)
      pieces.push(piece)
    }

    shelf.close_band()
  }

  size = 1 + rng.below(band)
  var to_beat = no_values(size), scratch = Scratch(), offers = List<Offer>()
  for k in 0..size {
    to_beat[k] = worth(edit rng, target * band + k, rate, spread)
  }

  shelf.search(to_beat, size, edit scratch, edit offers)

  var expected = List<Offer>()
  for lead in pieces.filter(piece => piece.limit == lead_limit) {
    for far in pieces {
      along = Int(lead.position) + far.position - target * band
      value = lead.value + far.value
      is_in_order =
        lead.position / band <= far.position / band and limit_for(lead.position) <= far.limit
      if is_in_order and 0 <= along < size and value > to_beat[along] {
        expected.push(Offer {
          value,
          cut: lead.position,
          along: u8(along),
          across: max(lead.across, far.across),
        })
      }
    }
  }

  expect in_order(offers) == in_order(expected)
}

fn worth(edit rng: random.Rng, position: Int, rate: F64, spread: Spread) -> u32 {
  cents = rate * F64(position) * (1.0 - rng.float() * F64(spread) / 100.0)
  u32(cents.to_int() else panic("it's a small number"))
}

fn in_order(offers: [Offer]) -> List<Offer> {
  offers.sorted_by(offer => (offer.value, offer.cut, offer.along, offer.across))
}

test "a search finds just the pairs that trying every one does" (
  seed: u64,
  band: BandSize,
  target: Target,
  spread: Spread,
) {
  expect_plain_offers(seed, band, target, [0.01, 0.7, 3.0, 999_999.0][Int(seed % 4)], spread)
}

test "so does one among pieces that waste almost nothing" {
  expect_plain_offers(each(1, 2), each(1, 8, 166, 255), 6, each(0.3, 1000.0), 1)
}

test "so does one after pieces have been swept away" {
  expect_plain_offers(3, each(1, 20, 255), each(13, 14, 23, 26), 3.0, 3)
}
