// The best plans of one strip of the table, and the search for pairs that are worth joining.
//
// Sizes here are *positions*: a side with one kerf added, in steps of the largest unit that
// measures every part. So two pieces' positions add up to that of the piece that they're cut from.
// *Along* is the direction in which they add, and *across* is the other, in which a strip is a few
// positions wide and a pair needs only the larger of its two.
//
// A *lead* is a piece that can't be divided along the strip without loss. The shortest best cut of
// any piece gives a lead, and leaves a piece whose own cut is no shorter. Few such pairs beat the
// plans that are known already. To find those, each piece has a *waste*: its position, less what
// its value would need at the best part's rate. Wastes add too, and once the least in a block has
// been taken off they fit in a byte, so one lead is tried against 64 pieces at once. That test
// never turns down a pair that matters, and the few that pass it are checked exactly.
part proofs/shelf, proofs/shelf_search

import masks

pub const max_band = 255

// The positions along a strip are solved in bands of this size. It's no more than any part's
// position, so both halves of a piece are in earlier bands than the piece.
pub type BandSize = Int where 1 <= it <= max_band

// `across` counts from the start of its band. `limit` is a `limit_for` its shortest best cut.
pub data Piece { value: u32, position: u16, across: u8, limit: u8 }

pub const lead_limit = u8(255)

// A rough size for a cut. Rounding only lets a few needless pairs through.
pub inline fn limit_for(cut: u16) -> u8 { u8(min(cut >> 4, lead_limit - 1)) }

// False if it's of no use to any pair that ends at this position or later. A lead always may be.
inline fn Piece.may_reach(self, position: Size) -> Bool {
  (@limit >= lead_limit - 1) | (Int(@position) + ((Int(@limit) + 1) << 4) > position)
}

// A plan for a cell of the tile that's being solved. `cut` is the position of its lead.
pub data Offer { value: u32, cut: u16, along: u8, across: u8 }

// A value for each position of a band. Any byte can index it, with room for a vector after that.
pub type Values = [u32; 288]

// Zeros, up to the end of the table.
pub fn no_values(size: BandSize) -> Values {
  claim every at in 0..288 {
    result[at] == if at < size { 0 } else { u32.max_value() }
  }

  var values: Values = [u32.max_value(); 288]
  values[..size].fill(0)
  values
}

const lanes = 64

// Up to 64 pieces of one band. Their wastes are counted from `least_waste`.
type Block { leads: u64, first: u32, least_waste: i32, count: u8, least_lead_waste: u8 }

// A lead, and a bit for each piece from `far` on that passed the rough test with it.
type Hit { mask: u64, lead: u32, far: u32 }

// Space that one search after another can use.
pub type Scratch { hits: List<Hit> = [], pub readonly effort: Int = 0 }

pub fn Scratch.new() -> Scratch { Scratch {} }

pub type Shelf {
  pub readonly band: BandSize,
  gauge: Gauge,
  pub readonly pieces: List<Piece> = [],
  blocks: List<Block> = [],
  swept: Size = 0,               // the bands before this won't be swept again
  band_starts: List<u32> = [0],  // for each band, its first block

  // For each block, its pieces' wastes, then their places in the band, and then their limits. A
  // vector is loaded whole, so there's padding at the end.
  lane_bytes: List<u8> = List.filled(lanes, u8(0)),
}

// Measures waste, in units of which a band has about 256 to 512.
type Gauge {
  per_position: Int where 1 <= it <= 256,
  per_cent: u32,  // times 2 to the power of `shift`
  shift: Int where 0 <= it < 64,
}

// Rounding down makes the wastes of two pieces add up to that of their sum, or one more.
inline fn Gauge.waste(self, place: u8, value: u32) -> Int {
  claim result == @waste_at(place, value)

  Int(place) * @per_position - Int((u64(value) * u64(@per_cent)) >> (@shift + 1))
}

// No piece in the strip may be worth more than `cents_per_position` for each position along it.
pub fn Shelf.new(band: BandSize, cents_per_position: F64) -> Shelf {
  claim result.is_closed()
    and result.band == band
    and result.target() == 0
    and result.pieces.size == 0

  per_position = 256.ceil_div(band)
  var per_cent = 2.0 * F64(per_position) / cents_per_position, shift = 0
  while per_cent < F64(1 << 30) and shift < 62 {
    per_cent *= 2.0
    shift += 1
  }

  // A lower rate than the true one would only make the test less sharp.
  gauge = Gauge { per_position, per_cent: u32(per_cent.to_int_clamped(0, 1 << 31)), shift }
  Shelf { band, gauge }
}

// Adds a piece of the band that's being solved.
pub inline fn Shelf.add(edit self, piece: Piece) {
  proved require @is_open(), @target() * @band <= piece.position < (@target() + 1) * @band
  claim @is_open()
    and @pieces == old @pieces + [piece]
    and @target() == old @target()
    and @band == old @band

  @pieces.push(piece)
}

// Makes the pieces that have been added ready to search, and moves on to the next band.
pub fn Shelf.close_band(edit self) {
  proved require @is_open()
  claim @is_closed() and @target() == old @target() + 1 and @band == old @band
  claim is_swept(old @pieces, @pieces, @target() * @band)

  @index_band(@pieces.size)
  if @band_starts.size - 1 >= @swept + sweep_bands + young_bands { @sweep() }
}

// Whether `after` has just some of the pieces, and all those that a pair which ends at `origin` or
// later may use.
pub spec fn is_swept(before: [Piece], after: [Piece], origin: Int) -> Bool {
  (every piece in after { before.has(piece) })
    and every piece in before { piece.is_spent(origin) or after.has(piece) }
}

pub spec fn Piece.is_spent(self, origin: Int) -> Bool {
  @limit < lead_limit - 1 and @position + 16 * (@limit + 1) <= origin
}

// A sweep covers at least this many new bands, and the youngest are swept again by the next.
const sweep_bands = 10
const young_bands = 3

// A piece that isn't a lead is of no more use once every lead that it may follow is too short to
// reach the band that's being solved. That's about half of them, after a few bands.
fn Shelf.sweep(edit self) {
  proved require @is_closed(), @swept <= @target()
  claim @is_closed() and @target() == old @target() and @band == old @band
  claim is_swept(old @pieces, @pieces, @target() * @band)

  spec before = self
  proof bands_are_in_order(before)
  target = @band_starts.size - 1
  first_block = Int(@band_starts[@swept])
  first = @first_piece(@swept)
  var ends = List<Size>(), kept = first
  for band in @swept..target {
    invariant ends.size == band - @swept and identical(self, Shelf { ..before, pieces: @pieces })
    invariant is_packed_down(before, @pieces, ends, kept, before.band_start(band))

    (start, end) = (@first_piece(band), @first_piece(band + 1))
    for index in start..end {
      invariant is_packed_down(before, @pieces, ends, kept, index)

      piece = copy @pieces[index]
      @pieces[kept] = piece
      kept += Int(piece.may_reach(target * @band))
    }

    ends.push(kept)
  }

  spec packed = @pieces
  @pieces.truncate(kept)
  @blocks.truncate(first_block)
  @band_starts.truncate(@swept + 1)
  @lane_bytes.truncate(3 * first + lanes)
  proof truncating_keeps_order(before, packed, self, ends, kept)
  spec (swept, pieces) = (@swept, @pieces)
  for done, end in ends {
    invariant @is_indexed()
      and @target() == swept + done
      and @band == before.band
      and @pieces == pieces
    invariant @indexed() == if done == 0 { first } else { ends[done - 1] }

    @index_band(end)
  }

  @swept = target - young_bands
  prove @is_indexed()
}

inline fn Shelf.first_piece(self, band: Size) -> Size {
  if @blocks.get(@band_starts[band]) is some(block) { Int(block.first) } else { @pieces.size }
}

// Makes the blocks of the next band, whose pieces end at `end`.
simd fn Shelf.index_band(edit self, end: Size) {
  proved require @is_indexed(), @indexed() <= end <= @pieces.size
  proved require every index in @indexed()..end { @pieces[index].position / @band == @target() }
  claim @is_indexed() and @indexed() == end and @target() == old @target() + 1
  claim @pieces == old @pieces and @band == old @band and @swept == old @swept

  origin = (@band_starts.size - 1) * @band
  var first = (@lane_bytes.size - lanes) / 3
  while first < end {
    count = min(end - first, lanes)
    spec earlier = self

    @index_block(first, count, origin)
    proof one_more_block(earlier, self)
    first += count
  }

  @band_starts.push(u32(@blocks.size))
}

inline fn Shelf.index_block(edit self, first: Size, count: Size, origin: Size) {
  proved require 0 < count <= lanes,
    @lane_bytes.size == 3 * first + lanes,
    first + count <= @pieces.size
  proved require every index in first..first + count {
    @pieces[index].position - origin == @pieces[index].position % @band
  }

  claim has_one_more_block(old self, self)
    and @blocks[@blocks.size - 1].first == first
    and @blocks[@blocks.size - 1].count == count

  gauge = @gauge
  var places = [u8(0); lanes], limits = [u8(0); lanes], full_wastes = [0; lanes]
  var least = Int.max_value()
  for k, piece in @pieces[first..first + count] {
    places[k] = u8(piece.position - origin)
    limits[k] = piece.limit
    full_wastes[k] = gauge.waste(places[k], piece.value)
    least = min(least, full_wastes[k])
  }

  var wastes = [u8(0); lanes], least_lead_waste = u8(255)
  for k in 0..lanes { wastes[k] = u8((full_wastes[k] - least).clamp(0, 255)) }
  for k in 0..lanes {
    invariant every i in 0..k {
      if limits[i] == lead_limit { least_lead_waste <= wastes[i] }
    }

    least_lead_waste = min(least_lead_waste, if limits[k] == lead_limit { wastes[k] } else { 255 })
  }

  @lane_bytes.grow_by(3 * count, 0)
  edit bytes = @lane_bytes[3 * first..]
  bytes[..lanes].copy_from(wastes)
  bytes[count..count + lanes].copy_from(places)
  bytes[2 * count..2 * count + lanes].copy_from(limits)
  block = Block {
    leads: masks.bitmask_x64(k => limits[k] == lead_limit),
    first: u32(first),
    least_waste: i32(least + origin * gauge.per_position),
    count: u8(count),
    least_lead_waste,
  }

  prove every k in 0..count {
    wastes[k] + block.least_waste
      <= gauge.waste_at(@pieces[first + k].position, @pieces[first + k].value)
  }

  @blocks.push(block)
}

// Whether it's a lead and a piece that may follow it, which together beat the value where they end.
pub spec fn Shelf.is_worth_joining(
  self,
  lead: Piece,
  far: Piece,
  to_beat: Values,
  size: BandSize,
) -> Bool {
  along = lead.position + far.position - @target() * @band
  lead.limit == lead_limit
    and @band <= lead.position <= far.position
    and limit_for(lead.position) <= far.limit
    and 0 <= along < size
    and lead.value + far.value > to_beat[along]
}

pub spec fn Shelf.is_join(self, offer: Offer, lead: Piece, far: Piece) -> Bool {
  offer.value == lead.value + far.value
    and offer.cut == lead.position
    and offer.across == max(lead.across, far.across)
    and @target() * @band + offer.along == lead.position + far.position
}

// Whether it joins two of the pieces, and beats the value where they end.
pub spec fn Shelf.is_real(self, offer: Offer, to_beat: Values) -> Bool {
  opaque

  offer.value > to_beat[offer.along] and any lead in @pieces {
    any far in @pieces { @is_join(offer, lead, far) }
  }
}

pub spec fn Shelf.has_offered_all(self, to_beat: Values, size: BandSize, offers: [Offer]) -> Bool {
  opaque

  every lead in @pieces {
    every far in @pieces {
      if @is_worth_joining(lead, far, to_beat, size) {
        any offer in offers { @is_join(offer, lead, far) }
      }
    }
  }
}

// Adds an offer for each pair that ends in the band that's being solved, and beats the value there.
// The table may end after `size` positions of it, and the values past those must be unbeatable.
pub fn Shelf.search(
  self,
  to_beat: Values,
  size: BandSize,
  edit scratch: Scratch,
  edit offers: List<Offer>,
) {
  proved require @is_closed(), size <= @band
  claim (old offers).is_prefix_of(offers)
  claim every index in old offers.size..offers.size { @is_real(offers[index], to_beat) }

  // The rough test misses nothing, at whatever rate the gauge measures waste.
  claim @has_offered_all(to_beat, size, offers)

  hit_count = @find_hits(to_beat, size, edit scratch)
  @check_hits(to_beat, edit scratch, hit_count, edit offers)
}

inline fn lanes_at(bytes: [u8], at: Size) -> [u8; lanes] {
  claim at + lanes <= bytes.size and every k in 0..lanes { result[k] == bytes[at + k] }

  var row = [u8(0); lanes]
  from = bytes[at..at + lanes]
  for k in 0..lanes { row[k] = from[k] }
  row
}

// Returns the most that a pair may waste anywhere in the band, and for each four positions, how
// much less than that it may waste there.
inline fn Shelf.allowances(self, to_beat: Values, size: BandSize) -> (Int, [u8; lanes]) {
  claim @allows(to_beat, size, result.0, result.1)

  nothing = -(1 << 40)
  gauge = @gauge
  var wastes = [0; 256], groups = [0; lanes], most = nothing, shortfalls = [u8(0); lanes]
  for k in 0..256 {
    wastes[k] = if k < size { gauge.waste(u8(k), to_beat[k]) } else { nothing }
  }

  for k in 0..lanes {
    groups[k] =
      max(max(wastes[4 * k], wastes[4 * k + 1]), max(wastes[4 * k + 2], wastes[4 * k + 3]))
  }

  for k in 0..lanes { most = max(most, groups[k]) }
  for k in 0..lanes { shortfalls[k] = u8((most - groups[k]).clamp(0, 255)) }
  prove every k in 0..lanes { groups[k] + shortfalls[k] <= most }
  (most + (@band_starts.size - 1) * @band * gauge.per_position + 1, shortfalls)
}

// The rough test. Returns the number of hits that it left in `scratch`.
simd fn Shelf.find_hits(self, to_beat: Values, size: BandSize, edit scratch: Scratch) -> Size {
  proved require @is_closed(), size <= @band
  claim @has_hit_leads(to_beat, size, scratch.hits, result, @pieces.size)

  // A shelf has seldom stayed in the cache since its last search.
  for at in 0..@blocks.size by 2 { @blocks.prefetch(at) }
  for at in 0..@lane_bytes.size by 64 { @lane_bytes.prefetch(at) }

  (most_waste, shortfalls) = @allowances(to_beat, size)
  target = @band_starts.size - 1
  bytes = @lane_bytes[..]
  blocks = @blocks[..]
  pieces = @pieces[..]
  starts = @band_starts[..]
  band = u8(@band)
  var hit_count = 0, effort = 0

  // A lead in band b pairs with a piece in band `target - b`, or in the one before if their places
  // add up to more than a band.
  proof search_begins(self, to_beat, size, scratch.hits)
  for lead_band in 1..target / 2 + 1 {
    lead_origin = u16(lead_band * @band)
    carry_end = Int(starts[target - lead_band])
    far_start = Int(starts[max(lead_band, target - lead_band - 1)])
    far_end = Int(starts[target - lead_band + 1])
    for number in Int(starts[lead_band])..Int(starts[lead_band + 1]) {
      leads = blocks[number]
      proof block_begins(self, to_beat, size, scratch.hits, hit_count, lead_band, number)
      if leads.leads == 0 { continue }
      lead_wastes = lanes_at(bytes, 3 * Int(leads.first))
      lead_places = lanes_at(bytes, 3 * Int(leads.first) + leads.count)
      var lead_cuts = [u8(0); lanes]
      for k in 0..lanes {
        lead_cuts[k] = limit_for(lead_origin.saturating_add(u16(lead_places[k])))
      }

      for far in far_start..far_end {
        invariant @has_hit_leads(to_beat, size, scratch.hits, hit_count, leads.first)
        invariant @has_hit_block(
          to_beat,
          size,
          scratch.hits,
          hit_count,
          leads,
          block_start(blocks, far),
        )

        fars = blocks[far]
        room = most_waste - leads.least_waste - fars.least_waste
        effort += 1
        spec (earlier, earlier_count) = (scratch.hits, hit_count)
        spec trial = Trial { shelf: self, to_beat, size, leads, fars }
        proof wanted_pairs_pass(trial, most_waste, shortfalls, lead_band, number, far)
        if room >= leads.least_lead_waste {
          if scratch.hits.size < hit_count + lanes {
            scratch.hits.grow_by(1024, Hit { mask: 0, lead: 0, far: 0 })
          }

          edit hits = scratch.hits[hit_count..hit_count + lanes]
          lead_lanes = Leads { wastes: lead_wastes, places: lead_places, cuts: lead_cuts }
          hit_count += try_blocks(
            bytes,
            pieces,
            band,
            shortfalls,
            leads,
            lead_lanes,
            fars,
            room,
            far < carry_end,
            edit hits,
            proof_only(trial),
          )
        }

        proof one_more_trial(trial, earlier, earlier_count, scratch.hits, hit_count)
      }

      proof block_ends(self, to_beat, size, scratch.hits, hit_count, lead_band, number)
    }
  }

  proof search_ends(self, to_beat, size, scratch.hits, hit_count)
  scratch.effort += 4 * effort
  hit_count
}

// A block's lanes, for trying its leads.
type Leads { wastes: [u8; lanes], places: [u8; lanes], cuts: [u8; lanes] }

// Tries each lead of one block against all of another block. Returns the number of hits.
inline fn try_blocks(
  bytes: [u8],
  pieces: [Piece],
  band: u8,
  shortfalls: [u8; lanes],
  leads: Block,
  lead_lanes: Leads,
  fars: Block,
  room: Int,
  carries: Bool,
  edit hits: [Hit],
  trial: ProofOnly<Trial>,
) -> Size {
  proved require trial.leads == leads,
    trial.fars == fars,
    trial.shelf.lane_bytes == bytes,
    trial.shelf.band == band
  proved require trial.wanted_pairs_pass(shortfalls, room, carries), trial.has_lanes(lead_lanes)
  claim result <= hits.size and trial.has_hit(hits, 0, result, 0)

  // A byte's 255 stands for any waste from there up.
  low_room = u8(min(room, 255))
  high_room = u8(min(room - low_room, 255))
  var rooms = [u8(0); lanes]
  for k in 0..lanes {
    rooms[k] = low_room.saturating_sub(lead_lanes.wastes[k]).saturating_add(high_room)
  }

  var waiting = leads.leads & masks.bitmask_x64(k => lead_lanes.wastes[k] <= low_room)

  wastes = lanes_at(bytes, 3 * Int(fars.first))
  places = lanes_at(bytes, 3 * Int(fars.first) + fars.count)
  limits = lanes_at(bytes, 3 * Int(fars.first) + 2 * Int(fars.count))
  filled = ~u64(0) >> ((lanes - fars.count) & 63)

  // Places are taken modulo 256, where taking off a carry may go below 0.
  must_carry = if carries { ~u64(0) } else { u64(0) }
  var carry_from = [u8(0); lanes], shifted = [u8(0); lanes]
  for k in 0..lanes {
    carry_from[k] = band -% places[k]
    shifted[k] = places[k] -% (band & u8.wrap(must_carry))
  }

  prove every k in 0..lanes {
    carry_from[k] == band -% places[k]
      and shifted[k] == if carries { places[k] -% band } else { places[k] }
  }

  var found = 0
  while waiting != 0 {
    invariant 0 <= found <= hits.size and trial.has_hit(hits, 0, found, waiting)

    spec (earlier, was_found, was_waiting) = (hits, found, waiting)
    lead = waiting.trailing_zeros() & 63
    waiting = masks.clear_first_set_bit(waiting)
    place = lead_lanes.places[lead]
    allowed = rooms[lead]
    cut = lead_lanes.cuts[lead]
    var needs = [u8(0); lanes]
    for k in 0..lanes {
      needs[k] = shortfalls[Int((shifted[k] +% place) >> 2)].saturating_add(wastes[k])
    }

    in_band = masks.bitmask_x64(k => place < carry_from[k]) ^ must_carry
    in_order = masks.bitmask_x64(k => cut <= limits[k])
    in_room = masks.bitmask_x64(k => needs[k] <= allowed)
    mask = in_room & in_band & in_order & filled
    prove every k in 0..lanes {
      if trial.is_wanted(lead, k) { has_bit(mask, k) }
    } by {
      prove trial.passes(shortfalls, room, carries, lead, k)
      prove place == trial.byte(leads, 1, lead) and places[k] == trial.byte(fars, 1, k)
      prove shifted[k] +% place == place + places[k] - if carries { Int(band) } else { 0 }
      prove has_bit(in_room, k) and has_bit(in_order, k)
    }

    hits[found] = Hit { mask, lead: leads.first + u32(lead), far: fars.first }
    found += Int(mask != 0)
    proof one_more_lead(trial, earlier, was_found, was_waiting, hits, found, waiting, lead)
    pieces.prefetch(Int(leads.first) + lead)
    pieces.prefetch(Int(fars.first) + mask.trailing_zeros())
  }

  found
}

// The exact test. Each round takes one pair from every hit, so that nothing has to branch.
simd fn Shelf.check_hits(
  self,
  to_beat: Values,
  edit scratch: Scratch,
  hit_count: Size,
  edit offers: List<Offer>,
) {
  claim @has_real_offers(to_beat, old offers, offers, offers.size)
  claim @is_checking(to_beat, old scratch.hits, hit_count, [], 0, 0, 0, offers, offers.size)

  spec (found, given) = (scratch.hits, offers)
  origin = (@band_starts.size - 1) * @band
  pieces = @pieces[..]
  var count = hit_count, offer_count = offers.size
  while count > 0 {
    // Each pair that passed the rough test has been checked, or is in the first `count` hits.
    invariant count >= 0
      and @is_checking(to_beat, found, hit_count, scratch.hits, 0, 0, count, offers, offer_count)

    spec (all_hits, earlier_offers) = (scratch.hits, offers)
    scratch.effort += count
    offers.grow_to(offer_count + count, Offer { value: 0, cut: 0, along: 0, across: 0 })
    edit hits = scratch.hits[..count]
    edit out = offers[..]
    var kept = 0
    proof checking_moves(
      self,
      to_beat,
      found,
      hit_count,
      all_hits,
      0,
      0,
      count,
      earlier_offers,
      offer_count,
      hits,
      count,
      out,
    )
    for index in 0..hits.size {
      spec (was_hits, was_kept, was_out, was_count) = (hits, kept, out, offer_count)
      Hit { mask, lead: lead_index, far: first_far } = copy hits[index]
      lead = pieces[lead_index]
      far = pieces[Int(first_far) + mask.trailing_zeros()]
      along = u8(Int(lead.position) + far.position - origin)
      value = lead.value + far.value
      out[offer_count] = Offer {
        value,
        cut: lead.position,
        along,
        across: max(lead.across, far.across),
      }

      offer_count += Int(value > to_beat[along])

      rest = masks.clear_first_set_bit(mask)
      hits[kept] = Hit { mask: rest, lead: lead_index, far: first_far }
      kept += Int(rest != 0)
      proof one_more_pair(
        self, to_beat, found, hit_count, was_hits, was_kept, index, was_out, was_count, hits, kept,
        out, offer_count,
      )
    }

    spec (last_hits, last_out) = (hits, out)
    proof checking_moves(
      self, to_beat, found, hit_count, last_hits, kept, count, count, last_out, offer_count,
      scratch.hits, kept, offers,
    )
    count = kept
  }

  offers.truncate(offer_count)
}
