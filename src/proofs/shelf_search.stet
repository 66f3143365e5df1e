// Why the rough test lets through every pair that's worth joining, and the exact one offers them.
part of shelf

// Rounding down loses at most one unit in a sum, whatever the rate.
proof fn credits_add(gauge: Gauge, a: u32, b: u32, beaten: u32) {
  require a + b > beaten
  claim gauge.credit(a) + gauge.credit(b) + 1 >= gauge.credit(beaten)
}

spec fn Shelf.allows(
  self,
  to_beat: Values,
  size: BandSize,
  most_waste: Int,
  shortfalls: [u8; lanes],
) -> Bool {
  every along in 0..size {
    @gauge.waste_at(@target() * @band + along, to_beat[along]) + 1 + shortfalls[along / 4]
      <= most_waste
  }
}

spec fn Shelf.is_wanted(self, to_beat: Values, size: BandSize, lead: Int, far: Int) -> Bool {
  opaque

  claim if result { 0 <= lead < @pieces.size and 0 <= far < @pieces.size }

  0 <= lead < @pieces.size
    and 0 <= far < @pieces.size
    and @is_worth_joining(@pieces[lead], @pieces[far], to_beat, size)
}

spec fn Hit.has(self, lead: Int, far: Int) -> Bool { @lead == lead and has_bit(@mask, far - @far) }

spec fn is_hit(hits: [Hit], start: Int, end: Int, lead: Int, far: Int) -> Bool {
  any index in start..end { 0 <= index < hits.size and hits[index].has(lead, far) }
}

// Whether there's a hit for every wanted pair whose lead comes before `end`.
spec fn Shelf.has_hit_leads(
  self,
  to_beat: Values,
  size: BandSize,
  hits: [Hit],
  count: Int,
  end: Int,
) -> Bool {
  opaque

  claim if result { 0 <= count <= hits.size }

  0 <= count <= hits.size and every lead in 0..end {
    every far in 0..@pieces.size {
      if @is_wanted(to_beat, size, lead, far) { is_hit(hits, 0, count, lead, far) }
    }
  }
}

// The same for the leads of one block, and the far pieces before `end`.
spec fn Shelf.has_hit_block(
  self,
  to_beat: Values,
  size: BandSize,
  hits: [Hit],
  count: Int,
  leads: Block,
  end: Int,
) -> Bool {
  opaque

  every lead in leads.first..leads.first + leads.count {
    every far in 0..end {
      if @is_wanted(to_beat, size, lead, far) { is_hit(hits, 0, count, lead, far) }
    }
  }
}

// One block of leads against one block of far pieces.
spec data Trial { shelf: Shelf, to_beat: Values, size: BandSize, leads: Block, fars: Block }

spec fn Trial.is_wanted(self, lead: Int, far: Int) -> Bool {
  0 <= lead < @leads.count
    and 0 <= far < @fars.count
    and @shelf.is_wanted(@to_beat, @size, @leads.first + lead, @fars.first + far)
}

// A block's waste, place or limit, for row 0, 1 or 2.
spec fn Trial.byte(self, block: Block, row: Int, lane: Int) -> Int {
  @shelf.lane_bytes.get(3 * block.first + row * block.count + lane) else 0
}

spec fn Trial.cut(self, lead: Int) -> Int {
  if @shelf.pieces.get(@leads.first + lead) is some(piece) { limit_for(piece.position) } else { 0 }
}

spec fn Trial.has_lanes(self, lead_lanes: Leads) -> Bool {
  @leads.count <= lanes and @fars.count <= lanes and every k in 0..@leads.count {
    lead_lanes.wastes[k] == @byte(@leads, 0, k)
      and lead_lanes.places[k] == @byte(@leads, 1, k)
      and lead_lanes.cuts[k] == @cut(k)
  }
}

// The rough test, in numbers that have no limit.
spec fn Trial.passes(
  self,
  shortfalls: [u8; lanes],
  room: Int,
  carries: Bool,
  lead: Int,
  far: Int,
) -> Bool {
  band = @shelf.band
  (lead_place, far_place) = (@byte(@leads, 1, lead), @byte(@fars, 1, far))
  along = lead_place + far_place - if carries { band } else { 0 }
  has_bit(@leads.leads, lead)
    and @leads.least_lead_waste <= @byte(@leads, 0, lead)
    and lead_place < band
    and far_place < band
    and 0 <= along < band
    and @cut(lead) <= @byte(@fars, 2, far)
    and @byte(@leads, 0, lead) + @byte(@fars, 0, far) + shortfalls[along / 4] <= room
}

spec fn Trial.wanted_pairs_pass(self, shortfalls: [u8; lanes], room: Int, carries: Bool) -> Bool {
  every lead in 0..lanes {
    every far in 0..lanes {
      if @is_wanted(lead, far) { @passes(shortfalls, room, carries, lead, far) }
    }
  }
}

// Whether every wanted pair has a hit, or else a lead that's still waiting.
spec fn Trial.has_hit(self, hits: [Hit], start: Int, end: Int, waiting: u64) -> Bool {
  every lead in 0..lanes {
    every far in 0..lanes {
      if @is_wanted(lead, far) {
        has_bit(waiting, lead) or is_hit(hits, start, end, @leads.first + lead, @fars.first + far)
      }
    }
  }
}

spec fn Shelf.is_in_band(self, number: Int, band: Int) -> Bool {
  0 <= band < @target() and @band_starts[band] <= number < @band_starts[band + 1]
}

proof fn block_has_band(shelf: Shelf, number: Int, band: Int) {
  require shelf.is_closed(), shelf.is_in_band(number, band)
  claim number < shelf.blocks.size and {
    block = shelf.blocks[number]
    block.first == block_start(shelf.blocks, number)
      and block.count <= lanes
      and block.first + block.count <= shelf.pieces.size
      and is_block(block, shelf.pieces, shelf.lane_bytes, shelf.band, shelf.gauge)
      and every k in 0..block.count {
        position = shelf.pieces[block.first + k].position
        position / shelf.band == band and position == band * shelf.band + position % shelf.band
      }
  }

  blocks_are_in_order(shelf)
}

proof fn search_begins(shelf: Shelf, to_beat: Values, size: BandSize, hits: [Hit]) {
  require shelf.is_closed(), size <= shelf.band
  claim shelf.has_hit_leads(to_beat, size, hits, 0, shelf.band_start(1))
}

proof fn search_ends(shelf: Shelf, to_beat: Values, size: BandSize, hits: [Hit], count: Int) {
  spec end = shelf.band_start(shelf.target() / 2 + 1)

  require shelf.is_closed(),
    size <= shelf.band,
    shelf.has_hit_leads(to_beat, size, hits, count, end)

  claim shelf.has_hit_leads(to_beat, size, hits, count, shelf.pieces.size)

  prove every lead in end..shelf.pieces.size {
    every far in 0..shelf.pieces.size { not shelf.is_wanted(to_beat, size, lead, far) }
  }
}

proof fn block_begins(
  shelf: Shelf,
  to_beat: Values,
  size: BandSize,
  hits: [Hit],
  count: Int,
  band: Int,
  number: Int,
) {
  spec far_start = shelf.band_start(max(band, shelf.target() - band - 1))

  require shelf.is_closed(),
    size <= shelf.band,
    shelf.is_in_band(number, band),
    number < shelf.blocks.size,
    0 < band <= shelf.target() / 2
  require shelf.has_hit_leads(to_beat, size, hits, count, block_start(shelf.blocks, number))

  claim shelf.blocks[number].first == block_start(shelf.blocks, number)
    and shelf.blocks[number].count <= lanes
  claim shelf.has_hit_block(to_beat, size, hits, count, shelf.blocks[number], far_start)
  claim if shelf.blocks[number].leads == 0 {
    shelf.has_hit_leads(to_beat, size, hits, count, block_start(shelf.blocks, number + 1))
  }

  claim shelf.band_starts[max(band, shelf.target() - band - 1)]
    <= shelf.band_starts[shelf.target() - band + 1]
  claim every k in 0..shelf.blocks[number].count {
    block = shelf.blocks[number]
    block.first + k < shelf.pieces.size
      and 3 * block.first + block.count + k < shelf.lane_bytes.size
      and shelf.pieces[block.first + k].position
        == band * shelf.band + shelf.lane_bytes[3 * block.first + block.count + k]
  }

  block_has_band(shelf, number, band)
}

proof fn block_ends(
  shelf: Shelf,
  to_beat: Values,
  size: BandSize,
  hits: [Hit],
  count: Int,
  band: Int,
  number: Int,
) {
  spec far_end = shelf.band_start(shelf.target() - band + 1)

  require shelf.is_closed(),
    size <= shelf.band,
    shelf.is_in_band(number, band),
    number < shelf.blocks.size,
    0 < band
  require shelf.has_hit_leads(to_beat, size, hits, count, shelf.blocks[number].first)
  require shelf.has_hit_block(to_beat, size, hits, count, shelf.blocks[number], far_end)

  claim shelf.has_hit_leads(to_beat, size, hits, count, block_start(shelf.blocks, number + 1))

  block_has_band(shelf, number, band)
}

proof fn wanted_pairs_pass(
  trial: Trial,
  most_waste: Int,
  shortfalls: [u8; lanes],
  band: Int,
  number: Int,
  far_number: Int,
) {
  spec shelf = trial.shelf
  spec target = shelf.target()
  spec room = most_waste - trial.leads.least_waste - trial.fars.least_waste

  require shelf.is_closed(),
    trial.size <= shelf.band,
    shelf.allows(trial.to_beat, trial.size, most_waste, shortfalls)
  require 0 < band <= target / 2,
    shelf.is_in_band(number, band),
    number < shelf.blocks.size,
    trial.leads == shelf.blocks[number]
  require shelf.band_starts[max(band, target - band - 1)]
    <= far_number
    < shelf.band_starts[target - band + 1]
  require far_number < shelf.blocks.size, trial.fars == shelf.blocks[far_number]

  claim trial.wanted_pairs_pass(shortfalls, room, far_number < shelf.band_starts[target - band])
  claim trial.fars.first == block_start(shelf.blocks, far_number) and trial.fars.count <= lanes

  carries = far_number < shelf.band_starts[target - band]
  far_band = target - band - Int(carries)
  block_has_band(shelf, number, band)
  block_has_band(shelf, far_number, far_band)
  prove every lead in 0..lanes {
    every far in 0..lanes {
      if trial.is_wanted(lead, far) { trial.passes(shortfalls, room, carries, lead, far) }
    }
  } by {
    wanted_pair_passes(trial, most_waste, shortfalls, carries, band, far_band, lead, far)
  }
}

proof fn wanted_pair_passes(
  trial: Trial,
  most_waste: Int,
  shortfalls: [u8; lanes],
  carries: Bool,
  band: Int,
  far_band: Int,
  lead: Int,
  far: Int,
) {
  spec shelf = trial.shelf
  spec near_piece = shelf.pieces[trial.leads.first + lead]
  spec far_piece = shelf.pieces[trial.fars.first + far]

  require trial.is_wanted(lead, far),
    trial.size <= shelf.band,
    shelf.allows(trial.to_beat, trial.size, most_waste, shortfalls)
  require is_block(trial.leads, shelf.pieces, shelf.lane_bytes, shelf.band, shelf.gauge)
  require is_block(trial.fars, shelf.pieces, shelf.lane_bytes, shelf.band, shelf.gauge)
  require near_piece.position == band * shelf.band + near_piece.position % shelf.band
  require far_piece.position == far_band * shelf.band + far_piece.position % shelf.band
  require band + far_band + Int(carries) == shelf.target()

  claim trial.passes(
    shortfalls,
    most_waste - trial.leads.least_waste - trial.fars.least_waste,
    carries,
    lead,
    far,
  )

  along = near_piece.position + far_piece.position - shelf.target() * shelf.band
  prove along
    == trial.byte(trial.leads, 1, lead)
      + trial.byte(trial.fars, 1, far)
      - if carries { shelf.band } else { 0 }
  credits_add(shelf.gauge, near_piece.value, far_piece.value, trial.to_beat[along])
}

proof fn one_more_lead(
  trial: Trial,
  before: [Hit],
  was_found: Int,
  was_waiting: u64,
  after: [Hit],
  found: Int,
  waiting: u64,
  lead: Int,
) {
  require trial.has_hit(before, 0, was_found, was_waiting),
    0 <= was_found < before.size,
    after.size == before.size
  require every index in 0..was_found { after[index] == before[index] }
  require every k in 0..lanes {
    if has_bit(was_waiting, k) { k == lead or has_bit(waiting, k) }
  }

  require found == was_found + Int(after[was_found].mask != 0),
    after[was_found].lead == trial.leads.first + lead,
    after[was_found].far == trial.fars.first
  require every k in 0..lanes {
    if trial.is_wanted(lead, k) { has_bit(after[was_found].mask, k) }
  }

  claim trial.has_hit(after, 0, found, waiting)
}

proof fn one_more_trial(trial: Trial, before: [Hit], was_count: Int, after: [Hit], count: Int) {
  spec shelf = trial.shelf

  require shelf.has_hit_leads(trial.to_beat, trial.size, before, was_count, trial.leads.first)
  require shelf.has_hit_block(
    trial.to_beat, trial.size, before, was_count, trial.leads, trial.fars.first,
  )
  require was_count <= count <= after.size,
    every index in 0..was_count { after[index] == before[index] }
  require trial.leads.count <= lanes,
    trial.fars.count <= lanes,
    trial.has_hit(after[was_count..min(was_count + lanes, after.size)], 0, count - was_count, 0)

  claim shelf.has_hit_leads(trial.to_beat, trial.size, after, count, trial.leads.first)
  claim shelf.has_hit_block(
    trial.to_beat,
    trial.size,
    after,
    count,
    trial.leads,
    trial.fars.first + trial.fars.count,
  )
}

spec fn Shelf.has_real_offers(
  self,
  to_beat: Values,
  given: [Offer],
  offers: [Offer],
  count: Int,
) -> Bool {
  given.size <= count <= offers.size and every index in 0..count {
    if index < given.size {
      offers[index] == given[index]
    } else {
      @is_real(offers[index], to_beat)
    }
  }
}

spec fn Shelf.is_offered(self, offers: [Offer], count: Int, lead: Int, far: Int) -> Bool {
  0 <= lead < @pieces.size and 0 <= far < @pieces.size and any index in 0..count {
    index < offers.size and @is_join(offers[index], @pieces[lead], @pieces[far])
  }
}

spec fn Shelf.beats(self, to_beat: Values, lead: Int, far: Int) -> Bool {
  0 <= lead < @pieces.size and 0 <= far < @pieces.size and {
    along = @pieces[lead].position + @pieces[far].position - @target() * @band
    0 <= along < 256 and @pieces[lead].value + @pieces[far].value > to_beat[along]
  }
}

// Whether each pair that was found, and beats its value, has been offered or is still in a hit:
// one of the first `kept`, or one from `next` up to `end`.
spec fn Shelf.is_checking(
  self,
  to_beat: Values,
  found: [Hit],
  found_count: Int,
  hits: [Hit],
  kept: Int,
  next: Int,
  end: Int,
  offers: [Offer],
  count: Int,
) -> Bool {
  opaque

  every lead in 0..@pieces.size {
    every far in 0..@pieces.size {
      if @beats(to_beat, lead, far) and is_hit(found, 0, found_count, lead, far) {
        @is_offered(offers, count, lead, far)
          or is_hit(hits, 0, kept, lead, far)
          or is_hit(hits, next, end, lead, far)
      }
    }
  }
}

proof fn checking_moves(
  shelf: Shelf,
  to_beat: Values,
  found: [Hit],
  found_count: Int,
  hits: [Hit],
  kept: Int,
  next: Int,
  end: Int,
  offers: [Offer],
  count: Int,
  new_hits: [Hit],
  new_end: Int,
  new_offers: [Offer],
) {
  require shelf.is_checking(to_beat, found, found_count, hits, kept, next, end, offers, count)
  require 0 <= next,
    kept <= new_end,
    next == end or end <= new_end,
    new_end <= min(hits.size, new_hits.size),
    count <= min(offers.size, new_offers.size)
  require every index in 0..new_end { new_hits[index] == hits[index] },
    every index in 0..count { new_offers[index] == offers[index] }
  claim shelf.is_checking(to_beat, found, found_count, new_hits, 0, 0, new_end, new_offers, count)
}

proof fn one_more_pair(
  shelf: Shelf,
  to_beat: Values,
  found: [Hit],
  found_count: Int,
  was_hits: [Hit],
  was_kept: Int,
  next: Int,
  was_offers: [Offer],
  was_count: Int,
  hits: [Hit],
  kept: Int,
  offers: [Offer],
  count: Int,
) {
  spec hit = was_hits[next]
  spec far = hit.far + hit.mask.trailing_zeros()
  spec rest = masks.clear_first_set_bit(hit.mask)

  require 0 <= was_kept <= next < was_hits.size,
    0 <= was_count < was_offers.size,
    offers.size == was_offers.size
  require shelf.is_checking(
    to_beat, found, found_count, was_hits, was_kept, next, was_hits.size, was_offers, was_count,
  )
  require hits == was_hits.with_item_at(was_kept, Hit { ..hit, mask: rest }),
    kept == was_kept + Int(rest != 0)
  require every index in 0..was_count { offers[index] == was_offers[index] }
  require hit.lead < shelf.pieces.size,
    far < shelf.pieces.size,
    shelf.is_join(offers[was_count], shelf.pieces[hit.lead], shelf.pieces[far])
  require count == was_count + Int(shelf.beats(to_beat, hit.lead, far))

  claim shelf.is_checking(
    to_beat,
    found,
    found_count,
    hits,
    kept,
    next + 1,
    hits.size,
    offers,
    count,
  )

  prove every k in 0..lanes {
    if has_bit(hit.mask, k) {
      k == hit.mask.trailing_zeros() or (has_bit(rest, k) and rest != 0)
    }
  }

  prove every lead in 0..shelf.pieces.size {
    every other in 0..shelf.pieces.size {
      if shelf.beats(to_beat, lead, other) and hit.has(lead, other) {
        shelf.is_offered(offers, count, lead, other) or is_hit(hits, 0, kept, lead, other)
      }
    }
  }
}
