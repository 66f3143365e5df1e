// How a shelf's blocks describe its pieces, and why adding, closing and sweeping keep that so.
part of shelf

// The band that's being solved.
pub spec fn Shelf.target(self) -> Int { @band_starts.size - 1 }

// Whether every piece is ready to search.
pub spec fn Shelf.is_closed(self) -> Bool {
  @is_indexed() and @indexed() == @pieces.size and @swept <= @target()
}

// Whether every piece is, or else is in the band that's being solved.
pub spec fn Shelf.is_open(self) -> Bool {
  @is_indexed()
    and @indexed() <= @pieces.size
    and @swept <= @target()
    and every index in @indexed()..@pieces.size { @pieces[index].position / @band == @target() }
}

spec fn Gauge.credit(self, value: Int) -> Int {
  opaque

  (value * @per_cent) >> (@shift + 1)
}

spec fn Gauge.waste_at(self, position: Int, value: Int) -> Int {
  position * @per_position - @credit(value)
}

// The index of a block's first piece, or of the piece after the last block.
spec fn block_start(blocks: [Block], number: Int) -> Int {
  claim result >= 0

  if 0 < number <= blocks.size { blocks[number - 1].first + blocks[number - 1].count } else { 0 }
}

spec fn Shelf.indexed(self) -> Int { block_start(@blocks, @blocks.size) }

spec fn Shelf.band_start(self, band: Int) -> Int {
  block_start(@blocks, @band_starts.get(band) else 0)
}

// A waste may be understated, which only lets more pairs through.
spec fn is_block(block: Block, pieces: [Piece], bytes: [u8], band: BandSize, gauge: Gauge) -> Bool {
  opaque

  Block { first, count, .. } = block
  0 < count <= lanes
    and first + count <= pieces.size
    and 3 * (first + count) <= bytes.size
    and every k in 0..count {
      piece = pieces[first + k]
      waste = bytes[3 * first + k]
      waste + block.least_waste <= gauge.waste_at(piece.position, piece.value)
        and bytes[3 * first + count + k] == piece.position % band
        and bytes[3 * first + 2 * count + k] == piece.limit
        and (piece.limit != lead_limit
          or (has_bit(block.leads, k) and block.least_lead_waste <= waste))
    }
}

spec fn Shelf.has_right_blocks(self) -> Bool {
  @lane_bytes.size == 3 * @indexed() + lanes
    and @indexed() <= @pieces.size
    and every number, block in @blocks {
      block.first == block_start(@blocks, number)
        and block.first + block.count <= @indexed()
        and is_block(block, @pieces, @lane_bytes, @band, @gauge)
    }
}

spec fn Shelf.has_right_bands(self) -> Bool {
  @target() >= 0
    and @band_starts[0] == 0
    and @band_starts[@target()] == @blocks.size
    and (every later in 0..=@target() {
      every band in 0..=later { @band_starts[band] <= @band_starts[later] }
    })
    and every band in 0..=@target() {
      every index in 0..@indexed() {
        index < @pieces.size
          and (index < @band_start(band)) == (@pieces[index].position / @band < band)
      }
    }
}

spec fn Shelf.is_indexed(self) -> Bool {
  opaque

  claim if result { @indexed() <= @pieces.size and @target() >= 0 }

  @has_right_blocks() and @has_right_bands()
}

proof fn blocks_are_in_order(shelf: Shelf) {
  require shelf.has_right_blocks()
  claim every later in 0..=shelf.blocks.size {
    every number in 0..=later {
      block_start(shelf.blocks, number) <= block_start(shelf.blocks, later)
    }
  }
}

proof fn bands_are_in_order(shelf: Shelf) {
  require shelf.is_indexed()
  claim shelf.has_right_blocks()
    and shelf.has_right_bands()
    and shelf.band_start(shelf.target()) == shelf.indexed()
  claim every later in 0..=shelf.target() {
    every band in 0..=later { shelf.band_start(band) <= shelf.band_start(later) }
  }
}

// Blocks only depend on their own pieces and bytes.
proof fn blocks_stay(before: Shelf, after: Shelf, count: Int) {
  spec end = block_start(before.blocks, count)

  require before.has_right_blocks(),
    0 <= count <= before.blocks.size,
    after.band == before.band,
    after.gauge == before.gauge
  require end <= after.pieces.size,
    every index in 0..end {
      index < before.pieces.size and after.pieces[index] == before.pieces[index]
    }

  require 3 * end <= after.lane_bytes.size,
    every at in 0..3 * end {
      at < before.lane_bytes.size and after.lane_bytes[at] == before.lane_bytes[at]
    }

  claim every number in 0..count {
    block = before.blocks[number]
    block.first + block.count <= end
      and is_block(block, after.pieces, after.lane_bytes, after.band, after.gauge)
  } by {
    blocks_are_in_order(before)
  }
}

spec fn has_one_more_block(before: Shelf, after: Shelf) -> Bool {
  after.blocks.size == before.blocks.size + 1
    and before.blocks.is_prefix_of(after.blocks)
    and identical(after, Shelf { ..before, blocks: after.blocks, lane_bytes: after.lane_bytes })
    and {
      block = after.blocks[before.blocks.size]
      is_block(block, after.pieces, after.lane_bytes, after.band, after.gauge)
        and after.lane_bytes.size == before.lane_bytes.size + 3 * block.count
        and every at in 0..before.lane_bytes.size - lanes {
          after.lane_bytes[at] == before.lane_bytes[at]
        }
    }
}

proof fn one_more_block(before: Shelf, after: Shelf) {
  require before.has_right_blocks(),
    has_one_more_block(before, after),
    after.blocks[before.blocks.size].first == before.indexed()
  claim after.has_right_blocks()
}

// A sweep has looked at the pieces before `next`, and moved those that it keeps down to before
// `kept`. `ends` has where the bands that it has finished now end.
spec fn is_packed_down(shelf: Shelf, pieces: [Piece], ends: [Size], kept: Int, next: Int) -> Bool {
  first = shelf.band_start(shelf.swept)
  pieces.size == shelf.pieces.size
    and first <= kept <= next <= pieces.size
    and (every index in 0..pieces.size {
      if index < first or index >= next { pieces[index] == shelf.pieces[index] }
    })
    and is_swept(shelf.pieces[..next], pieces[..kept], shelf.target() * shelf.band)
    and (every index in first..kept {
      shelf.swept <= pieces[index].position / shelf.band <= shelf.swept + ends.size
    })
    and (every later in 0..ends.size {
      every done in 0..=later { first <= ends[done] <= ends[later] <= kept }
    })
    and every done, end in ends {
      every index in first..kept {
        (index < end) == (pieces[index].position / shelf.band <= shelf.swept + done)
      }
    }
}

proof fn truncating_keeps_order(
  before: Shelf,
  packed: [Piece],
  after: Shelf,
  ends: [Size],
  kept: Int,
) {
  spec first = before.band_start(before.swept)

  require before.is_closed(), is_packed_down(before, packed, ends, kept, before.pieces.size)
  require after.pieces == packed[..kept], after.band == before.band, after.gauge == before.gauge
  require after.band_starts == before.band_starts[..before.swept + 1]
  require before.band_starts[before.swept] <= before.blocks.size,
    after.blocks == before.blocks[..before.band_starts[before.swept]]
  require 3 * first + lanes <= before.lane_bytes.size,
    after.lane_bytes == before.lane_bytes[..3 * first + lanes]

  claim after.is_indexed() and after.indexed() == first

  blocks_stay(before, after, after.blocks.size)
}
