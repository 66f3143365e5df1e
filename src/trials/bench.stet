// Where one piece's trials are made, a block at a time. All the ways of making them share it.
import random { Rng }
import ../layout { Direction }
import ../units { Dimensions }
import ./demand { Demand, Shape }
import ./footprint { Footprint }
import ./trial { Block, Source, Trial }

// Trials are limited by a count of their work and not by the clock, so that every machine gives the
// same plan. Looking at one shape or gap counts as 1, and the other steps have rough weights. A
// change to any of these numbers changes some plans.

// Drawing a shape and judging it, for each of those that fit.
pub const choice_work = 3

// Placing a block fits it, records it and makes two new spaces, which takes far longer than a look.
const block_work = 20

// About two milliseconds. Where the ceilings are loose, the search tries over a thousand pieces.
pub const short_work = 1_000_000

// For a piece that comes close to its ceiling.
pub const long_work = 12_000_000

// For one round of the styles.
pub const round_work = short_work / 4

// Room that's still to be filled. `earlier` is the block that was here in the trial that's being
// changed.
pub data Space { x: Size, y: Size, room: Footprint, earlier: Size?, source: Source? }

// It's kept from one trial to the next, so that a trial needn't allocate.
pub data Bench {
  demand: read Demand,
  shapes: List<Size>,  // those that may be placed
  left: List<Int>,     // how many more of each part this trial may have
  rng: Rng,
  spaces: List<Space> = [],  // with the next one last
  choices: List<Size> = [],  // the shapes that a random block is being drawn from
  work: Int = 0,             // so far
}

// Only the parts with these shapes are wanted at it. Its random numbers depend on the piece alone.
pub fn Bench.new(demand: Demand, take shapes: List<Size>, piece: Dimensions) -> Bench {
  var left = List.filled(demand.counts.size, 0)
  for shape in shapes {
    part = demand.shapes[shape].part
    left[part] = demand.counts[part]
  }

  Bench { demand, shapes, left, rng: random.new(piece.length * units.max_length + piece.width) }
}

pub inline fn Bench.shape(self, index: Size) -> Shape { @demand.shapes[index] }

pub inline fn Bench.is_too_small(self, space: Space) -> Bool {
  not @demand.least.fits_in(space.room)
}

pub fn Bench.random_cut(edit self) -> Direction {
  if @rng.below(2) == 0 { :crosscut } else { :rip }
}

// Begins a trial that's made from `base`, with the whole room as its one space.
pub fn Bench.begin(edit self, base: Trial, room: Footprint) {
  earlier: Size? = if base.blocks.is_empty() { none } else { 0 }
  @spaces.push(Space { x: 0, y: 0, room, earlier, source: none })
}

// Adds as much of the block as fits and is still wanted, and then the two spaces that it leaves.
pub inline fn Bench.place(edit self, block: Block, space: Space, edit trial: Trial) {
  Shape { part, footprint, value } = @shape(block.shape)
  (x, y, room) = (space.x, space.y, space.room)

  // Most blocks are kept from the last trial and still fit, so they needn't wait for a division.
  var columns = min(block.columns, @left[part]), rows = block.rows
  if columns * footprint.length > room.length { columns = footprint.columns_in(room) }
  if rows * footprint.width > room.width { rows = footprint.rows_in(room) }
  if columns * rows > @left[part] { rows = @left[part] / columns }

  Footprint { length, width } = footprint.times(columns, rows)
  @left[part] -= columns * rows
  @work += block_work

  placed = Block { shape: block.shape, columns, rows, first_cut: block.first_cut }
  reach = Footprint { length: x + length, width: y + width }
  index = trial.add(placed, columns * rows * value, reach, space.source)

  is_ripped = block.first_cut is :rip
  end = Space {
    x: x + length,
    y,
    room: Footprint {
      length: room.length - length,
      width: if is_ripped { width } else { room.width },
    },
    earlier: block.next.get(:end),
    source: Source { block: index, leftover: :end },
  }

  side = Space {
    x,
    y: y + width,
    room: Footprint {
      length: if is_ripped { room.length } else { length },
      width: room.width - width,
    },
    earlier: block.next.get(:side),
    source: Source { block: index, leftover: :side },
  }

  // The strip that's cut off with the block is filled first.
  if is_ripped {
    @spaces.push(side)
    @spaces.push(end)
  } else {
    @spaces.push(end)
    @spaces.push(side)
  }
}

// Ends a trial, by making its parts wanted again for the next one.
pub fn Bench.put_back(edit self, trial: Trial) {
  for block in trial.blocks {
    @left[@shape(block.shape).part] += block.columns * block.rows
  }
}
