// One way of filling a piece with wanted parts. It has a block of one part in the piece's corner,
// and fills the two spaces that are left in the same way.
import ../layout { Direction }
import ./footprint { Footprint }

// Columns and rows of one shape, in the corner of a space. `first_cut` runs right across the space,
// and the other cut then frees the block.
pub data Block {
  shape: Size,
  columns: Size,
  rows: Size,
  first_cut: Direction,
  next: Next = Next {},
}

// The two spaces that a block leaves: beyond its end, and along its side.
pub type Leftover = end | side

// The blocks in those spaces. An index is quicker here than a choice between two fields.
pub type Next { blocks: [Size?; 2] = [none, none] }

pub inline fn Next.get(self, leftover: Leftover) -> Size? { @blocks[Int(leftover)] }

pub fn Next.is_empty(self) -> Bool { @blocks == [none, none] }

// The block that left a space, and which of its two that is.
pub data Source { block: Size, leftover: Leftover }

const no_room = Footprint { length: 0, width: 0 }

pub type Trial {
  pub readonly value: Int = 0,
  pub readonly extent: Footprint = no_room,  // the least room that holds it
  pub readonly blocks: List<Block> = [],     // each comes before those in the spaces that it leaves
}

pub fn Trial.empty() -> Trial { Trial {} }

// Empties it, but keeps its memory.
pub fn Trial.clear(edit self) {
  (@value, @extent) = (0, no_room)
  @blocks.clear()
}

// Returns the block's index. `reach` runs from the piece's corner to the block's far one.
pub inline fn Trial.add(
  edit self,
  block: Block,
  value: Int,
  reach: Footprint,
  source: Source?,
) -> Size {
  index = @blocks.size
  @blocks.push(block)
  @value += value
  @extent.length = max(@extent.length, reach.length)
  @extent.width = max(@extent.width, reach.width)
  if source is some(earlier) {
    @blocks[earlier.block].next.blocks[Int(earlier.leftover)] = index
  }

  index
}

pub fn Trial.fits_in(self, room: Footprint) -> Bool { @extent.fits_in(room) }

fn Trial.is_no_worse_than(self, other: Trial) -> Bool {
  @value >= other.value and @fits_in(other.extent)
}

// Trials that no other beats in value, length and width, with the most valuable first.
pub type Kept { pub readonly trials: List<Trial> }

pub fn Kept.new() -> Kept { Kept { trials: [Trial {}] } }

pub fn Kept.best(self) -> read Trial { @trials[0] }

pub fn Kept.offer(edit self, trial: Trial) {
  if @trials.any(other => other.is_no_worse_than(trial)) { return }
  @trials.retain(other => not trial.is_no_worse_than(other))
  @trials.insert(@trials.count(other => other.value > trial.value), trial)
}
