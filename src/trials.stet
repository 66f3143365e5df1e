// Tries many ways of filling a piece with wanted parts. Each trial puts a block of one part in the
// piece's corner, and fills the two spaces that are left in the same way. The next trial changes
// one block at random, and keeps as much of the rest as still fits. That would seldom find room for
// a panel among small parts, so the panels are laid out first, and the others are placed around
// them.
import random { Rng }
import ./layout { Direction }
import ./patterns { Patterns }
import ./spacing { step_up }
import ./trials/demand { Demand, Priority, Shape }
import ./trials/footprint { Footprint }
import ./units { Dimensions }

// Columns and rows of one shape, in the corner of a space. `first_cut` runs right across the space,
// and the other cut then frees the block.
type Block { shape: Size, columns: Size, rows: Size, first_cut: Direction, next: Next = Next {} }

// The two spaces that a block leaves: beyond its end, and along its side.
type Leftover = end | side

// The blocks in those spaces.
type Next { end: Size? = none, side: Size? = none }

// `extent` is the least room that holds it. A block comes before those in the spaces that it
// leaves.
pub type Trial {
  pub readonly value: Int = 0,
  extent: Footprint = Footprint { length: 0, width: 0 },
  blocks: List<Block> = [],
}

pub fn Trial.empty() -> Trial { Trial {} }

pub fn Trial.fits_in(self, room: Footprint) -> Bool { @extent.fits_in(room) }

fn Trial.is_no_worse_than(self, other: Trial) -> Bool {
  @value >= other.value and @fits_in(other.extent)
}

// `earlier` is the block that was here in the trial that's being changed. `source` is the block
// that left this space, and which of its two this is.
type Space { x: Int, y: Int, room: Footprint, earlier: Size?, source: (Size, Leftover)? }

// What's kept from one trial to the next, so that a trial needn't allocate.
type Bench {
  rng: Rng,
  left: List<Int>,
  shapes: List<Size>,  // those that a random block may have
  spaces: List<Space> = [],
  choices: List<Size> = [],
  work: Int = 0,  // so far
}

// Trials are limited by a count of their work and not by the clock, so that every machine gives the
// same plan. Looking at one shape or gap counts as 1, and the other steps have rough weights. A
// change to any of these numbers changes some plans.

// Drawing a shape and judging it, for each of those that fit.
const choice_work = 3

// Placing a block takes several divisions and makes two new spaces, however few shapes there are.
const block_work = 20

// About two milliseconds. Where the ceilings are loose, the search tries over a thousand pieces.
const short_work = 1_000_000

// For a piece that comes close to its ceiling.
const long_work = 12_000_000

// For one round of the styles.
const round_work = short_work / 4

inline fn is_too_small(demand: Demand, space: Space) -> Bool {
  not demand.least.fits_in(space.room)
}

inline fn can_go_in(shape: Shape, space: Space, left: [Int]) -> Bool {
  shape.footprint.fits_in(space.room) and left[shape.part] > 0
}

// As many as the space has room for, or one time in four, any number up to that.
fn some_of(most: Size, edit rng: Rng) -> Size {
  if rng.below(4) == 0 { 1 + rng.below(most) } else { most }
}

// What the space would be worth if it were filled with this shape, however few are wanted.
inline fn promise(demand: Demand, shape: Size, space: Space) -> Int {
  Shape { footprint, value, .. } = demand.shapes[shape]
  value * footprint.count_in(space.room)
}

// A choosy block has the most promising of several shapes that are drawn from those that fit.
fn random_block(demand: Demand, space: Space, edit bench: Bench, is_choosy: Bool) -> Block? {
  if is_too_small(demand, space) { return none }
  bench.choices.clear()
  for index in bench.shapes {
    if can_go_in(demand.shapes[index], space, bench.left) { bench.choices.push(index) }
  }

  bench.work += bench.shapes.size + choice_work * bench.choices.size
  if bench.choices.is_empty() { return none }
  var shape = 0, most_promise = -1
  for _ in 0..if is_choosy { 2 + bench.choices.size / 2 } else { 1 } {
    drawn = bench.choices[bench.rng.below(bench.choices.size)]
    promise = promise(demand, drawn, space)
    if promise > most_promise { (shape, most_promise) = (drawn, promise) }
  }

  Shape { part, footprint, .. } = demand.shapes[shape]
  var columns = some_of(footprint.columns_in(space.room), edit bench.rng)
  rows = min(some_of(footprint.rows_in(space.room), edit bench.rng), bench.left[part])

  // If too few are wanted to fill the block, it keeps either its columns or its rows whole.
  if bench.rng.below(2) == 0 { columns = min(columns, bench.left[part] / rows) }
  Block { shape, columns, rows, first_cut: random_cut(edit bench.rng) }
}

fn random_cut(edit rng: Rng) -> Direction {
  if rng.below(2) == 0 { :crosscut } else { :rip }
}

// The block for a space, which may yet have to shrink. Its `next` are blocks of `base`.
inline fn block_for(
  demand: Demand,
  space: Space,
  base: Trial,
  changed: Size,
  edit bench: Bench,
) -> Block? {
  index = space.earlier else return random_block(demand, space, edit bench, is_choosy: true)
  earlier = base.blocks[index]
  can_stay = can_go_in(demand.shapes[earlier.shape], space, bench.left)
  if index != changed {
    if can_stay { return earlier }
    return Block {
      ..try random_block(demand, space, edit bench, is_choosy: true),
      next: earlier.next,
    }
  }

  change = bench.rng.below(4)
  if change == 0 and can_stay {
    return Block { ..earlier, first_cut: if earlier.first_cut is :rip { :crosscut } else { :rip } }
  }

  block = try random_block(demand, space, edit bench, is_choosy: false)
  if change == 1 { block } else { Block { ..block, next: earlier.next } }
}

// Makes `trial` a variation of `base`.
fn vary(demand: Demand, base: Trial, room: Footprint, edit bench: Bench, edit trial: Trial) {
  changed = bench.rng.below(max(base.blocks.size, 1))
  (trial.value, trial.extent) = (0, Footprint { length: 0, width: 0 })
  trial.blocks.clear()
  bench.spaces.push(whole_space(room, base))
  while bench.spaces.pop() is some(space) {
    if block_for(demand, space, base, changed, edit bench) is some(block) {
      place(demand, block, space, edit bench, edit trial)
    }
  }

  put_back(demand, trial, edit bench)
}

fn whole_space(room: Footprint, base: Trial) -> Space {
  Space { x: 0, y: 0, room, earlier: if base.blocks.is_empty() { none } else { 0 }, source: none }
}

// Makes the trial's parts wanted again, for the next one.
fn put_back(demand: Demand, trial: Trial, edit bench: Bench) {
  for block in trial.blocks {
    bench.left[demand.shapes[block.shape].part] += block.columns * block.rows
  }
}

// Adds as much of the block as fits and is still wanted.
inline fn place(demand: Demand, block: Block, space: Space, edit bench: Bench, edit trial: Trial) {
  Shape { part, footprint, value } = demand.shapes[block.shape]
  columns = min(min(block.columns, footprint.columns_in(space.room)), bench.left[part])
  rows = min(min(block.rows, footprint.rows_in(space.room)), bench.left[part] / columns)
  Footprint { length, width } = footprint.times(columns, rows)
  bench.left[part] -= columns * rows
  bench.work += block_work
  trial.value += columns * rows * value
  trial.extent.length = max(trial.extent.length, space.x + length)
  trial.extent.width = max(trial.extent.width, space.y + width)

  index = trial.blocks.size
  trial.blocks.push(Block { shape: block.shape, columns, rows, first_cut: block.first_cut })
  match space.source {
    some((source, :end)) => trial.blocks[source].next.end = index
    some((source, :side)) => trial.blocks[source].next.side = index
    none => {}
  }

  is_ripped = block.first_cut is :rip
  bench.spaces.push(Space {
    x: space.x + length,
    y: space.y,
    room: Footprint {
      length: space.room.length - length,
      width: if is_ripped { width } else { space.room.width },
    },
    earlier: block.next.end,
    source: (index, :end),
  })

  bench.spaces.push(Space {
    x: space.x,
    y: space.y + width,
    room: Footprint {
      length: if is_ripped { space.room.length } else { length },
      width: space.room.width - width,
    },
    earlier: block.next.side,
    source: (index, :side),
  })

  // The strip that's cut off with the block is filled first.
  if is_ripped {
    bench.spaces.swap(bench.spaces.size - 2, bench.spaces.size - 1)
  }
}

// A way of placing the parts in turn.
type Style { priority: Priority, gap_rule: GapRule, cut_rule: CutRule }

// A part goes in the gap where one of its sides fits most closely, or in the smallest that holds
// it.
type GapRule = closest_side | smallest

// Its first cut leaves whole the larger leftover, as measured in this way.
type CutRule = by_area | by_depth

// Every combination, in the order that they're tried.
const styles: List<Style> = CutRule.all.flat_map(cut_rule => {
  Priority.all.flat_map(priority => {
    GapRule.all.map(gap_rule => Style { priority, gap_rule, cut_rule })
  })
})

// The gap and the shape that suit each other best.
fn best_gap(demand: Demand, gaps: [Space], ways: [Size], style: Style) -> (Size, Size)? {
  var best: (Size, Size)? = none, least_waste = Int.max_value()
  for shape in ways {
    Footprint { length, width } = demand.shapes[shape].footprint
    for index, gap in gaps {
      slack = min(gap.room.length - length, gap.room.width - width)
      waste = slack + if style.gap_rule is :smallest { gap.room.area() } else { 0 }
      if (slack >= 0) & (waste < least_waste) { (best, least_waste) = ((index, shape), waste) }
    }
  }

  best
}

// As many of the shape as are `wanted` and fit, in whole lines across the gap's tighter side.
fn block_in(demand: Demand, gap: Footprint, shape: Size, wanted: Int, style: Style) -> Block {
  one = demand.shapes[shape].footprint
  var columns = min(one.columns_in(gap), wanted), rows = min(one.rows_in(gap), wanted)
  if gap.width - one.width < gap.length - one.length {
    columns = min(columns, wanted / rows)
  } else {
    rows = min(rows, wanted / columns)
  }

  Footprint { length, width } = one.times(columns, rows)
  (end, side) = (gap.length - length, gap.width - width)
  is_ripped = match style.cut_rule {
    :by_area => end * width < side * length
    :by_depth => end < side
  }

  Block { shape, columns, rows, first_cut: if is_ripped { :rip } else { :crosscut } }
}

// Keeps the blocks of `base`, which has to fit in the room, and places the other parts in turn.
fn fill(demand: Demand, base: Trial, room: Footprint, style: Style, edit bench: Bench) -> Trial {
  var trial = Trial {}, gaps = List<Space>()
  bench.spaces.push(whole_space(room, base))
  while bench.spaces.pop() is some(space) {
    index = space.earlier else {
      gaps.push(space)
      continue
    }

    // With nothing beyond it, a block can be freed in either way.
    var block = base.blocks[index]
    if block.next == Next {} { block.first_cut = random_cut(edit bench.rng) }
    place(demand, block, space, edit bench, edit trial)
  }

  for ways in demand.queue(style.priority) {
    part = demand.shapes[ways[0]].part
    while bench.left[part] > 0 {
      bench.work += ways.size * gaps.size
      (index, shape) = best_gap(demand, gaps, ways, style) else break
      gap = gaps.swap_remove(index)
      place(
        demand,
        block_in(demand, gap.room, shape, bench.left[part], style),
        gap,
        edit bench,
        edit trial,
      )
      while bench.spaces.pop() is some(space) {
        if not is_too_small(demand, space) { gaps.push(space) }
      }
    }
  }

  put_back(demand, trial, edit bench)
  trial
}

// Trials that no other beats in value, length and width, with the most valuable first.
type Kept { trials: List<Trial> = [Trial {}] }

fn Kept.best(self) -> read Trial { @trials[0] }

fn Kept.offer(edit self, trial: Trial) {
  if @trials.any(other => other.is_no_worse_than(trial)) { return }
  @trials.retain(other => not trial.is_no_worse_than(other))
  @trials.insert(@trials.count(other => other.value > trial.value), trial)
}

// More shapes need more trials, but each then takes longer, so there's a limit on the work too.
const trials_per_shape = 1000

// Varies the best trial again and again, until it's worth `goal` or the `work` is spent.
fn improve(
  demand: Demand,
  edit kept: Kept,
  room: Footprint,
  goal: Int,
  work: Int,
  edit bench: Bench,
) {
  var base = copy kept.best(), trial = Trial {}
  (count, start) = (trials_per_shape * bench.shapes.size, bench.work)
  for done in 0..count {
    permille_left = 1000 - max(1000 * done / count, 1000 * (bench.work - start) / work)
    if permille_left <= 0 or base.value >= goal { return }
    vary(demand, base, room, edit bench, edit trial)
    kept.offer(trial)

    // To get out of a dead end, a loss of 2% is allowed at first, or less among many blocks, and
    // none by the end.
    first_loss = base.value / max(50, 8 * base.blocks.size)
    if base.value - trial.value <= first_loss * permille_left / 1000 { swap(edit base, edit trial) }
  }
}

// Fills the room around `base` in each style, until it's worth `goal` or the work is spent.
fn try_styles(
  demand: Demand,
  edit kept: Kept,
  base: Trial,
  room: Footprint,
  goal: Int,
  edit bench: Bench,
) {
  start = bench.work
  for style in styles {
    trial = fill(demand, base, room, style, edit bench)
    kept.offer(trial)
    if trial.value >= goal or bench.work - start >= round_work { return }
  }
}

// A bench at which only the parts with these shapes are wanted.
fn bench_for(demand: Demand, take shapes: List<Size>, piece: Dimensions) -> Bench {
  var left = List.filled(demand.counts.size, 0)
  for shape in shapes {
    left[demand.shapes[shape].part] = demand.counts[demand.shapes[shape].part]
  }

  Bench { rng: random.new(piece.length * units.max_length + piece.width), left, shapes }
}

// A panel takes at least a fiftieth of the piece.
fn is_panel(demand: Demand, shape: Size, piece: Dimensions) -> Bool {
  50 * demand.shapes[shape].footprint.area() >= demand.footprint(piece).area()
}

// The trials with just the panels among these shapes.
fn lay_out_panels(demand: Demand, shapes: [Size], piece: Dimensions) -> Kept {
  var kept = Kept {}
  var bench = bench_for(demand, shapes.filter(shape => is_panel(demand, shape, piece)), piece)

  // There's no goal, since a tighter layout of the same panels is worth having.
  room = demand.footprint(piece)
  try_styles(demand, edit kept, Trial {}, room, Int.max_value(), edit bench)
  improve(demand, edit kept, room, Int.max_value(), short_work, edit bench)
  kept
}

// The value of all that's wanted of the other parts among these shapes.
fn value_of_others(demand: Demand, shapes: [Size], piece: Dimensions) -> Int {
  parts = shapes
    .filter(shape => not is_panel(demand, shape, piece))
    .map(shape => demand.shapes[shape].part)
  Set.of(parts).keys().sum(part => demand.counts[part] * demand.parts[part].value)
}

// The piece, cut down to the panels on each side where they come within a step of its edge. An
// offcut that's just large enough for them may be too small for the piece, while the piece that's a
// step smaller has no room for them.
fn close_around(demand: Demand, layout: Trial, piece: Dimensions) -> Dimensions {
  panels = layout.extent.size(demand.kerf) else return piece
  Dimensions {
    length: if step_up(panels.length) >= piece.length { panels.length } else { piece.length },
    width: if step_up(panels.width) >= piece.width { panels.width } else { piece.width },
  }
}

// The best layouts that come close to the piece's edge each get a round of the styles. There are
// only as many as take one `short_work` between them.
const most_close_layouts = short_work / round_work

// A trial that gets seven eighths of its ceiling has the search pass over every piece whose ceiling
// is lower. So few pieces are that promising, and they can have far more work.
fn is_promising(value: Int, ceiling: Int) -> Bool { value >= ceiling - ceiling / 8 }

// The trials in a piece that no other beats in value, length and width. They depend on nothing
// else: not on the clock, and not on which offcut they're wanted for.
pub fn trials_in(demand: Demand, piece: Dimensions) -> List<Trial> {
  claim every trial in result { trial.value <= demand.ceiling(piece) }

  (ceiling, room) = (demand.ceiling(piece), demand.footprint(piece))
  shapes = demand.shapes_that_fit(room)
  (panels, others) = (lay_out_panels(demand, shapes, piece), value_of_others(demand, shapes, piece))
  var kept = copy panels, bench = bench_for(demand, shapes, piece)
  close = panels.trials.filter(layout => close_around(demand, layout, piece) != piece)
  for layout in close.first_items(most_close_layouts) {
    close_room = demand.footprint(close_around(demand, layout, piece))
    try_styles(demand, edit kept, layout, close_room, layout.value + others, edit bench)
  }

  // Once all the other parts are in with the best of the panels, there's no more to look for.
  goal = min(ceiling, panels.best().value + others)
  try_styles(demand, edit kept, panels.best(), room, goal, edit bench)
  try_styles(demand, edit kept, Trial {}, room, goal, edit bench)
  improve(demand, edit kept, room, goal, short_work, edit bench)
  if is_promising(kept.best().value, ceiling) {
    improve(demand, edit kept, room, goal, long_work, edit bench)
  }

  // The search passes over pieces by their ceilings, which would be wrong if a trial could beat
  // one.
  if kept.trials.any(trial => trial.value > ceiling) { panic("no trial beats the ceiling") }
  kept.trials
}

// A trial for each shape by itself.
pub fn singles(demand: Demand) -> List<Trial> {
  List.filled_by(demand.shapes.size, shape => {
    Shape { footprint, value, .. } = demand.shapes[shape]
    blocks = [Block { shape, columns: 1, rows: 1, first_cut: :rip }]
    Trial { value, extent: footprint, blocks }
  })
}

// Adds the trial's pattern, unless it's empty.
pub fn add_pattern(demand: Demand, trial: Trial, edit patterns: Patterns) -> Size? {
  var wholes = List<Size>.filled(trial.blocks.size, 0)
  for index, block in reverse trial.blocks {
    Shape { part, footprint, .. } = demand.shapes[block.shape]
    one = patterns.add_part(part, footprint.size(demand.kerf) else panic("it's a part's footprint"))
    row = patterns.repeat(:crosscut, one, block.columns)
    grid = patterns.repeat(:rip, row, block.rows)
    (end, side) =
      (block.next.end.map(next => wholes[next]), block.next.side.map(next => wholes[next]))

    // A pattern is built from the inside out, so the first cut is the last join.
    wholes[index] = match block.first_cut {
      :rip => joined(edit patterns, :rip, joined(edit patterns, :crosscut, grid, end), side)
      :crosscut => joined(edit patterns, :crosscut, joined(edit patterns, :rip, grid, side), end)
    }
  }

  wholes.first()
}

fn joined(edit patterns: Patterns, cut: Direction, one: Size, other: Size?) -> Size {
  patterns.join(cut, one, other else return one)
}
