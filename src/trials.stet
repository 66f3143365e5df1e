// Tries many ways of filling a piece with wanted parts. Each trial puts a block of one part in the
// piece's corner, and fills the two spaces that are left in the same way. The next trial changes
// one block at random, and keeps as much of the rest as still fits. That would seldom find room for
// a panel among small parts, so the panels are laid out first, and the others are placed around
// them.
import random { Rng }
import ./spacing { step_up }
import ./trials/bench { Bench, Space, choice_work, long_work, round_work, short_work }
import ./trials/demand { Demand, Priority, Shape }
import ./trials/footprint { Footprint }
import ./trials/trial { Block, Kept, Trial }
import ./units { Dimensions }

inline fn can_go_in(shape: Shape, space: Space, left: [Int]) -> Bool {
  shape.footprint.fits_in(space.room) and left[shape.part] > 0
}

// As many as the space has room for, or one time in four, any number up to that.
fn some_of(most: Size, edit rng: Rng) -> Size {
  if rng.below(4) == 0 { 1 + rng.below(most) } else { most }
}

// What the space would be worth if it were filled with this shape, however few are wanted.
inline fn promise_of(shape: Shape, space: Space) -> Int {
  shape.value * shape.footprint.count_in(space.room)
}

// A choosy block has the most promising of several shapes that are drawn from those that fit.
fn random_block(space: Space, edit bench: Bench, is_choosy: Bool) -> Block? {
  if bench.is_too_small(space) { return none }
  bench.choices.clear()
  for index in bench.shapes {
    if can_go_in(bench.shape(index), space, bench.left) { bench.choices.push(index) }
  }

  bench.work += bench.shapes.size + choice_work * bench.choices.size
  if bench.choices.is_empty() { return none }
  var shape = 0, most_promise = -1
  for _ in 0..if is_choosy { 2 + bench.choices.size / 2 } else { 1 } {
    drawn = bench.choices[bench.rng.below(bench.choices.size)]
    promise = promise_of(bench.shape(drawn), space)
    if promise > most_promise { (shape, most_promise) = (drawn, promise) }
  }

  Shape { part, footprint, .. } = bench.shape(shape)
  var columns = some_of(footprint.columns_in(space.room), edit bench.rng)
  rows = min(some_of(footprint.rows_in(space.room), edit bench.rng), bench.left[part])

  // If too few are wanted to fill the block, it keeps either its columns or its rows whole.
  if bench.rng.below(2) == 0 { columns = min(columns, bench.left[part] / rows) }
  Block { shape, columns, rows, first_cut: bench.random_cut() }
}

// The block for a space, which may yet have to shrink. Its `next` are blocks of `base`.
inline fn block_for(space: Space, base: Trial, changed: Size, edit bench: Bench) -> Block? {
  index = space.earlier else return random_block(space, edit bench, is_choosy: true)
  earlier = base.blocks[index]
  can_stay = can_go_in(bench.shape(earlier.shape), space, bench.left)
  if index != changed {
    if can_stay { return earlier }
    return Block { ..try random_block(space, edit bench, is_choosy: true), next: earlier.next }
  }

  change = bench.rng.below(4)
  if change == 0 and can_stay {
    return Block { ..earlier, first_cut: if earlier.first_cut is :rip { :crosscut } else { :rip } }
  }

  block = try random_block(space, edit bench, is_choosy: false)
  if change == 1 { block } else { Block { ..block, next: earlier.next } }
}

// Makes `trial` a variation of `base`.
fn vary(base: Trial, room: Footprint, edit bench: Bench, edit trial: Trial) {
  changed = bench.rng.below(max(base.blocks.size, 1))
  trial.clear()
  bench.begin(base, room)
  while bench.spaces.pop() is some(space) {
    if block_for(space, base, changed, edit bench) is some(block) {
      bench.place(block, space, edit trial)
    }
  }

  bench.put_back(trial)
}

// A way of placing the parts in turn.
type Style { priority: Priority, gap_rule: GapRule, cut_rule: CutRule }

// A part goes in the gap where one of its sides fits most closely, or in the smallest that holds
// it.
type GapRule = closest_side | smallest

// Its first cut leaves whole the larger leftover, as measured in this way.
type CutRule = by_area | by_depth

// Every combination, in the order that they're tried.
const styles: List<Style> = CutRule.all.flat_map(cut_rule => {
  Priority.all.flat_map(priority => {
    GapRule.all.map(gap_rule => Style { priority, gap_rule, cut_rule })
  })
})

// The gap and the shape that suit each other best.
fn best_gap(bench: Bench, gaps: [Space], ways: [Size], style: Style) -> (Size, Size)? {
  var best: (Size, Size)? = none, least_waste = Int.max_value()
  for shape in ways {
    Footprint { length, width } = bench.shape(shape).footprint
    for index, gap in gaps {
      slack = min(gap.room.length - length, gap.room.width - width)
      waste = slack + if style.gap_rule is :smallest { gap.room.area() } else { 0 }
      if (slack >= 0) & (waste < least_waste) { (best, least_waste) = ((index, shape), waste) }
    }
  }

  best
}

// As many of the shape as are still wanted and fit, in whole lines across the gap's tighter side.
fn block_in(bench: Bench, gap: Footprint, shape: Size, style: Style) -> Block {
  (one, wanted) = (bench.shape(shape).footprint, bench.left[bench.shape(shape).part])
  var columns = min(one.columns_in(gap), wanted), rows = min(one.rows_in(gap), wanted)
  if gap.width - one.width < gap.length - one.length {
    columns = min(columns, wanted / rows)
  } else {
    rows = min(rows, wanted / columns)
  }

  Footprint { length, width } = one.times(columns, rows)
  (end, side) = (gap.length - length, gap.width - width)
  is_ripped = match style.cut_rule {
    :by_area => end * width < side * length
    :by_depth => end < side
  }

  Block { shape, columns, rows, first_cut: if is_ripped { :rip } else { :crosscut } }
}

// Keeps the blocks of `base`, which has to fit in the room, and places the other parts in turn.
fn fill(base: Trial, room: Footprint, style: Style, edit bench: Bench) -> Trial {
  var trial = Trial.empty(), gaps = List<Space>()
  bench.begin(base, room)
  while bench.spaces.pop() is some(space) {
    index = space.earlier else {
      gaps.push(space)
      continue
    }

    // With nothing beyond it, a block can be freed in either way.
    var block = base.blocks[index]
    if block.next.is_empty() { block.first_cut = bench.random_cut() }
    bench.place(block, space, edit trial)
  }

  for ways in bench.demand.queue(style.priority) {
    part = bench.shape(ways[0]).part
    while bench.left[part] > 0 {
      bench.work += ways.size * gaps.size
      (index, shape) = best_gap(bench, gaps, ways, style) else break
      gap = gaps.swap_remove(index)
      bench.place(block_in(bench, gap.room, shape, style), gap, edit trial)
      while bench.spaces.pop() is some(space) {
        if not bench.is_too_small(space) { gaps.push(space) }
      }
    }
  }

  bench.put_back(trial)
  trial
}

// More shapes need more trials, but each then takes longer, so there's a limit on the work too.
const trials_per_shape = 1000

// Varies the best trial again and again, until it's worth `goal` or the `work` is spent.
fn improve(edit kept: Kept, room: Footprint, goal: Int, work: Int, edit bench: Bench) {
  var base = copy kept.best(), trial = Trial.empty()
  (count, start) = (trials_per_shape * bench.shapes.size, bench.work)
  for done in 0..count {
    permille_left = 1000 - max(1000 * done / count, 1000 * (bench.work - start) / work)
    if permille_left <= 0 or base.value >= goal { return }
    vary(base, room, edit bench, edit trial)
    kept.offer(trial)

    // To get out of a dead end, a loss of 2% is allowed at first, or less among many blocks, and
    // none by the end.
    first_loss = base.value / max(50, 8 * base.blocks.size)
    if base.value - trial.value <= first_loss * permille_left / 1000 { swap(edit base, edit trial) }
  }
}

// Fills the room around `base` in each style, until it's worth `goal` or the work is spent.
fn try_styles(edit kept: Kept, base: Trial, room: Footprint, goal: Int, edit bench: Bench) {
  start = bench.work
  for style in styles {
    trial = fill(base, room, style, edit bench)
    kept.offer(trial)
    if trial.value >= goal or bench.work - start >= round_work { return }
  }
}

// A panel takes at least a fiftieth of the piece.
fn is_panel(demand: Demand, shape: Size, piece: Dimensions) -> Bool {
  50 * demand.shapes[shape].footprint.area() >= demand.footprint(piece).area()
}

// The trials with just the panels among these shapes.
fn lay_out_panels(demand: Demand, shapes: [Size], piece: Dimensions) -> Kept {
  var kept = Kept()
  var bench = Bench(demand, shapes.filter(shape => is_panel(demand, shape, piece)), piece)

  // There's no goal, since a tighter layout of the same panels is worth having.
  room = demand.footprint(piece)
  try_styles(edit kept, Trial.empty(), room, Int.max_value(), edit bench)
  improve(edit kept, room, Int.max_value(), short_work, edit bench)
  kept
}

// The value of all that's wanted of the other parts among these shapes.
fn value_of_others(demand: Demand, shapes: [Size], piece: Dimensions) -> Int {
  parts = shapes
    .filter(shape => not is_panel(demand, shape, piece))
    .map(shape => demand.shapes[shape].part)
  Set.of(parts).keys().sum(part => demand.counts[part] * demand.parts[part].value)
}

// The piece, cut down to the panels on each side where they come within a step of its edge. An
// offcut that's just large enough for them may be too small for the piece, while the piece that's a
// step smaller has no room for them.
fn close_around(demand: Demand, layout: Trial, piece: Dimensions) -> Dimensions {
  panels = layout.extent.size(demand.kerf) else return piece
  Dimensions {
    length: if step_up(panels.length) >= piece.length { panels.length } else { piece.length },
    width: if step_up(panels.width) >= piece.width { panels.width } else { piece.width },
  }
}

// The best layouts that come close to the piece's edge each get a round of the styles. There are
// only as many as take one `short_work` between them.
const most_close_layouts = short_work / round_work

// A trial that gets seven eighths of its ceiling has the search pass over every piece whose ceiling
// is lower. So few pieces are that promising, and they can have far more work.
fn is_promising(value: Int, ceiling: Int) -> Bool { value >= ceiling - ceiling / 8 }

// The trials in a piece that no other beats in value, length and width. They depend on nothing
// else: not on the clock, and not on which offcut they're wanted for.
pub fn trials_in(demand: Demand, piece: Dimensions) -> List<Trial> {
  claim every trial in result { trial.value <= demand.ceiling(piece) }

  (ceiling, room) = (demand.ceiling(piece), demand.footprint(piece))
  shapes = demand.shapes_that_fit(room)
  (panels, others) = (lay_out_panels(demand, shapes, piece), value_of_others(demand, shapes, piece))
  var kept = copy panels, bench = Bench(demand, shapes, piece)
  close = panels.trials.filter(layout => close_around(demand, layout, piece) != piece)
  for layout in close.first_items(most_close_layouts) {
    close_room = demand.footprint(close_around(demand, layout, piece))
    try_styles(edit kept, layout, close_room, layout.value + others, edit bench)
  }

  // Once all the other parts are in with the best of the panels, there's no more to look for.
  goal = min(ceiling, panels.best().value + others)
  try_styles(edit kept, panels.best(), room, goal, edit bench)
  try_styles(edit kept, Trial.empty(), room, goal, edit bench)
  improve(edit kept, room, goal, short_work, edit bench)
  if is_promising(kept.best().value, ceiling) {
    improve(edit kept, room, goal, long_work, edit bench)
  }

  // The search passes over pieces by their ceilings, which would be wrong if a trial could beat
  // one.
  if kept.trials.any(trial => trial.value > ceiling) { panic("no trial beats the ceiling") }
  kept.trials
}

// A trial for each shape by itself.
pub fn singles(demand: Demand) -> List<Trial> {
  List.filled_by(demand.shapes.size, shape => {
    Shape { footprint, value, .. } = demand.shapes[shape]
    var trial = Trial.empty()
    _ = trial.add(Block { shape, columns: 1, rows: 1, first_cut: :rip }, value, footprint, none)
    trial
  })
}
