// Improves a trial at random. Each new one changes one block, and keeps as much of the rest as
// still fits.
import random { Rng }
import ./bench { Bench, Space, choice_work }
import ./demand { Shape }
import ./footprint { Footprint }
import ./trial { Block, Kept, Trial }

inline fn can_go_in(shape: Shape, space: Space, left: [Int]) -> Bool {
  shape.footprint.fits_in(space.room) and left[shape.part] > 0
}

// As many as the space has room for, or one time in four, any number up to that.
fn some_of(most: Size, edit rng: Rng) -> Size {
  if rng.below(4) == 0 { 1 + rng.below(most) } else { most }
}

// What the space would be worth if it were filled with this shape, however few are wanted.
inline fn promise_of(shape: Shape, space: Space) -> Int {
  shape.value * shape.footprint.count_in(space.room)
}

// A choosy block has the most promising of several shapes that are drawn from those that fit.
fn random_block(space: Space, edit bench: Bench, is_choosy: Bool) -> Block? {
  if bench.is_too_small(space) { return none }
  bench.choices.clear()
  for index in bench.shapes {
    if can_go_in(bench.shape(index), space, bench.left) { bench.choices.push(index) }
  }

  bench.work += bench.shapes.size + choice_work * bench.choices.size
  if bench.choices.is_empty() { return none }
  var shape = 0, most_promise = -1
  for _ in 0..if is_choosy { 2 + bench.choices.size / 2 } else { 1 } {
    drawn = bench.choices[bench.rng.below(bench.choices.size)]
    promise = promise_of(bench.shape(drawn), space)
    if promise > most_promise { (shape, most_promise) = (drawn, promise) }
  }

  Shape { part, footprint, .. } = bench.shape(shape)
  var columns = some_of(footprint.columns_in(space.room), edit bench.rng)
  rows = min(some_of(footprint.rows_in(space.room), edit bench.rng), bench.left[part])

  // If too few are wanted to fill the block, it keeps either its columns or its rows whole.
  if bench.rng.below(2) == 0 { columns = min(columns, bench.left[part] / rows) }
  Block { shape, columns, rows, first_cut: bench.random_cut() }
}

// The block for a space, which may yet have to shrink. Its `next` are blocks of `base`.
inline fn block_for(space: Space, base: Trial, changed: Size, edit bench: Bench) -> Block? {
  index = space.earlier else return random_block(space, edit bench, is_choosy: true)
  earlier = base.blocks[index]
  can_stay = can_go_in(bench.shape(earlier.shape), space, bench.left)
  if index != changed {
    if can_stay { return earlier }
    return Block { ..try random_block(space, edit bench, is_choosy: true), next: earlier.next }
  }

  change = bench.rng.below(4)
  if change == 0 and can_stay {
    return Block { ..earlier, first_cut: if earlier.first_cut is :rip { :crosscut } else { :rip } }
  }

  block = try random_block(space, edit bench, is_choosy: false)
  if change == 1 { block } else { Block { ..block, next: earlier.next } }
}

// Makes `trial` a variation of `base`.
fn vary(base: Trial, room: Footprint, edit bench: Bench, edit trial: Trial) {
  changed = bench.rng.below(max(base.blocks.size, 1))
  trial.clear()
  bench.begin(base, room)
  while bench.spaces.pop() is some(space) {
    if block_for(space, base, changed, edit bench) is some(block) {
      bench.place(block, space, edit trial)
    }
  }

  bench.put_back(trial)
}

// More shapes need more trials, but each then takes longer, so there's a limit on the work too.
const trials_per_shape = 1000

// Varies the best trial again and again, until it's worth `goal` or the `work` is spent.
pub fn improve(edit kept: Kept, room: Footprint, goal: Int, work: Int, edit bench: Bench) {
  var base = copy kept.best(), trial = Trial.empty()
  (count, start) = (trials_per_shape * bench.shapes.size, bench.work)
  for done in 0..count {
    permille_left = 1000 - max(1000 * done / count, 1000 * (bench.work - start) / work)
    if permille_left <= 0 or base.value >= goal { return }
    vary(base, room, edit bench, edit trial)
    kept.offer(trial)

    // To get out of a dead end, a loss of 2% is allowed at first, or less among many blocks, and
    // none by the end.
    first_loss = base.value / max(50, 8 * base.blocks.size)
    if base.value - trial.value <= first_loss * permille_left / 1000 { swap(edit base, edit trial) }
  }
}
