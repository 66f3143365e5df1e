// Makes a trial by placing the parts in turn, each in the gap that suits it best.
import ./bench { Bench, Space, round_work }
import ./demand { Priority }
import ./footprint { Footprint }
import ./trial { Block, Kept, Trial }

// A way of placing the parts in turn.
type Style { priority: Priority, gap_rule: GapRule, cut_rule: CutRule }

// A part goes in the gap where one of its sides fits most closely, or in the smallest that holds
// it.
type GapRule = closest_side | smallest

// Its first cut leaves whole the larger leftover, as measured in this way.
type CutRule = by_area | by_depth

// Every combination, in the order that they're tried.
const styles: List<Style> = CutRule.all.flat_map(cut_rule => {
  Priority.all.flat_map(priority => {
    GapRule.all.map(gap_rule => Style { priority, gap_rule, cut_rule })
  })
})

// The gap and the shape that suit each other best.
fn best_gap(bench: Bench, gaps: [Space], ways: [Size], style: Style) -> (Size, Size)? {
  var best: (Size, Size)? = none, least_waste = Int.max_value()
  for shape in ways {
    Footprint { length, width } = bench.shape(shape).footprint
    for index, gap in gaps {
      slack = min(gap.room.length - length, gap.room.width - width)
      waste = slack + if style.gap_rule is :smallest { gap.room.area() } else { 0 }
      if (slack >= 0) & (waste < least_waste) { (best, least_waste) = ((index, shape), waste) }
    }
  }

  best
}

// As many of the shape as are still wanted and fit, in whole lines across the gap's tighter side.
fn block_in(bench: Bench, gap: Footprint, shape: Size, style: Style) -> Block {
  (one, wanted) = (bench.shape(shape).footprint, bench.left[bench.shape(shape).part])
  var columns = min(one.columns_in(gap), wanted), rows = min(one.rows_in(gap), wanted)
  if gap.width - one.width < gap.length - one.length {
    columns = min(columns, wanted / rows)
  } else {
    rows = min(rows, wanted / columns)
  }

  Footprint { length, width } = one.times(columns, rows)
  (end, side) = (gap.length - length, gap.width - width)
  is_ripped = match style.cut_rule {
    :by_area => end * width < side * length
    :by_depth => end < side
  }

  Block { shape, columns, rows, first_cut: if is_ripped { :rip } else { :crosscut } }
}

// Keeps the blocks of `base`, which has to fit in the room, and places the other parts in turn.
fn fill(base: Trial, room: Footprint, style: Style, edit bench: Bench) -> Trial {
  var trial = Trial.empty(), gaps = List<Space>()
  bench.begin(base, room)
  while bench.spaces.pop() is some(space) {
    index = space.earlier else {
      gaps.push(space)
      continue
    }

    // With nothing beyond it, a block can be freed in either way.
    var block = base.blocks[index]
    if block.next.is_empty() { block.first_cut = bench.random_cut() }
    bench.place(block, space, edit trial)
  }

  for ways in bench.demand.queue(style.priority) {
    part = bench.shape(ways[0]).part
    while bench.left[part] > 0 {
      bench.work += ways.size * gaps.size
      (index, shape) = best_gap(bench, gaps, ways, style) else break
      gap = gaps.swap_remove(index)
      bench.place(block_in(bench, gap.room, shape, style), gap, edit trial)
      while bench.spaces.pop() is some(space) {
        if not bench.is_too_small(space) { gaps.push(space) }
      }
    }
  }

  bench.put_back(trial)
  trial
}

// Fills the room around `base` in each style, until it's worth `goal` or the work is spent.
pub fn try_styles(edit kept: Kept, base: Trial, room: Footprint, goal: Int, edit bench: Bench) {
  start = bench.work
  for style in styles {
    trial = fill(base, room, style, edit bench)
    kept.offer(trial)
    if trial.value >= goal or bench.work - start >= round_work { return }
  }
}
