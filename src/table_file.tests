import system { FakeDisk }
import ./model { SmallShop }

with Fs, Disk, FileInfo, FileControl = FakeDisk.new()

const panel = Dimensions { length: 40, width: 30 }

fn saved_table() -> List<u8> {
  build("t", Layout(model.competitive_shop(1, 6, panel)))
  io.read("t")
}

// The offcuts' first steps are in every row between them.
fn plan_every_width(contents: [u8]) -> List<Int> {
  io.save("t", contents)
  table = open("t")
  List.filled_by(panel.width, i => table.best_plan(Dimensions { ..panel, width: i + 1 }).value())
}

test "a saved table gives the best plans" (small: SmallShop) {
  shop = small.shop()
  build("t", Layout(shop))
  table = open("t")
  expect table.layout == Layout(shop)

  best = model.best_values(shop)
  for width in 1..=small.width {
    expect table.best_plan(Dimensions { ..shop.largest, width }).value()
      == best[small.length][width]
  }
}

test "a change to any byte is noticed" {
  contents = saved_table()
  expect plan_every_width(contents).size == panel.width
  for at in 0..contents.size {
    var changed = copy contents
    changed[at] ^= u8(1) << (at % 8)
    if at < magic.size {
      expect plan_every_width(changed) fails BadTable.not_a_table
    } else {
      expect plan_every_width(changed) fails BadTable.damaged
    }
  }
}

test "a table that's cut short or too long isn't opened" {
  contents = saved_table()
  for size in 0..contents.size {
    io.save("t", contents[..size])
    if size < header_start {
      expect open("t") fails BadTable.not_a_table
    } else {
      expect open("t") fails BadTable.damaged
    }
  }

  io.save("t", contents + [0])
  expect open("t") fails BadTable.damaged
}

test "a sound row in the wrong place is noticed" {
  var contents = saved_table()
  size = row_size(open("t").layout)
  last = contents.size - size
  contents.copy_items(last - size, last, size)
  expect plan_every_width(contents) fails BadTable.damaged
}
