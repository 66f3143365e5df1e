import system { FakeDisk }
import ./model
import ./units { Dimensions }

with Fs, Disk, FileInfo, FileControl = FakeDisk.new()

pub type Kind = rows | tiles

// A table that's this small would always be saved as rows.
pub fn build_as(kind: Kind, layout: Layout) {
  if kind is :tiles and Grid.of(layout) is some(grid) {
    solved = corners.solve(layout, grid, _ => true) else panic("it wasn't told to give up")
    save_tiles("t", layout, grid, solved)
  } else {
    build_rows("t", layout)
  }
}

// Saves tiles that no solver made.
pub fn save_as_tiles(layout: Layout, grid: Grid, all: [PackedTile]) {
  save_tiles("t", layout, grid, all)
}

test "a table is saved as tiles if its corners are few, and as rows if they're many" {
  var shop = model.competitive_shop(1, 30, Dimensions { length: 700, width: 600 })

  // With one part worth far more than the rest, few mixtures can compete.
  shop.parts[0].value *= 5
  build("t", Layout(shop))
  expect io.read("t").starts_with(tiled_magic) and io.read("t").size < rows_size(Layout(shop))

  for edit part in shop.parts {
    part.value = units.Value((part.size.length + shop.kerf) * (part.size.width + shop.kerf))
  }

  layout = Layout(shop)
  expect Grid.of(layout) is some(grid) and corners.is_worth_trying(layout, grid)
  build("t", layout)
  expect io.read("t").starts_with(magic)
}
