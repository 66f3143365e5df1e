import random
import system { FakeDisk }
import ./corners { PackedTile }
import ./grid { Grid }
import ./model { SmallShop }
import ./table_builder { Kind, build_as, save_as_tiles }
import ./table_format { record_checksum }

with Fs, Disk, FileInfo, FileControl = FakeDisk.new()

const panel = Dimensions { length: 40, width: 30 }

fn TableFile.only_plan(self, offcut: Dimensions) -> Plan {
  var memo = Memo(1)
  @best_plan(offcut, edit memo)
}

fn saved_table(kind: Kind) -> List<u8> {
  build_as(kind, Layout(model.competitive_shop(1, 6, panel)))
  io.read("t")
}

// The offcuts' first steps are in every row and every tile between them.
fn plan_every_width(contents: [u8], is_loaded: Bool = false) -> List<Int> {
  io.save("t", contents)
  var table = open("t"), values = List<Int>()
  if is_loaded { table.load() }
  for width in 1..=panel.width {
    for length in lengths_to_try(table) {
      values.push(table.only_plan(Dimensions { length, width }).value())
    }
  }

  values
}

// No part is under 6, so neither is a band.
fn lengths_to_try(table: TableFile) -> List<units.Side> {
  if table.storage is :rows { [panel.length] } else { [1, 7, 13, 19, 25, 31, 37, panel.length] }
}

test "a cell's entry is the same in each kind of table" (small: SmallShop, is_loaded: Bool) {
  layout = Layout(small.shop())
  entries = Kind.all.map(kind => {
    build_as(kind, layout)
    var table = open("t")
    if is_loaded { table.load() }
    var records = Records(), memo = Memo()
    List.filled_by(layout.column_count() * layout.row_count(), number => {
      cell = Cell { column: number / layout.row_count(), row: number % layout.row_count() }
      table.entry(cell, edit records, edit memo)
    })
  })

  expect entries[0] == entries[1]
}

test "an entry in a damaged row or tile is refused" (kind: Kind) {
  var contents = saved_table(kind)
  contents[contents.size - 5] ^= 1
  io.save("t", contents)
  var table = open("t")
  table.load()
  var records = Records(), memo = Memo()
  last = Cell { column: table.layout.column_count() - 1, row: table.layout.row_count() - 1 }
  expect table.entry(last, edit records, edit memo) fails BadTable.damaged
}

test "a saved table gives the best plans" (small: SmallShop, kind: Kind, is_loaded: Bool) {
  shop = small.shop()
  build_as(kind, Layout(shop))
  var table = open("t")
  if is_loaded { table.load() }
  expect table.layout == Layout(shop)

  best = model.best_values(shop)
  var memo = Memo(each(1, 12))
  for width in 1..=small.width {
    offcut = Dimensions { ..shop.largest, width }
    expect table.only_plan(offcut).value() == best[small.length][width]
    expect table.best_plan(offcut, edit memo) == table.only_plan(offcut)
  }
}

test "a change to any byte is noticed" {
  (kind, is_loaded) = each((Kind.rows, false), (Kind.tiles, false), (Kind.tiles, true))
  contents = saved_table(kind)
  expect plan_every_width(contents, is_loaded).size == panel.width * lengths_to_try(open("t")).size
  for at in 0..contents.size {
    var changed = copy contents
    changed[at] ^= u8(1) << (at % 8)
    if at < magic.size {
      expect plan_every_width(changed, is_loaded) fails BadTable.not_a_table
    } else {
      expect plan_every_width(changed, is_loaded) fails BadTable.damaged
    }
  }
}

test "a table that's cut short or too long isn't opened" {
  contents = saved_table(each(Kind.all))
  for size in 0..contents.size {
    io.save("t", contents[..size])
    if size < header_start {
      expect open("t") fails BadTable.not_a_table
    } else {
      expect open("t") fails BadTable.damaged
    }
  }

  io.save("t", contents + [0])
  expect open("t") fails BadTable.damaged
}

test "a sound row in the wrong place is noticed" {
  var contents = saved_table(:rows)
  size = row_size(open("t").layout)
  last = contents.size - size
  contents.copy_items(last - size, last, size)
  expect plan_every_width(contents) fails BadTable.damaged
}

test "so is a sound tile" {
  contents = saved_table(:tiles)
  table = open("t")
  :tiles_on_disk(tiled) = table.storage else panic("it was saved as tiles")
  var swaps = 0
  for number, place in tiled.places {
    for other in tiled.places[..number] {
      if place.run_count == 0 or other.run_count != place.run_count { continue }
      var changed = copy contents
      changed.copy_items(
        table.records_start + other.start,
        table.records_start + place.start,
        tiled.record_size(number),
      )
      expect plan_every_width(changed, swaps % 2 == 0) fails BadTable.damaged
      swaps += 1
    }
  }

  expect swaps >= 2
}

// The other list has the same cuts, so only the checksums can tell.
test "sound rows or tiles under another table's header are noticed" {
  (kind, is_loaded) = each((Kind.rows, false), (Kind.tiles, false), (Kind.tiles, true))
  contents = saved_table(kind)
  start = open("t").records_start
  var shop = model.competitive_shop(1, 6, panel)
  shop.parts[0].name = "q0"
  build_as(kind, Layout(shop))
  other = io.read("t")
  expect other.size == contents.size
  expect plan_every_width(
    concat([other[..start], contents[start..]]),
    is_loaded,
  ) fails BadTable.damaged
}

test "a table that's taken for the other kind is refused" {
  var contents = saved_table(each(Kind.all))
  contents[magic.size - 1] ^= '1' ^ '2'
  expect plan_every_width(contents) fails BadTable.damaged
}

// The program wrote this before it had tiles, from the example's list.
const old_table: [u8] = embed "../test/old.table"

test "an old table still opens, and gives the plans that a new one does" {
  io.save("old", old_table)
  old_file = open("old")
  build_as(:tiles, old_file.layout)
  new_file = open("t")
  for i in 1..=60 {
    offcut = Dimensions { length: 100 * i, width: 4000 - 50 * i }
    expect old_file.only_plan(offcut) == new_file.only_plan(offcut)
  }
}

test "tiles of nonsense with sound checksums give a plan or are refused, and never panic" (
  small: SmallShop,
  seed: u64,
) {
  layout = Layout(small.shop())
  grid = Grid.of(layout) else return
  var rng = random.new(seed)
  nonsense = List.filled_by(grid.lengths.band_count() * grid.widths.band_count(), _ => {
    run_count = rng.below(5)
    size = tiles.byte_size(run_count, layout.code_width())
    PackedTile {
      run_count: u16(run_count),
      bytes: List.filled_by(size, _ => u8(rng.below(if rng.below(2) == 0 { 3 } else { 256 }))),
    }
  })

  save_as_tiles(layout, grid, nonsense)
  table = open("t")
  _ = table.only_plan(layout.shop.largest) catch BadTable.damaged { return }
}

// The same bytes, with every checksum made to pass again.
fn resealed(table: TableFile, contents: [u8]) -> List<u8> {
  header = contents[header_start..table.records_start - checksum_size]
  sizes = if table.storage is :tiles_on_disk(tiled) {
    List.filled_by(tiled.places.size, number => tiled.record_size(number))
  } else {
    List.filled(table.layout.row_count(), row_size(table.layout))
  }

  var sealed = concat([contents[..header_start], header, crc.crc32(0, header).le_bytes()])
  for number, size in sizes {
    record = contents[sealed.size..sealed.size + size - checksum_size]
    sealed.extend(record)
    sealed.put_le32(record_checksum(crc.crc32(0, header), number, record))
  }

  sealed
}

test "so does a header of nonsense" (kind: Kind, is_loaded: Bool, changes: List<(u16, u8)>) {
  var contents = saved_table(kind)
  original = open("t")
  expect resealed(original, contents) == contents

  header_size = original.records_start - header_start - checksum_size
  for (at, byte) in changes.first_items(3) { contents[header_start + at % header_size] = byte }
  io.save("changed", resealed(original, contents))

  var table = open("changed") catch BadTable.damaged { return }
  if is_loaded { table.load() }
  _ = table.only_plan(table.layout.shop.largest) catch BadTable.damaged { return }
}
