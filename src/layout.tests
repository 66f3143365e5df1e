fn layout_for(grain: parts.Grain, largest_width: units.Side) -> Layout {
  part = Part { name: "a", size: Dimensions { length: 30, width: 20 }, value: 1, grain }
  Layout(Shop { parts: [part], kerf: 1, largest: Dimensions { length: 61, width: largest_width } })
}

test "only the ways that a part may lie, and can, add sizes" {
  expect layout_for(:length, 45).lengths.sizes == [0, 30, 61]
  expect layout_for(:length, 45).widths.sizes == [0, 20, 41]
  expect layout_for(:any, 45).lengths.sizes == [0, 20, 30, 41, 51, 61]
  expect layout_for(:any, 45).widths.sizes == [0, 20, 30, 41]
  expect layout_for(:any, 29).lengths.sizes == [0, 30, 61]
  expect layout_for(:any, 19).lengths.sizes == [0]
}

test "each code has one meaning, and there's no bit to spare" {
  layout = layout_for(:length, 45)
  expected: List<Entry?> = [
    :scrap,
    :cut(:rip, 1),
    :cut(:rip, 2),
    :scrap,
    :cut(:crosscut, 1),
    :cut(:crosscut, 2),
    :part(0),
    none,
  ]

  expect List.filled_by(8, code => layout.entry(u32(code))) == expected
  expect layout.code_width() == 3
}
