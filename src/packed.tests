// Adds the numbers in runs of three, so that bits are carried from one call to the next.
fn pack(numbers: [u32], width: Width) -> List<u8> {
  var writer = Writer(width)
  for run in numbers.chunks(3) { writer.add(run) }
  writer.finish()
}

test "the layout, worked by hand" {
  expect pack([6, 1, 4], 3) == [0b00_001_110, 0b1]
  expect pack([], 3) == []
}

test "packing matches a version that goes a bit at a time" (drawn: List<u32>, width: Width) {
  numbers = drawn.map(number => u32(Int(number) % (1 << width)))
  var expected = List.filled(byte_size(numbers.size, width), u8(0))
  for bit in 0..numbers.size * width {
    if (numbers[bit / width] >> (bit % width)) & 1 == 1 { expected[bit / 8] |= u8(1) << (bit % 8) }
  }

  expect pack(numbers, width) == expected
  for index, number in numbers { expect get(expected, width, index) == number }
}

test "all ones don't leak into their neighbours, at any width" {
  width = each(1..=32)
  numbers = List.filled_by(67, i => u32(if i % 3 == 0 { 0 } else { (1 << width) - 1 }))
  bytes = pack(numbers, width)
  for index, number in numbers { expect get(bytes, width, index) == number }
}
