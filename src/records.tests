test "records can be put in any order, and only those are there" (numbers: List<u8>) {
  var records = Records()
  for number in numbers { records.put(number, [number]) }
  for number in 0..=255 {
    expect records.has(number) == numbers.has(u8(number))
    if records.has(number) { expect records.get(number) == [u8(number)] }
  }
}
