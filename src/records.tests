test "records can be put in any order, and only those are there" (keys: List<u8>) {
  // They're spread over several pages.
  var records = Records()
  for key in keys { records.put(16 * Int(key), [key]) }
  for key in 0..=255 {
    expect records.has(16 * key) == keys.has(u8(key)) and not records.has(16 * key + 1)
    if records.has(16 * key) { expect records.get(16 * key) == [u8(key)] }
  }
}
