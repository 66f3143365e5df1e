const room = 32

fn written(put: fn(edit [u8]) -> Size) -> Text {
  var out = List.filled(room, u8(' '))
  end = put(edit out)
  expect out[end..].all(byte => byte == ' ')
  out[..end].utf8_lossy()
}

fn expect_plain_text(n: units.Length) {
  expect written((edit out) => number(n).put(edit out, 0)) == "{n}"
  expect written((edit out) => length(n).put(edit out, 0)) == units.length_text(n)
  for cents in [n, n * n] {
    expect written((edit out) => put_money(edit out, 0, cents)) == units.money_text(cents)
    expect money_size(cents) == units.money_text(cents).size
  }
}

test "numbers, lengths and money are written as the plain functions give them" (n: units.Length) {
  expect_plain_text(n)
}

test "so are those on either side of each power of ten" {
  power = 10.pow(each(0..=6))
  for n in max(power - 11, 0)..=min(power + 11, units.max_length) { expect_plain_text(n) }
}

// The printed value is proved only as far as these, and they look their digits up in a table.
test "so is every number that has its own entry in the table" {
  for n in 0..small_numbers {
    expect_plain_text(n)
    expect_plain_text(100 * n + n % 100)
  }
}
