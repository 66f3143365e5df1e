test "lengths are exact to a tenth of a millimetre" {
  expect read_length("3.2") == 32 and read_length("3.20") == 32 and read_length("0") == 0
  expect read_length("100000") == max_length
  expect read_length(each("", "3.25", "-1", "100000.1", "3,2", "3mm")) is none
  expect length_text(6000) == "600" and length_text(4125) == "412.5" and length_text(0) == "0"
}

test "money is exact to a cent" {
  expect read_value("4.5") == 450 and read_value("20000000") == max_value
  expect read_value(each("", "0.001", "-1", "20000000.01", "$4")) is none
  expect money_text(450) == "4.50" and money_text(0) == "0.00"
}

test "dimensions are a length and then a width" {
  expect Dimensions.read(each("600x412.5", " 600 X 412.5 "))
    == Dimensions { length: 6000, width: 4125 }
  expect Dimensions.read(each("", "600", "600x", "x400", "0x400", "600x400x18")) is none
}

test "dimensions read back as they print" (dimensions: Dimensions) {
  expect Dimensions.read("{dimensions}") == dimensions
}

test "a size may be followed by how many there are" {
  size = Dimensions { length: 6030, width: 1000 }
  expect read_lot(each("603x100", "603x100:1")) == Lot { size, count: 1 }
  expect read_lot(each("603x100:12", " 603 X 100 : 12 ", "603x100:00012"))
    == Lot { size, count: 12 }
  expect read_lot("603x100:1000") == Lot { size, count: 1000 }
}

test "the number is just digits, from 1 to 1000" {
  number = each("", " ", "0", "1001", "-1", "+2", "2.5", "2.0", "1e2", "1,000", "1_0", "1 2", "2:3")
  expect read_lot("603x100:{number}") is none
  expect read_lot(each(":2", "603:2", "603:2x100", "603x100:18446744073709551618")) is none
}

test "text with no colon is read as a size alone is" (text: Text) {
  if not text.has(':') { expect read_lot(text)?.size == Dimensions.read(text) }
}
