// Lengths and money, as whole numbers of their smallest units, and as people write them.

type Millimetres = Decimal(1)
type Money = Decimal(2)

// In tenths of a millimetre. The limit of 100 m keeps a bit for every length within 125 KB.
pub const max_length = 1_000_000
pub type Length = Int where 0 <= it <= max_length

// A side of a part or a panel.
pub type Side = Int where 1 <= it <= max_length

// The length runs along the grain, whichever side is longer.
pub data Dimensions { length: Side, width: Side }

// In cents. The limit lets the solver add two values in a 32-bit vector lane.
pub const max_value = 2_000_000_000
pub type Value = u32 where it <= max_value

// How many offcuts there are of one size, or are sawn by one plan.
pub type Copies = Int where 1 <= it <= 1000

pub fn read_length(text: Str) -> Length? { Length.of((try Millimetres.read(text)).units) }

pub fn read_side(text: Str) -> Side? { Side.of(try read_length(text)) }

pub fn read_value(text: Str) -> Value? { Value.of((try Money.read(text)).units) }

pub fn length_text(length: Length) -> Text {
  Millimetres.units(length).text().without_trailing_zeros()
}

pub fn money_text(cents: Int) -> Text { Money.units(cents).text() }

pub fn Dimensions.turned(self) -> Dimensions { Dimensions { length: @width, width: @length } }

pub fn Dimensions.fits_in(self, other: Dimensions) -> Bool {
  @length <= other.length and @width <= other.width
}

pub Dimensions is Shown {
  fn text(self) -> Text { "{length_text(@length)} x {length_text(@width)}" }
}

pub Dimensions is FromText {
  misfit = "must be LENGTHxWIDTH in mm, each from 0.1 to 100000, as in 600x412.5"

  fn read(text: Str) -> Dimensions? {
    (length, width) = text.lower_ascii().cut('x')
    Dimensions { length: try read_side(length.trim()), width: try read_side((try width).trim()) }
  }
}

// Offcuts that are all one size, as in 603x100:12.
pub data Lot { size: Dimensions, count: Copies }

pub fn read_lot(text: Str) -> Lot? {
  (size, number) = text.cut(':')
  count = if number is some(digits) { try digits.trim().parse_digits(10) } else { 1 }
  Lot { size: try Dimensions.read(size), count: try Copies.of(count) }
}

// The right form for what `read_lot` has refused.
pub fn lot_misfit(text: Str) -> Str {
  if not text.has(':') { return Dimensions.misfit }
  "must be LENGTHxWIDTH:NUMBER, with each side from 0.1 to 100000 mm and a whole number from 1 to 1000, as in 600x412.5:12"
}

// The saw's width, as it's given on the command line.
pub data Kerf { length: Length }

pub Kerf is Shown {
  fn text(self) -> Text { length_text(@length) }
}

pub Kerf is FromText {
  misfit = "must be in mm, from 0 to 100000, to a tenth at most"

  fn read(text: Str) -> Kerf? { Kerf { length: try read_length(text) } }
}
