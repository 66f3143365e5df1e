// The room that something takes up, which is its size with a kerf added to each side. Footprints
// that lie side by side simply add up, and parts fit in a piece just when their footprints fit in
// its footprint. So trials work in these, and never have to think of the saw.
import ../units { Dimensions, Length, Side }

type Span = Int where 0 <= it <= 2 * units.max_length

pub data Footprint { length: Span, width: Span }

pub fn Footprint.of(size: Dimensions, kerf: Length) -> Footprint {
  Footprint { length: size.length + kerf, width: size.width + kerf }
}

// The size that has this footprint, if any does.
pub fn Footprint.size(self, kerf: Length) -> Dimensions? {
  Dimensions { length: try Side.of(@length - kerf), width: try Side.of(@width - kerf) }
}

pub fn Footprint.area(self) -> Size { @length * @width }

pub fn Footprint.turned(self) -> Footprint { Footprint { length: @width, width: @length } }

pub inline fn Footprint.fits_in(self, room: Footprint) -> Bool {
  (@length <= room.length) & (@width <= room.width)
}

// How many fit end to end in the room.
pub inline fn Footprint.columns_in(self, room: Footprint) -> Size { room.length / @length }

// How many fit side by side.
pub inline fn Footprint.rows_in(self, room: Footprint) -> Size { room.width / @width }

// How many fit in all, if they all lie the same way.
pub inline fn Footprint.count_in(self, room: Footprint) -> Size {
  @columns_in(room) * @rows_in(room)
}

// That of so many columns and rows of these.
pub inline fn Footprint.times(self, columns: Size, rows: Size) -> Footprint {
  Footprint { length: columns * @length, width: rows * @width }
}
