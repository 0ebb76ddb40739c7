// Places and lengths. They're whole millimetres, so that tests for overlap are exact.

// 10 km is far beyond any playground, and keeps the products of lengths inside an Int.
pub const max_length = 10_000_000

pub type Length = Int where 1 <= it <= max_length
pub type Coordinate = Int where -max_length <= it <= max_length

// x runs to the right of the plan and y up it, from the playground's bottom left corner.
pub data Point { x: Coordinate, y: Coordinate }
pub data Extent { width: Length, depth: Length }

pub fn Extent.turned(self) -> Extent { Extent { width: @depth, depth: @width } }
pub fn Extent.holds(self, other: Extent) -> Bool { other.width <= @width and other.depth <= @depth }

// A rectangle that's square to the plan, placed by its bottom left corner.
pub data Rect { left: Coordinate, bottom: Coordinate, width: Length, depth: Length }

pub fn Rect.right(self) -> Int { @left + @width }
pub fn Rect.top(self) -> Int { @bottom + @depth }

type Metres = Decimal(3)

// Reads metres, such as "1.8".
pub fn read_length(text: Str) -> Length? { Length.of((try Metres.read(text)).units) }

pub fn read_coordinate(text: Str) -> Coordinate? { Coordinate.of((try Metres.read(text)).units) }

// Reads "12,-3.5".
pub fn read_point(text: Str) -> Point? {
  (x, y) = text.cut(',')
  Point { x: try read_coordinate(x), y: try read_coordinate(try y) }
}

// Reads "1.8x0.6".
pub fn read_extent(text: Str) -> Extent? {
  (width, depth) = text.cut('x')
  Extent { width: try read_length(width), depth: try read_length(try depth) }
}

pub fn metres_text(millimetres: Int) -> Text {
  Metres.units(millimetres).text().without_trailing_zeros()
}

pub Extent is Shown {
  fn text(self) -> Text { "{metres_text(@width)}x{metres_text(@depth)}" }
}

pub Extent is FromText {
  misfit = "must be WIDTHxDEPTH in metres, such as 1.8x0.6"
  fn read(text: Str) -> Extent? { read_extent(text) }
}

expect read_point("12,-3.5") == Point { x: 12_000, y: -3500 }
expect read_extent("1.8x0.6") == Extent { width: 1800, depth: 600 }
expect read_extent(each("2", "2x", "0x1", "-1x1", "1x10001", "1x0.0001", "1x1x1", "1xnan")) is none
expect metres_text(10_000) == "10"

test "every length reads back" (length: Length) {
  expect read_length(metres_text(length)) == length
}
