// Reads what follows an obstacle's name, such as "at 5, 3 radius 2 height 9".
import /src/leaves { Leaves }
import /src/measure { Length, Rect }
import /src/plan { Shape, Tree, Wall }
import ./fields { Fields, a_point, mistake, wrong_value }

const default_wall_thickness = 200
const default_trunk = 400

pub const leaf_days = "two days of the year as MM-DD..MM-DD, such as 05-01..10-31"

pub type Kind = building | wall | tree

// The word that comes before each measurement's value. Every obstacle has a height, and starts
// `at` or `from` somewhere, so those three are basic.
pub table Keyword | is_position: Bool | is_basic: Bool {
  at              | true              | true
  from            | true              | true
  to              | true              | false
  size            | false             | false
  radius          | false             | false
  height          | false             | true
  thickness       | false             | false
  trunk           | false             | false
  leaves          | false             | false
}

// Whether text could be some of a tree's days in leaf, however they were split up.
pub fn starts_like_a_day(text: Str) -> Bool { text.trim().get(0) is some(byte) and byte.is_digit() }

// What was meant as the value of `leaves`: the next word, or all the days that come next.
fn written_leaves(words: [Str]) -> Text? {
  rest = words[(try words.find("leaves")) + 1..]
  days = rest.find_where(word => not starts_like_a_day(word)) else rest.size
  rest.first_items(max(days, 1)).join(" ")
}

// The value that `rest` begins with, and how many words it takes. That's one, unless a position has
// a space after its comma. A word that could name the next measurement is never a position's Y.
fn value_of(name: Str, rest: [Str]) -> (Text, Size) {
  [first, ..] = rest else fail mistake("\"{name}\" has no value after it")
  is_position = Keyword.from_name(name) is some(keyword) and keyword.is_position
  if not (is_position and first.ends_with(",")) { return (first, 1) }

  position = if rest.get(1) is some(y) and not y[0].is_letter() { first + y } else { first }
  if position.ends_with(",") { fail wrong_value(name, a_point, position) }
  (position, 2)
}

// A value with a word too few or too many would put the blame on some later word. So wrong leaves
// are refused before the words are paired up, and a position with no Y as soon as it's met.
fn pair_up(words: [Str]) -> Fields {
  if written_leaves(words) is some(days) and Leaves.read(days) is none {
    fail wrong_value("leaves", leaf_days, days)
  }

  var given = Fields {}, at = 0
  while at < words.size {
    (value, length) = value_of(words[at], words[at + 1..])
    given.add(words[at], value)
    at += 1 + length
  }

  given
}

fn read_shape(kind: Kind, edit given: Fields) -> Shape {
  match kind {
    :building => {
      corner = given.point("at")
      size = given.extent("size")
      :building(Rect { left: corner.x, bottom: corner.y, width: size.width, depth: size.depth })
    }
    :wall => {
      start = given.point("from")
      end = given.point("to")
      if start == end { fail mistake("the wall ends where it starts") }
      :wall(Wall { start, end, thickness: given.length_or("thickness", default_wall_thickness) })
    }
    :tree => {
      centre = given.point("at")
      radius = given.length("radius")
      trunk = given.length_or("trunk", min(default_trunk, radius))
      if trunk > 2 * radius { fail mistake("the trunk is wider than the treetop") }
      in_leaf = given.optional("leaves", leaf_days, text => Leaves.read(text))
      :tree(Tree { centre, radius, trunk, leaves: in_leaf })
    }
  }
}

// An obstacle's shape and its height.
pub fn read(kind: Kind, text: Str) -> (Shape, Length) {
  var given = pair_up(text.words().list())
  shape = read_shape(kind, edit given)
  height = given.length("height")
  if given.unread.keys() is [extra, ..] { fail mistake("a {kind.name} has no \"{extra}\"") }
  (shape, height)
}
