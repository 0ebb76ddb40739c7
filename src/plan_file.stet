// Reads a plan from the text that README.md describes.
import time
import ./clock
import ./leaves { Leaves }
import ./measure { Extent, Length, Point, Rect }
import ./plan { Bearing, Name, Obstacle, Plan, Shape, Tree, Wall }
import ./sun

const default_wall_thickness = 200
const default_trunk = 400
const midday = 12 * 60

// What's wrong with a plan, in words for its author.
pub data Mistake { message: Text }

fn mistake(message: Str) -> Mistake { Mistake { message } }

fn wrong_value(name: Str, wanted: Str, text: Str) -> Mistake {
  mistake("{name} should be {wanted}, not \"{text}\"")
}

// Named values, such as "height 7". Each is removed as it's read, so what's left was misspelled.
type Fields { unread: Map<Text, Text> = Map() }

fn Fields.add(edit self, name: Str, value: Str) {
  if @unread.has(name) { fail mistake("{name} is given twice") }
  @unread[name] = value
}

fn Fields.optional<T: Plain>(edit self, name: Str, wanted: Str, read: fn(Str) -> T?) -> T? {
  text = try @unread.swap_remove(name)
  read(text) else fail wrong_value(name, wanted, text)
}

fn Fields.required<T: Plain>(edit self, name: Str, wanted: Str, read: fn(Str) -> T?) -> T {
  @optional(name, wanted, read) else fail mistake("{name} is missing. It should be {wanted}")
}

const a_length = "metres from 0.001 to 10000, such as 2.5"

fn Fields.length(edit self, name: Str) -> Length { @required(name, a_length, measure.read_length) }

fn Fields.length_or(edit self, name: Str, usual: Length) -> Length {
  @optional(name, a_length, measure.read_length) else usual
}

const a_point = "X,Y in metres from -10000 to 10000, such as 12,3.5"

fn Fields.point(edit self, name: Str) -> Point { @required(name, a_point, measure.read_point) }

fn Fields.extent(edit self, name: Str) -> Extent {
  @required(name, "WIDTHxDEPTH in metres up to 10000, such as 30x20", measure.read_extent)
}

const leaf_days = "two days of the year as MM-DD..MM-DD, such as 05-01..10-31"

type Kind = building | wall | tree

fn read_shape(kind: Kind, edit fields: Fields) -> Shape {
  match kind {
    :building => {
      corner = fields.point("at")
      size = fields.extent("size")
      :building(Rect { left: corner.x, bottom: corner.y, width: size.width, depth: size.depth })
    }
    :wall => {
      start = fields.point("from")
      end = fields.point("to")
      if start == end { fail mistake("the wall ends where it starts") }
      :wall(Wall { start, end, thickness: fields.length_or("thickness", default_wall_thickness) })
    }
    :tree => {
      centre = fields.point("at")
      radius = fields.length("radius")
      trunk = fields.length_or("trunk", min(default_trunk, radius))
      if trunk > 2 * radius { fail mistake("the trunk is wider than the treetop") }
      in_leaf = fields.optional("leaves", leaf_days, text => Leaves.read(text))
      :tree(Tree { centre, radius, trunk, leaves: in_leaf })
    }
  }
}

// Whether there's a position or a height in it, which every obstacle has.
fn has_measurements(text: Str) -> Bool {
  var previous: Str = ""
  for word in text.words() {
    if previous is "at" | "from" | "height" and word.bytes.any(byte => byte.is_digit()) {
      return true
    }

    previous = word
  }

  false
}

// Joins a position's "5," to the word after it, unless that could name the next measurement. One
// with no Y is refused at once, since the words after it may not pair up.
fn join_position(name: Str, start: Str, next: Str?) -> Text {
  position = if next is some(y) and not y[0].is_letter() { start + y } else { start }
  if position.ends_with(",") { fail wrong_value(name, a_point, position) }
  position
}

fn starts_with_digit(text: Str) -> Bool { text.trim().get(0) is some(byte) and byte.is_digit() }

// Wrong leaves are refused before the words are paired up, since a day that's missing or stands
// apart would put the blame on some later word.
fn check_leaves(words: [Str]) {
  at = words.find("leaves") else return
  rest = words[at + 1..]
  days = rest.find_where(word => not starts_with_digit(word)) else rest.size
  text = rest.first_items(max(days, 1)).join(" ")
  if Leaves.read(text) is none { fail wrong_value("leaves", leaf_days, text) }
}

// Reads measurements, such as "at 5, 3 height 9".
fn read_fields(text: Str) -> Fields {
  check_leaves(text.words().list())
  var fields = Fields {}, words = text.words()
  while words.next() is some(name) {
    value = words.next() else fail mistake("\"{name}\" has no value after it")
    if name is "at" | "from" | "to" and value.ends_with(",") {
      fields.add(name, join_position(name, value, words.next()))
    } else {
      fields.add(name, value)
    }
  }

  fields
}

// Such as 3, .5 or +2.
fn starts_with_number(word: Str) -> Bool {
  unsigned = word.strip_prefix("+") else word.trim_prefix("-")
  starts_with_digit(unsigned.trim_prefix("."))
}

// A measurement in a name would go unused. But a position before its first colon only describes the
// obstacle, as in "Oak at 5,5".
fn check_name(name: Str) {
  spaced = name.replace(":", " ")
  words = spaced.words().list()
  before_colon = name.cut(':').0.words().count()
  for at, word in words {
    is_measurement = word is "size" | "radius" | "height" | "thickness" | "trunk" | "leaves"
      or (word is "at" | "from" | "to" and at >= before_colon)
    if is_measurement and words.get(at + 1) is some(value) and starts_with_number(value) {
      fail mistake("the name has \"{word} {value}\" in it. Measurements go after the last colon")
    }
  }
}

// Reads what follows the kind, such as "Old oak: at 5,5 radius 3 height 9". A name may have colons.
fn read_obstacle(kind: Kind, text: Str, line_number: Int) -> Obstacle {
  (name, after_name) = text.cut_last(':')
  if name.is_blank() or after_name is none {
    fail mistake("a {kind.name} needs a name, and then a colon")
  }

  // A colon in a tree's leaves looks like the end of its name. But no name has measurements in it,
  // and no measurement's name is a number.
  between_colons = name.cut(':').1 else ""
  if between_colons.words().list().last_items(2).has("leaves")
      and (has_measurements(between_colons) or starts_with_digit(after_name else "")) {
    fail mistake("leaves should be {leaf_days}, with no colon")
  }

  if has_measurements(between_colons) {
    fail mistake(
      "there's a colon after the measurements. Give each obstacle or comment its own line"
    )
  }

  check_name(name)
  var fields = read_fields(after_name else "")
  shape = read_shape(kind, edit fields)
  height = fields.length("height")
  if fields.unread.keys() is [extra, ..] { fail mistake("a {kind.name} has no \"{extra}\"") }
  Obstacle { name: Name { written: name.trim(), line: line_number }, height, shape }
}

type Setting = title | latitude | date | noon | north | ground

fn read_line(line: Str, number: Int, edit settings: Fields, edit obstacles: List<Obstacle>) {
  [word, ..] = line.words().list() else return
  if word.starts_with("#") { return }
  rest = line.trim().trim_prefix(word).trim()
  if Kind.from_name(word) is some(kind) { return obstacles.push(read_obstacle(kind, rest, number)) }
  if Setting.from_name(word) is not none { return settings.add(word, rest) }

  known = Setting.all.map(setting => setting.name) + Kind.all.map(kind => kind.name)
  fail mistake("\"{word}\" should be one of {known.join(", ")}")
}

fn read_latitude(text: Str) -> sun.Latitude? { sun.Latitude.of(try text.to_float()) }
fn read_bearing(text: Str) -> Bearing? { Bearing.of(try text.to_float()) }
fn read_minute(text: Str) -> clock.Minute? { clock.Minute.of(try clock.read_time(text)) }

// An editor may show any of Unicode's line ends as one. CR LF comes before CR, so it counts once.
fn with_plain_line_ends(text: Str) -> Text {
  var plain: Text = text
  for end in ["\r\n", "\r", "\u{b}", "\u{c}", "\u{85}", "\u{2028}", "\u{2029}"] {
    plain = plain.replace(end, "\n")
  }

  plain
}

// Only a name that's shared needs its line.
fn drop_needless_lines(edit obstacles: List<Obstacle>) {
  var uses = Map<Text, Int>()
  for obstacle in obstacles { uses.increment(obstacle.name.written) }
  for edit obstacle in obstacles {
    if uses[obstacle.name.written] == 1 { obstacle.name.line = none }
  }
}

pub fn read(text: Str) -> Plan {
  var settings = Fields {}, obstacles = List<Obstacle>()
  for index, line in with_plain_line_ends(text.trim_prefix("\u{feff}")).lines() {
    number = index + 1
    read_line(line, number, edit settings, edit obstacles) catch e {
      fail mistake("line {number}: {e.message}")
    }
  }

  drop_needless_lines(edit obstacles)

  Plan {
    title: settings.unread.swap_remove("title") else "Shadows across the playground",
    latitude: settings.required("latitude", "degrees from -90 to 90", read_latitude),
    date: settings.required("date", "a date such as 2027-06-21", date => time.Date.read(date)),
    noon: settings.optional("noon", "a time such as 13:05", read_minute) else midday,
    north: settings.optional("north", "degrees from -360 to 360", read_bearing) else 0.0,
    ground: settings.extent("ground"),
    obstacles,
  }
}
