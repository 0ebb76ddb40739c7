// Reads a plan from the text that README.md describes.
import time
import ./clock
import ./plan { Bearing, Name, Obstacle, Plan }
import ./plan_file/fields { Fields, mistake }
import ./plan_file/measurements { Kind, leaf_days }
import ./sun

const midday = 12 * 60

// Whether there's a position or a height in it, which every obstacle has.
fn has_measurements(text: Str) -> Bool {
  var previous: Str = ""
  for word in text.words() {
    if previous is "at" | "from" | "height" and word.bytes.any(byte => byte.is_digit()) {
      return true
    }

    previous = word
  }

  false
}

// Such as 3, .5 or +2.
fn starts_with_number(word: Str) -> Bool {
  unsigned = word.strip_prefix("+") else word.trim_prefix("-")
  measurements.starts_like_a_day(unsigned.trim_prefix("."))
}

// A measurement in a name would go unused. But a position before its first colon only describes the
// obstacle, as in "Oak at 5,5".
fn check_name(name: Str) {
  spaced = name.replace(":", " ")
  words = spaced.words().list()
  before_colon = name.cut(':').0.words().count()
  for at, word in words {
    is_measurement = word is "size" | "radius" | "height" | "thickness" | "trunk" | "leaves"
      or (word is "at" | "from" | "to" and at >= before_colon)
    if is_measurement and words.get(at + 1) is some(value) and starts_with_number(value) {
      fail mistake("the name has \"{word} {value}\" in it. Measurements go after the last colon")
    }
  }
}

// Reads what follows the kind, such as "Old oak: at 5,5 radius 3 height 9". A name may have colons.
fn read_obstacle(kind: Kind, text: Str, line_number: Int) -> Obstacle {
  (name, after_name) = text.cut_last(':')
  if name.is_blank() or after_name is none {
    fail mistake("a {kind.name} needs a name, and then a colon")
  }

  // A colon in a tree's leaves looks like the end of its name. But no name has measurements in it,
  // and no measurement's name is a number.
  between_colons = name.cut(':').1 else ""
  if between_colons.words().list().last_items(2).has("leaves")
      and (has_measurements(between_colons) or measurements.starts_like_a_day(after_name else "")) {
    fail mistake("leaves should be {leaf_days}, with no colon")
  }

  if has_measurements(between_colons) {
    fail mistake(
      "there's a colon after the measurements. Give each obstacle or comment its own line"
    )
  }

  check_name(name)
  (shape, height) = measurements.read(kind, after_name else "")
  Obstacle { name: Name { written: name.trim(), line: line_number }, height, shape }
}

type Setting = title | latitude | date | noon | north | ground

fn read_line(line: Str, number: Int, edit settings: Fields, edit obstacles: List<Obstacle>) {
  [word, ..] = line.words().list() else return
  if word.starts_with("#") { return }
  rest = line.trim().trim_prefix(word).trim()
  if Kind.from_name(word) is some(kind) { return obstacles.push(read_obstacle(kind, rest, number)) }
  if Setting.from_name(word) is not none { return settings.add(word, rest) }

  known = Setting.all.map(setting => setting.name) + Kind.all.map(kind => kind.name)
  fail mistake("\"{word}\" should be one of {known.join(", ")}")
}

fn read_latitude(text: Str) -> sun.Latitude? { sun.Latitude.of(try text.to_float()) }
fn read_bearing(text: Str) -> Bearing? { Bearing.of(try text.to_float()) }
fn read_minute(text: Str) -> clock.Minute? { clock.Minute.of(try clock.read_time(text)) }

// An editor may show any of Unicode's line ends as one. CR LF comes before CR, so it counts once.
fn with_plain_line_ends(text: Str) -> Text {
  var plain: Text = text
  for end in ["\r\n", "\r", "\u{b}", "\u{c}", "\u{85}", "\u{2028}", "\u{2029}"] {
    plain = plain.replace(end, "\n")
  }

  plain
}

// Only a name that's shared needs its line.
fn drop_needless_lines(edit obstacles: List<Obstacle>) {
  var uses = Map<Text, Int>()
  for obstacle in obstacles { uses.increment(obstacle.name.written) }
  for edit obstacle in obstacles {
    if uses[obstacle.name.written] == 1 { obstacle.name.line = none }
  }
}

pub fn read(text: Str) -> Plan {
  var settings = Fields {}, obstacles = List<Obstacle>()
  for index, line in with_plain_line_ends(text.trim_prefix("\u{feff}")).lines() {
    number = index + 1
    read_line(line, number, edit settings, edit obstacles) catch e {
      fail mistake("line {number}: {e.message}")
    }
  }

  drop_needless_lines(edit obstacles)

  Plan {
    title: settings.unread.swap_remove("title") else "Shadows across the playground",
    latitude: settings.required("latitude", "degrees from -90 to 90", read_latitude),
    date: settings.required("date", "a date such as 2027-06-21", date => time.Date.read(date)),
    noon: settings.optional("noon", "a time such as 13:05", read_minute) else midday,
    north: settings.optional("north", "degrees from -360 to 360", read_bearing) else 0.0,
    ground: settings.extent("ground"),
    obstacles,
  }
}
