// Reads a plan from the text that README.md describes.
import time
import ./clock
import ./plan { Bearing, Name, Obstacle, Plan }
import ./plan_file/fields { Fields, mistake }
import ./plan_file/measurements { Kind }
import ./plan_file/names
import ./sun

const midday = 12 * 60

// Reads what follows the kind, such as "Old oak: at 5,5 radius 3 height 9".
fn read_obstacle(kind: Kind, text: Str, line_number: Int) -> Obstacle {
  (name, rest) = names.split(kind, text)
  (shape, height) = measurements.read(kind, rest)
  Obstacle { name: Name { written: name, line: line_number }, height, shape }
}

type Setting = title | latitude | date | noon | north | ground

fn read_line(line: Str, number: Int, edit settings: Fields, edit obstacles: List<Obstacle>) {
  [word, ..] = line.words().list() else return
  if word.starts_with("#") { return }
  rest = line.trim().trim_prefix(word).trim()
  if Kind.from_name(word) is some(kind) { return obstacles.push(read_obstacle(kind, rest, number)) }
  if Setting.from_name(word) is not none { return settings.add(word, rest) }

  known = Setting.all.map(setting => setting.name) + Kind.all.map(kind => kind.name)
  fail mistake("\"{word}\" should be one of {known.join(", ")}")
}

fn read_latitude(text: Str) -> sun.Latitude? { sun.Latitude.of(try text.to_float()) }
fn read_bearing(text: Str) -> Bearing? { Bearing.of(try text.to_float()) }
fn read_minute(text: Str) -> clock.Minute? { clock.Minute.of(try clock.read_time(text)) }

// An editor may show any of Unicode's line ends as one. CR LF comes before CR, so it counts once.
fn with_plain_line_ends(text: Str) -> Text {
  var plain: Text = text
  for end in ["\r\n", "\r", "\u{b}", "\u{c}", "\u{85}", "\u{2028}", "\u{2029}"] {
    plain = plain.replace(end, "\n")
  }

  plain
}

// Only a name that's shared needs its line.
fn drop_needless_lines(edit obstacles: List<Obstacle>) {
  var uses = Map<Text, Int>()
  for obstacle in obstacles { uses.increment(obstacle.name.written) }
  for edit obstacle in obstacles {
    if uses[obstacle.name.written] == 1 { obstacle.name.line = none }
  }
}

pub fn read(text: Str) -> Plan {
  var settings = Fields {}, obstacles = List<Obstacle>()
  for index, line in with_plain_line_ends(text.trim_prefix("\u{feff}")).lines() {
    number = index + 1
    read_line(line, number, edit settings, edit obstacles) catch e {
      fail mistake("line {number}: {e.message}")
    }
  }

  drop_needless_lines(edit obstacles)

  Plan {
    title: settings.unread.swap_remove("title") else "Shadows across the playground",
    latitude: settings.required("latitude", "degrees from -90 to 90", read_latitude),
    date: settings.required("date", "a date such as 2027-06-21", date => time.Date.read(date)),
    noon: settings.optional("noon", "a time such as 13:05", read_minute) else midday,
    north: settings.optional("north", "degrees from -360 to 360", read_bearing) else 0.0,
    ground: settings.extent("ground"),
    obstacles,
  }
}
