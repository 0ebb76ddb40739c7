import random
import ./leaves { Leaves }
import ./measure { Extent, Point, Rect }
import ./model
import ./model_report
import ./plan { Tree, Wall }
import ./plan_file/fields { Mistake, a_length, a_point }
import ./plan_file/measurements { leaf_days }

const heading = "latitude 51.5\ndate 2027-06-21\nground 30x20\n"

const whole = """
  # A comment
  title Corner park
  latitude -33.9
  date 2027-12-21
  noon 13:05
  north -20
  ground 30x20.5

  building Hall #2: east: at -1,2 size 10x6 height 7
    wall Fence: height 1.8 from 0,0 to 30,1 thickness 0.05
  tree Oak: at 15,10 radius 3.5 height 9
  """

test "a plan with every kind of line" {
  expect read(each(whole, "\u{feff}{whole.replace("\n", "\r\n")}")) == Plan {
    title: "Corner park",
    latitude: -33.9,
    date: time.Date { year: 2027, month: 12, day: 21 },
    noon: 785,
    north: -20.0,
    ground: Extent { width: 30_000, depth: 20_500 },
    obstacles: [
      Obstacle {
        name: Name { written: "Hall #2: east" },
        height: 7000,
        shape: :building(Rect { left: -1000, bottom: 2000, width: 10_000, depth: 6000 }),
      },
      Obstacle {
        name: Name { written: "Fence" },
        height: 1800,
        shape: :wall(Wall {
          start: Point { x: 0, y: 0 },
          end: Point { x: 30_000, y: 1000 },
          thickness: 50,
        }),
      },
      Obstacle {
        name: Name { written: "Oak" },
        height: 9000,
        shape: :tree(Tree { centre: Point { x: 15_000, y: 10_000 }, radius: 3500, trunk: 400 }),
      },
    ],
  }
}

test "unless it says otherwise, a plan has north at the top and keeps sun time" {
  expect read(heading).north == 0.0 and read(heading).noon == 720
}

test "a trunk that isn't given is no thicker than the treetop's radius" {
  sapling = read("{heading}tree Sapling: at 1,1 radius 0.3 height 2").obstacles[0]
  expect sapling.shape is :tree(tree) and tree.trunk == 300
}

fn complaint(text: Str) -> Text {
  _ = read(text) catch e { return e.message }
  "no complaint"
}

test "a mistake in a line is reported with its number" {
  (line, message) = each(
    ("date 2027-06-22", "date is given twice"),
    ("tree at 1,1", "a tree needs a name, and then a colon"),
    ("tree Oak: at 1,1 radius 2 height", "\"height\" has no value after it"),
    ("tree Oak: at 1,1 radius 2", "height is missing. It should be {a_length}"),
    ("tree Oak: at 1,1 radius 0 height 5", "radius should be {a_length}, not \"0\""),
    ("tree Oak: at 1,1 radius 2 height 5 trunc 1", "a tree has no \"trunc\""),
    ("tree Oak: at 1,1 radius 2 height 5 trunk 5", "the trunk is wider than the treetop"),
    (
      "tree Bed: leaves 2: at 5,5 radius 2 height 6",
      "the name has \"leaves 2\" in it. Measurements go after the last colon",
    ),
    ("wall Fence: from 1,1 to 1,1 height 2", "the wall ends where it starts"),
  )

  expect complaint("{heading}{line}") == "line 4: {message}"
}

test "a mistake in a setting names it" {
  expect complaint("") == "latitude is missing. It should be degrees from -90 to 90"
  expect complaint("latitude {each("90.1", "nan", "51N")}").starts_with("latitude should be")
  expect complaint("latitude 0\ndate 2027-02-29").starts_with("date should be")
  expect complaint("{heading}noon 24:00").starts_with("noon should be")
  expect complaint("shed Hut: at 1,1").starts_with("line 1: \"shed\" should be one of title, ")
}

test "a damaged plan is read or refused, and never crashes the reader" (seed: u32) {
  var rng = random.new(seed), bytes = copy whole.bytes
  for _ in 0..3 { bytes[rng.below(bytes.size)] = " \n:,x-.09e#"[rng.below(11)] }
  _ = complaint(bytes.utf8_lossy())
}

test "a remark after an obstacle isn't read in place of its measurements" {
  hall = "building Hall: at 0,2 size 6x3 height 6 # was: at 0,0 size 6x3 height 6"
  expect complaint("{heading}{hall}")
    == "line 4: there's a colon after the measurements. Give each obstacle or comment its own line"
}

test "whatever follows an obstacle on its line, it's read as written or refused" (seed: u32) {
  var rng = random.new(seed)
  obstacles: List<Obstacle> = [model.random_obstacle(edit rng), model.random_obstacle(edit rng)]
  text = model_report.plan_text(Plan { ..read(heading), obstacles })
  (start, some(last_line)) = text.cut_last('\n') else panic("there are several lines")
  for joint in [" ", "\t", "; ", ": ", " # ", " # was: ", " // ", "\r", "\u{b}", "\u{2028}"] {
    for rest in [last_line[..], last_line.cut(':').1 else "", "big", "note: big"] {
      playground = read("{start}{joint}{rest}") catch _ { continue }
      first = playground.obstacles[0]
      expect Obstacle { ..first, name: Name { written: first.name.written } } == obstacles[0]
    }
  }
}

// Where Unicode's rules (UAX #14) say that a line must break.
const line_ends: List<Text> = [
  "\n",
  "\u{b}",
  "\u{c}",
  "\r",
  "\r\n",
  "\u{85}",
  "\u{2028}",
  "\u{2029}",
]

test "a comment ends just where Unicode ends a line" {
  for code in 0..0x3000 {
    character = "{Char(u32(code))}"
    playground = read("{heading}# the oak{character}tree Oak: at 5,5 radius 2 height 6")
    expect playground.obstacles.size == Int(line_ends.has(character))
  }
}

test "however the lines end, a comment or a title doesn't swallow the next" (seed: u32) {
  var rng = random.new(seed), text = ""
  for line in whole.lines() { text.add("{line}{line_ends[rng.below(line_ends.size)]}") }

  expect read(text) == read(whole)
}

// The last line is a mistake, so there's always a line's number to compare.
test "wherever a line end stands, it's read and counted as a line feed is" (seed: u32) {
  var rng = random.new(seed)
  at = rng.below(whole.size)
  (before, after) = ("{whole[..at]} ", " {whole[at..]}\nshed")
  for end in line_ends {
    expect complaint("{before}{end}{after}") == complaint("{before}\n{after}")
  }
}

test "a name may have colons, numbers and the words of measurements" {
  name = each("Oak at 5,5", "Fence: to the east", "Plot 3: oak 2", "Oak: at", "Den: open 9:30")
  expect read("{heading}tree {name}: at 5,5 radius 2 height 6").obstacles[0].name.text() == name
}

// An obstacle's line, with its measurements in any order.
fn random_line(edit rng: random.Rng) -> Text {
  text =
    model_report.plan_text(Plan { ..read(heading), obstacles: [model.random_obstacle(edit rng)] })
  (start, some(measurements)) = (text.cut_last('\n').1 else "").cut(':') else panic("it has a name")
  var pairs = measurements.words().list().chunks(2).map(pair => pair.join(" "))
  rng.shuffle(edit pairs)
  "{start}: {pairs.join(" ")}"
}

test "spaces after a position's comma never move an obstacle" (seed: u32) {
  var rng = random.new(seed)
  line = random_line(edit rng)
  var spaced = ""
  for letter in line.chars {
    spaced.push_char(letter)
    if letter == ',' { spaced.add(["", " ", "   ", "\t"][rng.below(4)]) }
  }

  expect read("{heading}{spaced}") == read("{heading}{line}")
}

test "a position with no Y, or a wrong one, is refused by asking for X,Y" (seed: u32) {
  var rng = random.new(seed)
  line = random_line(edit rng)
  halves = if rng.below(2) == 0 { line.cut(',') } else { line.cut_last(',') }
  (before, some(after)) = halves else panic("it has a position")
  rest = after.cut(' ').1 else ""
  for wrong in ["", " ", " y", " 3m", " 20000", " 3,", " 3, 4", " , 3"] {
    expect complaint("{heading}{before},{wrong} {rest}").contains(" should be X,Y ")
  }
}

test "a space after a comma is kept in a name, and refused in a length" {
  oak = read("{heading}tree Oak at 5, 3: at 1, -0.5 radius 2 height 6").obstacles[0]
  expect oak == read("{heading}tree Oak at 5, 3: at 1,-0.5 radius 2 height 6").obstacles[0]
  expect oak.name.text() == "Oak at 5, 3"
  expect read("{heading}tree Oak: at 5, 3 radius 2, 5 height 6") fails Mistake { .. }
}

// An obstacle's line for each place that `more` could have among its measurements.
fn lines_with(more: Str, start: Str, measurements: [Text]) -> List<Text> {
  List.filled_by(measurements.size + 1, at => {
    "{start}: {measurements[..at].join(" ")} {more} {measurements[at..].join(" ")}"
  })
}

const oak_measurements: List<Text> = ["at 5, 3", "radius 2", "height 6", "trunk 0.5"]

test "a tree's leaves may come anywhere among its measurements" {
  in_leaf = Leaves {
    first: leaves.DayOfYear { month: 10, day: 1 },
    last: leaves.DayOfYear { month: 2, day: 29 },
  }

  oak = Tree { centre: Point { x: 5000, y: 3000 }, radius: 2000, trunk: 500, leaves: in_leaf }
  for line in lines_with("leaves 10-01..02-29", "tree Oak", oak_measurements) {
    expect read("{heading}{line}").obstacles[0].shape == :tree(oak)
  }
}

test "leaves in any other form are refused by name, wherever they come" {
  wrong = each(
    "",
    " 05-01",
    " 04-31..10-31",
    " 2027-05-01..2027-10-31",
    " 05-01 10-31",
    " 05-01.. 10-31",
    " 05-01 ..10-31",
    " 05-01 .. 10-31",
    " 05-01 to 10-31",
    " 1 May..31 October",
    " from May",
    " 05-01..06-30 08-01..10-31",
    " 05-01:10-31",
    " 05:01..10:31",
    ": 05-01..10-31",
  )

  for line in lines_with("leaves{wrong}", "tree Oak", oak_measurements) {
    expect complaint("{heading}{line}").starts_with("line 4: leaves should be {leaf_days}, ")
  }
}

test "only a tree has leaves, and only once" {
  (start, measurements, message) = each(
    ("building Hut", ["at 1,1", "size 2x2", "height 2"], "a building has no \"leaves\""),
    ("wall Hedge", ["from 0,0", "to 9,0", "height 2"], "a wall has no \"leaves\""),
    ("tree Oak", ["at 1,1", "radius 2 height 6", "leaves 05-01..10-31"], "leaves is given twice"),
  )

  for line in lines_with("leaves 05-01..10-31", start, measurements.map(pair => "{pair}")) {
    expect complaint("{heading}{line}") == "line 4: {message}"
  }
}

test "a name may have the word leaves" {
  name = each("leaves", "Red leaves", "Maple: red leaves", "Maple: leaves early")
  maple = read("{heading}tree {name}: at 5,5 radius 2 height 6").obstacles[0]
  expect maple.name.text() == name and maple.shape is :tree(tree) and tree.leaves is none
}

fn pick(choices: [Str], edit rng: random.Rng) -> Text { choices[rng.below(choices.size)] }

const gaps: [Str; 6] = [" ", " ", "\t ", ":", ": ", " : "]

test "wherever a line's colons fall, each of its measurements is used or refused" (seed: u32) {
  var rng = random.new(seed)
  line = random_line(edit rng)
  whole_line = if line.starts_with("tree") { "{line} leaves 05-01..10-31" } else { line }
  meant = read("{heading}{whole_line}").obstacles[0]
  [kind, name, ..] = whole_line.replace(":", "").words().list() else panic("it has a name")
  var pairs = whole_line.words().list()[2..].chunks(2).map(pair => pair.join(" "))
  rng.shuffle(edit pairs)
  for in_name in 0..=pairs.size {
    var text = "{heading}{kind} {name}"
    for word in pairs[..in_name].join(" ").words() { text.add(pick(gaps, edit rng) + word) }
    text.add(": {pairs[in_name..].join(" ")}")
    playground = read(text) catch e {
      expect e.message.starts_with("line 4: ")
      continue
    }

    expect Obstacle { ..playground.obstacles[0], name: meant.name } == meant
  }
}

// Up to three words that aren't measurements, in any order, each with a gap after it.
fn plain_words(edit rng: random.Rng) -> Text {
  var text = ""
  for _ in 0..rng.below(4) {
    text.add(pick(["Old", "Plot 3", "9:30", "size of", "to the", "Oversize 2", "Höhe"], edit rng))
    text.add(pick(gaps, edit rng))
  }

  text
}

// What follows the name is a whole obstacle, so the line has no other reason to be refused.
test "the only measurement that a name can have is a position before its first colon" (seed: u32) {
  var rng = random.new(seed)
  (start, some(rest)) = random_line(edit rng).cut(':') else panic("it has a name")
  for word in ["at", "from", "to", "size", "radius", "height", "thickness", "trunk", "leaves"] {
    before = plain_words(edit rng)
    number = pick(["3", "05-01..10-31", "2x1", "5, 3", ".5", "1e1", "2m"], edit rng)
    value = if rng.below(4) == 0 {
      pick(["wide", "-", ".", "+.", "+-", "e"], edit rng)
    } else {
      pick(["", "+", "-"], edit rng) + number
    }

    name = "{before}{word}{pick(gaps, edit rng)}{value} {plain_words(edit rng)}end"
    text = "{heading}{start.cut(' ').0} {name}:{rest}"
    may_be_position = word is "at" | "from" | "to" and not before.has(':')
    if value.ends_with(number) and not may_be_position {
      expect complaint(text).starts_with("line 4: ")
    } else {
      expect read(text).obstacles[0].name.written == name
    }
  }
}

test "after a name's colon, at, from and height can't come before any word with a digit" {
  name = "Oak: {each("at", "from", "height")} {each("B2", "(5,5)", "x:5")}"
  expect complaint("{heading}tree {name}: at 5,5 radius 2 height 6").starts_with("line 4: ")
}

test "a word that only has a number further on doesn't make a measurement" {
  name = "Oak: {each("size", "trunk", "to")} {each("B2", "..5", "+-2", "(3)")}"
  expect read("{heading}tree {name}: at 5,5 radius 2 height 6").obstacles[0].name.written == name
}

test "a line with several faults is refused for the one that best explains it" {
  (rest, message) = each(
    ("at 1,1 radius 2 leaves: height 6", "leaves should be {leaf_days}, with no colon"),
    ("trunk 1 leaves 05:01..10-31", "leaves should be {leaf_days}, with no colon"),
    ("leaves 05-01..10-31 trunk 1 height 6: at 1,1", "there's a colon after the measurements"),
    ("trunk 1 leaves: at 1,1 leaves May", "the name has \"trunk 1\" in it"),
    ("at:1,1 radius 2: height 6", "the name has \"at 1,1\" in it"),
    ("at 1, radius 2 radius 3 leaves May", "leaves should be {leaf_days}, not \"May\""),
    ("at 1,1 at 2, radius", "at should be {a_point}, not \"2,\""),
  )

  expect complaint("{heading}tree Oak: {rest}").starts_with("line 4: {message}")
}
