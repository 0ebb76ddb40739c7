// The rule for an obstacle's name. It's all that stands between the kind and the line's last colon,
// so it may have colons of its own. But it can't have a measurement, which would go unused.
import ./fields { Mistake, mistake }
import ./measurements { Keyword, Kind, leaf_days }

type Fault =
  | colon_in_leaves           // As in "Oak: at 3,2 leaves: 05-01..10-31".
  | colon_after_measurements  // As in "Oak: at 3,2 height 7 # was: at 0,0 height 7".
  | measurement(Text)         // As in "Oak trunk .5: at 3,2".

fn Fault.message(self) -> Text {
  match self {
    :colon_in_leaves => "leaves should be {leaf_days}, with no colon"
    :colon_after_measurements =>
      "there's a colon after the measurements." + " Give each obstacle or comment its own line"
    :measurement(text) => "the name has \"{text}\" in it. Measurements go after the last colon"
  }
}

// Such as 3, .5 or +2.
fn starts_with_number(word: Str) -> Bool {
  unsigned = word.strip_prefix("+") else word.trim_prefix("-")
  unsigned.trim_prefix(".").get(0) is some(byte) and byte.is_digit()
}

// Whether these words look like the start of a whole obstacle's measurements. Even a wrong value
// shows that, so any word with a digit counts as one, such as B2 or (5,5).
fn has_basic_measurement(words: [Str]) -> Bool {
  for at in 1..words.size {
    is_basic = Keyword.from_name(words[at - 1]) is some(keyword) and keyword.is_basic
    if is_basic and words[at].bytes.any(byte => byte.is_digit()) { return true }
  }

  false
}

// The first keyword that has a number after it, taking colons as spaces. A position before the
// first colon only describes the obstacle, as in "Oak at 5,5".
fn first_measurement(name: Str) -> Text? {
  spaced = name.replace(":", " ")
  words = spaced.words().list()
  before_colon = name.cut(':').0.words().count()
  for at, word in words {
    keyword = Keyword.from_name(word) else continue
    if keyword.is_position and at < before_colon { continue }
    if words.get(at + 1) is some(value) and starts_with_number(value) { return "{word} {value}" }
  }

  none
}

// A name often has several faults at once, so they're tried from the most particular cause to the
// most general. The first two mean that the name was meant to end at its first colon.
fn fault(name: Str, after_name: Str) -> Fault? {
  between_colons = (name.cut(':').1 else "").words().list()
  ends_too_late = has_basic_measurement(between_colons)
  ends_in_leaves = between_colons.last_items(2).has("leaves")
  if ends_in_leaves and (ends_too_late or measurements.starts_like_a_day(after_name)) {
    :colon_in_leaves
  } else if ends_too_late {
    :colon_after_measurements
  } else {
    :measurement(try first_measurement(name))
  }
}

fn unnamed(kind: Kind) -> Mistake { mistake("a {kind.name} needs a name, and then a colon") }

// Splits "Old oak: at 5,5 radius 3 height 9" into its name and its measurements.
pub fn split(kind: Kind, text: Str) -> (Str, Str) {
  (name, some(rest)) = text.cut_last(':') else fail unnamed(kind)
  if name.is_blank() { fail unnamed(kind) }
  if fault(name, rest) is some(found) { fail mistake(found.message()) }
  (name.trim(), rest)
}
