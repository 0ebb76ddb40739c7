// Reads a plan's named values, and words the mistakes in them.
import /src/measure { Extent, Length, Point }

// What's wrong with a plan, in words for its author.
pub data Mistake { message: Text }

pub fn mistake(message: Str) -> Mistake { Mistake { message } }

pub fn wrong_value(name: Str, wanted: Str, text: Str) -> Mistake {
  mistake("{name} should be {wanted}, not \"{text}\"")
}

// Named values, such as "height 7". Each is removed as it's read, so what's left was misspelled.
pub data Fields { unread: Map<Text, Text> = Map() }

pub fn Fields.add(edit self, name: Str, value: Str) {
  if @unread.has(name) { fail mistake("{name} is given twice") }
  @unread[name] = value
}

pub fn Fields.optional<T: Plain>(edit self, name: Str, wanted: Str, read: fn(Str) -> T?) -> T? {
  text = try @unread.swap_remove(name)
  read(text) else fail wrong_value(name, wanted, text)
}

pub fn Fields.required<T: Plain>(edit self, name: Str, wanted: Str, read: fn(Str) -> T?) -> T {
  @optional(name, wanted, read) else fail mistake("{name} is missing. It should be {wanted}")
}

pub const a_length = "metres from 0.001 to 10000, such as 2.5"

pub fn Fields.length(edit self, name: Str) -> Length {
  @required(name, a_length, measure.read_length)
}

pub fn Fields.length_or(edit self, name: Str, usual: Length) -> Length {
  @optional(name, a_length, measure.read_length) else usual
}

pub const a_point = "X,Y in metres from -10000 to 10000, such as 12,3.5"

pub fn Fields.point(edit self, name: Str) -> Point { @required(name, a_point, measure.read_point) }

pub fn Fields.extent(edit self, name: Str) -> Extent {
  @required(name, "WIDTHxDEPTH in metres up to 10000, such as 30x20", measure.read_extent)
}
