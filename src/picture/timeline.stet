// The frames that every moving part of the picture shares, and SVG animations over them.
import markup
import time
import /src/clock
import /src/sun { Sample }

pub const minutes_per_frame = 5
const frames_per_second = 8.0

// The last frame is held for this many more, so that the finished map can be read.
const held_frames = 32

// `elapsed` is how many minutes of daylight have passed.
pub data Frame { elapsed: Size, sample: Sample }

// The frames are evenly spaced in time.
pub data Timeline { frames: List<Frame>, daylight: Size } where frames.size >= 2, daylight >= 1

// Returns none if the sun doesn't rise.
pub fn Timeline.of(samples: [Sample]) -> Timeline? {
  last = try samples.last()
  var frames = List<Frame>()
  for elapsed in 0..samples.size by minutes_per_frame {
    frames.push(Frame { elapsed, sample: samples[elapsed] })
  }

  frames.grow_by(1 + held_frames, Frame { elapsed: samples.size, sample: last })
  Timeline { frames, daylight: samples.size }
}

// The frame that a viewer shows if it can't animate, which is midday.
pub fn Timeline.still(self) -> Size { @daylight / 2 / minutes_per_frame }

pub fn Timeline.minute_after(self, elapsed: Size) -> clock.Minute {
  (@frames[0].sample.minute + elapsed) % clock.minutes_per_day
}

pub fn numbers_text(numbers: [F64], places: Int = 1) -> Text {
  numbers.map(number => number.to_fixed(places).without_trailing_zeros()).join(" ")
}

// Html refuses data in an animation's values, since it could set a link. Here they're only numbers,
// and the rest is literals.
fn Timeline.element(
  self,
  start: Literal,
  name: Literal,
  values: [List<F64>],
  more: Str = "",
) -> Html {
  seconds = F64(@frames.size - 1) / frames_per_second
  list = values.map(value => numbers_text(value, places: 2)).join(";")
  markup.any_html(
    "<{start}='{name}' values='{list}'{more} dur='{seconds}s' repeatCount='indefinite'/>"
  )
}

// Moves an attribute smoothly through a value for each frame.
pub fn Timeline.animate(self, attribute: Literal, values: [List<F64>]) -> Html {
  require values.size == @frames.size

  @element("animate attributeName", attribute, values)
}

// The same for a transform, such as "rotate".
pub fn Timeline.transform(self, kind: Literal, values: [List<F64>]) -> Html {
  require values.size == @frames.size

  @element("animateTransform attributeName='transform' type", kind, values)
}

// Jumps to an offset as each frame begins. The last frame only marks the animation's end.
pub fn Timeline.jump(self, offsets: [List<F64>]) -> Html {
  require offsets.size == @frames.size

  start: Literal = "animateTransform calcMode='discrete' attributeName='transform' type"
  @element(start, "translate", offsets[..offsets.size - 1])
}

test "frames are five minutes apart, and end with the whole day" {
  up = sun.Direction { east: 0.0, north: 0.0, up: 1.0 }
  date = time.Date { year: 2027, month: 6, day: 21 }
  timeline = Timeline.of(List.filled_by(12, at => Sample { date, minute: 700 + at, sun: up }))
    else panic("it's day")
  expect timeline.frames[..5].map(frame => (frame.elapsed, frame.sample.minute))
    == [(0, 700), (5, 705), (10, 710), (12, 711), (12, 711)]
  expect timeline.frames.size == 4 + held_frames
  expect Timeline.of([]) is none
}
