// Reads the picture as a person would, by what's drawn in it and not by the program's constants.
import /src/measure { Extent }
import ./viewer { Element, Pixel, Scene, Shape }

// In pixels.
pub data Page { width: F64, height: F64 }

pub fn page_of(picture: Element) -> Page {
  numbers = picture.children[0].attributes["viewBox"].words().filter_map(word => word.to_float())
  [_, _, width, height] = numbers else panic("there are four numbers")
  Page { width, height }
}

// Where the ground is drawn. `corner` is its bottom left, and `scale` is in pixels per millimetre.
pub data Panel { corner: Pixel, scale: F64 }

fn panel(scene: Scene, class: Str, ground: Extent) -> Panel {
  corners = scene.of_class(class)[0].corners()
  (xs, ys) = (corners.map(at => at.x).sorted_by(x => x), corners.map(at => at.y).sorted_by(y => y))
  Panel { corner: Pixel { x: xs[0], y: ys[3] }, scale: (xs[3] - xs[0]) / F64(ground.width) }
}

pub fn shadows_panel(scene: Scene, ground: Extent) -> Panel { panel(scene, "grass", ground) }
pub fn map_panel(scene: Scene, ground: Extent) -> Panel { panel(scene, "sunless", ground) }

pub fn both_panels(scene: Scene, ground: Extent) -> [Panel; 2] {
  [shadows_panel(scene, ground), map_panel(scene, ground)]
}

pub fn Panel.pixel(self, x: Int, y: Int) -> Pixel {
  Pixel { x: @corner.x + F64(x) * @scale, y: @corner.y - F64(y) * @scale }
}

// The time in the clock's window, in minutes after midnight.
pub fn time_shown(scene: Scene) -> Int {
  shown = scene.of_class("digits").filter(digits => digits.is_unclipped(digits.point()))
  [digits] = shown else panic("the window shows one time")
  parts = digits.text.split(':').filter_map(part => part.to_int())
  parts[0] * 60 + parts[1]
}

// The value that the style sheet gives to one of a class's properties.
pub fn style(scene: Scene, class: Str, property: Str) -> Text {
  sheet = scene.shapes.first_where(shape => shape.tag == "style") else panic("there are styles")
  rule = sheet.text.lines().first_where(line => line.starts_with(".{class} "))
    else panic("the class has a rule")
  rest = rule.cut_text(" {property}: ").1 else panic("the rule has the property")
  rest.cut(' ').0.trim_suffix(";")
}

// Reads a colour such as "#1e2454".
fn channels(colour: Str) -> List<F64> {
  [1, 3, 5].map(at => F64(colour[at..at + 2].parse_digits(16) else panic("it's a colour")))
}

// The colour that the legend has for each whole number of minutes, from 0 to its far end.
pub data Legend { colours: List<List<F64>> }

pub fn Legend.of(scene: Scene) -> Legend {
  bar_at = scene.shapes.find_where(shape => shape.get("fill") == "url(#ramp)")
    else panic("there's a legend")
  bar = scene.shapes[bar_at]
  [zero, next, ..] =
    scene.shapes[bar_at..].filter(shape => shape.tag == "text") else panic("it has two marks")
  if zero.text != "0" or zero.point().x != bar.point().x { panic("it starts at 0") }
  mark = next.text.to_float() else panic("a mark is a number")
  most = (mark * bar.number("width") / (next.point().x - zero.point().x)).round()

  stops = scene.shapes
    .filter(shape => shape.tag == "stop")
    .map(stop => (stop.number("offset"), channels(stop.get("stop-color"))))
  Legend {
    colours: List.filled_by(most.to_int_clamped(0, 9999) + 1, minutes => {
      offset = F64(minutes) / most
      after = max(1, stops.find_where(stop => stop.0 >= offset) else panic("the last stop is at 1"))
      ((start, from), (end, to)) = (stops[after - 1], stops[after])
      List.filled_by(3, at => from[at] + (to[at] - from[at]) * (offset - start) / (end - start))
    }),
  }
}

fn Legend.minutes(self, colour: Str) -> Int {
  seen = channels(colour)
  @colours.find_min_by(
    known => (known[0] - seen[0]).hypot(known[1] - seen[1]).hypot(known[2] - seen[2])
  ) else panic("the legend has colours")
}

// The map's patches of colour from back to front, each with the minutes that it stands for.
pub data MinuteMap { patches: List<(Shape, Int)> }

pub fn MinuteMap.of(scene: Scene, legend: Legend) -> MinuteMap {
  sunless = style(scene, "sunless", "fill")
  first =
    scene.shapes.find_where(shape => shape.get("class") == "sunless") else panic("there's a map")
  var patches = List<(Shape, Int)>()
  for shape in scene.shapes[first..] {
    if shape.get("class") == "sunless" { patches.push((shape, legend.minutes(sunless))) }
    if shape.tag == "path" { patches.push((shape, legend.minutes(shape.get("fill")))) }
  }

  MinuteMap { patches }
}

// Each layer starts with sunless ground, and fades in as a whole over those below it.
pub fn MinuteMap.at(self, point: Pixel) -> F64 {
  var below = 0.0, shown = 0.0
  for (patch, minutes) in @patches {
    if patch.get("class") == "sunless" { below = shown }
    if patch.covers(point) { shown = below + (F64(minutes) - below) * patch.opacity }
  }

  shown
}

// A spot's chart is its frame and all that's drawn on it.
pub data Chart { frame: Shape, scene: Scene }

pub fn charts(scene: Scene) -> List<Chart> {
  var found = List<Chart>()
  for shape in scene.of_class("chart") {
    if shape.tag == "rect" {
      found.push(Chart { frame: shape, scene: Scene { shapes: [] } })
    }

    found[found.size - 1].scene.shapes.push(shape)
  }

  found
}

// Where the middle of a day is, counting from 0, if the frame's width has this many.
pub fn Chart.x_of(self, day: Int, days: Int) -> F64 {
  @frame.point().x + @frame.number("width") * (F64(day) + 0.5) / F64(days)
}

// From 0 at the frame's bottom to 1 at its top.
pub fn Chart.part(self, y: F64) -> F64 { 1.0 - (y - @frame.point().y) / @frame.number("height") }

// How high a dot or the line is at x, or none in a gap.
pub fn Chart.part_at(self, x: F64) -> F64? {
  for shape in @scene.shapes {
    if shape.tag == "circle" and shape.point("cx", "cy").x.is_near(x, 0.06) {
      return @part(shape.point("cx", "cy").y)
    }

    if shape.tag != "polyline" { continue }
    points = shape.corners()
    for at in 1..points.size {
      (from, to) = (points[at - 1], points[at])
      if to.x.is_near(x, 0.06) { return @part(to.y) }
      if from.x.is_near(x, 0.06) { return @part(from.y) }
      if from.x < x < to.x {
        return @part(from.y + (to.y - from.y) * (x - from.x) / (to.x - from.x))
      }
    }
  }

  none
}

pub fn Chart.months(self) -> List<Shape> {
  @scene.shapes.filter(shape => shape.tag == "text" and not shape.text.has('%'))
}

// In pixels, by the average widths of letters in DejaVu Sans, the widest font that's common.
pub fn text_width(text: Str, font_size: F64, is_bold: Bool = false) -> F64 {
  var width = 0.0
  for letter in text.chars {
    width += match letter {
      ' ' | '.' | ',' => 0.32
      '(' | ')' => 0.39
      'a'..='z' => 0.56
      '0'..='9' => 0.64
      'A'..='Z' => 0.68
      else => 1.0
    }
  }

  width * font_size * if is_bold { 1.12 } else { 1.0 }
}
