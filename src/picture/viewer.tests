// A small SVG viewer, which says what a picture shows at a moment of its animation. It knows just
// the parts of SVG that the program uses, and shares no code with it.

// In pixels, with y running down.
pub data Pixel { x: F64, y: F64 }

pub fn Pixel.distance(self, other: Pixel) -> F64 { (@x - other.x).hypot(@y - other.y) }

pub data Element {
  tag: Text,
  attributes: Map<Text, Text> = Map(),
  text: Text = "",
  children: List<Element> = [],
}

pub fn parse(svg: Str) -> Element {
  var open: List<Element> = [Element { tag: "g" }]
  for piece in svg.split('<') {
    (inside, some(text)) = piece.cut('>') else continue
    if not inside.starts_with("/") {
      (tag, rest) = inside.trim_suffix("/").cut(' ')
      var attributes = Map<Text, Text>()
      for pair in (rest else "").split('\'').list().chunks(2) {
        if pair is [name, value] { attributes[name.trim().trim_suffix("=")] = value }
      }

      open.push(Element { tag, attributes, text })
    }

    if inside.starts_with("/") or inside.ends_with("/") {
      closed = open.pop() else panic("an element is open")
      open[open.size - 1].children.push(closed)
    }
  }

  if open.size != 1 { panic("every element is closed") }
  open.remove(0)
}

fn numbers(text: Str) -> List<F64> {
  text.words().map(word => word.to_float() else panic("it's a number"))
}

fn pixels(text: Str) -> List<Pixel> {
  numbers(text).chunks(2).map(pair => Pixel { x: pair[0], y: pair[1] })
}

fn Element.get(self, name: Str) -> Text { @attributes.get(name) else "" }

// An animation's value, this long after it first begins.
fn animated_value(animation: Element, seconds: F64) -> Text {
  list = animation.get("values")
  values = list.split(';').list()
  duration = numbers(animation.get("dur").trim_suffix("s"))[0]
  is_discrete = animation.get("calcMode") == "discrete"
  steps = if is_discrete { values.size } else { values.size - 1 }
  if animation.get("repeatCount") != "indefinite" { panic("every animation repeats") }
  position = seconds.floor_mod(duration) * F64(steps) / duration
  step = position.floor().to_int() else panic("the duration isn't 0")
  if is_discrete { return values[step] }
  (from, to) = (numbers(values[step]), numbers(values[step + 1]))
  part = position - F64(step)
  List.filled_by(from.size, at => "{from[at] + (to[at] - from[at]) * part}").join(" ")
}

fn Element.attributes_at(self, seconds: F64?) -> Map<Text, Text> {
  var attributes = copy @attributes
  now = seconds else return attributes
  for child in @children {
    if child.tag == "animate" {
      attributes[child.get("attributeName")] = animated_value(child, now)
    } else if child.tag == "animateTransform" {
      attributes[child.get("attributeName")] = "{child.get("type")}({animated_value(child, now)})"
    }
  }

  attributes
}

// Where an element's own coordinates are on the page. `turn` is in radians, clockwise.
pub data Axes { origin: Pixel = Pixel { x: 0.0, y: 0.0 }, turn: F64 = 0.0 }

pub fn Axes.to_page(self, x: F64, y: F64) -> Pixel {
  (sin, cos) = (@turn.sin(), @turn.cos())
  Pixel { x: @origin.x + x * cos - y * sin, y: @origin.y + x * sin + y * cos }
}

fn Axes.from_page(self, point: Pixel) -> Pixel {
  Axes { turn: -@turn }.to_page(point.x - @origin.x, point.y - @origin.y)
}

fn Axes.transformed(self, transform: Str) -> Axes {
  (kind, some(arguments)) = transform.trim().cut('(') else return self
  match (kind, numbers(arguments)) {
    ("translate", [x, y]) => Axes { origin: @to_page(x, y), turn: @turn }
    ("rotate", [degrees]) => Axes { origin: @origin, turn: @turn + degrees.to_radians() }
    else => panic("the viewer knows this transform")
  }
}

// An element as it's drawn. Its classes, opacity and clips include those of the groups it's in.
pub data Shape {
  tag: Text = "",
  attributes: Map<Text, Text> = Map(),
  text: Text = "",
  outlines: List<List<Pixel>> = [],
  axes: Axes = Axes {},
  classes: List<Text> = [],
  opacity: F64 = 1.0,
  clips: List<Shape> = [],
}

pub fn Shape.get(self, name: Str) -> Text { @attributes.get(name) else "" }
pub fn Shape.number(self, name: Str) -> F64 { numbers(@get(name)).first() else 0.0 }

// Where a pair of attributes is on the page.
pub fn Shape.point(self, x: Str = "x", y: Str = "y") -> Pixel {
  @axes.to_page(@number(x), @number(y))
}

pub fn Shape.corners(self) -> List<Pixel> {
  @outlines[0].map(corner => @axes.to_page(corner.x, corner.y))
}

// How many times the outlines go round a point one way, less the times that they go the other.
fn winding(outlines: [List<Pixel>], x: F64, y: F64) -> Int {
  var turns = 0
  for outline in outlines {
    for at, start in outline {
      end = outline[(at + 1) % outline.size]
      if (start.y > y) == (end.y > y) { continue }
      if start.x + (end.x - start.x) * (y - start.y) / (end.y - start.y) > x {
        turns += if end.y > y { 1 } else { -1 }
      }
    }
  }

  turns
}

pub fn Shape.is_unclipped(self, point: Pixel) -> Bool { @clips.all(clip => clip.covers(point)) }

pub fn Shape.covers(self, point: Pixel) -> Bool {
  Pixel { x, y } = @axes.from_page(point)
  is_inside = match @tag {
    "rect" =>
      0.0 <= x - @number("x") <= @number("width") and 0.0 <= y - @number("y") <= @number("height")
    "circle" => (x - @number("cx")).hypot(y - @number("cy")) <= @number("r")
    "ellipse" => (x / @number("rx")).hypot(y / @number("ry")) <= 1.0
    _ if @get("fill-rule") == "evenodd" => winding(@outlines, x, y) % 2 != 0
    else => winding(@outlines, x, y) != 0
  }

  is_inside and @is_unclipped(point)
}

fn Element.shape(self, group: Shape, seconds: F64?) -> Shape {
  var shape = Shape { tag: @tag, attributes: @attributes_at(seconds), text: @text }
  _ = shape.attributes.get_or_insert("fill-rule", group.get("fill-rule"))
  shape.axes = group.axes
  transforms = shape.get("transform")
  for transform in transforms.split(')') { shape.axes = shape.axes.transformed(transform) }
  shape.classes = group.classes + shape.get("class").words().map(word => "{word}")
  shape.opacity = group.opacity * (numbers(shape.get("opacity")).first() else 1.0)
  shape.clips = group.clips
  if @tag is "polygon" | "polyline" { shape.outlines = [pixels(shape.get("points"))] }

  // A path with other commands than M and Z is given no outline.
  path = shape.get("d")
  if @tag == "path" and not path.has('H') {
    shape.outlines = path.split('Z').map(part => pixels(part.trim_prefix("M")))
  }

  shape
}

type Canvas { shapes: List<Shape> = [], clips: Map<Text, Element> = Map() }

fn Canvas.draw(edit self, element: Element, group: Shape, seconds: F64?) {
  if element.tag.starts_with("animate") { return }
  if element.tag == "clipPath" {
    @clips["url(#{element.get("id")})"] = element.children[0]
    return
  }

  var shape = element.shape(group, seconds)
  if shape.opacity == 0.0 { return }
  if shape.attributes.has("clip-path") {
    clip = @clips[shape.get("clip-path")].shape(Shape { axes: shape.axes }, seconds)
    shape.clips.push(clip)
  }

  for child in element.children { @draw(child, shape, seconds) }
  if element.tag != "g" { @shapes.push(shape) }
}

// All that's drawn, from back to front.
pub data Scene { shapes: List<Shape> }

// With no time, it's what a viewer shows if it can't animate.
pub fn Element.scene(self, seconds: F64?) -> Scene {
  var canvas = Canvas {}
  canvas.draw(self, Shape {}, seconds)
  Scene { shapes: canvas.shapes }
}

pub fn Scene.of_class(self, class: Str) -> List<Shape> {
  @shapes.filter(shape => shape.classes.any(name => name == class))
}

pub fn Scene.texts(self) -> List<Text> {
  @shapes.filter_map(shape => if shape.tag == "text" { shape.text } else { none })
}

test "the viewer follows transforms, animations and clips" {
  picture = parse("""
    <clipPath id='half'><rect x='-9' width='18' height='9'/></clipPath>
    <g transform='translate(10 0)' clip-path='url(#half)'>
    <ellipse rx='2' ry='1' transform='rotate(90)'>
    <animate attributeName='rx' values='2;6' dur='2s' repeatCount='indefinite'/></ellipse></g>
    """)

  (still, later) = (picture.scene(none).shapes[0], picture.scene(1.0).shapes[0])
  expect still.covers(Pixel { x: 10.0, y: 1.9 }) and not still.covers(Pixel { x: 10.0, y: 2.1 })
  expect later.covers(Pixel { x: 10.0, y: 3.9 }) and not later.covers(Pixel { x: 10.0, y: 4.1 })
  expect not later.covers(Pixel { x: 10.0, y: -1.0 })
}
