// A panel that shows the plan from above, and the parts that both panels draw.
import markup
import time
import /src/measure { Extent }
import /src/plan { Obstacle, Plan }
import /src/shadow
import /src/vector { Vector }
import ./timeline { numbers_text }

// In pixels. The ground is fitted inside a margin, where things just outside it can be seen.
pub const panel_width = 590.0
const margin = 30.0

// The side of the square in the top right corner that has the compass.
pub const compass_size = 34.0

// `scale` is in pixels per millimetre.
pub data View { ground: Extent, scale: F64 }

pub fn View.of(ground: Extent) -> View {
  View { ground, scale: (panel_width - 2.0 * margin) / F64(max(ground.width, ground.depth)) }
}

pub fn View.height(self) -> F64 { (F64(@ground.depth) * @scale + 2.0 * margin).ceil() }

// Where a point of the plan is in the panel, in which y runs down.
pub fn View.pixel(self, point: Vector) -> Vector {
  Vector {
    x: panel_width / 2.0 + (point.x - F64(@ground.width) / 2.0) * @scale,
    y: @height() - margin - point.y * @scale,
  }
}

// The x and y of each point in turn.
pub fn View.coordinates(self, points: [Vector]) -> List<F64> {
  var numbers = List<F64>()
  for point in points { numbers.extend([@pixel(point).x, @pixel(point).y]) }
  numbers
}

pub fn View.polygon(self, class: Literal, points: [Vector]) -> Html {
  "<polygon class='{class}' points='{numbers_text(@coordinates(points))}'/>"
}

// An outline has its own `style`, since a rule in the style sheet would be in every picture. Html
// takes no text in that attribute, so the tag is written both ways.
fn View.circle(
  self,
  class: Literal,
  centre: Vector,
  radius: F64,
  is_outline: Bool = false,
) -> Html {
  at = @pixel(centre)
  (x, y, r) = (px(at.x), px(at.y), px(radius * @scale))
  if is_outline {
    "<circle class='{class}' style='fill: none' cx='{x}' cy='{y}' r='{r}'/>"
  } else {
    "<circle class='{class}' cx='{x}' cy='{y}' r='{r}'/>"
  }
}

pub fn px(number: F64) -> Text { numbers_text([number]) }

pub fn View.ground_polygon(self, class: Literal) -> Html {
  whole = measure.Rect { left: 0, bottom: 0, width: @ground.width, depth: @ground.depth }
  @polygon(class, shadow.rect_outline(whole))
}

fn View.obstacle(self, obstacle: Obstacle, date: time.Date) -> Html {
  match obstacle.shape {
    :building(base) => @polygon("building", shadow.rect_outline(base))
    :wall(wall) => @polygon("wall", shadow.wall_outline(wall))
    :tree(tree) => {
      centre = Vector.of(tree.centre)
      top = @circle("treetop", centre, F64(tree.radius), is_outline: obstacle.is_bare(date))
      "{top}{@circle("trunk", centre, F64(tree.trunk) / 2.0)}"
    }
  }
}

// The taller ones are drawn over the shorter.
pub fn View.obstacles(self, playground: Plan) -> List<Html> {
  playground.obstacles
    .sorted_by(obstacle => obstacle.height)
    .map(obstacle => @obstacle(obstacle, playground.date))
}

// Marks metres along the bottom and the left of the ground, at most ten times on each.
pub fn View.rulers(self) -> List<Html> {
  var step = 1000
  while step * 10 < max(@ground.width, @ground.depth) {
    step = if "{step}".starts_with("2") { step * 5 / 2 } else { step * 2 }
  }

  var marks = List<Html>()
  for x in 0..=@ground.width by step {
    at = @pixel(Vector { x: F64(x), y: 0.0 })
    marks.push(
      "<text class='ruler' x='{px(at.x)}' y='{px(at.y + 16.0)}' text-anchor='middle'>{x / 1000} m</text>"
    )
  }

  for y in step..=@ground.depth by step {
    at = @pixel(Vector { x: 0.0, y: F64(y) })
    marks.push(
      "<text class='ruler' x='{px(at.x - 5.0)}' y='{px(at.y + 3.0)}' text-anchor='end'>{y / 1000}</text>"
    )
  }

  marks
}

pub fn compass(north: plan.Bearing) -> Html {
  """
    <g transform='translate({panel_width - compass_size / 2.0} {compass_size / 2.0}) rotate({north})'>
    <circle r='14' fill='#fff'/><path d='M0-13L5-3H-5Z' fill='#c8452f'/>
    <text class='ruler' y='9' text-anchor='middle'>N</text></g>
    """
}

test "the ground is centred in its panel, with y up" {
  view = View.of(Extent { width: 26_500, depth: 53_000 })
  expect numbers_text(view.coordinates([
    Vector { x: 0.0, y: 0.0 },
    Vector { x: 26_500.0, y: 53_000.0 },
  ])) == "162.5 560 427.5 30"
}
