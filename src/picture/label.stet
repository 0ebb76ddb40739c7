// Writes the obstacles' names on the shadows' panel.
import markup
import time
import unicode
import /src/plan { Name, Obstacle }
import /src/shadow
import /src/vector { Vector }
import ./text_width
import ./view { View, panel_width, px }

// In pixels. `above` and `below` are from a label's baseline, and allow for its white edge.
const font_size = 11.0
const above = 12.0
const below = 5.0
const beside = 2.0

// A longer name is cut short, so that one always fits with its line and its share.
const longest_name = 36

pub fn shortened(name: Name) -> Name {
  Name { ..name, written: unicode.truncate(name.written, longest_name) }
}

// The part of a convex outline where `depth` isn't negative.
fn cut(outline: [Vector], depth: fn(Vector) -> F64) -> List<Vector> {
  var kept = List<Vector>()
  for at, corner in outline {
    next = outline[(at + 1) % outline.size]
    (from, to) = (depth(corner), depth(next))
    if from >= 0.0 { kept.push(corner) }
    if (from < 0.0) != (to < 0.0) {
      kept.push(corner.plus(next.minus(corner).times(from / (from - to))))
    }
  }

  kept
}

// The part of an outline on the plan that's inside the panel, in pixels.
fn shown_part(outline: [Vector], panel: View) -> List<Vector> {
  var part = cut(outline.map(corner => panel.pixel(corner)), at => at.x)
  part = cut(part, at => at.y)
  part = cut(part, at => panel_width - at.x)
  cut(part, at => panel.height() - at.y)
}

fn nearest_shown(at: Vector, panel: View) -> Vector {
  Vector { x: at.x.clamp(0.0, panel_width), y: at.y.clamp(0.0, panel.height()) }
}

// The pixel that the label is to be near, or none if the obstacle doesn't show. A slanting wall may
// cross the panel far from the pixel that's nearest to its middle.
fn anchor(obstacle: Obstacle, middle: Vector, panel: View) -> Vector? {
  nearest = nearest_shown(middle, panel)
  match obstacle.shape {
    :building(base) => shown_part(shadow.rect_outline(base), panel).first().map(_ => middle)
    :wall(wall) => {
      part = shown_part(shadow.wall_outline(wall), panel)
      if part.is_empty() { return none }
      if nearest == middle { return middle }
      Vector { x: part.sum(at => at.x), y: part.sum(at => at.y) }.times(1.0 / F64(part.size))
    }
    :tree(tree) => if nearest.minus(middle).length() <= F64(tree.radius) * panel.scale {
      middle
    } else {
      none
    }
  }
}

// The nearest place to `at` where a label is between the panel's left edge and `right`. It reaches
// `half` to each side.
fn slid(at: Vector, half: F64, right: F64) -> Vector {
  Vector { x: min(max(at.x, half), right - half), y: at.y }
}

// The label of an obstacle that shows is wholly inside the panel. If it has to move for that, it
// stops short of the compass, which would hide it.
fn place_for_shown(text: Str, at: Vector, panel: View) -> Vector {
  half = text_width.greatest(text) * font_size / 2.0 + beside
  y = at.y.clamp(above, panel.height() - below)
  if y == at.y and half <= at.x <= panel_width - half { return at }
  right = if y - above < view.compass_size { panel_width - view.compass_size } else { panel_width }
  slid(Vector { x: at.x, y }, half, right)
}

// Even if its obstacle doesn't show, part of a label may. Then a shared name keeps its line.
fn place_for_hidden(name: Name, text: Str, at: Vector) -> Vector {
  half = text_width.typical(text) * font_size / 2.0
  is_in_sight = -half < at.x < panel_width + half
  if name.line is not none and is_in_sight { slid(at, half, panel_width) } else { at }
}

fn written(text: Str, at: Vector) -> Html {
  "<text class='name' x='{px(at.x)}' y='{px(at.y)}'>{text}</text>"
}

// A name goes in the middle of a building or a wall, and just below a tree's trunk.
pub fn draw(obstacle: Obstacle, date: time.Date, panel: View) -> Html {
  (middle, drop) = match obstacle.shape {
    :building(base) => {
      corners = shadow.rect_outline(base)
      (corners[0].plus(corners[2]).times(0.5), 4.0)
    }
    :wall(wall) => (Vector.of(wall.start).plus(Vector.of(wall.end)).times(0.5), 4.0)
    :tree(tree) => (Vector.of(tree.centre), F64(tree.trunk) / 2.0 * panel.scale + 13.0)
  }

  (name, at, down) = (obstacle.name, panel.pixel(middle), Vector { x: 0.0, y: drop })
  ending = if obstacle.is_bare(date) { " (bare)" } else { "" }
  near = anchor(obstacle, at, panel) else {
    whole = "{name}{ending}"
    return written(whole, place_for_hidden(name, whole, at.plus(down)))
  }

  text = "{shortened(name)}{ending}"
  written(text, place_for_shown(text, near.plus(down), panel))
}
