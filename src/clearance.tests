import random
import time
import ./leaves
import ./model

fn square(left: measure.Coordinate, bottom: measure.Coordinate, side: Length) -> Rect {
  Rect { left, bottom, width: side, depth: side }
}

fn standing(shape: plan.Shape, height: Length = 8000) -> Obstacle {
  Obstacle { name: plan.Name { written: "Thing" }, height, shape }
}

const origin = Point { x: 0, y: 0 }

test "a bench may touch a building, but not enter it or surround it" {
  hut = standing(:building(square(0, 0, 2000)))
  expect is_clear(square(2000, 0, 500), hut)
  expect not is_clear(each(square(1999, 0, 500), square(500, 500, 500), square(-1, -1, 3000)), hut)
}

test "a bench may stand under a treetop, unless that hangs low" {
  tree: plan.Shape = :tree(Tree { centre: origin, radius: 2000, trunk: 400 })
  expect is_clear(square(200, -250, 500), standing(tree))
  expect not is_clear(square(199, -250, 500), standing(tree))
  expect not is_clear(square(1999, -250, 500), standing(tree, height: 3999))
  expect is_clear(square(2000, -250, 500), standing(tree, height: 3999))
}

test "a thin wall can't pass between a bench's corners" {
  wall = standing(:wall(Wall { start: origin, end: Point { x: 9000, y: 7000 }, thickness: 1 }))
  expect not is_clear(square(4000, 3000, 1000), wall)
  expect is_clear(square(4000, 1000, 1000), wall)
}

test "the largest measurements don't overflow" (rect: Rect, obstacle: Obstacle) {
  _ = is_clear(rect, obstacle)
}

// Cuts away the part of a polygon where `outside` is positive.
fn cut(polygon: [(F64, F64)], outside: fn(F64, F64) -> F64) -> List<(F64, F64)> {
  var kept = List<(F64, F64)>()
  for at, (x, y) in polygon {
    (next_x, next_y) = polygon[(at + 1) % polygon.size]
    (here, there) = (outside(x, y), outside(next_x, next_y))
    if here <= 0.0 { kept.push((x, y)) }
    if (here <= 0.0) != (there <= 0.0) {
      part = here / (here - there)
      kept.push((x + (next_x - x) * part, y + (next_y - y) * part))
    }
  }

  kept
}

// This checks, by other geometry, what the claims take a wall to be.
test "a bench is refused just if some of it is left when it's cut down to a wall" {
  var rng = random.new(1), refusals = 0
  for _ in 0..20_000 {
    obstacle = model.random_obstacle(edit rng)
    :wall(wall) = obstacle.shape else continue
    rect = square(wall.start.x - 1500 + rng.below(2000), wall.start.y - 1500 + rng.below(2000), 900)
    (dx, dy) = (F64(wall.end.x - wall.start.x), F64(wall.end.y - wall.start.y))
    (left, bottom) = (F64(rect.left - wall.start.x), F64(rect.bottom - wall.start.y))
    (right, top) = (left + 900.0, bottom + 900.0)
    half = F64(wall.thickness) / 2.0 * dx.hypot(dy)
    var rest = cut(
      [(left, bottom), (right, bottom), (right, top), (left, top)],
      (x, y) => 0.001 - x * dx - y * dy,
    )
    rest = cut(rest, (x, y) => 0.001 + (x - dx) * dx + (y - dy) * dy)
    rest = cut(rest, (x, y) => 0.001 + y * dx - x * dy - half)
    rest = cut(rest, (x, y) => 0.001 - y * dx + x * dy - half)
    expect is_clear(rect, obstacle) == rest.is_empty()
    if not rest.is_empty() { refusals += 1 }
  }

  expect refusals > 1000
}

test "a bare tree's trunk, and its top if that's low, are still in a bench's way" {
  one_day = leaves.Leaves.read("02-29..02-29")
  tree: plan.Shape = :tree(Tree { centre: origin, radius: 2000, trunk: 400, leaves: one_day })
  expect standing(tree).is_bare(time.Date { year: 2027, month: 6, day: 21 })
  expect is_clear(square(200, -250, 500), standing(tree))
  expect not is_clear(square(199, -250, 500), standing(tree))
  expect not is_clear(square(1999, -250, 500), standing(tree, height: 3999))
}
