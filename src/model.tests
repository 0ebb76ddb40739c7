// A slow model of shade, which follows a ray from the ground toward the sun, and random obstacles
// to try it on. It shares no geometry with the program.
import random
import time
import ./leaves { DayOfYear, Leaves }
import ./measure { Extent, Point, Rect }
import ./plan { Obstacle, Plan, Tree, Wall }
import ./sun

// It starts on the ground at x, y.
pub data Ray { x: F64, y: F64, dx: F64, dy: F64, dz: F64 }

pub fn ray_to_sun(x: F64, y: F64, direction: sun.Direction, north: F64) -> Ray {
  (sin, cos) = (north.to_radians().sin(), north.to_radians().cos())
  dx = direction.east * cos + direction.north * sin
  dy = direction.north * cos - direction.east * sin
  Ray { x, y, dx, dy, dz: direction.up }
}

// Each slab is where the ray starts, how fast it moves, and the lowest and highest that's inside.
fn meets_all(slabs: [(F64, F64, F64, F64)]) -> Bool {
  var enters = 0.0, leaves = F64.infinity()
  for (start, speed, low, high) in slabs {
    (one, other) = ((low - start) / speed, (high - start) / speed)
    enters = max(enters, min(one, other))
    leaves = min(leaves, max(one, other))
  }

  enters <= leaves
}

fn meets_wall(ray: Ray, wall: Wall, height: F64, margin: F64) -> Bool {
  (run, rise) = (F64(wall.end.x - wall.start.x), F64(wall.end.y - wall.start.y))
  length = run.hypot(rise)
  (cos, sin) = (run / length, rise / length)
  (x, y) = (ray.x - F64(wall.start.x), ray.y - F64(wall.start.y))
  half = F64(wall.thickness) / 2.0 + margin
  meets_all([
    (x * cos + y * sin, ray.dx * cos + ray.dy * sin, -margin, length + margin),
    (y * cos - x * sin, ray.dy * cos - ray.dx * sin, -half, half),
    (0.0, ray.dz, 0.0, height),
  ])
}

fn meets_tree(ray: Ray, tree: Tree, height: measure.Length, margin: F64) -> Bool {
  (x, y) = (ray.x - F64(tree.centre.x), ray.y - F64(tree.centre.y))
  middle = F64(height + tree.underside(height)) / 2.0
  passes = -(x * ray.dx + y * ray.dy) / (ray.dx * ray.dx + ray.dy * ray.dy)
  gap = (x + passes * ray.dx).hypot(y + passes * ray.dy)
  if -margin <= passes <= middle / ray.dz and gap <= F64(tree.trunk) / 2.0 + margin { return true }

  // Heights are scaled so that the treetop is a ball.
  scale = F64(tree.radius) / (F64(height) - middle)
  (z, dz) = (-middle * scale, ray.dz * scale)
  nearest = -(x * ray.dx + y * ray.dy + z * dz) / (ray.dx * ray.dx + ray.dy * ray.dy + dz * dz)
  distance = (x + nearest * ray.dx).hypot(y + nearest * ray.dy).hypot(z + nearest * dz)
  distance <= F64(tree.radius) + margin
}

// Whether the ray meets the obstacle, after that has grown sideways by `margin` millimetres.
pub fn meets(ray: Ray, obstacle: Obstacle, margin: F64 = 0.0) -> Bool {
  match obstacle.shape {
    :building(rect) => meets_all([
      (ray.x, ray.dx, F64(rect.left) - margin, F64(rect.left + rect.width) + margin),
      (ray.y, ray.dy, F64(rect.bottom) - margin, F64(rect.bottom + rect.depth) + margin),
      (0.0, ray.dz, 0.0, F64(obstacle.height)),
    ])
    :wall(wall) => meets_wall(ray, wall, F64(obstacle.height), margin)
    :tree(tree) => meets_tree(ray, tree, obstacle.height, margin)
  }
}

// Walks from the first day in leaf to the last, through a calendar that has a 29 February.
pub fn is_in_leaf(leaves: Leaves, date: time.Date) -> Bool {
  var month: Int = leaves.first.month, day: Int = leaves.first.day
  while month != date.month or day != date.day {
    if month == leaves.last.month and day == leaves.last.day { return false }
    day = day % [31, 29, 31, 30, 31, 30, 31, 31, 30, 31, 30, 31][month - 1] + 1
    if day == 1 { month = month % 12 + 1 }
  }

  true
}

pub fn is_bare(obstacle: Obstacle, date: time.Date) -> Bool {
  :tree(tree) = obstacle.shape else return false
  tree.leaves is some(yearly) and not is_in_leaf(yearly, date)
}

// Something in or near the square from 0,0 to 8,8, which is a whole number of `unit`s in size.
pub fn random_obstacle(edit rng: random.Rng, unit: Int = 1) -> Obstacle {
  var numbers = List<Int>()
  for _ in 0..5 { numbers.push((1 + rng.below(4000 / unit)) * unit) }
  [x, y, width, depth, height] = numbers else panic("there are five")
  at = Point { x: 3 * x - 2000, y: 3 * y - 2000 }
  end = Point { x: at.x + 2 * width - 4000, y: at.y + 2 * depth - 4000 }
  shape: plan.Shape = match rng.below(3) {
    0 if end != at => :wall(Wall { start: at, end, thickness: 100 + 100 * rng.below(6) })
    1 => :tree(Tree { centre: at, radius: width, trunk: min(width, 500) })
    else => :building(Rect { left: at.x, bottom: at.y, width, depth })
  }

  Obstacle { name: plan.Name { written: "Thing" }, height: 3 * height, shape }
}

// Up to four obstacles on about 8 by 7 metres, anywhere on Earth and on any day.
pub fn random_plan(edit rng: random.Rng) -> Plan {
  var obstacles = List<Obstacle>()
  for number in 0..rng.below(5) {
    obstacles.push(Obstacle {
      ..random_obstacle(edit rng),
      name: plan.Name { written: "Thing {number}" },
    })
  }

  Plan {
    title: "Somewhere",
    latitude: rng.float() * 180.0 - 90.0,
    date: time.Date.from_day_number(20_000 + rng.below(365)),
    noon: 660 + rng.below(180),
    north: rng.float() * 360.0,
    ground: Extent { width: 7500 + 100 * rng.below(10), depth: 6500 + 100 * rng.below(10) },
    obstacles,
  }
}

// Adds two trees, whose leaves each come and go on one of these dates or within a day of it.
pub fn with_leafy_trees(playground: Plan, dates: [time.Date], edit rng: random.Rng) -> Plan {
  var obstacles = playground.obstacles
  for name in ["Ash", "Lime"] {
    var ends = List<DayOfYear>()
    for _ in 0..2 {
      end = time.Date.from_day_number(dates[rng.below(dates.size)].day_number() + rng.below(3) - 1)
      ends.push(DayOfYear { month: end.month, day: end.day })
    }

    tree = Tree {
      centre: Point { x: rng.below(8000), y: rng.below(7000) },
      radius: 500 + rng.below(2000),
      trunk: 500,
      leaves: Leaves { first: ends[0], last: ends[1] },
    }

    height = 3000 + rng.below(6000)
    obstacles.push(Obstacle { name: plan.Name { written: name }, height, shape: :tree(tree) })
  }

  Plan { ..playground, obstacles }
}

// How many of the samples have one of the plan's obstacles between the sun and this point. A bare
// tree doesn't count.
pub fn shaded_minutes(playground: Plan, samples: [sun.Sample], x: Int, y: Int) -> Int {
  samples.count(sample => {
    ray = ray_to_sun(F64(x), F64(y), sample.sun, playground.north)
    playground.obstacles.any(
      obstacle => meets(ray, obstacle) and not is_bare(obstacle, sample.date)
    )
  })
}
