// A playground, and what stands in and around it.
import time
import ./clock
import ./leaves { Leaves }
import ./measure { Extent, Length, Point, Rect }
import ./sun

// In degrees.
pub type Bearing = F64 where -360.0 <= it <= 360.0

pub data Plan {
  title: Text,
  latitude: sun.Latitude,
  date: time.Date,
  noon: clock.Minute,  // When the clock has the sun at its highest.
  north: Bearing,      // How far clockwise north is from the top of the plan.
  ground: Extent,
  obstacles: List<Obstacle>,
}

// The plan's noon holds on every date.
pub fn Plan.daylight(self, date: time.Date) -> List<sun.Sample> {
  sun.daylight(@latitude, date, @noon)
}

// If several obstacles have the same name, each also has its line in the plan.
pub data Name { written: Text, line: Int? = none }

pub Name is Shown {
  fn text(self) -> Text {
    if @line is some(line) { "{@written} (line {line})" } else { @written }
  }
}

pub data Obstacle { name: Name, height: Length, shape: Shape }
pub type Shape = building(Rect) | wall(Wall) | tree(Tree)

// The line from `start` to `end` runs along the middle of the wall.
pub data Wall { start: Point, end: Point, thickness: Length } where start != end

pub fn Wall.offset(self) -> (Int, Int) { (@end.x - @start.x, @end.y - @start.y) }

// `radius` is the treetop's, and `trunk` is a diameter. With no `leaves`, it's always in leaf.
pub data Tree { centre: Point, radius: Length, trunk: Length, leaves: Leaves? = none }

// A bare tree casts no shadow, but it still stands in a bench's way.
pub fn Obstacle.is_bare(self, date: time.Date) -> Bool {
  // Nothing loses its shadow unless the plan gave it leaves.
  claim if result { @shape is :tree(tree) and tree.leaves is not none }

  @shape is :tree(tree) and tree.leaves is some(yearly) and not yearly.are_out(date)
}

// The clear height that people need under a treetop.
pub const headroom = 2000

// How high the bottom of the treetop is. A treetop is a ball, which is flattened if it would
// otherwise come down into both the headroom and the lower half of the tree.
pub fn Tree.underside(self, height: Length) -> Int {
  // Only a tree that's under 4 m tall can hang too low, and it does if a ball would.
  claim (result < headroom) == (height < 4000 and height < 2 * @radius + 2000)
  claim 0 <= result < height

  max(height - 2 * @radius, min(headroom, height / 2))
}

test "a treetop is a ball if there's room, and is flattened if not" {
  tree = Tree { centre: Point { x: 0, y: 0 }, radius: 3000, trunk: 400 }
  expect tree.underside(10_000) == 4000
  expect tree.underside(each(7000, 4000)) == 2000
  expect tree.underside(3000) == 1500
}
