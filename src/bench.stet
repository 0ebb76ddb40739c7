// Tries a bench at every corner of the grid, both ways round, and ranks the positions by shade.
import ./clearance
import ./coverage
import ./grid { Grid }
import ./measure { Extent, Rect }
import ./plan { Plan }

// Each cell's shaded minutes, in the hours that matter and in the whole day, on all the dates.
pub data Shade { cells: Grid, in_hours: [u32], all_day: [u32] }

// `shade` is for the hours that matter. Both are totals of cells' shaded minutes.
pub data Spot { place: Rect, shade: Int, all_day: Int }

// How many spots to suggest, and the least gap between two, so that they're real alternatives.
pub data Shortlist { count: Int, gap: Size } where count >= 1

fn is_free(playground: Plan, place: Rect) -> Bool {
  claim result == every obstacle in playground.obstacles { not clearance.overlaps(place, obstacle) }

  playground.obstacles.all(obstacle => clearance.is_clear(place, obstacle))
}

pub spec fn is_on_ground(playground: Plan, place: Rect) -> Bool {
  0 <= place.left
    and place.left + place.width <= playground.ground.width
    and 0 <= place.bottom
    and place.bottom + place.depth <= playground.ground.depth
}

spec fn is_tested(playground: Plan, cells: Grid, size: Extent, place: Rect) -> Bool {
  place.width == size.width
    and place.depth == size.depth
    and place.left % cells.cell == 0
    and place.bottom % cells.cell == 0
    and is_on_ground(playground, place)
    and every obstacle in playground.obstacles { not clearance.overlaps(place, obstacle) }
}

// Whether the place is of this size, on a corner of a cell, on the ground and clear of obstacles.
pub spec fn is_tested_either_way(playground: Plan, cells: Grid, size: Extent, place: Rect) -> Bool {
  turned = Extent { width: size.depth, depth: size.width }
  is_tested(playground, cells, size, place) or is_tested(playground, cells, turned, place)
}

pub spec fn shade_at(minutes: [u32], cells: Grid, place: Rect) -> Int {
  size = Extent { width: place.width, depth: place.depth }
  coverage.shade_on(minutes, cells, size, place.left / cells.cell, place.bottom / cells.cell)
}

spec fn is_measured(shade: Shade, spot: Spot) -> Bool {
  spot.shade == shade_at(shade.in_hours, shade.cells, spot.place)
    and spot.all_day == shade_at(shade.all_day, shade.cells, spot.place)
}

// Whether a position with these totals would be ranked above the spot.
pub spec fn Spot.is_beaten_by(self, shade: Int, all_day: Int) -> Bool {
  shade > @shade or (shade == @shade and all_day > @all_day)
}

// How many positions, a cell apart, something this long has in `room`.
fn positions(room: measure.Length, length: measure.Length, cell: measure.Length) -> Size {
  claim every at: Int {
    (at < result and at >= 0) == (at >= 0 and at * cell + length <= room)
  }

  if length > room { 0 } else { (room - length) / cell + 1 }
}

// The free positions in one column.
fn survey_column(playground: Plan, shade: Shade, size: Extent, column: Size) -> List<Spot> {
  require column * shade.cells.cell + size.width <= playground.ground.width
  claim every spot in result {
    is_tested(playground, shade.cells, size, spot.place) and is_measured(shade, spot)
  }

  claim every place: Rect {
    if is_tested(playground, shade.cells, size, place) and place.left == column * shade.cells.cell {
      any spot in result { spot.place == place }
    }
  }

  cell = shade.cells.cell
  rows = positions(playground.ground.depth, size.depth, cell)
  in_hours = coverage.up_column(shade.in_hours, shade.cells, size, column, rows)
  all_day = coverage.up_column(shade.all_day, shade.cells, size, column, rows)
  var spots = List<Spot>()
  for row in 0..rows {
    invariant every other: Rect {
      if is_tested(playground, shade.cells, size, other)
          and other.left == column * cell
          and other.bottom / cell < row {
        any spot in spots { spot.place == other }
      }
    }

    place = Rect { left: column * cell, bottom: row * cell, width: size.width, depth: size.depth }
    if is_free(playground, place) {
      spots.push(Spot { place, shade: in_hours[row], all_day: all_day[row] })
    }
  }

  spots
}

// All the free positions for a bench that's one way round.
fn survey(playground: Plan, shade: Shade, size: Extent) -> List<Spot> {
  claim every spot in result {
    is_tested(playground, shade.cells, size, spot.place) and is_measured(shade, spot)
  }

  claim every place: Rect {
    if is_tested(playground, shade.cells, size, place) {
      any spot in result { spot.place == place }
    }
  }

  var spots = List<Spot>()
  for column in 0..positions(playground.ground.width, size.width, shade.cells.cell) {
    invariant every place: Rect {
      if is_tested(playground, shade.cells, size, place)
          and place.left / shade.cells.cell < column {
        any spot in spots { spot.place == place }
      }
    }

    spots.append(survey_column(playground, shade, size, column))
  }

  spots
}

fn are_apart(one: Rect, other: Rect, gap: Size) -> Bool {
  one.right() + gap <= other.left
    or other.right() + gap <= one.left
    or one.top() + gap <= other.bottom
    or other.top() + gap <= one.bottom
}

// The shadiest spots, best first. A tie goes to the one with more shade over the whole day.
fn rank(spots: [Spot], shortlist: Shortlist) -> List<Spot> {
  claim every spot in result { spots.has(spot) }
  claim every spot in spots {
    result.size > 0 and not result[0].is_beaten_by(spot.shade, spot.all_day)
  }

  claim every later in 1..result.size { result[later].shade <= result[later - 1].shade }

  sorted = spots.sorted_by(spot => (-spot.shade, -spot.all_day))
  var chosen = List<Spot>()
  for at, spot in sorted {
    invariant if at == 0 { chosen.is_empty() } else { chosen.size > 0 and chosen[0] == sorted[0] }

    if chosen.size == shortlist.count { break }
    if chosen.all(better => are_apart(better.place, spot.place, shortlist.gap)) {
      chosen.push(spot)
    }
  }

  chosen
}

// Returns no spots if the bench fits nowhere.
pub fn suggest(playground: Plan, shade: Shade, size: Extent, shortlist: Shortlist) -> List<Spot> {
  // A suggested bench is inside the playground, and never overlaps an obstacle.
  claim every spot in result {
    is_on_ground(playground, spot.place)
      and every obstacle in playground.obstacles { not clearance.overlaps(spot.place, obstacle) }
  }

  // It's the size that was asked for, and has the shade that it's said to have.
  claim every spot in result {
    is_tested_either_way(playground, shade.cells, size, spot.place) and is_measured(shade, spot)
  }

  // No tested position has more shade than the one ranked first, or as much and a shadier day.
  claim every place: Rect {
    if is_tested_either_way(playground, shade.cells, size, place) {
      result.size > 0
        and not result[0].is_beaten_by(
          shade_at(shade.in_hours, shade.cells, place),
          shade_at(shade.all_day, shade.cells, place),
        )
    }
  }

  claim every later in 1..result.size { result[later].shade <= result[later - 1].shade }

  var spots = survey(playground, shade, size)
  if size.width != size.depth { spots.append(survey(playground, shade, size.turned())) }
  rank(spots, shortlist)
}
