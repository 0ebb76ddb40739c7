// A slow model of the report, from rays and a search of every position. Of the program's own code
// it uses only the sun's position and `clearance.is_clear`.
import time { Date }
import zone
import ./advice { Question }
import ./clearance
import ./leaves { DayOfYear }
import ./measure { Extent, Rect }
import ./model
import ./plan { Obstacle, Plan }
import ./sun { Sample }

pub fn metres(millimetres: Int) -> F64 { F64(millimetres) / 1000.0 }
pub fn clock_time(minute: Int) -> Text { "{(minute / 60).zero_pad(2)}:{(minute % 60).zero_pad(2)}" }

fn day_text(end: DayOfYear) -> Text { "{end.month.zero_pad(2)}-{end.day.zero_pad(2)}" }

fn obstacle_line(obstacle: Obstacle) -> Text {
  start = "{obstacle.name.written}: height {metres(obstacle.height)}"
  match obstacle.shape {
    :building(base) => "building {start} at {metres(base.left)},{metres(base.bottom)}"
      + " size {metres(base.width)}x{metres(base.depth)}"
    :wall(wall) => "wall {start} from {metres(wall.start.x)},{metres(wall.start.y)}"
      + " to {metres(wall.end.x)},{metres(wall.end.y)} thickness {metres(wall.thickness)}"
    :tree(tree) => "tree {start} at {metres(tree.centre.x)},{metres(tree.centre.y)}"
      + " radius {metres(tree.radius)} trunk {metres(tree.trunk)}"
      + (tree.leaves.map(days => " leaves {day_text(days.first)}..{day_text(days.last)}") else "")
  }
}

pub fn plan_text(playground: Plan) -> Text {
  """
    latitude {playground.latitude}
    date {playground.date}
    noon {clock_time(playground.noon)}
    north {playground.north}
    ground {metres(playground.ground.width)}x{metres(playground.ground.depth)}
    {playground.obstacles.map(obstacle_line).join("\n")}
    """
}

// What an obstacle is called. `plan_text` puts the first on line 6.
pub fn name_of(obstacle: Obstacle, playground: Plan) -> Text {
  name = obstacle.name.written
  if playground.obstacles.count(other => other.name.written == name) == 1 { return name }
  index = playground.obstacles.find(obstacle) else panic("it's in the plan")
  "{name} (line {6 + index})"
}

// The side of a cell for this bench, if there's no --cell.
pub fn chosen_cell(ground: Extent, size: Extent) -> Int {
  var cell = 250
  for finer in [100, 50] {
    var columns = 0, rows = 0
    for _ in finer / 2..ground.width by finer { columns += 1 }
    for _ in finer / 2..ground.depth by finer { rows += 1 }
    if min(size.width, size.depth) >= 10 * cell or columns * rows > 1_000_000 { break }
    cell = finer
  }

  cell
}

// A question about a plan whose cells have this side, which is even.
pub data Search { playground: Plan, cell: Int, question: Question }

pub fn Search.dates(self) -> List<Date> {
  season = @question.season else return [@playground.date]
  var dates = List<Date>()
  for at, date in season.span.first.through(season.span.last) {
    if at % season.step == 0 or date == season.span.last { dates.push(date) }
  }

  dates
}

fn Search.day(self) -> List<Sample> {
  @dates().flat_map(date => sun.daylight(@playground.latitude, date, @playground.noon))
}

pub fn Search.wanted(self) -> List<Sample> {
  @day().filter(sample => @question.hours.start <= sample.minute < @question.hours.end)
}

fn Search.middles_under(self, place: Rect) -> List<(Int, Int)> {
  var middles = List<(Int, Int)>()
  for x in place.left + @cell / 2..place.left + place.width by @cell {
    for y in place.bottom + @cell / 2..place.bottom + place.depth by @cell { middles.push((x, y)) }
  }

  middles
}

fn Search.shade(self, place: Rect, obstacles: [Obstacle], samples: [Sample]) -> Int {
  playground = Plan { ..@playground, obstacles }
  @middles_under(place).sum(((x, y)) => model.shaded_minutes(playground, samples, x, y))
}

fn Search.free_places(self) -> List<Rect> {
  size = @question.size
  var places = List<Rect>()
  for (width, depth) in [(size.width, size.depth), (size.depth, size.width)] {
    for left in 0..=@playground.ground.width - width by @cell {
      for bottom in 0..=@playground.ground.depth - depth by @cell {
        places.push(Rect { left, bottom, width, depth })
      }
    }
  }

  places.filter(place => @playground.obstacles.all(obstacle => clearance.is_clear(place, obstacle)))
}

// The larger of the gaps in x and in y, which is negative if they overlap.
fn gap(one: Rect, other: Rect) -> Int {
  max(
    max(one.left, other.left) - min(one.left + one.width, other.left + other.width),
    max(one.bottom, other.bottom) - min(one.bottom + one.depth, other.bottom + other.depth),
  )
}

pub fn Search.best_places(self) -> List<Rect> {
  (wanted, day, all) = (@wanted(), @day(), @playground.obstacles)
  scored = @free_places().map(place => (@shade(place, all, wanted), @shade(place, all, day), place))
  var chosen = List<Rect>()
  for (_, _, place) in scored.sorted_by(score => (-score.0, -score.1)) {
    if chosen.all(better => gap(better, place) >= @question.shortlist.gap) { chosen.push(place) }
  }

  chosen.first_items(@question.shortlist.count)
}

fn Search.share_in(self, place: Rect, obstacles: [Obstacle], samples: [Sample]) -> Text {
  shade = @shade(place, obstacles, samples)
  thousandths = 1000 * shade / (@middles_under(place).size * samples.size)
  if shade > 0 and thousandths == 0 { "under 0.1%" } else { "{F64(thousandths) / 10.0}%" }
}

// How much of the place is shaded by these obstacles in the question's hours.
pub fn Search.share(self, place: Rect, obstacles: [Obstacle]) -> Text {
  @share_in(place, obstacles, @wanted())
}

// The same question with no season, about a plan with this date.
fn Search.on(self, date: Date) -> Search {
  Search {
    ..self,
    playground: Plan { ..@playground, date },
    question: Question { ..@question, season: none },
  }
}

// The place's share from 0 to 1, or none if the date is dark.
pub fn Search.part_on(self, place: Rect, date: Date) -> F64? {
  samples = @on(date).wanted()
  whole = @middles_under(place).size * samples.size
  if whole == 0 {
    none
  } else {
    F64(@shade(place, @playground.obstacles, samples)) / F64(whole)
  }
}

pub fn Search.least_line(self, place: Rect) -> Text {
  lit = @dates().filter_map(date => @part_on(place, date).map(part => (part, date)))
  (_, date) = lit.min_by(pair => pair) else panic("a date has daylight")
  "Least on {date_text(date)}: {@on(date).share(place, @playground.obstacles)}"
}

fn Search.months_line(self, place: Rect) -> Text {
  var months = List<Text>()
  for _, dates in @dates().group_by(date => (date.year, date.month)) {
    samples = dates.flat_map(date => @on(date).wanted())
    if samples.is_empty() { continue }
    name = zone.format("%B", dates[0].start_of_day())
    months.push("{name} {@share_in(place, @playground.obstacles, samples)}")
  }

  "By month: {months.join(", ")}"
}

// The obstacles that shade the place, with the most shade first.
pub fn Search.providers(self, place: Rect) -> List<Obstacle> {
  @playground.obstacles
    .filter(obstacle => @shade(place, [obstacle], @wanted()) > 0)
    .sorted_by(obstacle => -@shade(place, [obstacle], @wanted()))
}

pub fn place_text(place: Rect) -> Text {
  (right, top) = (place.left + place.width, place.bottom + place.depth)
  "x {metres(place.left)} to {metres(right)}, y {metres(place.bottom)} to {metres(top)}"
}

pub const low_warning = "Shade is measured on the ground."
  + " Behind anything under 2 m high, a seated child may get much less."

pub fn rough_warning(cell: Int) -> Text {
  "These shares are rough: the bench is under 10 cells of {metres(cell)} m across."
    + " A smaller --cell gives finer ones."
}

pub fn date_text(date: Date) -> Text { zone.format("%-d %B %Y", date.start_of_day()) }

pub fn Search.season_line(self) -> Text {
  dates = @dates()
  count = if dates.size == 1 { "1 date" } else { "{dates.size} dates" }
  "Season: {date_text(dates[0])} to {date_text(dates[dates.size - 1])}, on {count}."
}

// The lines below the ranking's heading.
pub fn Search.ranking(self) -> List<Text> {
  var lines = List<Text>(), names_low = false
  if @question.season is not none { lines.push(@season_line()) }
  for at, place in @best_places() {
    lines.push("{at + 1}. {@share(place, @playground.obstacles)} shade at {place_text(place)}")
    if @question.season is not none {
      lines.append(["   {@least_line(place)}", "   {@months_line(place)}"])
    }

    for obstacle in @providers(place) {
      shading = @wanted().filter(sample => @shade(place, [obstacle], [sample]) > 0)
      minutes = shading.map(sample => sample.minute).sorted()
      span = "{clock_time(minutes[0])} to {clock_time(minutes[minutes.size - 1] + 1)}"
      name = name_of(obstacle, @playground)
      lines.push("     {name}: {@share(place, [obstacle])}, within {span}")
      if metres(obstacle.height) < 2.0 { names_low = true }
    }
  }

  if names_low { lines.push(low_warning) }
  if min(@question.size.width, @question.size.depth) < 10 * @cell {
    lines.push(rough_warning(@cell))
  }

  lines
}
