// Draws the shadows as they move through the day.
import markup
import math { tau }
import /src/plan { Obstacle, Plan }
import /src/shadow { Light, Oval, Shadow, Sweep }
import /src/vector
import ./timeline { Timeline, numbers_text }
import ./view { View, px }

// A sweep is drawn as the band that each of its edges passes over. Unlike the corners of the whole
// shadow, a band's corners move smoothly as the sun goes round.
fn draw_sweep(frames: [Sweep], panel: View, day: Timeline) -> Html {
  corners = frames[0].outline.size
  edges = if corners == 2 { 1 } else { corners }
  Html.join(List.filled_by(edges, edge => {
    points = frames.map(sweep => {
      (start, end) = (sweep.outline[edge], sweep.outline[(edge + 1) % corners])
      panel.coordinates([start, end, end.plus(sweep.reach), start.plus(sweep.reach)])
    })

    band: Html = "<polygon points='{numbers_text(points[day.still()])}'>{day.animate("points", points)}</polygon>\n"
    band
  }))
}

// In degrees clockwise. Each is within half a turn of the last, so that nothing spins the long way.
fn headings(frames: [Oval]) -> List<List<F64>> {
  var angles = List<List<F64>>(), last = 0.0
  for oval in frames {
    angle = (-oval.along.y).atan2(oval.along.x)
    last = angle + ((last - angle) / tau).round() * tau
    angles.push([last.to_degrees()])
  }

  angles
}

fn draw_oval(frames: [Oval], panel: View, day: Timeline) -> Html {
  centres = frames.map(oval => panel.coordinates([oval.centre]))
  angles = headings(frames)
  lengths: List<List<F64>> = frames.map(oval => [oval.long * panel.scale])
  still = day.still()
  """
    <g transform='translate({numbers_text(centres[still])})'>{day.transform("translate", centres)}
    <ellipse rx='{px(lengths[still][0])}' ry='{px(frames[0].short * panel.scale)}' transform='rotate({px(angles[still][0])})'>
    {day.transform("rotate", angles)}{day.animate("rx", lengths)}</ellipse></g>
    """
}

fn draw_obstacle(obstacle: Obstacle, lights: [Light], panel: View, day: Timeline) -> List<Html> {
  casts = lights.map(light => shadow.cast(obstacle, light))
  List.filled_by(casts[0].size, part => {
    sweeps = casts.filter_map(cast => if cast[part] is :sweep(sweep) { sweep } else { none })
    ovals = casts.filter_map(cast => if cast[part] is :oval(oval) { oval } else { none })
    if ovals.is_empty() { draw_sweep(sweeps, panel, day) } else { draw_oval(ovals, panel, day) }
  })
}

// The shadows are made see-through as a group, so that they're no darker where they overlap.
pub fn draw(playground: Plan, panel: View, day: Timeline) -> Html {
  lights = day.frames.map(frame => Light.from(frame.sample, playground.north))
  shapes = playground.obstacles.flat_map(obstacle => draw_obstacle(obstacle, lights, panel, day))

  // The ground takes on a warm tint while the sun is low.
  tints: List<List<F64>> = day.frames.map(frame => [max(0.0, 0.3 - 1.2 * frame.sample.sun.up)])
  """
    <rect width='100%' height='100%' fill='#f08a4b' opacity='0'>{day.animate("opacity", tints)}</rect>
    <g class='shadows'>{shapes}</g>
    """
}

test "a shadow that turns through due west doesn't spin back" {
  ovals = [0.1, -0.1].map(y => Oval {
    centre: vector.Vector { x: 0.0, y: 0.0 },
    along: vector.Vector { x: -1.0, y },
    long: 2.0,
    short: 1.0,
  })

  expect headings(ovals).map(angle => angle[0].round()) == [-174.0, -186.0]
}
