// These tests run the real main on a simulated machine.
import random
import time { Date }
import zone
import server/scenarios { read_file, run_command, write_file }
import ./bench { Shortlist }
import ./clock { Hours }
import ./measure { Extent }
import ./model_report { Search, rough_warning }
import ./picture/reading
import ./picture/viewer
import ./season { Season, Span }
import ./command/plans { arctic, bare_ground, equator, yard }
import ./command/running { refused }
import ./command/searches { arguments_for, random_search, random_season_search }
import ./command/warnings { expect_warnings }

pub fn with_files(files: [(Str, [u8])], scene: fn()) {
  scenarios.run(main, autostart: false, files: files, scene)
}

fn with_yard(scene: fn()) { with_files([("yard", yard)], scene) }

test "a plan that's missing or wrong is refused" with scenarios {
  with_yard(() => {
    expect run_command("park") == refused("\"park\": no such file or folder")
    write_file("park", "{yard}\nground 1x1")
    expect run_command("park") == refused("park: line 7: ground is given twice")
  })
}

fn ranking_for(plan_text: Str, arguments: Str) -> Text {
  write_file("plan", plan_text)
  run_command("plan {arguments}").stdout.cut_text("\n\n").1 else panic("there's a ranking")
}

fn picture_of(plan_text: Str, arguments: Str = "") -> Text {
  write_file("plan", plan_text)
  expect run_command("plan -o day.svg {arguments}").exit_code == 0
  read_file("day.svg") else panic("it was saved")
}

test "the picture is an animated SVG, in which names are only text" with scenarios {
  with_yard(() => {
    svg = picture_of(yard.replace("Oak", "<b>Oak & ash"))
    expect svg.starts_with("<svg xmlns=") and svg.ends_with("</svg>\n")
    expect svg.contains(">&lt;b&gt;Oak &amp; ash</text>")

    // There's one for each of the hall's four faces, and one for the trunk.
    expect svg.count("<animate attributeName='points'") == 5
  })
}

test "a day with no sunrise is a still picture" with scenarios {
  with_yard(() => {
    svg = picture_of(yard.replace("51.5", "-80"))
    expect svg.contains("rise on this day") and not svg.contains("<animate")
  })
}

test "the picture never replaces the plan" with scenarios {
  with_yard(() => {
    expect run_command("yard -o ./yard") == refused("--out would overwrite the plan")
    expect read_file("yard") == yard
    write_file("plan", bare_ground)
    expect run_command("plan --out ./plan") == refused("--out would overwrite the plan")
    expect read_file("plan") == bare_ground
    expect run_command("yard -o nowhere/day.svg").exit_code == 3
  })
}

test "the picture marks the best spot on both panels, and says what shades it" with scenarios {
  with_yard(() => {
    svg = picture_of(equator, "--cell 1 --bench 1x1 --hours 12-14")
    expect svg.count("<polygon class='spot' points='295 163 427.5 163 427.5 30.5 295 30.5'/>") == 2
    expect svg.contains(">53.3% shade<") and svg.contains(">Shed 53.3%<")
  })
}

test "the picture marks and lists the same spots, with the same shares" with scenarios {
  search = if each(false, true) {
    random_season_search(each(0..8))
  } else {
    random_search(each(0..12))
  }

  if search.wanted().is_empty() { return }
  with_yard(() => {
    svg = picture_of(model_report.plan_text(search.playground), arguments_for(search))
    scene = viewer.parse(svg).scene(none)
    places = search.best_places()
    bars = scene.shapes.filter(shape => shape.tag == "rect" and shape.get("height") == "14")
    expect scene.of_class("spot").size == 2 * places.size and bars.size == 2 * places.size

    for at, place in places {
      share = search.share(place, search.playground.obstacles)
      var named = search.providers(place).map(giver => {
        "{model_report.name_of(giver, search.playground)} {search.share(place, [giver])}"
      })

      if named.size == 4 { named[3] = "and 1 more" }
      if named.is_empty() { named.push("Nothing shades it") }
      expect scene.texts()
        .join("|")
        .contains("|{at + 1}|{share} shade|{model_report.place_text(place)}|{named.join(", ")}|")

      filled = 100.0 * bars[2 * at + 1].number("width") / bars[2 * at].number("width")
      expect filled.is_near(share.trim_suffix("%").to_float() else 0.0, 0.05)

      for panel in reading.both_panels(scene, search.playground.ground) {
        (low, high) =
          (panel.pixel(place.left, place.bottom), panel.pixel(place.right(), place.top()))
        outlines = scene.of_class("spot").map(spot => spot.corners())
        expect outlines.any(spot => spot[0].distance(low) < 0.2 and spot[2].distance(high) < 0.2)
        badges = scene.of_class("badge").filter(badge => badge.point().distance(high) < 10.0)
        expect badges.any(badge => badge.text == "{at + 1}")
      }
    }
  })
}

test "no picture is saved if there's no spot to suggest" with scenarios {
  with_yard(() => {
    write_file("day.svg", "yesterday's")
    expect run_command("yard -o day.svg --bench 9x9 --hours 11-15").exit_code == 1
    expect read_file("day.svg") == "yesterday's"
  })
}

test "the picture names three obstacles for a spot, and counts the rest" with scenarios {
  with_yard(() => {
    sheds = ["A", "B", "C", "D"].map(name => "\nbuilding {name}: at 0,-5 size 2x11 height 2")
    svg = picture_of(equator + sheds.join(""), "--cell 1 --bench 1x1 --hours 12-14")
    expect svg.contains(">Shed 53.3%, A 53.3%, B 53.3%, and 2 more<")
  })
}

test "the longest and narrowest ground gives a picture with real numbers in it" with scenarios {
  with_yard(() => {
    thin = yard.replace("12x10", each("10000x0.126", "0.126x10000"))
    svg = picture_of(thin, "--cell 0.25 --bench 0.126x0.126 --hours 11-12").lower_ascii()
    expect not svg.contains("nan") and not svg.replace("indefinite", "").contains("inf")
  })
}

test "long names don't push a spot's shares off the picture" with scenarios {
  with_yard(() => {
    names = ["The long garage on Elm Road", "The old brick store behind the kitchens"]
    sheds = names.map(name => "\nbuilding {name}: at 0,-5 size 2x11 height 2")
    svg = picture_of(equator + sheds.join(""), "--cell 1 --bench 1x1 --hours 12-14")
    expect svg.contains(">Shed 53.3%, The long garage on Elm Road 53.3%, and 1 more<")
  })
}

// Each spot's chart has the shares that rays find, a gap just at dark dates, and its least ringed.
fn expect_charts(search: Search) {
  svg = picture_of(model_report.plan_text(search.playground), arguments_for(search))
  scene = viewer.parse(svg).scene(none)
  (charts, places, dates) = (reading.charts(scene), search.best_places(), search.dates())
  days = time.days_between(dates[0], dates[dates.size - 1]) + 1
  expect scene.texts().has(search.season_line()) and charts.size == places.size
  leasts = scene.texts().filter(text => text.starts_with("Least"))
  expect leasts == places.map(place => search.least_line(place))

  for at, chart in charts {
    ring = chart.scene.of_class("least")[0].point("cx", "cy")
    for date in dates {
      x = chart.x_of(time.days_between(dates[0], date), days)
      part = search.part_on(places[at], date)
      expect (chart.part_at(x) is none) == (part is none)
      if part is some(found) { expect (chart.part_at(x) else -1.0).is_near(found, 0.01) }
      expect ring.x.is_near(x, 0.06) == leasts[at].contains(" {model_report.date_text(date)}:")
    }
  }
}

test "the picture gives the season, and each spot's least and chart" with scenarios {
  search = random_season_search(each(0..12))
  if not search.wanted().is_empty() { with_yard(() => expect_charts(search)) }
}

test "a chart of 366 dates has a gap for the polar night" with scenarios {
  span = Span.read("2027-06-10..2028-06-09") else panic("it's a season")
  question = advice.Question {
    size: Extent { width: 6000, depth: 3000 },
    hours: Hours { start: 715, end: 725 },
    shortlist: Shortlist { count: 1, gap: 0 },
    season: Season { span, step: 1 },
  }

  with_yard(() => expect_charts(Search {
    playground: plan_file.read(arctic),
    cell: 2000,
    question,
  }))
}

test "a chart names each of its months, in its place and clear of the next" (seed: u32)
    with scenarios {
  var rng = random.new(seed)
  start = Date.from_day_number(20_000 + rng.below(800))
  first = [start, start.year_month().last_day()][rng.below(2)]
  days = [1, 2, 366, 1 + rng.below(366)][rng.below(4)]
  last = Date.from_day_number(first.day_number() + days - 1)
  with_yard(() => {
    question = "--bench 1x1 --cell 1 --hours 12-13 --season {first}..{last} --every 366"
    svg = picture_of("latitude 66\ndate 2027-12-21\nground 1x1", question)
    picture = viewer.parse(svg)
    chart = reading.charts(picture.scene(none))[0]
    (names, months) = (chart.months(), first.through(last).chunks_by(date => date.month))
    expect names.map(name => name.text)
      == months.map(month => zone.format("%b", month[0].start_of_day()))

    for at, name in names {
      middle = months[at][months[at].size / 2]
      day_width = chart.frame.number("width") / F64(days)
      expect name.point().x
        .is_near(chart.x_of(time.days_between(first, middle), days), 12.0 + day_width / 2.0)
      if at > 0 { expect name.point().x - names[at - 1].point().x > 23.0 }
    }

    // The names are on the page, and the warning has a row below them.
    expect names.all(name => name.point().x + 11.0 < reading.page_of(picture).width)
    expect_warnings(svg, [rough_warning(1000)])
  })
}

test "with a season, the shadows and the map still show the plan's date" with scenarios {
  with_yard(() => {
    question = "--cell 1 --bench 2x1 --hours 11-15"
    [alone, over_winter] = ["", "--season 2027-12-01..2028-01-10"].map(option => {
      picture_of(yard, "{question} {option}")
        .lines()
        .filter(line => line.contains("<animate") or line.starts_with("<path fill="))
        .join("\n")
    }) else panic("there are two")

    expect alone == over_winter and alone.contains("<path fill=")
  })
}
