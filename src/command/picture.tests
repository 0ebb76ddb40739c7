// The saved picture, and its spots. The tests in src/picture/ read its shadows and its map.
import server/scenarios
import /src/model_report
import /src/picture/reading
import /src/picture/viewer
import ./plans { equator, yard }
import ./running { picture_of }
import ./searches { arguments_for, random_search, random_season_search }

with scenarios

test "the picture is an animated SVG, in which names are only text" {
  svg = picture_of(yard.replace("Oak", "<b>Oak & ash"))
  expect svg.starts_with("<svg xmlns=") and svg.ends_with("</svg>\n")
  expect svg.contains(">&lt;b&gt;Oak &amp; ash</text>")

  // There's one for each of the hall's four faces, and one for the trunk.
  expect svg.count("<animate attributeName='points'") == 5
}

test "a day with no sunrise is a still picture" {
  svg = picture_of(yard.replace("51.5", "-80"))
  expect svg.contains("rise on this day") and not svg.contains("<animate")
}

test "the longest and narrowest ground gives a picture with real numbers in it" {
  thin = yard.replace("12x10", each("10000x0.126", "0.126x10000"))
  svg = picture_of(thin, "--cell 0.25 --bench 0.126x0.126 --hours 11-12").lower_ascii()
  expect not svg.contains("nan") and not svg.replace("indefinite", "").contains("inf")
}

test "with a season, the shadows and the map still show the plan's date" {
  question = "--cell 1 --bench 2x1 --hours 11-15"
  [alone, over_winter] = ["", "--season 2027-12-01..2028-01-10"].map(option => {
    picture_of(yard, "{question} {option}")
      .lines()
      .filter(line => line.contains("<animate") or line.starts_with("<path fill="))
      .join("\n")
  }) else panic("there are two")

  expect alone == over_winter and alone.contains("<path fill=")
}

test "the picture marks the best spot on both panels, and says what shades it" {
  svg = picture_of(equator, "--cell 1 --bench 1x1 --hours 12-14")
  expect svg.count("<polygon class='spot' points='295 163 427.5 163 427.5 30.5 295 30.5'/>") == 2
  expect svg.contains(">53.3% shade<") and svg.contains(">Shed 53.3%<")
}

test "the picture marks and lists the same spots, with the same shares" {
  search = if each(false, true) {
    random_season_search(each(0..8))
  } else {
    random_search(each(0..12))
  }

  if search.wanted().is_empty() { return }
  svg = picture_of(model_report.plan_text(search.playground), arguments_for(search))
  scene = viewer.parse(svg).scene(none)
  places = search.best_places()
  bars = scene.shapes.filter(shape => shape.tag == "rect" and shape.get("height") == "14")
  expect scene.of_class("spot").size == 2 * places.size and bars.size == 2 * places.size

  for at, place in places {
    share = search.share(place, search.playground.obstacles)
    var named = search.providers(place).map(giver => {
      "{model_report.name_of(giver, search.playground)} {search.share(place, [giver])}"
    })

    if named.size == 4 { named[3] = "and 1 more" }
    if named.is_empty() { named.push("Nothing shades it") }
    expect scene.texts()
      .join("|")
      .contains("|{at + 1}|{share} shade|{model_report.place_text(place)}|{named.join(", ")}|")

    filled = 100.0 * bars[2 * at + 1].number("width") / bars[2 * at].number("width")
    expect filled.is_near(share.trim_suffix("%").to_float() else 0.0, 0.05)

    for panel in reading.both_panels(scene, search.playground.ground) {
      (low, high) = (panel.pixel(place.left, place.bottom), panel.pixel(place.right(), place.top()))
      outlines = scene.of_class("spot").map(spot => spot.corners())
      expect outlines.any(spot => spot[0].distance(low) < 0.2 and spot[2].distance(high) < 0.2)
      badges = scene.of_class("badge").filter(badge => badge.point().distance(high) < 10.0)
      expect badges.any(badge => badge.text == "{at + 1}")
    }
  }
}

test "the picture names three obstacles for a spot, and counts the rest" {
  sheds = ["A", "B", "C", "D"].map(name => "\nbuilding {name}: at 0,-5 size 2x11 height 2")
  svg = picture_of(equator + sheds.join(""), "--cell 1 --bench 1x1 --hours 12-14")
  expect svg.contains(">Shed 53.3%, A 53.3%, B 53.3%, and 2 more<")
}

test "long names don't push a spot's shares off the picture" {
  names = ["The long garage on Elm Road", "The old brick store behind the kitchens"]
  sheds = names.map(name => "\nbuilding {name}: at 0,-5 size 2x11 height 2")
  svg = picture_of(equator + sheds.join(""), "--cell 1 --bench 1x1 --hours 12-14")
  expect svg.contains(">Shed 53.3%, The long garage on Elm Road 53.3%, and 1 more<")
}
