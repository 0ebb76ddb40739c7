// Where the sun is through a day, to within about half a degree. The sun is a point, the air
// doesn't bend its light, and its declination stays at its midday value all day.
import time
import ./clock { Minute, minutes_per_day }

// In degrees, and negative south of the equator.
pub type Latitude = F64 where -90.0 <= it <= 90.0

// A direction of length 1, from the ground toward the sun.
pub data Direction { east: F64, north: F64, up: F64 }

// One minute of daylight, with the sun where it is halfway through that minute. `date` is that of
// the day's noon, even if the day runs past midnight.
pub data Sample { date: time.Date, minute: Minute, sun: Direction }

// In degrees above the horizon.
pub fn Direction.elevation(self) -> F64 { @up.atan2(@east.hypot(@north)).to_degrees() }

// How far the sun is north of the equator, in radians. This is the low-precision formula from the
// Astronomical Almanac.
fn declination(date: time.Date) -> F64 {
  days = F64(time.days_between(time.Date { year: 2000, month: 1, day: 1 }, date))
  anomaly = (357.528 + 0.9856003 * days).floor_mod(360.0).to_radians()
  mean_longitude = (280.46 + 0.9856474 * days).floor_mod(360.0)
  longitude = mean_longitude + 1.915 * anomaly.sin() + 0.02 * (2.0 * anomaly).sin()
  tilt = 23.439 - 0.0000004 * days
  (tilt.to_radians().sin() * longitude.to_radians().sin()).asin()
}

fn direction(latitude: Latitude, sun_declination: F64, minutes_after_noon: F64) -> Direction {
  hour_angle = (minutes_after_noon / 4.0).to_radians()
  place = latitude.to_radians()
  toward_meridian = sun_declination.cos() * hour_angle.cos()
  Direction {
    east: -sun_declination.cos() * hour_angle.sin(),
    north: place.cos() * sun_declination.sin() - place.sin() * toward_meridian,
    up: place.sin() * sun_declination.sin() + place.cos() * toward_meridian,
  }
}

// Returns every minute in which the sun is up, from sunrise to sunset. `noon` is when the clock
// has the sun at its highest. The day is the 24 hours around that, so it may run past midnight.
pub fn daylight(latitude: Latitude, date: time.Date, noon: Minute) -> List<Sample> {
  claim every sample in result { sample.date == date }

  sun_declination = declination(date)
  var samples = List<Sample>()
  for after_noon in -minutes_per_day / 2..minutes_per_day / 2 {
    sun = direction(latitude, sun_declination, F64(after_noon) + 0.5)
    if sun.up > 0.0 {
      samples.push(Sample { date, minute: (noon + after_noon).floor_mod(minutes_per_day), sun })
    }
  }

  samples
}
