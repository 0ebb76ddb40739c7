// Plans that the tests of several subjects use.
import /src/model_report { low_warning }

pub const yard = """
  title Yard
  latitude 51.5
  date 2027-06-21
  ground 12x10
  building Hall: at 0,0 size 6x3 height 6
  tree Oak: at 9,5 radius 2.5 height 7
  """

pub const yard_summary = """
  Yard, 21 June 2027, 51.5° north
  The sun is up from 03:48 to 20:12 (984 minutes), and reaches 62°.
  The sunniest ground has 984 minutes of sun and 0 of shade.

  """

pub const bare_ground = "latitude 51.5\ndate 2027-06-21\nground 6x4\n"

// At the equator on an equinox, the afternoon sun sinks due west by a degree every 4 minutes. The
// cell beside the shed has its middle 0.5 m out, which a 2 m wall shades from atan(0.25) = 14.04
// degrees on. That's from 12:56, or 64 of the 120 minutes.
pub const equator = """
  title Equator
  latitude 0
  date 2027-03-20
  ground 4x1
  building Shed: at 0,-5 size 2x11 height 2
  """

pub const fenced = """
  title Yard
  latitude 40
  date 2027-06-21
  noon 12:00
  north 0
  ground 4x2
  wall Fence: from 0,-0.1 to 4,-0.1 height 1.8 thickness 0.2
  """

pub fn fenced_report(size: Str, share: Str, place: Str) -> Text {
  """
    Yard, 21 June 2027, 40° north
    The sun is up from 04:35 to 19:25 (890 minutes), and reaches 73°.
    The sunniest ground has 890 minutes of sun and 0 of shade.

    Shadiest spots for {size} m, from 11:00 to 14:00 (180 minutes of daylight):
    1. {share} shade at {place}
         Fence: {share}, within 11:00 to 14:00
    {low_warning}

    """
}

pub const arctic = """
  title Yard
  latitude 69.6
  date 2027-06-21
  noon 12:00
  north 0
  ground 6x5
  building Hut: at 1,0 size 2x1.5 height 0.9
  """
