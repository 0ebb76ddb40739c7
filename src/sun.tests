fn on(month: time.Month, day: Int) -> time.Date {
  time.Date.of(2027, month, day) else panic("that's a date")
}

fn sun_at(latitude: Latitude, date: time.Date, minute: Minute) -> Direction {
  sample = daylight(latitude, date, 720).first_where(each_one => each_one.minute == minute)
    else panic("the sun is up")
  sample.sun
}

test "the declination is the almanac's at solstices, equinoxes and between them" {
  expect declination(on(6, 21)).to_degrees().is_near(23.44, 0.05)
  expect declination(on(12, 22)).to_degrees().is_near(-23.44, 0.05)
  expect declination(each(on(3, 20), on(9, 23))).to_degrees().is_near(0.0, 0.2)
  expect declination(on(5, 1)).to_degrees().is_near(15.1, 0.2)
  expect declination(on(11, 1)).to_degrees().is_near(-14.4, 0.2)
}

test "in London the midsummer sun rises in the northeast, and is 62 degrees up in the south" {
  dawn = daylight(51.5, on(6, 21), 720)[0].sun
  expect dawn.east.atan2(dawn.north).to_degrees().is_near(50.3, 0.5)
  midday = sun_at(51.5, on(6, 21), 720)
  expect midday.elevation().is_near(61.94, 0.1) and midday.north < 0.0
  expect sun_at(51.5, on(6, 21), 900).east < 0.0
}

test "in Sydney the midday sun is in the north, and still rises in the east" {
  midday = sun_at(-33.9, on(6, 21), 720)
  expect midday.elevation().is_near(32.66, 0.1) and midday.north > 0.0
  expect sun_at(-33.9, on(6, 21), 540).east > 0.0
}

test "the day's length" {
  expect daylight(0.0, on(each(1, 6, 9), 10), 720).size == 720
  expect daylight(51.5, on(6, 21), 720).size == 984
  expect daylight(each(70.0, 90.0), on(6, 21), 720).size == 1440
  expect daylight(each(70.0, 90.0), on(12, 21), 720).is_empty()
  expect daylight(-90.0, on(12, 21), 720).size == 1440
}

test "daylight is one unbroken stretch around noon" (
  latitude: Latitude,
  date: time.Date,
  noon: Minute,
) {
  samples = daylight(latitude, date, noon)
  for at, sample in samples {
    expect sample.date == date
    expect sample.minute == (noon - samples.size / 2 + at).floor_mod(minutes_per_day)
    expect sample.sun.east.hypot(sample.sun.north).hypot(sample.sun.up).is_near(1.0, 1e-9)
  }
}
