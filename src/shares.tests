// The first spot has this shade, and the second has shade just when the first has sun.
fn share(date: Str, shade: Int, daylight: Size) -> Shares {
  day = Date.read(date) else panic("it's a date")
  Shares { date: day, daylight, shade: [shade, daylight - shade] }
}

test "the least is the lowest share before rounding, and the earliest of equals" {
  days = [(0, 0), (5, 10), (480, 1439), (480, 1440), (1, 3), (0, 0)].map(
    ((shade, daylight)) => share("2027-01-01", shade, daylight)
  )
  expect least(days, 0) == 3 and least(days, 1) == 1
  expect least(days[..1], 0) is none
}

test "a month weighs its minutes alike, is left out if dark, and comes again the next year" {
  months = by_month([
    share("2027-06-10", 10, 10),
    share("2027-06-20", 0, 90),
    share("2028-06-01", 0, 0),
    share("2028-06-09", 3, 4),
    share("2028-07-01", 0, 0),
  ])

  expect months == [share("2027-06-10", 10, 100), share("2028-06-01", 3, 4)]
}
