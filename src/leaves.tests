import ./model

// The days of a year on which the leaves are out, as MM-DD.
fn days_out(text: Str, year: time.Year) -> List<Text> {
  leaves = Leaves.read(text) else panic("it's well formed")
  Date { year, month: 1, day: 1 }.through(Date { year, month: 12, day: 31 })
    .filter(date => leaves.are_out(date))
    .map(date => "{date.month.zero_pad(2)}-{date.day.zero_pad(2)}")
}

test "both ends are in leaf in every year, even over New Year, and equal ends are one day" {
  year = each(0, 2027, 2028, 9999)
  expect days_out("04-30..05-02", year) == ["04-30", "05-01", "05-02"]
  expect days_out("12-30..01-02", year) == ["01-01", "01-02", "12-30", "12-31"]
  expect days_out("07-04..07-04", year) == ["07-04"]
}

test "29 February falls between 28 February and 1 March, even in a year that has none" {
  year = each(2027, 2100)
  expect days_out("02-29..03-01", year) == ["03-01"]
  expect days_out("02-28..02-29", year) == ["02-28"]
  expect days_out("02-29..02-29", year).is_empty()
  expect days_out(each("03-01..02-29", "02-29..02-28", "03-01..02-28"), year).size == 365
  expect days_out("02-29..02-29", 2028) == ["02-29"]
  expect days_out("03-01..02-28", 2028).size == 365
}

test "the leaves are out on just the days that a walk through the calendar passes" (
  leaves: Leaves,
  date: Date,
) {
  expect leaves.are_out(date) == model.is_in_leaf(leaves, date)
}

test "each end is MM-DD, and is a day that some year has" {
  wrong = each(
    "",
    "5-01",
    "05-1",
    "005-01",
    "+5-01",
    "0501",
    "05/01",
    "05-01 ",
    ".05-01",
    "05-01T00:00",
    "05-01..06-01",
    "2027-05-01",
    "W18-1",
    "00-10",
    "13-01",
    "05-00",
    "05-32",
    "04-31",
    "02-30",
  )

  expect Leaves.read(each("{wrong}..10-31", "03-01..{wrong}", "05-01")) is none
}
