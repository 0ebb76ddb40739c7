fn dates_text(span_text: Str, step: Step) -> Text {
  span = Span.read(span_text) else panic("it's a season")
  Season { span, step }.dates().map(date => "{date}").join(" ")
}

test "the dates run in steps, and end with the last, which counts once" {
  expect dates_text("2027-06-01..2027-07-20", 21) == "2027-06-01 2027-06-22 2027-07-13 2027-07-20"
  expect dates_text("2027-06-01..2027-06-15", 7) == "2027-06-01 2027-06-08 2027-06-15"
  expect dates_text("2027-12-31..2028-02-29", 30) == "2027-12-31 2028-01-30 2028-02-29"
}

test "a season may be one day, or shorter than a step" {
  step = each(2, 366, Int.max_value())
  expect dates_text("2027-08-15..2027-08-15", step) == "2027-08-15"
  expect dates_text("9999-12-30..9999-12-31", step) == "9999-12-30 9999-12-31"
}

test "a season has at most 366 days, counting both ends" {
  expect Span.read(each("2027-06-10..2028-06-09", "2028-06-10..2029-06-10"))?.days() == 366
  expect Span.read(each("2027-06-10..2028-06-10", "2028-06-10..2029-06-11")) is none
}

test "a season is two real dates in order" {
  wrong = each(
    "",
    "2027-05-01",
    "2027-05-01..",
    "..2027-05-01",
    "2027-05-02..2027-05-01",
    "2027-02-29..2027-05-01",
    "2027-05-01...2027-05-09",
    "2027-05-01..2027-05-02..2027-05-03",
  )

  expect Span.read(wrong) is none
}
