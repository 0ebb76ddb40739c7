// Lemmas that a season's numbers are the sums of its dates'.
part of explanation

pub proof fn daylight_adds_up(by_date: [Shares], hours: Hours, playground: Plan, dates: [Date]) {
  require has_dates(by_date, hours, playground, dates)
  claim by_date.sum(day => day.daylight) == during(hours, daylight_on(playground, dates)).size

  if dates.size > 0 {
    last = dates.size - 1
    daylight_adds_up(by_date[..last], hours, playground, dates[..last])
  }
}

pub proof fn shade_adds_up(
  by_date: [Shares],
  spot: Int,
  place: Rect,
  hours: Hours,
  playground: Plan,
  cells: Grid,
  dates: [Date],
) {
  require has_dates(by_date, hours, playground, dates)
  require has_shade(by_date, spot, place, hours, playground, cells)

  spec asked = during(hours, daylight_on(playground, dates))
  claim by_date.sum(day => day.shade[spot]) == shade_of(place, playground, cells, asked)

  minutes_give_shade(place, playground, cells, asked)
  if dates.size > 0 {
    last = dates.size - 1
    shade_adds_up(by_date[..last], spot, place, hours, playground, cells, dates[..last])
    next_date_follows(hours, playground, dates, last)
  }
}
