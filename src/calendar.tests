import ./samples { date, open_on }

// The day on which a wait ends, as the samples count days.
fn end(office: Calendar, days: WaitDays, waits_in: WaitsIn, start: Int) -> Int {
  office.end_of_wait(days, waits_in, date(start).day_number()) - date(0).day_number()
}

test "a wait in open days skips weekends and closures, and one in calendar days doesn't" {
  office = open_on([:fri, :mon, :tue, :wed, :thu], [(10, 10), (8, 9), (9, 10), (-30, -20)])
  expect [0, 1, 2, 3].map(days => end(office, days, :open_days, 4)) == [4, 7, 11, 14]
  expect [0, 1, 2, 3].map(days => end(office, days, :open_days, 5)) == [7, 7, 11, 14]
  expect [0, 1, 2, 3].map(days => end(office, days, :calendar_days, 5)) == [5, 6, 7, 8]
}

test "each weekday is the one that its date says, before 1970 too" {
  start = each(Date { year: 0, month: 1, day: 1 }, date(0), Date { year: 2099, month: 12, day: 31 })
  for i, weekday in Weekday.all {
    found = open_on([weekday]).first_open_day(start.day_number())
    expect Date.from_day_number(found).weekday() == i + 1 and found - start.day_number() < 7
  }
}

test "the last open day is found back through weekends and closures that overlap" {
  office = open_on([:fri, :mon, :tue, :wed, :thu], [(10, 10), (7, 9), (9, 10), (-30, -20)])
  (until, last) = each((4, 4), (6, 4), (7, 4), (10, 4), (11, 11), (13, 11), (14, 14))
  expect office.last_open_day(date(until).day_number()) == date(last).day_number()
}
