import random
import ./calendar { Weekday }
import ./samples { date, open_on, random_calendar }

test "it counts as the calendar itself does, whichever day it is" {
  set_time_limit(120s)
  for seed in 0..400 {
    var rng = random.new(u64(seed))
    (calendar, today) = (random_calendar(edit rng, spans: 5, days: 30), date(rng.below(14)))
    open = OpenDays.of(calendar, today) else {
      day_zero = today.day_number()
      expect calendar.end_of_wait(60, :open_days, day_zero - 1) == day_zero + 59
      continue
    }

    for days in [0, 1, 2, 6] {
      ends = List.filled_by(60, start => {
        calendar.end_of_wait(days, :open_days, today.day_number() + start) - today.day_number()
      })

      for day, end in ends {
        expect open.end_of_wait(days, day) == end
        expect max(open.start_of_wait(days, day), 0) == ends.find_where(other => other >= day)
        from = rng.below(day + 1)
        expect open.without_closures().end_of_wait(open.longest_wait(days, from), day) >= end
      }

      expect open.longest_wait(days, 60) == days
    }
  }
}

test "only the closures that one wait can meet count toward its longest" {
  calendar = open_on([:mon, :tue, :wed, :thu, :fri], [(2, 2), (4, 7), (300, 300), (26_000, 26_000)])
  open = OpenDays.of(calendar, date(0)) else panic("it has closed days")
  expect [0, 1, 2, 10].map(days => open.longest_wait(days, 0)) == [3, 3, 5, 13]
  expect open.longest_wait(10, 100) == 11
}

test "closures that are past make no difference" {
  expect OpenDays.of(open_on(copy Weekday.all[..], [(-9, -1)]), date(0)) is none
}
