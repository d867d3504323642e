import random
import ./calendar { Calendar }
import ./samples { date, open_on, random_calendar }

type Event = Int where 0 <= it < 3
type Span = Int where -3 <= it <= 3
type Constraint = gap(Event, Event, Span) | from(Event, Span) | until(Event, Span)

fn holds(constraint: Constraint, times: [Int]) -> Bool {
  match constraint {
    :gap(first, second, span) => times[second] - times[first] >= span
    :from(event, span) => times[event] >= 3 + span
    :until(event, span) => times[event] <= 3 + span
  }
}

fn scheduled(constraints: [Constraint]) -> List<Int> {
  var timeline = Timeline(), budget = Budget { left: 0 }  // Only calendars take any.
  for _ in 0..3 { _ = timeline.add_event(0) }
  for constraint in constraints {
    match constraint {
      :gap(first, second, span) => timeline.keep_gap(first, second, span, edit budget)
      :from(event, span) => timeline.not_before(event, 3 + span, edit budget)
      :until(event, span) => timeline.not_after(event, 3 + span)
    }
  }

  timeline.times
}

test "it finds the earliest times, if trying every choice finds any" (
  constraints: List<Constraint>,
) {
  // No earliest time can be past 6 + 3 + 3, and the earliest choice is the first in this order.
  for n in 0..13 * 13 * 13 {
    times = [n / 169, n / 13 % 13, n % 13]
    if constraints.all(constraint => holds(constraint, times)) {
      expect scheduled(constraints) == times
      return
    }
  }

  expect scheduled(constraints) fails Contradiction {}
}

test "an event is put off so as to stay near a later one" {
  expect scheduled([:gap(0, 1, 1), :gap(1, 0, -2), :from(1, 3)]) == [4, 6, 0]
}

// ---- With calendars

// A visit to an office, and its answer after a wait in open days. Visit `i` is event `2 * i`, and
// its answer is the next.
data Visit { calendar: Calendar, any_day: Bool, wait: Size }

fn timeline_of(visits: [Visit], gaps: [Gap], work: Int = 1_000_000) -> List<Int> {
  var timeline = Timeline(), budget = Budget { left: work }
  for Visit { calendar, any_day, wait } in visits {
    open = Frozen.of(OpenDays.of(calendar, date(0)) else panic("it has closed days"))
    start = timeline.add_event(0, if any_day { none } else { open })
    timeline.add_wait(start, wait, open)
  }

  for gap in gaps {
    timeline.keep_gap(gap.first, gap.second, gap.at_least, edit budget)
  }

  timeline.times
}

// Moves a visit on by a day whenever it's too early for something, and gives up at `last_day`.
fn day_by_day(visits: [Visit], gaps: [Gap], last_day: Int) -> List<Int>? {
  zero = date(0).day_number()
  var days = List.filled(visits.size, 0)
  while days.all(day => day < last_day) {
    var times = List<Int>(), too_early: Int? = none
    for i, Visit { calendar, any_day, wait } in visits {
      if not any_day and calendar.first_open_day(zero + days[i]) > zero + days[i] { too_early = i }
      times.extend([days[i], calendar.end_of_wait(wait, :open_days, zero + days[i]) - zero])
    }

    unmet = gaps.first_where(gap => times[gap.second] - times[gap.first] < gap.at_least)
    days[too_early else unmet.map(gap => gap.second / 2) else return times] += 1
  }

  none
}

test "with calendars, it finds the times that trying each day in turn does, or that there are none" {
  set_time_limit(120s)
  var settled = 0, contradicted = 0, opened_by_closure = 0
  for seed in 0..3_000 {
    var rng = random.new(u64(seed))
    visits = List.filled_by(3, _ => {
      var calendar = random_calendar(edit rng, spans: 3, days: 60)
      if calendar.open_on.size == 7 { calendar.open_on = [:tue, :fri] }
      Visit { calendar, any_day: rng.chance(0.3), wait: rng.below(4) }
    })

    var gaps = List<Gap>()
    for _ in 0..1 + rng.below(3) {
      (first, second, at_least) = (rng.below(6), rng.below(6), rng.below(10))
      if first / 2 == second / 2 { continue }
      gaps.push(Gap { first, second, at_least })
      gaps.push(Gap {
        first: second ^ rng.below(2),
        second: first,
        at_least: -at_least - rng.below(5),
      })
    }

    if day_by_day(visits, gaps, last_day: 250) is some(times) {
      expect timeline_of(visits, gaps) == times
      settled += 1
      weekly = visits.map(visit => Visit { ..visit, calendar: open_on(visit.calendar.open_on) })
      if day_by_day(weekly, gaps, last_day: 250) is none { opened_by_closure += 1 }
    } else {
      expect timeline_of(visits, gaps) fails Contradiction {}
      contradicted += 1
    }
  }

  expect settled > 500 and contradicted > 500 and opened_by_closure > 20
}

test "two offices whose days never meet are ruled out at once, however far their closures reach" {
  closed = List.filled_by(100, i => (i * 260, i * 260 + 9))
  visits = [
    Visit { calendar: open_on([:mon], closed), any_day: false, wait: 1 },
    Visit { calendar: open_on([:thu], closed), any_day: false, wait: 1 },
  ]

  gaps = [Gap { first: 1, second: 2, at_least: 0 }, Gap { first: 2, second: 1, at_least: -2 }]
  expect timeline_of(visits, gaps, work: 200) fails Contradiction {}
}

test "a wait that only a distant closure makes long enough is found, or else left undecided" {
  // The answer to the first visit has to come after a second that's eight days later.
  visits = [
    Visit { calendar: open_on([:mon], [(7_007, 7_007)]), any_day: false, wait: 1 },
    Visit { calendar: open_on([:tue]), any_day: false, wait: 0 },
  ]

  gaps = [Gap { first: 0, second: 2, at_least: 8 }, Gap { first: 2, second: 1, at_least: 0 }]
  expect timeline_of(visits, gaps) == [7_000, 7_014, 7_008, 7_008]
  expect timeline_of(visits, gaps, work: 200) fails OutOfWork {}
}
