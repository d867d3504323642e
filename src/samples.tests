// Short ways to write a situation in a test.
import random
import time { Date }
import ./calendar { Calendar, Span, Weekday, Weekdays, always_open }
import ./catalog { AgeDays, Money, Proof, WaitDays }
import ./route { Day, Office, Paper, Way }

// Day 0, which is a Monday.
pub const first_day = Date { year: 2027, month: 3, day: 1 }

pub fn date(day: Int) -> Date { first_day.plus_days(day) else panic("that's a date") }

pub fn shown(document: Str, max_age_days: AgeDays? = none) -> Proof {
  Proof { document, handling: :shown, max_age_days }
}

pub fn mailed(document: Str, max_age_days: AgeDays? = none) -> Proof {
  Proof { document, handling: :mailed, max_age_days }
}

// Each of `closed` is a span's first and last day.
pub fn open_on(take weekdays: Weekdays, closed: [(Int, Int)] = []) -> Calendar {
  Calendar {
    open_on: weekdays,
    closed: closed.map(((from, to)) => Span { from: date(from), to: date(to) }),
  }
}

// It has up to that many spans, of up to a week, which start from a week ago until day `days`.
pub fn random_calendar(edit rng: random.Rng, spans: Int, days: Int) -> Calendar {
  weekdays = rng.sample(Weekday.all, 1 + rng.below(7))
  closed = List.filled_by(rng.below(spans + 1), _ => {
    from = rng.below(days + 7) - 7
    (from, from + rng.below(7))
  })

  open_on(weekdays, closed)
}

pub fn office(take calendar: Calendar) -> Frozen<Office> { Frozen.of(Office(calendar, first_day)) }

// Originals come back with the answer, and the office is always open.
pub fn way(
  issues: Str,
  wait_days: WaitDays,
  take proofs: List<Proof>,
  fee: Money = 0,
  valid_days: AgeDays? = none,
) -> Way {
  Way {
    agency: "office",
    procedure: issues,
    issues,
    fee,
    wait_days,
    days_away: wait_days,
    valid_days,
    proofs,
    any_day: false,
    waits_in: :calendar_days,
    office: office(always_open),
  }
}

pub fn held(document: Str, expires: Day? = none, issued: Day = 0, in_hand_from: Day = 0) -> Paper {
  Paper { document, in_hand_from, issued, expires }
}
