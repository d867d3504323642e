// What day it is, and on which days an agency is open.
import json { Json }
import settings
import time { Date }
import zone { Zone }
import ./catalog { WaitDays, WaitsIn }

// Offices go by the local date, so this uses the time zone that main was given.
pub fn date_at(moment: Moment) -> Date { settings.Given<Zone>.get().to_local(moment).date }

pub type Weekday = mon | tue | wed | thu | fri | sat | sun

pub type Weekdays = List<Weekday>
  where 1 <= it.size and it.all(day => it.count(other => other == day) == 1),
    "must be 1 to 7 different days"

// It includes both ends.
pub data Span { from: Date, to: Date }
  where @from <= @to and @to.year <= 2099, "must not end before it starts, or after 2099"

// They may overlap, be out of order or be past.
pub type Spans = List<Span> where it.size <= 100, "must have at most 100 spans"

pub data Calendar { open_on: Weekdays, closed: Spans = [] }

pub Calendar is Json

pub const always_open = Calendar { open_on: [:mon, :tue, :wed, :thu, :fri, :sat, :sun] }

// ---- The rules, in the spec's words. Each day is a `Date.day_number`, so day 0 was a Thursday.

pub spec fn Calendar.is_open(self, day: Int) -> Bool {
  (any weekday in @open_on { Int(weekday) == (day + 3).floor_mod(7) })
    and every span in @closed { day < span.from.day_number() or span.to.day_number() < day }
}

// That's what it means in dates, whose weekdays are numbered from 1.
pub proof fn is_open_by_date(calendar: Calendar, date: Date) {
  claim calendar.is_open(date.day_number())
    == ((any weekday in calendar.open_on { Int(weekday) + 1 == date.weekday() })
      and every span in calendar.closed { date < span.from or span.to < date })
}

// How many of the days after `start` are open, up to and including `last`.
pub spec fn Calendar.open_days_after(self, start: Int, last: Int) -> Int {
  decreases last - start

  if last <= start { return 0 }
  @open_days_after(start, last - 1) + if @is_open(last) { 1 } else { 0 }
}

// Whether a wait of that many days from `start` has ended by `day`. One of no open days ends on the
// first that's open, which may be `start` itself.
pub spec fn Calendar.has_waited(self, days: Int, waits_in: WaitsIn, start: Int, day: Int) -> Bool {
  match waits_in {
    :calendar_days => day - start >= days
    :open_days if days == 0 => @open_days_after(start - 1, day) >= 1
    :open_days => @open_days_after(start, day) >= days
  }
}

// Whether that wait ends on just that date.
pub spec fn Calendar.ends_wait(self, days: Int, waits_in: WaitsIn, start: Date, end: Date) -> Bool {
  @has_waited(days, waits_in, start.day_number(), end.day_number())
    and not @has_waited(days, waits_in, start.day_number(), end.day_number() - 1)
}

// ---- Counting them, one open day at a time.

fn Calendar.opens_on_weekday_of(self, day: Int) -> Bool {
  @open_on.any(weekday => Int(weekday) == (day + 3).floor_mod(7))
}

fn Calendar.closure_on(self, day: Int) -> Span? {
  @closed.first_where(span => span.from.day_number() <= day <= span.to.day_number())
}

pub fn Calendar.first_open_day(self, from: Int) -> Int {
  claim result >= from and @is_open(result)
  claim every day in from..result { not @is_open(day) }

  var day = from
  loop {
    if not @opens_on_weekday_of(day) {
      day += 1
      continue
    }

    closure = @closure_on(day) else return day
    day = closure.to.day_number() + 1
  }
}

pub fn Calendar.last_open_day(self, until: Int) -> Int {
  claim result <= until and @is_open(result)
  claim every day in result + 1..until + 1 { not @is_open(day) }

  var day = until
  loop {
    if not @opens_on_weekday_of(day) {
      day -= 1
      continue
    }

    closure = @closure_on(day) else return day
    day = closure.from.day_number() - 1
  }
}

pub fn Calendar.is_open_on(self, date: Date) -> Bool {
  claim result == @is_open(date.day_number())

  @opens_on_weekday_of(date.day_number()) and @closure_on(date.day_number()) is none
}

pub fn Calendar.end_of_wait(self, days: WaitDays, waits_in: WaitsIn, start: Int) -> Int {
  claim @has_waited(days, waits_in, start, result)
  claim not @has_waited(days, waits_in, start, result - 1)

  // No calendar brings anything sooner, and a wait in open days never ends on a closed one.
  claim result >= start + days and (waits_in is :calendar_days or @is_open(result))

  if waits_in is :calendar_days { return start + days }
  if days == 0 { return @first_open_day(start) }

  var day = start
  for counted in 0..days {
    invariant day >= start + counted and @open_days_after(start, day) == counted
    invariant counted == 0 or @is_open(day)

    // The days that it skips add nothing to the count.
    next = @first_open_day(day + 1)
    prove every last in day..next { @open_days_after(start, last) == counted }
    day = next
  }

  day
}
