// An agency's calendar in a form that's quick to count in, since the search does that millions of
// times. Days are counted from today. So are the open days, whose first is number 0.
import time { Date, days_between }
import ./calendar { Calendar }

// The days that would be open if there were no closures. They have numbers of their own.
data Week {
  size: Int = 0,
  // Which of the first seven days they are, and how many of them come before each of the seven.
  days: [Int; 7] = [0; 7],
  count_before: [Int; 7] = [0; 7],
}

fn Week.number_from(self, day: Int) -> Int {
  day.floor_div(7) * @size + @count_before[day.floor_mod(7)]
}

fn Week.day(self, number: Int) -> Int {
  number.floor_div(@size) * 7 + @days[number.floor_mod(@size)]
}

// A run of the week's days that are closed, from number `from` to just before `until`. `reopens` is
// the number of the open day that follows.
data Closure { from: Int, until: Int, reopens: Int }

// How many of the week's days are lost to this closure and the earlier ones.
fn Closure.lost(self) -> Int { @until - @reopens }

// The closures are in order, with an open day between each two.
pub type OpenDays { week: Week, closures: List<Closure> = [] }

// It's none if the agency is open on every day from today.
pub fn OpenDays.of(calendar: Calendar, today: Date) -> OpenDays? {
  var week = Week {}
  for day in 0..7 {
    week.count_before[day] = week.size
    if calendar.open_on.any(weekday => Int(weekday) == (today.weekday() - 1 + day) % 7) {
      week.days[week.size] = day
      week.size += 1
    }
  }

  runs = calendar.closed.map(
    span => (
      week.number_from(max(days_between(today, span.from), 0)),
      week.number_from(days_between(today, span.to) + 1),
    )
  )

  var closures = List<Closure>()
  for (from, until) in runs.sorted() {
    if until <= from { continue }
    if edit closures.last() is some(last) and from <= last.until {
      last.until = max(last.until, until)
    } else {
      closures.push(Closure { from, until, reopens: from - (closures.last()?.lost() else 0) })
    }
  }

  if week.size == 7 and closures.is_empty() { none } else { OpenDays { week, closures } }
}

pub fn OpenDays.without_closures(self) -> OpenDays { OpenDays { week: @week } }

// The number of the first open day on or after this one.
fn OpenDays.number_from(self, day: Int) -> Int {
  in_week = @week.number_from(day)
  begun = @closures.partition_point(closure => closure.from <= in_week)
  latest = @closures.get(begun - 1) else return in_week
  max(in_week - latest.lost(), latest.reopens)
}

fn OpenDays.day(self, number: Int) -> Int {
  ended = @closures.partition_point(closure => closure.reopens <= number)
  @week.day(number + (@closures.get(ended - 1)?.lost() else 0))
}

pub fn OpenDays.first_from(self, day: Int) -> Int { @day(@number_from(day)) }

// The day on which a wait of that many open days ends.
pub fn OpenDays.end_of_wait(self, days: Int, start: Int) -> Int {
  if days == 0 { @first_from(start) } else { @day(@number_from(start + 1) + days - 1) }
}

// The first day on which such a wait can start, if it's not to end before `end`.
pub fn OpenDays.start_of_wait(self, days: Int, end: Int) -> Int {
  if days == 0 { @day(@number_from(end) - 1) + 1 } else { @day(@number_from(end) - days) }
}

// A wait that would be at least as long without closures as this one can be with them, if it starts
// on or after `from`. It's the same wait once the closures are over.
pub fn OpenDays.longest_wait(self, days: Int, from: Int) -> Int {
  (first_number, counted) = (@number_from(from), max(days, 1))
  ahead = @closures[@closures.partition_point(closure => closure.reopens < first_number)..]
  var longest = days, first = 0
  for last in ahead {
    while last.reopens - ahead[first].reopens >= counted { first += 1 }
    lost_before = ahead[first].from - ahead[first].reopens
    longest = max(longest, counted + last.lost() - lost_before)
  }

  longest
}
