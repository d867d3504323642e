// Events whose times constrain each other. Each is kept at the earliest time that all the
// constraints allow, so a Contradiction means that no choice of times would do. A timeline that
// has failed is no longer of use.
//
// With calendars, a circle of delays may go around many times before it finds days that suit every
// office, or may never find them. So that takes work from the caller's `Budget`.
import ./open_days { OpenDays }

pub data Contradiction {}

// The budget ran out before it was known whether any times would do.
pub data OutOfWork {}

pub data Budget { left: Int }

// What that work costs, in units that take about as long as the search's own.
const work_per_move = 2
const gaps_per_unit = 8

data Gap { first: Size, second: Size, at_least: Int }

// A wait in open days. `longest` is more than `days` only where closures have been left out.
data Wait { start: Size, days: Int, longest: Int }

// An event that has to be on an open day, and the wait that it ends, if any.
data Opening { days: Frozen<OpenDays>, wait: Wait? = none }

pub type Timeline {
  pub readonly times: List<Int> = [],
  deadlines: List<Int?> = [],
  gaps: List<Gap> = [],
  // By event, as far as the last that has one. They're shared, since the search keeps many copies.
  openings: List<Frozen<Opening>?> = [],
}

pub fn Timeline.new() -> Timeline { Timeline {} }

// Events are numbered from 0, in the order that they're added.
pub fn Timeline.add_event(edit self, earliest: Int, open: Frozen<OpenDays>? = none) -> Size {
  event = @times.size
  @times.push(open?.first_from(earliest) else earliest)
  @deadlines.push(none)
  if open is some(days) { @set_opening(event, Opening { days }) }
  event
}

// Adds an event that's always just that many open days after `start`, so that either can put the
// other off. An event's waits have to be added straight after it.
pub fn Timeline.add_wait(edit self, start: Size, days: Int, open: Frozen<OpenDays>) {
  require start == @times.size - 1 or @wait_ended_by(@times.size - 1)?.start == start

  end = @add_event(open.end_of_wait(days, @times[start]))
  @set_opening(end, Opening { days: open, wait: Wait { start, days, longest: days } })
}

fn Timeline.set_opening(edit self, event: Size, take opening: Opening) {
  @openings.grow_to(event + 1, none)
  @openings[event] = Frozen.of(opening)
}

fn Timeline.opening(self, event: Size) -> read Opening? {
  if @openings.get(event) is some(some(opening)) { opening.value } else { none }
}

fn Timeline.wait_ended_by(self, event: Size) -> Wait? { @opening(event)?.wait }

pub fn Timeline.not_after(edit self, event: Size, time: Int) {
  if @times[event] > time { fail Contradiction {} }
  @deadlines[event] = min(time, @deadlines[event] else time)
}

pub fn Timeline.not_before(edit self, event: Size, time: Int, edit budget: Budget) {
  if time <= @times[event] { return }
  @put_off(event, time, edit budget)
  @settle(none, edit budget)
}

// Keeps `second` at least that long after `first`. A negative gap limits how long before it may be.
pub fn Timeline.keep_gap(edit self, first: Size, second: Size, at_least: Int, edit budget: Budget) {
  @gaps.push(Gap { first, second, at_least })
  if @times[second] < @times[first] + at_least { @settle(first, edit budget) }
}

// allow(may-not-terminate): a wait's start only moves as far as its end asks, which then stays put.
fn Timeline.put_off(edit self, event: Size, earliest: Int, edit budget: Budget) {
  if earliest <= @times[event] { return }
  time = @opening(event)?.days.first_from(earliest) else earliest
  if @deadlines[event] is some(deadline) and time > deadline { fail Contradiction {} }
  @times[event] = time
  if @openings.is_empty() { return }

  budget.left -= work_per_move
  if @opening(event) is some(Opening { days: open, wait: some(wait) }) {
    (start, from) = (wait.start, open.start_of_wait(wait.longest, time))
    @put_off(start, from, edit budget)
  }

  var end = event + 1
  while @opening(end) is some(Opening { days: open, wait: some(wait) }) and wait.start == event {
    until = open.end_of_wait(wait.days, time)
    @put_off(end, until, edit budget)
    end += 1
  }
}

// Mends each gap once, and tells `on_delay` of those that needed it. Returns whether any did.
fn Timeline.sweep<E>(edit self, edit budget: Budget, on_delay: fn(Gap) fails E) -> Bool {
  if not @openings.is_empty() {
    if budget.left <= 0 { fail OutOfWork {} }
    budget.left -= @gaps.size / gaps_per_unit
  }

  // Routes are built from their end, so a delay mostly travels from newer gaps to older ones.
  var has_moved = false
  for i in reverse 0..@gaps.size {
    gap = @gaps[i]
    earliest = @times[gap.first] + gap.at_least
    if @times[gap.second] < earliest {
      @put_off(gap.second, earliest, edit budget)
      on_delay(gap)
      has_moved = true
    }
  }

  has_moved
}

// `cause` is the first event of a gap that has just been added.
fn Timeline.settle(edit self, cause: Size?, edit budget: Budget) {
  // The other gaps were all met. So if every day is alike, a delay that comes around to its cause
  // would do so forever.
  if @openings.is_empty() {
    while @sweep(edit budget, gap => if gap.second == cause { fail Contradiction {} }) {}
    return
  }

  var sweeps = 3
  loop {
    for _ in 0..sweeps {
      if not @sweep(edit budget, _ => {}) { return }
    }

    @without_closures(edit budget).check_for_drift(edit budget)
    sweeps *= 2
  }
}

// A timeline in which every week is alike. Any times that would do for this one would do for it,
// since it lets each wait run as long as closures could make it.
fn Timeline.without_closures(self, edit budget: Budget) -> Timeline {
  budget.left -= work_per_move * @times.size
  var weekly = copy self
  for event in 0..@times.size {
    Opening { days, wait } = @opening(event) else continue
    weekly.set_opening(event, Opening {
      days: Frozen.of(days.without_closures()),
      wait: wait.map(it => Wait { ..it, longest: days.longest_wait(it.days, @times[it.start]) }),
    })
  }

  weekly
}

// Fails unless a timeline in which every week is alike comes to rest. If the events that delay
// others have all been put off by a week themselves, they'll do the same again each week.
fn Timeline.check_for_drift(take self, edit budget: Budget) {
  var sweeps = 2
  loop {
    before = copy @times
    var causes = List<Size>()
    for _ in 0..sweeps {
      if not @sweep(edit budget, gap => causes.push(gap.first)) { return }
    }

    if causes.all(event => @times[event] >= before[event] + 7) { fail Contradiction {} }
    sweeps *= 2
  }
}
