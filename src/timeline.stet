// Events whose times constrain each other. Each is kept at the earliest time that all the
// constraints allow, so a Contradiction means that no choice of times would do. A timeline that
// has failed is no longer of use.

pub data Contradiction {}

data Gap { first: Size, second: Size, at_least: Int }

pub type Timeline {
  pub readonly times: List<Int> = [],
  deadlines: List<Int?> = [],
  gaps: List<Gap> = [],
}

pub fn Timeline.new() -> Timeline { Timeline {} }

// Events are numbered from 0, in the order that they're added.
pub fn Timeline.add_event(edit self, earliest: Int) {
  @times.push(earliest)
  @deadlines.push(none)
}

pub fn Timeline.not_after(edit self, event: Size, time: Int) {
  if @times[event] > time { fail Contradiction {} }
  @deadlines[event] = min(time, @deadlines[event] else time)
}

pub fn Timeline.not_before(edit self, event: Size, time: Int) {
  if @put_off(event, time) { @settle(fixed: none) }
}

// Keeps `second` at least that long after `first`. A negative gap limits how long before it may be.
pub fn Timeline.keep_gap(edit self, first: Size, second: Size, at_least: Int) {
  @gaps.push(Gap { first, second, at_least })

  // The other gaps were all met. So if this delay comes around to `first`, it would do so forever.
  if @times[second] < @times[first] + at_least { @settle(fixed: first) }
}

// Returns whether the event had to move.
fn Timeline.put_off(edit self, event: Size, time: Int) -> Bool {
  if time <= @times[event] { return false }
  if @deadlines[event] is some(deadline) and time > deadline { fail Contradiction {} }
  @times[event] = time
  true
}

fn Timeline.settle(edit self, fixed: Size?) {
  var has_moved = true
  while has_moved {
    has_moved = false

    // Routes are built from their end, so a delay mostly travels from newer gaps to older ones.
    for i in reverse 0..@gaps.size {
      Gap { first, second, at_least } = @gaps[i]
      if @put_off(second, @times[first] + at_least) {
        if second == fixed { fail Contradiction {} }
        has_moved = true
      }
    }
  }
}
