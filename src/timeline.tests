type Event = Int where 0 <= it < 3
type Span = Int where -3 <= it <= 3
type Constraint = gap(Event, Event, Span) | from(Event, Span) | until(Event, Span)

fn holds(constraint: Constraint, times: [Int]) -> Bool {
  match constraint {
    :gap(first, second, span) => times[second] - times[first] >= span
    :from(event, span) => times[event] >= 3 + span
    :until(event, span) => times[event] <= 3 + span
  }
}

fn scheduled(constraints: [Constraint]) -> List<Int> {
  var timeline = Timeline()
  for _ in 0..3 { timeline.add_event(0) }
  for constraint in constraints {
    match constraint {
      :gap(first, second, span) => timeline.keep_gap(first, second, span)
      :from(event, span) => timeline.not_before(event, 3 + span)
      :until(event, span) => timeline.not_after(event, 3 + span)
    }
  }

  timeline.times
}

test "it finds the earliest times, if trying every choice finds any" (
  constraints: List<Constraint>,
) {
  // No earliest time can be past 6 + 3 + 3, and the earliest choice is the first in this order.
  for n in 0..13 * 13 * 13 {
    times = [n / 169, n / 13 % 13, n % 13]
    if constraints.all(constraint => holds(constraint, times)) {
      expect scheduled(constraints) == times
      return
    }
  }

  expect scheduled(constraints) fails Contradiction {}
}

test "an event is put off so as to stay near a later one" {
  expect scheduled([:gap(0, 1, 1), :gap(1, 0, -2), :from(1, 3)]) == [4, 6, 0]
}
