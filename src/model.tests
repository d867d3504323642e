// A slow, plain model of the spec. It lives each day forward, and tries every application that
// could be made. It calls nothing of the planner's.
import time { Date }
import ./catalog { Proof }
import ./route { Paper, Situation, Way }

// What the resident has on some day, which its papers count as day 0, and what they still want.
data Position { day: Int = 0, papers: List<Paper>, goals: List<Text> }

// It tries routes of up to `most` applications, over any number of days. So it can show that a
// route exists, but not that none does. A larger `most` is only quick where there is a route.
pub fn has_route(situation: Situation, goals: [Text], most: Int = 4) -> Bool {
  ways = useful_ways(situation.ways, goals)
  too_old =
    1 + (ways.flat_map(way => way.proofs.filter_map(proof => proof.max_age_days)).max() else 0)
  (first_usual_day, period) = repetition(ways)
  var seen = Set<Position>(), reached = List<Position>()
  reached.push(Position { papers: situation.papers, goals })
  for made in 0..most {
    for start in replace(edit reached, []) {
      var position = copy start
      while position.goals.size <= most - made and not seen.has(position) {
        seen.add(position)
        reached.append(after_applying(position, ways))
        position.papers = a_day_later(position.papers, too_old)
        position.day += 1
        if position.day == first_usual_day + period { position.day = first_usual_day }
      }
    }

    if reached.any(position => position.goals.is_empty()) { return true }
  }

  false
}

// The day from which the offices' open days only repeat, and after how many days they do.
fn repetition(ways: [Way]) -> (Int, Int) {
  ends = ways.flat_map(way => {
    way.office.calendar.closed.map(span => span.to.day_number() + 1 - way.office.today)
  })

  period = if ways.all(way => way.office.calendar.open_on.size == 7) { 1 } else { 7 }
  (max(ends.max() else 0, 0), period)
}

pub fn is_open(way: Way, day: Int) -> Bool {
  date = Date.from_day_number(way.office.today + day)
  name = ["mon", "tue", "wed", "thu", "fri", "sat", "sun"][date.weekday() - 1]
  way.office.calendar.open_on.any(weekday => weekday.name == name)
    and not way.office.calendar.closed.any(span => span.from <= date <= span.to)
}

// How many calendar days one of a way's waits takes, if it starts on that day.
pub fn length_of_wait(way: Way, days: Int, start: Int) -> Int {
  if way.waits_in is :calendar_days { return days }

  var length = 0, counted = 0
  while counted < days or not is_open(way, start + length) {
    length += 1
    if is_open(way, start + length) { counted += 1 }
  }

  length
}

// Leaves out the ways whose document nothing on the way to a goal asks for.
fn useful_ways(ways: [Way], goals: [Text]) -> List<Way> {
  var useful = Set.of(goals)
  for _ in ways {
    for way in ways {
      if useful.has(way.issues) { useful.extend(way.proofs.map(proof => Text(proof.document))) }
    }
  }

  ways.filter(way => useful.has(way.issues))
}

// Papers stop aging once they're too old for every office that cares, so waiting comes to an end.
fn a_day_later(papers: [Paper], too_old: Int) -> List<Paper> {
  older = papers.map(paper => Paper {
    document: paper.document,
    in_hand_from: max(paper.in_hand_from - 1, 0),
    issued: max(paper.issued - 1, -too_old),
    expires: paper.expires.map(day => day - 1),
  })

  older
    .filter(paper => (paper.expires else 0) >= 0)
    .sorted_by(paper => (paper.document[..], paper.in_hand_from, paper.issued))
}

fn after_applying(position: Position, ways: [Way]) -> List<Position> {
  var outcomes = List<Position>()
  for way in ways {
    if not way.any_day and not is_open(way, position.day) { continue }
    days_away = length_of_wait(way, way.days_away, position.day)
    for drawer in after_handing_in(position.papers, way.proofs, days_away) {
      arrives = length_of_wait(way, way.wait_days, position.day)
      expires = way.valid_days.map(days => arrives + days)
      new = Paper { document: way.issues, in_hand_from: arrives, issued: arrives, expires }
      goals = position.goals.filter(goal => goal != way.issues)
      outcomes.push(Position { day: position.day, papers: drawer + [new], goals })
    }
  }

  outcomes
}

// The resident's papers afterward, for each choice of them that the office would accept.
fn after_handing_in(papers: [Paper], proofs: [Proof], days_away: Int) -> List<List<Paper>> {
  proof = proofs.first() else return [copy papers]
  var outcomes = List<List<Paper>>()
  for i, paper in papers {
    if paper.document != proof.document or paper.in_hand_from > 0 { continue }
    if paper.expires is some(day) and day < 0 { continue }
    if proof.max_age_days is some(days) and -paper.issued > days { continue }

    var drawer = copy papers
    if proof.handling is :mailed { drawer[i].in_hand_from = days_away }
    outcomes.append(after_handing_in(drawer, proofs[1..], days_away))
  }

  outcomes
}

// A proof that a procedure asks for, and that a plan calls missing.
pub data Lack { procedure: Text, document: Text, max_age_days: Int? }

// Expects no route to that goal together with the `earlier` ones, and one once what it lacks is
// found. If it's said to lack nothing but itself, even finding every other proof mustn't open one.
pub fn check_blocked(situation: Situation, earlier: [Text], goal: Str, lacks: [Lack]) {
  together = earlier + [Text(goal)]
  expect not has_route(situation, together)
  if lacks.is_empty() {
    expect not has_route(with_all_found_but(situation, goal), together)
  } else {
    expect has_route(with_found(situation, lacks), together, most: 10)
  }
}

// The situation if those proofs could be had whenever they were needed.
pub fn with_found(take situation: Situation, lacks: [Lack]) -> Situation {
  for edit way in situation.ways {
    for lack in lacks {
      if way.procedure != lack.procedure { continue }
      way.proofs.retain(
        proof => proof.document != lack.document or proof.max_age_days != lack.max_age_days
      )
    }
  }

  situation
}

// The same for every proof but that one document.
fn with_all_found_but(take situation: Situation, document: Str) -> Situation {
  for edit way in situation.ways { way.proofs.retain(proof => proof.document == document) }
  situation
}
