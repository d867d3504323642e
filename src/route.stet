// What a route is, and what makes one workable. The search may be as clever as it likes, since
// every route that it finds has to pass `is_workable`.
import time { Date, DayNumber }
import ./calendar { Calendar }
import ./catalog { AgeDays, Money, Proof, WaitDays, WaitsIn }
import ./open_days { OpenDays }

// A day, counted from today, which is 0. The range covers any two dates.
pub type Day = Int where -10_000_000 <= it <= 10_000_000

// A physical document that the resident has, or will have. It's still valid on the day it expires.
pub data Paper { document: Text, in_hand_from: Day, issued: Day, expires: Day? = none }

// An agency's calendar, and the date that a route's days are counted from.
pub type Office {
  pub readonly calendar: Calendar,
  pub readonly today: DayNumber,
  // The search goes by this, and the check by the calendar itself.
  pub readonly open_days: Frozen<OpenDays>?,
}

pub fn Office.new(take calendar: Calendar, today: Date) -> Office {
  open_days = OpenDays.of(calendar, today).map(days => Frozen.of(days))
  Office { calendar, today: today.day_number(), open_days }
}

// A procedure, with one of the combinations that it accepts.
pub data Way {
  agency: Text,
  procedure: Text,
  issues: Text,
  fee: Money,
  wait_days: WaitDays,
  days_away: WaitDays,
  valid_days: AgeDays?,
  proofs: List<Proof>,
  any_day: Bool,
  waits_in: WaitsIn,
  office: Frozen<Office>,
}

// The papers that a resident has or is waiting for, and the applications that are open to them.
pub data Situation { papers: List<Paper>, ways: List<Way> }

// A position in the situation's papers, which may be in hand, away or pending, or that of the step
// that brings the proof.
pub type Source = from_case(Size) | issued_by(Size)

// An application, with a source for each of its way's proofs.
pub data Step { way: Size, day: Day, sources: List<Source> }

// The last day on which this paper will do as that proof, or none if it always will.
pub fn Paper.last_day_as(self, proof: Proof) -> Int? {
  max_age = proof.max_age_days else return @expires
  min(@issued + max_age, @expires else @issued + max_age)
}

// Whether an office would take this paper as that proof on that day.
pub fn Paper.serves(self, proof: Proof, day: Int) -> Bool {
  claim result == is_good_proof(self, proof, day)

  @document == proof.document and @in_hand_from <= day and day <= (@last_day_as(proof) else day)
}

fn Way.can_apply_on(self, day: Day) -> Bool {
  claim result == @takes_applications(day)

  @any_day or @office.calendar.first_open_day(@office.today + day) == @office.today + day
}

// The last day on which those papers will all do, one for each proof, or none if they always will.
pub fn Way.last_good_day(self, papers: [Paper]) -> Int? {
  require papers.size == @proofs.size
  claim every slot, proof in @proofs {
    if papers[slot].last_day_as(proof) is some(day) { result is some(last) and last <= day }
  }

  claim result is none or any slot, proof in @proofs { papers[slot].last_day_as(proof) == result }

  var earliest: Int? = none
  for slot, proof in @proofs {
    if papers[slot].last_day_as(proof) is some(day) { earliest = min(day, earliest else day) }
  }

  earliest
}

// The last day on which one can apply, up to and including `until`.
pub fn Way.last_day_to_apply(self, until: Int) -> Int {
  claim result <= until and @takes_applications(result)
  claim every day in result + 1..until + 1 { not @takes_applications(day) }

  if @any_day { return until }
  @office.calendar.last_open_day(@office.today + until) - @office.today
}

// The day on which one of its waits ends, for an application on that day.
fn Way.end_of_wait(self, days: WaitDays, applied: Day) -> Int {
  claim every day: Int { @has_waited(days, applied, day) == (day >= result) }

  @office.calendar.end_of_wait(days, @waits_in, @office.today + applied) - @office.today
}

// Whether its waits can be longer than they would be in calendar days.
pub fn Way.counts_open_days(self) -> Bool {
  @waits_in is :open_days and @office.open_days is not none
}

// The paper that it brings, if that arrives on this day.
pub fn Way.paper(self, arrives: Day) -> Paper {
  Paper {
    document: @issues,
    in_hand_from: arrives,
    issued: arrives,
    expires: @valid_days.map(days => arrives + days),
  }
}

// The day on which its document arrives.
pub fn Step.arrival_day(self, ways: [Way]) -> Int {
  require @way < ways.size
  claim every day: Int {
    ways[@way].has_waited(ways[@way].wait_days, @day, day) == (day >= result)
  }

  ways[@way].end_of_wait(ways[@way].wait_days, @day)
}

// The day on which the originals that it mails are back.
pub fn Step.return_day(self, ways: [Way]) -> Int {
  require @way < ways.size
  claim every day: Int {
    ways[@way].has_waited(ways[@way].days_away, @day, day) == (day >= result)
  }

  ways[@way].end_of_wait(ways[@way].days_away, @day)
}

// The day of the first later step that mails one of this step's proofs, if any does.
pub fn next_mailing(ways: [Way], steps: [Step], at: Size) -> Day? {
  proved require is_well_formed(ways, steps) and at < steps.size
  claim every later in at + 1..steps.size {
    if mails_a_source_of(ways, steps[later], steps[at]) {
      result is some(day) and day <= steps[later].day
    }
  }

  claim result is none or any later in at + 1..steps.size {
    mails_a_source_of(ways, steps[later], steps[at]) and result == steps[later].day
  }

  for later in at + 1..steps.size {
    sender = steps[later]
    for slot, proof in ways[sender.way].proofs {
      if proof.handling is :mailed and steps[at].sources.has(sender.sources[slot]) {
        return sender.day
      }
    }
  }

  none
}

// ---- The rules, in the spec's words. The code doesn't call these.

pub spec fn is_good_proof(paper: Paper, proof: Proof, day: Int) -> Bool {
  paper.document == proof.document
    and paper.in_hand_from <= day
    and (if paper.expires is some(last_day) { day <= last_day })
    and (if proof.max_age_days is some(max_age) { day - paper.issued <= max_age })
}

pub spec fn Way.takes_applications(self, day: Int) -> Bool {
  @any_day or @office.calendar.is_open(@office.today + day)
}

pub spec fn Way.has_waited(self, days: Int, applied: Int, day: Int) -> Bool {
  @office.calendar.has_waited(days, @waits_in, @office.today + applied, @office.today + day)
}

// Whether what's applied for on one day has come by another, and came at most that long before.
spec fn has_come_within(way: Way, applied: Int, day: Int, most_days: AgeDays?) -> Bool {
  way.has_waited(way.wait_days, applied, day)
    and if most_days is some(days) { not way.has_waited(way.wait_days, applied, day - days - 1) }
}

// Whether what's applied for on one day is good for that proof on another.
pub spec fn brings_good_proof(way: Way, applied: Int, proof: Proof, day: Int) -> Bool {
  way.issues == proof.document
    and has_come_within(way, applied, day, way.valid_days)
    and has_come_within(way, applied, day, proof.max_age_days)
}

// Each step is an open way, with a source for each proof. None is in the past or out of order.
pub spec fn is_well_formed(ways: [Way], steps: [Step]) -> Bool {
  every at in 0..steps.size {
    steps[at].way < ways.size
      and steps[at].sources.size == ways[steps[at].way].proofs.size
      and steps[at].day >= if at == 0 { 0 } else { steps[at - 1].day }
  }
}

// No application is made at a closed office, unless it can be made on any day.
pub spec fn finds_offices_open(ways: [Way], steps: [Step]) -> Bool {
  require is_well_formed(ways, steps)

  every step in steps {
    way = ways[step.way]
    way.any_day or way.office.calendar.is_open(way.office.today + step.day)
  }
}

// Every application uses proofs that will be in hand and still valid on that day.
pub spec fn has_good_proofs(situation: Situation, steps: [Step]) -> Bool {
  require is_well_formed(situation.ways, steps)

  every at, step in steps {
    every slot, proof in situation.ways[step.way].proofs {
      match step.sources[slot] {
        :from_case(i) =>
          i < situation.papers.size and is_good_proof(situation.papers[i], proof, step.day)
        :issued_by(i) =>
          i < at and brings_good_proof(situation.ways[steps[i].way], steps[i].day, proof, step.day)
      }
    }
  }
}

// An original mailed to one office is unavailable to another until it returns.
pub spec fn waits_for_originals(ways: [Way], steps: [Step]) -> Bool {
  require is_well_formed(ways, steps)

  every at, step in steps {
    every slot, proof in ways[step.way].proofs {
      every later in at + 1..steps.size {
        if proof.handling is :mailed and steps[later].sources.has(step.sources[slot]) {
          ways[step.way].has_waited(ways[step.way].days_away, step.day, steps[later].day)
        }
      }
    }
  }
}

// Whether the other step uses an original that the sender mails.
pub spec fn mails_a_source_of(ways: [Way], sender: Step, other: Step) -> Bool {
  way = ways.get(sender.way) else return false
  any slot, proof in way.proofs {
    proof.handling is :mailed
      and slot < sender.sources.size
      and other.sources.has(sender.sources[slot])
  }
}

pub spec fn obeys_rules(situation: Situation, steps: [Step]) -> Bool {
  is_well_formed(situation.ways, steps)
    and finds_offices_open(situation.ways, steps)
    and has_good_proofs(situation, steps)
    and waits_for_originals(situation.ways, steps)
}

pub spec fn brings(ways: [Way], steps: [Step], document: Str) -> Bool {
  any step in steps { step.way < ways.size and ways[step.way].issues == document }
}

// ---- The check.

pub fn is_workable(situation: Situation, steps: [Step]) -> Bool {
  claim result == obeys_rules(situation, steps)

  check_form(situation.ways, steps)
    and steps.all(step => situation.ways[step.way].can_apply_on(step.day))
    and check_proofs(situation, steps)
    and check_originals(situation.ways, steps)
}

fn check_form(ways: [Way], steps: [Step]) -> Bool {
  claim result == is_well_formed(ways, steps)

  for at, step in steps {
    if step.way >= ways.size or step.sources.size != ways[step.way].proofs.size { return false }
    if step.day < if at == 0 { 0 } else { steps[at - 1].day } { return false }
  }

  true
}

fn check_proofs(situation: Situation, steps: [Step]) -> Bool {
  proved require is_well_formed(situation.ways, steps)
  claim result == has_good_proofs(situation, steps)

  Situation { papers, ways } = situation
  arrivals = steps.map(step => step.arrival_day(ways))
  for at, step in steps {
    for slot, proof in ways[step.way].proofs {
      is_served = match step.sources[slot] {
        :from_case(i) => i < papers.size and papers[i].serves(proof, step.day)
        :issued_by(i) => i < at and ways[steps[i].way].paper(arrivals[i]).serves(proof, step.day)
      }

      if not is_served { return false }
    }
  }

  true
}

fn check_originals(ways: [Way], steps: [Step]) -> Bool {
  proved require is_well_formed(ways, steps)
  claim result == waits_for_originals(ways, steps)

  for at, step in steps {
    returns = step.return_day(ways)
    for slot, proof in ways[step.way].proofs {
      if proof.handling is :shown { continue }
      for later in at + 1..steps.size {
        if steps[later].day < returns and steps[later].sources.has(step.sources[slot]) {
          return false
        }
      }
    }
  }

  true
}
