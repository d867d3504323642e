// A route that's being built backward from its goals. Each visit to an office that's added needs
// proofs, and each need is then met by a paper from the case or by another visit. Nothing fixes a
// day: the timeline keeps every visit as early as those decisions allow.
import ./catalog { Money, Proof }
import ./outlook { Lead }
import ./route { Situation, Source, Step, Way }
import ./timeline { Budget, Timeline }

// A proof that one of the draft's visits asks for.
pub data Need { visit: Size, slot: Size }

// An application that the draft plans to make. One that has been made is a `casefile.Application`.
data Visit {
  way: Size,
  first_need: Size,
  // The visit that this one was added for, or none if it's for a goal.
  parent: Size?,
  // Its event in `days`. If its waits are in open days, their ends are the events that follow.
  event: Size,
}

// So many calendar days after one of the events in a draft's `days`.
pub data Mark { event: Size, days_later: Int = 0 }

// One visit has to be made before another, which also has to wait until that mark.
pub data Precedence { first: Size, second: Size, until: Mark }

pub type Draft {
  visits: List<Visit> = [],
  pub readonly needs: List<Need> = [],
  // Needs are met in order, so this has an entry for each of the first so many. It's none for a
  // proof that's only assumed.
  pub readonly sources: List<Source?> = [],
  // How many different documents the visits are for.
  pub readonly document_count: Int = 0,
  days: Timeline = Timeline(),
  // Orders the visits of one day, and rules out a circle of those that take no time.
  turns: Timeline = Timeline(),
}

pub fn Draft.new() -> Draft { Draft {} }

pub fn Draft.visit_count(self) -> Size { @visits.size }

pub fn Draft.need_count(self) -> Size { @needs.size }

pub fn Draft.open_need(self) -> Need? { @needs.get(@sources.size) }

pub fn Draft.proof_for(self, situation: Situation, need: Need) -> read Proof {
  from situation

  situation.ways[@visits[need.visit].way].proofs[need.slot]
}

pub fn Draft.document_from(self, situation: Situation, visit: Size) -> Str {
  situation.ways[@visits[visit].way].issues
}

pub fn Draft.arrival(self, situation: Situation, visit: Size) -> Int {
  Visit { way, event, .. } = @visits[visit]
  @day_at(answer_to(situation.ways[way], event))
}

fn answer_to(way: Way, event: Size) -> Mark {
  if way.counts_open_days() {
    Mark { event: event + 1 }
  } else {
    Mark { event, days_later: way.wait_days }
  }
}

// When the originals that are mailed at the visit with that event are back.
fn return_from(way: Way, event: Size) -> Mark {
  if way.days_away == way.wait_days { return answer_to(way, event) }
  if way.counts_open_days() {
    Mark { event: event + 2 }
  } else {
    Mark { event, days_later: way.days_away }
  }
}

fn Draft.day_at(self, mark: Mark) -> Int { @days.times[mark.event] + mark.days_later }

pub fn Draft.day_of(self, visit: Size) -> Int { @days.times[@visits[visit].event] }

pub fn Draft.total_fee(self, situation: Situation) -> Money {
  @visits.sum(visit => situation.ways[visit.way].fee)
}

// Whether this visit is for that document, or was added on the way to it.
pub fn Draft.leads_to(self, situation: Situation, visit: Size, document: Str) -> Bool {
  var at = visit
  while @document_from(situation, at) != document { at = @visits[at].parent else return false }

  true
}

// Returns the new visit's number.
pub fn Draft.add_visit(edit self, situation: Situation, lead: Lead, parent: Size?) -> Size {
  way = situation.ways[lead.way]
  event = @days.add_event(lead.earliest, if way.any_day { none } else { way.office.open_days })
  if way.counts_open_days() and way.office.open_days is some(open) {
    @days.add_wait(event, way.wait_days, open)
    if way.days_away != way.wait_days { @days.add_wait(event, way.days_away, open) }
  }

  if @visits.all(other => situation.ways[other.way].issues != way.issues) { @document_count += 1 }

  visit = @turns.add_event(0)
  first_need = @needs.size
  @visits.push(Visit { way: lead.way, first_need, parent, event })
  for slot in 0..way.proofs.size { @needs.push(Need { visit, slot }) }
  visit
}

// Meets the open need. Fails with a Contradiction if no days would then do.
pub fn Draft.supply(edit self, situation: Situation, source: Source, edit budget: Budget) {
  need = @needs[@sources.size]
  proof = @proof_for(situation, need)
  event = @visits[need.visit].event
  @sources.push(source)
  match source {
    :from_case(i) => {
      paper = situation.papers[i]
      @days.not_before(event, paper.in_hand_from, edit budget)
      if paper.last_day_as(proof) is some(last_day) { @days.not_after(event, last_day) }
    }
    :issued_by(issuer) => {
      way = situation.ways[@visits[issuer].way]
      answered = answer_to(way, @visits[issuer].event)
      @put_in_order(Precedence { first: issuer, second: need.visit, until: answered }, edit budget)

      // If the paper can go stale, its own visit may have to wait for the other proofs.
      if way.paper(answered.days_later).last_day_as(proof) is some(days) {
        @days.keep_gap(event, answered.event, -days, edit budget)
      }
    }
  }
}

// Meets the open need by supposing that the resident can find that proof somehow.
pub fn Draft.assume(edit self) { @sources.push(none) }

// A proof that a way asks for, and that the draft has only assumed.
pub data Shortfall { way: Size, proof: Proof }

pub fn Draft.shortfalls(self, situation: Situation) -> List<Shortfall> {
  var shortfalls = List<Shortfall>()
  for i, source in @sources {
    if source is not none { continue }
    way = @visits[@needs[i].visit].way
    shortfalls.push_unique(Shortfall { way, proof: @proof_for(situation, @needs[i]) })
  }

  shortfalls
}

pub fn Draft.put_in_order(edit self, precedence: Precedence, edit budget: Budget) {
  Precedence { first, second, until } = precedence
  @turns.keep_gap(first, second, 1, edit budget)
  @days.keep_gap(until.event, @visits[second].event, until.days_later, edit budget)
}

// Looks for a visit that would use an original while it's away, and returns the two ways to mend
// that: either of the visits can go first. The one that delays less comes first.
pub fn Draft.clash(self, situation: Situation) -> [Precedence; 2]? {
  var last_mailed = Map<Source, (Size, Mark)>()  // by which visit, and until when
  for visit in @in_order() {
    Visit { way, first_need, event, .. } = @visits[visit]
    returned = return_from(situation.ways[way], event)
    for slot, proof in situation.ways[way].proofs {
      if first_need + slot >= @sources.size { break }
      source = @sources[first_need + slot] else continue
      free = if proof.handling is :mailed { returned } else { Mark { event } }
      if last_mailed.get(source) is some((mailer, until)) {
        wait = Precedence { first: mailer, second: visit, until }
        go_first = Precedence { first: visit, second: mailer, until: free }
        if @delay(wait) > 0 {
          return if @delay(go_first) < @delay(wait) { [go_first, wait] } else { [wait, go_first] }
        }
      }

      if @day_at(free) > @days.times[event] { last_mailed[source] = (visit, free) }
    }
  }

  none
}

fn Draft.delay(self, precedence: Precedence) -> Int {
  @day_at(precedence.until) - @day_of(precedence.second)
}

fn Draft.in_order(self) -> List<Size> {
  List.filled_by(@visits.size, i => Size(i)).sorted_by(i => (@day_of(i), @turns.times[i]))
}

// The finished route, in the order that the visits are to be made.
pub fn Draft.steps(self, situation: Situation) -> List<Step> {
  require @open_need() is none

  order = @in_order()
  var position = List.filled(order.size, Size(0))
  for at, visit in order { position[visit] = at }

  order.map(visit => {
    Visit { way, first_need, .. } = @visits[visit]
    sources = @sources[first_need..first_need + situation.ways[way].proofs.size]
    Step {
      way,
      day: @day_of(visit),
      sources: sources.map(source => match source else panic("a route assumes nothing") {
        :from_case(i) => Source.from_case(i)
        :issued_by(issuer) => Source.issued_by(position[issuer])
      }),
    }
  })
}
