// A route that's being built backward from its goals. Each application that's added needs proofs,
// and each need is then met by a held paper or by another application. Nothing fixes a day: the
// timeline keeps every application as early as those decisions allow.
import ./catalog { Money, Proof }
import ./outlook { Lead }
import ./route { Situation, Source, Step, Way }
import ./timeline { Budget, Timeline }

// A proof that one of the draft's applications asks for.
pub data Need { application: Size, slot: Size }

data Application {
  way: Size,
  first_need: Size,
  // The application that this one was added for, or none if it's for a goal.
  parent: Size?,
  // Its event in `days`. If its waits are in open days, their ends are the events that follow.
  visit: Size,
}

// So many calendar days after one of the events in a draft's `days`.
pub data Mark { event: Size, days_later: Int = 0 }

// One application has to be made before another, which also has to wait until that mark.
pub data Precedence { first: Size, second: Size, until: Mark }

pub type Draft {
  applications: List<Application> = [],
  pub readonly needs: List<Need> = [],
  // Needs are met in order, so this has an entry for each of the first so many. It's none for a
  // proof that's only assumed.
  pub readonly sources: List<Source?> = [],
  // How many different documents the applications are for.
  pub readonly document_count: Int = 0,
  days: Timeline = Timeline(),
  // Orders the applications of one day, and rules out a circle of those that take no time.
  turns: Timeline = Timeline(),
}

pub fn Draft.new() -> Draft { Draft {} }

pub fn Draft.application_count(self) -> Size { @applications.size }

pub fn Draft.need_count(self) -> Size { @needs.size }

pub fn Draft.open_need(self) -> Need? { @needs.get(@sources.size) }

pub fn Draft.proof_for(self, situation: Situation, need: Need) -> read Proof {
  from situation

  situation.ways[@applications[need.application].way].proofs[need.slot]
}

pub fn Draft.document_from(self, situation: Situation, application: Size) -> Str {
  situation.ways[@applications[application].way].issues
}

pub fn Draft.arrival(self, situation: Situation, application: Size) -> Int {
  Application { way, visit, .. } = @applications[application]
  @day_at(answer_to(situation.ways[way], visit))
}

fn answer_to(way: Way, visit: Size) -> Mark {
  if way.counts_open_days() {
    Mark { event: visit + 1 }
  } else {
    Mark { event: visit, days_later: way.wait_days }
  }
}

// When the originals that are mailed at that visit are back.
fn return_from(way: Way, visit: Size) -> Mark {
  if way.days_away == way.wait_days { return answer_to(way, visit) }
  if way.counts_open_days() {
    Mark { event: visit + 2 }
  } else {
    Mark { event: visit, days_later: way.days_away }
  }
}

fn Draft.day_at(self, mark: Mark) -> Int { @days.times[mark.event] + mark.days_later }

pub fn Draft.day_of(self, application: Size) -> Int {
  @days.times[@applications[application].visit]
}

pub fn Draft.total_fee(self, situation: Situation) -> Money {
  @applications.sum(application => situation.ways[application.way].fee)
}

// Whether this application is for that document, or was added on the way to it.
pub fn Draft.leads_to(self, situation: Situation, application: Size, document: Str) -> Bool {
  var at = application
  while @document_from(situation, at) != document {
    at = @applications[at].parent else return false
  }

  true
}

// Returns the new application's number.
pub fn Draft.add_application(edit self, situation: Situation, lead: Lead, parent: Size?) -> Size {
  way = situation.ways[lead.way]
  visit = @days.add_event(lead.earliest, if way.any_day { none } else { way.office.open_days })
  if way.counts_open_days() and way.office.open_days is some(open) {
    @days.add_wait(visit, way.wait_days, open)
    if way.days_away != way.wait_days { @days.add_wait(visit, way.days_away, open) }
  }

  if @applications.all(other => situation.ways[other.way].issues != way.issues) {
    @document_count += 1
  }

  application = @turns.add_event(0)
  first_need = @needs.size
  @applications.push(Application { way: lead.way, first_need, parent, visit })
  for slot in 0..way.proofs.size { @needs.push(Need { application, slot }) }
  application
}

// Meets the open need. Fails with a Contradiction if no days would then do.
pub fn Draft.supply(edit self, situation: Situation, source: Source, edit budget: Budget) {
  need = @needs[@sources.size]
  proof = @proof_for(situation, need)
  visit = @applications[need.application].visit
  @sources.push(source)
  match source {
    :held(i) => {
      paper = situation.papers[i]
      @days.not_before(visit, paper.in_hand_from, edit budget)
      if paper.last_day_as(proof) is some(last_day) { @days.not_after(visit, last_day) }
    }
    :issued_by(issuer) => {
      way = situation.ways[@applications[issuer].way]
      answered = answer_to(way, @applications[issuer].visit)
      @put_in_order(
        Precedence { first: issuer, second: need.application, until: answered },
        edit budget,
      )

      // If the paper can go stale, its own application may have to wait for the other proofs.
      if way.paper(answered.days_later).last_day_as(proof) is some(days) {
        @days.keep_gap(visit, answered.event, -days, edit budget)
      }
    }
  }
}

// Meets the open need by supposing that the resident can find that proof somehow.
pub fn Draft.assume(edit self) { @sources.push(none) }

// A proof that a way asks for, and that the draft has only assumed.
pub data Shortfall { way: Size, proof: Proof }

pub fn Draft.shortfalls(self, situation: Situation) -> List<Shortfall> {
  var shortfalls = List<Shortfall>()
  for i, source in @sources {
    if source is not none { continue }
    way = @applications[@needs[i].application].way
    shortfalls.push_unique(Shortfall { way, proof: @proof_for(situation, @needs[i]) })
  }

  shortfalls
}

pub fn Draft.put_in_order(edit self, precedence: Precedence, edit budget: Budget) {
  Precedence { first, second, until } = precedence
  @turns.keep_gap(first, second, 1, edit budget)
  @days.keep_gap(until.event, @applications[second].visit, until.days_later, edit budget)
}

// Looks for an application that would use an original while it's away, and returns the two ways
// to mend that: either of the applications can go first. The one that delays less comes first.
pub fn Draft.clash(self, situation: Situation) -> [Precedence; 2]? {
  var last_mailed = Map<Source, (Size, Mark)>()  // by which application, and until when
  for application in @in_order() {
    Application { way, first_need, visit, .. } = @applications[application]
    returned = return_from(situation.ways[way], visit)
    for slot, proof in situation.ways[way].proofs {
      if first_need + slot >= @sources.size { break }
      source = @sources[first_need + slot] else continue
      free = if proof.handling is :mailed { returned } else { Mark { event: visit } }
      if last_mailed.get(source) is some((mailer, until)) {
        wait = Precedence { first: mailer, second: application, until }
        go_first = Precedence { first: application, second: mailer, until: free }
        if @delay(wait) > 0 {
          return if @delay(go_first) < @delay(wait) { [go_first, wait] } else { [wait, go_first] }
        }
      }

      if @day_at(free) > @days.times[visit] { last_mailed[source] = (application, free) }
    }
  }

  none
}

fn Draft.delay(self, precedence: Precedence) -> Int {
  @day_at(precedence.until) - @day_of(precedence.second)
}

fn Draft.in_order(self) -> List<Size> {
  List.filled_by(@applications.size, i => Size(i)).sorted_by(i => (@day_of(i), @turns.times[i]))
}

// The finished route, in the order that the applications are to be made.
pub fn Draft.steps(self, situation: Situation) -> List<Step> {
  require @open_need() is none

  order = @in_order()
  var position = List.filled(order.size, Size(0))
  for at, application in order { position[application] = at }

  order.map(application => {
    Application { way, first_need, .. } = @applications[application]
    sources = @sources[first_need..first_need + situation.ways[way].proofs.size]
    Step {
      way,
      day: @day_of(application),
      sources: sources.map(source => match source else panic("a route assumes nothing") {
        :held(i) => Source.held(i)
        :issued_by(issuer) => Source.issued_by(position[issuer])
      }),
    }
  })
}
