// A town's offices and post, and one resident's real papers, for tests to send the resident
// through. It keeps its own account of what's where and what was refused, and never reads the saved
// case.
import random
import time { Date }
import ./advice { StepView }
import ./casefile { Case, Dates, Refusal, RuledOut }
import ./catalog { Agency, Document, Procedure, Proof }
import ./model
import ./recording { NewApplication }
import ./route { Office, Paper, Situation, Way }
import ./samples { date, first_day }
import ./state { State }

// The day on which something was promised, and the day on which it will really come.
data Post { due: Int, comes: Int }

data Original { id: Text, document: Text, issued: Int, expires: Int?, away: Post? = none }

// An office's answer to an application. `way` is a position in the town's `ways`.
data Letter { application: Text, way: Size, post: Post, refusal: RuledOut? }

pub type Mishap = refusal | late_delivery | late_return

pub type Town {
  pub state: State,
  pub case: Case,
  pub today: Int = 0,
  pub readonly mishaps: List<Mishap> = [],
  most_mishaps: Int,
  rng: random.Rng,
  ways: List<Way>,
  closed: Set<Size> = Set(),
  drawer: List<Original> = [],
  letters: List<Letter> = [],
  letters_sent: Int = 0,
}

// The resident holds the situation's papers, and the offices offer its ways.
pub fn Town.new(
  situation: Situation,
  wanted: [Text],
  take rng: random.Rng,
  most_mishaps: Int,
) -> Town {
  ways = situation.ways
  var town = Town {
    state: catalog_of(ways),
    case: case_of(situation, wanted),
    most_mishaps,
    rng,
    ways,
  }

  for i, Paper { document, issued, expires, .. } in situation.papers {
    town.drawer.push(Original { id: held_id(i), document, issued, expires })
  }

  town
}

// Ways that issue the same document are often made into the combinations of one procedure.
pub fn with_shared_procedures(situation: Situation, edit rng: random.Rng) -> Situation {
  var ways = List<Way>()
  for way in situation.ways {
    same = ways.filter(other => other.issues == way.issues)
    if same.any(other => documents_of(other) == documents_of(way)) { continue }
    if same.last() is some(other) and rng.below(3) > 0 {
      ways.push(Way { ..other, proofs: way.proofs })
    } else {
      ways.push(way)
    }
  }

  Situation { papers: situation.papers, ways }
}

fn documents_of(way: Way) -> Set<Text> { Set.of(way.proofs.map(proof => Text(proof.document))) }

fn dates(issued: Int, expires: Int?) -> Dates {
  Dates { issued_on: date(issued), expires_on: expires.map(day => date(day)) }
}

fn held_id(position: Size) -> Text { "held {position}" }

// A case that has all of the situation's papers at home.
pub fn case_of(situation: Situation, wanted: [Text]) -> Case {
  var case = Case(wanted.map(document => document))
  for i, paper in situation.papers {
    case.add_holding(held_id(i), paper.document, dates(paper.issued, paper.expires), first_day)
  }

  case
}

// The documents are named "0" to "5", as in a random situation.
pub fn catalog_of(ways: [Way]) -> State {
  var state = State {}
  for i in 0..6 {
    state.documents.put("{i}", Document { name: "Document {i}" })
  }

  for way in ways {
    procedure = Procedure {
      name: way.procedure,
      issues: way.issues,
      fee: way.fee,
      wait_days: way.wait_days,
      return_days: if way.days_away == way.wait_days { none } else { way.days_away },
      valid_days: way.valid_days,
      accepts: ways.filter(other => other.procedure == way.procedure).map(other => other.proofs),
      any_day: way.any_day,
      waits_in: way.waits_in,
    }

    state.agencies.put(way.agency, Agency { name: "Office" })
    state.calendars.put(way.agency, way.office.calendar)
    state.procedures.put((way.agency, way.procedure), procedure)
  }

  state
}

fn Town.suffers(edit self, mishap: Mishap) -> Bool {
  if @mishaps.size >= @most_mishaps or @rng.below(4) > 0 { return false }
  @mishaps.push(mishap)
  true
}

fn Town.post(edit self, way: Way, days: Int, mishap: Mishap) -> Post {
  delay = if @suffers(mishap) { 1 + @rng.below(4) } else { 0 }
  due = @today + model.length_of_wait(way, days, @today)
  Post { due, comes: due + delay }
}

// The office would still take those papers on the step's last day, and on no day after it, if the
// rest of the plan is followed. No paper here that goes stale lasts 100 days, and no plan does.
fn Town.check_last_day(self, step: StepView, rest: [StepView], way: Way, papers: [Text]) {
  senders = rest.filter(other => other.proofs.any(proof => {
    proof.handling is :mailed and proof.paper is some(id) and papers.has(id)
  }))

  are_good = List.filled_by(100, later => way.proofs.all(proof => @drawer.any(paper => {
    day = @today + later
    papers.has(paper.id)
      and senders.all(sender => date(day) <= sender.apply_on)
      and paper.document == proof.document
      and day <= (paper.expires else day)
      and day - paper.issued <= (proof.max_age_days else 99_999)
  })))

  var last_day: Date? = none
  if are_good.has(false) {
    for later, is_good in are_good {
      day = @today + later
      if is_good and (way.any_day or model.is_open(way, day)) { last_day = date(day) }
    }
  }

  expect step.last_day == last_day
}

// The resident makes that application, and records it. The test fails if the office would turn them
// away, or has ruled the application out before. `rest` is the plan's later steps.
pub fn Town.visit_office(edit self, step: StepView, rest: [StepView]) {
  brought = Set.of(step.proofs.map(proof => proof.document))
  at = @ways.find_where(way => way.procedure == step.procedure and documents_of(way) == brought)
    else panic("the office doesn't accept that combination")
  expect step.apply_on == date(@today) and not @closed.has(at)

  way = copy @ways[at]
  expect way.any_day or model.is_open(way, @today)
  papers = step.proofs.map(proof => proof.paper else panic("a proof hasn't come yet"))
  @check_last_day(step, rest, way, papers)
  for proof in way.proofs {
    i = @drawer.find_where(paper => paper.document == proof.document and papers.has(paper.id))
      else panic("the resident has no such paper")
    Original { issued, expires, away, .. } = copy @drawer[i]
    expect away is none
    expect @today <= (expires else @today) and @today - issued <= (proof.max_age_days else 99_999)
    if proof.handling is :mailed { @drawer[i].away = @post(way, way.days_away, :late_return) }
  }

  @letters_sent += 1
  application = "application {@letters_sent}"
  refusal = if @suffers(:refusal) { @rng.choice(RuledOut.all) } else { none }
  post = @post(way, way.wait_days, :late_delivery)
  expect step.expected_on == date(post.due)
  @letters.push(Letter { application, way: at, post, refusal })

  new = NewApplication { agency: step.agency, procedure: step.procedure, papers }
  expect recording.record(@state, edit @case, application, new, date(@today)) is none
}

// The resident takes in what has come by today, and records it.
pub fn Town.open_mail(edit self) {
  for edit paper in @drawer {
    if paper.away?.comes != @today { continue }
    paper.away = none
    @case.mark_returned(paper.id)
  }

  for letter in @letters.filter(letter => letter.post.comes == @today) {
    way = copy @ways[letter.way]
    if letter.refusal is some(rules_out) {
      for i, other in @ways {
        is_named = match rules_out {
          :combination =>
            other.procedure == way.procedure and documents_of(way).has_all(documents_of(other))
          :procedure => other.procedure == way.procedure
          :nothing => false
        }

        if is_named { @closed.add(i) }
      }

      @case.refuse(letter.application, Refusal { reason: "", rules_out })
    } else {
      // A late document may have been held up at the office, or in the post.
      issued = if @rng.below(2) == 0 { letter.post.due } else { @today }
      (id, expires) = ("from {letter.application}", way.valid_days.map(days => issued + days))
      @drawer.push(Original { id, document: way.issues, issued, expires })
      @case.deliver(letter.application, id, dates(issued, expires), date(@today))
    }
  }

  @letters.retain(letter => letter.post.comes != @today)
}

// Whether something that should come today hasn't yet.
pub fn Town.was_promised_mail_today(self) -> Bool {
  @drawer.any(paper => paper.away?.due == @today) or @letters.any(each => each.post.due == @today)
}

pub fn Town.has_in_hand(self, document: Str) -> Bool {
  @drawer.any(paper => {
    paper.document == document and paper.away is none and @today <= (paper.expires else @today)
  })
}

// What the resident can know today, for the model. Whatever is late may still come tomorrow.
pub fn Town.situation(self) -> Situation {
  held = @drawer.map(paper => Paper {
    document: paper.document,
    in_hand_from: if paper.away is some(post) { max(post.due - @today, 1) } else { 0 },
    issued: paper.issued - @today,
    expires: paper.expires.map(day => day - @today),
  })

  awaited = @letters.map(letter => {
    (way, due) = (@ways[letter.way], letter.post.due - @today)
    expires = way.valid_days.map(days => due + days)
    Paper { document: way.issues, in_hand_from: max(due, 1), issued: due, expires }
  })

  var ways = List<Way>()
  for i, way in @ways {
    if not @closed.has(i) {
      ways.push(Way { ..way, office: Frozen.of(Office(way.office.calendar, date(@today))) })
    }
  }

  Situation { papers: held + awaited, ways }
}
