// One resident's case: what they want, what they hold and what they've applied for.
import error
import time { Date, days_between }
import server/store
import ./calendar { Calendar }
import ./catalog { AgeDays, Money, Procedure, Proof, Slug, WaitDays }
import ./route { Day, Paper, Way, is_good_proof }

const max_holdings = 200
const max_applications = 500

// The documents to replace, most important first.
pub type Wanted = List<Slug>
  where 1 <= it.size <= 20 and Set.of(it).size == it.size, "must be 1 to 20 different documents"

// The dates that are printed on a paper. It's still valid on the day that it expires.
pub data Dates { issued_on: Date, expires_on: Date? }

// A physical document of the resident's.
pub data Holding { id: Text, document: Text, dates: Dates, away: Away? = none }

// Whether it's that proof's document, and is valid and recent enough on that date.
pub spec fn Holding.is_valid_as(self, proof: Proof, date: Date) -> Bool {
  age = days_between(@dates.issued_on, date)
  @document == proof.document
    and age >= 0
    and (if @dates.expires_on is some(last_date) { days_between(date, last_date) >= 0 })
    and (if proof.max_age_days is some(max_age) { age <= max_age })
}

// Where an original was mailed, and when it should be back.
pub data Away { agency: Text, due_on: Date }

pub type Status = pending | delivered | refused(Refusal)

pub data Refusal { reason: Text, rules_out: RuledOut }

// What shouldn't be tried again after a refusal: that combination of proofs or any part of it, the
// whole procedure, or nothing, as when the form was only filled in wrongly.
pub type RuledOut = combination | procedure | nothing

// It keeps the terms of its day, since an editor may change or withdraw the procedure.
pub data Application {
  id: Text,
  agency: Text,
  procedure: Text,
  proofs: List<Text>,
  issues: Text,
  fee: Money,
  valid_days: AgeDays?,
  applied_on: Date,
  due_on: Date,
  status: Status = :pending,
}

pub type Case {
  pub readonly wanted: Wanted,
  pub readonly holdings: List<Holding> = [],
  // The documents that the resident has said they don't have, so as not to be asked again.
  pub readonly not_held: List<Text> = [],
  pub readonly applications: List<Application> = [],
}
  // A plan names papers and applications by their ids, so no two may share one.
  // allow(slow-guard): a case has at most 200 papers.
  claim every j in 0..@holdings.size {
    every i in 0..j { @holdings[i].id != @holdings[j].id }
  }
  // allow(slow-guard): a case has at most 500 applications.
  claim every j in 0..@applications.size {
    every i in 0..j { @applications[i].id != @applications[j].id }
  }
  // Nothing changes what a paper is, or the dates on it.
  claim every method {
    every was in old @holdings {
      every now in @holdings {
        now.id != was.id or (now.document == was.document and now.dates == was.dates)
      }
    }
  }
  // A mailed original stays away, with the same due date, until the resident says otherwise.
  claim every method except [mark_returned, remove_holding] {
    every holding in old @holdings { holding.away is none or @holdings.has(holding) }
  }
  // So does a refusal.
  claim every method except [refuse, remove_application] {
    every past in old @applications { past.status is not :refused(_) or @applications.has(past) }
  }

pub Case is store.Row

pub fn Case.new(take wanted: Wanted) -> Case { Case { wanted } }

pub fn Case.set_wanted(edit self, take wanted: Wanted) { @wanted = wanted }

// allow(slow-guard): a case has at most 200 papers, so checking that the id is new is quick.
pub fn Case.add_holding(edit self, id: Str, document: Str, dates: Dates, today: Date) {
  require @holdings.all(holding => holding.id != id)
  claim @holdings
    == if succeeds { old @holdings + [Holding { id, document, dates }] } else { old @holdings }

  error.check(dates.issued_on <= today, "A paper can't be issued in the future.", code: "bad_dates")
  if dates.expires_on is some(expires_on) {
    error.check(
      dates.issued_on <= expires_on,
      "A paper can't expire before it's issued.",
      code: "bad_dates",
    )
  }

  if @holdings.size >= max_holdings {
    fail error.conflict("The case has too many papers.", code: "case_full")
  }

  @holdings.push(Holding { id, document, dates })
  @not_held.retain(each => each != document)
}

pub fn Case.remove_holding(edit self, id: Str) {
  claim every holding in old @holdings { holding.id == id or @holdings.has(holding) }
  claim every holding in @holdings { (old @holdings).has(holding) }

  document = @holdings.remove(@find_holding(id)).document
  if not @holds(document) { @not_held.push_unique(document) }
}

pub fn Case.mark_not_held(edit self, document: Str) {
  if @holds(document) {
    fail error.conflict("The case has such a paper. Remove that instead.", code: "paper_held")
  }

  @not_held.push_unique(document)
}

fn Case.holds(self, document: Str) -> Bool {
  @holdings.any(holding => holding.document == document)
}

pub fn Case.holding(self, id: Str) -> read Holding { @holdings[@find_holding(id)] }

pub fn Case.find_holding(self, id: Str) -> Size {
  error.found(@holdings.find_where(holding => holding.id == id))
}

// One of the case's papers, by its position in `holdings`, and the proof that it was handed in as.
pub data HandedIn { position: Size, proof: Proof }

// An application that's about to be recorded, with its procedure's terms and its agency's calendar.
pub data Submission {
  agency: Str,
  procedure: Str,
  terms: read Procedure,
  calendar: Calendar,
  date: Date,
  papers: List<HandedIn>,
}

// Fails unless an office would take those papers on that date.
pub fn Case.check_papers(self, papers: [HandedIn], date: Date) {
  require papers.all(paper => paper.position < @holdings.size)
  claim succeeds == every paper in papers {
    holding = @holdings[paper.position]
    holding.away is none and holding.is_valid_as(paper.proof, date)
  }

  for paper in papers {
    holding = @holdings[paper.position]
    if holding.away is not none { fail paper_away() }

    // This counts its days from that date, which is then day 0.
    if not holding.paper(date).serves(paper.proof, 0) {
      fail error.conflict(
        "One of the papers isn't valid or recent enough.",
        code: "paper_not_valid",
      )
    }
  }
}

fn paper_away() -> error.Error {
  error.conflict("One of the papers hasn't come back from an office.", code: "paper_away")
}

pub fn Case.apply(edit self, id: Str, submission: Submission) {
  require submission.papers.all(paper => paper.position < @holdings.size)
  require @applications.all(application => application.id != id)

  spec terms = submission.terms

  // It's recorded exactly if there's room, and each original that it mails is at home.
  claim succeeds
    == (old @applications.size < 500 and every paper in submission.papers {
      paper.proof.handling is :shown or (old @holdings)[paper.position].away is none
    })

  // No paper is lost or altered, and only those that it mails go away.
  claim @holdings.size == old @holdings.size
  claim every i, was in old @holdings {
    @holdings[i] == Holding { ..was, away: @holdings[i].away }
      and (@holdings[i].away == was.away or any paper in submission.papers {
        paper.position == i and paper.proof.handling is :mailed
      })
  }

  // The originals that it mails are then away, for as long as the office says.
  claim if succeeds {
    every paper in submission.papers {
      if paper.proof.handling is :mailed {
        paper.position < @holdings.size
          and @holdings[paper.position].away is some(away)
          and submission.ends_wait(terms.return_days else terms.wait_days, away.due_on)
      }
    }
  }

  // What's recorded is that application, and its answer is due after the office's wait.
  claim if succeeds {
    @applications.last() is some(new)
      and (new.id, new.agency, new.procedure) == (id, submission.agency, submission.procedure)
      and (new.issues, new.valid_days, new.status) == (terms.issues, terms.valid_days, :pending)
      and catalog.are_documents_of(new.proofs, submission.papers.map(paper => paper.proof))
      and new.applied_on == submission.date
      and submission.ends_wait(terms.wait_days, new.due_on)
  }

  for paper in submission.papers {
    if paper.proof.handling is :mailed and @holdings[paper.position].away is not none {
      fail paper_away()
    }
  }

  if @applications.size >= max_applications {
    fail error.conflict("The case has too many applications.", code: "case_full")
  }

  away = Away {
    agency: submission.agency,
    due_on: submission.due_date(submission.terms.days_away()),
  }

  for paper in submission.papers {
    if paper.proof.handling is :mailed { @holdings[paper.position].away = away }
  }

  @applications.push(Application {
    id,
    agency: submission.agency,
    procedure: submission.procedure,
    proofs: catalog.documents_in(submission.papers.map(paper => paper.proof)),
    issues: submission.terms.issues,
    fee: submission.terms.fee,
    valid_days: submission.terms.valid_days,
    applied_on: submission.date,
    due_on: submission.due_date(submission.terms.wait_days),
  })
}

// Whether one of its office's waits, of that many days, ends on that date.
pub spec fn Submission.ends_wait(self, days: Int, end: Date) -> Bool {
  @calendar.ends_wait(days, @terms.waits_in, @date, end)
}

fn Submission.due_date(self, days: WaitDays) -> Date {
  claim @ends_wait(days, result)

  start = @date.day_number()
  @date.plus_days(@calendar.end_of_wait(days, @terms.waits_in, start) - start)
    else panic("an application isn't dated in the future")
}

// Originals that were mailed for the application stay away until each is marked as returned.
pub fn Case.deliver(edit self, id: Str, holding_id: Str, dates: Dates, today: Date) {
  // The paper takes the pending application's place, so a plan can't count on both.
  claim if succeeds {
    any i, was in old @applications {
      was.id == id
        and was.status is :pending
        and @applications
          == (old @applications).with_item_at(i, Application { ..was, status: :delivered })
        and @holdings == old @holdings + [Holding { id: holding_id, document: was.issues, dates }]
    }
  }

  at = @find_application(id)
  if @applications[at].status is not :pending { fail already_decided() }

  @add_holding(holding_id, @applications[at].issues, dates, today)
  @applications[at].status = :delivered
}

// A refusal can be recorded again, to change what it rules out.
pub fn Case.refuse(edit self, id: Str, take refusal: Refusal) {
  claim every past in old @applications { past.id == id or @applications.has(past) }
  claim if succeeds {
    any past in old @applications {
      past.id == id and @applications.has(Application { ..past, status: :refused(old refusal) })
    }
  }

  at = @find_application(id)
  if @applications[at].status is :delivered { fail already_decided() }
  @applications[at].status = :refused(refusal)
}

// Whether it was refused, and the resident isn't to go back to that procedure with those proofs.
pub spec fn Application.forbids(self, agency: Str, procedure: Str, proofs: [Proof]) -> Bool {
  @status is :refused(refusal)
    and @agency == agency
    and @procedure == procedure
    and (refusal.rules_out is :procedure
      or (refusal.rules_out is :combination
        and every proof in proofs { @proofs.has(proof.document) }))
}

pub fn Application.rules_out(self, way: Way) -> Bool {
  claim result == @forbids(way.agency, way.procedure, way.proofs)

  :refused(refusal) = @status else return false
  if @agency != way.agency or @procedure != way.procedure { return false }
  match refusal.rules_out {
    :combination => way.proofs.all(proof => @proofs.has(proof.document))
    :procedure => true
    :nothing => false
  }
}

fn already_decided() -> error.Error {
  error.conflict("That application has already been decided.", code: "already_decided")
}

pub fn Case.mark_returned(edit self, id: Str) {
  claim every holding in old @holdings { holding.id == id or @holdings.has(holding) }
  claim if succeeds {
    @holdings.any(holding => holding.id == id and holding.away is none)
  }

  @holdings[@find_holding(id)].away = none
}

pub fn Case.remove_application(edit self, id: Str) {
  claim every past in old @applications { past.id == id or @applications.has(past) }

  _ = @applications.remove(@find_application(id))
}

pub fn Case.application(self, id: Str) -> read Application { @applications[@find_application(id)] }

fn Case.find_application(self, id: Str) -> Size {
  error.found(@applications.find_where(application => application.id == id))
}

pub fn Case.pending(self) -> List<Application> {
  claim every each in result { each.status is :pending and @applications.has(each) }
  claim every each in @applications { each.status is not :pending or result.has(each) }
  claim every j in 0..result.size {
    every i in 0..j { result[i].id != result[j].id }
  }

  @applications.filter(application => application.status is :pending)
}

// Whether a return or a delivery that hasn't been reported is due on just that date.
pub fn Case.expects_mail_on(self, date: Date) -> Bool {
  @holdings.any(holding => holding.away?.due_on == date)
    or @applications.any(each => each.status is :pending and each.due_on == date)
}

// ---- The case as the planner sees it

// Whether a plan that's made today may count on it as that proof on that date. What hasn't been
// reported as having come isn't in hand today, however late it is.
pub spec fn Holding.will_serve(self, proof: Proof, date: Date, today: Date) -> Bool {
  @is_valid_as(proof, date)
    and days_between(today, date) >= 0
    and if @away is some(away) {
      days_between(today, date) > 0 and days_between(away.due_on, date) >= 0
    }
}

// The same for the document that a pending application will bring. A late one may have been issued
// on time, so it's taken to age from the day that it was due.
pub spec fn Application.will_serve(self, proof: Proof, date: Date, today: Date) -> Bool {
  age = days_between(@due_on, date)
  @issues == proof.document
    and days_between(today, date) > 0
    and age >= 0
    and (if @valid_days is some(valid_days) { age <= valid_days })
    and (if proof.max_age_days is some(max_age) { age <= max_age })
}

fn expected_day(due_on: Date, today: Date) -> Day { max(days_between(today, due_on), 1) }

pub fn Holding.paper(self, today: Date) -> Paper {
  // The planner may use it on just those dates, so it can't lose a route here either.
  claim every proof: Proof {
    every date: Date {
      is_good_proof(result, proof, days_between(today, date)) == @will_serve(proof, date, today)
    }
  }

  issued = days_between(today, @dates.issued_on)
  from = if @away is some(away) { expected_day(away.due_on, today) } else { 0 }
  Paper {
    document: @document,
    in_hand_from: max(from, issued),
    issued,
    expires: @dates.expires_on.map(date => days_between(today, date)),
  }
}

pub fn Application.paper(self, today: Date) -> Paper {
  claim every proof: Proof {
    every date: Date {
      is_good_proof(result, proof, days_between(today, date)) == @will_serve(proof, date, today)
    }
  }

  issued = days_between(today, @due_on)
  Paper {
    document: @issues,
    in_hand_from: expected_day(@due_on, today),
    issued,
    expires: @valid_days.map(days => issued + days),
  }
}

// All that a plan can draw on: a paper for each of `holdings`, and then for each of `pending()`.
pub fn Case.papers(self, today: Date) -> List<Paper> {
  claim result.size == @holdings.size + @pending().size
  claim every i, holding in @holdings { result[i] == holding.paper(today) }
  claim every i, waiting in @pending() { result[@holdings.size + i] == waiting.paper(today) }

  // An original that's away can't be used today, or before it's due back.
  claim every i, holding in @holdings {
    if holding.away is some(away) {
      result[i].in_hand_from > 0 and result[i].in_hand_from >= days_between(today, away.due_on)
    }
  }

  // Nor can a document that hasn't been delivered be used today.
  claim every i in @holdings.size..result.size { result[i].in_hand_from > 0 }

  @holdings.map(holding => holding.paper(today)) + @pending().map(each => each.paper(today))
}

// The id of what one of `papers` stands for.
pub type Origin = holding(Text) | pending(Text)

pub fn Case.origin_of_paper(self, at: Size) -> Origin {
  if at < @holdings.size { return :holding(@holdings[at].id) }
  :pending(@pending()[at - @holdings.size].id)
}

// The same papers, if all that's due or overdue comes later today. No step may count on that.
pub fn Case.papers_if_delivered(self, today: Date) -> List<Paper> {
  @holdings.map(holding => in_hand_if_due(holding.paper(today), holding.away?.due_on, today))
    + @pending().map(waiting => in_hand_if_due(waiting.paper(today), waiting.due_on, today))
}

fn in_hand_if_due(take paper: Paper, due_on: Date?, today: Date) -> Paper {
  if due_on is some(date) and date <= today { paper.in_hand_from = 0 }
  paper
}
