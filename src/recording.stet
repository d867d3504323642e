// Records an application in a resident's case, on the terms that the catalog has for it.
import error
import json { Json }
import time { Date, days_between }
import ./calendar { Calendar }
import ./casefile { Case, HandedIn, Submission }
import ./catalog { Handling, Procedure, Proof, Slug }
import ./state { State }

pub data NewApplication is Json {
  agency: Slug,
  procedure: Slug,
  papers: List<Text>,
  // The papers that the office kept. By giving it, even empty, the resident vouches for what
  // happened, and is believed over the catalog.
  mailed: List<Text>? = none,
  applied_on: Date? = none,
}

// Returns a warning: the code of the error that it would have got, if the resident hadn't vouched
// for it, or else that the office was closed.
pub fn record(state: State, edit case: Case, id: Str, new: NewApplication, today: Date) -> Text? {
  spec date = new.applied_on else today
  spec its_calendar = state.published_calendar(new.agency)

  // The application is then pending, on the catalog's terms.
  claim if succeeds {
    state.procedures.row((new.agency, new.procedure)) is some(terms)
      and case.applications.last() is some(made)
      and made.id == id
      and made.status is :pending
      and made.issues == terms.issues
      and made.valid_days == terms.valid_days
      and its_calendar.ends_wait(terms.wait_days, terms.waits_in, date, made.due_on)
  }

  // Unless the resident vouches for them, the papers make up a combination that the catalog
  // accepts, on the application's date.
  claim if succeeds and new.mailed is none {
    state.procedures.row((new.agency, new.procedure)) is some(terms)
      and case.applications.last() is some(made)
      and any asked in terms.accepts {
        catalog.are_documents_of(made.proofs, asked) and every proof in asked {
          is_handed_in(old case, case, new.papers, terms, its_calendar, proof, date)
        }
      }
  }

  // If they do, the catalog's demands and the papers' dates have no say in whether it's recorded.
  claim if new.mailed is some(mailed) {
    succeeds
      == (days_between(date, today) >= 0
        and state.procedures.row((new.agency, new.procedure)) is not none
        and (old case).applications.size < 500
        and could_be_handed_in(old case, new.papers, mailed)
        and every holding in (old case).holdings {
          not mailed.has(holding.id) or holding.away is none
        })
  }

  // Just the papers that they name go away, for the procedure's usual time.
  claim if succeeds and new.mailed is some(mailed) {
    state.procedures.row((new.agency, new.procedure)) is some(terms)
      and case.holdings.size == (old case).holdings.size
      and every i, was in (old case).holdings {
        if mailed.has(was.id) {
          case.holdings[i].id == was.id
            and case.holdings[i].away is some(away)
            and its_calendar.ends_wait(
              terms.return_days else terms.wait_days,
              terms.waits_in,
              date,
              away.due_on,
            )
        } else {
          case.holdings[i] == was
        }
      }
  }

  // A visit to a closed office always gets a warning, and a plain one gets no other.
  claim if succeeds {
    state.procedures.row((new.agency, new.procedure)) is some(terms)
      and if terms.any_day or its_calendar.is_open(date.day_number()) {
        new.mailed is not none or result is none
      } else {
        result is some(code) and (new.mailed is not none or code == "office_closed")
      }
  }

  applied_on = new.applied_on else today
  error.check(
    applied_on <= today,
    "An application can't be dated in the future.",
    code: "bad_dates",
  )

  found = state.procedures.get((new.agency, new.procedure))
  procedure = error.check_field("procedure", found, "isn't one of that agency's procedures")
  (papers, objection): (List<HandedIn>, Text?) = match new.mailed {
    none => (as_accepted(case, procedure, new.papers, applied_on), none)
    some(mailed) =>
      (as_reported(case, new.papers, mailed), objection_to(case, procedure, new.papers, applied_on))
  }

  calendar = state.calendar_of(new.agency)
  was_closed = not procedure.any_day and not calendar.is_open_on(applied_on)

  // allow(slow-guard): a case has at most 500 applications.
  case.apply(id, Submission {
    agency: new.agency,
    procedure: new.procedure,
    terms: procedure,
    calendar,
    date: applied_on,
    papers,
  })

  if objection is none and was_closed { "office_closed" } else { objection }
}

// Returns the papers that have those ids, each handled as the resident says.
fn as_reported(case: Case, ids: [Text], mailed: [Text]) -> List<HandedIn> {
  claim succeeds == could_be_handed_in(case, ids, mailed)
  claim if succeeds {
    result.size == ids.size and every slot, paper in result {
      paper.position < case.holdings.size
        and case.holdings[paper.position].id == ids[slot]
        and (paper.proof.handling is :mailed) == mailed.has(ids[slot])
    }
  }

  error.check(ids.size <= 10, "An application has at most 10 papers.", code: "bad_papers")
  error.check(
    mailed.all(id => ids.has(id)) and Set.of(mailed).size == mailed.size,
    "Each mailed original must be one of the papers, and be named once.",
    code: "bad_papers",
  )

  given = ids.map(id => case.find_holding(id))
  error.check(
    Set.of(given.map(i => case.holdings[i].document)).size == given.size,
    "Each of the papers must be of a different document.",
    code: "bad_papers",
  )

  given.map(position => {
    holding = case.holdings[position]
    handling: Handling = if mailed.has(holding.id) { :mailed } else { :shown }
    HandedIn { position, proof: Proof { document: holding.document, handling } }
  })
}

// Returns the papers that have those ids, as the proofs of the combination that they make up. It
// fails with 409 if the office wouldn't take them on that date.
fn as_accepted(case: Case, procedure: Procedure, ids: [Text], date: Date) -> List<HandedIn> {
  claim if succeeds {
    any asked in procedure.accepts {
      asked.size == result.size and every slot, paper in result { paper.proof == asked[slot] }
    }
  }

  claim if succeeds {
    every paper in result {
      case.holdings.get(paper.position) is some(holding)
        and ids.has(holding.id)
        and holding.away is none
        and holding.is_valid_as(paper.proof, date)
    }
  }

  given = ids.map(id => case.find_holding(id))
  for proofs in procedure.accepts {
    papers = proofs.filter_map(proof => {
      position = try given.first_where(i => case.holdings[i].document == proof.document)
      HandedIn { position, proof }
    })

    if papers.size == proofs.size == given.size {
      case.check_papers(papers, date)
      return papers
    }
  }

  fail error.conflict("The office doesn't accept that combination of papers.", code: "not_accepted")
}

// The code of the error that `as_accepted` gives for those papers, if any.
fn objection_to(case: Case, procedure: Procedure, ids: [Text], date: Date) -> Text? {
  _ = as_accepted(case, procedure, ids, date) catch e { return Text(e.code) }
  none
}

// ---- The terms that the claims above use. The code doesn't call these.

// Whether one of those papers was at home and valid as that proof. If the office takes the
// original, that paper is now away, and is due back when the catalog says.
spec fn is_handed_in(
  before: Case,
  after: Case,
  papers: [Text],
  terms: Procedure,
  its_calendar: Calendar,
  proof: Proof,
  date: Date,
) -> Bool {
  any i, holding in before.holdings {
    papers.has(holding.id)
      and holding.away is none
      and holding.is_valid_as(proof, date)
      and if proof.handling is :mailed {
        after.holdings.get(i) is some(now)
          and now.id == holding.id
          and now.away is some(away)
          and its_calendar.ends_wait(
            terms.return_days else terms.wait_days,
            terms.waits_in,
            date,
            away.due_on,
          )
      }
  }
}

// Whether those are at most ten of the case's papers, each of a different document, and the mailed
// ones are among them, and are each named once.
spec fn could_be_handed_in(case: Case, papers: [Text], mailed: [Text]) -> Bool {
  papers.size <= 10
    and has_no_repeats(papers)
    and has_no_repeats(mailed)
    and (every id in papers { case.holdings.any(holding => holding.id == id) })
    and (every id in mailed { papers.has(id) })
    and every a in case.holdings {
      every b in case.holdings {
        if papers.has(a.id) and papers.has(b.id) and a.document == b.document { a.id == b.id }
      }
    }
}

spec fn has_no_repeats(ids: [Text]) -> Bool {
  every j in 0..ids.size {
    every i in 0..j { ids[i] != ids[j] }
  }
}
