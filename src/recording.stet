// Records an application in a resident's case, on the terms that the catalog has for it.
import error
import json { Json }
import time { Date, days_between }
import ./calendar { Calendar }
import ./casefile { Case }
import ./catalog { Procedure, Proof, Slug }
import ./outset
import ./state { State }

pub data NewApplication is Json {
  agency: Slug,
  procedure: Slug,
  papers: List<Text>,
  // The papers that the office kept. By giving it, even empty, the resident vouches for what
  // happened, and is believed over the catalog.
  mailed: List<Text>? = none,
  applied_on: Date? = none,
}

// Returns a warning: the code that would have refused it, if the resident hadn't vouched for it, or
// else that the office was closed.
pub fn record(state: State, edit case: Case, id: Str, new: NewApplication, today: Date) -> Text? {
  spec date = new.applied_on else today
  spec its_calendar = state.published_calendar(new.agency)

  // The application is then pending, on the catalog's terms.
  claim if succeeds {
    state.procedures.row((new.agency, new.procedure)) is some(terms)
      and case.applications.last() is some(made)
      and made.id == id
      and made.status is :pending
      and made.issues == terms.issues
      and made.valid_days == terms.valid_days
      and its_calendar.ends_wait(terms.wait_days, terms.waits_in, date, made.due_on)
  }

  // Unless the resident vouches for them, the papers make up a combination that the catalog
  // accepts, on the application's date.
  claim if succeeds and new.mailed is none {
    state.procedures.row((new.agency, new.procedure)) is some(terms)
      and case.applications.last() is some(made)
      and any asked in terms.accepts {
        catalog.are_documents_of(made.proofs, asked) and every proof in asked {
          is_handed_in(old case, case, new.papers, terms, its_calendar, proof, date)
        }
      }
  }

  // If they do, the catalog's demands and the papers' dates have no say in whether it's recorded.
  claim if new.mailed is some(mailed) {
    succeeds
      == (days_between(date, today) >= 0
        and state.procedures.row((new.agency, new.procedure)) is not none
        and (old case).applications.size < 500
        and could_be_handed_in(old case, new.papers, mailed)
        and every holding in (old case).holdings {
          not mailed.has(holding.id) or holding.away is none
        })
  }

  // Just the papers that they name go away, for the procedure's usual time.
  claim if succeeds and new.mailed is some(mailed) {
    state.procedures.row((new.agency, new.procedure)) is some(terms)
      and case.holdings.size == (old case).holdings.size
      and every i, was in (old case).holdings {
        if mailed.has(was.id) {
          case.holdings[i].id == was.id
            and case.holdings[i].away is some(away)
            and its_calendar.ends_wait(
              terms.return_days else terms.wait_days,
              terms.waits_in,
              date,
              away.due_on,
            )
        } else {
          case.holdings[i] == was
        }
      }
  }

  // A visit to a closed office always gets a warning, and a plain one gets no other.
  claim if succeeds {
    state.procedures.row((new.agency, new.procedure)) is some(terms)
      and if terms.any_day or its_calendar.is_open(date.day_number()) {
        new.mailed is not none or result is none
      } else {
        result is some(code) and (new.mailed is not none or code == "office_closed")
      }
  }

  applied_on = new.applied_on else today
  error.check(
    applied_on <= today,
    "An application can't be dated in the future.",
    code: "bad_dates",
  )

  found = state.procedures.get((new.agency, new.procedure))
  procedure = error.check_field("procedure", found, "isn't one of that agency's procedures")
  (proofs, used) = match new.mailed {
    some(mailed) => as_reported(case, new.papers, mailed)
    none =>
      as_accepted(case, procedure, new.papers.map(paper => case.find_holding(paper)), applied_on)
  }

  warning = if new.mailed is none { none } else { refusal_code(case, procedure, used, applied_on) }

  office = outset.office_of(state, new.agency, applied_on)
  way = outset.way(new.agency, new.procedure, procedure, proofs, office)

  // allow(slow-guard): a case has at most 500 applications.
  case.apply(id, way, used, applied_on)
  if warning is none and not way.can_apply_on(0) { "office_closed" } else { warning }
}

// Whether one of those papers was at home and valid as that proof. If the office takes the
// original, that paper is now away, and is due back when the catalog says.
spec fn is_handed_in(
  before: Case,
  after: Case,
  papers: [Text],
  terms: Procedure,
  its_calendar: Calendar,
  proof: Proof,
  date: Date,
) -> Bool {
  any i, holding in before.holdings {
    papers.has(holding.id)
      and holding.away is none
      and holding.is_valid_as(proof, date)
      and if proof.handling is :mailed {
        after.holdings.get(i) is some(now)
          and now.id == holding.id
          and now.away is some(away)
          and its_calendar.ends_wait(
            terms.return_days else terms.wait_days,
            terms.waits_in,
            date,
            away.due_on,
          )
      }
  }
}

// Whether those are at most ten of the case's papers, each of a different document, and the mailed
// ones are among them, and are each named once.
spec fn could_be_handed_in(case: Case, papers: [Text], mailed: [Text]) -> Bool {
  papers.size <= 10
    and has_no_repeats(papers)
    and has_no_repeats(mailed)
    and (every id in papers { case.holdings.any(holding => holding.id == id) })
    and (every id in mailed { papers.has(id) })
    and every a in case.holdings {
      every b in case.holdings {
        if papers.has(a.id) and papers.has(b.id) and a.document == b.document { a.id == b.id }
      }
    }
}

spec fn has_no_repeats(ids: [Text]) -> Bool {
  every j in 0..ids.size {
    every i in 0..j { ids[i] != ids[j] }
  }
}

// Returns those papers as proofs, handled as the resident says, and the holding for each.
fn as_reported(case: Case, papers: [Text], mailed: [Text]) -> (List<Proof>, List<Size>) {
  claim succeeds == could_be_handed_in(case, papers, mailed)
  claim if succeeds {
    result.0.size == result.1.size == papers.size and every slot, i in result.1 {
      i < case.holdings.size
        and case.holdings[i].id == papers[slot]
        and (result.0[slot].handling is :mailed) == mailed.has(papers[slot])
    }
  }

  error.check(papers.size <= 10, "An application has at most 10 papers.", code: "bad_papers")
  error.check(
    mailed.all(id => papers.has(id)) and Set.of(mailed).size == mailed.size,
    "Each mailed original must be one of the papers, and be named once.",
    code: "bad_papers",
  )

  used = papers.map(id => case.find_holding(id))
  error.check(
    Set.of(used.map(i => case.holdings[i].document)).size == used.size,
    "Each of the papers must be of a different document.",
    code: "bad_papers",
  )

  proofs = used.map(i => Proof {
    document: case.holdings[i].document,
    handling: if mailed.has(case.holdings[i].id) { :mailed } else { :shown },
  })

  (proofs, used)
}

// Returns the combination that the given holdings make up, and the holding for each of its proofs.
// It fails with 409 if the office wouldn't take them on that date.
fn as_accepted(
  case: Case,
  procedure: Procedure,
  given: [Size],
  date: Date,
) -> (List<Proof>, List<Size>) {
  claim if succeeds {
    any asked in procedure.accepts { asked[..] == result.0[..] }
  }

  claim if succeeds {
    every i in result.1 { i < case.holdings.size and given.has(i) }
  }

  claim if succeeds {
    result.1.size == result.0.size and every slot, proof in result.0 {
      holding = case.holdings[result.1[slot]]
      holding.away is none and holding.is_valid_as(proof, date)
    }
  }

  for proofs in procedure.accepts {
    used = proofs.filter_map(
      proof => given.first_where(i => case.holdings[i].document == proof.document)
    )
    if used.size == proofs.size == given.size {
      case.check_papers(proofs, used, date)
      return (proofs, used)
    }
  }

  fail error.conflict("The office doesn't accept that combination of papers.", code: "not_accepted")
}

fn refusal_code(case: Case, procedure: Procedure, given: [Size], date: Date) -> Text? {
  _ = as_accepted(case, procedure, given, date) catch refusal { return Text(refusal.code) }
  none
}
