// Where a resident starts from today. It's worked out afresh for each request, so that a plan
// always follows the latest deliveries, refusals and edits to the catalog.
import time { Date }
import ./casefile { Case }
import ./catalog { Procedure, Proof, Slug }
import ./route { Day, Office, Situation, Way }
import ./state { State }

// Whether that procedure is in the catalog on just those terms, and accepts those proofs.
pub spec fn is_offered(state: State, way: Way) -> Bool {
  state.procedures.row((way.agency, way.procedure)) is some(terms)
    and way.issues == terms.issues
    and way.fee == terms.fee
    and way.wait_days == terms.wait_days
    and way.days_away == (terms.return_days else terms.wait_days)
    and way.valid_days == terms.valid_days
    and way.any_day == terms.any_day
    and way.waits_in == terms.waits_in
    and any proofs in terms.accepts { proofs[..] == way.proofs[..] }
}

// Whether it goes by its agency's calendar, and counts its days from today.
pub spec fn has_its_calendar(state: State, today: Date, way: Way) -> Bool {
  way.office.calendar == state.published_calendar(way.agency)
    and way.office.today == today.day_number()
}

pub spec fn was_refused(case: Case, way: Way) -> Bool {
  any past in case.applications { past.forbids(way.agency, way.procedure, way.proofs) }
}

pub fn situation(state: State, case: Case, today: Date) -> Situation {
  claim result.papers == case.papers(today)

  // Each way is in the catalog, and no refusal stands against it.
  claim every open in result.ways { is_offered(state, open) and not was_refused(case, open) }
  claim every open in result.ways { has_its_calendar(state, today, open) }

  // A refusal closes only what it names, and nothing else closes a way.
  claim every offer: Way {
    if is_offered(state, offer) and not was_refused(case, offer) {
      any open in result.ways { open == Way { ..offer, office: open.office } }
    }
  }

  var ways = List<Way>()
  for row in state.procedures.all() {
    (agency, id) = row.key()
    procedure = row.value()
    office = Frozen.of(Office(state.calendar_of(agency), today))
    for proofs in procedure.accepts { ways.push(way(agency, id, procedure, proofs, office)) }
  }

  ways.retain(each => not case.applications.any(past => past.rules_out(each)))
  Situation { papers: case.papers(today), ways }
}

fn way(agency: Str, id: Str, procedure: Procedure, proofs: [Proof], office: Frozen<Office>) -> Way {
  Way {
    agency,
    procedure: id,
    issues: procedure.issues,
    fee: procedure.fee,
    wait_days: procedure.wait_days,
    days_away: procedure.days_away(),
    valid_days: procedure.valid_days,
    proofs,
    any_day: procedure.any_day,
    waits_in: procedure.waits_in,
    office,
  }
}

// The first day on which the resident will have a valid copy without applying for one.
pub fn day_in_hand(situation: Situation, document: Slug) -> Day? {
  claim if result is some(day) {
    any paper in situation.papers {
      route.is_good_proof(paper, Proof { document, handling: :shown }, day)
    }
  }

  claim every paper in situation.papers {
    every day: Day {
      if route.is_good_proof(paper, Proof { document, handling: :shown }, day) {
        result is some(first) and first <= day
      }
    }
  }

  any_copy = Proof { document, handling: :shown }
  good = situation.papers.filter(paper => paper.serves(any_copy, paper.in_hand_from))
  good.map(paper => paper.in_hand_from).min()
}

// The wanted documents that still have to be applied for.
pub fn goals(situation: Situation, case: Case) -> List<Text> {
  outstanding = case.wanted.filter(document => day_in_hand(situation, document) is none)
  outstanding.map(document => Text(document))
}
