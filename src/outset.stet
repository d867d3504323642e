// Where a resident starts from today. It's worked out afresh for each request, so that a plan
// always follows the latest deliveries, refusals and edits to the catalog.
import time { Date }
import ./casefile { Case }
import ./catalog { Procedure, Proof }
import ./route { Day, Situation, Way }
import ./state { State }

pub fn situation(state: State, case: Case, today: Date) -> Situation {
  // No application that was refused is open again, unless the resident has said so.
  claim every open in result.ways {
    every past in case.applications {
      if past.status is :refused(refusal)
          and past.agency == open.agency
          and past.procedure == open.procedure {
        refusal.rules_out is :nothing
          or (refusal.rules_out is :combination
            and past.proofs != catalog.documents_in(open.proofs))
      }
    }
  }

  var ways = List<Way>()
  for row in state.procedures.all() {
    (agency, id) = row.key()
    procedure = row.value()
    for proofs in procedure.accepts { ways.push(way(agency, id, procedure, proofs)) }
  }

  ways.retain(each => not case.applications.any(past => past.rules_out(each)))
  Situation { papers: case.papers(today), ways }
}

pub fn way(agency: Str, id: Str, procedure: Procedure, proofs: [Proof]) -> Way {
  Way {
    agency,
    procedure: id,
    issues: procedure.issues,
    fee: procedure.fee,
    wait_days: procedure.wait_days,
    days_away: procedure.days_away(),
    valid_days: procedure.valid_days,
    proofs,
  }
}

// The first day on which the resident will have a valid copy without applying for one.
pub fn day_in_hand(situation: Situation, document: Str) -> Day? {
  any_copy = Proof { document, handling: :shown }
  good = situation.papers.filter(paper => paper.serves(any_copy, paper.in_hand_from))
  good.map(paper => paper.in_hand_from).min()
}

// The wanted documents that still have to be applied for.
pub fn goals(situation: Situation, case: Case) -> List<Text> {
  outstanding = case.wanted.filter(document => day_in_hand(situation, document) is none)
  outstanding.map(document => Text(document))
}
