// Which route is preferred. README.md gives the rule, and rating.tests has a model of it.
import ./catalog { Money, Proof }
import ./draft { Draft }
import ./outlook { Outlook }
import ./route { Situation }

// A second copy is only ordered if it saves more than this.
pub const days_per_second_copy = 30

// Lower is better, and an earlier field counts for more. No choice lowers any of them, so a draft
// that's already no better than the best route can be dropped.
pub data Cost {
  assumed_documents: Int = 0,
  assumed_proofs: Int = 0,  // A document counts once for each way that lacks it.
  // The days until each goal arrives, added up, plus `days_per_second_copy` for each second copy.
  total_days: Int = 0,
  second_copies: Int = 0,
  fee: Money = 0,
  visits: Int = 0,
}

pub Cost is Ordered

// A draft's first `goal_count` visits are those for the goals.
pub fn cost_of(draft: Draft, situation: Situation, outlook: Outlook, goal_count: Size) -> Cost {
  visits = draft.visit_count()
  var days_until_goals = 0
  for goal in 0..min(goal_count, visits) { days_until_goals += draft.arrival(situation, goal) }

  second_copies = count_second_copies(draft, situation, outlook)
  shortfalls = draft.shortfalls(situation)
  Cost {
    assumed_documents: Set.of(shortfalls.map(lack => lack.proof.document)).size,
    assumed_proofs: shortfalls.size,
    total_days: days_until_goals + days_per_second_copy * second_copies,
    second_copies,
    fee: draft.total_fee(situation),
    visits,
  }
}

// Each copy of a document that's ordered after the first is a second copy. So is the first, if one
// of the resident's papers is good for all that the new copies are for. One that's in hand only
// counts if a step uses it, or another of its kind, since `lasting` may swap them. A need that's
// still open can change all that, so a first copy is only counted once they're all met.
fn count_second_copies(draft: Draft, situation: Situation, outlook: Outlook) -> Int {
  repeats = draft.visit_count() - draft.document_count
  if draft.open_need() is not none { return repeats }

  var ordered_for = Map<Str, List<Proof>>(), used = Set<Str>()
  for i, source in draft.sources {
    proof = draft.proof_for(situation, draft.needs[i])
    match source else continue {
      :from_case(_) => used.add(proof.document)
      :issued_by(_) => ordered_for.get_or_insert(proof.document, []).push(proof)
    }
  }

  repeats + ordered_for.count((document, proofs) => outlook.papers_of(document).any(i => {
    paper = situation.papers[i]
    (paper.in_hand_from > 0 or used.has(document))
      and proofs.all(proof => paper.serves(proof, paper.in_hand_from))
  }))
}
