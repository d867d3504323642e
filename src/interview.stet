// Asks a resident what they still hold, but only about documents that could help them.
import json { Json }
import time { Date }
import ./casefile { Case }
import ./catalog { Proof }
import ./outset
import ./route { Situation }
import ./state { State }

pub data Question { document: Text, name: Text, question: Text }
pub data Questions is Json { questions: List<Question> }

pub fn questions(state: State, case: Case, today: Date) -> Questions {
  documents = unanswered(outset.situation(state, case, today), case)
  Questions {
    questions: documents.map(document => {
      name = state.document_name(document)
      Question { document, name, question: "Do you still have this document: {name}?" }
    }),
  }
}

// Works back from the goals, so the proofs that would help most directly come first.
pub fn unanswered(situation: Situation, case: Case) -> List<Text> {
  var proofs_for = Map<Str, List<Proof>>()
  for way in situation.ways { proofs_for.get_or_insert(way.issues, []).extend(way.proofs) }

  var to_obtain = outset.goals(situation, case), at = 0
  var seen = Set.of(to_obtain)
  while at < to_obtain.size {
    at += 1
    for proof in proofs_for.get(to_obtain[at - 1]) else continue {
      if seen.has(proof.document) or is_settled(situation, proof) { continue }
      seen.add(proof.document)
      to_obtain.push(proof.document)
    }
  }

  to_obtain.filter(document => {
    not case.wanted.any(wanted => wanted == document)
      and not case.not_held.has(document)
      and not situation.papers.any(paper => paper.document == document)
  })
}

// If a paper will always do as this proof, it doesn't matter how another could be obtained. But an
// original that's away, or that this office would take, may be wanted elsewhere before it's back.
fn is_settled(situation: Situation, proof: Proof) -> Bool {
  proof.handling is :shown and situation.papers.any(paper => {
    paper.serves(proof, 0) and paper.last_day_as(proof) is none
  })
}
