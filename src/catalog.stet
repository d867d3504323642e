// What the agencies publish. Everyone may read all of it.
import json { Json }

// A short name that's used in paths and references, such as "birth-certificate".
pub type Slug = Text where is_slug(it), "must be 1 to 64 lower-case letters, digits or hyphens"

fn is_slug(text: Str) -> Bool {
  1 <= text.size <= 64 and text.bytes.all(byte => byte is 'a'..='z' | '0'..='9' | '-')
}

pub type Name = Text where it.size <= 200 and not it.is_blank(), "must be 1 to 200 bytes of text"

// A kind of document. It may be one that no agency issues, such as a utility bill.
pub data Document { name: Name }

pub data Agency { name: Name }

pub type Money = Decimal(2)
pub type Fee = Money where 0 <= it <= 1_000_000_000
pub type WaitDays = Int where 0 <= it <= 1_000
pub type AgeDays = Int where 0 <= it <= 100_000

// A proof that's shown, or sent as a copy, stays with the resident. One that's mailed doesn't.
pub type Handling = shown | mailed

// One document that an office asks for. `max_age_days` counts from the day that it was issued.
pub data Proof { document: Slug, handling: Handling, max_age_days: AgeDays? = none }

// Proofs that together are enough. It's empty if the office asks for none.
pub type Combination = List<Proof>
  where it.size <= 10 and documents_in(it).size == it.size,
    "must have at most 10 proofs, each of a different document"

// The documents of a combination, in a fixed order. No two of a procedure's combinations have the
// same ones, so this identifies a combination even after an editor has reordered them.
pub fn documents_in(proofs: [Proof]) -> List<Text> {
  claim are_documents_of(result, proofs)

  var documents = proofs.map(proof => Text(proof.document)).sorted()
  documents.dedup()
  documents
}

// Whether those proofs are of just these documents, in any order.
pub spec fn are_documents_of(documents: [Text], proofs: [Proof]) -> Bool {
  (every proof in proofs { documents.has(proof.document) })
    and every document in documents { proofs.any(proof => proof.document == document) }
}

pub type Combinations = List<Combination>
  where 1 <= it.size <= 100 and Set.of(it.map(proofs => documents_in(proofs))).size == it.size,
    "must have 1 to 100 combinations, each of different documents"

// What a procedure's waits count.
pub type WaitsIn = calendar_days | open_days

// How to apply to an agency for one document. Any one of the combinations in `accepts` will do.
pub data Procedure {
  name: Name,
  issues: Slug,
  fee: Fee,
  wait_days: WaitDays,
  // How long mailed originals are away, if they don't come back with the answer.
  return_days: WaitDays? = none,
  // How long after its issue the new document is valid, if it expires.
  valid_days: AgeDays? = none,
  accepts: Combinations,
  // Whether one can apply while the office is closed, as by post or online.
  any_day: Bool = false,
  waits_in: WaitsIn = :calendar_days,
}
  where @waits_in is :calendar_days or (@wait_days <= 250 and (@return_days else 0) <= 250),
    "must not wait over 250 open days"

pub Procedure is Json

pub fn Procedure.days_away(self) -> WaitDays { @return_days else @wait_days }
