// Short ways to write a situation in a test.
import ./catalog { AgeDays, Money, Proof, WaitDays }
import ./route { Day, Paper, Way }

pub fn shown(document: Str, max_age_days: AgeDays? = none) -> Proof {
  Proof { document, handling: :shown, max_age_days }
}

pub fn mailed(document: Str, max_age_days: AgeDays? = none) -> Proof {
  Proof { document, handling: :mailed, max_age_days }
}

// Originals come back with the answer.
pub fn way(
  issues: Str,
  wait_days: WaitDays,
  take proofs: List<Proof>,
  fee: Money = 0,
  valid_days: AgeDays? = none,
) -> Way {
  Way {
    agency: "office",
    procedure: issues,
    issues,
    fee,
    wait_days,
    days_away: wait_days,
    valid_days,
    proofs,
  }
}

pub fn held(document: Str, expires: Day? = none, issued: Day = 0, in_hand_from: Day = 0) -> Paper {
  Paper { document, in_hand_from, issued, expires }
}
