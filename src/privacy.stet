// Proves that someone who doesn't follow a case learns nothing from a caseworker's routes. Nothing
// calls this code.
import error
import time { Date }
import server/http { SignedIn }
import server/members { Members }
import ./advice { Advice }
import ./case_view { CaseView }
import ./caseworkers
import ./state { State }

// The ways to read another's case. Add a case for each new one.
pub type Page = case | plan

// Why the caller doesn't follow the case.
pub type Reason = not_following | removed | case_deleted | account_deleted

type Outcome = case(CaseView) | plan(Advice) | failed(error.Error)

fn outcome_of(
  state: State,
  members: Members,
  caller: SignedIn<Text>,
  resident: Str,
  page: Page,
  today: Date,
) -> Outcome {
  {
    match page {
      :case => Outcome.case(caseworkers.followed_case(state, members, caller, resident, today))
      :plan => Outcome.plan(caseworkers.followed_plan(state, members, caller, resident, today))
    }
  } catch e {
    :failed(e)
  }
}

// They get the very error that a server with no data would give, and the resident isn't on their
// list. `fails nothing` makes sure that errors are caught and compared.
pub fn outsider_learns_nothing(
  edit state: State,
  members: Members,
  caller: SignedIn<Text>,
  resident: Str,
  reason: Reason,
  page: Page,
  today: Date,
) -> ProofOnly<Bool> fails nothing {
  claim result

  match reason {
    :not_following => if state.followings.has((resident, caller.id)) { return proof_only(true) }
    :removed => state.remove_caseworker(resident, caller.id)
    :case_deleted => state.remove_case(resident)
    :account_deleted => if members.get(resident) is not none { return proof_only(true) }
  }

  outcome = outcome_of(state, members, caller, resident, page, today)
  with_no_data = outcome_of(State {}, members, caller, resident, page, today)
  listed = caseworkers.residents_of(state, members, caller).residents
  proof_only(
    outcome is :failed(_)
      and identical(outcome, with_no_data)
      and every person in listed { person.id != resident }
  )
}
