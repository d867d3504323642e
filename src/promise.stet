// What a plan promises the resident. It's said of the reply that they read, the saved catalog and
// their case, with nothing of the planner's in between. `advice.advise` claims all of it.
import time { Date, days_between }
import ./advice { Advice, DueView, GoalView, ProofView, StepView }
import ./casefile { Application, Case, Holding }
import ./catalog { Procedure, Proof, Slug }
import ./state { State }

pub spec fn terms_of(state: State, step: StepView) -> Procedure? {
  state.procedures.row((step.agency, step.procedure))
}

// Each step is one of the catalog's procedures. None is in the past or out of order.
pub spec fn follows_catalog(state: State, today: Date, steps: [StepView]) -> Bool {
  every at, step in steps {
    terms_of(state, step) is some(terms)
      and step.issues == terms.issues
      and step.fee == terms.fee
      and state.published_calendar(step.agency)
        .ends_wait(terms.wait_days, terms.waits_in, step.apply_on, step.expected_on)
      and days_between(if at == 0 { today } else { steps[at - 1].apply_on }, step.apply_on) >= 0
  }
}

// ---- Rule 1

// Whether the proof names one source, and that will be in hand, valid and recent enough on that
// date. `earlier` is the steps before the one that uses it.
pub spec fn will_have(
  state: State,
  case: Case,
  today: Date,
  earlier: [StepView],
  named: ProofView,
  proof: Proof,
  date: Date,
) -> Bool {
  match (named.paper, named.application, named.step) {
    (some(id), none, none) => any holding in case.holdings {
      holding.id == id and holding.will_serve(proof, date, today)
    }
    (none, some(id), none) => any waiting in case.applications {
      waiting.id == id and waiting.status is :pending and waiting.will_serve(proof, date, today)
    }
    (none, none, some(at)) => 0 <= at < earlier.size and will_bring(state, earlier[at], proof, date)
    else => false
  }
}

// A new document is taken to be dated the day that it arrives.
pub spec fn will_bring(state: State, step: StepView, proof: Proof, date: Date) -> Bool {
  age = days_between(step.expected_on, date)
  terms_of(state, step) is some(terms)
    and terms.issues == proof.document
    and age >= 0
    and (if terms.valid_days is some(valid_days) { age <= valid_days })
    and (if proof.max_age_days is some(max_age) { age <= max_age })
}

// Whether that step lists just those proofs, and the resident will have each of them.
pub spec fn supplies(
  state: State,
  case: Case,
  today: Date,
  earlier: [StepView],
  step: StepView,
  asked: [Proof],
) -> Bool {
  step.proofs.size == asked.size and every slot, named in step.proofs {
    named.document == asked[slot].document
      and named.handling == asked[slot].handling
      and will_have(state, case, today, earlier, named, asked[slot], step.apply_on)
  }
}

pub spec fn has_its_proofs(state: State, case: Case, today: Date, steps: [StepView]) -> Bool {
  every at, step in steps {
    terms_of(state, step) is some(terms)
      and any asked in terms.accepts { supplies(state, case, today, steps[..at], step, asked) }
  }
}

// ---- Rule 2

pub spec fn is_same_paper(a: ProofView, b: ProofView) -> Bool {
  a.paper == b.paper and a.application == b.application and a.step == b.step
}

// Whether the other step lists an original that the sender mails.
pub spec fn mails_a_proof_of(sender: StepView, other: StepView) -> Bool {
  any sent in sender.proofs {
    sent.handling is :mailed and any used in other.proofs { is_same_paper(sent, used) }
  }
}

// Whether what that step mails is due back by that date.
pub spec fn is_due_back(state: State, step: StepView, terms: Procedure, date: Date) -> Bool {
  days = terms.return_days else terms.wait_days
  state.published_calendar(step.agency)
    .has_waited(days, terms.waits_in, step.apply_on.day_number(), date.day_number())
}

pub spec fn waits_for_returns(state: State, steps: [StepView]) -> Bool {
  every at, first in steps {
    every later in at + 1..steps.size {
      if mails_a_proof_of(first, steps[later]) {
        terms_of(state, first) is some(terms)
          and is_due_back(state, first, terms, steps[later].apply_on)
      }
    }
  }
}

// ---- Rule 4

// Whether the step goes back to a procedure that has refused the resident, with nothing new.
pub spec fn repeats(step: StepView, past: Application) -> Bool {
  past.status is :refused(refusal)
    and past.agency == step.agency
    and past.procedure == step.procedure
    and match refusal.rules_out {
      :procedure => true
      :combination => every named in step.proofs { past.proofs.has(named.document) }
      :nothing => false
    }
}

pub spec fn repeats_no_refusal(case: Case, steps: [StepView]) -> Bool {
  every step in steps {
    every past in case.applications { not repeats(step, past) }
  }
}

// ---- Rule 7

// Whether something that's due today is unreported, or a wanted document awaits delivery.
pub spec fn hangs_on_the_mail(case: Case, today: Date, advice: Advice) -> Bool {
  (any holding in case.holdings { holding.away is some(away) and away.due_on == today })
    or (any waiting in case.applications { waiting.status is :pending and waiting.due_on == today })
    or any goal in advice.wanted { goal.status is :awaits_delivery }
}

// ---- Rule 8

pub spec fn can_apply_on(state: State, step: StepView, date: Date) -> Bool {
  terms_of(state, step) is some(terms)
    and (terms.any_day or state.published_calendar(step.agency).is_open(date.day_number()))
}

pub spec fn avoids_closed_offices(state: State, steps: [StepView]) -> Bool {
  every step in steps { can_apply_on(state, step, step.apply_on) }
}

// ---- Rule 9

// Whether the resident will have each proof that the step lists, if they take it on that date.
pub spec fn will_have_all(
  state: State,
  case: Case,
  today: Date,
  earlier: [StepView],
  step: StepView,
  asked: [Proof],
  date: Date,
) -> Bool {
  step.proofs.size == asked.size and every slot, named in step.proofs {
    will_have(state, case, today, earlier, named, asked[slot], date)
  }
}

// Whether a later step will have mailed one of this step's proofs before that date.
pub spec fn is_mailed_before(steps: [StepView], at: Int, date: Date) -> Bool {
  require 0 <= at < steps.size

  any later in at + 1..steps.size {
    mails_a_proof_of(steps[later], steps[at]) and days_between(steps[later].apply_on, date) > 0
  }
}

// The step can be taken on its last day, and on no later one. If it has none, its proofs stay good.
pub spec fn has_its_last_day(
  state: State,
  case: Case,
  today: Date,
  steps: [StepView],
  at: Int,
  asked: [Proof],
) -> Bool {
  require 0 <= at < steps.size

  (earlier, step) = (steps[..at], steps[at])
  match step.last_day {
    some(last_day) => days_between(step.apply_on, last_day) >= 0
      and can_apply_on(state, step, last_day)
      and will_have_all(state, case, today, earlier, step, asked, last_day)
      and every date: Date {
        if days_between(last_day, date) > 0 and can_apply_on(state, step, date) {
          not will_have_all(state, case, today, earlier, step, asked, date)
            or is_mailed_before(steps, at, date)
        }
      }
    none => every date: Date {
      if days_between(step.apply_on, date) >= 0 {
        will_have_all(state, case, today, earlier, step, asked, date)
      }
    }
  }
}

pub spec fn gives_last_days(state: State, case: Case, today: Date, steps: [StepView]) -> Bool {
  every at, step in steps {
    terms_of(state, step) is some(terms) and any asked in terms.accepts {
      supplies(state, case, today, steps[..at], step, asked)
        and has_its_last_day(state, case, today, steps, at, asked)
    }
  }
}

// A step has a last day if a later step mails one of its proofs, and it's no later than that.
pub spec fn ends_before_mailing(steps: [StepView]) -> Bool {
  every at, first in steps {
    every later in at + 1..steps.size {
      if mails_a_proof_of(steps[later], first) {
        first.last_day is some(last_day) and days_between(last_day, steps[later].apply_on) >= 0
      }
    }
  }
}

// ---- The rest of the reply

// What's said of a wanted document is borne out by the case or by the steps.
pub spec fn is_borne_out(
  case: Case,
  today: Date,
  steps: [StepView],
  wanted: Slug,
  goal: GoalView,
) -> Bool {
  a_copy = Proof { document: wanted, handling: :shown }
  goal.document == wanted and match goal.status {
    :in_hand => any holding in case.holdings { holding.will_serve(a_copy, today, today) }
    :on_its_way => goal.expected_on is some(date)
      and ((any holding in case.holdings { holding.will_serve(a_copy, date, today) })
        or any waiting in case.applications {
          waiting.status is :pending and waiting.will_serve(a_copy, date, today)
        })
    :planned => any step in steps {
      step.issues == goal.document and goal.expected_on == step.expected_on
    }
    :awaits_delivery | :no_route | :no_route_found => goal.missing.size > 0
      and every step in steps { step.issues != goal.document }
  }
}

pub spec fn accounts_for_goals(case: Case, today: Date, advice: Advice) -> Bool {
  advice.wanted.size == case.wanted.size and every i, goal in advice.wanted {
    is_borne_out(case, today, advice.steps, case.wanted[i], goal)
  }
}

pub spec fn is_return_of(mail: DueView, holding: Holding) -> Bool {
  holding.away is some(away)
    and mail.paper == holding.id
    and mail.application is none
    and mail.document == holding.document
    and mail.due_on == away.due_on
}

pub spec fn is_delivery_of(mail: DueView, waiting: Application) -> Bool {
  waiting.status is :pending
    and mail.application == waiting.id
    and mail.paper is none
    and mail.document == waiting.issues
    and mail.due_on == waiting.due_on
}

// The list has all that's due today or overdue, and nothing else, with the oldest first.
pub spec fn lists_what_is_due(case: Case, today: Date, due: [DueView]) -> Bool {
  (every holding in case.holdings {
    if holding.away is some(away) and away.due_on <= today {
      any mail in due { is_return_of(mail, holding) }
    }
  })
    and (every waiting in case.applications {
      if waiting.status is :pending and waiting.due_on <= today {
        any mail in due { is_delivery_of(mail, waiting) }
      }
    })
    and (every mail in due {
      mail.due_on <= today
        and ((any holding in case.holdings { is_return_of(mail, holding) })
          or any waiting in case.applications { is_delivery_of(mail, waiting) })
    })
    and every i in 1..due.size { due[i - 1].due_on <= due[i].due_on }
}

pub spec fn is_under_way(wanted: [GoalView]) -> Bool {
  any goal in wanted { goal.status is :planned | :on_its_way | :awaits_delivery }
}

// When the first step is today's, the resident is told to check the mail if the plan hangs on it,
// and else to apply. Otherwise they're told to wait just when a wanted document is under way.
// They're never told that they're done until all are in hand.
pub spec fn sums_up(case: Case, today: Date, advice: Advice) -> Bool {
  starts_today = advice.next is some(next) and days_between(today, next.apply_on) == 0
  advice.today == today
    and advice.next == advice.steps.first()
    and (advice.status is :apply_now | :check_mail) == starts_today
    and (advice.status is :check_mail) == (starts_today and hangs_on_the_mail(case, today, advice))
    and (starts_today or (advice.status is :wait) == is_under_way(advice.wanted))
    and if advice.status is :done {
      every goal in advice.wanted { goal.status is :in_hand }
    }
}
