// Why a reply keeps its promises: it shows the planner's route, which obeys the rules for a
// situation that was made from the catalog and the case.
part of advice

spec fn names(case: Case, view: ProofView, source: Source) -> Bool {
  match source {
    :from_case(i) => view.step is none
      and if i < case.holdings.size {
        view.paper == case.holdings[i].id and view.application is none
      } else {
        at = i - case.holdings.size
        view.paper is none
          and at < case.pending().size
          and view.application == case.pending()[at].id
      }
    :issued_by(step) => view.paper is none and view.application is none and view.step == Int(step)
  }
}

spec fn Report.shows_step(self, view: StepView, step: Step) -> Bool {
  way = @situation.ways.get(step.way) else return false
  view.agency == way.agency
    and view.procedure == way.procedure
    and view.issues == way.issues
    and view.fee == way.fee
    and days_between(@today, view.apply_on) == step.day
    and (every day: Int {
      way.has_waited(way.wait_days, step.day, day)
        == (day >= days_between(@today, view.expected_on))
    })
    and view.proofs.size == way.proofs.size <= step.sources.size
    and every slot, named in view.proofs {
      named.document == way.proofs[slot].document
        and named.handling == way.proofs[slot].handling
        and names(@case, named, step.sources[slot])
    }
}

spec fn Report.shows_plan(self, views: [StepView]) -> Bool {
  views.size == @plan.steps.size and every at, view in views { @shows_step(view, @plan.steps[at]) }
}

// Whether what that step of the plan brings is good for that proof on that day.
spec fn Report.step_serves(self, at: Int, proof: Proof, day: Int) -> Bool {
  step = @plan.steps.get(at) else return false
  way = @situation.ways.get(step.way) else return false
  route.brings_good_proof(way, step.day, proof, day)
}

// Whether those are the papers that the plan's steps bring.
spec fn Report.brings(self, papers: [Paper]) -> Bool {
  papers.size == @plan.steps.size and every at, paper in papers {
    step = @plan.steps[at]
    way = @situation.ways[step.way]
    paper == way.paper(paper.in_hand_from) and every day: Int {
      way.has_waited(way.wait_days, step.day, day) == (day >= paper.in_hand_from)
    }
  }
}

spec fn Report.serves(self, source: Source, proof: Proof, day: Int) -> Bool {
  match source {
    :from_case(i) =>
      i < @situation.papers.size and route.is_good_proof(@situation.papers[i], proof, day)
    :issued_by(i) => @step_serves(i, proof, day)
  }
}

spec fn Report.has_proofs_on(self, step: Step, day: Int) -> Bool {
  way = @situation.ways.get(step.way) else return false
  step.sources.size == way.proofs.size
    and every slot, proof in way.proofs { @serves(step.sources[slot], proof, day) }
}

// Whether a later step will have mailed one of this step's proofs before that day.
spec fn Report.is_mailed_before(self, at: Size, day: Int) -> Bool {
  any later in at + 1..@plan.steps.size {
    route.mails_a_source_of(@situation.ways, @plan.steps[later], @plan.steps[at])
      and @plan.steps[later].day < day
  }
}

// This is `promise.has_its_last_day` and `promise.ends_before_mailing`, in the planner's terms.
spec fn Report.is_last_day(self, at: Size, last_day: Date?) -> Bool {
  step = @plan.steps.get(at) else return false
  way = @situation.ways.get(step.way) else return false
  match last_day {
    some(date) => {
      last = days_between(@today, date)
      step.day <= last
        and way.takes_applications(last)
        and @has_proofs_on(step, last)
        and not @is_mailed_before(at, last)
        and every day: Int {
          if day > last and way.takes_applications(day) {
            not @has_proofs_on(step, day) or @is_mailed_before(at, day)
          }
        }
    }
    none => every date: Date {
      day = days_between(@today, date)
      if day >= step.day {
        @has_proofs_on(step, day) and not @is_mailed_before(at, day + 1)
      }
    }
  }
}

spec fn Report.shows_last_days(self, views: [StepView]) -> Bool {
  views.size == @plan.steps.size and every at, view in views { @is_last_day(at, view.last_day) }
}

// The last day to apply while the proofs can be used is no earlier than the step's own, which is
// one.
proof fn dates_last_day(report: Report, at: Size, until: Int, last: Int, date: Date?) {
  require at < report.plan.steps.size

  spec step = report.plan.steps[at]
  spec way = report.situation.ways[step.way]

  require 0 <= step.day <= until and way.takes_applications(step.day)
  require every day: Int {
    if day >= step.day {
      (report.has_proofs_on(step, day) and not report.is_mailed_before(at, day)) == (day <= until)
    }
  }

  require last <= until and way.takes_applications(last)
  require every day in last + 1..until + 1 { not way.takes_applications(day) }
  require date == report.today.plus_days(last)

  claim report.is_last_day(at, date)
}

proof fn steps_follow_catalog(report: Report, views: [StepView]) {
  require report.shows_plan(views)
  claim promise.follows_catalog(report.state, report.today, views)
}

proof fn steps_avoid_closed_offices(report: Report, views: [StepView]) {
  require report.shows_plan(views)
  claim promise.avoids_closed_offices(report.state, views)
}

proof fn proof_is_had(report: Report, views: [StepView], at: Int, slot: Int) {
  require report.shows_plan(views), 0 <= at < views.size, 0 <= slot < views[at].proofs.size

  spec step = report.plan.steps[at]
  spec proof = report.situation.ways[step.way].proofs[slot]
  claim promise.will_have(
    report.state,
    report.case,
    report.today,
    views[..at],
    views[at].proofs[slot],
    proof,
    views[at].apply_on,
  )

  date = views[at].apply_on
  prove report.shows_step(views[at], step)
  match step.sources[slot] {
    :from_case(i) => {
      prove route.is_good_proof(report.situation.papers[i], proof, days_between(report.today, date))
    }
    :issued_by(i) => {
      prove outset.is_offered(report.state, report.situation.ways[report.plan.steps[i].way])
      prove promise.will_bring(report.state, views[i], proof, date)
    }
  }
}

proof fn step_has_proofs(report: Report, views: [StepView], at: Int) {
  require report.shows_plan(views), 0 <= at < views.size
  claim promise.terms_of(report.state, views[at]) is some(terms) and any asked in terms.accepts {
    promise.supplies(report.state, report.case, report.today, views[..at], views[at], asked)
  }

  spec way = report.situation.ways[report.plan.steps[at].way]
  claim promise.supplies(
    report.state,
    report.case,
    report.today,
    views[..at],
    views[at],
    way.proofs,
  )

  prove every slot, named in views[at].proofs {
    promise.will_have(
      report.state,
      report.case,
      report.today,
      views[..at],
      named,
      way.proofs[slot],
      views[at].apply_on,
    )
  } by {
    proof_is_had(report, views, at, slot)
  }
}

proof fn steps_have_proofs(report: Report, views: [StepView]) {
  require report.shows_plan(views)
  claim promise.has_its_proofs(report.state, report.case, report.today, views)

  prove every at, view in views {
    promise.terms_of(report.state, view) is some(terms) and any asked in terms.accepts {
      promise.supplies(report.state, report.case, report.today, views[..at], view, asked)
    }
  } by {
    step_has_proofs(report, views, at)
  }
}

// The paper that a proof names is good on just the dates that its source is.
proof fn proof_lasts(report: Report, views: [StepView], at: Int, slot: Int, date: Date) {
  require report.shows_plan(views), 0 <= at < views.size, 0 <= slot < views[at].proofs.size

  spec step = report.plan.steps[at]
  spec proof = report.situation.ways[step.way].proofs[slot]
  spec named = views[at].proofs[slot]
  claim promise.will_have(report.state, report.case, report.today, views[..at], named, proof, date)
    == report.serves(step.sources[slot], proof, days_between(report.today, date))

  prove report.shows_step(views[at], step)
  prove names(report.case, named, step.sources[slot])
  if step.sources[slot] is :issued_by(i) {
    prove i < at and report.shows_step(views[i], report.plan.steps[i])
    prove outset.is_offered(report.state, report.situation.ways[report.plan.steps[i].way])
    prove promise.will_bring(report.state, views[i], proof, date)
      == report.step_serves(i, proof, days_between(report.today, date))
  }
}

// Two steps name the same paper just when they have the same source, since ids are distinct.
proof fn mailing_agrees(report: Report, views: [StepView], sender: Int, other: Int) {
  require report.shows_plan(views), 0 <= sender < views.size, 0 <= other < views.size

  spec steps = report.plan.steps
  claim promise.mails_a_proof_of(views[sender], views[other])
    == route.mails_a_source_of(report.situation.ways, steps[sender], steps[other])

  prove report.shows_step(views[sender], steps[sender])
  prove report.shows_step(views[other], steps[other])
  prove every i, sent in views[sender].proofs {
    every j, used in views[other].proofs {
      promise.is_same_paper(sent, used) == (steps[sender].sources[i] == steps[other].sources[j])
    }
  }
}

proof fn mailings_agree(report: Report, views: [StepView], at: Int) {
  require report.shows_plan(views), 0 <= at < views.size

  spec steps = report.plan.steps
  claim every later in at + 1..views.size {
    promise.mails_a_proof_of(views[later], views[at])
        == route.mails_a_source_of(report.situation.ways, steps[later], steps[at])
      and days_between(report.today, views[later].apply_on) == steps[later].day
  } by {
    mailing_agrees(report, views, later, at)
  }
}

proof fn step_has_last_day(report: Report, views: [StepView], at: Int) {
  require report.shows_plan(views), report.shows_last_days(views), 0 <= at < views.size

  spec step = report.plan.steps[at]
  spec asked = report.situation.ways[step.way].proofs
  claim promise.has_its_last_day(report.state, report.case, report.today, views, at, asked)

  (state, case, today) = (report.state, report.case, report.today)
  prove report.shows_step(views[at], step) and report.is_last_day(at, views[at].last_day)
  prove every date: Date {
    promise.will_have_all(state, case, today, views[..at], views[at], asked, date)
      == report.has_proofs_on(step, days_between(today, date))
  } by {
    prove every slot, named in views[at].proofs {
      promise.will_have(state, case, today, views[..at], named, asked[slot], date)
        == report.serves(step.sources[slot], asked[slot], days_between(today, date))
    } by {
      proof_lasts(report, views, at, slot, date)
    }
  }

  prove every date: Date {
    promise.can_apply_on(state, views[at], date)
      == report.situation.ways[step.way].takes_applications(days_between(today, date))
  }

  prove every date: Date {
    promise.is_mailed_before(views, at, date)
      == report.is_mailed_before(at, days_between(today, date))
  } by {
    mailings_agree(report, views, at)
  }
}

proof fn steps_have_last_days(report: Report, views: [StepView]) {
  require report.shows_plan(views), report.shows_last_days(views)
  claim promise.gives_last_days(report.state, report.case, report.today, views)

  (state, case, today) = (report.state, report.case, report.today)
  prove every at, view in views {
    promise.terms_of(state, view) is some(terms) and any asked in terms.accepts {
      promise.supplies(state, case, today, views[..at], view, asked)
        and promise.has_its_last_day(state, case, today, views, at, asked)
    }
  } by {
    step_has_proofs(report, views, at)
    step_has_last_day(report, views, at)
  }
}

proof fn step_ends_before(report: Report, views: [StepView], at: Int, later: Int) {
  require report.shows_plan(views), report.shows_last_days(views), 0 <= at < later < views.size
  require promise.mails_a_proof_of(views[later], views[at])
  claim views[at].last_day is some(last_day) and days_between(last_day, views[later].apply_on) >= 0

  mailing_agrees(report, views, later, at)
  prove report.shows_step(views[later], report.plan.steps[later])
  prove report.is_last_day(at, views[at].last_day)
  prove report.plan.steps[at].day <= report.plan.steps[later].day
}

proof fn steps_end_before_mailing(report: Report, views: [StepView]) {
  require report.shows_plan(views), report.shows_last_days(views)
  claim promise.ends_before_mailing(views)

  prove every at, first in views {
    every later in at + 1..views.size {
      if promise.mails_a_proof_of(views[later], first) {
        first.last_day is some(last_day) and days_between(last_day, views[later].apply_on) >= 0
      }
    }
  } by {
    step_ends_before(report, views, at, later)
  }
}

proof fn step_waits(report: Report, views: [StepView], at: Int, later: Int) {
  require report.shows_plan(views), 0 <= at < later < views.size
  require promise.mails_a_proof_of(views[at], views[later])
  claim promise.terms_of(report.state, views[at]) is some(terms)
    and promise.is_due_back(report.state, views[at], terms, views[later].apply_on)

  mailing_agrees(report, views, at, later)
}

proof fn steps_wait_for_returns(report: Report, views: [StepView]) {
  require report.shows_plan(views)
  claim promise.waits_for_returns(report.state, views)

  prove every at, first in views {
    every later in at + 1..views.size {
      if promise.mails_a_proof_of(first, views[later]) {
        promise.terms_of(report.state, first) is some(terms)
          and promise.is_due_back(report.state, first, terms, views[later].apply_on)
      }
    }
  } by {
    step_waits(report, views, at, later)
  }
}

proof fn steps_repeat_no_refusal(report: Report, views: [StepView]) {
  require report.shows_plan(views)
  claim promise.repeats_no_refusal(report.case, views)

  prove every at, view in views {
    every past in report.case.applications { not promise.repeats(view, past) }
  } by {
    way = report.situation.ways[report.plan.steps[at].way]
    prove not past.forbids(way.agency, way.procedure, way.proofs)
  }
}
