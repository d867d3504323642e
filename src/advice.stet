// A resident's plan as it's sent to a client, with dates and names.
part proofs/advice

import json { Json }
import time { Date, days_between }
import ./casefile { Case }
import ./catalog { Handling, Money, Proof, Slug }
import ./interview
import ./outset
import ./planner { Blocked, Plan }
import ./promise
import ./route { Paper, Situation, Source, Step }
import ./state { State }

pub data Advice is Json {
  today: Date,
  status: Status,
  next: StepView?,
  steps: List<StepView>,
  total_fee: Money,
  wanted: List<GoalView>,
  due: List<DueView>,
  // The plan takes each of these documents to be lost, so an answer may improve it.
  unanswered: List<Text>,
}

pub type Status = apply_now | check_mail | wait | blocked | done

pub data StepView {
  agency: Text,
  agency_name: Text,
  procedure: Text,
  procedure_name: Text,
  issues: Text,
  apply_on: Date,
  // The last day on which one can apply with these proofs. It's none if they never go stale, and no
  // later step mails one.
  last_day: Date?,
  expected_on: Date,
  fee: Money,
  proofs: List<ProofView>,
}

// It has one of these: the id of a `paper`, the id of the pending `application` that will bring the
// proof, or the position of the `step` that will.
pub data ProofView {
  document: Text,
  handling: Handling,
  paper: Text? = none,
  application: Text? = none,
  step: Int? = none,
}

pub type GoalStatus = in_hand | on_its_way | planned | awaits_delivery | no_route | no_route_found

pub data GoalView {
  document: Text,
  status: GoalStatus,
  expected_on: Date? = none,
  missing: List<MissingView> = [],
}

// It says which procedure asks for the proof, unless what's missing is the wanted document itself.
pub data MissingView {
  document: Text,
  name: Text,
  max_age_days: Int? = none,
  agency: Text? = none,
  procedure: Text? = none,
}

// Mail that's due today or overdue. It has the id of an away `paper` or of a pending `application`.
pub data DueView { paper: Text? = none, application: Text? = none, document: Text, due_on: Date }

pub fn advise(state: State, case: Case, today: Date) -> Advice {
  claim promise.follows_catalog(state, today, result.steps)
  claim promise.avoids_closed_offices(state, result.steps)
  claim promise.has_its_proofs(state, case, today, result.steps)
  claim promise.gives_last_days(state, case, today, result.steps)
  claim promise.ends_before_mailing(result.steps)
  claim promise.waits_for_returns(state, result.steps)
  claim promise.repeats_no_refusal(case, result.steps)
  claim promise.accounts_for_goals(case, today, result)
  claim promise.lists_what_is_due(case, today, result.due)
  claim promise.sums_up(case, today, result)
  claim if result.status is :apply_now { not promise.hangs_on_the_mail(case, today, result) }

  situation = outset.situation(state, case, today)
  plan = planner.plan(situation, outset.goals(situation, case))
  still_blocked = blocked_if_delivered(situation, case, today, plan)
  Report { state, case, today, situation, plan, still_blocked }.advice()
}

// The plan doesn't count on today's mail, but it isn't certain that there's no route until that has
// come. This returns the goals that would be blocked even then.
fn blocked_if_delivered(
  situation: Situation,
  case: Case,
  today: Date,
  plan: Plan,
) -> List<Blocked> {
  papers = case.papers_if_delivered(today)
  if plan.blocked.is_empty() or papers == situation.papers { return plan.blocked }

  hoped = Situation { papers, ways: situation.ways }
  planner.plan(hoped, outset.goals(hoped, case), finds_shortfalls: false).blocked
}

type Report {
  state: read State,
  case: read Case,
  today: Date,
  situation: Situation,
  plan: Plan,
  still_blocked: List<Blocked>,
}
  claim @situation.papers == @case.papers(@today)
  claim every way in @situation.ways {
    outset.is_offered(@state, way) and not outset.was_refused(@case, way)
  }
  claim every way in @situation.ways { outset.has_its_calendar(@state, @today, way) }
  claim route.obeys_rules(@situation, @plan.steps)
  claim every each in @plan.blocked { not route.brings(@situation.ways, @plan.steps, each.goal) }

fn Report.advice(self) -> Advice {
  claim promise.follows_catalog(@state, @today, result.steps)
  claim promise.avoids_closed_offices(@state, result.steps)
  claim promise.has_its_proofs(@state, @case, @today, result.steps)
  claim promise.gives_last_days(@state, @case, @today, result.steps)
  claim promise.ends_before_mailing(result.steps)
  claim promise.waits_for_returns(@state, result.steps)
  claim promise.repeats_no_refusal(@case, result.steps)
  claim promise.accounts_for_goals(@case, @today, result)
  claim promise.lists_what_is_due(@case, @today, result.due)
  claim promise.sums_up(@case, @today, result)
  claim if result.status is :apply_now { not promise.hangs_on_the_mail(@case, @today, result) }

  steps = @step_views()
  proof steps_follow_catalog(self, steps)
  proof steps_avoid_closed_offices(self, steps)
  proof steps_have_proofs(self, steps)
  proof steps_have_last_days(self, steps)
  proof steps_end_before_mailing(self, steps)
  proof steps_wait_for_returns(self, steps)
  proof steps_repeat_no_refusal(self, steps)
  wanted = @case.wanted.map(document => @goal_view(steps, document))
  status: Status = if @plan.steps.first()?.day == 0 {
    awaits_delivery = wanted.any(goal => goal.status is :awaits_delivery)
    if awaits_delivery or @case.expects_mail_on(@today) { :check_mail } else { :apply_now }
  } else if wanted.any(goal => goal.status is :planned | :on_its_way | :awaits_delivery) {
    :wait
  } else if @plan.blocked.is_empty() {
    :done
  } else {
    :blocked
  }

  total_fee = steps.sum(step => step.fee)
  unanswered = interview.unanswered(@situation, @case)
  due = due_by(@case, @today)
  Advice { today: @today, status, next: steps.first(), steps, total_fee, wanted, due, unanswered }
}

// The oldest comes first. The sort is stable, so ties go to papers, and then to the case's order.
fn due_by(case: Case, today: Date) -> List<DueView> {
  claim promise.lists_what_is_due(case, today, result)

  returns = case.holdings.filter_map(holding => holding.away.map(away => {
    DueView { paper: holding.id, document: holding.document, due_on: away.due_on }
  }))

  deliveries = case.pending().map(waiting => {
    DueView { application: waiting.id, document: waiting.issues, due_on: waiting.due_on }
  })

  (returns + deliveries).filter(mail => mail.due_on <= today).sorted_by(mail => mail.due_on)
}

fn Report.date(self, day: Int) -> Date {
  claim days_between(@today, result) == day

  @today.plus_days(day) else panic("a plan ends before the year 10000")
}

fn Report.step_views(self) -> List<StepView> {
  claim @shows_plan(result) and @shows_last_days(result)

  ways = @situation.ways
  brought = @plan.steps.map(step => ways[step.way].paper(step.arrival_day(ways)))
  List.filled_by(@plan.steps.size, at => @step_view(at, brought))
}

// `brought` has the paper that each step brings.
fn Report.step_view(self, at: Size, brought: [Paper]) -> StepView {
  proved require at < @plan.steps.size and @brings(brought)
  claim @shows_step(result, @plan.steps[at]) and @is_last_day(at, result.last_day)

  step = @plan.steps[at]
  way = @situation.ways[step.way]
  agency = @state.agencies.get(way.agency) else panic("an agency is never removed")
  procedure_name = @state.procedures.read((way.agency, way.procedure), row => Text(row.name))
  StepView {
    agency: way.agency,
    agency_name: agency.name,
    procedure: way.procedure,
    procedure_name: procedure_name else panic("a way comes from a procedure"),
    issues: way.issues,
    apply_on: @date(step.day),
    last_day: @last_day(at, brought),
    expected_on: @date(brought[at].in_hand_from),
    fee: way.fee,
    proofs: List.filled_by(way.proofs.size, i => @proof_view(way.proofs[i], step.sources[i])),
  }
}

fn Report.last_day(self, at: Size, brought: [Paper]) -> Date? {
  proved require at < @plan.steps.size and @brings(brought)
  claim @is_last_day(at, result)

  step = @plan.steps[at]
  way = @situation.ways[step.way]
  papers = step.sources.map(source => match source {
    :from_case(i) => @situation.papers[i]
    :issued_by(i) => brought[i]
  })

  prove @has_proofs_on(step, step.day) and way.takes_applications(step.day)

  good_until = way.last_good_day(papers)
  prove every day: Int {
    if day >= step.day { @has_proofs_on(step, day) == (day <= (good_until else day)) }
  }

  mailed_on = route.next_mailing(@situation.ways, @plan.steps, at)
  prove every day: Int { @is_mailed_before(at, day) == (day > (mailed_on else day)) }

  until = if mailed_on is some(day) { min(day, good_until else day) } else { try good_until }

  // The date is none after the year 9999 too, since no date is then too late.
  last = way.last_day_to_apply(until)
  date = @today.plus_days(last)
  proof dates_last_day(self, at, until, last, date)
  date
}

fn Report.proof_view(self, proof: Proof, source: Source) -> ProofView {
  claim result.document == proof.document and result.handling == proof.handling
  claim names(@case, result, source)

  var view = ProofView { document: proof.document, handling: proof.handling }
  match source {
    :from_case(i) => match @case.origin_of_paper(i) {
      :holding(id) => view.paper = id
      :pending(id) => view.application = id
    }
    :issued_by(step) => view.step = step
  }

  view
}

fn Report.goal_view(self, steps: [StepView], document: Slug) -> GoalView {
  proved require @shows_plan(steps)
  claim promise.is_borne_out(@case, @today, steps, document, result)

  if outset.day_in_hand(@situation, document) is some(day) {
    if day == 0 { return GoalView { document, status: :in_hand } }
    return GoalView { document, status: :on_its_way, expected_on: @date(day) }
  }

  if @plan.blocked.first_where(blocked => blocked.goal == document) is some(blocked) {
    status: GoalStatus = match @still_blocked.first_where(still => still.goal == document) {
      none => :awaits_delivery
      some(still) if still.is_certain and blocked.is_certain => :no_route
      some(_) => :no_route_found
    }

    return GoalView { document, status, missing: @missing(blocked) }
  }

  soonest = steps.filter(step => step.issues == document).min_by(step => step.expected_on)
    else panic("a goal that isn't blocked has a step")
  GoalView { document, status: :planned, expected_on: soonest.expected_on }
}

fn Report.missing(self, blocked: Blocked) -> List<MissingView> {
  claim result.size > 0

  if blocked.shortfalls.is_empty() {
    return [MissingView { document: blocked.goal, name: @state.document_name(blocked.goal) }]
  }

  blocked.shortfalls.map(lack => MissingView {
    document: lack.proof.document,
    name: @state.document_name(lack.proof.document),
    max_age_days: lack.proof.max_age_days,
    agency: @situation.ways[lack.way].agency,
    procedure: @situation.ways[lack.way].procedure,
  })
}
