// Searches for a route, by trying the choices that would finish a draft. It keeps the route that
// costs least, as preference.stet counts it.
//
// - The first choice that works is usually right. So `explore` first takes only those, and then
//   allows more and more detours from them.
// - Once there's a route, `avoid_long_waits` builds one more, which orders a second copy wherever
//   that saves a long wait. With many goals, detours alone would seldom reach it.
// - At the end, lasting.stet swaps the best route's papers for those that stay good longest, and
//   the route has to pass `route.is_workable`.
//
// Deadlines and mailed originals make this a hard problem, and renewals make it endless, so the
// search also has a limit on work.
import ./draft { Draft, Need, Precedence, Shortfall }
import ./lasting { with_lasting_papers }
import ./outlook { Lead, Outlook }
import ./preference { Cost, days_per_second_copy }
import ./route { Situation, Source, Step }
import ./timeline { Budget, Contradiction, OutOfWork }

// Trying a choice costs a unit for each visit and need in the draft, plus a fixed amount.
const work_per_choice = 20
const work_to_find = 2_000_000
const work_to_improve = 500_000

// Fitting a choice to the offices' calendars costs more, and can take a walk through years of
// closures. It may cost this many times the rest, and more in each round that finds no route.
const usual_patience = 30

// Backing out of a dead end that's found within this many drafts doesn't count as a detour.
const short_dead_end = 12

// It's `undecided` if the search stopped at its limit, with choices left to try.
pub type Answer = found(List<Step>) | lacks(List<Shortfall>) | impossible | undecided

// Looks for a route that has a step for each of the goals, which are all different.
// It may assume the `assumable` documents, as few as it can, and then says which it `lacks`.
pub fn find_route(
  situation: Situation,
  outlook: Outlook,
  goals: [Text],
  assumable: Set<Text> = Set(),
) -> Answer {
  claim if result is :found(steps) { route.obeys_rules(situation, steps) }
  claim if result is :found(steps) {
    every goal in goals { route.brings(situation.ways, steps, goal) }
  }

  claim if result is :lacks(shortfalls) { shortfalls.size > 0 }

  hopeful = if assumable.is_empty() { Outlook.empty() } else { Outlook(situation, assumable) }
  problem = Problem { situation, outlook, goals, assumable, hopeful }
  if goals.any(goal => problem.choices_for_goal(goal).is_empty()) { return :impossible }

  search = run(problem)
  best = search.best else return if search.left_choices { :undecided } else { :impossible }
  shortfalls = best.draft.shortfalls(situation)
  if not shortfalls.is_empty() { return :lacks(shortfalls) }

  steps = with_lasting_papers(situation, outlook, best.draft.steps(situation))
  if not route.is_workable(situation, steps) { panic("the search found an unworkable route") }
  for goal in goals {
    if not steps.any(step => situation.ways[step.way].issues == goal) {
      panic("the search missed a goal")
    }
  }

  :found(steps)
}

data Problem {
  situation: read Situation,
  outlook: read Outlook,
  goals: [Text],
  assumable: read Set<Text>,
  // The outlook if all of those were at hand. It's empty if nothing may be assumed.
  hopeful: Outlook,
}

data Candidate { draft: Draft = Draft(), cost: Cost = Cost {} }

type Choice = start(Lead) | reuse(Source) | apply(Need, Lead) | assume | order(Precedence)

data Search {
  best: Candidate? = none,
  work_left: Int = work_to_find,
  left_choices: Bool = true,
  drafts_seen: Int = 0,
}

fn run(problem: Problem) -> Search {
  var search = Search {}, detours = 0
  while search.left_choices and search.work_left > 0 {
    had_route = search.best is not none
    search.left_choices = false
    search.explore(problem, Candidate {}, detours)
    if not had_route and search.best is not none and search.left_choices {
      search.avoid_long_waits(problem)
    }

    detours += 1 + detours / 2
  }

  search
}

// allow(may-not-terminate): each call uses up work, and more of it the deeper it is.
fn Search.explore(edit self, problem: Problem, candidate: Candidate, detours: Int) {
  @drafts_seen += 1
  choices = problem.next_choices(candidate.draft) else {
    @work_left = min(@work_left, work_to_improve)
    @best = candidate
    return
  }

  var is_first = true
  for choice in choices {
    price = (if is_first { 0 } else { 1 })
      + if problem.is_renewal(candidate.draft, choice) { 1 } else { 0 }
    if price > detours or @work_left <= 0 {
      @left_choices = true
      if is_first and @work_left > 0 { continue }  // It's a renewal, and a later choice may not be.
      return
    }

    patience = usual_patience * if @best is none { 1 + detours } else { 1 }
    next = @try_choice(problem, candidate.draft, choice, patience) else continue
    if @best is some(best) and next.cost >= best.cost { continue }
    drafts_before = @drafts_seen
    @explore(problem, next, detours - price)
    if @best is not none or @drafts_seen - drafts_before > short_dead_end { is_first = false }
  }
}

// Each second copy is a detour, and with many goals the work would run out long before several had
// been tried together. So this builds one more route. It takes the first choice that works, unless
// that adds more days than a second copy counts for, and a later one costs less.
fn Search.avoid_long_waits(edit self, problem: Problem) {
  var candidate = Candidate {}
  while problem.next_choices(candidate.draft) is some(choices) {
    var cheapest: Candidate? = none
    for choice in choices {
      if problem.is_renewal(candidate.draft, choice) { continue }
      next = @try_and_mend(problem, candidate.draft, choice) else continue
      if cheapest is some(other) and next.cost >= other.cost { continue }
      cheapest = next
      if next.cost.total_days - candidate.cost.total_days <= days_per_second_copy { break }
    }

    candidate = cheapest else return
    if @best is some(best) and candidate.cost >= best.cost { return }
  }

  @best = candidate
}

// Also mends each clash that the choice makes, since that's when a wait for an original shows.
fn Search.try_and_mend(edit self, problem: Problem, draft: Draft, choice: Choice) -> Candidate? {
  if @work_left <= 0 { return none }
  var next = try @try_choice(problem, draft, choice)
  while next.draft.clash(problem.situation) is some([better, other]) {
    if @work_left <= 0 { return none }
    next = try (@try_choice(problem, next.draft, :order(better))
      else @try_choice(problem, next.draft, :order(other)))
  }

  next
}

// It's none if the choice leads nowhere, or if finding out would take more than `patience` times
// the choice's own work.
fn Search.try_choice(
  edit self,
  problem: Problem,
  draft: Draft,
  choice: Choice,
  patience: Int = usual_patience,
) -> Candidate? {
  work = work_per_choice + draft.visit_count() + draft.need_count()
  allowed = min(work * patience, @work_left)
  var next = copy draft, budget = Budget { left: allowed }
  fits = {
    problem.make_choice(edit next, choice, edit budget)
    true
  } catch e {
    if e is OutOfWork(_) and @best is none { @left_choices = true }
    false
  }

  @work_left -= work + (allowed - budget.left)
  if fits { problem.with_cost(next) } else { none }
}

// All the ways to settle the draft's next open question, likeliest first, or none if it's finished.
// A draft's first visits are those for the goals.
fn Problem.next_choices(self, draft: Draft) -> List<Choice>? {
  if @goals.get(draft.visit_count()) is some(goal) { return @choices_for_goal(goal) }

  if draft.clash(@situation) is some(mends) { return mends.map(mend => Choice.order(mend)) }

  need = try draft.open_need()
  document = draft.proof_for(@situation, need).document
  var choices = @outlook.papers_of(document).map(i => Choice.reuse(:from_case(i)))
  for i in 0..draft.visit_count() {
    if draft.document_from(@situation, i) == document { choices.push(:reuse(:issued_by(i))) }
  }

  for lead in @outlook.leads_to(document) { choices.push(:apply(need, lead)) }
  if @assumable.has(document) { choices.push(:assume) }
  for lead in @hopeful.leads_to(document) { choices.push(:apply(need, lead)) }
  choices
}

fn Problem.choices_for_goal(self, goal: Str) -> List<Choice> {
  (@outlook.leads_to(goal) + @hopeful.leads_to(goal)).map(lead => Choice.start(lead))
}

// Whether this would get a document in order to get that same document later. That can be needed,
// but could go on forever, so it always counts as a detour.
fn Problem.is_renewal(self, draft: Draft, choice: Choice) -> Bool {
  choice is :apply(need, lead)
    and draft.leads_to(@situation, need.visit, @situation.ways[lead.way].issues)
}

fn Problem.make_choice(self, edit draft: Draft, choice: Choice, edit budget: Budget) {
  match choice {
    :start(lead) => _ = draft.add_visit(@situation, lead, none)
    :reuse(source) => draft.supply(@situation, source, edit budget)
    :assume => draft.assume()
    :order(precedence) => draft.put_in_order(precedence, edit budget)
    :apply(need, lead) => {
      issuer = draft.add_visit(@situation, lead, need.visit)
      draft.supply(@situation, :issued_by(issuer), edit budget)
    }
  }
}

fn Problem.with_cost(self, take draft: Draft) -> Candidate {
  cost = preference.cost_of(draft, @situation, @outlook, @goals.size)
  Candidate { draft, cost }
}
