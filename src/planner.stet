// Makes one route to as many of a resident's goals as it can, and says what the others lack.
import ./draft { Shortfall }
import ./outlook { Outlook }
import ./route { Situation, Step }
import ./search { find_route }

// A goal that has no route, or none that leaves room for the goals before it.
pub data Blocked {
  goal: Text,
  // False if the search stopped at its limit, so that it may have missed a route.
  is_certain: Bool,
  // Proofs that would be enough to open a route. It's empty if none would, as when no open
  // procedure issues the goal, so that what's missing is the goal itself.
  shortfalls: List<Shortfall>,
}

pub data Plan { steps: List<Step> = [], blocked: List<Blocked> = [] }

// The goals are all different, and the most important comes first. Finding the shortfalls is most
// of the work, so a caller who only asks which goals are blocked can leave them out.
pub fn plan(situation: Situation, goals: [Text], finds_shortfalls: Bool = true) -> Plan {
  claim route.obeys_rules(situation, result.steps)
  claim every goal in goals {
    route.brings(situation.ways, result.steps, goal)
      or result.blocked.any(each => each.goal == goal)
  }

  claim every each in result.blocked { not route.brings(situation.ways, result.steps, each.goal) }

  outlook = Outlook(situation)
  var plan = Plan {}

  // Usually every goal that has a lead can be reached, and one search is enough.
  likely = goals.filter(goal => not outlook.leads_to(goal).is_empty())
  if find_route(situation, outlook, likely) is :found(steps) { plan.steps = steps }

  for at, goal in goals {
    // Each goal so far has a step, or is listed as blocked.
    invariant every done in goals[..at] {
      route.brings(situation.ways, plan.steps, done) or plan.blocked.any(each => each.goal == done)
    }

    if has_step_for(situation, plan.steps, goal) { continue }

    // Less important goals would give way to this one, so they've no part in what it lacks.
    reached = goals[..at].filter(done => has_step_for(situation, plan.steps, done))
    match add_goal(situation, outlook, reached, goal, finds_shortfalls) {
      :routed(steps) => {
        // The route may bring, as a proof, an earlier goal whose own search gave up.
        plan.blocked.retain(each => not has_step_for(situation, steps, each.goal))
        plan.steps = steps
      }
      :blocked(blocked) => plan.blocked.push(blocked)
    }
  }

  plan
}

fn has_step_for(situation: Situation, steps: [Step], goal: Str) -> Bool {
  claim result == route.brings(situation.ways, steps, goal)

  steps.any(step => situation.ways[step.way].issues == goal)
}

type Outcome = routed(List<Step>) | blocked(Blocked)

fn add_goal(
  situation: Situation,
  outlook: Outlook,
  reached: [Text],
  goal: Str,
  finds_shortfalls: Bool,
) -> Outcome {
  claim match result {
    :routed(steps) => route.obeys_rules(situation, steps)
      and route.brings(situation.ways, steps, goal)
      and every done in reached { route.brings(situation.ways, steps, done) }
    :blocked(blocked) => blocked.goal == goal
  }

  // The new goal goes first, since it's the likeliest to need another choice.
  var goals = copy reached
  goals.insert(0, goal)
  answer = find_route(situation, outlook, goals)
  if answer is :found(steps) { return :routed(steps) }

  is_certain = answer is :impossible
  if not finds_shortfalls {
    return :blocked(Blocked { goal, is_certain, shortfalls: [] })
  }

  for attempt in Attempt.all {
    assumable = attempt.assumable(situation, goal)
    guess = if attempt is :direct_proofs {
      find_route(situation, outlook.without_leads(), goals, assumable)
    } else {
      find_route(situation, outlook, goals, assumable)
    }

    match guess {
      :found(steps) => return :routed(steps)
      :lacks(shortfalls) => return :blocked(Blocked { goal, is_certain, shortfalls })
      :impossible | :undecided => {}
    }
  }

  :blocked(Blocked { goal, is_certain, shortfalls: [] })
}

// The ways to find what's missing, most useful first:
// - Name only proofs that no office issues, since the resident has to find those elsewhere.
// - If they aren't enough, as in a closed circle, name any proof but the goal.
// - If that's too tangled to finish, name what the goal's own office asks for.
type Attempt = unissued_proofs | any_proofs | direct_proofs

fn Attempt.assumable(self, situation: Situation, goal: Str) -> Set<Text> {
  var asked = Set<Text>()
  for way in situation.ways {
    for proof in way.proofs {
      if proof.document != goal { asked.add(proof.document) }
    }
  }

  if self is :unissued_proofs {
    for way in situation.ways { _ = asked.swap_remove(way.issues) }
  }

  asked
}
