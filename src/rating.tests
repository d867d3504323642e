// A slow, plain model of which route is preferred. It lists every short route, and rates each by
// the rule in README.md. Its offices are always open, and it calls nothing of the search's.
import ./catalog { Money, Proof }
import ./route { Situation, Source, Step }

// Lower is better, and an earlier field counts for more.
pub data Rating { total: Int, second_copies: Int, fee: Money }

pub Rating is Ordered

// It's none unless the route brings all the goals.
pub fn rate(situation: Situation, goals: [Text], steps: [Step]) -> Rating? {
  ways = situation.ways
  var days = 0, second_copies = 0
  for goal in goals {
    bringing = steps.filter(step => ways[step.way].issues == goal)
    days += try bringing.map(step => step.day + ways[step.way].wait_days).min()
  }

  for at, step in steps {
    document = ways[step.way].issues
    is_repeat = steps[..at].any(earlier => ways[earlier.way].issues == document)
    if is_repeat or has_a_copy(situation, steps, document) { second_copies += 1 }
  }

  fee = steps.sum(step => ways[step.way].fee)
  Rating { total: days + 30 * second_copies, second_copies, fee }
}

// Whether the resident has a paper that's good for all that the new copies are ordered for. Those
// in hand don't count unless a step uses one of their copies.
fn has_a_copy(situation: Situation, steps: [Step], document: Str) -> Bool {
  var ordered_for = List<Proof>(), is_used = false
  for step in steps {
    for slot, proof in situation.ways[step.way].proofs {
      if proof.document != document { continue }
      if step.sources[slot] is :from_case(_) { is_used = true } else { ordered_for.push(proof) }
    }
  }

  not ordered_for.is_empty() and situation.papers.any(paper => {
    (is_used or paper.in_hand_from > 0)
      and ordered_for.all(proof => paper.serves(proof, paper.in_hand_from))
  })
}

// The best rating of the routes that have up to `most` applications.
pub fn best_rating(situation: Situation, goals: [Text], most: Int) -> Rating? {
  var routes: List<List<Step>> = [[]], ratings = List<Rating>()
  for made in 1..=most {
    for steps in replace(edit routes, []) {
      for longer in with_another_step(situation, steps) {
        left = goals.count(goal => not longer.any(step => situation.ways[step.way].issues == goal))
        if left > most - made { continue }
        timed = at_earliest(situation, longer) else continue
        if rate(situation, goals, timed) is some(rating) { ratings.push(rating) }
        routes.push(timed)
      }
    }
  }

  ratings.min()
}

// Each way comes next, with each choice of sources that are the right documents.
fn with_another_step(situation: Situation, steps: [Step]) -> List<List<Step>> {
  var routes = List<List<Step>>()
  for next, way in situation.ways {
    var choices: List<List<Source>> = [[]]
    for proof in way.proofs {
      var copies = List<Source>()
      for i, paper in situation.papers {
        if paper.document == proof.document { copies.push(:from_case(i)) }
      }

      for i, step in steps {
        if situation.ways[step.way].issues == proof.document { copies.push(:issued_by(i)) }
      }

      choices = choices.flat_map(sources => copies.map(source => sources + [source]))
    }

    for sources in choices { routes.push(steps + [Step { way: next, day: 0, sources }]) }
  }

  routes
}

// Puts steps off until the route is workable. A delay that's passed on more times than there are
// steps has come around to its cause, and would do so forever.
fn at_earliest(situation: Situation, route_so_far: [Step]) -> List<Step>? {
  ways = situation.ways
  var steps = copy route_so_far
  for _ in 0..=steps.size {
    for at in 0..steps.size {
      Step { way, sources, .. } = copy steps[at]
      var day = max(steps[at].day, if at == 0 { 0 } else { steps[at - 1].day })
      for earlier in steps[..at] {
        for slot, proof in ways[earlier.way].proofs {
          if proof.handling is :mailed and sources.has(earlier.sources[slot]) {
            day = max(day, earlier.day + ways[earlier.way].days_away)
          }
        }
      }

      for source in sources {
        day = max(day, match source {
          :from_case(i) => situation.papers[i].in_hand_from
          :issued_by(i) => steps[i].day + ways[steps[i].way].wait_days
        })
      }

      steps[at].day = day
      for slot, proof in ways[way].proofs {
        :issued_by(i) = sources[slot] else continue
        issuer = ways[steps[i].way]
        good_for = issuer.paper(0).last_day_as(proof) else continue
        steps[i].day = max(steps[i].day, day - good_for - issuer.wait_days)
      }
    }

    if route.is_workable(situation, steps) { return steps }
  }

  none
}
