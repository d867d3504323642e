// A slow, plain model of the spec, and random situations to try against it. It lives each day
// forward, and tries every application that could be made. It calls nothing of the planner's.
import random
import ./catalog { Proof }
import ./route { Paper, Situation, Way }

// The model looks this far, so it can show that a route exists, but not that none does.
const most_applications = 4
const last_day = 9

pub fn has_route(situation: Situation, goals: [Text]) -> Bool {
  can_finish(situation.ways, situation.papers, goals, 0, most_applications)
}

fn can_finish(ways: [Way], papers: [Paper], goals: [Text], today: Int, left: Int) -> Bool {
  if goals.is_empty() { return true }
  if goals.size > left or today > last_day { return false }
  for way in ways {
    for drawer in after_handing_in(papers, way.proofs, today, way.days_away) {
      arrives = today + way.wait_days
      expires = way.valid_days.map(days => arrives + days)
      new = Paper { document: way.issues, in_hand_from: arrives, issued: arrives, expires }
      rest = goals.filter(goal => goal != way.issues)
      if can_finish(ways, drawer + [new], rest, today, left - 1) { return true }
    }
  }

  can_finish(ways, papers, goals, today + 1, left)
}

// The resident's papers afterward, for each choice of them that the office would accept.
fn after_handing_in(
  papers: [Paper],
  proofs: [Proof],
  today: Int,
  days_away: Int,
) -> List<List<Paper>> {
  proof = proofs.first() else return [copy papers]
  var outcomes = List<List<Paper>>()
  for i, paper in papers {
    if paper.document != proof.document or paper.in_hand_from > today { continue }
    if paper.expires is some(day) and day < today { continue }
    if proof.max_age_days is some(days) and today - paper.issued > days { continue }

    var drawer = copy papers
    if proof.handling is :mailed { drawer[i].in_hand_from = today + days_away }
    outcomes.append(after_handing_in(drawer, proofs[1..], today, days_away))
  }

  outcomes
}

// The documents are named "0", "1" and so on. Every period of time is shorter than `days`.
pub fn random_situation(seed: u64, documents: Int, ways: Int, days: Int) -> Situation {
  var rng = random.new(seed), situation = Situation { papers: [], ways: [] }
  for _ in 0..1 + rng.below(documents) {
    situation.papers.push(Paper {
      document: "{rng.below(documents)}",
      in_hand_from: if rng.below(4) == 0 { rng.below(days) } else { 0 },
      issued: -rng.below(days),
      expires: sometimes(edit rng, days),
    })
  }

  for i in 0..ways {
    var asked = List.filled_by(documents, document => "{document}")
    rng.shuffle(edit asked)
    proofs = asked.first_items(if rng.below(12) == 0 { 0 } else { 1 + rng.below(3) })
      .map(document => Proof {
        document,
        handling: if rng.below(2) == 0 { :mailed } else { :shown },
        max_age_days: sometimes(edit rng, days),
      })

    situation.ways.push(Way {
      agency: "office",
      procedure: "{i}",
      issues: "{rng.below(documents)}",
      fee: catalog.Money.units(rng.below(5_000)),
      wait_days: rng.below(days),
      days_away: rng.below(days),
      valid_days: sometimes(edit rng, days),
      proofs,
    })
  }

  situation
}

fn sometimes(edit rng: random.Rng, days: Int) -> Int? {
  if rng.below(2) == 0 { rng.below(days) } else { none }
}
