import random
import ./planner
import ./route { Way }
import ./samples { held, mailed, shown, way }
import ./situations { random_situation }

// The resident wants "0" and "1", whose offices ask for "2" and "3". They hold a "2" that lasts and
// may be away, and a "3" that soon expires. The other ways are random.
fn with_lasting_original(seed: u64) -> Situation {
  var rng = random.new(seed)
  var situation = random_situation(seed, documents: 7, ways: 5, days: 3)
  situation.papers = [
    held("2", in_hand_from: 8 * rng.below(2)),
    held("3", expires: 2 + rng.below(5)),
  ]
  for goal in ["0", "1"] {
    original = if rng.below(2) == 0 { mailed("2") } else { shown("2") }
    situation.ways.push(way(goal, 8, [original, shown("3")]))
  }

  situation
}

fn blocked_goals(situation: Situation) -> List<Text> {
  planner.plan(situation, ["0", "1"]).blocked.map(blocked => blocked.goal)
}

test "no document that the resident isn't asked about would open a route" {
  set_time_limit(120s)
  var tried = 0
  for seed in 0..1_500 {
    var situation = with_lasting_original(u64(seed))
    (blocked, asked) = (blocked_goals(situation), unanswered(situation, Case(["0", "1"])))
    never_asked = ["4", "5", "6"].filter(document => not asked.has(document))
    if blocked.is_empty() or never_asked.is_empty() { continue }

    tried += 1
    situation.papers.append(never_asked.map(document => held(document)))
    expect blocked_goals(situation) == blocked
  }

  expect tried > 300
}
