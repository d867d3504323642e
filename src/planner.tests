import ./catalog { Proof }
import ./model { Lack }
import ./route { Paper, Way }
import ./samples { held, mailed, shown, way }
import ./situations { random_situation, scarce_situation, with_calendars, with_spare_papers }

// Writes a plan as "birth@0, card lacks bill".
fn summary(goals: [Text], take papers: List<Paper>, ways: List<Way>) -> Text {
  Plan { steps, blocked } = plan(Situation { papers, ways }, goals)
  var parts = steps.map(step => "{ways[step.way].issues}@{step.day}")
  for each_goal in blocked {
    expect each_goal.is_certain
    lacking = each_goal.shortfalls.map(lack => lack.proof.document).sorted().join("+")
    parts.push("{each_goal.goal} lacks {lacking}")
  }

  parts.join(", ")
}

test "the proofs at the root of the trouble are named, and not those that can be applied for" {
  ways: List<Way> = [
    way("card", 5, [shown("birth"), shown("bill", max_age_days: 60)]),
    way("birth", 1, [shown("card")]),
    way("birth", 10, [shown("hospital")]),
  ]

  expect summary(["card"], [], ways) == "card lacks bill+hospital"
  expect summary(["card"], [held("bill")], ways) == "card lacks hospital"
  expect summary(["card"], [held("bill", issued: -55), held("birth")], ways) == "card@0"
  expect summary(["card"], [held("bill", issued: -61), held("birth")], ways) == "card lacks bill"
}

test "in a closed circle, the other document is named" {
  ways: List<Way> = [way("card", 5, [shown("birth")]), way("birth", 1, [shown("card")])]
  expect summary(["card"], [], ways) == "card lacks birth"
}

test "the way that lacks the fewest proofs is chosen" {
  ways: List<Way> = [
    way("card", 1, [shown("lease"), shown("payslip")]),
    way("card", 9, [shown("birth"), shown("bill")]),
    way("birth", 30, []),
  ]

  expect summary(["card"], [], ways) == "card lacks bill"
}

test "a blocked goal doesn't hold up the others" {
  expect summary(["deed", "card"], [], [way("card", 1, [])]) == "card@0, deed lacks "
}

test "when only one goal can have an original, the first gets it" {
  ways: List<Way> = [way("card", 20, [mailed("birth")]), way("visa", 30, [mailed("birth")])]
  papers: List<Paper> = [held("birth", expires: 9)]
  expect summary(["card", "visa"], papers, ways) == "card@0, visa lacks birth"
  expect summary(["visa", "card"], papers, ways) == "visa@0, card lacks birth"
}

test "a goal doesn't lack a proof because a less important one uses it" {
  ways: List<Way> = [
    way("card", 20, [shown("bill"), mailed("birth")]),
    way("visa", 30, [mailed("birth")]),
  ]
  papers: List<Paper> = [held("birth", expires: 9)]
  expect summary(["card", "visa"], papers, ways) == "visa@0, card lacks bill"
  expect summary(["card", "visa"], papers + [held("bill")], ways) == "card@0, visa lacks birth"
}

test "when there's one original too few, it's named for one office" {
  goals: List<Text> = ["a", "b", "c", "d", "e"]
  ways = goals.map(goal => way(goal, 10, [mailed("birth")]))
  expect summary(goals, [held("birth", expires: 35)], ways).ends_with("e lacks birth")
}

test "the model finds no route to a blocked goal, and the named proofs open one" {
  set_time_limit(120s)
  var blocked_count = 0
  for seed in 0..600 {
    var situation = random_situation(u64(seed), documents: 5, ways: 5, days: 4)
    blocked = copy (plan(situation, ["0"]).blocked.first() else continue)
    blocked_count += 1
    expect not model.has_route(situation, ["0"])

    // With no proofs named, even having all the other documents mustn't help.
    named = blocked.shortfalls.map(lack => Text(lack.proof.document))
    for document in if named.is_empty() { ["1", "2", "3", "4"] } else { named } {
      situation.ways.push(way(document, 0, []))
    }

    expect plan(situation, ["0"]).blocked.is_empty() == not named.is_empty()
  }

  expect blocked_count > 100
}

data Tally { crowded_out: Int = 0, with_proofs_named: Int = 0 }

// Expects the model to agree on which goals are blocked, and on what would open each.
fn check_plan(situation: Situation, goals: [Text], edit tally: Tally) {
  all_blocked = plan(situation, goals).blocked
  var earlier = List<Text>()  // the more important goals that have a route
  for goal in goals {
    blocked = all_blocked.first_where(each_goal => each_goal.goal == goal) else {
      earlier.push(goal)
      continue
    }

    lacks = blocked.shortfalls.map(lack => Lack {
      procedure: situation.ways[lack.way].procedure,
      document: lack.proof.document,
      max_age_days: lack.proof.max_age_days,
    })

    model.check_blocked(situation, earlier, goal, lacks)

    // Each of them is really missing, so the others aren't enough.
    for spared in lacks {
      others = lacks.filter(lack => lack != spared)
      expect not model.has_route(model.with_found(situation, others), earlier + [goal])
    }

    if model.has_route(situation, [goal]) { tally.crowded_out += 1 }
    if not lacks.is_empty() { tally.with_proofs_named += 1 }
  }
}

test "with several goals, the model agrees on which are blocked, and on what would open each" {
  set_time_limit(120s)
  goals: List<Text> = ["0", "1", "2"]
  var tally = Tally {}
  for seed in 0..1_500 {
    situation = if seed % 2 == 0 {
      random_situation(u64(seed), documents: 5, ways: 6, days: 4)
    } else {
      scarce_situation(u64(seed), goals.size, documents: 5, ways: 6, days: 4)
    }

    check_plan(situation, goals, edit tally)
  }

  expect tally.crowded_out > 80 and tally.with_proofs_named > 600
}

test "with calendars too, the model agrees on which goals are blocked, and on what would open each" {
  set_time_limit(120s)
  var tally = Tally {}
  for seed in 0..400 {
    situation = if seed % 2 == 0 {
      random_situation(u64(seed), documents: 5, ways: 6, days: 4)
    } else {
      scarce_situation(u64(seed), 2, documents: 4, ways: 5, days: 4)
    }

    check_plan(with_calendars(situation, u64(seed)), ["0", "1"], edit tally)
  }

  expect tally.crowded_out > 5 and tally.with_proofs_named > 200
}

// The first day on which it's no longer good. No paper here that goes stale lasts 100 days.
fn stale_from(paper: Paper, proof: Proof) -> Int {
  var day = paper.in_hand_from
  while day < 100 and paper.serves(proof, day) { day += 1 }
  day
}

// Expects that no paper in hand would do as that step's proof, and last longer than the one that it
// lists. Returns how many others would do.
fn check_spares(situation: Situation, steps: [Step], at: Size, slot: Size) -> Int {
  :from_case(listed) = steps[at].sources[slot] else return 0
  proof = situation.ways[steps[at].way].proofs[slot]
  var spares = 0
  for i, paper in situation.papers {
    var swapped = copy steps
    swapped[at].sources[slot] = :from_case(i)
    if i == listed or paper.in_hand_from > 0 or not route.is_workable(situation, swapped) {
      continue
    }

    expect stale_from(paper, proof) <= stale_from(situation.papers[listed], proof)
    spares += 1
  }

  spares
}

test "no paper in hand would do for a step, and stay good longer than the one that it lists" {
  set_time_limit(120s)
  var spares = 0
  for seed in 0..600 {
    var situation = random_situation(u64(seed), documents: 5, ways: 8, days: 20)
    situation = with_spare_papers(situation, u64(seed), days: 20)
    if seed % 3 == 0 { situation = with_calendars(situation, u64(seed)) }
    steps = plan(situation, ["0", "1", "2"], finds_shortfalls: false).steps
    for at, step in steps {
      for slot in 0..step.sources.size { spares += check_spares(situation, steps, at, slot) }
    }
  }

  expect spares > 500
}

test "a route that's too long to find isn't called impossible, and a proof is still named" {
  set_time_limit(120s)

  // Each of 400 documents needs the next one, and nine papers that are at hand.
  others = List.filled_by(9, i => "other-{i}")
  var ways = List.filled_by(400, i => {
    way("{i}", 1, others.map(other => shown(other)) + [shown("{i + 1}")])
  })

  ways.push(way("400", 1, []))

  situation = Situation { papers: others.map(other => held(other)), ways }
  [blocked] = plan(situation, ["0"]).blocked else panic("the search has a limit")
  expect not blocked.is_certain and blocked.shortfalls.size == 1
}

test "a goal that the route brings as another's proof isn't blocked, even if its own search gave up" {
  set_time_limit(120s)

  // So many offices compete for three originals that the search for "i" stops at its limit.
  ways: List<Way> = [
    way("a", 30, [mailed("z"), mailed("x")]),
    way("b", 3, [mailed("z", 30)]),
    way("c", 3, [mailed("y", 60), mailed("i")]),
    way("d", 21, [shown("z"), mailed("f")]),
    way("e", 21, [mailed("z", 30)]),
    way("f", 7, [mailed("z"), mailed("x"), mailed("b")]),
    way("g", 30, [shown("y"), shown("x", 90), shown("i")]),
    way("h", 14, [mailed("x"), shown("y"), shown("z")]),
    way("i", 30, [mailed("z", 90), shown("a")]),
  ]

  papers = ["x", "y", "z"].map(document => held(document, expires: 120))
  Plan { steps, blocked } = plan(Situation { papers, ways }, ways.map(way => way.issues))
  expect steps.any(step => ways[step.way].issues == "i")
  expect blocked.map(each_goal => each_goal.goal) == ["c"]
}
