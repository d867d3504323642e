import random
import ./model
import ./rating
import ./route { Paper, Way }
import ./samples { held, mailed, office, open_on, shown, way }
import ./situations { random_situation, with_calendars, with_spare_papers }

fn answer(take papers: List<Paper>, take ways: List<Way>, goals: [Text]) -> Answer {
  situation = Situation { papers, ways }
  find_route(situation, Outlook(situation), goals)
}

// Writes a route as "birth@0 card@10".
fn route_to(goals: [Text], papers: List<Paper>, ways: List<Way>) -> Text {
  match answer(papers, ways, goals) {
    :found(steps) => steps.map(step => "{ways[step.way].issues}@{step.day}").join(" ")
    :lacks(_) => panic("nothing may be assumed")
    :impossible => "impossible"
    :undecided => "undecided"
  }
}

test "a circle is entered by the one way that's open" {
  ways: List<Way> = [
    way("card", 5, [shown("birth")]),
    way("birth", 1, [shown("card")]),
    way("birth", 10, [shown("affidavit")]),
    way("affidavit", 0, [shown("witness")]),
  ]

  expect route_to(["card"], [held("witness")], ways) == "affidavit@0 birth@0 card@10"
  expect route_to(["card"], [], ways) == "impossible"
}

test "one original goes to two offices in turn, the stricter one first" {
  ways: List<Way> = [way("card", 5, [mailed("birth")]), way("visa", 30, [mailed("birth", 3)])]
  expect route_to(["card", "visa"], [held("birth")], ways) == "visa@0 card@30"
  expect route_to(["card", "visa"], [held("birth", expires: 29)], ways) == "impossible"
}

test "a second copy is ordered when it's needed, and not just to save a few weeks" {
  ways: List<Way> = [
    way("card", 20, [mailed("birth")]),
    way("visa", 30, [mailed("birth")]),
    way("birth", 1, []),
  ]

  expect route_to(["card", "visa"], [held("birth")], ways) == "card@0 visa@20"
  expect route_to(["card", "visa"], [held("birth", expires: 19)], ways).count("birth") == 1
}

test "many goals that each keep an original for months get a copy each" {
  goals = List.filled_by(20, i => "{i}")
  ways = goals.map(goal => way(goal, 90, [mailed("birth")])) + [way("birth", 3, [])]
  steps = route_to(goals, [held("birth")], ways)
  expect steps.count("birth@0") == 19 and steps.count("@0") == 20 and steps.count("@3") == 19
}

test "a paper that's too old for a proof doesn't make the one that's ordered for it a second copy" {
  ways: List<Way> = [
    way("card", 5, [shown("bill", 60)]),
    way("visa", 5, [shown("bill", 30)]),
    way("bill", 3, []),
  ]

  goals: List<Text> = each(["card", "visa"], ["visa", "card"])
  expect route_to(goals, [held("bill", issued: -40)], ways) == "card@0 bill@0 visa@3"

  // The new bill is ordered anyway, so the card doesn't wait for the old one to come back.
  away = held("bill", issued: -40, in_hand_from: 15)
  expect route_to(goals, [away], ways).contains("card@3")
}

test "a short-lived permit is renewed until a slow proof arrives" {
  ways: List<Way> = [
    way("card", 5, [shown("permit"), shown("birth")]),
    way("permit", 0, [shown("permit")], valid_days: 30),
  ]

  papers: List<Paper> = [held("permit", expires: 10), held("birth", in_hand_from: 100)]
  expect route_to(["card"], papers, ways) == "permit@10 permit@40 permit@70 card@100"
}

test "the soonest route wins, and then the cheapest" {
  ways: List<Way> = [
    way("card", 9, [], fee: 1),
    way("card", 5, [], fee: 30),
    way("card", 5, [], fee: 20),
  ]

  expect answer([], ways, ["card"]) == :found([Step { way: 2, day: 0, sources: [] }])
}

test "it doesn't call a route impossible when it has only stopped looking" {
  // Renewing never gains a day here, but there is always one more renewal to try.
  ways: List<Way> = [
    way("card", 5, [shown("permit"), shown("birth")]),
    way("permit", 0, [shown("permit")], valid_days: 0),
  ]

  papers: List<Paper> = [held("permit", expires: 10), held("birth", in_hand_from: 100)]
  expect route_to(["card"], papers, ways) == "undecided"
}

test "it finds a route whenever trying every application on every day does" {
  set_time_limit(120s)
  var routes = 0, dead_ends = 0
  for seed in 0..3_000 {
    situation = random_situation(u64(seed), documents: 4, ways: 6, days: 4)
    goals: List<Text> = if seed % 2 == 0 { ["0"] } else { ["0", "1"] }
    if find_route(situation, Outlook(situation), goals) is :found(steps) {
      // Without this, a model that never found a route would pass.
      expect model.has_route(situation, goals, most: steps.size)
      routes += 1
    } else {
      expect not model.has_route(situation, goals)
      dead_ends += 1
    }
  }

  expect routes > 500 and dead_ends > 500
}

test "with calendars too, it finds a route whenever trying every application on every day does" {
  set_time_limit(120s)
  var routes = 0, closed_off = 0, undecided = 0
  for seed in 0..3_000 {
    plain = random_situation(u64(seed), documents: 4, ways: 6, days: 4)
    situation = with_calendars(plain, u64(seed))
    goals: List<Text> = if seed % 2 == 0 { ["0"] } else { ["0", "1"] }
    outcome = find_route(situation, Outlook(situation), goals)
    if outcome is :found(steps) {
      expect model.has_route(situation, goals, most: steps.size)
      routes += 1
    } else {
      expect not model.has_route(situation, goals)
      if model.has_route(plain, goals) { closed_off += 1 }
      if outcome is :undecided { undecided += 1 }
    }
  }

  expect routes > 300 and closed_off > 100 and undecided < 20
}

// Two goals, which the resident has no copy of, and two other documents that are easy to order.
fn with_copies_to_order(seed: u64) -> Situation {
  var situation = random_situation(seed, documents: 4, ways: 4, days: 100)
  var rng = random.new(~seed)
  for i, edit asker in situation.ways { asker.issues = "{i % 2}" }
  for edit paper in situation.papers { paper.document = "{2 + rng.below(2)}" }
  for document in ["2", "3"] {
    situation.ways.push(way(document, rng.below(40), [], fee: 5))
  }

  situation
}

test "no short route has a lower total, or the same with fewer second copies or lower fees" {
  set_time_limit(120s)
  goals: List<Text> = ["0", "1"]
  var with_second_copies = 0, matched = 0
  for seed in 0..300 {
    situation = with_copies_to_order(u64(seed))
    best = rating.best_rating(situation, goals, most: 5) else continue
    :found(steps) = find_route(situation, Outlook(situation), goals) else panic("there's a route")
    found = rating.rate(situation, goals, steps) else panic("it brings the goals")
    expect found <= best
    if steps.size > 5 { continue }

    // Without this, a model that missed the good routes would pass.
    expect found == best
    matched += 1
    if found.second_copies > 0 { with_second_copies += 1 }
  }

  expect matched > 100 and with_second_copies > 10
}

test "no step of a route could be a day or more earlier" {
  set_time_limit(120s)
  var tried = 0
  has_spares = each(false, true)
  for seed in 0..1_000 {
    var plain = random_situation(u64(seed), documents: 6, ways: 12, days: 12)
    if has_spares { plain = with_spare_papers(plain, u64(seed), days: 12) }
    situation = with_calendars(plain, u64(seed))
    :found(steps) = find_route(situation, Outlook(situation), ["0", "1"]) else continue
    for at, step in steps {
      // The check wants steps in order, so this leaves out days before the previous step's.
      for day in (if at == 0 { 0 } else { steps[at - 1].day })..step.day {
        var earlier = copy steps
        earlier[at].day = day
        expect not route.is_workable(situation, earlier)
        tried += 1
      }
    }
  }

  expect tried > 2_000
}

test "a step that lists a longer-lasting paper doesn't wait for the other one to come back" {
  ways: List<Way> = [
    way("card", 5, [shown("letter"), shown("birth")]),
    way("letter", 1, [shown("bill")]),
    way("birth", 60, []),
  ]

  papers: List<Paper> = [held("bill", expires: 20, in_hand_from: 14), held("bill")]
  expect route_to(["card"], papers, ways) == "birth@0 letter@0 card@60"
}

test "an original that's away for no open days is still away until its office opens" {
  by_post = Way {
    ..way("visa", 0, [mailed("birth", 0)]),
    any_day: true,
    waits_in: :open_days,
    office: office(open_on([:thu])),
  }

  ways: List<Way> = [by_post, way("card", 5, [shown("birth"), shown("bill")])]
  papers: List<Paper> = [held("birth"), held("bill", in_hand_from: 1)]
  expect route_to(["visa", "card"], papers, ways) == "visa@0 card@3"
}

test "a route that only a distant closure opens is found, but isn't sought once there's another" {
  // The card needs a permit on the day that it comes, and a stamp. Both take the same day's letter,
  // but the stamp is slower, except over the one closure.
  permit = Way {
    ..way("permit", 1, [shown("letter", 0)]),
    waits_in: :open_days,
    office: office(open_on([:mon], [(26_005, 26_005)])),
  }

  var ways: List<Way> = [
    way("card", 1, [shown("permit", 0), shown("stamp", 0)]),
    permit,
    way("stamp", 14, [shown("letter", 0)]),
    way("letter", 0, [mailed("birth")]),
  ]

  expect route_to(["card"], [held("birth")], ways) == "letter@0 stamp@0 letter@7 permit@7 card@14"

  // Now there can only be one letter.
  ways[3].days_away = 10
  expect route_to(["card"], [held("birth")], ways)
    == "letter@25998 permit@25998 stamp@25998 card@26012"
}

test "it seldom stops undecided, even with many goals in a tangled catalog" {
  set_time_limit(120s)
  var undecided = 0
  has_calendars = each(false, true)
  for seed in 0..200 {
    var situation = random_situation(u64(seed), documents: 20, ways: 60, days: 60)
    if has_calendars { situation = with_calendars(situation, u64(seed)) }
    goals: List<Text> = ["0", "1", "2", "3", "4"]
    if find_route(situation, Outlook(situation), goals) is :undecided { undecided += 1 }
  }

  expect undecided <= 2
}
