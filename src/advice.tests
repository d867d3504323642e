import random
import ./model { Lack }
import ./route { Way }
import ./samples { date, first_day, held, shown, way }
import ./situations { random_situation, scarce_situation, with_calendars }
import ./town { Mishap, Town, case_of, catalog_of, with_shared_procedures }

test "a resident who does as they're told each day gets their document, and is never stranded" {
  set_time_limit(120s)
  var long_routes = 0
  for seed in 0..1_500 {
    situation = random_situation(u64(seed), documents: 6, ways: 10, days: 8)
    var town = Town(situation, ["0"], random.new(u64(seed)), most_mishaps: 0)
    if advise(town.state, town.case, first_day).status is :blocked { continue }

    loop {
      expect town.today < 100 and town.case.applications.size < 20
      town.open_mail()
      advice = advise(town.state, town.case, date(town.today))
      match advice.status {
        :apply_now => town.visit_office(advice.steps[0], advice.steps[1..])
        :check_mail => panic("the mail has been recorded, with seed {seed}")
        :wait => town.today += 1
        :blocked => panic("stranded, with seed {seed}")
        :done => break
      }
    }

    if town.case.applications.size >= 3 { long_routes += 1 }
  }

  expect long_routes >= 20
}

// Expects the model to agree with what the plan says of each blocked goal.
fn check_blocked_goals(town: Town, advice: Advice) {
  situation = town.situation()
  var earlier = List<Text>()
  for goal in advice.wanted {
    if goal.status is :planned { earlier.push(goal.document) }
    if goal.status is not :awaits_delivery | :no_route | :no_route_found { continue }

    var lacks = List<Lack>()
    if goal.missing[0].procedure is none {
      expect goal.missing.map(missing => missing.document) == [goal.document]
    } else {
      for MissingView { document, max_age_days, procedure, .. } in goal.missing {
        lacks.push(Lack {
          procedure: procedure else panic("an office asks for it"),
          document,
          max_age_days,
        })
      }
    }

    model.check_blocked(situation, earlier, goal.document, lacks)
  }
}

// The resident also looks at the plan before the day's mail. If mail then comes as promised, the
// plan mustn't have sent them off without it, or be proved wrong in saying that there's no route.
fn advice_after_mail(edit town: Town) -> Advice {
  (before, today) = (copy town.case, date(town.today))
  town.open_mail()
  advice = advise(town.state, town.case, today)
  if town.case == before or not town.mishaps.is_empty() { return advice }

  morning = advise(town.state, before, today)
  expect morning.status is not :apply_now
  for i, goal in morning.wanted {
    now = advice.wanted[i].status
    if goal.status is :no_route { expect now is :no_route }
    if goal.status is :awaits_delivery { expect now is :planned | :in_hand }
  }

  advice
}

// The resident does as they're told each day, and crosses off each document once it's in hand.
// Returns those that they never get.
fn follow_advice(edit town: Town, most_days: Int = 100) -> List<Text> {
  loop {
    expect town.today < most_days and town.case.applications.size < 30
    advice = advice_after_mail(edit town)
    for goal in advice.wanted {
      expect (goal.status is :in_hand) == town.has_in_hand(goal.document)
    }

    left = town.case.wanted.filter(document => not town.has_in_hand(document))
    expect (advice.status is :done) == left.is_empty()
    if left.is_empty() { return [] }
    if left.size < town.case.wanted.size {
      town.case.set_wanted(left)
      continue
    }

    check_blocked_goals(town, advice)
    if advice.status is :apply_now | :check_mail {
      awaits_delivery = advice.wanted.any(goal => goal.status is :awaits_delivery)
      expect (advice.status is :check_mail) == (awaits_delivery or town.was_promised_mail_today())
    }

    match advice.status {
      // The mail has been opened, so nothing more will come today.
      :apply_now | :check_mail =>
        town.visit_office(advice.next else panic("it says what to apply for"), advice.steps[1..])
      :wait => town.today += 1
      :blocked | :done => return left.map(document => Text(document))
    }
  }
}

const wanted: List<Text> = ["0", "1", "2"]

fn town_of(situation: Situation, goals: [Text], seed: Int, most_mishaps: Int) -> Town {
  var rng = random.new(u64(seed))
  shared = with_shared_procedures(situation, edit rng)
  Town(shared, goals, rng, most_mishaps)
}

fn random_town(seed: Int, most_mishaps: Int) -> Town {
  situation = if seed % 4 == 0 {
    scarce_situation(u64(seed), wanted.size, documents: 5, ways: 8, days: 5)
  } else {
    random_situation(u64(seed), documents: 5, ways: 9, days: 5)
  }

  town_of(situation, wanted, seed, most_mishaps)
}

test "if nothing goes wrong, a resident gets each of the documents that they were first promised" {
  set_time_limit(120s)
  var with_several = 0
  for seed in 0..600 {
    var town = random_town(seed, most_mishaps: 0)
    first = advise(town.state, town.case, first_day).wanted
    promised = first.filter(goal => goal.status is :planned)
    never_got = follow_advice(edit town)
    expect promised.all(goal => not never_got.has(goal.document))
    if promised.size >= 2 { with_several += 1 }
  }

  expect with_several > 150
}

test "through refusals and delays, a resident is never turned away, or given up on while a route is left" {
  set_time_limit(120s)
  var overcome = List<Mishap>(), given_up = 0
  for seed in 0..600 {
    var town = random_town(seed, most_mishaps: 5)
    if follow_advice(edit town).is_empty() {
      overcome.extend(town.mishaps)
    } else if not town.mishaps.is_empty() {
      given_up += 1
    }
  }

  expect Mishap.all.all(mishap => overcome.count(met => met == mishap) > 20) and given_up > 100
}

test "with calendars, a resident never finds an office closed, and gets what they were promised" {
  set_time_limit(120s)
  var promises_kept = 0, overcome = List<Mishap>()
  for seed in 0..300 {
    plain = random_situation(u64(seed), documents: 5, ways: 9, days: 6)
    situation = with_calendars(plain, u64(seed))
    var town = town_of(situation, wanted[..2], seed, most_mishaps: seed % 2 * 5)
    first = advise(town.state, town.case, first_day).wanted
    never_got = follow_advice(edit town, most_days: 300)
    if never_got.is_empty() { overcome.extend(town.mishaps) }
    if not town.mishaps.is_empty() { continue }

    promised = first.filter(goal => goal.status is :planned)
    expect promised.all(goal => not never_got.has(goal.document))
    promises_kept += promised.size
  }

  expect promises_kept > 80 and Mishap.all.all(mishap => overcome.has(mishap))
}

test "the reply only says that there's no route if the search ran to its end" {
  // Renewing a permit that lasts no time never gains a day, but there's always one more to try.
  can_renew = each(true, false)
  var ways: List<Way> = [way("0", 5, [shown("1"), shown("2")]), way("2", 100, [])]
  if can_renew { ways.push(way("1", 0, [shown("1")], valid_days: 0)) }

  case = case_of(Situation { papers: [held("1", expires: 10)], ways }, ["0"])
  [goal] = advise(catalog_of(ways), case, first_day).wanted else panic("one document is wanted")
  expect goal.status == if can_renew { GoalStatus.no_route_found } else { GoalStatus.no_route }

  // Either of its two proofs would be enough.
  expect goal.missing.size == 1 and goal.missing[0].procedure == "0"
}

test "a last day can be the last date that there is, and a later one is left out" {
  (today, end) = (Date { year: 9999, month: 12, day: 1 }, Date { year: 9999, month: 12, day: 31 })
  max_age = each(30, 31)
  state = catalog_of([way("0", 5, [shown("1", max_age)]), way("1", 0, [])])
  last_day = advise(state, Case(["0"]), today).steps[1].last_day
  expect if max_age == 30 { last_day == end } else { last_day is none }
}
