import ./samples { held, mailed, office, open_on, shown, way }

fn step(way_index: Size, day: Day, take sources: List<Source>) -> Step {
  Step { way: way_index, day, sources }
}

test "a held paper serves from its return through its last day" (day: u8) {
  (expiring, aging) = (held("bill", expires: 9, in_hand_from: 3), held("bill", issued: -20))
  expect expiring.serves(shown("bill"), day) == (3 <= day <= 9)
  expect aging.serves(shown("bill", max_age_days: 30), day) == (day <= 10)
  expect not aging.serves(shown("lease"), day)
}

test "a new paper can be used from its arrival until it's too old" {
  ways: List<Way> = [way("birth", 10, []), way("card", 5, [shown("birth", max_age_days: 3)])]
  day = each(0..20)
  steps = [step(0, 0, []), step(1, day, [:issued_by(0)])]
  expect is_workable(Situation { papers: [], ways }, steps) == (10 <= day <= 13)
}

test "a mailed original can be shown just before it goes, and again once it's back" {
  situation = Situation {
    papers: [held("birth")],
    ways: [way("passport", 30, [mailed("birth")]), way("card", 5, [shown("birth")])],
  }

  mail = step(0, 0, [:from_case(0)])
  expect is_workable(situation, [step(1, 0, [:from_case(0)]), mail])
  day = each(0, 29, 30)
  expect is_workable(situation, [mail, step(1, day, [:from_case(0)])]) == (day == 30)
}

test "a document can't be its own proof, even over the counter" {
  situation = Situation { papers: [], ways: [way("card", 0, [shown("card")])] }
  expect not is_workable(situation, [step(0, 0, [:issued_by(0)])])
  expect not is_workable(situation, [step(0, 0, [:from_case(0)])])
  expect not is_workable(situation, [step(0, 0, [])])
}

test "a step is on an open day, unless it can be made on any" {
  (day, any_day) = (each(0..14), each(true, false))
  card = Way { ..way("card", 5, []), any_day, office: office(open_on([:mon, :wed], [(6, 7)])) }
  expect is_workable(Situation { papers: [], ways: [card] }, [step(0, day, [])])
    == (any_day or day is 0 | 2 | 9)
}

test "a new paper and a mailed original both come after their waits in open days" {
  visa = Way {
    ..way("visa", 1, [mailed("birth")], valid_days: 6),
    days_away: 2,
    waits_in: :open_days,
    office: office(open_on([:mon, :wed], [(6, 7)])),
  }

  situation = Situation {
    papers: [held("birth")],
    ways: [visa, way("card", 5, [shown("visa")]), way("pass", 5, [shown("birth")])],
  }

  (day, first) = (each(0..14), step(0, 0, [:from_case(0)]))
  expect is_workable(situation, [first, step(1, day, [:issued_by(0)])]) == (2 <= day <= 8)
  expect is_workable(situation, [first, step(2, day, [:from_case(0)])]) == (day >= 9)
}
