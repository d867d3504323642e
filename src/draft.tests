import ./route { Way }
import ./samples { held, mailed, shown, way }
import ./timeline { Contradiction }

// A draft with a visit for each of the situation's ways, and no need met yet.
fn draft_of_all(situation: Situation) -> Draft {
  var draft = Draft()
  for i in 0..situation.ways.size {
    _ = draft.add_visit(situation, Lead { way: i, earliest: 0 }, none)
  }

  draft
}

test "a proof that has to be recent is ordered late enough" {
  situation = Situation {
    papers: [held("lease", in_hand_from: 50)],
    ways: [way("card", 5, [shown("birth", max_age_days: 7), shown("lease")]), way("birth", 3, [])],
  }

  var draft = draft_of_all(situation), budget = Budget { left: 1_000 }
  draft.supply(situation, :issued_by(1), edit budget)
  draft.supply(situation, :from_case(0), edit budget)
  expect draft.steps(situation) == [
    Step { way: 1, day: 40, sources: [] },
    Step { way: 0, day: 50, sources: [:issued_by(0), :from_case(0)] },
  ]
}

test "a clash over an original is best mended by showing it before it's mailed" {
  situation = Situation {
    papers: [held("birth")],
    ways: [way("passport", 30, [mailed("birth")]), way("card", 5, [shown("birth")])],
  }

  var draft = draft_of_all(situation), budget = Budget { left: 1_000 }
  for _ in 0..2 { draft.supply(situation, :from_case(0), edit budget) }
  [best, other] = draft.clash(situation) else panic("they clash")
  expect best == Precedence { first: 1, second: 0, until: Mark { event: 1, days_later: 0 } }
  expect other == Precedence { first: 0, second: 1, until: Mark { event: 0, days_later: 30 } }

  draft.put_in_order(each(best, other), edit budget)
  expect draft.clash(situation) is none
}

test "two applications can't supply each other" {
  days = each(0, 5)
  ways: List<Way> = [way("card", days, [shown("birth")]), way("birth", days, [shown("card")])]
  situation = Situation { papers: [], ways }
  var draft = draft_of_all(situation), budget = Budget { left: 1_000 }
  draft.supply(situation, :issued_by(1), edit budget)
  expect draft.supply(situation, :issued_by(0), edit budget) fails Contradiction {}
}
