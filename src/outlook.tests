import ./route { Paper }
import ./samples { held, shown, way }

fn town(take papers: List<Paper>) -> Situation {
  Situation {
    papers,
    ways: [
      way("card", 5, [shown("birth"), shown("bill", max_age_days: 60)]),
      way("birth", 1, [shown("card")]),
      way("birth", 10, [shown("hospital")]),
    ],
  }
}

test "a circle with no way in is ruled out" {
  outlook = Outlook(town([held("bill")]))
  expect outlook.leads_to("card").is_empty() and outlook.leads_to("birth").is_empty()
}

test "the way into a circle comes first" {
  outlook = Outlook(town([held("bill"), held("hospital", in_hand_from: 2)]))
  expect outlook.leads_to("birth") == [Lead { way: 2, earliest: 2 }, Lead { way: 1, earliest: 17 }]
  expect outlook.leads_to("card") == [Lead { way: 0, earliest: 12 }]
}

test "a proof that will be too old by the time the others arrive is no help" {
  issued = each(-51, -50)
  outlook = Outlook(town([held("bill", issued: issued), held("hospital")]))
  expect outlook.leads_to("card").is_empty() == (issued == -51)
}

test "an assumed document is at hand today" {
  outlook = Outlook(town([held("bill")]), Set.of(["birth"]))
  expect outlook.leads_to("card") == [Lead { way: 0, earliest: 0 }]
}
