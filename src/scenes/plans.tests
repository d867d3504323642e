// A plan from start to finish, and which of several routes it takes.
import server/scenarios { day, wait }
import ../samples { mailed, shown }
import ./residents { add_paper, apply, deliver, open_case, papers_of, steps_of, want }
import ./setup { editor_of, from_today, identity_card, offer, with_catalog, with_city }

with scenarios

test "the plan names what's missing, and then the way around the circle" {
  with_catalog(() => {
    ann = open_case("ann", ["identity"])
    _ = add_paper(ann, "bill", issued: -9)
    stuck = ann.get("/case/plan")
    expect stuck.text_at("status") == "blocked" and stuck.text_at("wanted.0.status") == "no_route"
    expect stuck.int_at("wanted.0.missing.size") == 1
    expect stuck.text_at("wanted.0.missing.0.document") == "hospital"

    hospital = add_paper(ann, "hospital")
    plan = ann.get("/case/plan")
    expect plan.text_at("status") == "apply_now" and plan.json_at("total_fee") == "45.50"
    expect plan.text_at("next.procedure_name") == "Certified copy"
    expect plan.text_at("next.proofs.0.paper") == hospital
    expect plan.text_at("steps.1.apply_on") == "2027-03-11"
    expect plan.int_at("steps.1.proofs.0.step") == 0
    expect plan.text_at("wanted.0.expected_on") == "2027-03-16"
  })
}

test "the plan follows the calendar and the catalog" {
  with_catalog(() => {
    police = editor_of("police")
    ann = open_case("ann", ["identity"])
    _ = add_paper(ann, "birth")
    _ = add_paper(ann, "bill", issued: -60)
    expect ann.get("/case/plan").text_at("next.issues") == "identity"

    wait(day)
    expect ann.get("/case/plan").int_at("wanted.0.missing.0.max_age_days") == 60

    expect police.put("/agencies/police/procedures/card", identity_card.replace("60", "90"))
        .status()
      == 200
    expect ann.get("/case/plan").text_at("next.apply_on") == "2027-03-02"

    expect police.delete("/agencies/police/procedures/card").status() == 204
    expect ann.get("/case/plan").text_at("wanted.0.missing.0.document") == "identity"
  })
}

test "a wanted document is in hand through the day that it expires" {
  with_catalog(() => {
    ann = open_case("ann", ["identity"])
    _ = add_paper(ann, "identity", expires: 0)
    expect ann.get("/case/plan").text_at("status") == "done"
    wait(day)
    expect ann.get("/case/plan").text_at("status") == "blocked"
  })
}

test "a resident follows the plan to the end, through a late delivery" {
  with_catalog(() => {
    ann = open_case("ann", ["identity"])
    (bill, hospital) = (add_paper(ann, "bill", issued: -9), add_paper(ann, "hospital"))
    for_birth = apply(ann, "registry", "copy", [hospital]).text_at("id")
    waiting = ann.get("/case/plan")
    expect waiting.text_at("status") == "wait" and waiting.text_at("next.apply_on") == "2027-03-11"
    expect waiting.text_at("next.proofs.0.application") == for_birth

    wait(day * 12)
    expect ann.get("/case").json_at("applications.0.is_overdue") == "true"
    expect ann.get("/case/plan").text_at("next.apply_on") == "2027-03-14"

    birth = deliver(ann, for_birth, issued: -4).text_at("id")
    expect deliver(ann, for_birth, issued: -4).status() == 409
    expect ann.get("/case/plan").text_at("status") == "apply_now"

    for_card = apply(ann, "police", "card", [bill, birth]).text_at("id")
    expect ann.get("/case/plan").text_at("wanted.0.status") == "on_its_way"
    expect deliver(ann, for_card).status() == 201
    expect ann.get("/case/plan").text_at("status") == "done"
  })
}

// ---- Which paper a step lists

test "a step lists the paper that stays good longest, if the rest of the plan allows" {
  with_city(editor => {
    offer(editor, "card", 14, [shown("bill", 60)])
    ann = open_case("ann", ["card"])
    ages = each([60, 0], [0, 60])
    ids = ages.map(age => add_paper(ann, "bill", issued: -age))
    (old_bill, new_bill) = if ages[0] == 60 { (ids[0], ids[1]) } else { (ids[1], ids[0]) }
    expect papers_of(ann) == [[new_bill]] and steps_of(ann) == ["card 0 to 14 (last 60)"]

    offer(editor, "card", 14, [mailed("bill", 60)])
    offer(editor, "passport", 14, [shown("bill", 30), shown("birth")])
    offer(editor, "birth", 10, [])
    want(ann, ["card", "passport"])
    expect steps_of(ann)
      == ["card 0 to 14 (last 0)", "birth 0 to 10", "passport 10 to 24 (last 30)"]
    expect papers_of(ann) == [[old_bill], [], [new_bill]]
  })
}

test "a step lists the paper that stays good longest, even if a later step mails it" {
  with_city(editor => {
    offer(editor, "card", 14, [shown("bill", 60)])
    offer(editor, "visa", 14, [mailed("bill", 30)])
    ann = open_case("ann", ["card", "visa"])
    ages = each([40, 0], [0, 40])
    ids = ages.map(age => add_paper(ann, "bill", issued: -age))
    new_bill = if ages[0] == 0 { ids[0] } else { ids[1] }
    expect steps_of(ann) == ["card 0 to 14 (last 0)", "visa 0 to 14 (last 30)"]
    expect papers_of(ann) == [[new_bill], [new_bill]]
  })
}

// ---- Second copies

test "a paper in hand that no step uses doesn't make a new one a second copy" {
  with_city(editor => {
    offer(editor, "birth", 10, [], fee: 5)
    offer(editor, "bill", 1, [], fee: 5)
    offer(editor, "card", 5, [shown("birth"), shown("bill", 30)])
    offer(editor, "card", each(365, 20), [], agency: "state", fee: 900)
    ann = open_case("ann", ["card"])
    _ = add_paper(ann, "bill", issued: -25)
    expect steps_of(ann) == ["birth 0 to 10", "bill 0 to 1", "card 10 to 15 (last 31)"]
    expect ann.get("/case/plan").json_at("total_fee") == "20.00"
  })
}

test "a step may wait for a copy that's ordered anyway, though a paper in hand would do" {
  with_city(editor => {
    offer(editor, "letter", 10, [])
    offer(editor, "birth", 40, [])
    offer(editor, "card", 14, [shown("letter", 30)])
    offer(editor, "passport", 14, [shown("letter", 30), shown("birth")])
    ann = open_case("ann", ["card", "passport"])
    letter = add_paper(ann, "letter", issued: 0)
    expect steps_of(ann) == [
      "letter 0 to 10",
      "birth 0 to 40",
      "card 10 to 24 (last 40)",
      "passport 40 to 54 (last 40)",
    ]
    plan = ann.get("/case/plan")
    expect plan.int_at("steps.2.proofs.0.step") == 0 and plan.int_at("steps.3.proofs.0.step") == 0

    want(ann, ["card"])
    expect steps_of(ann) == ["card 0 to 14 (last 30)"] and papers_of(ann) == [[letter]]
  })
}

test "a second copy of a new proof is ordered if it saves over 30 days" {
  with_city(editor => {
    offer(editor, "letter", 0, [], fee: 0)
    offer(editor, "card", 14, [shown("letter", 30)])
    offer(editor, "passport", 14, [shown("letter", 30), shown("birth")])
    ann = open_case("ann", ["card", "passport"])

    offer(editor, "birth", 120, [])
    expect steps_of(ann) == [
      "letter 0 to 0",
      "birth 0 to 120",
      "card 0 to 14 (last 30)",
      "letter 90 to 90",
      "passport 120 to 134 (last 120)",
    ]

    offer(editor, "birth", 61, [])
    expect steps_of(ann) == [
      "letter 0 to 0",
      "birth 0 to 61",
      "card 0 to 14 (last 30)",
      "letter 31 to 31",
      "passport 61 to 75 (last 61)",
    ]

    offer(editor, "birth", 60, [])
    expect steps_of(ann) == [
      "birth 0 to 60",
      "letter 30 to 30",
      "card 30 to 44 (last 60)",
      "passport 60 to 74 (last 60)",
    ]
  })
}

test "a second copy of what's away or pending is ordered if it saves over 30 days, wanted or not" {
  with_city(editor => {
    (due_in, is_pending, is_wanted) = (each(34, 33), each(false, true), each(false, true))
    ann = open_case("ann", if is_wanted { ["card", "birth"] } else { ["card"] })
    if is_pending {
      offer(editor, "birth", due_in, [])
      expect apply(ann, "city", "birth", []).status() == 201
    } else {
      offer(editor, "visa", due_in, [mailed("birth")])
      expect apply(ann, "city", "visa", [add_paper(ann, "birth")]).status() == 201
    }

    offer(editor, "birth", 3, [])
    offer(editor, "card", 14, [shown("birth")])
    status = ann.get("/case/plan").text_at("status")
    if due_in == 34 {
      expect status == "apply_now" and steps_of(ann) == ["birth 0 to 3", "card 3 to 17"]
    } else {
      expect status == "wait" and steps_of(ann) == ["card 33 to 47"]
    }
  })
}

test "a wanted document that's pending keeps its date, though a copy for a proof comes sooner" {
  with_city(editor => {
    offer(editor, "card", 14, [shown("birth")])
    offer(editor, "birth", 60, [])
    offer(editor, "birth", 3, [], agency: "county")
    ann = open_case("ann", ["card", "birth"])
    expect apply(ann, "city", "birth", []).status() == 201
    expect steps_of(ann) == ["birth 0 to 3", "card 3 to 17"]

    plan = ann.get("/case/plan")
    expect plan.text_at("next.agency") == "county"
    expect plan.text_at("wanted.0.status") == "planned"
    expect plan.text_at("wanted.0.expected_on") == "{from_today(17)}"
    expect plan.text_at("wanted.1.status") == "on_its_way"
    expect plan.text_at("wanted.1.expected_on") == "{from_today(60)}"
  })
}
