// How plans and applications go by the days that offices are closed. In each scene, day 0 is Friday
// 5 March, and day 3 is a Monday.
import tasks
import server/scenarios
import ../samples { mailed, shown }
import ./residents { add_paper, apply, follow, lacks_only, open_case, steps_of }
import ./setup { offer, on_friday, set_calendar, sign_up, weekdays }

with scenarios

test "a step waits for its office to open, unless it can be made on any day" {
  on_friday(editor => {
    offer(editor, "birth", 8, [])
    offer(editor, "card", 14, [shown("birth")])
    ann = open_case("ann", ["card"])
    expect steps_of(ann) == ["birth 0 to 8", "card 10 to 24"]

    offer(editor, "card", 14, [shown("birth")], any_day: true)
    expect steps_of(ann) == ["birth 0 to 8", "card 8 to 22"]
  })
}

test "a proof that would go stale over a weekend is ordered later" {
  on_friday(editor => {
    offer(editor, "birth", 30, [])
    offer(editor, "letter", 0, [], agency: "shelter")
    offer(editor, "card", 14, [shown("birth"), shown("letter", 30)])
    ann = open_case("ann", ["card"])
    expect steps_of(ann) == ["birth 0 to 30", "letter 3 to 3", "card 31 to 45 (last 33)"]
  })
}

test "an original is shown on an open day before it's mailed, or on the first after it's back" {
  on_friday(editor => {
    set_calendar(editor, "city", [:tue, :thu])
    offer(editor, "card", 14, [shown("birth")])
    offer(
      editor,
      "passport",
      20,
      [mailed("birth")],
      agency: "state",
      return_days: 5,
      waits_in: :open_days,
    )
    ann = open_case(
      "ann",
      if each(true, false) { ["card", "passport"] } else { ["passport", "card"] },
    )
    birth = add_paper(ann, "birth")
    expect ann.get("/case/plan").text_at("status") == "wait"
    expect steps_of(ann) == ["card 4 to 18 (last 4)", "passport 4 to 32"]

    expect apply(ann, "state", "passport", [birth]).text_at("due_on") == "2027-04-02"
    expect ann.get("/case").text_at("papers.0.away.due_on") == "2027-03-12"
    expect steps_of(ann) == ["card 11 to 25"]
  })
}

test "a proof that goes stale over a closure is missing, unless another office opens in time" {
  on_friday(editor => {
    offer(editor, "card", 14, [shown("bill", 60)])
    ann = open_case("ann", ["card"])
    _ = add_paper(ann, "bill", issued: -57)
    set_calendar(editor, "city", weekdays, closed: [(0, 0)])
    expect ann.get("/case/plan").text_at("status") == "wait"
    expect steps_of(ann) == ["card 3 to 17 (last 3)"]

    set_calendar(editor, "city", weekdays, closed: [(0, 3)])
    expect lacks_only(ann, "bill")

    set_calendar(editor, "county", [:sat])
    offer(editor, "card", 30, [shown("bill", 60)], agency: "county")
    expect steps_of(ann) == ["card 1 to 31 (last 1)"]
    expect ann.get("/case/plan").text_at("next.agency") == "county"
  })
}

test "two offices' days have to fall close enough together, and a long closure only delays them" {
  on_friday(editor => {
    set_calendar(editor, "shelter", [:mon])
    set_calendar(editor, "city", [:thu])
    offer(editor, "letter", 0, [], agency: "shelter")
    offer(editor, "card", 14, [shown("letter", 2)])
    ann = open_case("ann", ["card"])
    expect lacks_only(ann, "letter")

    offer(editor, "card", 14, [shown("letter", 3)])
    expect steps_of(ann) == ["letter 3 to 3", "card 6 to 20 (last 6)"]

    set_calendar(editor, "city", [:thu], closed: [(-4, 301)])  // through 31 December
    expect steps_of(ann) == ["letter 304 to 304", "card 307 to 321 (last 307)"]

    set_calendar(editor, "city", [:thu], closed: [(-4, 26_599)])  // through 2099
    expect steps_of(ann) == ["letter 26603 to 26603", "card 26606 to 26620 (last 26606)"]
  })
}

// ---- Recorded applications

test "an application on a closed day is recorded, with a warning unless any day will do" {
  on_friday(editor => {
    offer(editor, "birth", 0, [], waits_in: :open_days)
    ann = open_case("ann", ["card"])
    (sunday, monday) = (-5, -4)
    for recorded in [
      apply(ann, "city", "birth", [], on: sunday),
      apply(ann, "city", "birth", [], kept: [], on: sunday),
    ] {
      expect recorded.status() == 201 and recorded.text_at("warning") == "office_closed"
      expect recorded.text_at("due_on") == "2027-03-01"
    }

    with_photo = apply(ann, "city", "birth", [add_paper(ann, "photo")], kept: [], on: sunday)
    expect with_photo.status() == 201 and with_photo.text_at("warning") == "not_accepted"
    on_monday = apply(ann, "city", "birth", [], on: monday)
    expect not on_monday.contains("warning") and on_monday.text_at("due_on") == "2027-03-01"

    offer(editor, "birth", 2, [], any_day: true, waits_in: :open_days)
    by_post = apply(ann, "city", "birth", [], on: sunday)
    expect by_post.status() == 201 and not by_post.contains("warning")
    expect by_post.text_at("due_on") == "2027-03-02"
  })
}

test "an application's dates go by the calendar when it's recorded, past closures included" {
  on_friday(editor => {
    set_calendar(editor, "city", weekdays, closed: [(5, 6), (-3, -2)])
    offer(editor, "passport", 10, [mailed("birth")], return_days: 3, waits_in: :open_days)
    ann = open_case("ann", ["passport"])
    birth = add_paper(ann, "birth")
    kept: List<Text>? = if each(true, false) { [birth] } else { none }
    expect apply(ann, "city", "passport", [birth], kept, on: -4).status() == 201  // on Monday

    set_calendar(editor, "city", [:sun])
    case = ann.get("/case")
    expect case.text_at("applications.0.due_on") == "2027-03-19"
    expect case.text_at("papers.0.away.due_on") == "2027-03-08"
  })
}

test "a change of calendar moves every plan at once, but no recorded application" {
  on_friday(editor => {
    offer(editor, "birth", 5, [], waits_in: :open_days)
    set_calendar(editor, "city", weekdays, closed: [(5, 6)])
    (ann, bo, cal) = (open_case("ann", ["birth"]), open_case("bo", ["birth"]), sign_up("cal"))
    followed = "{follow(cal, bo)}/plan"
    expect steps_of(ann) == ["birth 0 to 11"]
    expect cal.get(followed).text_at("next.expected_on") == "2027-03-16"
    expect apply(ann, "city", "birth", []).text_at("due_on") == "2027-03-16"

    set_calendar(editor, "city", weekdays)
    plan = ann.get("/case/plan")
    expect plan.text_at("wanted.0.status") == "on_its_way"
    expect plan.text_at("wanted.0.expected_on") == "2027-03-16"
    expect steps_of(bo) == ["birth 0 to 7"]
    expect cal.get(followed).text_at("next.expected_on") == "2027-03-12"
  })
}

test "an application that races a change of calendar takes all its dates from one of the two" {
  on_friday(editor => {
    offer(editor, "passport", 2, [mailed("birth")], return_days: 1, waits_in: :open_days)
    ann = open_case("ann", ["passport"])
    birth = add_paper(ann, "birth")
    statuses = simulate(only: [], () => tasks.map_index(2, i => {
      if i == 0 {
        editor.put("/agencies/city/calendar", `{"open_on":["fri"]}`).status()
      } else {
        apply(ann, "city", "passport", [birth]).status()
      }
    }))

    expect statuses == [200, 201]
    case = ann.get("/case")
    dates = "{case.text_at("papers.0.away.due_on")} {case.text_at("applications.0.due_on")}"
    expect dates == "2027-03-08 2027-03-09" or dates == "2027-03-12 2027-03-19"
  })
}
