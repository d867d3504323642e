// The last day on which a step can be taken. In each scene, day 0 is Friday 5 March.
import server/scenarios { TestClient }
import ../catalog { Proof }
import ../samples { mailed, shown }
import ./residents { add_paper, apply, follow, open_case, steps_of }
import ./setup { every_day, from_today, offer, on_friday, set_calendar, sign_up, weekdays }

with scenarios

// Ann wants a card, which takes those proofs.
fn want_card(editor: TestClient, take proofs: List<Proof>) -> TestClient {
  offer(editor, "card", 14, proofs)
  open_case("ann", ["card"])
}

test "a step's last day is the last that its proof is recent enough, which may be today" {
  on_friday(editor => {
    ann = want_card(editor, [shown("bill", 60)])
    (issued, last_day) = each((-49, 11), (-60, 0))
    _ = add_paper(ann, "bill", issued)
    expect steps_of(ann) == ["card 0 to 14 (last {last_day})"]
    plan = ann.get("/case/plan")
    expect plan.text_at("status") == "apply_now"
      and plan.text_at("next.last_day") == "{from_today(last_day)}"
  })
}

test "the first proof to go stale sets the last day" {
  on_friday(editor => {
    ann = want_card(editor, [shown("bill", 60), shown("passport")])
    (expires, last_day) = each((5, 5), (117, 11))
    _ = add_paper(ann, "bill", issued: -49)
    _ = add_paper(ann, "passport", expires: expires)
    expect steps_of(ann) == ["card 0 to 14 (last {last_day})"]
  })
}

test "for a last day, what an earlier step brings is dated the day that it arrives" {
  on_friday(editor => {
    offer(editor, "birth", 10, [])
    ann = want_card(editor, [shown("birth", 30)])
    expect steps_of(ann) == ["birth 0 to 10", "card 10 to 24 (last 40)"]

    offer(editor, "birth", 10, [], valid_days: 7)
    expect steps_of(ann) == ["birth 0 to 10", "card 10 to 24 (last 17)"]
  })
}

test "for a last day, a pending document is dated the day that it's due, even if it's late" {
  on_friday(editor => {
    offer(editor, "birth", 10, [])
    ann = want_card(editor, [shown("birth", 30)])
    (applied, last_day) = each((-7, 33), (-14, 26))
    expect apply(ann, "city", "birth", [], on: applied).status() == 201
    expect steps_of(ann) == ["card 3 to 17 (last {last_day})"]
  })
}

test "a step whose proof never goes stale has no last day" {
  on_friday(editor => {
    ann = want_card(editor, [shown("birth")])
    _ = add_paper(ann, "birth")
    expect steps_of(ann) == ["card 0 to 14"]
    expect not ann.get("/case/plan").contains("last_day")
  })
}

test "a mailed proof's last day follows the catalog, in the caseworker's view too" {
  on_friday(editor => {
    (ann, cal) = (want_card(editor, [mailed("bill", 60)]), sign_up("cal"))
    followed = "{follow(cal, ann)}/plan"
    _ = add_paper(ann, "bill", issued: -49)
    expect steps_of(ann) == ["card 0 to 14 (last 11)"]

    offer(editor, "card", 14, [mailed("bill", 55)])
    expect steps_of(ann) == ["card 0 to 14 (last 6)"]
    expect cal.get(followed).body == ann.get("/case/plan").body
  })
}

test "a last day is one that the office is open, unless any day will do" {
  on_friday(editor => {
    ann = want_card(editor, [shown("passport")])
    _ = add_paper(ann, "passport", expires: 9)  // a Sunday
    expect steps_of(ann) == ["card 0 to 14 (last 7)"]

    set_calendar(editor, "city", weekdays, closed: [(3, 7)])  // all of next week
    expect steps_of(ann) == ["card 0 to 14 (last 0)"]

    offer(editor, "card", 14, [shown("passport")], any_day: true)
    expect steps_of(ann) == ["card 0 to 14 (last 9)"]
  })
}

// ---- When a later step mails a proof

// Ann wants a card and then a visa. She holds a passport, which the card takes with her bill.
fn want_card_and_visa(editor: TestClient, bill_expires: Int?) -> TestClient {
  offer(editor, "card", 14, [shown("passport"), shown("bill")])
  set_calendar(editor, "state", every_day)
  ann = open_case("ann", ["card", "visa"])
  _ = add_paper(ann, "passport")
  _ = add_paper(ann, "bill", issued: -4, expires: bill_expires)
  ann
}

test "a later step that mails a proof cuts short the last day, and keeps its own" {
  on_friday(editor => {
    offer(editor, "card", 14, [shown("bill", 60)])
    offer(editor, "passport", 60, [mailed("bill", 55)])
    ann = open_case("ann", ["passport", "card"])
    _ = add_paper(ann, "bill", issued: -49)
    expect steps_of(ann) == ["card 0 to 14 (last 0)", "passport 0 to 60 (last 6)"]
  })
}

test "a last day is no later than a later step that mails one of its proofs" {
  on_friday(editor => {
    set_calendar(editor, "city", every_day)
    ann = want_card_and_visa(editor, if each(true, false) { 30 } else { none })
    offer(editor, "visa", 14, [mailed("passport")], agency: "state", return_days: 90)
    expect steps_of(ann) == ["card 0 to 14 (last 0)", "visa 0 to 14"]
  })
}

test "a last day that a later step sets is an open one too, unless any day will do" {
  on_friday(editor => {
    ann = want_card_and_visa(editor, 30)
    offer(editor, "birth", 9, [], agency: "state")
    offer(
      editor,
      "visa",
      14,
      [mailed("passport"), shown("birth")],
      agency: "state",
      return_days: 90,
    )
    expect steps_of(ann) == ["card 0 to 14 (last 7)", "birth 0 to 9", "visa 9 to 23"]

    offer(editor, "card", 14, [shown("passport"), shown("bill")], any_day: true)
    expect steps_of(ann) == ["card 0 to 14 (last 9)", "birth 0 to 9", "visa 9 to 23"]

    offer(editor, "visa", 14, [shown("passport"), shown("birth")], agency: "state")
    expect steps_of(ann) == ["card 0 to 14 (last 30)", "birth 0 to 9", "visa 9 to 23"]
  })
}
