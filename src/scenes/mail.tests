// What a plan says while mail is due or overdue.
import json
import server/scenarios { TestClient, day, wait }
import ../samples { mailed, shown }
import ./residents { add_paper, apply, deliver, follow, open_case, refuse, steps_of }
import ./setup { from_today, offer, sign_up, with_catalog, with_city }

with scenarios

// Ann wants a card, which takes a recent letter and a birth certificate that she has applied for.
// Returns that application's id too.
fn await_certificate(editor: TestClient, days_ago: Int, letter_age: Int) -> (TestClient, Text) {
  offer(editor, "birth", 40, [])
  offer(editor, "letter", 0, [])
  offer(editor, "card", 14, [shown("birth"), shown("letter", 30)])
  ann = open_case("ann", ["card"])
  _ = add_paper(ann, "letter", issued: -letter_age)
  (ann, apply(ann, "city", "birth", [], on: -days_ago).text_at("id"))
}

// An entry of a plan's `due`, as JSON. `kind` is "paper" or "application".
fn due(kind: Str, id: Str, document: Str, on: Int) -> Text {
  json.object().put(kind, id).put("document", document).put("due_on", from_today(on)).finish()
}

test "a resident checks the mail before paying for a proof that today's delivery would save" {
  with_city(editor => {
    (ann, for_birth) = await_certificate(editor, days_ago: 40, letter_age: 30)
    morning = ann.get("/case/plan")
    expect morning.text_at("status") == "check_mail"
    expect steps_of(ann) == ["letter 0 to 0", "card 1 to 15 (last 30)"]
    expect morning.text_at("next.issues") == "letter"
    expect morning.json_at("due") == "[{due("application", for_birth, "birth", 0)}]"

    expect deliver(ann, for_birth).status() == 201
    plan = ann.get("/case/plan")
    expect plan.text_at("status") == "apply_now" and steps_of(ann) == ["card 0 to 14 (last 0)"]
    expect plan.json_at("due") == "[]"
  })
}

test "mail that's only overdue doesn't hold up an application" {
  with_city(editor => {
    (ann, for_birth) = await_certificate(editor, days_ago: 41, letter_age: 30)
    plan = ann.get("/case/plan")
    expect plan.text_at("status") == "apply_now"
    expect steps_of(ann) == ["letter 0 to 0", "card 1 to 15 (last 30)"]
    expect plan.json_at("due") == "[{due("application", for_birth, "birth", -1)}]"
  })
}

test "with no step today, a resident is told to wait, though something is due" {
  with_city(editor => {
    (ann, for_birth) = await_certificate(editor, days_ago: 40, letter_age: 10)
    plan = ann.get("/case/plan")
    expect plan.text_at("status") == "wait" and steps_of(ann) == ["card 1 to 15 (last 20)"]
    expect plan.json_at("due") == "[{due("application", for_birth, "birth", 0)}]"
  })
}

test "lost mail holds a plan up until its application is deleted" {
  with_city(editor => {
    offer(editor, "birth", 3, [])
    offer(editor, "card", 14, [shown("birth")])
    ann = open_case("ann", ["card"])
    lost = apply(ann, "city", "birth", [], on: -400).text_at("id")
    held_up = ann.get("/case/plan")
    expect held_up.text_at("status") == "wait" and steps_of(ann) == ["card 1 to 15"]
    expect held_up.json_at("due") == "[{due("application", lost, "birth", -397)}]"

    expect ann.delete("/case/applications/{lost}").status() == 204
    plan = ann.get("/case/plan")
    expect plan.text_at("status") == "apply_now" and plan.json_at("due") == "[]"
    expect steps_of(ann) == ["birth 0 to 3", "card 3 to 17"]
  })
}

test "a resident checks the mail before sending off an original that a greater goal may need today" {
  with_city(editor => {
    offer(editor, "birth", 40, [])
    offer(editor, "card", 14, [shown("birth"), shown("photo"), shown("bill", 60)])
    offer(editor, "passport", 60, [mailed("photo")])
    ann = open_case("ann", ["card", "passport"])
    _ = add_paper(ann, "photo")
    _ = add_paper(ann, "bill", issued: -60)
    for_birth = apply(ann, "city", "birth", [], on: -45).text_at("id")
    morning = ann.get("/case/plan")
    expect morning.text_at("status") == "check_mail" and steps_of(ann) == ["passport 0 to 60"]
    expect morning.text_at("wanted.0.status") == "awaits_delivery"

    expect deliver(ann, for_birth).status() == 201
    plan = ann.get("/case/plan")
    expect plan.text_at("status") == "apply_now"
    expect steps_of(ann) == ["card 0 to 14 (last 0)", "passport 0 to 60"]
  })
}

test "a resident isn't told that there's no route while they wait for the day's mail" {
  with_catalog(() => {
    ann = open_case("ann", ["identity"])

    // The bill will be 60 days old on the day that the birth certificate is due, or two days later.
    days = each(10, 12)
    _ = add_paper(ann, "bill", issued: days - 60)
    for_birth = apply(ann, "registry", "copy", [add_paper(ann, "hospital")]).text_at("id")
    expect ann.get("/case/plan").text_at("next.apply_on") == "2027-03-11"

    wait(day * days)
    morning = ann.get("/case/plan")
    expect morning.text_at("status") == "wait" and morning.int_at("steps.size") == 0
    expect morning.text_at("wanted.0.status") == "awaits_delivery"
    expect morning.text_at("wanted.0.missing.0.document") == "bill"

    if each(true, false) {
      expect deliver(ann, for_birth, issued: 10 - days).status() == 201
      expect ann.get("/case/plan").text_at("status") == "apply_now"
    } else {
      wait(day)
      too_late = ann.get("/case/plan")
      expect too_late.text_at("status") == "blocked"
      expect too_late.text_at("wanted.0.status") == "no_route"
    }
  })
}

test "what's due is listed oldest first, then papers first, then in the case's order" {
  with_city(editor => {
    offer(editor, "letter", 0, [])
    offer(editor, "passport", 10, [])
    (ann, cal) = (open_case("ann", ["letter"]), sign_up("cal"))
    followed = "{follow(cal, ann)}/plan"
    [photo, bill, birth, card] = ["photo", "bill", "birth", "card"].map(
      document => add_paper(ann, document)
    ) else panic("there are four")

    first =
      apply(ann, "city", "passport", [bill, photo], kept: [bill, photo], on: -10).text_at("id")
    second = apply(ann, "city", "passport", [], on: -10).text_at("id")
    oldest = apply(ann, "city", "passport", [], on: -13).text_at("id")
    refused = apply(ann, "city", "passport", [birth], kept: [birth], on: -12).text_at("id")
    expect refuse(ann, refused).status() == 200

    // It's due tomorrow.
    expect apply(ann, "city", "passport", [card], kept: [card], on: -9).status() == 201

    listed = [
      due("application", oldest, "passport", -3),
      due("paper", birth, "birth", -2),
      due("paper", photo, "photo", 0),
      due("paper", bill, "bill", 0),
      due("application", first, "passport", 0),
      due("application", second, "passport", 0),
    ]

    expect ann.get("/case/plan").json_at("due") == "[{listed.join(",")}]"
    expect cal.get(followed).body == ann.get("/case/plan").body

    // A return that's due today holds up an application too, whatever it's of.
    for id in [first, second] { expect deliver(ann, id).status() == 201 }
    for id in [photo, bill] {
      expect ann.get("/case/plan").text_at("status") == "check_mail"
      expect ann.post("/case/papers/{id}/return", "").status() == 204
    }

    plan = ann.get("/case/plan")
    expect plan.text_at("status") == "apply_now"
    expect plan.json_at("due") == "[{listed[..2].join(",")}]"
  })
}
