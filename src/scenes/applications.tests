// Recording applications, and the originals that are mailed with them.
import json
import tasks
import server/scenarios { TestClient, day, kill, start, wait }
import ../samples { mailed, shown }
import ./residents { add_paper, apply, deliver, open_case, refuse, steps_of }
import ./setup { error_of, from_today, offer, with_catalog, with_city }

with scenarios

test "an application needs papers that the office would accept on its date" {
  with_catalog(() => {
    ann = open_case("ann", ["identity"])
    (birth, bill) = (add_paper(ann, "birth", issued: -2), add_paper(ann, "bill", issued: -61))
    expect error_of(apply(ann, "police", "card", [birth])) == "409 not_accepted"
    expect error_of(apply(ann, "police", "card", [birth, birth])) == "409 not_accepted"
    expect error_of(apply(ann, "police", "card", [birth, bill])) == "409 paper_not_valid"

    for (on, status) in [(1, 400), (-3, 409), (-1, 201)] {
      expect apply(ann, "police", "card", [birth, bill], on: on).status() == status
    }

    expect ann.get("/case/plan").text_at("wanted.0.expected_on") == "2027-03-05"
  })
}

test "a `mailed` of null is the same as none" {
  with_city(editor => {
    offer(editor, "card", 14, [mailed("bill", 30)])
    ann = open_case("ann", ["card"])
    [too_old, recorded] = [31, 30].map(age => {
      papers: List<Text> = [add_paper(ann, "bill", issued: -age)]
      body = json.object().put("agency", "city").put("procedure", "card").put("papers", papers)
      ann.post("/case/applications", body.raw("mailed", "null").finish())
    }) else panic("there are two")

    expect error_of(too_old) == "409 paper_not_valid"
    expect recorded.status() == 201 and not recorded.contains("warning")
    case = ann.get("/case")
    expect not case.json_at("papers.0").contains("away")
    expect case.text_at("papers.1.away.due_on") == "{from_today(14)}"
  })
}

test "a mailed original can't be used or planned on until it's marked as returned" {
  with_catalog(() => {
    ann = open_case("ann", ["birth"])
    hospital = add_paper(ann, "hospital")
    application = apply(ann, "registry", "copy", [hospital]).text_at("id")
    expect ann.delete("/case/applications/{application}").status() == 204
    expect ann.get("/case/plan").text_at("next.apply_on") == "2027-03-15"

    wait(day * 20)
    expect ann.get("/case").json_at("papers.0.away.is_overdue") == "true"
    expect ann.get("/case/plan").text_at("next.apply_on") == "2027-03-22"
    expect error_of(apply(ann, "registry", "copy", [hospital])) == "409 paper_away"

    expect ann.post("/case/papers/{hospital}/return", "").status() == 204
    expect ann.get("/case/plan").text_at("next.apply_on") == "2027-03-21"
  })
}

test "when two requests mail the same original, only one succeeds" {
  with_catalog(() => {
    ann = open_case("ann", ["identity"])
    hospital = add_paper(ann, "hospital")
    vouched_for = each(0..=2)
    statuses = simulate(only: [], () => {
      tasks.map_index(2, i => {
        kept: List<Text>? = if i < vouched_for { [hospital] } else { none }
        apply(ann, "registry", "copy", [hospital], kept).status()
      })
    })

    expect statuses.sorted() == [201, 409]
  })
}

// This runs many times, with a crash, a power loss or a failing disk at each write in turn.
test "whatever fails, an application and its mailed original are saved together, and once" {
  with_catalog(() => {
    ann = open_case("ann", ["identity"])
    hospital = add_paper(ann, "hospital")
    retrying = ann.with_header("idempotency-key", "first")
    reply = simulate(() => apply(retrying, "registry", "copy", [hospital]))

    case = ann.get("/case")
    is_saved = case.int_at("applications.size") == 1
    expect case.contains(`"away"`) == is_saved
    if reply.end is :status(201) { expect is_saved }

    expect apply(retrying, "registry", "copy", [hospital]).status() == 201
    expect ann.get("/case").int_at("applications.size") == 1
  })
}

// ---- Recording what really happened

// Ann wants a passport and a card, and each takes her one birth certificate. Returns its id too.
fn share_one_certificate(editor: TestClient) -> (TestClient, Text) {
  offer(editor, "passport", 60, [mailed("birth")])
  offer(editor, "card", 14, [shown("birth")])
  ann = open_case("ann", ["passport", "card"])
  (ann, add_paper(ann, "birth"))
}

test "an original that was mailed before its procedure changed is waited for" {
  with_city(editor => {
    (ann, birth) = share_one_certificate(editor)
    offer(editor, "passport", 60, [mailed("birth"), shown("photo")])
    expect error_of(apply(ann, "city", "passport", [birth], on: -1)) == "409 not_accepted"

    recorded = apply(ann, "city", "passport", [birth], kept: [birth], on: -1)
    expect recorded.status() == 201 and recorded.text_at("warning") == "not_accepted"
    plan = ann.get("/case/plan")
    expect plan.text_at("status") == "wait" and plan.text_at("wanted.0.status") == "on_its_way"
    expect steps_of(ann) == ["card 59 to 73"]
  })
}

test "a visit can be recorded after the mailing of a paper that was shown there" {
  with_city(editor => {
    (ann, birth) = share_one_certificate(editor)
    expect apply(ann, "city", "passport", [birth], on: -10).status() == 201
    expect error_of(apply(ann, "city", "card", [birth], on: -12)) == "409 paper_away"
    expect error_of(apply(ann, "city", "card", [birth], kept: [birth], on: -12)) == "409 paper_away"

    recorded = apply(ann, "city", "card", [birth], kept: [], on: -12)
    expect recorded.status() == 201 and recorded.text_at("warning") == "paper_away"
    expect ann.get("/case").text_at("papers.0.away.due_on") == "{from_today(50)}"
    plan = ann.get("/case/plan")
    expect steps_of(ann).is_empty()
    expect plan.text_at("wanted.0.status") == "on_its_way"
    expect plan.text_at("wanted.1.status") == "on_its_way"
  })
}

test "an original that the office kept is away, though the catalog says that it's only shown" {
  with_city(editor => {
    (ann, birth) = share_one_certificate(editor)
    photo = add_paper(ann, "photo")
    before = ann.get("/case").body
    expect apply(ann, "city", "card", [birth], kept: [photo], on: 0).status() == 400
    expect ann.get("/case").body == before

    recorded = apply(ann, "city", "card", [birth], kept: [birth], on: 0)
    expect recorded.status() == 201 and not recorded.contains("warning")
    plan = ann.get("/case/plan")
    expect steps_of(ann) == ["passport 14 to 74"] and plan.json_at("due") == "[]"
  })
}

test "the warning is the first objection, in the order of the office's own list" {
  with_city(editor => {
    (ann, birth) = share_one_certificate(editor)
    bill = add_paper(ann, "bill", issued: -61)
    expect apply(ann, "city", "passport", [birth]).status() == 201

    // The certificate is away, and the bill is too old.
    for (asked, code) in [
      ([shown("birth"), shown("bill", 60)], "paper_away"),
      ([shown("bill", 60), shown("birth")], "paper_not_valid"),
      ([shown("bill", 60), shown("photo")], "not_accepted"),
    ] {
      offer(editor, "card", 14, copy asked[..])
      expect error_of(apply(ann, "city", "card", [birth, bill])) == "409 {code}"
      expect apply(ann, "city", "card", [birth, bill], kept: []).text_at("warning") == code
      expect error_of(apply(ann, "city", "card", [birth, bill], kept: [birth])) == "409 paper_away"
    }
  })
}

test "vouching for an application that makes no sense changes nothing" {
  with_city(editor => {
    (ann, birth) = share_one_certificate(editor)
    second_copy = add_paper(ann, "birth", issued: 0)
    var eleven = List<Text>()
    for i in 0..11 {
      _ = editor.put("/documents/{i}", `{"name":"A document"}`)
      eleven.push(add_paper(ann, "{i}"))
    }

    before = ann.get("/case").body
    for reply in [
      apply(ann, "city", "card", [birth], kept: [birth, birth]),
      apply(ann, "city", "card", [birth], kept: ["unknown"]),
      apply(ann, "city", "card", [birth, birth], kept: []),
      apply(ann, "city", "card", [birth, second_copy], kept: [birth]),
      apply(ann, "city", "card", eleven, kept: []),
    ] {
      expect error_of(reply) == "400 bad_papers"
    }

    for (procedure, on, paper, status) in [
      ("card", 0, "unknown", 404),
      ("withdrawn", 0, birth[..], 400),
      ("card", 1, birth[..], 400),
    ] {
      plain = apply(ann, "city", procedure, [paper], on: on)
      expect plain.status() == status
      expect apply(ann, "city", procedure, [paper], kept: [paper], on: on).body == plain.body
    }

    expect ann.get("/case").body == before
    expect apply(ann, "city", "card", copy eleven[..10], kept: copy eleven[..10]).status() == 201
  })
}

test "an application that was vouched for is made once, and ends like any other" {
  with_city(editor => {
    (ann, birth) = share_one_certificate(editor)
    photo = add_paper(ann, "photo")
    retrying = ann.with_header("idempotency-key", "first")
    recorded = apply(retrying, "city", "passport", [photo, birth], kept: [photo])
    expect recorded.json_at("proofs") == `["birth","photo"]`
    expect recorded.text_at("due_on") == "{from_today(60)}" and recorded.json_at("fee") == "10.00"

    kill()
    start([])
    expect apply(retrying, "city", "passport", [photo, birth], kept: [photo]).body == recorded.body
    expect steps_of(ann) == ["card 0 to 14"]

    // A refusal is of what was handed in, which includes the catalog's own combination.
    id = recorded.text_at("id")
    (ending, passport) =
      each(("delivered", "in_hand"), ("refused", "no_route"), ("deleted", "planned"))
    match ending {
      "delivered" => expect deliver(ann, id).status() == 201
      "refused" => expect refuse(ann, id).status() == 200
      else => expect ann.delete("/case/applications/{id}").status() == 204
    }

    expect ann.get("/case/plan").text_at("wanted.0.status") == passport
    expect ann.get("/case").text_at("papers.1.away.due_on") == "{from_today(60)}"
  })
}
