// These tests run the real server on a simulated network, disk and clock.
import json
import tasks
import server/access_test { Customer }
import server/request_search
import server/scenarios { TestClient, anonymous, day, wait }
import server/two_worlds
import ./catalog { Proof }
import ./samples { mailed, shown }
import ./scenes/residents {
  accept, add_paper, apply, deliver, follow, invite, lacks_only, open_case, papers_of, refuse,
  steps_of, want,
}
import ./scenes/setup {
  birth_copy, editor_of, every_day, from_today, identity_card, log_in, new_editor, offer, on_friday,
  set_calendar, sign_up, two_days_off, weekdays, with_catalog, with_city,
}

test "the plan names what's missing, and then the way around the circle" with scenarios {
  with_catalog(() => {
    ann = open_case("ann", ["identity"])
    _ = add_paper(ann, "bill", issued: -9)
    stuck = ann.get("/case/plan")
    expect stuck.text_at("status") == "blocked" and stuck.text_at("wanted.0.status") == "no_route"
    expect stuck.int_at("wanted.0.missing.size") == 1
    expect stuck.text_at("wanted.0.missing.0.document") == "hospital"

    hospital = add_paper(ann, "hospital")
    plan = ann.get("/case/plan")
    expect plan.text_at("status") == "apply_now" and plan.json_at("total_fee") == "45.50"
    expect plan.text_at("next.procedure_name") == "Certified copy"
    expect plan.text_at("next.proofs.0.paper") == hospital
    expect plan.text_at("steps.1.apply_on") == "2027-03-11"
    expect plan.int_at("steps.1.proofs.0.step") == 0
    expect plan.text_at("wanted.0.expected_on") == "2027-03-16"
  })
}

test "the plan follows the calendar and the catalog" with scenarios {
  with_catalog(() => {
    police = editor_of("police")
    ann = open_case("ann", ["identity"])
    _ = add_paper(ann, "birth")
    _ = add_paper(ann, "bill", issued: -60)
    expect ann.get("/case/plan").text_at("next.issues") == "identity"

    wait(day)
    expect ann.get("/case/plan").int_at("wanted.0.missing.0.max_age_days") == 60

    expect police.put("/agencies/police/procedures/card", identity_card.replace("60", "90"))
        .status()
      == 200
    expect ann.get("/case/plan").text_at("next.apply_on") == "2027-03-02"

    expect police.delete("/agencies/police/procedures/card").status() == 204
    expect ann.get("/case/plan").text_at("wanted.0.missing.0.document") == "identity"
  })
}

test "a wanted document is in hand through the day that it expires" with scenarios {
  with_catalog(() => {
    ann = open_case("ann", ["identity"])
    _ = add_paper(ann, "identity", expires: 0)
    expect ann.get("/case/plan").text_at("status") == "done"
    wait(day)
    expect ann.get("/case/plan").text_at("status") == "blocked"
  })
}

test "a resident follows the plan to the end, through a late delivery" with scenarios {
  with_catalog(() => {
    ann = open_case("ann", ["identity"])
    (bill, hospital) = (add_paper(ann, "bill", issued: -9), add_paper(ann, "hospital"))
    for_birth = apply(ann, "registry", "copy", [hospital]).text_at("id")
    waiting = ann.get("/case/plan")
    expect waiting.text_at("status") == "wait" and waiting.text_at("next.apply_on") == "2027-03-11"
    expect waiting.text_at("next.proofs.0.application") == for_birth

    wait(day * 12)
    expect ann.get("/case").json_at("applications.0.is_overdue") == "true"
    expect ann.get("/case/plan").text_at("next.apply_on") == "2027-03-14"

    birth = deliver(ann, for_birth, issued: -4).text_at("id")
    expect deliver(ann, for_birth, issued: -4).status() == 409
    expect ann.get("/case/plan").text_at("status") == "apply_now"

    for_card = apply(ann, "police", "card", [bill, birth]).text_at("id")
    expect ann.get("/case/plan").text_at("wanted.0.status") == "on_its_way"
    expect deliver(ann, for_card).status() == 201
    expect ann.get("/case/plan").text_at("status") == "done"
  })
}

test "an invited caseworker sees the case and its plan, until they're removed" with scenarios {
  with_catalog(() => {
    (ann, cal, bo) = (open_case("ann", ["identity"]), sign_up("cal"), sign_up("bo"))
    bill = add_paper(ann, "bill", issued: -9)
    path = follow(cal, ann)
    expect cal.get("/following").text_at("residents.0.name") == "ann"
    expect cal.get(path).body == ann.get("/case").body
    expect cal.get("{path}/plan").body == ann.get("/case/plan").body
    expect cal.delete("/case/papers/{bill}").status() == 404
    expect bo.get(path).status() == 404 and log_in("root").get("{path}/plan").status() == 404

    expect cal.get("/case/caseworkers").int_at("caseworkers.size") == 0
    expect cal.put("/case/not-held/birth", "").status() == 404

    spare_code = invite(ann)
    cal_id = ann.get("/case/caseworkers").text_at("caseworkers.0.id")
    expect ann.delete("/case/caseworkers/{cal_id}").status() == 204
    expect accept(cal, spare_code).status() == 404
    expect cal.get(path).status() == 404 and cal.get("{path}/plan").status() == 404
  })
}

test "a code works once, for a week, unless it's replaced or canceled" with scenarios {
  with_catalog(() => {
    (ann, cal, bo) = (open_case("ann", ["identity"]), sign_up("cal"), sign_up("bo"))
    (replaced, canceled) = (invite(ann), invite(ann))
    expect accept(cal, replaced).status() == 404 and accept(ann, canceled).status() == 409
    expect ann.delete("/case/invitation").status() == 204 and accept(cal, canceled).status() == 404

    expired = invite(ann)
    wait(day * 7)
    expect accept(cal, expired).status() == 404

    (code, rivals) = (invite(ann), [cal, bo])
    statuses = simulate(only: [], () => tasks.map_index(2, i => accept(rivals[i], code).status()))
    expect statuses.sorted() == [201, 404]
  })
}

test "following ends when either side leaves, and doesn't carry over to a new case" with scenarios {
  with_catalog(() => {
    (ann, cal) = (open_case("ann", ["identity"]), sign_up("cal"))
    path = follow(cal, ann)
    (resident_leaves, leaving) =
      each((true, "/case"), (true, "/me"), (false, "/me"), (false, path[..]))
    (leaver, other) = if resident_leaves { (ann, cal) } else { (cal, ann) }
    expect leaver.delete(leaving).status() == 204

    wait(1s)
    _ = ann.put("/case", `{"wanted":["birth"]}`)
    expect other.get("/following").int_at("residents.size") == 0
    expect other.get("/case/caseworkers").int_at("caseworkers.size") == 0
  })
}

// A customer is a resident and their caseworkers. This goes through each stage of a case, so that
// the tests below have a request that works for each route.
fn set_up_customer(name: Str) -> Customer {
  (resident, caseworker, former) =
    (open_case(name, ["identity"]), sign_up("{name}-cal"), sign_up("{name}-fay"))
  _ = accept(former, invite(resident))
  former_id = resident.get("/case/caseworkers").text_at("caseworkers.0.id")
  followed = follow(caseworker, resident)
  for path in ["/following", followed, "{followed}/plan"] { _ = caseworker.get(path) }
  _ = invite(resident)

  hospital = add_paper(resident, "hospital")
  refused = apply(resident, "registry", "copy", [hospital]).text_at("id")
  _ = refuse(resident, refused, json.object().put("reason", "{name} forgot to sign").finish())
  _ = resident.post("/case/papers/{hospital}/return", "")
  _ = deliver(resident, apply(resident, "registry", "copy", [hospital]).text_at("id"))
  _ = resident.post("/case/papers/{hospital}/return", "")
  _ = apply(resident, "registry", "copy", [hospital])
  papers = ["birth", "bill"].map(document => add_paper(resident, document, issued: 0))
  _ = apply(resident, "police", "card", papers)
  _ = apply(resident, "police", "card", papers, kept: papers)
  _ = resident.put("/case/not-held/library", "")

  Customer {
    people: [resident, caseworker],
    leavers: [(former, resident.new_request("DELETE", "/case/caseworkers/{former_id}", ""))],
  }
}

test "each route keeps residents apart" with scenarios {
  set_time_limit(5m)
  access_test.run(with_catalog, set_up_customer, [
    // The catalog is public, and the scenes above test who may change it.
    :untested("/agencies/*"),
    :untested("/documents/*"),
    :shared_input("POST /following", "code"),
    // A former caseworker may open a case of their own, and these routes then work on that one.
    :outlives_removal("PUT /case/not-held/:document"),
    :outlives_removal("GET /case/caseworkers"),
  ])
}

test "no sequence of requests breaks a rule" (seed: request_search.Seed) with scenarios {
  set_time_limit(5m)
  request_search.run(with_catalog, seed, name => {
    // The search also edits the catalog while cases are under way.
    (root, editor) = (log_in("root"), new_editor(name))
    _ = editor.put("/documents/{name}", `{"name":"A document"}`)
    _ = editor.put("/agencies/{name}/procedures/copy", birth_copy)
    _ = editor.delete("/agencies/{name}/procedures/copy")
    _ = editor.put("/agencies/{name}/procedures/card", identity_card)
    _ = editor.put("/agencies/{name}/calendar", two_days_off)
    _ = root.put("/agencies/{name}/editors/root", "")
    _ = root.delete("/agencies/{name}/editors/root")
    Customer { ..set_up_customer(name), staff: [root, editor] }
  })
}

test "nobody else can tell what papers Ann holds" with scenarios {
  two_worlds.run(with_catalog, worlds => {
    (ann, bo) = (open_case("ann", ["identity"]), open_case("bo", ["identity"]))
    hospital = add_paper(bo, "hospital")
    _ = worlds.secretly(
      owner: ann,
      outsiders: [bo, editor_of("registry"), anonymous()],
      () => ann.post(
        "/case/papers",
        `{"document":"bill","issued_on":"2027-03-01","expires_on":null}`,
      ),
    )
    _ = deliver(bo, apply(bo, "registry", "copy", [hospital]).text_at("id"))
  })
}

test "a caseworker who uses a spare code just as they're shut out stays out" with scenarios {
  with_catalog(() => {
    (ann, cal) = (open_case("ann", ["identity"]), sign_up("cal"))
    path = follow(cal, ann)
    cal_id = ann.get("/case/caseworkers").text_at("caseworkers.0.id")
    (spare_code, ending) = (invite(ann), each("/case/caseworkers/{cal_id}", Text("/case")))
    statuses = simulate(only: [], () => tasks.map_index(2, i => {
      if i == 0 { ann.delete(ending).status() } else { accept(cal, spare_code).status() }
    }))

    expect statuses == [204, 201] or statuses == [204, 404]
    want(ann, ["birth"])
    expect cal.get(path).status() == 404 and accept(cal, spare_code).status() == 404

    // A new invitation lets them back in.
    expect accept(cal, invite(ann)).status() == 201 and cal.get(path).status() == 200
  })
}

test "a former caseworker can't tell what becomes of the case" with scenarios {
  set_time_limit(120s)
  ending = each("removed", "stopped", "case deleted")
  two_worlds.run(with_catalog, worlds => {
    (ann, cal) = (open_case("ann", ["identity"]), open_case("cal", ["identity"]))
    path = follow(cal, ann)
    cal_id = ann.get("/case/caseworkers").text_at("caseworkers.0.id")
    expect cal.get(path).status() == 200 and cal.get("{path}/plan").status() == 200
    ended = match ending {
      "removed" => ann.delete("/case/caseworkers/{cal_id}")
      "stopped" => cal.delete(path)
      else => ann.delete("/case")
    }

    expect ended.status() == 204
    _ = worlds.secretly(
      owner: ann,
      outsiders: [cal],
      () => ann.put("/case", `{"wanted":["birth"]}`),
    )

    expect cal.put("/agencies/registry/calendar", two_days_off).status() == 403
    hospital = add_paper(cal, "hospital")
    _ = deliver(cal, apply(cal, "registry", "copy", [hospital]).text_at("id"))
  })
}

test "a caseworker sees nothing from the moment that the resident's account is deleted"
    with scenarios {
  with_catalog(() => {
    (ann, cal) = (open_case("ann", ["identity"]), sign_up("cal"))
    path = follow(cal, ann)
    asked = each(path[..], "{path}/plan", "/following")

    // The rows are deleted by a later change, which a crash or a bad disk can hold up.
    simulate(() => {
      if ann.delete("/me").end is :status(204) {
        reply = cal.get(asked)
        expect reply.end is not :status(200) or reply.body == `{"residents":[]}`
      }
    })
  })
}

// ---- The days that offices are closed

test "an application on a closed day is recorded, with a warning unless any day will do"
    with scenarios {
  on_friday(editor => {
    offer(editor, "birth", 0, [], waits_in: :open_days)
    ann = open_case("ann", ["card"])
    (sunday, monday) = (-5, -4)
    for recorded in [
      apply(ann, "city", "birth", [], on: sunday),
      apply(ann, "city", "birth", [], kept: [], on: sunday),
    ] {
      expect recorded.status() == 201 and recorded.text_at("warning") == "office_closed"
      expect recorded.text_at("due_on") == "2027-03-01"
    }

    with_photo = apply(ann, "city", "birth", [add_paper(ann, "photo")], kept: [], on: sunday)
    expect with_photo.status() == 201 and with_photo.text_at("warning") == "not_accepted"
    on_monday = apply(ann, "city", "birth", [], on: monday)
    expect not on_monday.contains("warning") and on_monday.text_at("due_on") == "2027-03-01"

    offer(editor, "birth", 2, [], any_day: true, waits_in: :open_days)
    by_post = apply(ann, "city", "birth", [], on: sunday)
    expect by_post.status() == 201 and not by_post.contains("warning")
    expect by_post.text_at("due_on") == "2027-03-02"
  })
}

test "an application's dates go by the calendar when it's recorded, past closures included"
    with scenarios {
  on_friday(editor => {
    set_calendar(editor, "city", weekdays, closed: [(5, 6), (-3, -2)])
    offer(editor, "passport", 10, [mailed("birth")], return_days: 3, waits_in: :open_days)
    ann = open_case("ann", ["passport"])
    birth = add_paper(ann, "birth")
    kept: List<Text>? = if each(true, false) { [birth] } else { none }
    expect apply(ann, "city", "passport", [birth], kept, on: -4).status() == 201  // on Monday

    set_calendar(editor, "city", [:sun])
    case = ann.get("/case")
    expect case.text_at("applications.0.due_on") == "2027-03-19"
    expect case.text_at("papers.0.away.due_on") == "2027-03-08"
  })
}

test "a step waits for its office to open, unless it can be made on any day" with scenarios {
  on_friday(editor => {
    offer(editor, "birth", 8, [])
    offer(editor, "card", 14, [shown("birth")])
    ann = open_case("ann", ["card"])
    expect steps_of(ann) == ["birth 0 to 8", "card 10 to 24"]

    offer(editor, "card", 14, [shown("birth")], any_day: true)
    expect steps_of(ann) == ["birth 0 to 8", "card 8 to 22"]
  })
}

test "a proof that would go stale over a weekend is ordered later" with scenarios {
  on_friday(editor => {
    offer(editor, "birth", 30, [])
    offer(editor, "letter", 0, [], agency: "shelter")
    offer(editor, "card", 14, [shown("birth"), shown("letter", 30)])
    ann = open_case("ann", ["card"])
    expect steps_of(ann) == ["birth 0 to 30", "letter 3 to 3", "card 31 to 45 (last 33)"]
  })
}

test "a change of calendar moves every plan at once, but no recorded application" with scenarios {
  on_friday(editor => {
    offer(editor, "birth", 5, [], waits_in: :open_days)
    set_calendar(editor, "city", weekdays, closed: [(5, 6)])
    (ann, bo, cal) = (open_case("ann", ["birth"]), open_case("bo", ["birth"]), sign_up("cal"))
    followed = "{follow(cal, bo)}/plan"
    expect steps_of(ann) == ["birth 0 to 11"]
    expect cal.get(followed).text_at("next.expected_on") == "2027-03-16"
    expect apply(ann, "city", "birth", []).text_at("due_on") == "2027-03-16"

    set_calendar(editor, "city", weekdays)
    plan = ann.get("/case/plan")
    expect plan.text_at("wanted.0.status") == "on_its_way"
    expect plan.text_at("wanted.0.expected_on") == "2027-03-16"
    expect steps_of(bo) == ["birth 0 to 7"]
    expect cal.get(followed).text_at("next.expected_on") == "2027-03-12"
  })
}

test "an original is shown on an open day before it's mailed, or on the first after it's back"
    with scenarios {
  on_friday(editor => {
    set_calendar(editor, "city", [:tue, :thu])
    offer(editor, "card", 14, [shown("birth")])
    offer(
      editor,
      "passport",
      20,
      [mailed("birth")],
      agency: "state",
      return_days: 5,
      waits_in: :open_days,
    )
    ann = open_case(
      "ann",
      if each(true, false) { ["card", "passport"] } else { ["passport", "card"] },
    )
    birth = add_paper(ann, "birth")
    expect ann.get("/case/plan").text_at("status") == "wait"
    expect steps_of(ann) == ["card 4 to 18 (last 4)", "passport 4 to 32"]

    expect apply(ann, "state", "passport", [birth]).text_at("due_on") == "2027-04-02"
    expect ann.get("/case").text_at("papers.0.away.due_on") == "2027-03-12"
    expect steps_of(ann) == ["card 11 to 25"]
  })
}

test "a proof that goes stale over a closure is missing, unless another office opens in time"
    with scenarios {
  on_friday(editor => {
    offer(editor, "card", 14, [shown("bill", 60)])
    ann = open_case("ann", ["card"])
    _ = add_paper(ann, "bill", issued: -57)
    set_calendar(editor, "city", weekdays, closed: [(0, 0)])
    expect ann.get("/case/plan").text_at("status") == "wait"
    expect steps_of(ann) == ["card 3 to 17 (last 3)"]

    set_calendar(editor, "city", weekdays, closed: [(0, 3)])
    expect lacks_only(ann, "bill")

    set_calendar(editor, "county", [:sat])
    offer(editor, "card", 30, [shown("bill", 60)], agency: "county")
    expect steps_of(ann) == ["card 1 to 31 (last 1)"]
    expect ann.get("/case/plan").text_at("next.agency") == "county"
  })
}

test "two offices' days have to fall close enough together, and a long closure only delays them"
    with scenarios {
  on_friday(editor => {
    set_calendar(editor, "shelter", [:mon])
    set_calendar(editor, "city", [:thu])
    offer(editor, "letter", 0, [], agency: "shelter")
    offer(editor, "card", 14, [shown("letter", 2)])
    ann = open_case("ann", ["card"])
    expect lacks_only(ann, "letter")

    offer(editor, "card", 14, [shown("letter", 3)])
    expect steps_of(ann) == ["letter 3 to 3", "card 6 to 20 (last 6)"]

    set_calendar(editor, "city", [:thu], closed: [(-4, 301)])  // through 31 December
    expect steps_of(ann) == ["letter 304 to 304", "card 307 to 321 (last 307)"]

    set_calendar(editor, "city", [:thu], closed: [(-4, 26_599)])  // through 2099
    expect steps_of(ann) == ["letter 26603 to 26603", "card 26606 to 26620 (last 26606)"]
  })
}

test "an application that races a change of calendar takes all its dates from one of the two"
    with scenarios {
  on_friday(editor => {
    offer(editor, "passport", 2, [mailed("birth")], return_days: 1, waits_in: :open_days)
    ann = open_case("ann", ["passport"])
    birth = add_paper(ann, "birth")
    statuses = simulate(only: [], () => tasks.map_index(2, i => {
      if i == 0 {
        editor.put("/agencies/city/calendar", `{"open_on":["fri"]}`).status()
      } else {
        apply(ann, "city", "passport", [birth]).status()
      }
    }))

    expect statuses == [200, 201]
    case = ann.get("/case")
    dates = "{case.text_at("papers.0.away.due_on")} {case.text_at("applications.0.due_on")}"
    expect dates == "2027-03-08 2027-03-09" or dates == "2027-03-12 2027-03-19"
  })
}

// ---- A step's last day

// Ann wants a card, which takes those proofs.
fn want_card(editor: TestClient, take proofs: List<Proof>) -> TestClient {
  offer(editor, "card", 14, proofs)
  open_case("ann", ["card"])
}

test "a step's last day is the last that its proof is recent enough, which may be today"
    with scenarios {
  on_friday(editor => {
    ann = want_card(editor, [shown("bill", 60)])
    (issued, last_day) = each((-49, 11), (-60, 0))
    _ = add_paper(ann, "bill", issued)
    expect steps_of(ann) == ["card 0 to 14 (last {last_day})"]
    plan = ann.get("/case/plan")
    expect plan.text_at("status") == "apply_now"
      and plan.text_at("next.last_day") == "{from_today(last_day)}"
  })
}

test "the first proof to go stale sets the last day" with scenarios {
  on_friday(editor => {
    ann = want_card(editor, [shown("bill", 60), shown("passport")])
    (expires, last_day) = each((5, 5), (117, 11))
    _ = add_paper(ann, "bill", issued: -49)
    _ = add_paper(ann, "passport", expires: expires)
    expect steps_of(ann) == ["card 0 to 14 (last {last_day})"]
  })
}

test "for a last day, what an earlier step brings is dated the day that it arrives" with scenarios {
  on_friday(editor => {
    offer(editor, "birth", 10, [])
    ann = want_card(editor, [shown("birth", 30)])
    expect steps_of(ann) == ["birth 0 to 10", "card 10 to 24 (last 40)"]

    offer(editor, "birth", 10, [], valid_days: 7)
    expect steps_of(ann) == ["birth 0 to 10", "card 10 to 24 (last 17)"]
  })
}

test "for a last day, a pending document is dated the day that it's due, even if it's late"
    with scenarios {
  on_friday(editor => {
    offer(editor, "birth", 10, [])
    ann = want_card(editor, [shown("birth", 30)])
    (applied, last_day) = each((-7, 33), (-14, 26))
    expect apply(ann, "city", "birth", [], on: applied).status() == 201
    expect steps_of(ann) == ["card 3 to 17 (last {last_day})"]
  })
}

test "a step whose proof never goes stale has no last day" with scenarios {
  on_friday(editor => {
    ann = want_card(editor, [shown("birth")])
    _ = add_paper(ann, "birth")
    expect steps_of(ann) == ["card 0 to 14"]
    expect not ann.get("/case/plan").contains("last_day")
  })
}

test "a mailed proof's last day follows the catalog, in the caseworker's view too" with scenarios {
  on_friday(editor => {
    (ann, cal) = (want_card(editor, [mailed("bill", 60)]), sign_up("cal"))
    followed = "{follow(cal, ann)}/plan"
    _ = add_paper(ann, "bill", issued: -49)
    expect steps_of(ann) == ["card 0 to 14 (last 11)"]

    offer(editor, "card", 14, [mailed("bill", 55)])
    expect steps_of(ann) == ["card 0 to 14 (last 6)"]
    expect cal.get(followed).body == ann.get("/case/plan").body
  })
}

test "a last day is one that the office is open, unless any day will do" with scenarios {
  on_friday(editor => {
    ann = want_card(editor, [shown("passport")])
    _ = add_paper(ann, "passport", expires: 9)  // a Sunday
    expect steps_of(ann) == ["card 0 to 14 (last 7)"]

    set_calendar(editor, "city", weekdays, closed: [(3, 7)])  // all of next week
    expect steps_of(ann) == ["card 0 to 14 (last 0)"]

    offer(editor, "card", 14, [shown("passport")], any_day: true)
    expect steps_of(ann) == ["card 0 to 14 (last 9)"]
  })
}

test "a later step that mails a proof cuts short the last day, and keeps its own" with scenarios {
  on_friday(editor => {
    offer(editor, "card", 14, [shown("bill", 60)])
    offer(editor, "passport", 60, [mailed("bill", 55)])
    ann = open_case("ann", ["passport", "card"])
    _ = add_paper(ann, "bill", issued: -49)
    expect steps_of(ann) == ["card 0 to 14 (last 0)", "passport 0 to 60 (last 6)"]
  })
}

// Ann wants a card and then a visa. She holds a passport, which the card takes with her bill.
fn want_card_and_visa(editor: TestClient, bill_expires: Int?) -> TestClient {
  offer(editor, "card", 14, [shown("passport"), shown("bill")])
  set_calendar(editor, "state", every_day)
  ann = open_case("ann", ["card", "visa"])
  _ = add_paper(ann, "passport")
  _ = add_paper(ann, "bill", issued: -4, expires: bill_expires)
  ann
}

test "a last day is no later than a later step that mails one of its proofs" with scenarios {
  on_friday(editor => {
    set_calendar(editor, "city", every_day)
    ann = want_card_and_visa(editor, if each(true, false) { 30 } else { none })
    offer(editor, "visa", 14, [mailed("passport")], agency: "state", return_days: 90)
    expect steps_of(ann) == ["card 0 to 14 (last 0)", "visa 0 to 14"]
  })
}

test "a last day that a later step sets is an open one too, unless any day will do" with scenarios {
  on_friday(editor => {
    ann = want_card_and_visa(editor, 30)
    offer(editor, "birth", 9, [], agency: "state")
    offer(
      editor,
      "visa",
      14,
      [mailed("passport"), shown("birth")],
      agency: "state",
      return_days: 90,
    )
    expect steps_of(ann) == ["card 0 to 14 (last 7)", "birth 0 to 9", "visa 9 to 23"]

    offer(editor, "card", 14, [shown("passport"), shown("bill")], any_day: true)
    expect steps_of(ann) == ["card 0 to 14 (last 9)", "birth 0 to 9", "visa 9 to 23"]

    offer(editor, "visa", 14, [shown("passport"), shown("birth")], agency: "state")
    expect steps_of(ann) == ["card 0 to 14 (last 30)", "birth 0 to 9", "visa 9 to 23"]
  })
}

// ---- Which paper a step lists

test "a step lists the paper that stays good longest, if the rest of the plan allows"
    with scenarios {
  with_city(editor => {
    ann = want_card(editor, [shown("bill", 60)])
    ages = each([60, 0], [0, 60])
    ids = ages.map(age => add_paper(ann, "bill", issued: -age))
    (old_bill, new_bill) = if ages[0] == 60 { (ids[0], ids[1]) } else { (ids[1], ids[0]) }
    expect papers_of(ann) == [[new_bill]] and steps_of(ann) == ["card 0 to 14 (last 60)"]

    offer(editor, "card", 14, [mailed("bill", 60)])
    offer(editor, "passport", 14, [shown("bill", 30), shown("birth")])
    offer(editor, "birth", 10, [])
    want(ann, ["card", "passport"])
    expect steps_of(ann)
      == ["card 0 to 14 (last 0)", "birth 0 to 10", "passport 10 to 24 (last 30)"]
    expect papers_of(ann) == [[old_bill], [], [new_bill]]
  })
}

// ---- Second copies

test "a paper in hand that no step uses doesn't make a new one a second copy" with scenarios {
  with_city(editor => {
    offer(editor, "birth", 10, [], fee: 5)
    offer(editor, "bill", 1, [], fee: 5)
    offer(editor, "card", 5, [shown("birth"), shown("bill", 30)])
    offer(editor, "card", each(365, 20), [], agency: "state", fee: 900)
    ann = open_case("ann", ["card"])
    _ = add_paper(ann, "bill", issued: -25)
    expect steps_of(ann) == ["birth 0 to 10", "bill 0 to 1", "card 10 to 15 (last 31)"]
    expect ann.get("/case/plan").json_at("total_fee") == "20.00"
  })
}

test "a second copy of a new proof is ordered if it saves over 30 days" with scenarios {
  with_city(editor => {
    offer(editor, "letter", 0, [], fee: 0)
    offer(editor, "card", 14, [shown("letter", 30)])
    offer(editor, "passport", 14, [shown("letter", 30), shown("birth")])
    ann = open_case("ann", ["card", "passport"])

    offer(editor, "birth", 120, [])
    expect steps_of(ann) == [
      "letter 0 to 0",
      "birth 0 to 120",
      "card 0 to 14 (last 30)",
      "letter 90 to 90",
      "passport 120 to 134 (last 120)",
    ]

    offer(editor, "birth", 61, [])
    expect steps_of(ann) == [
      "letter 0 to 0",
      "birth 0 to 61",
      "card 0 to 14 (last 30)",
      "letter 31 to 31",
      "passport 61 to 75 (last 61)",
    ]

    offer(editor, "birth", 60, [])
    expect steps_of(ann) == [
      "birth 0 to 60",
      "letter 30 to 30",
      "card 30 to 44 (last 60)",
      "passport 60 to 74 (last 60)",
    ]
  })
}

test "a second copy of what's away or pending is ordered if it saves over 30 days, wanted or not"
    with scenarios {
  with_city(editor => {
    (due_in, is_pending, is_wanted) = (each(34, 33), each(false, true), each(false, true))
    ann = open_case("ann", if is_wanted { ["card", "birth"] } else { ["card"] })
    if is_pending {
      offer(editor, "birth", due_in, [])
      expect apply(ann, "city", "birth", []).status() == 201
    } else {
      offer(editor, "visa", due_in, [mailed("birth")])
      expect apply(ann, "city", "visa", [add_paper(ann, "birth")]).status() == 201
    }

    offer(editor, "birth", 3, [])
    offer(editor, "card", 14, [shown("birth")])
    status = ann.get("/case/plan").text_at("status")
    if due_in == 34 {
      expect status == "apply_now" and steps_of(ann) == ["birth 0 to 3", "card 3 to 17"]
    } else {
      expect status == "wait" and steps_of(ann) == ["card 33 to 47"]
    }
  })
}
