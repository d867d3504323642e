// These tests run the real server on a simulated network, disk and clock.
import json
import tasks
import server/access_test { Customer }
import server/request_search
import server/scenarios { anonymous, day, wait }
import server/two_worlds
import ./scenes/residents {
  accept, add_paper, apply, deliver, follow, invite, open_case, refuse, want,
}
import ./scenes/setup {
  birth_copy, editor_of, identity_card, log_in, new_editor, sign_up, two_days_off, with_catalog,
}

test "an invited caseworker sees the case and its plan, until they're removed" with scenarios {
  with_catalog(() => {
    (ann, cal, bo) = (open_case("ann", ["identity"]), sign_up("cal"), sign_up("bo"))
    bill = add_paper(ann, "bill", issued: -9)
    path = follow(cal, ann)
    expect cal.get("/following").text_at("residents.0.name") == "ann"
    expect cal.get(path).body == ann.get("/case").body
    expect cal.get("{path}/plan").body == ann.get("/case/plan").body
    expect cal.delete("/case/papers/{bill}").status() == 404
    expect bo.get(path).status() == 404 and log_in("root").get("{path}/plan").status() == 404

    expect cal.get("/case/caseworkers").int_at("caseworkers.size") == 0
    expect cal.put("/case/not-held/birth", "").status() == 404

    spare_code = invite(ann)
    cal_id = ann.get("/case/caseworkers").text_at("caseworkers.0.id")
    expect ann.delete("/case/caseworkers/{cal_id}").status() == 204
    expect accept(cal, spare_code).status() == 404
    expect cal.get(path).status() == 404 and cal.get("{path}/plan").status() == 404
  })
}

test "a code works once, for a week, unless it's replaced or canceled" with scenarios {
  with_catalog(() => {
    (ann, cal, bo) = (open_case("ann", ["identity"]), sign_up("cal"), sign_up("bo"))
    (replaced, canceled) = (invite(ann), invite(ann))
    expect accept(cal, replaced).status() == 404 and accept(ann, canceled).status() == 409
    expect ann.delete("/case/invitation").status() == 204 and accept(cal, canceled).status() == 404

    expired = invite(ann)
    wait(day * 7)
    expect accept(cal, expired).status() == 404

    (code, rivals) = (invite(ann), [cal, bo])
    statuses = simulate(only: [], () => tasks.map_index(2, i => accept(rivals[i], code).status()))
    expect statuses.sorted() == [201, 404]
  })
}

test "following ends when either side leaves, and doesn't carry over to a new case" with scenarios {
  with_catalog(() => {
    (ann, cal) = (open_case("ann", ["identity"]), sign_up("cal"))
    path = follow(cal, ann)
    (resident_leaves, leaving) =
      each((true, "/case"), (true, "/me"), (false, "/me"), (false, path[..]))
    (leaver, other) = if resident_leaves { (ann, cal) } else { (cal, ann) }
    expect leaver.delete(leaving).status() == 204

    wait(1s)
    _ = ann.put("/case", `{"wanted":["birth"]}`)
    expect other.get("/following").int_at("residents.size") == 0
    expect other.get("/case/caseworkers").int_at("caseworkers.size") == 0
  })
}

// A customer is a resident and their caseworkers. This goes through each stage of a case, so that
// the tests below have a request that works for each route.
fn set_up_customer(name: Str) -> Customer {
  (resident, caseworker, former) =
    (open_case(name, ["identity"]), sign_up("{name}-cal"), sign_up("{name}-fay"))
  _ = accept(former, invite(resident))
  former_id = resident.get("/case/caseworkers").text_at("caseworkers.0.id")
  followed = follow(caseworker, resident)
  for path in ["/following", followed, "{followed}/plan"] { _ = caseworker.get(path) }
  _ = invite(resident)

  hospital = add_paper(resident, "hospital")
  refused = apply(resident, "registry", "copy", [hospital]).text_at("id")
  _ = refuse(resident, refused, json.object().put("reason", "{name} forgot to sign").finish())
  _ = resident.post("/case/papers/{hospital}/return", "")
  _ = deliver(resident, apply(resident, "registry", "copy", [hospital]).text_at("id"))
  _ = resident.post("/case/papers/{hospital}/return", "")
  _ = apply(resident, "registry", "copy", [hospital])
  papers = ["birth", "bill"].map(document => add_paper(resident, document, issued: 0))
  _ = apply(resident, "police", "card", papers)
  _ = apply(resident, "police", "card", papers, kept: papers)
  _ = resident.put("/case/not-held/library", "")

  Customer {
    people: [resident, caseworker],
    leavers: [(former, resident.new_request("DELETE", "/case/caseworkers/{former_id}", ""))],
  }
}

test "each route keeps residents apart" with scenarios {
  set_time_limit(5m)
  access_test.run(with_catalog, set_up_customer, [
    // The catalog is public, and the scenes above test who may change it.
    :untested("/agencies/*"),
    :untested("/documents/*"),
    :shared_input("POST /following", "code"),
    // A former caseworker may open a case of their own, and these routes then work on that one.
    :outlives_removal("PUT /case/not-held/:document"),
    :outlives_removal("GET /case/caseworkers"),
  ])
}

test "no sequence of requests breaks a rule" (seed: request_search.Seed) with scenarios {
  set_time_limit(5m)
  request_search.run(with_catalog, seed, name => {
    // The search also edits the catalog while cases are under way.
    (root, editor) = (log_in("root"), new_editor(name))
    _ = editor.put("/documents/{name}", `{"name":"A document"}`)
    _ = editor.put("/agencies/{name}/procedures/copy", birth_copy)
    _ = editor.delete("/agencies/{name}/procedures/copy")
    _ = editor.put("/agencies/{name}/procedures/card", identity_card)
    _ = editor.put("/agencies/{name}/calendar", two_days_off)
    _ = root.put("/agencies/{name}/editors/root", "")
    _ = root.delete("/agencies/{name}/editors/root")
    Customer { ..set_up_customer(name), staff: [root, editor] }
  })
}

test "nobody else can tell what papers Ann holds" with scenarios {
  two_worlds.run(with_catalog, worlds => {
    (ann, bo) = (open_case("ann", ["identity"]), open_case("bo", ["identity"]))
    hospital = add_paper(bo, "hospital")
    _ = worlds.secretly(
      owner: ann,
      outsiders: [bo, editor_of("registry"), anonymous()],
      () => ann.post(
        "/case/papers",
        `{"document":"bill","issued_on":"2027-03-01","expires_on":null}`,
      ),
    )
    _ = deliver(bo, apply(bo, "registry", "copy", [hospital]).text_at("id"))
  })
}

test "a caseworker who uses a spare code just as they're shut out stays out" with scenarios {
  with_catalog(() => {
    (ann, cal) = (open_case("ann", ["identity"]), sign_up("cal"))
    path = follow(cal, ann)
    cal_id = ann.get("/case/caseworkers").text_at("caseworkers.0.id")
    (spare_code, ending) = (invite(ann), each("/case/caseworkers/{cal_id}", Text("/case")))
    statuses = simulate(only: [], () => tasks.map_index(2, i => {
      if i == 0 { ann.delete(ending).status() } else { accept(cal, spare_code).status() }
    }))

    expect statuses == [204, 201] or statuses == [204, 404]
    want(ann, ["birth"])
    expect cal.get(path).status() == 404 and accept(cal, spare_code).status() == 404

    // A new invitation lets them back in.
    expect accept(cal, invite(ann)).status() == 201 and cal.get(path).status() == 200
  })
}

test "a former caseworker can't tell what becomes of the case" with scenarios {
  set_time_limit(120s)
  ending = each("removed", "stopped", "case deleted")
  two_worlds.run(with_catalog, worlds => {
    (ann, cal) = (open_case("ann", ["identity"]), open_case("cal", ["identity"]))
    path = follow(cal, ann)
    cal_id = ann.get("/case/caseworkers").text_at("caseworkers.0.id")
    expect cal.get(path).status() == 200 and cal.get("{path}/plan").status() == 200
    ended = match ending {
      "removed" => ann.delete("/case/caseworkers/{cal_id}")
      "stopped" => cal.delete(path)
      else => ann.delete("/case")
    }

    expect ended.status() == 204
    _ = worlds.secretly(
      owner: ann,
      outsiders: [cal],
      () => ann.put("/case", `{"wanted":["birth"]}`),
    )

    expect cal.put("/agencies/registry/calendar", two_days_off).status() == 403
    hospital = add_paper(cal, "hospital")
    _ = deliver(cal, apply(cal, "registry", "copy", [hospital]).text_at("id"))
  })
}

test "a caseworker sees nothing from the moment that the resident's account is deleted"
    with scenarios {
  with_catalog(() => {
    (ann, cal) = (open_case("ann", ["identity"]), sign_up("cal"))
    path = follow(cal, ann)
    asked = each(path[..], "{path}/plan", "/following")

    // The rows are deleted by a later change, which a crash or a bad disk can hold up.
    simulate(() => {
      if ann.delete("/me").end is :status(204) {
        reply = cal.get(asked)
        expect reply.end is not :status(200) or reply.body == `{"residents":[]}`
      }
    })
  })
}
