// Inviting a caseworker, and what they see until their following ends.
import tasks
import server/scenarios { day, wait }
import ./residents { accept, add_paper, follow, invite, open_case, want }
import ./setup { log_in, sign_up, with_catalog }

with scenarios

test "an invited caseworker sees the case and its plan, until they're removed" {
  with_catalog(() => {
    (ann, cal, bo) = (open_case("ann", ["identity"]), sign_up("cal"), sign_up("bo"))
    bill = add_paper(ann, "bill", issued: -9)
    path = follow(cal, ann)
    expect cal.get("/following").text_at("residents.0.name") == "ann"
    expect cal.get(path).body == ann.get("/case").body
    expect cal.get("{path}/plan").body == ann.get("/case/plan").body
    expect cal.delete("/case/papers/{bill}").status() == 404
    expect bo.get(path).status() == 404 and log_in("root").get("{path}/plan").status() == 404

    expect cal.get("/case/caseworkers").int_at("caseworkers.size") == 0
    expect cal.put("/case/not-held/birth", "").status() == 404

    spare_code = invite(ann)
    cal_id = ann.get("/case/caseworkers").text_at("caseworkers.0.id")
    expect ann.delete("/case/caseworkers/{cal_id}").status() == 204
    expect accept(cal, spare_code).status() == 404
    expect cal.get(path).status() == 404 and cal.get("{path}/plan").status() == 404
  })
}

test "a code works once, for a week, unless it's replaced or canceled" {
  with_catalog(() => {
    (ann, cal, bo) = (open_case("ann", ["identity"]), sign_up("cal"), sign_up("bo"))
    (replaced, canceled) = (invite(ann), invite(ann))
    expect accept(cal, replaced).status() == 404 and accept(ann, canceled).status() == 409
    expect ann.delete("/case/invitation").status() == 204 and accept(cal, canceled).status() == 404

    expired = invite(ann)
    wait(day * 7)
    expect accept(cal, expired).status() == 404

    (code, rivals) = (invite(ann), [cal, bo])
    statuses = simulate(only: [], () => tasks.map_index(2, i => accept(rivals[i], code).status()))
    expect statuses.sorted() == [201, 404]
  })
}

test "following ends when either side leaves, and doesn't carry over to a new case" {
  with_catalog(() => {
    (ann, cal) = (open_case("ann", ["identity"]), sign_up("cal"))
    path = follow(cal, ann)
    (resident_leaves, leaving) =
      each((true, "/case"), (true, "/me"), (false, "/me"), (false, path[..]))
    (leaver, other) = if resident_leaves { (ann, cal) } else { (cal, ann) }
    expect leaver.delete(leaving).status() == 204

    wait(1s)
    _ = ann.put("/case", `{"wanted":["birth"]}`)
    expect other.get("/following").int_at("residents.size") == 0
    expect other.get("/case/caseworkers").int_at("caseworkers.size") == 0
  })
}

test "a caseworker who uses a spare code just as they're shut out stays out" {
  with_catalog(() => {
    (ann, cal) = (open_case("ann", ["identity"]), sign_up("cal"))
    path = follow(cal, ann)
    cal_id = ann.get("/case/caseworkers").text_at("caseworkers.0.id")
    (spare_code, ending) = (invite(ann), each("/case/caseworkers/{cal_id}", Text("/case")))
    statuses = simulate(only: [], () => tasks.map_index(2, i => {
      if i == 0 { ann.delete(ending).status() } else { accept(cal, spare_code).status() }
    }))

    expect statuses == [204, 201] or statuses == [204, 404]
    want(ann, ["birth"])
    expect cal.get(path).status() == 404 and accept(cal, spare_code).status() == 404

    // A new invitation lets them back in.
    expect accept(cal, invite(ann)).status() == 201 and cal.get(path).status() == 200
  })
}

test "a caseworker sees nothing from the moment that the resident's account is deleted" {
  with_catalog(() => {
    (ann, cal) = (open_case("ann", ["identity"]), sign_up("cal"))
    path = follow(cal, ann)
    asked = each(path[..], "{path}/plan", "/following")

    // The rows are deleted by a later change, which a crash or a bad disk can hold up.
    simulate(() => {
      if ann.delete("/me").end is :status(204) {
        reply = cal.get(asked)
        expect reply.end is not :status(200) or reply.body == `{"residents":[]}`
      }
    })
  })
}
