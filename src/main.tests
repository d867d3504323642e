// These tests try all of the server's routes at once, for a leak or a broken rule. The scenes for
// each subject are in scenes/.
import json
import server/access_test { Customer }
import server/request_search
import server/scenarios { anonymous }
import server/two_worlds
import ./scenes/residents { accept, add_paper, apply, deliver, follow, invite, open_case, refuse }
import ./scenes/setup {
  birth_copy, editor_of, identity_card, log_in, new_editor, sign_up, two_days_off, with_catalog,
}

with scenarios

// A customer is a resident and their caseworkers. This goes through each stage of a case, so that
// the tests below have a request that works for each route.
fn set_up_customer(name: Str) -> Customer {
  (resident, caseworker, former) =
    (open_case(name, ["identity"]), sign_up("{name}-cal"), sign_up("{name}-fay"))
  _ = accept(former, invite(resident))
  former_id = resident.get("/case/caseworkers").text_at("caseworkers.0.id")
  followed = follow(caseworker, resident)
  for path in ["/following", followed, "{followed}/plan"] { _ = caseworker.get(path) }
  _ = invite(resident)

  hospital = add_paper(resident, "hospital")
  refused = apply(resident, "registry", "copy", [hospital]).text_at("id")
  _ = refuse(resident, refused, json.object().put("reason", "{name} forgot to sign").finish())
  _ = resident.post("/case/papers/{hospital}/return", "")
  _ = deliver(resident, apply(resident, "registry", "copy", [hospital]).text_at("id"))
  _ = resident.post("/case/papers/{hospital}/return", "")
  _ = apply(resident, "registry", "copy", [hospital])
  papers = ["birth", "bill"].map(document => add_paper(resident, document, issued: 0))
  _ = apply(resident, "police", "card", papers)
  _ = apply(resident, "police", "card", papers, kept: papers)
  _ = resident.put("/case/not-held/library", "")

  Customer {
    people: [resident, caseworker],
    leavers: [(former, resident.new_request("DELETE", "/case/caseworkers/{former_id}", ""))],
  }
}

test "each route keeps residents apart" {
  set_time_limit(5m)
  access_test.run(with_catalog, set_up_customer, [
    // The catalog is public, and scenes/catalog.tests tests who may change it.
    :untested("/agencies/*"),
    :untested("/documents/*"),
    :shared_input("POST /following", "code"),
    // A former caseworker may open a case of their own, and these routes then work on that one.
    :outlives_removal("PUT /case/not-held/:document"),
    :outlives_removal("GET /case/caseworkers"),
  ])
}

test "no sequence of requests breaks a rule" (seed: request_search.Seed) {
  set_time_limit(5m)
  request_search.run(with_catalog, seed, name => {
    // The search also edits the catalog while cases are under way.
    (root, editor) = (log_in("root"), new_editor(name))
    _ = editor.put("/documents/{name}", `{"name":"A document"}`)
    _ = editor.put("/agencies/{name}/procedures/copy", birth_copy)
    _ = editor.delete("/agencies/{name}/procedures/copy")
    _ = editor.put("/agencies/{name}/procedures/card", identity_card)
    _ = editor.put("/agencies/{name}/calendar", two_days_off)
    _ = root.put("/agencies/{name}/editors/root", "")
    _ = root.delete("/agencies/{name}/editors/root")
    Customer { ..set_up_customer(name), staff: [root, editor] }
  })
}

test "nobody else can tell what papers Ann holds" {
  two_worlds.run(with_catalog, worlds => {
    (ann, bo) = (open_case("ann", ["identity"]), open_case("bo", ["identity"]))
    hospital = add_paper(bo, "hospital")
    _ = worlds.secretly(
      owner: ann,
      outsiders: [bo, editor_of("registry"), anonymous()],
      () => ann.post(
        "/case/papers",
        `{"document":"bill","issued_on":"2027-03-01","expires_on":null}`,
      ),
    )
    _ = deliver(bo, apply(bo, "registry", "copy", [hospital]).text_at("id"))
  })
}

test "a former caseworker can't tell what becomes of the case" {
  set_time_limit(120s)
  ending = each("removed", "stopped", "case deleted")
  two_worlds.run(with_catalog, worlds => {
    (ann, cal) = (open_case("ann", ["identity"]), open_case("cal", ["identity"]))
    path = follow(cal, ann)
    cal_id = ann.get("/case/caseworkers").text_at("caseworkers.0.id")
    expect cal.get(path).status() == 200 and cal.get("{path}/plan").status() == 200
    ended = match ending {
      "removed" => ann.delete("/case/caseworkers/{cal_id}")
      "stopped" => cal.delete(path)
      else => ann.delete("/case")
    }

    expect ended.status() == 204
    _ = worlds.secretly(
      owner: ann,
      outsiders: [cal],
      () => ann.put("/case", `{"wanted":["birth"]}`),
    )

    expect cal.put("/agencies/registry/calendar", two_days_off).status() == 403
    hospital = add_paper(cal, "hospital")
    _ = deliver(cal, apply(cal, "registry", "copy", [hospital]).text_at("id"))
  })
}
