// What agencies publish, and who may change it.
import json
import server/scenarios { anonymous, kill, start }
import ./setup {
  birth_copy, editor_of, identity_card, log_in, new_editor, sign_up, two_days_off, with_catalog,
  with_server,
}

with scenarios

test "the administrator names a kind of document, and a resident can't" {
  with_server(() => {
    body = `{"name":"Passport"}`
    expect log_in("root").put("/documents/passport", body).text_at("name") == "Passport"
    expect log_in("root").put("/documents/Not_A_Slug", body).status() == 404
    expect sign_up("ann").put("/documents/passport", body).status() == 403
  })
}

test "no route lets a stranger, a resident, or another or a former editor change an agency" {
  with_catalog(() => {
    (former, other) = (editor_of("registry"), editor_of("police"))
    root = log_in("root")
    expect root.put("/agencies/registry/editors/root", "").status() == 204
    expect root.delete("/agencies/registry/editors/registry-editor").status() == 204

    callers = [(anonymous(), 401), (sign_up("ann"), 403), (other, 403), (former, 403)]
    for (caller, status) in callers {
      expect caller.put("/agencies/registry", `{"name":"Mine"}`).status() == status
      expect caller.get("/agencies/registry/editors").status() == status
      expect caller.put("/agencies/registry/editors/ann", "").status() == status
      expect caller.delete("/agencies/registry/editors/root").status() == status
      expect caller.put("/agencies/registry/procedures/copy", birth_copy).status() == status
      expect caller.delete("/agencies/registry/procedures/copy").status() == status
      expect caller.put("/agencies/registry/calendar", `{"open_on":["mon"]}`).status() == status
    }
  })
}

// ---- Procedures

test "anyone reads an agency's procedures, and only its editors change them" {
  with_catalog(() => {
    (registry, police) = (editor_of("registry"), editor_of("police"))
    listed = anonymous().get("/agencies/registry/procedures")
    expect listed.json_at("procedures.0.fee") == "15.50"
    expect listed.text_at("procedures.0.accepts.1.0.handling") == "mailed"

    path = "/agencies/registry/procedures/copy"
    expect police.put(path, birth_copy).status() == 403 and police.delete(path).status() == 403
    expect registry.delete(path).status() == 204
    expect anonymous().get("/agencies/registry/procedures").int_at("procedures.size") == 0
  })
}

test "a procedure that makes no sense is rejected" {
  with_catalog(() => {
    registry = editor_of("registry")
    for terms in [
      birth_copy.replace(`"hospital"`, `"unknown"`),
      birth_copy.replace(`"birth"`, `"unknown"`),
      birth_copy.replace(`"hospital"`, `"identity"`),
      identity_card.replace(`"bill"`, `"birth"`),
      birth_copy.replace("15.50", "-1"),
      birth_copy.replace("15.50", "15.505"),
      birth_copy.replace("14", "-1"),
    ] {
      expect registry.put("/agencies/registry/procedures/copy", terms).status() == 400
    }
  })
}

test "the catalog shows how a procedure counts its days, and takes up to 250 open ones" {
  with_catalog(() => {
    listed = anonymous().get("/agencies/registry/procedures")
    expect listed.json_at("procedures.0.any_day") == "false"
    expect listed.text_at("procedures.0.waits_in") == "calendar_days"

    (editor, path) = (editor_of("registry"), "/agencies/registry/procedures/copy")
    by_post = birth_copy.replace(`"fee"`, `"any_day": true, "waits_in": "open_days", "fee"`)
    for days in ["10", "14"] {
      expect editor.put(path, birth_copy.replace(days, "251")).status() == 200
      expect editor.put(path, by_post.replace(days, "250")).status() == 200
      expect editor.put(path, by_post.replace(days, "251")).status() == 400
    }

    expect editor.put(path, by_post.replace("open_days", "weeks")).status() == 400
    changed = anonymous().get("/agencies/registry/procedures")
    expect changed.json_at("procedures.0.any_day") == "true"
    expect changed.text_at("procedures.0.waits_in") == "open_days"
  })
}

// ---- Calendars

// A calendar that has the same span that many times.
fn closed_for(count: Size, from: Str, to: Str) -> Text {
  spans = List.filled(count, json.object().put("from", from).put("to", to).finish())
  "\{\"open_on\":[\"mon\"],\"closed\":[{spans.join(",")}]}"
}

test "anyone reads an agency's calendar, and only its editors replace it" {
  with_server(() => {
    (root, editor, other) = (log_in("root"), new_editor("city"), new_editor("county"))
    path = "/agencies/city/calendar"
    expect anonymous().get("/agencies/nowhere/calendar").status() == 404
    expect anonymous().get(path).body
      == `{"open_on":["mon","tue","wed","thu","fri","sat","sun"],"closed":[]}`

    expect editor.put(path, `{"open_on":["sun","mon"]}`).body
      == `{"open_on":["sun","mon"],"closed":[]}`
    saved = editor.put(path, two_days_off)
    expect saved.status() == 200 and saved.body == two_days_off
    for caller in [other, root] {
      expect caller.put(path, `{"open_on":["mon"]}`).status() == 403
    }

    for body in [`{"open_on":[]}`, closed_for(1, "2027-03-11", "2027-03-10")] {
      expect editor.put(path, body).status() == 400
    }

    expect root.put("/agencies/city", `{"name":"Renamed"}`).status() == 200
    kill()
    start([])
    expect anonymous().get(path).body == two_days_off
    expect anonymous().get("/agencies/county/calendar").int_at("open_on.size") == 7
  })
}

test "a calendar is taken up to its limits, and rejected past them" {
  with_server(() => {
    (editor, path) = (new_editor("city"), "/agencies/city/calendar")
    largest = closed_for(100, "0000-01-01", "2099-12-31")
    expect editor.put(path, closed_for(1, "2027-03-10", "2027-03-10")).status() == 200
    expect editor.put(path, largest).status() == 200
    for body in [
      closed_for(101, "2027-03-10", "2027-03-11"),
      closed_for(1, "2027-03-10", "2100-01-01"),
      closed_for(1, "2027-02-29", "2027-03-01"),
      `{"open_on":["mon","tue","mon"]}`,
      `{"open_on":["monday"]}`,
      `{"closed":[]}`,
    ] {
      expect editor.put(path, body).status() == 400
    }

    expect anonymous().get(path).body == largest
  })
}
