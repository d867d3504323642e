// Accounts, and the members whom an administrator appoints as editors.
import json
import random
import server/scenarios { Reply, TestClient, anonymous, as_user, becomes_true, day, wait }
import ./setup { join, log_in, new_editor, password, sign_up, with_server }

with scenarios

test "a member can join and log in with a form too" {
  with_server(() => {
    for path in ["/join", "/login"] {
      ann = as_user("ann")
        .with_login(anonymous().post(path, "name=ann&password=a+long+password", :form))
      expect ann.get("/following").status() == 200
    }
  })
}

test "an old session needs the password to delete the account" {
  with_server(() => {
    ann = sign_up("ann")
    wait(day)
    expect ann.delete("/me").status() == 403
    expect ann.call("DELETE", "/me", json.object().put("password", password).finish()).status()
      == 204
  })
}

// ---- Editors

test "an editor may add kinds of document until they're dismissed, but can't rename one" {
  with_server(() => {
    (root, editor) = (log_in("root"), new_editor("registry"))
    expect anonymous().get("/agencies").text_at("agencies.0.id") == "registry"
    expect editor.put("/documents/birth", `{"name":"Birth certificate"}`).status() == 200
    expect editor.put("/documents/birth", `{"name":"Other"}`).status() == 409
    expect anonymous().get("/documents").text_at("documents.0.name") == "Birth certificate"

    expect editor.put("/agencies/registry/editors/root", "").status() == 403
    expect root.put("/agencies/registry/editors/nobody", "").status() == 404
    expect root.put("/agencies/nowhere/editors/root", "").status() == 404
    expect root.delete("/agencies/registry/editors/registry-editor").status() == 204
    expect editor.put("/documents/death", `{"name":"Death certificate"}`).status() == 403
  })
}

test "an editor who deletes their account is no longer listed" {
  with_server(() => {
    (root, editor) = (log_in("root"), new_editor("registry"))
    expect root.get("/agencies/registry/editors").text_at("editors.0") == "registry-editor"
    expect editor.delete("/me").status() == 204
    expect becomes_true(
      1m,
      () => root.get("/agencies/registry/editors").int_at("editors.size") == 0,
    )
  })
}

data Member { id: Text, name: Text, client: TestClient }

fn Member.new(joined: Reply) -> Member {
  id = joined.text_at("id")
  Member { id, name: joined.text_at("name"), client: as_user(id).with_login(joined) }
}

fn Member.edits_city(self) -> Bool {
  status = @client.put("/agencies/city/calendar", `{"open_on":["mon"]}`).status()
  expect status is 200 | 403
  status == 200
}

const city_editors = "/agencies/city/editors"

test "a member who is named by an email address is appointed by their id" {
  with_server(() => {
    (root, eve) = (log_in("root"), Member(join("eve@city.gov")))
    namesake = Member(join(eve.id))
    expect root.put("/agencies/city", `{"name":"City Hall"}`).status() == 200
    typed = root.put("{city_editors}/eve@city.gov", "")
    expect typed.status() == 404 and not eve.edits_city()

    for dismissed_as in ["eve@city.gov", eve.id[..]] {
      expect root.put("{city_editors}/{eve.id}", "").status() == 204
      expect root.get(city_editors).json_at("editors") == `["eve@city.gov"]`
      expect eve.edits_city() and not namesake.edits_city()
      expect root.delete("{city_editors}/{dismissed_as}").status() == 204
      expect not eve.edits_city()
    }

    expect typed.text_at("message").contains("member's id")
    expect root.put("{city_editors}/nobody@city.gov", "").body == typed.body
    expect root.delete("{city_editors}/eve@city.gov").body == typed.body

    gus = Member(join("gus"))
    expect root.put("{city_editors}/gus", "").status() == 204 and gus.edits_city()
    expect root.delete("{city_editors}/GUS").status() == 204 and not gus.edits_city()
  })
}

fn random_name(edit rng: random.Rng) -> Text {
  pieces: List<Text> = [
    "a", "B", "é", "7", "@", "@x.org", ".", " ", "/", "\\", "%2F", "?", "#", "+",
  ]
  List.filled_by(1 + rng.below(4), _ => copy pieces[rng.below(pieces.size)]).join("")
}

test "whatever members are named, each can be appointed, and dismissed by id or as they're listed" {
  set_time_limit(120s)
  with_server(() => {
    root = log_in("root")
    expect root.put("/agencies/city", `{"name":"City Hall"}`).status() == 200
    var rng = random.new(1), names = List<Text>()
    for _ in 0..60 {
      wait(1h)  // Sign-ups are slowed down otherwise.
      first = join(random_name(edit rng))
      if first.status() is 400 | 409 { continue }  // That isn't a valid name, or is taken.
      second = join(if rng.chance(0.3) { first.text_at("id") } else { random_name(edit rng) })
      if second.status() is 400 | 409 { continue }

      pair = [Member(first), Member(second)]
      for member in pair {
        expect not member.edits_city()
        expect root.put("{city_editors}/{member.id}", "").status() == 204 and member.edits_city()
        names.push(member.name)
      }

      // The first has to go first, since the second's name may be their id.
      for i, member in pair {
        listed = json.parse(root.get(city_editors).body).at("editors").decode<List<Text>>()
        expect listed.sorted() == pair[i..].map(editor => editor.name).sorted()
        named = if rng.chance(0.3) { member.id } else { member.name.percent_encode() }
        expect root.delete("{city_editors}/{named}").status() == 204
        expect not member.edits_city()
      }
    }

    expect names.count(name => name.contains("@x.org")) > 5
    expect names.count(name => name.size > 30) > 5  // Those are ids.
  })
}
