// What the scenes in this folder start from. Each runs the real server on a simulated network, disk
// and clock.
import json
import time { Date }
import server/scenarios { Reply, TestClient, anonymous, as_user, day, wait }
import ../calendar { Calendar, Span, Weekdays }
import ../catalog { AgeDays, Combination, Fee, Procedure, Proof, WaitDays, WaitsIn }
import ../main

pub const password = "a long password"  // It's everyone's.
const admin_settings: List<Text> = ["ADMIN_NAME=root", "ADMIN_PASSWORD={password}"]

pub fn with_server(settings: [Text] = [], scene: fn()) {
  scenarios.run(main.main, settings: settings + admin_settings, scene)
}

// Scenes begin on Monday 2027-03-01. Each helper counts its days from the scene's today.
pub fn from_today(days: Int) -> Date {
  time.date(Clock.now()).plus_days(days) else panic("that's a date")
}

// The reply's status and its error's code, as in "409 paper_away".
pub fn error_of(reply: Reply) -> Text { "{reply.status()} {reply.text_at("error")}" }

// ---- Members

fn credentials(name: Str) -> Text {
  json.object().put("name", name).put("password", password).finish()
}

pub fn join(name: Str) -> Reply { anonymous().post("/join", credentials(name)) }

pub fn sign_up(name: Str) -> TestClient { as_user(name).with_login(join(name)) }

pub fn log_in(name: Str) -> TestClient {
  as_user(name).with_login(anonymous().post("/login", credentials(name)))
}

// Sets up an agency, and returns its editor.
pub fn new_editor(agency: Str) -> TestClient {
  (root, editor) = (log_in("root"), sign_up("{agency}-editor"))
  expect root.put("/agencies/{agency}", `{"name":"An agency"}`).status() == 200
  expect root.put("/agencies/{agency}/editors/{agency}-editor", "").status() == 204
  editor
}

pub fn editor_of(agency: Str) -> TestClient { log_in("{agency}-editor") }

// ---- A ready-made catalog

// A small town's catalog. An identity card needs a birth certificate, which needs an identity card.
// The way around is to mail a hospital record to the registry.
pub const birth_copy = `{"name": "Certified copy", "issues": "birth", "fee": 15.50,`
  + `"wait_days": 10, "return_days": 14, "accepts": [`
  + `[{"document": "identity", "handling": "shown"}],`
  + `[{"document": "hospital", "handling": "mailed"}]]}`

pub const identity_card = `{"name": "Replacement card", "issues": "identity", "fee": 30,`
  + `"wait_days": 5, "valid_days": 3650, "accepts": [[{"document": "birth", "handling": "shown"},`
  + `{"document": "bill", "handling": "shown", "max_age_days": 60}]]}`

pub const two_days_off = `{"open_on":["mon","tue","wed","thu","fri"],`
  + `"closed":[{"from":"2027-03-10","to":"2027-03-11"}]}`

pub fn publish_catalog() {
  (registry, police) = (new_editor("registry"), new_editor("police"))
  for document in ["birth", "identity", "hospital", "bill", "library"] {
    expect registry.put("/documents/{document}", `{"name":"A document"}`).status() == 200
  }

  expect registry.put("/agencies/registry/procedures/copy", birth_copy).status() == 200
  expect police.put("/agencies/police/procedures/card", identity_card).status() == 200
}

pub fn with_catalog(scene: fn()) {
  with_server(() => {
    publish_catalog()
    scene()
  })
}

// ---- A catalog that the scene writes itself

const city_agencies: List<Text> = ["city", "county", "shelter", "state"]

// Runs the scene with those agencies, which have no procedures or calendars yet. It's given an
// editor of them all.
pub fn with_city(scene: fn(TestClient)) {
  with_server(() => {
    (root, editor) = (log_in("root"), new_editor("city"))
    for agency in city_agencies[1..] {
      expect root.put("/agencies/{agency}", `{"name":"An agency"}`).status() == 200
      expect root.put("/agencies/{agency}/editors/city-editor", "").status() == 204
    }

    for document in ["birth", "passport", "card", "photo", "letter", "bill", "visa"] {
      expect editor.put("/documents/{document}", `{"name":"A document"}`).status() == 200
    }

    scene(editor)
  })
}

pub const weekdays: Weekdays = [:mon, :tue, :wed, :thu, :fri]

pub const every_day: Weekdays = weekdays + [:sat, :sun]

// Like `with_city`, but today is Friday 5 March, and the agencies are open from Monday to Friday.
pub fn on_friday(scene: fn(TestClient)) {
  with_city(editor => {
    for agency in city_agencies { set_calendar(editor, agency, weekdays) }
    wait(day * 4)
    scene(editor)
  })
}

// Publishes a procedure under the name of the document that it issues. It accepts `proofs`, or any
// one of the `other_combinations`.
pub fn offer(
  editor: TestClient,
  issues: Str,
  wait_days: WaitDays,
  proofs: List<Proof>,
  other_combinations: List<Combination> = [],
  agency: Str = "city",
  fee: Fee = 10,
  return_days: WaitDays? = none,
  valid_days: AgeDays? = none,
  any_day: Bool = false,
  waits_in: WaitsIn = :calendar_days,
) {
  terms = Procedure {
    name: issues,
    issues,
    fee,
    wait_days,
    return_days,
    valid_days,
    accepts: [proofs] + other_combinations,
    any_day,
    waits_in,
  }

  expect editor.put("/agencies/{agency}/procedures/{issues}", json.encode(terms)).status() == 200
}

// Each of `closed` is a span's first and last day.
pub fn set_calendar(editor: TestClient, agency: Str, open_on: Weekdays, closed: [(Int, Int)] = []) {
  spans = closed.map(((first, last)) => Span { from: from_today(first), to: from_today(last) })
  body = json.encode(Calendar { open_on, closed: spans })
  expect editor.put("/agencies/{agency}/calendar", body).status() == 200
}
