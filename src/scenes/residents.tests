// What a resident does in a scene, and how a scene reads their plan. Days are counted from today.
import json
import time { days_between }
import server/scenarios { Reply, TestClient }
import ../advice { Advice }
import ./setup { from_today, sign_up }

pub fn want(resident: TestClient, wanted: List<Text>) {
  expect resident.put("/case", json.object().put("wanted", wanted).finish()).status() == 200
}

// Signs up a resident who wants those documents.
pub fn open_case(name: Str, wanted: List<Text>) -> TestClient {
  resident = sign_up(name)
  want(resident, wanted)
  resident
}

const long_ago = -13_000

// Returns the paper's id.
pub fn add_paper(
  resident: TestClient,
  document: Str,
  issued: Int = long_ago,
  expires: Int? = none,
) -> Text {
  paper = json.object()
    .put("document", document)
    .put("issued_on", from_today(issued))
    .put("expires_on", expires.map(days => from_today(days)))
  resident.post("/case/papers", paper.finish()).text_at("id")
}

// `kept` is sent as `mailed`, and `on` as `applied_on`.
pub fn apply(
  resident: TestClient,
  agency: Str,
  procedure: Str,
  papers: List<Text>,
  kept: List<Text>? = none,
  on: Int? = none,
) -> Reply {
  var body = json.object().put("agency", agency).put("procedure", procedure).put("papers", papers)
  if kept is some(ids) { body = body.put("mailed", ids) }
  if on is some(days) { body = body.put("applied_on", from_today(days)) }
  resident.post("/case/applications", body.finish())
}

// The new paper doesn't expire.
pub fn deliver(resident: TestClient, application: Str, issued: Int = 0) -> Reply {
  dates = json.object().put("issued_on", from_today(issued)).raw("expires_on", "null")
  resident.post("/case/applications/{application}/delivery", dates.finish())
}

pub fn refuse(resident: TestClient, application: Str, body: Str = "\{}") -> Reply {
  resident.put("/case/applications/{application}/refusal", body)
}

// ---- Caseworkers

pub fn invite(resident: TestClient) -> Text {
  resident.post("/case/invitation", "").text_at("code")
}

pub fn accept(caseworker: TestClient, code: Str) -> Reply {
  caseworker.post("/following", json.object().put("code", code).finish())
}

// The resident invites the caseworker, who accepts. Returns the path at which they see the case.
pub fn follow(caseworker: TestClient, resident: TestClient) -> Text {
  "/following/{accept(caseworker, invite(resident)).text_at("id")}"
}

// ---- The plan

fn plan_of(resident: TestClient) -> Advice { json.decode<Advice>(resident.get("/case/plan").body) }

// Writes each step as its document, the day to apply, the day that it arrives and any last day. So
// "card 0 to 14 (last 30)" is a card to apply for today, or by day 30, and it takes 14 days.
pub fn steps_of(resident: TestClient) -> List<Text> {
  today = from_today(0)
  plan_of(resident).steps.map(step => {
    (first, arrival) = (days_between(today, step.apply_on), days_between(today, step.expected_on))
    last = step.last_day.map(date => " (last {days_between(today, date)})")
    "{step.issues} {first} to {arrival}{last else ""}"
  })
}

// The ids of the papers that each of the plan's steps lists.
pub fn papers_of(resident: TestClient) -> List<List<Text>> {
  plan_of(resident).steps.map(step => step.proofs.filter_map(proof => proof.paper))
}

pub fn lacks_only(resident: TestClient, document: Str) -> Bool {
  plan = resident.get("/case/plan")
  plan.text_at("status") == "blocked"
    and plan.text_at("wanted.0.status") == "no_route"
    and plan.int_at("wanted.0.missing.size") == 1
    and plan.text_at("wanted.0.missing.0.document") == document
}
