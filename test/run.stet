// Runs the built server with the largest catalog and case that its limits allow, on real sockets
// and files. It starts in an empty folder, and is given PROGRAM, PORT and URL.
import exec
import json { Json }
import settings
import time
import unix
import web

data Login is Json { name: Text, password: Text }
data Session is Json { token: Text }
data Saved is Json { id: Text }
data Step is Json { issues: Text, apply_on: time.Date, last_day: time.Date? }
data Missing is Json { document: Text }
data Goal is Json { status: Text, missing: List<Missing> }
data Plan is Json { steps: List<Step>, wanted: List<Goal> }

const admin = Login { name: "root", password: "a long password" }

// Starts the server, and waits until it says that it's ready.
fn start() -> exec.Child {
  program = settings.program("PROGRAM") else panic("PROGRAM isn't set")
  options = exec.Start {
    output: :pipe,
    env: [
      exec.Variable { name: "ADMIN_NAME", value: "root" },
      exec.Variable { name: "ADMIN_PASSWORD", value: "a long password" },
    ],
    overrides: exec.any_environment(),
  }

  :started(server) = exec.start(program, options) else panic("the server didn't start")
  if Exec.stream(server, :output)?.next() is none { panic("the server didn't start") }
  server
}

fn put(api: web.Client, path: Url, body: Str) {
  _ = api.request(path, web.Request {
    method: "PUT",
    body: :bytes("application/json", copy body.bytes),
  })
}

// Each of 1,000 documents has ten combinations of ten proofs. Only the first of them is made of
// the papers that the resident will hold, which are 800 to 999, and the others run in circles.
fn publish_catalog(api: web.Client) {
  put(api, "/agencies/office", `{"name":"Office"}`)
  put(api, "/agencies/office/editors/root", "")
  for i in 0..1_000 { put(api, "/documents/{i}", `{"name":"A document"}`) }
  for i in 0..1_000 {
    combinations = List.filled_by(10, choice => {
      first = if choice == 0 { 800 + i % 190 } else { (i + choice * 37) % 790 }
      proofs = List.filled_by(10, n => {
        handling = if n == 0 { "mailed" } else { "shown" }
        json.object().put("document", "{first + n}").put("handling", handling).finish()
      })

      "[{proofs.join(",")}]"
    })

    terms = "\"name\":\"Copy\",\"issues\":\"{i}\",\"fee\":10,\"wait_days\":7"
    put(api, "/agencies/office/procedures/{i}", "\{{terms},\"accepts\":[{combinations.join(",")}]}")
  }
}

// Adds 200 papers, and 500 applications that were refused. The resident vouches for half of them.
fn fill_case(api: web.Client) {
  var ids = List<Text>()
  for i in 800..1_000 {
    paper = json.object().put("document", "{i}").put("issued_on", "2020-01-01")
    ids.push(
      api.post_json<Saved>("/case/papers", paper.put("expires_on", "9999-12-31").finish()).id
    )
  }

  for i in 100..600 {
    papers = copy ids[i % 190..i % 190 + 10]
    var new = json.object().put("agency", "office").put("procedure", "{i}").put("papers", papers)
    if i % 2 == 1 { new = new.put("mailed", copy papers[..1]) }
    application = api.post_json<Saved>("/case/applications", new.finish()).id
    put(
      api,
      "/case/applications/{application}/refusal",
      json.object().put("reason", "x".repeat(1_000)).finish(),
    )
    _ = api.request("/case/papers/{papers[0]}/return", web.Request { method: "POST" })
  }
}

// Opens the office only on Mondays, and closes it for part of each of 100 years.
fn publish_calendar(api: web.Client) {
  spans = List.filled_by(100, i => {
    json.object().put("from", "{2099 - i}-07-01").put("to", "{2099 - i}-08-31").finish()
  })

  put(api, "/agencies/office/calendar", "\{\"open_on\":[\"mon\"],\"closed\":[{spans.join(",")}]}")
}

// Each document now takes fresh copies of the next `width`, and the longest wait in open days.
fn publish_chain(api: web.Client, width: Int) {
  for i in 0..1_000 {
    proofs = List.filled_by(if i < 799 { width } else { 0 }, n => {
      proof = json.object().put("document", "{i + 1 + n}").put("handling", "mailed")
      proof.put("max_age_days", 9_000).finish()
    })

    terms = "\"name\":\"Copy\",\"issues\":\"{i}\",\"fee\":10,\"waits_in\":\"open_days\""
    waits = "\"wait_days\":250,\"return_days\":1"
    put(
      api,
      "/agencies/office/procedures/{i}",
      "\{{terms},{waits},\"accepts\":[[{proofs.join(",")}]]}",
    )
  }
}

fn is_closed(date: time.Date) -> Bool {
  date.weekday() != 1 or (date.year <= 2099 and date.month is 7 | 8)
}

fn check_open_days(plan: Plan, steps: Int, last_days: Int) {
  if plan.steps.size != steps { panic("the calendar should only delay the plan") }
  if plan.steps.count(step => step.last_day is not none) != last_days {
    panic("each step that takes a proof should have a last day")
  }

  for Step { apply_on, last_day, .. } in plan.steps {
    if is_closed(apply_on) { panic("a step is on a day that the office is closed") }
    if last_day is some(last) and (last < apply_on or is_closed(last)) {
      panic("a step can't be taken on its last day")
    }
  }
}

fn main() {
  url = settings.url("URL") else panic("URL isn't set")
  var api = web.Client { site: web.site(url) }, server = start()
  api.auth = web.bearer_from_secret(api.post_json<Session>("/login", json.encode(admin)).token, url)
  publish_catalog(api)

  put(api, "/case", json.object().put("wanted", List.filled_by(20, i => "{i}")).finish())
  stuck = api.get_json<Plan>("/case/plan")
  if not stuck.wanted.all(goal => goal.status == "no_route" and goal.missing.size == 10) {
    panic("with no papers, each goal should lack ten proofs")
  }

  // The case is really on the disk.
  fill_case(api)
  _ = exec.stop(server, :kill, 0s)
  server = start()
  plan = api.get_json<Plan>("/case/plan")
  if plan.steps.size != 20 or not plan.wanted.all(goal => goal.status == "planned") {
    panic("with the papers, each goal should take one application")
  }

  _ = api.get("/case")
  _ = api.get("/case/questions")
  _ = api.get("/agencies/office/procedures")

  publish_calendar(api)
  check_open_days(api.get_json<Plan>("/case/plan"), steps: 20, last_days: 20)
  publish_chain(api, width: 1)
  check_open_days(api.get_json<Plan>("/case/plan"), steps: 800, last_days: 799)

  // This search uses all its work on one descent, which takes the most memory.
  publish_chain(api, width: 2)
  put(api, "/case", `{"wanted":["0"]}`)
  if api.get_json<Plan>("/case/plan").wanted[0].status == "no_route" {
    panic("a route that's too long to find isn't impossible")
  }

  // On Windows, :term is a kill.
  stopped = exec.stop(server, :term, 10s)
  if stopped is not :exited(0) and Process.system() is not :windows {
    panic("the server didn't stop cleanly")
  }
}
