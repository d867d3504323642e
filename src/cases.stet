// The routes by which a resident opens their case and says what they hold. No path names a case,
// so each route can only reach the caller's own.
import error
import json { Json }
import time { Date }
import server/http { Request, Response, SignedIn }
import server/private_rows { Private }
import server/saved_state { Tx }
import server/verbs { Verbs }
import ./access
import ./advice { Advice }
import ./calendar
import ./case_view { CaseView }
import ./casefile { Case, Dates, Wanted }
import ./catalog { Slug }
import ./interview { Questions }
import ./state { State, database }

// The search keeps a draft for each choice so far, and they're larger with calendars.
pub const plan_limits = http.Options { memory: 640 << 20 }

pub fn add_routes(edit router: http.Router<Text>) {
  router.read("GET /case", show)
  router.write("PUT /case", open)
  router.write("DELETE /case", close)
  router.with(plan_limits, group => group.read("GET /case/plan", show_plan))
  router.read("GET /case/questions", ask)
  router.write("PUT /case/not-held/:document", mark_not_held)
  router.write("POST /case/papers", add_paper)
  router.write("DELETE /case/papers/:id", remove_paper)
  router.write("POST /case/papers/:id/return", mark_returned)
}

// Returns the case of whoever the change is for. Pass it to `save` once it's edited.
pub fn load(state: State, tx: Tx) -> Case { access.case_of(state, access.writer_for(tx)) }

pub fn save(edit state: State, tx: Tx, take case: Case) {
  state.cases.put(tx.user_id, Private(tx.user_id, case))
}

fn show(caller: SignedIn<Text>) -> CaseView {
  case = access.case_of(database.state(), access.viewer_for(caller))
  case_view.of_case(case, calendar.date_at(Clock.now()))
}

fn show_plan(caller: SignedIn<Text>, request: Request) -> Advice {
  today = calendar.date_at(Clock.now())
  database.read(request, state => {
    advice.advise(state, access.case_of(state, access.viewer_for(caller)), today)
  })
}

data Goals is Json { wanted: Wanted }

fn open(caller: SignedIn<Text>, request: Request, goals: Goals) -> CaseView {
  _ = database.write(request, caller, (state, tx) => {
    for i, document in goals.wanted { state.check_document("wanted[{i}]", document) }
    var case = if state.cases.has(tx.user_id) { load(state, tx) } else { Case(goals.wanted) }
    case.set_wanted(goals.wanted)
    save(edit state, tx, case)
    http.empty(204)
  })

  // The case is read afterward, so that it isn't stored as the write's reply.
  show(caller)
}

fn close(caller: SignedIn<Text>, request: Request) -> Response {
  database.write(request, caller, (state, tx) => {
    claim if succeeds { not state.cases.has(tx.user_id) }

    _ = load(state, tx)
    state.remove_case(tx.user_id)
    http.empty(204)
  })
}

fn ask(caller: SignedIn<Text>, request: Request) -> Questions {
  today = calendar.date_at(Clock.now())
  database.read(request, state => {
    interview.questions(state, access.case_of(state, access.viewer_for(caller)), today)
  })
}

fn mark_not_held(caller: SignedIn<Text>, request: Request, document: Slug) -> Response {
  database.write(request, caller, (state, tx) => {
    var case = load(state, tx)
    _ = error.found(state.documents.get(document))
    case.mark_not_held(document)
    save(edit state, tx, case)
    http.empty(204)
  })
}

// `expires_on` has to be sent, even if it's null, so that an oversight can't make a paper valid
// forever.
pub fn dates_from(issued_on: Date, expires_on: Date??) -> Dates {
  Dates {
    issued_on,
    expires_on: error.check_field("expires_on", expires_on, "must be a date or null"),
  }
}

data NewPaper is Json { document: Slug, issued_on: Date, expires_on: Date?? }

fn add_paper(caller: SignedIn<Text>, request: Request, paper: NewPaper) -> Response {
  dates = dates_from(paper.issued_on, paper.expires_on)
  database.write(request, caller, (state, tx) => {
    var case = load(state, tx)
    state.check_document("document", paper.document)
    (id, today) = (tx.new_id(), calendar.date_at(tx.now))
    case.add_holding(id, paper.document, dates, today)
    save(edit state, tx, case)
    http.json_of(201, case_view.of_holding(case.holding(id), today))
  })
}

fn remove_paper(caller: SignedIn<Text>, request: Request, id: Str) -> Response {
  database.write(request, caller, (state, tx) => {
    var case = load(state, tx)
    case.remove_holding(id)
    save(edit state, tx, case)
    http.empty(204)
  })
}

fn mark_returned(caller: SignedIn<Text>, request: Request, id: Str) -> Response {
  database.write(request, caller, (state, tx) => {
    var case = load(state, tx)
    case.mark_returned(id)
    save(edit state, tx, case)
    http.empty(204)
  })
}
