// The routes by which a resident records their applications, and what became of each.
import error
import json { Json }
import time { Date }
import server/http { Request, Response, SignedIn }
import server/verbs { Verbs }
import ./calendar
import ./case_view
import ./casefile { Case, Refusal, RuledOut }
import ./cases
import ./catalog { Procedure, Proof, Slug }
import ./outset
import ./state { database }

pub fn add_routes(edit router: http.Router<Text>) {
  router.write("POST /case/applications", apply)
  router.write("DELETE /case/applications/:id", remove)
  router.write("POST /case/applications/:id/delivery", deliver)
  router.write("PUT /case/applications/:id/refusal", refuse)
}

data NewApplication is Json {
  agency: Slug,
  procedure: Slug,
  papers: List<Text>,
  applied_on: Date? = none,
}

fn apply(caller: SignedIn<Text>, request: Request, new: NewApplication) -> Response {
  database.write(request, caller, (state, tx) => {
    var case = cases.load(state, tx)
    today = calendar.date_at(tx.now)
    applied_on = new.applied_on else today
    error.check(
      applied_on <= today,
      "An application can't be dated in the future.",
      code: "bad_dates",
    )

    found = state.procedures.get((new.agency, new.procedure))
    procedure = error.check_field("procedure", found, "isn't one of that agency's procedures")
    (proofs, used) = match_papers(case, procedure, new.papers)
    id = tx.new_id()
    case.apply(id, outset.way(new.agency, new.procedure, procedure, proofs), used, applied_on)
    cases.save(edit state, tx, case)
    http.json_of(201, case_view.of_application(case.application(id), today))
  })
}

// Returns the combination that those papers make up, and the holding for each of its proofs.
fn match_papers(case: Case, procedure: Procedure, papers: [Text]) -> (List<Proof>, List<Size>) {
  given = papers.map(id => case.find_holding(id))
  for proofs in procedure.accepts {
    used = proofs.filter_map(
      proof => given.first_where(i => case.holdings[i].document == proof.document)
    )
    if used.size == proofs.size == given.size { return (proofs, used) }
  }

  fail error.conflict("The office doesn't accept that combination of papers.", code: "not_accepted")
}

fn remove(caller: SignedIn<Text>, request: Request, id: Str) -> Response {
  database.write(request, caller, (state, tx) => {
    var case = cases.load(state, tx)
    case.remove_application(id)
    cases.save(edit state, tx, case)
    http.empty(204)
  })
}

data Delivery is Json { issued_on: Date, expires_on: Date?? }

fn deliver(caller: SignedIn<Text>, request: Request, id: Str, delivery: Delivery) -> Response {
  dates = cases.dates_from(delivery.issued_on, delivery.expires_on)
  database.write(request, caller, (state, tx) => {
    var case = cases.load(state, tx)
    (holding_id, today) = (tx.new_id(), calendar.date_at(tx.now))
    case.deliver(id, holding_id, dates, today)
    cases.save(edit state, tx, case)
    http.json_of(201, case_view.of_holding(case.holding(holding_id), today))
  })
}

type Reason = Text where it.size <= 1_000
data NewRefusal is Json { reason: Reason = "", rules_out: RuledOut = :combination }

fn refuse(caller: SignedIn<Text>, request: Request, id: Str, new: NewRefusal) -> Response {
  database.write(request, caller, (state, tx) => {
    var case = cases.load(state, tx)
    case.refuse(id, Refusal { reason: new.reason, rules_out: new.rules_out })
    cases.save(edit state, tx, case)
    http.json_of(200, case_view.of_application(case.application(id), calendar.date_at(tx.now)))
  })
}
