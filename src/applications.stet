// The routes by which a resident records their applications, and what became of each.
import format
import json { Json }
import time { Date }
import server/http { Request, Response, SignedIn }
import server/verbs { Verbs }
import ./calendar
import ./case_view { ApplicationView }
import ./casefile { Refusal, RuledOut }
import ./cases
import ./recording { NewApplication }
import ./state { database }

pub fn add_routes(edit router: http.Router<Text>) {
  router.write("POST /case/applications", apply)
  router.write("DELETE /case/applications/:id", remove)
  router.write("POST /case/applications/:id/delivery", deliver)
  router.write("PUT /case/applications/:id/refusal", refuse)
}

data Recorded is Json { application: format.Flat<ApplicationView>, warning: Text? }

fn apply(caller: SignedIn<Text>, request: Request, new: NewApplication) -> Response {
  database.write(request, caller, (state, tx) => {
    var case = cases.load(state, tx)
    today = calendar.date_at(tx.now)
    id = tx.new_id()
    warning = recording.record(state, edit case, id, new, today)
    cases.save(edit state, tx, case)
    view = case_view.of_application(case.application(id), today)
    http.json_of(201, Recorded { application: format.Flat(view), warning })
  })
}

fn remove(caller: SignedIn<Text>, request: Request, id: Str) -> Response {
  database.write(request, caller, (state, tx) => {
    var case = cases.load(state, tx)
    case.remove_application(id)
    cases.save(edit state, tx, case)
    http.empty(204)
  })
}

data Delivery is Json { issued_on: Date, expires_on: Date?? }

fn deliver(caller: SignedIn<Text>, request: Request, id: Str, delivery: Delivery) -> Response {
  dates = cases.dates_from(delivery.issued_on, delivery.expires_on)
  database.write(request, caller, (state, tx) => {
    var case = cases.load(state, tx)
    (holding_id, today) = (tx.new_id(), calendar.date_at(tx.now))
    case.deliver(id, holding_id, dates, today)
    cases.save(edit state, tx, case)
    http.json_of(201, case_view.of_holding(case.holding(holding_id), today))
  })
}

type Reason = Text where it.size <= 1_000
data NewRefusal is Json { reason: Reason = "", rules_out: RuledOut = :combination }

fn refuse(caller: SignedIn<Text>, request: Request, id: Str, new: NewRefusal) -> Response {
  database.write(request, caller, (state, tx) => {
    var case = cases.load(state, tx)
    case.refuse(id, Refusal { reason: new.reason, rules_out: new.rules_out })
    cases.save(edit state, tx, case)
    http.json_of(200, case_view.of_application(case.application(id), calendar.date_at(tx.now)))
  })
}
