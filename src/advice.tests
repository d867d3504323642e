import ./casefile { Dates }
import ./catalog { Agency, Document, Procedure }
import ./model

const first_day = Date { year: 2027, month: 3, day: 1 }

fn date(day: Int) -> Date { first_day.plus_days(day) else panic("that's a date") }

fn catalog_of(situation: Situation) -> State {
  var state = State {}
  state.agencies.put("office", Agency { name: "Office" })
  for i in 0..6 {
    state.documents.put("{i}", Document { name: "Document {i}" })
  }

  for way in situation.ways {
    procedure = Procedure {
      name: way.procedure,
      issues: way.issues,
      fee: way.fee,
      wait_days: way.wait_days,
      return_days: way.days_away,
      valid_days: way.valid_days,
      accepts: [way.proofs],
    }

    state.procedures.put((way.agency, way.procedure), procedure)
  }

  state
}

fn case_of(situation: Situation) -> Case {
  var case = Case(["0"])
  for i, paper in situation.papers {
    dates = Dates { issued_on: date(paper.issued), expires_on: paper.expires.map(day => date(day)) }
    case.add_holding("held {i}", paper.document, dates, first_day)
  }

  case
}

// Everything comes on the day that it's due.
fn open_mail(edit case: Case, today: Date) {
  for holding in copy case.holdings {
    if holding.away?.due_on == today { case.mark_returned(holding.id) }
  }

  for application in case.pending() {
    if application.due_on != today { continue }
    expires_on = application.valid_days.map(days => today.plus_days(days) else today)
    case.deliver(
      application.id,
      "from {application.id}",
      Dates { issued_on: today, expires_on },
      today,
    )
  }
}

// Fails unless each proof is a paper that's in hand, valid and recent enough.
fn take_step(edit case: Case, state: State, step: StepView, today: Date) {
  procedure = state.procedures.get((step.agency, step.procedure)) else panic("no such procedure")
  used = step.proofs.map(proof => case.find_holding(proof.paper else panic("it isn't in hand")))
  way = outset.way(step.agency, step.procedure, procedure, procedure.accepts[0])
  case.apply("{case.applications.size}", way, used, today)
}

test "a resident who does as they're told each day gets their document, and is never stranded" {
  set_time_limit(120s)
  var long_routes = 0
  for seed in 0..1_500 {
    situation = model.random_situation(u64(seed), documents: 6, ways: 10, days: 8)
    state = catalog_of(situation)
    var case = case_of(situation), day = 0
    if advise(state, case, first_day).status is :blocked { continue }

    loop {
      expect day < 100 and case.applications.size < 20
      open_mail(edit case, date(day))
      advice = advise(state, case, date(day))
      match advice.status {
        :apply_now => take_step(edit case, state, advice.steps[0], date(day))
        :wait => day += 1
        :blocked => panic("stranded, with seed {seed}")
        :done => break
      }
    }

    if case.applications.size >= 3 { long_routes += 1 }
  }

  expect long_routes >= 20
}
