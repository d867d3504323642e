import random
import ./advice
import ./route { Way }
import ./samples { date }
import ./situations { random_situation }
import ./town { case_of, catalog_of }

// A visit in the last few days. The resident mostly brought what that way asks for, and the office
// kept whichever papers it liked.
fn random_visit(edit rng: random.Rng, case: Case, way: Way, day: Int) -> NewApplication {
  var documents = Set<Text>(), papers = List<Text>(), mailed = List<Text>()
  for holding in rng.sample(case.holdings, case.holdings.size) {
    is_asked_for = way.proofs.any(proof => proof.document == holding.document)
    if documents.has(holding.document) or is_asked_for == rng.chance(0.1) { continue }
    documents.add(holding.document)
    papers.push(holding.id)
    if rng.chance(0.5) { mailed.push(holding.id) }
  }

  NewApplication {
    agency: way.agency,
    procedure: way.procedure,
    papers,
    mailed,
    applied_on: date(day),
  }
}

fn error_without_mailed(state: State, take case: Case, new: NewApplication) -> Text? {
  _ = record(state, edit case, "", NewApplication { ..new, mailed: none }, date(0)) catch e {
    return Text(e.code)
  }

  none
}

test "whatever the catalog asks for, no step uses a mailed original before it's due back" {
  set_time_limit(120s)
  var waited_for = 0, warnings = List<Text>()
  for seed in 0..1_000 {
    situation = random_situation(u64(seed), documents: 4, ways: 10, days: 8)
    state = catalog_of(situation.ways)
    var rng = random.new(u64(seed)), case = case_of(situation, ["0", "1", "2", "3"])
    var due_back = Map<Text, Date>()
    for visit in 0..3 {
      (way, day) = (situation.ways[rng.below(situation.ways.size)], -rng.below(4))
      (new, before) = (random_visit(edit rng, case, way, day), copy case)
      mailed = new.mailed else panic("the resident vouches for each visit")
      if mailed.any(id => due_back.has(id)) {
        expect record(state, edit case, "{visit}", new, date(0)) fails error.Error {
          code: "paper_away",
          ..,
        }

        expect case == before
        continue
      }

      warning = record(state, edit case, "{visit}", new, date(0))
      expect warning == error_without_mailed(state, before, new)
      warnings.push(warning else "none")
      for id in mailed { due_back[id] = date(day + way.days_away) }
      expect case.holdings.all(holding => holding.away?.due_on == due_back.get(holding.id))
      for step in advice.advise(state, case, date(0)).steps {
        for proof in step.proofs {
          due_on = due_back.get(proof.paper else continue) else continue
          expect step.apply_on >= due_on and step.apply_on > date(0)
          waited_for += 1
        }
      }
    }
  }

  expect waited_for > 100
  for code in ["none", "not_accepted", "paper_away", "paper_not_valid"] {
    expect warnings.count(warning => warning == code) > 20
  }
}
