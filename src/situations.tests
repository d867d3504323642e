// Random situations, for tests to try against a model or a town.
import random
import ./calendar { always_open }
import ./catalog { Money, Proof }
import ./route { Paper, Situation, Way }
import ./samples { office, random_calendar }

// The documents are named "0", "1" and so on. Every period of time is shorter than `days`.
pub fn random_situation(seed: u64, documents: Int, ways: Int, days: Int) -> Situation {
  var rng = random.new(seed), situation = Situation { papers: [], ways: [] }
  for _ in 0..1 + rng.below(documents) {
    situation.papers.push(Paper {
      document: "{rng.below(documents)}",
      in_hand_from: if rng.below(4) == 0 { rng.below(days) } else { 0 },
      issued: -rng.below(days),
      expires: sometimes(edit rng, days),
    })
  }

  for i in 0..ways {
    var asked = List.filled_by(documents, document => "{document}")
    rng.shuffle(edit asked)
    proofs = asked.first_items(if rng.below(12) == 0 { 0 } else { 1 + rng.below(3) })
      .map(document => Proof {
        document,
        handling: if rng.below(2) == 0 { :mailed } else { :shown },
        max_age_days: sometimes(edit rng, days),
      })

    situation.ways.push(Way {
      agency: "office",
      procedure: "{i}",
      issues: "{rng.below(documents)}",
      fee: Money.units(rng.below(5_000)),
      wait_days: rng.below(days),
      days_away: rng.below(days),
      valid_days: sometimes(edit rng, days),
      proofs,
      any_day: false,
      waits_in: :calendar_days,
      office: office(always_open),
    })
  }

  situation
}

// Like `random_situation`, but the first `goals` documents compete for originals. The resident
// holds one of each other document, which soon expires, and every office wants its proofs mailed.
pub fn scarce_situation(seed: u64, goals: Int, documents: Int, ways: Int, days: Int) -> Situation {
  var rng = random.new(seed), situation = random_situation(seed, documents, ways, days)
  situation.papers = List.filled_by(documents - goals, i => {
    Paper { document: "{goals + i}", in_hand_from: 0, issued: 0, expires: rng.below(days) }
  })

  for i, edit way in situation.ways {
    if i < goals { way.issues = "{i}" }
    if rng.below(4) > 0 { way.proofs.retain(proof => proof.document >= "{goals}") }
    if way.proofs.is_empty() {
      way.proofs.push(Proof { document: "{goals}", handling: :mailed })
    }

    for edit proof in way.proofs { proof.handling = :mailed }
  }

  situation
}

// Shares a situation's ways among three agencies, which have calendars. Some of the ways can be
// applied for on any day, and some count open days.
pub fn with_calendars(take situation: Situation, seed: u64) -> Situation {
  var rng = random.new(~seed)
  offices = List.filled_by(3, _ => office(random_calendar(edit rng, spans: 2, days: 7)))
  for edit way in situation.ways {
    i = rng.below(3)
    way.agency = "office-{i}"
    way.office = offices[i]
    way.any_day = rng.chance(0.25)
    if rng.chance(0.4) { way.waits_in = :open_days }
  }

  situation
}

// Gives the resident up to three more copies of each paper, with other dates.
pub fn with_spare_papers(take situation: Situation, seed: u64, days: Int) -> Situation {
  var rng = random.new(~seed)
  for paper in copy situation.papers {
    for _ in 0..rng.below(4) {
      (issued, expires) = (-rng.below(days), sometimes(edit rng, days))
      situation.papers.push(Paper { document: paper.document, in_hand_from: 0, issued, expires })
    }
  }

  situation
}

fn sometimes(edit rng: random.Rng, days: Int) -> Int? {
  if rng.below(2) == 0 { rng.below(days) } else { none }
}
