// The search takes the first paper that will do as a proof. This swaps in the ones that stay good
// longest, so that a step's last day isn't needlessly early.
import ./catalog { Proof }
import ./draft { Draft }
import ./outlook { Lead, Outlook }
import ./route { Paper, Situation, Source, Step }
import ./timeline { Budget }

pub fn with_lasting_papers(
  situation: Situation,
  outlook: Outlook,
  take steps: List<Step>,
) -> List<Step> {
  // A swap can free a paper for another step, or end a wait for one that's no longer listed.
  while swap_papers(situation, outlook, edit steps) {
    if brought_forward(situation, steps) is some(earlier) { steps = earlier }
  }

  steps
}

// Goes through the steps once, changing no way or day. Returns whether it swapped any paper.
fn swap_papers(situation: Situation, outlook: Outlook, edit steps: List<Step>) -> Bool {
  returns = steps.map(step => step.return_day(situation.ways))
  var has_swapped = false
  for at in 0..steps.size {
    for slot, proof in situation.ways[steps[at].way].proofs {
      :from_case(listed) = steps[at].sources[slot] else continue
      spares = longer_lasting(situation, outlook, situation.papers[listed], proof)
      best = spares.find_where(spare => is_free(situation, steps, returns, at, proof, spare))
        else continue
      steps[at].sources[slot] = spares[best]
      has_swapped = true
    }
  }

  has_swapped
}

// The papers in hand that stay good longer than that one as that proof, longest first.
fn longer_lasting(
  situation: Situation,
  outlook: Outlook,
  listed: Paper,
  proof: Proof,
) -> List<Source> {
  listed_until = listed.last_day_as(proof) else return []
  papers = situation.papers
  outlook.papers_of(proof.document)
    .filter(i => papers[i].in_hand_from == 0 and papers[i].serves(proof, listed_until + 1))
    .sorted_by(i => -(papers[i].last_day_as(proof) else Int.max_value()))
    .map(i => Source.from_case(i))
}

// Whether that paper is at home for step `at`, and is then back for each later step that lists it.
// `returns` has the day on which each step's originals are back.
fn is_free(
  situation: Situation,
  steps: [Step],
  returns: [Int],
  at: Size,
  proof: Proof,
  paper: Source,
) -> Bool {
  for other, step in steps {
    slot = step.sources.find(paper) else continue
    clashes = if other < at {
      situation.ways[step.way].proofs[slot].handling is :mailed and steps[at].day < returns[other]
    } else {
      proof.handling is :mailed and step.day < returns[at]
    }

    if clashes { return false }
  }

  true
}

// A workable route with each step as early as its sources allow, or none if none would move. Steps
// that clash over an original keep their order.
fn brought_forward(situation: Situation, steps: [Step]) -> List<Step>? {
  // The route's own days would do, so the timeline comes to rest by then, and needs no limit.
  var draft = Draft(), budget = Budget { left: Int.max_value() }
  {
    for step in steps {
      _ = draft.add_visit(situation, Lead { way: step.way, earliest: 0 }, none)
      for source in step.sources { draft.supply(situation, source, edit budget) }
    }

    while draft.clash(situation) is some([one, other]) {
      draft.put_in_order(if one.first < one.second { one } else { other }, edit budget)
    }
  } catch _ {
    panic("a workable route has days that would do")
  }

  for at, step in steps {
    if draft.day_of(at) < step.day { return draft.steps(situation) }
  }

  none
}
