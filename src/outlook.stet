// A hopeful view of what can be obtained, and how soon. It supposes that no original is ever tied
// up by a planned application, and that a new document stays fresh. So a way that it rules out is
// in no route, and the others can't be taken sooner than it says. It's worked out forward from
// what the resident holds, so a circle of demands with no way in is ruled out too.
import ./catalog { Proof }
import ./route { Situation, Way }

// A way that may be open, and the first day on which it could be.
pub data Lead { way: Size, earliest: Int }

pub type Outlook {
  // By document, soonest first. A document's first lead never depends on that document.
  leads: Map<Text, List<Lead>> = Map(),
  // The first day on which a new copy of each document could be in hand.
  arrivals: Map<Text, Int> = Map(),
  // The positions of the situation's papers, by document.
  papers: Map<Text, List<Size>> = Map(),
}

pub fn Outlook.empty() -> Outlook { Outlook {} }

// The `assumed` documents are taken to be at hand whenever they're needed.
pub fn Outlook.new(situation: Situation, assumed: Set<Text> = Set()) -> Outlook {
  var outlook = Outlook {}, askers = Map<Str, List<Size>>()
  for i, paper in situation.papers { outlook.papers.get_or_insert(paper.document, []).push(i) }
  for document in assumed { outlook.arrivals[document] = 0 }

  // The ways that may be open, by the day on which their document would arrive.
  var queue = Heap<(Int, Size, Int)>()
  for i, way in situation.ways {
    for proof in way.proofs { askers.get_or_insert(proof.document, []).push(i) }
    if outlook.earliest_day(situation, way) is some(day) {
      queue.push((arrival_from(way, day), i, day), (a, b) => a < b)
    }
  }

  var is_listed = List.filled(situation.ways.size, false)
  while queue.pop((a, b) => a < b) is some((arrival, i, earliest)) {
    if replace(edit is_listed[i], true) { continue }
    way = situation.ways[i]
    outlook.leads.get_or_insert(way.issues, []).push(Lead { way: i, earliest })
    if outlook.arrivals.has(way.issues) { continue }

    outlook.arrivals[way.issues] = arrival
    for asker in askers.get(way.issues) else continue {
      if is_listed[asker] { continue }
      day = outlook.earliest_day(situation, situation.ways[asker]) else continue
      queue.push((arrival_from(situation.ways[asker], day), asker, day), (a, b) => a < b)
    }
  }

  outlook
}

fn arrival_from(way: Way, day: Int) -> Int {
  if way.waits_in is :open_days and way.office.open_days is some(open) {
    open.end_of_wait(way.wait_days, day)
  } else {
    day + way.wait_days
  }
}

// The outlook for a search that would rather assume a proof than apply for it.
pub fn Outlook.without_leads(self) -> Outlook { Outlook { papers: @papers } }

pub fn Outlook.leads_to(self, document: Str) -> [Lead] {
  if @leads.get(document) is some(leads) { leads } else { [] }
}

pub fn Outlook.papers_of(self, document: Str) -> [Size] {
  if @papers.get(document) is some(papers) { papers } else { [] }
}

// The first day on which all of a way's proofs could be usable together, and be handed in.
fn Outlook.earliest_day(self, situation: Situation, way: Way) -> Int? {
  var day = 0
  loop {
    tried = day
    for proof in way.proofs { day = try @next_usable_day(situation, proof, day) }
    if not way.any_day and way.office.open_days is some(open) { day = open.first_from(day) }
    if day == tried { return day }
  }
}

fn Outlook.next_usable_day(self, situation: Situation, proof: Proof, from: Int) -> Int? {
  var soonest = @arrivals.get(proof.document).map(arrival => max(arrival, from))
  for i in @papers_of(proof.document) {
    paper = situation.papers[i]
    day = max(paper.in_hand_from, from)
    if paper.serves(proof, day) { soonest = min(day, soonest else day) }
  }

  soonest
}
