// A case as it's sent to a client.
import json { Json }
import time { Date }
import ./casefile { Case, Holding }

pub data PaperView { id: Text, document: Text, issued_on: Date, expires_on: Date? }
pub PaperView is Json { writes_null = true }

pub data CaseView { wanted: List<Text>, papers: List<PaperView> }
pub CaseView is Json { writes_null = true }

pub fn of_case(case: Case) -> CaseView {
  CaseView {
    wanted: case.wanted.map(document => Text(document)),
    papers: case.holdings.map(holding => of_holding(holding)),
  }
}

pub fn of_holding(holding: Holding) -> PaperView {
  Holding { id, document, dates } = holding
  PaperView { id, document, issued_on: dates.issued_on, expires_on: dates.expires_on }
}
