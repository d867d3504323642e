// A case as it's sent to a client.
import json { Json }
import time { Date }
import ./casefile { Application, Case, Holding, RuledOut }
import ./catalog { Money }

pub data CaseView is Json {
  wanted: List<Text>,
  papers: List<PaperView>,
  not_held: List<Text>,
  applications: List<ApplicationView>,
}

pub data PaperView is Json {
  id: Text,
  document: Text,
  issued_on: Date,
  expires_on: Date?,
  away: AwayView?,
}

pub data AwayView { agency: Text, due_on: Date, is_overdue: Bool }

pub data ApplicationView is Json {
  id: Text,
  agency: Text,
  procedure: Text,
  proofs: List<Text>,
  issues: Text,
  fee: Money,
  applied_on: Date,
  due_on: Date,
  status: StatusView,
  is_overdue: Bool,
  refusal: RefusalView?,
}

pub type StatusView = pending | delivered | refused

pub data RefusalView { reason: Text, rules_out: RuledOut }

pub fn of_case(case: Case, today: Date) -> CaseView {
  CaseView {
    wanted: case.wanted.map(document => Text(document)),
    papers: case.holdings.map(holding => of_holding(holding, today)),
    not_held: case.not_held,
    applications: case.applications.map(application => of_application(application, today)),
  }
}

pub fn of_holding(holding: Holding, today: Date) -> PaperView {
  PaperView {
    id: holding.id,
    document: holding.document,
    issued_on: holding.dates.issued_on,
    expires_on: holding.dates.expires_on,
    away: holding.away.map(away => {
      AwayView { agency: away.agency, due_on: away.due_on, is_overdue: away.due_on < today }
    }),
  }
}

pub fn of_application(application: Application, today: Date) -> ApplicationView {
  ApplicationView {
    id: application.id,
    agency: application.agency,
    procedure: application.procedure,
    proofs: application.proofs,
    issues: application.issues,
    fee: application.fee,
    applied_on: application.applied_on,
    due_on: application.due_on,
    status: match application.status {
      :pending => :pending
      :delivered => :delivered
      :refused(_) => :refused
    },
    is_overdue: application.status is :pending and application.due_on < today,
    refusal: if application.status is :refused(refusal) {
      RefusalView { reason: refusal.reason, rules_out: refusal.rules_out }
    } else {
      none
    },
  }
}
