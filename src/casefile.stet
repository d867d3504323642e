// One resident's case: what they want and what they hold. Only this module can change one.
import error
import time { Date }
import server/store
import ./catalog { Slug }
import ./route { Paper }

const max_holdings = 200

// The documents to replace, most important first.
pub type Wanted = List<Slug>
  where 1 <= it.size <= 20 and Set.of(it).size == it.size, "must be 1 to 20 different documents"

// The dates that are printed on a paper. It's still valid on the day that it expires.
pub data Dates { issued_on: Date, expires_on: Date? }

// A physical document of the resident's.
pub data Holding { id: Text, document: Text, dates: Dates }

pub type Case { pub readonly wanted: Wanted, pub readonly holdings: List<Holding> = [] }

pub Case is store.Row

pub fn Case.new(take wanted: Wanted) -> Case { Case { wanted } }

pub fn Case.set_wanted(edit self, take wanted: Wanted) { @wanted = wanted }

pub fn Case.add_holding(edit self, id: Str, document: Str, dates: Dates, today: Date) {
  error.check(dates.issued_on <= today, "A paper can't be issued in the future.", code: "bad_dates")
  if dates.expires_on is some(expires_on) {
    error.check(
      dates.issued_on <= expires_on,
      "A paper can't expire before it's issued.",
      code: "bad_dates",
    )
  }

  if @holdings.size >= max_holdings {
    fail error.conflict("The case has too many papers.", code: "case_full")
  }

  @holdings.push(Holding { id, document, dates })
}

pub fn Case.remove_holding(edit self, id: Str) { _ = @holdings.remove(@find_holding(id)) }

pub fn Case.holding(self, id: Str) -> read Holding { @holdings[@find_holding(id)] }

fn Case.find_holding(self, id: Str) -> Size {
  error.found(@holdings.find_where(holding => holding.id == id))
}

// The holding as the planner sees it.
pub fn Holding.paper(self, today: Date) -> Paper {
  Paper {
    document: @document,
    in_hand_from: 0,
    issued: time.days_between(today, @dates.issued_on),
    expires: @dates.expires_on.map(date => time.days_between(today, date)),
  }
}

// All that a plan can draw on, in the order of `holdings`.
pub fn Case.papers(self, today: Date) -> List<Paper> {
  @holdings.map(holding => holding.paper(today))
}
