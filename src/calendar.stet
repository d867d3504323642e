// What day it is, and on which days an agency is open.
import json { Json }
import settings
import time { Date }
import zone { Zone }

// Offices go by the local date, so this uses the time zone that main was given.
pub fn date_at(moment: Moment) -> Date { settings.Given<Zone>.get().to_local(moment).date }

pub type Weekday = mon | tue | wed | thu | fri | sat | sun

pub type Weekdays = List<Weekday>
  where 1 <= it.size and Set.of(it).size == it.size, "must be 1 to 7 different days"

// It includes both ends.
pub data Span { from: Date, to: Date }
  where @from <= @to and @to.year <= 2099, "must not end before it starts, or after 2099"

// They may overlap, be out of order or be past.
pub type Spans = List<Span> where it.size <= 100, "must have at most 100 spans"

pub data Calendar { open_on: Weekdays, closed: Spans = [] }

pub Calendar is Json

pub fn Calendar.always_open() -> Calendar {
  Calendar { open_on: [:mon, :tue, :wed, :thu, :fri, :sat, :sun] }
}
