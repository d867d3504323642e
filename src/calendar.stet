import settings
import time { Date }
import zone { Zone }

// Offices go by the local date, so this uses the time zone that main was given.
pub fn date_at(moment: Moment) -> Date { settings.Given<Zone>.get().to_local(moment).date }
