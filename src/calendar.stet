// The provider's own days, in the time zone that the setting TIME_ZONE names.
import settings
import time { Date }
import tzdata
import zone { Zone }

pub fn zone_from_settings() -> Zone {
  settings.parsed("TIME_ZONE", tzdata.load, "a time zone, such as Australia/Sydney")
    else Zone.new_utc()
}

pub fn start_of(date: Date) -> Moment { settings.Given<Zone>.get().start_of_day(date) }

pub fn today() -> Date { settings.Given<Zone>.get().to_local(Clock.now()).date }
