// The provider's own days, in the time zone that the setting TIME_ZONE names.
import settings
import time { Date }
import tzdata
import zone { LocalTime, Zone }

pub fn zone_from_settings() -> Zone {
  settings.parsed("TIME_ZONE", tzdata.load, "a time zone, such as Australia/Sydney")
    else Zone.new_utc()
}

pub fn start_of(date: Date) -> Moment { settings.Given<Zone>.get().start_of_day(date) }

pub fn date_of(at: Moment) -> Date { settings.Given<Zone>.get().to_local(at).date }

pub fn today() -> Date { date_of(Clock.now()) }

// Returns when the clocks show the same time some days later, or none if they skip or repeat it.
pub fn days_later(at: Moment, days: Int) -> Moment? {
  same_clock_time(settings.Given<Zone>.get(), at, days)
}

fn same_clock_time(clocks: Zone, at: Moment, days: Int) -> Moment? {
  // It's the only moment at which they show that time on that day, and none if there isn't just
  // one.
  claim every wanted: LocalTime, later: Moment {
    if wanted.time == clocks.to_local(at).time
        and time.days_between(clocks.to_local(at).date, wanted.date) == days
        and 0 < wanted.date.year < 9999 {
      (result == later) == every other: Moment { clocks.shows(other, wanted) == (other == later) }
    }
  }

  local = clocks.to_local(at)
  shifted = LocalTime { ..local, date: try local.date.plus_days(days) }
  if clocks.to_moment(shifted) is :unique(only) { only } else { none }
}
