// Days, as the congregation counts them.
import settings
import time { Date }
import tzdata
import zone { Zone }

pub type Weekday = mon | tue | wed | thu | fri | sat | sun

pub fn weekday_of(date: Date) -> Weekday {
  // The claims about good days call this too, so only this would notice if Weekday were reordered.
  claim date.weekday() == match result {
    :mon => 1
    :tue => 2
    :wed => 3
    :thu => 4
    :fri => 5
    :sat => 6
    :sun => 7
  }

  Weekday.all[date.weekday() - 1]
}

expect weekday_of(Date { year: 2027, month: 3, day: 1 }) == :mon
expect weekday_of(Date { year: 2027, month: 3, day: 7 }) == :sun

pub fn days_after(date: Date, days: Int) -> Date {
  date.plus_days(days) else panic("the year 10000 is far off")
}

// Reads TIME_ZONE, for main to give to `local_zone`.
pub fn zone_from_settings() -> Zone {
  name = Env.get("TIME_ZONE") else "UTC"
  tzdata.load(name) else fail settings.invalid("TIME_ZONE", "it isn't a name like America/Chicago")
}

pub fn local_zone() -> Zone { settings.Given<Zone>.get() }

pub fn date_at(now: Moment) -> Date { local_zone().to_local(now).date }
