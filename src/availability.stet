// When a volunteer can visit.
import json { Json }
import time { Date }
import ./calendar { Weekday }

// Someone who is away on 14 of the next 28 days is nobody's steady friend.
const outlook_days = 28
const long_absence_days = 14

// Both dates are included. With no `to`, it lasts until further notice.
pub data Span { from: Date, to: Date? = none }
  where (@to else @from) >= @from, "can't end before it starts"

pub type Days = List<Weekday> where 1 <= it.size <= 7, "must have 1 to 7 days"
pub type Spans = List<Span> where it.size <= 20, "must have at most 20 spans"
pub type DailyLimit = Int where 1 <= it <= 20

// The defaults are what everyone starts with.
pub data Availability {
  days: Days = [:mon, :tue, :wed, :thu, :fri, :sat, :sun],
  away: Spans = [],
  visits_per_day: DailyLimit? = none,
}

pub Availability is Json

pub spec fn Availability.is_away_on_spec(self, date: Date) -> Bool {
  any span in @away {
    span.from <= date and if span.to is some(last) { date <= last } else { true }
  }
}

pub spec fn Availability.is_free_on_spec(self, date: Date) -> Bool {
  @days.has(calendar.weekday_of(date)) and not @is_away_on_spec(date)
}

fn Availability.is_away_on(self, date: Date) -> Bool {
  claim result == @is_away_on_spec(date)

  @away.any(span => span.from <= date <= (span.to else date))
}

pub fn Availability.is_free_on(self, date: Date) -> Bool {
  claim result == @is_free_on_spec(date)

  @days.has(calendar.weekday_of(date)) and not @is_away_on(date)
}

// On how many of the 28 days from today they're away.
pub spec fn Availability.days_away(self, today: Date) -> Int {
  last = today.plus_days(27) else return 0
  today.through(last).count(date => @is_away_on_spec(date))
}

pub fn Availability.is_long_away(self, today: Date) -> Bool {
  claim result == (@days_away(today) >= 14)

  outlook = today.through(calendar.days_after(today, outlook_days - 1))
  outlook.count(date => @is_away_on(date)) >= long_absence_days
}
