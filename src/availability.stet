// When a volunteer can visit.
import json { Json }
import time { Date }
import ./calendar { Weekday }

// Both dates are included. With no `to`, it lasts until further notice.
pub data Span { from: Date, to: Date? = none }
  where (@to else @from) >= @from, "can't end before it starts"

pub type Days = List<Weekday> where 1 <= it.size <= 7, "must have 1 to 7 days"
pub type Spans = List<Span> where it.size <= 20, "must have at most 20 spans"
pub type DailyLimit = Int where 1 <= it <= 20

// The defaults are what everyone starts with.
pub data Availability {
  days: Days = [:mon, :tue, :wed, :thu, :fri, :sat, :sun],
  away: Spans = [],
  visits_per_day: DailyLimit? = none,
}

pub Availability is Json
