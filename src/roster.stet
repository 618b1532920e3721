// What's known of everyone who is in a circle. One friend may be in thousands of circles, so a
// request works this out once for each of them.
import time { Date }
import ./availability { Availability }
import ./calendar
import ./member { Member }
import ./schedule
import ./state { State }

// A member needs cover if no friend can come within this many days of when they're next wanted.
const cover_days = 14

data Friend { availability: Availability, is_long_away: Bool, can_host_on: List<Date> }

spec fn Friend.is_true_to(self, state: State, id: Str, today: Date, dates: [Date]) -> Bool {
  @availability == (state.availability.row(id) else Availability {})
    and @is_long_away == (@availability.days_away(today) >= 14)
    and every date in dates {
      @can_host_on.has(date) == schedule.can_be_invited_spec(state, id, date)
    }
}

pub type Roster {
  pub readonly state: read State,
  pub readonly today: Date,
  pub readonly dates: [Date],  // those for which a host may be needed
  friends: Map<Text, Friend>,
}
  claim every id, friend in @friends { friend.is_true_to(@state, id, @today, @dates) }

pub fn Roster.new(state: State, today: Date, dates: [Date]) -> Roster {
  claim identical(result.state, state) and result.today == today and result.dates == dates

  var friends = Map<Text, Friend>()
  for row in state.members.all() {
    invariant every known, friend in friends { friend.is_true_to(state, known, today, dates) }

    for id in row.value().circle {
      if not friends.has(id) { friends[id] = look_up(state, id, today, dates) }
    }
  }

  Roster { state, today, dates, friends }
}

fn look_up(state: State, id: Str, today: Date, dates: [Date]) -> Friend {
  claim result.is_true_to(state, id, today, dates)

  availability = state.availability_of(id)
  is_long_away = availability.is_long_away(today)
  Friend {
    availability,
    is_long_away,
    can_host_on: dates.filter(date => schedule.can_be_invited(state, id, date)),
  }
}

fn Roster.friend(self, id: Str) -> read Friend {
  @friends.get(id) else panic("everyone in a circle is on the roster")
}

// Of the friends who could be invited for this date, the one who has been in the circle longest.
pub spec fn is_first_host(state: State, member: Member, date: Date, host: Str) -> Bool {
  any at in 0..member.circle.size {
    member.circle[at] == host
      and schedule.can_be_invited_spec(state, host, date)
      and every earlier in 0..at {
        not schedule.can_be_invited_spec(state, member.circle[earlier], date)
      }
  }
}

pub fn Roster.first_host(self, member: Member, date: Date) -> Text? {
  proved require @dates.has(date)
  claim if result is some(host) {
    member.circle.has(host)
      and schedule.can_be_invited_spec(@state, host, date)
      and is_first_host(@state, member, date, host)
  } else {
    every id in member.circle { not schedule.can_be_invited_spec(@state, id, date) }
  }

  member.circle.first_where(id => @friend(id).can_host_on.has(date))
}

spec fn is_steady(state: State, member: Member, id: Str, today: Date) -> Bool {
  theirs = state.availability.row(id) else Availability {}
  theirs.days_away(today) < 14
    and any day in theirs.days { member.profile.wishes.good_days.has(day) }
}

pub spec fn count_steady_spec(state: State, member: Member, today: Date) -> Int {
  member.circle.count(id => is_steady(state, member, id, today))
}

pub fn Roster.count_steady(self, member: Member) -> Int {
  claim result == count_steady_spec(@state, member, @today)

  member.circle.count(id => {
    friend = @friend(id)
    not friend.is_long_away
      and friend.availability.days.any(day => member.profile.wishes.good_days.has(day))
  })
}

// The smaller of the two counts is the one from the later of today and the due date.
spec fn is_covered_on(state: State, member: Member, date: Date, today: Date) -> Bool {
  0 <= min(time.days_between(today, date), member.days_overdue_spec(date)) < 14
    and member.profile.wishes.good_days.has(calendar.weekday_of(date))
    and any id in member.circle { schedule.is_free(state, id, date) }
}

pub fn Roster.needs_cover(self, member: Member) -> Bool {
  claim result
    == (not member.profile.wishes.is_paused
      and every date: Date { not is_covered_on(@state, member, date, @today) })

  wishes = member.profile.wishes
  if wishes.is_paused { return false }
  first = max(@today, member.due_on())
  last = calendar.days_after(first, cover_days - 1)
  dates = first.through(last).filter(date => wishes.suit(date))
  not member.circle.any(id => {
    friend = @friend(id)
    dates.any(date => friend.availability.is_free_on(date))
  })
}
