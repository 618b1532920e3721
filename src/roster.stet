// What's known of everyone who is in a circle. One friend may be in thousands of circles, so a
// request works this out once for each of them.
import time { Date }
import ./availability { Availability }
import ./calendar
import ./member { Member }
import ./state { State }

// A member needs cover if no friend can come within this many days of when they're next wanted.
const cover_days = 14

data Friend { availability: Availability, is_long_away: Bool, can_host_on: List<Date> }

pub type Roster { friends: Map<Text, Friend> }

// `dates` are those for which a host may be needed.
pub fn Roster.new(state: State, today: Date, dates: [Date]) -> Roster {
  var friends = Map<Text, Friend>()
  for row in state.members.all() {
    for id in row.value().circle {
      if not friends.has(id) { friends[id] = look_up(state, id, today, dates) }
    }
  }

  Roster { friends }
}

fn look_up(state: State, id: Str, today: Date, dates: [Date]) -> Friend {
  availability = state.availability_of(id)
  is_long_away = availability.is_long_away(today)
  Friend {
    availability,
    is_long_away,
    can_host_on: dates.filter(date => state.can_be_invited(id, date)),
  }
}

fn Roster.friend(self, id: Str) -> read Friend {
  @friends.get(id) else panic("everyone in a circle is on the roster")
}

// Of the friends who could be invited for this date, the one who has been in the circle longest.
pub fn Roster.first_host(self, member: Member, date: Date) -> Text? {
  member.circle.first_where(id => @friend(id).can_host_on.has(date))
}

pub fn Roster.count_steady(self, member: Member) -> Int {
  member.circle.count(id => {
    friend = @friend(id)
    not friend.is_long_away
      and friend.availability.days.any(day => member.profile.wishes.good_days.has(day))
  })
}

pub fn Roster.needs_cover(self, member: Member, today: Date) -> Bool {
  wishes = member.profile.wishes
  if wishes.is_paused { return false }
  first = max(today, member.due_on())
  last = calendar.days_after(first, cover_days - 1)
  dates = first.through(last).filter(date => wishes.suit(date))
  not member.circle.any(id => {
    friend = @friend(id)
    dates.any(date => friend.availability.is_free_on(date))
  })
}
