// What's known of everyone who is in a circle. One friend may be in thousands of circles, so a
// request works this out once for each of them.
import time { Date }
import ./member { Member }
import ./state { State }

data Friend { can_host_on: List<Date> }

pub type Roster { friends: Map<Text, Friend> }

// `dates` are those for which a host may be needed.
pub fn Roster.new(state: State, dates: [Date]) -> Roster {
  var friends = Map<Text, Friend>()
  for row in state.members.all() {
    for id in row.value().circle {
      if not friends.has(id) { friends[id] = look_up(state, id, dates) }
    }
  }

  Roster { friends }
}

fn look_up(state: State, id: Str, dates: [Date]) -> Friend {
  Friend { can_host_on: dates.filter(date => state.can_be_invited(id, date)) }
}

fn Roster.friend(self, id: Str) -> read Friend {
  @friends.get(id) else panic("everyone in a circle is on the roster")
}

// Of the friends who could be invited for this date, the one who has been in the circle longest.
pub fn Roster.first_host(self, member: Member, date: Date) -> Text? {
  member.circle.first_where(id => @friend(id).can_host_on.has(date))
}
