// Which visit a volunteer is offered.
import time { Date }
import ./state { State }

pub data Offer { member_id: Text, date: Date }

// Finds the most overdue member whom this volunteer could visit on one of these dates. Of two who
// are equally overdue, it takes the one who was added first.
pub fn best_offer(state: State, volunteer: Str, dates: [Date], today: Date) -> Offer? {
  var best: Offer? = none, best_urgency = 0
  for row in state.members.all() {
    member = row.value()
    date = member.first_opening(volunteer, dates) else continue
    urgency = member.urgency(today)
    if best is none or urgency > best_urgency {
      best = Offer { member_id: row.key(), date }
      best_urgency = urgency
    }
  }

  best
}
