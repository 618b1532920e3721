// Which visit a volunteer is offered.
import time { Date }
import ./member { Member }
import ./roster { Roster }
import ./state { State }

// A member who has this many steady friends is offered no newcomer.
const enough_steady = 2

pub data Offer { member_id: Text, date: Date, host: Text }

// Who would host this volunteer's visit on this date, if they could make one.
fn find_host(roster: Roster, member: Member, volunteer: Str, date: Date) -> Text? {
  if not member.is_open_to(volunteer, date) { return none }
  if member.circle.has(volunteer) { return volunteer }
  member.next_visit?.host else roster.first_host(member, date)
}

// Finds the most overdue member whom this volunteer could visit on one of these dates. Of two who
// are equally overdue, it takes the one who was added first.
pub fn best_offer(state: State, volunteer: Str, dates: [Date], today: Date) -> Offer? {
  claim if result is some(offer) {
    state.members.row(offer.member_id) is some(chosen)
      and dates.has(offer.date)
      and chosen.could_have(volunteer, offer.date)
  }

  // Nobody whom they could visit is passed over for someone less overdue, or for no offer at all.
  claim every id: Text {
    if state.members.row(id) is some(other) and other.could_have_one(volunteer, dates) {
      result is some(offer)
        and state.members.row(offer.member_id) is some(chosen)
        and not other.is_more_overdue(chosen, today)
    }
  }

  roster = Roster(state, today, dates)
  var best: Offer? = none, best_urgency = 0
  for row in state.members.all() {
    invariant if best is some(offer) {
      state.members.row(offer.member_id) is some(chosen)
        and dates.has(offer.date)
        and chosen.could_have(volunteer, offer.date)
        and best_urgency == chosen.exact_urgency(today)
    }

    invariant every id: Text {
      if state.members.row(id) is some(other)
          and not _rest.rows_left().has(id)
          and other.could_have_one(volunteer, dates) {
        best is not none and other.exact_urgency(today) <= best_urgency
      }
    }

    member = row.value()
    if not member.circle.has(volunteer) and roster.count_steady(member) >= enough_steady {
      continue
    }

    date =
      dates.filter(day => find_host(roster, member, volunteer, day) is not none).min() else continue
    urgency = member.urgency(today)
    if best is none or urgency > best_urgency {
      host = find_host(roster, member, volunteer, date) else panic("that date has a host")
      best = Offer { member_id: row.key(), date, host }
      best_urgency = urgency
    }
  }

  prove every a: Member {
    every b: Member {
      if a.is_more_overdue(b, today) { a.exact_urgency(today) > b.exact_urgency(today) }
    }
  } by {
    member.urgency_keeps_order(a, b, today)
  }

  best
}
