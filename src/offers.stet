// Which visit a volunteer is offered.
import time { Date }
import ./member { Member }
import ./roster { Roster }
import ./schedule
import ./state { State }

// A member who has this many steady friends is offered no newcomer.
const enough_steady = 2

pub data Offer { member_id: Text, date: Date, host: Text }

// A newcomer needs a visit to join, or a friend to invite.
spec fn has_opening(state: State, member: Member, volunteer: Str, date: Date) -> Bool {
  member.is_open_to_spec(volunteer, date)
    and (member.circle.has(volunteer)
      or member.next_visit is not none
      or any id in member.circle { schedule.can_be_invited_spec(state, id, date) })
}

pub spec fn could_visit(
  state: State,
  member: Member,
  volunteer: Str,
  date: Date,
  today: Date,
) -> Bool {
  has_opening(state, member, volunteer, date)
    and (member.circle.has(volunteer) or roster.count_steady_spec(state, member, today) < 2)
}

spec fn could_visit_once(
  state: State,
  member: Member,
  volunteer: Str,
  dates: [Date],
  today: Date,
) -> Bool {
  any date in dates { could_visit(state, member, volunteer, date, today) }
}

pub spec fn is_right_host(
  state: State,
  member: Member,
  volunteer: Str,
  date: Date,
  host: Str,
) -> Bool {
  if member.circle.has(volunteer) { return host == volunteer }
  if member.next_visit is some(visit) { return host == visit.host }
  roster.is_first_host(state, member, date, host)
}

fn find_host(friends: Roster, member: Member, volunteer: Str, date: Date) -> Text? {
  proved require friends.dates.has(date)
  claim (result is not none) == has_opening(friends.state, member, volunteer, date)
  claim if result is some(host) { is_right_host(friends.state, member, volunteer, date, host) }

  if not member.is_open_to(volunteer, date) { return none }
  if member.circle.has(volunteer) { return volunteer }
  member.next_visit?.host else friends.first_host(member, date)
}

// The earliest of the roster's dates on which this volunteer could visit, and who would be host.
fn first_opening(friends: Roster, member: Member, volunteer: Str) -> (Date, Text)? {
  claim if result is some((first, host)) {
    friends.dates.has(first)
      and could_visit(friends.state, member, volunteer, first, friends.today)
      and is_right_host(friends.state, member, volunteer, first, host)
  }

  claim every date in friends.dates {
    if could_visit(friends.state, member, volunteer, date, friends.today) {
      result is some((first, _)) and first <= date
    }
  }

  if not member.circle.has(volunteer) and friends.count_steady(member) >= enough_steady {
    return none
  }

  openings = friends.dates.filter(date => find_host(friends, member, volunteer, date) is not none)
  prove every date in friends.dates {
    if has_opening(friends.state, member, volunteer, date) { openings.has(date) }
  }

  earliest = try openings.min()
  (earliest, find_host(friends, member, volunteer, earliest) else panic("an opening has a host"))
}

// Finds the most overdue member whom this volunteer could visit on one of these dates. Of two who
// are equally overdue, it takes the one who was added first.
pub fn best_offer(state: State, volunteer: Str, dates: [Date], today: Date) -> Offer? {
  claim if result is some(offer) {
    state.members.row(offer.member_id) is some(chosen)
      and dates.has(offer.date)
      and could_visit(state, chosen, volunteer, offer.date, today)
      and is_right_host(state, chosen, volunteer, offer.date, offer.host)
  }

  // Nobody whom they could visit is skipped for someone less overdue, or for no offer at all.
  claim every id: Text {
    every date: Date {
      if state.members.row(id) is some(other)
          and dates.has(date)
          and could_visit(state, other, volunteer, date, today) {
        result is some(offer)
          and state.members.row(offer.member_id) is some(chosen)
          and not other.is_more_overdue(chosen, today)
      }
    }
  }

  friends = Roster(state, today, dates)
  var best: Offer? = none, best_urgency = 0
  for row in state.members.all() {
    invariant if best is some(offer) {
      state.members.row(offer.member_id) is some(chosen)
        and dates.has(offer.date)
        and could_visit(state, chosen, volunteer, offer.date, today)
        and is_right_host(state, chosen, volunteer, offer.date, offer.host)
        and best_urgency == chosen.urgency_spec(today)
    }

    invariant every id: Text {
      if state.members.row(id) is some(other)
          and not _rest.rows_left().has(id)
          and could_visit_once(state, other, volunteer, dates, today) {
        best is not none and other.urgency_spec(today) <= best_urgency
      }
    }

    member = row.value()
    (date, host) = first_opening(friends, member, volunteer) else continue
    urgency = member.urgency(today)
    if best is none or urgency > best_urgency {
      best = Offer { member_id: row.key(), date, host }
      best_urgency = urgency
    }
  }

  prove every a: Member {
    every b: Member {
      if a.is_more_overdue(b, today) { a.urgency_spec(today) > b.urgency_spec(today) }
    }
  } by {
    member.urgency_keeps_order(a, b, today)
  }

  best
}
