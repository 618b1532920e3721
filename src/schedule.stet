// Who has time for a visit on a date, given their availability and their other visits.
import time { Date }
import ./member { Visit }
import ./state { State }

pub spec fn is_free(state: State, person_id: Str, date: Date) -> Bool {
  theirs = state.availability.row(person_id) else return true
  theirs.leaves_free(date)
}

// The claims in indexes.stet say which visits these indexes hold.
spec fn is_full(state: State, person_id: Str, date: Date) -> Bool {
  limit = state.availability.row(person_id)?.visits_per_day else return false
  open = state.members.rows_with(it => it.visitor, (person_id, date))
  ended = state.past_visits.rows_with(it => it.uncanceled, (person_id, date))
  open.size() + ended.size() >= limit
}

pub spec fn has_time(state: State, person_id: Str, date: Date) -> Bool {
  is_free(state, person_id, date) and not is_full(state, person_id, date)
}

pub spec fn has_time_to_stand_in(
  state: State,
  person_id: Str,
  date: Date,
  newcomer: Text?,
) -> Bool {
  if not is_free(state, person_id, date) { return false }
  limit = state.availability.row(person_id)?.visits_per_day else return true
  open = state.members.rows_with(it => it.visitor, (person_id, date))
  ended = state.past_visits.rows_with(it => it.uncanceled, (person_id, date))
  other_visits = open.size() + ended.size() - (if newcomer == person_id { 1 } else { 0 })
  other_visits < limit
}

spec fn has_withdrawn(state: State, person_id: Str, date: Date) -> Bool {
  any id: Text {
    state.past_visits.row(id) is some(past)
      and past.host == person_id
      and past.date == date
      and past.host_withdrew()
  }
}

spec fn has_just_ignored(state: State, person_id: Str, date: Date) -> Bool {
  any id: Text {
    state.past_visits.row(id) is some(past) and past.passes_over(person_id, date)
  }
}

pub spec fn could_host(state: State, person_id: Str, date: Date) -> Bool {
  has_time(state, person_id, date)
    and not has_withdrawn(state, person_id, date)
    and not has_just_ignored(state, person_id, date)
}

// How many of that date's visits they're host or newcomer on, leaving out any that were canceled.
fn count_visits(state: State, person_id: Str, date: Date) -> Int {
  state.members.count_by(it => it.visitor, (person_id, date))
    + state.past_visits.count_by(it => it.uncanceled, (person_id, date))
}

pub fn can_be_booked(state: State, person_id: Str, date: Date) -> Bool {
  claim result == has_time(state, person_id, date)

  theirs = state.availability_of(person_id)
  if not theirs.is_free_on(date) { return false }
  limit = theirs.visits_per_day else return true
  count_visits(state, person_id, date) < limit
}

pub fn can_be_invited(state: State, person_id: Str, date: Date) -> Bool {
  claim result == could_host(state, person_id, date)

  can_be_booked(state, person_id, date)
    and state.past_visits.count_by(it => it.withdrawn, (person_id, date)) == 0
    and state.past_visits.count_by(it => it.passed_over, (person_id, date)) == 0
}

// Whether they have time to become this open visit's host. It's already among its newcomer's
// visits, and mustn't count against them twice.
pub fn can_take_over(state: State, person_id: Str, visit: Visit) -> Bool {
  claim result == has_time_to_stand_in(state, person_id, visit.date, visit.newcomer)

  if visit.newcomer != person_id { return can_be_booked(state, person_id, visit.date) }
  theirs = state.availability_of(person_id)
  if not theirs.is_free_on(visit.date) { return false }
  limit = theirs.visits_per_day else return true
  count_visits(state, person_id, visit.date) <= limit
}
