// Who has time for a visit on a date, given their availability and their other visits.
import time { Date }
import ./member { Visit }
import ./state { State }

pub fn can_be_booked(state: State, person_id: Str, date: Date) -> Bool {
  claim result == can_be_booked_spec(state, person_id, date)

  has_time(state, person_id, date, more_visits: 1)
}

pub fn can_be_invited(state: State, person_id: Str, date: Date) -> Bool {
  claim result == can_be_invited_spec(state, person_id, date)

  can_be_booked(state, person_id, date)
    and state.past_visits.count_by(it => it.withdrawn, (person_id, date)) == 0
    and state.past_visits.count_by(it => it.passed_over, (person_id, date)) == 0
}

// Whether they have time to become this open visit's host. It's already among its newcomer's
// visits, and mustn't count against them twice.
pub fn can_take_over(state: State, person_id: Str, visit: Visit) -> Bool {
  claim result == can_take_over_spec(state, person_id, visit.date, visit.newcomer)

  more_visits = if visit.newcomer == person_id { 0 } else { 1 }
  has_time(state, person_id, visit.date, more_visits)
}

// Whether they're free on this date, and would be within their limit with this many more visits.
fn has_time(state: State, person_id: Str, date: Date, more_visits: Int) -> Bool {
  theirs = state.availability_of(person_id)
  if not theirs.is_free_on(date) { return false }
  limit = theirs.visits_per_day else return true
  open = state.members.count_by(it => it.visitor, (person_id, date))
  ended = state.past_visits.count_by(it => it.uncanceled, (person_id, date))
  open + ended + more_visits <= limit
}

// ## Specs
// These say the same for the claims. They don't call the code above, so a slip in one is caught.

pub spec fn can_be_booked_spec(state: State, person_id: Str, date: Date) -> Bool {
  is_free(state, person_id, date) and not is_full(state, person_id, date)
}

pub spec fn can_be_invited_spec(state: State, person_id: Str, date: Date) -> Bool {
  can_be_booked_spec(state, person_id, date)
    and not has_withdrawn(state, person_id, date)
    and not is_passed_over(state, person_id, date)
}

pub spec fn can_take_over_spec(state: State, person_id: Str, date: Date, newcomer: Text?) -> Bool {
  if not is_free(state, person_id, date) { return false }
  limit = state.availability.row(person_id)?.visits_per_day else return true
  open = state.members.rows_with(it => it.visitor, (person_id, date))
  ended = state.past_visits.rows_with(it => it.uncanceled, (person_id, date))
  other_visits = open.size() + ended.size() - (if newcomer == person_id { 1 } else { 0 })
  other_visits < limit
}

pub spec fn is_free(state: State, person_id: Str, date: Date) -> Bool {
  theirs = state.availability.row(person_id) else return true
  theirs.is_free_on_spec(date)
}

// The claims in indexes.stet say which visits these indexes hold.
spec fn is_full(state: State, person_id: Str, date: Date) -> Bool {
  limit = state.availability.row(person_id)?.visits_per_day else return false
  open = state.members.rows_with(it => it.visitor, (person_id, date))
  ended = state.past_visits.rows_with(it => it.uncanceled, (person_id, date))
  open.size() + ended.size() >= limit
}

spec fn has_withdrawn(state: State, person_id: Str, date: Date) -> Bool {
  any id: Text {
    state.past_visits.row(id) is some(past)
      and past.host == person_id
      and past.date == date
      and past.host_withdrew()
  }
}

spec fn is_passed_over(state: State, person_id: Str, date: Date) -> Bool {
  any id: Text {
    state.past_visits.row(id) is some(past) and past.passes_over(person_id, date)
  }
}
