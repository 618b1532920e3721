// The routes by which volunteers say when they're free or away.
import json { Json }
import time { Date }
import zone { Zone }
import server/http { Request, Response, SignedIn }
import server/saved_state { Tx }
import server/verbs { Verbs }
import ./access
import ./availability { Availability }
import ./calendar { Weekday }
import ./endings
import ./member { Member, Visit }
import ./schedule
import ./state { State, database }
import ./visit_record { record_of }

pub fn add_routes(edit router: http.Router<Text>) {
  router.read("GET /people/:id/availability", show)

  // allow(mass-assignment): the sender is meant to replace every field.
  router.write("PUT /people/:id/availability", set)
}

data SpanView { from: Date, to: Date? }
SpanView is Json { writes_null = true }

data AvailabilityView { days: List<Weekday>, away: List<SpanView>, visits_per_day: Int? }
AvailabilityView is Json { writes_null = true }

spec fn may_use(state: State, caller_id: Str, id: Str) -> Bool {
  match state.role_of(caller_id) {
    :coordinator => state.people.row(id) is not none
    :volunteer => id == caller_id
    :waiting => false
  }
}

fn view(state: State, caller_id: Str, id: Str) -> AvailabilityView {
  claim succeeds == may_use(state, caller_id, id)

  access.require_self_or_coordinator(state, caller_id, id)
  Availability { days, away, visits_per_day } = state.availability_of(id)
  spans = away.map(span => SpanView { from: span.from, to: span.to })
  AvailabilityView { days, away: spans, visits_per_day }
}

fn show(caller: SignedIn<Text>, request: Request, id: Str) -> AvailabilityView {
  database.read(request, state => view(state, caller.id, id))
}

fn set(caller: SignedIn<Text>, request: Request, id: Str, sent: Availability) -> Response {
  database.write(request, caller, (state, tx) => {
    save_availability(edit state, edit tx, id, sent, calendar.local_zone())
    http.json_of(200, view(state, tx.user_id, id))
  })
}

// Keep the route's decisions in here, where the claims reach them.
fn save_availability(edit state: State, edit tx: Tx, id: Str, sent: Availability, zone: Zone) {
  spec local_today = zone.to_local((old tx).now).date
  claim succeeds == may_use(old state, old tx.user_id, id)
  claim if succeeds {
    state.availability.row(id) == sent
      and state.availability.differs_only_at(old state.availability, id)
  }

  // They're left on no open visit, today or later, when they aren't free.
  claim every member_id: Text {
    if succeeds
        and state.members.row(member_id)?.next_visit is some(visit)
        and (visit.host == id or visit.newcomer == id)
        and visit.date >= local_today {
      schedule.is_free(state, id, visit.date)
    }
  }

  // No circle or due date changes, and nor does any other open visit.
  claim every member_id: Text {
    if succeeds and (old state).members.row(member_id) is some(was) {
      state.members.row(member_id) is some(now) and is_excused(was, now, id, sent, local_today)
    }
  }

  claim endings.only_cancels(old state, state)

  access.require_self_or_coordinator(state, tx.user_id, id)
  state.availability.put(id, sent)
  today = zone.to_local(tx.now).date
  member_ids = state.members.all_with_key(it => it.friend, id).keys()
  for done, member_id in member_ids {
    invariant endings.only_cancels(old state, state)
    invariant every other: Text {
      if (old state).members.row(other) is some(was) and not member_ids[done..].has(other) {
        state.members.row(other) is some(now) and is_excused(was, now, id, sent, today)
      } else {
        state.members.row(other) == (old state).members.row(other)
      }
    }

    excuse(edit state, edit tx, member_id, id, sent, today)
  }
}

spec fn cannot_make(visit: Visit, id: Str, sent: Availability, today: Date) -> Bool {
  (visit.host == id or visit.newcomer == id)
    and visit.date >= today
    and not sent.is_free_on_spec(visit.date)
}

// Whether this person is off the member's visit just if they can't make it.
spec fn is_excused(was: Member, now: Member, id: Str, sent: Availability, today: Date) -> Bool {
  (now.profile, now.circle) == (was.profile, was.circle)
    and (now.added_on, now.last_visited) == (was.added_on, was.last_visited)
    and if was.next_visit is some(visit) and cannot_make(visit, id, sent, today) {
      if visit.host == id or visit.is_invitation {
        now.next_visit is none
      } else {
        now.next_visit is some(kept)
          and kept == Visit { ..visit, newcomer: none, left_by: kept.left_by }
      }
    } else {
      now.next_visit == was.next_visit
    }
}

// Takes this person off the member's open visit, if they can no longer make it.
fn excuse(
  edit state: State,
  edit tx: Tx,
  member_id: Str,
  id: Str,
  sent: Availability,
  today: Date,
) {
  claim state.members.differs_only_at(old state.members, member_id)
    and (old state).members.row(member_id) is some(was)
    and state.members.row(member_id) is some(now)
    and is_excused(was, now, id, sent, today)

  visit = state.member(member_id).next_visit else return
  if visit.date < today or sent.is_free_on(visit.date) { return }
  if visit.host == id {
    endings.end_visit(edit state, edit tx, member_id, :called_off)
  } else if visit.newcomer == id {
    endings.withdraw(edit state, edit tx, record_of(member_id, visit), id)
  }
}
