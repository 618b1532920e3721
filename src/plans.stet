// The routes by which volunteers say when they're free or away.
import json { Json }
import time { Date }
import zone { Zone }
import server/http { Request, Response, SignedIn }
import server/saved_state { Tx }
import server/verbs { Verbs }
import ./access
import ./availability { Availability }
import ./calendar { Weekday }
import ./state { State, database }

pub fn add_routes(edit router: http.Router<Text>) {
  router.read("GET /people/:id/availability", show)

  // allow(mass-assignment): the sender is meant to replace every field.
  router.write("PUT /people/:id/availability", set)
}

data SpanView { from: Date, to: Date? }
SpanView is Json { writes_null = true }

data AvailabilityView { days: List<Weekday>, away: List<SpanView>, visits_per_day: Int? }
AvailabilityView is Json { writes_null = true }

spec fn may_use(state: State, caller_id: Str, id: Str) -> Bool {
  match state.role_of(caller_id) {
    :coordinator => state.people.row(id) is not none
    :volunteer => id == caller_id
    :waiting => false
  }
}

fn view(state: State, caller_id: Str, id: Str) -> AvailabilityView {
  claim succeeds == may_use(state, caller_id, id)

  access.require_self_or_coordinator(state, caller_id, id)
  Availability { days, away, visits_per_day } = state.availability_of(id)
  spans = away.map(span => SpanView { from: span.from, to: span.to })
  AvailabilityView { days, away: spans, visits_per_day }
}

fn show(caller: SignedIn<Text>, request: Request, id: Str) -> AvailabilityView {
  database.read(request, state => view(state, caller.id, id))
}

fn set(caller: SignedIn<Text>, request: Request, id: Str, sent: Availability) -> Response {
  database.write(request, caller, (state, tx) => {
    save_availability(edit state, edit tx, id, sent, calendar.local_zone())
    http.json_of(200, view(state, tx.user_id, id))
  })
}

// Keep the route's decisions in here, where the claims reach them.
fn save_availability(edit state: State, edit tx: Tx, id: Str, sent: Availability, zone: Zone) {
  claim succeeds == may_use(old state, old tx.user_id, id)
  claim if succeeds {
    state.availability.row(id) == sent
      and state.availability.differs_only_at(old state.availability, id)
  }

  access.require_self_or_coordinator(state, tx.user_id, id)
  state.availability.put(id, sent)
  today = zone.to_local(tx.now).date
  for member_id in state.members.all_with_key(it => it.friend, id).keys() {
    var member = state.member(member_id)
    visit = member.next_visit else continue
    if not visit.includes(id) or visit.date < today or sent.is_free_on(visit.date) { continue }
    if visit.host == id {
      member.end_visit(visit.id)
      state.save_member(edit tx, member_id, member)
    } else {
      state.withdraw(member_id, id, tx.now)
    }
  }
}
