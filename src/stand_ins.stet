// The route by which a coordinator sends someone in place of a visit's host.
import error
import json { Json }
import server/http { Request, Response, SignedIn }
import server/verbs { Verbs }
import ./access
import ./member { Member, Visit }
import ./state { State, database }
import ./visits

pub fn add_routes(edit router: http.Router<Text>) { router.write("PUT /visits/:id/host", set_host) }

data NewHost is Json { host: Text }

fn set_host(caller: SignedIn<Text>, request: Request, id: Str, new: NewHost) -> Response {
  database.write(request, caller, (state, tx) => {
    save_host(edit state, tx.user_id, id, new.host)
    http.json_of(200, visits.view(state, tx.user_id, id))
  })
}

// Keep the route's decisions in here, where the claims reach them.
fn save_host(edit state: State, caller_id: Str, id: Str, host: Str) {
  access.require_coordinator(state, caller_id)
  record = error.found(state.find_visit(id))
  error.check(state.people.has(host), "host must be an id from /people", code: "unknown_person")
  if state.past_visits.has(id) { fail error.conflict("that visit has ended", code: "ended") }

  var member = state.member(record.member_id)
  visit = member.next_visit else panic("a visit is kept in its member until it ends")
  if host == visit.host { return }
  check_can_host(state, member, visit, host)
  member.hand_over_visit(host)
  state.members.put(record.member_id, member)
}

// Someone who is waiting or avoided is outside the circle too, but introducing them wouldn't help.
fn check_can_host(state: State, member: Member, visit: Visit, stand_in: Str) {
  why: error.Sentence = if state.role_of(stand_in) == :waiting {
    "they're waiting to be let in"
  } else if member.profile.wishes.avoid.has(stand_in) {
    "the member would prefer not to see them"
  } else if not member.circle.has(stand_in) {
    "they haven't been introduced to the member"
  } else if not state.availability_of(stand_in).is_free_on(visit.date) {
    "they aren't free on that date"
  } else if not state.can_take_over(stand_in, visit) {
    "they're full on that date"
  } else {
    return
  }

  fail error.conflict(why, code: "cannot_host")
}
