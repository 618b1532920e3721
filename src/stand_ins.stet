// The route by which a coordinator sends someone in place of a visit's host.
import error
import json { Json }
import server/http { Request, Response, SignedIn }
import server/verbs { Verbs }
import ./access
import ./endings
import ./member { Member, Visit }
import ./schedule
import ./state { State, database }
import ./visit_record { VisitRecord }
import ./visits

pub fn add_routes(edit router: http.Router<Text>) { router.write("PUT /visits/:id/host", set_host) }

data NewHost is Json { host: Text }

fn set_host(caller: SignedIn<Text>, request: Request, id: Str, new: NewHost) -> Response {
  database.write(request, caller, (state, tx) => {
    save_host(edit state, tx.user_id, id, new.host)
    http.json_of(200, visits.view(state, tx.user_id, id))
  })
}

// Keep the route's decisions in here, where the claims reach them.
fn save_host(edit state: State, caller_id: Str, id: Str, host: Str) {
  claim succeeds == may_name(old state, caller_id, id, host)

  // A refusal changes nothing, and nor does naming the present host.
  claim if fails or (old state).find_visit(id)?.host == host { identical(state, old state) }

  // So there's no follow-up, no withdrawal, and no change to a visit that has ended.
  claim identical(state, State { ..old state, members: state.members })

  // No other member changes, and nothing of this one but who is on their visit.
  claim if succeeds {
    (old state).find_visit(id) is some(record)
      and state.members.differs_only_at(old state.members, record.member_id)
      and (old state).members.row(record.member_id) is some(was)
      and state.members.row(record.member_id) is some(now)
      and is_handed_over(was, now, id, host)
  }

  access.require_coordinator(state, caller_id)
  record = error.found(state.find_visit(id))
  error.check(state.people.has(host), "host must be an id from /people", code: "unknown_person")
  endings.check_still_open(state, id)

  var member = state.member(record.member_id)
  visit = member.next_visit else panic("a visit is kept in its member until it ends")
  if host == visit.host { return }
  check_can_host(state, member, visit, host)
  member.hand_over_visit(host)
  state.members.put(record.member_id, member)
}

spec fn may_name(state: State, caller_id: Str, id: Str, host: Str) -> Bool {
  visit = state.find_visit(id) else return false
  state.role_of(caller_id) == :coordinator
    and state.people.row(host) is not none
    and state.past_visits.row(id) is none
    and (host == visit.host or could_stand_in(state, visit, host))
}

spec fn could_stand_in(state: State, visit: VisitRecord, person_id: Str) -> Bool {
  member = state.members.row(visit.member_id) else return false
  state.role_of(person_id) != :waiting
    and member.circle.has(person_id)
    and not member.profile.wishes.avoid.has(person_id)
    and schedule.can_take_over_spec(state, person_id, visit.date, visit.newcomer)
}

spec fn is_handed_over(was: Member, now: Member, id: Str, host: Str) -> Bool {
  before = was.next_visit else return false
  after = now.next_visit else return false
  (now.profile, now.circle, now.added_on) == (was.profile, was.circle, was.added_on)
    and (now.last_visited, now.last_unanswered) == (was.last_visited, was.last_unanswered)
    and (before.id, after.id, after.date, after.host) == (id, id, before.date, host)
    and if host != before.host {
      not after.is_invitation
        and after.newcomer == (if before.newcomer == host { none } else { before.newcomer })
    }
}

// Someone who is waiting or avoided is outside the circle too, but introducing them wouldn't help.
fn check_can_host(state: State, member: Member, visit: Visit, stand_in: Str) {
  why: error.Sentence = if state.role_of(stand_in) == :waiting {
    "they're waiting to be let in"
  } else if member.profile.wishes.avoid.has(stand_in) {
    "the member would prefer not to see them"
  } else if not member.circle.has(stand_in) {
    "they haven't been introduced to the member"
  } else if not state.availability_of(stand_in).is_free_on(visit.date) {
    "they aren't free on that date"
  } else if not schedule.can_take_over(state, stand_in, visit) {
    "they're full on that date"
  } else {
    return
  }

  fail error.conflict(why, code: "cannot_host")
}
