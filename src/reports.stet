// The route by which volunteers report a visit, or send a warning about it.
import error
import json { Json }
import time { Date }
import zone { Zone }
import server/http { Request, Response, SignedIn }
import server/saved_state { Tx }
import server/verbs { Verbs }
import ./access
import ./calendar
import ./member { Member, Note }
import ./state { Reason, State, database }
import ./visit_record { Status, VisitRecord }
import ./visits

pub fn add_routes(edit router: http.Router<Text>) {
  router.write("POST /visits/:id/report", report)
}

type Outcome = visited | no_answer

data Report is Json {
  outcome: Outcome,
  note: Note = "",
  concern: Bool = false,  // A visit took place, but a coordinator should look into something.
  introduced: Text?,  // The newcomer's id, if they came. A host may not know that one had joined.
}

fn Report.is_warning(self) -> Bool { @outcome is :no_answer or @concern }

// A warning that can't be taken as the visit's report is still passed on to the coordinators.
type Handling = taken | passed_on

fn report(caller: SignedIn<Text>, request: Request, id: Str, sent: Report) -> Response {
  response = database.write(request, caller, (state, tx) => {
    handling = save_report(edit state, edit tx, id, sent, calendar.local_zone())
    reply(state, tx.user_id, id, status: if handling is :taken { 200 } else { 202 })
  })

  visits.refresh_repeat(
    request,
    response,
    (state, first) => reply(state, caller.id, id, first.status),
  )
}

// All that's shown to someone who has left the visit.
data Receipt is Json { id: Text }

fn reply(state: State, caller_id: Str, id: Str, status: http.Success) -> Response {
  record = access.own_or_former_visit(state, caller_id, id)
  if not record.has(caller_id) { return http.json_of(status, Receipt { id }) }
  http.json_of(status, visits.view(state, caller_id, id))
}

// Keep the route's decisions in here, where the claims reach them.
fn save_report(edit state: State, edit tx: Tx, id: Str, sent: Report, zone: Zone) -> Handling {
  spec local_today = zone.to_local((old tx).now).date
  spec expected = right_handling(old state, old tx.user_id, id, sent, local_today, zone)
  claim succeeds == (expected is not none)
  claim if succeeds { expected == result }

  // A report that's taken is saved as it was sent.
  claim if succeeds and result is :taken {
    (old state).find_visit(id) is some(visit)
      and state.past_visits.row(id) is some(saved)
      and saved.status == (if sent.outcome is :visited { Status.visited } else { Status.no_answer })
      and saved.note == sent.note
      and saved.reported_by == old tx.user_id
      and (saved.member_id, saved.date) == (visit.member_id, visit.date)
      and (saved.host, saved.newcomer) == (visit.host, visit.newcomer)
      and saved.was_ignored == visit.was_ignored
  }

  // Whatever has become of a visit, a warning from a volunteer who has ever been on it is never
  // turned away, whatever else it says.
  claim if has_been_on_visit(old state, old tx.user_id, id)
      and (sent.outcome is :no_answer or sent.concern) {
    succeeds
  }

  // A coordinator hears once of each unanswered door and each concern, and of no other report.
  claim if succeeds {
    if sent.outcome is :no_answer or sent.concern {
      is_raised(old state, state, old tx.user_id, id, sent)
    } else {
      identical(state.follow_ups, old state.follow_ups)
    }
  }

  // A warning that's passed on changes nothing else.
  claim if succeeds and result is :passed_on {
    identical(state.members, old state.members)
      and identical(state.past_visits, old state.past_visits)
      and identical(state.people, old state.people)
  }

  // Until a visit's day comes, nothing that anyone but its host reports can take it from them.
  claim if succeeds
      and (old state).find_visit(id) is some(visit)
      and visit.host != old tx.user_id
      and local_today < visit.date {
    identical(state.members, old state.members)
      and identical(state.past_visits, old state.past_visits)
  }

  // A report that's taken frees its own member for another visit, and changes no other.
  claim if succeeds and result is :taken {
    (old state).find_visit(id) is some(visit)
      and state.members.differs_only_at(old state.members, visit.member_id)
      and (old state).members.row(visit.member_id) is some(was)
      and state.members.row(visit.member_id) is some(now)
      and now.next_visit == (if was.next_visit?.id == id { none } else { was.next_visit })
      and now.taken_out == was.taken_out
      and match sent.outcome {
        :visited => is_counted(was, now, visit.date, sent.introduced)
        :no_answer => is_still_waiting(was, now, knocked_on: min(visit.date, local_today))
      }
  }

  record = if sent.is_warning() {
    access.own_or_former_visit(state, tx.user_id, id)
  } else {
    access.own_visit(state, tx.user_id, id)
  }

  // The member may need help, so from here on a warning is passed on instead of being refused.
  if sent.is_warning() {
    raise_warning(edit state, edit tx, id, record, sent)
    has_left = not record.has(tx.user_id)
    if has_left { return :passed_on }
  }

  today = zone.to_local(tx.now).date
  check_can_be_taken(state, tx.user_id, id, record, sent, today, zone) catch refusal {
    if sent.is_warning() { return :passed_on }
    fail refusal
  }

  take_report(edit state, tx.user_id, id, record, sent, today)
  :taken
}

spec fn has_been_on_visit(state: State, caller_id: Str, id: Str) -> Bool {
  visit = state.find_visit(id) else return false
  state.role_of(caller_id) != :waiting
    and (visit.host == caller_id or visit.newcomer == caller_id or visit.left_by.has(caller_id))
}

// It's none if the report should be refused.
spec fn right_handling(
  state: State,
  caller_id: Str,
  id: Str,
  sent: Report,
  today: Date,
  zone: Zone,
) -> Handling? {
  visit = state.find_visit(id) else return none
  if not has_been_on_visit(state, caller_id, id) { return none }
  if may_report(visit, caller_id, sent.outcome, today, zone)
      and may_introduce(state, visit, id, sent) {
    return :taken
  }

  if sent.outcome is :no_answer or sent.concern { :passed_on } else { none }
}

spec fn may_introduce(state: State, visit: VisitRecord, id: Str, sent: Report) -> Bool {
  if sent.outcome is :no_answer { return true }
  newcomer = sent.introduced else return true
  next = state.members.row(visit.member_id)?.next_visit else return false
  next.id == id and next.host == visit.host and next.newcomer == newcomer
}

spec fn may_report(
  visit: VisitRecord,
  caller_id: Str,
  outcome: Outcome,
  today: Date,
  zone: Zone,
) -> Bool {
  if visit.host != caller_id and visit.newcomer != caller_id { return false }
  if visit.status is :visited | :no_answer { return false }
  if outcome is :no_answer { return visit.host == caller_id or today >= visit.date }
  if visit.host != caller_id or today < visit.date { return false }
  if visit.status is not :canceled { return true }
  visit.called_off_at is some(at) and zone.to_local(at).date >= visit.date
}

// There's one new follow-up, which is open and has the sender's name and words.
spec fn is_raised(before: State, after: State, sender: Str, visit_id: Str, sent: Report) -> Bool {
  any id: Text {
    before.follow_ups.row(id) is none
      and after.follow_ups.differs_only_at(before.follow_ups, id)
      and after.follow_ups.row(id) is some(row)
      and row.visit_id == visit_id
      and row.reason == (if sent.outcome is :no_answer { Reason.no_answer } else { Reason.concern })
      and row.raised_by == sender
      and row.note == sent.note
      and row.closed is none
  }
}

spec fn is_counted(was: Member, now: Member, date: Date, introduced: Text?) -> Bool {
  now.last_visited == max(date, was.last_visited else date)
    and now.last_unanswered == was.last_unanswered
    and if introduced is some(newcomer) and not was.circle.has(newcomer) {
      now.circle == was.circle + [newcomer]
    } else {
      now.circle == was.circle
    }
}

spec fn is_still_waiting(was: Member, now: Member, knocked_on: Date) -> Bool {
  now.last_visited == was.last_visited
    and now.added_on == was.added_on
    and now.circle == was.circle
    and now.last_unanswered == max(knocked_on, was.last_unanswered else knocked_on)
}

// Fails with the reason why a report from someone on the visit can't be taken.
fn check_can_be_taken(
  state: State,
  sender: Str,
  id: Str,
  record: VisitRecord,
  sent: Report,
  today: Date,
  zone: Zone,
) {
  if record.status.is_reported() {
    fail error.conflict("that visit has been reported", code: "already_reported")
  }

  // Someone may have knocked even if the visit was canceled.
  if sent.outcome is :visited {
    access.require_host(record, sender)

    // A visit that was called off on its day, or later, may have been made by then.
    had_its_day = record.called_off_at is some(at) and zone.to_local(at).date >= record.date
    if record.status is :canceled and not had_its_day {
      fail error.conflict("it was canceled", code: "canceled")
    }
  }

  // A host may knock early, but a newcomer can't end a visit that its host has yet to make.
  is_hosts_knock = sent.outcome is :no_answer and sender == record.host
  if today < record.date and not is_hosts_knock {
    fail error.conflict("its day hasn't come yet", code: "too_early")
  }

  // A visit that has ended introduces nobody, since it no longer keeps a place in the circle.
  if sent.outcome is :visited
      and sent.introduced is some(newcomer)
      and not state.member(record.member_id).expects_to_meet(newcomer, id, record.host) {
    fail error.conflict("a coordinator has to record that introduction", code: "not_expected")
  }
}

fn raise_warning(edit state: State, edit tx: Tx, id: Str, record: VisitRecord, sent: Report) {
  reason = if sent.outcome is :no_answer { Reason.no_answer } else { Reason.concern }
  sender = copy tx.user_id
  state.open_follow_up(edit tx, record.member_id, id, reason, raised_by: sender, note: sent.note)
}

fn take_report(
  edit state: State,
  sender: Str,
  id: Str,
  record: VisitRecord,
  sent: Report,
  today: Date,
) {
  var member = state.member(record.member_id)
  var reported = VisitRecord { ..record, note: sent.note, reported_by: sender }
  match sent.outcome {
    :visited => {
      if sent.introduced is some(newcomer) { member.introduce(newcomer) }
      member.count_visit(record.date)
      reported.status = :visited
      reported.was_introduced = sent.introduced is not none
    }
    :no_answer => {
      member.note_unanswered(min(record.date, today))
      reported.status = :no_answer
      reported.was_withdrawn_first = record.host_withdrew()
    }
  }

  member.end_visit(id)
  state.members.put(record.member_id, member)
  state.past_visits.put(id, reported)
}
