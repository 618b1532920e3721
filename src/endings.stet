// How an open visit ends without a report. reports.stet has those that end with one.
import error
import server/http
import server/jobs
import server/saved_state { Tx }
import ./member { Member, Visit }
import ./state { State, database }
import ./visit_record { Status, VisitRecord, record_of }

pub fn add_jobs(edit router: http.Router<Text>) {
  router.background(() => jobs.when_due(database, s => s.members.times(it => it.lapses), lapse))
}

// A visit is `called_off` if a change to its member, or to its host's availability, rules it out.
pub type Ending = host_withdrew | newcomer_withdrew | called_off | lapsed

// This is for a visit that's known to exist.
pub fn check_still_open(state: State, visit_id: Str) {
  if state.past_visits.has(visit_id) { fail error.conflict("that visit has ended", code: "ended") }
}

// Frees this member for another visit, and puts their open one in the history.
pub fn end_visit(edit state: State, edit tx: Tx, member_id: Str, ending: Ending) {
  var member = state.member(member_id)
  visit = member.next_visit else panic("only an open visit can end")
  member.end_visit(visit.id)
  state.members.put(member_id, member)
  record_ending(edit state, edit tx, member_id, visit, ending)
}

fn record_ending(edit state: State, edit tx: Tx, member_id: Str, visit: Visit, ending: Ending) {
  open = record_of(member_id, visit)
  ended = match ending {
    :host_withdrew => VisitRecord { ..open, status: :canceled }
    :newcomer_withdrew | :called_off => VisitRecord {
      ..open,
      status: :canceled,
      called_off_at: tx.now,
    }
    :lapsed => VisitRecord { ..open, status: :unreported, was_ignored: visit.is_invitation }
  }

  state.past_visits.insert(visit.id, ended)
  match ending {
    :host_withdrew | :newcomer_withdrew => {}
    :called_off => state.open_follow_up(edit tx, member_id, visit.id, :called_off)
    :lapsed => state.open_follow_up(edit tx, member_id, visit.id, :unreported)
  }
}

// Whether all that's new in the history is canceled visits. A loop that ends visits claims this, so
// that the proof of the store's rules can tell that it reports none.
pub spec fn only_cancels(before: State, after: State) -> Bool {
  every id: Text {
    after.past_visits.row(id) == before.past_visits.row(id)
      or after.past_visits.row(id)?.status == :canceled
  }
}

// A member is usually saved with `members.put`. But their methods `revise`, `part_with` and
// `take_out` drop a visit that no longer suits them, so save them with this after one of those.
pub fn save_and_call_off_dropped(edit state: State, edit tx: Tx, id: Str, take member: Member) {
  claim state.members.differs_only_at(old state.members, id) and state.members.row(id) == old member
  claim if (old state).members.row(id)?.next_visit is some(visit)
      and (old member).next_visit is none {
    state.past_visits.row(visit.id)?.status == :canceled
      and state.past_visits.row(visit.id)?.called_off_at == (old tx).now
      and state.has_open_follow_up(visit.id, :called_off)
  }

  if state.member(id).next_visit is some(visit) and member.next_visit is none {
    record_ending(edit state, edit tx, id, visit, :called_off)
  }

  state.members.put(id, member)
}

// Takes a volunteer off this open visit. That cancels it, unless a newcomer is leaving one that its
// host has agreed to.
pub fn withdraw(edit state: State, edit tx: Tx, visit: VisitRecord, volunteer: Str) {
  if visit.host == volunteer {
    end_visit(edit state, edit tx, visit.member_id, :host_withdrew)
  } else if visit.status is :invited {
    end_visit(edit state, edit tx, visit.member_id, :newcomer_withdrew)
  } else {
    var member = state.member(visit.member_id)
    member.drop_newcomer()
    state.members.put(visit.member_id, member)
  }
}

// Ends a visit that nobody has reported. Otherwise its member would never be offered again.
fn lapse(edit state: State, edit tx: Tx, member_id: Str) {
  claim (old state).members.row(member_id)?.next_visit is some(visit)
    and state.members.row(member_id)?.next_visit is none
    and state.past_visits.row(visit.id) is some(past)
    and (past.status, past.host, past.date) == (Status.unreported, visit.host, visit.date)
    and past.was_ignored == visit.is_invitation
    and state.has_open_follow_up(visit.id, :unreported)

  end_visit(edit state, edit tx, member_id, :lapsed)
}
