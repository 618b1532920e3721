// Who may do what. A handler asks here first, inside its read or its change, so that a role that
// has just been taken away can't be used.
import error
import ./member { Member }
import ./state { State }
import ./visit_record { VisitRecord }

pub fn require_coordinator(state: State, caller_id: Str) {
  claim succeeds == (state.role_of(caller_id) == :coordinator)

  if state.role_of(caller_id) != :coordinator {
    fail error.forbidden("only a coordinator can do that", code: "coordinators_only")
  }
}

pub fn require_volunteer(state: State, caller_id: Str) {
  claim succeeds == (state.role_of(caller_id) != :waiting)

  if state.role_of(caller_id) == :waiting {
    fail error.forbidden("a coordinator has to let you in first", code: "volunteers_only")
  }
}

// Only a coordinator can tell whether there's such a person.
pub fn require_self_or_coordinator(state: State, caller_id: Str, person_id: Str) {
  if person_id == caller_id { return require_volunteer(state, caller_id) }
  require_coordinator(state, caller_id)
  if not state.people.has(person_id) { fail error.not_found() }
}

// A visit that the caller is on. Anyone else's gets 404, as if it didn't exist.
pub fn own_visit(state: State, caller_id: Str, id: Str) -> VisitRecord {
  claim if succeeds { result.host == caller_id or result.newcomer == caller_id }
  claim if succeeds { state.role_of(caller_id) != :waiting }

  require_volunteer(state, caller_id)
  record = error.found(state.find_visit(id))
  if not record.has(caller_id) { fail error.not_found() }
  record
}

// The same, but the caller may have left it. All that they may do then is send a warning.
pub fn own_or_former_visit(state: State, caller_id: Str, id: Str) -> VisitRecord {
  require_volunteer(state, caller_id)
  record = error.found(state.find_visit(id))
  if not record.has_had(caller_id) { fail error.not_found() }
  record
}

// Routes refuse sooner. This is for one that forgets to, or lists a visit under the wrong person.
pub fn require_viewer(state: State, caller_id: Str, record: VisitRecord) {
  is_on_it = record.has(caller_id)
  if is_on_it { require_volunteer(state, caller_id) } else { require_coordinator(state, caller_id) }
}

pub fn require_host(record: VisitRecord, caller_id: Str) {
  if record.host != caller_id {
    fail error.forbidden("only the visit's host can do that", code: "hosts_only")
  }
}

// A newcomer goes with the host, and so isn't told where the member lives.
pub fn may_see_address(member: Member, visit_id: Str, caller_id: Str) -> Bool {
  member.next_visit is some(visit) and visit.id == visit_id and visit.host == caller_id
}

// A volunteer may write about the other one, so a report's note is for its writer and coordinators.
pub fn may_see_note(state: State, record: VisitRecord, caller_id: Str) -> Bool {
  if state.role_of(caller_id) == :coordinator { return true }
  if record.reported_by is some(writer) { return writer == caller_id }

  // An older report doesn't name its writer, but that's the host if nobody else could have sent it.
  record.host == caller_id and (record.status is :visited or record.newcomer is none)
}
