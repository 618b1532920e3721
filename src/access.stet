// Who may do what. A handler asks here first, inside its read or its change, so that a role that
// has just been taken away can't be used.
import error
import ./state { State }

pub fn require_coordinator(state: State, caller_id: Str) {
  claim succeeds == (state.role_of(caller_id) == :coordinator)

  if state.role_of(caller_id) != :coordinator {
    fail error.forbidden("only a coordinator can do that", code: "coordinators_only")
  }
}

pub fn require_volunteer(state: State, caller_id: Str) {
  claim succeeds == (state.role_of(caller_id) != :waiting)

  if state.role_of(caller_id) == :waiting {
    fail error.forbidden("a coordinator has to let you in first", code: "volunteers_only")
  }
}
