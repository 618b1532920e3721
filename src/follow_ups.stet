// The coordinators' list of things to look into.
import error
import json { Json }
import server/http { Request, Response, SignedIn }
import server/verbs { Verbs }
import ./access
import ./accounts { Contact }
import ./member { Note }
import ./paging
import ./state { Closing, FollowUp, Reason, State, database }
import ./visits { VisitView }

pub fn add_routes(edit router: http.Router<Text>) {
  router.read("GET /follow-ups", list)
  router.write("POST /follow-ups/:id/close", close)
}

data FollowUpView {
  id: Text,
  reason: Reason,
  opened_at: Moment,
  raised_by: Contact?,
  note: Text,
  closed: Closing?,
  visit: VisitView,
}

FollowUpView is Json { writes_null = true }

fn view(state: State, caller_id: Str, id: Str, follow_up: FollowUp) -> FollowUpView {
  // It has a volunteer's own words, so it's checked here as well as in each route.
  claim if succeeds { state.role_of(caller_id) == :coordinator }

  access.require_coordinator(state, caller_id)
  FollowUp { reason, opened_at, note, closed, .. } = follow_up
  raised_by = follow_up.raised_by.map(sender => accounts.contact(state, sender))
  visit = visits.view(state, caller_id, follow_up.visit_id)
  FollowUpView { id, reason, opened_at, raised_by, note, closed, visit }
}

data Filter is http.Query { closed: Bool = false }

// The oldest come first.
fn list(
  caller: SignedIn<Text>,
  request: Request,
  filter: Filter,
  wanted: paging.Wanted,
) -> Response {
  paging.respond(database.read(request, state => {
    access.require_coordinator(state, caller.id)
    state.follow_ups
      .all_with_key(it => it.stage, if filter.closed { "closed" } else { "open" })
      .page(wanted.from, wanted.limit, (id, follow_up) => view(state, caller.id, id, follow_up))
  }))
}

data Close is Json { note: Note = "" }

fn close(caller: SignedIn<Text>, request: Request, id: Str, sent: Close) -> Response {
  database.write(request, caller, (state, tx) => {
    access.require_coordinator(state, tx.user_id)
    var follow_up = error.found(state.follow_ups.get(id))
    if follow_up.closed is not none {
      fail error.conflict("that follow-up has been closed", code: "already_closed")
    }

    follow_up.closed = Closing { by: tx.user_id, at: tx.now, note: sent.note }
    state.follow_ups.put(id, follow_up)
    http.json_of(200, view(state, tx.user_id, id, follow_up))
  })
}
