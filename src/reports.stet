// How a visit ends.
import error
import json { Json }
import time { Date }
import server/http { Request, Response, SignedIn }
import server/saved_state { Tx }
import server/verbs { Verbs }
import ./access
import ./calendar
import ./member { Note }
import ./state { State, VisitRecord, database }
import ./visits

pub fn add_routes(edit router: http.Router<Text>) {
  router.write("POST /visits/:id/report", report)
}

type Outcome = visited | no_answer

// `concern` asks a coordinator to look into a visit that did take place.
data Report is Json { outcome: Outcome, note: Note = "", concern: Bool = false }

fn report(caller: SignedIn<Text>, request: Request, id: Str, sent: Report) -> Response {
  database.write(request, caller, (state, tx) => {
    record = access.own_visit(state, tx.user_id, id)
    if record.status is :visited | :no_answer {
      fail error.conflict("that visit has been reported", code: "already_reported")
    }

    today = calendar.date_at(tx.now)
    match sent.outcome {
      :visited => save_visited(edit state, edit tx, id, record, sent, today)
      :no_answer => save_unanswered(edit state, edit tx, id, record, sent.note, today)
    }

    http.json_of(200, visits.view_by_id(state, id))
  })
}

fn save_visited(
  edit state: State,
  edit tx: Tx,
  id: Str,
  record: VisitRecord,
  sent: Report,
  today: Date,
) {
  if today < record.date {
    fail error.conflict("its day hasn't come yet", code: "too_early")
  }

  var member = state.member(record.member_id)
  member.end_visit(id)
  member.count_visit(record.date)
  state.members.put(record.member_id, member)
  state.past_visits.put(id, VisitRecord { ..record, status: :visited, note: sent.note })
  if sent.concern {
    state.open_follow_up(edit tx, record.member_id, id, :concern)
  }
}

// This refuses nothing, even before the visit's day, since someone may be lying behind that door.
fn save_unanswered(
  edit state: State,
  edit tx: Tx,
  id: Str,
  record: VisitRecord,
  note: Note,
  today: Date,
) {
  var member = state.member(record.member_id)
  member.end_visit(id)
  member.note_unanswered(min(record.date, today))
  state.members.put(record.member_id, member)
  state.past_visits.put(id, VisitRecord { ..record, status: :no_answer, note })
  state.open_follow_up(edit tx, record.member_id, id, :no_answer)
}
