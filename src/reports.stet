// How a visit ends.
import error
import json { Json }
import time { Date }
import server/http { Request, Response, SignedIn }
import server/verbs { Verbs }
import ./access
import ./calendar
import ./member { Note }
import ./state { State, VisitRecord, database }
import ./visits

pub fn add_routes(edit router: http.Router<Text>) {
  router.write("POST /visits/:id/report", report)
}

type Outcome = visited
data Report is Json { outcome: Outcome, note: Note = "" }

fn report(caller: SignedIn<Text>, request: Request, id: Str, sent: Report) -> Response {
  database.write(request, caller, (state, tx) => {
    record = access.own_visit(state, tx.user_id, id)
    if record.status is :visited {
      fail error.conflict("that visit has been reported", code: "already_reported")
    }

    save_visited(edit state, id, record, sent, calendar.date_at(tx.now))
    http.json_of(200, visits.view_by_id(state, id))
  })
}

fn save_visited(edit state: State, id: Str, record: VisitRecord, sent: Report, today: Date) {
  if today < record.date {
    fail error.conflict("its day hasn't come yet", code: "too_early")
  }

  var member = state.member(record.member_id)
  member.end_visit(id)
  member.count_visit(record.date)
  state.members.put(record.member_id, member)
  state.past_visits.put(id, VisitRecord { ..record, status: :visited, note: sent.note })
}
