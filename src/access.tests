import time
import ./state { Person }
import ./visit_record { Status }

// Who may read the note of a report that was saved without its writer, on a visit that Ann hosted.
fn readers(status: Status, newcomer: Text?) -> List<Text> {
  var state = State {}
  state.people.put("cora", Person { name: "cora", phone: "", role: :coordinator })
  date = time.Date { year: 2027, month: 3, day: 1 }
  record = VisitRecord { member_id: "ruth", date, host: "ann", newcomer, status, note: "Hello" }
  people: List<Text> = ["ann", "bo", "cora"]
  people.filter(id => may_see_note(state, record, id))
}

test "an older note is shown to a volunteer only if nobody else could have written it" {
  expect readers(:visited, none) == ["ann", "cora"]
  expect readers(:visited, "bo") == ["ann", "cora"]
  expect readers(:no_answer, none) == ["ann", "cora"]
  expect readers(:no_answer, "bo") == ["cora"]
}
