// What's recorded of a visit.
import time { Date }
import ./calendar
import ./member { Note, Visit }

// A friend who ignores an invitation is passed over: they get no other for this many dates after
// its own.
const days_passed_over = 14

pub type Status = invited | planned | visited | no_answer | canceled | unreported

pub fn Status.is_reported(self) -> Bool { self is :visited | :no_answer }

// A visit at any stage. It's kept in its Member until it ends, and from then on in `past_visits`.
pub data VisitRecord {
  member_id: Text,
  date: Date,
  host: Text,
  newcomer: Text? = none,
  status: Status,
  note: Note = "",
  reported_by: Text? = none,  // Older reports don't say.
  was_introduced: Bool = false,
  called_off_at: Moment? = none,  // when it was canceled, unless that was by its host's withdrawal
  was_withdrawn_first: Bool = false,  // Its host had withdrawn before it was reported.
  left_by: List<Text> = [],
  was_ignored: Bool = false,  // It lapsed while it was still an invitation.
}

// Whether this person is on it.
pub fn VisitRecord.has(self, person_id: Str) -> Bool {
  @host == person_id or @newcomer == person_id
}

// Whether this person is on it, or ever was.
pub fn VisitRecord.has_had(self, person_id: Str) -> Bool {
  @has(person_id) or @left_by.has(person_id)
}

// Whether it has had everyone whom an earlier record of the same visit had.
pub fn VisitRecord.remembers(self, earlier: VisitRecord) -> Bool {
  claim result == every id: Text {
    if earlier.has_had(id) { @has_had(id) }
  }

  if earlier.newcomer is some(newcomer) and not @has_had(newcomer) { return false }
  @has_had(earlier.host) and earlier.left_by.all(id => @has_had(id))
}

pub fn VisitRecord.host_withdrew(self) -> Bool {
  @was_withdrawn_first or (@status is :canceled and @called_off_at is none)
}

// Whether this is one of the 14 dates after an invitation that this person let lapse.
pub spec fn VisitRecord.passes_over(self, person_id: Str, date: Date) -> Bool {
  @was_ignored and @host == person_id and 1 <= time.days_between(@date, date) <= 14
}

pub fn VisitRecord.dates_passed_over(self) -> List<Date> {
  claim every date: Date { result.has(date) == @passes_over(@host, date) }

  if not @was_ignored { return [] }
  calendar.days_after(@date, 1).through(calendar.days_after(@date, days_passed_over))
}

pub fn record_of(member_id: Str, visit: Visit) -> VisitRecord {
  VisitRecord {
    member_id,
    date: visit.date,
    host: visit.host,
    newcomer: visit.newcomer,
    status: if visit.is_invitation { :invited } else { :planned },
    left_by: visit.left_by,
  }
}
