// The stored data. rules.stet says how it may change.
part rules

import json { Json }
import server/saved_state { Tx }
import server/store
import ./availability { Availability }
import ./indexes { FollowUpIndexes, MemberIndexes, PastVisitIndexes }
import ./member { Member, Note }
import ./schedule
import ./visit_record { Status, VisitRecord, record_of }

pub type Phone = Text where it.char_count() <= 40, "must have at most 40 characters"

// Anyone can join, and is then `waiting` until a coordinator lets them in. A coordinator can also
// do all that a volunteer can.
pub type Role = waiting | volunteer | coordinator

// Someone who has an account. Homebound members don't have one. server/members checks the name.
pub data Person { name: Text, phone: Phone, role: Role }

// After a visit is `called_off`, someone has to tell those who were going.
pub type Reason = no_answer | concern | called_off | unreported

pub data Closing { by: Text, at: Moment, note: Note }
pub Closing is Json

pub data FollowUp {
  member_id: Text,
  visit_id: Text,
  reason: Reason,
  opened_at: Moment,
  raised_by: Text? = none,  // who sent the warning, if one opened it
  note: Note = "",          // their words
  closed: Closing? = none,
}

pub type State {
  pub people: store.Table<Text, Person> = store.Table(),              // by account id
  pub availability: store.Table<Text, Availability> = store.Table(),  // of those who have set it
  pub members: store.Table<Text, Member, store.InMemory, MemberIndexes> = store.Table(),
  pub past_visits: store.Table<Text, VisitRecord, store.InMemory, PastVisitIndexes> = store.Table(),
  pub follow_ups: store.Table<Text, FollowUp, store.InMemory, FollowUpIndexes> = store.Table(),
}

pub State is store.Tables

pub const database = saved_state.Database<State>.new()

pub fn State.role_of(self, person_id: Str) -> Role {
  // The rules and the routes both call this, so only this claim would notice a mistake in it.
  claim if @people.row(person_id) is some(person) {
    result == person.role
  } else {
    result == :waiting
  }

  @people.get(person_id)?.role else :waiting
}

pub fn State.availability_of(self, person_id: Str) -> Availability {
  @availability.get(person_id) else Availability {}
}

// This is for an id that's stored in another row.
pub fn State.member(self, id: Str) -> Member {
  @members.get(id) else panic("no member is ever removed")
}

pub fn State.find_visit(self, id: Str) -> VisitRecord? {
  // Claims about the routes call this too, so only these would notice a mistake in it.
  claim if @past_visits.row(id) is some(past) { result == past }
  claim if @past_visits.row(id) is none and result is some(found) {
    @members.row(found.member_id)?.next_visit is some(visit)
      and (visit.id, visit.date) == (id, found.date)
      and (visit.host, visit.newcomer, visit.left_by) == (found.host, found.newcomer, found.left_by)
      and found.status == (if visit.is_invitation { Status.invited } else { Status.planned })
  }

  claim every member_id: Text {
    if @members.row(member_id)?.next_visit?.id == id { result is not none }
  }

  if @past_visits.get(id) is some(record) { return record }
  (member_id, member) = try @members.find(it => it.visit, id)
  record_of(member_id, try member.next_visit)
}

pub spec fn State.has_open_follow_up(self, visit_id: Str, reason: Reason) -> Bool {
  any id: Text {
    @follow_ups.row(id) is some(row)
      and row.visit_id == visit_id
      and row.reason == reason
      and row.closed is none
  }
}

pub fn State.open_follow_up(
  edit self,
  edit tx: Tx,
  member_id: Str,
  visit_id: Str,
  reason: Reason,
  raised_by: Text? = none,
  note: Note = "",
) {
  follow_up = FollowUp { member_id, visit_id, reason, opened_at: tx.now, raised_by, note }
  @follow_ups.insert(tx.new_id(), follow_up)
}
