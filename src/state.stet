// The stored data, and the rules that every change to it follows.
import json { Json }
import server/saved_state { Tx }
import server/store
import ./availability { Availability }
import ./indexes { FollowUpIndexes, MemberIndexes, PastVisitIndexes }
import ./member { Member, Note }
import ./schedule
import ./visit_record { Status, VisitRecord, record_of }

pub type Phone = Text where it.char_count() <= 40, "must have at most 40 characters"

// Anyone can join, and is then `waiting` until a coordinator lets them in. A coordinator can also
// do all that a volunteer can.
pub type Role = waiting | volunteer | coordinator

// Someone who has an account. Homebound members don't have one. server/members checks the name.
pub data Person { name: Text, phone: Phone, role: Role }

// After a visit is `called_off`, someone has to tell those who were going.
pub type Reason = no_answer | concern | called_off | unreported

pub data Closing { by: Text, at: Moment, note: Note }
pub Closing is Json

pub data FollowUp {
  member_id: Text,
  visit_id: Text,
  reason: Reason,
  opened_at: Moment,
  raised_by: Text? = none,  // who sent the warning, if one opened it
  note: Note = "",          // their words
  closed: Closing? = none,
}

pub type State {
  pub people: store.Table<Text, Person> = store.Table(),              // by account id
  pub availability: store.Table<Text, Availability> = store.Table(),  // of those who have set it
  pub members: store.Table<Text, Member, store.InMemory, MemberIndexes> = store.Table(),
  pub past_visits: store.Table<Text, VisitRecord, store.InMemory, PastVisitIndexes> = store.Table(),
  pub follow_ups: store.Table<Text, FollowUp, store.InMemory, FollowUpIndexes> = store.Table(),
}

pub State is store.Tables

pub const database = saved_state.Database<State>.new()

pub fn State.role_of(self, person_id: Str) -> Role {
  // The rules and the routes both call this, so only this claim would notice a mistake in it.
  claim if @people.row(person_id) is some(person) {
    result == person.role
  } else {
    result == :waiting
  }

  @people.get(person_id)?.role else :waiting
}

pub fn State.availability_of(self, person_id: Str) -> Availability {
  @availability.get(person_id) else Availability {}
}

// This is for an id that's stored in another row.
pub fn State.member(self, id: Str) -> Member {
  @members.get(id) else panic("no member is ever removed")
}

pub fn State.find_visit(self, id: Str) -> VisitRecord? {
  // Claims about the routes call this too, so only these would notice a mistake in it.
  claim if @past_visits.row(id) is some(past) { result == past }
  claim if @past_visits.row(id) is none and result is some(found) {
    @members.row(found.member_id)?.next_visit is some(visit)
      and (visit.id, visit.date) == (id, found.date)
      and (visit.host, visit.newcomer, visit.left_by) == (found.host, found.newcomer, found.left_by)
      and found.status == (if visit.is_invitation { Status.invited } else { Status.planned })
  }

  claim every member_id: Text {
    if @members.row(member_id)?.next_visit?.id == id { result is not none }
  }

  if @past_visits.get(id) is some(record) { return record }
  (member_id, member) = try @members.find(it => it.visit, id)
  record_of(member_id, try member.next_visit)
}

pub spec fn State.has_open_follow_up(self, visit_id: Str, reason: Reason) -> Bool {
  any id: Text {
    @follow_ups.row(id) is some(row)
      and row.visit_id == visit_id
      and row.reason == reason
      and row.closed is none
  }
}

pub fn State.open_follow_up(
  edit self,
  edit tx: Tx,
  member_id: Str,
  visit_id: Str,
  reason: Reason,
  raised_by: Text? = none,
  note: Note = "",
) {
  follow_up = FollowUp { member_id, visit_id, reason, opened_at: tx.now, raised_by, note }
  @follow_ups.insert(tx.new_id(), follow_up)
}

// Saves a change to a member. If that dropped their visit, it's called off.
pub fn State.save_member(edit self, edit tx: Tx, id: Str, take member: Member) {
  claim @members.differs_only_at(old @members, id) and @members.row(id) == old member
  claim if (old @members).row(id)?.next_visit is some(visit) and (old member).next_visit is none {
    @past_visits.row(visit.id)?.status == :canceled
      and @past_visits.row(visit.id)?.called_off_at == (old tx).now
      and @has_open_follow_up(visit.id, :called_off)
  }

  if @member(id).next_visit is some(visit) and member.next_visit is none {
    @past_visits.insert(visit.id, VisitRecord {
      ..record_of(id, visit),
      status: :canceled,
      called_off_at: tx.now,
    })

    @open_follow_up(edit tx, id, visit.id, :called_off)
  }

  @members.put(id, member)
}

// Takes a volunteer off this member's open visit. That cancels it, unless a newcomer is leaving one
// that its host has agreed to.
pub fn State.withdraw(edit self, member_id: Str, volunteer: Str, now: Moment) {
  var member = @member(member_id)
  visit = member.next_visit else panic("only an open visit is withdrawn from")
  if visit.host == volunteer or visit.is_invitation {
    member.end_visit(visit.id)
    @past_visits.insert(visit.id, VisitRecord {
      ..record_of(member_id, visit),
      status: :canceled,
      called_off_at: if visit.host == volunteer { none } else { some(now) },
    })
  } else {
    member.drop_newcomer()
  }

  @members.put(member_id, member)
}

// Takes someone who no longer volunteers out of every circle, so that each of their members has
// room for a new friend.
pub fn State.retire(edit self, edit tx: Tx, volunteer: Str) {
  claim every id: Text {
    if @members.row(id) is some(member) {
      not member.involves(volunteer)
        and (old @members).row(id) is some(was)
        and member.has_only_lost(volunteer, was)
    }
  }

  ids = @members.all_with_key(it => it.friend, volunteer).keys()
  for done, id in ids {
    invariant every other: Text {
      if @members.row(other) is some(member) {
        (ids[done..].has(other) or not member.involves(volunteer))
          and (old @members).row(other) is some(was)
          and member.has_only_lost(volunteer, was)
      }
    }

    var member = @member(id)
    member.part_with(volunteer)
    @save_member(edit tx, id, member)
  }
}

// Nobody who is waiting is in a circle, or on their way into one. So nobody who has been retired
// is invited to host, or sent an address.
spec fn State.circles_are_volunteers(self) -> Bool {
  every id: Text {
    every person_id: Text {
      if @members.row(id) is some(member) and member.involves(person_id) {
        @people.row(person_id) is some(person) and person.role != :waiting
      }
    }
  }
}

pub proof fn circles_start_as_volunteers() { claim State {}.circles_are_volunteers() }

pub State is saved_state.Stored {
  keeps_members = true

  fn rules(before: State, after: State, edit tx: Tx) {
    // A new table won't compile until it's listed here.
    State { people, availability, members, past_visits, follow_ups } = after
    by_coordinator = before.role_of(tx.user_id) == :coordinator

    // Only an account that the operator names in the settings has a `tx.role` above 0.
    roles_are_granted = people.all_changes(before.people, (id, old_person, person) => {
      if id == tx.user_id {
        old_person is none and (person?.role == :waiting or tx.role > 0)
      } else {
        by_coordinator
      }
    })

    kept_roles_are_granted =
      tx.keeps_rule("only a coordinator sets a role, and never their own", roles_are_granted)
    proved require kept_roles_are_granted

    plans_are_own = availability.all_changes(before.availability, (id, _, _) => {
      by_coordinator or (id == tx.user_id and before.role_of(id) == :volunteer)
    })

    kept_plans_are_own =
      tx.keeps_rule("only that volunteer or a coordinator sets availability", plans_are_own)
    proved require kept_plans_are_own

    wishes_are_kept = members.all_changes(before.members, (_, old_member, member) => {
      member is not none and (by_coordinator or old_member?.profile == member?.profile)
    })

    kept_wishes_are_kept =
      tx.keeps_rule("only a coordinator records wishes, and no member is removed", wishes_are_kept)
    proved require kept_wishes_are_kept

    friends_are_introduced = members.all_changes(before.members, (_, old_member, member) => {
      if by_coordinator or old_member?.circle == member?.circle { return true }

      // Otherwise the host of a joint visit has just reported it, and only its newcomer has joined.
      was = old_member else return false
      visit = was.next_visit else return false
      newcomer = visit.newcomer else return false
      visit.host == tx.user_id
        and past_visits.get(visit.id)?.status == :visited
        and member?.circle == was.circle + [newcomer]
    })

    kept_friends_are_introduced =
      tx.keeps_rule("nobody joins a circle without an introduction", friends_are_introduced)
    proved require kept_friends_are_introduced

    only_visits_count = members.all_changes(before.members, (id, old_member, member) => {
      old_member?.last_visited == member?.last_visited
        or (member?.last_visited is some(date)
          and past_visits.count_by(it => it.visited, (id, date)) > 0)
    })

    kept_only_visits_count =
      tx.keeps_rule("only a visit that took place counts as one", only_visits_count)
    proved require kept_only_visits_count

    // Someone who has had no visit is due from that day, so moving it would hide how long they've
    // waited.
    start_is_fixed = members.all_changes(before.members, (_, old_member, member) => {
      old_member is none or old_member?.added_on == member?.added_on
    })

    kept_start_is_fixed =
      tx.keeps_rule("the day that a member was added never changes", start_is_fixed)
    proved require kept_start_is_fixed

    visits_are_kept = members.all_changes(before.members, (_, old_member, member) => {
      visit = old_member?.next_visit else return true
      (member?.next_visit is some(next) and next.id == visit.id) or past_visits.has(visit.id)
    })

    kept_visits_are_kept = tx.keeps_rule("a visit that ends goes into the history", visits_are_kept)
    proved require kept_visits_are_kept

    // Once a visit is in the history, it's the host there that counts.
    open_hosts_stay = members.all_changes(before.members, (_, old_member, member) => {
      was = old_member?.next_visit else return true
      if member?.next_visit is some(visit) and visit.id == was.id { return visit.host == was.host }
      before.past_visits.has(was.id) or past_visits.get(was.id)?.host == was.host
    })

    past_hosts_stay = past_visits.all_changes(before.past_visits, (_, old_record, record) => {
      old_record is none or old_record?.host == record?.host
    })

    hosts_stay = by_coordinator or (open_hosts_stay and past_hosts_stay)
    kept_hosts_stay = tx.keeps_rule("only a coordinator changes a visit's host", hosts_stay)
    proved require kept_hosts_stay

    bookings_fit = members.all_changes(before.members, (_, old_member, member) => {
      visit = member?.next_visit else return true
      was = old_member?.next_visit
      is_same = was?.id == visit.id and was?.date == visit.date
      host_fits = if is_same and was is some(open) {
        open.host == visit.host or schedule.can_take_over(before, visit.host, open)
      } else {
        schedule.can_be_booked(before, visit.host, visit.date)
      }

      if not host_fits { return false }
      newcomer = visit.newcomer else return true
      (is_same and was?.newcomer == newcomer)
        or schedule.can_be_booked(before, newcomer, visit.date)
    })

    kept_bookings_fit =
      tx.keeps_rule("nobody is booked when they're full or not free", bookings_fit)
    proved require kept_bookings_fit

    // That's how its host can still report a visit that they had already made.
    call_offs_are_dated = past_visits.all_changes(before.past_visits, (_, _, new_record) => {
      record = new_record else return true
      record.status != :canceled or record.host == tx.user_id or record.called_off_at == tx.now
    })

    kept_call_offs_are_dated =
      tx.keeps_rule("a visit that someone else cancels says when", call_offs_are_dated)
    proved require kept_call_offs_are_dated

    reports_are_final =
      past_visits.all_old_rows(before.past_visits, row => row.status is not :visited | :no_answer)
    kept_reports_are_final =
      tx.keeps_rule("a report is never changed or removed", reports_are_final)
    proved require kept_reports_are_final

    visitors_report = past_visits.all_changes(before.past_visits, (_, _, new_record) => {
      record = new_record else return true
      is_host = record.host == tx.user_id
      is_let_in = before.role_of(tx.user_id) != :waiting
      match record.status {
        :visited => is_let_in and is_host
        :no_answer => is_let_in and (is_host or record.newcomer == tx.user_id)
        :invited | :planned | :canceled | :unreported => true
      }
    })

    kept_visitors_report = tx.keeps_rule("only a volunteer on a visit reports it", visitors_report)
    proved require kept_visitors_report

    // That's who may read it.
    notes_are_signed = past_visits.all_changes(before.past_visits, (_, _, new_record) => {
      record = new_record else return true
      record.note == "" or record.reported_by == tx.user_id
    })

    kept_notes_are_signed =
      tx.keeps_rule("a note is saved under its writer's name", notes_are_signed)
    proved require kept_notes_are_signed

    // One that's already open, from a warning that was passed on, doesn't stand in for it.
    doors_are_followed_up = past_visits.all_changes(before.past_visits, (id, _, record) => {
      if record?.status != :no_answer { return true }
      opens_none = follow_ups.all_changes(before.follow_ups, (_, old_row, new_row) => {
        row = new_row else return true
        old_row is not none or row.visit_id != id or row.reason != :no_answer or row.closed != none
      })

      not opens_none
    })

    kept_doors_are_followed_up =
      tx.keeps_rule("an unanswered door opens a follow-up", doors_are_followed_up)
    proved require kept_doors_are_followed_up

    follow_ups_stay = follow_ups.all_changes(before.follow_ups, (_, old_row, new_row) => {
      was = old_row else return true
      now = new_row else return false
      by_coordinator and FollowUp { ..now, closed: none } == was
    })

    kept_follow_ups_stay =
      tx.keeps_rule("a follow-up stays until a coordinator closes it", follow_ups_stay)
    proved require kept_follow_ups_stay

    // That's who may send a warning about it.
    open_visits_remember = members.all_changes(before.members, (id, old_member, member) => {
      was = old_member?.next_visit else return true
      if member?.next_visit is some(visit) and visit.id == was.id {
        return record_of(id, visit).remembers(record_of(id, was))
      }

      before.past_visits.has(was.id)
        or (past_visits.get(was.id) is some(record) and record.remembers(record_of(id, was)))
    })

    past_visits_remember = past_visits.all_changes(before.past_visits, (_, old_record, record) => {
      was = old_record else return true
      record is some(now) and now.remembers(was)
    })

    visits_remember = open_visits_remember and past_visits_remember
    kept_visits_remember =
      tx.keeps_rule("a visit remembers everyone who has been on it", visits_remember)
    proved require kept_visits_remember

    // Someone who is avoided or waiting leaves a circle without being taken out of it.
    removals_last = members.all_changes(before.members, (_, old_member, member) => {
      was = old_member else return true
      now = member else return true
      if was.circle == now.circle and was.taken_out == now.taken_out { return true }
      are_noted = was.circle.all(id => {
        now.circle.has(id)
          or now.taken_out.has(id)
          or now.profile.wishes.avoid.has(id)
          or after.role_of(id) == :waiting
      })

      are_noted
        and was.taken_out.all(
          id => now.taken_out.has(id) or (by_coordinator and now.circle.has(id))
        )
    })

    kept_removals_last = tx.keeps_rule(
      "whoever is taken out stays out until a coordinator puts them back",
      removals_last,
    )
    proved require kept_removals_last

    if not tx.skips_proof {
      proved require if before.circles_are_volunteers() { after.circles_are_volunteers() }
    }
  }
}
