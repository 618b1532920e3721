// The rules that every change to the store follows, whichever route or job makes it. `State.rules`
// lists them, and the rest of this file spells them out in the same order.
part of state

data Change { before: read State, after: read State, user_id: Text, by_coordinator: Bool }

pub State is saved_state.Stored {
  keeps_members = true

  // `keeps_rule` checks a rule as the server runs, and `proved require` has it proved of every
  // change. That line only works here, and not in a helper.
  fn rules(before: State, after: State, edit tx: Tx) {
    // A new table won't compile until it's listed here, as a reminder to give it rules.
    State { people: _, availability: _, members: _, past_visits: _, follow_ups: _ } = after
    by_coordinator = before.role_of(tx.user_id) == :coordinator
    change = Change { before, after, user_id: tx.user_id, by_coordinator }

    // ## People

    roles = tx.keeps_rule(
      "only a coordinator sets a role, and never their own",
      change.roles_are_granted(tx.role),
    )
    proved require roles

    availability = tx.keeps_rule(
      "only that volunteer or a coordinator sets availability",
      change.availability_is_own(),
    )
    proved require availability

    // ## Members

    wishes = tx.keeps_rule(
      "only a coordinator records wishes, and no member is removed",
      change.wishes_are_kept(),
    )
    proved require wishes

    start = tx.keeps_rule("the day that a member was added never changes", change.start_is_fixed())
    proved require start

    last_visit =
      tx.keeps_rule("only a visit that took place counts as one", change.only_visits_count())
    proved require last_visit

    // ## Circles

    introductions = tx.keeps_rule(
      "nobody joins a circle without an introduction",
      change.friends_are_introduced(),
    )
    proved require introductions

    removals = tx.keeps_rule(
      "whoever is taken out stays out until a coordinator puts them back",
      change.removals_last(),
    )
    proved require removals

    if not tx.skips_proof {
      proved require if before.circles_are_volunteers() { after.circles_are_volunteers() }
    }

    // ## Visits

    bookings =
      tx.keeps_rule("nobody is booked when they're full or not free", change.bookings_fit())
    proved require bookings

    history = tx.keeps_rule("a visit that ends goes into the history", change.visits_are_kept())
    proved require history

    hosts = tx.keeps_rule("only a coordinator changes a visit's host", change.hosts_stay())
    proved require hosts

    call_offs = tx.keeps_rule(
      "a visit that someone else cancels says when",
      change.call_offs_are_dated(tx.now),
    )
    proved require call_offs

    // ## Reports

    reports = tx.keeps_rule("a report is never changed or removed", change.reports_are_final())
    proved require reports

    reporters = tx.keeps_rule("only a volunteer on a visit reports it", change.visitors_report())
    proved require reporters

    notes = tx.keeps_rule("a note is saved under its writer's name", change.notes_are_signed())
    proved require notes

    // ## Warnings and follow-ups

    visitors =
      tx.keeps_rule("a visit remembers everyone who has been on it", change.visits_remember())
    proved require visitors

    doors = tx.keeps_rule("an unanswered door opens a follow-up", change.doors_are_followed_up())
    proved require doors

    follow_ups =
      tx.keeps_rule("a follow-up stays until a coordinator closes it", change.follow_ups_stay())
    proved require follow_ups
  }
}

// ## People

// Someone who joins starts as `waiting`, unless the operator named them in the settings. Only such
// an account has an `account_role` above 0.
fn Change.roles_are_granted(self, account_role: Int) -> Bool {
  @after.people.all_changes(@before.people, (id, old_person, person) => {
    if id == @user_id {
      old_person is none and (person?.role == :waiting or account_role > 0)
    } else {
      @by_coordinator
    }
  })
}

fn Change.availability_is_own(self) -> Bool {
  @after.availability.all_changes(@before.availability, (id, _, _) => {
    @by_coordinator or (id == @user_id and @before.role_of(id) == :volunteer)
  })
}

// ## Members

fn Change.wishes_are_kept(self) -> Bool {
  @after.members.all_changes(@before.members, (_, old_member, member) => {
    member is not none and (@by_coordinator or old_member?.profile == member?.profile)
  })
}

// Someone who has had no visit is due from the day that they were added, so moving that day would
// hide how long they've waited.
fn Change.start_is_fixed(self) -> Bool {
  @after.members.all_changes(@before.members, (_, old_member, member) => {
    old_member is none or old_member?.added_on == member?.added_on
  })
}

fn Change.only_visits_count(self) -> Bool {
  @after.members.all_changes(@before.members, (id, old_member, member) => {
    old_member?.last_visited == member?.last_visited
      or (member?.last_visited is some(date)
        and @after.past_visits.count_by(it => it.visited, (id, date)) > 0)
  })
}

// ## Circles

fn Change.friends_are_introduced(self) -> Bool {
  @after.members.all_changes(@before.members, (_, old_member, member) => {
    if @by_coordinator or old_member?.circle == member?.circle { return true }

    // Otherwise the host of a joint visit has just reported it, and only its newcomer has joined.
    was = old_member else return false
    visit = was.next_visit else return false
    newcomer = visit.newcomer else return false
    visit.host == @user_id
      and @after.past_visits.get(visit.id)?.status == :visited
      and member?.circle == was.circle + [newcomer]
  })
}

fn Change.removals_last(self) -> Bool {
  @after.members.all_changes(@before.members, (_, old_member, member) => {
    was = old_member else return true
    now = member else return true
    if was.circle == now.circle and was.taken_out == now.taken_out { return true }

    // Whoever leaves the circle is noted as taken out, unless they're avoided or waiting.
    are_noted = was.circle.all(id => {
      now.circle.has(id)
        or now.taken_out.has(id)
        or now.profile.wishes.avoid.has(id)
        or @after.role_of(id) == :waiting
    })

    are_noted
      and was.taken_out.all(id => now.taken_out.has(id) or (@by_coordinator and now.circle.has(id)))
  })
}

// Nobody who is waiting is in a circle, or on their way into one. So nobody who has been retired
// is invited to host, or sent an address. This reads every row, so it's proved but never checked.
spec fn State.circles_are_volunteers(self) -> Bool {
  every id: Text {
    every person_id: Text {
      if @members.row(id) is some(member) and member.involves(person_id) {
        @people.row(person_id) is some(person) and person.role != :waiting
      }
    }
  }
}

pub proof fn circles_start_as_volunteers() { claim State {}.circles_are_volunteers() }

// ## Visits

fn Change.bookings_fit(self) -> Bool {
  @after.members.all_changes(@before.members, (_, old_member, member) => {
    visit = member?.next_visit else return true
    was = old_member?.next_visit
    is_same = was?.id == visit.id and was?.date == visit.date
    host_fits = if is_same and was is some(open) {
      open.host == visit.host or schedule.can_take_over(@before, visit.host, open)
    } else {
      schedule.can_be_booked(@before, visit.host, visit.date)
    }

    if not host_fits { return false }
    newcomer = visit.newcomer else return true
    (is_same and was?.newcomer == newcomer) or schedule.can_be_booked(@before, newcomer, visit.date)
  })
}

fn Change.visits_are_kept(self) -> Bool { @all_open_visits((_, _) => true) }

fn Change.hosts_stay(self) -> Bool {
  @by_coordinator or @all_visits((was, now) => now.host == was.host)
}

// Its host may already have made the visit, and the time decides whether they can still report it.
fn Change.call_offs_are_dated(self, now: Moment) -> Bool {
  @after.past_visits.all_changes(@before.past_visits, (_, _, new_record) => {
    record = new_record else return true
    record.status != :canceled or record.host == @user_id or record.called_off_at == now
  })
}

// ## Reports

fn Change.reports_are_final(self) -> Bool {
  @after.past_visits.all_old_rows(
    @before.past_visits,
    row => row.status is not :visited | :no_answer,
  )
}

fn Change.visitors_report(self) -> Bool {
  @after.past_visits.all_changes(@before.past_visits, (_, _, new_record) => {
    record = new_record else return true
    is_host = record.host == @user_id
    is_let_in = @before.role_of(@user_id) != :waiting
    match record.status {
      :visited => is_let_in and is_host
      :no_answer => is_let_in and (is_host or record.newcomer == @user_id)
      :invited | :planned | :canceled | :unreported => true
    }
  })
}

// The name that a note is saved under decides which volunteer may read it.
fn Change.notes_are_signed(self) -> Bool {
  @after.past_visits.all_changes(@before.past_visits, (_, _, new_record) => {
    record = new_record else return true
    record.note == "" or record.reported_by == @user_id
  })
}

// ## Warnings and follow-ups

// Anyone who has been on a visit may send a warning about it, so it mustn't forget them.
fn Change.visits_remember(self) -> Bool { @all_visits((was, now) => now.remembers(was)) }

// It has to be a new follow-up. One that's already open, from a warning that was passed on, doesn't
// stand in for it.
fn Change.doors_are_followed_up(self) -> Bool {
  @after.past_visits.all_changes(@before.past_visits, (id, _, record) => {
    if record?.status == :no_answer { @opens_follow_up(id, :no_answer) } else { true }
  })
}

fn Change.follow_ups_stay(self) -> Bool {
  @after.follow_ups.all_changes(@before.follow_ups, (_, old_row, new_row) => {
    was = old_row else return true
    now = new_row else return false
    @by_coordinator and FollowUp { ..now, closed: none } == was
  })
}

// ## Looking through a change

// Whether each visit that was open is still open or is in the history, and passes this test of how
// it was and how it is now.
fn Change.all_open_visits(self, passes: fn(VisitRecord, VisitRecord) -> Bool) -> Bool {
  @after.members.all_changes(@before.members, (member_id, old_member, member) => {
    visit = old_member?.next_visit else return true
    was = record_of(member_id, visit)
    if member?.next_visit is some(open) and open.id == visit.id {
      return passes(was, record_of(member_id, open))
    }

    // A proof can't assume that an open visit's id wasn't in the history already. If it was, that
    // record is the one that counts, as in `State.find_visit`.
    ended = @after.past_visits.get(visit.id) else return false
    @before.past_visits.has(visit.id) or passes(was, ended)
  })
}

// The same, for the visits that had already ended too.
fn Change.all_visits(self, passes: fn(VisitRecord, VisitRecord) -> Bool) -> Bool {
  @all_open_visits(passes)
    and @after.past_visits.all_changes(@before.past_visits, (_, old_record, record) => {
      was = old_record else return true
      record is some(now) and passes(was, now)
    })
}

// A table can only say whether all of its changes pass a test, so this asks whether they were all
// something else.
fn Change.opens_follow_up(self, visit_id: Str, reason: Reason) -> Bool {
  not @after.follow_ups.all_changes(@before.follow_ups, (_, old_row, new_row) => {
    is_the_one = old_row is none
      and new_row is some(row)
      and row.visit_id == visit_id
      and row.reason == reason
      and row.closed is none
    not is_the_one
  })
}
