// These tests break each rule in `State.rules` on purpose. The routes never do, so nothing else
// would notice if a rule were weakened or removed.

import time
import ./endings
import ./visit_record { Status }

fn person(role: Role) -> Person { Person { name: "Someone", phone: "", role } }

fn monday() -> time.Date { time.Date { year: 2027, month: 3, day: 1 } }

fn profile(every_days: member.Gap) -> member.Profile {
  wishes = member.Wishes { every_days, good_days: [:mon], circle_limit: 2 }
  member.Profile { name: "Ruth", address: "1 Elm Street", wishes }
}

fn edit_ruth(edit state: State, make_edit: fn(edit Member)) {
  expect state.members.update("ruth", make_edit)
}

// Cora coordinates, Ann and Bo volunteer, and Ruth is homebound.
fn congregation() -> State {
  var state = State {}
  state.people.put("cora", person(:coordinator))
  for id in ["ann", "bo"] { state.people.put(id, person(:volunteer)) }
  state.members.put("ruth", Member(profile(7), monday()))
  state
}

// Returns the name of the first rule that this edit breaks, or none if it's allowed.
fn broken_rule(before: State, user_id: Str, make_edit: fn(edit State)) -> Text? {
  var after = copy before, tx = saved_state.fake_tx(user_id, Moment.epoch())
  make_edit(edit after)
  saved_state.run_rules(before, after, edit tx)
  tx.broken_rule.map(broken => "{broken.text()}")
}

test "only a coordinator sets a role, and never their own" {
  rule = "only a coordinator sets a role, and never their own"
  start = congregation()
  expect broken_rule(start, "cora", state => state.people.put("ann", person(:waiting))) is none
  expect broken_rule(start, "new", state => state.people.put("new", person(:waiting))) is none
  expect broken_rule(start, "new", state => state.people.put("new", person(:volunteer))) == rule
  expect broken_rule(start, "ann", state => state.people.put("bo", person(:coordinator))) == rule
  expect broken_rule(start, "cora", state => state.people.put("cora", person(:waiting))) == rule
}

test "only a coordinator records wishes, and no member is removed" {
  rule = "only a coordinator records wishes, and no member is removed"
  start = congregation()
  expect broken_rule(start, "cora", state => edit_ruth(edit state, ruth => ruth.revise(profile(1))))
    is none
  expect broken_rule(start, "ann", state => edit_ruth(edit state, ruth => ruth.revise(profile(1))))
    == rule
  expect broken_rule(start, "cora", state => state.members.remove("ruth")) == rule
}

test "nobody joins a circle without an introduction" {
  rule = "nobody joins a circle without an introduction"
  start = congregation()
  expect broken_rule(start, "cora", state => edit_ruth(edit state, ruth => ruth.introduce("bo")))
    is none
  expect broken_rule(start, "bo", state => edit_ruth(edit state, ruth => ruth.introduce("bo")))
    == rule
}

fn record(status: Status) -> VisitRecord {
  VisitRecord { member_id: "ruth", date: monday(), host: "ann", status }
}

fn count_as_visit(edit state: State, status: Status) {
  state.past_visits.put("v1", record(status))
  edit_ruth(edit state, ruth => ruth.count_visit(monday()))
}

test "only a visit that took place counts as one" {
  rule = "only a visit that took place counts as one"
  start = congregation()
  expect broken_rule(start, "ann", state => count_as_visit(edit state, :visited)) is none
  expect broken_rule(start, "ann", state => count_as_visit(edit state, :no_answer)) == rule
}

test "a report is never changed or removed" {
  rule = "a report is never changed or removed"
  var start = congregation()
  count_as_visit(edit start, :visited)
  expect broken_rule(start, "cora", state => state.past_visits.remove("v1")) == rule
  expect broken_rule(start, "ann", state => state.past_visits.put("v1", record(:planned))) == rule
}

fn leave_door(edit state: State, visit_id: Str, reason: Reason) {
  state.past_visits.put("v1", record(:no_answer))
  follow_up = FollowUp { member_id: "ruth", visit_id, reason, opened_at: Moment.epoch() }
  state.follow_ups.put("f1", follow_up)
}

test "an unanswered door opens a follow-up" {
  rule = "an unanswered door opens a follow-up"
  start = congregation()
  expect broken_rule(start, "ann", state => leave_door(edit state, "v1", :no_answer)) is none
  expect broken_rule(start, "ann", state => leave_door(edit state, "v2", :no_answer)) == rule
  expect broken_rule(start, "ann", state => leave_door(edit state, "v1", :concern)) == rule

  var warned = copy start
  leave_door(edit warned, "v1", :no_answer)
  warned.past_visits.remove("v1")
  expect broken_rule(warned, "ann", state => state.past_visits.put("v1", record(:no_answer)))
    == rule
}

fn close_follow_up(edit state: State) {
  closing = Closing { by: "cora", at: Moment.epoch(), note: "" }
  expect state.follow_ups.update("f1", follow_up => { follow_up.closed = closing })
}

test "a follow-up stays until a coordinator closes it" {
  rule = "a follow-up stays until a coordinator closes it"
  var start = congregation()
  leave_door(edit start, "v1", :no_answer)
  expect broken_rule(start, "cora", close_follow_up) is none
  expect broken_rule(start, "ann", close_follow_up) == rule
  expect broken_rule(start, "cora", state => state.follow_ups.remove("f1")) == rule
  expect broken_rule(start, "cora", state => leave_door(edit state, "v1", :concern)) == rule
}

test "a visit that ends goes into the history" {
  var start = congregation()
  edit_ruth(edit start, ruth => {
    ruth.introduce("ann")
    _ = ruth.book("v1", "ann", monday(), "ann")
  })

  expect broken_rule(start, "ann", state => edit_ruth(edit state, ruth => ruth.end_visit("v1")))
    == "a visit that ends goes into the history"
}

fn cancel(edit state: State, called_off_at: Moment?) {
  state.past_visits.put("v1", VisitRecord { ..record(:canceled), called_off_at })
}

test "a visit that someone else cancels says when" {
  rule = "a visit that someone else cancels says when"
  start = congregation()
  expect broken_rule(start, "ann", state => cancel(edit state, none)) is none
  expect broken_rule(start, "cora", state => cancel(edit state, Moment.epoch())) is none
  expect broken_rule(start, "cora", state => cancel(edit state, none)) == rule
  expect broken_rule(start, "cora", state => cancel(edit state, Moment.epoch() - 24h)) == rule
}

fn end_joint_visit(edit state: State, status: Status, introduced: Str) {
  state.past_visits.put("v1", VisitRecord { ..record(status), newcomer: "bo" })
  edit_ruth(edit state, ruth => {
    ruth.end_visit("v1")
    ruth.introduce(introduced)
  })
}

test "a joint visit introduces only its newcomer, once its host says that it took place" {
  rule = "nobody joins a circle without an introduction"
  var start = congregation()
  edit_ruth(edit start, ruth => {
    ruth.introduce("ann")
    for volunteer in ["ann", "bo"] { _ = ruth.book("v1", volunteer, monday(), "ann") }
  })

  expect broken_rule(start, "ann", state => end_joint_visit(edit state, :visited, "bo")) is none
  expect broken_rule(start, "bo", state => end_joint_visit(edit state, :visited, "bo")) == rule
  expect broken_rule(start, "ann", state => end_joint_visit(edit state, :canceled, "bo")) == rule
  expect broken_rule(start, "ann", state => end_joint_visit(edit state, :visited, "cy")) == rule
}

test "only a volunteer on a visit reports it" {
  rule = "only a volunteer on a visit reports it"
  var start = congregation()
  for caller in ["bo", "cora", ""] {
    expect broken_rule(start, caller, state => count_as_visit(edit state, :visited)) == rule
    expect broken_rule(start, caller, state => leave_door(edit state, "v1", :no_answer)) == rule
  }

  start.people.put("ann", person(:waiting))
  expect broken_rule(start, "ann", state => count_as_visit(edit state, :visited)) == rule
  expect broken_rule(start, "ann", state => leave_door(edit state, "v1", :no_answer)) == rule
}

fn end_with_bo_as_newcomer(edit state: State, status: Status) {
  leave_door(edit state, "v1", :no_answer)
  state.past_visits.put("v1", VisitRecord { ..record(status), newcomer: "bo" })
}

test "a newcomer can report an unanswered door, but not that a visit took place" {
  start = congregation()
  expect broken_rule(start, "bo", state => end_with_bo_as_newcomer(edit state, :no_answer)) is none
  expect broken_rule(start, "bo", state => end_with_bo_as_newcomer(edit state, :visited))
    == "only a volunteer on a visit reports it"
}

test "the day that a member was added never changes" {
  again = Member(profile(7), time.Date { year: 2027, month: 3, day: 8 })
  start = congregation()
  expect broken_rule(start, "cora", state => state.members.put("sam", again)) is none
  expect broken_rule(start, "cora", state => state.members.put("ruth", again))
    == "the day that a member was added never changes"
}

fn write_note(edit state: State, reported_by: Text?) {
  state.past_visits.put("v1", VisitRecord { ..record(:visited), note: "We had tea.", reported_by })
}

test "a note is saved under its writer's name" {
  rule = "a note is saved under its writer's name"
  start = congregation()
  expect broken_rule(start, "ann", state => write_note(edit state, "ann")) is none
  expect broken_rule(start, "ann", state => write_note(edit state, "bo")) == rule
  expect broken_rule(start, "ann", state => write_note(edit state, none)) == rule
}

fn set_anns_days(edit state: State) { state.availability.put("ann", Availability { days: [:tue] }) }

test "only that volunteer or a coordinator sets availability" {
  rule = "only that volunteer or a coordinator sets availability"
  var start = congregation()
  for caller in ["ann", "cora"] { expect broken_rule(start, caller, set_anns_days) is none }
  for caller in ["bo", ""] { expect broken_rule(start, caller, set_anns_days) == rule }

  start.people.put("ann", person(:waiting))
  expect broken_rule(start, "ann", set_anns_days) == rule
  set_anns_days(edit start)
  expect broken_rule(start, "bo", state => state.availability.remove("ann")) == rule
}

fn book_ruth(edit state: State, volunteer: Str) {
  edit_ruth(edit state, ruth => { _ = ruth.book("v2", volunteer, monday(), "ann") })
}

test "nobody is booked when they're full or not free" {
  rule = "nobody is booked when they're full or not free"
  var start = congregation()
  edit_ruth(edit start, ruth => ruth.introduce("ann"))
  start.past_visits.put("v1", VisitRecord { ..record(:unreported), newcomer: "bo" })
  (asker, busy) = each(("ann", "ann"), ("bo", "bo"), ("bo", "ann"))
  expect broken_rule(start, asker, state => book_ruth(edit state, asker)) is none

  start.availability.put(
    busy,
    each(Availability { days: [:tue] }, Availability { visits_per_day: 1 }),
  )
  expect broken_rule(start, asker, state => book_ruth(edit state, asker)) == rule
}

fn send_bo_instead(edit state: State) { edit_ruth(edit state, ruth => ruth.hand_over_visit("bo")) }

test "a stand-in has to be free, and not full of other visits, even if they were the newcomer" {
  var start = congregation()
  edit_ruth(edit start, ruth => ruth.introduce("ann"))
  book_ruth(edit start, each("ann", "bo"))
  edit_ruth(edit start, ruth => ruth.introduce("bo"))
  start.availability.put("bo", Availability { visits_per_day: 1 })
  expect broken_rule(start, "cora", send_bo_instead) is none

  if each(true, false) {
    start.availability.put("bo", Availability { days: [:tue] })
  } else {
    start.past_visits.put("v1", VisitRecord { ..record(:unreported), host: "bo" })
  }

  expect broken_rule(start, "cora", send_bo_instead)
    == "nobody is booked when they're full or not free"
}

fn lapse_under_bo(edit state: State) {
  edit_ruth(edit state, ruth => ruth.end_visit("v2"))
  state.past_visits.put("v2", VisitRecord { ..record(:unreported), host: "bo" })
}

test "only a coordinator changes a visit's host" {
  rule = "only a coordinator changes a visit's host"
  var start = congregation()
  for friend in ["ann", "bo"] { edit_ruth(edit start, ruth => ruth.introduce(friend)) }
  book_ruth(edit start, "ann")
  expect broken_rule(start, "cora", send_bo_instead) is none

  caller = each("ann", "bo", "")
  expect broken_rule(start, caller, send_bo_instead) == rule
  expect broken_rule(start, caller, lapse_under_bo) == rule
  var tx = saved_state.fake_tx("ann", Moment.epoch())
  endings.end_visit(edit start, edit tx, "ruth", :host_withdrew)
  expect broken_rule(start, caller, lapse_under_bo) == rule
}

fn end_under_ann(edit state: State, left_by: List<Text>) {
  edit_ruth(edit state, ruth => ruth.end_visit("v2"))
  state.past_visits.put("v2", VisitRecord { ..record(:unreported), left_by })
}

test "a visit remembers everyone who has been on it" {
  rule = "a visit remembers everyone who has been on it"
  var start = congregation()
  edit_ruth(edit start, ruth => ruth.introduce("ann"))
  book_ruth(edit start, "bo")
  expect broken_rule(start, "cora", state => end_under_ann(edit state, ["bo"])) is none
  expect broken_rule(start, "cora", state => end_under_ann(edit state, [])) == rule
  expect broken_rule(start, "cora", state => {
    edit_ruth(edit state, ruth => ruth.end_visit("v2"))
    book_ruth(edit state, "ann")
  }) == rule

  end_under_ann(edit start, ["bo"])
  expect broken_rule(start, "cora", state => end_under_ann(edit state, [])) == rule
  expect broken_rule(start, "cora", state => state.past_visits.remove("v2")) == rule
}

test "whoever is taken out stays out until a coordinator puts them back" {
  rule = "whoever is taken out stays out until a coordinator puts them back"
  var start = congregation()
  edit_ruth(edit start, ruth => ruth.introduce("bo"))
  expect broken_rule(start, "cora", state => edit_ruth(edit state, ruth => ruth.take_out("bo")))
    is none
  expect broken_rule(start, "cora", state => edit_ruth(edit state, ruth => ruth.part_with("bo")))
    == rule

  edit_ruth(edit start, ruth => ruth.take_out("bo"))
  expect broken_rule(start, "cora", state => edit_ruth(edit state, ruth => ruth.introduce("bo")))
    is none
  forgetful = Member(profile(7), monday())
  for caller in ["cora", "bo"] {
    expect broken_rule(start, caller, state => state.members.put("ruth", forgetful)) == rule
  }
}
