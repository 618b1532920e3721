// These tests break each rule in `State.rules` on purpose. The routes never do, so nothing else
// would notice if a rule were weakened or removed.

fn person(role: Role) -> Person { Person { name: "Someone", phone: "", role } }

// Cora coordinates, and Ann and Bo volunteer.
fn congregation() -> State {
  var state = State {}
  state.people.put("cora", person(:coordinator))
  for id in ["ann", "bo"] { state.people.put(id, person(:volunteer)) }
  state
}

// Returns the name of the first rule that this edit breaks, or none if it's allowed.
fn broken_rule(before: State, user_id: Str, make_edit: fn(edit State)) -> Text? {
  var after = copy before, tx = saved_state.fake_tx(user_id, Moment.epoch())
  make_edit(edit after)
  saved_state.run_rules(before, after, edit tx)
  tx.broken_rule.map(broken => "{broken.text()}")
}

test "only a coordinator sets a role, and never their own" {
  rule = "only a coordinator sets a role, and never their own"
  start = congregation()
  expect broken_rule(start, "cora", state => state.people.put("ann", person(:waiting))) is none
  expect broken_rule(start, "new", state => state.people.put("new", person(:waiting))) is none
  expect broken_rule(start, "new", state => state.people.put("new", person(:volunteer))) == rule
  expect broken_rule(start, "ann", state => state.people.put("bo", person(:coordinator))) == rule
  expect broken_rule(start, "cora", state => state.people.put("cora", person(:waiting))) == rule
}
