// These tests break each rule in `State.rules` on purpose. The routes never do, so nothing else
// would notice if a rule were weakened or removed.

fn add_street(edit state: State, id: Str) {
  state.streets.put(id, Street { name: "Street {id}", latitude: 0.0, longitude: 0.0 })
}

// Returns whether the rules let `user_id` make this edit, in a survey that has the street "high".
fn is_allowed(user_id: Str, make_edit: fn(edit State)) -> Bool {
  var before = State {}
  add_street(edit before, "high")

  role = if user_id == "tutor" { tutor_role } else { 0 }
  var after = copy before, tx = saved_state.fake_tx(user_id, Moment.epoch(), role)
  make_edit(edit after)
  saved_state.run_rules(before, after, edit tx)
  tx.broken_rule is none
}

test "only the tutor changes the streets" {
  expect is_allowed("tutor", state => add_street(edit state, "low"))
  expect not is_allowed("ann", state => add_street(edit state, "low"))
  expect not is_allowed("ann", state => state.streets.remove("high"))
}

test "there are at most 200 streets" {
  expect is_allowed("tutor", state => for i in 1..200 { add_street(edit state, "{i}") })
  expect not is_allowed("tutor", state => for i in 1..201 { add_street(edit state, "{i}") })
}

test "only the tutor invites people" {
  invitation = Invitation { expires: Moment.epoch() }
  expect is_allowed("tutor", state => state.invitations.put([0; 32], invitation))
  expect not is_allowed("ann", state => state.invitations.put([0; 32], invitation))
}
