// These tests break each rule in `State.rules` on purpose. The mutations never do, so nothing else
// would notice if a rule were weakened or removed. The same works for a rule that you add.

// Returns whether the rules let `user_id` make this edit.
fn is_allowed(user_id: Str, role: Int = 0, make_edit: fn(edit State)) -> Bool {
  before = State {}
  var after = copy before, tx = saved_state.fake_tx(user_id, Moment.epoch(), role)
  make_edit(edit after)
  saved_state.run_rules(before, after, edit tx)
  tx.broken_rule is none  // It's an Error, whose text() is the rule's message, or else its name.
}

test "only the secretary says who sings which part" {
  alto = Person { name: "Ann", seat: Seat { voice: :alto, since: time.date(Moment.epoch()) } }
  expect is_allowed("ann", current => current.people.put("ann", Person { name: "Ann" }))
  expect not is_allowed("bo", current => current.people.put("ann", Person { name: "Ann" }))
  expect not is_allowed("ann", current => current.people.put("ann", alto))
  expect is_allowed("bo", Role.secretary.rank(), current => current.people.put("ann", alto))
}

test "only the secretary changes the lists" {
  concert = Concert { title: "Spring", date: time.date(Moment.epoch()) }
  expect not is_allowed("bo", current => current.concerts.put("1", concert))
  expect is_allowed("bo", Role.secretary.rank(), current => current.concerts.put("1", concert))
}
