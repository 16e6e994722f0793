// These tests break each rule in `State.rules` on purpose. The routes never do, so nothing else
// would notice if a rule were weakened or removed.

// Returns whether the rules let `user_id` make this edit, starting from a State in which Ann
// manages the event "0", and Sam is on its staff.
fn is_allowed(user_id: Str, make_edit: fn(edit State)) -> Bool {
  var before = State {}
  add_event(edit before, "ann", "0")
  before.crew.put(("0", "sam"), "Sam")
  var after = copy before, tx = saved_state.fake_tx(user_id, Moment.epoch())
  make_edit(edit after)
  saved_state.run_rules(before, after, edit tx)
  tx.broken_rule is none
}

fn add_event(edit state: State, manager: Str, id: Str) {
  state.events.put(id, Private(manager, Event { title: "A wedding" }))
  state.crew.put((id, manager), manager)
}

test "an event belongs to whoever created it" {
  expect is_allowed("bo", state => add_event(edit state, "bo", "1"))
  expect is_allowed("ann", state => state.events.remove("0"))
  expect not is_allowed("bo", state => add_event(edit state, "ann", "1"))
  expect not is_allowed("bo", state => add_event(edit state, "bo", "0"))
  expect not is_allowed("bo", state => state.events.remove("0"))
  expect not is_allowed("sam", state => state.events.remove("0"))
}

test "only its crew can change an event" {
  renamed = Private("ann", Event { title: "Another" })
  expect is_allowed("sam", state => state.events.put("0", renamed))
  expect not is_allowed("bo", state => state.events.put("0", renamed))
}

test "only the manager chooses the crew, but anyone can leave it" {
  expect is_allowed("ann", state => state.crew.put(("0", "bo"), "Bo"))
  expect is_allowed("sam", state => state.crew.remove(("0", "sam")))
  expect not is_allowed("bo", state => state.crew.put(("0", "bo"), "Bo"))
  expect not is_allowed("sam", state => state.crew.put(("0", "bo"), "Bo"))
  expect not is_allowed("sam", state => state.crew.remove(("0", "ann")))
}

test "a crew has at most 200 people" {
  expect is_allowed("ann", state => for i in 2..200 { state.crew.put(("0", "{i}"), "") })
  expect not is_allowed("ann", state => for i in 2..201 { state.crew.put(("0", "{i}"), "") })
}

test "a member manages at most 200 events" {
  expect is_allowed("ann", state => for i in 1..200 { add_event(edit state, "ann", "{i}") })
  expect not is_allowed("ann", state => for i in 1..201 { add_event(edit state, "ann", "{i}") })
}

test "a removed member's events and places are deleted, and nobody else's are" {
  var state = State {}, tx = saved_state.fake_tx("ann", Moment.epoch())
  add_event(edit state, "ann", "0")
  add_event(edit state, "bo", "1")
  state.crew.put(("0", "bo"), "bo")
  state.crew.put(("1", "ann"), "ann")
  state.remove_member(edit tx, "ann")
  expect state.events.all().keys() == ["1"]
  expect state.crew.all().keys() == [("1", "bo")]
}
