// These tests break each rule in `State.rules` on purpose. The routes never do, so nothing else
// would notice if a rule were weakened or removed. records.tests breaks those about attempts.
import ./plan { Job, Occasion }
import ./times { Time }

// Returns whether the rules let `user_id` make this edit, starting from a State in which Ann
// manages the event "0", Sam is on its staff, and its toast was at minute 5.
fn is_allowed(user_id: Str, make_edit: fn(edit State)) -> Bool {
  var before = State {}
  add_event(edit before, "ann", "0")
  before.events.put("0", with_confirmed([("toast", 5)]))
  before.crew.put(("0", "sam"), "Sam")
  var after = copy before, tx = saved_state.fake_tx(user_id, Moment.epoch())
  make_edit(edit after)
  saved_state.run_rules(before, after, edit tx)
  tx.broken_rule is none
}

fn add_event(edit state: State, manager: Str, id: Str) {
  state.events.put(id, Private(manager, Event { title: "A wedding" }))
  state.crew.put((id, manager), manager)
}

fn with_confirmed(moments: [(Text, Int)]) -> Private<Event> {
  var event = Event { title: "A wedding" }
  for (name, minute) in moments {
    event.records.confirm(name, minute, minute) catch _ { panic("a moment is named twice") }
  }

  Private("ann", event)
}

// Returns the event that `is_allowed` starts from, after this edit.
fn edited(make_edit: fn(edit Event)) -> Private<Event> {
  var event = Event { title: "A wedding" }
  event.records.confirm("toast", 5, 5) catch _ { panic("nothing was confirmed yet") }
  make_edit(edit event)
  Private("ann", event)
}

test "an event belongs to whoever created it" {
  expect is_allowed("bo", state => add_event(edit state, "bo", "1"))
  expect is_allowed("ann", state => state.events.remove("0"))
  expect not is_allowed("bo", state => add_event(edit state, "ann", "1"))
  expect not is_allowed("bo", state => add_event(edit state, "bo", "0"))
  expect not is_allowed("bo", state => state.events.remove("0"))
  expect not is_allowed("sam", state => state.events.remove("0"))
}

test "only its crew can change an event" {
  changed = edited(event => event.records.start("pour", "sam", 6))
  expect is_allowed("sam", state => state.events.put("0", changed))
  expect not is_allowed("bo", state => state.events.put("0", changed))
}

test "only its manager can change an event's timing" {
  changed = each(
    with_confirmed([("toast", 5), ("cake", 6)]),
    edited(event => event.delays["cake"] = 6),
    edited(event => event.plan = Plan { moments: [Occasion { name: "cake" }] }),
  )

  expect is_allowed("ann", state => state.events.put("0", changed))
  expect not is_allowed("sam", state => state.events.put("0", changed))
  expect not is_allowed("bo", state => state.events.put("0", changed))
}

test "a moment that's still to come is never planned anew for after its delay" {
  (name, planned) = (each("cake", "toast"), each(7, 8))
  changed = edited(event => {
    event.plan = Plan { moments: [Occasion { name, planned: Time { minutes: planned } }] }
    event.delays[name] = 7
  })

  expect is_allowed("ann", state => state.events.put("0", changed))
    == (name == "toast" or planned == 7)
}

test "a delay is never set in the past" {
  until = each(-1, 0)  // The rules are run at minute 0.
  changed = edited(event => event.delays["cake"] = until)
  expect is_allowed("ann", state => state.events.put("0", changed)) == (until == 0)
}

test "a job in progress only leaves the plan by being cancelled" {
  var event = Event { title: "A wedding", plan: Plan { jobs: [Job { name: "pour", minutes: 5 }] } }
  event.records.start("pour", "sam", 0)
  var before = State {}, tx = saved_state.fake_tx("ann", Moment.epoch())
  add_event(edit before, "ann", "0")
  before.save_event("0", event)

  is_cancelled = each(false, true)
  event.plan = Plan {}
  if is_cancelled { event.records.cancel("pour") }
  var after = copy before
  after.save_event("0", event)
  saved_state.run_rules(before, after, edit tx)
  expect (tx.broken_rule is none) == is_cancelled
}

test "recorded times never move" {
  expect not is_allowed("ann", state => state.events.put("0", with_confirmed([("toast", 6)])))
  expect not is_allowed("ann", state => state.events.put("0", with_confirmed([])))
}

test "an event has at most 5,000 records" {
  size = each(5000, 5001)
  moments = List.filled_by(size, i => (if i == 0 { "toast" } else { "{i}" }, 5))
  expect is_allowed("ann", state => state.events.put("0", with_confirmed(moments)))
    == (size == 5000)
}

test "only the manager chooses the crew, but anyone can leave it" {
  expect is_allowed("ann", state => state.crew.put(("0", "bo"), "Bo"))
  expect is_allowed("sam", state => state.crew.remove(("0", "sam")))
  expect not is_allowed("bo", state => state.crew.put(("0", "bo"), "Bo"))
  expect not is_allowed("sam", state => state.crew.put(("0", "bo"), "Bo"))
  expect not is_allowed("sam", state => state.crew.remove(("0", "ann")))
}

test "a crew has at most 200 people" {
  expect is_allowed("ann", state => for i in 2..200 { state.crew.put(("0", "{i}"), "") })
  expect not is_allowed("ann", state => for i in 2..201 { state.crew.put(("0", "{i}"), "") })
}

test "a member manages at most 200 events" {
  expect is_allowed("ann", state => for i in 1..200 { add_event(edit state, "ann", "{i}") })
  expect not is_allowed("ann", state => for i in 1..201 { add_event(edit state, "ann", "{i}") })
}

test "a removed member's events and places are deleted, and nobody else's are" {
  var state = State {}, tx = saved_state.fake_tx("ann", Moment.epoch())
  add_event(edit state, "ann", "0")
  add_event(edit state, "bo", "1")
  state.crew.put(("0", "bo"), "bo")
  state.crew.put(("1", "ann"), "ann")
  state.remove_member(edit tx, "ann")
  expect state.events.all().keys() == ["1"]
  expect state.crew.all().keys() == [("1", "bo")]
}

test "a job's start and finish never move" {
  var before = Records(), after = Records()
  before.start("pour", "sam", 5)
  after.start("pour", "sam", 5)
  after.finish("pour", 9)
  expect after.keeps_times_of(before) and not before.keeps_times_of(after)

  before.finish("pour", 10)
  expect not after.keeps_times_of(before)

  var restarted = Records()
  restarted.start("pour", "sam", 6)
  restarted.finish("pour", 10)
  expect not restarted.keeps_times_of(before) and not Records().keeps_times_of(before)
}
