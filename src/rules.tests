// These tests break each rule in rules.stet on purpose. The routes never do, so nothing else would
// notice if a rule were weakened or removed.
import server/private_rows { Private }
import server/saved_state
import ./plan { Job, Occasion, Plan }
import ./records { Attempt, Discard, records_with }
import ./times { Time }

const by_sam = Attempt { job: "pour", by: "sam", started: 5 }
const by_tia = Attempt { job: "pour", by: "tia", started: 6 }

// Returns the rule that `user_id` would break by making this edit, at minute 0.
fn rule_broken_by(before: State, user_id: Str, make_edit: fn(edit State)) -> Text? {
  var after = copy before, tx = saved_state.fake_tx(user_id, Moment.epoch())
  make_edit(edit after)
  saved_state.run_rules(before, after, edit tx)
  tx.broken_rule.map(failure => "{failure.text()}")
}

// Ann manages this event, whose id is "0", and Sam and Tia are on its staff.
fn state_with(take event: Event) -> State {
  var state = State {}
  state.events.put("0", Private("ann", event))
  for member in ["ann", "sam", "tia"] { state.crew.put(("0", member), member) }
  state
}

// Whether the rules allow this edit, starting from an event whose toast was at minute 5.
fn is_allowed(user_id: Str, make_edit: fn(edit State)) -> Bool {
  rule_broken_by(state_with(with_confirmed([("toast", 5)])), user_id, make_edit) is none
}

fn add_event(edit state: State, manager: Str, id: Str) {
  state.events.put(id, Private(manager, Event { title: "A wedding" }))
  state.crew.put((id, manager), manager)
}

fn with_confirmed(moments: [(Text, Int)]) -> Event {
  Event { title: "A wedding", records: records_with([], Map.of_pairs(moments)) }
}

// Returns the event that `is_allowed` starts from, after this edit.
fn edited(make_edit: fn(edit Event)) -> Event {
  var event = with_confirmed([("toast", 5)])
  make_edit(edit event)
  event
}

test "an event belongs to whoever created it" {
  expect is_allowed("bo", state => add_event(edit state, "bo", "1"))
  expect is_allowed("ann", state => state.events.remove("0"))
  expect not is_allowed("bo", state => add_event(edit state, "ann", "1"))
  expect not is_allowed("bo", state => add_event(edit state, "bo", "0"))
  expect not is_allowed("bo", state => state.events.remove("0"))
  expect not is_allowed("sam", state => state.events.remove("0"))
}

test "only its crew can change an event" {
  changed = edited(event => event.records.start("pour", "sam", 6))
  expect is_allowed("sam", state => state.save_event("0", changed))
  expect not is_allowed("bo", state => state.save_event("0", changed))
}

test "only its manager can change an event's timing" {
  changed = each(
    with_confirmed([("toast", 5), ("cake", 6)]),
    edited(event => event.delays["cake"] = 6),
    edited(event => event.plan = Plan { moments: [Occasion { name: "cake" }] }),
  )

  expect is_allowed("ann", state => state.save_event("0", changed))
  expect not is_allowed("sam", state => state.save_event("0", changed))
  expect not is_allowed("bo", state => state.save_event("0", changed))
}

test "a moment that's still to come is never planned anew for after its delay" {
  (name, planned) = (each("cake", "toast"), each(7, 8))
  changed = edited(event => {
    event.plan = Plan { moments: [Occasion { name, planned: Time { minutes: planned } }] }
    event.delays[name] = 7
  })

  expect is_allowed("ann", state => state.save_event("0", changed))
    == (name == "toast" or planned == 7)
}

test "a delay is never set in the past" {
  until = each(-1, 0)  // The rules are run at minute 0.
  changed = edited(event => event.delays["cake"] = until)
  expect is_allowed("ann", state => state.save_event("0", changed)) == (until == 0)
}

test "a job in progress only leaves the plan by being cancelled" {
  var event = Event { title: "A wedding", plan: Plan { jobs: [Job { name: "pour", minutes: 5 }] } }
  event.records.start("pour", "sam", 0)
  before = state_with(event)

  is_cancelled = each(false, true)
  event.plan = Plan {}
  if is_cancelled { event.records.cancel("pour") }
  broken = rule_broken_by(before, "ann", state => state.save_event("0", event))
  expect (broken is none) == is_cancelled
}

test "recorded times never move" {
  expect not is_allowed("ann", state => state.save_event("0", with_confirmed([("toast", 6)])))
  expect not is_allowed("ann", state => state.save_event("0", with_confirmed([])))
}

test "an event has at most 5,000 records" {
  size = each(5000, 5001)
  moments = List.filled_by(size, i => (if i == 0 { "toast" } else { "{i}" }, 5))
  expect is_allowed("ann", state => state.save_event("0", with_confirmed(moments)))
    == (size == 5000)
}

test "only the manager chooses the crew, but anyone can leave it" {
  expect is_allowed("ann", state => state.crew.put(("0", "bo"), "Bo"))
  expect is_allowed("sam", state => state.crew.remove(("0", "sam")))
  expect not is_allowed("bo", state => state.crew.put(("0", "bo"), "Bo"))
  expect not is_allowed("sam", state => state.crew.put(("0", "bo"), "Bo"))
  expect not is_allowed("sam", state => state.crew.remove(("0", "ann")))
}

test "a crew has at most 200 people" {
  expect is_allowed("ann", state => for i in 3..200 { state.crew.put(("0", "{i}"), "") })
  expect not is_allowed("ann", state => for i in 3..201 { state.crew.put(("0", "{i}"), "") })
}

test "a member manages at most 200 events" {
  expect is_allowed("ann", state => for i in 1..200 { add_event(edit state, "ann", "{i}") })
  expect not is_allowed("ann", state => for i in 1..201 { add_event(edit state, "ann", "{i}") })
}

test "a removed member's events and places are deleted, and nobody else's are" {
  var state = State {}, tx = saved_state.fake_tx("ann", Moment.epoch())
  add_event(edit state, "ann", "0")
  add_event(edit state, "bo", "1")
  state.crew.put(("0", "bo"), "bo")
  state.crew.put(("1", "ann"), "ann")
  state.remove_member(edit tx, "ann")
  expect state.events.all().keys() == ["1"]
  expect state.crew.all().keys() == [("1", "bo")]
}

fn with_attempts(attempts: [Attempt]) -> Event {
  Event { title: "A wedding", records: records_with(attempts) }
}

// Returns the rule that's broken by changing an event's attempts. If they were none, it's new.
fn rule_broken_by_attempts(
  earlier: List<Attempt>?,
  later: [Attempt],
  user_id: Str = "ann",
) -> Text? {
  before = if earlier is some(attempts) { state_with(with_attempts(attempts)) } else { State {} }
  rule_broken_by(
    before,
    user_id,
    state => state.events.put("0", Private("ann", with_attempts(later))),
  )
}

test "two people never hold the same job" {
  rule = "two people never hold the same job"
  expect rule_broken_by_attempts([by_sam], [by_sam, by_tia]) == rule
  expect rule_broken_by_attempts([by_sam], [Attempt { ..by_sam, finished: 6 }, by_tia]) == rule
  expect rule_broken_by_attempts(none, [by_sam, by_tia]) == rule

  expect rule_broken_by_attempts([by_sam], [by_sam, Attempt { ..by_tia, job: "clear" }]) is none
  given_up = Attempt { ..by_sam, discarded: each(Discard.all) }
  expect rule_broken_by_attempts([by_sam], [given_up, by_tia]) is none
}

test "a discarded attempt never counts again" {
  rule = "a discarded attempt never counts again"
  spoiled = Attempt { ..by_sam, discarded: :spoiled }
  expect rule_broken_by_attempts([spoiled], [by_sam]) == rule
  expect rule_broken_by_attempts([spoiled], [Attempt { ..by_sam, discarded: :released }]) == rule
  expect rule_broken_by_attempts([spoiled], [spoiled, by_tia]) is none

  cancelled = Attempt { ..spoiled, job_was_cancelled: true }
  expect rule_broken_by_attempts([cancelled], [spoiled]) == rule
  expect rule_broken_by_attempts([spoiled], [cancelled]) is none
}

test "a cancelled job's attempts keep their times, and stop counting" {
  (spoiled, done) = (Attempt { ..by_sam, discarded: :spoiled }, Attempt { ..by_tia, finished: 9 })
  other = Attempt { ..by_sam, job: "clear" }
  var records = records_with([spoiled, other, done])
  records.cancel("pour")
  expect records.attempts == [
    Attempt { ..spoiled, job_was_cancelled: true },
    other,
    Attempt { ..done, discarded: :cancelled, job_was_cancelled: true },
  ]

  expect records.current("pour") is none and not records.has_spoiled("pour")
  expect rule_broken_by_attempts([spoiled, other, done], records.attempts) is none
}

// How an attempt may stand. One that counts needs a job of its own.
type Fate = in_progress | done | released | spoiled | cancelled

fn attempt_by(member: Str, number: Int, fate: Fate) -> Attempt {
  attempt = Attempt { job: "pour", by: member, started: 5 }
  match fate {
    :in_progress => Attempt { ..attempt, job: "job-{number}" }
    :done => Attempt { ..attempt, job: "job-{number}", finished: 6 }
    :released => Attempt { ..attempt, discarded: :released }
    :spoiled => Attempt { ..attempt, discarded: :spoiled }
    :cancelled => Attempt { ..attempt, discarded: :cancelled, job_was_cancelled: true }
  }
}

// Sam adds as many attempts as the rules let him, of any mix. A whole day of the largest plan still
// has to fit after them.
test "whatever one member of staff records, the others have room for the day" (mix: [Fate; 3]) {
  set_time_limit(120s)
  var attempts = List<Attempt>(), batch = 8192
  while batch > 0 {
    more = attempts + List.filled_by(batch, i => attempt_by("sam", attempts.size + i, mix[i % 3]))
    if rule_broken_by_attempts(attempts, more, "sam") is none {
      attempts = more
    } else {
      batch /= 2
    }
  }

  worked = attempts + List.filled_by(200, i => attempt_by("tia", attempts.size + i, :done))
  expect rule_broken_by_attempts(attempts, worked, "tia") is none

  confirmed = Map.of_pairs(List.filled_by(100, i => ("moment-{i}", 6)))
  ended = Event { title: "A wedding", records: records_with(worked, confirmed) }
  before = state_with(with_attempts(worked))
  expect rule_broken_by(before, "ann", state => state.save_event("0", ended)) is none
}

test "a member of staff makes at most 1,000 claims, and the manager as many as fit" {
  (member, size) = (each("ann", "sam"), each(1000, 1001))
  attempts = List.filled_by(size, i => attempt_by(member, i, :released))
  broken = rule_broken_by_attempts(copy attempts[1..], attempts, member)
  expect (broken is none) == (member == "ann" or size == 1000)
}

test "a cancelled job's attempts count toward the limits on claims and records" {
  (member, limit) = each(("sam", 1000), ("ann", 5000))
  cancelled = List.filled_by(limit, i => attempt_by(member, i, :cancelled))
  another = Attempt { ..by_sam, by: member }
  expect rule_broken_by_attempts(copy cancelled[1..], cancelled[1..] + [another], member) is none
  expect rule_broken_by_attempts(cancelled, cancelled + [another], member) is not none
}

test "someone who made more claims before there was a limit can still finish a job" {
  released = List.filled_by(1500, i => attempt_by("sam", i, :released))
  finished = Attempt { ..by_sam, finished: 6 }
  expect rule_broken_by_attempts(released + [by_sam], released + [finished], "sam") is none
}
