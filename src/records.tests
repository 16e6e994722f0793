// These tests break the rules in `State.rules` that are about attempts. No method of Records can do
// that, so they're here, where one can be built by hand.
import server/private_rows { Private }
import server/saved_state
import ./state { Event, State }

fn state_with(attempts: [Attempt]) -> State {
  var state = State {}
  event = Event { title: "A wedding", records: Records { attempts } }
  state.events.put("0", Private("ann", event))
  for member in ["ann", "sam", "tia"] { state.crew.put(("0", member), member) }
  state
}

// Returns the rule that's broken by changing an event's attempts. If they were none, it's new.
fn rule_broken_by(earlier: List<Attempt>?, later: [Attempt], user_id: Str = "ann") -> Text? {
  before = if earlier is some(attempts) { state_with(attempts) } else { State {} }
  rule_broken_by_saving(before, Records { attempts: later }, user_id)
}

fn rule_broken_by_saving(before: State, take records: Records, user_id: Str) -> Text? {
  var after = copy before, tx = saved_state.fake_tx(user_id, Moment.epoch())
  after.events.put("0", Private("ann", Event { title: "A wedding", records }))
  saved_state.run_rules(before, after, edit tx)
  tx.broken_rule.map(failure => "{failure.text()}")
}

const by_sam = Attempt { job: "pour", by: "sam", started: 5 }
const by_tia = Attempt { job: "pour", by: "tia", started: 6 }

test "two people never hold the same job" {
  rule = "two people never hold the same job"
  expect rule_broken_by([by_sam], [by_sam, by_tia]) == rule
  expect rule_broken_by([by_sam], [Attempt { ..by_sam, finished: 6 }, by_tia]) == rule
  expect rule_broken_by(none, [by_sam, by_tia]) == rule

  expect rule_broken_by([by_sam], [by_sam, Attempt { ..by_tia, job: "clear" }]) is none
  given_up = Attempt { ..by_sam, discarded: each(Discard.all) }
  expect rule_broken_by([by_sam], [given_up, by_tia]) is none
}

test "a discarded attempt never counts again" {
  rule = "a discarded attempt never counts again"
  spoiled = Attempt { ..by_sam, discarded: :spoiled }
  expect rule_broken_by([spoiled], [by_sam]) == rule
  expect rule_broken_by([spoiled], [Attempt { ..by_sam, discarded: :released }]) == rule
  expect rule_broken_by([spoiled], [spoiled, by_tia]) is none

  cancelled = Attempt { ..spoiled, job_was_cancelled: true }
  expect rule_broken_by([cancelled], [spoiled]) == rule
  expect rule_broken_by([spoiled], [cancelled]) is none
}

test "a cancelled job's attempts keep their times, and stop counting" {
  (spoiled, done) = (Attempt { ..by_sam, discarded: :spoiled }, Attempt { ..by_tia, finished: 9 })
  other = Attempt { ..by_sam, job: "clear" }
  var records = Records { attempts: [spoiled, other, done] }
  records.cancel("pour")
  expect records.attempts == [
    Attempt { ..spoiled, job_was_cancelled: true },
    other,
    Attempt { ..done, discarded: :cancelled, job_was_cancelled: true },
  ]

  expect records.current("pour") is none and not records.has_spoiled("pour")
  expect rule_broken_by([spoiled, other, done], records.attempts) is none
}

// How an attempt may stand. One that counts needs a job of its own.
type Fate = in_progress | done | released | spoiled | cancelled

fn attempt_by(member: Str, number: Int, fate: Fate) -> Attempt {
  attempt = Attempt { job: "pour", by: member, started: 5 }
  match fate {
    :in_progress => Attempt { ..attempt, job: "job-{number}" }
    :done => Attempt { ..attempt, job: "job-{number}", finished: 6 }
    :released => Attempt { ..attempt, discarded: :released }
    :spoiled => Attempt { ..attempt, discarded: :spoiled }
    :cancelled => Attempt { ..attempt, discarded: :cancelled, job_was_cancelled: true }
  }
}

// Sam adds as many attempts as the rules let him, of any mix. A whole day of the largest plan still
// has to fit after them.
test "whatever one member of staff records, the others have room for the day" (mix: [Fate; 3]) {
  set_time_limit(120s)
  var attempts = List<Attempt>(), batch = 8192
  while batch > 0 {
    more = attempts + List.filled_by(batch, i => attempt_by("sam", attempts.size + i, mix[i % 3]))
    if rule_broken_by(attempts, more, "sam") is none { attempts = more } else { batch /= 2 }
  }

  worked = attempts + List.filled_by(200, i => attempt_by("tia", attempts.size + i, :done))
  expect rule_broken_by(attempts, worked, "tia") is none

  confirmed = Map.of_pairs(List.filled_by(100, i => ("moment-{i}", 6)))
  expect rule_broken_by_saving(state_with(worked), Records { confirmed, attempts: worked }, "ann")
    is none
}

test "a member of staff makes at most 1,000 claims, and the manager as many as fit" {
  (member, size) = (each("ann", "sam"), each(1000, 1001))
  attempts = List.filled_by(size, i => attempt_by(member, i, :released))
  is_allowed = rule_broken_by(copy attempts[1..], attempts, member) is none
  expect is_allowed == (member == "ann" or size == 1000)
}

test "a cancelled job's attempts count toward the limits on claims and records" {
  (member, limit) = each(("sam", 1000), ("ann", 5000))
  cancelled = List.filled_by(limit, i => attempt_by(member, i, :cancelled))
  another = Attempt { ..by_sam, by: member }
  expect rule_broken_by(copy cancelled[1..], cancelled[1..] + [another], member) is none
  expect rule_broken_by(cancelled, cancelled + [another], member) is not none
}

test "someone who made more claims before there was a limit can still finish a job" {
  released = List.filled_by(1500, i => attempt_by("sam", i, :released))
  finished = Attempt { ..by_sam, finished: 6 }
  expect rule_broken_by(released + [by_sam], released + [finished], "sam") is none
}
