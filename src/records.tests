// These tests break the rules in `State.rules` that are about attempts. No method of Records can do
// that, so they're here, where one can be built by hand.
import server/private_rows { Private }
import server/saved_state
import ./state { Event, State }

fn state_with(attempts: [Attempt]) -> State {
  var state = State {}
  event = Event { title: "A wedding", records: Records { attempts } }
  state.events.put("0", Private("ann", event))
  state.crew.put(("0", "ann"), "Ann")
  state
}

// Returns the rule that's broken by changing an event's attempts. If they were none, it's new.
fn rule_broken_by(earlier: List<Attempt>?, later: [Attempt]) -> Text? {
  before = if earlier is some(attempts) { state_with(attempts) } else { State {} }
  var after = copy before, tx = saved_state.fake_tx("ann", Moment.epoch())
  event = Event { title: "A wedding", records: Records { attempts: later } }
  after.events.put("0", Private("ann", event))
  saved_state.run_rules(before, after, edit tx)
  tx.broken_rule.map(failure => "{failure.text()}")
}

const by_sam = Attempt { job: "pour", by: "sam", started: 5 }
const by_tia = Attempt { job: "pour", by: "tia", started: 6 }

test "two people never hold the same job" {
  rule = "two people never hold the same job"
  expect rule_broken_by([by_sam], [by_sam, by_tia]) == rule
  expect rule_broken_by([by_sam], [Attempt { ..by_sam, finished: 6 }, by_tia]) == rule
  expect rule_broken_by(none, [by_sam, by_tia]) == rule

  expect rule_broken_by([by_sam], [by_sam, Attempt { ..by_tia, job: "clear" }]) is none
  given_up = Attempt { ..by_sam, discarded: each(Discard.all) }
  expect rule_broken_by([by_sam], [given_up, by_tia]) is none
}

test "a discarded attempt never counts again" {
  rule = "a discarded attempt never counts again"
  spoiled = Attempt { ..by_sam, discarded: :spoiled }
  expect rule_broken_by([spoiled], [by_sam]) == rule
  expect rule_broken_by([spoiled], [Attempt { ..by_sam, discarded: :released }]) == rule
  expect rule_broken_by([spoiled], [spoiled, by_tia]) is none
}
