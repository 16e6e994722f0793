// Puts links and conflicts into the plan's own names, for a program to check and a person to read.
import json { Json }
import ./network { Breach, Conflict, Link, Reason, origin }
import ./plan { Plan }
import ./times { Time }

// Either a limit on one `point`, or one on the minutes between `from` and `to`.
pub data Requirement is Json {
  reason: Reason,
  point: Text? = none,
  not_before: Time? = none,
  not_after: Time? = none,
  from: Text? = none,
  to: Text? = none,
  at_least: Int? = none,
  at_most: Int? = none,
  text: Text,
}

pub data ConflictReply is Json { short_by: Int, chain: List<Requirement> }

pub fn conflict(plan: Plan, found: Conflict) -> ConflictReply {
  ConflictReply {
    short_by: found.short_by,
    chain: found.chain.map(link => requirement(plan, link)),
  }
}

pub data BreachReply is Json { short_by: Int, requirement: Requirement }

pub fn breach(plan: Plan, found: Breach) -> BreachReply {
  BreachReply { short_by: found.minutes, requirement: requirement(plan, found.link) }
}

fn requirement(plan: Plan, link: Link) -> Requirement {
  if link.from == origin or link.to == origin { limit(plan, link) } else { gap(plan, link) }
}

fn limit(plan: Plan, link: Link) -> Requirement {
  is_floor = link.from == origin
  point = plan.point_name(if is_floor { link.to } else { link.from })
  time = Time { minutes: if is_floor { link.minutes } else { -link.minutes } }
  text = match link.reason {
    :recorded => "{point} happened at {time}"
    :now => "{point} is still to come, and it's now {time}"
    :earliest => "{point} can't be before {time}"
    :latest => "{point} can't be after {time}"
    :delay => "{point} is delayed until {time}"
    :min_gap | :max_gap | :duration => panic("a gap is between two of the plan's points")
  }

  plain = Requirement { reason: link.reason, point, text }
  if is_floor {
    Requirement { ..plain, not_before: time }
  } else {
    Requirement { ..plain, not_after: time }
  }
}

// A maximum's link runs backward, so it's turned round to read as the manager wrote it.
fn gap(plan: Plan, link: Link) -> Requirement {
  is_maximum = link.reason is :max_gap or link.minutes < 0
  (first, second) = if is_maximum { (link.to, link.from) } else { (link.from, link.to) }
  (from, to, minutes) = (plan.point_name(first), plan.point_name(second), link.minutes.abs())
  amount = minutes.with_noun("minute", "minutes")
  text = if link.reason is :duration {
    "it takes {amount} from {from} to {to}"
  } else {
    "{to} is at {if is_maximum { "most" } else { "least" }} {amount} after {from}"
  }

  plain = Requirement { reason: link.reason, from, to, text }
  if is_maximum {
    Requirement { ..plain, at_most: minutes }
  } else {
    Requirement { ..plain, at_least: minutes }
  }
}
