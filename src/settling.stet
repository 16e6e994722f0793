// Which gaps a redo is let off, because a spoiled attempt has already met them. Throughout,
// `recorded` has the times that still count, so it has none for a job that's spoiled.
import ./plan { Gap, Plan }
import ./serving
import ./state { Event }

// Whether the gap runs from a job to something that has happened and can't be redone or is served,
// a spoiled attempt met it, and no redo that counts had started before then.
pub spec fn is_settled(event: Event, recorded: [Int?], gap: Gap) -> Bool {
  plan = event.plan
  job = plan.job_at(gap.from) else return false
  some(some(happened)) = recorded.get(gap.to) else return false
  some(redo_started) = recorded.get(plan.start_point(job)) else return false

  is_for_good = if plan.job_at(gap.to) is some(other) {
    other != job
      and (plan.jobs.get(other)?.can_redo == false or serving.is_served(plan, recorded, other))
  }

  is_for_good and was_met(event, gap, happened, redo_started)
}

// Whether a spoiled attempt met the gap to what `happened`, and the redo hadn't started before
// then.
pub spec fn was_met(event: Event, gap: Gap, happened: Int, redo_started: Int?) -> Bool {
  plan = event.plan
  job = plan.job_at(gap.from) else return false
  name = plan.jobs.get(job)?.name else return false
  start = plan.start_point(job)

  (if redo_started is some(redo) { redo >= happened }) and any attempt in event.records.attempts {
    attempt.job == name
      and not attempt.job_was_cancelled
      and (attempt.discarded == :spoiled or (attempt.discarded is none and redo_started is none))
      and (if gap.from == start { some(attempt.started) } else { attempt.finished }) is some(time)
      and time + gap.min <= happened
      and if gap.max is some(most) { happened <= time + most }
  }
}

// A gap that's `settled_if_spoiled` runs from the finish of a redo in progress. A spoiled attempt
// met it, and it only binds because the redo had started before its other end happened.
pub type Standing = unsettled | settled_if_spoiled | settled

pub spec fn are_standings(event: Event, recorded: [Int?], standings: [Standing]) -> Bool {
  opaque
  standings.size == event.plan.gaps.size and every i, gap in event.plan.gaps {
    (standings[i] is :settled) == is_settled(event, recorded, gap)
  }
}

// Which attempt met a gap, by keeping to its `min` and `max`. This goes by the records, where a
// spoiled attempt still counts until the order to redo it is final. Its job then has no `recorded`
// start.
pub type MetBy = no_attempt | counting_attempt | spoiled_attempt

// Returns how each of the plan's gaps stands. `known` is only for speed. There can be thousands of
// attempts and hundreds of rounds of spoiling, so it keeps each gap's `who_met` for later rounds.
pub fn standings(event: Event, recorded: [Int?], edit known: List<MetBy?>) -> List<Standing> {
  require recorded.size == event.plan.point_count()
  proved require knows_rightly(event, recorded, known)
  claim are_standings(event, recorded, result) and knows_rightly(event, recorded, known)

  served = serving.served_jobs(event.plan, recorded)
  var by_gap = List<Standing>()
  for i, gap in event.plan.gaps {
    by_gap.push(standing(event, recorded, served, gap, edit known[i]))
  }

  by_gap
}

fn standing(
  event: Event,
  recorded: [Int?],
  served: [Bool],
  gap: Gap,
  edit known: MetBy?,
) -> Standing {
  proved require serving.are_served(event.plan, recorded, served)
  proved require is_right(event, recorded, gap, known)
  claim (result is :settled) == is_settled(event, recorded, gap)
  claim is_right(event, recorded, gap, known)

  plan = event.plan
  job = plan.job_at(gap.from) else return :unsettled
  happened = recorded[gap.to] else return :unsettled
  if plan.job_at(gap.to) == job or not serving.is_for_good(plan, recorded, served, gap.to) {
    return :unsettled
  }

  started = recorded[plan.start_point(job)]
  started_first = started is some(time) and time < happened
  if started_first and recorded[gap.from] is not none { return :unsettled }

  met_by = known else who_met(event, job, gap, happened)
  known = met_by
  match met_by {
    :no_attempt => :unsettled
    :counting_attempt => if started is none { :settled } else { :unsettled }
    :spoiled_attempt => if started_first { :settled_if_spoiled } else { :settled }
  }
}

fn who_met(event: Event, job: Size, gap: Gap, happened: Int) -> MetBy {
  proved require event.plan.job_at(gap.from) == job
  claim is_who_met(event, gap, happened, result)

  plan = event.plan
  var met_by = MetBy.no_attempt
  for attempt in event.records.attempts {
    bearing = attempt.bearing()
    if bearing is :nothing or attempt.job != plan.jobs[job].name { continue }

    time = if gap.from == plan.start_point(job) { some(attempt.started) } else { attempt.finished }
    if not gap.allows(happened - (time else continue)) { continue }
    if bearing is :spoiled { return :spoiled_attempt }
    met_by = :counting_attempt
  }

  met_by
}

// Returns the event's plan without its settled gaps.
pub fn binding_plan(event: Event, recorded: [Int?], standings: [Standing]) -> Plan {
  proved require are_standings(event, recorded, standings)
  claim result.moments == event.plan.moments and result.jobs == event.plan.jobs
  claim every gap in result.gaps {
    event.plan.gaps.has(gap) and not is_settled(event, recorded, gap)
  }

  claim every gap in event.plan.gaps { is_settled(event, recorded, gap) or result.gaps.has(gap) }

  var gaps = List<Gap>()
  for i, gap in event.plan.gaps {
    if standings[i] is not :settled { gaps.push(gap) }
  }

  Plan { ..event.plan, gaps }
}

pub spec fn knows_rightly(event: Event, recorded: [Int?], known: [MetBy?]) -> Bool {
  known.size == event.plan.gaps.size
    and every i, gap in event.plan.gaps { is_right(event, recorded, gap, known[i]) }
}

spec fn is_right(event: Event, recorded: [Int?], gap: Gap, known: MetBy?) -> Bool {
  if known is some(met_by) and recorded.get(gap.to) is some(some(happened)) {
    is_who_met(event, gap, happened, met_by)
  }
}

spec fn is_who_met(event: Event, gap: Gap, happened: Int, met_by: MetBy) -> Bool {
  opaque
  (met_by is not :no_attempt) == was_met(event, gap, happened, none)
    and (met_by is :spoiled_attempt) == was_met(event, gap, happened, happened)
}
