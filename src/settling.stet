// Which gaps a redo is let off, because a spoiled attempt has already met them. Throughout,
// `recorded` has the times that still count, so it has none for a job that's spoiled.
import ./plan { Gap, Plan }
import ./state { Event }

// Whether the gap runs from a job to something that has happened and can't be redone, a spoiled
// attempt met it, and no redo that counts had started before then.
pub spec fn is_settled(event: Event, recorded: [Int?], gap: Gap) -> Bool {
  plan = event.plan
  job = plan.job_at(gap.from) else return false
  planned = plan.jobs.get(job) else return false
  some(some(happened)) = recorded.get(gap.to) else return false
  start = plan.start_point(job)

  is_for_good = if plan.job_at(gap.to) is some(other) {
    other != job and plan.jobs.get(other)?.can_redo == false
  }

  was_met = any attempt in event.records.attempts {
    attempt.job == planned.name
      and not attempt.job_was_cancelled
      and (attempt.discarded == :spoiled
        or (attempt.discarded is none and recorded.get(start) is some(none)))
      and (if gap.from == start { some(attempt.started) } else { attempt.finished }) is some(time)
      and time + gap.min <= happened
      and if gap.max is some(most) { happened <= time + most }
  }

  is_for_good and was_met and if recorded.get(start) is some(some(redo)) { redo >= happened }
}

// Returns the event's plan without its settled gaps.
pub fn binding_plan(event: Event, recorded: [Int?]) -> Plan {
  require recorded.size == event.plan.point_count()
  claim result.moments == event.plan.moments and result.jobs == event.plan.jobs
  claim every gap in result.gaps {
    event.plan.gaps.has(gap) and not is_settled(event, recorded, gap)
  }

  claim every gap in event.plan.gaps { is_settled(event, recorded, gap) or result.gaps.has(gap) }

  Plan { ..event.plan, gaps: event.plan.gaps.filter(gap => still_binds(event, recorded, gap)) }
}

fn still_binds(event: Event, recorded: [Int?], gap: Gap) -> Bool {
  claim result == not is_settled(event, recorded, gap)

  plan = event.plan
  job = plan.job_at(gap.from) else return true
  happened = recorded[gap.to] else return true
  if plan.job_at(gap.to) is some(other) and (other == job or plan.jobs[other].can_redo) {
    return true
  }

  redo_started = recorded[plan.start_point(job)]
  if redo_started is some(time) and time < happened { return true }

  for attempt in event.records.attempts {
    // Until the order to redo is final, the attempt isn't discarded, but its times don't count.
    is_spoiled = if attempt.discarded is some(why) { why is :spoiled } else { redo_started is none }
    if not is_spoiled or attempt.job != plan.jobs[job].name { continue }
    if attempt.job_was_cancelled { continue }

    time = if gap.from == plan.start_point(job) { some(attempt.started) } else { attempt.finished }
    if gap.is_met_by(happened - (time else continue)) { return false }
  }

  true
}
