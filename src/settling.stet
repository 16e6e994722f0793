// Which gaps a redo is let off, because a spoiled attempt has already met them.
import ./plan { Gap, Plan }
import ./state { Event }

// Returns the event's plan without its settled gaps. `recorded` has the times that still count, so
// it has none for a spoiled job.
pub fn binding_plan(event: Event, recorded: [Int?]) -> Plan {
  require recorded.size == event.plan.point_count()

  Plan { ..event.plan, gaps: event.plan.gaps.filter(gap => not is_settled(event, recorded, gap)) }
}

// A gap is settled if it runs from a job to something that has happened for good, and that was
// served by a spoiled attempt and not by its redo.
pub fn is_settled(event: Event, recorded: [Int?], gap: Gap) -> Bool {
  plan = event.plan
  job = plan.job_at(gap.from) else return false
  happened = recorded[gap.to] else return false
  if plan.job_at(gap.to) is some(other) and (other == job or plan.jobs[other].can_redo) {
    return false
  }

  redo_started = recorded[plan.start_point(job)]
  if redo_started is some(time) and time < happened { return false }

  event.records.attempts.any(attempt => {
    // Until the order to redo is final, the attempt isn't discarded, but its times don't count.
    is_spoiled = if attempt.discarded is some(why) { why is :spoiled } else { redo_started is none }
    if not is_spoiled or attempt.job != plan.jobs[job].name { return false }

    time = if gap.from == plan.start_point(job) {
      attempt.started
    } else {
      attempt.finished else return false
    }

    gap.is_met_by(happened - time)
  })
}
