// Which gaps a redo is let off, because a spoiled attempt has already met them. Throughout,
// `recorded` has the times that still count, so it has none for a job that's spoiled.
import ./plan { Gap, Plan }
import ./serving
import ./state { Event }

// Whether the gap runs from a job to something that has happened and can't be redone or is served,
// a spoiled attempt met it, and no redo that counts had started before then.
pub spec fn is_settled(event: Event, recorded: [Int?], gap: Gap) -> Bool {
  plan = event.plan
  job = plan.job_at(gap.from) else return false
  some(some(happened)) = recorded.get(gap.to) else return false
  some(redo_started) = recorded.get(plan.start_point(job)) else return false

  is_for_good = if plan.job_at(gap.to) is some(other) {
    other != job
      and (plan.jobs.get(other)?.can_redo == false or serving.is_served(plan, recorded, other))
  }

  is_for_good and was_met(event, gap, happened, redo_started)
}

// Whether a spoiled attempt met the gap to what `happened`, and the redo hadn't started before
// then.
pub spec fn was_met(event: Event, gap: Gap, happened: Int, redo_started: Int?) -> Bool {
  plan = event.plan
  job = plan.job_at(gap.from) else return false
  planned = plan.jobs.get(job) else return false
  start = plan.start_point(job)

  (if redo_started is some(redo) { redo >= happened }) and any attempt in event.records.attempts {
    attempt.job == planned.name
      and not attempt.job_was_cancelled
      and (attempt.discarded == :spoiled or (attempt.discarded is none and redo_started is none))
      and (if gap.from == start { some(attempt.started) } else { attempt.finished }) is some(time)
      and time + gap.min <= happened
      and if gap.max is some(most) { happened <= time + most }
  }
}

// Returns the event's plan without its settled gaps.
pub fn binding_plan(event: Event, recorded: [Int?]) -> Plan {
  require recorded.size == event.plan.point_count()
  claim result.moments == event.plan.moments and result.jobs == event.plan.jobs
  claim every gap in result.gaps {
    event.plan.gaps.has(gap) and not is_settled(event, recorded, gap)
  }

  claim every gap in event.plan.gaps { is_settled(event, recorded, gap) or result.gaps.has(gap) }

  served = serving.served_jobs(event.plan, recorded)
  gaps = event.plan.gaps.filter(gap => still_binds(event, recorded, served, gap))
  Plan { ..event.plan, gaps }
}

fn still_binds(event: Event, recorded: [Int?], served: [Bool], gap: Gap) -> Bool {
  proved require serving.are_served(event.plan, recorded, served)
  claim result == not is_settled(event, recorded, gap)

  plan = event.plan
  job = plan.job_at(gap.from) else return true
  happened = recorded[gap.to] else return true
  if plan.job_at(gap.to) == job or not serving.is_for_good(plan, recorded, served, gap.to) {
    return true
  }

  not has_met(event, job, gap, happened, recorded[plan.start_point(job)])
}

fn has_met(event: Event, job: Size, gap: Gap, happened: Int, redo_started: Int?) -> Bool {
  proved require event.plan.job_at(gap.from) == job
  claim result == was_met(event, gap, happened, redo_started)

  if redo_started is some(time) and time < happened { return false }

  plan = event.plan
  for attempt in event.records.attempts {
    // Until the order to redo is final, the attempt isn't discarded, but its times don't count.
    is_spoiled = match attempt.bearing() {
      :counts => redo_started is none
      :spoiled => true
      :nothing => false
    }

    if not is_spoiled or attempt.job != plan.jobs[job].name { continue }

    time = if gap.from == plan.start_point(job) { some(attempt.started) } else { attempt.finished }
    if gap.is_met_by(happened - (time else continue)) { return true }
  }

  false
}

// Returns the gaps to a served job that are settled, or would be if the job that they run from
// spoiled. Spoiling can't add to these, so the schedule goes through the attempts for them once.
pub fn met_gaps(event: Event, recorded: [Int?]) -> Set<Gap> {
  require recorded.size == event.plan.point_count()
  claim has_each_met_gap(event, recorded, result)

  plan = event.plan
  served = serving.served_jobs(plan, recorded)
  var met = Set<Gap>()
  for gap in plan.gaps {
    job = plan.job_at(gap.from) else continue
    next = plan.job_at(gap.to) else continue
    happened = recorded[gap.to] else continue
    if served[next] and has_met(event, job, gap, happened, none) { met.add(gap) }
  }

  met
}

// Returns the event's plan without the `met` gaps whose job is still served.
pub fn without_met_gaps(event: Event, recorded: [Int?], met: Set<Gap>) -> Plan {
  require recorded.size == event.plan.point_count()
  proved require has_each_met_gap(event, recorded, met)
  claim result.moments == event.plan.moments and result.jobs == event.plan.jobs
  claim every gap in event.plan.gaps { met.has(gap) or result.gaps.has(gap) }
  claim every gap in result.gaps {
    event.plan.gaps.has(gap)
      and if event.plan.job_at(gap.to) is some(next)
          and event.plan.jobs.get(next)?.can_redo == true {
            not is_settled(event, recorded, gap)
          }
  }

  plan = event.plan
  served = serving.served_jobs(plan, recorded)
  gaps = plan.gaps.filter(gap => {
    not (plan.job_at(gap.to) is some(next) and served[next] and met.has(gap))
  })

  Plan { ..plan, gaps }
}

// Whether `met` has each gap to a served job that would be settled if its own job spoiled.
pub spec fn has_each_met_gap(event: Event, recorded: [Int?], met: Set<Gap>) -> Bool {
  opaque
  every gap in event.plan.gaps {
    if event.plan.job_at(gap.to) is some(next)
        and serving.is_served(event.plan, recorded, next)
        and recorded.get(gap.to) is some(some(happened))
        and was_met(event, gap, happened, none) {
      met.has(gap)
    }
  }
}

// So `met_gaps` only has to be worked out once, however many jobs spoil.
pub proof fn spoiling_meets_no_gap(event: Event, recorded: [Int?], fewer: [Int?], met: Set<Gap>) {
  require serving.has_each_time(recorded, fewer), has_each_met_gap(event, recorded, met)
  claim has_each_met_gap(event, fewer, met)
}
