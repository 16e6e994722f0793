// Which jobs are served: all that they were for has happened, and won't be redone. Throughout,
// `recorded` has the times that still count, so it has none for a job that's spoiled.
import ./plan { Gap, Plan }

// Whether the job is on every list that lacks none. So jobs in a circle don't serve each other.
pub spec fn is_served(plan: Plan, recorded: [Int?], job: Size) -> Bool {
  opaque
  every served: List<Bool> {
    if lacks_none(plan, recorded, served) { served.get(job) == true }
  }
}

// Whether `served` has each finished job that has a gap to anything but itself, if every such gap
// ends at a confirmed moment, or at a recorded end of a job that isn't `can_redo` or is on the
// list.
spec fn lacks_none(plan: Plan, recorded: [Int?], served: [Bool]) -> Bool {
  served.size == plan.jobs.size and every job, is_listed in served {
    if has_done_its_part(plan, recorded, served, job) { is_listed }
  }
}

spec fn has_done_its_part(plan: Plan, recorded: [Int?], served: [Bool], job: Size) -> Bool {
  recorded.get(plan.finish_point(job)) is some(some(_))
    and (any gap in plan.gaps { leads_on(plan, gap, job) })
    and every gap in plan.gaps {
      if leads_on(plan, gap, job) {
        recorded.get(gap.to) is some(some(_))
          and if plan.job_at(gap.to) is some(next) {
            plan.jobs.get(next)?.can_redo == false or served.get(next) == true
          }
      }
    }
}

spec fn leads_on(plan: Plan, gap: Gap, job: Size) -> Bool {
  plan.job_at(gap.from) == job and plan.job_at(gap.to) != job
}

pub spec fn are_served(plan: Plan, recorded: [Int?], served: [Bool]) -> Bool {
  served.size == plan.jobs.size
    and every job, is_listed in served { is_listed == is_served(plan, recorded, job) }
}

// Whether `recorded` has each time that `fewer` has.
pub spec fn has_each_time(recorded: [Int?], fewer: [Int?]) -> Bool {
  recorded.size == fewer.size and every point, time in fewer {
    if time is not none { recorded[point] == time }
  }
}

// Spoiling a job never makes another one served.
pub proof fn spoiling_serves_nothing(plan: Plan, recorded: [Int?], fewer: [Int?]) {
  require has_each_time(recorded, fewer)
  claim every job in 0..plan.jobs.size {
    if is_served(plan, fewer, job) { is_served(plan, recorded, job) }
  }
}

// Returns, by job, whether it's served. Each pass finds those that the last one's were waiting for.
pub fn served_jobs(plan: Plan, recorded: [Int?]) -> List<Bool> {
  require recorded.size == plan.point_count()
  claim are_served(plan, recorded, result)

  var served = List.filled(plan.jobs.size, false)
  loop {
    invariant served.size == plan.jobs.size and every job, is_listed in served {
      if is_listed { is_served(plan, recorded, job) }
    }

    found = served_given(plan, recorded, served)
    if found == served { return served }
    served = found
  }
}

// Returns, by job, whether it's served if just these others are.
fn served_given(plan: Plan, recorded: [Int?], served: [Bool]) -> List<Bool> {
  require recorded.size == plan.point_count(), served.size == plan.jobs.size
  claim result.size == served.size
    and every job, is_found in result { is_found == has_done_its_part(plan, recorded, served, job) }

  var has_gap = List.filled(served.size, false), is_awaited = List.filled(served.size, false)
  for done, gap in plan.gaps {
    invariant every it in 0..served.size {
      has_gap[it] == (any i in 0..done { leads_on(plan, plan.gaps[i], it) })
        and is_awaited[it] == any i in 0..done {
          leads_on(plan, plan.gaps[i], it)
            and not is_for_good(plan, recorded, served, plan.gaps[i].to)
        }
    }

    job = plan.job_at(gap.from) else continue
    if plan.job_at(gap.to) == job { continue }
    has_gap[job] = true
    if not is_for_good(plan, recorded, served, gap.to) { is_awaited[job] = true }
  }

  List.filled_by(served.size, job => {
    recorded[plan.finish_point(job)] is not none and has_gap[job] and not is_awaited[job]
  })
}

// Whether the point has happened, and is a moment or part of a job that isn't `can_redo` or is
// served.
pub fn is_for_good(plan: Plan, recorded: [Int?], served: [Bool], point: Size) -> Bool {
  if recorded[point] is none { return false }
  job = plan.job_at(point) else return true
  not plan.jobs[job].can_redo or served[job]
}
