// Which jobs are on offer, and in what order.
import ./plan { Plan }
import ./schedule { Window }

// Returns the points that a job's start follows, and that haven't happened yet. The clock alone
// can't say that the speeches are over, so the job waits for these even once its window is open.
pub fn awaited(plan: Plan, windows: [Window], job: Size) -> List<Size> {
  start = plan.start_point(job)
  var points = List<Size>()
  for gap in plan.gaps {
    if gap.to == start and windows[gap.from].recorded is none { points.push_unique(gap.from) }
  }

  points
}

fn is_ready(plan: Plan, windows: [Window], job: Size, now: Int) -> Bool {
  require windows.size == plan.point_count()
  claim result == may_be_offered(plan, windows, job, now)

  start = windows[plan.start_point(job)]
  start.recorded is none and start.earliest <= now and awaited(plan, windows, job).is_empty()
}

pub spec fn may_be_offered(plan: Plan, windows: [Window], job: Size, now: Int) -> Bool {
  start = plan.start_point(job)
  windows[start].recorded is none and windows[start].earliest <= now and every gap in plan.gaps {
    if gap.to == start { windows[gap.from].recorded is not none }
  }
}

// Whether the queue has its nearest latest start first, and the jobs that have none last.
pub spec fn is_by_urgency(plan: Plan, windows: [Window], queue: [Size]) -> Bool {
  every later in 0..queue.size {
    every sooner in 0..later {
      if windows[plan.start_point(queue[later])].latest is some(limit) {
        windows[plan.start_point(queue[sooner])].latest is some(nearer) and nearer <= limit
      }
    }
  }
}

// Whether jobs with the same latest start have the nearest deadline first, and those with none
// last.
pub spec fn breaks_ties_by_deadline(plan: Plan, windows: [Window], queue: [Size]) -> Bool {
  opaque
  every later in 0..queue.size {
    every sooner in 0..later {
      first = windows.get(plan.start_point(queue[sooner]))
      second = windows.get(plan.start_point(queue[later]))
      if first?.latest == second?.latest and second?.deadline is some(limit) {
        first?.deadline is some(nearer) and nearer <= limit
      }
    }
  }
}

// Returns the jobs on offer. Of those that are equally urgent, the nearer deadline comes first, and
// then they stay in the plan's order.
pub fn of(plan: Plan, windows: [Window], now: Int) -> List<Size> {
  require windows.size == plan.point_count()
  claim every job in result {
    job < plan.jobs.size and may_be_offered(plan, windows, job, now)
  }

  claim every job in 0..plan.jobs.size {
    if may_be_offered(plan, windows, job, now) { result.has(job) }
  }

  claim is_by_urgency(plan, windows, result)
  claim breaks_ties_by_deadline(plan, windows, result)

  var ready = List<Size>()
  for job in 0..plan.jobs.size {
    if is_ready(plan, windows, job, now) { ready.push(job) }
  }

  ready.sorted_by(job => {
    start = windows[plan.start_point(job)]
    (start.latest is none, start.latest else 0, start.deadline is none, start.deadline else 0)
  })
}
