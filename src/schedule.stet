// Works out an event's windows as they stand at one minute. Nothing here is saved, so a moment that
// hasn't been confirmed slips with the clock, and everything that's tied to it follows.
import ./network { Breach, Conflict, Earliest, Network }
import ./plan { Plan }
import ./queue
import ./requirements
import ./state { Event }

// `latest` is none if nothing limits the point, and is before `earliest` if it's already too late.
pub data Window { recorded: Int?, earliest: Int, latest: Int? }

pub data Schedule {
  now: Int,
  windows: List<Window>,   // by point
  queue: List<Size>,       // the jobs on offer
  spoiled: List<Breach?>,  // by job, a gap that its attempt came too early for
  conflict: Conflict?,
  missed: List<Breach>,  // what recorded times have already broken
}

// A spoiled job is planned again as if it had never been done. That can only make other points
// later, which may spoil more jobs, so this goes round until none does.
pub fn of(event: Event, now: Int) -> Schedule {
  plan = event.plan
  var recorded = recorded_times(event), spoiled = List<Breach?>.filled(plan.jobs.size, none)
  loop {
    network = requirements.network_of(plan, event.delays, copy recorded, now)
    earliest = network.earliest() catch _ { panic("a plan with an impossible circle isn't saved") }
    var is_settled = true
    for breach in network.breaches(earliest.times) {
      job = job_spoiled_by(plan, network, breach) else continue
      spoiled[job] = breach
      recorded[plan.start_point(job)] = none
      recorded[plan.finish_point(job)] = none
      is_settled = false
    }

    if is_settled { return settled(plan, network, earliest, spoiled) }
  }
}

// A job is spoiled if it came too early for something that's still to happen. Once that has
// happened too, doing the job again wouldn't help.
fn job_spoiled_by(plan: Plan, network: Network, breach: Breach) -> Size? {
  job = try plan.job_at(breach.link.to)
  if plan.jobs[job].can_redo and network.is_open(breach.link.from) { job } else { none }
}

fn settled(
  plan: Plan,
  network: Network,
  earliest: Earliest,
  take spoiled: List<Breach?>,
) -> Schedule {
  latest = network.latest()
  windows = List.filled_by(latest.size, point => {
    Window {
      recorded: network.recorded[point],
      earliest: earliest.times[point],
      latest: latest[point],
    }
  })

  Schedule {
    now: network.now,
    windows,
    queue: queue.of(plan, windows, network.now),
    spoiled,
    conflict: network.worst_conflict(earliest),
    missed: network.breaches(earliest.times)
      .filter(breach => not network.is_open(breach.link.from)),
  }
}

// Returns the spoiled jobs that are given up for good when this one is claimed: itself, and those
// that follow it. They were built on its old attempt, so its new one mustn't make them look done.
pub fn Schedule.discarded_by_claiming(self, plan: Plan, job: Size) -> List<Size> {
  var jobs: List<Size> = [job]
  for gap in plan.gaps {
    if plan.job_at(gap.from) == job and plan.job_at(gap.to) is some(next) { jobs.push_unique(next) }
  }

  jobs.filter(it => @spoiled[it] is not none)
}

// Returns the time of each point that has happened.
fn recorded_times(event: Event) -> List<Int?> {
  plan = event.plan
  var recorded = requirements.nothing_recorded(plan)
  for i, moment in plan.moments {
    recorded[plan.moment_point(i)] = event.records.confirmed.get(moment.name)
  }

  for i, job in plan.jobs {
    attempt = event.records.current(job.name) else continue
    recorded[plan.start_point(i)] = attempt.started
    recorded[plan.finish_point(i)] = attempt.finished
  }

  recorded
}
