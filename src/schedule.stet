// Works out an event's windows as they stand at one minute. Nothing here is saved, so a moment that
// hasn't been confirmed slips with the clock, and everything that's tied to it follows.
part promises

import ./network {
  Breach, Conflict, Earliest, Link, Network, Times, is_fact, is_in_time, is_no_later, is_within,
  is_worst_first, origin, shortfall,
}
import ./plan { Gap, Plan }
import ./queue
import ./requirements
import ./run_sheet
import ./serving
import ./settling
import ./state { Event }

// `latest` is none if nothing limits the point, and is before `earliest` if it's already too late.
// So is `deadline`, which alone takes no notice of planned times.
pub data Window { recorded: Int?, earliest: Int, latest: Int?, deadline: Int? }

pub data Schedule {
  now: Int,
  windows: List<Window>,      // by point
  queue: List<Size>,          // the jobs on offer
  hinges: List<List<Size>>,   // by moment, the jobs that have no minute to spare for it
  spoiled: List<Breach?>,     // by job, a gap that its attempt came too early for
  overshoots: List<Breach>,   // each limit that can't be met, worst first
  conflicts: List<Conflict>,  // the chains behind the first of those
  missed: List<Breach>,       // what recorded times have already broken
}

const max_listed_conflicts = 20

// A spoiled job is planned again as if it had never been done. That can only make other points
// later, which may spoil more jobs, so this goes round until none does.
pub fn of(event: Event, now: Int) -> Schedule {
  claim result.now == now and result.windows.size == event.plan.point_count()
  claim result.opens_exactly(event)
  claim result.holds_nothing_too_long(event)
  claim result.has_exact_deadlines(event)
  claim result.closes_exactly(event)
  claim result.hinges_exactly(event)
  claim if result.conflicts.is_empty() { result.is_workable(event, result.earliest()) }

  claim if not result.conflicts.is_empty() {
    every times: List<Int> { not result.is_workable(event, times) }
  }

  claim every conflict in result.conflicts { result.is_true_conflict(event, conflict) }
  claim result.has_every_overshoot(event)
  claim result.has_only_overshoots(event)
  claim result.lists_the_worst()
  claim result.blames_nothing_settled(event)
  claim every job in result.queue {
    job < event.plan.jobs.size
      and result.windows[event.plan.start_point(job)].earliest <= now
      and result.is_safe_to_start(event.plan, job)
  }

  claim every job in 0..event.plan.jobs.size {
    if queue.may_be_offered(event.plan, result.windows, job, now) { result.queue.has(job) }
  }

  claim queue.is_by_urgency(event.plan, result.windows, result.queue)
  claim queue.breaks_ties_by_deadline(event.plan, result.windows, result.queue)
  claim leaves_nothing_stale(event, result.recorded(), result.earliest())
  claim wastes_nothing(event, now, result.spoiled)
  claim follows_the_records(event, result.recorded(), are_spoiled(result.spoiled))

  plan = event.plan
  var recorded = recorded_times(event), spoiled = List<Breach?>.filled(plan.jobs.size, none)
  met = settling.met_gaps(event, recorded)
  spec unspoiled = recorded
  loop {
    invariant follows_the_records(event, recorded, are_spoiled(spoiled))
    invariant wastes_nothing(event, now, spoiled)

    network = requirements.network_of(plan, event.delays, copy recorded, now)
    earliest = network.earliest() catch _ { panic("a plan with an impossible circle isn't saved") }

    proof settling.spoiling_meets_no_gap(event, unspoiled, network.recorded, met)
    breaches = next_to_spoil(event, met, network, earliest.times)
    if breaches.is_empty() {
      day = completed(event, network, earliest, spoiled)
      proof conflicts_are_just(day, event)
      return day
    }

    // Whatever this round spoils, any fresh timetable has to redo.
    prove every other: Timetable {
      if is_all_past(event, now) and other.is_fresh(event, now) {
        every breach in breaches {
          plan.job_at(breach.link.to) is some(job) and other.is_redone[job]
        }
      }
    } by {
      is_no_sooner(event, network, spoiled, other)
      settles_no_more(event, network.recorded, spoiled, other, now)
    }

    for breach in breaches {
      job = plan.job_at(breach.link.to) else panic("only a job can spoil")
      spoiled[job] = breach
      recorded[plan.start_point(job)] = none
      recorded[plan.finish_point(job)] = none
    }
  }
}

// Returns breaches that spoil a job, if there are any. A settled gap spoils nothing. A redo in
// progress can keep a `met` gap from being settled, but may yet spoil too, so those are left to
// last.
fn next_to_spoil(event: Event, met: Set<Gap>, network: Network, times: [Int]) -> List<Breach> {
  proved require is_late_enough(event, network.recorded, network.now, times)
  proved require settling.has_each_met_gap(event, network.recorded, met)
  claim every breach in result { spoils(event, network.recorded, times, breach.link) }
  claim if result.is_empty() { leaves_nothing_stale(event, network.recorded, times) }

  sure = too_early(settling.without_met_gaps(event, network.recorded, met), network, times)
  if not sure.is_empty() or met.is_empty() { return sure }
  too_early(settling.binding_plan(event, network.recorded), network, times)
}

// A job is spoiled if it came too early for something that's still to happen. Once that has
// happened too, doing the job again wouldn't help.
fn too_early(plan: Plan, network: Network, times: [Int]) -> List<Breach> {
  proved require network.recorded.size == plan.point_count() and times.size == network.recorded.size
  claim every breach in result {
    is_too_early(plan, network.recorded, times, breach.link)
      and requirements.is_asked_for(breach.link, plan, Map(), network.recorded)
  }

  claim if result.is_empty() {
    every gap in plan.gaps { is_fresh_for(plan, network.recorded, times, gap) }
  }

  asked = requirements.network_of(plan, Map(), network.recorded, network.now)
  asked.breaches(times).filter(breach => {
    plan.job_at(breach.link.to) is some(job)
      and plan.jobs[job].can_redo
      and network.is_open(breach.link.from)
  })
}

// Works out the rest of the schedule from its earliest times, which don't count planned times yet.
// They come from every gap, but a settled gap sets no deadline, so it can't be overshot or missed.
fn completed(
  event: Event,
  network: Network,
  earliest: Earliest,
  take spoiled: List<Breach?>,
) -> Schedule {
  proved require network.explains(earliest)
  proved require network.fits_the_record(earliest.times) and network.is_late_enough(earliest.times)
  proved require every other: List<Int> {
    if network.is_late_enough(other) { is_no_later(earliest.times, other) }
  }

  proved require leaves_nothing_stale(event, network.recorded, earliest.times)
  proved require requirements.has_all(network, event.plan, event.delays)
  proved require is_late_enough(event, network.recorded, network.now, earliest.times)
  proved require follows_the_records(event, network.recorded, are_spoiled(spoiled))
  proved require every link in network.links {
    requirements.is_asked_for(link, event.plan, event.delays, network.recorded)
  }

  claim result.now == network.now and result.spoiled == old spoiled
  claim result.recorded() == network.recorded
  claim leaves_nothing_stale(event, result.recorded(), result.earliest())
  claim result.opens_exactly(event)
  claim result.holds_nothing_too_long(event)
  claim result.has_exact_deadlines(event)
  claim result.closes_exactly(event)
  claim result.hinges_exactly(event)
  claim every conflict in result.conflicts { result.is_true_conflict(event, conflict) }
  claim result.has_every_overshoot(event)
  claim result.has_only_overshoots(event)
  claim result.lists_the_worst()
  claim result.blames_nothing_settled(event)

  plan = settling.binding_plan(event, network.recorded)
  binding = requirements.network_of(plan, event.delays, network.recorded, network.now)
  deadlines = binding.latest()
  prove is_soon_enough(event, network.recorded, deadlines)
  held = run_sheet.held(event, network, earliest.times, deadlines)
  latest = run_sheet.hurried(event, binding, held, deadlines)
  windows = List.filled_by(deadlines.size, point => {
    Window {
      recorded: network.recorded[point],
      earliest: held[point],
      latest: latest[point],
      deadline: deadlines[point],
    }
  })

  overshoots = binding.overshoots(earliest.times)
  conflicts = List.filled_by(
    min(overshoots.size, max_listed_conflicts),
    i => network.conflict_at(overshoots[i], earliest),
  )
  prove every i, conflict in conflicts {
    network.has_conflict(conflict)
      and conflict.chain.has(overshoots[i].link)
      and conflict.short_by == overshoots[i].minutes
  }

  offered = queue.of(event.plan, windows, network.now)
  day = Schedule {
    now: network.now,
    windows,
    queue: offered,
    hinges: run_sheet.hinges(event.plan, network, held, offered),
    spoiled,
    overshoots,
    conflicts,
    missed: binding.breaches(earliest.times)
      .filter(breach => not network.is_open(breach.link.from)),
  }

  prove day.recorded() == network.recorded
  prove day.earliest() == held
  prove day.latest() == latest
  prove day.deadlines() == deadlines
  prove is_late_enough(event, network.recorded, network.now, held)

  prove every times: Times {
    day.could_slip_to(event, times.at) == network.is_a_slip(held, times.at)
  }

  prove every point in 0..held.size {
    every goal in 0..held.size {
      day.would_put_off(event, point, goal) == network.drags(held, point, goal)
    }
  }

  // A hold stops at the deadline, so each limit is overshot by just what it would be without one.
  prove every link in binding.links {
    if network.is_open(link.from)
        and (shortfall(link, held) > 0 or shortfall(link, earliest.times) > 0) {
      not network.is_open(link.to) and shortfall(link, held) == shortfall(link, earliest.times)
    }
  }

  prove every link in binding.links { day.is_binding(event, link) }
  prove every link in binding.links { day.counts(link.from, link.to, link.minutes) }
  prove day.conflicts.size == min(day.overshoots.size, 20)
  prove every breach in day.missed { day.is_binding(event, breach.link) }

  // A settled maximum asks no more of a redo than a spoiled attempt gave, and that's in the past.
  prove every link in network.links {
    if is_all_past(event, network.now) and network.holds_back(link, earliest.times) {
      day.is_binding(event, link)
    }
  }

  prove every i, conflict in day.conflicts {
    every link in conflict.chain {
      link == day.overshoots[i].link
        or is_fact(link, network.recorded, network.now)
        or network.holds_back(link, earliest.times)
    }
  }

  day
}

// Returns the spoiled jobs that are given up for good when this one is claimed: itself, and those
// that follow it. They were built on its old attempt, so its new one mustn't make them look done.
pub fn Schedule.discarded_by_claiming(self, plan: Plan, job: Size) -> List<Size> {
  claim every other: Size { result.has(other) == @is_given_up(plan, other, job) }

  var jobs: List<Size> = [job]
  for gap in plan.gaps {
    if plan.job_at(gap.from) == job and plan.job_at(gap.to) is some(next) { jobs.push_unique(next) }
  }

  jobs.filter(it => @spoiled[it] is not none)
}

// Returns the time of each point that has happened.
fn recorded_times(event: Event) -> List<Int?> {
  claim follows_the_records(event, result, List.filled(event.plan.jobs.size, false))

  plan = event.plan
  var recorded = requirements.nothing_recorded(plan)
  for i, moment in plan.moments {
    recorded[plan.moment_point(i)] = event.records.confirmed.get(moment.name)
  }

  for i, job in plan.jobs {
    attempt = event.records.current(job.name)
    recorded[plan.start_point(i)] = attempt?.started
    recorded[plan.finish_point(i)] = attempt?.finished
  }

  recorded
}
