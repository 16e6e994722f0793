// Works out an event's windows as they stand at one minute. Nothing here is saved, so a moment that
// hasn't been confirmed slips with the clock, and everything that's tied to it follows.
part spoiling, promises

import ./network {
  Breach, Conflict, Earliest, Link, Network, Times, is_fact, is_in_time, is_no_later, is_within,
  is_worst_first, origin, shortfall,
}
import ./plan { Gap, Plan }
import ./queue
import ./requirements
import ./run_sheet
import ./serving
import ./settling { Standing }
import ./state { Event }

// `latest` is none if nothing limits the point, and is before `earliest` if it's already too late.
// So is `deadline`, which alone takes no notice of planned times.
pub data Window { recorded: Int?, earliest: Int, latest: Int?, deadline: Int? }

pub data Schedule {
  now: Int,
  windows: List<Window>,      // by point
  queue: List<Size>,          // the jobs on offer
  hinges: List<List<Size>>,   // by moment, the jobs that have no minute to spare for it
  spoiled: List<Breach?>,     // by job, a gap that its attempt came too early for
  overshoots: List<Breach>,   // each limit that can't be met, worst first
  conflicts: List<Conflict>,  // the chains behind the first of those
  missed: List<Breach>,       // what recorded times have already broken
}

const max_listed_conflicts = 20

pub fn of(event: Event, now: Int) -> Schedule {
  claim result.now == now and result.windows.size == event.plan.point_count()
  claim result.opens_exactly(event)
  claim result.holds_nothing_too_long(event)
  claim result.has_exact_deadlines(event)
  claim result.closes_exactly(event)
  claim result.hinges_exactly(event)
  claim if result.conflicts.is_empty() { result.is_workable(event, result.earliest()) }

  claim if not result.conflicts.is_empty() {
    every times: List<Int> { not result.is_workable(event, times) }
  }

  claim every conflict in result.conflicts { result.is_true_conflict(event, conflict) }
  claim result.has_every_overshoot(event)
  claim result.has_only_overshoots(event)
  claim result.lists_the_worst()
  claim result.blames_nothing_settled(event)
  claim every job in result.queue {
    job < event.plan.jobs.size
      and result.windows[event.plan.start_point(job)].earliest <= now
      and result.is_safe_to_start(event.plan, job)
  }

  claim every job in 0..event.plan.jobs.size {
    if queue.may_be_offered(event.plan, result.windows, job, now) { result.queue.has(job) }
  }

  claim queue.is_by_urgency(event.plan, result.windows, result.queue)
  claim queue.breaks_ties_by_deadline(event.plan, result.windows, result.queue)
  claim leaves_nothing_stale(event, result.recorded(), result.earliest())
  claim wastes_nothing(event, now, result.spoiled)
  claim follows_the_records(event, result.recorded(), are_spoiled(result.spoiled))

  outline = after_spoiling(event, now)
  day = completed(event, outline)
  proof conflicts_are_just(day, event)
  day
}

// Works out the rest of the schedule from its earliest times, which don't count planned times yet.
// They come from every gap, but a settled gap sets no deadline, so it can't be overshot or missed.
fn completed(event: Event, outline: Outline) -> Schedule {
  proved require outline.is_of(event)
  claim result.now == outline.network.now and result.spoiled == outline.spoiled
  claim result.recorded() == outline.network.recorded
  claim leaves_nothing_stale(event, result.recorded(), result.earliest())
  claim result.opens_exactly(event)
  claim result.holds_nothing_too_long(event)
  claim result.has_exact_deadlines(event)
  claim result.closes_exactly(event)
  claim result.hinges_exactly(event)
  claim every conflict in result.conflicts { result.is_true_conflict(event, conflict) }
  claim result.has_every_overshoot(event)
  claim result.has_only_overshoots(event)
  claim result.lists_the_worst()
  claim result.blames_nothing_settled(event)

  Outline { network, earliest, standings, spoiled } = outline
  plan = settling.binding_plan(event, network.recorded, standings)
  binding = requirements.network_of(plan, event.delays, network.recorded, network.now)
  deadlines = binding.latest()
  prove is_soon_enough(event, network.recorded, deadlines)
  held = run_sheet.held(event, network, earliest.times, deadlines)
  latest = run_sheet.hurried(event, binding, held, deadlines)
  windows = List.filled_by(deadlines.size, point => {
    Window {
      recorded: network.recorded[point],
      earliest: held[point],
      latest: latest[point],
      deadline: deadlines[point],
    }
  })

  overshoots = binding.overshoots(earliest.times)
  conflicts = List.filled_by(
    min(overshoots.size, max_listed_conflicts),
    i => network.conflict_at(overshoots[i], earliest),
  )
  prove every i, conflict in conflicts {
    network.has_conflict(conflict)
      and conflict.chain.has(overshoots[i].link)
      and conflict.short_by == overshoots[i].minutes
  }

  offered = queue.of(event.plan, windows, network.now)
  day = Schedule {
    now: network.now,
    windows,
    queue: offered,
    hinges: run_sheet.hinges(event.plan, network, held, offered),
    spoiled,
    overshoots,
    conflicts,
    missed: binding.breaches(earliest.times)
      .filter(breach => not network.is_open(breach.link.from)),
  }

  prove day.recorded() == network.recorded
  prove day.earliest() == held
  prove day.latest() == latest
  prove day.deadlines() == deadlines
  prove is_late_enough(event, network.recorded, network.now, held)

  prove every times: Times {
    day.could_slip_to(event, times.at) == network.is_a_slip(held, times.at)
  }

  prove every point in 0..held.size {
    every goal in 0..held.size {
      day.would_put_off(event, point, goal) == network.drags(held, point, goal)
    }
  }

  // A hold stops at the deadline, so each limit is overshot by just what it would be without one.
  prove every link in binding.links {
    if network.is_open(link.from)
        and (shortfall(link, held) > 0 or shortfall(link, earliest.times) > 0) {
      not network.is_open(link.to) and shortfall(link, held) == shortfall(link, earliest.times)
    }
  }

  prove every link in binding.links { day.is_binding(event, link) }
  prove every link in binding.links { day.counts(link.from, link.to, link.minutes) }
  prove day.conflicts.size == min(day.overshoots.size, 20)
  prove every breach in day.missed { day.is_binding(event, breach.link) }

  // A settled maximum asks no more of a redo than a spoiled attempt gave, and that's in the past.
  prove every link in network.links {
    if is_all_past(event, network.now) and network.holds_back(link, earliest.times) {
      day.is_binding(event, link)
    }
  }

  prove every i, conflict in day.conflicts {
    every link in conflict.chain {
      link == day.overshoots[i].link
        or is_fact(link, network.recorded, network.now)
        or network.holds_back(link, earliest.times)
    }
  }

  day
}

// Returns the spoiled jobs that are given up for good when this one is claimed: itself, and those
// that follow it. They were built on its old attempt, so its new one mustn't make them look done.
pub fn Schedule.discarded_by_claiming(self, plan: Plan, job: Size) -> List<Size> {
  claim every other: Size { result.has(other) == @is_given_up(plan, other, job) }

  var jobs: List<Size> = [job]
  for gap in plan.gaps {
    if plan.job_at(gap.from) == job and plan.job_at(gap.to) is some(next) { jobs.push_unique(next) }
  }

  jobs.filter(it => @spoiled[it] is not none)
}
