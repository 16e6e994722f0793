// Works out an event's windows as they stand at one minute. Nothing here is saved, so a moment that
// hasn't been confirmed slips with the clock, and everything that's tied to it follows.
part spoiling, promises, schedule_proofs

import ./network {
  Breach, Conflict, Earliest, Link, Network, Times, is_fact, is_in_time, is_no_later, is_within,
  is_worst_first, origin, shortfall,
}
import ./plan { Gap, Plan }
import ./queue
import ./requirements
import ./run_sheet
import ./serving
import ./settling { Standing }
import ./state { Event }

// `latest` is none if nothing limits the point, and is before `earliest` if it's already too late.
// So is `deadline`, which alone takes no notice of planned times.
pub data Window { recorded: Int?, earliest: Int, latest: Int?, deadline: Int? }

pub data Schedule {
  now: Int,
  windows: List<Window>,      // by point
  queue: List<Size>,          // the jobs on offer
  hinges: List<List<Size>>,   // by moment, the jobs that have no minute to spare for it
  spoiled: List<Breach?>,     // by job, a gap that its attempt came too early for
  overshoots: List<Breach>,   // each limit that can't be met, worst first
  conflicts: List<Conflict>,  // the chains behind the first of those
  missed: List<Breach>,       // what recorded times have already broken
}

const max_listed_conflicts = 20

// promises.stet has the terms of these claims, and schedule_proofs.stet has their lemmas.
pub fn of(event: Event, now: Int) -> Schedule {
  claim result.now == now and result.windows.size == event.plan.point_count()
  claim result.opens_exactly(event)
  claim result.holds_nothing_too_long(event)
  claim result.has_exact_deadlines(event)
  claim result.closes_exactly(event)
  claim result.hinges_exactly(event)
  claim if result.conflicts.is_empty() { result.is_workable(event, result.earliest()) }

  claim if not result.conflicts.is_empty() {
    every times: List<Int> { not result.is_workable(event, times) }
  }

  claim every conflict in result.conflicts { result.is_true_conflict(event, conflict) }
  claim result.has_every_overshoot(event)
  claim result.has_only_overshoots(event)
  claim result.lists_the_worst()
  claim result.blames_nothing_settled(event)
  claim every job in result.queue {
    job < event.plan.jobs.size
      and result.windows[event.plan.start_point(job)].earliest <= now
      and result.is_safe_to_start(event.plan, job)
  }

  claim every job in 0..event.plan.jobs.size {
    if queue.may_be_offered(event.plan, result.windows, job, now) { result.queue.has(job) }
  }

  claim queue.is_by_urgency(event.plan, result.windows, result.queue)
  claim queue.breaks_ties_by_deadline(event.plan, result.windows, result.queue)
  claim leaves_nothing_stale(event, result.recorded(), result.earliest())
  claim wastes_nothing(event, now, result.spoiled)
  claim follows_the_records(event, result.recorded(), are_spoiled(result.spoiled))

  outline = after_spoiling(event, now)
  spec outlined = outline  // The lemmas need all of it, and `spoiled` is moved out.
  windows = windows_of(event, outline)
  offered = queue.of(event.plan, windows, now)
  expected = windows.map(window => window.earliest)
  overshoots = outline.binding.overshoots(outline.earliest.times)
  day = Schedule {
    now,
    windows,
    queue: offered,
    hinges: run_sheet.hinges(event.plan, outline.network, expected, offered),
    spoiled: outline.spoiled,
    overshoots,
    conflicts: worst_conflicts(outline, overshoots),
    missed: outline.binding.missed(outline.earliest.times),
  }

  proof hinges_are_exact(day, event, outlined)
  proof overshoots_are_exact(day, event, outlined)
  proof chains_are_true(day, event, outlined)
  proof conflicts_are_just(day, event)
  day
}

// Returns each point's window. The deadlines come first, since a planned time gives way to them.
fn windows_of(event: Event, outline: Outline) -> List<Window> {
  proved require outline.is_of(event)
  claim outline.leads_to(event, result)
  claim every day: Schedule {
    if day.now == outline.network.now and day.windows == result { day.has_exact_windows(event) }
  }

  deadlines = outline.binding.deadlines()
  held = run_sheet.held(event, outline.network, outline.earliest.times, deadlines)
  latest = run_sheet.hurried(event, outline.binding, held, deadlines)
  windows = List.filled_by(deadlines.size, point => {
    Window {
      recorded: outline.network.recorded[point],
      earliest: held[point],
      latest: latest[point],
      deadline: deadlines[point],
    }
  })

  prove is_soon_enough(event, outline.network.recorded, deadlines)
  prove is_late_enough(event, outline.network.recorded, outline.network.now, held)
  prove windows.map(window => window.recorded) == outline.network.recorded
  prove windows.map(window => window.earliest) == held
  prove windows.map(window => window.latest) == latest
  prove windows.map(window => window.deadline) == deadlines
  windows
}

// Returns the chain behind each of the first overshoots.
fn worst_conflicts(outline: Outline, overshoots: [Breach]) -> List<Conflict> {
  proved require outline.network.explains(outline.earliest)
  proved require every limit in overshoots {
    limit.minutes == shortfall(limit.link, outline.earliest.times)
  }

  claim outline.has_chains(overshoots, result)

  List.filled_by(min(overshoots.size, max_listed_conflicts), i => {
    outline.network.conflict_at(overshoots[i], outline.earliest)
  })
}

// Returns the spoiled jobs that are given up for good when this one is claimed: itself, and those
// that follow it. They were built on its old attempt, so its new one mustn't make them look done.
pub fn Schedule.discarded_by_claiming(self, plan: Plan, job: Size) -> List<Size> {
  claim every other: Size { result.has(other) == @is_given_up(plan, other, job) }

  var jobs: List<Size> = [job]
  for gap in plan.gaps {
    if plan.job_at(gap.from) == job and plan.job_at(gap.to) is some(next) { jobs.push_unique(next) }
  }

  jobs.filter(it => @spoiled[it] is not none)
}
