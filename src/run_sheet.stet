// What planned times do to the windows. They come in after the deadlines have been worked out, and
// hold nothing past one, which is why they can't spoil a job or cause a conflict.
import ./network { Network, is_in_time, is_no_later, is_within }
import ./plan { Plan }
import ./state { Event }

// Whether each unconfirmed moment that has no delay waits for its planned time or its deadline.
pub spec fn keeps_holds(event: Event, recorded: [Int?], deadlines: [Int?], times: [Int]) -> Bool {
  every i, moment in event.plan.moments {
    if recorded.get(1 + i) is some(none)
        and not event.delays.has(moment.name)
        and moment.planned is some(planned) {
      times.get(1 + i) is some(time)
        and (time >= planned.minutes
          or (deadlines.get(1 + i) is some(some(deadline)) and time >= deadline))
    }
  }
}

// Whether no unconfirmed planned moment comes after its `earliest`.
pub spec fn puts_nothing_off(plan: Plan, recorded: [Int?], earliest: [Int], times: [Int?]) -> Bool {
  every i, moment in plan.moments {
    if recorded.get(1 + i) is some(none) and moment.planned is not none {
      times.get(1 + i) is some(some(time)) and earliest.get(1 + i) is some(limit) and time <= limit
    }
  }
}

// Whether each point is where it would be with no planned times, or else still meets its deadline.
pub spec fn is_harmless(unplanned: [Int], deadlines: [Int?], times: [Int]) -> Bool {
  is_no_later(unplanned, times) and deadlines.size == times.size and every point, time in times {
    time == unplanned[point] or if deadlines[point] is some(deadline) { time <= deadline }
  }
}

// Returns the earliest times once each planned moment is held to its time, or to its deadline if
// that's sooner. A delay takes the place of the hold.
pub fn held(event: Event, network: Network, earliest: [Int], deadlines: [Int?]) -> List<Int> {
  proved require network.recorded.size == event.plan.point_count()
  proved require network.fits_the_record(earliest) and network.is_late_enough(earliest)
  proved require deadlines.size == earliest.size and every link in network.links {
    if network.is_open(link.from) and network.is_open(link.to) {
      is_in_time(deadlines[link.from], link.minutes, deadlines[link.to])
    }
  }

  claim network.fits_the_record(result) and network.is_late_enough(result)
  claim keeps_holds(event, network.recorded, deadlines, result)
  claim is_harmless(earliest, deadlines, result)
  claim every other: List<Int> {
    if network.is_late_enough(other)
        and is_no_later(earliest, other)
        and keeps_holds(event, network.recorded, deadlines, other) {
      is_no_later(result, other)
    }
  }

  var times = copy earliest
  for i, moment in event.plan.moments {
    point = event.plan.moment_point(i)
    planned = moment.planned?.minutes else continue
    if network.is_open(point) and not event.delays.has(moment.name) {
      times[point] = max(times[point], min(planned, deadlines[point] else planned))
    }
  }

  pushed = network.put_off(copy times)

  // Cutting the answer back to the deadlines would still meet every link, so there's nothing to
  // cut.
  spec cut = range_list(0, pushed.size).map(point => {
    min(pushed[point], max(earliest[point], deadlines[point] else pushed[point]))
  })

  prove network.is_late_enough(cut) and is_no_later(times, cut)
  pushed
}

// Returns the latest times that meet the deadlines, and put off no planned moment beyond its
// `earliest`. A delayed moment is hurried for too.
pub fn hurried(event: Event, network: Network, earliest: [Int], deadlines: [Int?]) -> List<Int?> {
  proved require network.recorded.size == event.plan.point_count()
  proved require earliest.size == deadlines.size and network.is_soon_enough(deadlines)
  claim network.is_soon_enough(result) and is_within(result, deadlines)
  claim puts_nothing_off(event.plan, network.recorded, earliest, result)
  claim every other: List<Int?> {
    if network.is_soon_enough(other)
        and is_within(other, deadlines)
        and puts_nothing_off(event.plan, network.recorded, earliest, other) {
      is_within(other, result)
    }
  }

  var times = copy deadlines
  for i, moment in event.plan.moments {
    point = event.plan.moment_point(i)
    if network.is_open(point) and moment.planned is not none {
      times[point] = min(earliest[point], deadlines[point] else earliest[point])
    }
  }

  network.bring_forward(times)
}

// Returns, by moment, the jobs on offer or in progress that have no minute to spare for it.
pub fn hinges(plan: Plan, network: Network, earliest: [Int], offered: [Size]) -> List<List<Size>> {
  proved require network.recorded.size == plan.point_count()
  proved require network.fits_the_record(earliest) and network.is_late_enough(earliest)
  proved require every job in offered {
    job < plan.jobs.size and network.is_open(plan.start_point(job))
  }

  claim are_hinges(plan, network, earliest, offered, result)

  steps = List.filled_by(plan.jobs.size, job => next_step(plan, network, offered, job))
  sources = network.tight_sources(earliest)
  var by_moment = List<List<Size>>()
  for i, moment in plan.moments {
    point = plan.moment_point(i)
    var jobs = List<Size>()
    if moment.planned is not none and network.is_open(point) {
      is_dragging = network.dragging(point, earliest, sources)
      for job, step in steps {
        if step is some(next) and is_dragging[next] { jobs.push(job) }
      }
    }

    by_moment.push(jobs)
  }

  by_moment
}

pub spec fn are_hinges(
  plan: Plan,
  network: Network,
  earliest: [Int],
  offered: [Size],
  hinges: [List<Size>],
) -> Bool {
  opaque
  hinges.size == plan.moments.size and every i, jobs in hinges {
    every job: Size {
      jobs.has(job)
        == (plan.moments[i].planned is not none
          and network.is_open(1 + i)
          and job < plan.jobs.size
          and next_step(plan, network, offered, job) is some(step)
          and network.drags(earliest, step, 1 + i))
    }
  }
}

// Returns the point that the staff could be chased for: a start that's on offer, or the finish of a
// job in progress.
fn next_step(plan: Plan, network: Network, offered: [Size], job: Size) -> Size? {
  (start, finish) = (plan.start_point(job), plan.finish_point(job))
  if offered.has(job) { return start }
  if network.is_open(finish) and not network.is_open(start) { finish } else { none }
}
