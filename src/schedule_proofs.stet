// Why `schedule.of` keeps its promises: what each of its stages hands on, and the lemmas that join
// them up. None of this runs.
part of schedule

// Whether the outline has just the event's requirements and records, and the least times that
// they allow, at which nothing more would spoil.
spec fn Outline.is_of(self, event: Event) -> Bool {
  opaque
  (network, recorded, times) = (@network, @network.recorded, @earliest.times)
  follows_the_records(event, recorded, are_spoiled(@spoiled))
    and @binds_just(event)
    and requirements.has_all(network, event.plan, event.delays)
    and (every link in network.links {
      requirements.is_asked_for(link, event.plan, event.delays, recorded)
    })
    and network.explains(@earliest)
    and network.fits_the_record(times)
    and network.is_late_enough(times)
    and is_late_enough(event, recorded, network.now, times)
    and leaves_nothing_stale(event, recorded, times)
    and every other: List<Int> {
      if network.is_late_enough(other) { is_no_later(times, other) }
    }
}

// Whether `binding` is the network without the links of its settled gaps.
spec fn Outline.binds_just(self, event: Event) -> Bool {
  (plan, recorded, links) = (event.plan, @network.recorded, @binding.links)
  @binding.now == @network.now
    and @binding.recorded == recorded
    and (every link in links { is_binding(event, recorded, link) })
    and (every i, moment in plan.moments {
      requirements.has_moment(links, moment, 1 + i, event.delays, recorded)
    })
    and (every i, job in plan.jobs {
      requirements.has_job(links, job, plan.start_point(i), recorded)
    })
    and every gap in plan.gaps {
      settling.is_settled(event, recorded, gap) or requirements.has_gap(links, gap)
    }
}

// Whether the windows have the outline's recorded times, and their holds do no harm to it.
spec fn Outline.leads_to(self, event: Event, windows: [Window]) -> Bool {
  opaque
  (held, deadlines) = (windows.map(it => it.earliest), windows.map(it => it.deadline))
  windows.map(it => it.recorded) == @network.recorded
    and @network.fits_the_record(held)
    and @network.is_late_enough(held)
    and @binding.is_soon_enough(deadlines)
    and run_sheet.is_harmless(@earliest.times, deadlines, held)
    and leaves_nothing_stale(event, @network.recorded, held)
}

spec fn Schedule.has_exact_windows(self, event: Event) -> Bool {
  opaque
  @opens_exactly(event)
    and @holds_nothing_too_long(event)
    and @has_exact_deadlines(event)
    and @closes_exactly(event)
}

// Whether the first 20 overshoots each have a conflict, made of that limit and what pushes it.
spec fn Outline.has_chains(self, overshoots: [Breach], conflicts: [Conflict]) -> Bool {
  opaque
  conflicts.size == min(overshoots.size, 20) and every i, conflict in conflicts {
    @network.has_conflict(conflict)
      and conflict.chain.has(overshoots[i].link)
      and conflict.short_by == overshoots[i].minutes
      and every link in conflict.chain {
        link == overshoots[i].link
          or is_fact(link, @network.recorded, @network.now)
          or @network.holds_back(link, @earliest.times)
      }
  }
}

spec fn Schedule.comes_from(self, event: Event, outline: Outline) -> Bool {
  outline.is_of(event) and @now == outline.network.now and outline.leads_to(event, @windows)
}

// The network can slip in just the ways that the plan can.
proof fn hinges_are_exact(day: Schedule, event: Event, outline: Outline) {
  require day.comes_from(event, outline)
  require run_sheet.are_hinges(event.plan, outline.network, day.earliest(), day.queue, day.hinges)
  require every job in day.queue {
    job < event.plan.jobs.size and day.is_open(event.plan.start_point(job))
  }

  claim day.hinges_exactly(event)

  (network, held) = (outline.network, day.earliest())
  prove every times: Times {
    day.could_slip_to(event, times.at) == network.is_a_slip(held, times.at)
  }

  prove every point in 0..held.size {
    every goal in 0..held.size {
      day.would_put_off(event, point, goal) == network.drags(held, point, goal)
    }
  }
}

proof fn overshoots_are_exact(day: Schedule, event: Event, outline: Outline) {
  require day.comes_from(event, outline)
  require outline.binding.are_overshoots(outline.earliest.times, day.overshoots)
  claim day.has_every_overshoot(event)
  claim day.has_only_overshoots(event)

  // A hold stops at the deadline, so each limit is overshot by just what it would be without one.
  (network, times, held) = (outline.network, outline.earliest.times, day.earliest())
  prove every link in outline.binding.links {
    if network.is_open(link.from) and (shortfall(link, held) > 0 or shortfall(link, times) > 0) {
      not network.is_open(link.to) and shortfall(link, held) == shortfall(link, times)
    }
  }

  prove every link in outline.binding.links { day.counts(link.from, link.to, link.minutes) }
}

proof fn chains_are_true(day: Schedule, event: Event, outline: Outline) {
  require day.comes_from(event, outline), day.has_only_overshoots(event)
  require outline.has_chains(day.overshoots, day.conflicts)
  require every breach in day.missed { outline.binding.links.has(breach.link) }
  claim every conflict in day.conflicts { day.is_true_conflict(event, conflict) }
  claim day.blames_nothing_settled(event)

  // A settled maximum asks no more of a redo than a spoiled attempt gave, and that's in the past.
  network = outline.network
  prove every link in network.links {
    if is_all_past(event, network.now) and network.holds_back(link, outline.earliest.times) {
      is_binding(event, network.recorded, link)
    }
  }
}

// A day has a conflict just when no timetable works, whatever its holds have done to its windows.
proof fn conflicts_are_just(day: Schedule, event: Event) {
  require day.opens_exactly(event), day.holds_nothing_too_long(event)
  require day.has_exact_deadlines(event), day.recorded().first() == some(some(0))
  require day.has_every_overshoot(event), day.has_only_overshoots(event), day.lists_the_worst()
  claim if day.conflicts.is_empty() { day.is_workable(event, day.earliest()) }
  claim if not day.conflicts.is_empty() {
    every times: List<Int> { not day.is_workable(event, times) }
  }

  if day.overshoots.first() is some(worst) {
    limit = worst.link
    prove not is_in_time(day.windows[limit.from].earliest, 0, day.windows[limit.from].deadline)
  }
}

// A timetable that redoes all that's `spoiled` so far is no sooner than the network's earliest
// times. So it has to redo any job that those times spoil too.
proof fn is_no_sooner(event: Event, network: Network, spoiled: [Breach?], other: Timetable) {
  require follows_the_records(event, network.recorded, are_spoiled(spoiled))
  require every link in network.links {
    requirements.is_asked_for(link, event.plan, event.delays, network.recorded)
  }

  require is_all_past(event, network.now), other.is_fresh(event, network.now), other.redoes(spoiled)
  claim network.is_late_enough(other.times)
  claim serving.has_each_time(network.recorded, other.recorded)

  // Where the timetable differs, it has swapped a time in the past for one that's still to come.
  prove every point, time in network.recorded {
    other.recorded[point] == time
      or (other.recorded[point] is none and time is some(past) and past <= network.now)
  }
}

// If such a timetable is let off a gap from something that's still to come, it's already settled.
proof fn settles_no_more(
  event: Event,
  recorded: [Int?],
  spoiled: [Breach?],
  other: Timetable,
  now: Int,
) {
  require follows_the_records(event, recorded, are_spoiled(spoiled))
  require other.is_fresh(event, now),
    other.redoes(spoiled),
    serving.has_each_time(recorded, other.recorded)
  claim every gap in event.plan.gaps {
    is_fresh_for(event.plan, other.recorded, other.times, gap)
      or (other.recorded[gap.to] is not none
        and if recorded[gap.from] is none { settling.is_settled(event, recorded, gap) })
  }

  serving.spoiling_serves_nothing(event.plan, recorded, other.recorded)
}
