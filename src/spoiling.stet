// Which jobs have spoiled, and in what order. It goes in rounds:
// 1. Work out the earliest times, as if the jobs that have spoiled so far had never been done.
// 2. Spoil each `can_redo` job that came too early for those times, by an unsettled gap.
// 3. Only if there's none, spoil those that came too early by a gap that's `settled_if_spoiled`.
// A spoiled job can only make other points later, which may spoil more, so the rounds go on until
// one spoils nothing. A settled gap never spoils a job.
part of schedule

// The day with its spoiled jobs planned afresh, and before planned times are counted.
data Outline {
  network: Network,        // from every gap
  binding: Network,        // without the settled gaps, which set no deadline and can't be missed
  earliest: Earliest,      // from `network`
  spoiled: List<Breach?>,  // by job
}

fn after_spoiling(event: Event, now: Int) -> Outline {
  claim result.is_of(event) and result.network.now == now
  claim wastes_nothing(event, now, result.spoiled)

  plan = event.plan
  var recorded = recorded_times(event), spoiled = List<Breach?>.filled(plan.jobs.size, none)
  var known = List<settling.MetBy?>.filled(plan.gaps.size, none)
  loop {
    invariant follows_the_records(event, recorded, are_spoiled(spoiled))
    invariant settling.knows_rightly(event, recorded, known)
    invariant wastes_nothing(event, now, spoiled)

    network = requirements.network_of(plan, event.delays, copy recorded, now)
    earliest = network.earliest() catch _ { panic("a plan with an impossible circle isn't saved") }
    standings = settling.standings(event, recorded, edit known)
    breaches = next_to_spoil(event, network, earliest.times, standings)
    if breaches.is_empty() {
      binding_plan = settling.binding_plan(event, recorded, standings)
      binding = requirements.network_of(binding_plan, event.delays, recorded, now)
      return Outline { network, binding, earliest, spoiled }
    }

    // Whatever this round spoils, any fresh timetable has to redo.
    prove every other: Timetable {
      if is_all_past(event, now) and other.is_fresh(event, now) {
        every breach in breaches {
          plan.job_at(breach.link.to) is some(job) and other.is_redone[job]
        }
      }
    } by {
      is_no_sooner(event, network, spoiled, other)
      settles_no_more(event, network.recorded, spoiled, other, now)
    }

    for breach in breaches {
      job = plan.job_at(breach.link.to) else panic("only a job can spoil")
      spoiled[job] = breach
      recorded[plan.start_point(job)] = none
      recorded[plan.finish_point(job)] = none
    }
  }
}

// Returns the breaches that spoil a job in this round. The order is a rule, and not for speed. A
// redo in progress may yet spoil for a reason of its own, and that would settle the gaps which are
// left to last, so that the served jobs at their ends stay done.
fn next_to_spoil(
  event: Event,
  network: Network,
  times: [Int],
  standings: [Standing],
) -> List<Breach> {
  proved require is_late_enough(event, network.recorded, network.now, times)
  proved require settling.are_standings(event, network.recorded, standings)
  claim every breach in result { spoils(event, network.recorded, times, breach.link) }
  claim if result.is_empty() { leaves_nothing_stale(event, network.recorded, times) }

  var first = List<Breach>(), last = List<Breach>()
  for i, gap in event.plan.gaps {
    breach = too_early(event.plan, network.recorded, times, gap) else continue
    match standings[i] {
      :unsettled => first.push(breach)
      :settled_if_spoiled => last.push(breach)
      :settled => {}
    }
  }

  if first.is_empty() { last } else { first }
}

// Returns how a `can_redo` job at one end of the gap came too early for the other end, if that's
// still to happen. Once it has happened too, doing the job again wouldn't help.
fn too_early(plan: Plan, recorded: [Int?], times: [Int], gap: Gap) -> Breach? {
  claim if result is some(breach) {
    is_too_early(plan, recorded, times, breach.link) and requirements.is_gap(breach.link, gap)
  }

  claim if result is none and (recorded[gap.from] is none) != (recorded[gap.to] is none) {
    is_fresh_for(plan, recorded, times, gap)
  }

  link = match (recorded[gap.from], recorded[gap.to]) {
    (none, some(_)) => requirements.min_link(gap)
    (some(_), none) => try requirements.max_link(gap)
    else => return none
  }

  job = try plan.job_at(link.to)
  minutes = times[link.from] + link.minutes - times[link.to]
  if plan.jobs[job].can_redo and minutes > 0 { Breach { link, minutes } } else { none }
}

// Returns the time of each point that has happened.
fn recorded_times(event: Event) -> List<Int?> {
  claim follows_the_records(event, result, List.filled(event.plan.jobs.size, false))

  plan = event.plan
  var recorded = requirements.nothing_recorded(plan)
  for i, moment in plan.moments {
    recorded[plan.moment_point(i)] = event.records.confirmed.get(moment.name)
  }

  for i, job in plan.jobs {
    attempt = event.records.current(job.name)
    recorded[plan.start_point(i)] = attempt?.started
    recorded[plan.finish_point(i)] = attempt?.finished
  }

  recorded
}
