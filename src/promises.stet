// What `schedule.of` is proved to keep to, in the plan's terms and not the network's.
part of schedule

// Whether these times keep to what's `recorded`, and put nothing else sooner than the plan, the
// delays and the clock allow.
pub spec fn is_late_enough(event: Event, recorded: [Int?], now: Int, times: [Int]) -> Bool {
  plan = event.plan
  if recorded.size != plan.point_count() or times.size != recorded.size { return false }

  keeps_clock = every point, happened in recorded {
    if happened is some(time) { times[point] == time } else { times[point] >= now }
  }

  keeps_moments = every i, moment in plan.moments {
    if recorded[1 + i] is none {
      (if moment.earliest is some(time) { times[1 + i] >= time.minutes })
        and if event.delays.get(moment.name) is some(until) { times[1 + i] >= until }
    }
  }

  keeps_jobs = every i, job in plan.jobs {
    start = plan.start_point(i)
    (if recorded[start + 1] is none { times[start + 1] >= times[start] + job.minutes })
      and (if recorded[start] is none { times[start] >= times[start + 1] - job.minutes })
      and if recorded[start] is none and job.earliest is some(time) { times[start] >= time.minutes }
  }

  keeps_gaps = every gap in plan.gaps {
    (if recorded[gap.to] is none { times[gap.to] >= times[gap.from] + gap.min })
      and if recorded[gap.from] is none and gap.max is some(most) {
        times[gap.from] >= times[gap.to] - most
      }
  }

  keeps_clock and keeps_moments and keeps_jobs and keeps_gaps
}

// Whether these times put nothing sooner than the plan, the delays, the holds and the clock allow.
pub spec fn Schedule.allows(self, event: Event, times: [Int]) -> Bool {
  is_late_enough(event, @recorded(), @now, times)
    and run_sheet.keeps_holds(event, @recorded(), @deadlines(), times)
}

// Whether each window opens at the very first minute that's allowed.
pub spec fn Schedule.opens_exactly(self, event: Event) -> Bool {
  opaque
  @allows(event, @earliest()) and every other: List<Int> {
    if @allows(event, other) { is_no_later(@earliest(), other) }
  }
}

// Whether a window that opens past its deadline would open just as late with no planned times.
pub spec fn Schedule.holds_nothing_too_long(self, event: Event) -> Bool {
  opaque
  every other: List<Int> {
    if is_late_enough(event, @recorded(), @now, other) {
      every point, window in @windows {
        window.earliest <= other[point] or is_in_time(window.earliest, 0, window.deadline)
      }
    }
  }
}

// Whether these times would be soon enough for each latest time and unsettled gap, however early
// they are. A point whose time is none could be put off forever.
pub spec fn is_soon_enough(event: Event, recorded: [Int?], times: [Int?]) -> Bool {
  plan = event.plan
  if recorded.size != plan.point_count() or times.size != recorded.size { return false }

  keeps_record = every point, time in recorded {
    if time is not none { times[point] == time }
  }

  keeps_moments = every i, moment in plan.moments {
    if recorded[1 + i] is none { is_in_time(times[1 + i], 0, moment.latest?.minutes) }
  }

  keeps_jobs = every i, job in plan.jobs {
    start = plan.start_point(i)
    if recorded[start] is none {
      is_in_time(times[start], 0, job.latest?.minutes)
        and if recorded[start + 1] is none {
          is_in_time(times[start], job.minutes, times[start + 1])
            and is_in_time(times[start + 1], -job.minutes, times[start])
        }
    }
  }

  keeps_gaps = every gap in plan.gaps {
    (if recorded[gap.from] is none and not settling.is_settled(event, recorded, gap) {
      is_in_time(times[gap.from], gap.min, times[gap.to])
    })
      and if recorded[gap.to] is none and gap.max is some(most) {
        is_in_time(times[gap.to], -most, times[gap.from])
      }
  }

  keeps_record and keeps_moments and keeps_jobs and keeps_gaps
}

// Whether each deadline is the very last minute that the plan allows.
pub spec fn Schedule.has_exact_deadlines(self, event: Event) -> Bool {
  opaque
  is_soon_enough(event, @recorded(), @deadlines()) and every other: List<Int?> {
    if is_soon_enough(event, @recorded(), other) { is_within(other, @deadlines()) }
  }
}

// Whether these times would be soon enough for the plan, and would put off no planned moment.
spec fn Schedule.is_punctual(self, event: Event, times: [Int?]) -> Bool {
  is_soon_enough(event, @recorded(), times)
    and run_sheet.puts_nothing_off(event.plan, @recorded(), @earliest(), times)
}

// Whether each window closes at the very last minute that's punctual.
pub spec fn Schedule.closes_exactly(self, event: Event) -> Bool {
  opaque
  @is_punctual(event, @latest()) and every other: List<Int?> {
    if @is_punctual(event, other) { is_within(other, @latest()) }
  }
}

// Whether each planned moment comes no later than the schedule expects it.
spec fn Schedule.keeps_to_time(self, event: Event, times: Times) -> Bool {
  every i, moment in event.plan.moments {
    if moment.planned is not none { not times.is_after(@earliest(), 1 + i) }
  }
}

// What a latest time is for: at any minute of its window, a point need put off no planned moment.
pub proof fn the_window_puts_nothing_off(day: Schedule, event: Event, point: Size, minute: Int) {
  require day.opens_exactly(event), day.closes_exactly(event), day.is_open(point)
  require day.windows[point].earliest <= minute, is_in_time(minute, 0, day.windows[point].latest)
  claim any times: Times {
    day.could_slip_to(event, times.at)
      and times.at.get(point) == minute
      and day.keeps_to_time(event, times)
  }

  // Everything slips by as much as the point does, or until its window closes.
  slip = minute - day.windows[point].earliest
  times = Times {
    at: day.windows.map(window => {
      later = window.earliest + slip
      max(window.earliest, min(later, window.latest else later))
    }),
  }

  prove day.could_slip_to(event, times.at)
}

// And it's no sooner than it has to be: any later would put one off, or pass the point's deadline.
pub proof fn any_later_does_harm(day: Schedule, event: Event, point: Size, times: List<Int>) {
  require day.has_exact_deadlines(event), day.closes_exactly(event), day.could_slip_to(event, times)
  require point < times.size, not is_in_time(times[point], 0, day.windows[point].latest)
  claim not day.keeps_to_time(event, Times { at: times })
    or not is_in_time(times[point], 0, day.windows[point].deadline)

  cut = range_list(0, times.size)
    .map(it => some(min(times[it], day.windows[it].deadline else times[it])))
  prove is_soon_enough(event, day.recorded(), cut)
  if day.keeps_to_time(event, Times { at: times }) {
    prove day.is_punctual(event, cut)
    prove is_within(cut, day.latest())
  }
}

// Whether each unconfirmed planned moment hinges on just those jobs on offer that would put it off
// by starting late, and those in progress that would by finishing late. No other moment hinges on
// any.
pub spec fn Schedule.hinges_exactly(self, event: Event) -> Bool {
  opaque
  plan = event.plan
  @hinges.size == plan.moments.size and every i, moment in plan.moments {
    every job: Size {
      start = 1 + plan.moments.size + 2 * job
      is_in_progress = not @is_open(start) and @is_open(start + 1)
      @hinges[i].has(job)
        == (moment.planned is not none
          and @is_open(1 + i)
          and ((@queue.has(job) and @would_put_off(event, start, 1 + i))
            or (is_in_progress and @would_put_off(event, start + 1, 1 + i))))
    }
  }
}

// Whether `moment` can't be at its earliest time, if `point` is after its own.
spec fn Schedule.would_put_off(self, event: Event, point: Int, moment: Int) -> Bool {
  every times: Times {
    if @could_slip_to(event, times.at) and times.is_after(@earliest(), point) {
      times.is_after(@earliest(), moment)
    }
  }
}

// Whether these times are late enough for the plan, and none is before its window opens.
spec fn Schedule.could_slip_to(self, event: Event, times: [Int]) -> Bool {
  is_late_enough(event, @recorded(), @now, times) and is_no_later(@earliest(), times)
}

// Whether these times meet every requirement that involves something still to come, apart from the
// deadlines of settled gaps.
pub spec fn Schedule.is_workable(self, event: Event, times: [Int]) -> Bool {
  opaque
  (plan, recorded) = (event.plan, @recorded())
  if not is_late_enough(event, recorded, @now, times) { return false }

  keeps_moments = every i, moment in plan.moments {
    if recorded[1 + i] is none and moment.latest is some(time) { times[1 + i] <= time.minutes }
  }

  keeps_jobs = every i, job in plan.jobs {
    start = plan.start_point(i)
    if recorded[start] is none and job.latest is some(time) { times[start] <= time.minutes }
  }

  keeps_gaps = every gap in plan.gaps {
    if (recorded[gap.from] is none or recorded[gap.to] is none)
        and not settling.is_settled(event, recorded, gap) {
      minutes = times[gap.to] - times[gap.from]
      minutes >= gap.min and if gap.max is some(most) { minutes <= most }
    }
  }

  keeps_moments and keeps_jobs and keeps_gaps
}

// Whether the chain is closed, lacks exactly the minutes that it says, and has nothing in it but
// the plan's own requirements, its delays, its recorded times and the clock.
pub spec fn Schedule.is_true_conflict(self, event: Event, conflict: Conflict) -> Bool {
  opaque
  conflict.adds_up() and every link in conflict.chain {
    requirements.is_asked_for(link, event.plan, event.delays, @recorded())
      or is_fact(link, @recorded(), @now)
  }
}

// Whether each limit is among the `overshoots`, if a point still to come would overshoot it even at
// its earliest time.
pub spec fn Schedule.has_every_overshoot(self, event: Event) -> Bool {
  opaque
  plan = event.plan
  has_moments = every i, moment in plan.moments {
    if moment.latest is some(time) { @counts(1 + i, origin, -time.minutes) }
  }

  has_jobs = every i, job in plan.jobs {
    if job.latest is some(time) { @counts(plan.start_point(i), origin, -time.minutes) }
  }

  has_moments and has_jobs and every gap in plan.gaps {
    if not settling.is_settled(event, @recorded(), gap) {
      @counts(gap.from, gap.to, gap.min)
        and if gap.max is some(most) { @counts(gap.to, gap.from, -most) }
    }
  }
}

// `later` should come at least `minutes` after `sooner`.
spec fn Schedule.counts(self, sooner: Int, later: Int, minutes: Int) -> Bool {
  over = (@earliest().get(sooner) else 0) + minutes - (@earliest().get(later) else 0)
  if @is_open(sooner) and over > 0 {
    any limit in @overshoots {
      limit.link.from == sooner and limit.link.to == later and limit.minutes == over
    }
  }
}

// Whether each of the `overshoots` is such a limit, and has the minutes that it's overshot by.
pub spec fn Schedule.has_only_overshoots(self, event: Event) -> Bool {
  opaque
  every limit in @overshoots {
    is_binding(event, @recorded(), limit.link)
      and @is_open(limit.link.from)
      and not @is_open(limit.link.to)
      and limit.minutes == shortfall(limit.link, @earliest())
      and limit.minutes > 0
  }
}

// Whether the 20 largest overshoots have a conflict each, which is short by just those minutes.
pub spec fn Schedule.lists_the_worst(self) -> Bool {
  opaque
  is_worst_first(@overshoots)
    and @conflicts.size == min(@overshoots.size, 20)
    and every i, conflict in @conflicts {
      conflict.chain.has(@overshoots[i].link) and conflict.short_by == @overshoots[i].minutes
    }
}

// Whether no settled gap is missed, or is in a chain. If the clock has been set back, a settled
// maximum can hold a redo back, and then a chain that leaves it out wouldn't add up.
pub spec fn Schedule.blames_nothing_settled(self, event: Event) -> Bool {
  opaque
  (every breach in @missed { is_binding(event, @recorded(), breach.link) })
    and if is_all_past(event, @now) {
      every conflict in @conflicts {
        every link in conflict.chain {
          is_binding(event, @recorded(), link) or is_fact(link, @recorded(), @now)
        }
      }
    }
}

// Whether a delay or the plan asks for the link, without counting its settled gaps.
spec fn is_binding(event: Event, recorded: [Int?], link: Link) -> Bool {
  requirements.is_asked_for(link, event.plan, event.delays, recorded)
    and if link.reason is (:min_gap | :max_gap) {
      any gap in event.plan.gaps {
        requirements.is_gap(link, gap) and not settling.is_settled(event, recorded, gap)
      }
    }
}

// Whether the job could be started now without harm: it's not in anyone's hands, all that it
// follows happened long enough ago, and it wouldn't be stale by the time of whatever it's for.
pub spec fn Schedule.is_safe_to_start(self, plan: Plan, job: Size) -> Bool {
  require @windows.size == plan.point_count(), job < plan.jobs.size

  start = plan.start_point(job)
  keeps_gaps = every gap in plan.gaps {
    (if gap.to == start {
      @windows[gap.from].recorded is some(time) and time + gap.min <= @now
    })
      and if gap.max is some(most) {
        (if gap.from == start { @windows[gap.to].earliest <= @now + most })
          and if gap.from == start + 1 and @is_open(start + 1) {
            @windows[gap.to].earliest <= @now + plan.jobs[job].minutes + most
          }
      }
  }

  @is_open(start)
    and keeps_gaps
    and if plan.jobs[job].earliest is some(time) { time.minutes <= @now }
}

// Whether the job is spoiled, and is the one that's `claimed` or directly follows it.
pub spec fn Schedule.is_given_up(self, plan: Plan, job: Int, claimed: Int) -> Bool {
  @spoiled.get(job) is some(some(_))
    and (job == claimed or any gap in plan.gaps {
      is_part_of(plan, gap.from, claimed) and is_part_of(plan, gap.to, job)
    })
}

spec fn is_part_of(plan: Plan, point: Int, job: Int) -> Bool {
  start = 1 + plan.moments.size + 2 * job
  point == start or point == start + 1
}

// One way to get through the day: the jobs to redo, the recorded times that still count then, and a
// time for every point. Only claims use it.
pub data Timetable { is_redone: List<Bool>, recorded: List<Int?>, times: List<Int> }

// Whether no job that could be redone comes too early for something that's still to happen, except
// by a settled gap.
pub spec fn leaves_nothing_stale(event: Event, recorded: [Int?], times: [Int]) -> Bool {
  opaque
  plan = event.plan
  recorded.size == plan.point_count() and times.size == recorded.size and every gap in plan.gaps {
    is_fresh_for(plan, recorded, times, gap) or settling.is_settled(event, recorded, gap)
  }
}

spec fn is_fresh_for(plan: Plan, recorded: [Int?], times: [Int], gap: Gap) -> Bool {
  minutes = (times.get(gap.to) else 0) - (times.get(gap.from) else 0)
  (if can_redo_at(plan, gap.to) and recorded.get(gap.from) is some(none) { minutes >= gap.min })
    and if can_redo_at(plan, gap.from)
        and recorded.get(gap.to) is some(none)
        and gap.max is some(most) {
          minutes <= most
        }
}

// Whether a job that could be redone misses the link, from something that's still to happen.
spec fn is_too_early(plan: Plan, recorded: [Int?], times: [Int], link: Link) -> Bool {
  can_redo_at(plan, link.to)
    and recorded.get(link.from) is some(none)
    and shortfall(link, times) > 0
}

// Whether a job is too early for the link, which comes from a gap that isn't settled.
spec fn spoils(event: Event, recorded: [Int?], times: [Int], link: Link) -> Bool {
  is_too_early(event.plan, recorded, times, link) and any gap in event.plan.gaps {
    requirements.is_gap(link, gap) and not settling.is_settled(event, recorded, gap)
  }
}

spec fn can_redo_at(plan: Plan, point: Size) -> Bool {
  plan.job_at(point) is some(job) and plan.jobs.get(job)?.can_redo == true
}

// Whether the timetable redoes enough jobs for all of them to be fresh. It may miss a deadline.
pub spec fn Timetable.is_fresh(self, event: Event, now: Int) -> Bool {
  follows_the_records(event, @recorded, @is_redone)
    and is_late_enough(event, @recorded, now, @times)
    and leaves_nothing_stale(event, @recorded, @times)
    and every gap in event.plan.gaps {
      is_fresh_for(event.plan, @recorded, @times, gap) or not @settles_by_giving_up(event, gap)
    }
}

// Whether the gap runs from the finish of a job in progress, and can only be settled by giving that
// attempt up. That's no reason to, so a timetable can't count on it.
spec fn Timetable.settles_by_giving_up(self, event: Event, gap: Gap) -> Bool {
  job = event.plan.job_at(gap.from) else return false
  name = event.plan.jobs.get(job)?.name else return false
  attempt = event.records.current(name) else return false
  some(some(happened)) = @recorded.get(gap.to) else return false
  gap.from == event.plan.finish_point(job)
    and attempt.finished is none
    and not settling.was_met(event, gap, happened, attempt.started)
}

// Whether there's no way to keep any of the `spoiled` jobs. If the clock has been set back, a redo
// could come before the attempt that it replaces, and then this promises nothing.
pub spec fn wastes_nothing(event: Event, now: Int, spoiled: [Breach?]) -> Bool {
  opaque
  every other: Timetable {
    if is_all_past(event, now) and other.is_fresh(event, now) { other.redoes(spoiled) }
  }
}

spec fn Timetable.redoes(self, spoiled: [Breach?]) -> Bool {
  @is_redone.size == spoiled.size and every job, breach in spoiled {
    if breach is not none { @is_redone[job] }
  }
}

spec fn is_all_past(event: Event, now: Int) -> Bool {
  every attempt in event.records.attempts {
    attempt.started <= now and if attempt.finished is some(time) { time <= now }
  }
}

// Whether each point has just the time that was recorded for it, apart from those of redone jobs.
pub spec fn follows_the_records(event: Event, recorded: [Int?], is_redone: [Bool]) -> Bool {
  plan = event.plan
  if recorded.size != plan.point_count() or is_redone.size != plan.jobs.size { return false }

  keeps_moments = every i, moment in plan.moments {
    recorded[1 + i] == event.records.confirmed.get(moment.name)
  }

  recorded[origin] == some(0) and keeps_moments and every i, job in plan.jobs {
    start = plan.start_point(i)
    if is_redone[i] {
      job.can_redo and recorded[start] is none and recorded[start + 1] is none
    } else {
      recorded[start] == event.records.current(job.name)?.started
        and recorded[start + 1] == event.records.current(job.name)?.finished
    }
  }
}

pub spec fn are_spoiled(spoiled: [Breach?]) -> [Bool] { spoiled.map(it => it is not none) }

pub spec fn Schedule.recorded(self) -> [Int?] { @windows.map(window => window.recorded) }
pub spec fn Schedule.earliest(self) -> [Int] { @windows.map(window => window.earliest) }
pub spec fn Schedule.latest(self) -> [Int?] { @windows.map(window => window.latest) }
pub spec fn Schedule.deadlines(self) -> [Int?] { @windows.map(window => window.deadline) }

pub spec fn Schedule.is_in_progress(self, plan: Plan, job: Size) -> Bool {
  not @is_open(plan.start_point(job)) and @is_open(plan.finish_point(job))
}

spec fn Schedule.is_open(self, point: Int) -> Bool {
  @windows.get(point) is some(window) and window.recorded is none
}
