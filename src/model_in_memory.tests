// Plays random days on the functions that the routes call, and compares each step with the model.
import random
import ./cancelling
import ./model { Day, Seen, Step }
import ./plan { Draft }
import ./planning
import ./random_days {
  dawn, jobs, random_draft, random_draft_with_redos, random_draft_with_servings, random_step,
}
import ./replies
import ./schedule
import ./state { Event }
import ./times { Time }
import ./timing
import ./work

// Takes the step as its route would, and returns false if it's refused.
fn apply_to(edit event: Event, step: Step, now: Int) -> Bool {
  match step {
    :withdraw_delay(moment) | :confirm(moment, _) => {
      if event.plan.find_moment(moment) is none { return false }
    }
    :finish(job) | :release(job) => if event.plan.find_job(job) is none { return false }
    :replace_plan(draft) => if planning.refusal(event, draft.to_plan(), now) is not none {
      return false
    }
    :delay(_, _) | :claim(_, _) | :cancel(_) => {}
  }

  {
    match step {
      :delay(moment, until) => {
        index = event.plan.find_moment(moment) else return false
        timing.delay_moment(edit event, index, timing.Delay { until }, now)
      }
      :withdraw_delay(moment) => { _ = event.delays.swap_remove(moment) }
      :confirm(moment, at) => event.records.confirm(moment, at.minutes, now)
      :claim(member, job) => { _ = work.take_job(edit event, job, member, now) }
      :finish(job) => event.records.finish(job, now)
      :release(job) => event.records.release(job)
      :cancel(job) => cancelling.cancel_job(edit event, job)
      :replace_plan(draft) => planning.adopt(edit event, draft.to_plan())
    }
  } catch _ {
    return false
  }

  true
}

fn look_at(event: Event, now: Int) -> Seen {
  day = schedule.of(event, now)
  Seen {
    plan: event.plan.to_draft(),
    schedule: replies.whole(event, day),
    queue: day.queue.map(job => Text(event.plan.jobs[job].name)),
    records: replies.history(event.records),
  }
}

// Rubbing out the planned times leaves the same redos, conflicts and deadlines.
fn check_planned_times_do_no_harm(event: Event, now: Int) {
  var unplanned = event
  for edit moment in unplanned.plan.moments { moment.planned = none }
  (day, plain) = (schedule.of(event, now), schedule.of(unplanned, now))
  expect day.spoiled == plain.spoiled and day.missed == plain.missed
  expect day.overshoots == plain.overshoots
  expect replies.whole(event, day).conflicts == replies.whole(unplanned, plain).conflicts
  expect day.windows.map(it => it.deadline) == plain.windows.map(it => it.latest)
}

// Whether a planned moment would be put off, if the plan kept this job from starting until then.
fn puts_off_a_moment(event: Event, now: Int, job: Size, start: Int) -> Bool {
  var slower = event
  slower.plan.jobs[job].earliest = Time { minutes: start }
  (before, after) = (schedule.of(event, now).windows, schedule.of(slower, now).windows)
  any i, moment in event.plan.moments {
    moment.planned is not none and after[1 + i].earliest > before[1 + i].earliest
  }
}

fn check_latest_starts(event: Event, now: Int) {
  day = schedule.of(event, now)
  for job in 0..event.plan.jobs.size {
    start = day.windows[event.plan.start_point(job)]
    if start.recorded is not none { continue }

    latest = start.latest else now + 1000
    expect not puts_off_a_moment(event, now, job, latest)
    if start.latest != start.deadline { expect puts_off_a_moment(event, now, job, latest + 1) }
  }
}

fn play_in_memory(edit rng: random.Rng, first: Draft) {
  var day = Day { now: dawn + 3 }, event = Event { title: "A wedding" }
  for turn in 0..40 {
    step: Step = if turn == 0 {
      :replace_plan(first)
    } else {
      random_step(edit rng, first, day.now)
    }

    expect apply_to(edit event, step, day.now) == day.apply(step)
    day.now += rng.below(3)
    day.check(look_at(event, day.now))
    check_planned_times_do_no_harm(event, day.now)
    check_latest_starts(event, day.now)
    for job in jobs {
      expect event.records.attempts.count(it => it.job == job and it.discarded is none) <= 1
    }
  }
}

test "through a random day, each schedule agrees with the model" (seed: u64) {
  set_time_limit(120s)
  var rng = random.new(seed)
  first = random_draft(edit rng)
  play_in_memory(edit rng, first)
}

test "through a day of redos, just the settled gaps are let off" (seed: u64) {
  set_time_limit(120s)
  var rng = random.new(seed)
  first = random_draft_with_redos(edit rng)
  play_in_memory(edit rng, first)
}

test "through a day of servings, no job is ordered again for a settled gap" (seed: u64) {
  set_time_limit(120s)
  var rng = random.new(seed)
  first = random_draft_with_servings(edit rng)
  play_in_memory(edit rng, first)
}
