// How a schedule and its records are shown to callers.
import json { Json }
import ./plan { Job, Occasion, Plan }
import ./queue
import ./records { Discard, Records }
import ./schedule { Schedule }
import ./state { Event }
import ./times { Time }
import ./wording { BreachReply, ConflictReply }

pub data WindowReply { recorded: Time?, earliest: Time, latest: Time?, deadline: Time? }
pub WindowReply is Json { writes_null = true }

pub data MomentReply {
  name: Text,
  planned: Time?,
  late_by: Int?,
  hinges_on: List<Text>,
  delayed_until: Time?,
  window: WindowReply,
}

pub MomentReply is Json { writes_null = true }

pub type Status = held | ready | in_progress | done

pub data JobReply {
  name: Text,
  note: Text,
  status: Status,
  claimed_by: Text?,
  is_redo: Bool,
  spoiled_by: BreachReply?,
  waiting_for: List<Text>,
  start: WindowReply,
  finish: WindowReply,
}

pub JobReply is Json { writes_null = true }

pub data ScheduleReply {
  now: Time,
  conflict: ConflictReply?,
  conflicts: List<ConflictReply>,
  conflict_count: Int,
  missed: List<BreachReply>,
  moments: List<MomentReply>,
  jobs: List<JobReply>,
}

pub ScheduleReply is Json { writes_null = true }

pub fn whole(event: Event, day: Schedule) -> ScheduleReply {
  plan = event.plan
  conflicts = day.conflicts.map(conflict => wording.conflict(plan, conflict))
  ScheduleReply {
    now: Time { minutes: day.now },
    conflict: conflicts.first(),
    conflicts,
    conflict_count: day.overshoots.size,
    missed: day.missed.map(breach => wording.breach(plan, breach)),
    moments: List.filled_by(plan.moments.size, index => moment(event, day, index)),
    jobs: List.filled_by(plan.jobs.size, index => job(event, day, index)),
  }
}

fn moment(event: Event, day: Schedule, index: Size) -> MomentReply {
  Occasion { name, planned, .. } = event.plan.moments[index]
  shown = window(day, event.plan.moment_point(index))
  MomentReply {
    name,
    planned,
    late_by: planned.map(time => (shown.recorded else shown.earliest).minutes - time.minutes),
    hinges_on: day.hinges[index].map(job => Text(event.plan.jobs[job].name)),
    delayed_until: time_of(event.delays.get(name)),
    window: shown,
  }
}

pub fn job(event: Event, day: Schedule, index: Size) -> JobReply {
  Job { name, note, .. } = event.plan.jobs[index]
  spoiled = day.spoiled[index]
  JobReply {
    name,
    note,
    status: status(event.plan, day, index),
    claimed_by: if spoiled is none { event.records.current(name)?.by } else { none },
    is_redo: spoiled is not none or event.records.has_spoiled(name),
    spoiled_by: spoiled.map(breach => wording.breach(event.plan, breach)),
    waiting_for: queue.awaited(event.plan, day.windows, index).map(it => event.plan.point_name(it)),
    start: window(day, event.plan.start_point(index)),
    finish: window(day, event.plan.finish_point(index)),
  }
}

fn status(plan: Plan, day: Schedule, index: Size) -> Status {
  if day.windows[plan.finish_point(index)].recorded is not none { return :done }
  if day.windows[plan.start_point(index)].recorded is not none { return :in_progress }
  if day.queue.has(index) { :ready } else { :held }
}

fn window(day: Schedule, point: Size) -> WindowReply {
  found = day.windows[point]
  WindowReply {
    recorded: time_of(found.recorded),
    earliest: Time { minutes: found.earliest },
    latest: time_of(found.latest),
    deadline: time_of(found.deadline),
  }
}

pub data ConfirmedReply { name: Text, at: Time }
pub data AttemptReply { job: Text, by: Text, started: Time, finished: Time?, discarded: Discard? }
pub AttemptReply is Json { writes_null = true }
pub data RecordsReply is Json { moments: List<ConfirmedReply>, attempts: List<AttemptReply> }

pub fn history(kept: Records) -> RecordsReply {
  RecordsReply {
    moments: kept.confirmed.map((name, minutes) => ConfirmedReply { name, at: Time { minutes } }),
    attempts: kept.attempts.map(attempt => AttemptReply {
      job: attempt.job,
      by: attempt.by,
      started: Time { minutes: attempt.started },
      finished: time_of(attempt.finished),
      discarded: attempt.discarded,
    }),
  }
}

fn time_of(minute: Int?) -> Time? { Time { minutes: try minute } }
