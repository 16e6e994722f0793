// The routes by which the staff see what's ready, claim it and finish it.
import error
import json { Json }
import server/http { Request, Response, SignedIn }
import server/verbs { Verbs }
import ./access
import ./changing { change_as_staff }
import ./records { Attempt, Records }
import ./replies { JobReply }
import ./schedule { Schedule }
import ./state { database, Event }
import ./times { Time }

pub fn add_routes(edit router: http.Router<Text>) {
  router.read("GET /events/:id/queue", show_queue)
  router.write("POST /events/:id/claim", claim_first)
  router.write("POST /events/:id/jobs/:name/claim", claim_named)
  router.write("POST /events/:id/jobs/:name/finish", finish)
  router.write("POST /events/:id/jobs/:name/release", release)
}

data QueueReply is Json { now: Time, is_impossible: Bool, jobs: List<JobReply> }

fn show_queue(caller: SignedIn<Text>, request: Request, id: Str) -> QueueReply {
  now = times.minute_of(Clock.now())
  database.read(request, state => {
    event = access.event(state, access.viewer_for(caller), id, :staff)
    day = schedule.of(event, now)
    QueueReply {
      now: Time { minutes: now },
      is_impossible: not day.conflicts.is_empty(),
      jobs: day.queue.map(job => replies.job(event, day, job)),
    }
  })
}

fn claim_first(caller: SignedIn<Text>, request: Request, id: Str) -> Response {
  claim_job(caller, request, id, none)
}

fn claim_named(caller: SignedIn<Text>, request: Request, id: Str, name: Str) -> Response {
  claim_job(caller, request, id, name)
}

// The queue is worked out in the change that takes from it, so two callers can't get the same job.
fn claim_job(caller: SignedIn<Text>, request: Request, id: Str, name: Str?) -> Response {
  change_as_staff(caller, request, id, (event, context) => {
    start_job(edit event, name, context.viewer.id, context.now)
  })
}

// This is only `take_job` with fewer claims. Those about the schedule would swamp the proofs of the
// rules in rules.stet.
fn start_job(edit event: Event, name: Str?, member_id: Str, now: Int) -> Size {
  claim identical(event, Event { ..old event, records: event.records })
  claim event.has_timing_of(old event)
  claim event.records.keeps_times_of((old event).records)
  claim event.records.keeps_discards_of((old event).records)
  claim if (old event).records.shares_no_job() { event.records.shares_no_job() }

  take_job(edit event, name, member_id, now)
}

// Starts the job that's named, or else the first on offer, and returns it.
pub fn take_job(edit event: Event, name: Str?, member_id: Str, now: Int) -> Size {
  claim if succeeds { schedule.of(old event, now).queue.has(result) }
  claim if succeeds and name is none { result == schedule.of(old event, now).queue[0] }
  claim if succeeds and name is some(wanted) { event.plan.jobs[result].name == wanted }
  claim if fails { identical(event, old event) }

  // A claim is only refused if there's no such job on offer.
  claim if fails {
    offered = schedule.of(old event, now).queue
    match name {
      some(wanted) => not (event.plan.find_job(wanted) is some(job) and offered.has(job))
      none => offered.is_empty()
    }
  }

  claim identical(event, Event { ..old event, records: event.records })
  claim event.has_timing_of(old event)
  claim if succeeds {
    event.records.attempts.size == (old event).records.attempts.size + 1
      and event.records.attempts.last()
        == Attempt { job: event.plan.jobs[result].name, by: member_id, started: now }
  }

  claim if succeeds and (old event).records.shares_no_job() {
    discards_just(old event, event.records, schedule.of(old event, now), result)
  }

  claim if succeeds {
    keeps_good_work(old event, event.records, schedule.of(old event, now))
  }

  claim event.records.keeps_times_of((old event).records)
  claim event.records.keeps_discards_of((old event).records)
  claim if (old event).records.shares_no_job() { event.records.shares_no_job() }

  day = schedule.of(event, now)
  job = choose_job(event, day.queue, name)
  given_up = day.discarded_by_claiming(event.plan, job)
  for done, spoiled in given_up {
    invariant event.records.keeps_times_of((old event).records)
    invariant event.records.keeps_discards_of((old event).records)
    invariant if (old event).records.shares_no_job() { event.records.shares_no_job() }
    invariant identical(event.records.confirmed, (old event).records.confirmed)
    invariant event.records.attempts.size == (old event).records.attempts.size
    invariant every i, was in (old event).records.attempts {
      is_listed = was.discarded is none
        and any at in 0..done { event.plan.jobs[given_up[at]].name == was.job }
      (event.records.attempts[i] == was
          or (is_listed and event.records.attempts[i] == Attempt { ..was, discarded: :spoiled }))
        and if is_listed and (old event).records.shares_no_job() {
          event.records.attempts[i].discarded is not none
        }
    }

    event.records.discard_spoiled(event.plan.jobs[spoiled].name)
  }

  // allow(slow-guard): one more scan of the attempts is what makes sure that nobody else has it.
  event.records.start(event.plan.jobs[job].name, member_id, now)
  job
}

// Whether the attempts that claiming this job gives up are discarded, and the rest are as they
// were.
pub spec fn discards_just(before: Event, after: Records, day: Schedule, claimed: Size) -> Bool {
  every i, was in before.records.attempts {
    is_given_up = was.discarded is none and any index, job in before.plan.jobs {
      job.name == was.job and day.is_given_up(before.plan, index, claimed)
    }

    after.attempts.get(i) == if is_given_up { Attempt { ..was, discarded: :spoiled } } else { was }
  }
}

// Whether nobody has lost a job, or any work, that the schedule didn't already show as spoiled.
pub spec fn keeps_good_work(before: Event, after: Records, day: Schedule) -> Bool {
  every i, was in before.records.attempts {
    after.attempts.get(i) == was or any index, job in before.plan.jobs {
      job.name == was.job and job.can_redo and day.spoiled.get(index) is some(some(_))
    }
  }
}

fn choose_job(event: Event, offered: [Size], name: Str?) -> Size {
  claim if succeeds { offered.has(result) }
  claim if succeeds and name is none { result == offered[0] }

  wanted = name else {
    return offered.first() else fail error.conflict("no job is ready", code: "nothing_ready")
  }

  job = error.found(event.plan.find_job(wanted))
  if not offered.has(job) {
    fail error.conflict("this job isn't on offer", code: "not_ready")
  }

  job
}

fn finish(caller: SignedIn<Text>, request: Request, id: Str, name: Str) -> Response {
  handle_job(caller, request, id, name, :finish)
}

fn release(caller: SignedIn<Text>, request: Request, id: Str, name: Str) -> Response {
  handle_job(caller, request, id, name, :release)
}

type Ending = finish | release

fn handle_job(
  caller: SignedIn<Text>,
  request: Request,
  id: Str,
  name: Str,
  ending: Ending,
) -> Response {
  change_as_staff(caller, request, id, (event, context) => {
    job = error.found(event.plan.find_job(name))
    if event.records.current(name) is some(attempt) {
      access.permit_handling(context.state, context.viewer, id, attempt)
    }

    end_job(edit event, name, ending, context.now)
    job
  })
}

// These claims are worded as the rules in rules.stet are, which keeps the proofs of those short.
fn end_job(edit event: Event, name: Str, ending: Ending, now: Int) {
  claim event.has_timing_of(old event)
  claim event.records.keeps_times_of((old event).records)
  claim event.records.keeps_discards_of((old event).records)
  claim if (old event).records.shares_no_job() { event.records.shares_no_job() }

  match ending {
    :finish => event.records.finish(name, now)
    :release => event.records.release(name)
  }
}
