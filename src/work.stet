// The routes by which the staff see what's ready, claim it and finish it.
import error
import json { Json }
import server/http { Request, Response, SignedIn }
import server/verbs { Verbs }
import ./access
import ./records { Records }
import ./replies { JobReply }
import ./schedule
import ./state { database, Event }
import ./times { Time }

pub fn add_routes(edit router: http.Router<Text>) {
  router.read("GET /events/:id/queue", show_queue)
  router.write("POST /events/:id/claim", claim_first)
  router.write("POST /events/:id/jobs/:name/claim", claim_named)
  router.write("POST /events/:id/jobs/:name/finish", finish)
  router.write("POST /events/:id/jobs/:name/release", release)
}

data QueueReply is Json { now: Time, is_impossible: Bool, jobs: List<JobReply> }

fn show_queue(caller: SignedIn<Text>, request: Request, id: Str) -> QueueReply {
  now = times.minute_of(Clock.now())
  database.read(request, state => {
    event = access.event(state, access.viewer_for(caller), id, :staff)
    day = schedule.of(event, now)
    QueueReply {
      now: Time { minutes: now },
      is_impossible: day.conflict is not none,
      jobs: day.queue.map(job => replies.job(event, day, job)),
    }
  })
}

fn claim_first(caller: SignedIn<Text>, request: Request, id: Str) -> Response {
  claim_job(caller, request, id, none)
}

fn claim_named(caller: SignedIn<Text>, request: Request, id: Str, name: Str) -> Response {
  claim_job(caller, request, id, name)
}

// The queue is worked out in the change that takes from it, so two callers can't get the same job.
fn claim_job(caller: SignedIn<Text>, request: Request, id: Str, name: Str?) -> Response {
  database.write(request, caller, (state, tx) => {
    var event = access.event(state, access.writer_for(tx), id, :staff)
    now = times.minute_of(tx.now)
    job = take_job(edit event, name, tx.user_id, now)
    reply = replies.job(event, schedule.of(event, now), job)
    state.save_event(id, event)
    http.json_of(200, reply)
  })
}

// Starts the job that's named, or else the first on offer, and returns it.
pub fn take_job(edit event: Event, name: Str?, member_id: Str, now: Int) -> Size {
  claim if succeeds { schedule.of(old event, now).queue.has(result) }
  claim if succeeds and name is none { result == schedule.of(old event, now).queue[0] }
  claim event.records.keeps_times_of((old event).records)
  claim event.records.keeps_discards_of((old event).records)
  claim if (old event).records.shares_no_job() { event.records.shares_no_job() }

  day = schedule.of(event, now)
  job = choose_job(event, day.queue, name)
  for spoiled in day.discarded_by_claiming(event.plan, job) {
    invariant event.records.keeps_times_of((old event).records)
    invariant event.records.keeps_discards_of((old event).records)
    invariant if (old event).records.shares_no_job() { event.records.shares_no_job() }

    event.records.discard_spoiled(event.plan.jobs[spoiled].name)
  }

  // allow(slow-guard): one more scan of the attempts is what makes sure that nobody else has it.
  event.records.start(event.plan.jobs[job].name, member_id, now)
  job
}

fn choose_job(event: Event, offered: [Size], name: Str?) -> Size {
  claim if succeeds { offered.has(result) }
  claim if succeeds and name is none { result == offered[0] }

  wanted = name else {
    return offered.first() else fail error.conflict("no job is ready", code: "nothing_ready")
  }

  job = error.found(event.plan.find_job(wanted))
  if not offered.has(job) {
    fail error.conflict("this job isn't on offer", code: "not_ready")
  }

  job
}

fn finish(caller: SignedIn<Text>, request: Request, id: Str, name: Str) -> Response {
  handle_job(caller, request, id, name, (records, now) => records.finish(name, now))
}

fn release(caller: SignedIn<Text>, request: Request, id: Str, name: Str) -> Response {
  handle_job(caller, request, id, name, (records, _) => records.release(name))
}

// `change` is given the event's records, and the minute.
fn handle_job(
  caller: SignedIn<Text>,
  request: Request,
  id: Str,
  name: Str,
  change: fn(edit Records, Int) fails error.Error,
) -> Response {
  database.write(request, caller, (state, tx) => {
    viewer = access.writer_for(tx)
    var event = access.event(state, viewer, id, :staff)
    job = error.found(event.plan.find_job(name))
    if event.records.current(name) is some(attempt) {
      access.permit_handling(state, viewer, id, attempt)
    }

    now = times.minute_of(tx.now)
    change(edit event.records, now)
    reply = replies.job(event, schedule.of(event, now), job)
    state.save_event(id, event)
    http.json_of(200, reply)
  })
}
