// The routes by which a manager enters an event's plan.
import json { Json }
import server/http { Request, Response, SignedIn }
import server/verbs { Verbs }
import ./access
import ./changing
import ./plan { Draft, Name, Plan }
import ./requirements
import ./schedule
import ./state { database, Event }
import ./times
import ./wording { ConflictReply }

pub fn add_routes(edit router: http.Router<Text>) {
  router.read("GET /events/:id/plan", show_plan)

  // A new plan may need the schedule, which is slow to work out for the largest.
  router.with(http.Options { max_body: 1 << 20, cpu: changing.cpu_limit }, group => {
    group.write("PUT /events/:id/plan", replace_plan)
  })
}

fn show_plan(caller: SignedIn<Text>, request: Request, id: Str) -> Draft {
  database.read(request, state => {
    access.event(state, access.viewer_for(caller), id, :staff).plan.to_draft()
  })
}

// A plan is replaced whole, so that a job is never on offer before its gaps have been entered.
fn replace_plan(caller: SignedIn<Text>, request: Request, id: Str, draft: Draft) -> Response {
  access.write(caller, request, id, (state, tx) => {
    var event = access.event(state, access.writer_for(tx), id, :manager)
    plan = draft.to_plan()
    now = times.minute_of(tx.now)
    if refusal(event, plan, now) is some(why) { return http.json(409, json.encode(why)) }
    adopt(edit event, plan)
    state.save_event(id, event)
    http.empty(204)
  })
}

// A new plan keeps every record, and the delays of the moments that it still has.
pub fn adopt(edit event: Event, take plan: Plan) {
  claim identical(event, Event { ..old event, plan: old plan, delays: event.delays })
  claim every name: Text {
    is_kept = any moment in event.plan.moments { moment.name == name }
    event.delays.get(name) == if is_kept { (old event).delays.get(name) } else { none }
  }

  event.delays.retain((name, _) => plan.find_moment(name) is not none)
  event.plan = plan
}

pub data Refusal is Json {
  error: Text,
  message: Text,
  conflict: ConflictReply? = none,
  points: List<Text>? = none,
}

// Returns why this plan can't take the place of the event's, if it can't.
pub fn refusal(event: Event, plan: Plan, now: Int) -> Refusal? {
  if flaw(plan) is some(why) { return why }

  if dropped_in_progress(event, plan, now) is some(job) {
    return Refusal {
      error: "job_in_progress",
      message: "{job} is in progress, so finish, release or cancel it first",
    }
  }

  moment = try planned_past_delay(event, plan)
  Refusal {
    error: "moment_delayed",
    message: "{moment} would be planned for after its delay, so withdraw or extend the delay first",
  }
}

// A plan that's wrong whatever the time is a slip of the pen, and has no windows, so it isn't
// saved.
fn flaw(plan: Plan) -> Refusal? {
  if requirements.impossible_circle(plan) is some(circle) {
    return Refusal {
      error: "impossible_plan",
      message: "these gaps can't all be met, at any time",
      conflict: wording.conflict(plan, circle),
    }
  }

  points = (try requirements.waiting_circle(plan)).map(point => plan.point_name(point))
  Refusal { error: "circular_plan", message: "these points would wait for each other", points }
}

// Returns the event's first job in progress that the plan leaves out. One that has spoiled in
// someone's hands is no longer in progress.
fn dropped_in_progress(event: Event, plan: Plan, now: Int) -> Name? {
  claim if schedule.of(event, now) returns day {
    (result is none) == every index, job in event.plan.jobs {
      plan.find_job(job.name) is not none or not day.is_in_progress(event.plan, index)
    }
  }

  is_dropped = event.plan.jobs.map(job => {
    plan.find_job(job.name) is none and event.records.is_in_hand(job.name)
  })

  if not is_dropped.has(true) { return none }
  for job, breach in schedule.of(event, now).spoiled {
    if is_dropped[job] and breach is none { return event.plan.jobs[job].name }
  }

  none
}

// Returns the event's first unconfirmed moment that the plan gives a new time, after its delay.
fn planned_past_delay(event: Event, plan: Plan) -> Name? {
  at_fault = plan.moments.filter(moment => {
    event.delays.get(moment.name) is some(until)
      and moment.planned is some(time)
      and time.minutes > until
      and not event.records.confirmed.has(moment.name)
      and not event.plan.moments.any(it => it.name == moment.name and it.planned == time)
  })

  first = at_fault.min_by(moment => {
    event.plan.find_moment(moment.name) else panic("only the plan's moments are delayed")
  })

  first?.name
}
