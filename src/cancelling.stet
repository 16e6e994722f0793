// The route by which a manager cancels a job. `Attempt.bearing` in records.stet says what that
// means for its attempts.
import error
import server/http { Request, Response, SignedIn }
import server/verbs { Verbs }
import ./changing { change_as_manager }
import ./state { Event }

pub fn add_routes(edit router: http.Router<Text>) {
  router.write("DELETE /events/:id/jobs/:name", cancel)
}

fn cancel(caller: SignedIn<Text>, request: Request, id: Str, name: Str) -> Response {
  change_as_manager(caller, request, id, (event, _) => cancel_job(edit event, name))
}

// Takes a job out of the plan. Any times that were recorded for it stay, as they never move.
pub fn cancel_job(edit event: Event, name: Str) {
  claim succeeds == any job in (old event).plan.jobs { job.name == name }
  claim if fails { identical(event, old event) }
  claim identical(event, Event { ..old event, plan: event.plan, records: event.records })
  claim identical(event.records.confirmed, (old event).records.confirmed)
  claim if succeeds { event.records.cancels_just((old event).records, name) }
  claim if succeeds {
    (old event).plan.find_job(name) is some(job) and event.plan.lacks_just((old event).plan, job)
  }

  // The job is gone, and a later one of its name finds nothing to inherit.
  claim if (old event).plan.names_each_job_once() { event.plan.find_job(name) is none }
  claim if succeeds {
    event.records.current(name) is none and not event.records.has_spoiled(name)
  }

  // These repeat the claims on Records, as the proofs of the rules in rules.stet need them here.
  claim event.records.keeps_times_of((old event).records)
  claim event.records.keeps_discards_of((old event).records)
  claim if (old event).records.shares_no_job() { event.records.shares_no_job() }

  job = error.found(event.plan.find_job(name))
  event.plan = event.plan.without_job(job)
  event.records.cancel(name)
}
