// The routes by which the staff see what's ready.
import json { Json }
import server/http { Request, SignedIn }
import server/verbs { Verbs }
import ./access
import ./replies { JobReply }
import ./schedule
import ./state { database }
import ./times { Time }

pub fn add_routes(edit router: http.Router<Text>) {
  router.read("GET /events/:id/queue", show_queue)
}

data QueueReply is Json { now: Time, is_impossible: Bool, jobs: List<JobReply> }

fn show_queue(caller: SignedIn<Text>, request: Request, id: Str) -> QueueReply {
  now = times.minute_of(Clock.now())
  database.read(request, state => {
    event = access.event(state, access.viewer_for(caller), id, :staff)
    day = schedule.of(event, now)
    QueueReply {
      now: Time { minutes: now },
      is_impossible: day.conflict is not none,
      jobs: day.queue.map(job => replies.job(event, day, job)),
    }
  })
}
