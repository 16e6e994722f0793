// The routes that show an event's schedule.
import server/http { Request, SignedIn }
import server/verbs { Verbs }
import ./access
import ./replies { ScheduleReply }
import ./schedule
import ./state { database }
import ./times

pub fn add_routes(edit router: http.Router<Text>) {
  router.read("GET /events/:id/schedule", show_schedule)
}

fn show_schedule(caller: SignedIn<Text>, request: Request, id: Str) -> ScheduleReply {
  now = times.minute_of(Clock.now())
  database.read(request, state => {
    event = access.event(state, access.viewer_for(caller), id, :staff)
    replies.whole(event, schedule.of(event, now))
  })
}
