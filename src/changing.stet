// What the routes that change an event's day have in common.
import error
import server/http { Request, Response, SignedIn }
import ./access { Role, Viewer }
import ./replies
import ./schedule
import ./state { Event, State }
import ./times

// The CPU time for a route that may work out a schedule. The largest plan can take over 100 ms,
// which is too near the usual limit.
pub const cpu_limit = 2s

// Who is making a change and in which minute, with the state for any further check of access.
pub data Context { state: read State, viewer: Viewer, now: Int }

// Which part of the new schedule a change replies with.
pub type Answer = whole_schedule | job(Size)

// Opens the event for a caller who has the `needed` role, changes it, saves it and replies.
pub inline fn change_event(
  caller: SignedIn<Text>,
  request: Request,
  id: Str,
  needed: Role,
  change: fn(edit Event, Context) -> Answer fails error.Error,
) -> Response {
  access.write(caller, request, id, (state, tx) => {
    (viewer, now) = (access.writer_for(tx), times.minute_of(tx.now))
    var event = access.event(state, viewer, id, needed)
    answer = change(edit event, Context { state, viewer, now })
    day = schedule.of(event, now)
    response = match answer {
      :whole_schedule => http.json_of(200, replies.whole(event, day))
      :job(job) => http.json_of(200, replies.job(event, day, job))
    }

    state.save_event(id, event)
    response
  })
}
