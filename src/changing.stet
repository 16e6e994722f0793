// What the routes that change an event's day have in common.
import error
import server/http { Request, Response, SignedIn }
import server/saved_state { Tx }
import ./access { Role, Viewer }
import ./replies
import ./schedule
import ./state { Event, State }
import ./times

// The CPU time for a route that may work out a schedule. The largest plan can take over 100 ms,
// which is too near the usual limit.
pub const cpu_limit = 2s

// Who is making a change and in which minute, with the state for any further check of access.
pub data Context { state: read State, viewer: Viewer, now: Int }

// Which part of the new schedule a change replies with.
type Answer = whole_schedule | job(Size)

// Makes a change that only the manager may, and replies with the schedule. `change` is given the
// event and the minute.
pub fn change_as_manager(
  caller: SignedIn<Text>,
  request: Request,
  id: Str,
  change: fn(edit Event, Int) fails error.Error,
) -> Response {
  access.write(caller, request, id, (state, tx) => {
    change_event(edit state, tx, id, :manager, (event, context) => {
      change(edit event, context.now)
      :whole_schedule
    })
  })
}

// Makes a change that any of the crew may, and replies with the job that `change` returns.
pub fn change_as_staff(
  caller: SignedIn<Text>,
  request: Request,
  id: Str,
  change: fn(edit Event, Context) -> Size fails error.Error,
) -> Response {
  access.write(caller, request, id, (state, tx) => {
    change_event(edit state, tx, id, :staff, (event, context) => :job(change(edit event, context)))
  })
}

// Opens the event, changes it, saves it and replies. The proofs of the saved data's rules only know
// the role if it's written inside the write, which is why each of the two above has its own.
inline fn change_event(
  edit state: State,
  tx: Tx,
  id: Str,
  needed: Role,
  change: fn(edit Event, Context) -> Answer fails error.Error,
) -> Response {
  (viewer, now) = (access.writer_for(tx), times.minute_of(tx.now))
  var event = access.event(state, viewer, id, needed)
  answer = change(edit event, Context { state, viewer, now })
  response = reply(event, now, answer)
  state.save_event(id, event)
  response
}

// Without a claim here, the proofs of the saved data's rules work through the whole reply, and give
// up.
fn reply(event: Event, now: Int, answer: Answer) -> Response {
  claim result.status == 200

  day = schedule.of(event, now)
  match answer {
    :whole_schedule => http.json_of(200, replies.whole(event, day))
    :job(job) => http.json_of(200, replies.job(event, day, job))
  }
}
