// Who may do what. Handlers look inside an event only through `event`, and don't test the caller
// themselves.
import error
import server/http { Request, Response }
import server/private_rows { Private }
import server/saved_state { Tx }
import ./records { Attempt }
import ./state { database, Event, State }

// Who is asking.
pub check Viewer { pub readonly id: Text }

pub fn viewer_for(caller: http.SignedIn<Text>) -> Viewer {
  claim result.id == caller.id

  Viewer { id: caller.id }
}

// Who a change is for, which a handler can't set.
pub fn writer_for(tx: Tx) -> Viewer {
  claim result.id == tx.user_id

  Viewer { id: tx.user_id }
}

pub type Role = manager | staff

// Returns none unless the member is on the event's crew.
pub fn role(state: State, event_id: Str, member_id: Str) -> Role? {
  stored = try state.events.get(event_id)
  if not state.crew.has((event_id, member_id)) { return none }
  if stored.owner == member_id { :manager } else { :staff }
}

// Returns the event to a viewer who has at least the `needed` role. An outsider gets 404, as if it
// didn't exist.
pub fn event(state: State, viewer: Viewer, id: Str, needed: Role) -> Event {
  claim if succeeds { state.crew.has((id, viewer.id)) }
  claim if succeeds and needed is :manager { state.events.get(id)?.owner == viewer.id }
  claim if state.crew.has((id, viewer.id)) and state.events.get(id) is some(row) {
    if needed is :staff or row.owner == viewer.id { succeeds }
  }

  held = error.found(role(state, id, viewer.id))
  if needed is :manager and held is not :manager { fail managers_only() }
  stored = error.found(state.events.get(id))
  error.found(stored.read(private_rows.read_as(stored.owner)))
}

// Makes a route's change to an event. A request that repeats an idempotency key skips `change` and
// gets the first reply, so this checks beforehand that the caller is still on the crew. `change`
// has to check them too, as they could be dismissed in between.
pub inline fn write(
  caller: http.SignedIn<Text>,
  request: Request,
  id: Str,
  change: saved_state.Edit<State, Response>,
) -> Response {
  claim before saved_state.Database.write {
    any event(_, viewer, asked_id) returned _ { viewer.id == caller.id and asked_id == id }
  }

  _ = event(database.state(), viewer_for(caller), id, :staff)
  database.write(request, caller, change)
}

type Outcome = opened(Event) | refused(error.Error)

fn outcome(state: State, viewer: Viewer, id: Str, needed: Role) -> Outcome {
  :opened(event(state, viewer, id, needed) catch failure { return :refused(failure) })
}

// Nothing calls this. It proves that creating, changing or deleting an event makes no difference to
// what someone outside its crew is given or told, whichever event they ask for.
pub fn hides_event(
  edit state: State,
  viewer: Viewer,
  asked_id: Str,
  needed: Role,
  secret_id: Str,
  take replacement: Private<Event>?,
) -> ProofOnly<Bool> fails nothing {
  claim result

  if state.crew.has((secret_id, viewer.id)) { return proof_only(true) }
  before = outcome(state, viewer, asked_id, needed)
  match take replacement {
    some(row) => state.events.put(secret_id, row)
    none => state.events.remove(secret_id)
  }

  after = outcome(state, viewer, asked_id, needed)
  proof_only(identical(before, after))
}

// Staff may leave, and the manager may dismiss any of them.
pub fn permit_dismissal(state: State, viewer: Viewer, event_id: Str, member_id: Str) {
  _ = event(state, viewer, event_id, if member_id == viewer.id { :staff } else { :manager })
}

// A job can be finished or released by whoever claimed it, or by the manager.
pub fn permit_handling(state: State, viewer: Viewer, event_id: Str, attempt: Attempt) {
  if attempt.by != viewer.id and role(state, event_id, viewer.id) != :manager {
    fail error.forbidden("someone else claimed this job", code: "not_yours")
  }
}

fn managers_only() -> error.Error {
  error.forbidden("only the event's manager may do that", code: "managers_only")
}
