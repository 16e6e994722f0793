// The rules that every change to the stored data has to pass, whichever route made it. If one is
// broken, nothing is saved. One with a `proved require` is also proved for every route.
part of state

pub State is saved_state.Stored {
  keeps_members = true

  // A `proved require` only reaches the routes from this function, so it can't move to a helper.
  fn rules(before: State, after: State, edit tx: Tx) {
    State { events: _, crew: _ } = after  // A new table won't compile until it's listed here.
    (user, now) = (tx.user_id, times.minute_of(tx.now))

    // Access.
    kept_manager =
      tx.keeps_rule("an event belongs to whoever created it", keeps_manager(before, after, user))
    proved require kept_manager
    tx.guard_rule("only its crew can change an event", is_by_crew(before, after, user))
    kept_timed_by_manager = tx.keeps_rule(
      "only its manager can change an event's timing",
      is_timed_by_manager(before, after, user),
    )
    proved require kept_timed_by_manager
    kept_only_by_manager = tx.keeps_rule(
      "only the manager chooses the crew, but anyone can leave it",
      is_crewed_by_manager(before, after, user),
    )
    proved require kept_only_by_manager

    // Timing.
    kept_planned_in_time = tx.keeps_rule(
      "a moment is never planned anew for after its delay",
      is_planned_in_time(before, after),
    )
    proved require kept_planned_in_time
    kept_delayed_ahead =
      tx.keeps_rule("a delay is never set in the past", is_delayed_ahead(before, after, now))
    proved require kept_delayed_ahead
    tx.guard_rule(
      "a job in progress only leaves the plan by being cancelled",
      keeps_work(before, after, now),
    )

    // Records.
    kept_never_move = tx.keeps_rule("recorded times never move", keeps_times(before, after))
    proved require kept_never_move
    kept_one_holder =
      tx.keeps_rule("two people never hold the same job", has_one_holder(before, after))
    proved require kept_one_holder
    kept_stay_discarded =
      tx.keeps_rule("a discarded attempt never counts again", keeps_discards(before, after))
    proved require kept_stay_discarded

    check_limits(before, after, edit tx)
  }
}

// Access: who may change what.

inline fn keeps_manager(before: State, after: State, user: Str) -> Bool {
  after.events.all_changes(before.events, (_, old_row, new_row) => {
    manager = old_row?.owner else user
    if new_row is some(row) { row.owner == manager } else { manager == user }
  })
}

inline fn is_by_crew(before: State, after: State, user: Str) -> Bool {
  after.events.all_changes(before.events, (id, old_row, _) => {
    old_row is none or before.crew.has((id, user))
  })
}

inline fn is_timed_by_manager(before: State, after: State, user: Str) -> Bool {
  all_saves(before, after, (manager, was, is_now) => manager == user or is_now.has_timing_of(was))
}

inline fn is_crewed_by_manager(before: State, after: State, user: Str) -> Bool {
  after.crew.all_changes(before.crew, ((id, member), _, name) => {
    is_leaving = member == user and name is none
    is_leaving or (before.events.get(id) else after.events.get(id))?.owner == user
  })
}

// Timing: what a new plan or a delay may do to the day.

inline fn is_planned_in_time(before: State, after: State) -> Bool {
  all_saves(before, after, (_, was, is_now) => is_now.overrides_no_new_time(was))
}

inline fn is_delayed_ahead(before: State, after: State, now: Int) -> Bool {
  all_saves(before, after, (_, was, is_now) => {
    is_now.delays.all((moment, until) => until >= now or was.delays.get(moment) == until)
  })
}

// This isn't proved for every route. It works out the schedule to see what had spoiled, and the
// proof didn't go through with that in it. The plan's own route has a proved check.
inline fn keeps_work(before: State, after: State, now: Int) -> Bool {
  all_saves(before, after, (_, was, is_now) => is_now.drops_no_job_in_progress(was, now))
}

// A delay takes the place of a planned time, so it would silently bring a later one forward. This
// repeats `planned_past_delay` in planning.stet on purpose, so that one slip can't change both.
fn Event.overrides_no_new_time(self, was: Event) -> Bool {
  claim if @has_timing_of(was) { result }

  @plan.moments.all(moment => {
    until = @delays.get(moment.name) else return true
    planned = moment.planned else return true
    planned.minutes <= until
      or @records.confirmed.has(moment.name)
      or was.plan.moments.any(it => it.name == moment.name and it.planned == planned)
  })
}

// Whether each job that has left the plan while in someone's hands had spoiled. Cancelling a job
// takes it out of their hands. This repeats `dropped_in_progress` in planning.stet on purpose too.
fn Event.drops_no_job_in_progress(self, was: Event, now: Int) -> Bool {
  if @plan.jobs == was.plan.jobs { return true }
  is_dropped = was.plan.jobs.map(job => {
    @plan.find_job(job.name) is none and @records.is_in_hand(job.name)
  })

  if not is_dropped.has(true) { return true }
  spoiled = schedule.of(was, now).spoiled
  every job, breach in spoiled { not is_dropped[job] or breach is not none }
}

// Records: what has happened stays as it was recorded.

inline fn keeps_times(before: State, after: State) -> Bool {
  all_saves(before, after, (_, was, is_now) => is_now.records.keeps_times_of(was.records))
}

// A proof starts from any rows at all, so this says that no change makes the first shared job.
inline fn has_one_holder(before: State, after: State) -> Bool {
  all_saves(before, after, (_, was, is_now) => {
    not is_now.records.has_shared_job() or was.records.has_shared_job()
  })
}

inline fn keeps_discards(before: State, after: State) -> Bool {
  all_saves(before, after, (_, was, is_now) => is_now.records.keeps_discards_of(was.records))
}

// Limits: how much one event or one member may store.

const max_events = 200
const max_crew = 200
const max_records = 5000
const max_staff_claims = 1000  // enough for one person to do the largest plan five times over

// The routes leave these to the rules, so a caller gets 409 with the `message`.
inline fn check_limits(before: State, after: State, edit tx: Tx) {
  tx.guard_rule(
    "a crew has at most 200 people",
    after.crew.all_changes(before.crew, ((id, _), _, _) => after.crew.count_under(id) <= max_crew),
    message: "This event has too many staff.",
  )

  has_room = all_saves(before, after, (_, _, is_now) => is_now.records.size() <= max_records)
  tx.guard_rule(
    "an event has at most 5,000 records",
    has_room,
    message: "This event has too many records.",
  )

  // Records are never removed, so one person could otherwise fill the event, and stop it for
  // good. Someone who is already over their share can still finish what they have.
  within_share = all_saves(before, after, (manager, was, is_now) => {
    claims = is_now.records.claims_by(tx.user_id)
    manager == tx.user_id or claims <= max(max_staff_claims, was.records.claims_by(tx.user_id))
  })

  tx.guard_rule(
    "a member of staff makes at most 1,000 claims at an event",
    within_share,
    message: "You've claimed too many jobs at this event.",
  )

  tx.guard_rule(
    "a member manages at most 200 events",
    after.events.count_by(it => it.manager, tx.user_id) <= max_events,
    message: "You manage too many events. Delete an old one.",
  )
}

// Whether each event that a change saved passes the test, which is given its manager's id, the
// event as it was, and the event as it is now. A new event counts as having been empty.
inline fn all_saves(before: State, after: State, passes: fn(Str, Event, Event) -> Bool) -> Bool {
  after.events.all_changes(before.events, (_, old_row, new_row) => {
    row = new_row else return true
    reader = private_rows.read_as(row.owner)
    is_now = row.read(reader) else return false
    match old_row {
      some(earlier) => earlier.read(reader) is some(was) and passes(row.owner, was, is_now)
      none => passes(row.owner, Event { title: is_now.title }, is_now)
    }
  })
}
