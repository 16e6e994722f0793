// The rules that every change to the stored data has to pass, by subject. `State.rules` runs them.
// Each is checked at each change. One with a `proved require` is also proved for every route.
part of state

// Who may change what.
inline fn check_access(before: State, after: State, edit tx: Tx) {
  keeps_manager = after.events.all_changes(before.events, (_, old_row, new_row) => {
    manager = old_row?.owner else tx.user_id
    if new_row is some(row) { row.owner == manager } else { manager == tx.user_id }
  })

  kept_manager = tx.keeps_rule("an event belongs to whoever created it", keeps_manager)
  proved require kept_manager

  only_by_crew = after.events.all_changes(before.events, (id, old_row, _) => {
    old_row is none or before.crew.has((id, tx.user_id))
  })

  tx.guard_rule("only its crew can change an event", only_by_crew)

  timed_by_manager = all_saves(before, after, (manager, was, is_now) => {
    manager == tx.user_id or is_now.has_timing_of(was)
  })

  kept_timed_by_manager =
    tx.keeps_rule("only its manager can change an event's timing", timed_by_manager)
  proved require kept_timed_by_manager

  only_by_manager = after.crew.all_changes(before.crew, ((id, member), _, name) => {
    is_leaving = member == tx.user_id and name is none
    is_leaving or (before.events.get(id) else after.events.get(id))?.owner == tx.user_id
  })

  kept_only_by_manager =
    tx.keeps_rule("only the manager chooses the crew, but anyone can leave it", only_by_manager)
  proved require kept_only_by_manager
}

// What a new plan or a delay may do to the day.
inline fn check_timing(before: State, after: State, edit tx: Tx) {
  planned_in_time = all_saves(before, after, (_, was, is_now) => is_now.overrides_no_new_time(was))
  kept_planned_in_time =
    tx.keeps_rule("a moment is never planned anew for after its delay", planned_in_time)
  proved require kept_planned_in_time

  now = times.minute_of(tx.now)
  delayed_ahead = all_saves(before, after, (_, was, is_now) => {
    is_now.delays.all((moment, until) => until >= now or was.delays.get(moment) == until)
  })

  kept_delayed_ahead = tx.keeps_rule("a delay is never set in the past", delayed_ahead)
  proved require kept_delayed_ahead

  // This one isn't proved for every route. It works out the schedule to see what had spoiled, and
  // the proof didn't go through with that in it. The plan's own route has a proved check.
  keeps_work =
    all_saves(before, after, (_, was, is_now) => is_now.drops_no_job_in_progress(was, now))
  tx.guard_rule("a job in progress only leaves the plan by being cancelled", keeps_work)
}

// A delay takes the place of a planned time, so it would silently bring a later one forward. This
// repeats `planned_past_delay` in planning.stet on purpose, so that one slip can't change both.
fn Event.overrides_no_new_time(self, was: Event) -> Bool {
  claim if @has_timing_of(was) { result }

  @plan.moments.all(moment => {
    until = @delays.get(moment.name) else return true
    planned = moment.planned else return true
    planned.minutes <= until
      or @records.confirmed.has(moment.name)
      or was.plan.moments.any(it => it.name == moment.name and it.planned == planned)
  })
}

// Whether each job that has left the plan while in someone's hands had spoiled. Cancelling a job
// takes it out of their hands. This repeats `dropped_in_progress` in planning.stet on purpose too.
fn Event.drops_no_job_in_progress(self, was: Event, now: Int) -> Bool {
  if @plan.jobs == was.plan.jobs { return true }
  is_dropped = was.plan.jobs.map(job => {
    @plan.find_job(job.name) is none and @records.is_in_hand(job.name)
  })

  if not is_dropped.has(true) { return true }
  spoiled = schedule.of(was, now).spoiled
  every job, breach in spoiled { not is_dropped[job] or breach is not none }
}

// What has happened stays as it was recorded.
inline fn check_records(before: State, after: State, edit tx: Tx) {
  never_move =
    all_saves(before, after, (_, was, is_now) => is_now.records.keeps_times_of(was.records))
  kept_never_move = tx.keeps_rule("recorded times never move", never_move)
  proved require kept_never_move

  // A proof starts from any rows at all, so this says that no change makes the first shared job.
  one_holder = all_saves(before, after, (_, was, is_now) => {
    not is_now.records.has_shared_job() or was.records.has_shared_job()
  })

  kept_one_holder = tx.keeps_rule("two people never hold the same job", one_holder)
  proved require kept_one_holder

  stay_discarded =
    all_saves(before, after, (_, was, is_now) => is_now.records.keeps_discards_of(was.records))
  kept_stay_discarded = tx.keeps_rule("a discarded attempt never counts again", stay_discarded)
  proved require kept_stay_discarded
}

const max_events = 200
const max_crew = 200
const max_records = 5000
const max_staff_claims = 1000  // enough for one person to do the largest plan five times over

// The routes leave these to the rules, so a caller gets 409 with the `message`.
inline fn check_limits(before: State, after: State, edit tx: Tx) {
  tx.guard_rule(
    "a crew has at most 200 people",
    after.crew.all_changes(before.crew, ((id, _), _, _) => after.crew.count_under(id) <= max_crew),
    message: "This event has too many staff.",
  )

  has_room = all_saves(before, after, (_, _, is_now) => is_now.records.size() <= max_records)
  tx.guard_rule(
    "an event has at most 5,000 records",
    has_room,
    message: "This event has too many records.",
  )

  // Records are never removed, so one person could otherwise fill the event, and stop it for
  // good. Someone who is already over their share can still finish what they have.
  within_share = all_saves(before, after, (manager, was, is_now) => {
    claims = is_now.records.claims_by(tx.user_id)
    manager == tx.user_id or claims <= max(max_staff_claims, was.records.claims_by(tx.user_id))
  })

  tx.guard_rule(
    "a member of staff makes at most 1,000 claims at an event",
    within_share,
    message: "You've claimed too many jobs at this event.",
  )

  tx.guard_rule(
    "a member manages at most 200 events",
    after.events.count_by(it => it.manager, tx.user_id) <= max_events,
    message: "You manage too many events. Delete an old one.",
  )
}

// Whether each event that a change saved passes the test, which is given its manager's id, the
// event as it was, and the event as it is now. A new event counts as having been empty.
inline fn all_saves(before: State, after: State, passes: fn(Str, Event, Event) -> Bool) -> Bool {
  after.events.all_changes(before.events, (_, old_row, new_row) => {
    row = new_row else return true
    reader = private_rows.read_as(row.owner)
    is_now = row.read(reader) else return false
    match old_row {
      some(earlier) => earlier.read(reader) is some(was) and passes(row.owner, was, is_now)
      none => passes(row.owner, Event { title: is_now.title }, is_now)
    }
  })
}
