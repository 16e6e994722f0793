// The stored data, and the rules that it follows. Rows are kept in memory, and each change is
// synced to a log on disk before its response is sent.
import server/private_rows { Private }
import server/saved_state { Tx }
import server/store
import ./plan { Plan }
import ./records { Records }
import ./schedule
import ./times

pub type Title = Text
  where not it.is_blank() and it.char_count() <= 120, "must have 1 to 120 characters"

// One celebration. Its row's owner is its manager.
pub data Event {
  title: Title,
  plan: Plan = Plan {},
  // The minute that each delayed moment is put off until, by its name. These are kept apart from
  // the plan, so that sending a corrected plan doesn't undo them.
  delays: Map<Text, Int> = Map(),
  records: Records = Records(),
}

pub fn Event.has_timing_of(self, other: Event) -> Bool {
  @plan == other.plan and @delays == other.delays and @records.confirmed == other.records.confirmed
}

// A delay takes the place of a planned time, so it would silently bring a later one forward.
fn Event.overrides_no_new_time(self, was: Event) -> Bool {
  claim if @has_timing_of(was) { result }

  @plan.moments.all(moment => {
    until = @delays.get(moment.name) else return true
    planned = moment.planned else return true
    planned.minutes <= until
      or @records.confirmed.has(moment.name)
      or was.plan.moments.any(it => it.name == moment.name and it.planned == planned)
  })
}

// Whether each job that has left the plan while in someone's hands had spoiled. Cancelling a job
// takes it out of their hands.
fn Event.drops_no_job_in_progress(self, was: Event, now: Int) -> Bool {
  if @plan.jobs == was.plan.jobs { return true }
  is_dropped = was.plan.jobs.map(job => {
    @plan.find_job(job.name) is none and @records.is_in_hand(job.name)
  })

  if not is_dropped.has(true) { return true }
  spoiled = schedule.of(was, now).spoiled
  every job, breach in spoiled { not is_dropped[job] or breach is not none }
}

pub data EventIndexes { manager: store.Index<Text> }

pub EventIndexes is store.Indexes<Text, Private<Event>> {
  fn add_keys(edit self, _id: Text, event: Private<Event>) { @manager.add(event.owner) }
}

pub data CrewIndexes { member: store.Index<Text> }

pub CrewIndexes is store.Indexes<(Text, Text), Text> {
  fn add_keys(edit self, key: (Text, Text), _name: Text) { @member.add(key.1) }
}

pub type State {
  pub events: store.Table<Text, Private<Event>, store.InMemory, EventIndexes> = store.Table(),
  // The names of each event's manager and staff, by the event's id and the member's.
  pub crew: store.Table<(Text, Text), Text, store.InMemory, CrewIndexes> = store.Table(),
}

pub State is store.Tables

pub const database = saved_state.Database<State>.new()

const max_events = 200
const max_crew = 200
const max_records = 5000
const max_staff_claims = 1000  // enough for one person to do the largest plan five times over

// Replaces an event that `access.event` has returned.
pub fn State.save_event(edit self, id: Str, take event: Event) {
  manager = @events.get(id)?.owner else panic("the event was read in this change")
  @events.put(id, Private(manager, event))
}

pub fn State.remove_event(edit self, id: Str) {
  @events.remove(id)
  _ = @crew.remove_range(:under(id))
}

// Deletes the events that a removed member managed, and takes them off other crews. The library
// calls it as that member.
pub fn State.remove_member(edit self, edit tx: Tx, _member_id: Str) {
  State { events: _, crew: _ } = self  // A new table won't compile until it's listed here.
  for id in @events.all_with_key(it => it.manager, tx.user_id).keys() { @remove_event(id) }
  for key in @crew.all_with_key(it => it.member, tx.user_id).keys() { @crew.remove(key) }
}

// Whether each event that a change saved passes the test, which is given its manager's id, the
// event as it was, and the event as it is now. A new event counts as having been empty.
inline fn all_saves(before: State, after: State, passes: fn(Str, Event, Event) -> Bool) -> Bool {
  after.events.all_changes(before.events, (_, old_row, new_row) => {
    row = new_row else return true
    reader = private_rows.read_as(row.owner)
    is_now = row.read(reader) else return false
    match old_row {
      some(earlier) => earlier.read(reader) is some(was) and passes(row.owner, was, is_now)
      none => passes(row.owner, Event { title: is_now.title }, is_now)
    }
  })
}

pub State is saved_state.Stored {
  keeps_members = true

  // This runs after every change, whichever route made it. If a rule is broken, nothing is saved.
  fn rules(before: State, after: State, edit tx: Tx) {
    State { events, crew } = after  // A new table won't compile until it's listed here.

    keeps_manager = events.all_changes(before.events, (_, old_row, new_row) => {
      manager = old_row?.owner else tx.user_id
      if new_row is some(row) { row.owner == manager } else { manager == tx.user_id }
    })

    kept_manager = tx.keeps_rule("an event belongs to whoever created it", keeps_manager)
    proved require kept_manager

    only_by_crew = events.all_changes(before.events, (id, old_row, _) => {
      old_row is none or before.crew.has((id, tx.user_id))
    })

    tx.guard_rule("only its crew can change an event", only_by_crew)

    timed_by_manager = all_saves(before, after, (manager, was, is_now) => {
      manager == tx.user_id or is_now.has_timing_of(was)
    })

    kept_timed_by_manager =
      tx.keeps_rule("only its manager can change an event's timing", timed_by_manager)
    proved require kept_timed_by_manager

    planned_in_time =
      all_saves(before, after, (_, was, is_now) => is_now.overrides_no_new_time(was))

    kept_planned_in_time =
      tx.keeps_rule("a moment is never planned anew for after its delay", planned_in_time)
    proved require kept_planned_in_time

    now = times.minute_of(tx.now)
    delayed_ahead = all_saves(before, after, (_, was, is_now) => {
      is_now.delays.all((moment, until) => until >= now or was.delays.get(moment) == until)
    })

    kept_delayed_ahead = tx.keeps_rule("a delay is never set in the past", delayed_ahead)
    proved require kept_delayed_ahead

    keeps_work =
      all_saves(before, after, (_, was, is_now) => is_now.drops_no_job_in_progress(was, now))
    tx.guard_rule("a job in progress only leaves the plan by being cancelled", keeps_work)

    never_move =
      all_saves(before, after, (_, was, is_now) => is_now.records.keeps_times_of(was.records))
    kept_never_move = tx.keeps_rule("recorded times never move", never_move)
    proved require kept_never_move

    // A proof starts from any rows at all, so this says that no change makes the first shared job.
    one_holder = all_saves(before, after, (_, was, is_now) => {
      not is_now.records.has_shared_job() or was.records.has_shared_job()
    })

    kept_one_holder = tx.keeps_rule("two people never hold the same job", one_holder)
    proved require kept_one_holder

    stay_discarded =
      all_saves(before, after, (_, was, is_now) => is_now.records.keeps_discards_of(was.records))
    kept_stay_discarded = tx.keeps_rule("a discarded attempt never counts again", stay_discarded)
    proved require kept_stay_discarded

    only_by_manager = crew.all_changes(before.crew, ((id, member), _, name) => {
      is_leaving = member == tx.user_id and name is none
      is_leaving or (before.events.get(id) else events.get(id))?.owner == tx.user_id
    })

    kept_only_by_manager =
      tx.keeps_rule("only the manager chooses the crew, but anyone can leave it", only_by_manager)
    proved require kept_only_by_manager

    tx.guard_rule(
      "a crew has at most 200 people",
      crew.all_changes(before.crew, ((id, _), _, _) => crew.count_under(id) <= max_crew),
      message: "This event has too many staff.",
    )

    has_room = events.all_changes(before.events, (_, _, new_row) => {
      row = new_row else return true
      row.read(private_rows.read_as(row.owner)) is some(event)
        and event.records.size() <= max_records
    })

    tx.guard_rule(
      "an event has at most 5,000 records",
      has_room,
      message: "This event has too many records.",
    )

    // Records are never removed, so one person could otherwise fill the event, and stop it for
    // good. Someone who is already over their share can still finish what they have.
    within_share = all_saves(before, after, (manager, was, is_now) => {
      claims = is_now.records.claims_by(tx.user_id)
      manager == tx.user_id or claims <= max(max_staff_claims, was.records.claims_by(tx.user_id))
    })

    tx.guard_rule(
      "a member of staff makes at most 1,000 claims at an event",
      within_share,
      message: "You've claimed too many jobs at this event.",
    )

    tx.guard_rule(
      "a member manages at most 200 events",
      events.count_by(it => it.manager, tx.user_id) <= max_events,
      message: "You manage too many events. Delete an old one.",
    )
  }
}
