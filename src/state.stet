// The stored data. Rows are kept in memory, and each change is synced to a log on disk before its
// response is sent.
part rules

import server/private_rows { Private }
import server/saved_state { Tx }
import server/store
import ./plan { Plan }
import ./records { Records }
import ./schedule
import ./times

pub type Title = Text
  where not it.is_blank() and it.char_count() <= 120, "must have 1 to 120 characters"

// One celebration. Its row's owner is its manager.
pub data Event {
  title: Title,
  plan: Plan = Plan {},
  // The minute that each delayed moment is put off until, by its name. These are kept apart from
  // the plan, so that sending a corrected plan doesn't undo them.
  delays: Map<Text, Int> = Map(),
  records: Records = Records(),
}

pub fn Event.has_timing_of(self, other: Event) -> Bool {
  @plan == other.plan and @delays == other.delays and @records.confirmed == other.records.confirmed
}

pub data EventIndexes { manager: store.Index<Text> }

pub EventIndexes is store.Indexes<Text, Private<Event>> {
  fn add_keys(edit self, _id: Text, event: Private<Event>) { @manager.add(event.owner) }
}

pub data CrewIndexes { member: store.Index<Text> }

pub CrewIndexes is store.Indexes<(Text, Text), Text> {
  fn add_keys(edit self, key: (Text, Text), _name: Text) { @member.add(key.1) }
}

pub type State {
  pub events: store.Table<Text, Private<Event>, store.InMemory, EventIndexes> = store.Table(),
  // The names of each event's manager and staff, by the event's id and the member's.
  pub crew: store.Table<(Text, Text), Text, store.InMemory, CrewIndexes> = store.Table(),
}

pub State is store.Tables

pub const database = saved_state.Database<State>.new()

// Replaces an event that `access.event` has returned.
pub fn State.save_event(edit self, id: Str, take event: Event) {
  manager = @events.get(id)?.owner else panic("the event was read in this change")
  @events.put(id, Private(manager, event))
}

pub fn State.remove_event(edit self, id: Str) {
  @events.remove(id)
  _ = @crew.remove_range(:under(id))
}

// Deletes the events that a removed member managed, and takes them off other crews. The library
// calls it as that member.
pub fn State.remove_member(edit self, edit tx: Tx, _member_id: Str) {
  State { events: _, crew: _ } = self  // A new table won't compile until it's listed here.
  for id in @events.all_with_key(it => it.manager, tx.user_id).keys() { @remove_event(id) }
  for key in @crew.all_with_key(it => it.member, tx.user_id).keys() { @crew.remove(key) }
}
