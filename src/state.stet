// The stored data, and the rules that it follows. Rows are kept in memory, and each change is
// synced to a log on disk before its response is sent.
import server/private_rows { Private }
import server/saved_state { Tx }
import server/store

pub type Title = Text
  where not it.is_blank() and it.char_count() <= 120, "must have 1 to 120 characters"

// One celebration. Its row's owner is its manager.
pub data Event { title: Title }

pub data EventIndexes { manager: store.Index<Text> }

pub EventIndexes is store.Indexes<Text, Private<Event>> {
  fn add_keys(edit self, _id: Text, event: Private<Event>) { @manager.add(event.owner) }
}

pub type State {
  pub events: store.Table<Text, Private<Event>, store.InMemory, EventIndexes> = store.Table(),
}

pub State is store.Tables

pub const database = saved_state.Database<State>.new()

const max_events = 200

// Deletes the events that a removed member managed. The library calls it as that member.
pub fn State.remove_member(edit self, edit tx: Tx, _member_id: Str) {
  State { events: _ } = self  // A new table won't compile until it's listed here.
  for id in @events.all_with_key(it => it.manager, tx.user_id).keys() { @events.remove(id) }
}

pub State is saved_state.Stored {
  keeps_members = true

  // This runs after every change, whichever route made it. If a rule is broken, nothing is saved.
  fn rules(before: State, after: State, edit tx: Tx) {
    State { events } = after  // A new table won't compile until it's listed here.

    keeps_manager = events.all_changes(before.events, (_, old_row, new_row) => {
      manager = old_row?.owner else tx.user_id
      if new_row is some(row) { row.owner == manager } else { manager == tx.user_id }
    })

    tx.guard_rule("an event belongs to whoever created it", keeps_manager)

    tx.guard_rule(
      "a member manages at most 200 events",
      events.count_by(it => it.manager, tx.user_id) <= max_events,
      message: "You manage too many events. Delete an old one.",
    )
  }
}
