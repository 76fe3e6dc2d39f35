// The stored data, and the rules that it follows. Rows are kept in memory, and each change is
// synced to a log on disk before its response is sent.
import server/private_rows { Private }
import server/saved_state { Tx }
import server/store
import ./topics { Topic }

// The most posts that a reader wants in one day.
pub type DailyLimit = Int where 1 <= it <= 10_000

// A reader with no topics wants every story.
pub data Preferences { topics: List<Topic>, daily_limit: DailyLimit }

// Any module can find, count, save and remove a `Private` row, but can only look inside one through
// access.stet.
pub type State {
  pub preferences: store.Table<Text, Private<Preferences>> = store.Table(),  // by reader
}

pub State is store.Tables

pub const database = saved_state.Database<State>.new()

// Deletes a removed member's rows. The library calls it as that member.
pub fn State.remove_member(edit self, edit tx: Tx, _member_id: Str) {
  State { preferences: _ } = self  // A new table won't compile until it's listed here.
  @preferences.remove(tx.user_id)
}

pub State is saved_state.Stored {
  keeps_members = true

  // This runs after every change, whichever route or job made it. If a rule is broken, nothing is
  // saved.
  fn rules(before: State, after: State, edit tx: Tx) {
    State { preferences } = after  // A new table won't compile until it's listed here.

    own_preferences = preferences.all_changes(before.preferences, (reader, _, row) => {
      reader == tx.user_id and (row is none or row?.owner == reader)
    })

    tx.guard_rule("a reader can change only their own preferences", own_preferences)
  }
}
