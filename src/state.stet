// The stored data, and the rules that every change to it has to follow.
import server/saved_state { Tx }
import server/store
import ./plan { Name, Plan }

data Stored { name: Name, creator: Text, plan: Plan }
data StoredIndexes { creator: store.Index<Text> }

StoredIndexes is store.Indexes<Text, Stored> {
  fn add_keys(edit self, _id: Text, stored: Stored) { @creator.add(stored.creator) }
}

// The tables are private, so a route reaches them only through this module.
pub type State {
  traverses: store.Table<Text, Stored, store.InMemory, StoredIndexes> = store.Table(),
}

pub State is store.Tables

pub const database = saved_state.Database<State>.new()

pub State is saved_state.Stored {
  keeps_members = true

  fn rules(before: State, after: State, edit tx: Tx) {
    State { traverses } = after  // A new table won't compile until it's listed here.

    within_quota = traverses.all_new_values(
      before.traverses,
      stored => stored.creator,
      creator => traverses.count_by(it => it.creator, creator) <= 100,
    )
    tx.guard_rule(
      "a member creates at most 100 traverses",
      within_quota,
      message: "You have created too many traverses.",
    )
  }
}

// Returns the new traverse's id.
pub fn State.create(edit self, edit tx: Tx, name: Name, plan: Plan) -> Text {
  id = tx.new_id()
  @traverses.insert(id, Stored { name, creator: tx.user_id, plan })
  id
}
