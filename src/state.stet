// The stored data, and the rules that every change to it has to follow.
part access

import error
import server/http { SignedIn }
import server/saved_state { Tx }
import server/store
import ./plan { Name, Plan }

pub data Stored { name: Name, creator: Text, plan: Plan }
data StoredIndexes { creator: store.Index<Text> }

StoredIndexes is store.Indexes<Text, Stored> {
  fn add_keys(edit self, _id: Text, stored: Stored) { @creator.add(stored.creator) }
}

// The tables are private, so a route reaches them only through this module.
pub type State {
  traverses: store.Table<Text, Stored, store.InMemory, StoredIndexes> = store.Table(),
  // by traverse and member
  crew: store.Table<(Text, Text), Seat, store.InMemory, SeatIndexes> = store.Table(),
}

pub State is store.Tables

pub const database = saved_state.Database<State>.new()

pub State is saved_state.Stored {
  keeps_members = true

  fn rules(before: State, after: State, edit tx: Tx) {
    State { traverses, crew } = after  // A new table won't compile until it's listed here.

    planner_chose = crew.all_changes(before.crew, ((id, _), _, _) => {
      before.has_role(tx.user_id, id, :planner) or not before.traverses.has(id)
    })

    kept_planner_chose = tx.keeps_rule("only a planner changes the crew", planner_chose)
    proved require kept_planner_chose

    // A request may break the rest. Each has a message, so it gets a 409 and not a 500.
    has_planner = crew.all_changes(before.crew, ((id, _), _, _) => {
      crew.all().under(id).values().any(seat => seat.roles.has(:planner))
    })

    tx.guard_rule("a crew has a planner", has_planner, message: "A crew needs a planner.")

    crew_fits = crew.all_changes(before.crew, ((id, _), _, _) => crew.count_under(id) <= 100)
    tx.guard_rule("a crew has at most 100 members", crew_fits, message: "The crew is full.")

    within_quota = traverses.all_new_values(
      before.traverses,
      stored => stored.creator,
      creator => traverses.count_by(it => it.creator, creator) <= 100,
    )
    tx.guard_rule(
      "a member creates at most 100 traverses",
      within_quota,
      message: "You have created too many traverses.",
    )
  }
}

// Returns the id of a new traverse, whose creator is its first planner.
pub fn State.create(edit self, edit tx: Tx, name: Name, plan: Plan) -> Text {
  creator = tx.members.get(tx.user_id) else panic("the caller is a member")
  id = tx.new_id()
  @traverses.insert(id, Stored { name, creator: tx.user_id, plan })
  @crew.insert((id, tx.user_id), Seat { name: creator.name, roles: [:planner] })
  id
}
