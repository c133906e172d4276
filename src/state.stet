// The stored data, and the changes that routes make to it. Each has to pass rules.stet.
part access, reversals, rules, promises/privacy

import error
import json { Json }
import time
import server/http { SignedIn }
import server/saved_state { Tx }
import server/store
import ./books { Line }
import ./events { Event }
import ./plan { Name, Plan }
import ./refusal { Refusal }
import ./traverse { Traverse }

pub data Stored { name: Name, creator: Text, traverse: Traverse }
data StoredIndexes { creator: store.Index<Text> }

StoredIndexes is store.Indexes<Text, Stored> {
  fn add_keys(edit self, _id: Text, stored: Stored) { @creator.add(stored.creator) }
}

// One event in a traverse's log: when it was logged, by whom, and what it added to the books. `at`
// names the convoy's place after the event, which may be between two waypoints. `set_aside_liters`
// is what the event added to all that the open uses hold.
pub data Entry {
  number: Int,
  time: Moment,
  by: Text,
  at: Text,
  event: Event,
  liters: Line,
  set_aside_liters: Int = 0,
}

pub Entry is Json

// The tables are private, so a route reaches them only through this module.
pub type State {
  traverses: store.Table<Text, Stored, store.InMemory, StoredIndexes> = store.Table(),
  // by traverse and member
  crew: store.Table<(Text, Text), Seat, store.InMemory, SeatIndexes> = store.Table(),
  // by traverse and number, from 1
  log: store.Table<(Text, Int), Entry, store.InMemory, EntryIndexes> = store.Table(),
}

pub State is store.Tables

pub const database = saved_state.Database<State>.new()

// Applies an event to a copy of the traverse `id`, given its log so far.
fn State.carry_out(
  self,
  id: Str,
  edit traverse: Traverse,
  event: Event,
  number: Int,
  now: Moment,
) -> Line {
  // A reversal moves no fuel that's been measured since its entry, whatever that entry was.
  claim every later: Int {
    if event is :reversal(reversal)
        and later > reversal.entry
        and @log.row((id, later)) is some(entry) {
      fuel_measured_by(entry.event, traverse) == fuel_measured_by(entry.event, old traverse)
    }
  }

  traverse.apply(event, number, time.date(now), @undone_by(id, event))
}

// Returns the id of a new traverse, whose creator is its first planner.
pub fn State.create(edit self, edit tx: Tx, name: Name, plan: Plan) -> Text {
  proved require plan.has_distinct_waypoints()

  creator = tx.members.get(tx.user_id) else panic("the caller is a member")
  id = tx.new_id()
  @traverses.insert(id, Stored { name, creator: tx.user_id, traverse: Traverse.new(plan) })
  @crew.insert((id, tx.user_id), Seat { name: creator.name, roles: [:planner] })
  id
}

pub fn State.replan(edit self, tx: Tx, id: Str, plan: Plan) {
  proved require plan.has_distinct_waypoints()

  @check_planner(tx.user_id, id)
  var stored = @traverses.get(id) else panic("a crew has a traverse")
  stored.traverse.replan(plan) catch refusal { fail refusal.error() }
  @traverses.put(id, stored)
}

// Carries out an event, and adds it to the log.
pub fn State.record(edit self, edit tx: Tx, id: Str, event: Event) -> Entry {
  author = @seat_of(tx.user_id, id)
  if not @may_log(tx.user_id, id, event) { fail wrong_role() }

  var stored = @traverses.get(id) else panic("a crew has a traverse")
  number = @log.count_under(id) + 1
  was_set_aside = stored.traverse.set_aside()
  liters = @carry_out(id, edit stored.traverse, event, number, tx.now) catch refusal {
    fail refusal.error()
  }

  entry = Entry {
    number,
    time: tx.now,
    by: author.name,
    at: stored.traverse.position(),
    event,
    liters,
    set_aside_liters: stored.traverse.set_aside() - was_set_aside,
  }

  @traverses.put(id, stored)
  @log.insert((id, number), entry)
  entry
}
