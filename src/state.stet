// The stored data, and the rules that every change to it has to follow.
part access, privacy, reversals

import error
import json { Json }
import time
import server/http { SignedIn }
import server/saved_state { Tx }
import server/store
import ./books { Line }
import ./events { Event }
import ./plan { Name, Plan }
import ./refusal { Refusal }
import ./traverse { Traverse }

pub data Stored { name: Name, creator: Text, traverse: Traverse }
data StoredIndexes { creator: store.Index<Text> }

StoredIndexes is store.Indexes<Text, Stored> {
  fn add_keys(edit self, _id: Text, stored: Stored) { @creator.add(stored.creator) }
}

// One event in a traverse's log: when it was logged, by whom, at which waypoint, and what it added
// to the books. `set_aside_liters` is what it added to all that the open uses hold.
pub data Entry {
  number: Int,
  time: Moment,
  by: Text,
  at: Text,
  event: Event,
  liters: Line,
  set_aside_liters: Int = 0,
}

pub Entry is Json

// The tables are private, so a route reaches them only through this module.
pub type State {
  traverses: store.Table<Text, Stored, store.InMemory, StoredIndexes> = store.Table(),
  // by traverse and member
  crew: store.Table<(Text, Text), Seat, store.InMemory, SeatIndexes> = store.Table(),
  // by traverse and number, from 1
  log: store.Table<(Text, Int), Entry, store.InMemory, EntryIndexes> = store.Table(),
}

pub State is store.Tables

pub const database = saved_state.Database<State>.new()

pub State is saved_state.Stored {
  keeps_members = true

  fn rules(before: State, after: State, edit tx: Tx) {
    State { traverses, crew, log } = after  // A new table won't compile until it's listed here.

    planner_chose = crew.all_changes(before.crew, ((id, _), _, _) => {
      before.has_role(tx.user_id, id, :planner) or not before.traverses.has(id)
    })

    kept_planner_chose = tx.keeps_rule("only a planner changes the crew", planner_chose)
    proved require kept_planner_chose

    planner_planned = traverses.all_changes(before.traverses, (id, earlier, later) => {
      earlier is none
        or earlier?.traverse.plan == later?.traverse.plan
        or before.has_role(tx.user_id, id, :planner)
    })

    kept_planner_planned = tx.keeps_rule("only a planner changes the plan", planner_planned)
    proved require kept_planner_planned

    // This looks at the open uses, so it holds whatever `is_job_of` says. Anyone may make one
    // dearer.
    leader_approved = traverses.all_changes(before.traverses, (id, earlier, later) => {
      approved_liters(later) <= approved_liters(earlier) or before.has_role(tx.user_id, id, :leader)
    })

    kept_leader_approved = tx.keeps_rule("only a leader approves a use", leader_approved)
    proved require kept_leader_approved

    right_author = log.all_changes(before.log, ((id, _), _, entry) => {
      entry is some(added) and before.may_log(tx.user_id, id, added.event)
    })

    kept_right_author = tx.keeps_rule("an event is logged by someone whose job it is", right_author)
    proved require kept_right_author

    log_is_fixed = log.all_old_rows(before.log, _ => false)
    kept_log_is_fixed = tx.keeps_rule("the log is never rewritten", log_is_fixed)
    proved require kept_log_is_fixed

    reversed_once = log.all_changes(before.log, ((id, _), _, entry) => match entry?.event {
      some(:reversal(reversal)) => after.times_reversed(id, reversal.entry) == 1
      else => true
    })

    kept_reversed_once = tx.keeps_rule("no entry is reversed twice", reversed_once)
    proved require kept_reversed_once

    explained = traverses.all_changes(
      before.traverses,
      (id, _, _) => after.log_explains(before, id),
    ) and log.all_changes(before.log, ((id, _), _, _) => after.log_explains(before, id))
    kept_explained = tx.keeps_rule("the books change by just what's logged", explained)
    proved require kept_explained

    replays = traverses.all_changes(before.traverses, (id, _, _) => after.replays(before, id))
      and log.all_changes(before.log, ((id, _), _, _) => after.replays(before, id))
    kept_replays = tx.keeps_rule("a convoy changes by just what's logged or planned", replays)
    proved require kept_replays

    // A request may break the rest. Each has a message, so it gets a 409 and not a 500.
    has_planner = crew.all_changes(before.crew, ((id, _), _, _) => {
      crew.all().under(id).values().any(seat => seat.roles.has(:planner))
    })

    tx.guard_rule("a crew has a planner", has_planner, message: "A crew needs a planner.")

    crew_fits = crew.all_changes(before.crew, ((id, _), _, _) => crew.count_under(id) <= 100)
    tx.guard_rule("a crew has at most 100 members", crew_fits, message: "The crew is full.")

    log_fits = log.all_changes(before.log, ((_, number), _, _) => number <= 1_000_000)
    tx.guard_rule("a log has at most a million events", log_fits, message: "The log is full.")

    within_quota = traverses.all_new_values(
      before.traverses,
      stored => stored.creator,
      creator => traverses.count_by(it => it.creator, creator) <= 100,
    )
    tx.guard_rule(
      "a member creates at most 100 traverses",
      within_quota,
      message: "You have created too many traverses.",
    )
  }
}

fn approved_liters(stored: Stored?) -> Int {
  stored.map(it => it.traverse.approved_liters()) else 0
}

// Whether a traverse's books differ from `before` by the one entry that was added, if any was.
fn State.log_explains(self, before: State, id: Str) -> Bool {
  stored = @traverses.get(id) else return false
  earlier = before.traverses.get(id).map(it => it.traverse.books.totals()) else Line {}
  count = before.log.count_under(id)
  if @log.count_under(id) == count { return stored.traverse.books.totals() == earlier }

  @log.count_under(id) == count + 1
    and @log.get((id, count + 1)) is some(entry)
    and stored.traverse.books.totals() == earlier.plus(entry.liters)
}

// Whether a traverse is just what its new entry makes of the one in `before`. With no new entry, it
// has to be as it was, or just what its new plan makes of that.
fn State.replays(self, before: State, id: Str) -> Bool {
  later = @traverses.get(id)?.traverse else return false
  var replayed = before.traverses.get(id)?.traverse else Traverse.new(later.plan)
  number = before.log.count_under(id) + 1
  if @log.count_under(id) >= number {
    entry = @log.get((id, number)) else return false
    _ = before.carry_out(id, edit replayed, entry.event, entry.number, entry.time) catch _ {
      return false
    }
  } else if replayed != later {
    replayed.replan(later.plan) catch _ { return false }
  }

  replayed == later
}

// Applies an event to a copy of the traverse `id`, given its log so far.
fn State.carry_out(
  self,
  id: Str,
  edit traverse: Traverse,
  event: Event,
  number: Int,
  now: Moment,
) -> Line {
  // A reversal moves no fuel that's been measured since its entry, whatever that entry was.
  claim every later: Int {
    if event is :reversal(reversal)
        and later > reversal.entry
        and @log.row((id, later)) is some(entry) {
      fuel_measured_by(entry.event, traverse) == fuel_measured_by(entry.event, old traverse)
    }
  }

  traverse.apply(event, number, time.date(now), @undone_by(id, event))
}

// Returns the id of a new traverse, whose creator is its first planner.
pub fn State.create(edit self, edit tx: Tx, name: Name, plan: Plan) -> Text {
  proved require plan.has_distinct_waypoints()

  creator = tx.members.get(tx.user_id) else panic("the caller is a member")
  id = tx.new_id()
  @traverses.insert(id, Stored { name, creator: tx.user_id, traverse: Traverse.new(plan) })
  @crew.insert((id, tx.user_id), Seat { name: creator.name, roles: [:planner] })
  id
}

pub fn State.replan(edit self, tx: Tx, id: Str, plan: Plan) {
  proved require plan.has_distinct_waypoints()

  @check_planner(tx.user_id, id)
  var stored = @traverses.get(id) else panic("a crew has a traverse")
  stored.traverse.replan(plan) catch refusal { fail refusal.error() }
  @traverses.put(id, stored)
}

// Carries out an event, and adds it to the log.
pub fn State.record(edit self, edit tx: Tx, id: Str, event: Event) -> Entry {
  author = @seat_of(tx.user_id, id)
  if not @may_log(tx.user_id, id, event) { fail wrong_role() }

  var stored = @traverses.get(id) else panic("a crew has a traverse")
  number = @log.count_under(id) + 1
  was_set_aside = stored.traverse.set_aside()
  liters = @carry_out(id, edit stored.traverse, event, number, tx.now) catch refusal {
    fail refusal.error()
  }

  entry = Entry {
    number,
    time: tx.now,
    by: author.name,
    at: stored.traverse.position(),
    event,
    liters,
    set_aside_liters: stored.traverse.set_aside() - was_set_aside,
  }

  @traverses.put(id, stored)
  @log.insert((id, number), entry)
  entry
}
