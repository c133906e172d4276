// The rules that every change to the stored data has to follow. state.tests breaks each on purpose.
part of state

pub State is saved_state.Stored {
  keeps_members = true

  // `keeps_rule` checks a rule at every save, and refuses a change that breaks it with a 500. The
  // `proved require` on what it returns never runs. It has the prover show that no route can break
  // the rule, and it only works here, so it can't be moved to a helper.
  fn rules(before: State, after: State, edit tx: Tx) {
    State { traverses: _, crew: _, log } = after  // A new table won't compile until it's listed.

    kept_crew = tx.keeps_rule("only a planner changes the crew", planner_chose(before, after, tx))
    proved require kept_crew

    kept_plan = tx.keeps_rule("only a planner changes the plan", planner_planned(before, after, tx))
    proved require kept_plan

    kept_uses = tx.keeps_rule("only a leader approves a use", leader_approved(before, after, tx))
    proved require kept_uses

    kept_author = tx.keeps_rule(
      "an event is logged by someone whose job it is",
      author_may_log(before, after, tx),
    )
    proved require kept_author

    kept_log = tx.keeps_rule("the log is never rewritten", log.all_old_rows(before.log, _ => false))
    proved require kept_log

    kept_reversals = tx.keeps_rule("no entry is reversed twice", reversed_once(before, after))
    proved require kept_reversals

    kept_books =
      tx.keeps_rule("the books change by just what's logged", all_explained(before, after))
    proved require kept_books

    kept_convoy =
      tx.keeps_rule("a convoy changes by just what's logged or planned", all_replay(before, after))
    proved require kept_convoy

    guard_limits(before, after, edit tx)
  }
}

// ## Who may do what

fn planner_chose(before: State, after: State, tx: Tx) -> Bool {
  after.crew.all_changes(before.crew, ((id, _), _, _) => {
    before.has_role(tx.user_id, id, :planner) or not before.traverses.has(id)
  })
}

fn planner_planned(before: State, after: State, tx: Tx) -> Bool {
  after.traverses.all_changes(before.traverses, (id, earlier, later) => {
    earlier is none
      or earlier?.traverse.plan == later?.traverse.plan
      or before.has_role(tx.user_id, id, :planner)
  })
}

// This looks at the open uses, so it holds whatever `is_job_of` says. Anyone may make one dearer.
fn leader_approved(before: State, after: State, tx: Tx) -> Bool {
  after.traverses.all_changes(before.traverses, (id, earlier, later) => {
    approved_liters(later) <= approved_liters(earlier) or before.has_role(tx.user_id, id, :leader)
  })
}

fn approved_liters(stored: Stored?) -> Int {
  stored.map(it => it.traverse.approved_liters()) else 0
}

fn author_may_log(before: State, after: State, tx: Tx) -> Bool {
  after.log.all_changes(before.log, ((id, _), _, entry) => {
    entry is some(added) and before.may_log(tx.user_id, id, added.event)
  })
}

// ## The log

fn reversed_once(before: State, after: State) -> Bool {
  after.log.all_changes(before.log, ((id, _), _, entry) => match entry?.event {
    some(:reversal(reversal)) => after.times_reversed(id, reversal.entry) == 1
    else => true
  })
}

fn all_explained(before: State, after: State) -> Bool {
  all_changed_traverses(before, after, id => after.log_explains(before, id))
}

fn all_replay(before: State, after: State) -> Bool {
  all_changed_traverses(before, after, id => after.replays(before, id))
}

// Whether `holds` is true of the id of each traverse whose row or log has changed.
fn all_changed_traverses(before: State, after: State, holds: fn(Str) -> Bool) -> Bool {
  after.traverses.all_changes(before.traverses, (id, _, _) => holds(id))
    and after.log.all_changes(before.log, ((id, _), _, _) => holds(id))
}

// Whether a traverse's books differ from `before` by the one entry that was added, if any was.
//
// This catches an entry whose `liters` are wrong, and a second new entry. `replays` sees neither,
// since it reads only the first new entry, and not its `liters`.
fn State.log_explains(self, before: State, id: Str) -> Bool {
  stored = @traverses.get(id) else return false
  earlier = before.traverses.get(id).map(it => it.traverse.books.totals()) else Line {}
  count = before.log.count_under(id)
  if @log.count_under(id) == count { return stored.traverse.books.totals() == earlier }

  @log.count_under(id) == count + 1
    and @log.get((id, count + 1)) is some(entry)
    and stored.traverse.books.totals() == earlier.plus(entry.liters)
}

// Whether a traverse is just what its new entry makes of the one in `before`. With no new entry, it
// has to be as it was, or just what its new plan makes of that.
//
// This catches what leaves the totals right, such as a turn that wasn't logged.
fn State.replays(self, before: State, id: Str) -> Bool {
  later = @traverses.get(id)?.traverse else return false
  var replayed = before.traverses.get(id)?.traverse else Traverse.new(later.plan)
  number = before.log.count_under(id) + 1
  if @log.count_under(id) >= number {
    entry = @log.get((id, number)) else return false
    _ = before.carry_out(id, edit replayed, entry.event, entry.number, entry.time) catch _ {
      return false
    }
  } else if replayed != later {
    replayed.replan(later.plan) catch _ { return false }
  }

  replayed == later
}

// ## Limits

// An honest request may break one of these, so they aren't proved. Each has a message, so that it
// gets a 409 and not a 500.
fn guard_limits(before: State, after: State, edit tx: Tx) {
  tx.guard_rule("a crew has a planner", has_planner(before, after), "A crew needs a planner.")
  tx.guard_rule("a crew has at most 100 members", crew_fits(before, after), "The crew is full.")
  tx.guard_rule("a log has at most a million events", log_fits(before, after), "The log is full.")
  tx.guard_rule(
    "a member creates at most 100 traverses",
    is_within_quota(before, after),
    "You have created too many traverses.",
  )
}

fn has_planner(before: State, after: State) -> Bool {
  after.crew.all_changes(before.crew, ((id, _), _, _) => {
    after.crew.all().under(id).values().any(seat => seat.roles.has(:planner))
  })
}

fn crew_fits(before: State, after: State) -> Bool {
  after.crew.all_changes(before.crew, ((id, _), _, _) => after.crew.count_under(id) <= 100)
}

fn log_fits(before: State, after: State) -> Bool {
  after.log.all_changes(before.log, ((_, number), _, _) => number <= 1_000_000)
}

fn is_within_quota(before: State, after: State) -> Bool {
  after.traverses.all_new_values(
    before.traverses,
    stored => stored.creator,
    creator => after.traverses.count_by(it => it.creator, creator) <= 100,
  )
}
