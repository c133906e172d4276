// These tests break each rule in `State.rules` on purpose. The routes never do, so nothing else
// would notice if a rule were weakened or removed.
import random
import ./event_json {
  arrival, burn, cache, delivery, depot_level, detour, heating, pick_up, progress, reversal, sled,
  snow, supply, tank_level, turn, use_burned, use_canceled,
}
import ./events { Burn }
import ./model { Model }
import ./samples { sample_plan, today }

// ## Making changes

// Returns the first rule that `user_id` would break by making this edit to `before`.
fn broken_rule(before: State, user_id: Str, make_edit: fn(edit State, edit Tx)) -> Text? {
  var after = copy before, tx = saved_state.fake_tx(user_id, Moment.epoch())
  make_edit(edit after, edit tx)
  saved_state.run_rules(before, after, edit tx)
  tx.broken_rule.map(broken => "{broken.text()}")
}

fn is_allowed(before: State, user_id: Str, make_edit: fn(edit State, edit Tx)) -> Bool {
  broken_rule(before, user_id, make_edit) is none
}

fn add_traverse(edit state: State, id: Str) {
  state.traverses.put(id, Stored {
    name: "Pole",
    creator: "pat",
    traverse: Traverse.new(sample_plan()),
  })
}

fn seat(edit state: State, name: Str, role: Role) {
  state.crew.put(("t", name), Seat { name, roles: [role] })
}

fn drop_storm_days(edit state: State) {
  _ = state.traverses.update("t", stored => {
    stored.traverse.replan(Plan { ..sample_plan(), storm_days: 0 }) catch _ { panic("it fits") }
  })
}

// Carries out an event, and returns what it added to the books. A reversal undoes `undone`.
fn apply_unlogged(edit state: State, event: Str, undone: Event? = none) -> Line {
  var stored = state.traverses.get("t") else panic("there's a traverse")
  liters = stored.traverse.apply(json.decode<Event>(event), next_number(state), today, undone)
  state.traverses.put("t", stored)
  liters
}

fn next_number(state: State) -> Int { state.log.count_under("t") + 1 }

// Writes an entry, and leaves the traverse alone. No rule reads its `by` or its `at`.
fn put_entry(edit state: State, number: Int, event: Event, liters: Line) {
  entry = Entry { number, time: Moment.epoch(), by: "ann", at: "Coast", event, liters }
  state.log.put(("t", number), entry)
}

const hundred_liters = json.try_decode<Event>(supply(100)) else panic("it's an event")

// Logs a supply of 100 L without carrying it out. Its entry says that it added `booked`.
fn log_supply(edit state: State, number: Int, booked: Int = 100) {
  put_entry(edit state, number, hundred_liters, Line { supplied: booked, carried: booked })
}

// Carries out an event, and logs it. The log says what a reversal undoes, unless `undone` does.
fn apply_and_log(edit state: State, event: Str, undone: Event? = none) {
  decoded = json.decode<Event>(event)
  liters = apply_unlogged(edit state, event, undone else state.undone_by("t", decoded))
  put_entry(edit state, next_number(state), decoded, liters)
}

fn is_logged(edit state: State, event: Str) -> Bool {
  apply_and_log(edit state, event) catch _ { return false }
  true
}

// ## States to start from

// The traverse "t", which Pat plans, Max keeps running and Lee leads.
fn crewed() -> State {
  var state = State {}
  add_traverse(edit state, "t")
  seat(edit state, "pat", :planner)
  seat(edit state, "max", :mechanic)
  seat(edit state, "lee", :leader)
  state
}

// Ann has every role. There's fuel aboard and at the Shelf, and use 3 is open.
fn under_way() -> State {
  var state = crewed()
  state.crew.put(("t", "ann"), Seat { name: "ann", roles: [:planner, :mechanic, :leader] })
  apply_and_log(edit state, supply(6_000))
  apply_and_log(edit state, supply(700, depot: "Shelf"))
  apply_and_log(edit state, heating(4))
  state
}

// ## Who may do what

test "only a planner changes the crew" {
  user = each("pat", "max", "lee", "stranger")
  expect is_allowed(crewed(), user, (state, _) => seat(edit state, "max", :leader))
    == (user == "pat")
}

test "only a planner changes the plan" {
  user = each("pat", "max", "lee", "stranger")
  expect is_allowed(crewed(), user, (state, _) => drop_storm_days(edit state)) == (user == "pat")
}

test "only a leader approves a use" {
  user = each("pat", "max", "lee", "stranger")
  broken = broken_rule(under_way(), user, (state, _) => { apply_and_log(edit state, heating(1)) })

  expect if user == "lee" { broken is none } else { broken == "only a leader approves a use" }
}

test "an event is logged by someone whose job it is" {
  user = each("pat", "max", "lee", "stranger")
  allowed = is_allowed(crewed(), user, (state, _) => {
    _ = apply_unlogged(edit state, supply(100))
    log_supply(edit state, 1)
  })

  expect allowed == (user == "pat")
}

test "each event is the job of the roles that README.md lists" {
  (event, roles) = each(
    (supply(1), "planner"),
    (depot_level("A", 1), "planner mechanic"),
    (reversal(1), "planner mechanic"),
    (tank_level(1), "mechanic"),
    (arrival("A"), "mechanic"),
    (progress("A", 1), "mechanic"),
    (snow("A", "firm"), "mechanic"),
    (sled("A", is_hitched: true), "mechanic"),
    (pick_up(1), "mechanic"),
    (cache(1), "mechanic"),
    (delivery(1), "mechanic"),
    (burn(1, "camp"), "mechanic"),
    (heating(1), "leader"),
    (detour(1, "firm"), "leader"),
    (use_burned(1), "mechanic leader"),
    (use_canceled(1), "leader"),
    (turn("homeward"), "leader"),
  )

  for role in Role.all {
    expect is_job_of(role, json.decode<Event>(event)) == roles.contains(role.name)
  }
}

// ## The log

test "the log is never rewritten" {
  var before = crewed()
  _ = apply_unlogged(edit before, supply(100))
  log_supply(edit before, 1)
  expect not is_allowed(before, "pat", (state, _) => log_supply(edit state, 1, booked: 99))
  expect not is_allowed(before, "pat", (state, _) => state.log.remove(("t", 1)))
}

test "the books change by just what's logged" {
  rule = "the books change by just what's logged"
  expect rule
    == broken_rule(crewed(), "pat", (state, _) => { _ = apply_unlogged(edit state, supply(100)) })
  expect rule == broken_rule(crewed(), "pat", (state, _) => log_supply(edit state, 1))
  expect rule == broken_rule(crewed(), "pat", (state, _) => state.traverses.remove("t"))
  expect rule == broken_rule(crewed(), "pat", (state, _) => {
    _ = apply_unlogged(edit state, supply(100))
    log_supply(edit state, 1, booked: 99)
  })

  expect rule == broken_rule(crewed(), "pat", (state, _) => {
    apply_and_log(edit state, supply(100))
    log_supply(edit state, 2, booked: 0)
  })
}

test "nothing has happened to a new traverse" {
  expect not is_allowed(State {}, "pat", (state, _) => {
    add_traverse(edit state, "t")
    _ = apply_unlogged(edit state, turn("homeward"))
  })
}

test "a convoy can't be turned around, unlogged, as a member is removed" {
  var before = crewed()
  _ = apply_unlogged(edit before, turn("homeward"))
  expect not is_allowed(before, "pat", (state, _) => {
    state.crew.remove(("t", "max"))
    _ = apply_unlogged(edit state, turn("outbound"))
  })
}

type FairChange = no_change | new_crew | new_plan | new_entry

// None of these changes the books' totals.
test "nothing happens to a convoy unlogged, whatever else the change does" {
  fair = each(FairChange.all)
  hidden: List<Text> = each(
    [turn("homeward")],
    [snow("Pole", "deep")],
    [sled("drill", is_hitched: false)],
    [heating(1)],
    [use_canceled(3)],
    [use_canceled(3), heating(4)],
    [depot_level("Shelf", 0), depot_level("Pole", 700)],
  )

  is_hiding = each(false, true)
  allowed = is_allowed(under_way(), "ann", (state, _) => {
    match fair {
      :no_change => {}
      :new_crew => state.crew.remove(("t", "max"))
      :new_plan => drop_storm_days(edit state)
      :new_entry => apply_and_log(edit state, tank_level(5_900))
    }

    if is_hiding {
      for event in hidden { _ = apply_unlogged(edit state, event) }
    }
  })

  expect allowed == not is_hiding
}

test "a convoy doesn't move by an entry that only says that the same liters were burned" {
  allowed = is_allowed(under_way(), "ann", (state, _) => {
    apply_and_log(edit state, arrival("Shelf"))
    _ = state.log.update(("t", 4), entry => {
      entry.event = :burn(Burn { liters: entry.liters.burned, reason: :camp })
    })
  })

  expect not allowed
}

// ## Reversals

test "no entry is reversed twice" {
  var before = under_way()
  apply_and_log(edit before, supply(100))
  expect is_allowed(
    before,
    "ann",
    (state, _) => apply_and_log(edit state, reversal(4), undone: hundred_liters),
  )

  apply_and_log(edit before, reversal(4), undone: hundred_liters)
  expect broken_rule(
    before,
    "ann",
    (state, _) => apply_and_log(edit state, reversal(4), undone: hundred_liters),
  ) == "no entry is reversed twice"
}

test "a reversal undoes nothing but the entry that it names" {
  entry = each(0..=4)
  expect not is_allowed(
    under_way(),
    "ann",
    (state, _) => apply_and_log(edit state, reversal(entry), undone: hundred_liters),
  )
}

const fuel_events: List<Text> = [
  supply(2_500),
  supply(700, depot: "Pole"),
  supply(600, depot: "Shelf"),
  burn(900),
  delivery(800),
  pick_up(300),
  depot_level("Pole", 1_000),
  depot_level("Shelf", 1_000),
  tank_level(9_000),
  progress("Pole", 99),
  progress("Pole", 99, tank_liters: 2_000),
  arrival("Pole"),
  arrival("Pole", tank_liters: 5_000),
]

test "the log allows just the reversals that a plain convoy does" (seed: u64) {
  var rng = random.new(seed), state = crewed(), model = Model.new(sample_plan())
  to_pole = sample_plan().legs.map(leg => arrival(leg.to.name, tank_liters: 5_000))
  for number in 1..=40 {
    while state.log.count_under("t") < number {
      event = if number <= to_pole.size {
        to_pole[number - 1]
      } else if rng.below(2) == 0 {
        reversal(number - rng.below(8))
      } else {
        fuel_events[rng.below(fuel_events.size)]
      }

      expect is_logged(edit state, event) == model.log(json.decode<Event>(event), number)
      expect state.traverses.get("t")?.traverse.books.totals().carried == model.tanks
    }
  }
}

// ## Limits

test "a crew has a planner" {
  expect not is_allowed(crewed(), "pat", (state, _) => seat(edit state, "pat", :leader))
}

test "a crew has at most 100 members" {
  size = each(100, 101)
  allowed = is_allowed(crewed(), "pat", (state, _) => {
    for i in 3..size { seat(edit state, "{i}", :mechanic) }
  })

  expect allowed == (size == 100)
}

test "a member creates at most 100 traverses" {
  count = each(100, 101)
  allowed = is_allowed(State {}, "pat", (state, _) => {
    for i in 0..count { add_traverse(edit state, "{i}") }
  })

  expect allowed == (count == 100)
}

test "a log has at most a million events" {
  set_time_limit(120s)
  number = each(1_000_000, 1_000_001)
  var before = crewed()
  for earlier in 1..number { log_supply(edit before, earlier, booked: 0) }
  allowed = is_allowed(before, "pat", (state, _) => {
    _ = apply_unlogged(edit state, supply(100))
    log_supply(edit state, number)
  })

  expect allowed == (number == 1_000_000)
}
