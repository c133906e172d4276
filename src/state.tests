// These tests break each rule in `State.rules` on purpose. The routes never do, so nothing else
// would notice if a rule were weakened or removed.
import random
import ./events { Arrival, Burn, Reversal, Supply, Turn }
import ./model { Model }
import ./samples { sample_plan, today }

// Returns the first rule that `user_id` would break by making this edit to `before`.
fn broken_rule(before: State, user_id: Str, make_edit: fn(edit State, edit Tx)) -> Text? {
  var after = copy before, tx = saved_state.fake_tx(user_id, Moment.epoch())
  make_edit(edit after, edit tx)
  saved_state.run_rules(before, after, edit tx)
  tx.broken_rule.map(broken => "{broken.text()}")
}

fn is_allowed(before: State, user_id: Str, make_edit: fn(edit State, edit Tx)) -> Bool {
  broken_rule(before, user_id, make_edit) is none
}

fn add_traverse(edit state: State, id: Str) {
  state.traverses.put(id, Stored {
    name: "Pole",
    creator: "pat",
    traverse: Traverse.new(sample_plan()),
  })
}

fn seat(edit state: State, name: Str, role: Role) {
  state.crew.put(("t", name), Seat { name, roles: [role] })
}

// The traverse "t", which Pat plans, Max keeps running and Lee leads.
fn crewed() -> State {
  var state = State {}
  add_traverse(edit state, "t")
  seat(edit state, "pat", :planner)
  seat(edit state, "max", :mechanic)
  seat(edit state, "lee", :leader)
  state
}

test "only a planner changes the crew" {
  user = each("pat", "max", "lee", "stranger")
  expect is_allowed(crewed(), user, (state, _) => seat(edit state, "max", :leader))
    == (user == "pat")
}

test "a crew has a planner" {
  expect not is_allowed(crewed(), "pat", (state, _) => seat(edit state, "pat", :leader))
}

test "a crew has at most 100 members" {
  size = each(100, 101)
  allowed = is_allowed(crewed(), "pat", (state, _) => {
    for i in 3..size { seat(edit state, "{i}", :mechanic) }
  })

  expect allowed == (size == 100)
}

test "a member creates at most 100 traverses" {
  count = each(100, 101)
  allowed = is_allowed(State {}, "pat", (state, _) => {
    for i in 0..count { add_traverse(edit state, "{i}") }
  })

  expect allowed == (count == 100)
}

const supply = Event.supply(Supply { liters: 100 })

fn apply_unlogged(edit state: State, event: Event) {
  _ = state.traverses.update("t", stored => { _ = stored.traverse.apply(event, 1, today) })
}

fn supply_books(edit state: State) { apply_unlogged(edit state, supply) }

fn log_supply(edit state: State, number: Int, liters: Int = 100) {
  line = Line { supplied: liters, carried: liters }
  entry = Entry {
    number,
    time: Moment.epoch(),
    by: "pat",
    at: "Coast",
    event: supply,
    liters: line,
  }

  state.log.put(("t", number), entry)
}

test "an event is logged by someone whose job it is" {
  user = each("pat", "max", "lee", "stranger")
  allowed = is_allowed(crewed(), user, (state, _) => {
    supply_books(edit state)
    log_supply(edit state, 1)
  })

  expect allowed == (user == "pat")
}

test "the books change by just what's logged" {
  rule = "the books change by just what's logged"
  expect rule == broken_rule(crewed(), "pat", (state, _) => supply_books(edit state))
  expect rule == broken_rule(crewed(), "pat", (state, _) => log_supply(edit state, 1))
  expect rule == broken_rule(crewed(), "pat", (state, _) => state.traverses.remove("t"))
  expect rule == broken_rule(crewed(), "pat", (state, _) => {
    supply_books(edit state)
    log_supply(edit state, 1, liters: 99)
  })
}

test "a convoy can't be turned around, unlogged, as a member is removed" {
  var before = crewed()
  apply_unlogged(edit before, :turn(Turn { heading: :homeward }))
  expect not is_allowed(before, "pat", (state, _) => {
    state.crew.remove(("t", "max"))
    apply_unlogged(edit state, :turn(Turn { heading: :outbound }))
  })
}

// Carries out an event, and logs it as a route would.
fn apply_and_log(edit state: State, event_json: Str) {
  (event, number) = (json.decode<Event>(event_json), state.log.count_under("t") + 1)
  var stored = state.traverses.get("t") else panic("there's a traverse")
  was_set_aside = stored.traverse.set_aside()
  liters = stored.traverse.apply(event, number, today, state.undone_by("t", event))
  (at, set_aside_liters) = (stored.traverse.position(), stored.traverse.set_aside() - was_set_aside)
  entry = Entry { number, time: Moment.epoch(), by: "ann", at, event, liters, set_aside_liters }
  state.traverses.put("t", stored)
  state.log.put(("t", number), entry)
}

// Ann has every role. There's fuel aboard and at the Shelf, and use 3 is open.
fn under_way() -> State {
  var state = crewed()
  state.crew.put(("t", "ann"), Seat { name: "ann", roles: [:planner, :mechanic, :leader] })
  apply_and_log(edit state, `{"type":"supply","liters":6000}`)
  apply_and_log(edit state, `{"type":"supply","liters":700,"depot":"Shelf"}`)
  apply_and_log(edit state, `{"type":"heating","hours":4}`)
  state
}

fn drop_storm_days(edit state: State) {
  _ = state.traverses.update("t", stored => {
    stored.traverse.replan(Plan { ..sample_plan(), storm_days: 0 }) catch _ { panic("it fits") }
  })
}

type FairChange = no_change | new_crew | new_plan | new_entry

// None of these changes the books' totals.
test "nothing happens to a convoy unlogged, whatever else the change does" {
  fair = each(FairChange.all)
  hidden = each(
    `[{"type":"turn","heading":"homeward"}]`,
    `[{"type":"snow","leg_to":"Pole","snow":"deep"}]`,
    `[{"type":"sled","name":"drill","is_hitched":false}]`,
    `[{"type":"heating","hours":1}]`,
    `[{"type":"use_canceled","use":3}]`,
    `[{"type":"use_canceled","use":3},{"type":"heating","hours":4}]`,
    `[{"type":"depot_level","depot":"Shelf","liters":0},`
      + `{"type":"depot_level","depot":"Pole","liters":700}]`,
  )

  is_hiding = each(false, true)
  allowed = is_allowed(under_way(), "ann", (state, _) => {
    match fair {
      :no_change => {}
      :new_crew => state.crew.remove(("t", "max"))
      :new_plan => drop_storm_days(edit state)
      :new_entry => apply_and_log(edit state, `{"type":"tank_level","liters":5900}`)
    }

    if is_hiding {
      for event in json.decode<List<Event>>(hidden) { apply_unlogged(edit state, event) }
    }
  })

  expect allowed == not is_hiding
}

test "a convoy doesn't move by an entry that only says that the same liters were burned" {
  allowed = is_allowed(under_way(), "ann", (state, _) => {
    apply_and_log(edit state, `{"type":"arrival","waypoint":"Shelf"}`)
    _ = state.log.update(("t", 4), entry => {
      entry.event = :burn(Burn { liters: entry.liters.burned, reason: :camp })
    })
  })

  expect not allowed
}

// Logs a reversal as if its entry were `undone`, without asking the log.
fn force_reversal(edit state: State, entry: Int, undone: Event) {
  (event, number) = (Event.reversal(Reversal { entry }), state.log.count_under("t") + 1)
  var stored = state.traverses.get("t") else panic("there's a traverse")
  liters = stored.traverse.apply(event, number, today, undone)
  state.traverses.put("t", stored)
  logged = Entry { number, time: Moment.epoch(), by: "ann", at: "Coast", event, liters }
  state.log.put(("t", number), logged)
}

test "no entry is reversed twice" {
  var before = under_way()
  apply_and_log(edit before, json.encode(supply))
  expect is_allowed(before, "ann", (state, _) => force_reversal(edit state, 4, supply))

  force_reversal(edit before, 4, supply)
  expect broken_rule(before, "ann", (state, _) => force_reversal(edit state, 4, supply))
    == "no entry is reversed twice"
}

test "a reversal undoes nothing but the entry that it names" {
  entry = each(0..=4)
  expect not is_allowed(under_way(), "ann", (state, _) => force_reversal(edit state, entry, supply))
}

const fuel_events: List<Text> = [
  `{"type":"supply","liters":2500}`,
  `{"type":"supply","liters":700,"depot":"Pole"}`,
  `{"type":"supply","liters":600,"depot":"Shelf"}`,
  `{"type":"burn","liters":900,"reason":"storm"}`,
  `{"type":"delivery","liters":800}`,
  `{"type":"pick_up","liters":300}`,
  `{"type":"depot_level","depot":"Pole","liters":1000}`,
  `{"type":"depot_level","depot":"Shelf","liters":1000}`,
  `{"type":"tank_level","liters":9000}`,
  `{"type":"progress","leg_to":"Pole","km":99}`,
  `{"type":"progress","leg_to":"Pole","km":99,"tank_liters":2000}`,
  `{"type":"arrival","waypoint":"Pole"}`,
  `{"type":"arrival","waypoint":"Pole","tank_liters":5000}`,
]

fn is_logged(edit state: State, event_json: Str) -> Bool {
  apply_and_log(edit state, event_json) catch _ { return false }
  true
}

test "the log allows just the reversals that a plain convoy does" (seed: u64) {
  var rng = random.new(seed), state = crewed(), model = Model.new(sample_plan())
  to_pole = sample_plan().legs.map(leg => Arrival { waypoint: leg.to.name, tank_liters: 5_000 })
  for number in 1..=40 {
    while state.log.count_under("t") < number {
      event: Event = if number <= to_pole.size {
        :arrival(to_pole[number - 1])
      } else if rng.below(2) == 0 {
        :reversal(Reversal { entry: number - rng.below(8) })
      } else {
        json.decode<Event>(fuel_events[rng.below(fuel_events.size)])
      }

      expect is_logged(edit state, json.encode(event)) == model.log(event, number)
      expect state.traverses.get("t")?.traverse.books.totals().carried == model.tanks
    }
  }
}

test "nothing has happened to a new traverse" {
  expect not is_allowed(State {}, "pat", (state, _) => {
    add_traverse(edit state, "t")
    apply_unlogged(edit state, :turn(Turn { heading: :homeward }))
  })
}

test "the log is never rewritten" {
  var before = crewed()
  supply_books(edit before)
  log_supply(edit before, 1)
  expect not is_allowed(before, "pat", (state, _) => log_supply(edit state, 1, liters: 99))
  expect not is_allowed(before, "pat", (state, _) => state.log.remove(("t", 1)))
}

test "only a planner changes the plan" {
  user = each("pat", "max", "lee", "stranger")
  expect is_allowed(crewed(), user, (state, _) => drop_storm_days(edit state)) == (user == "pat")
}

test "only a leader approves a use" {
  user = each("pat", "max", "lee", "stranger")
  broken = broken_rule(under_way(), user, (state, _) => {
    apply_and_log(edit state, `{"type":"heating","hours":1}`)
  })

  expect if user == "lee" { broken is none } else { broken == "only a leader approves a use" }
}

test "each event is the job of the roles that README.md lists" {
  (event, roles) = each(
    (`{"type":"supply","liters":1}`, "planner"),
    (`{"type":"depot_level","depot":"A","liters":1}`, "planner mechanic"),
    (`{"type":"reversal","entry":1}`, "planner mechanic"),
    (`{"type":"tank_level","liters":1}`, "mechanic"),
    (`{"type":"arrival","waypoint":"A"}`, "mechanic"),
    (`{"type":"progress","leg_to":"A","km":1}`, "mechanic"),
    (`{"type":"snow","leg_to":"A","snow":"firm"}`, "mechanic"),
    (`{"type":"sled","name":"A","is_hitched":true}`, "mechanic"),
    (`{"type":"pick_up","liters":1}`, "mechanic"),
    (`{"type":"cache","liters":1}`, "mechanic"),
    (`{"type":"delivery","liters":1}`, "mechanic"),
    (`{"type":"burn","liters":1,"reason":"camp"}`, "mechanic"),
    (`{"type":"heating","hours":1}`, "leader"),
    (`{"type":"detour","km":1,"snow":"firm"}`, "leader"),
    (`{"type":"use_burned","use":1}`, "mechanic leader"),
    (`{"type":"use_canceled","use":1}`, "leader"),
    (`{"type":"turn","heading":"homeward"}`, "leader"),
  )

  for role in Role.all {
    expect is_job_of(role, json.decode<Event>(event)) == roles.contains(role.name)
  }
}

test "a log has at most a million events" {
  set_time_limit(120s)
  number = each(1_000_000, 1_000_001)
  var before = crewed()
  for earlier in 1..number { log_supply(edit before, earlier, liters: 0) }
  allowed = is_allowed(before, "pat", (state, _) => {
    supply_books(edit state)
    log_supply(edit state, number)
  })

  expect allowed == (number == 1_000_000)
}
