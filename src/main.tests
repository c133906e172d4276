// These tests run the real server on a simulated network, disk and clock.
import json { Json }
import tasks
import server/access_test { Customer }
import server/request_search
import server/scenarios { Reply, TestClient, anonymous, as_user, day, kill, start, wait }
import server/two_worlds
import ./books { Line }
import ./plan { Leg, Plan, Snow, Waypoint }
import ./samples { example_plan, plan_json }

pub fn with_server(scenario: fn()) { scenarios.run(main, scenario) }

fn sign_up(name: Str) -> TestClient {
  as_user(name).with_login(anonymous().post("/join", "name={name}&password={name}+password", :form))
}

fn new_traverse(name: Str, plan: Str = plan_json) -> Text {
  "\{\"name\": \"{name}\", \"plan\": {plan}}"
}

data Convoy { path: Text, planner: TestClient, mechanic: TestClient, leader: TestClient }

// A traverse on the sample plan, with someone in each role.
fn crewed(name: Str = "ann") -> Convoy {
  planner = sign_up(name)
  path = "/traverses/" + planner.post("/traverses", new_traverse(name)).text_at("id")
  (mechanic, leader) = (sign_up("{name}-mechanic"), sign_up("{name}-leader"))
  expect planner.put("{path}/crew/{name}-mechanic", `{"roles":["mechanic"]}`).status() == 204
  expect planner.put("{path}/crew/{name}-leader", `{"roles":["leader"]}`).status() == 204
  Convoy { path, planner, mechanic, leader }
}

fn Convoy.log(self, by: TestClient, event: Str) -> Reply { by.post("{@path}/events", event) }

// A traverse on the example's plan, on which Ann has every role.
data Trip { path: Text, ann: TestClient }

fn example_trip(aboard: Int) -> Trip {
  ann = sign_up("ann")
  created = ann.post("/traverses", new_traverse("Pole", json.encode(example_plan())))
  trip = Trip { path: "/traverses/" + created.text_at("id"), ann }
  expect ann.put("{trip.path}/crew/ann", `{"roles":["planner","mechanic","leader"]}`).status()
    == 204
  _ = trip.log("\{\"type\":\"supply\",\"liters\":{aboard}}")
  trip
}

fn Trip.log(self, event: Str) -> Reply {
  reply = @ann.post("{@path}/events", event)
  expect reply.status() == 201
  reply
}

fn Trip.allowance(self) -> Reply { @ann.get("{@path}/allowance") }

// Puts Bo on the crew, with just this role.
fn Trip.add_member(self, role: Str) -> TestClient {
  bo = sign_up("bo")
  expect @ann.put("{@path}/crew/bo", "\{\"roles\":[\"{role}\"]}").status() == 204
  bo
}

fn Trip.replan(self, plan: Plan) {
  expect @ann.put("{@path}/plan", json.encode(plan)).status() == 204
}

fn progress(km: Int, leg_to: Str = "Shelf Depot") -> Text {
  json.object().put("type", "progress").put("leg_to", leg_to).put("km", km).finish()
}

fn arrival(waypoint: Str) -> Text {
  json.object().put("type", "arrival").put("waypoint", waypoint).finish()
}

// The status and the code with which an event is refused.
fn Trip.refusal(self, event: Str) -> Text {
  reply = @ann.post("{@path}/events", event)
  "{reply.status()} {reply.text_at("error")}"
}

fn reversal(entry: Int) -> Text {
  json.object().put("type", "reversal").put("entry", entry).finish()
}

fn storm_burn(liters: Int) -> Text {
  json.object().put("type", "burn").put("liters", liters).put("reason", "storm").finish()
}

data ShownBooks is Json { liters: Line }

fn Trip.books(self) -> Line {
  json.decode<ShownBooks>(@ann.get("{@path}/books").body).liters
}

fn Trip.spare(self) -> Int { @allowance().int_at("spare_liters") }

test "a mistyped supply is reversed, and the right one leaves no difference" with scenarios {
  with_server(() => {
    trip = example_trip(150_000)
    before = (trip.ann.get("{trip.path}/books").body, trip.allowance().body)
    _ = trip.log(`{"type":"supply","liters":100000,"depot":"Shelf Depot"}`)
    expect trip.spare() == 113_065

    entry = trip.log(reversal(2))
    expect entry.int_at("number") == 3 and entry.json_at("event") == reversal(2)
    expect entry.int_at("liters.supplied") == -100_000 and entry.int_at("liters.cached") == -100_000
    expect trip.spare() == 43_506
    expect (trip.ann.get("{trip.path}/books").body, trip.allowance().body) == before

    _ = trip.log(`{"type":"supply","liters":10000,"depot":"Shelf Depot"}`)
    expect trip.books() == Line { supplied: 160_000, carried: 150_000, cached: 10_000 }
    expect trip.spare() == 51_845
  })
}

test "a drive keeps its burn when an earlier burn is reversed" with scenarios {
  with_server(() => {
    trip = example_trip(150_000)
    for event in [storm_burn(10_000), progress(75), reversal(2)] { _ = trip.log(event) }
    expect trip.books() == Line { supplied: 150_000, carried: 145_105, burned: 4_895 }
    expect trip.spare() == 43_854 and trip.allowance().int_at("on_leg.km") == 75
  })
}

// The convoy is at the Pole, and entry 6 is its delivery.
fn delivered_trip() -> Trip {
  trip = example_trip(150_000)
  for leg in example_plan().legs { _ = trip.log(arrival(leg.to.name)) }
  expect trip.log(`{"type":"delivery","liters":60000}`).int_at("number") == 6
  trip
}

test "a delivery is reversed just once, even after a restart" with scenarios {
  with_server(() => {
    trip = delivered_trip()
    _ = trip.log(reversal(6))
    expect trip.books().carried == 65_920 and trip.books().delivered == 0

    kill()
    start([])
    for entry in [5, 6, 7] { expect trip.refusal(reversal(entry)) == "409 not_reversible" }
    for entry in [8, 0, -1, Int.min_value(), Int.max_value()] {
      expect trip.refusal(reversal(entry)) == "400 unknown_entry"
    }
  })
}

test "a delivery is reversed at the last waypoint of the present plan" with scenarios {
  with_server(() => {
    trip = delivered_trip()
    var plan = example_plan()
    plan.legs.push(Leg { to: Waypoint { name: "Dome" }, km: 10, days: 1 })
    trip.replan(plan)
    expect trip.refusal(reversal(6)) == "409 not_reversible"

    _ = trip.log(arrival("Dome"))
    entry = trip.log(reversal(6))
    expect entry.int_at("liters.carried") == 60_000 and entry.int_at("liters.delivered") == -60_000
    expect entry.text_at("at") == "Dome"
  })
}

test "a delivery is reversed only back where the right amount can be logged" with scenarios {
  with_server(() => {
    trip = example_trip(200_000)
    for leg in example_plan().legs { _ = trip.log(arrival(leg.to.name)) }
    expect trip.log(`{"type":"delivery","liters":66000}`).int_at("number") == 6
    _ = trip.log(`{"type":"turn","heading":"homeward"}`)
    _ = trip.log(progress(490, "Pole"))
    expect trip.refusal(reversal(6)) == "409 not_reversible"
    expect trip.books().carried == 40_319 and trip.allowance().int_at("shortfall_liters") == 25_869

    for event in [arrival("Pole"), reversal(6), `{"type":"delivery","liters":60000}`] {
      _ = trip.log(event)
    }

    expect trip.books().carried == 45_900 and trip.books().delivered == 60_000
  })
}

test "a reversal prices the open uses on the new load" with scenarios {
  with_server(() => {
    trip = example_trip(150_000)
    _ = trip.log(storm_burn(30_000))
    approval = trip.log(`{"type":"detour","km":40,"snow":"soft","days":1}`)
    expect approval.int_at("set_aside_liters") == 2_563

    expect trip.log(reversal(2)).int_at("set_aside_liters") == 177
    expect trip.allowance().int_at("open_uses.0.liters") == 2_740 and trip.spare() == 40_766
    expect trip.refusal(reversal(3)) == "409 not_reversible"
  })
}

test "a mechanic reverses a planner's supply, even if the convoy is then unsafe" with scenarios {
  with_server(() => {
    trip = example_trip(150_000)
    _ = trip.log(`{"type":"supply","liters":15000}`)
    bo = trip.add_member("leader")
    expect bo.post("{trip.path}/events", reversal(1)).status() == 403

    expect trip.ann.put("{trip.path}/crew/bo", `{"roles":["mechanic"]}`).status() == 204
    expect bo.post("{trip.path}/events", reversal(1)).status() == 201
    expect trip.books() == Line { supplied: 15_000, carried: 15_000 }
    shown = trip.allowance()
    expect shown.json_at("is_safe") == "false" and shown.int_at("shortfall_liters") == 78_667
  })
}

test "a reversal needs the fuel aboard, or the room for it" with scenarios {
  with_server(() => {
    trip = example_trip(150_000)
    _ = trip.log(progress(75))
    expect trip.refusal(reversal(1)) == "409 not_enough_aboard"

    _ = trip.log(storm_burn(10_000))
    _ = trip.log(`{"type":"supply","liters":60000}`)
    expect trip.refusal(reversal(3)) == "409 over_capacity" and trip.books().carried == 194_994

    for entry in [4, 3] { _ = trip.log(reversal(entry)) }
    expect trip.books().carried == 144_994
  })
}

test "a depot's supply is reversed from anywhere, if the depot has all of it" with scenarios {
  with_server(() => {
    trip = example_trip(150_000)
    _ = trip.log(`{"type":"supply","liters":10000,"depot":"Shelf Depot"}`)
    _ = trip.log(arrival("Shelf Depot"))
    _ = trip.log(`{"type":"pick_up","liters":1}`)
    expect trip.refusal(reversal(2)) == "409 not_enough_in_depot"

    _ = trip.log(`{"type":"cache","liters":1}`)
    _ = trip.log(progress(20, "Glacier Foot"))
    _ = trip.log(reversal(2))
    expect trip.books().cached == 0 and trip.books().carried == 115_752 and trip.spare() == 43_542
    expect trip.refusal(reversal(2)) == "409 not_reversible"
  })
}

test "a depot that has left the route has no fuel for a reversal" with scenarios {
  with_server(() => {
    trip = example_trip(150_000)
    _ = trip.log(`{"type":"supply","liters":10000,"depot":"Shelf Depot"}`)
    _ = trip.log(arrival("Shelf Depot"))
    _ = trip.log(`{"type":"pick_up","liters":10000}`)
    _ = trip.log(arrival("Glacier Foot"))
    var plan = example_plan()
    plan.legs[0].to.name = "Ridge"
    trip.replan(plan)
    expect trip.refusal(reversal(2)) == "409 not_enough_in_depot"
  })
}

test "a depot's level settles its supply, even once it has left the route" with scenarios {
  with_server(() => {
    trip = example_trip(150_000)
    _ = trip.log(`{"type":"supply","liters":10000,"depot":"Shelf Depot"}`)
    _ = trip.log(`{"type":"depot_level","depot":"Shelf Depot","liters":0}`)
    var plan = example_plan()
    plan.legs[0].to.name = "Ridge"
    trip.replan(plan)
    expect trip.refusal(reversal(2)) == "409 not_reversible"
  })
}

test "a depot's supply isn't settled by an earlier level, or by another convoy's" with scenarios {
  with_server(() => {
    (trip, other) = (example_trip(150_000), crewed("bo"))
    level = `{"type":"depot_level","depot":"Pole","liters":5}`
    _ = trip.log(level)
    _ = trip.log(`{"type":"supply","liters":700,"depot":"Pole"}`)
    for _ in 0..4 { expect other.log(other.mechanic, level).status() == 201 }
    expect trip.log(reversal(3)).int_at("liters.cached") == -700
  })
}

test "fuel that a tank level has found isn't put back again by a reversal" with scenarios {
  level = each(
    `{"type":"tank_level","liters":102000}`,
    `{"type":"progress","leg_to":"Shelf Depot","km":75,"tank_liters":97500}`,
    `{"type":"arrival","waypoint":"Shelf Depot","tank_liters":72000}`,
  )

  with_server(() => {
    trip = example_trip(105_000)
    _ = trip.log(storm_burn(30_000))  // It was really 3,000.
    _ = trip.log(level)
    _ = trip.log(storm_burn(100))

    kill()
    start([])
    _ = trip.log(reversal(4))
    reply = trip.ann.post("{trip.path}/events", reversal(2))
    expect trip.refusal(`{"type":"detour","km":400,"snow":"firm"}`) == "409 unsafe"
    expect reply.status() == 409 and reply.text_at("error") == "not_reversible"
  })
}

test "a tank level settles both a delivery and a supply" with scenarios {
  with_server(() => {
    trip = delivered_trip()
    _ = trip.log(`{"type":"supply","liters":100}`)
    _ = trip.log(`{"type":"tank_level","liters":60000}`)
    for entry in [6, 7] { expect trip.refusal(reversal(entry)) == "409 not_reversible" }
  })
}

test "a supply to the tanks isn't reversed once they've been measured" with scenarios {
  with_server(() => {
    trip = example_trip(8_000)  // It was really 80,000.
    _ = trip.log(`{"type":"tank_level","liters":80000}`)
    expect trip.refusal(reversal(1)) == "409 not_reversible"
    expect trip.books().carried == 80_000 and trip.allowance().int_at("shortfall_liters") == 13_667

    _ = trip.log(`{"type":"supply","liters":5000}`)
    _ = trip.log(`{"type":"depot_level","depot":"Shelf Depot","liters":0}`)
    _ = trip.log(reversal(3))

    expect trip.log(`{"type":"supply","liters":5000}`).int_at("number") == 6
    _ = trip.log(`{"type":"progress","leg_to":"Shelf Depot","km":75,"tank_liters":81000}`)
    expect trip.refusal(reversal(6)) == "409 not_reversible"
  })
}

test "a supply to a depot isn't reversed once that depot has been measured" with scenarios {
  with_server(() => {
    trip = example_trip(150_000)
    _ = trip.log(`{"type":"supply","liters":3000,"depot":"Shelf Depot"}`)  // It was really 30,000.
    _ = trip.log(`{"type":"supply","liters":500,"depot":"Glacier Foot"}`)
    _ = trip.log(`{"type":"depot_level","depot":"Shelf Depot","liters":30000}`)
    _ = trip.log(`{"type":"tank_level","liters":150000}`)

    kill()
    start([])
    expect trip.refusal(reversal(2)) == "409 not_reversible"
    _ = trip.log(reversal(3))
    expect trip.books().cached == 30_000 and trip.spare() == 68_521

    _ = trip.log(`{"type":"depot_level","depot":"Shelf Depot","liters":0}`)
    expect trip.refusal(reversal(2)) == "409 not_reversible"
  })
}

test "a depot's level doesn't settle a burn, nor does another convoy's tank level" with scenarios {
  with_server(() => {
    (trip, other) = (example_trip(150_000), crewed("bo"))
    _ = trip.log(storm_burn(30_000))
    _ = trip.log(`{"type":"depot_level","depot":"Coast","liters":5}`)
    for _ in 0..4 {
      expect other.log(other.mechanic, `{"type":"tank_level","liters":5}`).status() == 201
    }

    expect trip.log(reversal(2)).int_at("liters.carried") == 30_000
  })
}

test "two people who reverse an entry at once reverse it once, in their own log" with scenarios {
  with_server(() => {
    (convoy, other) = (crewed(), crewed("bo"))
    for i in 0..2 { _ = add_liter(convoy, i) }
    people = [convoy.planner, convoy.mechanic]
    replies = simulate(only: [], () => tasks.map_index(2, i => convoy.log(people[i], reversal(1))))
    expect replies.map(reply => reply.status()).sorted() == [201, 409]
    expect convoy.leader.get("{convoy.path}/books").int_at("liters.supplied") == 1

    expect other.log(other.planner, reversal(1)).text_at("error") == "unknown_entry"
    _ = add_liter(other, 0)
    expect other.log(other.planner, reversal(1)).status() == 201
  })
}

fn add_liter(convoy: Convoy, i: Int) -> Reply {
  convoy.log(
    convoy.planner.with_header("idempotency-key", "key-{i}"),
    `{"type":"supply","liters":1}`,
  )
}

// two_worlds tries each value that it has seen in each input, so this plan has as few as it can.
const tiny_plan = """
  \{"capacity_liters": 1, "storm_days": 1,
   "rates": \{"liters_per_km": 1, "liters_per_tonne_km": 1, "camp_liters_per_day": 1,
     "storm_liters_per_day": 1, "heater_liters_per_hour": 1},
   "start": \{"name": "ann", "is_refuge": true},
   "legs": [\{"to": \{"name": "bo"}, "km": 1, "days": 1}]}
  """

// The requests that two_worlds can't make up, or whose answer could turn on the fuel aboard.
fn pry(outsider: TestClient, path: Str) {
  _ = outsider.put("{path}/plan", tiny_plan.replace(`"capacity_liters": 1`, `"capacity_liters": 0`))
  _ = outsider.post("{path}/quote", `{"type":"heating","hours":1}`)
  _ = outsider.post("{path}/events", `{"type":"supply","liters":1}`)
}

test "an outsider can't tell that a traverse exists" with scenarios {
  set_time_limit(2m)
  two_worlds.run(with_server, worlds => {
    (ann, bo) = (sign_up("ann"), sign_up("bo"))
    created = worlds.secretly(
      owner: ann,
      outsiders: [bo],
      () => ann.post("/traverses", new_traverse("ann", tiny_plan)),
    )
    pry(bo, "/traverses/" + created.text_at("id"))
  })
}

test "someone who has left a crew can't tell what it logs" with scenarios {
  set_time_limit(2m)
  two_worlds.run(with_server, worlds => {
    (ann, bo) = (sign_up("ann"), sign_up("bo"))
    path = "/traverses/" + ann.post("/traverses", new_traverse("ann", tiny_plan)).text_at("id")
    expect ann.put("{path}/crew/bo", `{"roles":["planner"]}`).status() == 204
    expect ann.delete("{path}/crew/bo").status() == 204
    _ = worlds.secretly(
      owner: ann,
      outsiders: [bo],
      () => ann.post("{path}/events", `{"type":"supply","liters":1}`),
    )
    pry(bo, path)
  })
}

// The next two tests find each route by themselves. If one of them can't make a request work, send
// that route one here.
fn set_up_customer(name: Str) -> Customer {
  Convoy { path, planner, mechanic, leader } = crewed(name)
  spare = sign_up("{name}-spare")
  _ = planner.put("{path}/crew/{name}-spare", `{"roles":["planner","mechanic","leader"]}`)

  // The customer's name goes in the route, so that a leak of the books or the allowance shows.
  plan = plan_json
    .replace("Shelf", name)
    .replace(`"days": 2}`, `"days": 2, "snow": "soft", "may_close": false}`)
    .replace(`"Glacier"},`, `"Glacier", "is_refuge": false},`)
    .replace(
      `"rates": {`,
      `"rates": {"snow_percent": {"firm": 90, "sastrugi": 99, "soft": 110, "deep": 170},`,
    )
  expect planner.post("/traverses", new_traverse(name, plan)).status() == 201
  starts_in_the_field = plan.replace(`"Coast", "is_refuge": true`, `"Coast", "is_refuge": false`)
  expect planner.post("/traverses", new_traverse(name, starts_in_the_field)).status() == 201
  expect planner.put("{path}/plan", plan).status() == 204

  for (by, event) in [
    (planner, `{"type":"supply","liters":9000}`),
    (planner, `{"type":"supply","liters":900,"depot":"NAME"}`),
    (leader, `{"type":"heating","hours":4}`),
    (leader, `{"type":"detour","km":2,"snow":"deep","days":1}`),
    (mechanic, `{"type":"use_burned","use":3,"liters":12}`),
    (leader, `{"type":"use_canceled","use":4}`),
    (mechanic, `{"type":"snow","leg_to":"Pole","snow":"deep"}`),
    (mechanic, `{"type":"progress","leg_to":"NAME","km":40,"tank_liters":8400}`),
    (mechanic, `{"type":"arrival","waypoint":"NAME","tank_liters":7000}`),
    (mechanic, `{"type":"depot_level","depot":"NAME","liters":800}`),
    (mechanic, `{"type":"pick_up","liters":300}`),
    (mechanic, `{"type":"cache","liters":100}`),
    (mechanic, `{"type":"arrival","waypoint":"Glacier"}`),
    (mechanic, `{"type":"sled","name":"drill","is_hitched":false}`),
    (mechanic, `{"type":"burn","liters":100,"reason":"storm"}`),
    (mechanic, `{"type":"arrival","waypoint":"Pole"}`),
    (mechanic, `{"type":"tank_level","liters":4500}`),
    (mechanic, `{"type":"delivery","liters":100}`),
    (mechanic, `{"type":"reversal","entry":18}`),
    (leader, `{"type":"turn","heading":"homeward"}`),
  ] {
    expect by.post("{path}/events", event.replace("NAME", name)).status() == 201
  }

  Customer {
    people: [planner, mechanic, leader],
    leavers: [(spare, planner.new_request("DELETE", "{path}/crew/{name}-spare", ""))],
  }
}

test "each route keeps crews apart" with scenarios {
  set_time_limit(5m)

  // A planner may name any member, since that's how someone joins a crew.
  access_test.run(with_server, set_up_customer, [
    :shared_input("/traverses/:id/crew/:name", "name"),
  ])
}

// This sends thousands of generated requests, and fails if one breaks a rule in state.stet, causes
// a panic or gets a 500.
test "no sequence of requests breaks a rule" (seed: request_search.Seed) with scenarios {
  request_search.run(with_server, seed, set_up_customer)
}
