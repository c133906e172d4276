// These tests run the real server on a simulated network, disk and clock.
import tasks
import server/access_test { Customer }
import server/request_search
import server/scenarios { Reply, TestClient, anonymous, as_user, day, kill, start, wait }
import server/two_worlds
import ./samples { example_plan, plan_json }

pub fn with_server(scenario: fn()) { scenarios.run(main, scenario) }

fn sign_up(name: Str) -> TestClient {
  as_user(name).with_login(anonymous().post("/join", "name={name}&password={name}+password", :form))
}

fn new_traverse(name: Str, plan: Str = plan_json) -> Text {
  "\{\"name\": \"{name}\", \"plan\": {plan}}"
}

data Convoy { path: Text, planner: TestClient, mechanic: TestClient, leader: TestClient }

// A traverse on the sample plan, with someone in each role.
fn crewed(name: Str = "ann") -> Convoy {
  planner = sign_up(name)
  path = "/traverses/" + planner.post("/traverses", new_traverse(name)).text_at("id")
  (mechanic, leader) = (sign_up("{name}-mechanic"), sign_up("{name}-leader"))
  expect planner.put("{path}/crew/{name}-mechanic", `{"roles":["mechanic"]}`).status() == 204
  expect planner.put("{path}/crew/{name}-leader", `{"roles":["leader"]}`).status() == 204
  Convoy { path, planner, mechanic, leader }
}

// two_worlds tries each value that it has seen in each input, so this plan has as few as it can.
const tiny_plan = """
  \{"capacity_liters": 1, "storm_days": 1,
   "rates": \{"liters_per_km": 1, "liters_per_tonne_km": 1, "camp_liters_per_day": 1,
     "storm_liters_per_day": 1, "heater_liters_per_hour": 1},
   "start": \{"name": "ann", "is_refuge": true},
   "legs": [\{"to": \{"name": "bo"}, "km": 1, "days": 1}]}
  """

// The requests that two_worlds can't make up, or whose answer could turn on the fuel aboard.
fn pry(outsider: TestClient, path: Str) {
  _ = outsider.put("{path}/plan", tiny_plan.replace(`"capacity_liters": 1`, `"capacity_liters": 0`))
  _ = outsider.post("{path}/quote", `{"type":"heating","hours":1}`)
  _ = outsider.post("{path}/events", `{"type":"supply","liters":1}`)
}

test "an outsider can't tell that a traverse exists" with scenarios {
  set_time_limit(2m)
  two_worlds.run(with_server, worlds => {
    (ann, bo) = (sign_up("ann"), sign_up("bo"))
    created = worlds.secretly(
      owner: ann,
      outsiders: [bo],
      () => ann.post("/traverses", new_traverse("ann", tiny_plan)),
    )
    pry(bo, "/traverses/" + created.text_at("id"))
  })
}

test "someone who has left a crew can't tell what it logs" with scenarios {
  set_time_limit(2m)
  two_worlds.run(with_server, worlds => {
    (ann, bo) = (sign_up("ann"), sign_up("bo"))
    path = "/traverses/" + ann.post("/traverses", new_traverse("ann", tiny_plan)).text_at("id")
    expect ann.put("{path}/crew/bo", `{"roles":["planner"]}`).status() == 204
    expect ann.delete("{path}/crew/bo").status() == 204
    _ = worlds.secretly(
      owner: ann,
      outsiders: [bo],
      () => ann.post("{path}/events", `{"type":"supply","liters":1}`),
    )
    pry(bo, path)
  })
}

// The next two tests find each route by themselves. If one of them can't make a request work, send
// that route one here.
fn set_up_customer(name: Str) -> Customer {
  Convoy { path, planner, mechanic, leader } = crewed(name)
  spare = sign_up("{name}-spare")
  _ = planner.put("{path}/crew/{name}-spare", `{"roles":["planner","mechanic","leader"]}`)

  // The customer's name goes in the route, so that a leak of the books or the allowance shows.
  plan = plan_json
    .replace("Shelf", name)
    .replace(`"days": 2}`, `"days": 2, "snow": "soft", "may_close": false}`)
    .replace(`"Glacier"},`, `"Glacier", "is_refuge": false},`)
    .replace(
      `"rates": {`,
      `"rates": {"snow_percent": {"firm": 90, "sastrugi": 99, "soft": 110, "deep": 170},`,
    )
  expect planner.post("/traverses", new_traverse(name, plan)).status() == 201
  starts_in_the_field = plan.replace(`"Coast", "is_refuge": true`, `"Coast", "is_refuge": false`)
  expect planner.post("/traverses", new_traverse(name, starts_in_the_field)).status() == 201
  expect planner.put("{path}/plan", plan).status() == 204

  for (by, event) in [
    (planner, `{"type":"supply","liters":9000}`),
    (planner, `{"type":"supply","liters":900,"depot":"NAME"}`),
    (leader, `{"type":"heating","hours":4}`),
    (leader, `{"type":"detour","km":2,"snow":"deep","days":1}`),
    (mechanic, `{"type":"use_burned","use":3,"liters":12}`),
    (leader, `{"type":"use_canceled","use":4}`),
    (mechanic, `{"type":"snow","leg_to":"Pole","snow":"deep"}`),
    (mechanic, `{"type":"progress","leg_to":"NAME","km":40,"tank_liters":8400}`),
    (mechanic, `{"type":"arrival","waypoint":"NAME","tank_liters":7000}`),
    (mechanic, `{"type":"depot_level","depot":"NAME","liters":800}`),
    (mechanic, `{"type":"pick_up","liters":300}`),
    (mechanic, `{"type":"cache","liters":100}`),
    (mechanic, `{"type":"arrival","waypoint":"Glacier"}`),
    (mechanic, `{"type":"sled","name":"drill","is_hitched":false}`),
    (mechanic, `{"type":"burn","liters":100,"reason":"storm"}`),
    (mechanic, `{"type":"arrival","waypoint":"Pole"}`),
    (mechanic, `{"type":"tank_level","liters":4500}`),
    (mechanic, `{"type":"delivery","liters":100}`),
    (mechanic, `{"type":"reversal","entry":18}`),
    (leader, `{"type":"turn","heading":"homeward"}`),
  ] {
    expect by.post("{path}/events", event.replace("NAME", name)).status() == 201
  }

  Customer {
    people: [planner, mechanic, leader],
    leavers: [(spare, planner.new_request("DELETE", "{path}/crew/{name}-spare", ""))],
  }
}

test "each route keeps crews apart" with scenarios {
  set_time_limit(5m)

  // A planner may name any member, since that's how someone joins a crew.
  access_test.run(with_server, set_up_customer, [
    :shared_input("/traverses/:id/crew/:name", "name"),
  ])
}

// This sends thousands of generated requests, and fails if one breaks a rule in state.stet, causes
// a panic or gets a 500.
test "no sequence of requests breaks a rule" (seed: request_search.Seed) with scenarios {
  request_search.run(with_server, seed, set_up_customer)
}
