// These tests run the real server on a simulated network, disk and clock.
import server/access_test { Customer }
import server/request_search
import server/scenarios { TestClient, anonymous, as_user }
import ./samples { plan_json }

fn with_server(scenario: fn()) { scenarios.run(main, scenario) }

fn sign_up(name: Str) -> TestClient {
  as_user(name).with_login(anonymous().post("/join", "name={name}&password={name}+password", :form))
}

fn new_traverse(name: Str, plan: Str = plan_json) -> Text {
  "\{\"name\": \"{name}\", \"plan\": {plan}}"
}

test "a member creates a traverse from a sound plan" with scenarios {
  with_server(() => {
    ann = sign_up("ann")
    expect ann.post("/traverses", new_traverse("Pole")).text_at("name") == "Pole"
    expect ann.post("/traverses", new_traverse(" ")).status() == 400
    expect anonymous().post("/traverses", new_traverse("Pole")).status() == 401

    no_refuge = new_traverse("Pole", plan_json.replace("true", "false"))
    expect ann.post("/traverses", no_refuge).text_at("error") == "no_refuge"
  })
}

data Convoy { path: Text, planner: TestClient, mechanic: TestClient, leader: TestClient }

// A traverse on the sample plan, with someone in each role.
fn crewed(name: Str = "ann") -> Convoy {
  planner = sign_up(name)
  path = "/traverses/" + planner.post("/traverses", new_traverse(name)).text_at("id")
  (mechanic, leader) = (sign_up("{name}-mechanic"), sign_up("{name}-leader"))
  expect planner.put("{path}/crew/{name}-mechanic", `{"roles":["mechanic"]}`).status() == 204
  expect planner.put("{path}/crew/{name}-leader", `{"roles":["leader"]}`).status() == 204
  Convoy { path, planner, mechanic, leader }
}

test "a planner chooses the crew, and only the crew sees the traverse" with scenarios {
  with_server(() => {
    Convoy { path, planner, mechanic, leader } = crewed()
    expect mechanic.get(path).text_at("plan.start.name") == "Coast"
    expect mechanic.get("/traverses").int_at("traverses.size") == 1
    expect leader.get("{path}/crew").text_at("crew.2.roles.0") == "mechanic"
    expect leader.delete("{path}/crew/ann-mechanic").status() == 403
    expect planner.delete("{path}/crew/nobody").text_at("error") == "unknown_member"
    expect planner.delete("{path}/crew/ann").status() == 409

    expect planner.delete("{path}/crew/ann-mechanic").status() == 204
    expect mechanic.get(path).status() == 404
    expect mechanic.get("/traverses").int_at("traverses.size") == 0
  })
}

// The next two tests find each route by themselves. If one of them can't make a request work, send
// that route one here.
fn set_up_customer(name: Str) -> Customer {
  Convoy { path, planner, mechanic, leader } = crewed(name)
  spare = sign_up("{name}-spare")
  _ = planner.put("{path}/crew/{name}-spare", `{"roles":["planner","mechanic","leader"]}`)
  Customer {
    people: [planner, mechanic, leader],
    leavers: [(spare, planner.new_request("DELETE", "{path}/crew/{name}-spare", ""))],
  }
}

test "each route keeps crews apart" with scenarios {
  set_time_limit(5m)

  // A planner may name any member, since that's how someone joins a crew.
  access_test.run(with_server, set_up_customer, [
    :shared_input("/traverses/:id/crew/:name", "name"),
  ])
}

// This sends thousands of generated requests, and fails if one breaks a rule in state.stet, causes
// a panic or gets a 500.
test "no sequence of requests breaks a rule" (seed: request_search.Seed) with scenarios {
  request_search.run(with_server, seed, set_up_customer)
}
