// The tests that find each route by themselves. The scenes for each subject are in scenes/.
import server/access_test { Customer }
import server/request_search
import server/scenarios
import ./event_json {
  arrival, burn, cache, delivery, depot_level, detour, heating, pick_up, progress, reversal, sled,
  snow, supply, tank_level, turn, use_burned, use_canceled,
}
import ./samples { plan_json }
import ./scenes/trip { Trip, all_roles, crewed, post_traverse }

with scenarios

pub fn with_server(scene: fn()) { scenarios.run(main, scene) }

// If a test can't make a route's request work, send that route one here.
fn set_up_customer(name: Str) -> Customer {
  (planner, mechanic, leader) = crewed(name)
  spare = planner.add_member("{name}-spare", all_roles)

  // The customer's name goes in the route, so that a leak of the books or the allowance shows.
  plan = plan_json
    .replace("Shelf", name)
    .replace(`"days": 2}`, `"days": 2, "snow": "soft", "may_close": false}`)
    .replace(`"Glacier"},`, `"Glacier", "is_refuge": false},`)
    .replace(
      `"rates": {`,
      `"rates": {"snow_percent": {"firm": 90, "sastrugi": 99, "soft": 110, "deep": 170},`,
    )
  expect post_traverse(planner.client, name, plan).status() == 201
  starts_in_the_field = plan.replace(`"Coast", "is_refuge": true`, `"Coast", "is_refuge": false`)
  expect post_traverse(planner.client, name, starts_in_the_field).status() == 201
  expect planner.send_plan(plan).status() == 204

  for (by, event) in [
    (planner, supply(9_000)),
    (planner, supply(900, depot: name)),
    (leader, heating(4)),
    (leader, detour(2, "deep", days: 1)),
    (mechanic, use_burned(3, liters: 12)),
    (leader, use_canceled(4)),
    (mechanic, snow("Pole", "deep")),
    (mechanic, progress(name, 40, tank_liters: 8_400)),
    (mechanic, arrival(name, tank_liters: 7_000)),
    (mechanic, depot_level(name, 800)),
    (mechanic, pick_up(300)),
    (mechanic, cache(100)),
    (mechanic, arrival("Glacier")),
    (mechanic, sled("drill", is_hitched: false)),
    (mechanic, burn(100)),
    (mechanic, arrival("Pole")),
    (mechanic, tank_level(4_500)),
    (mechanic, delivery(100)),
    (mechanic, reversal(18)),
    (leader, turn("homeward")),
  ] {
    _ = by.log(event)
  }

  removal = planner.client.new_request("DELETE", "{planner.path}/crew/{name}-spare", "")
  Customer {
    people: [planner.client, mechanic.client, leader.client],
    leavers: [(spare.client, removal)],
  }
}

test "each route keeps crews apart" {
  set_time_limit(5m)

  // A planner may name any member, since that's how someone joins a crew.
  access_test.run(with_server, set_up_customer, [
    :shared_input("/traverses/:id/crew/:name", "name"),
  ])
}

// This sends thousands of generated requests, and fails if one breaks a rule in state.stet, causes
// a panic or gets a 500.
test "no sequence of requests breaks a rule" (seed: request_search.Seed) {
  request_search.run(with_server, seed, set_up_customer)
}
