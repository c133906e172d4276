// The tests that find each route by themselves. The scenes for each subject are in scenes/.
import server/access_test { Customer }
import server/request_search
import server/scenarios
import ./event_json {
  arrival, burn, cache, delivery, depot_level, detour, heating, pick_up, progress, reversal, sled,
  snow, supply, tank_level, turn, use_burned, use_canceled,
}
import ./samples { plan_json }
import ./scenes/trip { Trip, all_roles, create, crewed, post_traverse, refusal, sign_up }

with scenarios

pub fn with_server(scene: fn()) { scenarios.run(main, scene) }

// A trip on the sample plan, whose first leg leads to `shelf`, and who logs each of its events.
fn every_kind_of_event(
  planner: Trip,
  mechanic: Trip,
  leader: Trip,
  shelf: Str,
) -> List<(Trip, Text)> {
  [
    (planner, supply(9_000)),
    (planner, supply(900, depot: shelf)),
    (leader, heating(4)),
    (leader, detour(2, "deep", days: 1)),
    (mechanic, use_burned(3, liters: 12)),
    (leader, use_canceled(4)),
    (mechanic, snow("Pole", "deep")),
    (mechanic, progress(shelf, 40, tank_liters: 8_400)),
    (mechanic, arrival(shelf, tank_liters: 7_000)),
    (mechanic, depot_level(shelf, 800)),
    (mechanic, pick_up(300)),
    (mechanic, cache(100)),
    (mechanic, arrival("Glacier")),
    (mechanic, sled("drill", is_hitched: false)),
    (mechanic, burn(100)),
    (mechanic, arrival("Pole")),
    (mechanic, tank_level(4_500)),
    (mechanic, delivery(100)),
    (mechanic, reversal(18)),
    (leader, turn("homeward")),
  ]
}

// If a test can't make a route's request work, send that route one here.
fn set_up_customer(name: Str) -> Customer {
  (planner, mechanic, leader) = crewed(name)
  spare = planner.add_member("{name}-spare", all_roles)

  // The customer's name goes in the route, so that a leak of the books or the allowance shows.
  plan = plan_json
    .replace("Shelf", name)
    .replace(`"days": 2}`, `"days": 2, "snow": "soft", "may_close": false}`)
    .replace(`"Glacier"},`, `"Glacier", "is_refuge": false},`)
    .replace(
      `"rates": {`,
      `"rates": {"snow_percent": {"firm": 90, "sastrugi": 99, "soft": 110, "deep": 170},`,
    )
  expect post_traverse(planner.client, name, plan).status() == 201
  starts_in_the_field = plan.replace(`"Coast", "is_refuge": true`, `"Coast", "is_refuge": false`)
  expect post_traverse(planner.client, name, starts_in_the_field).status() == 201
  expect planner.send_plan(plan).status() == 204

  for (by, event) in every_kind_of_event(planner, mechanic, leader, name) { _ = by.log(event) }

  removal = planner.client.new_request("DELETE", "{planner.path}/crew/{name}-spare", "")
  Customer {
    people: [planner.client, mechanic.client, leader.client],
    leavers: [(spare.client, removal)],
  }
}

// This prints that one of the cases of `events` never worked, though the set-up logs every kind.
// It tries each kind once the set-up is over, when the set-up's own `progress`, `use_burned` and
// `reversal` can't happen again. It also makes up a `snow` and a `progress`, with an invented
// `leg_to` that no route has, so no set-up can quiet it. The next test covers each kind instead.
test "each route keeps crews apart" {
  set_time_limit(5m)

  // A planner may name any member, since that's how someone joins a crew.
  access_test.run(with_server, set_up_customer, [
    :shared_input("/traverses/:id/crew/:name", "name"),
  ])
}

test "another crew is refused each kind of event, just when it would have worked" {
  with_server(() => {
    (planner, mechanic, leader) = crewed()
    outsider = Trip { ..planner, client: sign_up("bo") }
    expect create(outsider.client, "Dome").set_roles("bo", all_roles).status() == 204

    for earlier, (by, event) in every_kind_of_event(planner, mechanic, leader, "Shelf") {
      expect refusal(outsider.send(event)) == "404 not_found"
      expect by.log(event).int_at("number") == earlier + 1
    }
  })
}

// This sends thousands of generated requests, and fails if one breaks a rule in rules.stet, causes
// a panic or gets a 500.
test "no sequence of requests breaks a rule" (seed: request_search.Seed) {
  request_search.run(with_server, seed, set_up_customer)
}
