import json
import ./samples { plan_json, sample_plan }

fn flaw_after(part: Str, replacement: Str) -> Flaw? {
  json.decode<Plan>(plan_json.replace(part, replacement)).flaw()
}

test "waypoints are numbered from the start" {
  plan = sample_plan()
  for index, name in ["Coast", "Shelf", "Glacier", "Pole"] {
    expect plan.index_of(name) == index and plan.waypoint(index).name == name
  }

  expect plan.index_of("Vostok") is none
}

test "a plan needs a refuge, and names that each mean one thing" {
  expect sample_plan().flaw() is none
  expect flaw_after("Shelf", each("Coast", "Pole")) == :repeated_waypoint
  expect flaw_after(`"sleds": [`, `"sleds": [{"name": "drill", "kg": 1}, `) == :repeated_sled
  expect flaw_after("true", "false") == :no_refuge
  expect flaw_after(`"drop_at": "Glacier"`, `"drop_at": "Vostok"`) == :sled_dropped_off_route
}

test "numbers are checked as they're read" {
  (part, replacement) = each(
    (`"km": 100`, `"km": 0`),
    (`"days": 2`, `"days": -1`),
    (`"kg": 100000`, `"kg": 100001`),
    (`"liters_per_km": 10`, `"liters_per_km": 0`),
    (`0.01`, `0.0001`),
  )

  expect flaw_after(part, replacement) fails json.Error { .. }
}
