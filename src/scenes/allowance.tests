// What the allowance shows, as events are logged and the plan changes.
import server/scenarios
import ../event_json { arrival, heating, progress, sled, snow, supply, turn }
import ../main { with_server }
import ../plan { Plan }
import ../samples { example_plan, plan_json }
import ./trip { crewed, set_out }

with scenarios

test "the allowance follows what the mechanics log" {
  with_server(() => {
    (planner, mechanic, leader) = crewed()
    _ = planner.log(supply(6_000))
    expect leader.allowance().int_at("daily_liters") == 330

    _ = mechanic.log(arrival("Shelf", tank_liters: 4_700))
    expect leader.spare() == 1_891

    _ = mechanic.log(snow("Pole", "deep"))
    shown = leader.allowance()
    expect shown.int_at("spare_liters") == 888
    expect shown.text_at("waypoints.0.way_to_refuge") == "back"
  })
}

test "a planner's new plan changes the allowance" {
  with_server(() => {
    (planner, _, leader) = crewed()
    _ = planner.log(supply(6_000))
    stormier = plan_json.replace(`"storm_days": 5`, `"storm_days": 9`)
    expect leader.send_plan(stormier).status() == 403
    expect planner.send_plan(stormier.replace("Shelf", "Pole")).text_at("error")
      == "repeated_waypoint"
    expect planner.send_plan(stormier).status() == 204
    expect leader.spare() == 1_585
  })
}

test "a convoy that drives home without a turn is shown the outbound spare fuel" {
  with_server(() => {
    trip = set_out(200_000)
    trip.drive_to_pole()
    _ = trip.log(progress("Pole", 400))
    shown = trip.allowance()
    expect shown.text_at("heading") == "outbound"
    expect shown.int_at("carried_liters") == 101_829 and shown.int_at("spare_liters") == 94_178

    _ = trip.log(turn("homeward"))
    expect trip.spare() == 32_914 and trip.allowance().int_at("delivery_liters") == 0
  })
}

test "a sled that's still hitched is taken to be dropped on the way home too" {
  with_server(() => {
    trip = set_out(200_000)
    trip.drive_to_pole()
    _ = trip.log(turn("homeward"))
    expect trip.spare() == 32_714

    _ = trip.log(sled("drill", is_hitched: false))
    expect trip.spare() == 34_587
  })
}

test "where full tanks aren't enough, a total is null and a waypoint's field is left out" {
  with_server(() => {
    trip = set_out(40_000, Plan { ..example_plan(), capacity_liters: 40_000 })
    shown = trip.allowance()
    expect shown.json_at("needed_liters") == "null" and shown.json_at("shortfall_liters") == "null"
    expect shown.int_at("spare_liters") == 0

    expect shown.text_at("waypoints.1.name") == "Shelf Depot"
    expect shown.int_at("waypoints.1.fuel.on_arrival") == 14_698
    expect shown.int_at("waypoints.1.reserve_liters") == 27_154
    expect shown.text_at("waypoints.1.way_to_refuge") == "back"
    expect shown.json_at("waypoints.2") == `{"name":"Glacier Foot","is_safe":false}`
    expect shown.json_at("waypoints.3")
      == `{"name":"Glacier Top","reserve_liters":20065,"way_to_refuge":"onward","is_safe":false}`

    quoted = trip.quote(heating(1))
    expect quoted.int_at("liters") == 7 and quoted.text_at("first_unsafe_waypoint") == "Shelf Depot"
  })
}
