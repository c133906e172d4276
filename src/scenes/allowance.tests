// What the allowance shows, as events are logged and the plan changes.
import server/scenarios
import ../event_json { arrival, snow, supply }
import ../main { with_server }
import ../samples { plan_json }
import ./trip { crewed }

with scenarios

test "the allowance follows what the mechanics log" {
  with_server(() => {
    (planner, mechanic, leader) = crewed()
    _ = planner.log(supply(6_000))
    expect leader.allowance().int_at("daily_liters") == 330

    _ = mechanic.log(arrival("Shelf", tank_liters: 4_700))
    expect leader.spare() == 1_891

    _ = mechanic.log(snow("Pole", "deep"))
    shown = leader.allowance()
    expect shown.int_at("spare_liters") == 888
    expect shown.text_at("waypoints.0.way_to_refuge") == "back"
  })
}

test "a planner's new plan changes the allowance" {
  with_server(() => {
    (planner, _, leader) = crewed()
    _ = planner.log(supply(6_000))
    stormier = plan_json.replace(`"storm_days": 5`, `"storm_days": 9`)
    expect leader.send_plan(stormier).status() == 403
    expect planner.send_plan(stormier.replace("Shelf", "Pole")).text_at("error")
      == "repeated_waypoint"
    expect planner.send_plan(stormier).status() == 204
    expect leader.spare() == 1_585
  })
}
