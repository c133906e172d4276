// When the depot beside the convoy counts.
import server/scenarios
import ../event_json { arrival, cache, depot_level, heating, pick_up, supply, turn }
import ../main { with_server }
import ../plan { Leg, Waypoint }
import ../samples { example_plan }
import ./trip { Trip, refusal, set_out }

with scenarios

// The example without its drill, and with `later_legs` after the first.
fn shelf_trip(later_legs: [Leg]) -> Trip {
  trip = set_out(100_000)
  var plan = example_plan()
  plan.sleds.retain(sled => sled.name != "drill")
  plan.legs.truncate(1)
  plan.legs.extend(later_legs)
  trip.replan(plan)
  trip
}

test "a retreat begins by loading the depot where the convoy stands" {
  with_server(() => {
    trip = shelf_trip([Leg { to: Waypoint { name: "Camp" }, km: 50, days: 1 }])
    _ = trip.log(arrival("Shelf Depot"))
    _ = trip.log(cache(50_000))
    shown = trip.allowance()
    expect shown.json_at("is_safe") == "true" and shown.int_at("carried_liters") == 22_970
    expect trip.spare() == 17_170 and trip.reserve() == (2_800, "back")

    expect trip.quote(heating(1)).json_at("is_safe") == "true"
    _ = trip.log(heating(1))
    expect trip.reserve() == (2_807, "back")

    _ = trip.log(depot_level("Shelf Depot", 1_000))
    expect trip.reserve() == (23_247, "back")
    expect trip.allowance().int_at("shortfall_liters") == 3_309
  })
}

test "a depot at the last waypoint still pays for the retreat on arriving there" {
  with_server(() => {
    trip = shelf_trip([])
    _ = trip.log(supply(30_000, depot: "Shelf Depot"))
    expect trip.spare() == 70_170 and trip.allowance().int_at("delivery_liters") == 72_970

    _ = trip.log(arrival("Shelf Depot"))
    expect trip.spare() == 70_170 and trip.allowance().int_at("delivery_liters") == 70_170
  })
}

test "the depot beside the convoy counts for the route ahead only once it's picked up" {
  with_server(() => {
    trip = set_out(60_000)
    _ = trip.log(supply(80_000, depot: "Shelf Depot"))
    _ = trip.log(arrival("Shelf Depot"))
    expect trip.reserve() == (2_800, "back")
      and trip.allowance().int_at("shortfall_liters") == 9_293
    expect refusal(trip.send(heating(1))) == "409 unsafe"

    _ = trip.log(pick_up(80_000))
    expect trip.reserve() == (27_154, "back") and trip.spare() == 40_706
  })
}

test "after a turn, the way home counts the depot beside the convoy only once it's picked up" {
  with_server(() => {
    trip = shelf_trip([])
    _ = trip.log(arrival("Shelf Depot"))
    _ = trip.log(cache(60_000))
    expect trip.spare() == 10_170

    _ = trip.log(turn("homeward"))
    shown = trip.allowance()
    expect shown.int_at("needed_liters") == 24_239 and shown.int_at("shortfall_liters") == 11_269
    expect refusal(trip.send(heating(1))) == "409 unsafe"

    _ = trip.log(pick_up(60_000))
    expect trip.spare() == 45_134
  })
}
