import ./events { Arrival, Event, Supply, TankLevel, Transfer, Turn }
import ./forecast { Fuel }
import ./samples { sample_plan }

fn after(aboard: Int, events: [Event] = []) -> Traverse {
  var traverse = Traverse.new(sample_plan())
  _ = traverse.apply(:supply(Supply { liters: aboard }))
  for event in events { _ = traverse.apply(event) }
  traverse
}

fn depot(waypoint: Str, liters: Int) -> Event { :supply(Supply { liters, depot: waypoint }) }
fn arrival(waypoint: Str) -> Event { :arrival(Arrival { waypoint }) }

test "what the legs and the storm days don't need is spare, and is shared over the days" {
  shown = allowance(after(6_000))
  expect shown.is_safe and shown.needed_liters == 4_010 and shown.spare_liters == 1_990
  expect shown.days_left == 6 and shown.daily_liters == 331

  // The load lightens on each leg, and the sled is dropped before the last.
  expect shown.waypoints.map(stop => stop.fuel?.burned) == [0, 1_206, 1_205, 1_104]
  expect shown.delivery_liters == 6_000 - 1_206 - 1_205 - 1_104 - 500
}

test "a convoy that's short has no allowance, and is shown where it would fall short" {
  shown = allowance(after(4_009))
  expect not shown.is_safe and shown.shortfall_liters == 1
  expect shown.spare_liters == 0 and shown.daily_liters == 0 and shown.delivery_liters == 0
  expect shown.waypoints.map(stop => stop.is_safe) == [true, true, false, false]
}

test "a depot that's out of reach counts for nothing" {
  shown = allowance(after(2_000, [depot("Glacier", 100_000)]))
  expect not shown.is_safe and shown.delivery_liters == 0
  expect shown.waypoints.map(stop => stop.fuel is none) == [false, false, true, true]
}

test "a depot that's in reach is loaded as far as the tanks hold" {
  shown = allowance(after(3_000, [depot("Glacier", 100_000)]))
  expect shown.spare_liters == 95
  expect shown.waypoints[2].fuel
    == Fuel { burned: 1_202, on_arrival: 595, from_depot: 9_405, on_leaving: 10_000 }
}

test "the depot where the convoy stands counts once it's loaded" {
  var traverse = after(2_000, [depot("Shelf", 5_000), arrival("Shelf")])
  expect not allowance(traverse).is_safe
  _ = traverse.apply(:pick_up(Transfer { liters: 5_000 }))
  expect allowance(traverse).is_safe
}

test "fuel that's already at the destination isn't part of the delivery" {
  expect allowance(after(6_000, [depot("Pole", 3_000)])).delivery_liters == 2_485
}

test "after turning back, the allowance is for the way home" {
  turn = Event.turn(Turn { heading: :homeward })
  shown = allowance(after(6_000, [arrival("Shelf"), arrival("Glacier"), turn]))
  expect shown.waypoints.map(stop => stop.name) == ["Glacier", "Shelf", "Coast"]

  // The sled hasn't been logged as dropped, so it's hauled home.
  expect shown.needed_liters == 2_905 and shown.delivery_liters == 0
}
