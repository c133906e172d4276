import ./events {
  Arrival, Detour, Event, Heating, Progress, SledReport, Supply, TankLevel, Transfer, Turn,
  UseBurned, UseCanceled,
}
import ./forecast { Fuel }
import ./plan { Plan }
import ./samples { example_plan, sample_plan, today }

fn after(aboard: Int, events: [Event] = []) -> Traverse {
  var traverse = Traverse.new(sample_plan())
  _ = traverse.apply(:supply(Supply { liters: aboard }), 0, today)
  for index, event in events { _ = traverse.apply(event, index + 1, today) }
  traverse
}

fn depot(waypoint: Str, liters: Int) -> Event { :supply(Supply { liters, depot: waypoint }) }
fn arrival(waypoint: Str) -> Event { :arrival(Arrival { waypoint }) }

test "what the legs and the storm days don't need is spare, and is shared over the days" {
  shown = allowance(after(6_000), today)
  expect shown.is_safe and shown.needed_liters == 4_010 and shown.spare_liters == 1_985
  expect shown.days_left == 6 and shown.daily_liters == 330

  // The load lightens on each leg, and the sled is dropped before the last.
  expect shown.waypoints.map(stop => stop.fuel?.burned) == [0, 1_206, 1_205, 1_104]
  expect shown.delivery_liters == 6_000 - 1_206 - 1_205 - 1_104 - 500
}

test "a convoy that's short has no allowance, and is shown where it would fall short" {
  shown = allowance(after(4_009), today)
  expect not shown.is_safe and shown.shortfall_liters == 1
  expect shown.spare_liters == 0 and shown.daily_liters == 0 and shown.delivery_liters == 0
  expect shown.waypoints.map(stop => stop.is_safe) == [true, true, false, false]
}

test "a depot that's out of reach counts for nothing" {
  shown = allowance(after(2_000, [depot("Glacier", 100_000)]), today)
  expect not shown.is_safe and shown.delivery_liters == 0
  expect shown.waypoints.map(stop => stop.fuel is none) == [false, false, true, true]
}

test "a depot that's in reach is loaded as far as the tanks hold" {
  shown = allowance(after(3_000, [depot("Glacier", 100_000)]), today)
  expect shown.spare_liters == 95
  expect shown.waypoints[2].fuel
    == Fuel { burned: 1_202, on_arrival: 595, from_depot: 9_405, on_leaving: 10_000 }
}

test "the depot where the convoy stands counts for the way on once it's loaded" {
  var traverse = after(2_000, [depot("Shelf", 5_000), arrival("Shelf")])
  expect not allowance(traverse, today).is_safe
  _ = traverse.apply(:pick_up(Transfer { liters: 5_000 }), 3, today)
  expect allowance(traverse, today).is_safe
}

test "fuel that's already at the destination isn't part of the delivery" {
  expect allowance(after(6_000, [depot("Pole", 3_000)]), today).delivery_liters == 2_485
}

test "after turning back, the allowance is for the way home" {
  turn = Event.turn(Turn { heading: :homeward })
  shown = allowance(after(6_000, [arrival("Shelf"), arrival("Glacier"), turn]), today)
  expect shown.waypoints.map(stop => stop.name) == ["Glacier", "Shelf", "Coast"]

  // The sled hasn't been logged as dropped, so it's hauled home.
  expect shown.needed_liters == 2_905 and shown.delivery_liters == 0
}

test "a use comes out of today's share, and tomorrow's is of what's left" {
  heating = Event.heating(Heating { hours: 40 })
  traverse = after(6_000, [heating])
  shown = allowance(traverse, today)
  expect shown.carried_liters == 6_000
    and shown.set_aside_liters == 100
    and shown.spare_liters == 1_885
  expect shown.daily_liters == 330 and shown.left_today_liters == 230

  tomorrow = today.plus_days(1) else panic("there's always tomorrow")
  expect allowance(traverse, tomorrow).left_today_liters == 314

  canceled = after(6_000, [heating, :use_canceled(UseCanceled { use: 1 })])
  expect allowance(canceled, today) == allowance(after(6_000), today)
}

test "a use comes out of today's share at what it really burned" {
  (burned, left) = each((1, 329), (100, 230), (500, 0))
  done = Event.use_burned(UseBurned { use: 1, liters: burned })
  shown = allowance(after(6_000, [:heating(Heating { hours: 40 }), done]), today)
  expect (shown.daily_liters, shown.left_today_liters) == (330, left)
}

test "if fuel that was set aside goes missing, the convoy is short by that too" {
  leak = Event.tank_level(TankLevel { liters: 40 })
  shown = allowance(after(6_000, [:heating(Heating { hours: 40 }), leak]), today)
  expect shown.shortfall_liters == 4_070 and shown.left_today_liters == 0
}

test "a use may come to hold more than any tanks do, and can still be closed" {
  var plan = Plan { ..sample_plan(), capacity_liters: 5_000_000 }
  var traverse = Traverse.new(plan)
  _ = traverse.apply(:supply(Supply { liters: 5_000_000 }), 1, today)
  _ = traverse.apply(:detour(Detour { km: 1_000, snow: :deep }), 2, today)
  plan.rates.liters_per_tonne_km = 1
  traverse.replan(plan)

  shown = allowance(traverse, today)
  expect shown.open_uses[0].liters == 10_220_000 and shown.open_uses[0].approved_liters == 122_000
  expect not shown.is_safe and shown.needed_liters is none and shown.delivery_liters == 0
  expect traverse.apply(:use_burned(UseBurned { use: 2 }), 3, today) fails :not_enough_aboard
  _ = traverse.apply(:use_burned(UseBurned { use: 2, liters: 130_000 }), 3, today)
  expect allowance(traverse, today).approved_today_liters == 130_000
}

test "a use that's hauled to the end leaves just the storm reserve, as the forecast said" {
  all_the_spare = Event.heating(Heating { hours: 794 })
  pole = allowance(after(6_000, [all_the_spare]), today).waypoints[3]
  expect pole.fuel?.on_arrival == 2_485 and pole.reserve_liters == 2_485

  traverse = after(6_000, [
    all_the_spare,
    arrival("Shelf"),
    arrival("Glacier"),
    :sled(SledReport { name: "drill", is_hitched: false }),
    arrival("Pole"),
    :use_burned(UseBurned { use: 1 }),
  ])

  expect traverse.books.carried == 500 and allowance(traverse, today).is_safe
}

fn shortfall_after(take traverse: Traverse, events: [Event]) -> Int? {
  for event in events { _ = traverse.apply(event, 0, today) }
  allowance(traverse, today).shortfall_liters
}

test "progress may cost a liter in rounding, and is logged even if that was the last to spare" {
  first_km = Event.progress(Progress { leg_to: "Shelf", km: 1 })
  expect allowance(after(6_000, [first_km]), today).spare_liters == 1_985 - 1
  expect shortfall_after(after(6_000), [:heating(Heating { hours: 794 }), first_km]) == 1
}

test "the example's largest use is safe whether it's burned before the drive or after" {
  var traverse = Traverse.new(example_plan())
  _ = traverse.apply(:supply(Supply { liters: 105_000 }), 1, today)
  expect traverse.apply(:heating(Heating { hours: 1_347 }), 2, today) fails :unsafe
  _ = traverse.apply(:heating(Heating { hours: 1_346 }), 2, today)

  (burn, drive) = (Event.use_burned(UseBurned { use: 2 }), arrival("Shelf Depot"))
  expect shortfall_after(traverse, [burn, drive]) == 0
  expect shortfall_after(traverse, [drive]) == 0
  expect shortfall_after(traverse, [drive, burn]) == 0
  expect shortfall_after(traverse, [drive, :use_canceled(UseCanceled { use: 2 })]) == 0
}

test "heating isn't approved if hauling its fuel would leave a later waypoint short" {
  var traverse = Traverse.new(example_plan())
  _ = traverse.apply(:supply(Supply { liters: 105_000 }), 1, today)
  expect traverse.apply(:heating(Heating { hours: 1_743 }), 2, today) fails :unsafe
}

test "heating isn't approved if its fuel would leave no room for a depot that's needed" {
  var traverse = after(3_000, [depot("Shelf", 50_000)])
  traverse.replan(Plan { ..sample_plan(), capacity_liters: 3_000 })

  // The Shelf has to be left with 2,805 L. With 1,000 L set aside, the tanks have room for 2,000.
  expect traverse.apply(:heating(Heating { hours: 400 }), 2, today) fails :unsafe
}

test "a leg that may close is counted on toward the start, whichever way the convoy is heading" {
  var plan = sample_plan()
  plan.legs[0].may_close = true
  plan.legs[2].to.is_refuge = false
  var traverse = after(10_000, [arrival("Shelf")])
  traverse.replan(plan)
  expect allowance(traverse, today).waypoints[0].reserve_liters == 1_702

  _ = traverse.apply(:turn(Turn { heading: :homeward }), 2, today)
  expect allowance(traverse, today).needed_liters == 1_702
}
