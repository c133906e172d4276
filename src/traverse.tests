import ./events { Burn, DepotLevel, SledReport, SnowReport, Supply, TankLevel, Transfer }
import ./samples { sample_plan }

// At the Coast, with 6,000 L aboard.
fn fueled() -> Traverse {
  var traverse = Traverse.new(sample_plan())
  _ = traverse.apply(:supply(Supply { liters: 6_000 }))
  traverse
}

test "a measurement that differs from the books is recorded as a difference" {
  var traverse = fueled()
  expect traverse.apply(:tank_level(TankLevel { liters: 5_900 }))
    == Line { carried: -100, difference: 100 }

  _ = traverse.apply(:supply(Supply { liters: 700, depot: "Glacier" }))
  found_more = traverse.apply(:depot_level(DepotLevel { depot: "Glacier", liters: 730 }))
  expect found_more == Line { cached: 30, difference: -30 }
  expect traverse.books.totals()
    == Line { supplied: 6_700, carried: 5_900, cached: 730, difference: 70 }
}

test "fuel is cached and picked up only where the convoy stands" {
  var traverse = fueled()
  _ = traverse.apply(:supply(Supply { liters: 700, depot: "Glacier" }))
  expect traverse.apply(:pick_up(Transfer { liters: 1 })) fails :not_enough_in_depot

  _ = traverse.apply(:cache(Transfer { liters: 500 }))
  _ = traverse.apply(:pick_up(Transfer { liters: 200 }))
  expect traverse.books.stock_at("Coast") == 300 and traverse.books.carried == 5_700
}

test "a burn that has happened is recorded, even if it leaves nothing" {
  var traverse = fueled()
  expect traverse.apply(:burn(Burn { liters: 6_001, reason: :storm })) fails :not_enough_aboard
  expect traverse.apply(:burn(Burn { liters: 6_000, reason: :storm })).burned == 6_000
}

test "a depot has to be on the route" {
  var traverse = fueled()
  expect traverse.apply(:supply(Supply { liters: 1, depot: "Vostok" })) fails :unknown_waypoint
}

fn Traverse.drive_to(edit self, waypoint: plan.Name, tank_liters: plan.Liters? = none) -> Line {
  @apply(:arrival(Arrival { waypoint, tank_liters }))
}

test "an arrival books the calculated burn, and the rest as a difference" {
  var traverse = fueled()
  expect traverse.drive_to("Shelf") == Line { carried: -1_206, burned: 1_206 }
  expect traverse.drive_to("Glacier", 3_500)
    == Line { carried: -1_294, burned: 1_205, difference: 89 }
  expect traverse.position() == "Glacier"
}

test "a convoy moves one leg at a time, in either direction" {
  var traverse = fueled()
  expect traverse.drive_to(each("Coast", "Glacier")) fails :not_adjacent
  _ = traverse.drive_to("Shelf")
  expect traverse.drive_to("Coast").burned == 1_205
}

test "a convoy that the books say ran dry has to give its tank level" {
  var traverse = fueled()
  _ = traverse.apply(:tank_level(TankLevel { liters: 1_000 }))
  expect traverse.drive_to("Shelf") fails :not_enough_aboard
  expect traverse.position() == "Coast"
  expect traverse.drive_to("Shelf", 40) == Line { carried: -960, burned: 1_201, difference: -241 }
}

test "a leg's burn follows the latest snow report and the sleds that are hitched" {
  var traverse = fueled()
  _ = traverse.apply(:snow(SnowReport { leg_to: "Shelf", snow: :deep }))
  expect traverse.drive_to("Shelf").burned == 2_312

  _ = traverse.apply(:sled(SledReport { name: "drill", is_hitched: false }))
  expect traverse.drive_to("Coast").burned == 2_108

  _ = traverse.apply(:sled(SledReport { name: "drill", is_hitched: true }))
  _ = traverse.apply(:snow(SnowReport { leg_to: "Shelf", snow: :firm }))
  expect traverse.drive_to("Shelf").burned == 1_202

  expect traverse.apply(:snow(SnowReport { leg_to: "Coast", snow: :deep })) fails :unknown_leg
  expect traverse.apply(:sled(SledReport { name: "hut", is_hitched: true })) fails :unknown_sled
}

test "fuel is delivered only at the destination" {
  var traverse = fueled()
  for waypoint in ["Shelf", "Glacier", "Pole"] {
    expect traverse.apply(:delivery(Transfer { liters: 2_000 })) fails :not_at_destination
    _ = traverse.drive_to(waypoint)
  }

  expect traverse.apply(:delivery(Transfer { liters: 2_000 })).delivered == 2_000
}
