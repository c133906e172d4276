import ./events { Burn, DepotLevel, Supply, TankLevel, Transfer }
import ./samples { sample_plan }

// At the Coast, with 6,000 L aboard.
fn fueled() -> Traverse {
  var traverse = Traverse.new(sample_plan())
  _ = traverse.apply(:supply(Supply { liters: 6_000 }))
  traverse
}

test "a measurement that differs from the books is recorded as a difference" {
  var traverse = fueled()
  expect traverse.apply(:tank_level(TankLevel { liters: 5_900 }))
    == Line { carried: -100, difference: 100 }

  _ = traverse.apply(:supply(Supply { liters: 700, depot: "Glacier" }))
  found_more = traverse.apply(:depot_level(DepotLevel { depot: "Glacier", liters: 730 }))
  expect found_more == Line { cached: 30, difference: -30 }
  expect traverse.books.totals()
    == Line { supplied: 6_700, carried: 5_900, cached: 730, difference: 70 }
}

test "fuel is cached and picked up only where the convoy stands" {
  var traverse = fueled()
  _ = traverse.apply(:supply(Supply { liters: 700, depot: "Glacier" }))
  expect traverse.apply(:pick_up(Transfer { liters: 1 })) fails :not_enough_in_depot

  _ = traverse.apply(:cache(Transfer { liters: 500 }))
  _ = traverse.apply(:pick_up(Transfer { liters: 200 }))
  expect traverse.books.stock_at("Coast") == 300 and traverse.books.carried == 5_700
}

test "a burn that has happened is recorded, even if it leaves nothing" {
  var traverse = fueled()
  expect traverse.apply(:burn(Burn { liters: 6_001, reason: :storm })) fails :not_enough_aboard
  expect traverse.apply(:burn(Burn { liters: 6_000, reason: :storm })).burned == 6_000
}

test "a depot has to be on the route" {
  var traverse = fueled()
  expect traverse.apply(:supply(Supply { liters: 1, depot: "Vostok" })) fails :unknown_waypoint
}
