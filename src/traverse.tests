import json
import ./events {
  Burn, DepotLevel, Detour, Heating, SledReport, SnowReport, Supply, TankLevel, Transfer,
  UseCanceled,
}
import ./plan { Name, SnowPercents }
import ./samples { plan_json, sample_plan, today }

fn Traverse.log(edit self, event: Event, number: Int = 0) -> Line { @apply(event, number, today) }

// At the Coast, with 6,000 L aboard.
fn fueled() -> Traverse {
  var traverse = Traverse.new(sample_plan())
  _ = traverse.log(:supply(Supply { liters: 6_000 }))
  traverse
}

test "a measurement that differs from the books is recorded as a difference" {
  var traverse = fueled()
  expect traverse.log(:tank_level(TankLevel { liters: 5_900 }))
    == Line { carried: -100, difference: 100 }

  _ = traverse.log(:supply(Supply { liters: 700, depot: "Glacier" }))
  found_more = traverse.log(:depot_level(DepotLevel { depot: "Glacier", liters: 730 }))
  expect found_more == Line { cached: 30, difference: -30 }
  expect traverse.books.totals()
    == Line { supplied: 6_700, carried: 5_900, cached: 730, difference: 70 }
}

test "fuel is cached and picked up only where the convoy stands" {
  var traverse = fueled()
  _ = traverse.log(:supply(Supply { liters: 700, depot: "Glacier" }))
  expect traverse.log(:pick_up(Transfer { liters: 1 })) fails :not_enough_in_depot

  _ = traverse.log(:cache(Transfer { liters: 500 }))
  _ = traverse.log(:pick_up(Transfer { liters: 200 }))
  expect traverse.books.stock_at("Coast") == 300 and traverse.books.carried == 5_700
}

test "a burn that has happened is recorded, even if it leaves nothing" {
  var traverse = fueled()
  expect traverse.log(:burn(Burn { liters: 6_001, reason: :storm })) fails :not_enough_aboard
  expect traverse.log(:burn(Burn { liters: 6_000, reason: :storm })).burned == 6_000
}

test "a depot has to be on the route" {
  var traverse = fueled()
  expect traverse.log(:supply(Supply { liters: 1, depot: "Vostok" })) fails :unknown_waypoint
}

fn Traverse.drive_to(edit self, waypoint: Name, tank_liters: Liters? = none) -> Line {
  @log(:arrival(Arrival { waypoint, tank_liters }))
}

test "an arrival books the calculated burn, and the rest as a difference" {
  var traverse = fueled()
  expect traverse.drive_to("Shelf") == Line { carried: -1_206, burned: 1_206 }
  expect traverse.drive_to("Glacier", 3_500)
    == Line { carried: -1_294, burned: 1_205, difference: 89 }
  expect traverse.position() == "Glacier"
}

test "a convoy moves one leg at a time, in either direction" {
  var traverse = fueled()
  expect traverse.drive_to(each("Coast", "Glacier")) fails :not_adjacent
  _ = traverse.drive_to("Shelf")
  expect traverse.drive_to("Coast").burned == 1_205
}

test "a convoy that the books say ran dry has to give its tank level" {
  var traverse = fueled()
  _ = traverse.log(:tank_level(TankLevel { liters: 1_000 }))
  expect traverse.drive_to("Shelf") fails :not_enough_aboard
  expect traverse.position() == "Coast"
  expect traverse.drive_to("Shelf", 40) == Line { carried: -960, burned: 1_201, difference: -241 }
}

test "a leg's burn follows the latest snow report and the sleds that are hitched" {
  var traverse = fueled()
  _ = traverse.log(:snow(SnowReport { leg_to: "Shelf", snow: :deep }))
  expect traverse.drive_to("Shelf").burned == 2_312

  _ = traverse.log(:sled(SledReport { name: "drill", is_hitched: false }))
  expect traverse.drive_to("Coast").burned == 2_108

  _ = traverse.log(:sled(SledReport { name: "drill", is_hitched: true }))
  _ = traverse.log(:snow(SnowReport { leg_to: "Shelf", snow: :firm }))
  expect traverse.drive_to("Shelf").burned == 1_202

  expect traverse.log(:snow(SnowReport { leg_to: "Coast", snow: :deep })) fails :unknown_leg
  expect traverse.log(:sled(SledReport { name: "hut", is_hitched: true })) fails :unknown_sled
}

test "fuel is delivered only at the destination" {
  var traverse = fueled()
  for waypoint in ["Shelf", "Glacier", "Pole"] {
    expect traverse.log(:delivery(Transfer { liters: 2_000 })) fails :not_at_destination
    _ = traverse.drive_to(waypoint)
  }

  expect traverse.log(:delivery(Transfer { liters: 2_000 })).delivered == 2_000
}

test "a use is allowed up to the last spare liter, and no further" {
  var traverse = fueled()  // 1,985 L are spare, and the heater burns 2.5 L an hour.
  expect traverse.log(:heating(Heating { hours: 794.1 })) fails :unsafe
  expect traverse.log(:heating(Heating { hours: 794 })) == Line {}
  expect traverse.log(:heating(Heating { hours: 0.1 })) fails :unsafe
}

test "a detour is driven with the present load, on its own snow" {
  expect fueled().liters_for(:detour(Detour { km: 50, snow: :soft, days: 1 })) == 880
}

test "a tank reading doesn't make an approved use's fuel spare again" {
  var traverse = fueled()
  _ = traverse.log(:heating(Heating { hours: 500 }))
  _ = traverse.log(:tank_level(TankLevel { liters: 6_000 }))
  expect traverse.log(:heating(Heating { hours: 500 })) fails :unsafe
}

test "a use rises with the sleds and the rates, and never falls below what was approved" {
  var traverse = fueled()
  _ = traverse.log(:sled(SledReport { name: "drill", is_hitched: false }))
  _ = traverse.log(:detour(Detour { km: 100, snow: :firm }))
  expect traverse.set_aside() == 1_006

  _ = traverse.log(:sled(SledReport { name: "drill", is_hitched: true }))
  expect traverse.set_aside() == 1_106
  traverse.replan(plan_with(`"liters_per_km": 10`, `"liters_per_km": 12`))
  expect traverse.set_aside() == 1_306
  traverse.replan(plan_with(`"liters_per_km": 10`, `"liters_per_km": 1`))
  expect traverse.set_aside() == 1_006
}

test "an approved use is burned or canceled once" {
  var traverse = fueled()
  for number in 1..=3 { _ = traverse.log(:heating(Heating { hours: 40 }), number) }
  expect traverse.log(:use_burned(UseBurned { use: 2 })) == Line { carried: -100, burned: 100 }
  expect traverse.log(:use_burned(UseBurned { use: 1, liters: 130 })).burned == 130
  expect traverse.log(:use_canceled(UseCanceled { use: 3 })) == Line {}
  expect traverse.free_fuel() == 5_770

  use = each(1..=4)
  expect traverse.log(:use_burned(UseBurned { use })) fails :use_not_open
  expect traverse.log(:use_canceled(UseCanceled { use })) fails :use_not_open
}

test "at most 1,000 uses are open at once" {
  var traverse = fueled()
  for number in 0..1_000 { _ = traverse.log(:heating(Heating { hours: 0.1 }), number) }
  expect traverse.log(:heating(Heating { hours: 0.1 })) fails :too_many_open_uses
}

fn plan_with(part: Str, replacement: Str) -> Plan {
  json.decode<Plan>(plan_json.replace(part, replacement))
}

test "a new plan can't strand the convoy or its fuel" {
  var traverse = fueled()
  _ = traverse.log(:supply(Supply { liters: 700, depot: "Glacier" }))
  expect traverse.replan(plan_with("Coast", "Bay")) fails Refusal.convoy_off_route
  expect traverse.replan(plan_with("Glacier", "Ridge")) fails Refusal.depot_off_route
  expect traverse.replan(Plan {
    ..sample_plan(),
    capacity_liters: 5_999,
  }) fails Refusal.over_capacity

  traverse.replan(plan_with("Shelf", "Ridge"))
}

test "a new plan keeps the convoy's place, and the reports that still apply" {
  var traverse = fueled()
  _ = traverse.drive_to("Shelf")
  _ = traverse.log(:sled(SledReport { name: "drill", is_hitched: false }))
  for leg_to in ["Shelf", "Glacier"] { _ = traverse.log(:snow(SnowReport { leg_to, snow: :deep })) }

  traverse.replan(plan_with(`"legs": [`, `"legs": [{"to": {"name": "Ridge"}, "km": 9, "days": 1},`))
  expect traverse.position() == "Shelf" and traverse.snow.keys() == ["Ridge", "Shelf", "Glacier"]
  expect traverse.drive_to("Glacier").burned == 2_110

  traverse.replan(plan_with("drill", "hut"))
  expect traverse.unhitched.is_empty()
}

test "the worst snow is by the new plan's percents, and a tie goes to the plan or the later kind" {
  (sastrugi, soft, worst) = each((160, 150, "sastrugi"), (150, 150, "soft"), (100, 90, "no report"))
  var traverse = fueled()
  _ = traverse.log(:snow(SnowReport { leg_to: "Shelf", snow: :soft }))
  _ = traverse.log(:snow(SnowReport { leg_to: "Glacier", snow: :sastrugi }))

  // Both reports cover the new leg from the Glacier to the Shelf, which is planned as firm.
  var plan = sample_plan()
  plan.legs.swap(0, 1)
  plan.rates.snow_percent = SnowPercents { sastrugi, soft }
  traverse.replan(plan)
  expect (traverse.snow.get("Shelf")?.name else "no report") == worst
}

test "the convoy's leg may move in a new plan, but can't be reversed or get another start" {
  var traverse = fueled()
  _ = traverse.drive_to("Shelf")
  _ = traverse.log(:progress(Progress { leg_to: "Glacier", km: 40 }))
  var reversed = sample_plan(), cut_short = sample_plan()
  reversed.legs.swap(0, 1)
  cut_short.legs.truncate(1)
  for plan in [reversed, cut_short, plan_with("Shelf", "Ridge")] {
    expect traverse.replan(plan) fails Refusal.convoy_off_route
  }

  traverse.replan(plan_with(`"legs": [`, `"legs": [{"to": {"name": "Ridge"}, "km": 9, "days": 1},`))
  expect traverse.on_leg() == OnLeg { leg_to: "Glacier", km: 40 }
}

test "a waypoint that's named like the convoy's place isn't taken for it" {
  place = "km 40 of the leg to Shelf"
  var traverse = fueled()
  _ = traverse.log(:progress(Progress { leg_to: "Shelf", km: 40 }))
  expect traverse.replan(plan_with("Coast", place)) fails Refusal.convoy_off_route

  traverse.replan(plan_with("Pole", place))
  expect traverse.on_leg() == OnLeg { leg_to: "Shelf", km: 40 }
  expect traverse.drive_to(place) fails :not_adjacent
}
