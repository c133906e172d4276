// Which snow reports a new plan keeps.
import server/scenarios
import ../event_json { detour, snow }
import ../main { with_server }
import ../plan { Leg, Plan, Waypoint }
import ../samples { example_plan }
import ./trip { refusal, set_out }

with scenarios

test "a leg that's newly planned as deep is deep, until a mechanic reports again" {
  with_server(() => {
    trip = set_out(150_000)
    _ = trip.log(snow("Glacier Foot", "firm"))
    var plan = example_plan()
    plan.legs[1].snow = :deep
    trip.replan(plan)
    expect trip.snow_reports() == `{}` and trip.spare() == 8_097

    _ = trip.log(snow("Glacier Foot", "firm"))
    expect trip.spare() == 43_506
    trip.replan(plan)
    expect trip.snow_reports() == `{"Glacier Foot":"firm"}`
    expect trip.spare() == 43_506
  })
}

test "a leg with a new length keeps a report only if that's worse than the plan" {
  with_server(() => {
    trip = set_out(150_000)
    _ = trip.log(snow("Shelf Depot", "firm"))
    var plan = example_plan()
    plan.legs[0].days = 8
    trip.replan(plan)
    expect trip.snow_reports() == `{"Shelf Depot":"firm"}` and trip.spare() == 61_387

    plan.legs[0] = Leg { ..plan.legs[0], km: 700, days: 7 }
    trip.replan(plan)
    expect trip.snow_reports() == `{}` and trip.spare() == 22_346
    expect refusal(trip.send(detour(500, "deep"))) == "409 unsafe"

    _ = trip.log(snow("Shelf Depot", "deep"))
    plan.legs[0].km = 450
    trip.replan(plan)
    expect trip.snow_reports() == `{"Shelf Depot":"deep"}` and trip.spare() == 32_840
  })
}

test "both halves of a leg that's split have its report" {
  with_server(() => {
    trip = set_out(150_000)
    _ = trip.log(snow("Glacier Foot", "deep"))
    var plan = example_plan()
    plan.legs[1] = Leg { to: plan.legs[1].to, km: 260, days: 3.5 }
    plan.legs.insert(1, Leg { to: Waypoint { name: "Midway" }, km: 260, days: 3.5 })
    trip.replan(plan)

    expect trip.snow_reports() == `{"Midway":"deep","Glacier Foot":"deep"}`
    shown = trip.allowance()
    expect shown.int_at("spare_liters") == 9_908 and shown.int_at("delivery_liters") == 47_030
  })
}

test "a report stays with its ground when the route is reversed" {
  with_server(() => {
    trip = set_out(150_000)
    _ = trip.log(snow("Glacier Foot", "deep"))
    plan = example_plan()
    legs = List.filled_by(4, i => Leg { ..plan.legs[i], to: plan.waypoint(i) }).reversed()
    trip.replan(Plan { ..plan, start: plan.waypoint(4), legs })
    expect trip.snow_reports() == `{"Shelf Depot":"deep"}`
  })
}

test "a report that loses one of its ends is dropped" {
  with_server(() => {
    trip = set_out(150_000)
    _ = trip.log(snow("Glacier Foot", "deep"))
    var plan = example_plan()
    plan.legs[1].to.name = "East Ramp"
    trip.replan(plan)
    expect trip.snow_reports() == `{}` and trip.spare() == 43_506
  })
}

test "a report outlasts a change to may_close, and the old plan doesn't bring a dropped one back" {
  with_server(() => {
    trip = set_out(150_000)
    _ = trip.log(snow("Shelf Depot", "firm"))
    expect trip.spare() == 61_666

    var closing = example_plan(), longer = example_plan()
    closing.legs[0].may_close = true
    trip.replan(closing)
    expect trip.snow_reports() == `{"Shelf Depot":"firm"}` and trip.spare() == 61_666

    longer.legs[0].km = 501
    trip.replan(longer)
    expect trip.snow_reports() == `{}` and trip.spare() == 43_399

    trip.replan(example_plan())
    expect trip.snow_reports() == `{}` and trip.spare() == 43_506
  })
}
