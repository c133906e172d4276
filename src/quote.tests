import ./events { Detour, Heating, Hours, Supply }
import ./samples { sample_plan, today }

fn supplied(supplies: [Supply]) -> Traverse {
  var traverse = Traverse.new(sample_plan())
  for index, supply in supplies { _ = traverse.apply(:supply(supply), index + 1, today) }
  traverse
}

fn heating(hours: Hours) -> Use { :heating(Heating { hours }) }

test "a use takes a little less from the delivery than it burns" {
  detour = Use.detour(Detour { km: 100, snow: :firm })
  expect quote(supplied([Supply { liters: 6_000 }]), detour, today) == Quote {
    liters: 1_106,
    is_safe: true,
    first_unsafe_waypoint: none,
    is_within_today: false,
    takes_from_delivery_liters: 1_103,
    delivery_after_liters: 882,
  }
}

test "a use takes nothing from the delivery if a depot then fills the tanks" {
  traverse = supplied([Supply { liters: 6_000 }, Supply { liters: 50_000, depot: "Glacier" }])
  quoted = quote(traverse, heating(40), today)
  expect quoted.is_within_today and quoted.takes_from_delivery_liters == 0
}

test "a quote for an unsafe use names the first waypoint that it would endanger" {
  traverse = supplied([Supply { liters: 6_000 }])
  (hours, waypoint) =
    each((Hours(795), "Glacier"), (Hours(1_400), "Shelf"), (Hours(2_400), "Coast"))
  quoted = quote(traverse, heating(hours), today)
  expect not quoted.is_safe and quoted.first_unsafe_waypoint == waypoint
}
