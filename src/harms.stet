// What must never happen to a crew, proved of the rule in safety.stet. These would catch a mistake
// in the rule itself, which the code would otherwise faithfully follow.
part of safety

// A convoy that holds its reserve, and then sits out all of its storm days, still gets to a refuge.
pub proof fn a_storm_never_strands_the_convoy(course: Course, at: Size, fuel: Int) {
  require can_reach_refuge(course, at, fuel, course.storm)
  claim can_reach_refuge(course, at, fuel - course.storm, 0)

  retreat_outlasts_storm(course, at, course.points[at].sled_kg, fuel, fuel - course.storm)
  way_on_outlasts_storm(course, at, fuel, fuel - course.storm)
}

proof fn retreat_outlasts_storm(course: Course, at: Size, sled_kg: Kg, fuel: Int, less: Int) {
  require at < course.points.size and fuel - course.storm <= less <= fuel
  claim if can_retreat(course, at, sled_kg, fuel, course.storm) {
    can_retreat(course, at, sled_kg, less, 0)
  }

  if at > 0 and fuel >= course.storm {
    drive = course.stretches[at - 1].drive
    depot = if at - 1 <= course.here { course.points[at - 1].depot } else { 0 }
    a_loss_never_grows(course.rates, drive, sled_kg, fuel, less)
    left = fuel_after(course.rates, drive, sled_kg, fuel)
    less_left = fuel_after(course.rates, drive, sled_kg, less)
    if left >= 0 {
      retreat_outlasts_storm(
        course,
        at - 1,
        sled_kg,
        loaded(course, left, depot),
        loaded(course, less_left, depot),
      )
    }
  }
}

proof fn way_on_outlasts_storm(course: Course, at: Size, fuel: Int, less: Int) {
  require at < course.points.size and fuel - course.storm <= less <= fuel
  claim if can_press_on(course, at, fuel, course.storm) { can_press_on(course, at, less, 0) }
  decreases course.points.size - at

  if at < course.stretches.size and fuel >= course.storm {
    drive = course.stretches[at].drive
    (sled_kg, depot) = (course.points[at].sled_kg, course.points[at + 1].depot)
    a_loss_never_grows(course.rates, drive, sled_kg, fuel, less)
    left = fuel_after(course.rates, drive, sled_kg, fuel)
    less_left = fuel_after(course.rates, drive, sled_kg, less)
    if left >= 0 {
      way_on_outlasts_storm(
        course,
        at + 1,
        loaded(course, left, depot),
        loaded(course, less_left, depot),
      )
    }
  }
}

// Setting out with less fuel means arriving with less, but by no more than that.
proof fn a_loss_never_grows(rates: Rates, drive: Drive, sled_kg: Kg, fuel: Int, less: Int) {
  require 0 <= less <= fuel
  claim fuel_after(rates, drive, sled_kg, less)
    >= fuel_after(rates, drive, sled_kg, fuel) - (fuel - less)
  claim if fuel_after(rates, drive, sled_kg, fuel) >= 0 {
    fuel_after(rates, drive, sled_kg, less) <= fuel_after(rates, drive, sled_kg, fuel)
  }

  // If any fuel is left, then hauling a liter took less than a liter.
  per_liter = exact_burn(rates, drive, 0, 1) - exact_burn(rates, drive, 0, 0)
  prove if per_liter < 100_000_000_000 {
    per_liter * (fuel - less) <= 100_000_000_000 * (fuel - less)
  }
}

// What a stretch burns even with no sleds and empty tanks.
spec fn bare_burn(rates: Rates, stretch: Stretch) -> Int { -fuel_after(rates, stretch.drive, 0, 0) }

// To be called safe, a convoy has to be able to pay for the drive to each later point `to` out of
// what's aboard and the depots before that point, counting each once. So a depot never pays for
// the drive to itself, and nor does one further on.
pub proof fn only_real_fuel_counts(course: Course, at: Size, to: Size, fuel: Int) {
  require at < to < course.points.size and is_safe_from(course, at, fuel)
  claim fuel + course.points[at + 1..to].sum(point => point.depot)
    >= course.stretches[at..to].sum(stretch => bare_burn(course.rates, stretch)) + course.storm
  decreases to - at

  left = fuel_after(course.rates, course.stretches[at].drive, course.points[at].sled_kg, fuel)
  if at + 1 < to {
    only_real_fuel_counts(course, at + 1, to, loaded(course, left, course.points[at + 1].depot))
  }
}
