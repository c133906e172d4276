// Lemmas about a convoy that has less fuel than it might have had.
part of safety

// A safe convoy that loses some fuel is still safe, with a floor that's at least that much lower.
pub proof fn safety_outlasts_loss(
  course: Course,
  at: Size,
  fuel: Int,
  floor: Int,
  less: Int,
  lower: Int,
) {
  require is_safe_from(course, at, fuel, floor)
  require lower >= 0 and 0 <= fuel - less <= floor - lower
  claim is_safe_from(course, at, less, lower)
  decreases course.points.size - at

  sled_kg = course.points[at].sled_kg
  refuge_outlasts_loss(course, at, fuel, floor, less, lower)
  if at < course.stretches.size {
    (drive, depot) = (rest_of(course, at), course.points[at + 1].depot)
    a_loss_never_grows(course.rates, drive, sled_kg, fuel, less)
    next = loaded(course, fuel_after(course.rates, drive, sled_kg, fuel), depot)
    less_next = loaded(course, fuel_after(course.rates, drive, sled_kg, less), depot)
    safety_outlasts_loss(course, at + 1, next, floor, less_next, lower)
  }
}

proof fn refuge_outlasts_loss(
  course: Course,
  at: Size,
  fuel: Int,
  floor: Int,
  less: Int,
  lower: Int,
) {
  require can_reach_refuge(course, at, fuel, floor)
  require lower >= 0 and 0 <= fuel - less <= floor - lower
  claim can_reach_refuge(course, at, less, lower)

  sled_kg = course.points[at].sled_kg
  if partway_at(course, at) is some(partway) {
    is_back = can_go_back_from_partway(course, partway, fuel, floor)
    (drive, end) = if is_back { (partway.behind, at) } else { (partway.ahead, at + 1) }
    point = course.points[end]
    a_loss_never_grows(course.rates, drive, sled_kg, fuel, less)
    next = loaded(course, fuel_after(course.rates, drive, sled_kg, fuel), point.depot)
    less_next = loaded(course, fuel_after(course.rates, drive, sled_kg, less), point.depot)
    way_back_outlasts_loss(course, end, point.sled_kg, next, floor, less_next, lower)
    way_onward_outlasts_loss(course, end, next, floor, less_next, lower)
  } else {
    depot = depot_beside(course, at)
    (next, less_next) = (loaded(course, fuel, depot), loaded(course, less, depot))
    way_back_outlasts_loss(course, at, sled_kg, next, floor, less_next, lower)
    way_onward_outlasts_loss(course, at, fuel, floor, less, lower)
  }
}

proof fn way_back_outlasts_loss(
  course: Course,
  at: Size,
  sled_kg: Kg,
  fuel: Int,
  floor: Int,
  less: Int,
  lower: Int,
) {
  require at < course.points.size and lower >= 0 and 0 <= fuel - less <= floor - lower
  claim if can_go_back_once_loaded(course, at, sled_kg, fuel, floor) {
    can_go_back_once_loaded(course, at, sled_kg, less, lower)
  }

  if at > 0 and fuel >= floor {
    drive = course.stretches[at - 1].drive
    depot = if at - 1 <= course.here { course.points[at - 1].depot } else { 0 }
    a_loss_never_grows(course.rates, drive, sled_kg, fuel, less)
    left = fuel_after(course.rates, drive, sled_kg, fuel)
    less_left = fuel_after(course.rates, drive, sled_kg, less)
    if left >= 0 {
      way_back_outlasts_loss(
        course,
        at - 1,
        sled_kg,
        loaded(course, left, depot),
        floor,
        loaded(course, less_left, depot),
        lower,
      )
    }
  }
}

proof fn way_onward_outlasts_loss(
  course: Course,
  at: Size,
  fuel: Int,
  floor: Int,
  less: Int,
  lower: Int,
) {
  require at < course.points.size and lower >= 0 and 0 <= fuel - less <= floor - lower
  claim if can_go_onward_from_point(course, at, fuel, floor) {
    can_go_onward_from_point(course, at, less, lower)
  }

  decreases course.points.size - at

  if at < course.stretches.size and fuel >= floor {
    drive = course.stretches[at].drive
    (sled_kg, depot) = (course.points[at].sled_kg, course.points[at + 1].depot)
    a_loss_never_grows(course.rates, drive, sled_kg, fuel, less)
    left = fuel_after(course.rates, drive, sled_kg, fuel)
    less_left = fuel_after(course.rates, drive, sled_kg, less)
    if left >= 0 {
      way_onward_outlasts_loss(
        course,
        at + 1,
        loaded(course, left, depot),
        floor,
        loaded(course, less_left, depot),
        lower,
      )
    }
  }
}

// Setting out with less fuel means arriving with less, but by no more than that.
pub proof fn a_loss_never_grows(rates: Rates, drive: Drive, sled_kg: Kg, fuel: Int, less: Int) {
  require 0 <= less <= fuel
  claim fuel_after(rates, drive, sled_kg, less)
    >= fuel_after(rates, drive, sled_kg, fuel) - (fuel - less)
  claim if max(fuel_after(rates, drive, sled_kg, fuel), fuel_after(rates, drive, sled_kg, less))
      >= 0 {
    fuel_after(rates, drive, sled_kg, less) <= fuel_after(rates, drive, sled_kg, fuel)
  }

  // If any fuel is left, then hauling a liter took less than a liter.
  per_liter = exact_burn(rates, drive, 0, 1) - exact_burn(rates, drive, 0, 0)
  prove if per_liter < 100_000_000_000 {
    per_liter * (fuel - less) <= 100_000_000_000 * (fuel - less)
  }
}
