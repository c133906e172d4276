// Proves that driving part of a stretch lowers the highest safe floor by at most a liter, which is
// for rounding up two burns in place of one. This is for headway.stet.
part of safety

// Whether two courses differ at most in how far along stretch `here` the convoy is.
pub spec fn is_same_route(a: Course, b: Course) -> Bool {
  (a.rates, a.capacity, a.here) == (b.rates, b.capacity, b.here)
    and a.points == b.points
    and a.stretches == b.stretches
}

pub spec fn adds_up_to(whole: Drive, first: Drive, second: Drive) -> Bool {
  whole.km == first.km + second.km
    and whole.days.units == first.days.units + second.days.units
    and whole.snow_percent == first.snow_percent
    and whole.snow_percent == second.snow_percent
}

pub proof fn safety_outlasts_progress(
  before: Course,
  after: Course,
  driven: Drive,
  fuel: Liters,
  floor: Size,
) {
  spec at = before.here
  spec sled_kg = before.points[at].sled_kg
  spec left = fuel_after(before.rates, driven, sled_kg, fuel)

  require is_same_route(before, after) and after.partway is not none
  require adds_up_to(rest_of(before, at), driven, rest_of(after, at))
  require not before.stretches[at].may_close_onward
  require is_safe_from(before, at, fuel, floor + 1)

  claim is_safe_from(after, at, left, floor)

  two_parts_cost_at_most_a_liter_more(
    before.rates,
    rest_of(before, at),
    driven,
    rest_of(after, at),
    sled_kg,
    fuel,
  )
  depot = before.points[at + 1].depot
  foreseen = loaded(before, fuel_after(before.rates, rest_of(before, at), sled_kg, fuel), depot)
  next = loaded(after, fuel_after(after.rates, rest_of(after, at), sled_kg, left), depot)
  safety_outlasts_loss(before, at + 1, foreseen, floor + 1, foreseen - 1, floor)
  more_fuel_is_as_safe(before, at + 1, foreseen - 1, next, floor)
  same_safety_ahead(before, after, at + 1, floor)
}

proof fn two_parts_cost_at_most_a_liter_more(
  rates: Rates,
  whole: Drive,
  first: Drive,
  second: Drive,
  sled_kg: Kg,
  fuel: Liters,
) {
  spec left = fuel_after(rates, first, sled_kg, fuel)

  require adds_up_to(whole, first, second)

  claim left >= fuel_after(rates, whole, sled_kg, fuel)
  claim fuel_after(rates, second, sled_kg, left) >= fuel_after(rates, whole, sled_kg, fuel) - 1

  prove exact_burn(rates, whole, sled_kg, fuel)
    == exact_burn(rates, first, sled_kg, fuel) + exact_burn(rates, second, sled_kg, fuel)
}

proof fn more_fuel_is_as_safe(course: Course, at: Size, fuel: Int, more: Int, floor: Size) {
  require is_safe_from(course, at, fuel, floor) and fuel <= more <= course.capacity
  claim is_safe_from(course, at, more, floor)

  prove meets(fuel, course.need_from(at, floor))
}

// Where the convoy is on its stretch makes no difference at the points ahead.
proof fn same_safety_ahead(a: Course, b: Course, at: Size, floor: Size) {
  require is_same_route(a, b) and a.here < at < a.points.size
  claim every fuel: Int {
    is_safe_from(a, at, fuel, floor) == is_safe_from(b, at, fuel, floor)
  }

  decreases a.points.size - at

  if at < a.stretches.size { same_safety_ahead(a, b, at + 1, floor) }
}
