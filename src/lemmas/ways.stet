// Lemmas that follow a way to a refuge a stretch at a time, for promises/harms.stet.
part of safety

proof fn a_way_back_is_real(course: Course, at: Size, sled_kg: Kg, fuel: Int, floor: Int) {
  require can_go_back_once_loaded(course, at, sled_kg, fuel, floor) and floor >= course.storm
  claim is_real_way_back(course, at, sled_kg, fuel)

  if not course.points[at].is_refuge {
    drive = course.stretches[at - 1].drive
    depot = if at - 1 <= course.here { course.points[at - 1].depot } else { 0 }
    left = fuel_after(course.rates, drive, sled_kg, fuel)
    a_loss_never_grows(course.rates, drive, sled_kg, fuel, course.storm)
    a_way_back_is_real(course, at - 1, sled_kg, loaded(course, left, depot), floor)
  }
}

proof fn a_way_onward_is_real(course: Course, at: Size, fuel: Int, floor: Int) {
  require can_go_onward_from_point(course, at, fuel, floor) and floor >= course.storm
  require is_whole_from(course, at)
  claim is_real_way_onward(course, at, fuel)
  decreases course.points.size - at

  if not course.points[at].is_refuge {
    (drive, sled_kg) = (course.stretches[at].drive, course.points[at].sled_kg)
    left = fuel_after(course.rates, drive, sled_kg, fuel)
    a_loss_never_grows(course.rates, drive, sled_kg, fuel, course.storm)
    a_way_onward_is_real(course, at + 1, loaded(course, left, course.points[at + 1].depot), floor)
  }
}

proof fn out_and_back(course: Course, at: Size, turn: Size, to: Size, fuel: Int) {
  require at <= turn < course.points.size and is_safe_from(course, at, fuel, course.storm)
  require not has_open_way_onward(course, turn) and is_on_way_back(course, turn, to)
  require is_whole_from(course, turn)
  claim fuel
      + stock_between(course, at, turn + 1)
      + depot_beside(course, turn)
      + stock_between(course, to, min(turn, course.here + 1))
    >= burn_onward(course, at, turn)
      + burn_back(course, turn, to, course.points[turn].sled_kg)
      + course.storm
  decreases turn - at

  sled_kg = course.points[at].sled_kg
  if at == turn {
    going_onward_needs_an_open_way(course, at, fuel)
    aboard = loaded(course, fuel, depot_beside(course, at))
    a_way_back_is_real(course, at, sled_kg, aboard, course.storm)
  } else {
    drive = rest_of(course, at)
    left = fuel_after(course.rates, drive, sled_kg, fuel)
    a_loss_never_grows(course.rates, drive, sled_kg, fuel, course.storm)
    out_and_back(course, at + 1, turn, to, loaded(course, left, course.points[at + 1].depot))
  }
}

proof fn going_onward_needs_an_open_way(course: Course, at: Size, fuel: Int) {
  claim if can_go_onward_from_point(course, at, fuel, course.storm) {
    has_open_way_onward(course, at)
  }

  decreases course.points.size - at

  if at < course.stretches.size {
    left = fuel_after(course.rates, course.stretches[at].drive, course.points[at].sled_kg, fuel)
    going_onward_needs_an_open_way(
      course,
      at + 1,
      loaded(course, left, course.points[at + 1].depot),
    )
  }
}

proof fn same_retreat_behind(before: Course, after: Course, liters: Int, at: Size, floor: Size) {
  require is_after_pick_up(after, before, liters) and at <= before.here

  spec sled_kg = before.points[before.here].sled_kg
  claim every fuel: Int {
    can_go_back_once_loaded(before, at, sled_kg, fuel, floor)
      == can_go_back_once_loaded(after, at, sled_kg, fuel, floor)
  }

  if at > 0 { same_retreat_behind(before, after, liters, at - 1, floor) }
}
