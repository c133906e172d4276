// What must never happen to a crew, proved of the rule in safety.stet. These would catch a mistake
// in the rule itself, which the code would otherwise faithfully follow.
//
// Each `proof fn` here is a promise, and the spec functions before it define its terms. The lemmas
// that they call are in lemmas/losses.stet and lemmas/ways.stet.
part of safety

// ## Storms and uses

// A convoy that holds its reserve, and then sits out all of its storm days, still gets to a refuge.
pub proof fn a_storm_never_strands_the_convoy(course: Course, at: Size, fuel: Int) {
  require can_reach_refuge(course, at, fuel, course.storm)
  claim can_reach_refuge(course, at, fuel - course.storm, 0)

  refuge_outlasts_loss(course, at, fuel, course.storm, fuel - course.storm, 0)
}

// Whether a convoy that burns `burns[0]` at point `at`, `burns[1]` at the next, and so on, is safe
// with its whole storm reserve after each of them.
spec fn stays_safe(course: Course, at: Int, fuel: Int, burns: [Liters]) -> Bool {
  decreases burns.size

  aboard = fuel - (burns.first() else 0)
  if at < 0 or not is_safe_from(course, at, aboard, course.storm) { return false }
  if burns.is_empty() or at >= course.stretches.size { return true }

  left = fuel_after(course.rates, rest_of(course, at), course.points[at].sled_kg, aboard)
  stays_safe(course, at + 1, loaded(course, left, course.points[at + 1].depot), burns[1..])
}

// What's been set aside may be burned here, at later points, a little at each, or never.
pub proof fn uses_are_safe_wherever_burned(
  course: Course,
  at: Size,
  fuel: Int,
  set_aside: Int,
  burns: [Liters],
) {
  require is_safe_from(course, at, fuel, course.storm + set_aside) and burns.sum() <= set_aside
  claim stays_safe(course, at, fuel, burns)
  decreases burns.size

  burned = burns.first() else 0
  (aboard, floor) = (fuel - burned, course.storm + set_aside)
  safety_outlasts_loss(course, at, fuel, floor, aboard, course.storm)
  safety_outlasts_loss(course, at, fuel, floor, aboard, floor - burned)
  if not burns.is_empty() and at < course.stretches.size {
    left = fuel_after(course.rates, rest_of(course, at), course.points[at].sled_kg, aboard)
    next = loaded(course, left, course.points[at + 1].depot)
    uses_are_safe_wherever_burned(course, at + 1, next, set_aside - burned, burns[1..])
  }
}

// ## Only real fuel counts
// These claims add up fuel and burns, where the rule drives one stretch at a time.

// The least that a drive can burn: with these sleds, and nothing aboard but the storm reserve.
spec fn least_burn(course: Course, drive: Drive, sled_kg: Int) -> Int {
  course.storm - fuel_after(course.rates, drive, sled_kg, course.storm)
}

spec fn burn_onward(course: Course, from: Int, to: Int) -> Int {
  range_list(from, to).sum(i => least_burn(course, rest_of(course, i), course.points[i].sled_kg))
}

spec fn burn_back(course: Course, from: Int, to: Int, sled_kg: Int) -> Int {
  course.stretches[to..from].sum(stretch => least_burn(course, stretch.drive, sled_kg))
}

// The fuel in the depots between two points, and not at either.
spec fn stock_between(course: Course, first: Int, last: Int) -> Int {
  if first < last { course.points[first + 1..last].sum(point => point.depot) } else { 0 }
}

// To be called safe, a convoy has to be able to pay for the drive to each later point `to` out of
// what's aboard and the depots before that point, counting each once. So a depot never pays for
// the drive to itself, and nor does one further on.
pub proof fn only_real_fuel_counts(course: Course, at: Size, to: Size, fuel: Int) {
  require at < to < course.points.size and is_safe_from(course, at, fuel, course.storm)
  claim fuel + stock_between(course, at, to) >= burn_onward(course, at, to) + course.storm
  decreases to - at

  (drive, sled_kg) = (rest_of(course, at), course.points[at].sled_kg)
  left = fuel_after(course.rates, drive, sled_kg, fuel)
  a_loss_never_grows(course.rates, drive, sled_kg, fuel, course.storm)
  if at + 1 < to {
    only_real_fuel_counts(course, at + 1, to, loaded(course, left, course.points[at + 1].depot))
  }
}

// Whether no refuge lies between two points, or at the first.
spec fn is_on_way_back(course: Course, from: Int, to: Int) -> Bool {
  0 <= to <= from and every i in to + 1..from + 1 { not course.points[i].is_refuge }
}

// There's a refuge behind, no stretch on the way to it may be closed, and `fuel` pays for the drive
// to each point on that way. It's helped only by depots that it has passed, and that weren't
// loaded on the way out.
spec fn is_real_way_back(course: Course, at: Int, sled_kg: Int, fuel: Int) -> Bool {
  (any i in 0..at + 1 { course.points[i].is_refuge }) and every to in 0..at + 1 {
    if is_on_way_back(course, at, to) {
      (to == at or not course.stretches[to].may_close_back)
        and fuel + stock_between(course, to, min(at, course.here + 1))
          >= burn_back(course, at, to, sled_kg) + course.storm
    }
  }
}

spec fn is_on_way_onward(course: Course, from: Int, to: Int) -> Bool {
  from <= to < course.points.size and every i in from..to { not course.points[i].is_refuge }
}

// The same, for a refuge ahead.
spec fn is_real_way_onward(course: Course, at: Int, fuel: Int) -> Bool {
  (any i in at..course.points.size { course.points[i].is_refuge })
    and every to in at..course.points.size {
      if is_on_way_onward(course, at, to) {
        (to == at or not course.stretches[to - 1].may_close_onward)
          and fuel + stock_between(course, at, to) >= burn_onward(course, at, to) + course.storm
      }
    }
}

// Whether the convoy's course has no part of a stretch from point `at` on.
spec fn is_whole_from(course: Course, at: Int) -> Bool {
  course.partway is none or at > course.here
}

// A crew that holds the reserve that it's shown, and goes the way that it's shown, finds a refuge.
// The depot where it stands now helps only on the way back, and only as far as the tanks hold.
pub proof fn the_reserve_pays_for_its_way(course: Course, at: Size, floor: Size) {
  require at < course.points.size and floor >= course.storm and is_whole_from(course, at)

  spec point = course.points[at]
  spec beside = if at == course.here { point.depot } else { 0 }
  claim if course.reserve_at(at, floor) is some(reserve) {
    match reserve.way {
      :stay => point.is_refuge
      :back =>
        is_real_way_back(course, at, point.sled_kg, min(reserve.liters + beside, course.capacity))
      :onward => is_real_way_onward(course, at, reserve.liters)
    }
  }

  if course.reserve_at(at, floor) is some(reserve) {
    if reserve.way == :back {
      a_way_back_is_real(course, at, point.sled_kg, loaded(course, reserve.liters, beside), floor)
    }

    if reserve.way == :onward { a_way_onward_is_real(course, at, reserve.liters, floor) }
  }
}

// From partway, the stretch is open that way, and what's aboard pays for the drive to its end. Only
// then does the depot there count, once, toward a real way to a refuge.
spec fn is_real_way_from(course: Course, partway: Partway, way: Way, fuel: Int) -> Bool {
  at = course.here
  (stretch, behind, ahead) = (course.stretches[at], course.points[at], course.points[at + 1])
  match way {
    :stay => false
    :back => {
      left = fuel - least_burn(course, partway.behind, behind.sled_kg)
      not stretch.may_close_back
        and left >= course.storm
        and is_real_way_back(course, at, behind.sled_kg, left + behind.depot)
    }
    :onward => {
      left = fuel - least_burn(course, partway.ahead, behind.sled_kg)
      not stretch.may_close_onward
        and left >= course.storm
        and (is_real_way_back(course, at + 1, ahead.sled_kg, left + ahead.depot)
          or is_real_way_onward(course, at + 1, left + ahead.depot))
    }
  }
}

// The reserve that's shown between waypoints pays for its way too.
pub proof fn the_reserve_pays_from_partway(course: Course, partway: Partway, floor: Size) {
  require course.partway == partway and floor >= course.storm
  claim if course.reserve_at(course.here, floor) is some(reserve) {
    is_real_way_from(course, partway, reserve.way, reserve.liters)
  }

  if course.reserve_at(course.here, floor) is some(reserve) {
    (at, sled_kg) = (course.here, course.points[course.here].sled_kg)
    (drive, end) = if reserve.way == :back { (partway.behind, at) } else { (partway.ahead, at + 1) }
    point = course.points[end]
    a_loss_never_grows(course.rates, drive, sled_kg, reserve.liters, course.storm)
    next = loaded(course, fuel_after(course.rates, drive, sled_kg, reserve.liters), point.depot)
    if can_go_back_once_loaded(course, end, point.sled_kg, next, floor) {
      a_way_back_is_real(course, end, point.sled_kg, next, floor)
    } else {
      a_way_onward_is_real(course, end, next, floor)
    }
  }
}

spec fn has_open_way_onward(course: Course, at: Int) -> Bool {
  any refuge in at..course.points.size {
    course.points[refuge].is_refuge
      and every i in at..refuge { not course.stretches[i].may_close_onward }
  }
}

// Where the only way to a refuge is back, a safe convoy can pay for the drive out to that point
// and for the whole retreat from it. A depot that it passes twice counts once.
pub proof fn no_depot_counts_twice(course: Course, turn: Size, to: Size, fuel: Int) {
  require course.here <= turn < course.points.size and is_whole_from(course, turn)
  require is_safe_from(course, course.here, fuel, course.storm)
  require not has_open_way_onward(course, turn) and is_on_way_back(course, turn, to)
  claim fuel + stock_between(course, min(to, course.here), turn + 1)
    >= burn_onward(course, course.here, turn)
      + burn_back(course, turn, to, course.points[turn].sled_kg)
      + course.storm

  out_and_back(course, course.here, turn, to, fuel)
}

// ## The depot beside the convoy

// Whether `after` is `before` with `liters` taken out of the depot where the convoy stands.
spec fn is_after_pick_up(after: Course, before: Course, liters: Int) -> Bool {
  (was, now) = (before.points[before.here], after.points[after.here])
  (after.rates, after.capacity, after.here) == (before.rates, before.capacity, before.here)
    and after.stretches == before.stretches
    and before.partway is none
    and after.partway is none
    and (now.is_refuge, now.sled_kg) == (was.is_refuge, was.sled_kg)
    and now.depot == was.depot - liters
    and every i in 0..before.points.size { i == before.here or after.points[i] == before.points[i] }
}

// The way back is just as good whether fuel is aboard or in the depot beside the convoy, so long as
// the floor is aboard. So that depot is neither left out nor counted twice.
pub proof fn a_pick_up_changes_no_retreat(
  before: Course,
  after: Course,
  fuel: Liters,
  more: Liters,
  floor: Size,
) {
  require floor <= fuel <= more <= before.capacity and is_after_pick_up(after, before, more - fuel)
  claim leads_to_refuge(before, before.here, Reserve { liters: fuel, way: :back }, floor)
    == leads_to_refuge(after, after.here, Reserve { liters: more, way: :back }, floor)

  same_retreat_behind(before, after, more - fuel, before.here, floor)
}
