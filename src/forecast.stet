// What a convoy that follows its course will have at each waypoint, and what it can deliver.
part lemmas/stops

import ./burn { burn, fuel_after }
import ./plan { Liters }
import ./safety {
  Course, Way, a_loss_never_grows, can_reach_refuge, is_safe_from, loaded, partway_at, rest_of,
}

// The convoy's place, or a waypoint ahead. The fuel is none if the convoy would run dry before it
// got there, and the reserve is none if not even full tanks would reach a refuge.
pub data Stop {
  name: Text,
  fuel: Fuel?,
  reserve_liters: Liters?,
  way_to_refuge: Way?,
  is_safe: Bool,
}

pub data Fuel { burned: Int = 0, on_arrival: Liters, from_depot: Liters = 0, on_leaving: Liters }

// What a convoy that has `aboard` now will leave point `at` with. It's negative if it has run dry.
spec fn leaves_with(course: Course, at: Int, aboard: Int) -> Int {
  if at <= course.here or at >= course.points.size { return aboard }

  left = after_stretch(course, at - 1, leaves_with(course, at - 1, aboard))
  if left < 0 { left } else { loaded(course, left, course.points[at].depot) }
}

// The same, before the depot there is loaded.
spec fn arrives_with(course: Course, at: Int, aboard: Int) -> Int {
  if at <= course.here or at >= course.points.size { return aboard }
  after_stretch(course, at - 1, leaves_with(course, at - 1, aboard))
}

spec fn after_stretch(course: Course, from: Int, fuel: Int) -> Int {
  if fuel < 0 { return fuel }
  fuel_after(course.rates, rest_of(course, from), course.points[from].sled_kg, fuel)
}

spec fn is_fuel_at(fuel: Fuel?, course: Course, at: Int, aboard: Int) -> Bool {
  has = fuel else return arrives_with(course, at, aboard) < 0
  has.on_arrival == arrives_with(course, at, aboard)
    and has.on_leaving == leaves_with(course, at, aboard)
    and has.burned == leaves_with(course, at - 1, aboard) - has.on_arrival
    and has.from_depot == has.on_leaving - has.on_arrival
}

spec fn is_safe_at(course: Course, at: Int, aboard: Int, floor: Size) -> Bool {
  arrives_with(course, at, aboard) >= floor
    and can_reach_refuge(course, at, leaves_with(course, at, aboard), floor)
}

spec fn is_stop_at(stop: Stop, course: Course, at: Size, aboard: Int, floor: Size) -> Bool {
  stop.name == (partway_at(course, at)?.name else course.points[at].name)
    and is_fuel_at(stop.fuel, course, at, aboard)
    and stop.reserve_liters == course.reserve_at(at, floor)?.liters
    and stop.way_to_refuge == course.reserve_at(at, floor)?.way
    and stop.is_safe == is_safe_at(course, at, aboard, floor)
}

pub spec fn is_forecast(stops: [Stop], course: Course, aboard: Int, floor: Size) -> Bool {
  stops.size == course.points.size - course.here
    and every i, stop in stops { is_stop_at(stop, course, course.here + i, aboard, floor) }
}

// The first stop is where the convoy stands, with `aboard`. A depot there counts only for the way
// back, until it's picked up.
pub fn forecast(course: Course, aboard: Int, floor: Size) -> List<Stop> {
  proved require aboard <= course.capacity
  claim is_forecast(result, course, aboard, floor)

  // The waypoints never all look safe for a convoy that isn't, or the other way round.
  claim result.all(stop => stop.is_safe) == is_safe_from(course, course.here, aboard, floor)

  var stops = List<Stop>()
  var fuel = fuel_now(aboard)
  for at in course.here..course.points.size {
    invariant at == course.points.size or is_fuel_at(fuel, course, at, aboard)

    reserve = course.reserve_at(at, floor)
    stops.push(Stop {
      name: name_at(course, at),
      fuel,
      reserve_liters: reserve?.liters,
      way_to_refuge: reserve?.way,
      is_safe: fuel is some(has)
        and reserve is some(needs)
        and has.on_arrival >= floor
        and has.on_leaving >= needs.liters,
    })

    if at < course.stretches.size and fuel is some(has) {
      fuel = drive_on(course, at, has.on_leaving)
    }
  }

  proof safe_means_safe_at_each(course, course.here, aboard, floor)
  stops
}

fn name_at(course: Course, at: Size) -> Text {
  if at == course.here and course.partway is some(partway) { return partway.name }
  course.points[at].name
}

fn fuel_now(aboard: Int) -> Fuel? {
  Liters.of(aboard).map(liters => Fuel { on_arrival: liters, on_leaving: liters })
}

fn drive_on(course: Course, from: Int, aboard: Liters) -> Fuel? {
  burned = burn(course.rates, course.drive_from(from), course.points[from].sled_kg, aboard)
  on_arrival = try Liters.of(aboard - burned)
  on_leaving = course.load(on_arrival, course.points[from + 1].depot)
  Fuel { burned, on_arrival, from_depot: on_leaving - on_arrival, on_leaving }
}

// Whether a convoy that has `aboard` now gets to the end of its course with `liters` to hand over,
// and could still reach a refuge afterward.
pub spec fn can_deliver(course: Course, aboard: Int, liters: Int) -> Bool {
  end = course.stretches.size
  liters <= arrives_with(course, end, aboard)
    and can_reach_refuge(course, end, leaves_with(course, end, aboard) - liters, course.storm)
}

// How much of what it hauls to the end the convoy could hand over, and still hold its reserve.
pub fn deliverable(course: Course, aboard: Int) -> Liters {
  proved require aboard <= course.capacity
  claim every liters: Int {
    if liters >= 1 { (liters <= result) == can_deliver(course, aboard, liters) }
  }

  end = course.stretches.size
  var fuel = fuel_now(aboard)
  for at in course.here..end {
    invariant is_fuel_at(fuel, course, at, aboard)

    if fuel is some(has) { fuel = drive_on(course, at, has.on_leaving) }
  }

  at_end = fuel else return 0
  reserve = course.reserve_at(end, course.storm) else return 0
  max(min(at_end.on_arrival, at_end.on_leaving - reserve.liters), 0)
}
