// The rule that keeps the convoy safe, and the least fuel that meets it.
//
// The spec functions state the rule by driving forward with a given amount of fuel. The code works
// backward from each refuge, and is proved to find exactly the least amount that passes.
//
// A `floor` is fuel that has to stay aboard all the way: the storm reserve, and any that's set
// aside for uses. It's hauled and takes up room like the rest, but no drive may burn it.
//
// Each way to a refuge is named for its direction and where it starts:
// - `back_from_point` and `onward_from_point` start at a waypoint.
// - `back_from_partway` and `onward_from_partway` start between two.
// - `back_once_loaded` is the rest of either way back, once the first depot on it has been loaded.
//
// Each has three functions. `can_go_…` is the rule, `need_…` is the least fuel that meets it, and
// margin.stet's `lowest_…` is the highest floor that some fuel meets it with.
part margin, promises/harms, lemmas/losses, lemmas/splitting, lemmas/ways

import ./burn { Drive, Kg, burn, exact_burn, fuel_after, fuel_to_arrive_with }
import ./plan { Liters, Rates }

// `sled_kg` is what's hitched when the convoy leaves this point, whichever way it then goes.
pub data Point { name: Text, is_refuge: Bool, depot: Liters, sled_kg: Kg }

// An escape doesn't count on a stretch in a direction in which it may be closed.
pub data Stretch { drive: Drive, may_close_onward: Bool = false, may_close_back: Bool = false }

// A place inside a stretch, and the drives from it to that stretch's two ends.
pub data Partway { name: Text, behind: Drive, ahead: Drive }

// The whole route, in the direction that the convoy is heading. Stretch i joins points i and i + 1.
//
// The convoy is at point `here`, or else `partway` along stretch `here`. Its place then stands in
// for that point, as where it sets out from. A retreat still comes back to the point itself.
pub data Course {
  rates: Rates,
  capacity: Liters,
  storm: Liters,
  points: List<Point>,
  stretches: List<Stretch>,
  here: Size,
  partway: Partway? = none,
}
  where points.size == stretches.size + 1
    and here <= stretches.size
    and (partway is none or here < stretches.size)

// ## The rule

// The convoy's place, if it stands in for point `at`.
pub spec fn partway_at(course: Course, at: Int) -> Partway? {
  if at == course.here { course.partway } else { none }
}

// What the convoy has yet to drive of stretch `at`.
pub spec fn rest_of(course: Course, at: Int) -> Drive {
  partway_at(course, at)?.ahead else course.stretches[at].drive
}

// A depot is loaded only after the drive to it, and only as far as the tanks hold.
pub spec fn loaded(course: Course, on_arrival: Int, depot: Int) -> Int {
  min(on_arrival + depot, course.capacity)
}

// Whether `fuel` takes the convoy back from point `at` to a refuge, with `floor` aboard throughout.
// The depot at `at` is in `fuel` already. Those between here and `at` were loaded on the way out,
// so they don't count again.
spec fn can_go_back_once_loaded(
  course: Course,
  at: Int,
  sled_kg: Int,
  fuel: Int,
  floor: Int,
) -> Bool {
  if at < 0 or at >= course.points.size or fuel < floor { return false }
  if course.points[at].is_refuge { return true }
  if at == 0 or course.stretches[at - 1].may_close_back { return false }

  left = fuel_after(course.rates, course.stretches[at - 1].drive, sled_kg, fuel)
  depot = if at - 1 <= course.here { course.points[at - 1].depot } else { 0 }
  left >= floor
    and can_go_back_once_loaded(course, at - 1, sled_kg, loaded(course, left, depot), floor)
}

// Whether `fuel` takes the convoy from point `at` to a refuge further on, with `floor` aboard.
spec fn can_go_onward_from_point(course: Course, at: Int, fuel: Int, floor: Int) -> Bool {
  decreases course.points.size - at

  if at < 0 or at >= course.points.size or fuel < floor { return false }
  if course.points[at].is_refuge { return true }
  if at == course.stretches.size or course.stretches[at].may_close_onward { return false }

  left = fuel_after(course.rates, course.stretches[at].drive, course.points[at].sled_kg, fuel)
  aboard = loaded(course, left, course.points[at + 1].depot)
  left >= floor and can_go_onward_from_point(course, at + 1, aboard, floor)
}

// What's left in the depot at point `at` as the convoy stands there. One that's ahead has been
// loaded by then.
spec fn depot_beside(course: Course, at: Int) -> Int {
  if at == course.here { course.points[at].depot } else { 0 }
}

// The way back from a point begins by loading that. The floor has to be aboard already.
spec fn can_go_back_from_point(course: Course, at: Int, fuel: Int, floor: Int) -> Bool {
  aboard = loaded(course, fuel, depot_beside(course, at))
  fuel >= floor and can_go_back_once_loaded(course, at, course.points[at].sled_kg, aboard, floor)
}

spec fn can_go_either_way_from_point(course: Course, at: Int, fuel: Int, floor: Int) -> Bool {
  0 <= at < course.points.size
    and (can_go_back_from_point(course, at, fuel, floor)
      or can_go_onward_from_point(course, at, fuel, floor))
}

// From partway, the way back is to the point behind, and then the retreat from there.
spec fn can_go_back_from_partway(course: Course, partway: Partway, fuel: Int, floor: Int) -> Bool {
  (at, point) = (course.here, course.points[course.here])
  left = fuel_after(course.rates, partway.behind, point.sled_kg, fuel)
  not course.stretches[at].may_close_back
    and min(fuel, left) >= floor
    and can_go_back_once_loaded(course, at, point.sled_kg, loaded(course, left, point.depot), floor)
}

// The way onward is to the point ahead, and then either way from there.
spec fn can_go_onward_from_partway(
  course: Course,
  partway: Partway,
  fuel: Int,
  floor: Int,
) -> Bool {
  at = course.here
  left = fuel_after(course.rates, partway.ahead, course.points[at].sled_kg, fuel)
  aboard = loaded(course, left, course.points[at + 1].depot)
  not course.stretches[at].may_close_onward
    and min(fuel, left) >= floor
    and can_go_either_way_from_point(course, at + 1, aboard, floor)
}

pub spec fn can_reach_refuge(course: Course, at: Int, fuel: Int, floor: Int) -> Bool {
  partway = partway_at(course, at) else return can_go_either_way_from_point(course, at, fuel, floor)
  can_go_back_from_partway(course, partway, fuel, floor)
    or can_go_onward_from_partway(course, partway, fuel, floor)
}

// Whether a convoy that leaves point `at` with `fuel` gets to the end of the course, and could
// reach a refuge from there and from each later point, all without touching `floor`.
pub spec fn is_safe_from(course: Course, at: Int, fuel: Int, floor: Int) -> Bool {
  decreases course.points.size - at

  if at < 0 or at >= course.points.size { return false }
  if not can_reach_refuge(course, at, fuel, floor) { return false }
  if at == course.stretches.size { return true }

  left = fuel_after(course.rates, rest_of(course, at), course.points[at].sled_kg, fuel)
  left >= floor
    and is_safe_from(course, at + 1, loaded(course, left, course.points[at + 1].depot), floor)
}

// ## The least fuel

// A need is none if even full tanks wouldn't meet it.
pub spec fn meets(fuel: Int, need: Liters?) -> Bool { need is some(least) and fuel >= least }

pub fn Course.drive_from(self, at: Size) -> Drive {
  require at < @stretches.size
  claim result == rest_of(self, at)

  if at == @here and @partway is some(partway) { partway.ahead } else { @stretches[at].drive }
}

// What's aboard once a depot has been loaded, as far as the tanks hold.
pub fn Course.load(self, aboard: Liters, depot: Liters) -> Liters { min(aboard + depot, @capacity) }

// What a retreat may load at point `at` as it sets out from there. Only the convoy's own depot is
// left to load, since it loads one that's ahead on arriving there.
fn Course.depot_at_start_of_retreat(self, at: Size) -> Liters {
  require at < @points.size

  if at == @here { @points[at].depot } else { 0 }
}

// What a retreat may load at point `at` once it has driven back there. A depot that's ahead of the
// convoy now will have been loaded on the way out.
fn Course.depot_on_retreat(self, at: Size) -> Liters {
  require at < @points.size

  if at <= @here { @points[at].depot } else { 0 }
}

fn Course.if_it_fits(self, liters: Int) -> Liters? {
  if liters <= @capacity { Liters(liters) } else { none }
}

// The least fuel to start a drive with, so as to have `need` once the depot at its end is loaded.
fn Course.need_before(
  self,
  drive: Drive,
  sled_kg: Kg,
  depot: Liters,
  need: Liters?,
  floor: Size,
) -> Liters? {
  require if need is some(least) { least <= @capacity }
  claim if result is some(least) { floor <= least <= @capacity }
  claim every fuel: Int {
    if 0 <= fuel <= @capacity {
      left = fuel_after(@rates, drive, sled_kg, fuel)
      meets(fuel, result) == (left >= floor and meets(loaded(self, left, depot), need))
    }
  }

  on_arrival = max((try need) - depot, floor)
  @if_it_fits(try fuel_to_arrive_with(@rates, drive, sled_kg, on_arrival))
}

fn Course.need_back_once_loaded(self, at: Size, sled_kg: Kg, floor: Size) -> Liters? {
  require at < @points.size
  claim terminates
  claim if result is some(least) { floor <= least <= @capacity }
  claim every fuel: Int {
    if fuel <= @capacity {
      meets(fuel, result) == can_go_back_once_loaded(self, at, sled_kg, fuel, floor)
    }
  }

  if @points[at].is_refuge { return @if_it_fits(floor) }
  if at == 0 or @stretches[at - 1].may_close_back { return none }

  // allow(deep-input): it goes one level down for each leg, and a plan has at most 500.
  from_there = @need_back_once_loaded(at - 1, sled_kg, floor)
  @need_before(@stretches[at - 1].drive, sled_kg, @depot_on_retreat(at - 1), from_there, floor)
}

fn Course.need_onward_from_point(self, at: Size, floor: Size) -> Liters? {
  require at < @points.size
  claim terminates
  claim if result is some(least) { floor <= least <= @capacity }
  claim every fuel: Int {
    if fuel <= @capacity {
      meets(fuel, result) == can_go_onward_from_point(self, at, fuel, floor)
    }
  }

  if @points[at].is_refuge { return @if_it_fits(floor) }
  if at == @stretches.size or @stretches[at].may_close_onward { return none }

  // allow(deep-input): it goes one level down for each leg, and a plan has at most 500.
  later = @need_onward_from_point(at + 1, floor)
  @need_before(@stretches[at].drive, @points[at].sled_kg, @points[at + 1].depot, later, floor)
}

fn Course.need_back_from_point(self, at: Size, floor: Size) -> Liters? {
  require at < @points.size
  claim if result is some(least) { floor <= least <= @capacity }
  claim every fuel: Int {
    if fuel <= @capacity {
      meets(fuel, result) == can_go_back_from_point(self, at, fuel, floor)
    }
  }

  once_loaded = try @need_back_once_loaded(at, @points[at].sled_kg, floor)
  max(once_loaded - @depot_at_start_of_retreat(at), floor)
}

fn Course.need_back_from_partway(self, partway: Partway, floor: Size) -> Liters? {
  if @stretches[@here].may_close_back { return none }

  sled_kg = @points[@here].sled_kg
  from_there = @need_back_once_loaded(@here, sled_kg, floor)
  @need_before(partway.behind, sled_kg, @depot_on_retreat(@here), from_there, floor)
}

fn Course.need_onward_from_partway(self, partway: Partway, floor: Size) -> Liters? {
  if @stretches[@here].may_close_onward { return none }

  later = @reserve_at_point(@here + 1, floor)?.liters
  @need_before(partway.ahead, @points[@here].sled_kg, @points[@here + 1].depot, later, floor)
}

pub type Way = stay | back | onward
pub data Reserve { liters: Liters, way: Way }

// Whether a reserve is enough for the way that it names.
pub spec fn leads_to_refuge(course: Course, at: Int, reserve: Reserve, floor: Int) -> Bool {
  if partway_at(course, at) is some(partway) {
    return match reserve.way {
      :stay => false
      :back => can_go_back_from_partway(course, partway, reserve.liters, floor)
      :onward => can_go_onward_from_partway(course, partway, reserve.liters, floor)
    }
  }

  match reserve.way {
    :stay => course.points[at].is_refuge
    :back => can_go_back_from_point(course, at, reserve.liters, floor)
    :onward => can_go_onward_from_point(course, at, reserve.liters, floor)
  }
}

// The least fuel with which to reach a refuge from point `at`, including `floor`.
pub fn Course.reserve_at(self, at: Size, floor: Size) -> Reserve? {
  require at < @points.size
  claim if result is some(reserve) { floor <= reserve.liters <= @capacity }
  claim every fuel: Int {
    if fuel <= @capacity {
      meets(fuel, result?.liters) == can_reach_refuge(self, at, fuel, floor)
    }
  }

  claim if result is some(reserve) { leads_to_refuge(self, at, reserve, floor) }

  if at == @here and @partway is some(partway) {
    lesser_way(@need_back_from_partway(partway, floor), @need_onward_from_partway(partway, floor))
  } else {
    @reserve_at_point(at, floor)
  }
}

fn Course.reserve_at_point(self, at: Size, floor: Size) -> Reserve? {
  if @points[at].is_refuge {
    return Reserve { liters: try @if_it_fits(floor), way: :stay }
  }

  lesser_way(@need_back_from_point(at, floor), @need_onward_from_point(at, floor))
}

fn lesser_way(back: Liters?, onward: Liters?) -> Reserve? {
  match (back, onward) {
    (some(liters), some(other)) if liters <= other => Reserve { liters, way: :back }
    (_, some(liters)) => Reserve { liters, way: :onward }
    (some(liters), none) => Reserve { liters, way: :back }
    (none, none) => none
  }
}

// The least fuel to leave point `at` with, so as to be safe there and at each later point.
pub fn Course.need_from(self, at: Size, floor: Size) -> Liters? {
  require at < @points.size
  claim terminates
  claim if result is some(least) { floor <= least <= @capacity }
  claim every fuel: Int {
    if fuel <= @capacity { meets(fuel, result) == is_safe_from(self, at, fuel, floor) }
  }

  reserve = try @reserve_at(at, floor)
  if at == @stretches.size { return reserve.liters }

  // allow(deep-input): it goes one level down for each leg, and a plan has at most 500.
  later = @need_from(at + 1, floor)
  to_go_on = @need_before(@drive_from(at), @points[at].sled_kg, @points[at + 1].depot, later, floor)
  max(reserve.liters, try to_go_on)
}
