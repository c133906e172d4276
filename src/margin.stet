// The highest floor that a convoy is safe with. Its fuel at each point is the same whatever the
// floor, so that's just the lowest that its tanks would get.
part of safety

// A lowest level is none if the convoy would run dry, or has no way to a refuge.
pub spec fn is_under(floor: Int, lowest: Liters?) -> Bool {
  lowest is some(level) and floor <= level
}

fn Course.left_after(self, drive: Drive, sled_kg: Kg, fuel: Liters) -> Liters? {
  Liters.of(fuel - burn(@rates, drive, sled_kg, fuel))
}

fn Course.lowest_back_once_loaded(self, at: Size, sled_kg: Kg, fuel: Liters) -> Liters? {
  require at < @points.size
  claim terminates
  claim every floor: Int {
    if floor >= 0 {
      is_under(floor, result) == can_go_back_once_loaded(self, at, sled_kg, fuel, floor)
    }
  }

  if @points[at].is_refuge { return fuel }
  if at == 0 or @stretches[at - 1].may_close_back { return none }

  left = try @left_after(@stretches[at - 1].drive, sled_kg, fuel)
  aboard = @load(left, @depot_on_retreat(at - 1))

  // allow(deep-input): it goes one level down for each leg, and a plan has at most 500.
  min(left, try @lowest_back_once_loaded(at - 1, sled_kg, aboard))
}

fn Course.lowest_onward_from_point(self, at: Size, fuel: Liters) -> Liters? {
  require at < @points.size
  claim terminates
  claim every floor: Int {
    if floor >= 0 {
      is_under(floor, result) == can_go_onward_from_point(self, at, fuel, floor)
    }
  }

  if @points[at].is_refuge { return fuel }
  if at == @stretches.size or @stretches[at].may_close_onward { return none }

  left = try @left_after(@stretches[at].drive, @points[at].sled_kg, fuel)

  // allow(deep-input): it goes one level down for each leg, and a plan has at most 500.
  min(left, try @lowest_onward_from_point(at + 1, @load(left, @points[at + 1].depot)))
}

fn higher(back: Liters?, onward: Liters?) -> Liters? {
  level = back else return onward
  max(level, onward else level)
}

fn Course.lowest_back_from_point(self, at: Size, fuel: Liters) -> Liters? {
  require at < @points.size
  claim every floor: Int {
    if floor >= 0 {
      is_under(floor, result) == can_go_back_from_point(self, at, fuel, floor)
    }
  }

  aboard = @load(fuel, @depot_at_start_of_retreat(at))
  min(fuel, try @lowest_back_once_loaded(at, @points[at].sled_kg, aboard))
}

fn Course.lowest_either_way_from_point(self, at: Size, fuel: Liters) -> Liters? {
  higher(@lowest_back_from_point(at, fuel), @lowest_onward_from_point(at, fuel))
}

fn Course.lowest_back_from_partway(self, partway: Partway, fuel: Liters) -> Liters? {
  if @stretches[@here].may_close_back { return none }

  sled_kg = @points[@here].sled_kg
  left = try @left_after(partway.behind, sled_kg, fuel)
  min(left, try @lowest_back_once_loaded(@here, sled_kg, @load(left, @depot_on_retreat(@here))))
}

fn Course.lowest_onward_from_partway(self, partway: Partway, fuel: Liters) -> Liters? {
  if @stretches[@here].may_close_onward { return none }

  left = try @left_after(partway.ahead, @points[@here].sled_kg, fuel)
  min(left, try @lowest_either_way_from_point(@here + 1, @load(left, @points[@here + 1].depot)))
}

fn Course.lowest_to_refuge(self, at: Size, fuel: Liters) -> Liters? {
  require at < @points.size

  if at == @here and @partway is some(partway) {
    higher(@lowest_back_from_partway(partway, fuel), @lowest_onward_from_partway(partway, fuel))
  } else {
    @lowest_either_way_from_point(at, fuel)
  }
}

// The lowest level on the rest of the course, or on the better way to a refuge from any point.
pub fn Course.lowest_from(self, at: Size, fuel: Liters) -> Liters? {
  require at < @points.size
  claim terminates
  claim every floor: Int {
    if floor >= 0 {
      is_under(floor, result) == is_safe_from(self, at, fuel, floor)
    }
  }

  to_refuge = try @lowest_to_refuge(at, fuel)
  if at == @stretches.size { return to_refuge }

  left = try @left_after(@drive_from(at), @points[at].sled_kg, fuel)

  // allow(deep-input): it goes one level down for each leg, and a plan has at most 500.
  later = try @lowest_from(at + 1, @load(left, @points[at + 1].depot))
  min(to_refuge, min(left, later))
}
