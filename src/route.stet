// The route as it stands today. Every safety claim starts from `course`, so its claims say where
// each of its fields comes from. They read the plan and the reports, and call none of this code.
part of traverse

// ## What the course has to be

// A waypoint's place in the course. Heading home, the course runs from the plan's last waypoint.
spec fn place_of(traverse: Traverse, waypoint: Int) -> Int {
  if traverse.heading == :outbound { waypoint } else { traverse.plan.legs.size - waypoint }
}

// The place of the convoy's waypoint, or of the one that its heading leaves behind.
spec fn place_behind(traverse: Traverse) -> Int {
  start = place_of(traverse, traverse.here)
  if traverse.km == 0 { start } else { min(start, place_of(traverse, traverse.here + 1)) }
}

spec fn percent_for(rates: Rates, snow: Snow) -> Percent {
  percents = rates.snow_percent
  [percents.firm, percents.sastrugi, percents.soft, percents.deep][Int(snow)]
}

// A leg is driven on the snow that was last reported, or else on the plan's.
spec fn drive_for(traverse: Traverse, leg: Leg) -> Drive {
  snow = if traverse.snow.get(leg.to.name) is some(reported) { reported } else { leg.snow }
  Drive { km: leg.km, days: leg.days, snow_percent: percent_for(traverse.plan.rates, snow) }
}

// The part of a leg between two km, if they're different and both on it.
spec fn part_for(traverse: Traverse, index: Int, from: Int, to: Int) -> Drive? {
  leg = try traverse.plan.legs.get(index)
  if from == to or min(from, to) < 0 or max(from, to) > leg.km { return none }
  drive_for(traverse, leg).between(from, to)
}

spec fn is_partway_of(partway: Partway?, traverse: Traverse) -> Bool {
  (index, km) = (traverse.here, traverse.km)
  if km == 0 { return partway is none }

  to_start = part_for(traverse, index, km, 0)
  to_end = part_for(traverse, index, km, traverse.plan.legs[index].km)
  partway?.name == traverse.position()
    and (partway?.behind, partway?.ahead)
      == if traverse.heading == :outbound { (to_start, to_end) } else { (to_end, to_start) }
}

// A leg may close only in the plan's direction, which is the way back for a convoy heading home.
spec fn is_leg_of(course: Course, traverse: Traverse, index: Int) -> Bool {
  leg = traverse.plan.legs[index]
  stretch = course.stretches[min(place_of(traverse, index), place_of(traverse, index + 1))]
  stretch.drive == drive_for(traverse, leg)
    and (stretch.may_close_onward, stretch.may_close_back)
      == if traverse.heading == :outbound { (leg.may_close, false) } else { (false, leg.may_close) }
}

spec fn kg_now(traverse: Traverse) -> Int {
  traverse.plan.sleds.filter(sled => not traverse.unhitched.has(sled.name)).sum(sled => sled.kg)
}

// What a drive would burn with the sleds and the fuel that the convoy has now.
spec fn burn_now(traverse: Traverse, drive: Drive) -> Int {
  aboard = traverse.books.carried
  aboard - fuel_after(traverse.plan.rates, drive, kg_now(traverse), aboard)
}

// A sled that's hitched now is hauled from `place`, unless the convoy comes to its `drop_at` first.
spec fn is_hauled_from(traverse: Traverse, sled: Sled, place: Int) -> Bool {
  not traverse.unhitched.has(sled.name) and every i in 0..=traverse.plan.legs.size {
    if place_behind(traverse) < place_of(traverse, i) <= place {
      sled.drop_at != traverse.plan.waypoint(i).name
    }
  }
}

spec fn kg_from(traverse: Traverse, place: Int) -> Int {
  traverse.plan.sleds.sum(sled => if is_hauled_from(traverse, sled, place) { sled.kg } else { 0 })
}

spec fn is_waypoint_at(point: Point, traverse: Traverse, place: Int) -> Bool {
  waypoint = traverse.plan.waypoint(place_of(traverse, place))
  point.name == waypoint.name
    and point.is_refuge == waypoint.is_refuge
    and point.depot == (traverse.books.depots.get(waypoint.name) else 0)
    and point.sled_kg == kg_from(traverse, place)
}

// ## Putting it together

fn Traverse.drive_over(self, leg: Leg) -> Drive {
  claim result == drive_for(self, leg)

  snow = @snow.get(leg.to.name) else leg.snow
  Drive { km: leg.km, days: leg.days, snow_percent: @plan.rates.percent_on(snow) }
}

fn Traverse.hitched_kg(self) -> Kg {
  claim result == kg_now(self)

  @plan.sleds.sum(sled => if @unhitched.has(sled.name) { 0 } else { sled.kg })
}

// The route as it stands today, in the direction that the convoy is heading.
pub fn Traverse.course(self) -> Course {
  claim never panics
  claim result.rates == @plan.rates and result.capacity == @plan.capacity_liters
  claim result.storm == @plan.storm_days * @plan.rates.storm_liters_per_day
  claim result.stretches.size == @plan.legs.size and result.here == place_behind(self)
  claim is_partway_of(result.partway, self)
  claim every i in 0..@plan.legs.size { is_leg_of(result, self, i) }
  claim every place, point in result.points { is_waypoint_at(point, self, place) }

  last = @plan.legs.size
  is_outbound = @heading == :outbound
  here = if is_outbound { @here } else if @km == 0 { last - @here } else { last - @here - 1 }

  var points = List<Point>(), sled_kg = @hitched_kg()
  for at in 0..last + 1 {
    invariant points.size == at and sled_kg == kg_from(self, at - 1)

    proof what_is_dropped(self, at)
    waypoint = @plan.waypoint(if is_outbound { at } else { last - at })

    // A sled that should be off by now is still hauled, until it's logged as unhitched.
    if at > here { sled_kg -= @kg_to_drop_at(waypoint.name) }
    depot = @books.stock_at(waypoint.name)
    points.push(Point { name: waypoint.name, is_refuge: waypoint.is_refuge, depot, sled_kg })
  }

  var stretches = @plan.legs.map(leg => Stretch {
    drive: @drive_over(leg),
    may_close_onward: leg.may_close and is_outbound,
    may_close_back: leg.may_close and not is_outbound,
  })

  if not is_outbound { stretches.reverse() }
  Course {
    rates: @plan.rates,
    capacity: @plan.capacity_liters,
    storm: @plan.storm_liters(),
    points,
    stretches,
    here,
    partway: @partway(),
  }
}

fn Traverse.partway(self) -> Partway? {
  if @km == 0 { return none }

  leg = @drive_over(@plan.legs[@here])
  (to_start, to_end) = (leg.between(@km, 0), leg.between(@km, leg.km))
  (behind, ahead) = if @heading == :outbound { (to_start, to_end) } else { (to_end, to_start) }
  Partway { name: @position(), behind, ahead }
}

fn Traverse.kg_to_drop_at(self, waypoint: Str) -> Kg {
  @plan.sleds.sum(sled => {
    if sled.drop_at == waypoint and not @unhitched.has(sled.name) { sled.kg } else { 0 }
  })
}
