// Proves that a convoy which logs progress toward its next waypoint can still spare all but a liter
// of what it could before. This is for promises/outcomes.stet.
part of traverse

// What `Traverse.apply` claims of progress that it accepts.
spec fn is_after(after: Traverse, before: Traverse, progress: Progress) -> Bool {
  event = Event.progress(progress)
  (after.plan, after.heading, after.open_uses) == (before.plan, before.heading, before.open_uses)
    and is_position_after(after, before, event)
    and (every name: Text {
      after.snow.get(name) == before.snow.get(name)
        and after.unhitched.has(name) == before.unhitched.has(name)
    })
    and every account: Account {
      balance(after.books, account)
        == balance(before.books, account) + own_gain(account, before, event)
    }
}

proof fn headway_keeps_the_spare(
  before: Traverse,
  after: Traverse,
  progress: Progress,
  liters: Size,
) {
  require is_headway(progress, before) and is_after(after, before, progress)
  require before.can_spare(before.course(), liters + 1)
  claim after.can_spare(after.course(), liters)

  (earlier, later) = (before.course(), after.course())
  prove drive_to_km(before, progress) is not none
  if drive_to_km(before, progress) is some(driven) {
    headway_keeps_the_route(before, after, progress)
    headway_splits_the_drive(before, after, progress, driven)
    prove balance(after.books, :tanks) == before.books.carried - burn_now(before, driven)
    prove earlier.points[earlier.here].sled_kg == kg_now(before)
    prove kg_now(after) == kg_now(before)
    less_fuel_holds_no_more(before, after)

    (fuel, left) = (before.books.carried, after.books.carried)
    floor = earlier.storm + before.open_uses.sum(open => before.held_for(open)) + liters
    lower = later.storm + after.open_uses.sum(open => after.held_for(open)) + liters
    safety_outlasts_progress(earlier, later, driven, fuel, floor)
    safety_outlasts_loss(later, later.here, left, floor, left, lower)
  }
}

proof fn headway_keeps_the_route(before: Traverse, after: Traverse, progress: Progress) {
  require is_headway(progress, before) and is_after(after, before, progress)
  claim is_same_route(before.course(), after.course())

  (earlier, later) = (before.course(), after.course())
  prove place_behind(before) == place_behind(after)
  prove every place in 0..earlier.points.size { kg_from(before, place) == kg_from(after, place) }
  prove every point in earlier.points {
    balance(after.books, :depot(point.name)) == balance(before.books, :depot(point.name))
  }

  prove every place, point in earlier.points { point == later.points[place] }
  prove every at, stretch in earlier.stretches { stretch == later.stretches[at] } by {
    index = if before.heading == :outbound { at } else { before.plan.legs.size - 1 - at }
    prove is_leg_of(earlier, before, index) and is_leg_of(later, after, index)
  }
}

proof fn headway_splits_the_drive(
  before: Traverse,
  after: Traverse,
  progress: Progress,
  driven: Drive,
) {
  spec earlier = before.course()

  require is_headway(progress, before) and is_after(after, before, progress)
  require drive_to_km(before, progress) == driven

  claim adds_up_to(rest_of(earlier, earlier.here), driven, rest_of(after.course(), earlier.here))
  claim not earlier.stretches[earlier.here].may_close_onward

  prove place_behind(before) == place_behind(after)
  prove is_leg_of(earlier, before, after.here)
}

proof fn less_fuel_holds_no_more(before: Traverse, after: Traverse) {
  require after.plan == before.plan and after.open_uses == before.open_uses
  require kg_now(after) == kg_now(before) and after.books.carried <= before.books.carried
  claim after.open_uses.sum(open => after.held_for(open))
    <= before.open_uses.sum(open => before.held_for(open))

  prove every open in before.open_uses { after.held_for(open) <= before.held_for(open) }
}
