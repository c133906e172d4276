// What each event does, and when it's accepted. These are all spec functions, for the claims of
// `Traverse.apply` and `Traverse.approve`, and for lemmas/headway.stet.
part of traverse

// ## Where its fuel goes
// This is written as moves from one account to another, and not as the lines that the code posts.

// Supplies come from `outside`, so its balance is never positive.
spec type Account = outside | tanks | depot(Text) | burned | delivered | difference

spec fn balance(books: Books, account: Account) -> Int {
  match account {
    :outside => -books.totals().supplied
    :tanks => books.carried
    :depot(waypoint) => books.depots.get(waypoint) else 0
    :burned => books.totals().burned
    :delivered => books.totals().delivered
    :difference => books.totals().difference
  }
}

// Fuel moves between the right accounts, and no other account or depot changes.
spec fn are_balances_after(
  after: Traverse,
  before: Traverse,
  event: Event,
  undone: Event?,
) -> Bool {
  every account: Account {
    balance(after.books, account)
      == balance(before.books, account) + gain(account, before, event, undone)
  }
}

// What `account` gains when `liters` go from one account to another.
spec fn moved(account: Account, liters: Int, from: Account, to: Account) -> Int {
  (if account == to { liters } else { 0 }) - (if account == from { liters } else { 0 })
}

// What `account` gains by an event. For a reversal, `undone` is the event that it names.
spec fn gain(account: Account, before: Traverse, event: Event, undone: Event?) -> Int {
  if event is :reversal(_) and undone is some(earlier) {
    -own_gain(account, before, earlier)
  } else {
    own_gain(account, before, event)
  }
}

spec fn own_gain(account: Account, before: Traverse, event: Event) -> Int {
  depot_here = Account.depot(before.plan.waypoint(before.here).name)
  match event {
    :supply(supply) => {
      to = if supply.depot is some(waypoint) { Account.depot(waypoint) } else { Account.tanks }
      moved(account, supply.liters, :outside, to)
    }
    :tank_level(level) => moved(account, before.books.carried - level.liters, :tanks, :difference)
    :depot_level(level) => {
      depot = Account.depot(level.depot)
      moved(account, balance(before.books, depot) - level.liters, depot, :difference)
    }
    :pick_up(transfer) => moved(account, transfer.liters, depot_here, :tanks)
    :cache(transfer) => moved(account, transfer.liters, :tanks, depot_here)
    :burn(spent) => moved(account, spent.liters, :tanks, :burned)
    :delivery(transfer) => moved(account, transfer.liters, :tanks, :delivered)
    :arrival(arrival) => gain_by_drive(
      account,
      before,
      drive_to_waypoint(before, arrival.waypoint),
      arrival.tank_liters,
    )
    :progress(progress) =>
      gain_by_drive(account, before, drive_to_km(before, progress), progress.tank_liters)
    :use_burned(done) => {
      open = before.open_uses.first_where(open => open.number == done.use) else return 0
      moved(account, done.liters else before.held_for(open), :tanks, :burned)
    }
    :snow(_) | :sled(_) | :turn(_) | :heating(_) | :detour(_) | :use_canceled(_) => 0
    :reversal(_) => 0
  }
}

spec fn gain_by_drive(
  account: Account,
  before: Traverse,
  drive: Drive?,
  tank_liters: Liters?,
) -> Int {
  driven = drive else return 0
  burned = burn_now(before, driven)
  left = before.books.carried - burned
  missing = if tank_liters is some(measured) { left - measured } else { 0 }
  moved(account, burned, :tanks, :burned) + moved(account, missing, :tanks, :difference)
}

// The drive to a waypoint, if it's at an end of the convoy's leg, or is next to its waypoint.
spec fn drive_to_waypoint(traverse: Traverse, waypoint: Text) -> Drive? {
  (plan, here, km) = (traverse.plan, traverse.here, traverse.km)
  is_next = here < plan.legs.size and plan.legs[here].to.name == waypoint
  if km > 0 {
    if is_next { return part_for(traverse, here, km, plan.legs[here].km) }
    if plan.waypoint(here).name == waypoint { return part_for(traverse, here, km, 0) }
    return none
  }

  if is_next { return drive_for(traverse, plan.legs[here]) }
  if here > 0 and plan.waypoint(here - 1).name == waypoint {
    return drive_for(traverse, plan.legs[here - 1])
  }

  none
}

// The drive to another km inside a leg, if the convoy is on that leg or at one of its ends.
spec fn drive_to_km(traverse: Traverse, to: Progress) -> Drive? {
  (legs, here) = (traverse.plan.legs, traverse.here)
  if here < legs.size and legs[here].to.name == to.leg_to and to.km < legs[here].km {
    return part_for(traverse, here, traverse.km, to.km)
  }

  if traverse.km == 0 and here > 0 and legs[here - 1].to.name == to.leg_to {
    return part_for(traverse, here - 1, legs[here - 1].km, to.km)
  }

  none
}

// ## What else it changes

spec fn is_position_after(after: Traverse, before: Traverse, event: Event) -> Bool {
  match event {
    :arrival(arrival) => after.km == 0 and after.plan.waypoint(after.here).name == arrival.waypoint
    :progress(progress) =>
      after.km == progress.km and after.plan.legs[after.here].to.name == progress.leg_to
    else => after.here == before.here and after.km == before.km
  }
}

spec fn heading_after(before: Traverse, event: Event) -> Heading {
  if event is :turn(turn) { turn.heading } else { before.heading }
}

spec fn are_snow_and_sleds_after(after: Traverse, before: Traverse, event: Event) -> Bool {
  every name: Text {
    after.snow.get(name) == snow_after(before, event, name)
      and after.unhitched.has(name) == is_unhitched_after(before, event, name)
  }
}

spec fn snow_after(before: Traverse, event: Event, leg: Text) -> Snow? {
  if event is :snow(report) and report.leg_to == leg { report.snow } else { before.snow.get(leg) }
}

spec fn is_unhitched_after(before: Traverse, event: Event, sled: Text) -> Bool {
  if event is :sled(report) and report.name == sled { return not report.is_hitched }
  before.unhitched.has(sled)
}

// Fuel stays set aside until that very use is burned or canceled.
spec fn are_uses_after(uses: [OpenUse], before: Traverse, event: Event, number: Int) -> Bool {
  match event {
    :heating(heating) => has_opened(uses, before, :heating(heating), number)
    :detour(detour) => has_opened(uses, before, :detour(detour), number)
    :use_burned(done) => has_closed(uses, before, done.use)
    :use_canceled(canceled) => has_closed(uses, before, canceled.use)
    else => uses == before.open_uses
  }
}

spec fn has_opened(uses: [OpenUse], before: Traverse, use: Use, number: Int) -> Bool {
  uses.last() is some(new)
    and uses == before.open_uses + [new]
    and new.number == number
    and new.use == use
    and new.approved_liters == before.liters_for(use)
}

spec fn has_closed(uses: [OpenUse], before: Traverse, number: Int) -> Bool {
  before.open_uses.find_where(open => open.number == number) is some(index)
    and uses == before.open_uses.without(index)
}

// ## What each day is charged

// A day is charged just what its uses have burned, or were approved at if they're open.
spec fn are_days_charged_after(
  after: Traverse,
  before: Traverse,
  event: Event,
  today: time.Date,
) -> Bool {
  taken = burned_or_approved(after) - burned_or_approved(before)
  every day: time.Date {
    after.approved_on(day) - before.approved_on(day)
      == if day_of_use(before, event, today) == day { taken } else { 0 }
  }
}

// The day on which the use that an event is about was approved.
spec fn day_of_use(before: Traverse, event: Event, today: time.Date) -> time.Date? {
  match event {
    :heating(_) | :detour(_) => today
    :use_burned(done) => before.open_uses.first_where(open => open.number == done.use)?.approved_on
    :use_canceled(canceled) =>
      before.open_uses.first_where(open => open.number == canceled.use)?.approved_on
    else => none
  }
}

spec fn burned_or_approved(traverse: Traverse) -> Int {
  balance(traverse.books, :burned) + traverse.open_uses.sum(open => open.approved_liters)
}

// ## When it's accepted

spec fn is_on_route(plan: Plan, waypoint: Text) -> Bool {
  plan.start.name == waypoint or plan.legs.any(leg => leg.to.name == waypoint)
}

// Whether the event is about something that exists, and could happen where the convoy stands.
spec fn makes_sense(before: Traverse, event: Event, undone: Event?) -> Bool {
  plan = before.plan
  match event {
    :supply(supply) => if supply.depot is some(name) { is_on_route(plan, name) } else { true }
    :depot_level(level) => is_on_route(plan, level.depot)
    :delivery(_) => before.here == plan.legs.size
    :pick_up(_) | :cache(_) => before.km == 0
    :arrival(arrival) => drive_to_waypoint(before, arrival.waypoint) is not none
    :progress(progress) => drive_to_km(before, progress) is not none
    :snow(report) => plan.legs.any(leg => leg.to.name == report.leg_to)
    :sled(report) => plan.sleds.any(sled => sled.name == report.name)
    :use_burned(done) => before.open_uses.any(open => open.number == done.use)
    :use_canceled(canceled) => before.open_uses.any(open => open.number == canceled.use)
    :reversal(_) => match undone {
      some(:supply(supply)) => if supply.depot is some(name) {
        is_on_route(plan, name)
      } else {
        true
      }
      some(:burn(_)) => true
      some(:delivery(_)) => before.here == plan.legs.size
      else => false
    }
    :tank_level(_) | :burn(_) | :turn(_) => true
    :heating(_) | :detour(_) => true
  }
}

// Whether the books have the fuel that the event takes, and room for what it adds.
spec fn fits(before: Traverse, event: Event, undone: Event?) -> Bool {
  0 <= before.books.carried + gain(:tanks, before, event, undone) <= before.plan.capacity_liters
    and every name: Text {
      0
        <= balance(before.books, :depot(name)) + gain(:depot(name), before, event, undone)
        <= max_liters
    }
}
