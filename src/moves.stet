// Which accounts each event moves fuel between. Only `Traverse.apply`'s claims use this. It's
// written as moves from one account to another, and not as the lines that the code posts.
part of traverse

// Supplies come from `outside`, so its balance is never positive.
spec type Account = outside | tanks | depot(Text) | burned | delivered | difference

spec fn balance(books: Books, account: Account) -> Int {
  match account {
    :outside => -books.totals().supplied
    :tanks => books.carried
    :depot(waypoint) => books.depots.get(waypoint) else 0
    :burned => books.totals().burned
    :delivered => books.totals().delivered
    :difference => books.totals().difference
  }
}

// What `account` gains when `liters` go from one account to another.
spec fn moved(account: Account, liters: Int, from: Account, to: Account) -> Int {
  (if account == to { liters } else { 0 }) - (if account == from { liters } else { 0 })
}

// What `account` gains by an event.
spec fn gain(account: Account, before: Traverse, event: Event) -> Int {
  depot_here = Account.depot(before.plan.waypoint(before.here).name)
  match event {
    :supply(supply) => {
      to = if supply.depot is some(waypoint) { Account.depot(waypoint) } else { Account.tanks }
      moved(account, supply.liters, :outside, to)
    }
    :tank_level(level) => moved(account, before.books.carried - level.liters, :tanks, :difference)
    :depot_level(level) => {
      depot = Account.depot(level.depot)
      moved(account, balance(before.books, depot) - level.liters, depot, :difference)
    }
    :pick_up(transfer) => moved(account, transfer.liters, depot_here, :tanks)
    :cache(transfer) => moved(account, transfer.liters, :tanks, depot_here)
    :burn(spent) => moved(account, spent.liters, :tanks, :burned)
    :delivery(transfer) => moved(account, transfer.liters, :tanks, :delivered)
    :arrival(arrival) => {
      leg = leg_to(before, arrival.waypoint) else return 0
      burned = burn_now(before, drive_for(before, leg))
      left = before.books.carried - burned
      missing = if arrival.tank_liters is some(measured) { left - measured } else { 0 }
      moved(account, burned, :tanks, :burned) + moved(account, missing, :tanks, :difference)
    }
    :use_burned(done) => {
      open = before.open_uses.first_where(open => open.number == done.use) else return 0
      moved(account, done.liters else open.liters, :tanks, :burned)
    }
    :snow(_) | :sled(_) | :turn(_) | :heating(_) | :detour(_) | :use_canceled(_) => 0
  }
}

// The leg that joins the convoy's waypoint to this one, if they're neighbors.
spec fn leg_to(traverse: Traverse, waypoint: Text) -> Leg? {
  (plan, here) = (traverse.plan, traverse.here)
  if here < plan.legs.size and plan.legs[here].to.name == waypoint { return plan.legs[here] }
  if here > 0 and plan.waypoint(here - 1).name == waypoint { return plan.legs[here - 1] }
  none
}
