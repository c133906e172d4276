// A slow, plain convoy, written from README.md and NOTES.md, for the tests to compare with. It
// drives each route and each escape with real tanks and depots, and calls none of the program's
// functions.
import time
import ./events { Event, Use }
import ./plan { Plan, Snow }
import ./samples

pub data Approval { number: Int, use: Use, day: time.Date, liters: Int }

pub data Model {
  plan: Plan,
  at: Int = 0,
  km: Int = 0,    // past waypoint `at`
  step: Int = 1,  // -1 when it's heading home
  tanks: Int = 0,
  depots: List<Int>,                    // by waypoint
  reports: List<Snow?>,                 // by leg
  hitched: List<Bool>,                  // by sled
  promised: Map<Int, Int> = Map(),      // the liters that are held, by the number of the event
  approvals: List<Approval> = [],       // all but those that were canceled
  reversible: Map<Int, Event> = Map(),  // by number
  today: time.Date = samples.today,
  supplied: Int = 0,
  burned: Int = 0,
  delivered: Int = 0,
}

pub fn Model.new(plan: Plan) -> Model {
  Model {
    plan,
    depots: List.filled(plan.legs.size + 1, 0),
    reports: List.filled(plan.legs.size, none),
    hitched: List.filled(plan.sleds.size, true),
  }
}

pub fn waypoint_names(plan: Plan) -> List<Text> {
  [plan.start.name] + plan.legs.map(leg => leg.to.name)
}

pub fn Model.position(self) -> Text {
  names = waypoint_names(@plan)
  if @km == 0 { names[@at] } else { "km {@km} of the leg to {names[@at + 1]}" }
}

// The km from the route's start to a waypoint.
fn Model.km_to(self, waypoint: Int) -> Int { @plan.legs[..waypoint].sum(leg => leg.km) }

pub fn Model.next_waypoint(self, step: Int) -> Int {
  if @km > 0 and step == -1 { @at } else { @at + step }
}

// The convoy's km from the start of a leg, which it may be nowhere near.
pub fn Model.km_on(self, leg: Int) -> Int { @km_to(@at) + @km - @km_to(leg) }

fn Model.find(self, waypoint: Str) -> Int? {
  waypoint_names(@plan).find_where(name => name == waypoint)
}

fn Model.find_sled(self, name: Str) -> Int? { @plan.sleds.find_where(sled => sled.name == name) }

fn Model.is_refuge(self) -> Bool {
  if @km > 0 { return false }
  if @at == 0 { @plan.start.is_refuge } else { @plan.legs[@at - 1].to.is_refuge }
}

// What the tractors may not burn: the storm reserve, and all that's promised.
fn Model.kept(self) -> Int {
  @plan.storm_days * @plan.rates.storm_liters_per_day + @promised.values().sum()
}

fn Model.percent(self, snow: Snow) -> Int {
  percents = @plan.rates.snow_percent
  [percents.firm, percents.sastrugi, percents.soft, percents.deep][Int(snow)]
}

fn Model.cost(self, km: Int, tenths_of_days: Int, snow: Snow) -> Int {
  (rates, percent) = (@plan.rates, @percent(snow))
  var grams = @tanks * rates.fuel_kg_per_liter.units
  for i, sled in @plan.sleds {
    if @hitched[i] { grams += sled.kg * 1_000 }
  }

  nanoliters_per_km =
    rates.liters_per_km.units * 1_000_000 + rates.liters_per_tonne_km.units * grams
  camp_nanoliters = tenths_of_days * rates.camp_liters_per_day * 100_000_000
  (km * nanoliters_per_km * percent + camp_nanoliters * 100).ceil_div(100 * 1_000_000_000)
}

fn Model.cost_along(self, index: Int, to_km: Int) -> Int {
  (leg, from_km) = (@plan.legs[index], @km_on(index))
  tenths = leg.days.units * to_km / leg.km - leg.days.units * from_km / leg.km
  @cost((to_km - from_km).abs(), tenths.abs(), @reports[index] else leg.snow)
}

fn Model.leg_cost(self, to: Int) -> Int {
  leg = min(@at, to)
  @cost_along(leg, @km_to(to) - @km_to(leg))
}

fn Model.haul(edit self, step: Int) {
  @tanks -= @leg_cost(@next_waypoint(step))
  @at = @next_waypoint(step)
  @km = 0
}

fn Model.load_and_drop(edit self, step: Int) {
  @tanks = min(@tanks + @depots[@at], @plan.capacity_liters)
  @depots[@at] = 0  // What didn't fit isn't counted on.
  if step == @step {
    for i, sled in @plan.sleds {
      if sled.drop_at == @position() { @hitched[i] = false }
    }
  }
}

// Drives one leg and loads the depot there. Returns false if that would touch what's kept.
fn Model.drive(edit self, step: Int) -> Bool {
  @haul(step)
  if @tanks < @kept() { return false }

  @load_and_drop(step)
  true
}

pub fn Model.has_leg(self, step: Int) -> Bool { 0 <= @next_waypoint(step) <= @plan.legs.size }

fn Model.escapes(self, step: Int) -> Bool {
  var convoy = copy self
  while not convoy.is_refuge() {
    if not convoy.has_leg(step) { return false }
    if step == 1 and @plan.legs[convoy.at].may_close { return false }
    if not convoy.drive(step) { return false }
  }

  true
}

// From a waypoint, the way back begins by loading the depot there.
pub fn Model.retreats(self) -> Bool {
  var convoy = copy self
  if @km == 0 {
    convoy.load(min(@depots[@at], @plan.capacity_liters - @tanks))
  }

  convoy.escapes(-@step)
}

pub fn Model.holds_reserve(self) -> Bool {
  if @tanks < @kept() { return false }
  if @retreats() { return true }
  if @km == 0 { return @escapes(@step) }
  if @step == 1 and @plan.legs[@at].may_close { return false }

  var convoy = copy self
  convoy.drive(@step) and convoy.holds_reserve()
}

// The convoy once it has burned `liters`, and all that it has promised.
fn Model.after_using(self, liters: Int) -> Model {
  Model { ..self, tanks: @tanks - liters - @promised.values().sum(), promised: Map() }
}

// Drives on with `liters` more promised, under a number that no event has, and none of it burned.
pub fn Model.first_unsafe_waypoint(self, liters: Int) -> Text? {
  var convoy = copy self
  convoy.promised[-1] = liters
  while convoy.holds_reserve() {
    if not convoy.has_leg(@step) { return none }
    if not convoy.drive(@step) { break }
  }

  convoy.position()
}

pub fn Model.can_spare(self, liters: Int) -> Bool { @first_unsafe_waypoint(liters) is none }

// Drives to the end, and searches for the most that can be handed over there.
pub fn Model.delivery_after(self, liters: Int) -> Int {
  if @step == -1 { return 0 }

  var convoy = @after_using(liters), hauled = convoy.tanks
  while hauled >= 0 and convoy.has_leg(1) {
    convoy.haul(1)
    hauled = convoy.tanks
    convoy.load_and_drop(1)
  }

  var enough = 0, too_much = hauled + 1
  while too_much - enough > 1 {
    tried = (enough + too_much) / 2
    if convoy.after_using(tried).holds_reserve() { enough = tried } else { too_much = tried }
  }

  enough
}

pub fn Model.days_left(self) -> Int {
  var from_start = @plan.legs[..@at].sum(leg => leg.days.units)
  if @km > 0 {
    from_start += @plan.legs[@at].days.units * @km / @plan.legs[@at].km
  }

  to_end = @plan.legs.sum(leg => leg.days.units) - from_start
  ahead = if @step == 1 { to_end } else { from_start }
  max((ahead + 9) / 10, 1)
}

pub fn Model.approved_today(self) -> Int {
  @approvals.filter(approval => approval.day == @today).sum(approval => approval.liters)
}

pub fn Model.liters_for(self, use: Use) -> Int {
  match use {
    :heating(heating) =>
      (heating.hours.units * @plan.rates.heater_liters_per_hour.units).ceil_div(10 * 1_000)
    :detour(detour) => @cost(detour.km, detour.days.units, detour.snow)
  }
}

// Returns false, and changes nothing, if the event has to be refused.
pub fn Model.log(edit self, event: Event, number: Int) -> Bool {
  var next = copy self
  is_allowed = next.change(event, number)
    and 0 <= next.tanks <= @plan.capacity_liters
    and next.depots.all(stock => stock >= 0)
  if is_allowed {
    self = next
    @price_promises()
  }

  is_allowed
}

// This is only done after a real change, since a forecast doesn't predict a rise.
fn Model.price_promises(edit self) {
  for approval in copy @approvals {
    if @promised.has(approval.number) {
      @promised[approval.number] = max(approval.liters, @liters_for(approval.use))
    }
  }
}

fn Model.change(edit self, event: Event, number: Int) -> Bool {
  if @km > 0 and event is :pick_up(_) | :cache(_) | :delivery(_) { return false }
  if event is :supply(_) | :burn(_) | :delivery(_) { @reversible[number] = event }

  match event {
    :supply(supply) => {
      @supplied += supply.liters
      if supply.depot is some(name) {
        @depots[@find(name) else return false] += supply.liters
      } else {
        @tanks += supply.liters
      }
    }
    :tank_level(level) => @measure(level.liters)
    :depot_level(level) => {
      @depots[@find(level.depot) else return false] = level.liters
      @reversible.retain((_, earlier) => depot_of(earlier) != level.depot)
    }
    :pick_up(moved) => @load(moved.liters)
    :cache(moved) => @load(-moved.liters)
    :burn(spent) => @spend(spent.liters)
    :delivery(moved) => {
      @tanks -= moved.liters
      @delivered += moved.liters
      return @at == @plan.legs.size
    }
    :arrival(arrival) => {
      to = @find(arrival.waypoint) else return false
      if to != @next_waypoint(1) and to != @next_waypoint(-1) { return false }
      @spend(@leg_cost(to))
      @at = to
      @km = 0
      if arrival.tank_liters is some(measured) { @measure(measured) }
    }
    :progress(progress) => {
      leg = @plan.legs.find_where(leg => leg.to.name == progress.leg_to) else return false
      (from, length) = (@km_on(leg), @plan.legs[leg].km)
      if progress.km >= length or progress.km == from or from < 0 or from > length { return false }
      @spend(@cost_along(leg, progress.km))
      @at = leg
      @km = progress.km
      if progress.tank_liters is some(measured) { @measure(measured) }
    }
    :snow(report) => {
      leg = @plan.legs.find_where(leg => leg.to.name == report.leg_to) else return false
      @reports[leg] = report.snow
    }
    :sled(report) => @hitched[@find_sled(report.name) else return false] = report.is_hitched
    :turn(turn) => @step = if turn.heading == :outbound { 1 } else { -1 }
    :heating(heating) => return @promise(number, :heating(heating))
    :detour(detour) => return @promise(number, :detour(detour))
    :use_burned(done) => {
      held = @promised.swap_remove(done.use) else return false
      liters = if done.liters is some(actual) { actual } else { held }
      @spend(liters)
      @approvals =
        @approvals.map(it => if it.number == done.use { Approval { ..it, liters } } else { it })
    }
    :use_canceled(canceled) => {
      _ = @promised.swap_remove(canceled.use) else return false
      @approvals.retain(approval => approval.number != canceled.use)
    }
    :reversal(reversal) => return @take_back(reversal.entry)
  }

  true
}

fn Model.measure(edit self, liters: Int) {
  @tanks = liters
  @reversible.retain((_, event) => depot_of(event) is not none)
}

// The depot whose fuel a reversible event moved, or none if it was the tanks'.
fn depot_of(event: Event) -> Text? {
  if event is :supply(supply) { try supply.depot } else { none }
}

fn Model.take_back(edit self, number: Int) -> Bool {
  earlier = @reversible.swap_remove(number) else return false
  match earlier {
    :supply(supply) => {
      @supplied -= supply.liters
      if supply.depot is some(name) {
        @depots[@find(name) else return false] -= supply.liters
      } else {
        @tanks -= supply.liters
      }
    }
    :burn(spent) => @spend(-spent.liters)
    :delivery(moved) => {
      @tanks += moved.liters
      @delivered -= moved.liters
      return @at == @plan.legs.size
    }
    else => panic("nothing else is reversible")
  }

  true
}

// Returns false, and changes nothing, if the plan has to be refused.
pub fn Model.replan(edit self, plan: Plan) -> Bool {
  fresh = Model.new(plan)
  var next = Model {
    ..self,
    plan,
    depots: fresh.depots,
    reports: fresh.reports,
    hitched: fresh.hitched,
  }

  names = waypoint_names(@plan)
  next.at = next.find(names[@at]) else return false
  if @km > 0 and next.find(names[@at + 1]) != next.at + 1 { return false }
  if @km > 0 and plan.legs[next.at].km <= @km { return false }
  if @tanks > plan.capacity_liters { return false }

  for i, name in names {
    if @depots[i] > 0 { next.depots[next.find(name) else return false] = @depots[i] }
  }

  // Each report is laid over the legs between its ends. The last kind goes first, to win its ties.
  for snow in Snow.all.reversed() {
    for i, report in @reports {
      if report == snow and next.find(names[i]) is some(a) and next.find(names[i + 1]) is some(b) {
        for leg in min(a, b)..max(a, b) { next.worsen(leg, snow) }
      }
    }
  }

  // Then each leg that hasn't changed gets back what it had.
  for i, leg in @plan.legs {
    start = next.find(names[i]) else continue
    new = plan.legs.get(start) else continue
    if (new.to.name, new.km, new.snow) == (leg.to.name, leg.km, leg.snow) {
      next.reports[start] = @reports[i]
    }
  }

  for i, sled in @plan.sleds {
    if next.find_sled(sled.name) is some(kept) { next.hitched[kept] = @hitched[i] }
  }

  self = next
  @price_promises()
  true
}

fn Model.worsen(edit self, leg: Int, snow: Snow) {
  if @percent(snow) > @percent(@reports[leg] else @plan.legs[leg].snow) { @reports[leg] = snow }
}

fn Model.load(edit self, liters: Int) {
  @tanks += liters
  @depots[@at] -= liters
}

fn Model.spend(edit self, liters: Int) {
  @tanks -= liters
  @burned += liters
}

fn Model.promise(edit self, number: Int, use: Use) -> Bool {
  liters = @liters_for(use)
  if not @can_spare(liters) { return false }
  @promised[number] = liters
  @approvals.push(Approval { number, use, day: @today, liters })
  true
}
