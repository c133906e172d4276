// A slow, plain convoy, written from README.md and NOTES.md, for the tests to compare with. It
// drives each route and each escape with real tanks and depots, and calls none of the program's
// functions.
import time
import ./events { Event, Use }
import ./plan { Plan, Snow }
import ./samples

pub data Approval { number: Int, use: Use, day: time.Date, liters: Int }

pub data Model {
  plan: Plan,
  at: Int = 0,
  step: Int = 1,  // -1 when it's heading home
  tanks: Int = 0,
  depots: List<Int>,                // by waypoint
  reports: List<Snow?>,             // by leg
  hitched: List<Bool>,              // by sled
  promised: Map<Int, Int> = Map(),  // the liters that are held, by the number of the event
  approvals: List<Approval> = [],   // all but those that were canceled
  today: time.Date = samples.today,
  supplied: Int = 0,
  burned: Int = 0,
  delivered: Int = 0,
}

pub fn Model.new(plan: Plan) -> Model {
  Model {
    plan,
    depots: List.filled(plan.legs.size + 1, 0),
    reports: List.filled(plan.legs.size, none),
    hitched: List.filled(plan.sleds.size, true),
  }
}

pub fn waypoint_names(plan: Plan) -> List<Text> {
  [plan.start.name] + plan.legs.map(leg => leg.to.name)
}

pub fn Model.position(self) -> Text { waypoint_names(@plan)[@at] }

fn Model.find(self, waypoint: Str) -> Int? {
  waypoint_names(@plan).find_where(name => name == waypoint)
}

fn Model.find_sled(self, name: Str) -> Int? { @plan.sleds.find_where(sled => sled.name == name) }

fn Model.is_refuge(self) -> Bool {
  if @at == 0 { @plan.start.is_refuge } else { @plan.legs[@at - 1].to.is_refuge }
}

// What the tractors may not burn: the storm reserve, and all that's promised.
fn Model.kept(self) -> Int {
  @plan.storm_days * @plan.rates.storm_liters_per_day + @promised.values().sum()
}

fn Model.percent(self, snow: Snow) -> Int {
  percents = @plan.rates.snow_percent
  [percents.firm, percents.sastrugi, percents.soft, percents.deep][Int(snow)]
}

fn Model.cost(self, km: Int, tenths_of_days: Int, snow: Snow) -> Int {
  (rates, percent) = (@plan.rates, @percent(snow))
  var grams = @tanks * rates.fuel_kg_per_liter.units
  for i, sled in @plan.sleds {
    if @hitched[i] { grams += sled.kg * 1_000 }
  }

  nanoliters_per_km =
    rates.liters_per_km.units * 1_000_000 + rates.liters_per_tonne_km.units * grams
  camp_nanoliters = tenths_of_days * rates.camp_liters_per_day * 100_000_000
  (km * nanoliters_per_km * percent + camp_nanoliters * 100).ceil_div(100 * 1_000_000_000)
}

fn Model.leg_cost(self, to: Int) -> Int {
  (leg, report) = (@plan.legs[min(@at, to)], @reports[min(@at, to)])
  @cost(leg.km, leg.days.units, report else leg.snow)
}

fn Model.haul(edit self, step: Int) {
  @tanks -= @leg_cost(@at + step)
  @at += step
}

fn Model.load_and_drop(edit self, step: Int) {
  @tanks = min(@tanks + @depots[@at], @plan.capacity_liters)
  @depots[@at] = 0  // What didn't fit isn't counted on.
  if step == @step {
    for i, sled in @plan.sleds {
      if sled.drop_at == @position() { @hitched[i] = false }
    }
  }
}

// Drives one leg and loads the depot there. Returns false if that would touch what's kept.
fn Model.drive(edit self, step: Int) -> Bool {
  @haul(step)
  if @tanks < @kept() { return false }

  @load_and_drop(step)
  true
}

fn Model.has_leg(self, step: Int) -> Bool { 0 <= @at + step <= @plan.legs.size }

fn Model.escapes(self, step: Int) -> Bool {
  var convoy = copy self
  while not convoy.is_refuge() {
    if not convoy.has_leg(step) { return false }
    if step == 1 and @plan.legs[convoy.at].may_close { return false }
    if not convoy.drive(step) { return false }
  }

  true
}

fn Model.holds_reserve(self) -> Bool { @tanks >= @kept() and (@escapes(1) or @escapes(-1)) }

// The convoy once it has burned `liters`, and all that it has promised.
fn Model.after_using(self, liters: Int) -> Model {
  Model { ..self, tanks: @tanks - liters - @promised.values().sum(), promised: Map() }
}

// Drives on with `liters` more promised, under a number that no event has, and none of it burned.
pub fn Model.first_unsafe_waypoint(self, liters: Int) -> Text? {
  var convoy = copy self
  convoy.promised[-1] = liters
  while convoy.holds_reserve() {
    if not convoy.has_leg(@step) { return none }
    if not convoy.drive(@step) { break }
  }

  convoy.position()
}

pub fn Model.can_spare(self, liters: Int) -> Bool { @first_unsafe_waypoint(liters) is none }

// Drives to the end, and searches for the most that can be handed over there.
pub fn Model.delivery_after(self, liters: Int) -> Int {
  if @step == -1 { return 0 }

  var convoy = @after_using(liters), hauled = convoy.tanks
  while hauled >= 0 and convoy.has_leg(1) {
    convoy.haul(1)
    hauled = convoy.tanks
    convoy.load_and_drop(1)
  }

  var enough = 0, too_much = hauled + 1
  while too_much - enough > 1 {
    tried = (enough + too_much) / 2
    if convoy.after_using(tried).holds_reserve() { enough = tried } else { too_much = tried }
  }

  enough
}

pub fn Model.days_left(self) -> Int {
  ahead = if @step == 1 { @plan.legs[@at..] } else { @plan.legs[..@at] }
  max((ahead.sum(leg => leg.days.units) + 9) / 10, 1)
}

pub fn Model.approved_today(self) -> Int {
  @approvals.filter(approval => approval.day == @today).sum(approval => approval.liters)
}

pub fn Model.liters_for(self, use: Use) -> Int {
  match use {
    :heating(heating) =>
      (heating.hours.units * @plan.rates.heater_liters_per_hour.units).ceil_div(10 * 1_000)
    :detour(detour) => @cost(detour.km, detour.days.units, detour.snow)
  }
}

// Returns false, and changes nothing, if the event has to be refused.
pub fn Model.log(edit self, event: Event, number: Int) -> Bool {
  var next = copy self
  is_allowed = next.change(event, number)
    and 0 <= next.tanks <= @plan.capacity_liters
    and next.depots.all(stock => stock >= 0)
  if is_allowed {
    self = next
    @price_promises()
  }

  is_allowed
}

// This is only done after a real change, since a forecast doesn't predict a rise.
fn Model.price_promises(edit self) {
  for approval in copy @approvals {
    if @promised.has(approval.number) {
      @promised[approval.number] = max(approval.liters, @liters_for(approval.use))
    }
  }
}

fn Model.change(edit self, event: Event, number: Int) -> Bool {
  match event {
    :supply(supply) => {
      @supplied += supply.liters
      if supply.depot is some(name) {
        @depots[@find(name) else return false] += supply.liters
      } else {
        @tanks += supply.liters
      }
    }
    :tank_level(level) => @tanks = level.liters
    :depot_level(level) => @depots[@find(level.depot) else return false] = level.liters
    :pick_up(moved) => @load(moved.liters)
    :cache(moved) => @load(-moved.liters)
    :burn(spent) => @spend(spent.liters)
    :delivery(moved) => {
      @tanks -= moved.liters
      @delivered += moved.liters
      return @at == @plan.legs.size
    }
    :arrival(arrival) => {
      to = @find(arrival.waypoint) else return false
      if to != @at + 1 and to != @at - 1 { return false }
      @spend(@leg_cost(to))
      @at = to
      if arrival.tank_liters is some(measured) { @tanks = measured }
    }
    :progress(_) => panic("the trips log no progress yet")
    :snow(report) => {
      leg = @plan.legs.find_where(leg => leg.to.name == report.leg_to) else return false
      @reports[leg] = report.snow
    }
    :sled(report) => @hitched[@find_sled(report.name) else return false] = report.is_hitched
    :turn(turn) => @step = if turn.heading == :outbound { 1 } else { -1 }
    :heating(heating) => return @promise(number, :heating(heating))
    :detour(detour) => return @promise(number, :detour(detour))
    :use_burned(done) => {
      held = @promised.swap_remove(done.use) else return false
      liters = if done.liters is some(actual) { actual } else { held }
      @spend(liters)
      @approvals =
        @approvals.map(it => if it.number == done.use { Approval { ..it, liters } } else { it })
    }
    :use_canceled(canceled) => {
      _ = @promised.swap_remove(canceled.use) else return false
      @approvals.retain(approval => approval.number != canceled.use)
    }
  }

  true
}

// Returns false, and changes nothing, if the plan has to be refused.
pub fn Model.replan(edit self, plan: Plan) -> Bool {
  fresh = Model.new(plan)
  var next = Model {
    ..self,
    plan,
    depots: fresh.depots,
    reports: fresh.reports,
    hitched: fresh.hitched,
  }

  next.at = next.find(@position()) else return false
  if @tanks > plan.capacity_liters { return false }

  names = waypoint_names(@plan)
  for i, name in names {
    if @depots[i] > 0 { next.depots[next.find(name) else return false] = @depots[i] }
  }

  // Each report is laid over the legs between its ends. The last kind goes first, to win its ties.
  for snow in Snow.all.reversed() {
    for i, report in @reports {
      if report == snow and next.find(names[i]) is some(a) and next.find(names[i + 1]) is some(b) {
        for leg in min(a, b)..max(a, b) { next.worsen(leg, snow) }
      }
    }
  }

  // Then each leg that hasn't changed gets back what it had.
  for i, leg in @plan.legs {
    start = next.find(names[i]) else continue
    if next.find(leg.to.name) == start + 1 and plan.legs[start].snow == leg.snow {
      next.reports[start] = @reports[i]
    }
  }

  for i, sled in @plan.sleds {
    if next.find_sled(sled.name) is some(kept) { next.hitched[kept] = @hitched[i] }
  }

  self = next
  @price_promises()
  true
}

fn Model.worsen(edit self, leg: Int, snow: Snow) {
  if @percent(snow) > @percent(@reports[leg] else @plan.legs[leg].snow) { @reports[leg] = snow }
}

fn Model.load(edit self, liters: Int) {
  @tanks += liters
  @depots[@at] -= liters
}

fn Model.spend(edit self, liters: Int) {
  @tanks -= liters
  @burned += liters
}

fn Model.promise(edit self, number: Int, use: Use) -> Bool {
  liters = @liters_for(use)
  if not @can_spare(liters) { return false }
  @promised[number] = liters
  @approvals.push(Approval { number, use, day: @today, liters })
  true
}
