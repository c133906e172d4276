// Random trips, in which the fuel is tight enough that a convoy is often safe and often not.
import random { Rng }
import time
import ./allowance { allowance }
import ./books { Line }
import ./events {
  Arrival, Burn, DepotLevel, Detour, Event, Heating, Progress, Reversal, SledReport, SnowReport,
  Supply, TankLevel, Transfer, Turn, Use, UseBurned, UseCanceled,
}
import ./forecast { Stop }
import ./model { Approval, Model, waypoint_names }
import ./plan { Leg, Plan, Rates, Sled, Snow, SnowPercents, Tenths, Thousandths, Waypoint }
import ./quote { Quote, quote }
import ./samples { today }
import ./traverse { Traverse }

fn any_snow(edit rng: Rng) -> Snow { Snow.all[rng.below(Snow.all.size)] }

// There are few names, so a new plan often has some of the last one's.
const place_names: List<Text> = ["A", "B", "C", "D", "E", "F", "G", "H"]
const sled_names: List<Text> = ["hut", "drill", "spares"]

fn any_of(edit rng: Rng, names: [Text]) -> Text { names[rng.below(names.size)] }

fn any_rates(edit rng: Rng) -> Rates {
  percents = List.filled_by(4, _ => 50 + rng.below(200))
  Rates {
    liters_per_km: Thousandths.units(2_000 + rng.below(13_000)),
    liters_per_tonne_km: Thousandths.units(1 + rng.below(200)),
    camp_liters_per_day: rng.below(150),
    storm_liters_per_day: rng.below(200),
    heater_liters_per_hour: Thousandths.units(1 + rng.below(5_000)),
    fuel_kg_per_liter: Thousandths.units(500 + rng.below(501)),
    snow_percent: SnowPercents {
      firm: percents[0],
      sastrugi: percents[1],
      soft: percents[2],
      deep: percents[3],
    },
  }
}

fn any_plan(edit rng: Rng, route: [Text]) -> Plan {
  sure_refuge = any_of(edit rng, route)
  waypoints =
    route.map(name => Waypoint { name, is_refuge: name == sure_refuge or rng.below(3) == 0 })
  Plan {
    capacity_liters: 4_000 + rng.below(12_000),
    storm_days: rng.below(6),
    rates: any_rates(edit rng),
    sleds: sled_names.filter(_ => rng.below(4) > 0).map(name => Sled {
      name,
      kg: rng.below(60_000),
      drop_at: if rng.below(4) == 0 { none } else { any_of(edit rng, route) },
    }),
    start: waypoints[0],
    legs: waypoints[1..].map(to => Leg {
      to,
      km: 1 + rng.below(100),
      days: Tenths.units(rng.below(30)),
      snow: any_snow(edit rng),
      may_close: rng.below(4) == 0,
    }),
  }
}

// The same waypoints, or with one left out, one moved or added, or all of them reversed.
fn any_change_of(edit rng: Rng, take route: List<Text>) -> List<Text> {
  name = any_of(edit rng, place_names)
  match rng.below(6) {
    0 | 1 => if route.size > 2 { _ = route.remove(rng.below(route.size)) }
    2 | 3 => {
      route.retain(other => other != name)
      route.insert(rng.below(route.size + 1), name)
    }
    4 => route.reverse()
    else => {}
  }

  route
}

// Many of its legs have the same km and snow as before, so that they keep their reports.
fn any_plan_after(edit rng: Rng, last: Plan) -> Plan {
  var plan = any_plan(edit rng, any_change_of(edit rng, waypoint_names(last)))
  for edit leg in plan.legs {
    was = last.legs.first_where(it => it.to.name == leg.to.name) else continue
    if rng.below(4) > 0 { leg.km = was.km }
    if rng.below(4) > 0 { leg.snow = was.snow }
  }

  plan
}

fn any_heating(edit rng: Rng) -> Heating { Heating { hours: Tenths.units(1 + rng.below(6_000)) } }

fn any_detour(edit rng: Rng) -> Detour {
  Detour { km: 1 + rng.below(80), snow: any_snow(edit rng), days: Tenths.units(rng.below(20)) }
}

fn any_use(edit rng: Rng) -> Use {
  if rng.below(2) == 0 { :heating(any_heating(edit rng)) } else { :detour(any_detour(edit rng)) }
}

// It's on a leg at or next to the convoy, and now and then just off the leg's end.
fn any_progress(edit rng: Rng, model: Model) -> Progress {
  legs = model.plan.legs
  leg = legs[(model.at - 1 + rng.below(3)).clamp(0, legs.size - 1)]
  Progress { leg_to: leg.to.name, km: 1 + rng.below(leg.km + 1) }
}

fn any_event(edit rng: Rng, model: Model, number: Int) -> Event {
  (route, liters) = (waypoint_names(model.plan), 1 + rng.below(3_000))
  waypoint = if rng.below(10) == 0 {
    any_of(edit rng, place_names)
  } else {
    any_of(edit rng, route)
  }

  use = rng.choice(model.promised.keys() + [number]) else panic("it isn't empty")
  entry = rng.choice(model.reversible.keys() + [number]) else panic("it isn't empty")
  match rng.below(24) {
    0 => :supply(Supply { liters })
    1 | 2 => :supply(Supply { liters, depot: waypoint })
    3 => :tank_level(TankLevel { liters: liters * 4 })
    4 => :depot_level(DepotLevel { depot: waypoint, liters: liters / 1_000 * 1_000 })
    5 => :pick_up(Transfer { liters })
    6 => :cache(Transfer { liters })
    7 => :burn(Burn { liters, reason: :storm })
    8 => :delivery(Transfer { liters })
    9 => :arrival(Arrival { waypoint: route[min(model.at + 1, route.size - 1)] })
    10 => :arrival(Arrival { waypoint, tank_liters: liters * 3 })
    11 => :snow(SnowReport { leg_to: waypoint, snow: any_snow(edit rng) })
    12 => :sled(SledReport { name: any_of(edit rng, sled_names), is_hitched: rng.below(2) == 0 })
    13 => :turn(Turn { heading: if rng.below(2) == 0 { :outbound } else { :homeward } })
    14 => :heating(any_heating(edit rng))
    15 => :detour(any_detour(edit rng))
    16 => :use_burned(UseBurned { use, liters: if rng.below(2) == 0 { none } else { liters } })
    17 | 18 => :progress(any_progress(edit rng, model))
    19 => :progress(Progress { leg_to: waypoint, km: 1 + rng.below(50), tank_liters: liters * 3 })
    20 => :arrival(Arrival { waypoint: route[model.at] })
    21 | 22 => :reversal(Reversal { entry })
    else => :use_canceled(UseCanceled { use })
  }
}

fn accepts(
  edit traverse: Traverse,
  event: Event,
  number: Int,
  day: time.Date = today,
  undone: Event? = none,
) -> Bool {
  _ = traverse.apply(event, number, day, undone) catch _ { return false }
  true
}

fn accepts_plan(edit traverse: Traverse, plan: Plan) -> Bool {
  expect plan.flaw() is none
  traverse.replan(plan) catch _ { return false }
  true
}

// Sets out with full tanks, and calls `check` after each of 50 random events. Now and then the plan
// changes too, or a new day begins.
fn take_trip(seed: u64, check: fn(Traverse, Model)) {
  var rng = random.new(seed)
  first_plan = any_plan(edit rng, place_names[..2 + rng.below(6)])
  var traverse = Traverse.new(first_plan), model = Model.new(first_plan)
  for number in 0..50 {
    fill_up = Event.supply(Supply { liters: first_plan.capacity_liters })
    event = if number == 0 { fill_up } else { any_event(edit rng, model, number) }
    if rng.below(10) == 0 {
      model.today = model.today.plus_days(1) else panic("there's always tomorrow")
    }

    // A trip has no log. state.tests compares the real one with the model.
    undone = if event is :reversal(reversal) { model.reversible.get(reversal.entry) } else { none }
    expect accepts(edit traverse, event, number, model.today, undone) == model.log(event, number)
    check(traverse, model)

    if rng.below(8) == 0 {
      plan = any_plan_after(edit rng, model.plan)
      expect accepts_plan(edit traverse, plan) == model.replan(plan)
      check(traverse, model)
    }
  }
}

test "the books agree with a plain convoy's" (seed: u64) {
  take_trip(seed, (traverse, model) => {
    cached = model.depots.sum()
    expect traverse.books.totals() == Line {
      supplied: model.supplied,
      carried: model.tanks,
      cached,
      burned: model.burned,
      delivered: model.delivered,
      difference: model.supplied - model.tanks - cached - model.burned - model.delivered,
    }

    expect waypoint_names(model.plan).map(name => Int(traverse.books.stock_at(name)))
      == model.depots
    expect traverse.position() == model.position()
  })
}

test "each open use holds what a plain convoy holds for it" (seed: u64) {
  take_trip(seed, (traverse, model) => {
    shown = allowance(traverse, today)
    expect Map.of(shown.open_uses, open => (open.number, open.liters)) == model.promised
    expect shown.set_aside_liters == model.promised.values().sum()
  })
}

// A trip seldom has two reports that cover one leg, or two kinds of snow that tie. These often do.
test "a new plan has the snow reports that a plain convoy's has" (seed: u64) {
  var rng = random.new(seed)
  var plan = any_plan(edit rng, place_names)
  var traverse = Traverse.new(plan), model = Model.new(plan)
  for _ in 0..20 {
    for leg in model.plan.legs.filter(_ => rng.below(2) == 0) {
      report = Event.snow(SnowReport { leg_to: leg.to.name, snow: any_snow(edit rng) })
      expect accepts(edit traverse, report, 0) and model.log(report, 0)
    }

    plan = any_plan_after(edit rng, model.plan)
    percents = List.filled_by(3, _ => 50 * (1 + rng.below(3)))
    plan.rates.snow_percent = SnowPercents {
      sastrugi: percents[0],
      soft: percents[1],
      deep: percents[2],
    }

    expect accepts_plan(edit traverse, plan) == model.replan(plan)
    expect model.plan.legs.map(leg => traverse.snow.get(leg.to.name)) == model.reports
    expect traverse.snow.size == model.reports.count(report => report is not none)
  }
}

test "the spare fuel is the most that a plain convoy can do without" (seed: u64) {
  take_trip(seed, (traverse, model) => {
    shown = allowance(traverse, today)
    expect shown.is_safe == model.can_spare(0)
    expect shown.is_safe == model.can_spare(shown.spare_liters)
    expect not model.can_spare(shown.spare_liters + 1)
    expect shown.is_safe == shown.waypoints.all(stop => stop.is_safe)
  })
}

// The test above checks the spare fuel that this starts from.
fn daily_liters(traverse: Traverse, model: Model) -> Int {
  if not model.can_spare(0) { return 0 }
  (allowance(traverse, model.today).spare_liters + model.approved_today()) / model.days_left()
}

test "each day's share counts that day's uses, less those that were canceled" (seed: u64) {
  take_trip(seed, (traverse, model) => {
    shown = allowance(traverse, model.today)
    expect shown.days_left == model.days_left()
    expect shown.approved_today_liters == model.approved_today()
    expect shown.daily_liters == daily_liters(traverse, model)
    expect shown.left_today_liters == max(shown.daily_liters - model.approved_today(), 0)
  })
}

test "a quote says what a plain convoy would lose from its delivery" (seed: u64) {
  var rng = random.new(~seed)
  take_trip(seed, (traverse, model) => {
    use = any_use(edit rng)
    liters = model.liters_for(use)
    (without, with_use) = (model.delivery_after(0), model.delivery_after(liters))
    expect allowance(traverse, model.today).delivery_liters == without
    expect quote(traverse, use, model.today) == Quote {
      liters,
      is_safe: model.can_spare(liters),
      first_unsafe_waypoint: model.first_unsafe_waypoint(liters),
      is_within_today: model.approved_today() + liters <= daily_liters(traverse, model),
      takes_from_delivery_liters: without - with_use,
      delivery_after_liters: with_use,
    }
  })
}

test "the convoy's own reserve is the least that a plain convoy needs, and a tie goes back" (
  seed: u64,
) {
  take_trip(seed, (traverse, model) => {
    place = allowance(traverse, today).waypoints[0]
    expect place.name == model.position()
    tanks = place.reserve_liters else {
      expect not Model { ..model, tanks: model.plan.capacity_liters }.holds_reserve()
      return
    }

    expect Model { ..model, tanks }.holds_reserve()
    expect not Model { ..model, tanks: tanks - 1 }.holds_reserve()
    expect (place.way_to_refuge != :onward) == Model { ..model, tanks }.retreats()
  })
}

test "progress toward the next waypoint costs at most a liter of spare fuel" (seed: u64) {
  var rng = random.new(~seed)
  take_trip(seed, (start, model) => {
    if not model.has_leg(model.step) or not model.can_spare(0) { return }

    index = min(model.at, model.next_waypoint(model.step))
    leg = model.plan.legs[index]
    km = model.km_on(index) + model.step * (1 + rng.below(30))
    if km <= 0 or km >= leg.km or (leg.may_close and model.step == 1) { return }

    var traverse = copy start
    expect accepts(edit traverse, :progress(Progress { leg_to: leg.to.name, km }), 0)
    expect allowance(traverse, today).spare_liters >= allowance(start, today).spare_liters - 1
  })
}

test "an entry that's reversed at once leaves the traverse as it was" (seed: u64) {
  var rng = random.new(~seed)
  take_trip(seed, (start, model) => {
    var traverse = copy start
    event = any_event(edit rng, model, 50)
    if event is :supply(_) | :burn(_) | :delivery(_) and accepts(edit traverse, event, 50) {
      expect accepts(edit traverse, :reversal(Reversal { entry: 50 }), 51, undone: event)
      expect traverse == start and traverse.books.depots.keys() == start.books.depots.keys()
    }
  })
}

// Drives to the next stop of a forecast, and loads and drops what the forecast expects.
fn follow(edit traverse: Traverse, stop: Stop) {
  fuel = stop.fuel else panic("a safe convoy gets there")
  expect accepts(edit traverse, :arrival(Arrival { waypoint: stop.name }), 0)
  expect traverse.books.carried == fuel.on_arrival
  if fuel.from_depot > 0 {
    expect accepts(edit traverse, :pick_up(Transfer { liters: fuel.from_depot }), 0)
  }

  for sled in traverse.plan.sleds.filter(sled => sled.drop_at == stop.name) {
    expect accepts(edit traverse, :sled(SledReport { name: sled.name, is_hitched: false }), 0)
  }
}

test "a crew that keeps only what it needs, and then follows the forecast, stays safe" (seed: u64) {
  take_trip(seed, (start, _) => {
    if not allowance(start, today).is_safe { return }

    var traverse = copy start
    for open in start.open_uses {
      expect accepts(edit traverse, :use_burned(UseBurned { use: open.number }), 0)
    }

    needed = allowance(traverse, today).needed_liters else panic("it's safe")
    extra = traverse.books.carried - needed
    if extra > 0 {
      expect accepts(edit traverse, :burn(Burn { liters: extra, reason: :camp }), 0)
    }

    promised = allowance(traverse, today)
    for stop in promised.waypoints[1..] {
      follow(edit traverse, stop)
      expect allowance(traverse, today).is_safe
    }

    if promised.delivery_liters > 0 {
      expect accepts(edit traverse, :delivery(Transfer { liters: promised.delivery_liters }), 0)
      expect allowance(traverse, today).is_safe
    }
  })
}

fn with_uses_canceled(take traverse: Traverse) -> Traverse {
  for open in copy traverse.open_uses {
    expect accepts(edit traverse, :use_canceled(UseCanceled { use: open.number }), 0)
  }

  traverse
}

test "a crew that hauls its uses on unburned is safe again wherever it cancels them" (seed: u64) {
  take_trip(seed, (start, _) => {
    if start.open_uses.is_empty() or not allowance(start, today).is_safe { return }

    var traverse = copy start
    for stop in allowance(with_uses_canceled(start), today).waypoints[1..] {
      follow(edit traverse, stop)
      expect allowance(with_uses_canceled(traverse), today).is_safe
    }
  })
}

// Asks for less and less heating, until not even the least would be approved.
fn approve_all_the_heating(edit traverse: Traverse) {
  for power in reverse 0..15 {
    heating = Heating { hours: Tenths.units(1 << power) }
    _ = accepts(edit traverse, :heating(heating), 100 + power)
  }
}

fn close_some_uses(edit rng: Rng, edit traverse: Traverse) {
  for open in copy traverse.open_uses {
    match rng.below(8) {
      0 | 1 => expect accepts(edit traverse, :use_burned(UseBurned { use: open.number }), 0)
      2 => expect accepts(edit traverse, :use_canceled(UseCanceled { use: open.number }), 0)
      else => {}
    }
  }
}

// A forecast doesn't predict that a depot's fuel will make a detour dearer than it `was`. The
// convoy has to be safe but for that rise, and then the detour is canceled.
fn cancel_dearer_detours(edit traverse: Traverse, was: Map<Int, Int>) {
  (course, uses) = (traverse.course(), traverse.held_uses())
  foreseen = uses.sum(open => min(open.liters, was[open.number]))
  expect course.need_from(course.here, course.storm + foreseen) is some(needed)
    and needed <= traverse.books.carried

  for open in uses.filter(open => open.use is :detour(_) and open.liters > was[open.number]) {
    expect accepts(edit traverse, :use_canceled(UseCanceled { use: open.number }), 0)
  }
}

test "a crew that takes all it's allowed stays safe, wherever it burns it" (seed: u64) {
  var rng = random.new(~seed)
  take_trip(seed, (start, _) => {
    if not allowance(start, today).is_safe { return }

    var traverse = copy start
    approve_all_the_heating(edit traverse)
    held = Map.of(traverse.held_uses(), open => (open.number, open.liters))
    while allowance(traverse, today).waypoints.get(1) is some(next) {
      follow(edit traverse, next)
      if next.fuel?.from_depot != 0 { cancel_dearer_detours(edit traverse, held) }
      expect allowance(traverse, today).is_safe
      close_some_uses(edit rng, edit traverse)
      expect allowance(traverse, today).is_safe
    }
  })
}

test "the trips reach safe and unsafe states, in both directions" {
  var seen = Map<(Bool, Int), Int>()
  for seed in 0..50 {
    take_trip(u64(seed), (_, model) => seen.increment((model.can_spare(0), model.step)))
  }

  expect seen.size == 4 and seen.all((_, count) => count >= 100)
}

test "the trips are between waypoints in both directions, safe or not, on both kinds of leg" {
  var seen = Map<(Bool, Int, Bool), Int>(), new_plans = 0
  for seed in 0..100 {
    var last: Plan? = none
    take_trip(u64(seed), (_, model) => {
      if model.km > 0 {
        seen.increment((model.can_spare(0), model.step, model.plan.legs[model.at].may_close))
        if last != model.plan { new_plans += 1 }
      }

      last = model.plan
    })
  }

  expect seen.size == 8 and seen.all((_, count) => count >= 20) and new_plans >= 20
}

test "the trips change plans that have depots, snow reports and open uses" {
  var changes = 0
  for seed in 0..50 {
    var last: Plan? = none
    take_trip(u64(seed), (traverse, model) => {
      has_much_to_keep =
        model.depots.sum() > 0 and not traverse.snow.is_empty() and not model.promised.is_empty()
      if has_much_to_keep and last != model.plan { changes += 1 }
      last = model.plan
    })
  }

  expect changes >= 10
}

test "the trips reach uses that take none, part or all of what they burn from a delivery" {
  var seen = Map<Text, Int>()
  for seed in 0..100 {
    take_trip(u64(seed), (_, model) => {
      if model.can_spare(100) and model.delivery_after(0) > 0 {
        taken = model.delivery_after(0) - model.delivery_after(100)
        seen.increment(if taken == 0 { "none" } else if taken < 100 { "part" } else { "all" })
      }
    })
  }

  expect seen.size == 3 and seen.all((_, count) => count >= 20)
}

test "the trips reach open uses that rise, and that fall again" {
  var rises = 0, falls = 0
  for seed in 0..50 {
    var earlier = Map<Int, Int>()
    take_trip(u64(seed), (_, model) => {
      rises += model.promised.count(
        (number, held) => earlier.get(number) is some(was) and held > was
      )
      falls += model.promised.count(
        (number, held) => earlier.get(number) is some(was) and held < was
      )
      earlier = model.promised
    })
  }

  expect rises >= 10 and falls >= 10
}

test "the trips cancel a use on a later day than it was approved" {
  var cancellations = 0
  for seed in 0..50 {
    var earlier = List<Approval>()
    take_trip(u64(seed), (_, model) => {
      cancellations += earlier.count(
        approval => approval.day != model.today and not model.approvals.has(approval)
      )
      earlier = model.approvals
    })
  }

  expect cancellations >= 5
}
