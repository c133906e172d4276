// Random trips, in which the fuel is tight enough that a convoy is often safe and often not.
import random { Rng }
import ./allowance { allowance }
import ./books { Line }
import ./events {
  Arrival, Burn, DepotLevel, Detour, Event, Heating, SledReport, SnowReport, Supply, TankLevel,
  Transfer, Turn, UseBurned, UseCanceled,
}
import ./model { Model }
import ./plan { Leg, Plan, Rates, Sled, Snow, Tenths, Waypoint }
import ./samples { sample_plan, today }
import ./traverse { Traverse }

fn any_snow(edit rng: Rng) -> Snow { Snow.all[rng.below(Snow.all.size)] }

fn any_plan(edit rng: Rng) -> Plan {
  size = 1 + rng.below(6)
  sure_refuge = rng.below(size + 1)
  waypoints = List.filled_by(size + 1, i => Waypoint {
    name: "{i}",
    is_refuge: i == sure_refuge or rng.below(3) == 0,
  })

  Plan {
    capacity_liters: 4_000 + rng.below(12_000),
    storm_days: rng.below(6),
    rates: Rates { ..sample_plan().rates, liters_per_tonne_km: 0.1, fuel_kg_per_liter: 0.82 },
    sleds: List.filled_by(2, i => Sled {
      name: "{i}",
      kg: rng.below(60_000),
      drop_at: "{rng.below(size + 1)}",
    }),
    start: waypoints[0],
    legs: waypoints[1..].map(to => Leg {
      to,
      km: 1 + rng.below(100),
      days: Tenths.units(rng.below(30)),
      snow: any_snow(edit rng),
      may_close: rng.below(4) == 0,
    }),
  }
}

fn any_event(edit rng: Rng, model: Model, number: Int) -> Event {
  (legs, liters) = (model.plan.legs.size, 1 + rng.below(3_000))
  waypoint = "{rng.below(legs + 1)}"
  use = rng.choice(model.promised.keys() + [number]) else panic("it isn't empty")
  match rng.below(18) {
    0 => :supply(Supply { liters })
    1 | 2 => :supply(Supply { liters, depot: waypoint })
    3 => :tank_level(TankLevel { liters: liters * 4 })
    4 => :depot_level(DepotLevel { depot: waypoint, liters: liters / 1_000 * 1_000 })
    5 => :pick_up(Transfer { liters })
    6 => :cache(Transfer { liters })
    7 => :burn(Burn { liters, reason: :storm })
    8 => :delivery(Transfer { liters })
    9 => :arrival(Arrival { waypoint: "{min(model.at + 1, legs)}" })
    10 => :arrival(Arrival { waypoint, tank_liters: liters * 3 })
    11 => :snow(SnowReport { leg_to: "{1 + rng.below(legs)}", snow: any_snow(edit rng) })
    12 => :sled(SledReport { name: "{rng.below(2)}", is_hitched: rng.below(2) == 0 })
    13 => :turn(Turn { heading: if rng.below(2) == 0 { :outbound } else { :homeward } })
    14 => :heating(Heating { hours: Tenths.units(liters * 2) })
    15 => :detour(Detour { km: 1 + rng.below(80), snow: any_snow(edit rng), days: 0.5 })
    16 => :use_burned(UseBurned { use, liters: if rng.below(2) == 0 { none } else { liters } })
    else => :use_canceled(UseCanceled { use })
  }
}

fn accepts(edit traverse: Traverse, event: Event, number: Int) -> Bool {
  _ = traverse.apply(event, number, today) catch _ { return false }
  true
}

// Sets out with full tanks, and calls `check` after each of 40 random events.
fn take_trip(seed: u64, check: fn(Traverse, Model)) {
  var rng = random.new(seed)
  plan = any_plan(edit rng)
  var traverse = Traverse.new(plan), model = Model.new(plan)
  for number in 0..40 {
    fill_up = Event.supply(Supply { liters: plan.capacity_liters })
    event = if number == 0 { fill_up } else { any_event(edit rng, model, number) }
    expect accepts(edit traverse, event, number) == model.log(event, number)
    check(traverse, model)
  }
}

test "the books agree with a plain convoy's" (seed: u64) {
  take_trip(seed, (traverse, model) => {
    cached = model.depots.sum()
    expect traverse.books.totals() == Line {
      supplied: model.supplied,
      carried: model.tanks,
      cached,
      burned: model.burned,
      delivered: model.delivered,
      difference: model.supplied - model.tanks - cached - model.burned - model.delivered,
    }
  })
}

test "the spare fuel is the most that a plain convoy can do without" (seed: u64) {
  take_trip(seed, (traverse, model) => {
    shown = allowance(traverse, today)
    expect shown.is_safe == model.can_spare(0)
    expect shown.is_safe == model.can_spare(shown.spare_liters)
    expect not model.can_spare(shown.spare_liters + 1)
    expect shown.is_safe == shown.waypoints.all(stop => stop.is_safe)
  })
}

test "a crew that burns all its spare fuel, and then follows the forecast, stays safe" (seed: u64) {
  take_trip(seed, (start, _) => {
    if not allowance(start, today).is_safe { return }

    var traverse = copy start
    for open in start.open_uses {
      expect accepts(edit traverse, :use_burned(UseBurned { use: open.number }), 0)
    }

    spare = allowance(traverse, today).spare_liters
    if spare > 0 {
      expect accepts(edit traverse, :burn(Burn { liters: spare, reason: :camp }), 0)
    }

    promised = allowance(traverse, today)
    for stop in promised.waypoints[1..] {
      fuel = stop.fuel else panic("a safe convoy gets there")
      expect accepts(edit traverse, :arrival(Arrival { waypoint: stop.name }), 0)
      expect traverse.books.carried == fuel.on_arrival
      if fuel.from_depot > 0 {
        expect accepts(edit traverse, :pick_up(Transfer { liters: fuel.from_depot }), 0)
      }

      for sled in start.plan.sleds.filter(sled => sled.drop_at == stop.name) {
        expect accepts(edit traverse, :sled(SledReport { name: sled.name, is_hitched: false }), 0)
      }

      expect allowance(traverse, today).is_safe
    }

    if promised.delivery_liters > 0 {
      expect accepts(edit traverse, :delivery(Transfer { liters: promised.delivery_liters }), 0)
      expect allowance(traverse, today).is_safe
    }
  })
}

test "the trips reach safe and unsafe states, in both directions" {
  var seen = Map<(Bool, Int), Int>()
  for seed in 0..50 {
    take_trip(u64(seed), (_, model) => seen.increment((model.can_spare(0), model.step)))
  }

  expect seen.size == 4 and seen.all((_, count) => count >= 100)
}
