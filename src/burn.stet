// How much fuel one drive takes. The fuel is part of the load, so a convoy burns less as it goes.
import ./plan { Days, Km, Liters, Percent, Rates, Tenths, max_sled_kg, max_sleds }

// The weight of all the sleds that are hitched.
pub type Kg = Int where 0 <= it <= max_sleds * max_sled_kg

// A leg, a part of one or a detour, on the snow that it's expected to have.
pub data Drive { km: Km, days: Days, snow_percent: Percent }

// The part of a leg between two of its km, whichever way it's driven. The days are rounded at each
// km and not for each part, so that the parts' days add up to the leg's.
pub fn Drive.between(self, from: Size, to: Size) -> Drive {
  require from != to and max(from, to) <= @km
  claim result.km == (to - from).abs() and result.snow_percent == @snow_percent
  claim result.days.units == (tenths_up_to(self, to) - tenths_up_to(self, from)).abs()
  claim if result.km == @km { result == self }

  (near, far) = (min(from, to), max(from, to))
  tenths = @days.units * far / @km - @days.units * near / @km
  Drive { ..self, km: far - near, days: Tenths.units(tenths) }
}

spec fn tenths_up_to(leg: Drive, km: Int) -> Int { (leg.days.units * km).floor_div(leg.km) }

// The rates' decimal places and the percentage together make this many parts to a liter.
const parts_per_liter = 100_000_000_000

// README.md's formula, in parts of a liter. The whole drive is charged at the starting weight.
pub spec fn exact_burn(rates: Rates, drive: Drive, sled_kg: Int, fuel: Int) -> Int {
  grams = sled_kg * 1_000 + fuel * rates.fuel_kg_per_liter.units
  per_km = rates.liters_per_km.units * 1_000_000 + rates.liters_per_tonne_km.units * grams
  camp = drive.days.units * rates.camp_liters_per_day * 10_000_000_000
  drive.km * drive.snow_percent * per_km + camp
}

// What's aboard after a drive that began with `fuel`. It's negative if the convoy runs dry.
pub spec fn fuel_after(rates: Rates, drive: Drive, sled_kg: Int, fuel: Int) -> Int {
  fuel - exact_burn(rates, drive, sled_kg, fuel).ceil_div(100_000_000_000)
}

// A drive burns `fixed` parts of a liter, and `per_liter` more for each liter that's aboard.
data Cost { fixed: Int, per_liter: Int }

fn cost_of(rates: Rates, drive: Drive, sled_kg: Kg) -> Cost {
  effort = drive.km * drive.snow_percent
  per_gram = effort * rates.liters_per_tonne_km.units
  tractors = effort * rates.liters_per_km.units * 1_000_000
  camp = drive.days.units * rates.camp_liters_per_day * (parts_per_liter / 10)
  Cost {
    fixed: tractors + camp + per_gram * sled_kg * 1_000,
    per_liter: per_gram * rates.fuel_kg_per_liter.units,
  }
}

// The liters that a drive takes, rounded up.
pub fn burn(rates: Rates, drive: Drive, sled_kg: Kg, fuel: Liters) -> Int {
  claim fuel - result == fuel_after(rates, drive, sled_kg, fuel)
  claim result >= 1  // No drive is free.

  cost = cost_of(rates, drive, sled_kg)
  (cost.fixed + cost.per_liter * fuel).ceil_div(parts_per_liter)
}

// The least fuel to set out with so as to arrive with `wanted`. It's none if each liter takes a
// liter or more to haul that far.
pub fn fuel_to_arrive_with(rates: Rates, drive: Drive, sled_kg: Kg, wanted: Liters) -> Int? {
  claim if result is some(least) { least > wanted }
  claim every fuel: Int {
    if fuel >= 0 {
      (fuel_after(rates, drive, sled_kg, fuel) >= wanted)
        == (result is some(least) and fuel >= least)
    }
  }

  cost = cost_of(rates, drive, sled_kg)
  if cost.per_liter >= parts_per_liter { return none }
  (cost.fixed + wanted * parts_per_liter).ceil_div(parts_per_liter - cost.per_liter)
}
