// What planners enter: the route, the sleds and the burn rates. A plan holds no amounts of fuel,
// so changing one can't make or lose a liter.
//
// The ranges are far beyond any real convoy's, and keep the burn formula exact in an Int.
import json { Json }

pub const max_liters = 5_000_000
pub const max_sleds = 100
pub const max_sled_kg = 100_000

pub type Name = Text
  where not it.is_blank() and it.char_count() <= 60, "must have 1 to 60 characters"

pub type Liters = Int where 0 <= it <= max_liters
pub type Km = Int where 1 <= it <= 1_000
pub type Tenths = Decimal(1)
pub type Days = Tenths where 0 <= it <= 100

pub type Thousandths = Decimal(3)
pub type Rate = Thousandths where 0.001 <= it <= 1_000
pub type SmallRate = Thousandths where 0.001 <= it <= 1
pub type DailyLiters = Int where 0 <= it <= 10_000
pub type Percent = Int where 1 <= it <= 400

pub type Snow = firm | sastrugi | soft | deep

// How much fuel driving takes on each kind of snow, as a percentage of the rates.
pub data SnowPercents {
  firm: Percent = 100,
  sastrugi: Percent = 120,
  soft: Percent = 150,
  deep: Percent = 200,
}

// These are for the whole convoy. `liters_per_km` moves the tractors with nothing behind them.
pub data Rates {
  liters_per_km: Rate,
  liters_per_tonne_km: SmallRate,
  camp_liters_per_day: DailyLiters,
  storm_liters_per_day: DailyLiters,
  heater_liters_per_hour: Rate,
  fuel_kg_per_liter: SmallRate = 0.82,
  snow_percent: SnowPercents = SnowPercents {},
}

pub fn Rates.percent_on(self, snow: Snow) -> Percent {
  match snow {
    :firm => @snow_percent.firm
    :sastrugi => @snow_percent.sastrugi
    :soft => @snow_percent.soft
    :deep => @snow_percent.deep
  }
}

pub data Waypoint { name: Name, is_refuge: Bool = false }

// A leg that `may_close`, as in a crevasse field, isn't counted on as the way to a refuge in the
// outbound direction. Toward the start it is, since the convoy has crossed it by then.
pub data Leg { to: Waypoint, km: Km, days: Days, snow: Snow = :firm, may_close: Bool = false }

pub type SledKg = Int where 0 <= it <= max_sled_kg

// `kg` is the sled and its cargo, without any of the fuel that's in the books.
pub data Sled { name: Name, kg: SledKg, drop_at: Name? = none }

pub type Legs = List<Leg> where 1 <= it.size <= 500
pub type Sleds = List<Sled> where it.size <= max_sleds
pub type StormDays = Int where 0 <= it <= 100

pub data Plan {
  capacity_liters: Liters,
  storm_days: StormDays,
  rates: Rates,
  sleds: Sleds = [],
  start: Waypoint,
  legs: Legs,
}

pub Plan is Json

// Waypoints are numbered from 0, the start, to `legs.size`, the destination.
pub fn Plan.waypoint(self, index: Int) -> read Waypoint {
  require 0 <= index <= @legs.size
  claim result == ([@start] + @legs.map(leg => leg.to))[index]

  if index == 0 { @start } else { @legs[index - 1].to }
}

// Depots are known by name, so a name that came twice would have its depot counted twice.
pub spec fn Plan.has_distinct_waypoints(self) -> Bool {
  every j in 0..@legs.size {
    @legs[j].to.name != @start.name and every i in 0..j { @legs[i].to.name != @legs[j].to.name }
  }
}

pub fn Plan.index_of(self, name: Str) -> Int? {
  claim if result is some(index) { 0 <= index <= @legs.size and @waypoint(index).name == name }
  claim if result is none {
    every i in 0..=@legs.size { @waypoint(i).name != name }
  }

  if @start.name == name { return 0 }
  (try @legs.find_where(leg => leg.to.name == name)) + 1
}

pub fn Plan.storm_liters(self) -> Liters { @storm_days * @rates.storm_liters_per_day }

pub type Flaw = repeated_waypoint | repeated_sled | no_refuge | sled_dropped_off_route

// Returns why this plan can't be used, or none if it can.
pub fn Plan.flaw(self) -> Flaw? {
  claim (result == :repeated_waypoint) == not @has_distinct_waypoints()

  names = Set.of(@legs.map(leg => leg.to.name))
  if names.size < @legs.size or names.has(@start.name) { return :repeated_waypoint }
  if Set.of(@sleds.map(sled => sled.name)).size < @sleds.size { return :repeated_sled }
  if not @start.is_refuge and not @legs.any(leg => leg.to.is_refuge) { return :no_refuge }

  for sled in @sleds {
    if sled.drop_at is some(name) and @index_of(name) is none { return :sled_dropped_off_route }
  }

  none
}
