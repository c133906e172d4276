// What the crew can log. Fuel moves only by one of these events.
import json { Json }
import ./plan { Days, Km, Liters, Name, Snow, Tenths, max_liters }

pub type Event =
  | supply(Supply)
  | tank_level(TankLevel)
  | depot_level(DepotLevel)
  | pick_up(Transfer)
  | cache(Transfer)
  | burn(Burn)
  | delivery(Transfer)
  | arrival(Arrival)
  | progress(Progress)
  | snow(SnowReport)
  | sled(SledReport)
  | turn(Turn)
  | heating(Heating)
  | detour(Detour)
  | use_burned(UseBurned)
  | use_canceled(UseCanceled)
  | reversal(Reversal)

pub Event is Json { tag = :member("type") }

pub type Amount = Int where 1 <= it <= max_liters

// New fuel, which goes into the tanks, or into the depot at the waypoint that's named.
pub data Supply { liters: Amount, depot: Name? = none }

pub data TankLevel { liters: Liters }
pub data DepotLevel { depot: Name, liters: Liters }

// Fuel that's moved where the convoy stands.
pub data Transfer { liters: Amount }

// Fuel that had to be burned outside the plan's legs.
pub data Burn { liters: Amount, reason: BurnReason }
pub type BurnReason = storm | camp | recovery

pub data Arrival { waypoint: Name, tank_liters: Liters? = none }

// A leg is known by the waypoint that it leads to in the plan, whichever way it's driven.
pub data SnowReport { leg_to: Name, snow: Snow }

// `km` is from the leg's start in the plan, whatever the heading. Only that leg's length limits it.
pub data Progress { leg_to: Name, km: KmAlong, tank_liters: Liters? = none }
pub type KmAlong = Int where it >= 1

pub data SledReport { name: Name, is_hitched: Bool }

pub data Turn { heading: Heading }
pub type Heading = outbound | homeward

// An optional use of fuel. It's written just like the event that approves it.
pub type Use = heating(Heating) | detour(Detour)
pub Use is Json { tag = :member("type") }

pub type Hours = Tenths where 0.1 <= it <= 2_400
pub data Heating { hours: Hours }

// The extra distance and time, there and back.
pub data Detour { km: Km, snow: Snow, days: Days = 0 }

// `use` is the number of the event that approved it. `liters` is for when it took more or less.
pub data UseBurned { use: Int, liters: Amount? = none }
pub data UseCanceled { use: Int }

// `entry` is the number of the supply, burn or delivery that was mistyped.
pub data Reversal { entry: Int }
