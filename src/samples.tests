// The plans that the other tests share. The sample's numbers can be followed by hand.
import json { Json }
import time
import ./plan { Plan }

// Coast -100 km- Shelf -100 km- Glacier -100 km- Pole, with a refuge at each end. A leg burns
// 1,000 L for the tractors, 100 L in camp, 100 L for the sled while it's hitched, and 1 L for each
// 1,000 L aboard. The storm reserve is 500 L.
pub const plan_json = """
  \{"capacity_liters": 10000, "storm_days": 5,
   "rates": \{"liters_per_km": 10, "liters_per_tonne_km": 0.01, "fuel_kg_per_liter": 1,
     "camp_liters_per_day": 50, "storm_liters_per_day": 100, "heater_liters_per_hour": 2.5},
   "sleds": [\{"name": "drill", "kg": 100000, "drop_at": "Glacier"}],
   "start": \{"name": "Coast", "is_refuge": true},
   "legs": [
     \{"to": \{"name": "Shelf"}, "km": 100, "days": 2},
     \{"to": \{"name": "Glacier"}, "km": 100, "days": 2},
     \{"to": \{"name": "Pole", "is_refuge": true}, "km": 100, "days": 2}]}
  """

pub fn sample_plan() -> Plan {
  json.try_decode<Plan>(plan_json) else panic("the sample is a plan")
}

const example_json: Str = embed "../example/traverse.json"
data Example is Json { plan: Plan }

pub fn example_plan() -> Plan {
  json.try_decode<Example>(example_json)?.plan else panic("the example has a plan")
}

pub const today = time.date(Moment.epoch())
