{
  "name": "Pole resupply",
  "plan": {
    "capacity_liters": 200000,
    "storm_days": 7,
    "rates": {
      "liters_per_km": 20,
      "liters_per_tonne_km": 0.12,
      "camp_liters_per_day": 150,
      "storm_liters_per_day": 400,
      "heater_liters_per_hour": 6.5
    },
    "sleds": [
      {"name": "living quarters", "kg": 40000},
      {"name": "drill", "kg": 30000, "drop_at": "Glacier Top"}
    ],
    "start": {"name": "Coast", "is_refuge": true},
    "legs": [
      {"to": {"name": "Shelf Depot"}, "km": 500, "days": 7, "snow": "soft"},
      {"to": {"name": "Glacier Foot"}, "km": 520, "days": 7},
      {"to": {"name": "Glacier Top"}, "km": 130, "days": 3, "may_close": true},
      {"to": {"name": "Pole", "is_refuge": true}, "km": 500, "days": 8, "snow": "sastrugi"}
    ]
  }
}
