import ./samples { sample_plan }

const leg = Drive { km: 100, days: 2, snow_percent: 100 }

test "a leg takes less as the load lightens" {
  rates = sample_plan().rates
  expect burn(rates, leg, 100_000, 10_000) == 1_210
  expect burn(rates, leg, 100_000, 5_000) == 1_205
  expect burn(rates, leg, 0, 5_000) == 1_105
}

test "snow slows the driving, and leaves the camp's burn alone" {
  expect burn(sample_plan().rates, Drive { ..leg, snow_percent: 200 }, 0, 5_000) == 2_110
}

test "part of a liter counts as a whole one" {
  expect burn(sample_plan().rates, leg, 0, 5_001) == 1_106
}

test "the fuel to set out with includes what it takes to haul that fuel" {
  expect fuel_to_arrive_with(sample_plan().rates, leg, 0, 3_895) == 5_000
}

test "the largest drive is worked out, and no amount of fuel is enough for it" {
  rates = Rates {
    ..sample_plan().rates,
    liters_per_km: 1_000,
    liters_per_tonne_km: 1,
    camp_liters_per_day: 10_000,
  }

  drive = Drive { km: 1_000, days: 100, snow_percent: 400 }
  expect burn(rates, drive, 10_000_000, 5_000_000) == 65_000_000
  expect fuel_to_arrive_with(rates, drive, 10_000_000, 0) is none
}

test "a part's days are the difference between the rounded days at its ends" {
  whole = Drive { km: 500, days: 7, snow_percent: 150 }
  expect whole.between(0, 75) == Drive { km: 75, days: 1, snow_percent: 150 }
  expect whole.between(75, 150).days == 1.1 and whole.between(1, 2).days == 0
  expect whole.between(150, 75) == whole.between(75, 150)
  expect whole.between(500, 0) == whole
}
