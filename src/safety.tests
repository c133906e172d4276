import ./samples { sample_plan }

const storm = 500

// Legs of 100 km with no sleds, which each burn 1,100 L and 1 L for every 1,000 L aboard. `R` is a
// refuge and `.` isn't.
fn course_of(layout: Str, depots: [(Int, Liters)] = [], here: Size = 0) -> Course {
  stock = Map.of_pairs(copy depots)
  drive = Drive { km: 100, days: 2, snow_percent: 100 }
  Course {
    rates: sample_plan().rates,
    capacity: 10_000,
    storm,
    points: List.filled_by(layout.size, i => {
      Point { name: "{i}", is_refuge: layout[i] == 'R', depot: stock.get(i) else 0, sled_kg: 0 }
    }),
    stretches: List.filled(layout.size - 1, Stretch { drive }),
    here,
  }
}

test "a reserve is for the cheaper way to a refuge, and includes the storm days" {
  course = course_of("R...R")
  expect course.reserve_at(0, storm) == Reserve { liters: 500, way: :stay }
  expect course.reserve_at(1, storm) == Reserve { liters: 1_602, way: :back }
  expect course.reserve_at(2, storm) == Reserve { liters: 2_705, way: :back }  // A tie goes back.
  expect course.reserve_at(3, storm) == Reserve { liters: 1_602, way: :onward }
}

test "beyond the last refuge, the convoy needs the fuel to come all the way back" {
  expect course_of("R.R").need_from(0, storm) == 2_705
  expect course_of("R..").need_from(0, storm) == 4_914
}

test "a refuge beyond a leg that may close isn't counted on" {
  var course = course_of("R..R")
  expect course.need_from(0, storm) == 3_809
  course.stretches[2].may_close_onward = true
  expect course.reserve_at(2, storm) == Reserve { liters: 2_705, way: :back }
  expect course.need_from(0, storm) == 4_914
}

test "however much a depot holds, it doesn't pay for the drive to it" {
  expect course_of("R...R", [(2, each(2_205, 5_000_000))]).need_from(0, storm) == 2_705
  expect course_of("R...R", [(2, 2_204)]).need_from(0, storm) == 2_706
}

test "a depot that's loaded on the way out doesn't count again on the way back" {
  expect course_of("R..", [(1, 1_000)]).reserve_at(2, storm)?.liters == 2_705
  expect course_of("R..", [(1, 1_000)], here: 1).reserve_at(2, storm)?.liters == 1_704
}

test "a depot gives only what the tanks hold" {
  expect course_of("R........R", [(1, 5_000_000)]).need_from(0, storm) == 1_602
  expect course_of("R.........R", [(1, 5_000_000)]).need_from(0, storm) is none
}
