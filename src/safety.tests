import ./samples { sample_plan }

const storm = 500

// Legs of 100 km with no sleds, which each burn 1,100 L and 1 L for every 1,000 L aboard. `R` is a
// refuge and `.` isn't.
fn course_of(layout: Str, depots: [(Int, Liters)] = [], here: Size = 0) -> Course {
  stock = Map.of_pairs(copy depots)
  drive = Drive { km: 100, days: 2, snow_percent: 100 }
  Course {
    rates: sample_plan().rates,
    capacity: 10_000,
    storm,
    points: List.filled_by(layout.size, i => {
      Point { name: "{i}", is_refuge: layout[i] == 'R', depot: stock.get(i) else 0, sled_kg: 0 }
    }),
    stretches: List.filled(layout.size - 1, Stretch { drive }),
    here,
  }
}

test "a reserve is for the cheaper way to a refuge, and includes the storm days" {
  course = course_of("R...R")
  expect course.reserve_at(0, storm) == Reserve { liters: 500, way: :stay }
  expect course.reserve_at(1, storm) == Reserve { liters: 1_602, way: :back }
  expect course.reserve_at(2, storm) == Reserve { liters: 2_705, way: :back }  // A tie goes back.
  expect course.reserve_at(3, storm) == Reserve { liters: 1_602, way: :onward }
}

test "beyond the last refuge, the convoy needs the fuel to come all the way back" {
  expect course_of("R.R").need_from(0, storm) == 2_705
  expect course_of("R..").need_from(0, storm) == 4_914
}

test "a refuge beyond a leg that may close isn't counted on" {
  var course = course_of("R..R")
  expect course.need_from(0, storm) == 3_809
  course.stretches[2].may_close_onward = true
  expect course.reserve_at(2, storm) == Reserve { liters: 2_705, way: :back }
  expect course.need_from(0, storm) == 4_914
}

test "however much a depot holds, it doesn't pay for the drive to it" {
  expect course_of("R...R", [(2, each(2_205, 5_000_000))]).need_from(0, storm) == 2_705
  expect course_of("R...R", [(2, 2_204)]).need_from(0, storm) == 2_706
}

test "a depot that's loaded on the way out doesn't count again on the way back" {
  expect course_of("R..", [(1, 1_000)]).reserve_at(2, storm)?.liters == 2_705
  expect course_of("R..", [(1, 1_000)], here: 1).reserve_at(2, storm)?.liters == 1_704
}

test "a depot gives only what the tanks hold" {
  expect course_of("R........R", [(1, 5_000_000)]).need_from(0, storm) == 1_602
  expect course_of("R.........R", [(1, 5_000_000)]).need_from(0, storm) is none
}

test "the depot beside the convoy pays for the way back, but for neither the storm nor the way on" {
  expect course_of("R..", [(1, 1_000)], here: 1).reserve_at(1, storm)?.liters == 1_602 - 1_000
  expect course_of("R..R", [(2, 1_000)], here: 2).reserve_at(2, storm)
    == Reserve { liters: 1_602, way: :onward }

  course = course_of("R.", [(1, 5_000_000)], here: 1)
  expect course.reserve_at(1, storm) == Reserve { liters: storm, way: :back }
  expect course.lowest_from(1, 499) == 499
}

test "the depot beside the convoy gives only what the tanks hold" {
  expect course_of("R........", [(8, 5_000_000)], here: 8).need_from(8, storm) == storm
  expect course_of("R.........", [(9, 5_000_000)], here: 9).need_from(9, storm) is none
}

// The same course, for a convoy that's `km` along stretch `here`. Neither part has a day in camp.
fn partway_on(layout: Str, here: Size, km: Int, depots: [(Int, Liters)] = []) -> Course {
  behind = Drive { km, days: 0, snow_percent: 100 }
  partway = Partway { name: "partway", behind, ahead: Drive { ..behind, km: 100 - km } }
  Course { ..course_of(layout, depots, here), partway }
}

test "partway along a stretch, the reserve is for the lesser way, even just outside a refuge" {
  expect partway_on("RR", 0, 1).reserve_at(0, storm) == Reserve { liters: 511, way: :back }
  expect partway_on("RR", 0, 50).reserve_at(0, storm) == Reserve { liters: 1_001, way: :back }
  expect partway_on("RR", 0, 51).reserve_at(0, storm) == Reserve { liters: 991, way: :onward }
}

test "the way onward may be to a depot that pays for the retreat, but not for the drive to it" {
  course = partway_on("R.", 0, 90, [(1, each(1_102, 5_000_000))])
  expect course.reserve_at(0, storm) == Reserve { liters: 601, way: :onward }
  expect course.need_from(0, storm) == 601
  expect course.lowest_from(0, 601) == storm and course.lowest_from(0, 100) is none
  expect partway_on("R.", 0, 90, [(1, 1_101)]).need_from(0, storm) == 602
}

test "the depot behind counts for a retreat, once the convoy has driven back to it" {
  course = partway_on("R..", 1, 10, [(1, 5_000_000)])
  expect course.reserve_at(1, storm) == Reserve { liters: 601, way: :back }
}

test "a retreat from a point ahead drives the convoy's stretch whole" {
  expect partway_on("R..", 0, each(1, 99)).reserve_at(1, storm)?.liters == 1_602
}

test "a way that may close isn't counted on, however little of it is left" {
  var outbound = partway_on("RR", 0, 99), homeward = partway_on("RR", 0, 1)
  outbound.stretches[0].may_close_onward = true
  expect outbound.reserve_at(0, storm) == Reserve { liters: 1_492, way: :back }
  expect outbound.need_from(0, storm) == 1_492 and outbound.lowest_from(0, 1_492) == storm

  homeward.stretches[0].may_close_back = true
  expect homeward.reserve_at(0, storm) == Reserve { liters: 1_492, way: :onward }
}
