// What a convoy that follows its course will have at each waypoint, and what it can deliver.
import ./burn { burn }
import ./plan { Liters }
import ./safety { Course, Way }

// One waypoint of a forecast. The fuel is none if the convoy would run dry before it got there, and
// the reserve is none if not even full tanks would reach a refuge.
pub data Stop {
  name: Text,
  fuel: Fuel?,
  reserve_liters: Liters?,
  way_to_refuge: Way?,
  is_safe: Bool,
}

pub data Fuel { burned: Int = 0, on_arrival: Liters, from_depot: Liters = 0, on_leaving: Liters }

// The first stop is where the convoy stands, with `aboard`. A depot there counts once it's loaded.
pub fn forecast(course: Course, aboard: Int) -> List<Stop> {
  var stops = List<Stop>()
  var fuel = Liters.of(aboard).map(liters => Fuel { on_arrival: liters, on_leaving: liters })
  for at in course.here..course.points.size {
    reserve = course.reserve_at(at)
    stops.push(Stop {
      name: course.points[at].name,
      fuel,
      reserve_liters: reserve?.liters,
      way_to_refuge: reserve?.way,
      is_safe: fuel is some(has)
        and reserve is some(needs)
        and has.on_arrival >= course.storm
        and has.on_leaving >= needs.liters,
    })

    if at < course.stretches.size and fuel is some(has) {
      fuel = drive_on(course, at, has.on_leaving)
    }
  }

  stops
}

fn drive_on(course: Course, from: Int, aboard: Liters) -> Fuel? {
  burned = burn(course.rates, course.stretches[from].drive, course.points[from].sled_kg, aboard)
  on_arrival = try Liters.of(aboard - burned)
  on_leaving = min(on_arrival + course.points[from + 1].depot, course.capacity)
  Fuel { burned, on_arrival, from_depot: on_leaving - on_arrival, on_leaving }
}

// How much of what it hauls to this stop the convoy could hand over, and still hold its reserve.
pub fn Stop.deliverable(self) -> Liters {
  fuel = @fuel else return 0
  reserve = @reserve_liters else return 0
  max(min(fuel.on_arrival, fuel.on_leaving - reserve), 0)
}
