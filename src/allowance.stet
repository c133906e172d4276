// The fuel that's spare once the rest of the course and its reserves are paid for.
import json { Json }
import time
import ./events { Heading }
import ./forecast { Stop, can_deliver, forecast, is_forecast }
import ./plan { Liters }
import ./safety { is_safe_from }
import ./traverse { OpenUse, Traverse }

// `needed_liters` and `shortfall_liters` are none if not even full tanks would be enough.
pub data Allowance {
  position: Text,
  heading: Heading,
  is_safe: Bool,
  carried_liters: Liters,
  set_aside_liters: Int,
  needed_liters: Liters?,
  shortfall_liters: Int?,
  spare_liters: Liters,
  days_left: Int,
  daily_liters: Int,
  approved_today_liters: Int,
  left_today_liters: Int,
  storm_reserve_liters: Liters,
  delivery_liters: Liters,
  open_uses: List<OpenUse>,
  waypoints: List<Stop>,
}

pub Allowance is Json { writes_null = true }

pub fn allowance(traverse: Traverse, today: time.Date) -> Allowance {
  spec ahead = traverse.course()
  spec aboard = traverse.free_fuel()
  claim result.is_safe == is_safe_from(ahead, ahead.here, aboard)
  claim every liters: Int {
    if liters >= 1 {
      (liters <= result.spare_liters) == is_safe_from(ahead, ahead.here, aboard - liters)
    }
  }

  claim 0 <= result.left_today_liters <= result.spare_liters
  claim is_forecast(result.waypoints, ahead, aboard)
  claim result.is_safe == result.waypoints.all(stop => stop.is_safe)
  claim is_delivery(result.delivery_liters, traverse, aboard)

  course = traverse.course()
  fuel = traverse.free_fuel()
  needed = course.need_from(course.here)
  spare = needed.map(least => max(fuel - least, 0)) else 0
  tenths = course.stretches[course.here..].sum(stretch => stretch.drive.days.units)
  days_left = max(tenths.ceil_div(10), 1)

  // Today's share is of what was spare before today's uses, so that taking it uses it up.
  approved_today = traverse.approved_on(today)
  is_safe = needed is some(least) and fuel >= least
  daily = if is_safe { (spare + approved_today) / days_left } else { 0 }

  stops = forecast(course, fuel)
  Allowance {
    position: traverse.position(),
    heading: traverse.heading,
    is_safe,
    carried_liters: traverse.books.carried,
    set_aside_liters: traverse.set_aside(),
    needed_liters: needed,
    shortfall_liters: needed.map(least => max(least - fuel, 0)),
    spare_liters: spare,
    days_left,
    daily_liters: daily,
    approved_today_liters: approved_today,
    left_today_liters: max(daily - approved_today, 0),
    storm_reserve_liters: course.storm,
    delivery_liters: delivery(traverse, stops),
    open_uses: traverse.open_uses,
    waypoints: stops,
  }
}

// Whether `delivery` is the most that the convoy could hand over, if it had `aboard` now.
pub spec fn is_delivery(delivery: Int, traverse: Traverse, aboard: Int) -> Bool {
  every liters: Int {
    if liters >= 1 {
      (liters <= delivery)
        == (traverse.heading == :outbound and can_deliver(traverse.course(), aboard, liters))
    }
  }
}

// A convoy that's heading home has nothing more to deliver.
pub fn delivery(traverse: Traverse, stops: [Stop]) -> Liters {
  if traverse.heading == :homeward { 0 } else { stops[stops.size - 1].deliverable() }
}
