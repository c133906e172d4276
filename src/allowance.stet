// The fuel that's spare once the rest of the course and its reserves are paid for.
import json { Json }
import time
import ./events { Heading }
import ./forecast { Stop, can_deliver, deliverable, forecast, is_forecast }
import ./plan { Liters }
import ./safety { Course, is_safe_from, meets, rest_of }
import ./traverse { HeldUse, OnLeg, Traverse }

// `needed_liters` and `shortfall_liters` are none if not even full tanks would be enough.
pub data Allowance {
  position: Text,
  on_leg: OnLeg?,
  heading: Heading,
  is_safe: Bool,
  carried_liters: Liters,
  set_aside_liters: Int,
  needed_liters: Liters?,
  shortfall_liters: Int?,
  spare_liters: Liters,
  days_left: Int,
  daily_liters: Int,
  approved_today_liters: Int,
  left_today_liters: Int,
  storm_reserve_liters: Liters,
  delivery_liters: Liters,
  open_uses: List<HeldUse>,
  waypoints: List<Stop>,
}

pub Allowance is Json { writes_null = true }

pub fn allowance(traverse: Traverse, today: time.Date) -> Allowance {
  spec ahead = traverse.course()
  spec aboard = traverse.books.carried
  spec kept = ahead.storm + traverse.set_aside()
  claim result.is_safe == traverse.can_spare(ahead, 0)
  claim every liters: Int {
    if liters >= 1 {
      (liters <= result.spare_liters) == traverse.can_spare(ahead, liters)
    }
  }

  // Each open use is shown, and the fuel that's kept for it is never less than it would take now.
  claim result.open_uses.size == traverse.open_uses.size
  claim every i, shown in result.open_uses {
    open = traverse.open_uses[i]
    shown.liters >= traverse.liters_for(shown.use)
      and shown.liters == traverse.held_for(open)
      and (shown.number, shown.use, shown.approved_liters)
        == (open.number, open.use, open.approved_liters)
  }

  claim result.set_aside_liters == traverse.set_aside()
    and result.set_aside_liters == result.open_uses.sum(shown => shown.liters)

  // What's needed is the least that's safe, and the shortfall is what it takes to get to that.
  claim every liters: Int {
    if liters <= ahead.capacity {
      meets(liters, result.needed_liters) == is_safe_from(ahead, ahead.here, liters, kept)
    }
  }

  claim match (result.needed_liters, result.shortfall_liters) {
    (some(needed), some(short)) => if result.is_safe {
      short == 0
    } else {
      aboard + short == needed
    }
    (none, none) => true
    else => false
  }

  claim 0 <= result.left_today_liters <= result.spare_liters
  claim is_daily_share(result, ahead)
    and result.approved_today_liters == traverse.approved_on(today)
  claim is_forecast(result.waypoints, ahead, aboard, kept)
  claim result.is_safe == result.waypoints.all(stop => stop.is_safe)
  claim is_delivery(result.delivery_liters, traverse, traverse.free_fuel())

  course = traverse.course()
  (fuel, floor) = (traverse.books.carried, traverse.floor())
  needed = course.need_from(course.here, floor)

  // This can be less than `fuel - needed`, since spare fuel has to be hauled until it's burned.
  spare = course.lowest_from(course.here, fuel).map(lowest => max(lowest - floor, 0)) else 0
  days_left = max(tenths_left(course).ceil_div(10), 1)

  // Today's share is of what was spare before today's uses, so that taking it uses it up.
  approved_today = traverse.approved_on(today)
  is_safe = needed is some(least) and fuel >= least
  daily = if is_safe { (spare + approved_today) / days_left } else { 0 }

  Allowance {
    position: traverse.position(),
    on_leg: traverse.on_leg(),
    heading: traverse.heading,
    is_safe,
    carried_liters: traverse.books.carried,
    set_aside_liters: traverse.set_aside(),
    needed_liters: needed,
    shortfall_liters: needed.map(least => max(least - fuel, 0)),
    spare_liters: spare,
    days_left,
    daily_liters: daily,
    approved_today_liters: approved_today,
    left_today_liters: max(daily - approved_today, 0),
    storm_reserve_liters: course.storm,
    delivery_liters: delivery(traverse.heading, course, traverse.free_fuel()),
    open_uses: traverse.held_uses(),
    waypoints: forecast(course, fuel, floor),
  }
}

spec fn tenths_ahead(course: Course) -> Int {
  range_list(course.here, course.stretches.size).sum(at => rest_of(course, at).days.units)
}

fn tenths_left(course: Course) -> Int {
  claim result == tenths_ahead(course)

  var tenths = 0
  for at in course.here..course.stretches.size { tenths += course.drive_from(at).days.units }
  tenths
}

// The days left are the fewest whole days that cover the drives ahead. The daily allowance is the
// most that could be taken on each of them, counting what has been approved today.
spec fn is_daily_share(shown: Allowance, course: Course) -> Bool {
  tenths = tenths_ahead(course)
  (days, daily) = (shown.days_left, shown.daily_liters)
  to_share = if shown.is_safe { shown.spare_liters + shown.approved_today_liters } else { 0 }
  (days - 1) * 10 < max(tenths, 1) <= days * 10
    and daily * days <= to_share < (daily + 1) * days
    and shown.left_today_liters == max(daily - shown.approved_today_liters, 0)
}

// Whether `delivery` is the most that the convoy could hand over, if it had `aboard` now.
pub spec fn is_delivery(delivery: Int, traverse: Traverse, aboard: Int) -> Bool {
  every liters: Int {
    if liters >= 1 {
      (liters <= delivery)
        == (traverse.heading == :outbound and can_deliver(traverse.course(), aboard, liters))
    }
  }
}

// A convoy that's heading home has nothing more to deliver.
pub fn delivery(heading: Heading, course: Course, aboard: Int) -> Liters {
  proved require aboard <= course.capacity

  if heading == :homeward { 0 } else { deliverable(course, aboard) }
}
