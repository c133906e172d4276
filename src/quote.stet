// What a detour or extra heating would cost, for a leader who hasn't decided yet.
import json { Json }
import time
import ./allowance { allowance, delivery, is_delivery }
import ./events { Use }
import ./forecast { a_use_costs_at_most_itself, forecast, safe_means_safe_at_each }
import ./plan { Liters }
import ./safety { is_safe_from, safety_outlasts_loss }
import ./traverse { Traverse }

// The delivery is for a use that's burned before the convoy drives on. It may lose less than the
// use burns, since fuel that's gone isn't hauled, and a depot may refill the tanks.
pub data Quote {
  liters: Int,
  is_safe: Bool,
  first_unsafe_waypoint: Text?,
  is_within_today: Bool,
  takes_from_delivery_liters: Int,
  delivery_after_liters: Liters,
}

pub Quote is Json { writes_null = true }

pub fn quote(traverse: Traverse, use: Use, today: time.Date) -> Quote {
  spec ahead = traverse.course()
  claim result.liters == traverse.liters_for(use)
  claim result.is_safe == traverse.can_spare(ahead, result.liters)
  claim result.is_safe == (result.first_unsafe_waypoint is none)
  claim if result.is_within_today { result.is_safe }

  // What it takes is the difference between the most that can be delivered without it and with it.
  spec after = result.delivery_after_liters
  claim is_delivery(after, traverse, traverse.free_fuel() - result.liters)
  claim is_delivery(after + result.takes_from_delivery_liters, traverse, traverse.free_fuel())

  // A use never seems to add to the delivery, and a safe one takes no more than it burns.
  claim result.takes_from_delivery_liters >= 0
  claim if result.is_safe { result.takes_from_delivery_liters <= result.liters }

  liters = traverse.liters_for(use)
  without = allowance(traverse, today)
  course = traverse.course()
  (carried, floor) = (traverse.books.carried, traverse.floor() + liters)
  stops = forecast(course, carried, floor)
  left = traverse.free_fuel() - liters
  delivery_after = delivery(traverse.heading, course, left)

  prove if liters <= without.spare_liters {
    is_safe_from(ahead, ahead.here, left, ahead.storm)
  } by {
    safety_outlasts_loss(ahead, ahead.here, carried, floor, left, ahead.storm)
  }

  proof safe_means_safe_at_each(ahead, ahead.here, left, ahead.storm)
  proof a_use_costs_at_most_itself(ahead, ahead.stretches.size, traverse.free_fuel(), left)
  Quote {
    liters,
    is_safe: liters <= without.spare_liters,
    first_unsafe_waypoint: stops.first_where(stop => not stop.is_safe)?.name,
    is_within_today: liters <= without.left_today_liters,
    takes_from_delivery_liters: without.delivery_liters - delivery_after,
    delivery_after_liters: delivery_after,
  }
}
