// What a detour or extra heating would cost, for a leader who hasn't decided yet.
import json { Json }
import time
import ./allowance { allowance, delivery }
import ./events { Use }
import ./forecast { forecast }
import ./plan { Liters }
import ./safety { is_safe_from }
import ./traverse { Traverse }

// The delivery may lose less than the use burns, since fuel that's gone isn't hauled, and a depot
// may refill the tanks.
pub data Quote {
  liters: Int,
  is_safe: Bool,
  first_unsafe_waypoint: Text?,
  is_within_today: Bool,
  takes_from_delivery_liters: Int,
  delivery_after_liters: Liters,
}

pub Quote is Json { writes_null = true }

pub fn quote(traverse: Traverse, use: Use, today: time.Date) -> Quote {
  spec ahead = traverse.course()
  claim result.liters == traverse.liters_for(use)
  claim result.is_safe == is_safe_from(ahead, ahead.here, traverse.free_fuel() - result.liters)
  claim result.is_safe == (result.first_unsafe_waypoint is none)
  claim if result.is_within_today { result.is_safe }

  liters = traverse.liters_for(use)
  without = allowance(traverse, today)
  stops = forecast(traverse.course(), traverse.free_fuel() - liters)
  delivery_after = delivery(traverse, stops)
  Quote {
    liters,
    is_safe: liters <= without.spare_liters,
    first_unsafe_waypoint: stops.first_where(stop => not stop.is_safe)?.name,
    is_within_today: liters <= without.left_today_liters,
    takes_from_delivery_liters: without.delivery_liters - delivery_after,
    delivery_after_liters: delivery_after,
  }
}
