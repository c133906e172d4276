// Where every liter is. The books change only by posting a balanced line.
import server/store
import ./plan { Liters, max_liters }
import ./refusal { Refusal }

// Liters in each account: either the totals, or what one event adds to them. A positive
// `difference` is fuel that was measured to be missing.
pub data Line {
  supplied: Int = 0,
  carried: Int = 0,
  cached: Int = 0,
  burned: Int = 0,
  delivered: Int = 0,
  difference: Int = 0,
}

pub spec fn Line.is_balanced(self) -> Bool {
  @supplied == @carried + @cached + @burned + @delivered + @difference
}

pub fn Line.plus(self, other: Line) -> Line {
  Line {
    supplied: @supplied + other.supplied,
    carried: @carried + other.carried,
    cached: @cached + other.cached,
    burned: @burned + other.burned,
    delivered: @delivered + other.delivered,
    difference: @difference + other.difference,
  }
}

pub type Books {
  supplied: Int = 0,
  pub readonly carried: Liters = 0,
  pub readonly depots: Map<Text, Liters> = Map(),  // by waypoint
  burned: Int = 0,
  delivered: Int = 0,
  difference: Int = 0,
}
  claim @supplied == @carried + @depots.values().sum() + @burned + @delivered + @difference

pub Books is store.Row

pub fn Books.new() -> Books { Books {} }

pub fn Books.stock_at(self, waypoint: Str) -> Liters { @depots.get(waypoint) else 0 }

pub fn Books.totals(self) -> Line {
  claim result.is_balanced()
  claim result.carried == @carried and result.cached == @depots.values().sum()
  claim result.supplied == @supplied and result.burned == @burned and result.delivered == @delivered

  Line {
    supplied: @supplied,
    carried: @carried,
    cached: @depots.values().sum(),
    burned: @burned,
    delivered: @delivered,
    difference: @difference,
  }
}

// Adds a line to the books. What it caches goes into the depot at the waypoint `depot`.
pub fn Books.post(edit self, line: Line, depot: Str, capacity: Liters) {
  proved require line.is_balanced()
  claim succeeds
    == (0 <= old @carried + line.carried <= capacity
      and 0 <= (old self).stock_at(depot) + line.cached <= max_liters)
  claim if succeeds { @totals() == (old self).totals().plus(line) }
  claim if succeeds { @stock_at(depot) == (old self).stock_at(depot) + line.cached }
  claim every other: Text {
    if other != depot { @stock_at(other) == (old self).stock_at(other) }
  }

  claim if fails { identical(self, old self) }

  (carried, stock) = (@carried + line.carried, @stock_at(depot) + line.cached)
  if carried < 0 { fail Refusal.not_enough_aboard }
  if carried > capacity { fail Refusal.over_capacity }
  if stock < 0 { fail Refusal.not_enough_in_depot }
  if stock > max_liters { fail Refusal.depot_full }

  @supplied += line.supplied
  @carried = carried
  if stock == 0 { _ = @depots.swap_remove(depot) } else { @depots[depot] = stock }
  @burned += line.burned
  @delivered += line.delivered
  @difference += line.difference
}
