// The events that move or measure fuel without a drive. Each method returns the line that it posts,
// and negative `liters` move the fuel the other way.
part of traverse

fn Traverse.post_supply(edit self, liters: Int, depot: Name?) -> Line {
  match depot {
    some(waypoint) => @post_at(waypoint, Line { supplied: liters, cached: liters })
    none => @post(Line { supplied: liters, carried: liters })
  }
}

fn Traverse.post_burn(edit self, liters: Int) -> Line {
  @post(Line { carried: -liters, burned: liters })
}

fn Traverse.post_cache(edit self, liters: Int) -> Line {
  if @km > 0 { fail Refusal.between_waypoints }
  @post(Line { carried: -liters, cached: liters })
}

fn Traverse.post_delivery(edit self, liters: Int) -> Line {
  if @km > 0 { fail Refusal.between_waypoints }
  if @here != @plan.legs.size { fail Refusal.not_at_destination }
  @post(Line { carried: -liters, delivered: liters })
}

// A reversal posts its supply, burn or delivery again with the opposite liters, so it's refused
// wherever the right amount couldn't be logged afterward.
fn Traverse.undo(edit self, event: Event) -> Line {
  match event {
    :supply(supply) => @post_supply(-supply.liters, supply.depot) catch :unknown_waypoint {
      fail Refusal.not_enough_in_depot  // A depot that has left the route has no fuel.
    }
    :burn(spent) => @post_burn(-spent.liters)
    :delivery(moved) => {
      @post_delivery(-moved.liters) catch :between_waypoints | :not_at_destination {
        fail Refusal.not_reversible
      }
    }
    else => fail Refusal.not_reversible
  }
}

fn Traverse.measure_tanks(edit self, liters: Liters) -> Line {
  missing = @books.carried - liters
  @post(Line { carried: -missing, difference: missing })
}

fn Traverse.measure_depot(edit self, depot: Str, liters: Liters) -> Line {
  missing = @books.stock_at(depot) - liters
  @post_at(depot, Line { cached: -missing, difference: missing })
}

// Posts a line where the convoy stands. There's no depot between waypoints.
fn Traverse.post(edit self, line: Line) -> Line {
  proved require line.is_balanced() and (@km == 0 or line.cached == 0)

  @books.post(line, @plan.waypoint(@here).name, @plan.capacity_liters)
  line
}

// Posts a line about any depot on the route. It can't touch the tanks, since they may be elsewhere.
fn Traverse.post_at(edit self, depot: Str, line: Line) -> Line {
  proved require line.is_balanced() and line.carried == 0

  _ = @index_of(depot)
  @books.post(line, depot, @plan.capacity_liters)
  line
}
