// One convoy's trip: its plan, where it stands, and its books. Only an event moves its fuel.
import server/store
import ./books { Books, Line }
import ./events { Event }
import ./plan { Plan }
import ./refusal { Refusal }

pub type Traverse {
  pub readonly plan: Plan,
  pub readonly books: Books,
  here: Size = 0,  // the number of the waypoint where the convoy was last logged
}
  claim @here <= @plan.legs.size
  claim @books.carried <= @plan.capacity_liters

pub Traverse is store.Row

pub fn Traverse.new(take plan: Plan) -> Traverse { Traverse { plan, books: Books.new() } }

pub fn Traverse.position(self) -> Text { @plan.waypoint(@here).name }

fn Traverse.index_of(self, waypoint: Str) -> Int {
  @plan.index_of(waypoint) else fail Refusal.unknown_waypoint
}

// Carries out an event, and returns what it added to the books.
pub fn Traverse.apply(edit self, event: Event) -> Line {
  claim if succeeds { @books.totals() == (old self).books.totals().plus(result) }
  claim if fails { identical(self, old self) }

  match event {
    :supply(supply) => match supply.depot {
      some(depot) => @post_at(depot, Line { supplied: supply.liters, cached: supply.liters })
      none => @post(Line { supplied: supply.liters, carried: supply.liters })
    }
    :tank_level(level) => {
      missing = @books.carried - level.liters
      @post(Line { carried: -missing, difference: missing })
    }
    :depot_level(level) => {
      missing = @books.stock_at(level.depot) - level.liters
      @post_at(level.depot, Line { cached: -missing, difference: missing })
    }
    :pick_up(moved) => @post(Line { carried: moved.liters, cached: -moved.liters })
    :cache(moved) => @post(Line { carried: -moved.liters, cached: moved.liters })
    :burn(burn) => @post(Line { carried: -burn.liters, burned: burn.liters })
  }
}

// Posts a line where the convoy stands.
fn Traverse.post(edit self, line: Line) -> Line {
  proved require line.is_balanced()

  @books.post(line, @position(), @plan.capacity_liters)
  line
}

// Posts a line about any depot on the route. It can't touch the tanks, since they may be elsewhere.
fn Traverse.post_at(edit self, depot: Str, line: Line) -> Line {
  proved require line.is_balanced() and line.carried == 0

  _ = @index_of(depot)
  @books.post(line, depot, @plan.capacity_liters)
  line
}
