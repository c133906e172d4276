// One convoy's trip: its plan, where it stands, and its books. Only an event moves its fuel.
part fuel, moves, place, route, snow, uses
part promises/outcomes, lemmas/alike, lemmas/headway, lemmas/sleds

import time
import server/store
import ./books { Books, Line }
import ./burn { Drive, Kg, burn, fuel_after }
import ./events { Arrival, Event, Heading, Progress, SledReport, SnowReport, Use, UseBurned }
import ./plan { Leg, Liters, Name, Percent, Plan, Rates, Sled, Snow, max_liters }
import ./refusal { Refusal }
import ./safety {
  Course, Partway, Point, Stretch, adds_up_to, is_safe_from, is_same_route, rest_of,
  safety_outlasts_loss, safety_outlasts_progress,
}

pub type Traverse {
  pub readonly plan: Plan,
  pub readonly books: Books,
  here: Size = 0,  // the number of the convoy's waypoint, or of the one where its leg starts
  km: Size = 0,    // how far it is past that waypoint, in the plan's direction
  pub readonly heading: Heading = :outbound,
  // the latest report on each leg, which overrides the plan
  pub readonly snow: Map<Text, Snow> = Map(),
  pub readonly unhitched: Set<Text> = Set(),  // the names of sleds
  pub readonly open_uses: List<OpenUse> = [],
  approved_by_day: Map<time.Date, Size> = Map(),  // liters burned, or approved and still open
}
  claim @here <= @plan.legs.size
  claim @km == 0 or (@here < @plan.legs.size and @km < @plan.legs[@here].km)
  claim @plan.has_distinct_waypoints()
  claim @books.carried <= @plan.capacity_liters
  claim @open_uses.size <= max_open_uses
  // No method, even one that's added later, approves more fuel unless the convoy is then safe.
  claim every method {
    @approved_liters() <= (old self).approved_liters() or @can_spare(@course(), 0)
  }

pub Traverse is store.Row

pub fn Traverse.new(take plan: Plan) -> Traverse {
  proved require plan.has_distinct_waypoints()

  Traverse { plan, books: Books.new() }
}

fn Traverse.index_of(self, waypoint: Str) -> Int {
  @plan.index_of(waypoint) else fail Refusal.unknown_waypoint
}

fn Traverse.index_of_leg(self, leg_to: Str) -> Size {
  Size.of(@index_of(leg_to) - 1) else fail Refusal.unknown_leg
}

// Replaces the plan, as when the route or the rates change on the way.
pub fn Traverse.replan(edit self, take plan: Plan) {
  proved require plan.has_distinct_waypoints()
  claim identical(@books, old @books) and @open_uses == old @open_uses
  claim @position() == (old self).position() and @heading == old @heading
  claim if succeeds { @plan == old plan } else { identical(self, old self) }

  // Between waypoints, the convoy keeps its km, on a leg with the same start and end.
  claim @plan.waypoint(@here).name == (old self).plan.waypoint(old @here).name
    and @on_leg() == (old self).on_leg()

  claim if succeeds { are_reports_for(@snow, old self, @plan) }

  // A leg that's changed never counts on better snow than was planned or reported there.
  claim if succeeds {
    every i in 0..@plan.legs.size {
      is_unchanged(old self, @plan, i) or hides_no_snow(self, old self, i)
    }
  }

  here = @here_in(plan) else fail Refusal.convoy_off_route
  if @books.depots.any((name, _) => plan.index_of(name) is none) { fail Refusal.depot_off_route }
  if @books.carried > plan.capacity_liters { fail Refusal.over_capacity }

  @snow = @reports_for(plan)
  @unhitched.retain(name => plan.sleds.any(sled => sled.name == name))
  @plan = plan
  @here = here
}

// Carries out an event, and returns what it added to the books. `number` is its place in the log.
// A traverse doesn't have its log, so a reversal comes with the event that it undoes, as `undone`.
pub fn Traverse.apply(
  edit self,
  event: Event,
  number: Int,
  today: time.Date,
  undone: Event? = none,
) -> Line {
  claim if succeeds { @books.totals() == (old self).books.totals().plus(result) }
  claim if fails { identical(self, old self) }

  // It does just what moves.stet says. The next course is built from what was reported.
  claim @plan == old @plan
  claim if succeeds { are_balances_after(self, old self, event, undone) }
  claim if succeeds { is_position_after(self, old self, event) }
  claim if succeeds { @heading == heading_after(old self, event) }
  claim if succeeds { are_uses_after(@open_uses, old self, event, number) }
  claim if succeeds { are_snow_and_sleds_after(self, old self, event) }
  claim if succeeds { are_days_charged_after(self, old self, event, today) }

  // What has happened is recorded if it's possible, whether or not it was safe.
  claim if event is not :heating(_) | :detour(_) {
    succeeds == (makes_sense(old self, event, undone) and fits(old self, event, undone))
  }

  // An entry is taken back only where it could be logged again, with the right amount.
  claim if succeeds and event is :reversal(_) {
    undone is some(earlier) and makes_sense(self, earlier, none)
  }

  // Whatever the event, it adds a use only if the convoy is then safe.
  spec ahead = (old self).course()
  claim if @open_uses.any(open => not (old @open_uses).has(open)) { @can_spare(ahead, 0) }

  // A use is approved exactly when it's safe.
  spec before = old self
  claim if event is :heating(heating) {
    succeeds == may_approve(before, ahead, before.liters_for(:heating(heating)))
  }

  claim if event is :detour(detour) {
    succeeds == may_approve(before, ahead, before.liters_for(:detour(detour)))
  }

  match event {
    // These return what they add to the books.
    :supply(supply) => return @post_supply(supply.liters, supply.depot)
    :tank_level(level) => return @measure_tanks(level.liters)
    :depot_level(level) => return @measure_depot(level.depot, level.liters)
    :pick_up(moved) => return @post_cache(-moved.liters)
    :cache(moved) => return @post_cache(moved.liters)
    :burn(spent) => return @post_burn(spent.liters)
    :delivery(moved) => return @post_delivery(moved.liters)
    :arrival(arrival) => return @arrive(arrival)
    :progress(progress) => return @make_progress(progress)
    :use_burned(burned) => return @burn_use(burned)
    :reversal(_) => return @undo(undone else fail Refusal.unknown_entry)

    // These add nothing.
    :snow(report) => @report_snow(report)
    :sled(report) => @report_sled(report)
    :turn(turn) => @turn_to(turn.heading)
    :heating(heating) => @approve(:heating(heating), number, today)
    :detour(detour) => @approve(:detour(detour), number, today)
    :use_canceled(canceled) => @cancel_use(canceled.use)
  }

  Line {}
}

fn Traverse.report_snow(edit self, report: SnowReport) {
  _ = @index_of_leg(report.leg_to)
  @snow[report.leg_to] = report.snow
}

fn Traverse.report_sled(edit self, report: SledReport) {
  if not @plan.sleds.any(sled => sled.name == report.name) { fail Refusal.unknown_sled }
  if report.is_hitched {
    _ = @unhitched.swap_remove(report.name)
  } else {
    @unhitched.add(report.name)
  }
}

fn Traverse.turn_to(edit self, heading: Heading) { @heading = heading }
