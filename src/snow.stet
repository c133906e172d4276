// Which snow reports the legs of a new plan have.
part of traverse

// Whether the old plan had a leg with the same start, end and planned snow as this one.
spec fn is_unchanged(before: Traverse, plan: Plan, index: Int) -> Bool {
  any i, leg in before.plan.legs {
    before.plan.waypoint(i).name == plan.waypoint(index).name
      and leg.to.name == plan.legs[index].to.name
      and leg.snow == plan.legs[index].snow
  }
}

// What was reported on the old plan's leg `old_index`, if a new leg lies between that one's ends.
spec fn report_over(before: Traverse, old_index: Int, plan: Plan, index: Int) -> Snow? {
  start = try plan.index_of(before.plan.waypoint(old_index).name)
  end = try plan.index_of(before.plan.legs[old_index].to.name)
  if (start <= index) == (end <= index) { return none }
  before.snow.get(before.plan.legs[old_index].to.name)
}

// Whether a leg is driven on snow that's no better than the planner entered, or than any old report
// that covers it.
spec fn hides_no_snow(after: Traverse, before: Traverse, index: Int) -> Bool {
  (rates, leg) = (after.plan.rates, after.plan.legs[index])
  percent = drive_for(after, leg).snow_percent
  percent >= percent_for(rates, leg.snow) and every i in 0..before.plan.legs.size {
    if report_over(before, i, after.plan, index) is some(snow) {
      percent >= percent_for(rates, snow)
    }
  }
}
