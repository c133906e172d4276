// Which snow reports the legs of a new plan have.
part of traverse

// ## What they have to be

// Whether the old plan had this leg, between the same two waypoints. This lists what may differ, so
// that anything else about a leg counts as a change.
spec fn is_unchanged(before: Traverse, plan: Plan, index: Int) -> Bool {
  new = plan.legs[index]
  any i, leg in before.plan.legs {
    before.plan.waypoint(i).name == plan.waypoint(index).name
      and leg.to.name == new.to.name
      and new == Leg { ..leg, to: new.to, days: new.days, may_close: new.may_close }
  }
}

// What was reported on the old plan's leg `old_index`, if a new leg lies between that one's ends.
spec fn report_over(before: Traverse, old_index: Int, plan: Plan, index: Int) -> Snow? {
  start = try plan.index_of(before.plan.waypoint(old_index).name)
  end = try plan.index_of(before.plan.legs[old_index].to.name)
  if (start <= index) == (end <= index) { return none }
  before.snow.get(before.plan.legs[old_index].to.name)
}

// Whether a changed leg has the worst report that covers it, or none if the plan's snow is as bad.
spec fn is_worst(report: Snow?, before: Traverse, plan: Plan, index: Int) -> Bool {
  planned = percent_for(plan.rates, plan.legs[index].snow)
  worst = report else return every i in 0..before.plan.legs.size {
    if report_over(before, i, plan, index) is some(snow) {
      percent_for(plan.rates, snow) <= planned
    }
  }

  percent = percent_for(plan.rates, worst)
  percent > planned
    and (any i in 0..before.plan.legs.size { report_over(before, i, plan, index) == worst })
    and every i in 0..before.plan.legs.size {
      if report_over(before, i, plan, index) is some(snow) {
        other = percent_for(plan.rates, snow)
        other < percent or (other == percent and Int(snow) <= Int(worst))
      }
    }
}

spec fn is_report_for(report: Snow?, before: Traverse, plan: Plan, index: Int) -> Bool {
  if is_unchanged(before, plan, index) {
    report == before.snow.get(plan.legs[index].to.name)
  } else {
    is_worst(report, before, plan, index)
  }
}

spec fn are_reports_for(reports: Map<Text, Snow>, before: Traverse, plan: Plan) -> Bool {
  (every i, leg in plan.legs { is_report_for(reports.get(leg.to.name), before, plan, i) })
    and every name, _ in reports { plan.legs.any(leg => leg.to.name == name) }
}

// Whether a leg is driven on snow that's no better than the planner entered, or than any old report
// that covers it.
spec fn hides_no_snow(after: Traverse, before: Traverse, index: Int) -> Bool {
  (rates, leg) = (after.plan.rates, after.plan.legs[index])
  percent = drive_for(after, leg).snow_percent
  percent >= percent_for(rates, leg.snow) and every i in 0..before.plan.legs.size {
    if report_over(before, i, after.plan, index) is some(snow) {
      percent >= percent_for(rates, snow)
    }
  }
}

// ## Working them out

// An old report on the new route, where it covers the legs `from..to`.
data Span { snow: Snow, from: Int, to: Int }

fn snow_on(span: Span?, index: Int) -> Snow? {
  if span is some(it) and it.from <= index < it.to { it.snow } else { none }
}

fn Traverse.span_of(self, old_index: Size, plan: Plan) -> Span? {
  require old_index < @plan.legs.size
  claim every i: Int { snow_on(result, i) == report_over(self, old_index, plan, i) }

  leg_to = @plan.legs[old_index].to.name
  snow = try @snow.get(leg_to)
  start = try plan.index_of(@plan.waypoint(old_index).name)
  end = try plan.index_of(leg_to)
  Span { snow, from: min(start, end), to: max(start, end) }
}

// Whether the present plan has a new plan's leg, with the same start, end, km and planned snow.
fn Traverse.is_leg_unchanged(self, start: Str, leg: Leg) -> Bool {
  index = @plan.legs.find_where(it => it.to.name == leg.to.name) else return false
  was = @plan.legs[index]
  @plan.waypoint(index).name == start and was.km == leg.km and was.snow == leg.snow
}

fn worst_report(spans: [Span?], plan: Plan, index: Int) -> Snow? {
  rates = plan.rates
  covering = spans.filter_map(span => snow_on(span, index))
  worst = try covering.max_by(snow => (rates.percent_on(snow), Int(snow)))
  if rates.percent_on(worst) > rates.percent_on(plan.legs[index].snow) { worst } else { none }
}

// The snow reports that the traverse will have once `plan` has replaced its own.
fn Traverse.reports_for(self, plan: Plan) -> Map<Text, Snow> {
  proved require plan.has_distinct_waypoints()
  claim are_reports_for(result, self, plan)

  spans = List.filled_by(@plan.legs.size, i => @span_of(i, plan))
  var reports = Map<Text, Snow>()
  for i, leg in plan.legs {
    invariant every done in 0..i {
      is_report_for(reports.get(plan.legs[done].to.name), self, plan, done)
    }

    invariant every name, _ in reports {
      any done in 0..i { plan.legs[done].to.name == name }
    }

    prove every j, span in spans { snow_on(span, i) == report_over(self, j, plan, i) }
    prove @is_leg_unchanged(plan.waypoint(i).name, leg) == is_unchanged(self, plan, i)
    report = if @is_leg_unchanged(plan.waypoint(i).name, leg) {
      @snow.get(leg.to.name)
    } else {
      worst_report(spans, plan, i)
    }

    prove is_report_for(report, self, plan, i)
    if report is some(snow) { reports[leg.to.name] = snow }
  }

  reports
}
