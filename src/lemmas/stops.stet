// Lemmas about the fuel at each stop, for the claims of `forecast` and `quote`.
part of forecast

pub proof fn safe_means_safe_at_each(course: Course, from: Size, aboard: Int, floor: Size) {
  require course.here <= from < course.points.size
  claim (every at in from..course.points.size { is_safe_at(course, at, aboard, floor) })
    == (arrives_with(course, from, aboard) >= floor
      and is_safe_from(course, from, leaves_with(course, from, aboard), floor))
  decreases course.points.size - from

  if from < course.stretches.size { safe_means_safe_at_each(course, from + 1, aboard, floor) }
}

// Setting out with less never leaves more at a later point. Nor does it cost more there than was
// left out, unless the convoy runs dry.
pub proof fn a_use_costs_at_most_itself(course: Course, at: Size, aboard: Int, less: Int) {
  require at < course.points.size and less <= aboard
  claim if arrives_with(course, at, less) >= 0 {
    0 <= arrives_with(course, at, aboard) - arrives_with(course, at, less) <= aboard - less
      and 0 <= leaves_with(course, at, aboard) - leaves_with(course, at, less) <= aboard - less
  }

  if at > course.here and arrives_with(course, at, less) >= 0 {
    a_use_costs_at_most_itself(course, at - 1, aboard, less)
    a_loss_never_grows(
      course.rates,
      rest_of(course, at - 1),
      course.points[at - 1].sled_kg,
      leaves_with(course, at - 1, aboard),
      leaves_with(course, at - 1, less),
    )
  }
}
