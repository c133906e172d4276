// Lemmas about two traverses that are alike, for promises/outcomes.stet.
part of traverse

// Whether they differ at most in how their maps are laid out.
spec fn are_alike(a: Traverse, b: Traverse) -> Bool {
  are_alike_but_for_uses(a, b)
    and (a.open_uses, a.approved_by_day) == (b.open_uses, b.approved_by_day)
}

spec fn are_alike_but_for_uses(a: Traverse, b: Traverse) -> Bool {
  (a.plan, a.here, a.km, a.heading) == (b.plan, b.here, b.km, b.heading)
    and (a.snow, a.unhitched) == (b.snow, b.unhitched)
    and a.books.totals() == b.books.totals()
    and every depot: Text { a.books.stock_at(depot) == b.books.stock_at(depot) }
}

proof fn like_traverses_have_one_course(a: Traverse, b: Traverse) {
  require are_alike_but_for_uses(a, b)
  claim identical(a.course(), b.course()) and kg_now(a) == kg_now(b)

  (first, second) = (a.course(), b.course())
  prove identical(a.plan, b.plan) and place_behind(a) == place_behind(b)
  prove every name: Text { a.unhitched.has(name) == b.unhitched.has(name) }
  prove every place in 0..first.points.size { kg_from(a, place) == kg_from(b, place) }
  prove every place, point in first.points { point == second.points[place] }
  prove every at, stretch in first.stretches { stretch == second.stretches[at] } by {
    index = if a.heading == :outbound { at } else { a.plan.legs.size - 1 - at }
    prove is_leg_of(first, a, index) and is_leg_of(second, b, index)
  }
}

proof fn like_traverses_have_one_allowance(a: Traverse, b: Traverse, today: time.Date) {
  require are_alike(a, b)
  claim allowance(a, today) == allowance(b, today)

  like_traverses_have_one_course(a, b)
  prove a.set_aside() == b.set_aside()
  prove a.held_uses() == b.held_uses()
  prove a.approved_on(today) == b.approved_on(today)
}
