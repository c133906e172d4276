// What logging an event does to the allowance that a crew is shown. Nothing calls these functions.
// Each logs the event, and is proved always to return true.
part of traverse

import ../allowance { allowance }
import ../events { Reversal }
import ../quote { quote }

// The next promise goes by this limit, so here is README.md's figure for it.
claim max_open_uses == 1_000

// Approving a use does what its quote said. A safe one is refused only at that limit.
pub fn approval_matches_quote(
  edit traverse: Traverse,
  use: Use,
  number: Int,
  today: time.Date,
) -> ProofOnly<Bool> fails nothing {
  claim result

  spec was = traverse
  quoted = quote(traverse, use, today)
  before = allowance(traverse, today)
  event: Event = match use {
    :heating(heating) => :heating(heating)
    :detour(detour) => :detour(detour)
  }

  _ = traverse.apply(event, number, today) catch _ {
    return proof_only(not quoted.is_safe or traverse.open_uses.size == max_open_uses)
  }

  // An approval leaves the course as it was, and sets aside what was quoted.
  proof like_traverses_have_one_course(traverse, was)
  prove traverse.set_aside() == was.set_aside() + quoted.liters
  after = allowance(traverse, today)
  prove was.can_spare(was.course(), after.spare_liters + quoted.liters)
  prove not was.can_spare(was.course(), after.spare_liters + quoted.liters + 1)
  proof_only(
    quoted.is_safe
      and after.is_safe
      and after.spare_liters == before.spare_liters - quoted.liters
      and after.delivery_liters == quoted.delivery_after_liters
      and after.delivery_liters == before.delivery_liters - quoted.takes_from_delivery_liters
  )
}

// Whether progress is toward the next waypoint, with no tank level, and not outbound on a leg that
// may close.
spec fn is_headway(progress: Progress, traverse: Traverse) -> Bool {
  (legs, here, km) = (traverse.plan.legs, traverse.here, traverse.km)
  if progress.tank_liters is not none { return false }
  if traverse.heading == :homeward and km == 0 {
    return here > 0 and legs[here - 1].to.name == progress.leg_to
  }

  leg = legs.get(here) else return false
  leg.to.name == progress.leg_to and match traverse.heading {
    :outbound => progress.km > km and not leg.may_close
    :homeward => progress.km < km
  }
}

// Such progress lowers the spare fuel by at most a liter. The proof is in lemmas/headway.stet.
pub fn progress_costs_at_most_a_liter(
  edit traverse: Traverse,
  progress: Progress,
  number: Int,
  today: time.Date,
) -> ProofOnly<Bool> fails nothing {
  claim result

  spec before = traverse
  was_spare = allowance(traverse, today).spare_liters
  _ = traverse.apply(:progress(progress), number, today) catch _ { return proof_only(true) }
  spare = allowance(traverse, today).spare_liters
  prove if is_headway(progress, before) and was_spare > 1 {
    traverse.can_spare(traverse.course(), was_spare - 1)
  } by {
    headway_keeps_the_spare(before, traverse, progress, was_spare - 1)
  }

  proof_only(not is_headway(progress, before) or spare >= was_spare - 1)
}

// Reversing an entry at once is never refused, and leaves the books and the allowance as they were.
// The proof is in lemmas/alike.stet.
pub fn reversal_leaves_all_as_it_was(
  edit traverse: Traverse,
  event: Event,
  number: Size,
  today: time.Date,
) -> ProofOnly<Bool> fails nothing {
  claim result

  if event is not :supply(_) | :burn(_) | :delivery(_) { return proof_only(true) }

  before = copy traverse
  _ = traverse.apply(event, number, today) catch _ { return proof_only(true) }
  reversal = Event.reversal(Reversal { entry: number })
  _ = traverse.apply(reversal, number + 1, today, undone: event) catch _ {
    return proof_only(false)
  }

  proof like_traverses_have_one_allowance(traverse, before, today)
  is_same_allowance = allowance(traverse, today) == allowance(before, today)
  proof_only(are_alike(traverse, before) and is_same_allowance)
}
