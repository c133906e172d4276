# Notes

## Rules that must always hold
1. We're never allowed a detour or extra heating that leaves us, here or at any waypoint ahead, without the fuel to reach a refuge and sit out the storm days on the way. "Here" may be between waypoints. That's judged with the load and rates that we have when we ask.
2. We never count on fuel in a depot that we can't get to, and never count on the same liter twice, at a waypoint or between two. Our retreat does count the depot beside us, once.
3. The spare fuel that we're shown is exactly what we can safely use, wherever on the way we burn it: a use that fits in it is allowed. It doesn't foresee that a use may get dearer, or what progress may cost. Progress toward the next waypoint, with no tank level, never costs more than one liter of it, unless we're outbound on a leg that may close.
4. The fuel held for an open use is never less than it would take now.
5. A new plan that changes a leg never counts on better snow there than the planner entered, or than a report that covers it.
6. Every liter is carried, cached, burned, delivered or an explicit measuring difference, and the log shows how it got there. Nor do our position, heading, depots and open uses change behind the log's back. Snow reports and unhitched sleds change only by a logged event or a new plan.
7. What we've logged is never lost or rewritten, and a retry with the same key within 365 days doesn't log it twice.
8. Logging a supply, burn or delivery and reversing it at once leaves the books and the allowance exactly as they were. No entry is ever reversed twice, and a reversal never moves fuel in tanks or a depot that we've measured since the entry that it undoes.
9. Only our crew can see our traverse, and only our leader can approve a use, which is the only way to open one.
10. A planner can set the roles of any member who can log in, or remove them, within the crew's limit and so long as it keeps a planner.

## Other rules
**The forecast**
- A waypoint's reserve is for whichever way to a refuge takes less fuel, back or onward, so a convoy may pass a point of no return. A planner who doesn't accept that marks a leg `may_close`, and no refuge beyond that leg is then counted on.
- "Back", "onward", "behind" and "ahead" go by the heading, and not by the way that the convoy last moved. Between waypoints, the depot at the end behind counts only for a retreat.
- None of the delivery is protected. Only safety refuses a use, and the leader is told what it takes from the delivery. No fuel is held for the trip home from a destination that's a refuge.
- The daily allowance is advice. A use that's over it but safe is allowed.
- A drive's burn is linear in distance and load, by README.md's formula and the planner's rates.
- A leader doesn't say where a use will be burned, so its fuel is judged as hauled all the way. That refuses some uses that would be safe if burned at once.
- The storm reserve stays aboard everywhere, even at a refuge and on reaching a depot. So it isn't part of the expected delivery.
- A depot ahead is taken to be loaded as far as the tanks hold. What wouldn't fit isn't counted on for a retreat until the convoy has reached that depot.
- The depot where the convoy stands counts for the way on only once a `pick_up` is logged, since the crew may mean to leave it. After a `turn` homeward, the way on is the way home. Depots here and behind count for a retreat.
- A sled is taken to be dropped at a `drop_at` that's ahead. Once the convoy is there, it's hauled until it's logged as unhitched.
- A leg that `may_close` is still counted on toward the start.
- After a `turn` homeward, the route ahead runs back to the start, and the expected delivery is 0. To stop at a nearer refuge, a planner shortens the route.
- The expected delivery is what the convoy hauls to the last waypoint, less the reserve there. It leaves out what has been delivered already. A depot that's already there isn't part of it, but can supply the reserve.
- The expected delivery and a quote's cost to it take uses as burned before the convoy drives on. Hauled further, a use can take up to all its liters. Each waypoint's fuel and reserve, and `needed_liters`, include what's set aside.
- A day is a UTC day. Today's allowance is the spare fuel plus what was approved today, divided by the days of the legs and the part of a leg ahead (rounded up, and at least 1). It's 0 while the convoy isn't safe. A use counts on the day that it was approved: at its approved liters while it's open, at what it really burned once that's logged, and not at all if it's canceled.

**The books**
- An approved use is set aside, and stays in the books as carried until it's logged as burned. Log that before the next tank level, or its fuel is taken off twice until the level after.
- A use can come to hold more than is aboard. `use_burned` then needs its `liters`.
- An arrival or progress books the calculated burn of what was driven. Anything else that a measurement shows is a difference, which is positive for missing fuel.
- A convoy is at a waypoint, or at a whole km inside a leg. From a waypoint it arrives only at the next or the previous one, and from inside a leg only at that leg's ends.
- A burn, a cache or a delivery has already happened, so it's recorded even if it leaves the convoy unsafe. It's refused only if the books don't have that fuel, or it doesn't fit. Fuel is picked up or cached only at a waypoint, and delivered only at the last one.
- A wrong supply, burn or delivery is put right by a `reversal`, and a wrong pick-up or cache by moving it back, so long as none of that fuel has been measured since. Any other wrong amount is put right by a measurement, and shows as a difference.
- A reversal knows a depot by its name. If that has left the route and come back, its earlier levels still count, and the supply comes out of what it holds now.

**Plans and crews**
- Waypoints have different names, as do sleds, and at least one waypoint is a refuge.
- A new plan has to keep the convoy's waypoint, or its leg if it's between two, and each depot that has fuel, and hold what's aboard. Changes of plan aren't in the log, so no entry's `set_aside_liters` has the rise or fall that one causes.
- A leg whose `km` changes, up or down, is a changed leg. A change to only its `days` or `may_close` keeps its report. A report that a new plan drops is gone, so going back to the old plan doesn't restore it.
- Anyone who can reach the server may sign up. A planner may put any member on the crew unasked, in any roles, including themselves. A crew always has a planner. A password can't be changed, and no account or traverse can be deleted.
- Once a member is taken off a crew, their retry of any earlier write, to any traverse, gets 409 `already_done` in place of its first answer.

**Limits**
- A plan has up to 500 legs of up to 1,000 whole km and 100 days, and 100 sleds of up to 100 tonnes. The tanks and each depot hold up to 5,000,000 liters. A request has up to 256 KiB.
- A member creates up to 100 traverses, each with up to 100 crew, 1,000 open uses and a million events. They may use a million idempotency keys in 365 days.
