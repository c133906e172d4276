# Notes

## Rules that must always hold
1. We're never allowed a detour or extra heating that leaves us, here or at any waypoint ahead, without the fuel to reach a refuge and sit out the storm days on the way. "Here" may be between waypoints. That's judged with the load and rates that we have when we ask.
2. We never count on fuel in a depot that we can't get to, and never count on the same liter twice, at a waypoint or between two. Our retreat does count the depot beside us, once.
3. The spare fuel that we're shown is exactly what we can safely use, wherever on the way we burn it: a use that fits in it is allowed. It doesn't foresee that a use may get dearer, or what progress may cost. Progress toward the next waypoint, with no tank level, never costs more than one liter of it, unless we're outbound on a leg that may close.
4. The fuel held for an open use is never less than it would take now.
5. A new plan that changes a leg never counts on better snow there than the planner entered, or than a report that covers it.
6. Every liter is carried, cached, burned, delivered or an explicit measuring difference, and the log shows how it got there. Nor do our position, heading, depots and open uses change behind the log's back. Snow reports and unhitched sleds change only by a logged event or a new plan.
7. What we've logged is never lost or rewritten, and a retry with the same key within 365 days doesn't log it twice.
8. Logging a supply, burn or delivery and reversing it at once leaves the books and the allowance exactly as they were. No entry is ever reversed twice, and a reversal never moves fuel in tanks or a depot that we've measured since the entry that it undoes.
9. Only our crew can see our traverse, and only our leader can approve a use, which is the only way to open one.
10. A planner can set the roles of any member who can log in, or remove them, within the crew's limit and so long as it keeps a planner.

## Other rules
**The forecast**
- A waypoint's reserve is for whichever way to a refuge takes less fuel, so a convoy may pass a point of no return. A planner who doesn't accept that marks a leg `may_close`.
- "Back", "onward", "behind" and "ahead" go by the heading, and not by the way that the convoy last moved. Depots behind the convoy count only for a retreat.
- None of the delivery is protected, so a safe use is approved whatever it takes from it.
- A leader doesn't say where a use will be burned, so its fuel is judged as hauled all the way. That refuses some uses that would be safe if burned at once.
- The storm reserve stays aboard everywhere, even at a refuge and on reaching a depot.
- A depot ahead is taken to be loaded as far as the tanks hold. What wouldn't fit isn't counted on for a retreat until the convoy has reached that depot.
- A sled is taken to be dropped at a `drop_at` that's ahead. Once the convoy is there, it's hauled until it's logged as unhitched.
- After a `turn` homeward, the route ahead runs back to the start. To stop at a nearer refuge, a planner shortens the route.
- The expected delivery leaves out what has been delivered already. A depot at the last waypoint isn't part of it, but can supply the reserve there.
- A use that's hauled on before it's burned can take more from the delivery than was quoted, up to all its liters.
- A use counts on the day that it was approved: at its approved liters while it's open, at what it really burned once that's logged, and not at all if it's canceled.

**The books**
- A use can come to hold more than is aboard. `use_burned` then needs its `liters`.
- A drive books its calculated burn. Anything else that a measurement shows is a difference, which is positive for missing fuel.
- From a waypoint, a convoy arrives only at the next or the previous one. Fuel is delivered only at the last one.
- A wrong pick-up or cache is put right by moving it back, so long as none of that fuel has been measured since. Any other wrong amount that can't be reversed is put right by a measurement.
- A reversal knows a depot by its name. If that has left the route and come back, its earlier levels still count, and the supply comes out of what it holds now.

**Plans and crews**
- Waypoints have different names, as do sleds, and at least one waypoint is a refuge.
- A new plan has to keep the convoy's waypoint and each depot that has fuel, and hold what's aboard.
- Changes of plan and crew aren't in the log, so no entry's `set_aside_liters` has the rise or fall that a new plan causes.
- A snow report that a new plan drops is gone, so going back to the old plan doesn't restore it.
- A planner may put any member on the crew unasked, in any roles, including themselves. A password can't be changed.
- Once a member is taken off a crew, their retry of any earlier write, to any traverse, gets 409 `already_done` in place of its first answer.

**Limits**
- A plan has up to 500 legs of up to 1,000 whole km and 100 days, and 100 sleds of up to 100 tonnes. The tanks and each depot hold up to 5,000,000 liters. A request has up to 256 KiB.
- A member creates up to 100 traverses, each with up to 100 crew, 1,000 open uses and a million events. They may use a million idempotency keys in 365 days.
