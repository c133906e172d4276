# Notes

## Open questions about the spec
1. **May the way to a refuge lie ahead?** The spec reserves fuel for "retreat", but refuses a use only if a waypoint can't reach "a refuge". Here each waypoint's reserve is for whichever way takes less fuel, back or onward. So where the route ends at a refuge, a convoy may pass a point of no return. A planner who doesn't accept that marks a leg `may_close`, and no refuge beyond that leg is then counted on.
2. **Is any of the delivery protected?** The spec calls the whole remainder the team's allowance, and names no least delivery. So only safety refuses a use, and the leader is told what it takes from the delivery.
3. **Is the daily allowance a cap?** Here it's advice: the spare fuel, shared over the days that are left. A use that's over it but safe is allowed.
4. **Is the burn formula the right one?** The spec gives none. The one in README.md is linear in distance and load, with the planner's rates. Someone who knows the tractors should check it before a crew relies on it.

## Rules that must always hold
1. We're never allowed a detour or extra heating that leaves us, here or at any waypoint ahead, without the fuel to reach a refuge and sit out the storm days on the way.
2. We never count on fuel in a depot that we can't get to, and never count on the same liter twice.
3. The spare fuel that we're shown is exactly what we can safely use: a use that fits in it is allowed.
4. Every liter is carried, cached, burned, delivered or an explicit measuring difference, and the log shows how it got there.
5. What we've logged is never lost or rewritten, and a retry doesn't log it twice.
6. Only our crew can see our traverse, and only our leader can approve a use.
