# Reviews

## 2027-01-08, at 0e40d2d
One bug, which errs on the safe side. Several known gaps don't, and they're listed for the owner.

### What I tried
All of it was through the built server, and nothing failed but what's below.
- README.md's example, odd JSON, numbers, names and page cursors, and a stranger on each of a traverse's routes.
- 16 callers at once reversing one entry, asking for the same fuel, or sending one key. Each happened once.
- A kill amid 3,000 keyed writes, and then a retry of them all. None was lost or doubled. Also a second server on the same data, data behind a link, and files cut short.
- 22,500 random events and plans, with numbers at their limits. None got a 500, the log added up to the books, quotes agreed with approvals, and reversing at once restored the allowance.
- 500 legs, 100 sleds and 1,000 open uses: 16 ms an approval, and 23 ms for the allowance.

### Bug: a retreat doesn't count the depot that the convoy is standing at
**Input.** Take example/traverse.json, drop the drill, keep the first leg, and replace the others with `{"to": {"name": "Camp"}, "km": 50, "days": 1}`. Supply 100,000 to the tanks, arrive at Shelf Depot, and `cache` 50,000 there for the way home. Get the allowance, and ask for `heating` of 1 hour, which is 7 liters.

**The right answer** is safe, with about 17,170 spare, and the heating approved. NOTES.md says "Depots here and behind count for a retreat", and asks for a `pick_up` only for the way on. The 22,970 aboard easily pay for the way on to Camp, and a retreat would begin beside 50,000 liters. Rule 3 says that the spare fuel is exactly what can safely be used.

**What it did.** It showed `is_safe` false, a shortfall of 1,269 and 0 spare, with a reserve of 24,239 to go `back` from Shelf Depot, just as if the depot were empty. The heating got 409 `unsafe`. After `progress` to km 1 of the leg to Camp, further from the refuge and with less fuel, the convoy is safe with 17,170 spare, and the heating is approved.

It makes the expected delivery wrong too. End that route at Shelf Depot, and supply 100,000 to the tanks and 30,000 to the depot. The delivery is 72,970, since that depot "can supply the reserve". On arriving just as forecast, it drops to 48,731.

### For the owner to decide
README.md or NOTES.md names each of these but the last, so they aren't counted as bugs. The worst come first. Each uses the example's plan, with 150,000 in the tanks unless it says otherwise.

**A use can be approved on fuel that isn't there**
1. **Correcting a burn after a drive.** Type a burn of 100,000 for 10,000, arrive at Shelf Depot, reverse it, and log 10,000. The drive keeps its lighter burn, as the ticket asks, so 113,960 is shown aboard and 107,318 is there. A detour of 500 km on deep snow is approved, and without the typo it's refused. This isn't one of README.md's "two cases" that need a new level, so nothing tells the crew to measure.
2. **Correcting a supply that's been measured.** With empty tanks, type a supply of 8,000 for 80,000, log a level of 80,000, reverse the supply, and log 80,000. The books carry 152,000. A convoy that's 13,667 short is shown 45,051 spare, and a detour of 400 km on deep snow is approved. That counts liters twice, against rule 2, and only README.md warns of it. A depot's supply does the same.
3. **Correcting a delivery after leaving.** Set out with 200,000, type a delivery of 66,000 for 60,000 at the Pole, turn home, log progress to km 490, and reverse it. The right delivery gets 409 `between_waypoints`, so 60,000 liters that are at the Pole count as aboard. A shortfall of 25,869 becomes 32,802 spare. For 1 to 3: should uses be refused until there's a new level?

**A use can be approved on snow that's too good**

4. **Renaming a waypoint drops its snow report.** Report the leg to Glacier Foot as deep, and respell it "Glacier foot" in the plan. The answer is a plain 204, and the spare fuel goes from 8,097 to 43,506. Should the planner be told?
5. **A rerouted leg keeps a good report.** Report the soft leg to Shelf Depot as firm, and change it from 500 to 700 km. It's all judged as firm, with 47,100 spare where the planned snow gives 22,346. Should a new length count as a change under rule 8?

**A convoy that does just what was forecast can become unsafe**

6. **On a leg that may close.** At Glacier Foot, a detour of 550 km on deep snow is approved. At km 129 of the next leg, the convoy is 8,361 short. Should an approval judge the far end of such a leg?
7. **On loading a depot.** With 120,000 aboard and 80,000 at Shelf Depot, a detour of 1,000 km on deep snow is approved. After the forecast pick-up it's dearer, and the convoy is 3,567 short. Should a detour be priced on the heaviest load ahead?
8. **On turning home.** Unhitch the drill as planned, deliver the expected 65,280 at the Pole, and turn: the convoy is 61,570 short of getting home. Should a plan be able to hold that fuel?

**The records can stay wrong**

9. **A measured mistake can't be reversed,** which is NOTES.md's open question. A burn of 30,000 typed for 3,000 gets `not_reversible` after a level of 147,000. The ticket's own 100,000 for 10,000 gets `not_enough_in_depot` once the depot is measured.
10. **A route can't be cut short of a depot that has fuel.** With 100 liters at the Pole, dropping the last leg gets 409 `depot_off_route`. The crew would have to book real fuel as missing.
11. **A data file that's cut short after a crash still opens.** With half of it gone, 93 of 200 entries were left, and the server's log spoke only of 486 torn bytes. After a clean stop, the same damage is refused. That's the store's way, but README.md says nothing of backups.
