# Reviews

## 2027-01-08, at 0e40d2d
One bug, which errs on the safe side. Several known gaps don't, and they're listed for the owner.

### What I tried
All of it was through the built server, and nothing failed but what's below.
- README.md's example, odd JSON, numbers, names and page cursors, and a stranger on each of a traverse's routes.
- 16 callers at once reversing one entry, asking for the same fuel, or sending one key. Each happened once.
- A kill amid 3,000 keyed writes, and then a retry of them all. None was lost or doubled. Also a second server on the same data, data behind a link, and files cut short.
- 22,500 random events and plans, with numbers at their limits. None got a 500, the log added up to the books, quotes agreed with approvals, and reversing at once restored the allowance.
- 500 legs, 100 sleds and 1,000 open uses: 16 ms an approval, and 23 ms for the allowance.

### Bug: a retreat doesn't count the depot that the convoy is standing at
**Input.** Take example/traverse.json, drop the drill, keep the first leg, and replace the others with `{"to": {"name": "Camp"}, "km": 50, "days": 1}`. Supply 100,000 to the tanks, arrive at Shelf Depot, and `cache` 50,000 there for the way home. Get the allowance, and ask for `heating` of 1 hour, which is 7 liters.

**The right answer** is safe, with about 17,170 spare, and the heating approved. NOTES.md says "Depots here and behind count for a retreat", and asks for a `pick_up` only for the way on. The 22,970 aboard easily pay for the way on to Camp, and a retreat would begin beside 50,000 liters. Rule 3 says that the spare fuel is exactly what can safely be used.

**What it did.** It showed `is_safe` false, a shortfall of 1,269 and 0 spare, with a reserve of 24,239 to go `back` from Shelf Depot, just as if the depot were empty. The heating got 409 `unsafe`. After `progress` to km 1 of the leg to Camp, further from the refuge and with less fuel, the convoy is safe with 17,170 spare, and the heating is approved.

It makes the expected delivery wrong too. End that route at Shelf Depot, and supply 100,000 to the tanks and 30,000 to the depot. The delivery is 72,970, since that depot "can supply the reserve". On arriving just as forecast, it drops to 48,731.

### For the owner to decide
README.md or NOTES.md names each of these but the last, so they aren't counted as bugs. The worst come first. Each uses the example's plan, with 150,000 in the tanks unless it says otherwise.

**A use can be approved on fuel that isn't there**
1. **Correcting a burn after a drive.** Type a burn of 100,000 for 10,000, arrive at Shelf Depot, reverse it, and log 10,000. The drive keeps its lighter burn, as the ticket asks, so 113,960 is shown aboard and 107,318 is there. A detour of 500 km on deep snow is approved, and without the typo it's refused. This isn't one of README.md's "two cases" that need a new level, so nothing tells the crew to measure.
2. **Correcting a supply that's been measured.** With empty tanks, type a supply of 8,000 for 80,000, log a level of 80,000, reverse the supply, and log 80,000. The books carry 152,000. A convoy that's 13,667 short is shown 45,051 spare, and a detour of 400 km on deep snow is approved. That counts liters twice, against rule 2, and only README.md warns of it. A depot's supply does the same.
3. **Correcting a delivery after leaving.** Set out with 200,000, type a delivery of 66,000 for 60,000 at the Pole, turn home, log progress to km 490, and reverse it. The right delivery gets 409 `between_waypoints`, so 60,000 liters that are at the Pole count as aboard. A shortfall of 25,869 becomes 32,802 spare. For 1 to 3: should uses be refused until there's a new level?

**A use can be approved on snow that's too good**

4. **Renaming a waypoint drops its snow report.** Report the leg to Glacier Foot as deep, and respell it "Glacier foot" in the plan. The answer is a plain 204, and the spare fuel goes from 8,097 to 43,506. Should the planner be told?
5. **A rerouted leg keeps a good report.** Report the soft leg to Shelf Depot as firm, and change it from 500 to 700 km. It's all judged as firm, with 47,100 spare where the planned snow gives 22,346. Should a new length count as a change under rule 8?

**A convoy that does just what was forecast can become unsafe**

6. **On a leg that may close.** At Glacier Foot, a detour of 550 km on deep snow is approved. At km 129 of the next leg, the convoy is 8,361 short. Should an approval judge the far end of such a leg?
7. **On loading a depot.** With 120,000 aboard and 80,000 at Shelf Depot, a detour of 1,000 km on deep snow is approved. After the forecast pick-up it's dearer, and the convoy is 3,567 short. Should a detour be priced on the heaviest load ahead?
8. **On turning home.** Unhitch the drill as planned, deliver the expected 65,280 at the Pole, and turn: the convoy is 61,570 short of getting home. Should a plan be able to hold that fuel?

**The records can stay wrong**

9. **A measured mistake can't be reversed,** which is NOTES.md's open question. A burn of 30,000 typed for 3,000 gets `not_reversible` after a level of 147,000. The ticket's own 100,000 for 10,000 gets `not_enough_in_depot` once the depot is measured.
10. **A route can't be cut short of a depot that has fuel.** With 100 liters at the Pole, dropping the last leg gets 409 `depot_off_route`. The crew would have to book real fuel as missing.
11. **A data file that's cut short after a crash still opens.** With half of it gone, 93 of 200 entries were left, and the server's log spoke only of 486 torn bytes. After a clean stop, the same damage is refused. That's the store's way, but README.md says nothing of backups.

## 2027-01-08, at 23f0c59
One new bug, in who can be put on a crew or taken off it. The code hasn't changed since the review above, so its bug and gaps still stand.

### What I tried
I looked where that review didn't. Nothing failed but what's below.
- Data written by five earlier versions, from 78efa3b on, after a clean stop and after a kill. Plans, books, logs, crews and retries were unchanged, old entries could be reversed, and old uses closed.
- A log filled to its million events, nearly all with keys. It took 610 MB, restarted in 2 s after a kill, paged in order, and refused the next event.
- 25 odd member names. Each was refused on joining or could be put on a crew, but for the bug below.
- Misspelled, repeated and misplaced fields, and too many decimal places. Each got 400, and none was skipped or rounded.
- One key on two traverses, with two bodies, and after a new login.
- In a simulated scene, uses that stay open over midnight and a restart, and a clock that's set back. Each counted on the right day.

### Bug: a member whose name is an email address can't be put on a crew, or taken off one
**Input.** Join as `ann`, and as `eva@base.aq`. Both get 200, and can log in.
1. Ann creates a traverse, and sends `PUT /traverses/:id/crew/eva@base.aq` with `{"roles": ["mechanic"]}`.
2. Eva creates a traverse, and gives herself all three roles, as in README.md's example.
3. Eva makes Ann a planner on it, and Ann sends `DELETE /traverses/:id/crew/eva@base.aq`.

**The right answer** is 204 each time, as it is for `Bob Smith`, `O'Neil` or `山田`. NOTES.md says "A planner may put any member on the crew", and README.md that a planner sets a member's roles or removes them. If such a name isn't allowed, joining should refuse it, as it does `a/b`.

**What it did.** All three got 404 `unknown_member`, though the crew's list shows Eva as a planner. So she can never be a mechanic or a leader, and **nobody can remove her or change her roles,** not even Eva. After Ann's attempt, Eva set the storm days to 0 and took Ann off the crew. Writing the @ as `%40` doesn't help, and `eva@pole` fails too. No route changes a name.

### For the owner to decide
README.md or NOTES.md names each of these, and the review above doesn't list them. The worst come first. Each uses the example's plan, with 150,000 in the tanks unless it says otherwise.

**An unsafe use can be approved**
1. **Correcting a cache that's been measured.** At Shelf Depot, type a `cache` of 50,000 for 5,000, and log the true level of 111,580. The depot keeps 45,000 liters that aren't there, and the spare is 60,873 where it should be 43,968. Moving them back, as NOTES.md advises, puts them in the tanks, and the spare is 81,491. A detour of 700 km on deep snow is approved, and without the typo it's refused. This needs no reversal, so README.md's warning about those doesn't cover it. Should it?
2. **Driving home without a `turn`.** Set out with 200,000, reach the Pole, and log progress back to km 400. The convoy is still taken to be outbound, with 94,178 spare in place of 32,914. A detour of 500 km on deep snow is approved, and once the leader logs the turn they're 6,662 short of home. Should a drive against the heading get a warning?
3. **A planner can get around a refusal, and leave no record of how.** A planner makes Glacier Foot a refuge, sets the storm days to 0, clears `may_close`, makes himself a leader, approves a detour of 700 km on deep snow, and puts it all back. The convoy is 21,906 short, and the log shows only an approved detour. Should changes of plan and crew be logged?
4. **Undoing a change of plan loses a snow report.** Report the leg to Glacier Foot as deep, plan it as deep too, and then restore the old plan. The report is gone, and the spare goes from 8,097 to 43,506. Should a report that ties with the plan be kept?
5. **A sled that's been kept is taken to be dropped on the way home.** Set out with 200,000, haul the drill past Glacier Top to the Pole, and turn. The forecast leaves it at Glacier Top, with 32,714 spare where hauling it home gives 27,868. Should `drop_at` apply only outbound?

**The crew can't record what happened**

6. **Strangers can stop every crew's log.** With the server held to 256 MB, new accounts filled it with about 1,140 large plans. Another crew's tank level of 90,000 then got 507 until a restart. They were still shown as safe with 43,506 spare, where that level leaves them 3,667 short. Should sign-up need an invitation?
7. **A mistyped drive stays in the books as burned.** Type progress to km 450 for 45, and correct it with progress to km 45 and the true level. The books have 55,355 burned and a difference of -52,351, where 3,004 was burned. Should a drive be reversible?
8. **A convoy between waypoints can't be sent somewhere new.** At km 200 of the first leg, a plan that puts a refuge at km 300 gets 409 `convoy_off_route`. Nor can it cache fuel there. Should a plan be able to split the convoy's leg?
9. **A stranger can spoil a retry.** Anyone can put a leader on a crew of their own and take her off again. Her retry of an approval on her real traverse then gets 409 `already_done`, which looks like a refusal, though the use is open. Should joining a crew need consent?
