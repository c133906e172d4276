# Traverse Fuel Allowance

A tractor convoy that crosses Antarctica burns the same fuel that it's meant to deliver. This HTTP service tells its crew how much they can spare each day, after setting aside enough to reach a refuge and sit out a storm from every waypoint ahead.

One convoy's trip is a *traverse*, and its crew has three roles. A *planner* enters the route, the sleds and the burn rates, and supplies the fuel. A *mechanic* logs drives, tank levels and snow. The *leader* asks for a *use*, which is a detour or extra heating. The service says what that would take from the delivery, and refuses it if it isn't safe.

Read the [warnings](#warnings-for-a-crew) before you rely on its answers. NOTES.md has the finer rules, and AGENTS.md shows a programmer around the code.

## Getting an allowance
Build the server and start it, from the top of this project:

    stet build
    tmp/main

It listens on port 8080 of 127.0.0.1, and saves its data in the folder data/. To change those, set `PORT`, `HOST` and `DATA`. If it's called by a host name, list that name in `HOSTS`.

Run the rest in another shell, in the same folder, with curl 7.82 or later. It needs a server on which nobody has joined as `ann`. Ann signs up, plans the traverse in example/traverse.json, and takes all three roles. She logs the fuel and the first day's drive, and asks for the allowance.

```sh
api=http://127.0.0.1:8080
token=$(curl -s $api/join --json '{"name": "ann", "password": "a long password"}' | sed 's/.*"token":"//; s/".*//')
call() { curl -s -w '\n' -H "Authorization: Bearer $token" "$@"; }

trip=$api/traverses/$(call $api/traverses --json @example/traverse.json | cut -d'"' -f 4)
call -X PUT $trip/crew/ann --json '{"roles": ["planner", "mechanic", "leader"]}'
call $trip/events --json '{"type": "supply", "liters": 150000}'
call $trip/events --json '{"type": "supply", "liters": 10000, "depot": "Shelf Depot"}'
call $trip/events --json '{"type": "progress", "leg_to": "Shelf Depot", "km": 75}'
call $trip/allowance
```

The last answer is the allowance. It has `is_safe` true, and `carried_liters` shows 144,994 aboard. Of those, `spare_liters` says that 52,106 can be spared. Shared over the 24 `days_left`, that gives 2,171 `daily_liters`, which is the day's allowance. If none of it is used, `delivery_liters` says that 74,371 can be handed over at the Pole.

Next she asks what a detour would cost, approves a day of heating, tries a detour that's far too long, and reads the books.

```sh
call $trip/quote --json '{"type": "detour", "km": 40, "snow": "soft", "days": 1}'
call $trip/events --json '{"type": "heating", "hours": 24}'
call $trip/events --json '{"type": "detour", "km": 900, "snow": "deep"}'
call $trip/books
```

The four answers show this:
1. The quote is for 2,711 `liters`, and its `takes_from_delivery_liters` is 2,240. It `is_safe`, but `is_within_today` is false, since it's over the day's allowance.
2. The heating is approved as entry `number` 4, with 156 `set_aside_liters`.
3. The long detour is refused with the `error` `unsafe`.
4. In the books, the 160,000 liters `supplied` are 144,994 `carried`, 10,000 `cached` and 5,006 `burned`.

## Warnings for a crew
The service knows only what's been logged and planned. These are the ways in which its answers can mislead you.

**You may be shown more fuel than you can spare.**
- A drive keeps its burn when an earlier entry is reversed, so too much may be shown aboard. Log a new tank level.
- Driving home without a `turn` shows the outbound spare fuel. Have the leader log the turn before you set off.
- The spare fuel and the expected delivery keep nothing back for the trip home from a destination that's a refuge.
- A sled that's still hitched is taken to be dropped at its `drop_at` on the way home too. If you'll haul it further, take its `drop_at` out of the plan.
- A wrong `pick_up` or `cache` can't be reversed. Don't move it back once the tanks or the depot have been measured, since that corrects the measured one twice, and nothing refuses it. Measure the other one instead.
- A snow report is dropped if either end of its leg leaves the route, as when a waypoint is renamed or two legs are joined. Enter that snow in the plan, or report it again.

**A safe convoy can become unsafe by doing just what was forecast.**
- The spare fuel can fall on a leg that `may_close`. The forecast judges only your place and the waypoints ahead, so an outbound convoy that's safe at both ends of such a leg may be unsafe in between.
- A pick-up or a new plan can make an approved use dearer. Nothing is refused for that, and the forecast doesn't predict it.

**You may be shown as short when you aren't.**
- The route ahead counts the depot beside you only once a `pick_up` is logged. After a `turn` homeward, that goes for the way home too, even if you cached the fuel for it.
- Log a use as burned before the next tank level. Otherwise its fuel is taken off twice, until the level after.

**The records can stay wrong.**
- Give each evening's tank level in a `progress`. A `tank_level` alone would book the day's drive as missing fuel.
- A mistyped drive stays in the books as burned. Logging your true place and tank level puts the fuel aboard right, and the mistake shows as a measuring difference.
- An entry can't be reversed once its fuel has been measured. That level has put the fuel right, but the wrong amount stays in the books.

**Look after the server and the crew.**
- A data file that's cut short after a crash may open with entries missing, so keep backups of the data folder.
- The service is for a private network. Anyone who can reach it may sign up. All data is in memory and none is ever deleted, so one account can use several gigabytes, and then every crew's writes get 507.
- A name is only a name. It may be an email address, but nobody checks who owns that address. Ask a person which name they joined with before you put it on a crew.

## What's proved, and what's only tested
The compiler proves these for every route, load and amount of fuel, going by the plan and the fuel in the books:
- A use is approved only if the convoy could still reach a refuge with its storm reserve, from its own place and from each waypoint ahead.
- The spare fuel that's shown is exactly the most that's safe to use, and approving a use does what its quote said.
- No depot is counted on before the convoy can reach it, and none is counted twice.
- Every liter is carried, cached, burned, delivered or a measuring difference, and no request rewrites the log.
- Only a leader approves a use, and only a planner changes the plan or an existing crew. Someone outside a crew who asks for its traverse is refused as if it didn't exist.

It's only tested that each request reaches those calculations and sends back their answer, that a refusal has the right error, and that crashes, retries and requests at the same time neither lose nor repeat an event. Nothing shows that the planner's rates are true of real tractors. [The fine print](#the-proofs-and-tests-in-full) has both lists in full.

## Reading the allowance
`GET /traverses/:id/allowance` always has every one of these fields. Only three can be null.

| Field | What it says |
|-|-|
| `position` | This is the convoy's waypoint, or a name such as "km 75 of the leg to Shelf Depot". |
| `on_leg` | Between waypoints, this has the convoy's `leg_to` and `km`. It's null at a waypoint. |
| `heading` | This is `outbound`, or `homeward` once the leader has logged that turn. |
| `is_safe` | This is true if the convoy can drive the rest of its route, and reach a refuge from here and from each waypoint ahead. |
| `carried_liters` | The books have this much aboard, including what's set aside. |
| `set_aside_liters` | The approved uses that haven't been burned or canceled hold this much. |
| `storm_reserve_liters` | This much always stays aboard for storm days. |
| `needed_liters` | The convoy is safe with this much aboard now, and no less. It includes the storm reserve and what's set aside. It's null if not even full tanks would be enough. |
| `shortfall_liters` | The convoy needs this much more, which is 0 if it's safe. It's null when `needed_liters` is. |
| `spare_liters` | This is the most that can still be approved, and is 0 if the convoy isn't safe. It can be less than what's carried minus what's needed, since spare fuel has to be hauled. |
| `days_left` | These are the planned days of the route ahead, rounded up, and at least 1. |
| `approved_today_liters` | The uses that were approved on this UTC day come to this much. |
| `daily_liters` | This is the day's allowance: the spare fuel plus what was approved today, divided by the days left and rounded down. It's 0 if the convoy isn't safe. |
| `left_today_liters` | This much of the day's allowance hasn't been approved yet. It's never negative. |
| `delivery_liters` | The convoy can expect to hand over this much at the last waypoint. It's 0 if it's heading home, or wouldn't get there. |
| `open_uses` | Each open use has its `number`, the `use` itself, the `liters` that it holds now, its `approved_liters` and the date that it was `approved_on`. |
| `waypoints` | This is the forecast for the convoy's own place, and then for each waypoint ahead. |

In `waypoints`, a field that has no value is missing, and not null.

| Field | What it says |
|-|-|
| `name` | This names the waypoint, or the convoy's place. |
| `fuel` | This has the liters `burned` on the drive there, aboard `on_arrival`, loaded `from_depot` and aboard `on_leaving`. It's missing if the convoy would run dry before it got there. |
| `reserve_liters` | This is the least that gets from there to a refuge, with the storm reserve and what's set aside still aboard. It's missing if there's no way to one, even with full tanks. |
| `way_to_refuge` | That way is `back` or `onward`, or `stay` at a refuge. It's missing when `reserve_liters` is. |
| `is_safe` | This is true if the convoy arrives with the storm reserve and what's set aside, and leaves with the reserve. |

## Reading a quote
`POST /traverses/:id/quote` takes a `heating` or a `detour`, written just like the event that approves it. Its answer always has every one of these fields.

| Field | What it says |
|-|-|
| `liters` | The use would burn this much, with the convoy's present load. |
| `is_safe` | This is true if it fits in the spare fuel. |
| `first_unsafe_waypoint` | This names the first waypoint where the convoy wouldn't be safe with the use approved, which may be its own place. It's null if the use is safe. |
| `is_within_today` | This is true if it fits in what's left of the day's allowance. That's only advice, and a safe use that's over it is still approved. |
| `takes_from_delivery_liters` | The expected delivery would fall by this much. That can be less than the use burns, since fuel that's gone isn't hauled. |
| `delivery_after_liters` | The expected delivery would then be this much. |

## The plan
example/traverse.json shows a whole plan. It gives the tanks' `capacity_liters`, the `storm_days` to keep fuel for, the burn `rates`, the `sleds`, the `start` and the `legs`. Each leg leads `to` a waypoint, and has its `km`, `days` and `snow`, which is `firm` unless it says otherwise. Any waypoint can have a depot, and one that `is_refuge` is a safe place to stop.

A sled has its weight in `kg`, and may name the waypoint to `drop_at`. A leg that `may_close`, such as a crevasse field, isn't counted on as the way to a refuge in the outbound direction. The `rates` may also set `fuel_kg_per_liter`, which is 0.82 by default, and `snow_percent`, which is `{"firm": 100, "sastrugi": 120, "soft": 150, "deep": 200}`.

## The calculation
A leg, a part of one or a detour burns this much, rounded up to a liter:

    km × snow percent / 100 × (liters_per_km + liters_per_tonne_km × tonnes) + days × camp_liters_per_day

`tonnes` is the hitched sleds and the fuel aboard as the drive begins, so each leg costs less as the load lightens. The *storm reserve* is `storm_days × storm_liters_per_day`. A waypoint's *reserve* is the least fuel that gets from there to a refuge, back or onward, with the storm reserve and any fuel that's set aside for approved uses still aboard.

From the waypoint where the convoy stands, the way `back` begins by loading the depot there, as far as the tanks hold. That reserve is the least that must be aboard before loading, and is never less than the storm reserve plus what's set aside. The way `onward` and the route ahead count that depot only after a `pick_up`.

The convoy is *safe* if it can drive the rest of its route, holding the reserve here and at every waypoint ahead. Its *spare* fuel is the most that it could set aside and still be safe. That allows for its weight and its room in the tanks, so it may be burned anywhere on the way.

An approved use is *open* until it's logged as burned or canceled, and stays in the books as carried until then. It *holds* the greater of its approved liters and what it would be quoted now, with the present fuel, sleds and rates, and that's what is set aside. An entry's `set_aside_liters` is the change in all that's held.

### Between waypoints
A mechanic logs `progress` to a whole km of a leg, counted from that leg's start in the plan, whatever the heading. The convoy has to be on that leg or at one of its ends, and may move forward or back. Progress books the drive and any tank level as an arrival does.

A part of a leg burns by the formula above. The days up to a km are the leg's days × km ÷ the leg's km, rounded down to a tenth, and a part has the difference between those at its ends.

The allowance, quotes and approvals start from the convoy's place. The reserve there is the lesser of two ways, and `back` wins a tie:
- `back` is the usual retreat, beginning with the part behind.
- `onward` is to reach the next waypoint, and hold its reserve once its depot is loaded.

A retreat from a waypoint ahead drives the convoy's leg whole. An `arrival` is at either end of the leg. A `pick_up`, `cache` or `delivery` gets 409 `between_waypoints`. A new plan has to keep the leg, with the same start and end in the same order, and longer than the convoy's km, or it gets 409 `convoy_off_route`.

On a leg that `may_close`, the way in the outbound direction doesn't count, however little of it is left. Unless the convoy is outbound on such a leg, progress toward the next waypoint with no tank level costs at most one liter of spare fuel each time, since each part's burn is rounded up. A convoy with none to spare may then be shown as short.

### Snow reports and new plans
A mechanic's report overrides the plan's snow, for better or worse. When the plan is replaced:
- A leg with the same start, end, `km` and planned snow as before keeps its report, or its lack of one.
- Any other leg takes the worst of its planned snow and each old report that covers it. A report covers the legs between its old leg's two ends, in either order, and is dropped if either end leaves the route.
- Worst means the highest percent in the new plan. The planned snow wins a tie, and the leg then has no report. Between tied reports, the later of `firm`, `sastrugi`, `soft` and `deep` wins.

## Reversing a mistyped entry
To take back a wrong `supply`, `burn` or `delivery`, log `{"type": "reversal", "entry": 2}` with its number, and then log the right amount as usual. The old entry stays in the log, and the reversal is a new one with the opposite liters. A supply to a depot comes out of that depot. The others go into or out of the tanks. Drives logged since keep their burn, and open uses are priced on the new load. A reversal is recorded even if it leaves the convoy unsafe.

It's refused, in this order, with:
1. 400 `unknown_entry`, if the number isn't in this traverse's log.
2. 409 `not_reversible`, if the entry is of another type, has been reversed already, or is a delivery and the convoy isn't at the present plan's last waypoint. So is an entry whose fuel has been measured after it: a depot's supply by a `depot_level` of that name, and any other by a `tank_level` or a drive's `tank_liters`. A reversal never goes against the measuring difference.
3. 409 `not_enough_aboard`, `not_enough_in_depot` or `over_capacity`, if the fuel isn't there or doesn't fit. A depot that has left the route has no fuel.

## The API
Bodies are JSON, and amounts are whole liters. An error has a code and a message, as in `{"error": "unsafe", "message": "…"}`. Send an `Idempotency-Key` header to make a write safe to retry for 365 days. The lists of traverses and events come in pages. They take a `?limit=` of 1 to 200, which is 50 by default, and a `?from=`, which is the `next` of the page before. On the last page, `next` is null.

| Route | Who | What it does |
|-|-|-|
| `POST /join`, `/login` | anyone | Takes a `name` and `password`, and returns a bearer `token`. `POST /logout` ends just that token |
| `POST /traverses` | any member | Creates one from a `name` and `plan`, as in example/traverse.json. Its creator is its planner |
| `GET /traverses`, `/traverses/:id` | crew | Lists yours, or shows one's plan, snow reports and unhitched sleds |
| `PUT /traverses/:id/plan` | planner | Replaces the plan |
| `GET /traverses/:id/crew` | crew | Lists the crew |
| `PUT`, `DELETE /traverses/:id/crew/:name` | planner | Sets a member's `roles`, or removes them |
| `GET /traverses/:id/allowance` | crew | The spare fuel, today's allowance, the expected delivery, and the fuel and reserve here and at each waypoint ahead |
| `POST /traverses/:id/quote` | crew | What a `heating` or `detour` would burn and take from the delivery, and whether it's safe. It saves nothing |
| `POST /traverses/:id/events` | see below | Logs an event, and returns its `number` and what it added to the books |
| `GET /traverses/:id/events` | crew | The log, oldest first |
| `GET /traverses/:id/books` | crew | Liters supplied, carried, cached, burned, delivered, and the measuring difference |

| Event `type` | Who | Fields (`?` is optional) |
|-|-|-|
| `supply` | planner | `liters` of new fuel, in the tanks or at the waypoint `depot?` |
| `depot_level` | planner, mechanic | `depot`, `liters` as measured |
| `tank_level` | mechanic | `liters` as measured |
| `arrival` | mechanic | `waypoint`, `tank_liters?` as measured before any depot is loaded |
| `progress` | mechanic | `leg_to` (a waypoint), `km` of at least 1, `tank_liters?`. Gets 400 `beyond_leg` at or past the leg's end, and 409 `not_adjacent` if the convoy is elsewhere or at that km already |
| `snow` | mechanic | `leg_to` (a waypoint), `snow`: `firm`, `sastrugi`, `soft` or `deep` |
| `sled` | mechanic | `name`, `is_hitched` |
| `pick_up`, `cache`, `delivery` | mechanic | `liters`, where the convoy stands |
| `burn` | mechanic | `liters` that had to be burned, `reason`: `storm`, `camp` or `recovery` |
| `reversal` | planner, mechanic | `entry`, the number of the `supply`, `burn` or `delivery` to take back, whoever logged it |
| `heating` | leader | `hours`. Approves it, or gets 409 `unsafe` |
| `detour` | leader | `km` there and back, `snow`, `days?`. Approves it, or gets 409 `unsafe` |
| `use_burned` | mechanic, leader | `use` (the approval's number), `liters?` if it took more or less than it holds |
| `use_canceled` | leader | `use` |
| `turn` | leader | `heading`: `outbound` or `homeward` |

## The proofs and tests in full
The proofs about safety and the forecast share these limits:
- They go by the fuel in the books. After a typo or a reversal, that may be more than is really there, until a new level is logged.
- They judge the convoy's place and each waypoint ahead, but not the places between those.
- They take it that the crew loads each depot ahead, loads the one beside it before a retreat, and drops each sled as planned, and that no open use gets dearer.

**Proved about safety,** for every route, load and amount of fuel, wherever the convoy is:
- A leg, a part of one or a detour burns what the formula above says, and heating burns its hours at the heater's rate, rounded up.
- The route that's judged has the plan's rates, storm reserve, refuges and legs, in the direction that the convoy is heading. It has the latest snow reports, the books' depots, and the sleds that are hauled from each waypoint. No waypoint is on it twice. Between waypoints, it has the km and days of the parts behind and ahead.
- A new plan has just the snow reports that the rules above give it. So a leg with a new start, end, length or planned snow is never judged on better snow than the planner entered, or than a report that covers it. Any other leg keeps its report.
- A use is approved exactly when the convoy is safe with its fuel set aside, unless 1,000 are already open. Nothing else opens a use.
- Each open use holds the greater of its approved liters and what it would be quoted now. The allowance, quotes and approvals count that, and `use_burned` without `liters` books it.
- A safe convoy may burn what's set aside here or at any waypoints ahead, or never. It can still reach a refuge from each with its whole storm reserve.
- The spare fuel that's shown is exactly the most that's safe to set aside, and what's left for today is never more than that. A quote calls a use safe by the same rule.
- Progress toward the next waypoint, with no tank level, lowers the spare fuel that's shown by at most a liter, unless the convoy is outbound on a leg that may close.
- A convoy that holds a place's reserve, and then burns its whole storm reserve there, still reaches a refuge.
- A safe convoy has the fuel to haul its sleds to each waypoint ahead, counting only what's aboard and the depots before that waypoint. Where the only way to a refuge is back, it has the fuel for the retreat as well. Each depot counts once, even if it's passed twice.
- The way back from the convoy's waypoint counts the depot there just once. With the storm reserve and what's set aside aboard, the convoy can retreat exactly when it could after picking up some or all of that depot.
- The reserve that's shown is enough to reach a refuge by the way that's shown, which crosses no `may_close` leg in the outbound direction. Between waypoints, it's enough to reach the leg's end before any depot counts.

**Proved about the forecast:**
- It shows the fuel that the convoy has here and will have at each waypoint ahead, and the least reserve there. Its waypoints are all safe exactly when the convoy is.
- An outbound convoy's expected delivery is the most that it could hand over at the last waypoint and still hold the reserve there. It counts only fuel that's hauled there, and takes approved uses as burned before the convoy drives on.
- A quote shows how much less that would be after a use. That's never negative, and for a safe use it's at most what the use burns. Approving the use leaves the delivery that was quoted, and takes just its liters from the spare fuel.
- A safe convoy's daily allowance is the spare fuel, plus today's uses, shared over the days that are left. An approval adds just its liters to today's uses. That burning or canceling it later corrects the right day is only tested.

**Proved about the books and the crew:**
- The liters supplied always equal those carried, cached, burned and delivered, plus the measuring difference. A refused event changes nothing, and a new plan moves no fuel. It leaves the convoy at the same waypoint, or at the same km between the same two.
- Each event moves the right number of liters between the right accounts, and touches no other account or depot. It changes the convoy's position, heading, snow reports, sleds and open uses just as it says.
- An event other than a use is accepted exactly when what it names exists and is in reach, and the fuel is there and fits. A reversal also has to name a supply, burn or delivery that hasn't been reversed, and whose fuel hasn't been measured since. A delivery is reversed only at the last waypoint, where it can be logged again.
- A reversal books just the opposite of the event that it undoes, and moves no fuel in tanks or a depot that's been measured since. No request reverses an entry twice.
- Reversing a supply, burn or delivery at once leaves the totals, each depot and the whole allowance exactly as they were, and is never refused for lack of fuel or room. That the log finds the new entry and allows this is only tested.
- No request rewrites the log, or changes the books' totals by anything but the liters that it logs.
- No request changes the convoy's position, heading, depots or which uses are open, except as the one event that it logs says. Snow reports and unhitched sleds change only by that event, or by a new plan.
- Only a leader opens a use, and only a planner changes a plan or an existing crew. No event is logged by a role that may not. That those roles are the ones in the table above is only tested.
- Someone outside a crew who asks for its traverse, crew or log gets just the refusal that an unknown id gets.

The rules about the log and the roles are proved for every request, and checked at every save too. The other proofs are about the functions that a request calls. They all take the store's word that it returns what was saved.

**Checked at every save, and not proved:** a crew has a planner, and the limits on crews, logs and traverses hold.

**Only tested:**
- Each request hands those functions the right caller, date and event, and for a reversal the right earlier event, and sends back their answer.
- A convoy that follows its forecast is still judged safe at each waypoint, once it has logged the pick-up and the sleds dropped there. It stays safe when a use is burned or canceled. The exception is a pick-up that makes a detour dearer.
- An entry's `at` and `set_aside_liters`, the allowance's `position` and `on_leg`, and what a place between waypoints is called.
- Which error a refused event gets, and that `back` wins a tie.
- Logging in and out, the pages of a list, and which fields are null or missing.
- Which sled reports a new plan keeps, that it keeps each day's total, and when a plan is refused.
- Which waypoint a quote names as the first unsafe one, and whether the use is within today's allowance.
- A planner can set the roles of any member, or remove them, whatever their name.
- Writes, retries and the list of traverses reveal nothing outside a crew.
- Crashes and retries neither lose nor repeat an event, and requests at the same time don't spend the same fuel or reverse the same entry.

Random trips, with their own rates, changes of plan, days, quotes and reversals, are compared with a separate, plain model of a convoy.
