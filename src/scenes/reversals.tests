// Taking back a mistyped supply, burn or delivery.
import tasks
import server/scenarios
import ../books { Line }
import ../event_json {
  arrival, burn, cache, delivery, depot_level, detour, pick_up, progress, reversal, supply,
  tank_level, turn,
}
import ../main { with_server }
import ../plan { Leg, Waypoint }
import ../samples { example_plan }
import ./trip { Trip, crewed, refusal, restart, set_out }

with scenarios

// The convoy is at the Pole, and entry 6 is its delivery.
fn delivered_trip() -> Trip {
  trip = set_out(150_000)
  trip.drive_to_pole()
  expect trip.log(delivery(60_000)).int_at("number") == 6
  trip
}

// ## What a reversal does

test "a mistyped supply is reversed, and the right one leaves no difference" {
  with_server(() => {
    trip = set_out(150_000)
    before = (trip.get("/books").body, trip.allowance().body)
    _ = trip.log(supply(100_000, depot: "Shelf Depot"))
    expect trip.spare() == 113_065

    entry = trip.log(reversal(2))
    expect entry.int_at("number") == 3 and entry.json_at("event") == reversal(2)
    expect entry.int_at("liters.supplied") == -100_000 and entry.int_at("liters.cached") == -100_000
    expect trip.spare() == 43_506
    expect (trip.get("/books").body, trip.allowance().body) == before

    _ = trip.log(supply(10_000, depot: "Shelf Depot"))
    expect trip.books() == Line { supplied: 160_000, carried: 150_000, cached: 10_000 }
    expect trip.spare() == 51_845
  })
}

test "a drive keeps its burn when an earlier burn is reversed" {
  with_server(() => {
    trip = set_out(150_000)
    for event in [burn(10_000), progress("Shelf Depot", 75), reversal(2)] { _ = trip.log(event) }
    expect trip.books() == Line { supplied: 150_000, carried: 145_105, burned: 4_895 }
    expect trip.spare() == 43_854 and trip.allowance().int_at("on_leg.km") == 75
  })
}

test "a reversal prices the open uses on the new load" {
  with_server(() => {
    trip = set_out(150_000)
    _ = trip.log(burn(30_000))
    approval = trip.log(detour(40, "soft", days: 1))
    expect approval.int_at("set_aside_liters") == 2_563

    expect trip.log(reversal(2)).int_at("set_aside_liters") == 177
    expect trip.allowance().int_at("open_uses.0.liters") == 2_740 and trip.spare() == 40_766
    expect refusal(trip.send(reversal(3))) == "409 not_reversible"
  })
}

test "a mechanic reverses a planner's supply, even if the convoy is then unsafe" {
  with_server(() => {
    trip = set_out(150_000)
    _ = trip.log(supply(15_000))
    bo = trip.add_member("bo", ["leader"])
    expect bo.send(reversal(1)).status() == 403

    expect trip.set_roles("bo", ["mechanic"]).status() == 204
    expect bo.send(reversal(1)).status() == 201
    expect trip.books() == Line { supplied: 15_000, carried: 15_000 }
    shown = trip.allowance()
    expect shown.json_at("is_safe") == "false" and shown.int_at("shortfall_liters") == 78_667
  })
}

// ## Just once

test "a delivery is reversed just once, even after a restart" {
  with_server(() => {
    trip = delivered_trip()
    _ = trip.log(reversal(6))
    expect trip.books().carried == 65_920 and trip.books().delivered == 0

    restart()
    for entry in [5, 6, 7] {
      expect refusal(trip.send(reversal(entry))) == "409 not_reversible"
    }

    for entry in [8, 0, -1, Int.min_value(), Int.max_value()] {
      expect refusal(trip.send(reversal(entry))) == "400 unknown_entry"
    }
  })
}

test "two people who reverse an entry at once reverse it once, in their own log" {
  with_server(() => {
    (planner, mechanic, leader) = crewed()
    (other_planner, _, _) = crewed("bo")
    for _ in 0..2 { _ = planner.log(supply(1)) }
    people = [planner, mechanic]
    replies = simulate(only: [], () => tasks.map_index(2, i => people[i].send(reversal(1))))
    expect replies.map(reply => reply.status()).sorted() == [201, 409]
    expect leader.books().supplied == 1

    expect other_planner.send(reversal(1)).text_at("error") == "unknown_entry"
    _ = other_planner.log(supply(1))
    _ = other_planner.log(reversal(1))
  })
}

// ## Where the convoy and the fuel have to be

test "a delivery is reversed at the last waypoint of the present plan" {
  with_server(() => {
    trip = delivered_trip()
    var plan = example_plan()
    plan.legs.push(Leg { to: Waypoint { name: "Dome" }, km: 10, days: 1 })
    trip.replan(plan)
    expect refusal(trip.send(reversal(6))) == "409 not_reversible"

    _ = trip.log(arrival("Dome"))
    entry = trip.log(reversal(6))
    expect entry.int_at("liters.carried") == 60_000 and entry.int_at("liters.delivered") == -60_000
    expect entry.text_at("at") == "Dome"
  })
}

test "a delivery is reversed only back where the right amount can be logged" {
  with_server(() => {
    trip = set_out(200_000)
    trip.drive_to_pole()
    expect trip.log(delivery(66_000)).int_at("number") == 6
    _ = trip.log(turn("homeward"))
    _ = trip.log(progress("Pole", 490))
    expect refusal(trip.send(reversal(6))) == "409 not_reversible"
    expect trip.books().carried == 40_319 and trip.allowance().int_at("shortfall_liters") == 25_869

    for event in [arrival("Pole"), reversal(6), delivery(60_000)] { _ = trip.log(event) }

    expect trip.books().carried == 45_900 and trip.books().delivered == 60_000
  })
}

test "a reversal needs the fuel aboard, or the room for it" {
  with_server(() => {
    trip = set_out(150_000)
    _ = trip.log(progress("Shelf Depot", 75))
    expect refusal(trip.send(reversal(1))) == "409 not_enough_aboard"

    _ = trip.log(burn(10_000))
    _ = trip.log(supply(60_000))
    expect refusal(trip.send(reversal(3))) == "409 over_capacity"
      and trip.books().carried == 194_994

    for entry in [4, 3] { _ = trip.log(reversal(entry)) }
    expect trip.books().carried == 144_994
  })
}

test "a depot's supply is reversed from anywhere, if the depot has all of it" {
  with_server(() => {
    trip = set_out(150_000)
    _ = trip.log(supply(10_000, depot: "Shelf Depot"))
    _ = trip.log(arrival("Shelf Depot"))
    _ = trip.log(pick_up(1))
    expect refusal(trip.send(reversal(2))) == "409 not_enough_in_depot"

    _ = trip.log(cache(1))
    _ = trip.log(progress("Glacier Foot", 20))
    _ = trip.log(reversal(2))
    expect trip.books().cached == 0 and trip.books().carried == 115_752 and trip.spare() == 43_542
    expect refusal(trip.send(reversal(2))) == "409 not_reversible"
  })
}

test "a depot that has left the route has no fuel for a reversal" {
  with_server(() => {
    trip = set_out(150_000)
    _ = trip.log(supply(10_000, depot: "Shelf Depot"))
    _ = trip.log(arrival("Shelf Depot"))
    _ = trip.log(pick_up(10_000))
    _ = trip.log(arrival("Glacier Foot"))
    var plan = example_plan()
    plan.legs[0].to.name = "Ridge"
    trip.replan(plan)
    expect refusal(trip.send(reversal(2))) == "409 not_enough_in_depot"
  })
}

test "a depot that has left the route and come back gives up a supply from what it holds now" {
  with_server(() => {
    trip = set_out(150_000)
    _ = trip.log(supply(3_000, depot: "Shelf Depot"))
    _ = trip.log(arrival("Shelf Depot"))
    _ = trip.log(pick_up(3_000))
    _ = trip.log(arrival("Glacier Foot"))
    var renamed = example_plan()
    renamed.legs[0].to.name = "Ridge"
    trip.replan(renamed)
    trip.replan(example_plan())
    expect refusal(trip.send(reversal(2))) == "409 not_enough_in_depot"

    _ = trip.log(supply(5_000, depot: "Shelf Depot"))
    _ = trip.log(reversal(2))
    expect trip.books().cached == 2_000 and trip.spare() == 47_860
  })
}

// ## Once the fuel has been measured

test "fuel that a tank level has found isn't put back again by a reversal" {
  level = each(
    tank_level(102_000),
    progress("Shelf Depot", 75, tank_liters: 97_500),
    arrival("Shelf Depot", tank_liters: 72_000),
  )

  with_server(() => {
    trip = set_out(105_000)
    _ = trip.log(burn(30_000))  // It was really 3,000.
    _ = trip.log(level)
    _ = trip.log(burn(100))

    restart()
    _ = trip.log(reversal(4))
    reply = trip.send(reversal(2))
    expect refusal(trip.send(detour(400, "firm"))) == "409 unsafe"
    expect refusal(reply) == "409 not_reversible"
  })
}

test "a tank level settles both a delivery and a supply" {
  with_server(() => {
    trip = delivered_trip()
    _ = trip.log(supply(100))
    _ = trip.log(tank_level(60_000))
    for entry in [6, 7] {
      expect refusal(trip.send(reversal(entry))) == "409 not_reversible"
    }
  })
}

test "a supply to the tanks isn't reversed once they've been measured" {
  with_server(() => {
    trip = set_out(8_000)  // It was really 80,000.
    _ = trip.log(tank_level(80_000))
    expect refusal(trip.send(reversal(1))) == "409 not_reversible"
    expect trip.books().carried == 80_000 and trip.allowance().int_at("shortfall_liters") == 13_667

    _ = trip.log(supply(5_000))
    _ = trip.log(depot_level("Shelf Depot", 0))
    _ = trip.log(reversal(3))

    expect trip.log(supply(5_000)).int_at("number") == 6
    _ = trip.log(progress("Shelf Depot", 75, tank_liters: 81_000))
    expect refusal(trip.send(reversal(6))) == "409 not_reversible"
  })
}

test "a supply to a depot isn't reversed once that depot has been measured" {
  with_server(() => {
    trip = set_out(150_000)
    _ = trip.log(supply(3_000, depot: "Shelf Depot"))  // It was really 30,000.
    _ = trip.log(supply(500, depot: "Glacier Foot"))
    _ = trip.log(depot_level("Shelf Depot", 30_000))
    _ = trip.log(tank_level(150_000))

    restart()
    expect refusal(trip.send(reversal(2))) == "409 not_reversible"
    _ = trip.log(reversal(3))
    expect trip.books().cached == 30_000 and trip.spare() == 68_521

    _ = trip.log(depot_level("Shelf Depot", 0))
    expect refusal(trip.send(reversal(2))) == "409 not_reversible"
  })
}

test "a depot's level settles its supply, even once it has left the route" {
  with_server(() => {
    trip = set_out(150_000)
    _ = trip.log(supply(10_000, depot: "Shelf Depot"))
    _ = trip.log(depot_level("Shelf Depot", 0))
    var plan = example_plan()
    plan.legs[0].to.name = "Ridge"
    trip.replan(plan)
    expect refusal(trip.send(reversal(2))) == "409 not_reversible"
  })
}

test "a depot's supply isn't settled by an earlier level, or by another convoy's" {
  with_server(() => {
    trip = set_out(150_000)
    (_, other_mechanic, _) = crewed("bo")
    level = depot_level("Pole", 5)
    _ = trip.log(level)
    _ = trip.log(supply(700, depot: "Pole"))
    for _ in 0..4 { _ = other_mechanic.log(level) }
    expect trip.log(reversal(3)).int_at("liters.cached") == -700
  })
}

test "a depot's level doesn't settle a burn, nor does another convoy's tank level" {
  with_server(() => {
    trip = set_out(150_000)
    (_, other_mechanic, _) = crewed("bo")
    _ = trip.log(burn(30_000))
    _ = trip.log(depot_level("Coast", 5))
    for _ in 0..4 { _ = other_mechanic.log(tank_level(5)) }
    expect trip.log(reversal(2)).int_at("liters.carried") == 30_000
  })
}
