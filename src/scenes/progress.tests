// A convoy between waypoints.
import json
import tasks
import server/scenarios
import ../event_json {
  arrival, cache, delivery, depot_level, detour, heating, pick_up, progress, snow, supply,
  tank_level, turn,
}
import ../main { with_server }
import ../plan { Leg, Waypoint }
import ../samples { example_plan }
import ./trip { refusal, restart, set_out }

with scenarios

test "progress books the part that was driven, and the allowance starts from there" {
  with_server(() => {
    (trip, place) = (set_out(150_000), "km 75 of the leg to Shelf Depot")
    entry = trip.log(progress("Shelf Depot", 75))
    expect entry.int_at("liters.burned") == 5_006 and entry.text_at("at") == place

    shown = trip.allowance()
    expect shown.text_at("position") == place and shown.text_at("waypoints.0.name") == place
    expect shown.json_at("on_leg") == `{"leg_to":"Shelf Depot","km":75}`
    expect shown.int_at("spare_liters") == 43_767 and shown.int_at("delivery_liters") == 65_556
    expect shown.int_at("days_left") == 24 and shown.int_at("daily_liters") == 1_823
    expect trip.reserve() == (6_214, "back")

    measured = trip.log(progress("Shelf Depot", 150, tank_liters: 139_900))
    expect measured.int_at("liters.burned") == 4_966 and measured.int_at("liters.difference") == 128

    expect trip.log(arrival("Shelf Depot")).int_at("liters.burned") == 22_873
    there = trip.allowance()
    expect there.int_at("carried_liters") == 117_027 and there.int_at("spare_liters") == 43_878
    expect there.json_at("on_leg") == "null"
  })
}

test "a convoy turns back partway along a leg" {
  with_server(() => {
    trip = set_out(150_000)
    expect trip.log(progress("Shelf Depot", 300)).int_at("liters.burned") == 20_052
    expect trip.reserve() == (16_962, "back")

    _ = trip.log(turn("homeward"))
    shown = trip.allowance()
    expect shown.text_at("waypoints.0.name") == "km 300 of the leg to Shelf Depot"
    expect shown.text_at("waypoints.1.name") == "Coast" and shown.int_at("waypoints.size") == 2
    expect shown.int_at("spare_liters") == 107_983 and shown.int_at("days_left") == 5
    expect trip.reserve() == (16_962, "onward")

    expect trip.log(progress("Shelf Depot", 100)).int_at("liters.burned") == 12_777
    expect trip.log(arrival("Coast")).int_at("liters.burned") == 6_200
    expect trip.allowance().int_at("carried_liters") == 110_971
  })
}

test "progress is a mechanic's, to a new km inside a leg that's in reach" {
  with_server(() => {
    trip = set_out(150_000)
    for km in [500, 1_001, Int.max_value()] {
      expect refusal(trip.send(progress("Shelf Depot", km))) == "400 beyond_leg"
    }

    expect refusal(trip.send(progress("Shelf Depot", 0))) == "400 bad_request"
    expect refusal(trip.send(progress("Coast", 10))) == "400 unknown_leg"
    expect refusal(trip.send(progress("Vostok", 10))) == "400 unknown_waypoint"
    expect refusal(trip.send(progress("Glacier Foot", 520))) == "400 beyond_leg"
    expect refusal(trip.send(progress("Glacier Foot", 10))) == "409 not_adjacent"
    expect trip.add_member("bo", ["leader"]).send(progress("Shelf Depot", 75)).status() == 403

    _ = trip.log(progress("Shelf Depot", 75))
    for event in [
      progress("Shelf Depot", 75),
      progress("Glacier Foot", 10),
      arrival("Glacier Foot"),
    ] {
      expect refusal(trip.send(event)) == "409 not_adjacent"
    }

    _ = trip.log(tank_level(100))
    expect refusal(trip.send(progress("Shelf Depot", 150))) == "409 not_enough_aboard"
    expect trip.allowance().int_at("on_leg.km") == 75
  })
}

test "the same progress, logged twice at once, is booked once" {
  with_server(() => {
    trip = set_out(150_000)
    event = progress("Shelf Depot", 75)
    replies = simulate(only: [], () => tasks.map_index(2, _ => trip.send(event)))
    expect replies.map(reply => reply.status()).sorted() == [201, 409]
    expect trip.books().burned == 5_006
  })
}

test "the depot behind counts for a retreat, and is loaded only back at its waypoint" {
  with_server(() => {
    trip = set_out(150_000)
    _ = trip.log(supply(10_000, depot: "Shelf Depot"))
    _ = trip.log(arrival("Shelf Depot"))
    _ = trip.log(progress("Glacier Foot", 20))
    shown = trip.allowance()
    expect shown.int_at("spare_liters") == 52_804 and shown.int_at("delivery_liters") == 65_318
    expect trip.reserve() == (17_788, "back")
    for event in [pick_up(1), cache(1), delivery(1)] {
      expect refusal(trip.send(event)) == "409 between_waypoints"
    }

    expect trip.log(arrival("Shelf Depot")).int_at("liters.burned") == 826
    expect trip.allowance().text_at("heading") == "outbound"
    _ = trip.log(pick_up(10_000))
    expect trip.allowance().int_at("carried_liters") == 124_926
  })
}

test "near a depot, the reserve is for the way onward, while the depot has fuel" {
  with_server(() => {
    trip = set_out(40_000)
    _ = trip.log(supply(100_000, depot: "Shelf Depot"))
    expect trip.spare() == 11_898

    _ = trip.log(progress("Shelf Depot", 450))
    shown = trip.allowance()
    expect shown.int_at("carried_liters") == 17_228 and shown.int_at("spare_liters") == 12_065
    expect trip.reserve() == (5_073, "onward")

    _ = trip.log(tank_level(5_000))
    short = trip.allowance()
    expect short.json_at("is_safe") == "false" and short.int_at("shortfall_liters") == 73

    _ = trip.log(depot_level("Shelf Depot", 0))
    expect trip.reserve() == (24_546, "back")
  })
}

test "outbound on a leg that may close, a use has to leave the way back" {
  with_server(() => {
    trip = set_out(150_000)
    for waypoint in ["Shelf Depot", "Glacier Foot"] { _ = trip.log(arrival(waypoint)) }
    expect trip.spare() == 43_506

    _ = trip.log(progress("Glacier Top", 120))
    expect trip.reserve() == (49_690, "back") and trip.spare() == 34_887

    use = detour(500, "deep")
    quoted = trip.quote(use)
    expect quoted.int_at("liters") == 37_243
    expect quoted.text_at("first_unsafe_waypoint") == "km 120 of the leg to Glacier Top"
    expect refusal(trip.send(use)) == "409 unsafe"

    expect trip.log(arrival("Glacier Top")).int_at("liters.burned") == 418
    expect trip.spare() == 63_124
  })
}

test "all that's spare between waypoints may be used, and the next one is still safe" {
  with_server(() => {
    trip = set_out(150_000)
    _ = trip.log(progress("Shelf Depot", 250))
    shown = trip.allowance()
    expect shown.int_at("spare_liters") == 44_020
    expect shown.int_at("waypoints.1.reserve_liters") == 27_154
    expect shown.int_at("waypoints.2.reserve_liters") == 45_290

    for hours in [2_400.0, 2_400.0, 1_972.3] { _ = trip.log(heating(hours)) }
    expect trip.spare() == 0
    expect refusal(trip.send(heating(0.1))) == "409 unsafe"

    _ = trip.log(arrival("Shelf Depot"))
    there = trip.allowance()
    expect there.int_at("carried_liters") == 117_196
    expect there.json_at("is_safe") == "true" and there.int_at("spare_liters") == 0
  })
}

test "a new plan has to keep the convoy's leg, and the convoy keeps its km" {
  with_server(() => {
    trip = set_out(150_000)
    _ = trip.log(progress("Shelf Depot", 300))
    var shorter = example_plan(), split = example_plan(), longer = example_plan()
    shorter.legs[0].km = 300
    split.legs[0].km = 100
    split.legs.insert(0, Leg { to: Waypoint { name: "Midway" }, km: 400, days: 5 })
    for plan in [shorter, split] {
      expect refusal(trip.send_plan(json.encode(plan))) == "409 convoy_off_route"
    }

    longer.legs[0].km = 600
    trip.replan(longer)
    shown = trip.allowance()
    expect shown.int_at("on_leg.km") == 300
    expect shown.int_at("spare_liters") == 33_482 and shown.int_at("days_left") == 22

    _ = trip.log(snow("Shelf Depot", "deep"))
    deep = trip.allowance()
    expect deep.int_at("spare_liters") == 18_019 and trip.reserve().0 == 21_643
    expect trip.books().burned == 20_052

    restart()
    expect trip.allowance().body == deep.body
  })
}
