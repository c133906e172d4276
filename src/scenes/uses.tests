// Quoting and approving a detour or extra heating, and what it holds while it's open.
import tasks
import server/scenarios { day, wait }
import ../event_json {
  arrival, cache, detour, heating, pick_up, supply, tank_level, use_burned, use_canceled,
}
import ../main { with_server }
import ../samples { example_plan, sample_plan }
import ./trip { Trip, crewed, refusal, restart, set_out }

with scenarios

// A detour is approved at the Coast as use 2, and then a mechanic picks up a large depot.
fn detour_after_pick_up() -> Trip {
  trip = set_out(105_000)
  approval = trip.log(detour(100, "firm"))
  expect approval.int_at("number") == 2 and approval.int_at("set_aside_liters") == 3_874

  _ = trip.log(supply(100_000, depot: "Shelf Depot"))
  _ = trip.log(arrival("Shelf Depot"))
  expect trip.allowance().int_at("open_uses.0.liters") == 3_874

  mechanic = trip.add_member("bo", ["mechanic"])
  expect mechanic.log(pick_up(100_000)).int_at("set_aside_liters") == 688
  trip
}

test "only the leader approves a use, and two at once can't spend the same fuel" {
  with_server(() => {
    (planner, mechanic, leader) = crewed()
    _ = planner.log(supply(6_000))
    use = detour(100, "firm")
    expect planner.send(use).status() == 403
    expect mechanic.send(use).status() == 403

    replies = simulate(only: [], () => tasks.map_index(2, _ => leader.send(use)))
    expect replies.map(reply => reply.status()).sorted() == [201, 409]
    expect replies.any(reply => reply.contains("unsafe"))
    expect leader.get("/events").int_at("events.1.set_aside_liters") == 1_106

    restart()
    expect leader.allowance().int_at("open_uses.0.liters") == 1_106
    expect mechanic.log(use_burned(2)).int_at("liters.burned") == 1_106
  })
}

test "approvals that race with a low tank reading never set aside more than is spare" {
  with_server(() => {
    trip = set_out(6_000, sample_plan())

    // Before the reading, there's enough for either use but not both. After it, there's none.
    events = [tank_level(4_500), heating(400), heating(400)]
    replies = simulate(only: [], () => tasks.map(events, event => trip.send(event)))
    approvals = replies[0].int_at("number") - 2
    expect approvals <= 1
    expect replies[1..].count(reply => reply.status() == 201) == approvals
    expect replies[1..].count(reply => reply.contains("unsafe")) == 2 - approvals
    expect trip.allowance().int_at("set_aside_liters") == approvals * 1_000
  })
}

test "a quote changes nothing, and an approval does what was quoted" {
  with_server(() => {
    (planner, _, leader) = crewed()
    _ = planner.log(supply(6_000))
    before = leader.allowance()
    quoted = leader.quote(heating(120))
    expect leader.allowance().body == before.body

    expect leader.log(heating(120)).int_at("set_aside_liters") == quoted.int_at("liters")
    after = leader.allowance()
    expect after.int_at("delivery_liters")
      == before.int_at("delivery_liters") - quoted.int_at("takes_from_delivery_liters")
    expect after.int_at("left_today_liters") == 30

    wait(day)
    expect leader.allowance().int_at("left_today_liters") == 280
  })
}

test "a detour holds what it takes with a heavier load, and is booked at that" {
  with_server(() => {
    trip = detour_after_pick_up()
    shown = trip.allowance()
    expect shown.int_at("open_uses.0.liters") == 4_562
    expect shown.int_at("open_uses.0.approved_liters") == 3_874
    expect shown.int_at("spare_liters") == 87_574 and shown.int_at("delivery_liters") == 112_663
    expect shown.int_at("approved_today_liters") == 3_874

    expect trip.log(use_burned(2)).int_at("liters.burned") == 4_562
    expect trip.allowance().int_at("carried_liters") == 170_339
    expect trip.allowance().int_at("approved_today_liters") == 4_562
  })
}

test "a detour falls back to its approved liters when the load is light again" {
  with_server(() => {
    trip = detour_after_pick_up()
    expect trip.log(cache(100_000)).int_at("set_aside_liters") == -688
    expect trip.allowance().int_at("open_uses.0.liters") == 3_874
    expect trip.spare() == 24_671
  })
}

test "heating holds what it takes at a new rate, even if the convoy is then unsafe" {
  with_server(() => {
    trip = set_out(105_000)
    _ = trip.log(heating(1_000))
    var plan = example_plan()
    plan.rates.heater_liters_per_hour = 10
    trip.add_member("bo", ["planner"]).replan(plan)

    short = trip.allowance()
    expect short.int_at("set_aside_liters") == 10_000 and short.json_at("is_safe") == "false"
    expect short.int_at("spare_liters") == 0 and short.int_at("shortfall_liters") == 1_616
    expect refusal(trip.send(heating(200))) == "409 unsafe"

    expect trip.log(use_canceled(2)).int_at("set_aside_liters") == -10_000
    safe = trip.allowance()
    expect safe.json_at("is_safe") == "true" and safe.int_at("spare_liters") == 8_752
    expect safe.int_at("approved_today_liters") == 0
  })
}
