// The log and the books, and that neither a crash nor a retry loses or repeats an entry.
import tasks
import server/scenarios { Reply, day, wait }
import ../event_json { heating, supply, tank_level }
import ../main { with_server }
import ./trip { Trip, crewed, log_in, refusal, restart }

with scenarios

fn add_liter(planner: Trip, i: Int) -> Reply { planner.with_key("key-{i}").send(supply(1)) }

test "the log shows how the books got to where they are" {
  with_server(() => {
    (planner, mechanic, leader) = crewed()
    expect planner.log(supply(6_000)).int_at("number") == 1
    _ = planner.log(supply(700, depot: "Glacier"))
    _ = mechanic.log(tank_level(5_950))

    expect leader.send(tank_level(9_000)).status() == 403
    expect mechanic.send(tank_level(-1)).status() == 400
    expect mechanic.send(tank_level(10_001)).text_at("error") == "over_capacity"

    books = leader.get("/books")
    expect books.json_at("liters")
      == `{"supplied":6700,"carried":5950,"cached":700,"burned":0,"delivered":0,"difference":50}`
    expect books.int_at("depots.Glacier") == 700

    first = leader.get("/events?limit=2")
    rest = leader.get("/events?from={first.text_at("next")}")
    expect first.int_at("events.size") == 2 and rest.int_at("events.size") == 1
    expect rest.text_at("events.0.by") == "ann-mechanic"
      and rest.int_at("events.0.liters.difference") == 50
  })
}

// This runs many times, each with a different crash, power loss, full disk or failed sync.
test "whatever fails, an acknowledged event is kept and a retry doesn't log it twice" {
  with_server(() => {
    (planner, _, leader) = crewed()
    replies = simulate(() => tasks.map_index(3, i => add_liter(planner, i)))
    acknowledged = replies.count(reply => reply.end is :status(201))
    logged = leader.get("/events").int_at("events.size")
    expect logged >= acknowledged
    expect leader.books().carried == logged

    retries = tasks.map_index(3, i => add_liter(planner, i))
    expect retries.map(reply => reply.int_at("number")).sorted() == [1, 2, 3]
    expect leader.books().carried == 3
  })
}

test "a retry doesn't log an event twice, even after months out of touch" {
  days = each(2, 364)
  with_server(() => {
    (planner, _, _) = crewed()
    first = add_liter(planner, 0)
    wait(day * days)
    restart()

    returned = Trip { ..planner, client: log_in("ann") }
    retry = add_liter(returned, 0)
    expect returned.books().carried == 1
    expect retry.body == first.body
  })
}

test "a retry shows its entry only to someone who's still on the crew" {
  with_server(() => {
    (planner, _, leader) = crewed()
    (other_planner, _, _) = crewed("bo")
    _ = planner.log(supply(6_000))
    keyed = leader.with_key("key")
    first = keyed.log(heating(4))

    // Being taken off a crew that they were never on changes nothing.
    expect other_planner.remove("ann-leader").status() == 204
    expect keyed.send(heating(4)).body == first.body

    expect planner.remove("ann-leader").status() == 204
    expect refusal(keyed.send(heating(4))) == "409 already_done"
    expect planner.get("/events").int_at("events.size") == 2
  })
}
