// What someone outside a crew can learn about its traverse, which is nothing.
import server/scenarios
import server/two_worlds
import ../event_json { heating, supply }
import ../main { with_server }
import ./trip { Trip, create, post_traverse, sign_up }

with scenarios

// two_worlds tries each value that it has seen in each input, so this plan has as few as it can.
const tiny_plan = """
  \{"capacity_liters": 1, "storm_days": 1,
   "rates": \{"liters_per_km": 1, "liters_per_tonne_km": 1, "camp_liters_per_day": 1,
     "storm_liters_per_day": 1, "heater_liters_per_hour": 1},
   "start": \{"name": "ann", "is_refuge": true},
   "legs": [\{"to": \{"name": "bo"}, "km": 1, "days": 1}]}
  """

// The requests that two_worlds can't make up, or whose answer could turn on the fuel aboard.
fn pry(outsider: Trip) {
  _ = outsider.send_plan(tiny_plan.replace(`"capacity_liters": 1`, `"capacity_liters": 0`))
  _ = outsider.quote(heating(1))
  _ = outsider.send(supply(1))
}

test "an outsider can't tell that a traverse exists" {
  set_time_limit(2m)
  two_worlds.run(with_server, worlds => {
    (ann, bo) = (sign_up("ann"), sign_up("bo"))
    created =
      worlds.secretly(owner: ann, outsiders: [bo], () => post_traverse(ann, "ann", tiny_plan))
    pry(Trip { path: "/traverses/" + created.text_at("id"), client: bo })
  })
}

test "someone who has left a crew can't tell what it logs" {
  set_time_limit(2m)
  two_worlds.run(with_server, worlds => {
    ann = create(sign_up("ann"), "ann", tiny_plan)
    bo = ann.add_member("bo", ["planner"])
    expect ann.remove("bo").status() == 204
    _ = worlds.secretly(owner: ann.client, outsiders: [bo.client], () => ann.send(supply(1)))
    pry(bo)
  })
}
