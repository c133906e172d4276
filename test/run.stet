// Runs the largest traverse that the limits allow through the built server, on real sockets and
// files.
import exec
import json { Json }
import settings
import web
import /src/allowance { Allowance }
import /src/events { Arrival, DepotLevel, Event, Heating, Progress, Reversal, SnowReport, Supply }
import /src/plan { Leg, Name, Plan, Rates, Sled, Snow, Waypoint }

data Login is Json { name: Text, password: Text }
data Joined is Json { token: Text }
data NewTraverse is Json { name: Text, plan: Plan }
data Listed is Json { id: Text }
data Logged is Json { number: Int }
data Reported is Json { snow_reports: Map<Text, Snow> }
data Booked is Json { depots: Map<Text, Int> }
data Quoted is Json { is_safe: Bool }

// The longest name there is, at four bytes a character.
fn long_name(number: Int) -> Name { "🚜".repeat(57) + number.zero_pad(3) }

// As many legs and sleds as a plan may have. With a refuge only at each end, each waypoint's way
// to safety is as long as it can be.
fn largest_plan() -> Plan {
  Plan {
    capacity_liters: 5_000_000,
    storm_days: 10,
    rates: Rates {
      liters_per_km: 30,
      liters_per_tonne_km: 0.02,
      camp_liters_per_day: 200,
      storm_liters_per_day: 400,
      heater_liters_per_hour: 5,
    },
    sleds: List.filled_by(100, i => Sled {
      name: long_name(i),
      kg: 100_000,
      drop_at: long_name(500 - i),
    }),
    start: Waypoint { name: long_name(0), is_refuge: true },
    legs: List.filled_by(500, i => {
      Leg { to: Waypoint { name: long_name(i + 1), is_refuge: i == 499 }, km: 10, days: 0.5 }
    }),
  }
}

// Starts the server, and waits until it says that it's ready.
fn start() -> exec.Child {
  program = settings.program("PROGRAM") else panic("PROGRAM isn't set")
  options = exec.Start { output: :pipe, error: :inherit, overrides: exec.any_environment() }
  :started(server) = exec.start(program, options) else panic("the server didn't start")
  if Exec.stream(server, :output)?.next() is none { panic("the server didn't start") }
  server
}

// A traverse on the running server, and a client who has every role on it.
data Trip { api: web.Client, id: Text }

fn Trip.put(self, path: Url, body: Str) {
  _ = @api.request(path, web.Request {
    method: "PUT",
    body: :bytes("application/json", copy body.bytes),
  })
}

fn Trip.replan(self, plan: Plan) { @put("/traverses/{@id}/plan", json.encode(plan)) }

fn Trip.log(self, event: Event) {
  _ = @api.post_json<Logged>("/traverses/{@id}/events", json.encode(event))
}

fn Trip.allowance(self) -> Allowance { @api.get_json<Allowance>("/traverses/{@id}/allowance") }

// Each step starts from what the one before it left.
fn main() {
  var server = start()
  trip = create_largest_traverse()
  fill_depots_and_uses(trip)
  plan = change_every_leg(trip)
  quote_between_waypoints(trip, plan)
  kill_and_restart(trip, edit server)
  drive_to_the_end(trip, plan)
  reverse_depot_supplies(trip)
  retreat_from_the_end(trip, plan)
  read_plan_and_log(trip)

  if exec.stop(server, :term, 10s) is not :exited(0) { panic("the server didn't stop cleanly") }
}

fn create_largest_traverse() -> Trip {
  url = settings.url("URL") else panic("URL isn't set")
  var api = web.Client { site: web.site(url) }
  login = Login { name: "ann", password: "a long password" }
  token = api.post_json<Joined>("/join", json.encode(login)).token
  api.auth = web.bearer_from_secret(copy token, url)
  new = NewTraverse { name: "Pole", plan: largest_plan() }
  id = api.post_json<Listed>("/traverses", json.encode(new)).id

  trip = Trip { api, id }
  trip.put("/traverses/{trip.id}/crew/ann", `{"roles":["planner","mechanic","leader"]}`)
  trip.replan(largest_plan())
  trip
}

// Gives each leg a depot and a snow report, and opens as many uses as a traverse may have.
fn fill_depots_and_uses(trip: Trip) {
  trip.log(:supply(Supply { liters: 4_000_000 }))
  for number in 1..=500 {
    trip.log(:supply(Supply { liters: 100, depot: long_name(number) }))
    trip.log(:snow(SnowReport { leg_to: long_name(number), snow: :sastrugi }))
  }

  for _ in 0..1_000 { trip.log(:heating(Heating { hours: 1 })) }
}

// Returns the new plan. Every leg changes and is covered by a report, and every use gets dearer.
fn change_every_leg(trip: Trip) -> Plan {
  var plan = largest_plan()
  for i in 0..500 by 2 { plan.legs.swap(i, i + 1) }
  plan.rates.heater_liters_per_hour = 6
  trip.replan(plan)
  if trip.api.get_json<Reported>("/traverses/{trip.id}").snow_reports.size != 500 {
    panic("a snow report was lost")
  }

  plan
}

fn quote_between_waypoints(trip: Trip, plan: Plan) {
  trip.log(:progress(Progress { leg_to: plan.legs[0].to.name, km: 1 }))
  trip.replan(Plan { ..plan, storm_days: 11 })
  detour = `{"type":"detour","km":1000,"snow":"deep"}`
  if not trip.api.post_json<Quoted>("/traverses/{trip.id}/quote", detour).is_safe {
    panic("the detour was refused")
  }
}

// Checks that it's all really on the disk.
fn kill_and_restart(trip: Trip, edit server: exec.Child) {
  before = trip.allowance()
  if before.waypoints.size != 501 or before.set_aside_liters != 6_000 {
    panic("the allowance is wrong")
  }

  _ = exec.stop(server, :kill, 0s)
  server = start()
  after = trip.allowance()
  if after.waypoints != before.waypoints or after.open_uses != before.open_uses {
    panic("the allowance changed")
  }
}

// The convoy is partway along each leg before it arrives.
fn drive_to_the_end(trip: Trip, plan: Plan) {
  for leg in plan.legs {
    trip.log(:progress(Progress { leg_to: leg.to.name, km: 9 }))
    trip.log(:arrival(Arrival { waypoint: leg.to.name }))
  }
}

// Their entries are from before the restart.
fn reverse_depot_supplies(trip: Trip) {
  for entry in 2..=1_000 by 2 { trip.log(:reversal(Reversal { entry })) }
  if not trip.api.get_json<Booked>("/traverses/{trip.id}/books").depots.is_empty() {
    panic("a supply wasn't reversed")
  }
}

// Every depot is measured, and the only refuge is now 500 legs back.
fn retreat_from_the_end(trip: Trip, take plan: Plan) {
  for leg in plan.legs {
    trip.log(:depot_level(DepotLevel { depot: leg.to.name, liters: 5_000_000 }))
  }

  plan.legs[498].to.is_refuge = false
  trip.replan(plan)
  at_end = trip.allowance()
  if at_end.needed_liters != at_end.storm_reserve_liters + at_end.set_aside_liters {
    panic("the depot beside the convoy doesn't pay for its retreat")
  }
}

fn read_plan_and_log(trip: Trip) {
  _ = trip.api.get("/traverses/{trip.id}")
  _ = trip.api.get("/traverses/{trip.id}/events?limit=200")
}
