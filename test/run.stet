// Checks the built server, on real sockets and files.
import exec
import json { Json }
import settings
import web
import /src/plan { Leg, Plan, Rates, Sled, Waypoint }

data Login is Json { name: Text, password: Text }
data Joined is Json { token: Text }
data NewTraverse is Json { name: Text, plan: Plan }
data Listed is Json { id: Text }

// The longest name there is, at four bytes a character.
fn long_name(number: Int) -> Text { "🚜".repeat(57) + number.zero_pad(3) }

// As many legs and sleds as a plan may have. With a refuge only at each end, each waypoint's way
// to safety is as long as it can be.
fn largest_plan() -> Plan {
  Plan {
    capacity_liters: 5_000_000,
    storm_days: 10,
    rates: Rates {
      liters_per_km: 30,
      liters_per_tonne_km: 0.02,
      camp_liters_per_day: 200,
      storm_liters_per_day: 400,
      heater_liters_per_hour: 5,
    },
    sleds: List.filled_by(100, i => Sled {
      name: long_name(i),
      kg: 100_000,
      drop_at: long_name(500 - i),
    }),
    start: Waypoint { name: long_name(0), is_refuge: true },
    legs: List.filled_by(500, i => {
      Leg { to: Waypoint { name: long_name(i + 1), is_refuge: i == 499 }, km: 10, days: 0.5 }
    }),
  }
}

// Starts the server, and waits until it says that it's ready.
fn start() -> exec.Child {
  program = settings.program("PROGRAM") else panic("PROGRAM isn't set")
  options = exec.Start { output: :pipe, error: :inherit, overrides: exec.any_environment() }
  :started(server) = exec.start(program, options) else panic("the server didn't start")
  if Exec.stream(server, :output)?.next() is none { panic("the server didn't start") }
  server
}

fn main() {
  url = settings.url("URL") else panic("URL isn't set")
  var api = web.Client { site: web.site(url) }, server = start()
  login = Login { name: "ann", password: "a long password" }
  token = api.post_json<Joined>("/join", json.encode(login)).token
  api.auth = web.bearer_from_secret(copy token, url)
  _ = api.post_json<Listed>("/traverses", json.encode(NewTraverse {
    name: "Pole",
    plan: largest_plan(),
  }))

  if exec.stop(server, :term, 10s) is not :exited(0) { panic("the server didn't stop cleanly") }
}
