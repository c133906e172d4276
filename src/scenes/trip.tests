// The fixture that every scene uses. A scene runs the real server on a simulated network, disk and
// clock, and each of this folder's other files has the scenes for one subject.
import json { Json }
import server/scenarios { Reply, TestClient, anonymous, as_user, kill, start }
import ../books { Line }
import ../event_json { arrival, supply }
import ../plan { Plan }
import ../samples { example_plan, plan_json }

// A traverse, and the member who's calling the server about it.
pub data Trip { path: Text, client: TestClient }

// ## Setting out

pub fn sign_up(name: Str) -> TestClient { sign_in_by("/join", name) }
pub fn log_in(name: Str) -> TestClient { sign_in_by("/login", name) }

fn sign_in_by(path: Str, name: Str) -> TestClient {
  as_user(name).with_login(anonymous().post(path, "name={name}&password={name}+password", :form))
}

pub fn post_traverse(client: TestClient, name: Str, plan: Str = plan_json) -> Reply {
  client.post("/traverses", json.object().put("name", name).raw("plan", plan).finish())
}

// A new traverse, as the planner who created it.
pub fn create(client: TestClient, name: Str, plan: Str = plan_json) -> Trip {
  Trip { path: "/traverses/" + post_traverse(client, name, plan).text_at("id"), client }
}

// A traverse on the sample plan, as its planner, its mechanic and its leader.
pub fn crewed(name: Str = "ann") -> (Trip, Trip, Trip) {
  planner = create(sign_up(name), name)
  mechanic = planner.add_member("{name}-mechanic", ["mechanic"])
  (planner, mechanic, planner.add_member("{name}-leader", ["leader"]))
}

pub const all_roles: List<Text> = ["planner", "mechanic", "leader"]

// A traverse on which Ann has every role. Entry 1 is the supply of what's `aboard`.
pub fn set_out(aboard: Int, plan: Plan = example_plan()) -> Trip {
  trip = create(sign_up("ann"), "Pole", json.encode(plan))
  expect trip.set_roles("ann", all_roles).status() == 204
  _ = trip.log(supply(aboard))
  trip
}

// Signs someone up, puts them on the crew, and returns the traverse as they call it.
pub fn Trip.add_member(self, name: Str, roles: [Text]) -> Trip {
  member = Trip { ..self, client: sign_up(name) }
  expect @set_roles(name, roles).status() == 204
  member
}

pub fn Trip.with_key(self, key: Str) -> Trip {
  Trip { ..self, client: @client.with_header("idempotency-key", key) }
}

// ## Requests that return any reply

pub fn Trip.get(self, route: Str = "") -> Reply { @client.get("{@path}{route}") }
pub fn Trip.send(self, event: Str) -> Reply { @client.post("{@path}/events", event) }
pub fn Trip.send_plan(self, plan: Str) -> Reply { @client.put("{@path}/plan", plan) }
pub fn Trip.quote(self, use: Str) -> Reply { @client.post("{@path}/quote", use) }
pub fn Trip.remove(self, name: Str) -> Reply { @client.delete("{@path}/crew/{name}") }

pub fn Trip.set_roles(self, name: Str, roles: [Text]) -> Reply {
  @client.put("{@path}/crew/{name}", json.object().texts("roles", roles).finish())
}

// A refusal's status and code, as in "409 unsafe".
pub fn refusal(reply: Reply) -> Text { "{reply.status()} {reply.text_at("error")}" }

// ## Steps that have to work

pub fn Trip.log(self, event: Str) -> Reply {
  reply = @send(event)
  expect reply.status() == 201
  reply
}

pub fn Trip.replan(self, plan: Plan) { expect @send_plan(json.encode(plan)).status() == 204 }

// Arrives at each of the example's waypoints in turn.
pub fn Trip.drive_to_pole(self) {
  for leg in example_plan().legs { _ = @log(arrival(leg.to.name)) }
}

pub fn restart() {
  kill()
  start([])
}

// ## What the server shows

pub fn Trip.allowance(self) -> Reply { @get("/allowance") }
pub fn Trip.spare(self) -> Int { @allowance().int_at("spare_liters") }
pub fn Trip.snow_reports(self) -> Text { @get().json_at("snow_reports") }

// The reserve at the convoy's own place, and the way that it's for.
pub fn Trip.reserve(self) -> (Int, Text) {
  shown = @allowance()
  (shown.int_at("waypoints.0.reserve_liters"), shown.text_at("waypoints.0.way_to_refuge"))
}

data ShownBooks is Json { liters: Line }

pub fn Trip.books(self) -> Line { json.decode<ShownBooks>(@get("/books").body).liters }
