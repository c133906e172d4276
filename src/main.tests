// These tests run the real server on a simulated network, disk and clock.
import server/scenarios { TestClient, anonymous, as_user }
import ./samples { plan_json }

fn with_server(scenario: fn()) { scenarios.run(main, scenario) }

fn sign_up(name: Str) -> TestClient {
  as_user(name).with_login(anonymous().post("/join", "name={name}&password={name}+password", :form))
}

fn new_traverse(name: Str, plan: Str = plan_json) -> Text {
  "\{\"name\": \"{name}\", \"plan\": {plan}}"
}

test "a member creates a traverse from a sound plan" with scenarios {
  with_server(() => {
    ann = sign_up("ann")
    expect ann.post("/traverses", new_traverse("Pole")).text_at("name") == "Pole"
    expect ann.post("/traverses", new_traverse(" ")).status() == 400
    expect anonymous().post("/traverses", new_traverse("Pole")).status() == 401

    no_refuge = new_traverse("Pole", plan_json.replace("true", "false"))
    expect ann.post("/traverses", no_refuge).text_at("error") == "no_refuge"
  })
}
