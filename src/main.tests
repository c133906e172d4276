// These tests run the real server on a simulated network, disk and clock.
import server/scenarios { TestClient, anonymous, as_user }

fn with_server(scenario: fn()) { scenarios.run(main, scenario) }

fn sign_up(name: Str) -> TestClient {
  as_user(name).with_login(anonymous().post("/join", "name={name}&password={name}+password", :form))
}

test "a member creates a traverse, and a stranger can't" with scenarios {
  with_server(() => {
    ann = sign_up("ann")
    expect ann.post("/traverses", `{"name":"Pole"}`).text_at("name") == "Pole"
    expect ann.post("/traverses", `{"name":" "}`).status() == 400
    expect anonymous().post("/traverses", `{"name":"Pole"}`).status() == 401
  })
}
