// Logging in and out, creating and listing traverses, and choosing a crew.
import json
import server/scenarios { anonymous, as_user }
import ../event_json { arrival, tank_level, turn }
import ../main { with_server }
import ../samples { plan_json }
import ./trip { Trip, create, crewed, log_in, post_traverse, refusal, set_out, sign_up }

with scenarios

test "logging out ends just the token that it's sent with" {
  with_server(() => {
    (first, second) = (sign_up("ann"), log_in("ann"))
    expect first.post("/logout", "").status() == 204
    expect first.get("/traverses").status() == 401
    expect second.get("/traverses").status() == 200
  })
}

test "a member creates a traverse from a sound plan" {
  with_server(() => {
    ann = sign_up("ann")
    expect post_traverse(ann, "Pole").text_at("name") == "Pole"
    expect post_traverse(ann, " ").status() == 400
    expect post_traverse(anonymous(), "Pole").status() == 401

    no_refuge = plan_json.replace("true", "false")
    expect post_traverse(ann, "Pole", no_refuge).text_at("error") == "no_refuge"
  })
}

test "a member's traverses are listed in pages of 1 to 200" {
  with_server(() => {
    ann = sign_up("ann")
    ids = ["Pole", "Dome", "Ridge"].map(name => post_traverse(ann, name).text_at("id"))
    first = ann.get("/traverses?limit=2")
    rest = ann.get("/traverses?limit=2&from={first.text_at("next")}")
    expect first.int_at("traverses.size") == 2 and rest.int_at("traverses.size") == 1
    expect ids.all(id => first.json_at("traverses").contains(id) != rest.contains(id))
    expect rest.json_at("next") == "null"

    expect ann.get("/traverses?limit=200").status() == 200
    for limit in [0, 201] { expect ann.get("/traverses?limit={limit}").status() == 400 }
  })
}

test "a planner chooses the crew, and only the crew sees the traverse" {
  with_server(() => {
    (planner, mechanic, leader) = crewed()
    expect mechanic.get().text_at("plan.start.name") == "Coast"
    expect mechanic.client.get("/traverses").int_at("traverses.size") == 1
    expect leader.get("/crew").text_at("crew.2.roles.0") == "mechanic"
    expect leader.remove("ann-mechanic").status() == 403
    expect planner.remove("nobody").text_at("error") == "unknown_member"
    expect planner.remove("ann").status() == 409

    expect planner.remove("ann-mechanic").status() == 204
    expect mechanic.get().status() == 404
    expect mechanic.client.get("/traverses").int_at("traverses.size") == 0
  })
}

test "a member who's named by an email address is put on a crew and taken off one" {
  in_path = each("eva@base.aq", "eva%40base.aq", "Eva@Base.aq")
  with_server(() => {
    ann = set_out(150_000)
    eva = Trip { ..ann, client: sign_up("eva@base.aq") }
    expect ann.set_roles(in_path, ["mechanic"]).status() == 204
    _ = eva.log(tank_level(5))

    eva_at_dome = create(eva.client, "Dome")
    ann_at_dome = Trip { ..eva_at_dome, client: ann.client }
    expect eva_at_dome.remove(in_path).status() == 409
    expect eva_at_dome.set_roles("ann", ["planner"]).status() == 204
    expect ann_at_dome.remove(in_path).status() == 204
    expect eva_at_dome.get().status() == 404

    expect refusal(ann_at_dome.set_roles("nobody@base.aq", ["mechanic"])) == "404 unknown_member"
  })
}

test "whoever can join can be put on a crew, and taken off it" {
  with_server(() => {
    trip = set_out(150_000)
    for mark in ` !"#$%&'()*+,-./:;<=>?@[\]^_{|}~éİ山`.chars {
      for name in ["a{mark}b", "a{mark}b@base.aq"] {
        login = json.object().put("name", name).put("password", "a long password").finish()
        joined = anonymous().post("/join", login)
        expect joined.status() == if mark == '/' { 400 } else { 200 }
        if mark == '/' { continue }

        member = Trip { ..trip, client: as_user("member").with_login(joined) }
        expect trip.set_roles(name.percent_encode(), ["leader"]).status() == 204
        expect member.get().status() == 200
        expect trip.remove(name.percent_encode()).status() == 204
        expect member.get().status() == 404
      }
    }
  })
}

test "taking a member off the crew leaves the convoy as it was" {
  with_server(() => {
    trip = set_out(150_000)
    _ = trip.log(arrival("Shelf Depot"))
    _ = trip.log(turn("homeward"))
    before = trip.allowance()
    _ = trip.add_member("bo", ["mechanic"])
    expect trip.remove("bo").status() == 204

    after = trip.allowance()
    expect after.text_at("heading") == "homeward" and after.body == before.body
    expect trip.get("/events").int_at("events.size") == 3
  })
}
