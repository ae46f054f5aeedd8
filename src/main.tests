// These tests run the real server on a simulated network, disk and clock.
import json
import server/scenarios { Reply, TestClient, anonymous, as_user, kill, start }
import ./quay { Quay, Section }
import ./samples { sample_quay }

with scenarios

fn with_server(scene: fn()) {
  scenarios.run(main, settings: ["PLANNER_NAME=pat", "PLANNER_PASSWORD=pat password"], scene)
}

fn enter(path: Str, name: Str) -> TestClient {
  as_user(name).with_login(anonymous().post(path, "name={name}&password={name}+password", :form))
}

fn planner() -> TestClient { enter("/login", "pat") }

fn set_role(by: TestClient, name: Str, role: Str) -> Reply {
  listed = json.parse(planner().get("/members").body)
  for member in listed.at("members").items() {
    if member.at("name").text() == name {
      return by.put(
        "/members/{member.at("id").text()}/role",
        json.object().put("role", role).finish(),
      )
    }
  }

  panic("nobody has that name")
}

fn agent(name: Str) -> TestClient {
  client = enter("/join", name)
  expect set_role(planner(), name, "agent").status() == 204
  client
}

fn open_quay() {
  expect planner().put("/quay", json.encode(sample_quay())).status() == 200
}

// ## Accounts

test "someone who joins can do nothing until a planner lets them in" {
  with_server(() => {
    open_quay()
    ann = enter("/join", "ann")
    expect ann.get("/quay").status() == 403
    expect set_role(ann, "ann", "agent").status() == 403

    expect set_role(planner(), "ann", "agent").status() == 204
    expect ann.get("/quay").status() == 200
    expect ann.get("/members").status() == 403

    expect set_role(planner(), "ann", "pending").status() == 204
    expect ann.get("/quay").status() == 403
  })
}

test "a planner can appoint another, but can't demote one" {
  with_server(() => {
    quinn = enter("/join", "quinn")
    expect set_role(planner(), "quinn", "planner").status() == 204
    expect quinn.get("/members").text_at("members.1.role") == "planner"
    expect set_role(quinn, "pat", "agent").status() == 403
    expect quinn.put("/members/nobody/role", `{"role":"agent"}`).status() == 404
  })
}

// ## The quay

test "only a planner describes the quay, and it survives a crash" {
  with_server(() => {
    (pat, body) = (planner(), json.encode(sample_quay()))
    expect pat.get("/quay").status() == 404
    expect anonymous().put("/quay", body).status() == 401
    expect agent("ann").put("/quay", body).status() == 403
    expect pat.put("/quay", body).status() == 200

    kill()
    start([])
    expect json.decode<Quay>(pat.get("/quay").body) == sample_quay()
  })
}

test "a quay that makes no sense is refused" {
  with_server(() => {
    (pat, body) = (planner(), json.encode(sample_quay()))
    expect pat.put("/quay", body.replace(`"to_m":400`, `"to_m":1000`)).status() == 400
    expect pat.put("/quay", body.replace(`"clearance_m":20`, `"clearance_m":0`)).status() == 400

    // 21 cranes that are 50 m apart just fit on 1,000 m.
    expect pat.put("/quay", json.encode(Quay { ..sample_quay(), cranes: 21 })).status() == 200
    too_many = pat.put("/quay", json.encode(Quay { ..sample_quay(), cranes: 22 }))
    expect too_many.status() == 400 and too_many.text_at("error") == "rail_too_short"
  })
}
