// These tests run the real server on a simulated network, disk and clock.
import json
import server/scenarios { TestClient, anonymous, as_user, kill, start }
import ./quay { Quay, Section }
import ./samples { sample_quay }

with scenarios

fn with_server(scene: fn()) {
  scenarios.run(main, settings: ["PLANNER_NAME=pat", "PLANNER_PASSWORD=pat password"], scene)
}

fn enter(path: Str, name: Str) -> TestClient {
  as_user(name).with_login(anonymous().post(path, "name={name}&password={name}+password", :form))
}

fn planner() -> TestClient { enter("/login", "pat") }

// ## The quay

test "only a planner describes the quay, and it survives a crash" {
  with_server(() => {
    (pat, body) = (planner(), json.encode(sample_quay()))
    expect pat.get("/quay").status() == 404
    expect anonymous().put("/quay", body).status() == 401
    expect enter("/join", "ann").put("/quay", body).status() == 403
    expect pat.put("/quay", body).status() == 200

    kill()
    start([])
    expect json.decode<Quay>(pat.get("/quay").body) == sample_quay()
  })
}

test "a quay that makes no sense is refused" {
  with_server(() => {
    (pat, body) = (planner(), json.encode(sample_quay()))
    expect pat.put("/quay", body.replace(`"to_m":400`, `"to_m":1000`)).status() == 400
    expect pat.put("/quay", body.replace(`"clearance_m":20`, `"clearance_m":0`)).status() == 400

    // 21 cranes that are 50 m apart just fit on 1,000 m.
    expect pat.put("/quay", json.encode(Quay { ..sample_quay(), cranes: 21 })).status() == 200
    too_many = pat.put("/quay", json.encode(Quay { ..sample_quay(), cranes: 22 }))
    expect too_many.status() == 400 and too_many.text_at("error") == "rail_too_short"
  })
}
