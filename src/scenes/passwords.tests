// Changing a password.
import json
import tasks
import server/scenarios { Reply, TestClient, anonymous, as_user, kill, power_loss, start, wait }
import ./helpers {
  account, agent, all_bookings, book_kestrel, change_password, enter, join_as, planner,
  with_open_quay, with_server,
}

with scenarios

fn send_password(path: Str, name: Str, password: Str) -> Reply {
  anonymous().post(path, json.object().put("name", name).put("password", password).finish())
}

fn log_in(name: Str, password: Str) -> Reply { send_password("/login", name, password) }

fn holder_of(token: Reply) -> TestClient { as_user("holder").with_login(token) }

test "a password changes only if the old one is right and the new one is good" {
  with_open_quay(() => {
    (ann, spare, bo) = (agent("ann"), enter("/login", "ann"), agent("bo"))
    booked = book_kestrel(ann)
    expect change_password(anonymous(), "ann password", "a new secret").status() == 401
    expect change_password(ann, "bo password", "a new secret").status() == 403
    expect change_password(ann, "", "a new secret").status() == 403
    expect change_password(ann, "ann password", "x").status() == 400
    expect ann.post("/password", `{"new_password":"a new secret"}`).status() == 400
    expect ann.post("/password", `{"old_password":"ann password"}`).status() == 400
    expect [ann, spare].all(client => client.get("/bookings").status() == 200)
    expect log_in("ann", "a new secret").status() == 401

    changed = change_password(ann, "ann password", "a new secret")
    expect changed.status() == 200
    expect [ann, spare].all(client => client.get("/bookings").status() == 401)
    expect all_bookings(holder_of(changed)) == [booked.body]
    expect bo.get("/bookings").status() == 200

    kill()
    start([])
    expect log_in("ann", "a new secret").status() == 200
    expect log_in("ann", "ann password").status() == 401
  })
}

test "anyone can change their password, and neither a restart nor the settings bring it back" {
  (name, role) = each(("ada", "admin"), ("pat", "planner"), ("ann", "agent"), ("bo", "pending"))
  with_server(() => {
    _ = (agent("ann"), enter("/join", "bo"))
    (was, watcher) = (enter("/login", name), join_as("sam", "planner"))
    changed = was.post("/password", "old_password={name}+password&new_password=a+new+secret", :form)
    expect changed.status() == 200

    power_loss()
    start([])
    expect change_password(was, "a new secret", "a thief's secret").status() == 401
    expect log_in(name, "{name} password").status() == 401
    expect log_in(name, "a new secret").status() == 200
    expect holder_of(changed).post("/logout", "").status() == 204
    expect account(name, watcher).role == role
  })
}

test "a new password is refused just if joining would refuse it" {
  (password, status) = each(
    ("", 400),
    ("7 chars", 400),
    ("8 chars!", 200),
    ("password", 400),
    ("é".repeat(7), 400),
    ("é".repeat(8), 200),
    ("long".repeat(1_024), 200),
    ("long".repeat(1_024) + "!", 400),
    ("has a \u{0} in it", 200),
    ("élodie-weiß", 400),
    (" ÉLODIE-WEISS\u{a0}", 400),
    ("e\u{301}lodie-weiß", 400),
    ("élodıe-weİß", 400),
    ("elodie-weiß", 200),
    ("élodie-weiß!", 200),
  )

  name = "Élodie-Weiß"
  with_server(() => {
    joined = send_password("/join", name, password)
    expect joined.status() == status

    // Either way, she now has an account whose password is another.
    holder = holder_of(
      if status == 200 {
        change_password(holder_of(joined), password, "first secret")
      } else {
        send_password("/join", name, "first secret")
      }
    )

    changed = change_password(holder, "first secret", password)
    expect changed.status() == status
    expect log_in(name, if status == 200 { password } else { "first secret" }).status() == 200
    if status == 400 {
      expect changed.body == joined.body and holder.post("/logout", "").status() == 204
    }
  })
}

test "a stolen token can't be used to guess the password quickly" {
  with_server(() => {
    stolen = planner()
    for i in 0..10 {
      expect change_password(stolen, "guess {i}", "a thief's secret").status() == 403
    }

    expect change_password(stolen, "pat password", "a thief's secret").status() == 429
    wait(30s)
    expect change_password(planner(), "pat password", "a new secret").status() == 200
  })
}

test "repeating a request with its idempotency key gives a thief no way back in" {
  with_server(() => {
    thief = anonymous().with_header("idempotency-key", "login")
    stolen = holder_of(thief.post("/login", "name=pat&password=pat+password", :form))
    owner = planner().with_header("idempotency-key", "change")
    expect change_password(owner, "pat password", "a new secret").status() == 200

    expect stolen.get("/members").status() == 401
    expect thief.post("/login", "name=pat&password=pat+password", :form).status() == 401
    expect change_password(owner, "pat password", "a new secret").status() == 401
  })
}

test "a login that races a change of password leaves no token that works" {
  with_server(() => {
    pat = planner()
    replies = simulate(only: [], () => tasks.map_index(2, i => if i == 0 {
      change_password(pat, "pat password", "a new secret")
    } else {
      log_in("pat", "pat password")
    }))

    expect holder_of(replies[0]).get("/members").status() == 200
    if replies[1].status() != 401 { expect holder_of(replies[1]).get("/members").status() == 401 }
  })
}

test "of two changes to a password at once, just one is made" {
  with_server(() => {
    clients = [planner(), planner()]
    replies = simulate(
      only: [],
      () => tasks.map_index(2, i => change_password(clients[i], "pat password", "new secret {i}")),
    )

    expect replies.count(reply => reply.status() == 200) == 1
    for i, reply in replies {
      expect log_in("pat", "new secret {i}").status()
        == if reply.status() == 200 { 200 } else { 401 }
      if reply.status() == 200 { expect holder_of(reply).get("/members").status() == 200 }
    }
  })
}

test "whatever fails, a password and its tokens end together, and do if that was confirmed" {
  with_server(() => {
    pat = planner()
    reply = simulate(() => change_password(pat, "pat password", "a new secret"))
    ways_in = [pat.get("/members"), log_in("pat", "pat password"), log_in("pat", "a new secret")]
    statuses = ways_in.map(way => way.status())
    expect statuses == [401, 401, 200] or statuses == [200, 200, 401]
    if reply.end is :status(200) {
      expect statuses == [401, 401, 200] and holder_of(reply).get("/members").status() == 200
    }
  })
}
