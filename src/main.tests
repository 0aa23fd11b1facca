// These tests run the real server on a simulated network, disk and clock.
import json
import tasks
import server/access_test { Customer }
import server/request_search
import server/scenarios { Reply, TestClient, anonymous, as_user, kill, start }

with scenarios

fn with_server(scene: fn()) {
  scenarios.run(main, settings: ["ADMIN_NAME=ada", "ADMIN_PASSWORD=ada password"], scene)
}

fn try_login(name: Str, password: Str) -> Reply {
  anonymous().post("/login", json.object().put("name", name).put("password", password).finish())
}

fn log_in(name: Str) -> TestClient { as_user(name).with_login(try_login(name, "{name} password")) }

// Has the admin add a member, and logs them in.
fn hire(name: Str, role: Role) -> TestClient {
  member = json.object().put("name", name).put("password", "{name} password").put("role", role.name)
  expect log_in("ada").post("/members", member.finish()).status() == 201
  log_in(name)
}

test "an admin adds members, changes their roles and shuts them out" {
  with_server(() => {
    (ada, tom) = (log_in("ada"), hire("tom", :technician))
    expect tom.patch("/members/tom", `{"role":"officer"}`).status() == 403
    expect tom.put("/areas/bay", `{"name":"Oyster Bay"}`).status() == 403
    expect ada.patch("/members/tom", `{"role":"officer"}`).text_at("role") == "officer"
    expect tom.put("/areas/bay", `{"name":"Oyster Bay"}`).status() == 201
    expect ada.get("/members").json_at("members.1")
      == `{"name":"tom","role":"officer","disabled":false}`

    expect ada.patch("/members/tom", `{"disabled":true}`).status() == 200
    expect tom.put("/areas/bay", `{"name":"Oyster Bay"}`).status() == 401
    expect try_login("tom", "tom password").status() == 403
    expect ada.patch("/members/tom", `{"disabled":false,"password":"a new start"}`).status() == 200
    expect try_login("tom", "a new start").status() == 200
  })
}

test "when two admins shut each other out at once, one of them is left" {
  with_server(() => {
    (ada, bea) = (log_in("ada"), hire("bea", :admin))
    expect ada.patch("/members/ada", `{"disabled":true}`).status() == 403
    attempts = [(ada, "bea"), (bea, "ada")]
    statuses = simulate(only: [], () => tasks.map_index(2, i => {
      attempts[i].0.patch("/members/{attempts[i].1}", `{"disabled":true}`).status()
    }))

    expect statuses.count(status => status == 200) == 1
    expect [ada, bea].count(admin => admin.get("/members").status() == 200) == 1
  })
}

test "a member replaces the password that they were given" {
  with_server(() => {
    tom = hire("tom", :technician)
    change = `{"old_password":"tom password","new_password":"only tom knows"}`
    expect tom.post("/password", change).status() == 200
    expect try_login("tom", "tom password").status() == 401
    expect try_login("tom", "only tom knows").status() == 200
  })
}

test "an area is created once, and outlasts a crash" {
  with_server(() => {
    olga = hire("olga", :officer)
    expect anonymous().put("/areas/bay", `{"name":"Oyster Bay"}`).status() == 401
    expect olga.put("/areas/bay", `{"name":" "}`).status() == 400
    expect olga.put("/areas/bay", `{"name":"Oyster Bay"}`).status() == 201

    kill()
    start([])
    expect olga.put("/areas/bay", `{"name":"Mussel Bay"}`).status() == 200
    expect olga.get("/areas").body == `{"areas":[{"area":"bay","name":"Mussel Bay"}]}`
  })
}

const limits = `{"min_samples":3,"max_geometric_mean":14,"high_above":43,"max_high_percent":10}`

// Sets up the area "bay" with the station "pier", and returns the officer who did.
fn set_up_bay() -> TestClient {
  olga = hire("olga", :officer)
  expect olga.put("/areas/bay", `{"name":"Oyster Bay"}`).status() == 201
  expect olga.put("/areas/bay/stations/pier", limits).status() == 201
  olga
}

test "an officer stores, replaces and removes a station's limits" {
  with_server(() => {
    olga = set_up_bay()
    expect olga.put("/areas/cove/stations/pier", limits).status() == 404
    expect olga.get("/areas/cove/stations").status() == 404
    expect olga.put("/areas/bay/stations/pier", limits.replace(":3,", ":30,")).status() == 200
    expect olga.get("/areas/bay/stations").int_at("stations.0.limits.min_samples") == 30
    expect olga.delete("/areas/bay/stations/pier").status() == 204
    expect olga.get("/areas/bay/stations").int_at("stations.size") == 0
  })
}

test "limits that are missing or out of range are refused" {
  with_server(() => {
    olga = set_up_bay()
    mistakes = [
      (":3,", ":0,"),
      (":14", ":0"),
      (":43", ":-1"),
      (":10", ":100.01"),
      (`"high_above":43,`, ""),
    ]
    for (right, wrong) in mistakes {
      expect olga.put("/areas/bay/stations/pier", limits.replace(right, wrong)).status() == 400
    }
  })
}

// The last two tests find each route by themselves. If one of them can't make a request work, send
// that route one here.
fn set_up_people(name: Str) -> Customer {
  (admin, officer) = (hire("{name}-admin", :admin), hire("{name}-officer", :officer))
  technician = hire("{name}-technician", :technician)
  passwords = json.object()
    .put("old_password", "{name}-spare password")
    .put("new_password", "{name}-spare password")

  expect hire("{name}-spare", :technician).post("/password", passwords.finish()).status() == 200
  expect admin.patch("/members/{name}-spare", `{"role":"officer"}`).status() == 200
  expect officer.put("/areas/{name}", `{"name":"Oyster Bay"}`).status() == 201
  expect officer.put("/areas/{name}/stations/pier", limits).status() == 201
  Customer {
    people: [admin, officer, technician],
    refused: [
      (officer, "/members/*"),
      (technician, "/members/*"),
      (technician, "PUT DELETE /areas/*"),
    ],
  }
}

// There is one laboratory, whose members share all of its records.
test "each route refuses strangers, and the roles that may not use it" {
  set_time_limit(5m)
  access_test.run(with_server, set_up_people, [:shared("/*")])
}

// This sends thousands of generated requests, and fails if one breaks a rule in state.stet, causes
// a panic or gets a 500.
test "no sequence of requests breaks a rule" (seed: request_search.Seed) {
  request_search.run(with_server, seed, set_up_people)
}
