// Scenes of members, their roles and their sessions.
import server/scenarios
import ./bays { set_up, unsampled }
import ./helpers { hire, logged_in, race, try_login, with_server }

with scenarios

test "an admin adds members, changes their roles and shuts them out" {
  with_server(() => {
    (ada, tom) = (logged_in("ada"), hire("tom", :technician))
    expect tom.patch("/members/tom", `{"role":"officer"}`).status() == 403
    expect tom.put("/areas/bay", `{"name":"Oyster Bay"}`).status() == 403
    expect ada.patch("/members/tom", `{"role":"officer"}`).text_at("role") == "officer"
    expect tom.put("/areas/bay", `{"name":"Oyster Bay"}`).status() == 201
    expect ada.get("/members").json_at("members.1")
      == `{"name":"tom","role":"officer","disabled":false}`

    expect ada.patch("/members/tom", `{"disabled":true}`).status() == 200
    expect tom.put("/areas/bay", `{"name":"Oyster Bay"}`).status() == 401
    expect try_login("tom", "tom password").status() == 403
    expect ada.patch("/members/tom", `{"disabled":false,"password":"a new start"}`).status() == 200
    expect try_login("tom", "a new start").status() == 200
  })
}

test "whatever a member is called, an admin can demote them, reset their password and shut them out" {
  name = each("olga@lab.example", "Olga@lab", "Olga", "Zoë O'Neil", "a%2Fb?c#d")
  with_server(() => {
    (ada, olga) = (logged_in("ada"), hire(name, :officer))
    path = "/members/{name.percent_encode()}"
    expect ada.patch(path, `{"role":"technician"}`).status() == 200
    expect olga.put("/areas/bay", `{"name":"Oyster Bay"}`).status() == 403

    expect ada.patch(path, `{"password":"a new start"}`).status() == 200
    expect olga.get("/areas").status() == 401 and try_login(name, "a new start").status() == 200

    expect ada.patch(path, `{"disabled":true}`).status() == 200
    expect try_login(name, "a new start").status() == 403
  })
}

test "when two admins shut each other out at once, one of them is left" {
  with_server(() => {
    (ada, bea) = (logged_in("ada"), hire("bea", :admin))
    expect ada.patch("/members/ada", `{"disabled":true}`).status() == 403
    attempts = [(ada, "bea"), (bea, "ada")]
    statuses = race(i => attempts[i].0.patch("/members/{attempts[i].1}", `{"disabled":true}`))
    expect statuses.count(status => status == 200) == 1
    expect [ada, bea].count(admin => admin.get("/members").status() == 200) == 1
  })
}

test "an officer who is demoted during a request either makes the change or is refused" {
  with_server(() => {
    (olga, ada) = (set_up(unsampled), logged_in("ada"))
    statuses = race(i => if i == 0 {
      ada.patch("/members/olga", `{"role":"technician"}`)
    } else {
      olga.delete("/areas/bay/stations/pier")
    })

    is_kept = ada.get("/areas/bay/stations").int_at("stations.size") == 1
    expect statuses == if is_kept { [200, 403] } else { [200, 204] }
  })
}

test "a member replaces the password that they were given" {
  with_server(() => {
    tom = hire("tom", :technician)
    change = `{"old_password":"tom password","new_password":"only tom knows"}`
    expect tom.post("/password", change).status() == 200
    expect try_login("tom", "tom password").status() == 401
    expect try_login("tom", "only tom knows").status() == 200
  })
}

test "signing out ends that session alone" {
  with_server(() => {
    (first, second) = (logged_in("ada"), logged_in("ada"))
    expect first.post("/logout", "").status() == 204
    expect first.get("/areas").status() == 401 and second.get("/areas").status() == 200
  })
}
