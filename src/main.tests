// These tests run the real server on a simulated network, disk and clock.
import server/access_test { Customer }
import server/request_search
import server/scenarios { TestClient, anonymous, as_user, kill, start }

fn with_server(scene: fn()) { scenarios.run(main, scene) }

fn sign_up(name: Str) -> TestClient {
  as_user(name).with_login(anonymous().post("/join", "name={name}&password={name}+password", :form))
}

test "an area is created once, and outlasts a crash" with scenarios {
  with_server(() => {
    ann = sign_up("ann")
    expect anonymous().put("/areas/bay", `{"name":"Oyster Bay"}`).status() == 401
    expect ann.put("/areas/bay", `{"name":" "}`).status() == 400
    expect ann.put("/areas/bay", `{"name":"Oyster Bay"}`).status() == 201

    kill()
    start([])
    expect ann.put("/areas/bay", `{"name":"Mussel Bay"}`).status() == 200
  })
}

fn set_up_people(name: Str) -> Customer { Customer { people: [sign_up(name)] } }

// This sends thousands of generated requests, and fails if one breaks a rule in state.stet, causes
// a panic or gets a 500.
test "no sequence of requests breaks a rule" (seed: request_search.Seed) with scenarios {
  request_search.run(with_server, seed, set_up_people)
}
