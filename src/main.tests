// These tests run the real server on a simulated network, disk and clock.
import server/access_test { Customer }
import server/request_search
import server/scenarios { anonymous, kill, start }
import ./helpers { log_in, sign_up }

fn with_server(scene: fn()) { scenarios.run(main, scene) }

test "a sky is seeded once for each idempotency key, and its seed isn't shown" with scenarios {
  with_server(() => {
    olga = sign_up("olga").with_header("idempotency-key", "k")
    first = olga.post("/skies", `{"name":"Spring","seed":918273645}`)
    expect first.status() == 201 and first.int_at("nights") == 20
    expect not first.contains("918273645")

    kill()
    start([])
    expect olga.post("/skies", `{"name":"Spring","seed":918273645}`).body == first.body
  })
}

test "a sky needs a member, settings in range and room in the quota" with scenarios {
  with_server(() => {
    expect anonymous().post("/skies", `{"name":"a"}`).status() == 401
    olga = sign_up("olga")
    for bad in [`"nights":2`, `"nights":101`, `"asteroids":0`, `"cloud_percent":101`, `"x":1`] {
      expect olga.post("/skies", `{"name":"a",` + bad + "}").status() == 400
    }

    for _ in 0..100 { expect olga.post("/skies", `{"name":"a"}`).status() == 201 }
    expect olga.post("/skies", `{"name":"a"}`).text_at("error") == "too_many_skies"
  })
}

fn set_up_customer(name: Str) -> Customer {
  (owner, spare) = (sign_up(name), log_in(name))
  Customer { people: [owner], leavers: [(spare, spare.new_request("POST", "/logout", ""))] }
}

test "each route keeps members apart" with scenarios {
  set_time_limit(5m)
  access_test.run(with_server, set_up_customer)
}

// This sends thousands of generated requests, and fails if one breaks a rule in state.stet, causes
// a panic or gets a 500.
test "no sequence of requests breaks a rule" (seed: request_search.Seed) with scenarios {
  request_search.run(with_server, seed, set_up_customer)
}
