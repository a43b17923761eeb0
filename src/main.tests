// These tests run the real server on a simulated network, disk and clock.
import tasks
import server/access_test { Customer }
import server/request_search
import server/scenarios { anonymous, kill, start, wait }
import ./helpers { end_night, log_in, seed_sky, sign_up }

fn with_server(scene: fn()) { scenarios.run(main, scene) }

test "a sky is seeded once for each idempotency key, and its seed isn't shown" with scenarios {
  with_server(() => {
    olga = sign_up("olga").with_header("idempotency-key", "k")
    first = olga.post("/skies", `{"name":"Spring","seed":918273645}`)
    expect first.status() == 201 and first.int_at("nights") == 20
    expect not first.contains("918273645")

    kill()
    start([])
    expect olga.post("/skies", `{"name":"Spring","seed":918273645}`).body == first.body
  })
}

test "a sky needs a member, settings in range and room in the quota" with scenarios {
  with_server(() => {
    expect anonymous().post("/skies", `{"name":"a"}`).status() == 401
    olga = sign_up("olga")
    for bad in [`"nights":2`, `"nights":101`, `"asteroids":0`, `"cloud_percent":101`, `"x":1`] {
      expect olga.post("/skies", `{"name":"a",` + bad + "}").status() == 400
    }

    for _ in 0..100 { expect olga.post("/skies", `{"name":"a"}`).status() == 201 }
    expect olga.post("/skies", `{"name":"a"}`).text_at("error") == "too_many_skies"
  })
}

test "any member can page through the skies, newest first" with scenarios {
  with_server(() => {
    (olga, ann) = (sign_up("olga"), sign_up("ann"))
    for nights in 3..=5 { _ = seed_sky(olga, "\"nights\":{nights}") }
    first = ann.get("/skies?limit=2")
    expect first.int_at("skies.size") == 2 and first.int_at("skies.0.nights") == 5
    rest = ann.get("/skies?from={first.text_at("next")}")
    expect rest.int_at("skies.0.nights") == 3 and rest.json_at("next") == "null"
    expect ann.get("/skies/nowhere").status() == 404
  })
}

test "only the organizer ends a night, and only once" with scenarios {
  with_server(() => {
    (olga, ann) = (sign_up("olga"), sign_up("ann"))
    sky = seed_sky(olga, `"nights":3`)
    expect end_night(ann, sky, 1).status() == 403
    expect end_night(olga, sky, 2).text_at("error") == "not_tonight"
    statuses = simulate(only: [], () => tasks.map_index(2, _ => end_night(olga, sky, 1).status()))
    expect statuses.sorted() == [200, 409] and ann.get(sky).int_at("tonight") == 2
    expect end_night(olga, sky, 2).int_at("tonight") == 3
    expect end_night(olga, sky, 3).json_at("tonight") == "null"
    expect end_night(olga, sky, 4).text_at("error") == "season_over"
  })
}

test "a timer ends each night, and an outage costs only one" with scenarios {
  with_server(() => {
    olga = sign_up("olga")
    sky = seed_sky(olga, `"nights":5,"night_seconds":600`)
    wait(590s)
    expect olga.get(sky).int_at("tonight") == 1
    wait(20s)
    expect olga.get(sky).int_at("tonight") == 2

    kill()
    wait(5h)
    start([])
    wait(300s)
    expect olga.get(sky).int_at("tonight") == 3

    // A night that's ended early is followed by a whole one.
    expect end_night(olga, sky, 3).status() == 200
    wait(590s)
    expect olga.get(sky).int_at("tonight") == 4
    wait(1h)
    over = olga.get(sky)
    expect over.json_at("tonight") == "null" and over.json_at("night_ends_at") == "null"
  })
}

fn set_up_customer(name: Str) -> Customer {
  (owner, spare) = (sign_up(name), log_in(name))
  _ = end_night(owner, seed_sky(owner, `"nights":5`), 1)
  Customer { people: [owner], leavers: [(spare, spare.new_request("POST", "/logout", ""))] }
}

test "each route keeps members apart" with scenarios {
  set_time_limit(5m)
  access_test.run(with_server, set_up_customer, [:shared("GET /skies"), :shared("GET /skies/:sky")])
}

// This sends thousands of generated requests, and fails if one breaks a rule in state.stet, causes
// a panic or gets a 500.
test "no sequence of requests breaks a rule" (seed: request_search.Seed) with scenarios {
  request_search.run(with_server, seed, set_up_customer)
}
