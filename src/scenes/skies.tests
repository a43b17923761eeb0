// Seeding a sky, and how its settings are shown.
import json
import server/rules
import server/saved_state
import server/scenarios { Reply, TestClient, anonymous, kill, main_host, start }
import ../fixtures { olgas_sky }
import ../state { Sky, database }
import ./example { middle }
import ./steps {
  columns, end_night, is_bad_field, is_refused, observe, restart, seed_sky, sign_up, sky_of,
  stop_clock, with_server,
}

// `name` is written as JSON.
fn seed_named(organizer: TestClient, name: Str) -> Reply {
  organizer.post("/skies", `{"name":` + name + "}")
}

// Saves a sky of Olga's while the server is down, as an earlier version could have with any name.
// Returns the time at which its first night began.
fn save_old_sky(id: Str, name: Str) -> Moment {
  main_host().run_function(() => {
    opened = database.open_in("data")
    operator = opened.operator()
    with saved_state.Store = take opened {
      began = database.change(rules.no_caller(), (state, tx) => {
        olga = tx.members.by_name("olga") else panic("she has signed up")
        tx.act_for(operator, olga.id)
        state.skies.insert(id, Sky {
          ..olgas_sky(0),
          name,
          organizer: olga.id,
          night_began: tx.now,
        })

        tx.now
      })

      database.close()
      began
    }
  })
}

test "a sky is seeded once for each idempotency key, and its seed isn't shown" with scenarios {
  with_server(() => {
    olga = sign_up("olga").with_header("idempotency-key", "k")
    first = olga.post("/skies", `{"name":"Spring","seed":918273645}`)
    expect first.status() == 201 and first.int_at("nights") == 20
    expect not first.contains("918273645")

    restart()
    expect olga.post("/skies", `{"name":"Spring","seed":918273645}`).body == first.body
  })
}

test "a sky needs a member, settings in range and room in the quota" with scenarios {
  with_server(() => {
    expect anonymous().post("/skies", `{"name":"a"}`).status() == 401
    olga = sign_up("olga")
    for bad in [`"nights":2`, `"nights":101`, `"asteroids":0`, `"cloud_percent":101`, `"x":1`] {
      expect olga.post("/skies", `{"name":"a",` + bad + "}").status() == 400
    }

    for _ in 0..100 { expect olga.post("/skies", `{"name":"a"}`).status() == 201 }
    expect is_refused(olga.post("/skies", `{"name":"a"}`), 409, "too_many_skies")
  })
}

test "each sky that's made without a seed is a new one, even after a restart" with scenarios {
  with_server(() => {
    var first_nights = Set<Text>()
    for name in ["olga", "pia"] {
      organizer = sign_up(name)
      for _ in 0..3 {
        sky = seed_sky(organizer, `"cloud_percent":0`)
        observe(organizer, organizer, sky, 1, [middle])
        first_nights.add(organizer.get("{sky}/nights/1/exposures").json_at("exposures.0.dots"))
      }

      restart()
    }

    expect first_nights.size == 6
  })
}

test "wherever a sky is shown, it's for practice just if its seed was chosen" with scenarios {
  with_server(() => {
    (olga, ann) = (sign_up("olga"), sign_up("ann"))
    (seed, practice) = each(
      (`,"seed":2027`, "true"),
      (`,"seed":0`, "true"),
      ("", "false"),
      (`,"seed":null`, "false"),
    )
    made = olga.post("/skies", `{"name":"Spring"` + seed + "}")
    sky = sky_of(made)
    expect made.json_at("practice") == practice
    expect end_night(olga, sky, 1).json_at("practice") == practice

    restart()
    expect ann.get(sky).json_at("practice") == practice
    expect ann.get("/skies").json_at("skies.0.practice") == practice
    for wanted in [`,"practice":true}`, `,"practice":false}`] {
      expect olga.post("/skies", `{"name":"Spring"` + seed + wanted).status() == 400
    }
  })
}

test "wherever a sky is shown, it has its own organizer's name" with scenarios {
  with_server(() => {
    (olga, ann) = (sign_up("olga"), sign_up("ann"))
    made = olga.post("/skies", `{"name":"Spring","seed":2027}`)
    sky = sky_of(made)
    for reply in [made, ann.get(sky), end_night(olga, sky, 1)] {
      expect reply.text_at("organizer") == "olga"
    }

    _ = seed_sky(ann, `"nights":3`)
    expect columns(ann.get("/skies"), "skies", ["organizer"]) == ["ann", "olga"]
  })
}

test "a new sky's name can't be blank or have a control character, and is otherwise kept"
    with scenarios {
  with_server(() => {
    olga = sign_up("olga")
    for name in [
      `""`,
      `"   "`,
      `"\u00a0\u3000"`,
      `"a\nb"`,
      `"\u001b[2J"`,
      `"\u0000"`,
      `"Spring\u0085"`,
    ] {
      expect is_bad_field(seed_named(olga, name), "name")
    }

    expect is_bad_field(seed_named(olga, json.quote("é".repeat(81))), "name")
    expect olga.get("/skies").int_at("skies.size") == 0
    for name in [" Spring ", "Été 🌌", "é".repeat(80)] {
      made = seed_named(olga, json.quote(name))
      expect made.status() == 201 and made.text_at("name") == name
      expect olga.get(sky_of(made)).text_at("name") == name
    }
  })
}

test "a name of just a zero-width character is kept" with scenarios {
  with_server(() => {
    olga = sign_up("olga")
    made = seed_named(olga, `"\u200b"`)
    expect made.status() == 201 and made.text_at("name") == "\u{200b}"
    expect olga.get(sky_of(made)).text_at("name") == "\u{200b}"
  })
}

test "a sky that's already saved keeps its name, and can go on without its organizer"
    with scenarios {
  with_server(() => {
    (_, ann, name) = (sign_up("olga"), sign_up("ann"), each("   ", "a\nb"))
    kill()
    began = save_old_sky("old", name)
    start([])
    shown = ann.get("/skies/old")
    expect shown.text_at("name") == name and shown.text_at("organizer") == "olga"
    stop_clock(began + 72h - 1ms)
    expect is_refused(end_night(ann, "/skies/old", 1), 403, "not_organizer")
    stop_clock(began + 72h)
    ended = end_night(ann, "/skies/old", 1)
    expect ended.int_at("tonight") == 2 and ended.text_at("name") == name
  })
}
