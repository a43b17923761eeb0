// Who or what ends a night, and when.
import tasks
import server/scenarios { TestClient, kill, move_clock, start, wait }
import ./example {
  example_settings, first_looks, middle, middle_looks, mover, play_example, star_a, star_b, star_c,
}
import ./steps {
  end_night, is_new, is_refused, observe, play, propose_ids, restart, seed_sky, server_time,
  sign_up, stop_clock, with_server,
}

// Plays three nights of the example's sky, of which the last is an hour long. Returns the sky, and
// the time at which night 4 began, where the clock is stopped.
fn begin_night_4(organizer: TestClient, player: TestClient, settings: Str = "") -> (Text, Moment) {
  sky = seed_sky(organizer, example_settings + settings)
  play(organizer, sky, 1, 2, [(player, middle_looks)])
  began = server_time() + 1h
  stop_clock(began)
  observe(organizer, player, sky, 3, [middle])
  (sky, began)
}

test "only the organizer ends a night, and only once" with scenarios {
  with_server(() => {
    (olga, ann) = (sign_up("olga"), sign_up("ann"))
    sky = seed_sky(olga, `"nights":3`)
    expect end_night(ann, sky, 1).status() == 403
    expect is_refused(end_night(olga, sky, 2), 409, "not_tonight")
    statuses = simulate(only: [], () => tasks.map_index(2, _ => end_night(olga, sky, 1).status()))
    expect statuses.sorted() == [200, 409] and ann.get(sky).int_at("tonight") == 2
    expect end_night(olga, sky, 2).int_at("tonight") == 3
    expect end_night(olga, sky, 3).json_at("tonight") == "null"
    expect is_refused(end_night(olga, sky, 4), 409, "season_over")
  })
}

test "a timer ends each night, and an outage costs only one" with scenarios {
  with_server(() => {
    olga = sign_up("olga")
    sky = seed_sky(olga, `"nights":5,"night_seconds":600`)
    wait(590s)
    expect olga.get(sky).int_at("tonight") == 1
    wait(20s)
    expect olga.get(sky).int_at("tonight") == 2

    kill()
    wait(5h)
    start([])
    wait(300s)
    expect olga.get(sky).int_at("tonight") == 3

    // A night that's ended early is followed by a whole one.
    expect end_night(olga, sky, 3).status() == 200
    wait(590s)
    expect olga.get(sky).int_at("tonight") == 4
    wait(1h)
    over = olga.get(sky)
    expect over.json_at("tonight") == "null" and over.json_at("night_ends_at") == "null"
  })
}

test "a clock that's set back doesn't cut a timed night short, or stop the timer" with scenarios {
  with_server(() => {
    olga = sign_up("olga")
    sky = seed_sky(olga, `"nights":5,"night_seconds":60`)
    wait(50s)
    move_clock(-120s)
    wait(120s)
    expect olga.get(sky).int_at("tonight") == 1
    wait(20s)
    expect olga.get(sky).int_at("tonight") == 2
  })
}

test "with no timer, any member can end a night that has been open for 72 hours" with scenarios {
  with_server(() => {
    (olga, ann) = (sign_up("olga"), sign_up("ann"))
    (sky, began) = begin_night_4(olga, ann)
    for star in [star_a, star_c, star_b] { expect is_new(propose_ids(ann, sky, star), "refuted") }
    stop_clock(began + 72h - 1ms)
    expect is_refused(end_night(ann, sky, 4), 403, "not_organizer")

    stop_clock(began + 72h)
    expect ann.get(sky).int_at("tonight") == 4
    restart()
    wait(1m)
    expect ann.get(sky).int_at("tonight") == 4
    expect is_refused(end_night(ann, sky, 5), 409, "not_tonight")
    ended = end_night(ann, sky, 4)
    expect ended.status() == 200 and ended.int_at("tonight") == 5
    expect ended.text_at("organizer") == "olga" and ended.json_at("night_ends_at") == "null"
    expect is_new(propose_ids(ann, sky, mover), "discovered")
    expect is_refused(end_night(ann, sky, 5), 403, "not_organizer")
  })
}

test "no wait lets another member end a night in a timed sky, or after the season" with scenarios {
  with_server(() => {
    (olga, ann) = (sign_up("olga"), sign_up("ann"))
    (timed, began) = begin_night_4(olga, ann, `,"night_seconds":604800`)
    stop_clock(began + 100h)
    expect is_refused(end_night(ann, timed, 4), 403, "not_organizer")

    over = play_example(olga, 20, [(ann, first_looks)])
    move_clock(24h * 7)
    for night in 20..=21 {
      expect is_refused(end_night(ann, over, night), 403, "not_organizer")
    }
  })
}

test "members who end a stalled night together end just that one" with scenarios {
  with_server(() => {
    (olga, others) = (sign_up("olga"), [sign_up("ann"), sign_up("bo"), sign_up("cy")])
    sky = seed_sky(olga, `"nights":3`)
    move_clock(72h * 3)
    statuses = simulate(only: [], () => {
      tasks.map_index(3, i => end_night(others[i], sky, [1, 1, 2][i]).status())
    })

    expect statuses[..2].sorted() == [200, 403] and statuses[2] is 403 | 409
    expect olga.get(sky).int_at("tonight") == 2
  })
}
