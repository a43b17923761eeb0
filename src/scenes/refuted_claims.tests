// The limit on refuted claims, first during the season and then after it.
import tasks
import server/scenarios { Reply, TestClient, kill, move_clock, start, wait }
import ../fixtures { aim_at, known_asteroids, known_settings, known_star }
import ./example { first_looks, guess_hourly, mover, play_example, star_a, star_b, star_c, star_d }
import ./steps {
  end_night, is_new, is_refused, link_of, play_known, point, propose, propose_ids, removed_by,
  restart, says_to_wait, seed_sky, server_time, sign_up, stop_clock, sweep, time_of, with_server,
}

type Removal = withdraw | sweep

// Takes the player's one refuted link off their list.
fn discard(player: TestClient, sky: Str, link: Reply, how: Removal) {
  expect is_new(link, "refuted")
  match how {
    :withdraw => expect player.delete(link_of(sky, link)).status() == 204
    :sweep => expect removed_by(sweep(player, sky)) == 1
  }
}

test "three refuted claims stop a player's claims until the next night" with scenarios {
  with_server(() => {
    (olga, ann, bo) = (sign_up("olga"), sign_up("ann"), sign_up("bo"))
    (star, dots) = (known_star(), known_asteroids()[0])
    sky = play_known(olga, 6, [(ann, star + dots), (bo, star)])
    replies = simulate(only: [], () => tasks.map_index(4, i => propose(ann, sky, star[i..i + 3])))
    expect replies.map(reply => reply.status()).sorted() == [201, 201, 201, 409]
    withdraws = each(false, true)
    for reply in replies.filter(it => it.status() == 201) {
      expect is_new(reply, "refuted") and reply.json_at("search") == "null"
      if withdraws { expect ann.delete(link_of(sky, reply)).status() == 204 }
    }

    // A true claim gets the same refusal as a false one.
    expect is_refused(propose(ann, sky, dots[..3]), 409, "too_many_refuted")
    expect is_new(propose(ann, sky, dots[..2]), "candidate")
    expect is_new(propose(bo, sky, star[..3]), "refuted")
    _ = end_night(olga, sky, 7)
    expect is_new(propose(ann, sky, dots[..3]), "discovered")
  })
}

test "during the season, only the night's end lifts the limit" with scenarios {
  with_server(() => {
    (olga, ann) = (sign_up("olga"), sign_up("ann"))
    sky = play_example(olga, 19, [(ann, first_looks)])
    _ = guess_hourly(ann, sky)
    refused = propose_ids(ann, sky, mover)
    expect is_refused(refused, 409, "too_many_refuted")
    expect refused.text_at("message") == "3 of your claims were refuted since the last night ended"
    stop_clock(server_time() + 48h)
    wait(1m)  // for any job that would be due
    expect propose_ids(ann, sky, mover).body == refused.body
    _ = end_night(olga, sky, 20)
    expect is_new(propose_ids(ann, sky, mover), "discovered")
  })
}

test "refuted links that have gone still count until the night ends, each time that they were sent"
    with scenarios {
  with_server(() => {
    (olga, ann, bo) = (sign_up("olga"), sign_up("ann"), sign_up("bo"))
    (sky, other) = (
      play_example(olga, 3, [(ann, first_looks), (bo, first_looks)]),
      play_example(olga, 3, [(ann, first_looks)]),
    )
    how = each(Removal.all)
    for star in [star_a, star_b, star_a] { discard(ann, sky, propose_ids(ann, sky, star), how) }

    restart()
    for ids in [star_a, star_c, mover] {
      expect is_refused(propose_ids(ann, sky, ids), 409, "too_many_refuted")
    }

    expect is_new(propose_ids(bo, sky, star_a), "refuted")
    expect is_new(propose_ids(ann, other, star_a), "refuted")
    _ = end_night(olga, sky, 4)
    expect is_new(propose_ids(ann, sky, mover), "discovered")
  })
}

test "claims that were refuted just before the last night ended don't count after it"
    with scenarios {
  with_server(() => {
    (olga, ann) = (sign_up("olga"), sign_up("ann"))
    sky = play_example(olga, 19, [(ann, first_looks)])
    for star in [star_a, star_b, star_c] { expect is_new(propose_ids(ann, sky, star), "refuted") }
    wait(1m)
    _ = end_night(olga, sky, 20)
    expect is_new(propose_ids(ann, sky, star_d), "refuted")
    expect is_new(propose_ids(ann, sky, mover), "discovered")
  })
}

test "links can be proposed after the last night, until three claims are refuted" with scenarios {
  with_server(() => {
    (olga, ann, bo) = (sign_up("olga"), sign_up("ann"), sign_up("bo"))
    (star, dots) = (known_star(), known_asteroids()[0])
    sky = play_known(olga, 19, [(ann, star + dots), (bo, dots)])

    // These are forgiven when the last night ends.
    for i in 0..3 {
      expect is_new(propose(ann, sky, [star[0], star[1], star[i + 3]]), "refuted")
    }

    expect end_night(olga, sky, 20).json_at("tonight") == "null"
    pair = propose(ann, sky, dots[..2])
    expect is_new(pair, "candidate") and pair.json_at("search") == "null"
    expect ann.get("{link_of(sky, pair)}?night=3").int_at("search.night") == 3
    expect is_new(propose(ann, sky, dots[..3]), "discovered")
    for i in 0..3 { expect is_new(propose(ann, sky, star[i..i + 3]), "refuted") }

    // Neither another night nor a restart gives her another try.
    expect is_refused(end_night(olga, sky, each(20, 21)), 409, "season_over")
    kill()
    move_clock(23h)
    start([])
    for claimed in [star[3..], dots[3..]] {
      expect is_refused(propose(ann, sky, claimed), 409, "too_many_refuted")
    }

    expect propose(ann, sky, star[..3]).status() == 200
    expect is_new(propose(ann, sky, dots[3..5]), "candidate")
    expect is_new(propose(bo, sky, dots[3..]), "already_known")
    expect bo.get("{sky}/scores").json_at("scores")
      == `[{"player":"ann","discoveries":1,"latest_object":1}]`
  })
}

test "after the season, three refuted claims stop a player until the first is 24 hours old"
    with scenarios {
  with_server(() => {
    (olga, ann) = (sign_up("olga"), sign_up("ann"))
    sky = play_example(olga, 20, [(ann, first_looks)])
    began = guess_hourly(ann, sky)
    stop_clock(began + 3h)
    expect says_to_wait(propose_ids(ann, sky, mover), began + 24h)

    restart()
    for early in [1s, 1ms] {
      stop_clock(began + 24h - early)
      expect says_to_wait(propose_ids(ann, sky, mover), began + 24h)
    }

    stop_clock(began + 24h)
    claimed = propose_ids(ann, sky, mover)
    expect is_new(claimed, "discovered") and claimed.int_at("object") == 1
    expect time_of(claimed) == began + 24h
  })
}

test "after the season, each refuted claim counts for its own 24 hours, and stays in the list"
    with scenarios {
  with_server(() => {
    (olga, ann) = (sign_up("olga"), sign_up("ann"))
    sky = play_example(olga, 20, [(ann, first_looks)])
    began = guess_hourly(ann, sky)
    stop_clock(began + 24h)
    expect is_new(propose_ids(ann, sky, star_d), "refuted")
    stop_clock(began + 24h + 30m)
    expect says_to_wait(propose_ids(ann, sky, mover), began + 25h)
    stop_clock(began + 25h)
    expect is_new(propose_ids(ann, sky, mover), "discovered")

    listed = ann.get("{sky}/links")
    expect listed.int_at("links.size") == 5
    for i in 1..5 {
      expect listed.text_at("links.{i}.status") == "refuted"
      expect ann.delete("{sky}/links/{listed.text_at("links.{i}.id")}").status() == 204
    }
  })
}

test "repeats, candidates and refused claims don't make the wait longer" with scenarios {
  with_server(() => {
    (olga, ann) = (sign_up("olga"), sign_up("ann"))
    sky = play_example(olga, 20, [(ann, first_looks)])
    began = guess_hourly(ann, sky)
    stop_clock(began + 23h)
    again = propose_ids(ann, sky, star_a)
    expect again.status() == 200 and again.text_at("status") == "refuted"
    expect is_new(propose_ids(ann, sky, mover[..2]), "candidate")
    (wrong, right) = (propose_ids(ann, sky, star_d), propose_ids(ann, sky, mover))
    expect says_to_wait(wrong, began + 24h) and says_to_wait(right, began + 24h)
    expect wrong.body == right.body

    stop_clock(began + 24h)
    expect is_new(propose_ids(ann, sky, mover), "discovered")
  })
}

test "a claim that has to wait reserves nothing" with scenarios {
  with_server(() => {
    (olga, ann, bo) = (sign_up("olga"), sign_up("ann"), sign_up("bo"))
    sky = play_example(olga, 20, [(ann, first_looks), (bo, first_looks)])
    began = guess_hourly(ann, sky)
    stop_clock(began + 3h)
    expect says_to_wait(propose_ids(ann, sky, mover), began + 24h)
    stop_clock(began + 4h)
    his = propose_ids(bo, sky, mover)
    expect is_new(his, "discovered") and his.int_at("object") == 1
    stop_clock(began + 24h)
    hers = propose_ids(ann, sky, mover)
    expect is_new(hers, "already_known") and hers.int_at("object") == 1
  })
}

test "after the season, claims that come together get just the tries that are free, in that sky"
    with scenarios {
  with_server(() => {
    (olga, ann) = (sign_up("olga"), sign_up("ann"))
    (sky, other) =
      (play_example(olga, 20, [(ann, first_looks)]), play_example(olga, 20, [(ann, first_looks)]))
    stars = [star_a, star_b, star_c, star_d]
    replies = simulate(only: [], () => tasks.map_index(4, i => propose_ids(ann, sky, stars[i])))
    (refuted, refused) =
      (replies.filter(it => is_new(it, "refuted")), replies.filter(it => it.status() == 409))
    expect refuted.size == 3 and refused.size == 1
    expect says_to_wait(refused[0], refuted.map(time_of).sorted()[0] + 24h)
    expect is_new(propose_ids(ann, other, mover), "discovered")
  })
}

test "after the season, neither short nights nor a clock that's set back give another try"
    with scenarios {
  with_server(() => {
    (olga, ann, star) = (sign_up("olga"), sign_up("ann"), known_star())
    sky = seed_sky(olga, known_settings + `,"night_seconds":60`)
    wait(1s)
    for dot in star {
      _ = point(ann, sky, dot.night, [aim_at(dot)])
      wait(60s)
    }

    wait(15m)
    expect ann.get(sky).json_at("tonight") == "null"
    guesses = [0, 1, 2].map(i => propose(ann, sky, star[i..i + 3]))
    expect guesses.all(it => is_new(it, "refuted"))
    for step in [5m, -2h, -48h] {
      move_clock(step)
      expect says_to_wait(propose(ann, sky, star[3..]), time_of(guesses[0]) + 24h)
    }
  })
}

test "after the season, a refuted link that has gone counts for just its own 24 hours"
    with scenarios {
  with_server(() => {
    (olga, ann) = (sign_up("olga"), sign_up("ann"))
    sky = play_example(olga, 20, [(ann, first_looks)])
    first = propose_ids(ann, sky, star_a)
    (began, how) = (time_of(first), each(Removal.all))
    stop_clock(began + 1h)
    discard(ann, sky, first, how)
    discard(ann, sky, propose_ids(ann, sky, star_b), how)
    third = propose_ids(ann, sky, star_c)
    stop_clock(began + 24h - 1ms)
    expect says_to_wait(propose_ids(ann, sky, mover), began + 24h)
    stop_clock(began + 24h)
    expect is_new(propose_ids(ann, sky, mover), "discovered")

    // One that had lapsed when it went counts again if the clock is set back.
    stop_clock(began + 30h)
    discard(ann, sky, third, how)
    stop_clock(began + 2h)
    expect says_to_wait(propose_ids(ann, sky, star_d), began + 24h)
  })
}
