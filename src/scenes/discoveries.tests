// Who gets the credit for an object, and how the catalog and the scores show it.
import json
import tasks
import server/scenarios
import ../fixtures { known_asteroids }
import ./example { later_looks, middle_looks, mover, play_example }
import ./steps {
  is_new, listed_ids, play, play_known, propose, propose_ids, restart, sign_up, standings,
  with_server,
}

test "the earlier complete claim keeps the credit, whoever saw the object first" with scenarios {
  with_server(() => {
    (olga, ann, bo) = (sign_up("olga"), sign_up("ann"), sign_up("bo"))
    dots = known_asteroids()[0]
    sky = play_known(olga, 6, [(ann, dots), (bo, dots)])
    expect is_new(propose(ann, sky, dots[..2]), "candidate")
    expect is_new(propose(bo, sky, dots[3..]), "discovered")

    restart()

    // It's the same object whether Ann's claim has none of Bo's dots, some of them or all of them.
    for later in [dots[..3], dots[1..4], dots[3..], dots[..]] {
      reply = propose(ann, sky, later)
      expect is_new(reply, "already_known") and reply.int_at("object") == 1
    }
  })
}

test "a player's longer claim to their own discovery is already known, and earns nothing"
    with scenarios {
  with_server(() => {
    (olga, ann) = (sign_up("olga"), sign_up("ann"))
    sky = play_example(olga, 3, [(ann, middle_looks)])
    expect is_new(propose_ids(ann, sky, mover), "discovered")
    play(olga, sky, 4, 5, [(ann, later_looks)])
    (before, longer) = (standings(olga, sky), mover + [50126])
    again = propose_ids(ann, sky, longer)
    expect is_new(again, "already_known") and again.int_at("object") == 1
    expect listed_ids(ann, sky) == [longer, mover] and standings(olga, sky) == before
  })
}

test "of claims to one object that come together, exactly one is credited" with scenarios {
  with_server(() => {
    (olga, dots) = (sign_up("olga"), known_asteroids()[0])
    rivals = [sign_up("ann"), sign_up("bo"), sign_up("cy")]
    sky = play_known(olga, 5, rivals.map(rival => (rival, dots)))
    statuses = simulate(only: [], () => {
      tasks.map_index(3, i => propose(rivals[i], sky, dots[i..i + 3]).text_at("status"))
    })

    expect statuses.sorted() == ["already_known", "already_known", "discovered"]
  })
}

test "whatever fails, an acknowledged discovery is kept, and a retry doesn't move the credit"
    with scenarios {
  with_server(() => {
    (olga, dots) = (sign_up("olga"), known_asteroids()[0])
    (names, rivals) = (["ann", "bo"], [sign_up("ann"), sign_up("bo")])
    sky = play_known(olga, 3, rivals.map(rival => (rival, dots)))
    replies = simulate(() => tasks.map_index(2, i => propose(rivals[i], sky, dots[..3])))

    // A player who got no reply tries again.
    statuses = rivals.map(rival => propose(rival, sky, dots[..3]).text_at("status"))
    expect statuses.sorted() == ["already_known", "discovered"]
    listed = olga.get("{sky}/discoveries")
    expect listed.int_at("discoveries.size") == 1
    for i, reply in replies {
      if reply.end is :status(201) { expect reply.text_at("status") == statuses[i] }
      expect (listed.text_at("discoveries.0.player") == names[i]) == (statuses[i] == "discovered")
    }
  })
}

test "the catalog lists a sky's discoveries in order, and a tie goes to who got there first"
    with scenarios {
  with_server(() => {
    (olga, ann, bo) = (sign_up("olga"), sign_up("ann"), sign_up("bo"))
    asteroids = known_asteroids()[..4]
    all_dots = asteroids.flat_map(dots => dots)
    (earlier, sky) = (
      play_known(olga, 3, [(ann, all_dots)]),
      play_known(olga, 3, [(ann, all_dots), (bo, all_dots)]),
    )
    _ = propose(ann, earlier, asteroids[0][..3])
    for i, player in [ann, bo, bo, ann] { _ = propose(player, sky, asteroids[3 - i][..3]) }
    expect is_new(propose(ann, sky, asteroids[1][..3]), "already_known")

    first = olga.get("{sky}/discoveries?limit=3")
    expect [0, 1, 2].map(i => first.text_at("discoveries.{i}.player")) == ["ann", "bo", "bo"]
    expect first.json_at("discoveries.0.dots") == json.encode(asteroids[3][..3])
    expect first.text_at("next") == "3"  // A row's key would have the asteroid's hidden number.
    rest = olga.get("{sky}/discoveries?limit=1&from={first.text_at("next")}")
    expect rest.int_at("discoveries.0.object") == 4 and rest.json_at("next") == "null"
    expect olga.get("{sky}/discoveries?limit=3&from=").body == first.body
    expect olga.get("{earlier}/discoveries").int_at("discoveries.size") == 1

    scores = olga.get("{sky}/scores")
    expect scores.json_at("scores.0") == `{"player":"bo","discoveries":2,"latest_object":3}`
    expect scores.json_at("scores.1") == `{"player":"ann","discoveries":2,"latest_object":4}`
    expect olga.get("/skies/nowhere/{each("scores", "discoveries")}").status() == 404
  })
}
