// A night's blink, and then a link's matches.
import json
import tasks
import server/scenarios { Reply, TestClient, anonymous }
import ../dots { Dot }
import ../fixtures { aim_at, known_asteroids, known_star }
import ../heavens { Pointing }
import ./example {
  edge, first_looks, guess_hourly, later_looks, middle, middle_looks, mover, play_example, star_a,
}
import ./steps {
  columns, end_night, is_bad_field, is_new, is_refused, link_of, observe, play, play_known, point,
  propose, propose_ids, restart, says_to_wait, shown_dots, sign_up, stop_clock, with_server,
}

fn blink(player: TestClient, sky: Str, night: Int, query: Str = "") -> List<Text> {
  columns(player.get("{sky}/nights/{night}/blink{query}"), "dots", ["id", "mark", "twin"])
}

fn check_link(player: TestClient, sky: Str, ids: [Int]) -> Reply {
  player.get("{link_of(sky, propose_ids(player, sky, ids))}/matches")
}

fn matches_of(player: TestClient, sky: Str, ids: [Int]) -> List<Text> {
  columns(check_link(player, sky, ids), "matches", ["id", "mark", "twin", "offset"])
}

test "a night's dots are unchecked, until another night of the player's own tells them apart"
    with scenarios {
  with_server(() => {
    (olga, ann, bo) = (sign_up("olga"), sign_up("ann"), sign_up("bo"))
    sky = play_example(olga, 1, [(ann, first_looks), (bo, first_looks)])

    // Pointings that are only queued don't count.
    _ = point(ann, sky, 2, [middle])
    unchecked = [10059, 10276, 10973, 10128, 10676, 10107, 10925].map(id => "{id} unchecked null")
    expect blink(ann, sky, 1) == unchecked[..]
    early = ann.get("{sky}/nights/2/blink")
    expect is_refused(early, 409, "night_not_ended")

    observe(olga, ann, sky, 2, [middle])
    expect blink(ann, sky, 1) == [
      "10059 fixed 20247",
      "10276 fixed 20630",
      "10973 fixed 20470",
      "10128 transient null",
      "10676 transient null",
      "10107 transient null",
      "10925 fixed 20025",
    ]

    expect blink(bo, sky, 1) == unchecked[..]
    expect bo.get("{sky}/nights/2/blink").body == `{"dots":[]}`
    hers = olga.get("{sky}/nights/1/blink")
    expect is_refused(hers, 403, "knows_seed")
  })
}

test "a blink is refused just as the night's exposures are" with scenarios {
  with_server(() => {
    (olga, ann) = (sign_up("olga"), sign_up("ann"))
    (sky, over) =
      (play_example(olga, 2, [(ann, first_looks)]), play_example(olga, 20, [(ann, first_looks)]))
    refusals: List<(TestClient, Text, Int)> = [
      (anonymous(), "{sky}/nights/1", 401),
      (olga, "{sky}/nights/3", 403),
      (ann, "/skies/nowhere/nights/1", 404),
      (ann, "{sky}/nights/0", 404),
      (ann, "{sky}/nights/101", 404),
      (ann, "{sky}/nights/3", 409),
      (ann, "{over}/nights/21", 409),
    ]

    for (caller, night, status) in refusals {
      reply = caller.get("{night}/blink")
      expect reply.status() == status and reply.body == caller.get("{night}/exposures").body
    }
  })
}

test "a blink has each dot once, with its usual fields, though fields overlap" with scenarios {
  with_server(() => {
    (olga, ann) = (sign_up("olga"), sign_up("ann"))
    sky = play_example(olga, 3, [(ann, first_looks)])
    shown = shown_dots(ann, sky, 3)
    listed = json.decode<List<Dot>>(ann.get("{sky}/nights/3/blink").json_at("dots"))
    expect shown.size > 12 and listed.size == 12 and Set.of(listed) == Set.of(shown)
  })
}

test "a blink keeps just the marks that are listed, in any order" with scenarios {
  with_server(() => {
    (olga, ann) = (sign_up("olga"), sign_up("ann"))
    sky = play_example(olga, 3, [(ann, first_looks)])
    expect blink(ann, sky, 3, "?mark=fixed")
      == ["30733 fixed 10059", "30328 fixed 10276", "30174 fixed 10973", "30388 fixed 10925"]
    for marks in ["unchecked,transient", "transient%2Cunchecked", "transient,unchecked,transient"] {
      expect blink(ann, sky, 3, "?mark={marks}") == [
        "30794 unchecked null",
        "30345 unchecked null",
        "30530 transient null",
        "30481 transient null",
        "30259 transient null",
        "30955 transient null",
        "30186 transient null",
        "30157 unchecked null",
      ]
    }

    expect blink(ann, sky, 3, "?mark=unchecked,fixed,transient") == blink(ann, sky, 3)
    for bad in ["star", "", ",", "fixed,", "fixed,star", "Fixed", "fixed&mark=transient"] {
      expect ann.get("{sky}/nights/3/blink?mark={bad}").status() == 400
    }
  })
}

test "a bad mark is refused before the sky, the night or the caller is looked at" with scenarios {
  with_server(() => {
    (olga, ann) = (sign_up("olga"), sign_up("ann"))
    sky = play_example(olga, 3, [(ann, middle_looks)])
    expect is_bad_field(ann.get("/skies/nowhere/nights/1/blink?mark=star"), "mark")
    expect is_bad_field(ann.get("{sky}/nights/4/blink?mark=star"), "mark")
    expect is_bad_field(olga.get("{sky}/nights/1/blink?mark=star"), "mark")
  })
}

test "a dot is transient only if all the square around it was covered" with scenarios {
  with_server(() => {
    (olga, ann) = (sign_up("olga"), sign_up("ann"))
    (x, mark) = each((2317, "transient"), (2316, "unchecked"))
    sky = play_example(olga, 1, [(ann, first_looks)])
    observe(olga, ann, sky, 2, [Pointing { x, y: 2400 }])
    expect blink(ann, sky, 1).has("10128 {mark} null")
  })
}

test "a dot stays unchecked if cloud or the sky's edge could have hidden a star" with scenarios {
  with_server(() => {
    (olga, ann) = (sign_up("olga"), sign_up("ann"))
    sky = play_example(olga, 1, [(ann, [(1, edge)])])
    for (night, mark) in [(2, "unchecked"), (3, "transient")] {
      observe(olga, ann, sky, night, [edge])
      (first, second) = (blink(ann, sky, 1), blink(ann, sky, 2))
      expect second.has("20412 transient null") and second.has("20588 {mark} null")
      expect first.has("10303 unchecked null") and first.has("10646 fixed 20414")
    }
  })
}

test "a link's matches have its third dot, from a later night or an earlier one" with scenarios {
  with_server(() => {
    (olga, ann, bo) = (sign_up("olga"), sign_up("ann"), sign_up("bo"))
    sky = play_example(olga, 2, [(ann, first_looks), (bo, [(1, middle)])])
    _ = point(ann, sky, 3, [middle])
    expect check_link(ann, sky, [10128, 20044]).body == `{"matches":[],"could_be":[]}`

    play(olga, sky, 3, 3, [(ann, first_looks)])
    expect check_link(ann, sky, [10128, 20044]).json_at("matches")
      == `[{"id":30955,"night":3,"x":2430,"y":2361,"magnitude":20.5,`
        + `"mark":"transient","twin":null,"offset":8}]`
    expect matches_of(ann, sky, [20044, 30955]) == ["10128 transient null 8"]
    for ids in [[10128, 20044], [20044, 30955]] {
      expect bo.get("{link_of(sky, propose_ids(ann, sky, ids))}/matches").status() == 404
    }
  })
}

test "a link's matches are refused just as the link is" with scenarios {
  with_server(() => {
    (olga, ann, bo) = (sign_up("olga"), sign_up("ann"), sign_up("bo"))
    (sky, other) = (
      play_example(olga, 3, [(ann, first_looks), (bo, first_looks)]),
      play_example(olga, 3, [(ann, first_looks)]),
    )
    (link, withdrawn) = (
      link_of(sky, propose_ids(ann, sky, mover[..2])),
      link_of(sky, propose_ids(ann, sky, mover[1..])),
    )
    expect ann.delete(withdrawn).status() == 204
    refusals: List<(TestClient, Text, Int)> = [
      (anonymous(), link, 401),
      (olga, link, 403),
      (bo, link, 404),
      (ann, withdrawn, 404),
      (ann, link.replace(sky, other), 404),
      (ann, link.replace(sky, "/skies/nowhere"), 404),
    ]

    for (caller, path, status) in refusals {
      reply = caller.get("{path}/matches")
      expect reply.status() == status and reply.body == caller.get(path).body
    }
  })
}

test "a fixed dot may match, but comes after the others" with scenarios {
  with_server(() => {
    (olga, ann) = (sign_up("olga"), sign_up("ann"))
    sky = play_example(olga, 3, [(ann, first_looks)])
    expect matches_of(ann, sky, [10973, 20470])
      == ["30481 transient null 15", "30174 fixed 10973 8"]
    expect matches_of(ann, sky, [10276, 20630]) == ["30328 fixed 10276 10"]
  })
}

test "a night that's too vague has no matches, though its dot may still be claimed" with scenarios {
  with_server(() => {
    (olga, ann, bo) = (sign_up("olga"), sign_up("ann"), sign_up("bo"))
    sky = play_example(olga, 8, [
      (ann, first_looks + later_looks),
      (bo, [(1, middle)] + later_looks),
    ])
    expect columns(check_link(ann, sky, [10128, 20044]), "matches", ["id", "offset"])
      == ["50126 7", "30955 8"]
    expect is_new(propose_ids(ann, sky, [10128, 20044, 80555]), "discovered")
  })
}

test "a link could be a rival's discovery, whose dots don't become matches" with scenarios {
  with_server(() => {
    (olga, ann, bo) = (sign_up("olga"), sign_up("ann"), sign_up("bo"))
    sky = play_example(olga, 8, [
      (ann, first_looks + later_looks),
      (bo, [(1, middle)] + later_looks),
    ])
    his_matches: List<Text> = ["10128 unchecked null 42", "10107 transient null 91"]
    expect matches_of(bo, sky, [50126, 80555]) == his_matches

    // The same object is discovered first in another sky, whose catalog is its own.
    expect is_new(
      propose_ids(ann, play_example(olga, 3, [(ann, first_looks)]), mover),
      "discovered",
    )
    expect check_link(bo, sky, [50126, 80555]).json_at("could_be") == "[]"

    expect propose_ids(ann, sky, mover).int_at("object") == 1
    for _ in 0..2 {
      expect check_link(bo, sky, [50126, 80555]).json_at("could_be") == "[1]"
      expect check_link(bo, sky, [10128, 50126]).json_at("could_be") == "[1]"
      expect check_link(ann, sky, mover).json_at("could_be") == "[1]"
      expect check_link(bo, sky, [50472, 80264]).json_at("could_be") == "[]"
      expect matches_of(bo, sky, [50126, 80555]) == his_matches
      restart()
    }
  })
}

test "a refuted link has matches, though it shows no search" with scenarios {
  with_server(() => {
    (olga, ann, star) = (sign_up("olga"), sign_up("ann"), known_star())
    sky = play_known(olga, 4, [(ann, star)])
    expect is_new(propose(ann, sky, star[..3]), "refuted")
    reply = check_link(ann, sky, star[..3].map(dot => dot.id))
    expect columns(reply, "matches", ["id", "twin"]) == ["{star[3].id} {star[0].id}"]
  })
}

test "advice is given after the season while claims are paused, and changes nothing"
    with scenarios {
  with_server(() => {
    (olga, ann) = (sign_up("olga"), sign_up("ann"))
    (sky, open) =
      (play_example(olga, 20, [(ann, first_looks)]), play_example(olga, 3, [(ann, first_looks)]))
    pair = link_of(sky, propose_ids(ann, sky, mover[..2]))
    began = guess_hourly(ann, sky)
    listed = ann.get("{sky}/links").body
    for _ in 0..4 {
      expect ann.get("{pair}/matches").body == check_link(ann, open, mover[..2]).body
      expect check_link(ann, sky, star_a).body == `{"matches":[],"could_be":[]}`
      expect blink(ann, sky, 3) == blink(ann, open, 3) and blink(ann, sky, 20).is_empty()
    }

    expect ann.get("{sky}/links").body == listed
    expect says_to_wait(propose_ids(ann, sky, mover), began + 24h)
    stop_clock(began + 24h)
    expect is_new(propose_ids(ann, sky, mover), "discovered")
  })
}

test "advice that races the night's end and a rival's claim is from before or after each"
    with scenarios {
  with_server(() => {
    (olga, ann, bo) = (sign_up("olga"), sign_up("ann"), sign_up("bo"))
    dots = known_asteroids()[0]
    sky = play_known(olga, 3, [(ann, dots[..2]), (bo, dots)])
    link = link_of(sky, propose(ann, sky, dots[..2]))
    _ = point(ann, sky, 4, [aim_at(dots[3])])
    replies = simulate(only: [], () => tasks.map_index(3, i => match i {
      0 => ann.get("{link}/matches")
      1 => end_night(olga, sky, 4)
      else => propose(bo, sky, dots[..3])
    }))

    (raced, settled) = (replies[0], ann.get("{link}/matches"))
    expect columns(settled, "matches", ["id"]) == ["{dots[3].id}"]
    expect settled.json_at("could_be") == "[1]"
    for list in ["matches", "could_be"] {
      expect raced.json_at(list) == "[]" or raced.json_at(list) == settled.json_at(list)
    }
  })
}
