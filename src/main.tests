// These tests run the real server on a simulated network, disk and clock.
import json
import tasks
import server/access_test { Customer }
import server/request_search
import server/scenarios { Reply, TestClient, anonymous, move_clock }
import server/two_worlds
import ./dots { Dot, Night }
import ./fixtures { aim_at, known_asteroids, known_heavens, known_specks, known_star }
import ./heavens { Detection, Heavens, Pointing, Seed }
import ./scenes/example {
  edge, first_looks, guess_hourly, later_looks, middle, middle_looks, mover, play_example, star_a,
  star_b,
}
import ./scenes/steps {
  columns, end_night, is_new, is_refused, link_of, listed_links, log_in, observe, play, play_known,
  point, propose, propose_ids, removed_by, restart, says_to_wait, shown_dots, sign_up, sky_of,
  stop_clock, sweep, with_server,
}
import ./searches
import ./tracks { Track }

test "a player's links are theirs alone" with scenarios {
  with_server(() => {
    (olga, ann, bo) = (sign_up("olga"), sign_up("ann"), sign_up("bo"))
    dots = known_asteroids()[0]
    sky = play_known(olga, 2, [(ann, dots), (bo, dots)])
    link = link_of(sky, propose(ann, sky, dots[..2]))
    expect ann.get(link).status() == 200 and bo.get(link).status() == 404
    expect bo.get("{sky}/links").int_at("links.size") == 0
  })
}

// The two worlds differ only in where Ann points, and in what she links.
test "nobody else can tell where a player points, or what they have linked" with scenarios {
  set_time_limit(5m)
  two_worlds.run(with_server, worlds => {
    (olga, ann, bo) = (sign_up("olga"), sign_up("ann"), sign_up("bo"))
    dots = known_asteroids()[0]
    sky = play_known(olga, 2, [(ann, dots)])
    _ = worlds.secretly(owner: ann, outsiders: [bo, olga, anonymous()], () => {
      _ = point(ann, sky, 3, [middle])
      propose(ann, sky, dots[..2])
    })

    _ = end_night(olga, sky, 3)
    worlds.also_get(["pointings", "exposures", "blink"].map(it => "{sky}/nights/3/{it}"))
  })
}

// Bo has seen what Ann has, so he can send the very links that she may have made.
test "a rival can't tell that a player has linked the same dots, or been refuted" with scenarios {
  set_time_limit(5m)
  (dots, star) = (known_asteroids()[0][..2], known_star()[..3])
  two_worlds.run(with_server, worlds => {
    (olga, ann, bo) = (sign_up("olga"), sign_up("ann"), sign_up("bo"))
    sky = play_known(olga, 3, [(ann, dots + star), (bo, dots + star)])
    hers = worlds.secretly(owner: ann, outsiders: [bo], () => {
      _ = propose(ann, sky, star)
      propose(ann, sky, dots)
    })

    (his, refuted) = (propose(bo, sky, dots), propose(bo, sky, star))
    expect his.status() == 201 and refuted.status() == 201
    expect bo.delete(link_of(sky, hers)).status() == 404
    expect bo.delete(link_of(sky, his)).status() == 204
    expect removed_by(sweep(bo, sky)) == 1
  })
}

// The part of an id that isn't random.
fn count_in(id: Str) -> Int {
  id.first_bytes(14).parse_digits(16) else panic("an id is in hex")
}

// two_worlds doesn't compare ids. The store's own count up while the time stands still, as it does
// within a millisecond, or once the clock is set back.
test "the ids that a player gets don't count a rival's links" with scenarios {
  with_server(() => {
    (olga, ann, bo) = (sign_up("olga"), sign_up("ann"), sign_up("bo"))
    dots = known_asteroids()[0]
    sky = play_known(olga, 4, [(ann, dots), (bo, dots)])
    (kind, hidden_links) = (each("link", "sky"), each(0, 3))
    move_clock(-30s)

    var counts = List<Int>()
    for turn in 0..2 {
      made = if kind == "link" {
        propose(bo, sky, dots[turn..turn + 2])
      } else {
        bo.post("/skies", `{"name":"Mine"}`)
      }

      counts.push(count_in(made.text_at("id")))
      for i in 0..hidden_links { _ = propose(ann, sky, dots[i..i + 2]) }
    }

    expect counts[1] - counts[0] == 1
  })
}

// The two worlds have different seeds, but all that Ann sees of either is cloud.
test "a player who has been shown nothing can't tell one seed from another" with scenarios {
  set_time_limit(5m)
  skies = [7, 8].map(seed => Heavens {
    ..known_heavens(),
    seed: Seed(seed),
    stars: 600,
    cloud_percent: 100,
  })

  patches = List.filled_by(25, i => Pointing { x: 500 + i % 5 * 1000, y: 500 + i / 5 * 1000 })
  overcast = patches.first_where(field => skies.all(it => it.cloud(1, field) is :overcast))
    else panic("the two share an overcast patch")

  // She asks about these dots of the first world.
  real = skies[0].detections(1)
  behind_cloud = real.first_where(it => overcast.shows(it.dot, :clear))?.dot else panic("no dot")
  asteroid = real.first_where(it => it.source is :asteroid(_))?.dot else panic("no asteroid")
  two_worlds.run(with_server, worlds => {
    (olga, scout, ann) = (sign_up("olga"), sign_up("scout"), sign_up("ann"))
    settings = `{"name":"Spring","asteroids":10,"specks_per_night":10,"cloud_percent":100,"seed":`
    made = worlds.secretly_either(
      owner: scout,
      outsiders: [ann, anonymous()],
      () => olga.post("/skies", settings + "7}"),
      () => olga.post("/skies", settings + "8}"),
    )

    sky = sky_of(made)
    _ = point(ann, sky, 1, [overcast])
    observe(olga, scout, sky, 1, [middle])
    expect ann.get("{sky}/nights/1/exposures").text_at("exposures.0.cloud") == "overcast"
    for dot in [behind_cloud, asteroid] {
      expect propose(ann, sky, [dot]).status() == 422
      expect propose(anonymous(), sky, [dot]).status() == 401
    }

    worlds.also_get(["{sky}/nights/1/exposures", "{sky}/nights/1/blink"])
  })
}

// Returns the JSON of this link as a player could work it out, with no idea what its dots are.
// Only its id and its time are taken from the reply.
fn blind_view(reply: Reply, dots: [Dot], status: Str, tonight: Night) -> Text {
  track = Track.fit(dots.map(dot => Detection { dot, source: :speck })) catch _ {
    panic("they fit")
  }

  search = if status == "refuted" {
    "null"
  } else {
    json.encode(searches.for_night(track, tonight))
  }

  fields = [
    "\"id\":{reply.json_at("id")}",
    "\"status\":\"{status}\"",
    "\"object\":null",
    "\"dots\":{json.encode(dots)}",
    "\"path\":{json.encode(track.path)}",
    "\"search\":{search}",
    "\"proposed_at\":{reply.json_at("proposed_at")}",
  ]
  "\{{fields.join(",")}}"
}

fn header_names(reply: Reply) -> List<Text> {
  reply.header_text.lines().map(line => line.cut(':').0)
}

// No two seeds show the same dots, so this can't be played in two worlds. Instead, each reply has
// to be just what a player could have written from their exposures.
test "replies to links, and their order, are the same whatever the dots really are" with scenarios {
  with_server(() => {
    (olga, ann) = (sign_up("olga"), sign_up("ann"))
    (a, b, star, specks) =
      (known_asteroids()[0], known_asteroids()[1], known_star(), known_specks())
    sky = play_known(olga, 3, [(ann, a + b + star + specks)])
    kinds = [a, star, b, specks]
    var views = List<Text>(), headers = Set<List<Text>>()
    for first in kinds {
      for second in kinds {
        pair = [first[0], second[1]]
        reply = propose(ann, sky, pair)
        expect reply.status() == 201 and reply.body == blind_view(reply, pair, "candidate", 4)
        expect ann.get(link_of(sky, reply)).body == reply.body
        views.push(reply.body)
        headers.add(header_names(reply))
      }
    }

    expect headers.size == 1
    refuted = propose(ann, sky, star[..3])
    expect refuted.body == blind_view(refuted, star[..3], "refuted", 4)
    views.push(refuted.body)
    expect ann.get("{sky}/links").body
      == `{"links":[` + views.reversed().join(",") + `],"next":null}`

    // Each refusal has one wording, whether it's of two dots of an asteroid and a stray, or not.
    var refusals = Set<Text>()
    for i, dots in kinds {
      stray = kinds[(i + 1) % 4]
      for sent in [dots[..1], dots[..2] + [stray[1]], dots[..2] + [stray[2]]] {
        reply = propose(ann, sky, sent)
        expect reply.status() == 422
        refusals.add(reply.body)
      }
    }

    expect refusals.size == 3
  })
}

fn blink(player: TestClient, sky: Str, night: Int, query: Str = "") -> List<Text> {
  columns(player.get("{sky}/nights/{night}/blink{query}"), "dots", ["id", "mark", "twin"])
}

test "a night's dots are unchecked, until another night of the player's own tells them apart"
    with scenarios {
  with_server(() => {
    (olga, ann, bo) = (sign_up("olga"), sign_up("ann"), sign_up("bo"))
    sky = play_example(olga, 1, [(ann, first_looks), (bo, first_looks)])

    // Pointings that are only queued don't count.
    _ = point(ann, sky, 2, [middle])
    unchecked = [10059, 10276, 10973, 10128, 10676, 10107, 10925].map(id => "{id} unchecked null")
    expect blink(ann, sky, 1) == unchecked[..]
    early = ann.get("{sky}/nights/2/blink")
    expect is_refused(early, 409, "night_not_ended")

    observe(olga, ann, sky, 2, [middle])
    expect blink(ann, sky, 1) == [
      "10059 fixed 20247",
      "10276 fixed 20630",
      "10973 fixed 20470",
      "10128 transient null",
      "10676 transient null",
      "10107 transient null",
      "10925 fixed 20025",
    ]

    expect blink(bo, sky, 1) == unchecked[..]
    expect bo.get("{sky}/nights/2/blink").body == `{"dots":[]}`
    hers = olga.get("{sky}/nights/1/blink")
    expect is_refused(hers, 403, "knows_seed")
  })
}

test "a blink is refused just as the night's exposures are" with scenarios {
  with_server(() => {
    (olga, ann) = (sign_up("olga"), sign_up("ann"))
    (sky, over) =
      (play_example(olga, 2, [(ann, first_looks)]), play_example(olga, 20, [(ann, first_looks)]))
    refusals: List<(TestClient, Text, Int)> = [
      (anonymous(), "{sky}/nights/1", 401),
      (olga, "{sky}/nights/3", 403),
      (ann, "/skies/nowhere/nights/1", 404),
      (ann, "{sky}/nights/0", 404),
      (ann, "{sky}/nights/101", 404),
      (ann, "{sky}/nights/3", 409),
      (ann, "{over}/nights/21", 409),
    ]

    for (caller, night, status) in refusals {
      reply = caller.get("{night}/blink")
      expect reply.status() == status and reply.body == caller.get("{night}/exposures").body
    }
  })
}

test "a blink has each dot once, with its usual fields, though fields overlap" with scenarios {
  with_server(() => {
    (olga, ann) = (sign_up("olga"), sign_up("ann"))
    sky = play_example(olga, 3, [(ann, first_looks)])
    shown = shown_dots(ann, sky, 3)
    listed = json.decode<List<Dot>>(ann.get("{sky}/nights/3/blink").json_at("dots"))
    expect shown.size > 12 and listed.size == 12 and Set.of(listed) == Set.of(shown)
  })
}

test "a blink keeps just the marks that are listed, in any order" with scenarios {
  with_server(() => {
    (olga, ann) = (sign_up("olga"), sign_up("ann"))
    sky = play_example(olga, 3, [(ann, first_looks)])
    expect blink(ann, sky, 3, "?mark=fixed")
      == ["30733 fixed 10059", "30328 fixed 10276", "30174 fixed 10973", "30388 fixed 10925"]
    for marks in ["unchecked,transient", "transient%2Cunchecked", "transient,unchecked,transient"] {
      expect blink(ann, sky, 3, "?mark={marks}") == [
        "30794 unchecked null",
        "30345 unchecked null",
        "30530 transient null",
        "30481 transient null",
        "30259 transient null",
        "30955 transient null",
        "30186 transient null",
        "30157 unchecked null",
      ]
    }

    expect blink(ann, sky, 3, "?mark=unchecked,fixed,transient") == blink(ann, sky, 3)
    for bad in ["star", "", ",", "fixed,", "fixed,star", "Fixed", "fixed&mark=transient"] {
      expect ann.get("{sky}/nights/3/blink?mark={bad}").status() == 400
    }
  })
}

test "a dot is transient only if all the square around it was covered" with scenarios {
  with_server(() => {
    (olga, ann) = (sign_up("olga"), sign_up("ann"))
    (x, mark) = each((2317, "transient"), (2316, "unchecked"))
    sky = play_example(olga, 1, [(ann, first_looks)])
    observe(olga, ann, sky, 2, [Pointing { x, y: 2400 }])
    expect blink(ann, sky, 1).has("10128 {mark} null")
  })
}

test "a dot stays unchecked if cloud or the sky's edge could have hidden a star" with scenarios {
  with_server(() => {
    (olga, ann) = (sign_up("olga"), sign_up("ann"))
    sky = play_example(olga, 1, [(ann, [(1, edge)])])
    for (night, mark) in [(2, "unchecked"), (3, "transient")] {
      observe(olga, ann, sky, night, [edge])
      (first, second) = (blink(ann, sky, 1), blink(ann, sky, 2))
      expect second.has("20412 transient null") and second.has("20588 {mark} null")
      expect first.has("10303 unchecked null") and first.has("10646 fixed 20414")
    }
  })
}

fn check_link(player: TestClient, sky: Str, ids: [Int]) -> Reply {
  player.get("{link_of(sky, propose_ids(player, sky, ids))}/matches")
}

fn matches_of(player: TestClient, sky: Str, ids: [Int]) -> List<Text> {
  columns(check_link(player, sky, ids), "matches", ["id", "mark", "twin", "offset"])
}

test "a link's matches have its third dot, from a later night or an earlier one" with scenarios {
  with_server(() => {
    (olga, ann, bo) = (sign_up("olga"), sign_up("ann"), sign_up("bo"))
    sky = play_example(olga, 2, [(ann, first_looks), (bo, [(1, middle)])])
    _ = point(ann, sky, 3, [middle])
    expect check_link(ann, sky, [10128, 20044]).body == `{"matches":[],"could_be":[]}`

    play(olga, sky, 3, 3, [(ann, first_looks)])
    expect check_link(ann, sky, [10128, 20044]).json_at("matches")
      == `[{"id":30955,"night":3,"x":2430,"y":2361,"magnitude":20.5,`
        + `"mark":"transient","twin":null,"offset":8}]`
    expect matches_of(ann, sky, [20044, 30955]) == ["10128 transient null 8"]
    for ids in [[10128, 20044], [20044, 30955]] {
      expect bo.get("{link_of(sky, propose_ids(ann, sky, ids))}/matches").status() == 404
    }
  })
}

test "a link's matches are refused just as the link is" with scenarios {
  with_server(() => {
    (olga, ann, bo) = (sign_up("olga"), sign_up("ann"), sign_up("bo"))
    (sky, other) = (
      play_example(olga, 3, [(ann, first_looks), (bo, first_looks)]),
      play_example(olga, 3, [(ann, first_looks)]),
    )
    (link, withdrawn) = (
      link_of(sky, propose_ids(ann, sky, mover[..2])),
      link_of(sky, propose_ids(ann, sky, mover[1..])),
    )
    expect ann.delete(withdrawn).status() == 204
    refusals: List<(TestClient, Text, Int)> = [
      (anonymous(), link, 401),
      (olga, link, 403),
      (bo, link, 404),
      (ann, withdrawn, 404),
      (ann, link.replace(sky, other), 404),
      (ann, link.replace(sky, "/skies/nowhere"), 404),
    ]

    for (caller, path, status) in refusals {
      reply = caller.get("{path}/matches")
      expect reply.status() == status and reply.body == caller.get(path).body
    }
  })
}

test "a fixed dot may match, but comes after the others" with scenarios {
  with_server(() => {
    (olga, ann) = (sign_up("olga"), sign_up("ann"))
    sky = play_example(olga, 3, [(ann, first_looks)])
    expect matches_of(ann, sky, [10973, 20470])
      == ["30481 transient null 15", "30174 fixed 10973 8"]
    expect matches_of(ann, sky, [10276, 20630]) == ["30328 fixed 10276 10"]
  })
}

test "a night that's too vague has no matches, though its dot may still be claimed" with scenarios {
  with_server(() => {
    (olga, ann, bo) = (sign_up("olga"), sign_up("ann"), sign_up("bo"))
    sky = play_example(olga, 8, [
      (ann, first_looks + later_looks),
      (bo, [(1, middle)] + later_looks),
    ])
    expect columns(check_link(ann, sky, [10128, 20044]), "matches", ["id", "offset"])
      == ["50126 7", "30955 8"]
    expect is_new(propose_ids(ann, sky, [10128, 20044, 80555]), "discovered")
  })
}

test "a link could be a rival's discovery, whose dots don't become matches" with scenarios {
  with_server(() => {
    (olga, ann, bo) = (sign_up("olga"), sign_up("ann"), sign_up("bo"))
    sky = play_example(olga, 8, [
      (ann, first_looks + later_looks),
      (bo, [(1, middle)] + later_looks),
    ])
    his_matches: List<Text> = ["10128 unchecked null 42", "10107 transient null 91"]
    expect matches_of(bo, sky, [50126, 80555]) == his_matches

    // The same object is discovered first in another sky, whose catalog is its own.
    expect is_new(
      propose_ids(ann, play_example(olga, 3, [(ann, first_looks)]), mover),
      "discovered",
    )
    expect check_link(bo, sky, [50126, 80555]).json_at("could_be") == "[]"

    expect propose_ids(ann, sky, mover).int_at("object") == 1
    for _ in 0..2 {
      expect check_link(bo, sky, [50126, 80555]).json_at("could_be") == "[1]"
      expect check_link(bo, sky, [10128, 50126]).json_at("could_be") == "[1]"
      expect check_link(ann, sky, mover).json_at("could_be") == "[1]"
      expect check_link(bo, sky, [50472, 80264]).json_at("could_be") == "[]"
      expect matches_of(bo, sky, [50126, 80555]) == his_matches
      restart()
    }
  })
}

test "advice is given after the season while claims are paused, and changes nothing"
    with scenarios {
  with_server(() => {
    (olga, ann) = (sign_up("olga"), sign_up("ann"))
    (sky, open) =
      (play_example(olga, 20, [(ann, first_looks)]), play_example(olga, 3, [(ann, first_looks)]))
    pair = link_of(sky, propose_ids(ann, sky, mover[..2]))
    began = guess_hourly(ann, sky)
    listed = ann.get("{sky}/links").body
    for _ in 0..4 {
      expect ann.get("{pair}/matches").body == check_link(ann, open, mover[..2]).body
      expect check_link(ann, sky, star_a).body == `{"matches":[],"could_be":[]}`
      expect blink(ann, sky, 3) == blink(ann, open, 3) and blink(ann, sky, 20).is_empty()
    }

    expect ann.get("{sky}/links").body == listed
    expect says_to_wait(propose_ids(ann, sky, mover), began + 24h)
    stop_clock(began + 24h)
    expect is_new(propose_ids(ann, sky, mover), "discovered")
  })
}

test "a refuted link has matches, though it shows no search" with scenarios {
  with_server(() => {
    (olga, ann, star) = (sign_up("olga"), sign_up("ann"), known_star())
    sky = play_known(olga, 4, [(ann, star)])
    expect is_new(propose(ann, sky, star[..3]), "refuted")
    reply = check_link(ann, sky, star[..3].map(dot => dot.id))
    expect columns(reply, "matches", ["id", "twin"]) == ["{star[3].id} {star[0].id}"]
  })
}

test "advice that races the night's end and a rival's claim is from before or after each"
    with scenarios {
  with_server(() => {
    (olga, ann, bo) = (sign_up("olga"), sign_up("ann"), sign_up("bo"))
    dots = known_asteroids()[0]
    sky = play_known(olga, 3, [(ann, dots[..2]), (bo, dots)])
    link = link_of(sky, propose(ann, sky, dots[..2]))
    _ = point(ann, sky, 4, [aim_at(dots[3])])
    replies = simulate(only: [], () => tasks.map_index(3, i => match i {
      0 => ann.get("{link}/matches")
      1 => end_night(olga, sky, 4)
      else => propose(bo, sky, dots[..3])
    }))

    (raced, settled) = (replies[0], ann.get("{link}/matches"))
    expect columns(settled, "matches", ["id"]) == ["{dots[3].id}"]
    expect settled.json_at("could_be") == "[1]"
    for list in ["matches", "could_be"] {
      expect raced.json_at(list) == "[]" or raced.json_at(list) == settled.json_at(list)
    }
  })
}

// These candidates of the example's sky die on different nights.
const star_pair: List<Int> = copy star_b[..2]
const mixed_pair: List<Int> = [star_a[1], 30481]
const edge_pair: List<Int> = [20412, 30883]

// The lists that `play_with_links` leaves Ann and Bo, newest first.
const anns_links: List<List<Int>> = [edge_pair, mixed_pair, star_pair, star_a, mover]
const bos_links: List<List<Int>> = [star_pair, star_a, mover]

// Plays this many nights of the example's sky. Ann and Bo propose their links after the third.
fn play_with_links(olga: TestClient, ann: TestClient, bo: TestClient, nights: Int) -> Text {
  looks = middle_looks + [(2, edge), (3, edge)]
  sky = play_example(olga, 3, [(ann, looks), (bo, looks)])
  for (player, verdict) in [(ann, "discovered"), (bo, "already_known")] {
    expect is_new(propose_ids(player, sky, mover), verdict)
    expect is_new(propose_ids(player, sky, star_a), "refuted")
    expect is_new(propose_ids(player, sky, star_pair), "candidate")
  }

  for pair in [mixed_pair, edge_pair] { expect is_new(propose_ids(ann, sky, pair), "candidate") }
  play(olga, sky, 4, nights)
  sky
}

// Returns the ids of the dots of each of the player's links, newest first.
fn listed_ids(player: TestClient, sky: Str) -> List<List<Int>> {
  listed_links(player, sky).map(link => link.dots.map(dot => dot.id))
}

// Returns the catalog and the scores.
fn standings(member: TestClient, sky: Str) -> List<Text> {
  ["discoveries", "scores"].map(list => member.get("{sky}/{list}").json_at(list))
}

test "a player can withdraw their own refuted link, but not a discovery" with scenarios {
  with_server(() => {
    (olga, ann, bo) = (sign_up("olga"), sign_up("ann"), sign_up("bo"))
    sky = play_with_links(olga, ann, bo, 4)
    (refuted, before) = (link_of(sky, propose_ids(ann, sky, star_a)), standings(olga, sky))
    expect bo.delete(refuted).status() == 404
    expect ann.delete(refuted).status() == 204
    for reply in [ann.get(refuted), ann.get("{refuted}/matches"), ann.delete(refuted)] {
      expect reply.status() == 404
    }

    credited = ann.delete(link_of(sky, propose_ids(ann, sky, mover)))
    expect is_refused(credited, 409, "final")
    expect bo.delete(link_of(sky, propose_ids(bo, sky, mover))).status() == 204
    expect listed_ids(ann, sky) == [edge_pair, mixed_pair, star_pair, mover]
      and listed_ids(bo, sky) == [star_pair, star_a]
    expect standings(olga, sky) == before
  })
}

test "a sweep removes just the caller's links in that sky that are dead tonight" with scenarios {
  with_server(() => {
    (olga, ann, bo) = (sign_up("olga"), sign_up("ann"), sign_up("bo"))
    (nights_ended, hers, his): (Int, List<List<Int>>, List<List<Int>>) = each(
      // The edge pair is off the sky.
      (4, [mixed_pair, star_pair, mover], [star_pair, mover]),
      // Its search reaches back into the sky.
      (6, [edge_pair, mixed_pair, star_pair, mover], [star_pair, mover]),
      // The star pair is too vague.
      (7, [edge_pair, mixed_pair, mover], [mover]),
      // So are the other pairs.
      (8, [mover], [mover]),
      // There's no tonight.
      (20, [edge_pair, mixed_pair, star_pair, mover], [star_pair, mover]),
    )
    (sky, other) = (play_with_links(olga, ann, bo, nights_ended), play_with_links(olga, ann, bo, 8))
    before = standings(olga, sky)
    expect removed_by(sweep(ann, sky)) == 5 - hers.size and listed_ids(ann, sky) == hers
    expect removed_by(sweep(ann, sky)) == 0
    expect listed_ids(bo, sky) == bos_links and listed_ids(ann, other) == anns_links
    expect removed_by(sweep(bo, sky)) == 3 - his.size and listed_ids(bo, sky) == his
    expect standings(olga, sky) == before
  })
}

test "a swept link is gone for good, and its dots make a new one" with scenarios {
  with_server(() => {
    (olga, ann, bo) = (sign_up("olga"), sign_up("ann"), sign_up("bo"))
    sky = play_with_links(olga, ann, bo, 4)
    swept = [edge_pair, star_a].map(ids => link_of(sky, propose_ids(ann, sky, ids)))
    expect ann.get(swept[0]).json_at("search.y") == `{"low":5006,"high":5114}`
    expect removed_by(sweep(ann, sky)) == 2

    restart()
    expect listed_ids(ann, sky) == [mixed_pair, star_pair, mover]
    expect is_new(propose_ids(ann, sky, edge_pair), "candidate")
    expect is_new(propose_ids(ann, sky, star_a), "refuted")
    expect listed_ids(ann, sky) == [star_a, edge_pair, mixed_pair, star_pair, mover]
    for link in swept {
      for reply in [ann.get(link), ann.get("{link}/matches"), ann.delete(link)] {
        expect reply.status() == 404
      }
    }
  })
}

test "a sweep is refused just as the list of links is" with scenarios {
  with_server(() => {
    (olga, ann, bo) = (sign_up("olga"), sign_up("ann"), sign_up("bo"))
    sky = play_with_links(olga, ann, bo, 4)
    expect removed_by(sweep(sign_up("cy"), sky)) == 0
    expect is_refused(sweep(olga, sky), 403, "knows_seed")
    refusals: List<(TestClient, Text, Int)> = [
      (anonymous(), sky, 401),
      (olga, sky, 403),
      (ann, "/skies/nowhere", 404),
    ]
    for (caller, path, status) in refusals {
      reply = sweep(caller, path)
      expect reply.status() == status and reply.body == caller.get("{path}/links").body
    }

    expect listed_ids(ann, sky) == anns_links
  })
}

// The refuted link is dead already, and the star pair dies as night 7 ends.
test "sweeps that race a withdrawal and the night's end remove each link once" with scenarios {
  with_server(() => {
    (olga, ann, bo) = (sign_up("olga"), sign_up("ann"), sign_up("bo"))
    sky = play_with_links(olga, ann, bo, 6)
    refuted = link_of(sky, propose_ids(ann, sky, star_a))
    replies = simulate(only: [], () => tasks.map_index(4, i => match i {
      0 => ann.delete(refuted)
      1 => end_night(olga, sky, 7)
      else => sweep(ann, sky)
    }))

    expect replies[0].status() is 204 | 404 and replies[1].status() == 200
    removed = replies.count(it => it.status() == 204) + replies[2..].sum(it => it.int_at("removed"))
    left = listed_ids(ann, sky)
    expect (removed == 1 and left == [edge_pair, mixed_pair, star_pair, mover])
      or (removed == 2 and left == [edge_pair, mixed_pair, mover])
  })
}

test "a sweep says which links went, newest first" with scenarios {
  with_server(() => {
    (olga, ann) = (sign_up("olga"), sign_up("ann"))
    sky = play_example(olga, 3, [(ann, middle_looks)])
    expect is_new(propose_ids(ann, sky, mover[..2]), "candidate")
    expect is_new(propose_ids(ann, sky, star_a), "refuted")
    play(olga, sky, 4, 7)
    expect sweep(ann, sky).body
      == `{"removed":2,"links":[{"status":"refuted","dots":[10973,20470,30174]},`
        + `{"status":"candidate","dots":[10128,20044]}]}`
    expect sweep(ann, sky).body == `{"removed":0,"links":[]}`
  })
}

type Pick = Int where 0 <= it < 5
type Picks = List<Pick> where it.size <= 6
type Rounds = List<(Picks, Pick)> where it.size <= 3

// Each round proposes some of Ann's links again, lets some nights pass, and then sweeps.
test "a sweep's reply has just what has gone from the list, in the list's order" (rounds: Rounds)
    with scenarios {
  with_server(() => {
    (olga, ann, bo) = (sign_up("olga"), sign_up("ann"), sign_up("bo"))
    sky = play_with_links(olga, ann, bo, 3)
    for (picks, nights) in rounds {
      for pick in picks { _ = propose_ids(ann, sky, anns_links[pick].reversed()) }

      for _ in 0..nights { _ = end_night(olga, sky, ann.get(sky).int_at("tonight")) }
      before = listed_links(ann, sky)
      reply = sweep(ann, sky)
      after = listed_links(ann, sky)
      gone = before.filter(link => not after.has(link))
      expect reply.int_at("removed") == gone.size
      expect columns(reply, "links", ["status", "dots"])
        == gone.map(link => "{link.status} {json.encode(link.dots.map(dot => dot.id))}")
    }
  })
}

fn set_up_customer(name: Str) -> Customer {
  (owner, spare) = (sign_up(name), log_in(name))
  (organizer, dots, star) = (sign_up("{name}2"), known_asteroids()[0], known_star())
  sky = play_known(organizer, 3, [(owner, dots + star)])
  _ = propose(owner, sky, star[..3])
  _ = propose(owner, sky, dots[..3])
  _ = propose(owner, sky, dots[..2])
  Customer {
    people: [owner, organizer],
    leavers: [(spare, spare.new_request("POST", "/logout", ""))],
  }
}

test "each route keeps members apart" with scenarios {
  set_time_limit(5m)

  // Every member may see every sky's settings and discoveries, and play in it.
  access_test.run(with_server, set_up_customer, [
    :shared("GET /skies"),
    :shared("GET /skies/:sky"),
    :shared("GET /skies/:sky/discoveries"),
    :shared("GET /skies/:sky/scores"),
    :shared_input("/skies/:sky/nights/:night/pointings", "sky"),
    :shared_input("/skies/:sky/links", "sky"),
    :shared_input("/skies/:sky/sweep", "sky"),
    :shared_input("/skies/:sky/links/:link", "sky"),
    :shared_input("/skies/:sky/links/:link/matches", "sky"),
    :shared_input("/skies/:sky/nights/:night/exposures", "sky"),
    :shared_input("/skies/:sky/nights/:night/blink", "sky"),
  ])
}

// This sends thousands of generated requests, and fails if one breaks a rule in state.stet, causes
// a panic or gets a 500.
test "no sequence of requests breaks a rule" (seed: request_search.Seed) with scenarios {
  request_search.run(with_server, seed, set_up_customer)
}
