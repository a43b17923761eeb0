// What a player can't learn of a rival, of the seed, or of what a dot really is.
import json
import server/scenarios { Reply, anonymous, move_clock }
import server/two_worlds
import ../dots { Dot, Night }
import ../fixtures { known_asteroids, known_heavens, known_specks, known_star, track_of }
import ../heavens { Heavens, Pointing, Seed }
import ../searches
import ./example { middle }
import ./steps {
  end_night, link_of, observe, play_known, point, propose, removed_by, sign_up, sky_of, sweep,
  with_server,
}

// The part of an id that isn't random.
fn count_in(id: Str) -> Int {
  id.first_bytes(14).parse_digits(16) else panic("an id is in hex")
}

// Returns the JSON of this link as a player could work it out, with no idea what its dots are.
// Only its id and its time are taken from the reply.
fn blind_view(reply: Reply, dots: [Dot], status: Str, tonight: Night) -> Text {
  track = track_of(dots)
  search = if status == "refuted" {
    "null"
  } else {
    json.encode(searches.for_night(track, tonight))
  }

  fields = [
    "\"id\":{reply.json_at("id")}",
    "\"status\":\"{status}\"",
    "\"object\":null",
    "\"dots\":{json.encode(dots)}",
    "\"path\":{json.encode(track.path)}",
    "\"search\":{search}",
    "\"proposed_at\":{reply.json_at("proposed_at")}",
  ]
  "\{{fields.join(",")}}"
}

fn header_names(reply: Reply) -> List<Text> {
  reply.header_text.lines().map(line => line.cut(':').0)
}

test "a player's links are theirs alone" with scenarios {
  with_server(() => {
    (olga, ann, bo) = (sign_up("olga"), sign_up("ann"), sign_up("bo"))
    dots = known_asteroids()[0]
    sky = play_known(olga, 2, [(ann, dots), (bo, dots)])
    link = link_of(sky, propose(ann, sky, dots[..2]))
    expect ann.get(link).status() == 200 and bo.get(link).status() == 404
    expect bo.get("{sky}/links").int_at("links.size") == 0
  })
}

// The two worlds differ only in where Ann points, and in what she links.
test "nobody else can tell where a player points, or what they have linked" with scenarios {
  set_time_limit(5m)
  two_worlds.run(with_server, worlds => {
    (olga, ann, bo) = (sign_up("olga"), sign_up("ann"), sign_up("bo"))
    dots = known_asteroids()[0]
    sky = play_known(olga, 2, [(ann, dots)])
    _ = worlds.secretly(owner: ann, outsiders: [bo, olga, anonymous()], () => {
      _ = point(ann, sky, 3, [middle])
      propose(ann, sky, dots[..2])
    })

    _ = end_night(olga, sky, 3)
    worlds.also_get(["pointings", "exposures", "blink"].map(it => "{sky}/nights/3/{it}"))
  })
}

// Bo has seen what Ann has, so he can send the very links that she may have made.
test "a rival can't tell that a player has linked the same dots, or been refuted" with scenarios {
  set_time_limit(5m)
  (dots, star) = (known_asteroids()[0][..2], known_star()[..3])
  two_worlds.run(with_server, worlds => {
    (olga, ann, bo) = (sign_up("olga"), sign_up("ann"), sign_up("bo"))
    sky = play_known(olga, 3, [(ann, dots + star), (bo, dots + star)])
    hers = worlds.secretly(owner: ann, outsiders: [bo], () => {
      _ = propose(ann, sky, star)
      propose(ann, sky, dots)
    })

    (his, refuted) = (propose(bo, sky, dots), propose(bo, sky, star))
    expect his.status() == 201 and refuted.status() == 201
    expect bo.delete(link_of(sky, hers)).status() == 404
    expect bo.delete(link_of(sky, his)).status() == 204
    expect removed_by(sweep(bo, sky)) == 1
  })
}

// two_worlds doesn't compare ids. The store's own count up while the time stands still, as it does
// within a millisecond, or once the clock is set back.
test "the ids that a player gets don't count a rival's links" with scenarios {
  with_server(() => {
    (olga, ann, bo) = (sign_up("olga"), sign_up("ann"), sign_up("bo"))
    dots = known_asteroids()[0]
    sky = play_known(olga, 4, [(ann, dots), (bo, dots)])
    (kind, hidden_links) = (each("link", "sky"), each(0, 3))
    move_clock(-30s)

    var counts = List<Int>()
    for turn in 0..2 {
      made = if kind == "link" {
        propose(bo, sky, dots[turn..turn + 2])
      } else {
        bo.post("/skies", `{"name":"Mine"}`)
      }

      counts.push(count_in(made.text_at("id")))
      for i in 0..hidden_links { _ = propose(ann, sky, dots[i..i + 2]) }
    }

    expect counts[1] - counts[0] == 1
  })
}

// The two worlds have different seeds, but all that Ann sees of either is cloud.
test "a player who has been shown nothing can't tell one seed from another" with scenarios {
  set_time_limit(5m)
  skies = [7, 8].map(seed => Heavens {
    ..known_heavens(),
    seed: Seed(seed),
    stars: 600,
    cloud_percent: 100,
  })

  patches = List.filled_by(25, i => Pointing { x: 500 + i % 5 * 1000, y: 500 + i / 5 * 1000 })
  overcast = patches.first_where(field => skies.all(it => it.cloud(1, field) is :overcast))
    else panic("the two share an overcast patch")

  // She asks about these dots of the first world.
  real = skies[0].detections(1)
  behind_cloud = real.first_where(it => overcast.shows(it.dot, :clear))?.dot else panic("no dot")
  asteroid = real.first_where(it => it.source is :asteroid(_))?.dot else panic("no asteroid")
  two_worlds.run(with_server, worlds => {
    (olga, scout, ann) = (sign_up("olga"), sign_up("scout"), sign_up("ann"))
    settings = `{"name":"Spring","asteroids":10,"specks_per_night":10,"cloud_percent":100,"seed":`
    made = worlds.secretly_either(
      owner: scout,
      outsiders: [ann, anonymous()],
      () => olga.post("/skies", settings + "7}"),
      () => olga.post("/skies", settings + "8}"),
    )

    sky = sky_of(made)
    _ = point(ann, sky, 1, [overcast])
    observe(olga, scout, sky, 1, [middle])
    expect ann.get("{sky}/nights/1/exposures").text_at("exposures.0.cloud") == "overcast"
    for dot in [behind_cloud, asteroid] {
      expect propose(ann, sky, [dot]).status() == 422
      expect propose(anonymous(), sky, [dot]).status() == 401
    }

    worlds.also_get(["{sky}/nights/1/exposures", "{sky}/nights/1/blink"])
  })
}

// No two seeds show the same dots, so this can't be played in two worlds. Instead, each reply has
// to be just what a player could have written from their exposures.
test "replies to links, and their order, are the same whatever the dots really are" with scenarios {
  with_server(() => {
    (olga, ann) = (sign_up("olga"), sign_up("ann"))
    (a, b, star, specks) =
      (known_asteroids()[0], known_asteroids()[1], known_star(), known_specks())
    sky = play_known(olga, 3, [(ann, a + b + star + specks)])
    kinds = [a, star, b, specks]
    var views = List<Text>(), headers = Set<List<Text>>()
    for first in kinds {
      for second in kinds {
        pair = [first[0], second[1]]
        reply = propose(ann, sky, pair)
        expect reply.status() == 201 and reply.body == blind_view(reply, pair, "candidate", 4)
        expect ann.get(link_of(sky, reply)).body == reply.body
        views.push(reply.body)
        headers.add(header_names(reply))
      }
    }

    expect headers.size == 1
    refuted = propose(ann, sky, star[..3])
    expect refuted.body == blind_view(refuted, star[..3], "refuted", 4)
    views.push(refuted.body)
    expect ann.get("{sky}/links").body
      == `{"links":[` + views.reversed().join(",") + `],"next":null}`

    // Each refusal has one wording, whether it's of two dots of an asteroid and a stray, or not.
    var refusals = Set<Text>()
    for i, dots in kinds {
      stray = kinds[(i + 1) % 4]
      for sent in [dots[..1], dots[..2] + [stray[1]], dots[..2] + [stray[2]]] {
        reply = propose(ann, sky, sent)
        expect reply.status() == 422
        refusals.add(reply.body)
      }
    }

    expect refusals.size == 3
  })
}
