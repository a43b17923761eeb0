// Which dots can be linked, and what a proposal does to the list.
import json
import server/scenarios { wait }
import ../dots { Dot, Magnitude }
import ../fixtures { aim_at, known_asteroids, known_heavens, known_star }
import ../heavens { Cloud, Heavens, Pointing }
import ./steps {
  is_new, is_refused, link_of, nightly, play, play_known, point, propose, seed_sky, shown_dots,
  sign_up, with_server,
}

test "two nights make a candidate, and a third makes a discovery" with scenarios {
  with_server(() => {
    (olga, ann, dots) = (sign_up("olga"), sign_up("ann"), known_asteroids()[0])
    sky = play_known(olga, 4, [(ann, dots)])
    pair = propose(ann, sky, dots[..2])
    expect is_new(pair, "candidate")
    expect pair.json_at("object") == "null"

    claimed = propose(ann, sky, [dots[3], dots[0], dots[1]])
    expect is_new(claimed, "discovered") and claimed.int_at("object") == 1
    expect claimed.json_at("dots") == json.encode([dots[0], dots[1], dots[3]])
  })
}

test "a link is refused unless its dots were seen, on different nights, on one path"
    with scenarios {
  with_server(() => {
    (olga, ann, bo) = (sign_up("olga"), sign_up("ann"), sign_up("bo"))
    (a, b) = (known_asteroids()[0], known_asteroids()[1])
    sky = play_known(olga, 3, [(ann, a + b), (bo, b)])
    expect is_refused(propose(ann, sky, a[..1]), 422, "too_few_dots")
    expect is_refused(propose(ann, sky, [a[0], a[1], a[1]]), 422, "same_night")
    expect is_refused(propose(ann, sky, [a[0], a[1], b[1]]), 422, "same_night")
    expect is_refused(propose(ann, sky, [a[0], a[1], b[2]]), 422, "no_path")
    expect is_refused(propose(bo, sky, a[..3]), 422, "unknown_dot")
    expect is_refused(propose(olga, sky, a[..3]), 403, "knows_seed")

    // Tonight's dot can't be used before the night ends, even by a player who points at it.
    _ = point(ann, sky, 4, [aim_at(a[3])])
    expect is_refused(propose(ann, sky, a[1..4]), 422, "unknown_dot")
    for id in [0, -10_001, 1_010_000, Int.max_value(), Int.min_value()] {
      expect is_refused(propose(ann, sky, [a[0], Dot { ..a[1], id }]), 422, "unknown_dot")
    }
  })
}

test "a dot in a player's field can't be linked if cloud hid it, or it was too faint"
    with scenarios {
  with_server(() => {
    (olga, ann) = (sign_up("olga"), sign_up("ann"))
    sky = seed_sky(olga, `"seed":7,"stars":1500,"cloud_percent":70,"pointings_per_night":10`)
    heavens = Heavens {
      ..known_heavens(),
      stars: 1500,
      asteroids: 200,
      specks_per_night: 200,
      cloud_percent: 70,
    }

    fields = List.filled_by(10, i => Pointing { x: 500 + i % 5 * 1000, y: 500 + i / 5 * 1000 })
    play(olga, sky, 1, 2, [(ann, nightly(fields, 2))])

    // Any dot of night 1 fits a path with this one.
    partner = shown_dots(ann, sky, 2)[0]
    shown = shown_dots(ann, sky, 1)
    dots = heavens.detections(1).map(it => it.dot)
    var outcomes = Set<(Cloud, Bool)>()
    for field in fields {
      cloud = heavens.cloud(1, field)
      limit = Magnitude.units([220, 210, 200, 0][Int(cloud)])
      for dot in dots.filter(
        it => (it.x - field.x).abs() <= 250 and (it.y - field.y).abs() <= 250
      ) {
        reply = propose(ann, sky, [dot, partner])
        expect shown.has(dot) == (dot.magnitude <= limit)
        if shown.has(dot) {
          expect is_new(reply, "candidate")
        } else {
          expect is_refused(reply, 422, "unknown_dot")
        }

        outcomes.add((cloud, shown.has(dot)))
      }
    }

    // Each kind of cloud hid a dot, and all but overcast showed one.
    expect outcomes.size == 7
  })
}

test "the last night's dots can be linked once the season is over" with scenarios {
  with_server(() => {
    (olga, ann) = (sign_up("olga"), sign_up("ann"))
    sky = seed_sky(olga, `"seed":7,"nights":3,"cloud_percent":0,"night_seconds":60`)
    heavens = Heavens {
      ..known_heavens(),
      nights: 3,
      stars: 600,
      asteroids: 200,
      specks_per_night: 200,
    }

    dots = [1, 2, 3]
      .flat_map(night => heavens.detections(night))
      .filter(it => it.source == :asteroid(0))
      .map(it => it.dot)
    wait(1s)
    for dot in dots {
      expect point(ann, sky, dot.night, [aim_at(dot)]).status() == 200
      expect is_refused(propose(ann, sky, dots), 422, "unknown_dot")
      wait(60s)
    }

    expect ann.get(sky).json_at("tonight") == "null"
    expect is_new(propose(ann, sky, dots), "discovered")
  })
}

test "the same dots again get the same link, and cost nothing" with scenarios {
  with_server(() => {
    (olga, ann) = (sign_up("olga"), sign_up("ann"))
    (star, dots) = (known_star()[..3], known_asteroids()[0][..3])
    sky = play_known(olga, 3, [(ann, star + dots)])
    for claimed in [star, dots] {
      first = propose(ann, sky, claimed)
      expect first.status() == 201
      for _ in 0..3 {
        again = propose(ann, sky, claimed.reversed())
        expect again.status() == 200 and again.body == first.body
      }
    }
  })
}

test "a candidate goes when it's withdrawn, or when a confirmed link has both its dots"
    with scenarios {
  with_server(() => {
    (olga, ann, bo) = (sign_up("olga"), sign_up("ann"), sign_up("bo"))
    dots = known_asteroids()[0]
    sky = play_known(olga, 4, [(ann, dots)])
    within = link_of(sky, propose(ann, sky, dots[..2]))
    beyond = link_of(sky, propose(ann, sky, dots[2..4]))
    credited = link_of(sky, propose(ann, sky, dots[..3]))
    expect ann.get(within).status() == 404 and bo.delete(beyond).status() == 404
    expect ann.delete(beyond).status() == 204 and ann.delete(credited).status() == 409
    expect ann.get("{sky}/links").int_at("links.size") == 1
  })
}
