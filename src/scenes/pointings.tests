// Queueing pointings, and getting their exposures.
import json
import tasks
import server/scenarios
import ../dots { Dot }
import ../fixtures { known_heavens }
import ../heavens { Heavens, Pointing }
import ./example { middle, middle_looks, play_example }
import ./steps { end_night, is_refused, play, point, restart, seed_sky, sign_up, with_server }

test "a player gets the dots of their last queue, once the night has ended" with scenarios {
  with_server(() => {
    (olga, ann, bo) = (sign_up("olga"), sign_up("ann"), sign_up("bo"))
    sky = seed_sky(olga, `"seed":7,"cloud_percent":0`)
    expect point(ann, sky, 1, [Pointing { x: 0, y: 4999 }]).status() == 200
    expect point(ann, sky, 1, [middle]).status() == 200
    expect ann.get("{sky}/nights/1/pointings").json_at("pointings") == `[{"x":2500,"y":2500}]`
    expect is_refused(ann.get("{sky}/nights/1/exposures"), 409, "night_not_ended")

    _ = end_night(olga, sky, 1)
    restart()
    heavens = Heavens { ..known_heavens(), stars: 600, asteroids: 200, specks_per_night: 200 }
    expected = heavens.detections(1)
      .map(it => it.dot)
      .filter(dot => 2250 <= dot.x <= 2750 and 2250 <= dot.y <= 2750 and dot.magnitude <= 22.0)
    seen = ann.get("{sky}/nights/1/exposures")
    expect seen.int_at("exposures.size") == 1 and seen.text_at("exposures.0.cloud") == "clear"
    shown = json.decode_strict<List<Dot>>(seen.json_at("exposures.0.dots"))
    expect shown.size > 0 and shown.sorted_by(dot => dot.id) == expected
    expect bo.get("{sky}/nights/1/exposures").int_at("exposures.size") == 0
  })
}

test "an empty queue replaces tonight's pointings, and earlier nights keep theirs" with scenarios {
  with_server(() => {
    (olga, ann) = (sign_up("olga"), sign_up("ann"))
    sky = play_example(olga, 3, [(ann, middle_looks)])
    expect point(ann, sky, 4, [middle]).status() == 200
    expect point(ann, sky, 4, []).status() == 200
    _ = end_night(olga, sky, 4)
    expect ann.get("{sky}/nights/4/exposures").body == `{"exposures":[]}`
    expect ann.get("{sky}/nights/1/pointings").body == `{"pointings":[{"x":2500,"y":2500}]}`
    for night in [4, 9] {
      expect ann.get("{sky}/nights/{night}/pointings").body == `{"pointings":[]}`
    }
  })
}

test "pointings are refused if they're too many, off the sky or not for tonight" with scenarios {
  with_server(() => {
    (olga, ann) = (sign_up("olga"), sign_up("ann"))
    sky = seed_sky(olga, `"nights":3,"pointings_per_night":2`)
    expect point(ann, sky, 1, [middle, middle]).status() == 200
    expect is_refused(point(ann, sky, 1, [middle, middle, middle]), 400, "too_many_pointings")
    expect ann.put("{sky}/nights/1/pointings", `{"pointings":[{"x":5000,"y":0}]}`).status() == 400
    expect is_refused(point(ann, sky, 2, [middle]), 409, "not_tonight")
    _ = end_night(olga, sky, 1)
    expect is_refused(point(ann, sky, 1, [middle]), 409, "not_tonight")
    play(olga, sky, 2, 3)
    expect is_refused(point(ann, sky, 4, [middle]), 409, "season_over")
  })
}

test "an organizer may play unless they chose the seed" with scenarios {
  with_server(() => {
    olga = sign_up("olga")
    expect point(olga, seed_sky(olga, `"nights":3`), 1, [middle]).status() == 200
    expect is_refused(point(olga, seed_sky(olga, `"seed":7`), 1, [middle]), 403, "knows_seed")
  })
}

test "a queue that races the night's end is either exposed or refused" with scenarios {
  with_server(() => {
    (olga, ann) = (sign_up("olga"), sign_up("ann"))
    sky = seed_sky(olga, `"nights":3`)
    statuses = simulate(only: [], () => tasks.map_index(2, i => {
      if i == 0 { point(ann, sky, 1, [middle]).status() } else { end_night(olga, sky, 1).status() }
    }))

    exposed = ann.get("{sky}/nights/1/exposures").int_at("exposures.size")
    expect (statuses, exposed) == ([200, 200], 1) or (statuses, exposed) == ([409, 200], 0)
  })
}
