// Following up a link's search.
import json
import server/scenarios
import ../fixtures { known_asteroids }
import ../heavens { Pointing }
import ./example { middle_looks, mover, play_example, star_a }
import ./steps {
  Look, columns, is_new, link_of, observe, play, play_known, propose, propose_ids, removed_by,
  sign_up, sweep, with_server,
}

test "a candidate's search area follows the nights, and aiming there finds it again"
    with scenarios {
  with_server(() => {
    (olga, ann, dots) = (sign_up("olga"), sign_up("ann"), known_asteroids()[0])
    sky = play_known(olga, 2, [(ann, dots)])
    pair = propose(ann, sky, dots[..2])
    link = link_of(sky, pair)
    expect pair.int_at("search.night") == 3
    expect ann.get("{link}?night=12").json_at("search.too_vague") == "true"
    expect ann.get("{link}?night=101").status() == 400

    play(olga, sky, 3, 4)
    later = ann.get("{sky}/links")
    expect later.int_at("links.0.search.night") == 5
    expect later.json_at("links.0.search.too_vague") == "false"
    observe(olga, ann, sky, 5, [json.decode<Pointing>(later.json_at("links.0.search.aim"))])
    expect is_new(propose(ann, sky, [dots[0], dots[1], dots[4]]), "discovered")
  })
}

test "a candidate has a search for an earlier night too, and a refuted link has none"
    with scenarios {
  with_server(() => {
    (olga, ann) = (sign_up("olga"), sign_up("ann"))
    sky = play_example(olga, 3, [(ann, middle_looks)])
    pair = link_of(sky, propose_ids(ann, sky, mover[1..]))
    expect ann.get("{pair}?night=1").json_at("search")
      == `{"night":1,"x":{"low":2538,"high":2590},"y":{"low":2363,"high":2415},`
        + `"aim":{"x":2564,"y":2389},"too_vague":false}`

    refuted = propose_ids(ann, sky, star_a)
    expect is_new(refuted, "refuted")
    expect ann.get("{link_of(sky, refuted)}?night=5").json_at("search") == "null"
  })
}

test "near the edge, a candidate is kept and matched while one pointing covers where it could be"
    with scenarios {
  with_server(() => {
    (olga, ann, pair) = (sign_up("olga"), sign_up("ann"), [80650, 120742])
    looks: List<Look> = [(8, Pointing { x: 4171, y: 45 }), (12, Pointing { x: 4447, y: 71 })]
    sky = play_example(olga, 18, [(ann, looks)])
    link = link_of(sky, propose_ids(ann, sky, pair))
    expect ann.get(link).json_at("search")
      == `{"night":19,"x":{"low":4523,"high":5337},"y":{"low":-287,"high":520},`
        + `"aim":{"x":4761,"y":270},"too_vague":false}`
    expect removed_by(sweep(ann, sky)) == 0
    observe(olga, ann, sky, 19, [Pointing { x: 4761, y: 270 }])
    expect columns(ann.get("{link}/matches"), "matches", ["id", "offset"]) == ["190815 74"]

    later = ann.get(link)
    expect later.json_at("search.too_vague") == "true"
    expect later.json_at("search.aim") == `{"x":4747,"y":315}`
  })
}
