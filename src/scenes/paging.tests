// Paging through the lists of skies, links and discoveries.
import server/scenarios { kill, move_clock, start }
import ../fixtures { known_asteroids }
import ./example { middle_looks, play_example }
import ./steps { is_bad_field, link_of, play_known, propose, seed_sky, sign_up, with_server }

test "one loop pages through any list, and gets each row once" with scenarios {
  with_server(() => {
    (olga, ann, asteroids) = (sign_up("olga"), sign_up("ann"), known_asteroids()[..3])
    sky = play_known(olga, 3, [(ann, asteroids.flat_map(dots => dots))])
    for dots in asteroids { _ = propose(ann, sky, dots[..3]) }
    for _ in 0..2 { _ = seed_sky(olga, `"nights":3`) }

    name = each("skies", "links", "discoveries")
    list = if name == "skies" { "/skies" } else { "{sky}/{name}" }
    whole = ann.get(list)
    expect whole.int_at("{name}.size") == 3
    for limit in 1..=4 {
      var from = "", rows = List<Text>()
      loop {
        page = ann.get("{list}?limit={limit}&from={from}")
        expect page.status() == 200 and rows.size < 3
        for i in 0..page.int_at("{name}.size") { rows.push(page.json_at("{name}.{i}")) }
        if page.json_at("next") == "null" { break }
        from = page.text_at("next")
      }

      expect "[{rows.join(",")}]" == whole.json_at(name)
    }
  })
}

test "each list takes a limit from 1 to 200" with scenarios {
  with_server(() => {
    (olga, ann) = (sign_up("olga"), sign_up("ann"))
    sky = play_example(olga, 3, [(ann, middle_looks)])
    for list in ["/skies", "{sky}/links", "{sky}/discoveries"] {
      expect ann.get("{list}?limit=200").status() == 200
      for limit in [0, 201] {
        expect is_bad_field(ann.get("{list}?limit={limit}"), "limit")
      }
    }
  })
}

test "any member can page through the skies, newest first" with scenarios {
  with_server(() => {
    (olga, ann) = (sign_up("olga"), sign_up("ann"))
    for nights in 3..=5 { _ = seed_sky(olga, "\"nights\":{nights}") }
    first = ann.get("/skies?limit=2")
    expect first.int_at("skies.size") == 2 and first.int_at("skies.0.nights") == 5
    rest = ann.get("/skies?from={first.text_at("next")}")
    expect rest.int_at("skies.0.nights") == 3 and rest.json_at("next") == "null"
    expect ann.get("/skies/nowhere").status() == 404
  })
}

test "a withdrawn link's id isn't given out again, and links are paged newest first"
    with scenarios {
  with_server(() => {
    (olga, ann, dots) = (sign_up("olga"), sign_up("ann"), known_asteroids()[0])
    sky = play_known(olga, 4, [(ann, dots)])
    oldest = propose(ann, sky, dots[..2]).text_at("id")
    withdrawn = link_of(sky, propose(ann, sky, dots[1..3]))
    expect ann.delete(withdrawn).status() == 204

    kill()
    move_clock(-2h)
    start([])
    newest = propose(ann, sky, dots[2..4]).text_at("id")
    expect ann.delete(withdrawn).status() == 404
    first = ann.get("{sky}/links?limit=1")
    expect first.text_at("links.0.id") == newest
    rest = ann.get("{sky}/links?from={first.text_at("next")}")
    expect rest.text_at("links.0.id") == oldest and rest.int_at("links.size") == 1
  })
}
