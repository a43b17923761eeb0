// The limit on a player's links.
import server/scenarios { TestClient }
import ../heavens { Pointing }
import ./example { example_settings, mover, star_a, star_b, star_c, star_d }
import ./steps {
  end_night, is_new, is_refused, link_of, listed_links, nightly, play, propose_ids, seed_sky,
  shown_dots, sign_up, with_server,
}

// Plays three nights of the example's sky, and fills the player's list with these links and then
// with candidates, none of which has a dot of `mover`, `star_a` or `star_c`.
fn fill_list(organizer: TestClient, player: TestClient, first: [List<Int>]) -> Text {
  sky = seed_sky(organizer, example_settings + `,"pointings_per_night":10`)
  fields = List.filled_by(10, i => Pointing { x: 500 + i % 5 * 1000, y: 1500 + i / 5 * 1000 })
  play(organizer, sky, 1, 3, [(player, nightly(fields, 3))])
  others = [1, 2, 3]
    .flat_map(night => shown_dots(player, sky, night))
    .filter(dot => not [mover, star_a, star_c].any(ids => ids.has(dot.id)))

  var proposals = copy first
  for a in others {
    for b in others {
      if a.night < b.night { proposals.push([a.id, b.id]) }
    }
  }

  for ids in proposals[..2_000] { expect propose_ids(player, sky, ids).status() == 201 }
  sky
}

test "a full list takes a claim that completes a candidate, and no other new link" with scenarios {
  set_time_limit(5m)
  with_server(() => {
    (olga, ann) = (sign_up("olga"), sign_up("ann"))
    sky = fill_list(olga, ann, [mover[..2], star_a[..2]])
    expect is_new(propose_ids(ann, sky, mover), "discovered")
      and listed_links(ann, sky).size == 2_000
    expect is_refused(propose_ids(ann, sky, star_c), 409, "too_many_links")
    expect is_new(propose_ids(ann, sky, star_a), "refuted") and listed_links(ann, sky).size == 2_001
    expect propose_ids(ann, sky, star_a[..2]).status() == 200
    expect is_refused(propose_ids(ann, sky, star_c[..2]), 409, "too_many_links")
  })
}

test "with a full list, a claim that completes a candidate still waits on refuted claims"
    with scenarios {
  set_time_limit(5m)
  with_server(() => {
    (olga, ann) = (sign_up("olga"), sign_up("ann"))
    sky = fill_list(olga, ann, [mover[..2], star_a, star_b, star_c])
    expect is_refused(propose_ids(ann, sky, mover), 409, "too_many_refuted")
    _ = end_night(olga, sky, 4)
    expect is_new(propose_ids(ann, sky, mover), "discovered")
  })
}

test "a claim that both limits refuse is first told to make room" with scenarios {
  set_time_limit(5m)
  with_server(() => {
    (olga, ann) = (sign_up("olga"), sign_up("ann"))
    sky = fill_list(olga, ann, [star_a, star_b, star_c, star_d[..2]])
    expect is_refused(propose_ids(ann, sky, mover), 409, "too_many_links")
    expect ann.delete(link_of(sky, propose_ids(ann, sky, star_d[..2]))).status() == 204
    expect is_refused(propose_ids(ann, sky, mover), 409, "too_many_refuted")
  })
}
