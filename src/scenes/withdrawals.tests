// Withdrawing a link, and sweeping away the dead ones.
import json
import tasks
import server/scenarios { TestClient, anonymous }
import ./example { edge, middle_looks, mover, play_example, star_a, star_b }
import ./steps {
  columns, end_night, is_new, is_refused, link_of, listed_ids, listed_links, play, propose_ids,
  removed_by, restart, sign_up, standings, sweep, with_server,
}

// These candidates of the example's sky die on different nights.
const star_pair: List<Int> = copy star_b[..2]
const mixed_pair: List<Int> = [star_a[1], 30481]
const edge_pair: List<Int> = [20412, 30883]

// The lists that `play_with_links` leaves Ann and Bo, newest first.
const anns_links: List<List<Int>> = [edge_pair, mixed_pair, star_pair, star_a, mover]
const bos_links: List<List<Int>> = [star_pair, star_a, mover]

// Plays this many nights of the example's sky. Ann and Bo propose their links after the third.
fn play_with_links(olga: TestClient, ann: TestClient, bo: TestClient, nights: Int) -> Text {
  looks = middle_looks + [(2, edge), (3, edge)]
  sky = play_example(olga, 3, [(ann, looks), (bo, looks)])
  for (player, verdict) in [(ann, "discovered"), (bo, "already_known")] {
    expect is_new(propose_ids(player, sky, mover), verdict)
    expect is_new(propose_ids(player, sky, star_a), "refuted")
    expect is_new(propose_ids(player, sky, star_pair), "candidate")
  }

  for pair in [mixed_pair, edge_pair] { expect is_new(propose_ids(ann, sky, pair), "candidate") }
  play(olga, sky, 4, nights)
  sky
}

test "a player can withdraw their own refuted link, but not a discovery" with scenarios {
  with_server(() => {
    (olga, ann, bo) = (sign_up("olga"), sign_up("ann"), sign_up("bo"))
    sky = play_with_links(olga, ann, bo, 4)
    (refuted, before) = (link_of(sky, propose_ids(ann, sky, star_a)), standings(olga, sky))
    expect bo.delete(refuted).status() == 404
    expect ann.delete(refuted).status() == 204
    for reply in [ann.get(refuted), ann.get("{refuted}/matches"), ann.delete(refuted)] {
      expect reply.status() == 404
    }

    credited = ann.delete(link_of(sky, propose_ids(ann, sky, mover)))
    expect is_refused(credited, 409, "final")
    expect bo.delete(link_of(sky, propose_ids(bo, sky, mover))).status() == 204
    expect listed_ids(ann, sky) == [edge_pair, mixed_pair, star_pair, mover]
      and listed_ids(bo, sky) == [star_pair, star_a]
    expect standings(olga, sky) == before
  })
}

test "a sweep removes just the caller's links in that sky that are dead tonight" with scenarios {
  with_server(() => {
    (olga, ann, bo) = (sign_up("olga"), sign_up("ann"), sign_up("bo"))
    (nights_ended, hers, his): (Int, List<List<Int>>, List<List<Int>>) = each(
      // The edge pair is off the sky.
      (4, [mixed_pair, star_pair, mover], [star_pair, mover]),
      // Its search reaches back into the sky.
      (6, [edge_pair, mixed_pair, star_pair, mover], [star_pair, mover]),
      // The star pair is too vague.
      (7, [edge_pair, mixed_pair, mover], [mover]),
      // So are the other pairs.
      (8, [mover], [mover]),
      // There's no tonight.
      (20, [edge_pair, mixed_pair, star_pair, mover], [star_pair, mover]),
    )
    (sky, other) = (play_with_links(olga, ann, bo, nights_ended), play_with_links(olga, ann, bo, 8))
    before = standings(olga, sky)
    expect removed_by(sweep(ann, sky)) == 5 - hers.size and listed_ids(ann, sky) == hers
    expect removed_by(sweep(ann, sky)) == 0
    expect listed_ids(bo, sky) == bos_links and listed_ids(ann, other) == anns_links
    expect removed_by(sweep(bo, sky)) == 3 - his.size and listed_ids(bo, sky) == his
    expect standings(olga, sky) == before
  })
}

test "a swept link is gone for good, and its dots make a new one" with scenarios {
  with_server(() => {
    (olga, ann, bo) = (sign_up("olga"), sign_up("ann"), sign_up("bo"))
    sky = play_with_links(olga, ann, bo, 4)
    swept = [edge_pair, star_a].map(ids => link_of(sky, propose_ids(ann, sky, ids)))
    expect ann.get(swept[0]).json_at("search.y") == `{"low":5006,"high":5114}`
    expect removed_by(sweep(ann, sky)) == 2

    restart()
    expect listed_ids(ann, sky) == [mixed_pair, star_pair, mover]
    expect is_new(propose_ids(ann, sky, edge_pair), "candidate")
    expect is_new(propose_ids(ann, sky, star_a), "refuted")
    expect listed_ids(ann, sky) == [star_a, edge_pair, mixed_pair, star_pair, mover]
    for link in swept {
      for reply in [ann.get(link), ann.get("{link}/matches"), ann.delete(link)] {
        expect reply.status() == 404
      }
    }
  })
}

test "a sweep is refused just as the list of links is" with scenarios {
  with_server(() => {
    (olga, ann, bo) = (sign_up("olga"), sign_up("ann"), sign_up("bo"))
    sky = play_with_links(olga, ann, bo, 4)
    expect removed_by(sweep(sign_up("cy"), sky)) == 0
    expect is_refused(sweep(olga, sky), 403, "knows_seed")
    refusals: List<(TestClient, Text, Int)> = [
      (anonymous(), sky, 401),
      (olga, sky, 403),
      (ann, "/skies/nowhere", 404),
    ]
    for (caller, path, status) in refusals {
      reply = sweep(caller, path)
      expect reply.status() == status and reply.body == caller.get("{path}/links").body
    }

    expect listed_ids(ann, sky) == anns_links
  })
}

// The refuted link is dead already, and the star pair dies as night 7 ends.
test "sweeps that race a withdrawal and the night's end remove each link once" with scenarios {
  with_server(() => {
    (olga, ann, bo) = (sign_up("olga"), sign_up("ann"), sign_up("bo"))
    sky = play_with_links(olga, ann, bo, 6)
    refuted = link_of(sky, propose_ids(ann, sky, star_a))
    replies = simulate(only: [], () => tasks.map_index(4, i => match i {
      0 => ann.delete(refuted)
      1 => end_night(olga, sky, 7)
      else => sweep(ann, sky)
    }))

    expect replies[0].status() is 204 | 404 and replies[1].status() == 200
    removed = replies.count(it => it.status() == 204) + replies[2..].sum(it => it.int_at("removed"))
    left = listed_ids(ann, sky)
    expect (removed == 1 and left == [edge_pair, mixed_pair, star_pair, mover])
      or (removed == 2 and left == [edge_pair, mixed_pair, mover])
  })
}

test "a sweep says which links went, newest first" with scenarios {
  with_server(() => {
    (olga, ann) = (sign_up("olga"), sign_up("ann"))
    sky = play_example(olga, 3, [(ann, middle_looks)])
    expect is_new(propose_ids(ann, sky, mover[..2]), "candidate")
    expect is_new(propose_ids(ann, sky, star_a), "refuted")
    play(olga, sky, 4, 7)
    expect sweep(ann, sky).body
      == `{"removed":2,"links":[{"status":"refuted","dots":[10973,20470,30174]},`
        + `{"status":"candidate","dots":[10128,20044]}]}`
    expect sweep(ann, sky).body == `{"removed":0,"links":[]}`
  })
}

type Pick = Int where 0 <= it < 5
type Picks = List<Pick> where it.size <= 6
type Rounds = List<(Picks, Pick)> where it.size <= 3

// Each round proposes some of Ann's links again, lets some nights pass, and then sweeps.
test "a sweep's reply has just what has gone from the list, in the list's order" (rounds: Rounds)
    with scenarios {
  with_server(() => {
    (olga, ann, bo) = (sign_up("olga"), sign_up("ann"), sign_up("bo"))
    sky = play_with_links(olga, ann, bo, 3)
    for (picks, nights) in rounds {
      for pick in picks { _ = propose_ids(ann, sky, anns_links[pick].reversed()) }
      tonight = ann.get(sky).int_at("tonight")
      play(olga, sky, tonight, tonight + nights - 1)

      before = listed_links(ann, sky)
      reply = sweep(ann, sky)
      after = listed_links(ann, sky)
      gone = before.filter(link => not after.has(link))
      expect reply.int_at("removed") == gone.size
      expect columns(reply, "links", ["status", "dots"])
        == gone.map(link => "{link.status} {json.encode(link.dots.map(dot => dot.id))}")
    }
  })
}
