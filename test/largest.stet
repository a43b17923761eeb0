// Sends the built server the largest requests that its limits allow, in the fullest sky.
import exec
import json { Json }
import web
import ./client { Dot, Game, Link, Point, ensure }

data Links is Json { links: List<Link> }
data Blink is Json { dots: List<Dot> }
data Matches is Json { matches: List<Dot> }
data SweptLink is Json { status: Text, dots: List<Int> }
data Swept is Json { removed: Int, links: List<SweptLink> }

const fullest = `{"name":"Full","seed":1,"nights":100,"pointings_per_night":10,"stars":5000,`
  + `"asteroids":1000,"specks_per_night":2000,"cloud_percent":0}`

fn main() {
  server = client.start()
  (olga, ann) = (client.sign_up("olga"), client.sign_up("ann"))
  game = Game(olga, fullest)
  fields = List.filled_by(10, i => Point { x: 250 + i * 500, y: 2500 })
  var nights = List<List<Dot>>()
  for night in 1..=100 {
    game.point(ann, night, fields)
    game.end_night(night)
    nights.push(game.exposures(ann, night).flat_map(exposure => exposure.dots))
  }

  // The longest link is a star's, with a dot from every night.
  star =
    nights[0].filter(dot => 2400 < dot.y < 2600).min_by(dot => dot.magnitude) else panic("no dots")
  longest = nights.map(dots => {
    // A speck or an asteroid may pass closer than the star's own dot, but it's much fainter.
    bright = dots.filter(dot => dot.magnitude < star.magnitude + 0.5)
    bright.min_by(dot => dot.distance_to(star)) else panic("no dots")
  })

  began = Clock.monotonic()
  ensure(
    json.decode<Link>(game.propose(ann, longest).body).status == "refuted",
    "a star is refuted",
  )
  Console.print("a link of 100 dots took {Clock.monotonic() - began}")
  ensure(game.propose(ann, longest + [star]).status == 400, "101 dots are refused")

  for i in 1..=2 {
    ensure(game.propose(ann, longest[i..]).status == 201, "there are three tries")
  }

  ensure(game.propose(ann, longest[3..]).body.contains("claim again from"), "a fourth has to wait")

  blink =
    within_two_seconds("a blink", () => ann.get_json<Blink>("/skies/{game.sky}/nights/100/blink"))
  ensure(blink.dots.size == Set.of(nights[99].map(dot => dot.id)).size, "a blink has every dot")

  // The fewest dots leave the most to search, and the most dots take the longest to fit.
  for (dots, least) in [([longest[49], longest[59]][..], 9), (longest[2..], 2)] {
    link = json.decode<Link>(game.propose(ann, dots).body)
    found = within_two_seconds("a check of {dots.size} dots", () => {
      ann.get_json<Matches>("/skies/{game.sky}/links/{link.id}/matches").matches
    })

    ensure(found.count(dot => longest.has(dot)) >= least, "a star's other dots match")
  }

  // Any two dots from one night and the next fit a path.
  for i in 4..2_000 {
    reply = game.propose(ann, [nights[98][i / 50], nights[99][i % 50]])
    ensure(reply.status == 201, "there's room for 2,000 links")
  }

  one_more = [nights[0][0], nights[1][0]]
  ensure(game.propose(ann, one_more).status == 409, "there's no room for another")
  completed = within_two_seconds("a claim on a full list", () => game.propose(ann, longest[3..]))
  ensure(completed.body.contains("too_many_refuted"), "a candidate's claim needs no room")
  listed = Clock.monotonic()
  page = ann.get_json<Links>("/skies/{game.sky}/links?limit=200").links
  Console.print("a page of {page.size} links took {Clock.monotonic() - listed}")
  _ = ann.request("/skies/{game.sky}/links/{page[0].id}", web.Request { method: "DELETE" })
  ensure(game.propose(ann, one_more).status == 201, "withdrawing a link makes room")
  for only_dead in [false, true] {
    sweep_a_full_list(Game(olga, fullest), ann, fields, only_dead)
  }

  ensure(exec.stop(server, :term, 10s) is :exited(0), "the server stops cleanly")
}

// Dots from two nights in a row fit the most paths, so their searches take the longest.
fn sweep_a_full_list(game: Game, player: web.Client, fields: [Point], only_dead: Bool) {
  var nights = List<List<Dot>>()
  for night in 1..=99 {
    if night <= 2 { game.point(player, night, fields) }
    game.end_night(night)
    if night <= 2 {
      nights.push(game.exposures(player, night).flat_map(it => it.dots))
    }
  }

  var pairs = List.filled_by(5_000, i => (nights[0][i / 50], nights[1][i % 50]))
  if only_dead { pairs.retain(((a, b)) => is_dead(a, b)) }
  pairs.truncate(2_000)
  ensure(pairs.size == 2_000, "there are enough pairs")
  for (a, b) in pairs {
    ensure(game.propose(player, [a, b]).status == 201, "there's room for 2,000 links")
  }

  swept = within_two_seconds("a sweep of 2,000 links", () => {
    json.decode<Swept>(player.post("/skies/{game.sky}/sweep", :empty).body)
  })

  dead = pairs.filter(((a, b)) => is_dead(a, b))
  Console.print("{swept.removed} of them went")
  expected = dead.map(((a, b)) => SweptLink { status: "candidate", dots: [a.id, b.id] })
  ensure(swept.removed == dead.size, "just the dead ones go")
  ensure(swept.links == expected.reversed(), "they're all reported, newest first")
  (first, second) = dead[0]
  ensure(game.propose(player, [first, second]).status == 201, "a sweep makes room")
}

// Whether a candidate from nights 1 and 2 is dead on night 100. By then the curves are more than a
// sky apart, so a few candidates could be in only a narrow strip at its edge, and those are alive.
fn is_dead(a: Dot, b: Dot) -> Bool { not (fits_one_field(a.x, b.x) and fits_one_field(a.y, b.y)) }

fn fits_one_field(first: Int, second: Int) -> Bool {
  var places = List<Int>()
  for curve in -5..=5 {
    for from in first - 4..=first + 4 {
      for to in second - 4..=second + 4 {
        for miss in -4..=4 { places.push(to + 98 * (to - from) + 98 * 99 * curve + miss) }
      }
    }
  }

  places.retain(place => 0 <= place <= 4_999)
  places.min() is some(low) and places.max() is some(high) and high - low <= 500
}

fn within_two_seconds<T, E>(what: Str, ask: fn() -> T fails E) -> T fails E {
  began = Clock.monotonic()
  answer = ask()
  took = Clock.monotonic() - began
  Console.print("{what} took {took}")
  ensure(took < 2s, "{what} comes within two seconds")
  answer
}
