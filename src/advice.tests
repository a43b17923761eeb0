// These compare the advice with a slow model, which is written from the rules in README.md and
// calls none of the code that it checks. They also hold it against what the dots really are.
import random
import ./dots { Coordinate }
import ./fixtures { olgas_sky }
import ./heavens { Detection, Heavens, Pointing, Seed }
import ./players { Player }
import ./state { Queue, Sky, State }
import ./tracks { Track }

const nights_ended = 10

// `looks` has the night, the center and the limit in tenths of each field that wasn't overcast.
data Game { state: State, looks: List<(Int, Pointing, Int)>, seen: List<Detection> }

// Ann keeps to one corner of a crowded sky, so her fields overlap and reach past its edges. She
// has also queued pointings for tonight, and Bo looks there too.
fn play(seed: Int) -> Game {
  sky = Heavens {
    seed: Seed(seed),
    nights: 12,
    stars: 1_500,
    asteroids: 1_000,
    specks_per_night: 500,
    cloud_percent: 35,
  }

  var game = Game { state: State {}, looks: [], seen: [] }, rng = random.new(seed)
  game.state.skies.put("sky", Sky { ..olgas_sky(nights_ended, sky), pointings_per_night: 3 })
  for night in 1..=nights_ended + 1 {
    for name in ["ann", "bo"] {
      pointings = List.filled_by(rng.between(0, 3), _ => {
        Pointing { x: rng.below(700), y: 4_999 - rng.below(700) }
      })

      game.state.queues.put((name, "sky", night), Queue { pointings })
      if name != "ann" or night > nights_ended { continue }
      for exposure in sky.expose(night, pointings) {
        if exposure.cloud is :overcast { continue }
        game.looks.push((night, exposure.pointing, [220, 210, 200][Int(exposure.cloud)]))
        for it in exposure.detections { game.seen.push_unique(it) }
      }
    }
  }

  game
}

fn Game.ann(self) -> Player { players.admit(@state, "ann", "sky") }

fn plain_alike(a: Dot, b: Dot) -> Bool { -4 <= a.magnitude.units - b.magnitude.units <= 4 }

fn Game.plain_mark(self, dot: Dot) -> Marked {
  (left, right, top, bottom) = (dot.x - 8, dot.x + 8, dot.y - 8, dot.y + 8)
  for other in @seen.map(it => it.dot).sorted_by(it => it.id) {
    is_near = left <= other.x <= right and top <= other.y <= bottom
    if other.night != dot.night and is_near and plain_alike(dot, other) {
      return Marked { dot, mark: :fixed, twin: other.id }
    }
  }

  is_in_sky = left >= 0 and top >= 0 and right <= 4_999 and bottom <= 4_999
  was_checked = @looks.any(((night, at, limit)) => {
    night != dot.night
      and limit - dot.magnitude.units >= 4
      and at.x - 250 <= left
      and right <= at.x + 250
      and at.y - 250 <= top
      and bottom <= at.y + 250
  })

  Marked { dot, mark: if is_in_sky and was_checked { :transient } else { :unchecked }, twin: none }
}

test "a blink agrees with the model, and no star is transient" (seed: Int) {
  game = play(seed)
  logbook = game.ann().logbook(game.state)
  for night in 1..=nights_ended {
    shown = game.seen
      .filter(it => it.dot.night == night)
      .sorted_by(it => (it.dot.magnitude.units, it.dot.id))
    marked = blinks.blink(logbook, night)
    expect marked == shown.map(it => game.plain_mark(it.dot))
    for i, it in shown {
      expect it.source is not :star or marked[i].mark is not :transient
    }
  }
}

// Returns the start, speed and curve of each motion that's within 4 of these places on these
// nights.
fn plain_motions(seen: [(Int, Int)]) -> List<(Int, Int, Int)> {
  ((n, first), (m, second)) = (seen[0], seen[1])
  var motions = List<(Int, Int, Int)>()
  for curve in -5..=5 {
    likely = (second - first) / (m - n) - curve * (m + n)
    for speed in likely - 9..=likely + 9 {
      rests = seen.map(((night, at)) => at - speed * night - curve * night * night)
      for start in (rests.max() else 0) - 4..=(rests.min() else 0) + 4 {
        motions.push((start, speed, curve))
      }
    }
  }

  motions
}

fn plain_axes(all: [Dot]) -> List<List<(Int, Int)>> {
  [all.map(it => (Int(it.night), Int(it.x))), all.map(it => (Int(it.night), Int(it.y)))]
}

fn plain_fit(all: [Dot]) -> Bool {
  plain_axes(all).all(seen => not plain_motions(seen).is_empty())
}

fn plain_is_too_vague(linked: [Dot], n: Int) -> Bool {
  widths = plain_axes(linked).filter_map(seen => {
    places = plain_motions(seen).map(((start, speed, curve)) => start + speed * n + curve * n * n)
    in_sky =
      places.flat_map(place => List.filled_by(9, i => place - 4 + i)).filter(at => 0 <= at <= 4_999)
    some((try in_sky.max()) - (try in_sky.min()))
  })

  widths.size == 2 and widths.any(it => it > 500)
}

fn Game.plain_matches(self, track: Track) -> List<Match> {
  var others = List<Match>(), fixed = List<Match>()
  linked = track.detections.map(it => it.dot)
  for n in 1..=nights_ended {
    if linked.any(it => it.night == n) or plain_is_too_vague(linked, n) { continue }
    (x, y) = (track.path.x, track.path.y)
    for dot in @seen.map(it => it.dot).filter(it => it.night == n) {
      if not (linked.all(it => plain_alike(it, dot)) and plain_fit(linked + [dot])) { continue }
      across = x.start + x.speed * n + x.curve * n * n - dot.x
      down = y.start + y.speed * n + y.curve * n * n - dot.y
      found = Match { marked: @plain_mark(dot), offset: [across, -across, down, -down].sorted()[3] }
      if found.marked.mark is :fixed { fixed.push(found) } else { others.push(found) }
    }
  }

  [others, fixed].flat_map(group => group.sorted_by(it => (it.offset, it.marked.dot.id)))
}

fn plain_could_be(catalog: [Known], linked: [Dot]) -> List<Int> {
  catalog.filter_map(known => {
    for a in linked {
      for b in known.dots {
        if not plain_alike(a, b) or (a.night == b.night and a.id != b.id) { return none }
      }
    }

    if plain_fit(linked + known.dots) { some(known.number) } else { none }
  })
}

test "a link's advice agrees with the model, and never misses its own asteroid" (seed: Int) {
  game = play(seed)
  logbook = game.ann().logbook(game.state)
  movers = game.seen.filter(it => it.source is :asteroid(_)).group_by(it => it.source).values()

  // Each of these was discovered from its last three dots, whether or not Ann saw them.
  all = List
    .filled_by(nights_ended, i => game.ann().sky.heavens.detections(i + 1))
    .flat_map(night => night.filter(it => it.source is :asteroid(_)))
  catalog = List.filled_by(movers.size, i => Known {
    number: i + 1,
    dots: all.filter(it => it.source == movers[i][0].source).last_items(3).map(it => it.dot),
  })

  // The links are a few pairs of anything, and then two or three dots of each mover.
  var rng = random.new(seed), links = List<List<Detection>>()
  for _ in 0..6 {
    first = rng.choice(game.seen) else break
    second = rng.choice(game.seen.filter(it => plain_alike(it.dot, first.dot))) else break
    links.push([first, second].sorted_by(it => it.dot.night))
  }

  for mover in movers { links.push(copy mover.last_items(rng.between(2, 3))) }
  for detections in links {
    track = Track.fit(detections) catch _ { continue }
    (found, objects) = (matches.find(logbook, track), matches.could_be(catalog, track))
    expect found == game.plain_matches(track) and objects == plain_could_be(catalog, track.dots())

    own = movers.find_where(mover => detections.all(it => mover.has(it))) else continue
    expect objects.has(own + 1)
    for other in movers[own].filter(it => not detections.has(it)) {
      expect found.any(it => it.marked.dot == other.dot)
        or plain_is_too_vague(track.dots(), other.dot.night)
    }
  }
}
