// These call `record` itself, to cover more days than a scene has time for.
import ./dots { Dot }
import ./heavens { Pointing }
import ./helpers { known_asteroids, known_heavens, known_star }
import ./sightings
import ./state { Queue, Sky }

// Ann has seen the known star and asteroid on the first six nights of twenty.
fn game_after(nights_ended: Int) -> State {
  var state = State {}
  state.skies.put("sky", Sky {
    name: "Spring",
    organizer: "olga",
    organizer_knows_seed: true,
    heavens: known_heavens(),
    pointings_per_night: 2,
    nights_ended,
    night_began: Moment.epoch(),
  })

  (star, mover) = (known_star(), known_asteroids()[0])
  for i in 0..6 {
    pointings = [star[i], mover[i]].map(dot => Pointing { x: dot.x, y: dot.y })
    state.queues.put(("ann", "sky", i + 1), Queue { pointings })
  }

  state
}

fn propose(edit state: State, dots: [Dot], now: Moment) -> Link {
  player = players.admit(state, "ann", "sky")
  sighting = sightings.find(state, player, dots.map(dot => dot.id))
  record(edit state, player, "ann", sighting, now).link
}

test "two years of wrong guesses after the season don't use up a player's links" {
  var state = game_after(20)
  guess = propose(edit state, known_star(), Moment.epoch())
  for i in 2..=2_190 {
    proposed_at = Moment.epoch() + 8h * i
    state.links.put(("ann", "sky", i.hex(32)), Link { ..guess, proposed_at })
  }

  (mover, next_day) = (known_asteroids()[0], Moment.epoch() + 24h * 731)
  expect propose(edit state, mover[..2], next_day).status == :candidate
  expect propose(edit state, mover[..3], next_day).status == :discovered(1)
}
