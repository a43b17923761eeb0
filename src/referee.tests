// These call `record` itself, to cover more days than a scene has time for.
import ./dots { Dot }
import ./fixtures { aim_at, known_asteroids, known_star, olgas_sky }
import ./sightings
import ./state { Queue }
import ./withdrawals

// Ann has seen the known star and asteroid on the first six nights of twenty.
fn game_after(nights_ended: Int) -> State {
  var state = State {}
  state.skies.put("sky", olgas_sky(nights_ended))
  (star, mover) = (known_star(), known_asteroids()[0])
  for i in 0..6 {
    pointings = [star[i], mover[i]].map(aim_at)
    state.queues.put(("ann", "sky", i + 1), Queue { pointings })
  }

  state
}

fn propose(edit state: State, dots: [Dot], now: Moment) -> Link {
  player = players.admit(state, "ann", "sky")
  sighting = sightings.find(state, player, dots.map(dot => dot.id))
  record(edit state, player, "ann", sighting, now).link
}

test "two years of wrong guesses after the season don't use up a player's links" {
  var state = game_after(20)
  guess = propose(edit state, known_star(), Moment.epoch())
  for i in 2..=2_190 {
    proposed_at = Moment.epoch() + 8h * i
    state.links.put(("ann", "sky", i.hex(32)), Link { ..guess, proposed_at })
  }

  (mover, next_day) = (known_asteroids()[0], Moment.epoch() + 24h * 731)
  expect propose(edit state, mover[..2], next_day).status == :candidate
  expect propose(edit state, mover[..3], next_day).status == :discovered(1)
}

test "a refuted claim makes room for another link only if it's from after the season, and a day old" {
  (nights_ended, age) = (each(19, 20), each(24h - 1ms, 24h))
  var state = game_after(nights_ended)
  _ = propose(edit state, known_star(), Moment.epoch())
  pair = propose(edit state, known_star()[..2], Moment.epoch())
  for i in 3..=2_000 { state.links.put(("ann", "sky", i.hex(32)), pair) }

  (mover, now) = (known_asteroids()[0], Moment.epoch() + age)
  if nights_ended == 20 and age == 24h {
    expect propose(edit state, mover[..2], now).status == :candidate
  }

  expect propose(edit state, mover[2..4], now) fails error.Error { code: "too_many_links", .. }
}

test "a refuted link that's withdrawn makes room for one more, though its claim still counts" {
  var state = game_after(each(19, 20))
  (mover, now) = (known_asteroids()[0], Moment.epoch())
  (guess, pair) =
    (propose(edit state, known_star(), now), propose(edit state, known_star()[..2], now))
  state.links.put(("ann", "sky", 3.hex(32)), guess)
  for i in 4..=2_000 { state.links.put(("ann", "sky", i.hex(32)), pair) }
  expect propose(edit state, mover[..2], now) fails error.Error { code: "too_many_links", .. }

  withdrawals.withdraw(edit state, players.admit(state, "ann", "sky"), 3.hex(32))
  expect propose(edit state, mover[..2], now).status == :candidate
  expect propose(edit state, mover[2..4], now) fails error.Error { code: "too_many_links", .. }
}

test "a full list takes a claim just if it has both dots of one candidate, whatever they are" {
  var state = game_after(each(19, 20))
  (star, mover, now) = (known_star(), known_asteroids()[0], Moment.epoch())
  (seen, status, size) =
    each((mover, Status.already_known(1), 2_001), (star, Status.refuted, 2_002))
  _ = propose(edit state, [seen[0], seen[2]], now)
  _ = propose(edit state, [seen[1], seen[5]], now)
  _ = propose(edit state, seen[3..], now)
  filler = propose(edit state, [star[0], mover[1]], now)
  for i in 5..=2_001 { state.links.put(("ann", "sky", i.hex(32)), filler) }

  // These have one dot of each candidate, and all the dots of a link that isn't a candidate.
  for other in [[seen[0], seen[1], seen[3]][..], seen[2..]] {
    expect propose(edit state, other, now) fails error.Error { code: "too_many_links", .. }
  }

  expect propose(edit state, seen[..4], now).status == status
  expect state.links.all().count() == size
}

// A few steps of these sizes often land on the very end of a claim's 24 hours.
table Step   | time: Duration {
  same_time  | 0s
  hour       | 1h
  half_a_day | 12h
  day        | 24h
  tick_back  | -1ms
  hours_back | -13h
  days_back  | -48h
}

// The model is the times of the refuted claims. It finds the end of a wait by trying each time at
// which one stops counting. Each step also says whether its guess is withdrawn, which the model
// ignores.
test "after the season, a guess is refused while three count, and is told when they won't" (
  steps: List<(Step, Bool)>,
) {
  var mine = List<(LinkKey, Link)>()
  var withdrawn = List<Refutation>()
  var model = List<Moment>()
  var state = game_after(20), now = Moment.from_seconds(1_800_000_000)
  (sky, guess) = (players.admit(state, "ann", "sky").sky, propose(edit state, known_star(), now))
  claimed = guess.track.dots()
  for (step, is_withdrawn) in steps {
    now += step.time
    if model.count(time => now < time + 24h) < 3 {
      check_limits(mine, withdrawn, sky, now, claimed)
      if is_withdrawn {
        withdrawn.push(Refutation { proposed_at: now, nights_ended: 20 })
      } else {
        mine.push((("ann", "sky", "{mine.size}"), Link { ..guess, proposed_at: now }))
      }

      model.push(now)
      continue
    }

    ends = model.map(time => time + 24h)
    free_at = ends.filter(end => ends.count(other => end < other) < 3).min()
      else panic("the last end is free")
    expect check_limits(mine, withdrawn, sky, now, claimed) fails error.Error {
      code: "too_many_refuted",
      reason,
      ..,
    } and reason.ends_with("from {free_at}")

    expect check_limits(mine, withdrawn, sky, free_at - 1ms, claimed) fails error.Error {
      code: "too_many_refuted",
      ..,
    }

    check_limits(mine, withdrawn, sky, free_at, claimed)
    check_limits(mine, withdrawn, sky, now, claimed[..2])
  }
}
