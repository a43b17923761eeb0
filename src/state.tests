// These tests break each rule in `State.rules` on purpose. The routes never do, so nothing else
// would notice if a rule were weakened or removed.
import ./dots { Dot }
import ./heavens { Detection, Seed, Source }

fn new_sky(seed: Int) -> Sky {
  Sky {
    name: "Spring",
    organizer: "olga",
    organizer_knows_seed: true,
    pointings_per_night: 2,
    nights_ended: 3,
    night_began: Moment.epoch(),
    heavens: Heavens {
      seed: Seed(seed),
      nights: 9,
      stars: 0,
      asteroids: 5,
      specks_per_night: 0,
      cloud_percent: 0,
    },
  }
}

// Has one dot a night, from each source in turn.
fn track_from(sources: [Source]) -> Track {
  var detections = List<Detection>()
  for i, source in sources {
    dot = Dot { id: i, night: i + 1, x: i * 100, y: 0, magnitude: 20.0 }
    detections.push(Detection { dot, source })
  }

  Track.fit(detections) catch _ { panic("they're in a line") }
}

fn discovery(player: Str, number: Int, sources: [Source]) -> Discovery {
  Discovery {
    number,
    player,
    player_name: player,
    track: track_from(sources),
    claimed_at: Moment.epoch(),
  }
}

fn link_with(status: Status) -> Link {
  Link { track: track_from([:star; 2]), status, proposed_at: Moment.epoch(), nights_ended: 3 }
}

// Returns whether the rules let `user_id` make this edit to a game that's under way.
fn is_allowed(user_id: Str, make_edit: fn(edit State), now: Moment = Moment.epoch()) -> Bool {
  var before = State {}
  before.skies.put("sky", new_sky(1))
  before.skies.put("timed", Sky { ..new_sky(1), night_seconds: 600 })
  before.skies.put("cloudy", Sky {
    ..new_sky(1),
    heavens: Heavens { ..new_sky(1).heavens, cloud_percent: 100 },
  })

  for sky_id in ["sky", "timed", "cloudy"] {
    for night in 1..=4 {
      for player in ["ann", "bo"] {
        before.queues.put((player, sky_id, night), Queue { pointings: [Pointing { x: 100, y: 0 }] })
      }
    }
  }

  before.discoveries.put(("sky", 0), discovery("ann", 1, [:asteroid(0); 3]))
  for status in [Status.candidate, :refuted, :discovered(1), :already_known(1)] {
    before.links.put(("ann", "sky", "{status}"), link_with(status))
  }

  var after = copy before, tx = saved_state.fake_tx(user_id, now)
  make_edit(edit after)
  saved_state.run_rules(before, after, edit tx)
  tx.broken_rule is none
}

test "a sky can't be seeded again or removed" {
  expect is_allowed("olga", state => state.skies.put("other", Sky {
    ..new_sky(2),
    nights_ended: 0,
  }))

  expect not is_allowed("olga", state => state.skies.put("sky", new_sky(2)))
  expect not is_allowed("olga", state => state.skies.remove("sky"))
}

test "a sky's nights go forward one at a time" {
  for (ended, allowed) in [(2, false), (4, true), (5, false)] {
    next = Sky { ..new_sky(1), nights_ended: ended }
    expect is_allowed("olga", state => state.skies.put("sky", next)) == allowed
  }
}

test "a new sky is its maker's, and starts at the first night" {
  fresh = Sky { ..new_sky(2), nights_ended: 0 }
  expect not is_allowed("ann", state => state.skies.put("other", fresh))
  expect not is_allowed("olga", state => state.skies.put("other", Sky { ..fresh, nights_ended: 1 }))
  expect not is_allowed("olga", state => state.skies.put("other", fresh), Moment.epoch() + 1s)
}

// `after` is how long the night has lasted. The next one is saved as beginning `backdated` earlier.
fn may_end_night(user_id: Str, sky_id: Str, after: Duration, backdated: Duration = 0s) -> Bool {
  now = Moment.epoch() + after
  is_allowed(user_id, state => {
    sky = state.skies.get(sky_id) else panic("the game has this sky")
    state.skies.put(sky_id, Sky { ..sky, nights_ended: 4, night_began: now - backdated })
  }, now)
}

test "only the organizer ends a night before its time is up, and the next begins then" {
  expect may_end_night("olga", each("sky", "timed"), 1s)
  expect may_end_night("", "timed", 600s)
  expect not may_end_night(each("ann", ""), "timed", 599_999ms)
  expect not may_end_night(each("ann", ""), "sky", 100_000h)
  expect not may_end_night("", "timed", 1200s, backdated: 600s)
}

fn set_queue(edit state: State, player: Str, night: Int, size: Size) {
  pointings = List.filled(size, Pointing { x: 1, y: 1 })
  state.queues.put((player, "sky", night), Queue { pointings })
}

test "a player sets only their own pointings, for tonight, within the allowance" {
  expect is_allowed("ann", state => set_queue(edit state, "ann", 4, 2))
  expect not is_allowed("ann", state => set_queue(edit state, "ann", 4, 3))
  expect not is_allowed("ann", state => set_queue(edit state, "ann", each(3, 5), 2))
  expect not is_allowed("bo", state => set_queue(edit state, "ann", 4, 2))
  expect not is_allowed("olga", state => set_queue(edit state, "olga", 4, 2))
}

test "a player changes only their own links" {
  link = link_with(:candidate)
  expect is_allowed("ann", state => state.links.put(("ann", "sky", "1"), link))
  expect not is_allowed("bo", state => state.links.put(("ann", "sky", "1"), link))
}

// Tries a link whose second dot is this one. The first is faint, but shows where it's clear.
fn may_link(player: Str, sky_id: Str, second: Dot) -> Bool {
  first = Dot { id: 0, night: 1, x: 0, y: 0, magnitude: 22.0 }
  track = Track.fit([first, second].map(dot => Detection { dot, source: :star })) catch _ {
    panic("two dots fit a path")
  }

  link = Link { ..link_with(:candidate), track }
  is_allowed(player, state => state.links.put((player, sky_id, "1"), link))
}

test "a player links only dots that they were shown" {
  dot = Dot { id: 1, night: 3, x: 350, y: 0, magnitude: 22.0 }
  expect may_link("ann", "sky", dot)
  expect not may_link("cy", "sky", dot)
  expect not may_link("ann", each("cloudy", "nowhere"), dot)
  expect not may_link("ann", "sky", Dot { ..dot, x: 351 })
  expect not may_link("ann", "sky", Dot { ..dot, magnitude: 22.1 })
  expect not may_link("ann", "sky", Dot { ..dot, night: 4 })

  unseen = discovery("cy", 1, [:asteroid(1); 3])
  expect not is_allowed("cy", state => state.discoveries.put(("timed", 1), unseen))
}

test "a refuted or credited link is never changed or removed" {
  (status, allowed) = each(
    (Status.candidate, true),
    (Status.already_known(1), true),
    (Status.refuted, false),
    (Status.discovered(1), false),
  )
  expect is_allowed("ann", state => state.links.remove(("ann", "sky", "{status}"))) == allowed
}

test "a discovery is never changed or removed" {
  later = discovery("bo", 1, [:asteroid(0); 3])
  expect not is_allowed("bo", state => state.discoveries.put(("sky", 0), later))
  expect not is_allowed("ann", state => state.discoveries.remove(("sky", 0)))
}

fn may_add(user_id: Str, sources: [Source]) -> Bool {
  is_allowed(user_id, state => state.discoveries.put(("timed", 1), discovery("bo", 1, sources)))
}

test "a discovery is its claimant's, and has three nights of its asteroid" {
  expect may_add("bo", [:asteroid(1); 3])
  expect not may_add("ann", [:asteroid(1); 3])
  expect not may_add("bo", [:asteroid(1); 2])
  expect not may_add("bo", [:asteroid(1), :asteroid(1), each(:speck, :asteroid(2))])
}

test "the store won't let one dot support two objects" {
  var state = State {}
  state.discoveries.put(("sky", 0), discovery("ann", 1, [:asteroid(0); 3]))
  same_dots = discovery("bo", 2, [:asteroid(1); 3])
  expect state.discoveries.has_conflict(("sky", 1), same_dots)
  expect not state.discoveries.has_conflict(("other", 1), same_dots)
}
