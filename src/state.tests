// These tests break each rule in `State.rules` on purpose. The routes never do, so nothing else
// would notice if a rule were weakened or removed.
import ./dots { Dot }
import ./fixtures { dot_at, known_heavens, olgas_sky, track_of }
import ./heavens { Seed, Source }

// Three of its nine nights have ended.
fn new_sky(seed: Int) -> Sky {
  olgas_sky(3, Heavens { ..known_heavens(), seed: Seed(seed), nights: 9 })
}

// Returns one dot a night, in the field that Ann and Bo point at.
fn dots_in_line(nights: Size, step: Int = 100) -> List<Dot> {
  List.filled_by(nights, i => dot_at(i + 1, i * step, 0))
}

fn discovery(player: Str, number: Int, sources: [Source]) -> Discovery {
  Discovery {
    number,
    player,
    player_name: player,
    track: track_of(dots_in_line(sources.size), sources),
    claimed_at: Moment.epoch(),
  }
}

fn link_with(status: Status) -> Link {
  Link { track: track_of(dots_in_line(2)), status, proposed_at: Moment.epoch(), nights_ended: 3 }
}

const refutation = Refutation { proposed_at: Moment.epoch(), nights_ended: 3 }

const nothing = "no rule"

// Returns the first rule that `user_id` breaks by this edit to a game that's under way. The tests
// name it, since rules overlap, and another could hide that one had been lost.
fn broken_by(user_id: Str, make_edit: fn(edit State), now: Moment = Moment.epoch()) -> Text {
  var before = State {}
  before.skies.put("sky", new_sky(1))
  before.skies.put("timed", Sky { ..new_sky(1), night_seconds: 600 })
  before.skies.put("weekly", Sky { ..new_sky(1), night_seconds: 604_800 })
  before.skies.put("over", Sky { ..new_sky(1), nights_ended: 9 })
  before.skies.put("cloudy", Sky {
    ..new_sky(1),
    heavens: Heavens { ..new_sky(1).heavens, cloud_percent: 100 },
  })

  for sky_id in ["sky", "timed", "cloudy"] {
    for night in 1..=4 {
      for player in ["ann", "bo"] {
        before.queues.put((player, sky_id, night), Queue { pointings: [Pointing { x: 100, y: 0 }] })
      }
    }
  }

  before.discoveries.put(("sky", 0), discovery("ann", 1, [:asteroid(0); 3]))
  for status in [Status.candidate, :refuted, :discovered(1), :already_known(1)] {
    before.links.put(("ann", "sky", "{status}"), link_with(status))
  }

  before.withdrawn.put(("ann", "sky", "gone"), refutation)

  var after = copy before, tx = saved_state.fake_tx(user_id, now)
  make_edit(edit after)
  saved_state.run_rules(before, after, edit tx)
  if tx.broken_rule is some(rule) { "{rule.text()}" } else { nothing }
}

const next_night_rule = "a sky changes only by going on to its next night"

test "a sky can't be seeded again or removed" {
  expect broken_by("olga", state => state.skies.put("sky", new_sky(2))) == next_night_rule
  expect broken_by("olga", state => state.skies.remove("sky")) == next_night_rule
}

test "a sky's nights go forward one at a time" {
  for (ended, broken) in [(2, next_night_rule), (4, nothing), (5, next_night_rule)] {
    next = Sky { ..new_sky(1), nights_ended: ended }
    expect broken_by("olga", state => state.skies.put("sky", next)) == broken
  }
}

fn add_sky(user_id: Str, nights_ended: Int, now: Moment = Moment.epoch()) -> Text {
  broken_by(user_id, state => state.skies.put("other", Sky { ..new_sky(2), nights_ended }), now)
}

test "a new sky is its maker's, and starts at the first night" {
  rule = "a new sky is its maker's, and starts at the first night"
  expect add_sky("olga", 0) == nothing
  expect add_sky("ann", 0) == rule
  expect add_sky("olga", 1) == rule
}

// `after` is how long the night has lasted. The next one is saved as beginning `backdated` earlier.
fn end_night(user_id: Str, sky_id: Str, after: Duration, backdated: Duration = 0s) -> Text {
  now = Moment.epoch() + after
  broken_by(user_id, state => {
    sky = state.skies.get(sky_id) else panic("the game has this sky")
    state.skies.put(sky_id, Sky { ..sky, nights_ended: 4, night_began: now - backdated })
  }, now)
}

test "only the organizer ends a night before its time is up, and the next begins then" {
  rule = "only the organizer ends a night before its time is up, and the next begins then"
  expect end_night("olga", each("sky", "timed"), 1s) == nothing
  expect end_night("", "timed", 600s) == nothing
  expect end_night(each("ann", ""), "timed", 599_999ms) == rule
  expect end_night("ann", "sky", 72h) == nothing
  expect end_night(each("ann", ""), "sky", each(72h - 1ms, -72h)) == rule
  expect end_night("ann", "weekly", 100h) == rule
  expect end_night("", "timed", 1200s, backdated: 600s) == rule
  expect add_sky("olga", 0, Moment.epoch() + 1s) == rule
}

test "a night with no timer never ends by itself" {
  expect end_night("", "sky", each(72h, 100_000h)) == "a night with no timer never ends by itself"
}

fn set_queue(user_id: Str, player: Str, night: Int, size: Size, sky_id: Str = "sky") -> Text {
  pointings = List.filled(size, Pointing { x: 1, y: 1 })
  broken_by(user_id, state => state.queues.put((player, sky_id, night), Queue { pointings }))
}

test "a player sets only their own pointings, for tonight, within the allowance" {
  rule = "a player sets only their own pointings, for tonight, within the allowance"
  expect set_queue("ann", "ann", 4, 2) == nothing
  expect set_queue("ann", "ann", 4, 3) == rule
  expect set_queue("ann", "ann", each(3, 5), 2) == rule
  expect set_queue("ann", "ann", 10, 2, "over") == rule
  expect set_queue("bo", "ann", 4, 2) == rule
  expect set_queue("olga", "olga", 4, 2) == rule
}

test "a player changes only their own links" {
  rule = "a player changes only their own links"
  link = link_with(:candidate)
  expect broken_by("ann", state => state.links.put(("ann", "sky", "1"), link)) == nothing
  expect broken_by("bo", state => state.links.put(("ann", "sky", "1"), link)) == rule
}

// Adds a link whose second dot is this one. The first is faint, but shows where it's clear.
fn add_link(player: Str, sky_id: Str, second: Dot) -> Text {
  link = Link { ..link_with(:candidate), track: track_of([dot_at(1, 0, 0, 22.0), second]) }
  broken_by(player, state => state.links.put((player, sky_id, "1"), link))
}

test "a player links only dots that they were shown" {
  rule = "a player links only dots that they were shown"
  dot = dot_at(3, 350, 0, 22.0)
  expect add_link("ann", "sky", dot) == nothing
  expect add_link("cy", "sky", dot) == rule
  expect add_link("ann", each("cloudy", "nowhere"), dot) == rule
  expect add_link("ann", "sky", Dot { ..dot, x: 351 }) == rule
  expect add_link("ann", "sky", Dot { ..dot, magnitude: 22.1 }) == rule
  expect add_link("ann", "sky", Dot { ..dot, night: 4 }) == rule

  unseen = discovery("cy", 1, [:asteroid(1); 3])
  expect broken_by("cy", state => state.discoveries.put(("timed", 1), unseen)) == rule
}

test "a link counts against the night that it's proposed in" {
  rule = "a link counts against the night that it's proposed in"
  for (nights_ended, broken) in [(2, rule), (3, nothing), (4, rule)] {
    link = Link { ..link_with(:candidate), nights_ended }
    expect broken_by("ann", state => state.links.put(("ann", "sky", "1"), link)) == broken
  }
}

test "a link has the time that it's saved at" {
  rule = "a link has the time that it's saved at"
  for (offset, broken) in [(-1ms, rule), (0s, nothing), (1ms, rule)] {
    link = Link { ..link_with(:candidate), proposed_at: Moment.epoch() + offset }
    expect broken_by("ann", state => state.links.put(("ann", "sky", "1"), link)) == broken
  }
}

test "a credited link is never changed or removed" {
  rule = "a credited link is never changed or removed"
  (status, broken) = each(
    (Status.candidate, nothing),
    (Status.already_known(1), nothing),
    (Status.refuted, refutation_rule),
    (Status.discovered(1), rule),
  )
  expect broken_by("ann", state => state.links.remove(("ann", "sky", "{status}"))) == broken
}

const refutation_rule = "a refuted link is never changed, and leaves its refutation when it goes"

// Removes Ann's link that has this status, and leaves this in its place.
fn withdraw(status: Status, left: Refutation) -> Text {
  broken_by("ann", state => {
    state.links.remove(("ann", "sky", "{status}"))
    state.withdrawn.put(("ann", "sky", "{status}"), left)
  })
}

test "a refuted link is never changed, and leaves its refutation when it goes" {
  expect withdraw(:refuted, refutation) == nothing
  expect withdraw(:refuted, Refutation { ..refutation, nights_ended: 2 }) == refutation_rule
  backdated = Refutation { ..refutation, proposed_at: Moment.epoch() - 1ms }
  expect withdraw(:refuted, backdated) == refutation_rule
  expect broken_by("ann", state => {
    state.links.put(("ann", "sky", "{Status.refuted}"), link_with(:candidate))
    state.withdrawn.put(("ann", "sky", "{Status.refuted}"), refutation)
  }) == refutation_rule
}

test "a refutation is left only by its link, and is never changed or removed" {
  rule = "a refutation is left only by its link, and is never changed or removed"
  expect withdraw(:candidate, refutation) == rule
  for id in ["{Status.refuted}", "unknown"] {
    expect broken_by("ann", state => state.withdrawn.put(("ann", "sky", id), refutation)) == rule
  }

  earlier = Refutation { ..refutation, nights_ended: 2 }
  expect broken_by("ann", state => state.withdrawn.put(("ann", "sky", "gone"), earlier)) == rule
  expect broken_by("ann", state => state.withdrawn.remove(("ann", "sky", "gone"))) == rule
}

const verdict_rule = "a link's status is true of its dots, and names their asteroid's discovery"

test "a link's dots allow it just one status" {
  (sources, right): (List<Source>, Status?) = each(
    ([Source.asteroid(0); 2], some(Status.candidate)),
    ([Source.asteroid(0), :asteroid(0), :speck], some(Status.refuted)),
    ([Source.asteroid(0); 3], some(Status.already_known(1))),
    ([Source.asteroid(1); 3], none),  // It would need a discovery.
  )
  for status in [Status.candidate, :refuted, :discovered(1), :already_known(1), :already_known(2)] {
    link = Link { ..link_with(status), track: track_of(dots_in_line(sources.size), sources) }
    expect broken_by("bo", state => state.links.put(("bo", "sky", "1"), link))
      == if status == right { nothing } else { verdict_rule }
  }
}

// Adds a link of Bo's, along with the first discovery in its sky.
fn add_claim(status: Status, made: Discovery) -> Text {
  link = Link { ..link_with(status), track: track_of(dots_in_line(3), [:asteroid(1); 3]) }
  broken_by("bo", state => {
    state.links.put(("bo", "timed", "1"), link)
    state.discoveries.put(("timed", 1), made)
  })
}

test "a credited link names the discovery that was made from it" {
  made = discovery("bo", 1, [:asteroid(1); 3])
  expect add_claim(:discovered(1), made) == nothing
  expect add_claim(each(:discovered(2), :already_known(1)), made) == verdict_rule
  expect add_claim(:discovered(1), Discovery { ..made, player: "ann" }) == verdict_rule

  other_dots = track_of(dots_in_line(3, step: 90), [:asteroid(1); 3])
  expect add_claim(:discovered(1), Discovery { ..made, track: other_dots }) == verdict_rule
}

test "a discovery is never changed or removed" {
  rule = "a discovery is never changed or removed"
  later = discovery("bo", 1, [:asteroid(0); 3])
  expect broken_by("bo", state => state.discoveries.put(("sky", 0), later)) == rule
  expect broken_by("ann", state => state.discoveries.remove(("sky", 0))) == rule
}

fn add_discovery(user_id: Str, sources: [Source]) -> Text {
  broken_by(user_id, state => state.discoveries.put(("timed", 1), discovery("bo", 1, sources)))
}

test "a discovery is its claimant's, and has three nights of its asteroid" {
  rule = "a discovery is its claimant's, and has three nights of its asteroid"
  expect add_discovery("bo", [:asteroid(1); 3]) == nothing
  expect add_discovery("ann", [:asteroid(1); 3]) == rule
  expect add_discovery("bo", [:asteroid(1); 2]) == rule
  expect add_discovery("bo", [:asteroid(1), :asteroid(1), each(:speck, :asteroid(2))]) == rule
}

test "the store won't let one dot support two objects" {
  var state = State {}
  state.discoveries.put(("sky", 0), discovery("ann", 1, [:asteroid(0); 3]))
  same_dots = discovery("bo", 2, [:asteroid(1); 3])
  expect state.discoveries.has_conflict(("sky", 1), same_dots)
  expect not state.discoveries.has_conflict(("other", 1), same_dots)
}
