// These tests break each rule in `State.rules` on purpose. The routes never do, so nothing else
// would notice if a rule were weakened or removed.
import ./heavens { Seed }

fn new_sky(seed: Int) -> Sky {
  Sky {
    name: "Spring",
    organizer: "olga",
    organizer_knows_seed: true,
    pointings_per_night: 2,
    nights_ended: 3,
    night_began: Moment.epoch(),
    heavens: Heavens {
      seed: Seed(seed),
      nights: 9,
      stars: 0,
      asteroids: 5,
      specks_per_night: 0,
      cloud_percent: 0,
    },
  }
}

// Returns whether the rules let `user_id` make this edit to a game that's under way.
fn is_allowed(user_id: Str, make_edit: fn(edit State)) -> Bool {
  var before = State {}
  before.skies.put("sky", new_sky(1))
  var after = copy before, tx = saved_state.fake_tx(user_id, Moment.epoch())
  make_edit(edit after)
  saved_state.run_rules(before, after, edit tx)
  tx.broken_rule is none
}

test "a sky can't be seeded again or removed" {
  expect is_allowed("olga", state => state.skies.put("other", new_sky(2)))
  expect not is_allowed("olga", state => state.skies.put("sky", new_sky(2)))
  expect not is_allowed("olga", state => state.skies.remove("sky"))
}

test "a sky's nights go forward one at a time" {
  for (ended, allowed) in [(2, false), (4, true), (5, false)] {
    next = Sky { ..new_sky(1), nights_ended: ended }
    expect is_allowed("olga", state => state.skies.put("sky", next)) == allowed
  }
}

fn set_queue(edit state: State, player: Str, night: Int, size: Size) {
  pointings = List.filled(size, Pointing { x: 1, y: 1 })
  state.queues.put((player, "sky", night), Queue { pointings })
}

test "a player sets only their own pointings, for tonight, within the allowance" {
  expect is_allowed("ann", state => set_queue(edit state, "ann", 4, 2))
  expect not is_allowed("ann", state => set_queue(edit state, "ann", 4, 3))
  expect not is_allowed("ann", state => set_queue(edit state, "ann", each(3, 5), 2))
  expect not is_allowed("bo", state => set_queue(edit state, "ann", 4, 2))
  expect not is_allowed("olga", state => set_queue(edit state, "olga", 4, 2))
}
