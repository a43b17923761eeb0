// The stored data, and the list of rules that every change to it has to pass.
import server/saved_state { Tx }
import server/store
import ./dots { Night }
import ./heavens { Heavens, Pointing }
import ./tracks { Track }

part state_rules

pub const max_skies_per_organizer = 100
pub const max_pointings_per_night = 10

// How long a night with no timer waits for its organizer.
const stall_time = 72h

pub type SkyName = Text where 1 <= it.char_count() <= 80
pub type Allowance = Int where 1 <= it <= max_pointings_per_night
pub type NightSeconds = Int where 1 <= it <= 31_622_400  // Up to a year.

// One game.
pub data Sky {
  name: SkyName,
  organizer: Text,
  organizer_knows_seed: Bool,
  heavens: Heavens,
  pointings_per_night: Allowance,
  night_seconds: NightSeconds? = none,  // Without it, no night ends by itself.
  nights_ended: Int = 0,
  night_began: Moment,
} where 0 <= nights_ended <= heavens.nights

pub fn Sky.is_open_to(self, member_id: Str) -> Bool {
  not (@organizer_knows_seed and member_id == @organizer)
}

// The night that pointings can be queued for, or none once the season is over.
pub fn Sky.tonight(self) -> Night? {
  if @nights_ended < @heavens.nights { @nights_ended + 1 } else { none }
}

pub fn Sky.next_night(self, now: Moment) -> Sky {
  require @tonight() is not none

  Sky { ..self, nights_ended: @nights_ended + 1, night_began: now }
}

pub fn Sky.night_ends_at(self) -> Moment? {
  if @tonight() is none { return none }
  @night_began + Duration.from_seconds(try @night_seconds)
}

// Whether tonight has waited for the organizer for so long that any member may end it.
pub fn Sky.is_stalled(self, now: Moment) -> Bool {
  @night_seconds is none and @tonight() is not none and now - @night_began >= stall_time
}

pub data SkyIndexes { organizer: store.Index<Text>, night_ends: store.Due }

pub SkyIndexes is store.Indexes<Text, Sky> {
  fn add_keys(edit self, _id: Text, sky: Sky) {
    @organizer.add(sky.organizer)
    @night_ends.add(sky.night_ends_at())
  }
}

// Where one player points on one night.
pub data Queue { pointings: List<Pointing> }

// The last two hold the object's number in the sky's catalog.
pub type Status = candidate | refuted | discovered(Int) | already_known(Int)

// A discovery's link is the record of its claim.
pub fn Status.can_be_withdrawn(self) -> Bool { self is not :discovered(_) }

// The ids of a player, a sky and a link. It isn't a record, since the store can find rows by the
// first parts of a key only if that's a tuple.
pub type LinkKey = (Text, Text, Text)

// A player's proposal, and what came of it.
pub data Link { track: Track, status: Status, proposed_at: Moment, nights_ended: Int }

// What the limit on guessing needs to know of a refuted claim.
pub data Refutation { proposed_at: Moment, nights_ended: Int }

pub fn Link.refutation(self) -> Refutation? {
  if @status is not :refuted { return none }
  Refutation { proposed_at: @proposed_at, nights_ended: @nights_ended }
}

// A confirmed object. `number` counts a sky's discoveries in the order that they were made.
pub data Discovery {
  number: Int,
  player: Text,
  player_name: Text,
  track: Track,
  claimed_at: Moment,
}

pub data DiscoveryIndexes { number: store.Index<(Text, Int)>, dot: store.Index<(Text, Int)> }

pub DiscoveryIndexes is store.Indexes<(Text, Int), Discovery> {
  fn add_keys(edit self, key: (Text, Int), discovery: Discovery) {
    (sky_id, _) = key
    @number.add_unique((sky_id, discovery.number))

    // The store refuses any change that would have one dot support two objects.
    for it in discovery.track.detections { @dot.add_unique((sky_id, it.dot.id)) }
  }
}

pub type State {
  pub skies: store.Table<Text, Sky, store.InMemory, SkyIndexes> = store.Table(),
  // By player, sky and night.
  pub queues: store.Table<(Text, Text, Int), Queue> = store.Table(),
  pub links: store.Table<LinkKey, Link> = store.Table(),
  // What's left of each refuted link that has been withdrawn, by the key that it had.
  pub withdrawn: store.Table<LinkKey, Refutation> = store.Table(),
  // By sky and asteroid, so that an asteroid can't be discovered twice.
  pub discoveries: store.Table<(Text, Int), Discovery, store.InMemory, DiscoveryIndexes> =
    store.Table(),
}

pub State is store.Tables

pub const database = saved_state.Database<State>.new()

pub State is saved_state.Stored {
  keeps_members = true

  // Each rule is in state_rules.stet.
  fn rules(before: State, after: State, edit tx: Tx) {
    // A new table won't compile until it's listed here.
    State { skies: _, queues: _, links: _, withdrawn: _, discoveries: _ } = after

    // Skies.
    only_time_passes(before, after, edit tx)
    skies_start_fresh(before, after, edit tx)
    nights_run_their_time(before, after, edit tx)
    untimed_nights_wait(before, after, edit tx)

    // Queues.
    queues_are_fair(before, after, edit tx)

    // Links.
    links_are_own(before, after, edit tx)
    dots_were_shown(before, after, edit tx)
    links_are_dated(before, after, edit tx)
    links_are_timed(before, after, edit tx)

    // Links that go.
    credited_links_stay(before, after, edit tx)
    refutations_stay(before, after, edit tx)
    refutations_are_real(before, after, edit tx)

    // Verdicts and discoveries.
    verdicts_are_true(before, after, edit tx)
    credit_is_kept(before, after, edit tx)
    discoveries_are_earned(before, after, edit tx)

    // This one is only proved. A test would work out whole nights of the sky while writers wait.
    if not tx.skips_proof {
      proved require if before.has_real_dots() { after.has_real_dots() }
    }
  }
}

// Each link's dots are really in its sky, and each discovery's were really made by its asteroid.
pub spec fn State.has_real_dots(self) -> Bool { @has_real_links() and @has_real_discoveries() }

spec fn State.has_real_links(self) -> Bool {
  every player: Text, sky_id: Text, id: Text {
    if @links.row((player, sky_id, id)) is some(link) {
      @skies.row(sky_id) is some(sky) and every it in link.track.detections { sky.heavens.has(it) }
    }
  }
}

spec fn State.has_real_discoveries(self) -> Bool {
  every sky_id: Text, asteroid: Int {
    if @discoveries.row((sky_id, asteroid)) is some(made) {
      @skies.row(sky_id) is some(sky) and sky.heavens.asteroid_made(asteroid, made.track.detections)
    }
  }
}

pub proof fn new_state_has_real_dots() { claim State {}.has_real_dots() }

// One dot never supports two confirmed objects. This doesn't rest on the unique index.
pub proof fn no_dot_is_shared(state: State, sky_id: Text, first: Int, second: Int) {
  require state.has_real_dots(), first != second
  claim if state.discoveries.row((sky_id, first)) is some(one)
      and state.discoveries.row((sky_id, second)) is some(other) {
    every a in one.track.detections, b in other.track.detections { a.dot.id != b.dot.id }
  }
}
