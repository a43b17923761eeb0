// The stored data, and the rules that every change to it has to pass.
import server/saved_state { Tx }
import server/store
import ./dots { Night }
import ./heavens { Heavens, Pointing }
import ./tracks { Track }

pub const max_skies_per_organizer = 100
pub const max_pointings_per_night = 10

// How long a night with no timer waits for its organizer.
const stall_time = 72h

pub type SkyName = Text where 1 <= it.char_count() <= 80
pub type Allowance = Int where 1 <= it <= max_pointings_per_night
pub type NightSeconds = Int where 1 <= it <= 31_622_400  // Up to a year.

// One game.
pub data Sky {
  name: SkyName,
  organizer: Text,
  organizer_knows_seed: Bool,
  heavens: Heavens,
  pointings_per_night: Allowance,
  night_seconds: NightSeconds? = none,  // Without it, no night ends by itself.
  nights_ended: Int = 0,
  night_began: Moment,
} where 0 <= nights_ended <= heavens.nights

pub fn Sky.is_open_to(self, member_id: Str) -> Bool {
  not (@organizer_knows_seed and member_id == @organizer)
}

// The night that pointings can be queued for, or none once the season is over.
pub fn Sky.tonight(self) -> Night? {
  if @nights_ended < @heavens.nights { @nights_ended + 1 } else { none }
}

pub fn Sky.next_night(self, now: Moment) -> Sky {
  require @tonight() is not none

  Sky { ..self, nights_ended: @nights_ended + 1, night_began: now }
}

pub fn Sky.night_ends_at(self) -> Moment? {
  if @tonight() is none { return none }
  @night_began + Duration.from_seconds(try @night_seconds)
}

// Whether tonight has waited for the organizer for so long that any member may end it.
pub fn Sky.is_stalled(self, now: Moment) -> Bool {
  @night_seconds is none and @tonight() is not none and now - @night_began >= stall_time
}

pub data SkyIndexes { organizer: store.Index<Text>, night_ends: store.Due }

pub SkyIndexes is store.Indexes<Text, Sky> {
  fn add_keys(edit self, _id: Text, sky: Sky) {
    @organizer.add(sky.organizer)
    @night_ends.add(sky.night_ends_at())
  }
}

// Where one player points on one night.
pub data Queue { pointings: List<Pointing> }

// The last two hold the object's number in the sky's catalog.
pub type Status = candidate | refuted | discovered(Int) | already_known(Int)

// A discovery's link is the record of its claim.
pub fn Status.can_be_withdrawn(self) -> Bool { self is not :discovered(_) }

// The ids of a player, a sky and a link. It isn't a record, since the store can find rows by the
// first parts of a key only if that's a tuple.
pub type LinkKey = (Text, Text, Text)

// A player's proposal, and what came of it.
pub data Link { track: Track, status: Status, proposed_at: Moment, nights_ended: Int }

// What the limit on guessing needs to know of a refuted claim.
pub data Refutation { proposed_at: Moment, nights_ended: Int }

pub fn Link.refutation(self) -> Refutation? {
  if @status is not :refuted { return none }
  Refutation { proposed_at: @proposed_at, nights_ended: @nights_ended }
}

// A confirmed object. `number` counts a sky's discoveries in the order that they were made.
pub data Discovery {
  number: Int,
  player: Text,
  player_name: Text,
  track: Track,
  claimed_at: Moment,
}

pub data DiscoveryIndexes { number: store.Index<(Text, Int)>, dot: store.Index<(Text, Int)> }

pub DiscoveryIndexes is store.Indexes<(Text, Int), Discovery> {
  fn add_keys(edit self, key: (Text, Int), discovery: Discovery) {
    (sky_id, _) = key
    @number.add_unique((sky_id, discovery.number))

    // The store refuses any change that would have one dot support two objects.
    for it in discovery.track.detections { @dot.add_unique((sky_id, it.dot.id)) }
  }
}

pub type State {
  pub skies: store.Table<Text, Sky, store.InMemory, SkyIndexes> = store.Table(),
  // By player, sky and night.
  pub queues: store.Table<(Text, Text, Int), Queue> = store.Table(),
  pub links: store.Table<LinkKey, Link> = store.Table(),
  // What's left of each refuted link that has been withdrawn, by the key that it had.
  pub withdrawn: store.Table<LinkKey, Refutation> = store.Table(),
  // By sky and asteroid, so that an asteroid can't be discovered twice.
  pub discoveries: store.Table<(Text, Int), Discovery, store.InMemory, DiscoveryIndexes> =
    store.Table(),
}

pub State is store.Tables

// Whether each of the track's dots is from a night that has ended, and was visible in one of this
// player's pointings.
fn State.has_shown(self, player: Str, sky_id: Str, track: Track) -> Bool {
  sky = @skies.get(sky_id) else return false
  track.dots().all(dot => {
    dot.night <= sky.nights_ended
      and @queues.get((player, sky_id, dot.night)) is some(queue)
      and queue.pointings.any(it => it.shows(dot, sky.heavens.cloud(dot.night, it)))
  })
}

pub const database = saved_state.Database<State>.new()

pub State is saved_state.Stored {
  keeps_members = true

  fn rules(before: State, after: State, edit tx: Tx) {
    // A new table won't compile until it's listed here.
    State { skies, queues, links, withdrawn, discoveries } = after

    only_time_passes = skies.all_changes(before.skies, (_, old_sky, new_sky) => {
      was = old_sky else return true
      new_sky is some(now)
        and was.nights_ended < was.heavens.nights
        and now == Sky { ..was, nights_ended: was.nights_ended + 1, night_began: now.night_began }
    })

    kept_only_time_passes =
      tx.keeps_rule("a sky changes only by going on to its next night", only_time_passes)
    proved require kept_only_time_passes

    skies_start_fresh = skies.all_changes(before.skies, (_, old_sky, new_sky) => {
      if old_sky is not none { return true }
      new_sky is some(made) and made.organizer == tx.user_id and made.nights_ended == 0
    })

    kept_skies_start_fresh =
      tx.keeps_rule("a new sky is its maker's, and starts at the first night", skies_start_fresh)
    proved require kept_skies_start_fresh

    // The timer has no user, but nor has a public route, so what lets it through is the time.
    // A night with no timer has had its time after 72 hours.
    nights_run_their_time = skies.all_changes(before.skies, (_, old_sky, new_sky) => {
      may_begin = old_sky is none
        or (old_sky is some(was)
          and (tx.user_id == was.organizer
            or (was.night_seconds is some(seconds)
              and tx.now - was.night_began >= Duration.from_seconds(seconds))
            or (was.night_seconds is none and tx.now - was.night_began >= 72h)))
      may_begin and new_sky?.night_began == tx.now
    })

    kept_nights_run_their_time = tx.keeps_rule(
      "only the organizer ends a night before its time is up, and the next begins then",
      nights_run_their_time,
    )
    proved require kept_nights_run_their_time

    // A proof doesn't know that a member's id is never empty.
    untimed_nights_wait = skies.all_changes(before.skies, (_, old_sky, _) => {
      was = old_sky else return true
      was.night_seconds is not none or tx.user_id != ""
    })

    tx.guard_rule("a night with no timer never ends by itself", untimed_nights_wait)

    queues_are_fair = queues.all_changes(before.queues, ((player, sky_id, night), _, new_queue) => {
      player == tx.user_id
        and before.skies.get(sky_id) is some(sky)
        and sky.is_open_to(player)
        and night == sky.nights_ended + 1
        and night <= sky.heavens.nights
        and new_queue is some(queue)
        and queue.pointings.size <= sky.pointings_per_night
    })

    kept_queues_are_fair = tx.keeps_rule(
      "a player sets only their own pointings, for tonight, within the allowance",
      queues_are_fair,
    )
    proved require kept_queues_are_fair

    links_are_own = links.all_changes(before.links, ((player, _, _), _, _) => player == tx.user_id)
    kept_links_are_own = tx.keeps_rule("a player changes only their own links", links_are_own)
    proved require kept_links_are_own

    // The dots are looked up before the change begins, where a proof of this rule can't look.
    dots_were_shown = links.all_changes(before.links, ((player, sky_id, _), _, new_link) => {
      link = new_link else return true
      before.has_shown(player, sky_id, link.track)
    })
      and discoveries.all_changes(before.discoveries, ((sky_id, _), _, new_row) => {
        made = new_row else return true
        before.has_shown(made.player, sky_id, made.track)
      })

    tx.guard_rule("a player links only dots that they were shown", dots_were_shown)

    // The limit on refuted claims counts by this, so a wrong one would make guessing free.
    links_are_dated = links.all_changes(before.links, ((_, sky_id, _), _, new_link) => {
      link = new_link else return true
      before.skies.get(sky_id)?.nights_ended == link.nights_ended
    })

    kept_links_are_dated =
      tx.keeps_rule("a link counts against the night that it's proposed in", links_are_dated)
    proved require kept_links_are_dated

    // After the season it counts by this too. An early time would cut a wait short, and a late one
    // would stretch it.
    links_are_timed = links.all_changes(before.links, (_, _, new_link) => {
      link = new_link else return true
      link.proposed_at == tx.now
    })

    kept_links_are_timed = tx.keeps_rule("a link has the time that it's saved at", links_are_timed)
    proved require kept_links_are_timed

    verdicts_stand = links.all_old_rows(before.links, link => link.status.can_be_withdrawn())
    kept_verdicts_stand =
      tx.keeps_rule("a credited link is never changed or removed", verdicts_stand)
    proved require kept_verdicts_stand

    // By this rule and the next, a refuted claim is always in just one of the two tables. Losing
    // one would make guessing free, and adding one would stretch a wait.
    refutations_stay = links.all_changes(before.links, (key, old_link, new_link) => {
      was = old_link else return true
      refutation = was.refutation() else return true
      new_link is none and not before.withdrawn.has(key) and withdrawn.get(key) == refutation
    })

    kept_refutations_stay = tx.keeps_rule(
      "a refuted link is never changed, and leaves its refutation when it goes",
      refutations_stay,
    )
    proved require kept_refutations_stay

    // Even one that has lapsed is kept, since it counts again if the clock is set back.
    refutations_are_real = withdrawn.all_changes(before.withdrawn, (key, old_row, new_row) => {
      old_row is none
        and before.links.get(key) is some(link)
        and link.refutation() == new_row
        and not links.has(key)
    })

    kept_refutations_are_real = tx.keeps_rule(
      "a refutation is left only by its link, and is never changed or removed",
      refutations_are_real,
    )
    proved require kept_refutations_are_real

    verdicts_are_true = links.all_changes(before.links, ((player, sky_id, _), _, new_link) => {
      link = new_link else return true
      match link.track.finding() {
        :incomplete => link.status is :candidate
        :not_one_asteroid => link.status is :refuted
        :asteroid(asteroid) => {
          credited = discoveries.get((sky_id, asteroid)) else return false
          if before.discoveries.has((sky_id, asteroid)) {
            link.status == :already_known(credited.number)
          } else {
            link.status == :discovered(credited.number)
              and credited.player == player
              and credited.track == link.track
          }
        }
      }
    })

    kept_verdicts_are_true = tx.keeps_rule(
      "a link's status is true of its dots, and names their asteroid's discovery",
      verdicts_are_true,
    )
    proved require kept_verdicts_are_true

    credit_is_kept = discoveries.all_old_rows(before.discoveries, _ => false)
    kept_credit_is_kept = tx.keeps_rule("a discovery is never changed or removed", credit_is_kept)
    proved require kept_credit_is_kept

    discoveries_are_earned = discoveries.all_changes(
      before.discoveries,
      ((_, asteroid), _, new_row) => {
        made = new_row else return true
        made.player == tx.user_id
          and made.track.detections.size >= 3
          and made.track.detections.all(it => it.source == :asteroid(asteroid))
      },
    )

    kept_discoveries_are_earned = tx.keeps_rule(
      "a discovery is its claimant's, and has three nights of its asteroid",
      discoveries_are_earned,
    )
    proved require kept_discoveries_are_earned

    // This one is only proved. A test would work out whole nights of the sky while writers wait.
    if not tx.skips_proof {
      proved require if before.has_real_dots() { after.has_real_dots() }
    }
  }
}

// Each link's dots are really in its sky, and each discovery's were really made by its asteroid.
pub spec fn State.has_real_dots(self) -> Bool { @has_real_links() and @has_real_discoveries() }

spec fn State.has_real_links(self) -> Bool {
  every player: Text, sky_id: Text, id: Text {
    if @links.row((player, sky_id, id)) is some(link) {
      @skies.row(sky_id) is some(sky) and every it in link.track.detections { sky.heavens.has(it) }
    }
  }
}

spec fn State.has_real_discoveries(self) -> Bool {
  every sky_id: Text, asteroid: Int {
    if @discoveries.row((sky_id, asteroid)) is some(made) {
      @skies.row(sky_id) is some(sky) and sky.heavens.asteroid_made(asteroid, made.track.detections)
    }
  }
}

pub proof fn new_state_has_real_dots() { claim State {}.has_real_dots() }

// One dot never supports two confirmed objects. This doesn't rest on the unique index.
pub proof fn no_dot_is_shared(state: State, sky_id: Text, first: Int, second: Int) {
  require state.has_real_dots(), first != second
  claim if state.discoveries.row((sky_id, first)) is some(one)
      and state.discoveries.row((sky_id, second)) is some(other) {
    every a in one.track.detections, b in other.track.detections { a.dot.id != b.dot.id }
  }
}
