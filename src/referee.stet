// Settles a proposed track, and awards the discovery if it's the first complete claim.
import codec
import error
import ./dots { Dot }
import ./players { Player }
import ./sightings { Sighting }
import ./state { Discovery, Link, LinkKey, Refutation, Sky, State, Status }
import ./tracks { Track, nights_for_discovery }

// A claim's verdict comes from the hidden sky, so without a limit it would pay to guess.
pub const max_refuted = 3

// Once the season is over, no night's end will forgive a refuted claim, so it lapses after this.
const lapse_time = 24h

// For one player in one sky. Lapsed claims aren't counted, or a player who went on guessing after
// the season would in time have no room to claim.
const max_links = 2_000

// A link's id starts with a count of this many hex digits. Saved ids depend on it.
const count_digits = 14

pub data Recorded { id: Text, link: Link, is_new: Bool }

// Saves the track as one of the player's links, unless they have proposed those very dots before.
pub fn record(
  edit state: State,
  player: Player,
  name: Str,
  sighting: Sighting,
  now: Moment,
) -> Recorded {
  require sighting.heavens == player.sky.heavens

  // What it returns is one of the player's saved links, and has this very track.
  claim if succeeds {
    result.link.track == sighting.track
      and state.links.row((player.id, player.sky_id, result.id)) == result.link
  }

  // Only a limit refuses a link, and the dots aren't compared with the sky until that has passed.
  claim if fails { check_limits failed _ }
  claim before Track.finding(_) {
    check_limits(_, _, player.sky, now, sighting.track.dots()) returned _
  }

  // After the season, waiting is always enough. Once my refuted claims are 24 hours old, only
  // having 2,000 other links can stop me, however many of them there were.
  spec had = (old state).links.all().under((player.id, player.sky_id)).to_list()
  spec gone = (old state).withdrawn.all().under((player.id, player.sky_id)).values()
  spec nights = player.sky.heavens.nights
  claim if player.sky.nights_ended == nights
      and had.all(((_, it)) => not is_refuted_late(it, nights) or now - it.proposed_at >= 24h)
      and gone.all(it => it.nights_ended != nights or now - it.proposed_at >= 24h)
      and had.count(((_, it)) => not is_refuted_late(it, nights)) < 2_000 {
    succeeds
  }

  // Nor does guessing pay then. No 24 hours that I get a new verdict in already have three of my
  // refuted claims, whatever the clock has done, and whichever of them I have withdrawn.
  claim every from: Moment {
    if player.sky.nights_ended == nights
        and succeeds
        and result.is_new
        and result.link.status is not :candidate
        and 0s <= now - from < 24h {
      had.count(((_, it)) => is_refuted_late(it, nights) and 0s <= it.proposed_at - from < 24h)
          + gone.count(it => it.nights_ended == nights and 0s <= it.proposed_at - from < 24h)
        < 3
    }
  } by {
    prove had.count(((_, it)) => is_refuted_late(it, nights) and 0s <= it.proposed_at - from < 24h)
      <= had.count(((_, it)) => is_refuted_late(it, nights) and now - it.proposed_at < 24h)
    prove gone.count(it => it.nights_ended == nights and 0s <= it.proposed_at - from < 24h)
      <= gone.count(it => it.nights_ended == nights and now - it.proposed_at < 24h)
  }

  // However long my list is, only my refuted claims can stop me from completing a candidate.
  spec ended = player.sky.nights_ended
  claim if completes_one(sighting.track.dots(), had)
      and had.count(((_, it)) => it.status is :refuted and it.nights_ended == ended)
          + gone.count(it => it.nights_ended == ended)
        < 3 {
    succeeds
  }

  track = sighting.track
  mine = player.links(state).to_list()
  prove mine.all((((owner, _, _), _)) => owner == player.id)
  if mine.first_where(((_, link)) => link.track == track) is some(((_, _, id), link)) {
    prove state.links.row((player.id, player.sky_id, id)) == link
    return Recorded { id, link, is_new: false }
  }

  // This comes before the verdict, so that a refusal says nothing about the dots.
  withdrawn = player.withdrawn(state)
  proposed = track.dots()
  check_limits(mine, withdrawn, player.sky, now, proposed)
  status = settle(edit state, player, name, track, now)
  if status is :discovered(_) | :already_known(_) {
    for (key, earlier) in mine {
      if completes(proposed, earlier) { state.links.remove(key) }
    }
  }

  link = Link { track, status, proposed_at: now, nights_ended: player.sky.nights_ended }
  id = next_id(mine)
  state.links.insert(player.link_key(id), link)
  Recorded { id, link, is_new: true }
}

// Whether the link is a claim that was refuted after a season of this many nights.
spec fn is_refuted_late(link: Link, nights: Int) -> Bool {
  link.status is :refuted and link.nights_ended == nights
}

// `mine` is the links that the player has in this sky, and `withdrawn` is what's left of their
// other refuted claims there. It's given just the proposed dots, and not what they really are.
fn check_limits(
  mine: [(LinkKey, Link)],
  withdrawn: [Refutation],
  sky: Sky,
  now: Moment,
  proposed: [Dot],
) {
  claim fails
    == (lacks_room(mine, sky, now, proposed)
      or (proposed.size >= 3 and tries_used(mine, withdrawn, sky, now) >= 3))

  check_room(mine, sky, now, proposed)
  if proposed.size >= nights_for_discovery { check_tries(mine, withdrawn, sky, now) }
}

// The limit on links.
fn check_room(mine: [(LinkKey, Link)], sky: Sky, now: Moment, proposed: [Dot]) {
  claim fails == lacks_room(mine, sky, now, proposed)

  in_use =
    mine.count(((_, link)) => not (link.refutation() is some(it) and has_lapsed(it, sky, now)))
  if in_use < max_links { return }

  // A claim that completes a candidate gets in even if it will be refuted, and so replace nothing.
  // Refusing just that kind would give a verdict for free.
  if mine.any(((_, link)) => completes(proposed, link)) { return }
  fail error.conflict("withdraw some of your links first", code: "too_many_links")
}

fn completes(proposed: [Dot], link: Link) -> Bool {
  proposed.size >= nights_for_discovery
    and link.status is :candidate
    and link.track.detections.all(it => proposed.has(it.dot))
}

// The claims' own definition of when the limit on links refuses these dots.
spec fn lacks_room(mine: [(LinkKey, Link)], sky: Sky, now: Moment, proposed: [Dot]) -> Bool {
  nights = sky.heavens.nights
  kept = mine.count(((_, it)) => not is_refuted_late(it, nights) or now - it.proposed_at < 24h)
  kept >= 2_000 and not completes_one(proposed, mine)
}

// The claims' own definition of a claim that includes both dots of one of the player's candidates.
spec fn completes_one(dots: [Dot], mine: [(LinkKey, Link)]) -> Bool {
  dots.size >= 3 and mine.any(((_, link)) => {
    link.status is :candidate and link.track.detections.all(it => dots.has(it.dot))
  })
}

// The limit on refuted claims.
fn check_tries(mine: [(LinkKey, Link)], withdrawn: [Refutation], sky: Sky, now: Moment) {
  claim fails == (tries_used(mine, withdrawn, sky, now) >= 3)

  refuted = refutations_that_count(mine, withdrawn, sky, now)
  if refuted.size < max_refuted { return }
  fail error.conflict(explain_wait(refuted, sky), code: "too_many_refuted")
}

fn explain_wait(refuted: [Refutation], sky: Sky) -> error.Sentence {
  require refuted.size >= max_refuted

  if sky.tonight() is not none {
    return "{refuted.size} of your claims were refuted since the last night ended"
  }

  // If the clock was set back, there may be more than the limit, and in any order.
  times = refuted.map(it => it.proposed_at).sorted()
  free_at = times[times.size - max_refuted] + lapse_time
  "{refuted.size} of your claims were refuted lately, so you can claim again from {free_at}"
}

fn refutations_that_count(
  mine: [(LinkKey, Link)],
  withdrawn: [Refutation],
  sky: Sky,
  now: Moment,
) -> List<Refutation> {
  claim result.size == tries_used(mine, withdrawn, sky, now)

  listed = mine.filter_map(((_, link)) => link.refutation())
  prove listed.count(it => still_counts(it, sky, now))
    == mine.count(((_, link)) => link.refutation() is some(it) and still_counts(it, sky, now))
  (listed + withdrawn).filter(it => still_counts(it, sky, now))
}

fn still_counts(refutation: Refutation, sky: Sky, now: Moment) -> Bool {
  refutation.nights_ended == sky.nights_ended and not has_lapsed(refutation, sky, now)
}

// A claim that's dated after `now` hasn't lapsed, or setting the clock back would give more
// guesses.
fn has_lapsed(refutation: Refutation, sky: Sky, now: Moment) -> Bool {
  refutation.nights_ended == sky.heavens.nights and now - refutation.proposed_at >= lapse_time
}

// The claims' own count of the refuted claims that are held against a player.
spec fn tries_used(mine: [(LinkKey, Link)], withdrawn: [Refutation], sky: Sky, now: Moment) -> Int {
  nights = sky.heavens.nights
  if sky.nights_ended < nights {
    mine.count(((_, it)) => it.status is :refuted and it.nights_ended == sky.nights_ended)
      + withdrawn.count(it => it.nights_ended == sky.nights_ended)
  } else {
    mine.count(((_, it)) => is_refuted_late(it, nights) and now - it.proposed_at < 24h)
      + withdrawn.count(it => it.nights_ended == nights and now - it.proposed_at < 24h)
  }
}

// Changes are saved one at a time, so "earlier" is the order in which they get here. No clock is
// compared, and there can't be a tie.
fn settle(edit state: State, player: Player, name: Str, track: Track, now: Moment) -> Status {
  // The first complete claim to an asteroid is credited to its player, and a later one isn't.
  claim if track.finding() is :asteroid(asteroid) {
    if (old state).discoveries.row((player.sky_id, asteroid)) is some(earlier) {
      result == :already_known(earlier.number)
        and state.discoveries.row((player.sky_id, asteroid)) == earlier
    } else {
      state.discoveries.row((player.sky_id, asteroid)) is some(made)
        and made.player == player.id
        and made.track == track
        and made.number == (old state).discoveries.count_in(:under(player.sky_id)) + 1
        and result == :discovered(made.number)
    }
  }

  claim (result is :candidate) == (track.detections.size < 3)
  claim if result is not :discovered(_) { identical(state, old state) }

  match track.finding() {
    :incomplete => :candidate
    :not_one_asteroid => :refuted
    :asteroid(asteroid) => {
      key = (player.sky_id, asteroid)
      if state.discoveries.get(key) is some(earlier) { return :already_known(earlier.number) }
      number = state.discoveries.count_under(player.sky_id) + 1
      discovery = Discovery { number, player: player.id, player_name: name, track, claimed_at: now }
      state.discoveries.insert(key, discovery)
      :discovered(number)
    }
  }
}

// Returns an id that sorts after those of `mine`, so that the newest link is listed first. It
// counts only this player's links, and ends at random so that a withdrawn link's id isn't given out
// again.
fn next_id(mine: [(LinkKey, Link)]) -> Text {
  var count = 0
  if mine.last() is some(((_, _, latest), _)) {
    count = latest.first_bytes(count_digits).parse_digits(16) else panic("an id starts in hex")
  }

  (count + 1).hex(count_digits) + codec.hex(Random.bytes(9))
}
