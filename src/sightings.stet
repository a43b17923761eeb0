// Turns the ids that a player sends into a track of the dots that they have seen.
import ./dots { Dot }
import ./heavens { Detection, Heavens, nights_rise_with_ids }
import ./paths { Path }
import ./players { Player }
import ./state { State }
import ./tracks { Misfit, Track }

// A track, and the sky that it's from. It's made in a read and saved in a later write, so its claim
// is how the proofs of that write know that the dots are real.
pub type Sighting { pub readonly heavens: Heavens, pub readonly track: Track }
  claim every it in @track.detections { @heavens.has(it) }

pub type Refusal = unknown_dot(Int) | misfit(Misfit)

pub fn find(state: State, player: Player, dot_ids: [Int]) -> Sighting fails Refusal {
  // The track has just the dots whose ids were sent, and the player has seen them all.
  claim if succeeds {
    result.track.detections.map(it => it.dot.id) == dot_ids.sorted()
  }

  claim if succeeds {
    every it in result.track.detections { player.has_seen(state, it) }
  }

  // Two or more dots of one asteroid that the player has seen are never refused.
  claim every number: Int, sent: List<Detection> {
    if sent.size >= 2
        and sent.map(it => it.dot.id) == dot_ids.sorted()
        and every i in 1..sent.size { sent[i - 1] != sent[i] }
        and every it in sent {
          player.has_seen(state, it) and it.source == :asteroid(number)
        } {
      succeeds
    }
  }

  detections = look_up(state, player, dot_ids.sorted())
  prove every number: Int {
    if every it in detections { it.source == :asteroid(number) } {
      player.sky.heavens.asteroid_made(number, detections) and every i in 1..detections.size {
        if detections[i - 1] != detections[i] {
          detections[i - 1].dot.night < detections[i].dot.night
        }
      }
    }
  } by {
    nights_rise_with_ids(player.sky.heavens, number, detections)
  }

  track = Track.fit(detections) catch misfit { fail Refusal.misfit(misfit) }
  Sighting { heavens: player.sky.heavens, track }
}

fn look_up(state: State, player: Player, dot_ids: [Int]) -> List<Detection> fails Refusal {
  claim if dot_ids.first_where(id => player.detection(state, id) is none) is some(unknown) {
    fails :unknown_dot(id) and id == unknown
  } else {
    succeeds
      and result.size == dot_ids.size
      and every i, id in dot_ids { player.detection(state, id) == result[i] }
  }

  claim if succeeds { result.map(it => it.dot.id) == dot_ids }
  claim if succeeds {
    every it in result { player.has_seen(state, it) }
  }

  claim every sent: List<Detection> {
    if sent.map(it => it.dot.id) == dot_ids and every it in sent { player.has_seen(state, it) } {
      succeeds and result == sent
    }
  }

  var found = List<Detection>()
  for id in dot_ids {
    found.push(player.detection(state, id) else fail Refusal.unknown_dot(id))
  }

  found
}

// All that a player can learn from `find`.
type Outcome = fitted(List<Dot>, Path) | refused(Refusal)

fn outcome_of(state: State, player: Player, dot_ids: [Int]) -> Outcome {
  track = find(state, player, dot_ids).track catch refusal { return :refused(refusal) }
  :fitted(track.dots(), track.path)
}

// Take two games, whose seeds, sources and other players may differ in any way. If the ids name the
// same dots among those that the player was shown in each, they get the same path or refusal.
pub proof fn find_hides_the_sky(
  state: State,
  player: Player,
  other_state: State,
  other: Player,
  dot_ids: [Int],
) {
  require every id in dot_ids.sorted() {
    player.detection(state, id)?.dot == other.detection(other_state, id)?.dot
  }

  claim if outcome_of(state, player, dot_ids) returns first {
    if outcome_of(other_state, other, dot_ids) returns second { first == second }
  }

  ids = dot_ids.sorted()
  prove ids.first_where(id => player.detection(state, id) is none)
    == ids.first_where(id => other.detection(other_state, id) is none)
  if look_up(state, player, ids) returns a {
    if look_up(other_state, other, ids) returns b {
      prove a.size == b.size and every i in 0..a.size { a[i].dot == b[i].dot }
      prove a.map(it => it.dot) == b.map(it => it.dot)
      prove tracks.nights_rise(a) == tracks.nights_rise(b)
    }
  }
}
