// Turns the ids that a player sends into a track of the dots that they have seen.
import error
import ./heavens { Detection, Heavens, nights_rise_with_ids }
import ./players { Player }
import ./state { State }
import ./tracks { Track }

// A track, and the sky that it's from. It's made in a read and saved in a later write, so its claim
// is how the proofs of that write know that the dots are real.
pub type Sighting { pub readonly heavens: Heavens, pub readonly track: Track }
  claim every it in @track.detections { @heavens.has(it) }

pub fn find(state: State, player: Player, dot_ids: [Int]) -> Sighting {
  // The track has just the dots whose ids were sent, and the player has seen them all.
  claim if succeeds {
    result.track.detections.map(it => it.dot.id) == dot_ids.sorted()
  }

  claim if succeeds {
    every it in result.track.detections { player.has_seen(state, it) }
  }

  // Two or more dots of one asteroid that the player has seen are never refused.
  claim every number: Int, sent: List<Detection> {
    if sent.size >= 2
        and sent.map(it => it.dot.id) == dot_ids.sorted()
        and every i in 1..sent.size { sent[i - 1] != sent[i] }
        and every it in sent {
          player.has_seen(state, it) and it.source == :asteroid(number)
        } {
      succeeds
    }
  }

  detections = look_up(state, player, dot_ids.sorted())
  prove every i in 1..detections.size { detections[i - 1].dot.id <= detections[i].dot.id }
  prove every number: Int {
    if every it in detections { it.source == :asteroid(number) } {
      player.sky.heavens.asteroid_made(number, detections) and every i in 1..detections.size {
        if detections[i - 1] != detections[i] {
          detections[i - 1].dot.night < detections[i].dot.night
        }
      }
    }
  } by {
    nights_rise_with_ids(player.sky.heavens, number, detections)
  }

  track = Track.fit(detections) catch misfit {
    fail match misfit {
      :too_few_dots => error.new(422, "a link needs at least two dots", code: "too_few_dots")
      :same_night => error.new(422, "each dot must be from a different night", code: "same_night")
      :no_path => error.new(422, "no path is within tolerance of these dots", code: "no_path")
    }
  }

  Sighting { heavens: player.sky.heavens, track }
}

fn look_up(state: State, player: Player, dot_ids: [Int]) -> List<Detection> {
  claim if succeeds { result.map(it => it.dot.id) == dot_ids }
  claim if succeeds {
    every it in result { player.has_seen(state, it) }
  }

  claim every sent: List<Detection> {
    if sent.map(it => it.dot.id) == dot_ids and every it in sent { player.has_seen(state, it) } {
      succeeds and result == sent
    }
  }

  var found = List<Detection>()
  for id in dot_ids {
    detection = player.detection(state, id)
      else fail error.new(422, "dot {id} isn't in your exposures", code: "unknown_dot")
    found.push(detection)
  }

  found
}
