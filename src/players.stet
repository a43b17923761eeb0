// Who may play in a sky, and what they have been shown there.
import error
import server/store
import ./dots { Dot, Night }
import ./heavens { Detection, Exposure, Pointing, is_visible }
import ./logbooks { Field, Logbook }
import ./state { Link, LinkKey, Refutation, Sky, State }

// A member who may play in this sky. Handlers reach a player's own rows through one of these.
pub check Player { pub readonly id: Text, pub readonly sky_id: Text, pub readonly sky: Sky }

pub fn admit(state: State, member_id: Str, sky_id: Str) -> Player {
  sky = error.found(state.skies.get(sky_id))
  if not sky.is_open_to(member_id) {
    fail error.forbidden("you chose this sky's seed, so you can't play in it", code: "knows_seed")
  }

  Player { id: member_id, sky_id, sky }
}

pub fn Player.queue_key(self, night: Night) -> (Text, Text, Int) { (@id, @sky_id, night) }

pub fn Player.link_key(self, link_id: Str) -> LinkKey { (@id, @sky_id, link_id) }

// Fails with 404 unless the player has this link in this sky.
pub fn Player.link(self, state: State, link_id: Str) -> Link {
  error.found(state.links.get(@link_key(link_id)))
}

// Walks the player's links in this sky, oldest first.
pub inline fn Player.links(self, state: State) -> store.Iter<LinkKey, Link, store.InMemory> {
  from state

  state.links.all().under((@id, @sky_id))
}

// Returns what's left of the refuted links that the player has withdrawn or swept in this sky.
pub fn Player.withdrawn(self, state: State) -> List<Refutation> {
  state.withdrawn.all().under((@id, @sky_id)).values()
}

pub fn Player.pointings(self, state: State, night: Night) -> List<Pointing> {
  state.queues.get(@queue_key(night))?.pointings else []
}

// Returns none until the night has ended.
pub fn Player.exposures(self, state: State, night: Night) -> List<Exposure>? {
  claim (result is none) == (night > @sky.nights_ended)

  // They show just the dots of this night that the player has seen.
  claim if result is some(exposures) {
    every exposure in exposures, it in exposure.detections { @has_seen(state, it) }
  }

  claim every it: Detection {
    if it.dot.night == night and @has_seen(state, it) {
      result is some(exposures) and exposures.any(exposure => exposure.detections.has(it))
    }
  }

  if night > @sky.nights_ended { return none }
  @sky.heavens.expose(night, @pointings(state, night))
}

// Whether this is a real dot of a night that has ended, and was visible in one of the player's own
// pointings for that night.
pub spec fn Player.has_seen(self, state: State, detection: Detection) -> Bool {
  (dot, sky) = (detection.dot, @sky.heavens)
  sky.has(detection)
    and dot.night <= @sky.nights_ended
    and state.queues.row((@id, @sky_id, dot.night)) is some(queue)
    and any pointing in queue.pointings {
      is_visible(dot, pointing, sky.cloud(dot.night, pointing))
    }
}

// Returns none unless one of the player's own exposures shows this dot.
pub fn Player.detection(self, state: State, dot_id: Int) -> Detection? {
  claim if result is some(found) { found.dot.id == dot_id and @has_seen(state, found) }
  claim every it: Detection {
    if it.dot.id == dot_id and @has_seen(state, it) { result == it }
  }

  for exposure in try @exposures(state, try heavens.night_of(dot_id)) {
    if exposure.detections.first_where(it => it.dot.id == dot_id) is some(found) { return found }
  }

  none
}

// Whether this is one of the player's own pointings on a night that has ended, with its real limit.
pub spec fn Player.has_exposed(self, state: State, field: Field) -> Bool {
  field.night <= @sky.nights_ended
    and state.queues.row((@id, @sky_id, field.night)) is some(queue)
    and queue.pointings.has(field.pointing)
    and field.limit == @sky.heavens.cloud(field.night, field.pointing).limit()
}

// Returns what the player's exposures have shown, on all the nights that have ended.
pub fn Player.logbook(self, state: State) -> Logbook {
  // It has just the dots that the player has seen, each once, and just the fields that they
  // exposed.
  claim every it: Detection {
    if @has_seen(state, it) { result.dots.has(it.dot) }
  }

  claim every dot in result.dots {
    any it: Detection { it.dot == dot and @has_seen(state, it) }
  }

  claim every i in 0..result.dots.size, j in 0..i { result.dots[i] != result.dots[j] }
  claim every field: Field { result.fields.has(field) == @has_exposed(state, field) }

  var fields = List<Field>(), seen = Set<Dot>()
  for night in 1..@sky.nights_ended + 1 {
    invariant every it: Detection {
      if it.dot.night < night and @has_seen(state, it) { seen.has(it.dot) }
    }

    invariant every dot in seen {
      any it: Detection { it.dot == dot and @has_seen(state, it) }
    }

    invariant every field: Field {
      if field.night < night and @has_exposed(state, field) { fields.has(field) }
    }

    exposures = @exposures(state, night) else panic("the night has ended")
    spec before = seen
    spec earlier = fields
    for at, exposure in exposures {
      invariant every field in earlier { fields.has(field) }
      invariant every i in 0..at {
        fields.has(Field {
          night,
          pointing: exposures[i].pointing,
          limit: exposures[i].cloud.limit(),
        })
      }

      invariant every dot in before { seen.has(dot) }
      invariant every i in 0..at, it in exposures[i].detections { seen.has(it.dot) }
      invariant every dot in seen {
        any it: Detection { it.dot == dot and @has_seen(state, it) }
      }

      invariant every field in fields { @has_exposed(state, field) }

      fields.push(Field { night, pointing: exposure.pointing, limit: exposure.cloud.limit() })
      seen.extend(exposure.detections.map(it => it.dot))
    }
  }

  Logbook { fields, dots: seen.into_list() }
}
