// Takes links off a player's list.
import error
import ./dots { Coordinate }
import ./heavens { Pointing }
import ./players { Player }
import ./searches { Search }
import ./state { Link, Sky, State }
import ./tracks { Track }

pub fn withdraw(edit state: State, player: Player, link_id: Str) {
  spec named = player.link_key(link_id)
  claim succeeds == ((old state).links.row(named) is some(had) and had.status is not :discovered(_))
  claim if succeeds { state.links.row(named) is none }
  claim state.links.differs_only_at((old state).links, named)
  claim identical(state.discoveries, (old state).discoveries)

  key = player.link_key(link_id)
  link = error.found(state.links.get(key))
  if not link.status.can_be_withdrawn() {
    fail error.conflict("a credited link can't be withdrawn", code: "final")
  }

  remove(edit state, key, link)
}

// Withdraws all of the player's dead links, and returns them, newest first.
pub fn sweep(edit state: State, player: Player) -> List<Link> {
  // Just this player's dead links in this sky go, and every other link is as it was.
  claim every owner: Text, sky_id: Text, id: Text {
    had = (old state).links.row((owner, sky_id, id))
    if owner == player.id
        and sky_id == player.sky_id
        and had is some(link)
        and is_dead(link, player.sky) {
      state.links.row((owner, sky_id, id)) is none
    } else {
      state.links.row((owner, sky_id, id)) == had
    }
  }

  // No link goes without a trace, and only one that went is reported.
  claim every key: (Text, Text, Text) {
    if (old state).links.row(key) is some(link) and state.links.row(key) is none {
      result.has(link)
    }
  }

  claim every link in result {
    any key: (Text, Text, Text) {
      (old state).links.row(key) == link and state.links.row(key) is none
    }
  }

  claim identical(state.discoveries, (old state).discoveries)

  mine = state.links.all().under((player.id, player.sky_id)).to_list()
  dead = mine.filter(((_, link)) => is_dead(link, player.sky))
  prove every row in dead {
    row.0.0 == player.id and row.0.1 == player.sky_id and state.links.row(row.0) == row.1
  }

  for done, (key, link) in dead {
    invariant every other: (Text, Text, Text) {
      if dead[..done].any(it => it.0 == other) {
        state.links.row(other) is none
      } else {
        state.links.row(other) == (old state).links.row(other)
      }
    }

    remove(edit state, key, link)
  }

  dead.map(((_, link)) => link).reversed()
}

fn is_dead(link: Link, sky: Sky) -> Bool {
  claim if link.status is :candidate and sky.nights_ended < sky.heavens.nights {
    if searches.for_night(link.track, sky.nights_ended + 1) returns area {
      result == not fits_one_field(area)
    }
  } else {
    result == (link.status is :refuted)
  }

  // So I never lose a candidate that one pointing could follow up tonight.
  claim every pointing: Pointing {
    if link.status is :candidate and sky.nights_ended < sky.heavens.nights {
      if searches.for_night(link.track, sky.nights_ended + 1) returns area {
        if follows_up(pointing, area) { not result }
      }
    }
  } by {
    prove every area: Search {
      if follows_up(pointing, area) { fits_one_field(area) }
    } by {
      covers_corners(pointing, area)
    }
  }

  match link.status {
    :refuted => true
    :discovered(_) | :already_known(_) => false
    :candidate => {
      // After the season, it may still be completed from dots that the player already has.
      tonight = sky.tonight() else return false
      search = searches.for_night(link.track, tonight)
      search.too_vague or search.aim is none
    }
  }
}

// Whether some of the area is in the sky, and that part is no wider or taller than a pointing.
spec fn fits_one_field(area: Search) -> Bool {
  0 <= min(area.x.high, 4_999) - max(area.x.low, 0) <= 500
    and 0 <= min(area.y.high, 4_999) - max(area.y.low, 0) <= 500
}

// Whether some of the area is in the sky, and the pointing covers all of that.
spec fn follows_up(pointing: Pointing, area: Search) -> Bool {
  (any x: Coordinate, y: Coordinate { is_inside(area, x, y) })
    and every x: Coordinate, y: Coordinate {
      if is_inside(area, x, y) {
        -250 <= x - pointing.x <= 250 and -250 <= y - pointing.y <= 250
      }
    }
}

spec fn is_inside(area: Search, x: Int, y: Int) -> Bool {
  area.x.low <= x <= area.x.high and area.y.low <= y <= area.y.high
}

proof fn covers_corners(pointing: Pointing, area: Search) {
  require follows_up(pointing, area)
  claim fits_one_field(area)

  // The pointing has to cover these two opposite corners of the part that's in the sky.
  prove is_inside(area, max(area.x.low, 0), max(area.y.low, 0))
  prove is_inside(area, min(area.x.high, 4_999), min(area.y.high, 4_999))
}

// What a sweep takes tells a player nothing about what their dots really are.
pub proof fn sweep_hides_sources(link: Link, track: Track, sky: Sky) {
  require tracks.look_alike(link.track, track)
  claim if is_dead(link, sky) returns one {
    if is_dead(Link { ..link, track }, sky) returns other { one == other }
  }
}

// A refuted claim goes on counting against its player, or withdrawing it would buy another guess.
fn remove(edit state: State, key: (Text, Text, Text), link: Link) {
  state.links.remove(key)
  if link.refutation() is some(refutation) { state.withdrawn.insert(key, refutation) }
}
