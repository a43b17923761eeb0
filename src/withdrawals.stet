// Takes links off a player's list.
import error
import ./heavens { Pointing }
import ./players { Player }
import ./searches { follows_up }
import ./state { Link, LinkKey, Sky, State }
import ./tracks { Track }

pub fn withdraw(edit state: State, player: Player, link_id: Str) {
  spec named = player.link_key(link_id)
  claim succeeds == ((old state).links.row(named) is some(had) and had.status is not :discovered(_))
  claim if succeeds { state.links.row(named) is none }
  claim state.links.differs_only_at((old state).links, named)
  claim identical(state.discoveries, (old state).discoveries)

  link = player.link(state, link_id)
  if not link.status.can_be_withdrawn() {
    fail error.conflict("a credited link can't be withdrawn", code: "final")
  }

  remove(edit state, player.link_key(link_id), link)
}

// Withdraws all of the player's dead links, and returns them, newest first.
pub fn sweep(edit state: State, player: Player) -> List<Link> {
  // Just this player's dead links in this sky go, and every other link is as it was.
  claim every owner: Text, sky_id: Text, id: Text {
    had = (old state).links.row((owner, sky_id, id))
    if owner == player.id
        and sky_id == player.sky_id
        and had is some(link)
        and is_dead(link, player.sky) {
      state.links.row((owner, sky_id, id)) is none
    } else {
      state.links.row((owner, sky_id, id)) == had
    }
  }

  // No link goes without a trace, and only one that went is reported.
  claim every key: LinkKey {
    if (old state).links.row(key) is some(link) and state.links.row(key) is none {
      result.has(link)
    }
  }

  claim every link in result {
    any key: LinkKey {
      (old state).links.row(key) == link and state.links.row(key) is none
    }
  }

  claim identical(state.discoveries, (old state).discoveries)

  mine = player.links(state).to_list()
  dead = mine.filter(((_, link)) => is_dead(link, player.sky))
  prove every row in dead {
    ((owner, sky_id, id), link) = row
    owner == player.id and sky_id == player.sky_id and state.links.row((owner, sky_id, id)) == link
  }

  for done, (key, link) in dead {
    invariant every other: LinkKey {
      if dead[..done].any(((gone, _)) => gone == other) {
        state.links.row(other) is none
      } else {
        state.links.row(other) == (old state).links.row(other)
      }
    }

    remove(edit state, key, link)
  }

  dead.map(((_, link)) => link).reversed()
}

fn is_dead(link: Link, sky: Sky) -> Bool {
  // I lose a candidate just if no pointing could follow it up tonight.
  claim if link.status is :candidate and sky.nights_ended < sky.heavens.nights {
    result == not any pointing: Pointing { follows_up(pointing, link.track, sky.nights_ended + 1) }
  } else {
    result == (link.status is :refuted)
  }

  match link.status {
    :refuted => true
    :discovered(_) | :already_known(_) => false
    :candidate => {
      // After the season, it may still be completed from dots that the player already has.
      tonight = sky.tonight() else return false
      search = searches.for_night(link.track, tonight)
      search.too_vague or search.aim is none
    }
  }
}

// What a sweep takes tells a player nothing about what their dots really are.
pub proof fn sweep_hides_sources(link: Link, track: Track, sky: Sky) {
  require tracks.look_alike(link.track, track)
  claim if is_dead(link, sky) returns one {
    if is_dead(Link { ..link, track }, sky) returns other { one == other }
  }
}

// A refuted claim goes on counting against its player, or withdrawing it would buy another guess.
fn remove(edit state: State, key: LinkKey, link: Link) {
  state.links.remove(key)
  if link.refutation() is some(refutation) { state.withdrawn.insert(key, refutation) }
}
