// Takes links off a player's list.
import error
import ./players { Player }
import ./searches
import ./state { Link, Sky, State }

pub fn withdraw(edit state: State, player: Player, link_id: Str) {
  key = player.link_key(link_id)
  link = error.found(state.links.get(key))
  if not link.status.can_be_withdrawn() {
    fail error.conflict("a credited link can't be withdrawn", code: "final")
  }

  remove(edit state, key, link)
}

// Withdraws all of the player's dead links, and returns how many there were.
pub fn sweep(edit state: State, player: Player) -> Int {
  mine = state.links.all().under((player.id, player.sky_id)).to_list()
  dead = mine.filter(((_, link)) => is_dead(link, player.sky))
  for (key, link) in dead { remove(edit state, key, link) }
  dead.size
}

fn is_dead(link: Link, sky: Sky) -> Bool {
  match link.status {
    :refuted => true
    :discovered(_) | :already_known(_) => false
    :candidate => {
      // After the season, it may still be completed from dots that the player already has.
      tonight = sky.tonight() else return false
      search = searches.for_night(link.track, tonight)
      search.too_vague or search.aim is none
    }
  }
}

// A refuted claim goes on counting against its player, or withdrawing it would buy another guess.
fn remove(edit state: State, key: (Text, Text, Text), link: Link) {
  state.links.remove(key)
  if link.refutation() is some(refutation) { state.withdrawn.insert(key, refutation) }
}
