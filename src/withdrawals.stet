// Takes links off a player's list.
import error
import ./players { Player }
import ./state { Link, State }

pub fn withdraw(edit state: State, player: Player, link_id: Str) {
  key = player.link_key(link_id)
  link = error.found(state.links.get(key))
  if not link.status.can_be_withdrawn() {
    fail error.conflict("a credited link can't be withdrawn", code: "final")
  }

  remove(edit state, key, link)
}

// A refuted claim goes on counting against its player, or withdrawing it would buy another guess.
fn remove(edit state: State, key: (Text, Text, Text), link: Link) {
  state.links.remove(key)
  if link.refutation() is some(refutation) { state.withdrawn.insert(key, refutation) }
}
