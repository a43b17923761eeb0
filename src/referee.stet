// Settles a proposed track, and awards the discovery if it's the first complete claim.
import server/saved_state { Tx }
import ./players { Player }
import ./state { Discovery, Link, State, Status }
import ./tracks { Track }

// Saves the track as one of the player's links, and returns that with its id.
pub fn record(
  edit state: State,
  edit tx: Tx,
  player: Player,
  name: Str,
  track: Track,
) -> (Text, Link) {
  status = settle(edit state, player, name, track, tx.now)
  link = Link { track, status, proposed_at: tx.now }
  id = tx.new_id()
  state.links.insert(player.link_key(id), link)
  (id, link)
}

// Changes are saved one at a time, so "earlier" is the order in which they get here. No clock is
// compared, and there can't be a tie.
fn settle(edit state: State, player: Player, name: Str, track: Track, now: Moment) -> Status {
  // The first complete claim to an asteroid is credited to its player, and a later one isn't.
  claim if track.finding() is :asteroid(asteroid) {
    if (old state).discoveries.row((player.sky_id, asteroid)) is some(earlier) {
      result == :already_known(earlier.number)
        and state.discoveries.row((player.sky_id, asteroid)) == earlier
    } else {
      state.discoveries.row((player.sky_id, asteroid)) is some(made)
        and made.player == player.id
        and made.track == track
        and result == :discovered(made.number)
    }
  }

  claim if result is not :discovered(_) { identical(state, old state) }

  match track.finding() {
    :incomplete => :candidate
    :not_one_asteroid => :refuted
    :asteroid(asteroid) => {
      key = (player.sky_id, asteroid)
      if state.discoveries.get(key) is some(earlier) { return :already_known(earlier.number) }
      number = state.discoveries.count_under(player.sky_id) + 1
      discovery = Discovery { number, player: player.id, player_name: name, track, claimed_at: now }
      state.discoveries.insert(key, discovery)
      :discovered(number)
    }
  }
}
