// The routes that sift a player's dots for them. They only read.
import format { Flat }
import json { Json }
import server/http { Request, SignedIn }
import server/verbs { Verbs }
import ./blinks { Mark, Marked }
import ./dots { Dot, Night }
import ./observing
import ./players
import ./state { database }

pub fn add_routes(edit router: http.Router<Text>) {
  router.read("GET /skies/:sky/nights/:night/blink", show_blink)
}

data MarkedView { dot: Flat<Dot>, mark: Mark, twin: Int? }
MarkedView is Json { writes_null = true }

fn view(marked: Marked) -> MarkedView {
  MarkedView { dot: Flat(marked.dot), mark: marked.mark, twin: marked.twin }
}

data Blink is Json { dots: List<MarkedView> }

fn show_blink(caller: SignedIn<Text>, request: Request, sky: Str, night: Night) -> Blink {
  database.read(request, state => {
    player = players.admit(state, caller.id, sky)
    if night > player.sky.nights_ended { fail observing.not_ended(night) }
    Blink { dots: blinks.blink(player.logbook(state), night).map(view) }
  })
}
