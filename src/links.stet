// The routes for proposing that some dots are one object.
import error
import json { Json }
import server/http { Created, Reply, Request, Response, SignedIn }
import server/verbs { Verbs }
import ./dots { Dot, max_nights }
import ./paths { Path }
import ./players { Player }
import ./referee
import ./state { Link, State, database }
import ./tracks { Track }

pub fn add_routes(edit router: http.Router<Text>) {
  router.write("POST /skies/:sky/links", propose)
}

data LinkView {
  id: Text,
  status: Text,
  object: Int?,
  dots: List<Dot>,
  path: Path,
  proposed_at: Moment,
}

LinkView is Json { writes_null = true }

fn view(id: Str, link: Link) -> LinkView {
  (status, object): (Str, Int?) = match link.status {
    :candidate => ("candidate", none)
    :refuted => ("refuted", none)
    :discovered(number) => ("discovered", number)
    :already_known(number) => ("already_known", number)
  }

  LinkView {
    id,
    status,
    object,
    dots: link.track.dots(),
    path: link.track.path,
    proposed_at: link.proposed_at,
  }
}

type DotIds = List<Int> where it.size <= max_nights, "can have only one dot for each night"
data Proposal is Json { dots: DotIds }

fn propose(caller: SignedIn<Text>, request: Request, sky: Str, proposal: Proposal) -> Response {
  // A night that has ended never changes, so this slow part needn't hold up other writers.
  track = database.read(request, state => {
    track_of(state, players.admit(state, caller.id, sky), proposal.dots)
  })

  database.write(request, caller, (state, tx) => {
    player = players.admit(state, tx.user_id, sky)
    name = error.found(tx.members.get(tx.user_id)).name
    (id, link) = referee.record(edit state, edit tx, player, name, track)
    Created(view(id, link)).respond()
  })
}

fn track_of(state: State, player: Player, dot_ids: [Int]) -> Track {
  detections = dot_ids.sorted().map(id => {
    player.detection(state, id)
      else fail error.new(422, "dot {id} isn't in your exposures", code: "unknown_dot")
  })

  Track.fit(detections) catch misfit {
    fail match misfit {
      :too_few_dots => error.new(422, "a link needs at least two dots", code: "too_few_dots")
      :same_night => error.new(422, "each dot must be from a different night", code: "same_night")
      :no_path => error.new(422, "no path is within tolerance of these dots", code: "no_path")
    }
  }
}
