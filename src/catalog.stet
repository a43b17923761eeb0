// The routes that show every member a sky's discoveries, and who has made the most.
import error
import json { Json }
import server/http { Request, SignedIn }
import server/verbs { Verbs }
import ./dots { Dot }
import ./paging { PageSize }
import ./paths { Path }
import ./state { Discovery, database }
import ./tracks { Track }

pub fn add_routes(edit router: http.Router<Text>) {
  router.read("GET /skies/:sky/discoveries", list)
  router.read("GET /skies/:sky/scores", show_scores)
}

data DiscoveryView is Json {
  object: Int,
  player: Text,
  claimed_at: Moment,
  dots: List<Dot>,
  path: Path,
}

fn view(discovery: Discovery) -> DiscoveryView {
  DiscoveryView {
    object: discovery.number,
    player: discovery.player_name,
    claimed_at: discovery.claimed_at,
    dots: discovery.track.dots(),
    path: discovery.track.path,
  }
}

pub proof fn view_hides_sources(discovery: Discovery, track: Track) {
  require tracks.look_alike(discovery.track, track)
  claim view(discovery) == view(Discovery { ..discovery, track })
}

// A table's own cursor would show a row's key, which has the asteroid's hidden number. So this
// list's cursor is just the number of the last object on the page before.
data After is http.Query { from: Int?, limit: PageSize = 50 }

data Discoveries { discoveries: List<DiscoveryView>, next: Text? }
Discoveries is Json { writes_null = true }

fn list(_: SignedIn<Text>, request: Request, sky: Str, wanted: After) -> Discoveries {
  database.read(request, state => {
    _ = error.found(state.skies.get(sky))
    rows = state.discoveries.all_by(it => it.number).under(sky).after((sky, wanted.from else 0))
    found = rows.limit(wanted.limit + 1).values()
    next = if found.size > wanted.limit { some("{found[wanted.limit - 1].number}") } else { none }
    Discoveries { discoveries: found.first_items(wanted.limit).map(view), next }
  })
}

data Score is Json { player: Text, discoveries: Int = 0, latest_object: Int = 0 }
data Scores is Json { scores: List<Score> }

fn show_scores(_: SignedIn<Text>, request: Request, sky: Str) -> Scores {
  database.read(request, state => {
    _ = error.found(state.skies.get(sky))
    Scores { scores: rank(state.discoveries.all().under(sky).values()) }
  })
}

// Of players with equally many discoveries, the one who got there first is ahead.
fn rank(discoveries: [Discovery]) -> List<Score> {
  var scores = Map<Text, Score>()
  for discovery in discoveries {
    edit score = scores.get_or_insert(discovery.player, Score { player: discovery.player_name })
    score.discoveries += 1
    score.latest_object = max(score.latest_object, discovery.number)
  }

  scores.values().sorted_by(score => (-score.discoveries, score.latest_object))
}
