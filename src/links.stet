// The routes for proposing that some dots are one object, and for following them up.
import error
import json { Json }
import server/http { Request, Response, SignedIn }
import server/verbs { Verbs }
import ./dots { Dot, Night, max_nights }
import ./paging { Wanted }
import ./paths { Path }
import ./players
import ./referee
import ./searches { Search }
import ./sightings { Refusal }
import ./state { Link, Status, database }
import ./tracks { Track }
import ./withdrawals

pub fn add_routes(edit router: http.Router<Text>) {
  router.write("POST /skies/:sky/links", propose)
  router.read("GET /skies/:sky/links", list)
  router.read("GET /skies/:sky/links/:link", show)
  router.write("DELETE /skies/:sky/links/:link", withdraw)
  router.write("POST /skies/:sky/sweep", sweep)
}

data LinkView {
  id: Text,
  status: Text,
  object: Int?,
  dots: List<Dot>,
  path: Path,
  search: Search?,
  proposed_at: Moment,
}

LinkView is Json { writes_null = true }

// Returns the status's name, and its object's number if it has one.
fn describe(status: Status) -> (Text, Int?) {
  match status {
    :candidate => ("candidate", none)
    :refuted => ("refuted", none)
    :discovered(number) => ("discovered", number)
    :already_known(number) => ("already_known", number)
  }
}

// `night` is the one to predict for, if there is one.
fn view(id: Str, link: Link, night: Night?) -> LinkView {
  (status, object) = describe(link.status)
  LinkView {
    id,
    status,
    object,
    dots: link.track.dots(),
    path: link.track.path,
    search: if link.status is :refuted {
      none
    } else {
      night.map(it => searches.for_night(link.track, it))
    },
    proposed_at: link.proposed_at,
  }
}

pub proof fn view_hides_sources(id: Text, link: Link, track: Track, night: Night?) {
  require tracks.look_alike(link.track, track)
  claim if view(id, link, night) returns one {
    if view(id, Link { ..link, track }, night) returns other { one == other }
  }
}

type DotIds = List<Int> where it.size <= max_nights, "can have only one dot for each night"
data Proposal is Json { dots: DotIds }

fn propose(caller: SignedIn<Text>, request: Request, sky: Str, proposal: Proposal) -> Response {
  // What's judged and saved is the dots that were sent, in the sky that was named.
  claim before referee.record(_, player, _, sighting, _) {
    player.sky_id == sky and any sightings.find(_, viewer, ids) returned found {
      found == sighting and ids == proposal.dots and viewer.id == caller.id and viewer.sky_id == sky
    }
  }

  // A night that has ended never changes, so this slow part needn't hold up other writers.
  sighting = database.read(request, state => {
    player = players.admit(state, caller.id, sky)
    sightings.find(state, player, proposal.dots) catch refusal { fail explain(refusal) }
  })

  database.write(request, caller, (state, tx) => {
    player = players.admit(state, tx.user_id, sky)
    name = error.found(tx.members.get(tx.user_id)).name
    saved = referee.record(edit state, player, name, sighting, tx.now)
    http.json_of(
      if saved.is_new { 201 } else { 200 },
      view(saved.id, saved.link, player.sky.tonight()),
    )
  })
}

fn explain(refusal: Refusal) -> error.Error {
  match refusal {
    :unknown_dot(id) => error.new(422, "dot {id} isn't in your exposures", code: "unknown_dot")
    :misfit(:too_few_dots) => error.new(422, "a link needs at least two dots", code: "too_few_dots")
    :misfit(:same_night) =>
      error.new(422, "each dot must be from a different night", code: "same_night")
    :misfit(:no_path) =>
      error.new(422, "no path is within tolerance of these dots", code: "no_path")
  }
}

data Links { links: List<LinkView>, next: Text? }
Links is Json { writes_null = true }

fn list(caller: SignedIn<Text>, request: Request, sky: Str, wanted: Wanted) -> Links {
  database.read(request, state => {
    player = players.admit(state, caller.id, sky)
    rows = player.links(state).reversed()
    page = rows.page(
      wanted.from,
      wanted.limit,
      ((_, _, id), link) => view(id, link, player.sky.tonight()),
    )
    Links { links: page.items, next: page.next }
  })
}

// A night in the past helps to find the object among dots that the player already has.
data ForNight is http.Query { night: Night? }

fn show(
  caller: SignedIn<Text>,
  request: Request,
  sky: Str,
  link: Str,
  wanted: ForNight,
) -> LinkView {
  database.read(request, state => {
    player = players.admit(state, caller.id, sky)
    view(link, player.link(state, link), wanted.night else player.sky.tonight())
  })
}

fn withdraw(caller: SignedIn<Text>, request: Request, sky: Str, link: Str) -> Response {
  database.write(request, caller, (state, tx) => {
    withdrawals.withdraw(edit state, players.admit(state, tx.user_id, sky), link)
    http.empty(204)
  })
}

data SweptLink is Json { status: Text, dots: List<Int> }
data Swept is Json { removed: Int, links: List<SweptLink> }

fn view_swept(link: Link) -> SweptLink {
  (status, _) = describe(link.status)
  SweptLink { status, dots: link.track.dots().map(dot => dot.id) }
}

pub proof fn swept_view_hides_sources(link: Link, track: Track) {
  require tracks.look_alike(link.track, track)
  claim view_swept(link) == view_swept(Link { ..link, track })
}

fn sweep(caller: SignedIn<Text>, request: Request, sky: Str) -> Response {
  // The searches are worked out in the write, since a link that's dead tonight may not be tomorrow.
  database.write(request, caller, (state, tx) => {
    removed = withdrawals.sweep(edit state, players.admit(state, tx.user_id, sky))
    http.json_of(200, Swept { removed: removed.size, links: removed.map(view_swept) })
  })
}
