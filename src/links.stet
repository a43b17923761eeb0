// The routes for proposing that some dots are one object, and for following them up.
import error
import json { Json }
import server/http { Request, Response, SignedIn }
import server/verbs { Verbs }
import ./dots { Dot, Night, max_nights }
import ./heavens { Detection }
import ./paging { Wanted }
import ./paths { Path }
import ./players { Player }
import ./referee
import ./searches { Search }
import ./state { Link, State, database }
import ./tracks { Track }

pub fn add_routes(edit router: http.Router<Text>) {
  router.write("POST /skies/:sky/links", propose)
  router.read("GET /skies/:sky/links", list)
  router.read("GET /skies/:sky/links/:link", show)
  router.write("DELETE /skies/:sky/links/:link", withdraw)
}

data LinkView {
  id: Text,
  status: Text,
  object: Int?,
  dots: List<Dot>,
  path: Path,
  search: Search?,
  proposed_at: Moment,
}

LinkView is Json { writes_null = true }

// `night` is the one to predict for, if there is one.
fn view(id: Str, link: Link, night: Night?) -> LinkView {
  (status, object): (Str, Int?) = match link.status {
    :candidate => ("candidate", none)
    :refuted => ("refuted", none)
    :discovered(number) => ("discovered", number)
    :already_known(number) => ("already_known", number)
  }

  LinkView {
    id,
    status,
    object,
    dots: link.track.dots(),
    path: link.track.path,
    search: if link.status is :refuted {
      none
    } else {
      night.map(it => searches.for_night(link.track, it))
    },
    proposed_at: link.proposed_at,
  }
}

type DotIds = List<Int> where it.size <= max_nights, "can have only one dot for each night"
data Proposal is Json { dots: DotIds }

fn propose(caller: SignedIn<Text>, request: Request, sky: Str, proposal: Proposal) -> Response {
  // What's judged and saved is the dots that were sent, in the sky that was named.
  claim before referee.record(_, _, player, _, track) {
    player.sky_id == sky
      and any track_of(_, _, ids) returned found { found == track and ids == proposal.dots }
  }

  // A night that has ended never changes, so this slow part needn't hold up other writers.
  track = database.read(request, state => {
    track_of(state, players.admit(state, caller.id, sky), proposal.dots)
  })

  database.write(request, caller, (state, tx) => {
    player = players.admit(state, tx.user_id, sky)
    name = error.found(tx.members.get(tx.user_id)).name
    saved = referee.record(edit state, edit tx, player, name, track)
    http.json_of(
      if saved.is_new { 201 } else { 200 },
      view(saved.id, saved.link, player.sky.tonight()),
    )
  })
}

fn track_of(state: State, player: Player, dot_ids: [Int]) -> Track {
  // The track has just the dots whose ids were sent, and the player has seen them all.
  claim if succeeds { result.detections.map(it => it.dot.id) == dot_ids.sorted() }
  claim if succeeds {
    every it in result.detections { player.has_seen(state, it) }
  }

  // Two or more dots of one asteroid that the player has seen are never refused.
  claim every number: Int, sent: List<Detection> {
    if sent.size >= 2
        and sent.map(it => it.dot.id) == dot_ids.sorted()
        and every i in 1..sent.size { sent[i - 1] != sent[i] }
        and every it in sent {
          player.has_seen(state, it) and it.source == :asteroid(number)
        } {
      succeeds
    }
  }

  detections = look_up(state, player, dot_ids.sorted())
  prove every number: Int {
    if every it in detections { it.source == :asteroid(number) } {
      player.sky.heavens.asteroid_made(number, detections)
    }
  }

  Track.fit(detections) catch misfit {
    fail match misfit {
      :too_few_dots => error.new(422, "a link needs at least two dots", code: "too_few_dots")
      :same_night => error.new(422, "each dot must be from a different night", code: "same_night")
      :no_path => error.new(422, "no path is within tolerance of these dots", code: "no_path")
    }
  }
}

fn look_up(state: State, player: Player, dot_ids: [Int]) -> List<Detection> {
  claim if succeeds { result.map(it => it.dot.id) == dot_ids }
  claim if succeeds {
    every it in result { player.has_seen(state, it) }
  }

  claim every sent: List<Detection> {
    if sent.map(it => it.dot.id) == dot_ids and every it in sent { player.has_seen(state, it) } {
      succeeds and result == sent
    }
  }

  var found = List<Detection>()
  for id in dot_ids {
    detection = player.detection(state, id)
      else fail error.new(422, "dot {id} isn't in your exposures", code: "unknown_dot")
    found.push(detection)
  }

  found
}

data Links { links: List<LinkView>, next: Text? }
Links is Json { writes_null = true }

fn list(caller: SignedIn<Text>, request: Request, sky: Str, wanted: Wanted) -> Links {
  database.read(request, state => {
    player = players.admit(state, caller.id, sky)
    rows = state.links.all().under((player.id, player.sky_id)).reversed()
    page = rows.page(
      wanted.from,
      wanted.limit,
      ((_, _, id), link) => view(id, link, player.sky.tonight()),
    )
    Links { links: page.items, next: page.next }
  })
}

// A night in the past helps to find the object among dots that the player already has.
data ForNight is http.Query { night: Night? }

fn show(
  caller: SignedIn<Text>,
  request: Request,
  sky: Str,
  link: Str,
  wanted: ForNight,
) -> LinkView {
  database.read(request, state => {
    player = players.admit(state, caller.id, sky)
    view(
      link,
      error.found(state.links.get(player.link_key(link))),
      wanted.night else player.sky.tonight(),
    )
  })
}

fn withdraw(caller: SignedIn<Text>, request: Request, sky: Str, link: Str) -> Response {
  database.write(request, caller, (state, tx) => {
    key = players.admit(state, tx.user_id, sky).link_key(link)
    if not error.found(state.links.get(key)).status.can_be_withdrawn() {
      fail error.conflict("a refuted or credited link can't be withdrawn", code: "final")
    }

    state.links.remove(key)
    http.empty(204)
  })
}
