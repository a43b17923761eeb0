// The routes that sift a player's dots for them. They only read.
import error
import format { Flat }
import json { Json }
import server/http { Request, SignedIn }
import server/verbs { Verbs }
import ./blinks { Mark, Marked }
import ./dots { Dot, Night }
import ./heavens { Detection, star_comes_back }
import ./matches { Known, Match }
import ./observing
import ./players { Player }
import ./searches
import ./state { Sky, State, database }
import ./tracks { Track }

pub fn add_routes(edit router: http.Router<Text>) {
  router.read("GET /skies/:sky/nights/:night/blink", show_blink)
  router.read("GET /skies/:sky/links/:link/matches", show_matches)
}

data MarkedView { dot: Flat<Dot>, mark: Mark, twin: Int? }
MarkedView is Json { writes_null = true }

fn view(marked: Marked) -> MarkedView {
  MarkedView { dot: Flat(marked.dot), mark: marked.mark, twin: marked.twin }
}

// Without the option, an empty `?mark=` would be read as if it had been left out.
data MarkFilter { mark: Text? }
MarkFilter is http.Query { null_is_none = false }

fn MarkFilter.marks(self) -> List<Mark> {
  names = @mark else return Mark.all
  names.split(',').map(name => {
    error.check_field("mark", Mark.from_name(name), "must list fixed, transient or unchecked")
  })
}

data Blink is Json { dots: List<MarkedView> }

fn show_blink(
  caller: SignedIn<Text>,
  request: Request,
  sky: Str,
  night: Night,
  wanted: MarkFilter,
) -> Blink {
  marks = wanted.marks()
  database.read(request, state => {
    player = players.admit(state, caller.id, sky)
    if night > player.sky.nights_ended { fail observing.not_ended(night) }
    marked = blinks.blink(player.logbook(state), night)
    Blink { dots: marked.filter(it => marks.has(it.mark)).map(view) }
  })
}

data MatchView is Json { marked: Flat<MarkedView>, offset: Int }
data Matches is Json { matches: List<MatchView>, could_be: List<Int> }

fn view_match(found: Match) -> MatchView {
  MatchView { marked: Flat(view(found.marked)), offset: found.offset }
}

fn show_matches(caller: SignedIn<Text>, request: Request, sky: Str, link: Str) -> Matches {
  database.read(request, state => {
    player = players.admit(state, caller.id, sky)
    track = player.link(state, link).track
    Matches {
      matches: matches.find(player.logbook(state), track).map(view_match),
      could_be: matches.could_be(catalog_of(state, player.sky_id), track),
    }
  })
}

fn catalog_of(state: State, sky_id: Text) -> List<Known> {
  claim every asteroid: Int {
    if state.discoveries.row((sky_id, asteroid)) is some(made) {
      result.any(it => it.number == made.number and it.dots == made.track.dots())
    }
  }

  claim every it in result {
    any asteroid: Int {
      state.discoveries.row((sky_id, asteroid)) is some(made)
        and it.number == made.number
        and it.dots == made.track.dots()
    }
  }

  rows = state.discoveries.all().under(sky_id).to_list()
  prove every row in rows { state.discoveries.row((sky_id, row.0.1)) == row.1 }
  rows.map(((_, made)) => Known { number: made.number, dots: made.track.dots() })
}

// A blink and a link's matches both get their marks from `mark`.
pub proof fn star_is_never_transient(state: State, player: Player, star: Detection) {
  require player.sky.heavens.has(star), star.source is :star
  claim blinks.mark(player.logbook(state), star.dot).mark is not :transient

  logbook = player.logbook(state)
  if logbook.fields.first_where(field => blinks.checks(field, star.dot)) is some(field) {
    star_comes_back(player.sky.heavens, star, field.night)
  }
}

// If my link is one asteroid, each other dot of it that I was shown is a match, or is too vague.
pub proof fn matches_never_miss(
  state: State,
  player: Player,
  track: Track,
  asteroid: Int,
  other: Detection,
) {
  require player.sky.heavens.asteroid_made(asteroid, track.detections)
  require player.has_seen(state, other), other.source == :asteroid(asteroid)
  require not track.detections.has(other)
  claim if searches.for_night(track, other.dot.night) returns search {
    if player.logbook(state) returns logbook {
      if matches.find(logbook, track) returns found {
        search.too_vague or found.any(it => it.marked.dot == other.dot)
      }
    }
  }

  matches.asteroid_agrees(player.sky.heavens, asteroid, track, [other])
  prove matches.extends(track.dots(), other.dot)
}

// And if that asteroid has been discovered, by anyone, the link could be it.
pub proof fn could_be_never_misses(
  state: State,
  sky_id: Text,
  sky: Sky,
  track: Track,
  asteroid: Int,
) {
  require state.has_real_dots(), state.skies.row(sky_id) == sky
  require sky.heavens.asteroid_made(asteroid, track.detections)
  claim if state.discoveries.row((sky_id, asteroid)) is some(made) {
    if catalog_of(state, sky_id) returns catalog {
      if matches.could_be(catalog, track) returns numbers { numbers.has(made.number) }
    }
  }

  found = state.discoveries.row((sky_id, asteroid)) else return
  matches.asteroid_agrees(sky.heavens, asteroid, track, found.track.detections)
}
