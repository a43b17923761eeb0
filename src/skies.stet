// The routes for setting up a game, and for moving it from night to night.
import clock { random_id }
import error
import json { Json }
import server/http { Created, Reply, Request, Response, SignedIn }
import server/jobs
import server/members { Members }
import server/saved_state { Tx }
import server/verbs { Verbs }
import ./dots { Night, sky_size, tolerance }
import ./heavens { AsteroidCount, Heavens, Percent, SeasonLength, Seed, SpeckCount, StarCount }
import ./paging { Wanted }
import ./state { Allowance, NightSeconds, Sky, SkyName, State, database, max_skies_per_organizer }

pub fn add_routes(edit router: http.Router<Text>) {
  router.write("POST /skies", create)
  router.read("GET /skies", list)
  router.read("GET /skies/:sky", show)
  router.write("POST /skies/:sky/nights/:night/end", end_night)
  router.background(
    () => jobs.when_due(database, state => state.skies.times(it => it.night_ends), end_on_time)
  )
}

// This isn't part of SkyName, since skies that are already saved may have such names.
type NewName = SkyName
  where not it.has_controls() and not it.chars.all(c => c.is_space()),
    "can't be all white space, or have a control character"

data NewSky is Json {
  name: NewName,
  seed: Int? = none,
  nights: SeasonLength = 20,
  night_seconds: NightSeconds? = none,
  pointings_per_night: Allowance = 4,
  stars: StarCount = 600,
  asteroids: AsteroidCount = 200,
  specks_per_night: SpeckCount = 200,
  cloud_percent: Percent = 35,
}

data SkyView {
  id: Text,
  name: Text,
  organizer: Text,
  practice: Bool,  // A seed that was chosen may be short enough for a player to work out.
  nights: Int,
  tonight: Int?,
  night_ends_at: Moment?,
  pointings_per_night: Int,
  stars: Int,
  asteroids: Int,
  specks_per_night: Int,
  cloud_percent: Int,
  size: Int = sky_size,
  field_reach: Int = heavens.field_reach,
  tolerance: Int = tolerance,
}

SkyView is Json { writes_null = true }

fn organizer_name(sky: Sky, everyone: Members) -> Text {
  everyone.get(sky.organizer)?.name else panic("accounts are never deleted")
}

fn view(id: Str, sky: Sky, organizer: Str) -> SkyView {
  SkyView {
    id,
    name: sky.name,
    organizer,
    practice: sky.organizer_knows_seed,
    nights: sky.heavens.nights,
    tonight: sky.tonight(),
    night_ends_at: sky.night_ends_at(),
    pointings_per_night: sky.pointings_per_night,
    stars: sky.heavens.stars,
    asteroids: sky.heavens.asteroids,
    specks_per_night: sky.heavens.specks_per_night,
    cloud_percent: sky.heavens.cloud_percent,
  }
}

pub proof fn view_hides_seed(id: Text, sky: Sky, organizer: Text, seed: Seed) {
  claim view(id, sky, organizer)
    == view(id, Sky { ..sky, heavens: Heavens { ..sky.heavens, seed } }, organizer)
}

fn create(caller: SignedIn<Text>, request: Request, new: NewSky) -> Response {
  database.write(request, caller, (state, tx) => {
    if state.skies.count_by(it => it.organizer, tx.user_id) >= max_skies_per_organizer {
      fail error.conflict("you have seeded too many skies", code: "too_many_skies")
    }

    sky = seed_sky(new, tx.user_id, tx.now)
    id = tx.new_id()
    state.skies.insert(id, sky)
    Created(view(id, sky, organizer_name(sky, tx.members))).respond()
  })
}

fn seed_sky(new: NewSky, organizer: Str, now: Moment) -> Sky {
  // A seed that the organizer didn't choose is a new random number, of 63 bits.
  claim if new.seed is some(chosen) {
    result.heavens.seed == Seed(chosen)
  } else {
    last random_id(Int.max_value()) returned drawn and result.heavens.seed == Seed(drawn)
  }

  claim result.organizer_knows_seed == (new.seed is not none)

  Sky {
    name: new.name,
    organizer,
    organizer_knows_seed: new.seed is not none,
    pointings_per_night: new.pointings_per_night,
    night_seconds: new.night_seconds,
    night_began: now,
    heavens: Heavens {
      seed: Seed(new.seed else random_id(Int.max_value())),
      nights: new.nights,
      stars: new.stars,
      asteroids: new.asteroids,
      specks_per_night: new.specks_per_night,
      cloud_percent: new.cloud_percent,
    },
  }
}

data Skies { skies: List<SkyView>, next: Text? }
Skies is Json { writes_null = true }

fn list(_: SignedIn<Text>, request: Request, wanted: Wanted) -> Skies {
  page = database.read(request, state => {
    state.skies.all().reversed().page(wanted.from, wanted.limit, (id, sky) => (id, sky))
  })

  // The members are read after the skies, so that they include the newest sky's organizer.
  everyone = database.members()
  skies = page.items.map(((id, sky)) => view(id, sky, organizer_name(sky, everyone)))
  Skies { skies, next: page.next }
}

fn show(_: SignedIn<Text>, request: Request, sky: Str) -> SkyView {
  game = database.read(request, state => error.found(state.skies.get(sky)))
  view(sky, game, organizer_name(game, database.members()))
}

// The request names the night, so that sending it twice doesn't end two.
fn end_night(caller: SignedIn<Text>, request: Request, sky: Str, night: Night) -> Response {
  database.write(request, caller, (state, tx) => {
    game = error.found(state.skies.get(sky))
    require_may_end(game, night, tx.user_id, tx.now)
    next = game.next_night(tx.now)
    state.skies.put(sky, next)
    http.json_of(200, view(sky, next, organizer_name(next, tx.members)))
  })
}

fn require_may_end(sky: Sky, night: Night, member_id: Str, now: Moment) {
  spec is_tonight = night == sky.nights_ended + 1 and night <= sky.heavens.nights

  // No sky waits on one person for good. Without a timer, anyone can move it on after 72 hours.
  claim if is_tonight and sky.night_seconds is none and now - sky.night_began >= 72h { succeeds }

  // Nobody else cuts a night short, but the organizer can.
  claim if member_id == sky.organizer {
    succeeds == is_tonight
  } else if succeeds {
    is_tonight and sky.night_seconds is none and now - sky.night_began >= 72h
  }

  if member_id != sky.organizer and not sky.is_stalled(now) {
    fail error.forbidden("only the organizer can end a night", code: "not_organizer")
  }

  require_tonight(sky, night)
}

pub fn require_tonight(sky: Sky, night: Night) {
  claim succeeds == (night == sky.nights_ended + 1 and night <= sky.heavens.nights)

  tonight = sky.tonight() else fail error.conflict("the season is over", code: "season_over")
  if night != tonight {
    fail error.conflict("it is night {tonight}", code: "not_tonight")
  }
}

// The next night starts now, and not when this one was due to end, so that a server that was down
// doesn't run through the rest of the season as it comes back.
fn end_on_time(edit state: State, edit tx: Tx, id: Str) {
  // The timer never ends a night of a sky that has no timer, whichever sky it's called for.
  claim every sky_id: Text {
    if (old state).skies.row(sky_id) is some(was) and was.night_seconds is none {
      state.skies.row(sky_id) == was
    }
  }

  sky = state.skies.get(id) else panic("a sky that's due is there")

  // The clock may have been set back since the timer fired. It then tries again later.
  if not (sky.night_ends_at() is some(due) and due <= tx.now) { return }
  state.skies.put(id, sky.next_night(tx.now))
}
