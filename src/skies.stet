// The routes for setting up a game.
import error
import json { Json }
import server/http { Created, Reply, Request, Response, SignedIn }
import server/verbs { Verbs }
import ./heavens { AsteroidCount, Heavens, Percent, SeasonLength, Seed, SpeckCount, StarCount }
import ./state { Allowance, Sky, SkyName, database, max_skies_per_organizer }

pub fn add_routes(edit router: http.Router<Text>) { router.write("POST /skies", create) }

data NewSky is Json {
  name: SkyName,
  seed: Int? = none,
  nights: SeasonLength = 20,
  pointings_per_night: Allowance = 4,
  stars: StarCount = 600,
  asteroids: AsteroidCount = 100,
  specks_per_night: SpeckCount = 200,
  cloud_percent: Percent = 35,
}

data SkyView is Json {
  id: Text,
  name: Text,
  nights: Int,
  pointings_per_night: Int,
  stars: Int,
  asteroids: Int,
  specks_per_night: Int,
  cloud_percent: Int,
}

fn view(id: Str, sky: Sky) -> SkyView {
  SkyView {
    id,
    name: sky.name,
    nights: sky.heavens.nights,
    pointings_per_night: sky.pointings_per_night,
    stars: sky.heavens.stars,
    asteroids: sky.heavens.asteroids,
    specks_per_night: sky.heavens.specks_per_night,
    cloud_percent: sky.heavens.cloud_percent,
  }
}

fn create(caller: SignedIn<Text>, request: Request, new: NewSky) -> Response {
  database.write(request, caller, (state, tx) => {
    if state.skies.count_by(it => it.organizer, tx.user_id) >= max_skies_per_organizer {
      fail error.conflict("you have seeded too many skies", code: "too_many_skies")
    }

    sky = Sky {
      name: new.name,
      organizer: tx.user_id,
      organizer_knows_seed: new.seed is not none,
      pointings_per_night: new.pointings_per_night,
      heavens: Heavens {
        seed: Seed(new.seed else Random.below(Int.max_value())),
        nights: new.nights,
        stars: new.stars,
        asteroids: new.asteroids,
        specks_per_night: new.specks_per_night,
        cloud_percent: new.cloud_percent,
      },
    }

    id = tx.new_id()
    state.skies.insert(id, sky)
    Created(view(id, sky)).respond()
  })
}
