// The routes for queueing a night's pointings, and for seeing what they caught.
import error
import json { Json }
import server/http { Request, Response, SignedIn }
import server/verbs { Verbs }
import ./dots { Dot, Magnitude, Night }
import ./heavens { Cloud, Exposure, Pointing }
import ./players
import ./skies
import ./state { Queue, database }

pub fn add_routes(edit router: http.Router<Text>) {
  router.write("PUT /skies/:sky/nights/:night/pointings", set_pointings)
  router.read("GET /skies/:sky/nights/:night/pointings", show_pointings)
  router.read("GET /skies/:sky/nights/:night/exposures", show_exposures)
}

data Pointings is Json { pointings: List<Pointing> }

// The request names the night, so that one that comes late isn't spent on the next.
fn set_pointings(
  caller: SignedIn<Text>,
  request: Request,
  sky: Str,
  night: Night,
  wanted: Pointings,
) -> Response {
  database.write(request, caller, (state, tx) => {
    player = players.admit(state, tx.user_id, sky)
    skies.require_tonight(player.sky, night)
    allowance = player.sky.pointings_per_night
    if wanted.pointings.size > allowance {
      fail error.bad_request(
        "a night has at most {allowance} pointings",
        code: "too_many_pointings",
      )
    }

    state.queues.put(player.queue_key(night), Queue { pointings: wanted.pointings })
    http.json_of(200, wanted)
  })
}

fn show_pointings(caller: SignedIn<Text>, request: Request, sky: Str, night: Night) -> Pointings {
  database.read(request, state => {
    Pointings { pointings: players.admit(state, caller.id, sky).pointings(state, night) }
  })
}

data ExposureView { pointing: Pointing, cloud: Cloud, limit: Magnitude?, dots: List<Dot> }
ExposureView is Json { writes_null = true }

data Exposures is Json { exposures: List<ExposureView> }

fn view(exposure: Exposure) -> ExposureView {
  ExposureView {
    pointing: exposure.pointing,
    cloud: exposure.cloud,
    limit: exposure.cloud.limit(),
    dots: exposure.detections.map(it => it.dot).sorted_by(dot => (dot.x, dot.y)),
  }
}

// That includes the order of the dots.
pub proof fn view_hides_sources(a: Exposure, b: Exposure) {
  require a.pointing == b.pointing, a.cloud == b.cloud
  require a.detections.map(it => it.dot) == b.detections.map(it => it.dot)
  claim view(a) == view(b)
}

fn show_exposures(caller: SignedIn<Text>, request: Request, sky: Str, night: Night) -> Exposures {
  database.read(request, state => {
    exposures =
      players.admit(state, caller.id, sky).exposures(state, night) else fail not_ended(night)
    Exposures { exposures: exposures.map(view) }
  })
}

pub fn not_ended(night: Night) -> error.Error {
  error.conflict("night {night} hasn't ended", code: "night_not_ended")
}
