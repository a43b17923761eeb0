// What the scripts need to run the built server and to call it.
import exec
import json { Json }
import settings
import web

// Starts the server, and waits until it says that it's ready.
pub fn start() -> exec.Child {
  program = settings.program("PROGRAM") else panic("PROGRAM isn't set")
  options = exec.Start { output: :pipe, error: :inherit, overrides: exec.any_environment() }
  :started(server) = exec.start(program, options) else panic("the server didn't start")
  if Exec.stream(server, :output)?.next() is none { panic("the server didn't start") }
  server
}

data Login is Json { name: Text, password: Text }
data Joined is Json { token: Text }

pub fn sign_up(name: Str) -> web.Client {
  url = settings.url("URL") else panic("URL isn't set")
  login = json.encode(Login { name, password: "a long password" })
  token = web.Client { site: web.site(url) }.post_json<Joined>("/join", login).token
  web.Client { site: web.site(url), auth: web.bearer_from_secret(copy token, url) }
}

pub data Point { x: Int, y: Int }
pub data Dot { id: Int, x: Int, y: Int, magnitude: F64 }
pub data Span { low: Int, high: Int }
pub data Search { x: Span, y: Span, aim: Point?, too_vague: Bool }
pub data Link { id: Text, status: Text, dots: List<Dot>, search: Search? }
pub data Exposure { dots: List<Dot> }
pub Point is Json
pub Link is Json

data Created is Json { id: Text }
data Exposures is Json { exposures: List<Exposure> }

pub data Game { organizer: web.Client, sky: Text }

pub fn Game.new(organizer: web.Client, settings_json: json.Whole) -> Game {
  Game { organizer, sky: organizer.post_json<Created>("/skies", settings_json).id }
}

pub fn Game.point(self, player: web.Client, night: Int, pointings: [Point]) {
  body = json.object().put("pointings", pointings).finish()
  _ = player.request("/skies/{@sky}/nights/{night}/pointings", web.Request {
    method: "PUT",
    body: :json(body),
  })
}

pub fn Game.end_night(self, night: Int) {
  _ = @organizer.post("/skies/{@sky}/nights/{night}/end", :empty)
}

pub fn Game.exposures(self, player: web.Client, night: Int) -> List<Exposure> {
  player.get_json<Exposures>("/skies/{@sky}/nights/{night}/exposures").exposures
}

// Returns the reply, whatever its status is.
pub fn Game.propose(self, player: web.Client, dots: [Dot]) -> web.Response {
  body = json.object().put("dots", dots.map(dot => dot.id)).finish()
  :response(reply) = player.send("/skies/{@sky}/links", web.Request {
    method: "POST",
    body: :json(body),
  }) else panic("the server didn't answer")

  reply
}

pub fn Dot.distance_to(self, other: Dot) -> Int { max((@x - other.x).abs(), (@y - other.y).abs()) }

pub fn ensure(holds: Bool, what: Str) {
  if not holds { panic("expected that {what}") }
}
