// The steps that the scenes share.
import json
import server/scenarios { Reply, TestClient, anonymous, as_user, kill, main_host, start }
import ./dots { Dot }
import ./heavens { Heavens, Pointing, Seed, Source }

pub fn restart() {
  kill()
  start([])
}

// It's in whole milliseconds, as the times in replies are.
pub fn server_time() -> Moment {
  Moment.from_ms(main_host().run_function(() => Clock.now()).ms())
}

// Holds the server's clock at this time, until it's called again. Use it to hit an exact time,
// since with the clock running, a request that's sent 1 ms early could arrive on time.
pub fn stop_clock(at: Moment) {
  main_host().set_clock_speed(0)
  main_host().move_clock(at - server_time())
}

pub fn is_refused(reply: Reply, status: Int, code: Str) -> Bool {
  reply.status() == status and reply.text_at("error") == code
}

pub fn sign_up(name: Str) -> TestClient {
  as_user(name).with_login(anonymous().post("/join", "name={name}&password={name}+password", :form))
}

pub fn log_in(name: Str) -> TestClient {
  as_user(name)
    .with_login(anonymous().post("/login", "name={name}&password={name}+password", :form))
}

// Returns the new sky's path. `settings` is members of a JSON object, such as `"nights":3`.
pub fn seed_sky(organizer: TestClient, settings: Str) -> Text {
  sky_of(organizer.post("/skies", `{"name":"Spring",` + settings + "}"))
}

// Returns the path of the sky that the reply shows.
pub fn sky_of(reply: Reply) -> Text { "/skies/{reply.text_at("id")}" }

pub fn end_night(organizer: TestClient, sky: Str, night: Int) -> Reply {
  organizer.post("{sky}/nights/{night}/end", "")
}

pub fn point(player: TestClient, sky: Str, night: Int, pointings: [Pointing]) -> Reply {
  body = `{"pointings":` + json.encode(pointings) + "}"
  player.put("{sky}/nights/{night}/pointings", body)
}

// A pointing, and the night that it's for.
pub type Look = (Int, Pointing)

// Returns the same pointings for each of the first nights.
pub fn nightly(pointings: [Pointing], nights: Size) -> List<Look> {
  List.filled_by(nights, i => i + 1).flat_map(night => pointings.map(pointing => (night, pointing)))
}

// Plays nights `first` to `last`. Each player queues their looks for a night, if they have any, and
// then the organizer ends it.
pub fn play(
  organizer: TestClient,
  sky: Str,
  first: Int,
  last: Int,
  plans: [(TestClient, List<Look>)] = [],
) {
  for night in first..=last {
    for (player, looks) in plans {
      pointings = looks.filter(((on, _)) => on == night).map(((_, pointing)) => pointing)
      if pointings.is_empty() { continue }
      expect point(player, sky, night, pointings).status() == 200
    }

    expect end_night(organizer, sky, night).status() == 200
  }
}

// Has the player point here on this night, and ends it.
pub fn observe(
  organizer: TestClient,
  player: TestClient,
  sky: Str,
  night: Int,
  pointings: [Pointing],
) {
  play(organizer, sky, night, night, [(player, pointings.map(pointing => (night, pointing)))])
}

// Returns the dots of all the player's exposures for this night, as they were sent.
pub fn shown_dots(player: TestClient, sky: Str, night: Int) -> List<Dot> {
  reply = player.get("{sky}/nights/{night}/exposures")
  var dots = List<Dot>()
  for i in 0..reply.int_at("exposures.size") {
    dots.append(json.decode_strict<List<Dot>>(reply.json_at("exposures.{i}.dots")))
  }

  dots
}

pub fn propose(player: TestClient, sky: Str, dots: [Dot]) -> Reply {
  propose_ids(player, sky, dots.map(dot => dot.id))
}

pub fn propose_ids(player: TestClient, sky: Str, ids: [Int]) -> Reply {
  player.post("{sky}/links", json.object().put("dots", ids).finish())
}

// Returns the path of the link that the reply shows.
pub fn link_of(sky: Str, reply: Reply) -> Text { "{sky}/links/{reply.text_at("id")}" }

pub fn is_new(link: Reply, status: Str) -> Bool {
  link.status() == 201 and link.text_at("status") == status
}

pub fn aim_at(dot: Dot) -> Pointing { Pointing { x: dot.x, y: dot.y } }

// A sky whose contents the tests know. It's sparse, since some of them send thousands of requests.
pub const known_settings = `"seed":7,"stars":40,"asteroids":10,"specks_per_night":10,"cloud_percent":0,"pointings_per_night":10`

pub fn known_heavens() -> Heavens {
  Heavens {
    seed: Seed(7),
    nights: 20,
    stars: 40,
    asteroids: 10,
    specks_per_night: 10,
    cloud_percent: 0,
  }
}

// Returns the dots of nights 1 to 6, for each asteroid that shows on all of them.
pub fn known_asteroids() -> List<List<Dot>> {
  var seen = Map<Source, List<Dot>>()
  for night in 1..=6 {
    for found in known_heavens().detections(night) {
      if found.source is :asteroid(_) and found.dot.magnitude <= 22.0 {
        seen.get_or_insert(found.source, []).push(found.dot)
      }
    }
  }

  seen.values().filter(dots => dots.size == 6)
}

// Returns the dots of nights 1 to 6 of one bright star.
pub fn known_star() -> List<Dot> {
  first = known_heavens()
      .detections(1)
      .filter(it => it.source is :star)
      .min_by(it => it.dot.magnitude)
    else panic("the sky has stars")
  List.filled_by(6, i => {
    nearest = known_heavens()
      .detections(i + 1)
      .min_by(it => (it.dot.x - first.dot.x).abs() + (it.dot.y - first.dot.y).abs())
    nearest?.dot else panic("the sky has dots")
  })
}

// Returns one bright speck from each of nights 1 to 6.
pub fn known_specks() -> List<Dot> {
  List.filled_by(6, i => {
    specks = known_heavens().detections(i + 1).filter(it => it.source is :speck)
    specks.min_by(it => it.dot.magnitude)?.dot else panic("the sky has specks")
  })
}

// Seeds the known sky and plays its first nights, with each player pointing at each of their dots.
pub fn play_known(organizer: TestClient, nights: Int, targets: [(TestClient, List<Dot>)]) -> Text {
  sky = seed_sky(organizer, known_settings)
  plans = targets.map(((player, dots)) => (player, dots.map(dot => (Int(dot.night), aim_at(dot)))))
  play(organizer, sky, 1, nights, plans)
  sky
}
