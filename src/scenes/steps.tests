// The steps that the scenes share. A scene runs the real server on a simulated network, disk and
// clock.
import json { Json }
import server/scenarios { Reply, TestClient, anonymous, as_user, kill, main_host, start }
import ../dots { Dot }
import ../fixtures { aim_at, known_settings }
import ../heavens { Pointing }
import ../main

pub fn with_server(scene: fn()) { scenarios.run(main.main, scene) }

pub fn restart() {
  kill()
  start([])
}

// It's in whole milliseconds, as the times in replies are.
pub fn server_time() -> Moment {
  Moment.from_ms(main_host().run_function(() => Clock.now()).ms())
}

// Holds the server's clock at this time, until it's called again. Use it to hit an exact time,
// since with the clock running, a request that's sent 1 ms early could arrive on time.
pub fn stop_clock(at: Moment) {
  main_host().set_clock_speed(0)
  main_host().move_clock(at - server_time())
}

pub fn is_refused(reply: Reply, status: Int, code: Str) -> Bool {
  reply.status() == status and reply.text_at("error") == code
}

pub fn is_bad_field(reply: Reply, field: Str) -> Bool {
  reply.status() == 400 and reply.text_at("field") == field
}

// Returns a line for each of the list's dots, with these of its fields.
pub fn columns(reply: Reply, list: Str, fields: [Str]) -> List<Text> {
  List.filled_by(reply.int_at("{list}.size"), i => {
    fields.map(field => reply.json_at("{list}.{i}.{field}").replace(`"`, "")).join(" ")
  })
}

pub fn sign_up(name: Str) -> TestClient {
  as_user(name).with_login(anonymous().post("/join", "name={name}&password={name}+password", :form))
}

pub fn log_in(name: Str) -> TestClient {
  as_user(name)
    .with_login(anonymous().post("/login", "name={name}&password={name}+password", :form))
}

// Returns the new sky's path. `settings` is members of a JSON object, such as `"nights":3`.
pub fn seed_sky(organizer: TestClient, settings: Str) -> Text {
  sky_of(organizer.post("/skies", `{"name":"Spring",` + settings + "}"))
}

// Returns the path of the sky that the reply shows.
pub fn sky_of(reply: Reply) -> Text { "/skies/{reply.text_at("id")}" }

pub fn point(player: TestClient, sky: Str, night: Int, pointings: [Pointing]) -> Reply {
  body = `{"pointings":` + json.encode(pointings) + "}"
  player.put("{sky}/nights/{night}/pointings", body)
}

pub fn end_night(organizer: TestClient, sky: Str, night: Int) -> Reply {
  organizer.post("{sky}/nights/{night}/end", "")
}

// A pointing, and the night that it's for.
pub type Look = (Int, Pointing)

// Returns the same pointings for each of the first nights.
pub fn nightly(pointings: [Pointing], nights: Size) -> List<Look> {
  List.filled_by(nights, i => i + 1).flat_map(night => pointings.map(pointing => (night, pointing)))
}

// Plays nights `first` to `last`. Each player queues their looks for a night, if they have any, and
// then the organizer ends it.
pub fn play(
  organizer: TestClient,
  sky: Str,
  first: Int,
  last: Int,
  plans: [(TestClient, List<Look>)] = [],
) {
  for night in first..=last {
    for (player, looks) in plans {
      pointings = looks.filter(((on, _)) => on == night).map(((_, pointing)) => pointing)
      if pointings.is_empty() { continue }
      expect point(player, sky, night, pointings).status() == 200
    }

    expect end_night(organizer, sky, night).status() == 200
  }
}

// Has the player point here on this night, and ends it.
pub fn observe(
  organizer: TestClient,
  player: TestClient,
  sky: Str,
  night: Int,
  pointings: [Pointing],
) {
  play(organizer, sky, night, night, [(player, pointings.map(pointing => (night, pointing)))])
}

// Seeds the known sky and plays its first nights, with each player pointing at each of their dots.
pub fn play_known(organizer: TestClient, nights: Int, targets: [(TestClient, List<Dot>)]) -> Text {
  sky = seed_sky(organizer, known_settings)
  plans = targets.map(((player, dots)) => (player, dots.map(dot => (Int(dot.night), aim_at(dot)))))
  play(organizer, sky, 1, nights, plans)
  sky
}

// Returns the dots of all the player's exposures for this night, as they were sent.
pub fn shown_dots(player: TestClient, sky: Str, night: Int) -> List<Dot> {
  reply = player.get("{sky}/nights/{night}/exposures")
  var dots = List<Dot>()
  for i in 0..reply.int_at("exposures.size") {
    dots.append(json.decode_strict<List<Dot>>(reply.json_at("exposures.{i}.dots")))
  }

  dots
}

pub fn propose(player: TestClient, sky: Str, dots: [Dot]) -> Reply {
  propose_ids(player, sky, dots.map(dot => dot.id))
}

pub fn propose_ids(player: TestClient, sky: Str, ids: [Int]) -> Reply {
  player.post("{sky}/links", json.object().put("dots", ids).finish())
}

// Returns the path of the link that the reply shows.
pub fn link_of(sky: Str, reply: Reply) -> Text { "{sky}/links/{reply.text_at("id")}" }

pub fn time_of(link: Reply) -> Moment { json.decode<Moment>(link.json_at("proposed_at")) }

pub fn is_new(link: Reply, status: Str) -> Bool {
  link.status() == 201 and link.text_at("status") == status
}

pub fn says_to_wait(reply: Reply, until: Moment) -> Bool {
  is_refused(reply, 409, "too_many_refuted")
    and reply.text_at("message").contains(json.encode(until).trim_chars(`"`))
}

pub data Listed is Json { id: Text, status: Text, dots: List<Dot> }

// Returns every page of the player's links.
pub fn listed_links(player: TestClient, sky: Str) -> List<Listed> {
  var from = "", listed = List<Listed>()
  loop {
    page = player.get("{sky}/links?limit=200&from={from}")
    listed.append(json.decode<List<Listed>>(page.json_at("links")))
    if page.json_at("next") == "null" { return listed }
    from = page.text_at("next")
  }
}

// Returns the ids of the dots of each of the player's links, newest first.
pub fn listed_ids(player: TestClient, sky: Str) -> List<List<Int>> {
  listed_links(player, sky).map(link => link.dots.map(dot => dot.id))
}

pub fn sweep(player: TestClient, sky: Str) -> Reply { player.post("{sky}/sweep", "") }

// Checks the form of a sweep's reply, and returns how many links went.
pub fn removed_by(reply: Reply) -> Int {
  removed = reply.int_at("removed")
  expect reply.status() == 200 and reply.int_at("links.size") == removed
  expect reply.body == `{"removed":` + "{removed}" + `,"links":` + reply.json_at("links") + "}"
  removed
}

// Returns the catalog and the scores.
pub fn standings(member: TestClient, sky: Str) -> List<Text> {
  ["discoveries", "scores"].map(list => member.get("{sky}/{list}").json_at(list))
}
