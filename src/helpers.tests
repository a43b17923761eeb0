// The steps that the scenes share.
import json
import server/scenarios { Reply, TestClient, anonymous, as_user }
import ./heavens { Pointing }

pub fn sign_up(name: Str) -> TestClient {
  as_user(name).with_login(anonymous().post("/join", "name={name}&password={name}+password", :form))
}

pub fn log_in(name: Str) -> TestClient {
  as_user(name)
    .with_login(anonymous().post("/login", "name={name}&password={name}+password", :form))
}

// Returns the new sky's path. `settings` is members of a JSON object, such as `"nights":3`.
pub fn seed_sky(organizer: TestClient, settings: Str) -> Text {
  id = organizer.post("/skies", `{"name":"Spring",` + settings + "}").text_at("id")
  "/skies/{id}"
}

pub fn end_night(organizer: TestClient, sky: Str, night: Int) -> Reply {
  organizer.post("{sky}/nights/{night}/end", "")
}

pub fn point(player: TestClient, sky: Str, night: Int, pointings: [Pointing]) -> Reply {
  body = `{"pointings":` + json.encode(pointings) + "}"
  player.put("{sky}/nights/{night}/pointings", body)
}
