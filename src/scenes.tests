// Steps that the scenario tests share.
import json
import server/scenarios { TestClient, anonymous, as_user, checkpoint }
import ./main

pub fn with_server(scene: fn()) {
  settings = ["ORGANIZER_NAME=olga", "ORGANIZER_PASSWORD=olga password"]
  scenarios.run(main.main, settings: settings, scene)
}

pub fn sign_up(name: Str) -> TestClient {
  as_user(name).with_login(anonymous().post("/join", "name={name}&password={name}+password", :form))
}

pub fn log_in(name: Str) -> TestClient {
  as_user(name)
    .with_login(anonymous().post("/login", "name={name}&password={name}+password", :form))
}

// A sale that closes in an hour, and whose offers last ten minutes.
pub fn sale_terms(closes_in: Duration = 1h) -> Text {
  json.object()
    .put("title", "Festival")
    .put("closes_at", Moment.from_ms(checkpoint().at) + closes_in)
    .put("offer_seconds", 600)
    .finish()
}
