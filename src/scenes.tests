// Steps that the scenario tests share.
import server/scenarios { TestClient, anonymous, as_user, checkpoint }
import ./main

pub fn with_server(scene: fn()) {
  settings = ["ORGANIZER_NAME=olga", "ORGANIZER_PASSWORD=olga password"]
  scenarios.run(main.main, settings: settings, scene)
}

pub fn sign_up(name: Str) -> TestClient {
  as_user(name).with_login(anonymous().post("/join", "name={name}&password={name}+password", :form))
}

pub fn log_in(name: Str) -> TestClient {
  as_user(name)
    .with_login(anonymous().post("/login", "name={name}&password={name}+password", :form))
}

pub const one_console = `[{"id":"hub","delivers_to":[""],"stock":{"console":1}}]`

// A sale whose offers last ten minutes.
pub fn sale_terms(warehouses: Str = one_console, closes_in: Duration = 1h) -> Text {
  closes_at = Moment.from_ms(checkpoint().at) + closes_in
  """
    \{"title":"Festival","closes_at":"{closes_at}","offer_seconds":600,"warehouses":{warehouses}}
    """
}

// Returns the new sale's path.
pub fn announce(organizer: TestClient, warehouses: Str = one_console) -> Text {
  "/sales/{organizer.post("/sales", sale_terms(warehouses)).text_at("id")}"
}
