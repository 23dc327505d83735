// These tests run the real server on a simulated network, disk and clock. Each begins on
// 2027-03-01, just after 09:00 UTC.
import json
import server/scenarios { TestClient, anonymous, as_user, kill, start }

with scenarios

fn with_server(scene: fn()) {
  scenarios.run(main, settings: ["TUTOR_NAME=tutor", "TUTOR_PASSWORD=tutor password"], scene)
}

fn log_in(name: Str) -> TestClient {
  as_user(name)
    .with_login(anonymous().post("/login", "name={name}&password={name}+password", :form))
}

// Adds a street about that many meters north of the town's center, and returns its id.
fn add_street(tutor: TestClient, name: Str, meters: Int = 0) -> Text {
  latitude = 52.0 + F64(meters) / 111_195.0
  body = json.object().put("name", name).put("latitude", latitude).put("longitude", 4.0).finish()
  tutor.post("/streets", body).text_at("id")
}

test "the tutor's streets survive a crash" {
  with_server(() => {
    tutor = log_in("tutor")
    id = add_street(tutor, "High Street")
    kill()
    start([])
    expect tutor.get("/streets").text_at("streets.0.id") == id
    expect anonymous().get("/streets").status() == 401
  })
}

test "a street needs a name of its own and a place on Earth" {
  with_server(() => {
    tutor = log_in("tutor")
    _ = add_street(tutor, "Quay")
    expect tutor.post("/streets", `{"name":"quay ","latitude":1,"longitude":1}`).status() == 409
    expect tutor.post("/streets", `{"name":" ","latitude":1,"longitude":1}`).status() == 400
    expect tutor.post("/streets", `{"name":"Mews","latitude":91,"longitude":1}`).status() == 400
  })
}
