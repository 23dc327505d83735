// These tests run the real server on a simulated network, disk and clock. Each begins on
// 2027-03-01, just after 09:00 UTC.
import json
import tasks
import server/scenarios { Reply, TestClient, anonymous, as_user, day, kill, move_clock, start }

with scenarios

fn with_server(scene: fn()) {
  scenarios.run(main, settings: ["TUTOR_NAME=tutor", "TUTOR_PASSWORD=tutor password"], scene)
}

fn log_in(name: Str) -> TestClient {
  as_user(name)
    .with_login(anonymous().post("/login", "name={name}&password={name}+password", :form))
}

// Adds a street about that many meters north of the town's center, and returns its id.
fn add_street(tutor: TestClient, name: Str, meters: Int = 0) -> Text {
  latitude = 52.0 + F64(meters) / 111_195.0
  body = json.object().put("name", name).put("latitude", latitude).put("longitude", 4.0).finish()
  tutor.post("/streets", body).text_at("id")
}

test "the tutor's streets survive a crash" {
  with_server(() => {
    tutor = log_in("tutor")
    id = add_street(tutor, "High Street")
    kill()
    start([])
    expect tutor.get("/streets").text_at("streets.0.id") == id
    expect anonymous().get("/streets").status() == 401
  })
}

test "a street needs a name of its own and a place on Earth" {
  with_server(() => {
    tutor = log_in("tutor")
    _ = add_street(tutor, "Quay")
    expect tutor.post("/streets", `{"name":"quay ","latitude":1,"longitude":1}`).status() == 409
    expect tutor.post("/streets", `{"name":" ","latitude":1,"longitude":1}`).status() == 400
    expect tutor.post("/streets", `{"name":"Mews","latitude":91,"longitude":1}`).status() == 400
  })
}

fn invite(tutor: TestClient) -> Text { tutor.post("/invitations", "").text_at("invitation") }

fn join(name: Str, invitation: Str) -> Reply {
  login = json.object().put("name", name).put("password", "{name} password")
  anonymous().post("/join", login.put("invitation", invitation).finish())
}

fn enroll(tutor: TestClient, name: Str) -> TestClient {
  as_user(name).with_login(join(name, invite(tutor)))
}

test "a student joins by an invitation, which lasts a week" {
  with_server(() => {
    tutor = log_in("tutor")
    ann = enroll(tutor, "ann")
    expect ann.get("/streets").status() == 200
    expect ann.post("/invitations", "").status() == 403
    expect tutor.get("/people").text_at("people.1.name") == "ann"
    expect join("ann", "a guess").status() == 403

    invitation = invite(tutor)
    move_clock(day * 7)
    expect join("bo", invitation).status() == 403
  })
}

test "when two people use one invitation at once, only one joins" {
  with_server(() => {
    invitation = invite(log_in("tutor"))
    statuses = simulate(only: [], () => tasks.map_index(2, i => join("s{i}", invitation).status()))
    expect statuses.sorted() == [201, 403]
  })
}
