// What several scenes share, with one helper for each job.
import json
import time
import server/scenarios { Reply, TestClient, anonymous, as_user, move_clock }

// A time of day such as "12:00" or "12:30:01" is on the tests' first day, and any other is written
// in full. The helpers all take their times this way.
pub fn moment(text: Str) -> Moment {
  seconds = if text.count(":") == 1 { ":00" } else { "" }
  full = if text.ends_with("Z") { "{text}" } else { "2027-03-01T{text}{seconds}Z" }
  time.parse(full) else panic("it isn't a time")
}

// The clock moves by whole milliseconds, so any fraction would leave it just short.
pub fn wait_until(when: Str) { move_clock(moment(when) - Clock.now().round_down(1ms)) }

pub fn send_login(name: Str, password: Str) -> Reply {
  anonymous().post("/login", "name={name}&password={password.percent_encode()}", :form)
}

pub fn log_in(name: Str) -> TestClient {
  as_user(name).with_login(send_login(name, "{name} password"))
}

pub fn invite(tutor: TestClient) -> Text { tutor.post("/invitations", "").text_at("invitation") }

pub fn join(name: Str, invitation: Str) -> Reply {
  login = json.object().put("name", name).put("password", "{name} password")
  anonymous().post("/join", login.put("invitation", invitation).finish())
}

pub fn enroll(tutor: TestClient, name: Str) -> TestClient {
  as_user(name).with_login(join(name, invite(tutor)))
}

pub data Person is json.Json { id: Text, name: Text, is_tutor: Bool, is_removed: Bool }

pub fn people_for(tutor: TestClient) -> List<Person> {
  json.decode_strict<List<Person>>(tutor.get("/people").json_at("people"))
}

pub fn person_named(tutor: TestClient, name: Str) -> Person {
  people_for(tutor).first_where(person => person.name == name) else panic("nobody has that name")
}

pub fn remove_person(tutor: TestClient, name: Str) -> Reply {
  tutor.delete("/people/{person_named(tutor, name).id}")
}

// A street as it's sent, which may be one that the server refuses.
pub data Street is json.Json { name: Text, latitude: F64, longitude: F64 }

// Mill Lane is 130 meters from High Street, and The Quay is 303.
pub const high_street = Street { name: "High Street", latitude: 52.011, longitude: 4.358 }
pub const mill_lane = Street { name: "Mill Lane", latitude: 52.012, longitude: 4.359 }
pub const park_row = Street { name: "Park Row", latitude: 52.012, longitude: 4.360 }
pub const the_quay = Street { name: "The Quay", latitude: 52.013, longitude: 4.361 }
pub const fish_alley = Street { name: "Fish Alley", latitude: 52.013, longitude: 4.362 }

// A street about that many meters up a straight road, for a test that chooses its own walks.
pub fn up_the_road(name: Str, meters: Int = 0) -> Street {
  Street { name, latitude: 52.0 + F64(meters) / 111_195.0, longitude: 4.0 }
}

pub fn add_street(tutor: TestClient, street: Street) -> Reply {
  tutor.post("/streets", json.encode(street))
}

pub fn correct_street(tutor: TestClient, id: Str, street: Street) -> Reply {
  tutor.put("/streets/{id}", json.encode(street))
}

pub data Studio {
  tutor: TestClient,
  ann: TestClient,
  bo: TestClient,
  cy: TestClient,
  high: Text,
  mill: Text,
  park: Text,
  quay: Text,
}

// Park Row is added last, so that a test can tell the order of names from that of the ids.
pub fn new_studio(quay: Street = the_quay) -> Studio {
  tutor = log_in("tutor")
  Studio {
    high: add_street(tutor, high_street).text_at("id"),
    mill: add_street(tutor, mill_lane).text_at("id"),
    quay: add_street(tutor, quay).text_at("id"),
    park: add_street(tutor, park_row).text_at("id"),
    ann: enroll(tutor, "ann"),
    bo: enroll(tutor, "bo"),
    cy: enroll(tutor, "cy"),
    tutor,
  }
}

pub fn set_free(student: TestClient, start: Str, end: Str) -> Reply {
  span = json.object().put("start", moment(start)).put("end", moment(end)).finish()
  student.put("/free-hours", `{"spans":[` + span + "]}")
}

pub fn claim_at(student: TestClient, street: Str, start: Str) -> Reply {
  student.post("/slots", json.object().put("street", street).put("start", moment(start)).finish())
}

pub fn report(
  student: TestClient,
  slot: Str,
  start: Str,
  pedestrians: Int,
  length: Duration = 10m,
  confirm_times: Bool? = none,
) -> Reply {
  var body = json.object().put("start", moment(start)).put("end", moment(start) + length)
  if confirm_times is some(is_confirmed) { body = body.put("confirm_times", is_confirmed) }
  student.put("/slots/{slot}/count", body.put("pedestrians", pedestrians).finish())
}

// Each student claims their street for that time, and reports that many pedestrians as the slot
// ends. Returns the slots.
pub fn count_round(start: Str, counts: [(TestClient, Text, Int)]) -> List<Text> {
  slots = counts.map(((student, street, _)) => claim_at(student, street, start).text_at("id"))
  wait_until(start)
  move_clock(10m)
  for i, (student, _, pedestrians) in counts {
    expect report(student, slots[i], start, pedestrians).status() == 200
  }

  slots
}

pub fn move_count(student: TestClient, slot: Str, to: Str) -> Reply {
  student.post("/slots/{slot}/move-count", json.object().put("to", to).finish())
}

// What each student sees of their own slots.
pub fn all_slots(students: [TestClient]) -> List<Text> {
  students.map(student => student.get("/slots").body)
}

// The street, time and purpose of each offer in a student's queue.
pub fn offers_for(student: TestClient, filter: Str = "") -> List<Text> {
  listed = student.get("/queue?{filter}")
  List.filled_by(listed.int_at("offers.size"), i => {
    [street, start, purpose] = ["street_name", "start", "purpose"].map(
      field => listed.text_at("offers.{i}.{field}")
    ) else panic("there are three")
    "{street} at {start[11..16]}, {purpose}"
  })
}

pub fn compare(tutor: TestClient, street: Str, against: Str) -> Reply {
  tutor.get("/comparison?street={street}&against={against}")
}

pub fn float_at(reply: Reply, path: Str) -> F64 {
  reply.json_at(path).to_float() else panic("it isn't a number")
}

pub fn rounded(reply: Reply, path: Str, places: u8 = 1) -> Text {
  float_at(reply, path).to_fixed(places)
}

pub data SoleLink is json.Json {
  slot: Text,
  person: Text,
  street: Text,
  street_name: Text,
  start: Moment,
  pairs: Int,
  parted_from: List<Text>,
}

pub fn sole_links_for(tutor: TestClient) -> List<SoleLink> {
  json.decode_strict<List<SoleLink>>(tutor.get("/sole-links").json_at("counts"))
}

pub data Suspect is json.Json {
  slot: Text,
  street_name: Text,
  pedestrians: Int,
  factor: F64,
  standard_errors: F64,
}

pub data Disagreement is json.Json { suspects: List<Suspect> }

pub fn disagreements_for(tutor: TestClient) -> List<Disagreement> {
  json.decode<List<Disagreement>>(tutor.get("/disagreements").json_at("disagreements"))
}

// The slots of each disagreement's suspects, sorted.
pub fn suspected_slots(tutor: TestClient) -> List<List<Text>> {
  disagreements_for(tutor).map(each => each.suspects.map(suspect => suspect.slot).sorted())
}

pub fn ask(tutor: TestClient, street: Str, against: Str) -> Reply {
  tutor.post("/recounts", json.object().put("street", street).put("against", against).finish())
}

pub fn statuses_for(tutor: TestClient) -> List<Text> {
  listed = tutor.get("/recounts")
  List.filled_by(listed.int_at("recounts.size"), i => listed.text_at("recounts.{i}.status"))
}

// The students that a generated test chooses from.
pub type Student = ann | bo
