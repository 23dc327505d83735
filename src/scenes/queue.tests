// Free hours, and the slots that the service chooses in them.
import json
import tasks
import server/scenarios { move_clock }
import ../main { with_server }
import ./common {
  Street, add_street, claim_at, enroll, high_street, log_in, mill_lane, moment, report, set_free,
  up_the_road,
}

with scenarios

test "new free hours replace the old ones" {
  with_server(() => {
    ann = enroll(log_in("tutor"), "ann")
    expect ann.get("/free-hours").int_at("spans.size") == 0
    _ = set_free(ann, "10:00", "11:00")
    _ = set_free(ann, "14:00", "15:00")
    expect set_free(ann, "15:00", "14:00").status() == 400

    year = `{"spans":[{"start":"2027-01-01T00:00:00Z","end":"2028-01-01T00:00:00Z"}]}`
    expect ann.put("/free-hours", year).text_at("error") == "too_many_hours"

    saved = ann.get("/free-hours")
    expect saved.int_at("spans.size") == 1 and saved.text_at("spans.0.start") == "{moment("14:00")}"
  })
}

test "the first queue of a survey opens a round at each of the first 20 quarter hours" {
  with_server(() => {
    tutor = log_in("tutor")
    for street in [high_street, mill_lane] { _ = add_street(tutor, street) }
    (ann, bo) = (enroll(tutor, "ann"), enroll(tutor, "bo"))
    eight = "2027-03-02T08:00:00Z"
    for student in [ann, bo] { _ = set_free(student, eight, "2027-03-02T18:00:00Z") }

    listed = ann.get("/queue")
    expect listed.int_at("offers.size") == 20
    for i in 0..20 {
      expect listed.text_at("offers.{i}.start") == "{moment(eight) + i * 15m}"
      expect listed.text_at("offers.{i}.purpose") == "opens_round"
      expect listed.text_at("offers.{i}.street_name") == "High Street"
      expect listed.int_at("offers.{i}.partners") == 0
      expect listed.int_at("offers.{i}.others_free") == 1
    }
  })
}

test "the service brings two students together in the hours that they share" {
  with_server(() => {
    tutor = log_in("tutor")
    streets = ["High", "Low"].map(name => add_street(tutor, up_the_road(name)).text_at("id"))
    (ann, bo) = (enroll(tutor, "ann"), enroll(tutor, "bo"))
    _ = set_free(ann, "09:00", "13:00")
    expect ann.post("/slots", `{}`).text_at("error") == "no_useful_slot"

    _ = set_free(bo, "12:30", "18:00")
    offered = ann.get("/queue")
    expect offered.int_at("offers.size") == 2
      and offered.text_at("offers.0.purpose") == "opens_round"
    expect ann.post("/slots", `{}`).text_at("start") == "{moment("12:30")}"
    expect bo.get("/queue").text_at("offers.0.purpose") == "links_groups"

    joined = bo.post("/slots", `{}`)
    expect joined.text_at("start") == "{moment("12:30")}" and joined.text_at("street") == streets[1]
  })
}

test "the service chooses whichever of the street and the time is left out" {
  with_server(() => {
    tutor = log_in("tutor")
    streets =
      ["High", "Low", "Quay"].map(name => add_street(tutor, up_the_road(name)).text_at("id"))
    (ann, bo, cy) = (enroll(tutor, "ann"), enroll(tutor, "bo"), enroll(tutor, "cy"))
    for time in ["09:15", "15:00"] { _ = claim_at(ann, streets[0], time) }
    _ = set_free(bo, "09:00", "18:00")

    // 09:15 would be too short a notice.
    by_street = bo.post("/slots", json.object().put("street", streets[1]).finish())
    expect by_street.text_at("start") == "{moment("15:00")}"
    by_time = cy.post("/slots", json.object().put("start", moment("15:00")).finish())
    expect by_time.text_at("street") == streets[2]

    expect cy.get("/queue?start={moment("09:15")}").int_at("offers.0.partners") == 1
    expect cy.get("/queue?start={moment("08:00")}").text_at("error") == "in_the_past"
    expect cy.get("/queue?street=unknown").status() == 404
  })
}

test "two students who take turns link three streets that are 400 meters apart" {
  with_server(() => {
    tutor = log_in("tutor")
    for i in 0..3 {
      _ = add_street(tutor, up_the_road("Street {i}", meters: 400 * i))
    }

    students = ["ann", "bo"].map(name => enroll(tutor, name))
    for student in students { _ = set_free(student, "12:00", "14:00") }

    slots = List.filled_by(4, i => students[i % 2].post("/slots", `{}`))
    move_clock(5h)
    for i, slot in slots {
      expect report(students[i % 2], slot.text_at("id"), slot.text_at("start"), 100).status() == 200
    }

    expect tutor.get("/estimates").int_at("groups.0.streets.size") == 3
  })
}

test "students who ask at once are given different streets in one round" {
  with_server(() => {
    tutor = log_in("tutor")
    for name in ["High", "Low", "Quay"] { _ = add_street(tutor, up_the_road(name)) }
    students = ["ann", "bo", "cy"].map(name => enroll(tutor, name))
    for student in students { _ = set_free(student, "12:00", "14:00") }

    slots = simulate(only: [], () => tasks.map_index(3, i => students[i].post("/slots", `{}`)))
    expect slots.all(slot => slot.text_at("start") == "{moment("12:00")}")
    expect slots.map(slot => slot.text_at("street_name")).sorted() == ["High", "Low", "Quay"]
  })
}
