// What a student can't tell of the others. Each test runs twice, with a secret that differs.
import server/scenarios { Reply, TestClient, anonymous }
import server/two_worlds
import ../main { with_server }
import ./common {
  Studio, add_street, ask, claim_at, enroll, log_in, moment, move_count, new_studio, offers_for,
  report, set_free, statuses_for, up_the_road, wait_until,
}

with scenarios

// High Street is to be linked once with each of three streets, and Cy is free to check one link.
// Returns Ann, Bo, Cy, and Bo's slot in the last of those streets, which isn't reported.
fn link_high_street() -> (TestClient, TestClient, TestClient, Text) {
  tutor = log_in("tutor")
  streets =
    ["High", "Low", "Mews", "Quay"].map(name => add_street(tutor, up_the_road(name)).text_at("id"))
  (ann, bo, cy) = (enroll(tutor, "ann"), enroll(tutor, "bo"), enroll(tutor, "cy"))
  var last = ""
  for i in 1..4 {
    slot = claim_at(ann, streets[0], "1{i}:00").text_at("id")
    _ = report(ann, slot, "0{i}:00", 100, confirm_times: true)
    last = claim_at(bo, streets[i], "1{i}:00").text_at("id")
    if i < 3 { _ = report(bo, last, "0{i}:00", 100, confirm_times: true) }
  }

  _ = claim_at(ann, streets[0], "15:00")
  _ = set_free(cy, "15:00", "17:00")
  (ann, bo, cy, last)
}

// `two_worlds` compares these replies too, and can't make up these requests by itself.
fn claim_and_pry(student: TestClient, others_slot: Str) {
  expect student.delete("/slots/{others_slot}").status() == 404
  expect move_count(student, others_slot, others_slot).status() == 404
  expect report(student, others_slot, "03:00", 10, confirm_times: true).status() == 404
  high = student.get("/streets").text_at("streets.0.id")
  expect claim_at(student, high, "13:00").text_at("error") == "slot_taken"
  expect student.get("/queue?start={moment("13:00")}").status() == 200
  expect student.delete("/slots/{student.post("/slots", `{}`).text_at("id")}").status() == 204
}

// A low count makes a less certain link, which once drew the queue to its street.
test "no student can tell how many pedestrians another counted" {
  set_time_limit(5m)
  two_worlds.run(with_server, worlds => {
    (ann, bo, cy, slot) = link_high_street()
    _ = worlds.secretly_either(
      owner: bo,
      outsiders: [ann, cy, anonymous()],
      () => report(bo, slot, "03:00", 10, confirm_times: true),
      () => report(bo, slot, "03:00", 500, confirm_times: true),
    )

    expect cy.get("/queue").text_at("offers.0.purpose") == "checks_weak_link"
    claim_and_pry(cy, slot)
  })
}

fn count_and_give_hours(student: TestClient) -> Reply {
  low = student.get("/streets").text_at("streets.1.id")
  _ = set_free(student, "16:00", "17:00")
  _ = claim_at(student, low, "16:00")
  slot = claim_at(student, low, "17:00").text_at("id")
  report(student, slot, "04:00", 60, confirm_times: true)
}

test "no student can tell whose a slot, a count or a free hour is" {
  set_time_limit(5m)
  two_worlds.run(with_server, worlds => {
    (ann, bo, cy, slot) = link_high_street()
    _ = worlds.secretly_either(
      owner: bo,
      outsiders: [cy, anonymous()],
      () => count_and_give_hours(bo),
      () => count_and_give_hours(ann),
    )

    expect cy.get("/queue?start={moment("16:00")}").int_at("offers.0.others_free") == 1
    claim_and_pry(cy, slot)
  })
}

test "no student can tell anything of a count that's set aside, except that it is" {
  set_time_limit(5m)
  two_worlds.run(with_server, worlds => {
    (ann, bo, cy, slot) = link_high_street()
    _ = worlds.secretly_either(
      owner: bo,
      outsiders: [ann, cy],
      () => report(bo, slot, "03:00", 10, confirm_times: true),
      () => report(bo, slot, "05:00", 500, length: 30m, confirm_times: true),
    )

    expect log_in("tutor").put("/set-aside/{slot}", "").status() == 204
    claim_and_pry(cy, slot)
  })
}

// The student counts High Street at 10:00, and holds it at 15:00.
fn count_and_wait_in(high: Str, student: TestClient, pedestrians: Int) -> Reply {
  _ = claim_at(student, high, "15:00")
  slot = claim_at(student, high, "10:00").text_at("id")
  wait_until("10:10")
  report(student, slot, "10:00", pedestrians)
}

test "no recount shows a student another's numbers, or whose a slot is" {
  set_time_limit(5m)
  two_worlds.run(with_server, worlds => {
    Studio { tutor, ann, bo, cy, high, mill, park, quay } = new_studio()
    for street in [quay, mill] { _ = ask(tutor, high, street) }
    _ = ask(tutor, park, mill)
    own = claim_at(cy, quay, "10:00").text_at("id")
    for student in [bo, cy] { _ = set_free(student, "15:00", "16:00") }
    _ = worlds.secretly_either(
      owner: bo,
      outsiders: [cy, anonymous()],
      () => count_and_wait_in(high, bo, 10),
      () => count_and_wait_in(high, ann, 500),
    )

    expect report(cy, own, "10:00", 60).status() == 200
    expect statuses_for(tutor) == ["done", "open", "open"]
    expect offers_for(cy)[..2]
      == ["Mill Lane at 15:00, completes_recount", "Park Row at 15:15, starts_recount"]
    expect cy.post("/slots", `{}`).status() == 201
  })
}
