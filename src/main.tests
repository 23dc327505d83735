// These tests run the real server on a simulated network, disk and clock. Each begins on
// 2027-03-01, just after 09:00 UTC.
import csv
import server/access_test { Customer }
import server/request_search
import server/scenarios { Reply, TestClient, anonymous, as_user, kill, move_clock, start }
import server/two_worlds
import ./helpers { is_near }
import ./scenes/common {
  SoleLink, Street, Studio, Suspect, add_street, ask, claim_at, compare, correct_street,
  count_round, disagreements_for, enroll, fish_alley, high_street, invite, join, log_in, mill_lane,
  moment, move_count, new_studio, offers_for, park_row, person_named, report, rounded, set_free,
  sole_links_for, statuses_for, the_quay, up_the_road, wait_until,
}

with scenarios

pub fn with_server(scene: fn()) {
  scenarios.run(main, settings: ["TUTOR_NAME=tutor", "TUTOR_PASSWORD=tutor password"], scene)
}

test "the tutor can compare only the streets whose counts really overlapped" {
  with_server(() => {
    tutor = log_in("tutor")
    streets =
      ["High", "Low", "Quay"].map(name => add_street(tutor, up_the_road(name)).text_at("id"))
    students = ["ann", "bo", "cy"].map(name => enroll(tutor, name))
    slots = List.filled_by(
      3,
      i => claim_at(students[i], streets[i], ["12:00", "12:00", "12:15"][i]).text_at("id"),
    )
    expect compare(tutor, streets[0], streets[1]).text_at("error") == "not_linked"

    // Bo was booked with Ann, but came late and counted with Cy.
    move_clock(4h)
    _ = report(students[0], slots[0], "12:00", 100)
    _ = report(students[1], slots[1], "12:12", 100)
    _ = report(students[2], slots[2], "12:15", 400)
    expect compare(tutor, streets[0], streets[1]).text_at("error") == "not_linked"
    expect rounded(compare(tutor, streets[2], streets[1]), "ratio.value") == "4.0"
    expect compare(tutor, streets[0], "unknown").status() == 404

    estimates = tutor.get("/estimates")
    expect estimates.int_at("groups.size") == 1 and estimates.int_at("groups.0.streets.size") == 2
    expect estimates.text_at("groups.0.streets.0.street_name") == "Quay"
    expect rounded(estimates, "groups.0.streets.0.traffic.value") == "2.0"
    expect estimates.text_at("unlinked.0.street_name") == "High"
    expect students[0].get("/estimates").status() == 403
  })
}

test "the tutor is shown a count that disagrees, and can set it aside" {
  with_server(() => {
    tutor = log_in("tutor")
    streets =
      ["High", "Low", "Quay"].map(name => add_street(tutor, up_the_road(name)).text_at("id"))
    students = ["ann", "bo", "cy"].map(name => enroll(tutor, name))
    slots = List.filled_by(9, i => {
      claim_at(students[i % 3], streets[i % 3], "{10 + i / 3}:00").text_at("id")
    })

    expect tutor.put("/set-aside/{slots[4]}", "").status() == 404

    move_clock(4h)
    for i, slot in slots {
      pedestrians = if i == 4 { 1_000 } else { 100 }
      _ = report(students[i % 3], slot, "{10 + i / 3}:00", pedestrians)
    }

    found = tutor.get("/disagreements")
    expect found.int_at("disagreements.size") == 1
    expect found.int_at("disagreements.0.suspects.size") == 1
    expect found.text_at("disagreements.0.suspects.0.slot") == slots[4]
    expect rounded(found, "disagreements.0.suspects.0.factor") == "10.0"

    expect students[1].put("/set-aside/{slots[4]}", "").status() == 403
    expect tutor.put("/set-aside/{slots[4]}", "").status() == 204
    expect tutor.get("/disagreements").int_at("disagreements.size") == 0
    expect rounded(compare(tutor, streets[1], streets[0]), "ratio.value") == "1.0"
    expect students[1].get("/slots").json_at("slots.1.is_set_aside") == "true"

    expect tutor.delete("/set-aside/{slots[4]}").status() == 204
    expect tutor.get("/disagreements").int_at("disagreements.size") == 1
  })
}

// The streets belong to the whole studio, so they're there before any student is.
fn with_streets(scene: fn()) {
  with_server(() => {
    tutor = log_in("tutor")
    for i in 0..4 {
      _ = add_street(tutor, up_the_road("Street {i}", meters: 300 * i))
    }

    scene()
  })
}

// A customer here is one student, with a count in use, one set aside, and a slot that's open.
fn set_up_student(name: Str) -> Customer {
  tutor = log_in("tutor")

  // Each customer adds two people, so this gives each a street of their own.
  people = tutor.get("/people").int_at("people.size")
  street = tutor.get("/streets").text_at("streets.{people / 2}.id")
  student = enroll(tutor, name)
  _ = set_free(student, "12:00", "14:00")

  slots = ["12:00", "13:00", "09:15"].map(time => claim_at(student, street, time).text_at("id"))
  expect report(student, slots[2], "08:45", 60, confirm_times: false).status() == 200
  _ = report(student, slots[0], "08:00", 80, confirm_times: true)
  expect move_count(student, slots[2], slots[2]).status() == 200
  _ = tutor.put("/set-aside/{slots[0]}", "")
  _ = compare(tutor, street, street)
  expect ask(tutor, street, tutor.get("/streets").text_at("streets.3.id")).status() == 201

  joined = join("{name}-spare", invite(tutor))
  spare = as_user("{name}-spare").with_login(joined)
  Customer {
    people: [student],
    staff: [tutor],
    staff_only: [
      "POST PUT DELETE /streets/*",
      "/invitations",
      "/people/*",
      "/estimates",
      "/ranking",
      "/comparison",
      "/disagreements",
      "/sole-links",
      "/recounts/*",
      "/set-aside/*",
    ],
    leavers: [(spare, tutor.new_request("DELETE", "/people/{joined.text_at("id")}", ""))],
  }
}

// This tries every route, including any that's added later. The students share the streets, and
// each one's queue depends on the others' times. The `two_worlds` tests below cover the queue.
test "no route shows or changes another student's rows, or the tutor's" {
  set_time_limit(5m)
  access_test.run(with_streets, set_up_student, [
    :shared_reply("GET /streets"),
    :shared_reply("GET /queue"),
    :shared_input("POST /join", "invitation"),
  ])
}

test "no sequence of requests breaks a rule or causes a panic" (seed: request_search.Seed) {
  set_time_limit(5m)
  request_search.run(with_streets, seed, set_up_student)
}

// High Street is to be linked once with each of three streets, and Cy is free to check one link.
// Returns Ann, Bo, Cy, and Bo's slot in the last of those streets, which isn't reported.
fn link_high_street() -> (TestClient, TestClient, TestClient, Text) {
  tutor = log_in("tutor")
  streets =
    ["High", "Low", "Mews", "Quay"].map(name => add_street(tutor, up_the_road(name)).text_at("id"))
  (ann, bo, cy) = (enroll(tutor, "ann"), enroll(tutor, "bo"), enroll(tutor, "cy"))
  var last = ""
  for i in 1..4 {
    slot = claim_at(ann, streets[0], "1{i}:00").text_at("id")
    _ = report(ann, slot, "0{i}:00", 100, confirm_times: true)
    last = claim_at(bo, streets[i], "1{i}:00").text_at("id")
    if i < 3 { _ = report(bo, last, "0{i}:00", 100, confirm_times: true) }
  }

  _ = claim_at(ann, streets[0], "15:00")
  _ = set_free(cy, "15:00", "17:00")
  (ann, bo, cy, last)
}

// A low count makes a less certain link, which once drew the queue to its street.
test "no student can tell how many pedestrians another counted" {
  set_time_limit(5m)
  two_worlds.run(with_server, worlds => {
    (ann, bo, cy, slot) = link_high_street()
    _ = worlds.secretly_either(
      owner: bo,
      outsiders: [ann, cy, anonymous()],
      () => report(bo, slot, "03:00", 10, confirm_times: true),
      () => report(bo, slot, "03:00", 500, confirm_times: true),
    )

    expect cy.get("/queue").text_at("offers.0.purpose") == "checks_weak_link"
    claim_and_pry(cy, slot)
  })
}

// `two_worlds` compares these replies too, and can't make up these requests by itself.
fn claim_and_pry(student: TestClient, others_slot: Str) {
  expect student.delete("/slots/{others_slot}").status() == 404
  expect move_count(student, others_slot, others_slot).status() == 404
  expect report(student, others_slot, "03:00", 10, confirm_times: true).status() == 404
  high = student.get("/streets").text_at("streets.0.id")
  expect claim_at(student, high, "13:00").text_at("error") == "slot_taken"
  expect student.get("/queue?start={moment("13:00")}").status() == 200
  expect student.delete("/slots/{student.post("/slots", `{}`).text_at("id")}").status() == 204
}

fn count_and_give_hours(student: TestClient) -> Reply {
  low = student.get("/streets").text_at("streets.1.id")
  _ = set_free(student, "16:00", "17:00")
  _ = claim_at(student, low, "16:00")
  slot = claim_at(student, low, "17:00").text_at("id")
  report(student, slot, "04:00", 60, confirm_times: true)
}

test "no student can tell whose a slot, a count or a free hour is" {
  set_time_limit(5m)
  two_worlds.run(with_server, worlds => {
    (ann, bo, cy, slot) = link_high_street()
    _ = worlds.secretly_either(
      owner: bo,
      outsiders: [cy, anonymous()],
      () => count_and_give_hours(bo),
      () => count_and_give_hours(ann),
    )

    expect cy.get("/queue?start={moment("16:00")}").int_at("offers.0.others_free") == 1
    claim_and_pry(cy, slot)
  })
}

test "no student can tell anything of a count that's set aside, except that it is" {
  set_time_limit(5m)
  two_worlds.run(with_server, worlds => {
    (ann, bo, cy, slot) = link_high_street()
    _ = worlds.secretly_either(
      owner: bo,
      outsiders: [ann, cy],
      () => report(bo, slot, "03:00", 10, confirm_times: true),
      () => report(bo, slot, "05:00", 500, length: 30m, confirm_times: true),
    )

    expect log_in("tutor").put("/set-aside/{slot}", "").status() == 204
    claim_and_pry(cy, slot)
  })
}

fn SoleLink.summary(self) -> Text { "{@street_name} at {"{@start}"[11..16]}, {@pairs}" }

test "a count is a sole link until its streets are connected another way" {
  with_server(() => {
    Studio { tutor, ann, bo, high, mill, park, quay, .. } = new_studio()
    expect sole_links_for(tutor) == []
    first = count_round("12:00", [(ann, high, 100), (bo, quay, 100)])
    _ = count_round("13:00", [(ann, quay, 100), (bo, mill, 100)])
    _ = count_round("13:30", [(ann, park, 100)])

    listed = sole_links_for(tutor)
    at_one: List<Text> = ["Mill Lane at 13:00, 2", "The Quay at 13:00, 2"]
    expect listed.map(it => it.summary())
      == ["High Street at 12:00, 2", "The Quay at 12:00, 2", at_one[0], at_one[1]]
    expect listed.map(it => it.parted_from) == [[quay], [high], [quay], [mill]]
    expect listed[1].slot == first[1] and listed[1].street == quay
    expect listed[1].person == person_named(tutor, "bo").id
    expect ann.get("/sole-links").status() == 403

    _ = count_round("14:00", [(ann, high, 100), (bo, quay, 100)])
    expect sole_links_for(tutor).map(it => it.summary()) == at_one

    last = count_round("15:00", [(ann, high, 100), (bo, mill, 100)])
    expect sole_links_for(tutor) == []
    for slot in last {
      _ = tutor.put("/set-aside/{slot}", "")
      expect sole_links_for(tutor).map(it => it.summary()) == at_one
      _ = tutor.delete("/set-aside/{slot}")
    }
  })
}

test "a count that overlaps two others, which miss each other, parts the most pairs" {
  with_server(() => {
    Studio { tutor, ann, bo, cy, high, mill, park, .. } = new_studio()
    slots = [
      claim_at(ann, high, "12:00"),
      claim_at(bo, mill, "12:00"),
      claim_at(cy, park, "12:00"),
    ].map(reply => reply.text_at("id"))
    wait_until("13:00")
    _ = report(ann, slots[0], "12:00", 100)
    _ = report(bo, slots[1], "12:06", 100)
    _ = report(cy, slots[2], "12:12", 100)

    listed = sole_links_for(tutor)
    expect listed.map(it => it.summary())
      == ["Mill Lane at 12:06, 3", "High Street at 12:00, 2", "Park Row at 12:12, 2"]
    expect listed.map(it => it.parted_from) == [[high, park], [mill], [mill]]

    // The streets are in order of name, and not of when they were added or of capitals.
    _ = correct_street(tutor, park, Street { ..park_row, name: "de Markt" })
    expect sole_links_for(tutor)[0].parted_from == [park, high]
  })
}

// The student counts High Street at 10:00, and holds it at 15:00.
fn count_and_wait_in(high: Str, student: TestClient, pedestrians: Int) -> Reply {
  _ = claim_at(student, high, "15:00")
  slot = claim_at(student, high, "10:00").text_at("id")
  wait_until("10:10")
  report(student, slot, "10:00", pedestrians)
}

test "no recount shows a student another's numbers, or whose a slot is" {
  set_time_limit(5m)
  two_worlds.run(with_server, worlds => {
    Studio { tutor, ann, bo, cy, high, mill, park, quay } = new_studio()
    for street in [quay, mill] { _ = ask(tutor, high, street) }
    _ = ask(tutor, park, mill)
    own = claim_at(cy, quay, "10:00").text_at("id")
    for student in [bo, cy] { _ = set_free(student, "15:00", "16:00") }
    _ = worlds.secretly_either(
      owner: bo,
      outsiders: [cy, anonymous()],
      () => count_and_wait_in(high, bo, 10),
      () => count_and_wait_in(high, ann, 500),
    )

    expect report(cy, own, "10:00", 60).status() == 200
    expect statuses_for(tutor) == ["done", "open", "open"]
    expect offers_for(cy)[..2]
      == ["Mill Lane at 15:00, completes_recount", "Park Row at 15:15, starts_recount"]
    expect cy.post("/slots", `{}`).status() == 201
  })
}

fn expect_ranking(tutor: TestClient, rows: [Str]) {
  reply = tutor.get("/ranking")
  expect reply.status() == 200 and reply.header("content-type") == "text/csv; charset=utf-8"
  lines = rows.map(row => "{row}\r\n")
  expect reply.body == "rank,street,latitude,longitude,percent,counts\r\n" + lines.join("")
}

test "the ranking is the tutor's alone, and lists streets that nobody has counted" {
  with_server(() => {
    Studio { tutor, ann, high, mill, park, quay, .. } = new_studio()
    for caller in [ann, anonymous()] {
      (refusal, usual) = (caller.get("/ranking"), caller.get("/estimates"))
      expect refusal.status() == usual.status() and refusal.body == usual.body
    }

    expect ann.get("/ranking").status() == 403
    expect anonymous().get("/ranking").status() == 401
    expect_ranking(tutor, [
      ",High Street,52.011000,4.358000,,0",
      ",Mill Lane,52.012000,4.359000,,0",
      ",Park Row,52.012000,4.360000,,0",
      ",The Quay,52.013000,4.361000,,0",
    ])

    for street in [high, mill, park, quay] { _ = tutor.delete("/streets/{street}") }

    expect_ranking(tutor, [])
  })
}

test "the ranking survives a restart, and follows a correction and a setting aside" {
  with_server(() => {
    Studio { tutor, ann, bo, cy, high, mill, quay, .. } = new_studio()
    slots = count_round("12:00", [(ann, high, 240), (bo, mill, 120), (cy, quay, 60)])
    for _ in 0..2 {
      expect_ranking(tutor, [
        "1,High Street,52.011000,4.358000,100.0,1",
        "2,Mill Lane,52.012000,4.359000,50.1,1",
        "3,The Quay,52.013000,4.361000,25.2,1",
        ",Park Row,52.012000,4.360000,,0",
      ])

      kill()
      start([])
    }

    _ = report(cy, slots[2], "12:00", 480)
    _ = tutor.put("/set-aside/{slots[0]}", "")
    expect_ranking(tutor, [
      "1,The Quay,52.013000,4.361000,100.0,1",
      "2,Mill Lane,52.012000,4.359000,25.1,1",
      ",High Street,52.011000,4.358000,,0",
      ",Park Row,52.012000,4.360000,,0",
    ])
  })
}

test "streets that were counted at different hours are ranked through the one that links them" {
  with_server(() => {
    Studio { tutor, ann, bo, high, park, quay, .. } = new_studio()
    _ = count_round("12:00", [(ann, high, 240), (bo, quay, 60)])
    _ = count_round("18:00", [(ann, quay, 20), (bo, park, 163)])
    expect_ranking(tutor, [
      "1,Park Row,52.012000,4.360000,100.0,1",
      "2,High Street,52.011000,4.358000,49.8,1",
      "3,The Quay,52.013000,4.361000,12.5,2",
      ",Mill Lane,52.012000,4.359000,,0",
    ])
  })
}

test "the ranking has a street's name and place as they now stand" {
  with_server(() => {
    Studio { tutor, ann, bo, cy, high, mill, park, quay } = new_studio()
    di = enroll(tutor, "di")
    _ = count_round("12:00", [(ann, high, 240), (bo, mill, 120), (cy, park, 120), (di, quay, 60)])
    _ = correct_street(tutor, park, Street {
      name: `de "Brücke", east`,
      latitude: -0.5,
      longitude: -12.3456789,
    })

    expect_ranking(tutor, [
      "1,High Street,52.011000,4.358000,100.0,1",
      `2,"de ""Brücke"", east",-0.500000,-12.345679,50.1,1`,
      "2,Mill Lane,52.012000,4.359000,50.1,1",
      "4,The Quay,52.013000,4.361000,25.2,1",
    ])
  })
}

test "streets whose percentages are written the same share a rank" {
  with_server(() => {
    Studio { tutor, ann, bo, cy, high, mill, park, quay } = new_studio()
    di = enroll(tutor, "di")
    _ = count_round("12:00", [
      (ann, high, 9_998),
      (bo, mill, 10_000),
      (cy, park, 0),
      (di, quay, 5_000),
    ])
    expect_ranking(tutor, [
      "1,High Street,52.011000,4.358000,100.0,1",
      "1,Mill Lane,52.012000,4.359000,100.0,1",
      "3,The Quay,52.013000,4.361000,50.0,1",
      "4,Park Row,52.012000,4.360000,0.0,1",
    ])
  })
}

test "a second group is ranked only once a chain connects it with the first" {
  with_server(() => {
    Studio { tutor, ann, bo, high, mill, park, quay, .. } = new_studio()
    _ = count_round("12:00", [(ann, park, 900), (bo, quay, 60)])
    _ = count_round("13:00", [(ann, high, 240), (bo, mill, 120)])
    expect_ranking(tutor, [
      "1,High Street,52.011000,4.358000,100.0,1",
      "2,Mill Lane,52.012000,4.359000,50.1,1",
      ",Park Row,52.012000,4.360000,,1",
      ",The Quay,52.013000,4.361000,,1",
    ])

    _ = count_round("14:00", [(ann, mill, 100), (bo, quay, 100)])
    expect_ranking(tutor, [
      "1,Park Row,52.012000,4.360000,100.0,1",
      "2,High Street,52.011000,4.358000,13.4,1",
      "3,Mill Lane,52.012000,4.359000,6.7,2",
      "3,The Quay,52.013000,4.361000,6.7,2",
    ])
  })
}

// Sets up a survey with a round each hour, which has the numbers of the first few of five streets.
// Returns the tutor.
fn survey_of(rounds: [List<Int>]) -> TestClient {
  tutor = log_in("tutor")
  town = [high_street, mill_lane, park_row, the_quay, fish_alley]
  streets = town[..rounds[0].size].map(street => add_street(tutor, street).text_at("id"))
  students = List.filled_by(streets.size, i => enroll(tutor, "student{i}"))
  for hour, numbers in rounds {
    counts = List.filled_by(streets.size, i => (students[i], streets[i], numbers[i]))
    _ = count_round("{10 + hour}:00", counts)
  }

  tutor
}

fn times(count: Size, round: List<Int>) -> List<List<Int>> { List.filled(count, round) }

// The suspect of each disagreement, which has to have just one.
fn only_suspects(tutor: TestClient) -> List<Suspect> {
  listed = disagreements_for(tutor)
  expect listed.all(each => each.suspects.size == 1)
  suspects = listed.map(each => each.suspects[0])
  expect Set.of(suspects.map(suspect => suspect.slot)).size == suspects.size
  suspects
}

test "two slips that are alike have the same figures" {
  with_server(() => {
    suspects = only_suspects(survey_of(times(5, [600, 300, 5]) + times(2, [600, 300, 500])))
    expect suspects.map(suspect => suspect.pedestrians) == [500, 500]
    expect suspects.all(suspect => 85.0 < suspect.factor < 105.0)
    expect is_near(suspects[0].factor, suspects[1].factor, share: 0.01)
    expect is_near(suspects[0].standard_errors, suspects[1].standard_errors, share: 0.01)
  })
}

test "two unlike slips each have their own factor, and the worse comes first" {
  with_server(() => {
    tutor = survey_of([[400, 200, 100, 300], [400, 200, 10, 300], [400, 800, 100, 300]])
    suspects = only_suspects(tutor)
    expect suspects.map(suspect => suspect.pedestrians).sorted() == [10, 800]
    expect suspects[0].standard_errors >= suspects[1].standard_errors
    expect suspects.any(suspect => suspect.pedestrians == 800 and 3.7 < suspect.factor < 4.3)
    expect suspects.any(suspect => suspect.pedestrians == 10 and 0.09 < suspect.factor < 0.12)
  })
}

test "two slips are blamed, and not the three honest counts of their street" {
  with_server(() => {
    tutor = survey_of(times(3, [600, 300, 5]) + times(2, [600, 300, 50]))
    suspects = only_suspects(tutor)
    expect suspects.map(suspect => suspect.pedestrians) == [50, 50]
    for suspect in suspects {
      expect 8.0 < suspect.factor < 11.0
      expect tutor.put("/set-aside/{suspect.slot}", "").status() == 204
    }

    expect disagreements_for(tutor).is_empty()
    expect tutor.get("/ranking").body.contains("3,Park Row,52.012000,4.360000,0.9,3")
  })
}

test "two slips are blamed, and not the four or five honest counts of a very quiet street" {
  (honest, usual) = each((4, 3), (5, 1))
  with_server(() => {
    tutor = survey_of(times(honest, [600, 300, usual]) + times(2, [600, 300, 300]))
    expect only_suspects(tutor).map(suspect => "{suspect.street_name} {suspect.pedestrians}")
      == ["Park Row 300", "Park Row 300"]
  })
}

test "two slips are blamed, and not the three honest counts of their round" {
  with_server(() => {
    tutor = survey_of(times(4, [600, 400, 30, 20, 20]) + [[6_000, 4_000, 30, 20, 20]])
    suspects = only_suspects(tutor)
    expect suspects.map(suspect => suspect.pedestrians).sorted() == [4_000, 6_000]
    expect suspects.all(suspect => 8.0 < suspect.factor < 12.0)
  })
}

test "a 0 isn't listed where hardly anyone should have passed" {
  rounds = each(
    times(3, [600, 300, 0]) + [[20, 10, 0]],
    times(3, [1_000, 500, 2]) + [[10, 5, 0]],
    times(1, [600, 6]) + [[0, 0]],
  )

  with_server(() => { expect disagreements_for(survey_of(rounds)).is_empty() })
}

test "a 0 is listed where many should have passed" {
  with_server(() => {
    suspects = only_suspects(survey_of(times(3, [600, 300, 100]) + [[600, 300, 0]]))
    expect suspects.size == 1 and suspects[0].pedestrians == 0 and suspects[0].factor < 0.05
  })
}

test "streets with identical counts share a rank, even at an exact half" {
  // Each street is counted from noon, with that many pedestrians and for that long.
  var counts = [mill_lane, park_row, the_quay].map(street => (street, 7, 16m))
  if each(false, true) { counts.reverse() }
  counts.insert(each(0..4), (high_street, 112, 15m))
  with_server(() => {
    tutor = log_in("tutor")
    students = List.filled_by(counts.size, i => enroll(tutor, "student{i}"))
    slots = List.filled_by(counts.size, i => {
      claim_at(students[i], add_street(tutor, counts[i].0).text_at("id"), "12:00").text_at("id")
    })

    move_clock(4h)
    for i, (_, pedestrians, length) in counts {
      expect report(students[i], slots[i], "12:00", pedestrians, length).status() == 200
    }

    rows = csv.rows(tutor.get("/ranking").body, ',')[1..]
    tied = rows[1][4]
    expect tied == "6.2" or tied == "6.3"
    expect rows.map(cells => "{cells[0]} {cells[1]} {cells[4]}")
      == ["1 High Street 100.0", "2 Mill Lane {tied}", "2 Park Row {tied}", "2 The Quay {tied}"]
  })
}
