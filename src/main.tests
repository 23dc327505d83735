// A *scene* is a test that runs the real server on a simulated network, disk and clock. Each begins
// on 2027-03-01, just after 09:00 UTC. The two here try every route, and scenes/ has the rest, by
// subject.
import server/access_test { Customer }
import server/request_search
import server/scenarios { as_user }
import ./scenes/common {
  add_street, ask, claim_at, compare, enroll, invite, join, log_in, move_count, report, set_free,
  up_the_road,
}

with scenarios

pub fn with_server(scene: fn()) {
  scenarios.run(main, settings: ["TUTOR_NAME=tutor", "TUTOR_PASSWORD=tutor password"], scene)
}

// The streets belong to the whole studio, so they're there before any student is.
fn with_streets(scene: fn()) {
  with_server(() => {
    tutor = log_in("tutor")
    for i in 0..4 {
      _ = add_street(tutor, up_the_road("Street {i}", meters: 300 * i))
    }

    scene()
  })
}

// A customer here is one student, with a count in use, one set aside, and a slot that's open.
fn set_up_student(name: Str) -> Customer {
  tutor = log_in("tutor")

  // Each customer adds two people, so this gives each a street of their own.
  people = tutor.get("/people").int_at("people.size")
  street = tutor.get("/streets").text_at("streets.{people / 2}.id")
  student = enroll(tutor, name)
  _ = set_free(student, "12:00", "14:00")

  slots = ["12:00", "13:00", "09:15"].map(time => claim_at(student, street, time).text_at("id"))
  expect report(student, slots[2], "08:45", 60, confirm_times: false).status() == 200
  _ = report(student, slots[0], "08:00", 80, confirm_times: true)
  expect move_count(student, slots[2], slots[2]).status() == 200
  _ = tutor.put("/set-aside/{slots[0]}", "")
  _ = compare(tutor, street, street)
  expect ask(tutor, street, tutor.get("/streets").text_at("streets.3.id")).status() == 201

  joined = join("{name}-spare", invite(tutor))
  spare = as_user("{name}-spare").with_login(joined)
  Customer {
    people: [student],
    staff: [tutor],
    staff_only: [
      "POST PUT DELETE /streets/*",
      "/invitations",
      "/people/*",
      "/estimates",
      "/ranking",
      "/comparison",
      "/disagreements",
      "/sole-links",
      "/recounts/*",
      "/set-aside/*",
    ],
    leavers: [(spare, tutor.new_request("DELETE", "/people/{joined.text_at("id")}", ""))],
  }
}

// This tries every route, including any that's added later. The students share the streets, and
// each one's queue depends on the others' times. scenes/privacy.tests covers the queue.
test "no route shows or changes another student's rows, or the tutor's" {
  set_time_limit(5m)
  access_test.run(with_streets, set_up_student, [
    :shared_reply("GET /streets"),
    :shared_reply("GET /queue"),
    :shared_input("POST /join", "invitation"),
  ])
}

test "no sequence of requests breaks a rule or causes a panic" (seed: request_search.Seed) {
  set_time_limit(5m)
  request_search.run(with_streets, seed, set_up_student)
}
