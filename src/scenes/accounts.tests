// Joining, logging in, and being removed.
import tasks
import server/scenarios { day, move_clock, start }
import ../main { with_server }
import ./common {
  Studio, add_street, claim_at, enroll, invite, join, log_in, new_studio, people_for, person_named,
  remove_person, report, send_login, set_free, up_the_road,
}

with scenarios

test "a student joins by an invitation, which lasts a week" {
  with_server(() => {
    tutor = log_in("tutor")
    ann = enroll(tutor, "ann")
    expect ann.get("/streets").status() == 200
    expect ann.post("/invitations", "").status() == 403
    expect people_for(tutor).map(person => person.name) == ["tutor", "ann"]
    expect join("ann", "a guess").status() == 403

    invitation = invite(tutor)
    move_clock(day * 7)
    expect join("bo", invitation).status() == 403
  })
}

test "when two people use one invitation at once, only one joins" {
  with_server(() => {
    invitation = invite(log_in("tutor"))
    statuses = simulate(only: [], () => tasks.map_index(2, i => join("s{i}", invitation).status()))
    expect statuses.sorted() == [201, 403]
  })
}

test "logging out ends only that token" {
  with_server(() => {
    first = enroll(log_in("tutor"), "ann")
    second = log_in("ann")
    expect first.post("/logout", "").status() == 204
    expect first.get("/slots").status() == 401
    expect second.get("/slots").status() == 200
  })
}

test "a student who is removed keeps their name, and asking for it uses up no invitation" {
  with_server(() => {
    tutor = log_in("tutor")
    _ = enroll(tutor, "ann")
    expect not person_named(tutor, "ann").is_removed
    expect remove_person(tutor, "ann").status() == 204
    expect person_named(tutor, "ann").is_removed

    invitation = invite(tutor)
    expect join("ann", invitation).status() == 409
    expect join("bo", invitation).status() == 201
  })
}

test "a student who is removed leaves their counts, and nobody is sent to partner them" {
  with_server(() => {
    tutor = log_in("tutor")
    streets = ["High", "Low"].map(name => add_street(tutor, up_the_road(name)).text_at("id"))
    (ann, bo) = (enroll(tutor, "ann"), enroll(tutor, "bo"))
    slots = ["10:00", "15:00"].map(time => claim_at(ann, streets[0], time).text_at("id"))
    for student in [ann, bo] { _ = set_free(student, "15:00", "16:00") }
    move_clock(2h)
    _ = report(ann, slots[0], "10:00", 80)

    unused = invite(tutor)
    expect remove_person(tutor, "tutor").text_at("error") == "is_tutor"
    expect remove_person(tutor, "ann").status() == 204
    expect ann.get("/slots").status() == 401
    expect join("ann2", unused).status() == 403
    expect bo.get("/queue").int_at("offers.size") == 0

    left = tutor.get("/people/{person_named(tutor, "ann").id}/slots")
    expect left.int_at("slots.size") == 1 and left.text_at("slots.0.id") == slots[0]
  })
}

test "a student who is removed as they claim is left with no slot" {
  with_server(() => {
    Studio { tutor, ann, high, .. } = new_studio()
    person = "/people/{person_named(tutor, "ann").id}"
    statuses = simulate(only: [], () => tasks.map_index(2, i => match i {
      0 => tutor.delete(person).status()
      else => claim_at(ann, high, "10:00").status()
    }))

    expect statuses == [204, 201] or statuses == [204, 401]
    expect tutor.get("{person}/slots").int_at("slots.size") == 0
  })
}

test "a restart doesn't change the tutor's password, and a second tutor can't shut out the first" {
  with_server(() => {
    first = log_in("tutor")
    start(["TUTOR_PASSWORD=a new password"])
    expect send_login("tutor", "tutor password").status() == 200
    expect send_login("tutor", "a new password").status() == 401

    start(["TUTOR_NAME=deputy", "TUTOR_PASSWORD=deputy password"])
    second = log_in("deputy")
    for tutor in [first, second] { expect tutor.get("/ranking").status() == 200 }
    refused = remove_person(second, "tutor")
    expect refused.status() == 403 and refused.text_at("error") == "is_tutor"
  })
}
