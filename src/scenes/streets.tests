// Adding, naming, correcting and removing streets.
import tasks
import server/scenarios { anonymous, kill, move_clock, start }
import ../main { with_server }
import ./common {
  Street, Studio, add_street, claim_at, correct_street, count_round, enroll, high_street, log_in,
  mill_lane, moment, new_studio, remove_person, report, the_quay, up_the_road,
}

with scenarios

test "the tutor's streets survive a crash" {
  with_server(() => {
    tutor = log_in("tutor")
    id = add_street(tutor, up_the_road("High Street")).text_at("id")
    kill()
    start([])
    expect tutor.get("/streets").text_at("streets.0.id") == id
    expect anonymous().get("/streets").status() == 401
  })
}

test "a street needs a name of its own and a place on Earth" {
  with_server(() => {
    tutor = log_in("tutor")
    _ = add_street(tutor, up_the_road("Quay"))
    expect add_street(tutor, Street { name: "quay ", latitude: 1.0, longitude: 1.0 }).status()
      == 409
    expect add_street(tutor, Street { name: " ", latitude: 1.0, longitude: 1.0 }).status() == 400
    expect add_street(tutor, Street { name: "Mews", latitude: 91.0, longitude: 1.0 }).status()
      == 400
  })
}

test "a name that looks like another street's, or can't be seen, is refused" {
  with_server(() => {
    tutor = log_in("tutor")
    high = add_street(tutor, high_street).text_at("id")
    mill = add_street(tutor, mill_lane).text_at("id")
    _ = count_round("10:00", [(enroll(tutor, "ann"), high, 600), (enroll(tutor, "bo"), mill, 300)])
    before = tutor.get("/streets")
    for name in ["High  Street", "high\u{a0}street", "High Street\u{200b}", "\u{feff}High Street"] {
      street = Street { ..mill_lane, name }
      for reply in [add_street(tutor, street), correct_street(tutor, mill, street)] {
        expect reply.status() == 409 and reply.text_at("error") == "name_taken"
      }
    }

    as_empty = add_street(tutor, Street { ..mill_lane, name: "" }).text_at("error")
    for name in ["\u{200b}", "\u{200b} \u{feff}", "Park\u{0}Row", "Park\u{1b}Row"] {
      street = Street { ..mill_lane, name }
      for reply in [add_street(tutor, street), correct_street(tutor, mill, street)] {
        expect reply.status() == 400 and reply.text_at("error") == as_empty
      }
    }

    expect tutor.get("/streets").body == before.body
    for name in ["HighStreet", "Park\nRow"] {
      expect add_street(tutor, Street { ..mill_lane, name }).status() == 201
    }

    respaced = Street { ..high_street, name: "High  Street" }
    expect correct_street(tutor, high, respaced).status() == 200
    expect tutor.get("/streets").text_at("streets.0.name") == "High  Street"
  })
}

test "a street's correction is checked as a new street is, but may keep its name" {
  with_server(() => {
    Studio { tutor, ann, mill, .. } = new_studio()
    taken = correct_street(tutor, mill, Street { ..mill_lane, name: "the quay" })
    expect taken.status() == 409 and taken.text_at("error") == "name_taken"
    expect correct_street(tutor, mill, Street { ..mill_lane, name: "MILL LANE" }).text_at("name")
      == "MILL LANE"
    expect correct_street(tutor, mill, Street { ..mill_lane, latitude: 91.0 }).status() == 400
    expect correct_street(tutor, mill, Street { ..mill_lane, name: " " }).status() == 400
    expect correct_street(tutor, "unknown", Street { ..mill_lane, name: "The Quay" }).status()
      == 404
    expect correct_street(ann, mill, mill_lane).status() == 403
  })
}

test "a street can be removed only while it has no slots" {
  with_server(() => {
    Studio { tutor, ann, high, .. } = new_studio()
    slot = claim_at(ann, high, "12:00").text_at("id")
    expect tutor.delete("/streets/{high}").text_at("error") == "street_in_use"
    _ = ann.delete("/slots/{slot}")
    expect tutor.delete("/streets/{high}").status() == 204
  })
}

// Its latitude and longitude are the wrong way round.
const misplaced_quay = Street { ..the_quay, latitude: 4.361, longitude: 52.013 }

test "a street in the wrong place is corrected, and walks are then measured to the new one" {
  with_server(() => {
    Studio { tutor, bo, high, quay, .. } = new_studio(quay: misplaced_quay)
    slot = claim_at(bo, quay, "12:00").text_at("id")
    expect claim_at(bo, high, "12:30").text_at("error") == "no_time_to_walk"

    corrected = correct_street(tutor, quay, the_quay)
    expect corrected.status() == 200 and corrected.text_at("id") == quay
    expect bo.get("/slots").text_at("slots.0.id") == slot
    expect claim_at(bo, high, "12:15").text_at("error") == "no_time_to_walk"
    expect bo.get("/queue?street={high}&start={moment("12:30")}").int_at("offers.size") == 1
    expect claim_at(bo, high, "12:30").status() == 201

    kill()
    start([])
    saved = tutor.get("/streets")
    expect saved.json_at("streets.2") == corrected.body
    expect saved.json_at("streets.2.latitude") == "52.013"
    expect saved.json_at("streets.2.longitude") == "4.361"
  })
}

test "a street can't be corrected to a place that leaves a student no time to walk" {
  with_server(() => {
    Studio { tutor, ann, high, mill, .. } = new_studio()
    _ = claim_at(ann, high, "12:00")
    _ = claim_at(ann, mill, "12:15")
    before = tutor.get("/streets").body

    refused =
      correct_street(tutor, mill, Street { name: "Mill Road", latitude: 52.016, longitude: 4.359 })
    expect refused.status() == 409 and refused.text_at("error") == "no_time_to_walk"
    for part in ["ann", "{moment("12:00")}", "{moment("12:15")}"] {
      expect refused.text_at("message").contains(part)
    }

    expect tutor.get("/streets").body == before
    expect correct_street(tutor, mill, Street {
      name: "Mill Road",
      latitude: 52.013,
      longitude: 4.358,
    }).status() == 200

    expect ann.get("/slots").text_at("slots.1.street_name") == "Mill Road"
  })
}

test "a student who was removed still keeps a street from moving away from their counts" {
  with_server(() => {
    Studio { tutor, ann, high, mill, .. } = new_studio()
    slots = [claim_at(ann, high, "12:00"), claim_at(ann, mill, "12:15")]
    move_clock(4h)
    _ = report(ann, slots[0].text_at("id"), "12:00", 70)
    _ = report(ann, slots[1].text_at("id"), "12:15", 70)
    expect remove_person(tutor, "ann").status() == 204

    refused = correct_street(tutor, mill, Street { ..mill_lane, latitude: 52.016 })
    expect refused.text_at("message").contains("ann")
    expect correct_street(tutor, mill, Street {
      name: "Mill Lane",
      latitude: 52.013,
      longitude: 4.358,
    }).status() == 200
  })
}

test "when a correction races a claim that it would put out of reach, only one is accepted" {
  with_server(() => {
    Studio { tutor, ann, high, mill, .. } = new_studio()
    _ = claim_at(ann, high, "12:00")
    statuses = simulate(only: [], () => tasks.map_index(2, i => match i {
      0 => correct_street(tutor, mill, Street { ..mill_lane, latitude: 52.016 }).status()
      else => claim_at(ann, mill, "12:15").status()
    }))

    expect statuses == [200, 409] or statuses == [409, 201]
  })
}

test "whatever fails, a street and its slots move together or not at all" {
  with_server(() => {
    Studio { tutor, ann, bo, high, quay, .. } = new_studio(quay: misplaced_quay)
    _ = claim_at(ann, quay, "12:00")
    _ = claim_at(bo, quay, "13:00")
    reply = simulate(() => correct_street(tutor, quay, the_quay))

    has_moved = tutor.get("/streets").json_at("streets.2.latitude") == "52.013"
    if reply.end is :status(200) { expect has_moved }
    statuses = [claim_at(ann, high, "15:00").status(), claim_at(bo, high, "16:00").status()]
    expect statuses == if has_moved { [201, 201] } else { [409, 409] }
  })
}
