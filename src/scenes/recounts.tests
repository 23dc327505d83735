// Asking for a recount, its status, and the queue's offers for it.
import tasks
import server/scenarios { TestClient, kill, start }
import ../main { with_server }
import ./common {
  Street, Studio, add_street, ask, claim_at, count_round, enroll, high_street, log_in, mill_lane,
  moment, move_count, new_studio, offers_for, remove_person, report, set_free, statuses_for,
  up_the_road, wait_until,
}

with scenarios

test "the tutor asks for a recount, which lasts until one of its streets is removed" {
  with_server(() => {
    Studio { tutor, ann, high, quay, .. } = new_studio()
    wait_until("09:15")
    asked = ask(tutor, high, quay)
    expect asked.status() == 201 and asked.text_at("status") == "open"
    expect asked.text_at("street") == high and asked.text_at("against") == quay
    expect asked.text_at("asked").starts_with("2027-03-01T09:15:00")

    kill()
    start([])
    expect tutor.get("/recounts").json_at("recounts") == "[{asked.body}]"
    for again in [ask(tutor, high, quay), ask(tutor, quay, high)] {
      expect again.status() == 409 and again.text_at("error") == "already_asked"
    }

    same = ask(tutor, high, high)
    expect same.status() == 400 and same.text_at("error") == "same_street"
    expect ask(tutor, high, "unknown").status() == 404
    expect ask(tutor, "unknown", high).status() == 404
    expect ask(tutor, "unknown", "unknown").status() == 404

    refused = [
      ask(ann, high, quay),
      ann.get("/recounts"),
      ann.delete("/recounts/{asked.text_at("id")}"),
      ann.get("/sole-links"),
    ]

    expect refused.all(reply => reply.status() == 403 and reply.body == ann.get("/estimates").body)
    expect tutor.delete("/streets/{quay}").status() == 204
    expect tutor.get("/recounts").int_at("recounts.size") == 0
  })
}

test "a recount is withdrawn alone or with a street, but not by a removal that's refused" {
  with_server(() => {
    Studio { tutor, ann, bo, high, mill, park, quay, .. } = new_studio()
    ids = [(high, quay), (park, mill), (mill, high)].map(
      ((street, against)) => ask(tutor, street, against).text_at("id")
    )
    _ = claim_at(ann, high, "12:00")
    _ = claim_at(bo, quay, "12:00")
    expect tutor.delete("/streets/{quay}").status() == 409
    expect statuses_for(tutor) == ["booked", "open", "open"]
    expect ask(tutor, quay, high).text_at("error") == "already_asked"

    expect tutor.delete("/streets/{park}").status() == 204
    expect tutor.delete("/recounts/{ids[1]}").status() == 404
    expect tutor.delete("/recounts/{ids[0]}").status() == 204
    expect statuses_for(tutor) == ["open"]
    expect tutor.get("/recounts").text_at("recounts.0.id") == ids[2]

    // The slots stay, so the same pair is booked as soon as it's asked for.
    expect ann.get("/slots").int_at("slots.size") == 1
    expect ask(tutor, quay, high).text_at("status") == "booked"
  })
}

test "a recount's status follows the slots and counts, forward and back" {
  with_server(() => {
    Studio { tutor, ann, bo, high, mill, quay, .. } = new_studio()
    _ = ask(tutor, high, quay)
    slots =
      [claim_at(ann, high, "12:30"), claim_at(bo, quay, "12:30")].map(reply => reply.text_at("id"))
    spare = claim_at(bo, mill, "15:00").text_at("id")
    wait_until("12:40")
    expect report(ann, slots[0], "12:30", 100).status() == 200
    expect statuses_for(tutor) == ["booked"]
    wait_until("13:39")
    expect statuses_for(tutor) == ["booked"]
    wait_until("13:41")
    expect statuses_for(tutor) == ["open"]

    expect report(bo, slots[1], "12:39:01", 100).status() == 200
    expect statuses_for(tutor) == ["open"]
    expect report(bo, slots[1], "12:39", 100).status() == 200
    expect statuses_for(tutor) == ["done"]
    for slot in slots {
      _ = tutor.put("/set-aside/{slot}", "")
      expect statuses_for(tutor) == ["open"]
      _ = tutor.delete("/set-aside/{slot}")
      expect statuses_for(tutor) == ["done"]
    }

    expect move_count(bo, slots[1], spare).status() == 200
    expect bo.delete("/slots/{slots[1]}").status() == 204
    expect statuses_for(tutor) == ["open"]
  })
}

test "a recount takes a direct link between counts that began after it was asked for" {
  with_server(() => {
    Studio { tutor, ann, bo, high, mill, quay, .. } = new_studio()
    early =
      [claim_at(ann, high, "12:00"), claim_at(bo, quay, "12:00")].map(reply => reply.text_at("id"))
    wait_until("12:05")
    expect ask(tutor, high, quay).text_at("status") == "open"
    wait_until("12:10")
    expect report(ann, early[0], "12:00", 100).status() == 200
    expect report(bo, early[1], "12:00", 100).status() == 200
    expect statuses_for(tutor) == ["open"]

    _ = count_round("14:00", [(ann, high, 100), (bo, mill, 100)])
    _ = count_round("15:00", [(ann, mill, 100), (bo, quay, 100)])
    expect statuses_for(tutor) == ["open"]
    last = count_round("16:00", [(ann, high, 100), (bo, quay, 100)])
    expect statuses_for(tutor) == ["done"]

    wait_until("17:00")
    expect ask(tutor, high, quay).status() == 201
    expect statuses_for(tutor) == ["done", "open"]

    // The first can be open again beside the second, and one round then settles both.
    _ = tutor.put("/set-aside/{last[0]}", "")
    expect statuses_for(tutor) == ["open", "open"]
    _ = count_round("18:00", [(ann, quay, 100), (bo, high, 100)])
    expect statuses_for(tutor) == ["done", "done"]
  })
}

test "slots far in the future keep a recount booked" {
  with_server(() => {
    tutor = log_in("tutor")
    high = add_street(tutor, high_street).text_at("id")
    mill = add_street(tutor, mill_lane).text_at("id")
    (ann, bo) = (enroll(tutor, "ann"), enroll(tutor, "bo"))
    _ = ask(tutor, high, mill)
    slot = claim_at(ann, high, "2072-05-01T12:00:00Z").text_at("id")
    _ = claim_at(bo, mill, "2072-05-01T12:00:00Z")
    expect statuses_for(tutor) == ["booked"]
    again = ask(tutor, high, mill)
    expect again.status() == 409 and again.text_at("error") == "already_asked"

    expect ann.delete("/slots/{slot}").status() == 204
    expect statuses_for(tutor) == ["open"]
  })
}

test "a 201st recount is refused as a 201st street is, after its other refusals" {
  set_time_limit(120s)
  with_server(() => {
    tutor = log_in("tutor")
    streets = List.filled_by(200, i => add_street(tutor, up_the_road("Street {i}")).text_at("id"))
    for street in streets[1..] { expect ask(tutor, streets[0], street).status() == 201 }
    last = ask(tutor, streets[1], streets[2]).text_at("id")

    refused = ask(tutor, streets[1], streets[3])
    no_street = add_street(tutor, up_the_road("One more"))
    expect refused.status() == 409 and no_street.status() == 409
    expect refused.text_at("error") == no_street.text_at("error")
    expect ask(tutor, streets[2], streets[1]).text_at("error") == "already_asked"
    expect tutor.get("/recounts").int_at("recounts.size") == 200

    _ = tutor.delete("/recounts/{last}")
    expect ask(tutor, streets[1], streets[3]).status() == 201
  })
}

test "a recount that races another of its pair, or its street's removal, isn't left over" {
  is_removal = each(false, true)
  with_server(() => {
    Studio { tutor, high, quay, .. } = new_studio()
    statuses = simulate(only: [], () => tasks.map_index(2, i => match i {
      0 => ask(tutor, high, quay).status()
      else => if is_removal {
        tutor.delete("/streets/{quay}").status()
      } else {
        ask(tutor, quay, high).status()
      }
    }))

    left = tutor.get("/recounts").int_at("recounts.size")
    if is_removal {
      expect (statuses == [201, 204] or statuses == [404, 204]) and left == 0
    } else {
      expect statuses.sorted() == [201, 409] and left == 1
    }
  })
}

test "whatever fails, a street and its recounts go together or not at all" {
  with_server(() => {
    Studio { tutor, high, mill, quay, .. } = new_studio()
    for street in [high, mill] { _ = ask(tutor, street, quay) }
    reply = simulate(() => tutor.delete("/streets/{quay}"))

    left = ["streets", "recounts"].map(rows => tutor.get("/{rows}").int_at("{rows}.size"))
    expect left == [3, 0] or left == [4, 2] and reply.end is not :status(204)
  })
}

fn is_offered_no_recount(student: TestClient) -> Bool {
  offers = offers_for(student)
  not offers.is_empty() and not offers.any(offer => offer.ends_with("_recount"))
}

// The tutor asks for High Street against The Quay, and Ann takes the top of her queue.
fn Studio.start_recount(self) {
  _ = ask(@tutor, @high, @quay)
  for student in [@ann, @bo] { _ = set_free(student, "12:00", "13:00") }
  _ = set_free(@cy, "12:30", "13:00")
  expect offers_for(@ann)[0] == "High Street at 12:30, starts_recount"

  slot = @ann.post("/slots", `{}`)
  expect slot.text_at("street") == @high and slot.text_at("start") == "{moment("12:30")}"
}

test "one student starts a recount and another completes it, or a third if they drop out" {
  is_removal = each(false, true)
  with_server(() => {
    studio = new_studio()
    Studio { tutor, ann, bo, cy, quay, .. } = studio
    studio.start_recount()
    expect statuses_for(tutor) == ["open"] and is_offered_no_recount(ann)
    expect offers_for(bo)[0] == "The Quay at 12:30, completes_recount"

    slot = bo.post("/slots", `{}`)
    expect slot.text_at("street") == quay and slot.text_at("start") == "{moment("12:30")}"
    expect statuses_for(tutor) == ["booked"] and is_offered_no_recount(cy)

    dropped = if is_removal {
      remove_person(tutor, "bo")
    } else {
      bo.delete("/slots/{slot.text_at("id")}")
    }

    expect dropped.status() == 204 and statuses_for(tutor) == ["open"]
    expect offers_for(cy)[0] == "The Quay at 12:30, completes_recount"
  })
}

test "nobody is sent to complete a recount with no time to walk there" {
  with_server(() => {
    studio = new_studio()
    Studio { bo, cy, high, quay, .. } = studio
    studio.start_recount()
    expect claim_at(bo, high, "12:15").status() == 201
    expect not offers_for(bo).any(offer => offer.starts_with("The Quay at 12:30"))
    expect offers_for(bo, "street={quay}&start={moment("12:30")}") == []
    expect is_offered_no_recount(bo)
    expect offers_for(cy)[0] == "The Quay at 12:30, completes_recount"
  })
}

test "the recount that the fewest are waiting in is started first, and filters still apply" {
  with_server(() => {
    Studio { tutor, ann, bo, cy, high, mill, park, quay } = new_studio()
    for student in [ann, bo] { _ = set_free(student, "12:00", "13:00") }
    held = claim_at(cy, high, "15:00").text_at("id")
    before = ann.get("/queue").body

    ids = [ask(tutor, high, quay).text_at("id"), ask(tutor, mill, park).text_at("id")]
    expect offers_for(ann)[0] == "Mill Lane at 12:00, starts_recount"
    expect offers_for(ann, "street={quay}")[0] == "The Quay at 12:00, starts_recount"
    expect offers_for(ann, "start={moment("15:00")}") == ["The Quay at 15:00, completes_recount"]

    _ = tutor.delete("/recounts/{ids[1]}")
    expect offers_for(ann)[0] == "High Street at 12:00, starts_recount"
    _ = tutor.delete("/recounts/{ids[0]}")
    expect ann.get("/queue").body == before
    expect cy.get("/slots").text_at("slots.0.id") == held
  })
}

test "of students who ask at once, one starts a recount and just one completes it" {
  with_server(() => {
    Studio { tutor, ann, bo, cy, park, quay, .. } = new_studio()
    students = [ann, bo, cy]
    _ = ask(tutor, quay, park)
    for student in students { _ = set_free(student, "12:00", "13:00") }

    slots = simulate(only: [], () => tasks.map_index(3, i => students[i].post("/slots", `{}`)))
    expect slots.all(slot => slot.text_at("start") == "{moment("12:00")}")
    expect slots.map(slot => slot.text_at("street_name")).sorted()
      == ["High Street", "Park Row", "The Quay"]
    expect statuses_for(tutor) == ["booked"]
  })
}
