// The counts that two streets depend on for their connection.
import server/scenarios
import ../main { with_server }
import ./common {
  SoleLink, Street, Studio, add_street, claim_at, correct_street, count_round, disagreements_for,
  enroll, high_street, log_in, mill_lane, new_studio, park_row, person_named, report,
  sole_links_for, suspected_slots, wait_until,
}

with scenarios

fn SoleLink.summary(self) -> Text { "{@street_name} at {"{@start}"[11..16]}, {@pairs}" }

test "a count is a sole link until its streets are connected another way" {
  with_server(() => {
    Studio { tutor, ann, bo, high, mill, park, quay, .. } = new_studio()
    expect sole_links_for(tutor) == []
    first = count_round("12:00", [(ann, high, 100), (bo, quay, 100)])
    _ = count_round("13:00", [(ann, quay, 100), (bo, mill, 100)])
    _ = count_round("13:30", [(ann, park, 100)])

    listed = sole_links_for(tutor)
    at_one: List<Text> = ["Mill Lane at 13:00, 2", "The Quay at 13:00, 2"]
    expect listed.map(it => it.summary())
      == ["High Street at 12:00, 2", "The Quay at 12:00, 2", at_one[0], at_one[1]]
    expect listed.map(it => it.parted_from) == [[quay], [high], [quay], [mill]]
    expect listed[1].slot == first[1] and listed[1].street == quay
    expect listed[1].person == person_named(tutor, "bo").id
    expect ann.get("/sole-links").status() == 403

    _ = count_round("14:00", [(ann, high, 100), (bo, quay, 100)])
    expect sole_links_for(tutor).map(it => it.summary()) == at_one

    last = count_round("15:00", [(ann, high, 100), (bo, mill, 100)])
    expect sole_links_for(tutor) == []
    for slot in last {
      _ = tutor.put("/set-aside/{slot}", "")
      expect sole_links_for(tutor).map(it => it.summary()) == at_one
      _ = tutor.delete("/set-aside/{slot}")
    }
  })
}

test "a count that overlaps two others, which miss each other, parts the most pairs" {
  with_server(() => {
    Studio { tutor, ann, bo, cy, high, mill, park, .. } = new_studio()
    slots = [
      claim_at(ann, high, "12:00"),
      claim_at(bo, mill, "12:00"),
      claim_at(cy, park, "12:00"),
    ].map(reply => reply.text_at("id"))
    wait_until("13:00")
    _ = report(ann, slots[0], "12:00", 100)
    _ = report(bo, slots[1], "12:06", 100)
    _ = report(cy, slots[2], "12:12", 100)

    listed = sole_links_for(tutor)
    expect listed.map(it => it.summary())
      == ["Mill Lane at 12:06, 3", "High Street at 12:00, 2", "Park Row at 12:12, 2"]
    expect listed.map(it => it.parted_from) == [[high, park], [mill], [mill]]

    // The streets are in order of name, and not of when they were added or of capitals.
    _ = correct_street(tutor, park, Street { ..park_row, name: "de Markt" })
    expect sole_links_for(tutor)[0].parted_from == [park, high]
  })
}

test "a minute's overlap takes a slip off the sole links, but it takes two to make it disagree" {
  with_server(() => {
    tutor = log_in("tutor")
    high = add_street(tutor, high_street).text_at("id")
    mill = add_street(tutor, mill_lane).text_at("id")
    (ann, bo) = (enroll(tutor, "ann"), enroll(tutor, "bo"))
    first = count_round("10:00", [(ann, high, 240), (bo, mill, 600)])
    expect sole_links_for(tutor).map(it => it.slot) == first

    on_time = claim_at(ann, high, "11:00").text_at("id")
    late = claim_at(bo, mill, "11:00").text_at("id")
    wait_until("11:19")
    expect report(ann, on_time, "11:00", 240).status() == 200
    expect report(bo, late, "11:09", 60).status() == 200
    expect sole_links_for(tutor) == [] and disagreements_for(tutor).is_empty()
    expect tutor.get("/ranking").body.contains("\r\n1,Mill Lane,")

    expect report(bo, late, "11:08", 60).status() == 200
    expect suspected_slots(tutor) == [(first + [on_time, late]).sorted()]
  })
}
