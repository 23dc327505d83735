// The counts that two streets depend on for their connection.
import server/scenarios
import ../main { with_server }
import ./common {
  SoleLink, Street, Studio, claim_at, correct_street, count_round, new_studio, park_row,
  person_named, report, sole_links_for, wait_until,
}

with scenarios

fn SoleLink.summary(self) -> Text { "{@street_name} at {"{@start}"[11..16]}, {@pairs}" }

test "a count is a sole link until its streets are connected another way" {
  with_server(() => {
    Studio { tutor, ann, bo, high, mill, park, quay, .. } = new_studio()
    expect sole_links_for(tutor) == []
    first = count_round("12:00", [(ann, high, 100), (bo, quay, 100)])
    _ = count_round("13:00", [(ann, quay, 100), (bo, mill, 100)])
    _ = count_round("13:30", [(ann, park, 100)])

    listed = sole_links_for(tutor)
    at_one: List<Text> = ["Mill Lane at 13:00, 2", "The Quay at 13:00, 2"]
    expect listed.map(it => it.summary())
      == ["High Street at 12:00, 2", "The Quay at 12:00, 2", at_one[0], at_one[1]]
    expect listed.map(it => it.parted_from) == [[quay], [high], [quay], [mill]]
    expect listed[1].slot == first[1] and listed[1].street == quay
    expect listed[1].person == person_named(tutor, "bo").id
    expect ann.get("/sole-links").status() == 403

    _ = count_round("14:00", [(ann, high, 100), (bo, quay, 100)])
    expect sole_links_for(tutor).map(it => it.summary()) == at_one

    last = count_round("15:00", [(ann, high, 100), (bo, mill, 100)])
    expect sole_links_for(tutor) == []
    for slot in last {
      _ = tutor.put("/set-aside/{slot}", "")
      expect sole_links_for(tutor).map(it => it.summary()) == at_one
      _ = tutor.delete("/set-aside/{slot}")
    }
  })
}

test "a count that overlaps two others, which miss each other, parts the most pairs" {
  with_server(() => {
    Studio { tutor, ann, bo, cy, high, mill, park, .. } = new_studio()
    slots = [
      claim_at(ann, high, "12:00"),
      claim_at(bo, mill, "12:00"),
      claim_at(cy, park, "12:00"),
    ].map(reply => reply.text_at("id"))
    wait_until("13:00")
    _ = report(ann, slots[0], "12:00", 100)
    _ = report(bo, slots[1], "12:06", 100)
    _ = report(cy, slots[2], "12:12", 100)

    listed = sole_links_for(tutor)
    expect listed.map(it => it.summary())
      == ["Mill Lane at 12:06, 3", "High Street at 12:00, 2", "Park Row at 12:12, 2"]
    expect listed.map(it => it.parted_from) == [[high, park], [mill], [mill]]

    // The streets are in order of name, and not of when they were added or of capitals.
    _ = correct_street(tutor, park, Street { ..park_row, name: "de Markt" })
    expect sole_links_for(tutor)[0].parted_from == [park, high]
  })
}
