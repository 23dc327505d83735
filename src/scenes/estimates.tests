// The estimates and comparisons.
import server/scenarios { move_clock }
import ../main { with_server }
import ./common {
  add_street, claim_at, compare, count_round, enroll, high_street, log_in, mill_lane, report,
  rounded, suspected_slots, up_the_road,
}

with scenarios

test "the tutor can compare only the streets whose counts really overlapped" {
  with_server(() => {
    tutor = log_in("tutor")
    streets =
      ["High", "Low", "Quay"].map(name => add_street(tutor, up_the_road(name)).text_at("id"))
    students = ["ann", "bo", "cy"].map(name => enroll(tutor, name))
    slots = List.filled_by(
      3,
      i => claim_at(students[i], streets[i], ["12:00", "12:00", "12:15"][i]).text_at("id"),
    )
    expect compare(tutor, streets[0], streets[1]).text_at("error") == "not_linked"

    // Bo was booked with Ann, but came late and counted with Cy.
    move_clock(4h)
    _ = report(students[0], slots[0], "12:00", 100)
    _ = report(students[1], slots[1], "12:12", 100)
    _ = report(students[2], slots[2], "12:15", 400)
    expect compare(tutor, streets[0], streets[1]).text_at("error") == "not_linked"
    expect rounded(compare(tutor, streets[2], streets[1]), "ratio.value") == "4.0"
    expect compare(tutor, streets[0], "unknown").status() == 404

    estimates = tutor.get("/estimates")
    expect estimates.int_at("groups.size") == 1 and estimates.int_at("groups.0.streets.size") == 2
    expect estimates.text_at("groups.0.streets.0.street_name") == "Quay"
    expect rounded(estimates, "groups.0.streets.0.traffic.value") == "2.0"
    expect estimates.text_at("unlinked.0.street_name") == "High"
    expect students[0].get("/estimates").status() == 403
  })
}

test "an interval doesn't widen when its counts contradict each other" {
  with_server(() => {
    tutor = log_in("tutor")
    high = add_street(tutor, high_street).text_at("id")
    mill = add_street(tutor, mill_lane).text_at("id")
    (ann, bo) = (enroll(tutor, "ann"), enroll(tutor, "bo"))
    first = count_round("10:00", [(ann, high, 240), (bo, mill, 60)])
    second = count_round("11:00", [(ann, high, 240), (bo, mill, 600)])

    comparison = compare(tutor, mill, high)
    expect ["value", "low", "high"].map(field => rounded(comparison, "ratio.{field}", places: 2))
      == ["0.89", "0.64", "1.23"]
    expect suspected_slots(tutor) == [(first + second).sorted()]
  })
}
