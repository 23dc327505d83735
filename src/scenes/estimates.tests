// The estimates and comparisons.
import server/scenarios { move_clock }
import ../main { with_server }
import ./common { add_street, claim_at, compare, enroll, log_in, report, rounded, up_the_road }

with scenarios

test "the tutor can compare only the streets whose counts really overlapped" {
  with_server(() => {
    tutor = log_in("tutor")
    streets =
      ["High", "Low", "Quay"].map(name => add_street(tutor, up_the_road(name)).text_at("id"))
    students = ["ann", "bo", "cy"].map(name => enroll(tutor, name))
    slots = List.filled_by(
      3,
      i => claim_at(students[i], streets[i], ["12:00", "12:00", "12:15"][i]).text_at("id"),
    )
    expect compare(tutor, streets[0], streets[1]).text_at("error") == "not_linked"

    // Bo was booked with Ann, but came late and counted with Cy.
    move_clock(4h)
    _ = report(students[0], slots[0], "12:00", 100)
    _ = report(students[1], slots[1], "12:12", 100)
    _ = report(students[2], slots[2], "12:15", 400)
    expect compare(tutor, streets[0], streets[1]).text_at("error") == "not_linked"
    expect rounded(compare(tutor, streets[2], streets[1]), "ratio.value") == "4.0"
    expect compare(tutor, streets[0], "unknown").status() == 404

    estimates = tutor.get("/estimates")
    expect estimates.int_at("groups.size") == 1 and estimates.int_at("groups.0.streets.size") == 2
    expect estimates.text_at("groups.0.streets.0.street_name") == "Quay"
    expect rounded(estimates, "groups.0.streets.0.traffic.value") == "2.0"
    expect estimates.text_at("unlinked.0.street_name") == "High"
    expect students[0].get("/estimates").status() == 403
  })
}
