// Claiming a slot at a named street and time, and the walks between slots.
import json
import tasks
import server/scenarios { kill, start }
import ../main { with_server }
import ./common {
  Student, Studio, add_street, all_slots, claim_at, correct_street, enroll, log_in, moment,
  new_studio, report, up_the_road,
}

with scenarios

test "a claim needs a real street and a quarter hour that's still to come" {
  with_server(() => {
    Studio { ann, high, .. } = new_studio()
    expect claim_at(ann, "unknown", "12:00").status() == 404
    expect claim_at(ann, high, "12:05").status() == 400
    expect claim_at(ann, high, "09:00").text_at("error") == "in_the_past"
  })
}

// Time arithmetic is clamped there, which once stored a slot of three seconds that broke the queue.
test "a slot can't run past the end of the calendar" {
  with_server(() => {
    Studio { tutor, ann, high, .. } = new_studio()
    last_start = Moment.from_seconds(576_460_752_300)

    // `claim_at` can't read a year that has five digits.
    replies = [last_start, last_start - 15m].map(start => {
      ann.post("/slots", json.object().put("street", high).put("start", start).finish())
    })

    expect tutor.get("/queue").status() == 200
    expect replies.map(reply => reply.status()) == [400, 201]
  })
}

test "a student can't claim slots without time to walk between them" {
  with_server(() => {
    tutor = log_in("tutor")
    (high, far) = (
      add_street(tutor, up_the_road("High")).text_at("id"),
      add_street(tutor, up_the_road("Far", meters: 1_000)).text_at("id"),
    )
    ann = enroll(tutor, "ann")
    first = claim_at(ann, high, "12:00").text_at("id")
    expect claim_at(ann, far, "12:15").text_at("error") == "no_time_to_walk"
    expect claim_at(ann, far, "11:45").text_at("error") == "no_time_to_walk"
    expect claim_at(ann, far, "12:30").text_at("end") == "{moment("12:40")}"

    expect ann.delete("/slots/{first}").status() == 204
    expect claim_at(ann, far, "12:15").status() == 201
    expect ann.get("/slots").text_at("slots.0.start") == "{moment("12:15")}"
  })
}

test "claims that race can't share a slot or put one student in two places" {
  with_server(() => {
    tutor = log_in("tutor")
    streets = [
      add_street(tutor, up_the_road("High")).text_at("id"),
      add_street(tutor, up_the_road("Far", meters: 1_000)).text_at("id"),
    ]
    students = [enroll(tutor, "ann"), enroll(tutor, "bo")]
    (shared, apart) = simulate(
      only: [],
      () => (
        tasks.map_index(2, i => claim_at(students[i], streets[0], "10:00").status()),
        tasks.map_index(2, i => claim_at(students[0], streets[i], ["14:00", "14:15"][i]).status()),
      ),
    )

    expect shared.sorted() == [201, 409] and apart.sorted() == [201, 409]
  })
}

type StreetNumber = Int where 0 <= it < 3
type Quarter = Int where 0 <= it < 4

// How far north of the town's center a street is. No walk between two of these is a close call.
table Spot | meters: Int {
  center   | 0
  near     | 200
  further  | 400
  far      | 1_400
}

type StreetStep =
  | book(Student, StreetNumber, Quarter)
  | count_last
  | correct(StreetNumber, Spot)
  | crash

type StreetSteps = List<StreetStep> where it.size <= 30

data Held { id: Text, student: Student, street: StreetNumber, quarter: Quarter }

fn quarter_past_noon(quarter: Quarter) -> Text { "12:{(15 * quarter).zero_pad(2)}" }

// Each pair of one student's slots that leaves no time to walk, if the streets are at these spots.
fn too_far_apart(held: [Held], spots: [Spot]) -> List<(Held, Held)> {
  var pairs = List<(Held, Held)>()
  for i, a in held {
    for b in held[..i] {
      seconds = 900 * (a.quarter - b.quarter).abs() - 600
      meters = (spots[a.street].meters - spots[b.street].meters).abs()
      if a.student == b.student and 9 * seconds < 10 * meters { pairs.push((a, b)) }
    }
  }

  pairs
}

test "walks are always measured between the streets as they now stand" (steps: StreetSteps) {
  set_time_limit(120s)
  with_server(() => {
    tutor = log_in("tutor")
    streets = List.filled_by(3, i => add_street(tutor, up_the_road("Street {i}")).text_at("id"))
    students = Student.all.map(student => enroll(tutor, student.name))
    var spots = List.filled(3, Spot.center), held = List<Held>()
    for step in steps {
      match step {
        :book(student, street, quarter) => {
          wanted = Held { id: "", student, street, quarter }
          is_open = too_far_apart(held + [wanted], spots).is_empty()
            and not held.any(slot => slot.street == street and slot.quarter == quarter)

          reply = claim_at(students[Int(student)], streets[street], quarter_past_noon(quarter))
          expect reply.status() == if is_open { 201 } else { 409 }
          if is_open { held.push(Held { ..wanted, id: reply.text_at("id") }) }
        }
        // The counts are hours apart, which mustn't excuse the slots as they were booked.
        :count_last => if held.last() is some(slot) {
          student = students[Int(slot.student)]
          reply = report(student, slot.id, "0{slot.quarter}:00", 70, confirm_times: true)
          expect reply.status() == 200
        }
        :correct(street, spot) => {
          var moved = copy spots
          moved[street] = spot
          (slots_before, streets_before) = (all_slots(students), tutor.get("/streets").body)
          reply =
            correct_street(tutor, streets[street], up_the_road("Street {street}", spot.meters))
          expect all_slots(students) == slots_before

          clashes = too_far_apart(held, moved)
          if clashes.is_empty() {
            expect reply.status() == 200
            expect tutor.get("/streets").json_at("streets.{street}") == reply.body
            spots = moved
          } else {
            expect reply.status() == 409 and tutor.get("/streets").body == streets_before
            expect clashes.any(((a, b)) => {
              [a.student.name, quarter_past_noon(a.quarter), quarter_past_noon(b.quarter)].all(
                part => reply.text_at("message").contains(part)
              )
            })
          }
        }
        :crash => {
          kill()
          start([])
        }
      }
    }
  })
}
