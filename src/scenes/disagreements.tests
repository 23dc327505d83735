// The counts that disagree, and setting them aside.
import server/scenarios { TestClient, move_clock }
import ../helpers { is_near }
import ../main { with_server }
import ./common {
  Suspect, add_street, claim_at, compare, count_round, disagreements_for, enroll, fish_alley,
  high_street, log_in, mill_lane, park_row, report, rounded, the_quay, up_the_road,
}

with scenarios

// Sets up a survey with a round each hour, which has the numbers of the first few of five streets.
// Returns the tutor.
fn survey_of(rounds: [List<Int>]) -> TestClient {
  tutor = log_in("tutor")
  town = [high_street, mill_lane, park_row, the_quay, fish_alley]
  streets = town[..rounds[0].size].map(street => add_street(tutor, street).text_at("id"))
  students = List.filled_by(streets.size, i => enroll(tutor, "student{i}"))
  for hour, numbers in rounds {
    counts = List.filled_by(streets.size, i => (students[i], streets[i], numbers[i]))
    _ = count_round("{10 + hour}:00", counts)
  }

  tutor
}

fn times(count: Size, round: List<Int>) -> List<List<Int>> { List.filled(count, round) }

// The suspect of each disagreement, which has to have just one.
fn only_suspects(tutor: TestClient) -> List<Suspect> {
  listed = disagreements_for(tutor)
  expect listed.all(each => each.suspects.size == 1)
  suspects = listed.map(each => each.suspects[0])
  expect Set.of(suspects.map(suspect => suspect.slot)).size == suspects.size
  suspects
}

test "the tutor is shown a count that disagrees, and can set it aside" {
  with_server(() => {
    tutor = log_in("tutor")
    streets =
      ["High", "Low", "Quay"].map(name => add_street(tutor, up_the_road(name)).text_at("id"))
    students = ["ann", "bo", "cy"].map(name => enroll(tutor, name))
    slots = List.filled_by(9, i => {
      claim_at(students[i % 3], streets[i % 3], "{10 + i / 3}:00").text_at("id")
    })

    expect tutor.put("/set-aside/{slots[4]}", "").status() == 404

    move_clock(4h)
    for i, slot in slots {
      pedestrians = if i == 4 { 1_000 } else { 100 }
      _ = report(students[i % 3], slot, "{10 + i / 3}:00", pedestrians)
    }

    found = tutor.get("/disagreements")
    expect found.int_at("disagreements.size") == 1
    expect found.int_at("disagreements.0.suspects.size") == 1
    expect found.text_at("disagreements.0.suspects.0.slot") == slots[4]
    expect rounded(found, "disagreements.0.suspects.0.factor") == "10.0"

    expect students[1].put("/set-aside/{slots[4]}", "").status() == 403
    expect tutor.put("/set-aside/{slots[4]}", "").status() == 204
    expect tutor.get("/disagreements").int_at("disagreements.size") == 0
    expect rounded(compare(tutor, streets[1], streets[0]), "ratio.value") == "1.0"
    expect students[1].get("/slots").json_at("slots.1.is_set_aside") == "true"

    expect tutor.delete("/set-aside/{slots[4]}").status() == 204
    expect tutor.get("/disagreements").int_at("disagreements.size") == 1
  })
}

test "two slips that are alike have the same figures" {
  with_server(() => {
    suspects = only_suspects(survey_of(times(5, [600, 300, 5]) + times(2, [600, 300, 500])))
    expect suspects.map(suspect => suspect.pedestrians) == [500, 500]
    expect suspects.all(suspect => 85.0 < suspect.factor < 105.0)
    expect is_near(suspects[0].factor, suspects[1].factor, share: 0.01)
    expect is_near(suspects[0].standard_errors, suspects[1].standard_errors, share: 0.01)
  })
}

test "two unlike slips each have their own factor, and the worse comes first" {
  with_server(() => {
    tutor = survey_of([[400, 200, 100, 300], [400, 200, 10, 300], [400, 800, 100, 300]])
    suspects = only_suspects(tutor)
    expect suspects.map(suspect => suspect.pedestrians).sorted() == [10, 800]
    expect suspects[0].standard_errors >= suspects[1].standard_errors
    expect suspects.any(suspect => suspect.pedestrians == 800 and 3.7 < suspect.factor < 4.3)
    expect suspects.any(suspect => suspect.pedestrians == 10 and 0.09 < suspect.factor < 0.12)
  })
}

test "two slips are blamed, and not the three honest counts of their street" {
  with_server(() => {
    tutor = survey_of(times(3, [600, 300, 5]) + times(2, [600, 300, 50]))
    suspects = only_suspects(tutor)
    expect suspects.map(suspect => suspect.pedestrians) == [50, 50]
    for suspect in suspects {
      expect 8.0 < suspect.factor < 11.0
      expect tutor.put("/set-aside/{suspect.slot}", "").status() == 204
    }

    expect disagreements_for(tutor).is_empty()
    expect tutor.get("/ranking").body.contains("3,Park Row,52.012000,4.360000,0.9,3")
  })
}

test "two slips are blamed, and not the four or five honest counts of a very quiet street" {
  (honest, usual) = each((4, 3), (5, 1))
  with_server(() => {
    tutor = survey_of(times(honest, [600, 300, usual]) + times(2, [600, 300, 300]))
    expect only_suspects(tutor).map(suspect => "{suspect.street_name} {suspect.pedestrians}")
      == ["Park Row 300", "Park Row 300"]
  })
}

test "two slips are blamed, and not the three honest counts of their round" {
  with_server(() => {
    tutor = survey_of(times(4, [600, 400, 30, 20, 20]) + [[6_000, 4_000, 30, 20, 20]])
    suspects = only_suspects(tutor)
    expect suspects.map(suspect => suspect.pedestrians).sorted() == [4_000, 6_000]
    expect suspects.all(suspect => 8.0 < suspect.factor < 12.0)
  })
}

test "a 0 isn't listed where hardly anyone should have passed" {
  rounds = each(
    times(3, [600, 300, 0]) + [[20, 10, 0]],
    times(3, [1_000, 500, 2]) + [[10, 5, 0]],
    times(1, [600, 6]) + [[0, 0]],
  )

  with_server(() => { expect disagreements_for(survey_of(rounds)).is_empty() })
}

test "a 0 is listed where many should have passed" {
  with_server(() => {
    suspects = only_suspects(survey_of(times(3, [600, 300, 100]) + [[600, 300, 0]]))
    expect suspects.size == 1 and suspects[0].pedestrians == 0 and suspects[0].factor < 0.05
  })
}
