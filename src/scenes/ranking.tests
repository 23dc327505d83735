// The ranked table.
import csv
import server/scenarios { TestClient, anonymous, kill, move_clock, start }
import ../main { with_server }
import ./common {
  Street, Studio, add_street, claim_at, compare, correct_street, count_round, enroll, float_at,
  high_street, log_in, mill_lane, new_studio, park_row, report, the_quay,
}

with scenarios

fn expect_ranking(tutor: TestClient, rows: [Str]) {
  reply = tutor.get("/ranking")
  expect reply.status() == 200 and reply.header("content-type") == "text/csv; charset=utf-8"
  lines = rows.map(row => "{row}\r\n")
  expect reply.body == "rank,street,latitude,longitude,percent,counts\r\n" + lines.join("")
}

test "the ranking is the tutor's alone, and lists streets that nobody has counted" {
  with_server(() => {
    Studio { tutor, ann, high, mill, park, quay, .. } = new_studio()
    for caller in [ann, anonymous()] {
      (refusal, usual) = (caller.get("/ranking"), caller.get("/estimates"))
      expect refusal.status() == usual.status() and refusal.body == usual.body
    }

    expect ann.get("/ranking").status() == 403
    expect anonymous().get("/ranking").status() == 401
    expect_ranking(tutor, [
      ",High Street,52.011000,4.358000,,0",
      ",Mill Lane,52.012000,4.359000,,0",
      ",Park Row,52.012000,4.360000,,0",
      ",The Quay,52.013000,4.361000,,0",
    ])

    for street in [high, mill, park, quay] { _ = tutor.delete("/streets/{street}") }

    expect_ranking(tutor, [])
  })
}

test "the ranking survives a restart, and follows a correction and a setting aside" {
  with_server(() => {
    Studio { tutor, ann, bo, cy, high, mill, quay, .. } = new_studio()
    slots = count_round("12:00", [(ann, high, 240), (bo, mill, 120), (cy, quay, 60)])
    for _ in 0..2 {
      expect_ranking(tutor, [
        "1,High Street,52.011000,4.358000,100.0,1",
        "2,Mill Lane,52.012000,4.359000,50.1,1",
        "3,The Quay,52.013000,4.361000,25.2,1",
        ",Park Row,52.012000,4.360000,,0",
      ])

      kill()
      start([])
    }

    _ = report(cy, slots[2], "12:00", 480)
    _ = tutor.put("/set-aside/{slots[0]}", "")
    expect_ranking(tutor, [
      "1,The Quay,52.013000,4.361000,100.0,1",
      "2,Mill Lane,52.012000,4.359000,25.1,1",
      ",High Street,52.011000,4.358000,,0",
      ",Park Row,52.012000,4.360000,,0",
    ])
  })
}

test "streets that were counted at different hours are ranked through the one that links them" {
  with_server(() => {
    Studio { tutor, ann, bo, high, park, quay, .. } = new_studio()
    _ = count_round("12:00", [(ann, high, 240), (bo, quay, 60)])
    _ = count_round("18:00", [(ann, quay, 20), (bo, park, 163)])
    expect_ranking(tutor, [
      "1,Park Row,52.012000,4.360000,100.0,1",
      "2,High Street,52.011000,4.358000,49.8,1",
      "3,The Quay,52.013000,4.361000,12.5,2",
      ",Mill Lane,52.012000,4.359000,,0",
    ])
  })
}

test "the ranking has a street's name and place as they now stand" {
  with_server(() => {
    Studio { tutor, ann, bo, cy, high, mill, park, quay } = new_studio()
    di = enroll(tutor, "di")
    _ = count_round("12:00", [(ann, high, 240), (bo, mill, 120), (cy, park, 120), (di, quay, 60)])
    _ = correct_street(tutor, park, Street {
      name: `de "Brücke", east`,
      latitude: -0.5,
      longitude: -12.3456789,
    })

    expect_ranking(tutor, [
      "1,High Street,52.011000,4.358000,100.0,1",
      `2,"de ""Brücke"", east",-0.500000,-12.345679,50.1,1`,
      "2,Mill Lane,52.012000,4.359000,50.1,1",
      "4,The Quay,52.013000,4.361000,25.2,1",
    ])
  })
}

test "streets whose percentages are written the same share a rank" {
  with_server(() => {
    Studio { tutor, ann, bo, cy, high, mill, park, quay } = new_studio()
    di = enroll(tutor, "di")
    _ = count_round("12:00", [
      (ann, high, 9_998),
      (bo, mill, 10_000),
      (cy, park, 0),
      (di, quay, 5_000),
    ])
    expect_ranking(tutor, [
      "1,High Street,52.011000,4.358000,100.0,1",
      "1,Mill Lane,52.012000,4.359000,100.0,1",
      "3,The Quay,52.013000,4.361000,50.0,1",
      "4,Park Row,52.012000,4.360000,0.0,1",
    ])
  })
}

test "streets with identical counts share a rank, even at an exact half" {
  // Each street is counted from noon, with that many pedestrians and for that long.
  var counts = [mill_lane, park_row, the_quay].map(street => (street, 7, 16m))
  if each(false, true) { counts.reverse() }
  counts.insert(each(0..4), (high_street, 112, 15m))
  with_server(() => {
    tutor = log_in("tutor")
    students = List.filled_by(counts.size, i => enroll(tutor, "student{i}"))
    slots = List.filled_by(counts.size, i => {
      claim_at(students[i], add_street(tutor, counts[i].0).text_at("id"), "12:00").text_at("id")
    })

    move_clock(4h)
    for i, (_, pedestrians, length) in counts {
      expect report(students[i], slots[i], "12:00", pedestrians, length).status() == 200
    }

    rows = csv.rows(tutor.get("/ranking").body, ',')[1..]
    tied = rows[1][4]
    expect tied == "6.2" or tied == "6.3"
    expect rows.map(cells => "{cells[0]} {cells[1]} {cells[4]}")
      == ["1 High Street 100.0", "2 Mill Lane {tied}", "2 Park Row {tied}", "2 The Quay {tied}"]
  })
}

test "a second group is ranked only once a chain connects it with the first" {
  with_server(() => {
    Studio { tutor, ann, bo, high, mill, park, quay, .. } = new_studio()
    _ = count_round("12:00", [(ann, park, 900), (bo, quay, 60)])
    _ = count_round("13:00", [(ann, high, 240), (bo, mill, 120)])
    expect_ranking(tutor, [
      "1,High Street,52.011000,4.358000,100.0,1",
      "2,Mill Lane,52.012000,4.359000,50.1,1",
      ",Park Row,52.012000,4.360000,,1",
      ",The Quay,52.013000,4.361000,,1",
    ])

    _ = count_round("14:00", [(ann, mill, 100), (bo, quay, 100)])
    expect_ranking(tutor, [
      "1,Park Row,52.012000,4.360000,100.0,1",
      "2,High Street,52.011000,4.358000,13.4,1",
      "3,Mill Lane,52.012000,4.359000,6.7,2",
      "3,The Quay,52.013000,4.361000,6.7,2",
    ])
  })
}

test "the ranking's counts include the tutor's own, and those that link with nothing" {
  with_server(() => {
    tutor = log_in("tutor")
    high = add_street(tutor, high_street).text_at("id")
    mill = add_street(tutor, mill_lane).text_at("id")
    ann = enroll(tutor, "ann")
    _ = count_round("10:00", [(tutor, high, 240), (ann, mill, 60)])
    for hour in 11..16 { _ = count_round("{hour}:00", [(ann, mill, 60)]) }
    expect_ranking(tutor, [
      "1,High Street,52.011000,4.358000,100.0,1",
      "2,Mill Lane,52.012000,4.359000,25.2,6",
    ])
  })
}

test "a figure that rests on two 0s is ranked like any other, though its interval is wide" {
  with_server(() => {
    tutor = log_in("tutor")
    high = add_street(tutor, high_street).text_at("id")
    mill = add_street(tutor, mill_lane).text_at("id")
    (ann, bo) = (enroll(tutor, "ann"), enroll(tutor, "bo"))
    park = add_street(tutor, park_row).text_at("id")
    _ = count_round("10:00", [(ann, high, 600), (bo, mill, 300)])
    _ = count_round("11:00", [(ann, mill, 0), (bo, park, 0)])
    expect_ranking(tutor, [
      "1,High Street,52.011000,4.358000,100.0,1",
      "2,Mill Lane,52.012000,4.359000,50.0,2",
      "2,Park Row,52.012000,4.360000,50.0,1",
    ])

    comparison = compare(tutor, park, high)
    expect float_at(comparison, "ratio.low") < 0.02 and float_at(comparison, "ratio.high") > 20.0
  })
}
