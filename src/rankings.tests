import ./helpers { network_of, seen }
import ./links { Observation }

fn percents_from(street_count: Size, observations: [Observation]) -> List<Text> {
  percents(Fit(network_of(street_count, observations))).map(it => it?.text() else "")
}

test "each street is measured against the busiest, to one decimal place" {
  observations = [seen(0, 0, 60), seen(1, 0, 240), seen(0, 360, 20), seen(3, 360, 163)]
  expect percents_from(4, observations) == ["12.5", "49.8", "", "100.0"]
}

test "a street that's connected with no other gets no percentage, though it was counted" {
  expect percents_from(0, []).is_empty()
  expect percents_from(1, [seen(0, 0)]) == [""]
  expect percents_from(2, [seen(0, 0), seen(0, 5), seen(1, 60)]) == ["", ""]
  expect percents_from(3, [seen(0, 60, 900), seen(1, 0), seen(2, 0)]) == ["", "100.0", "100.0"]
}

test "only the largest group gets percentages, however busy another is" {
  pair = [seen(0, 0, 9_000), seen(1, 0, 1)]
  three = [seen(2, 60, 60), seen(3, 60, 240), seen(4, 60, 120)]
  expect percents_from(5, pair[..] + three) == ["", "", "25.2", "100.0", "50.1"]
}

test "of two groups as large, the one with the first street gets them" {
  observations = [seen(1, 0, 9_000), seen(2, 0, 1), seen(3, 60, 240), seen(0, 60, 120)]
  expect percents_from(4, observations) == ["50.1", "", "", "100.0"]
}

test "the busiest is found even among streets whose traffic is too large for a float" {
  var observations: List<Observation> = [seen(199, -15, 120), seen(198, -15, 240)]
  for street in 0..198 {
    observations += [seen(street, street * 15, 0), seen(street + 1, street * 15, 100_000)]
  }

  expect not Fit(network_of(200, observations)).relative_traffic(197).value.is_finite()
  found = percents_from(200, observations)
  expect found[..198].all(percent => percent == "0.0") and found[198..] == ["100.0", "50.1"]
}
