import ./helpers { fieldwork, is_near, network_of, quiet_and_busy, seen, true_traffic }
import ./links { Observation }
import ./spans { Span }

fn compared(observations: [Observation], a: Size, b: Size) -> Ratio {
  Fit(network_of(4, observations)).compare(a, b) else panic("they aren't connected")
}

fn width(ratio: Ratio) -> F64 { (ratio.high / ratio.value).ln() }

test "noon and dusk are compared through the street that was counted at both" {
  observations = [seen(0, 0, 200), seen(1, 0, 100), seen(1, 360, 30), seen(2, 360, 10)]
  expect is_near(compared(observations, 0, 2).value, 200.5 / 100.5 * 30.5 / 10.5)
  expect is_near(compared(observations, 2, 0).value, 100.5 / 200.5 * 10.5 / 30.5)
  expect Fit(network_of(4, observations)).compare(0, 3) is none
}

test "counts of different lengths are compared by their rates" {
  expect is_near(compared([seen(0, 0, 100, length: 5m), seen(1, 0, 100)], 0, 1).value, 2.0)
}

test "a pair's interval is that of its two counts, however many others were made with them" {
  pair = [seen(0, 0, 200), seen(1, 0, 50)]
  expected = 1.96 * (1.0 / 200.5 + 1.0 / 50.5 + 2.0 * 0.15 * 0.15).sqrt()
  expect is_near(width(compared(pair, 0, 1)), expected)
  expect is_near(width(compared(pair + [seen(2, 0, 7), seen(3, 0, 900)], 0, 1)), expected)
}

test "a tenth of the overlap carries a tenth of the weight" {
  whole = compared([seen(0, 0), seen(1, 0)], 0, 1)
  tenth = compared([seen(0, 0), seen(1, 9)], 0, 1)
  expect is_near(width(tenth), width(whole) * 10.0.sqrt())
}

test "two rounds that contradict each other equally meet in the middle" {
  observations = [seen(0, 0, 200), seen(1, 0, 100), seen(0, 60, 100), seen(1, 60, 200)]
  expect is_near(compared(observations, 0, 1).value, 1.0)
}

test "an empty street is very quiet, with a wide interval" {
  ratio = compared([seen(0, 0, 0), seen(1, 0, 100)], 0, 1)
  expect ratio.value < 0.01 and ratio.high > 10.0 * ratio.value
}

test "each group's traffic is relative to its own geometric mean" {
  fit = Fit(network_of(4, [seen(0, 0, 40), seen(1, 0, 4), seen(2, 60, 500), seen(3, 60, 500)]))
  for street, expected in [3.0, 1.0 / 3.0, 1.0, 1.0] {
    expect is_near(fit.relative_traffic(street).value, expected)
  }
}

test "about 95% of the intervals hold the true ratio" {
  var hits = 0, total = 0
  for seed in 0..20 {
    fit = Fit(network_of(50, fieldwork(u64(seed))))
    for a in 0..50 {
      for b in 0..a {
        ratio = fit.compare(a, b) else panic("they aren't connected")
        if ratio.low <= true_traffic(a) / true_traffic(b) <= ratio.high { hits += 1 }
        total += 1
      }
    }
  }

  expect is_near(F64(hits) / F64(total), 0.95, share: 0.02)
}

test "a street that sees 0 to 6 pedestrians, 3 on average, is 3% of one that sees 100" {
  var observations = List<Observation>()
  for round in 0..40 {
    pedestrians = [0, 1, 2, 2, 3, 3, 4, 4, 5, 6][round % 10]
    observations += [seen(0, round * 15, pedestrians), seen(1, round * 15, 100)]
  }

  ratio = compared(observations, 0, 1)
  expect ratio.low <= 0.03 <= ratio.high
}

// Below two pedestrians a count, the half that's added makes a street look busier. See README.md.
test "the ratios are centered on the truth and the intervals hold it, however quiet the street" {
  mean = each(2.0, 3.0, 5.0, 10.0, 30.0, 300.0)
  lateness = each(0m, 5m)
  var hits = 0, errors = 0.0
  for seed in 0..400 {
    var observations = quiet_and_busy(u64(seed), mean)
    for edit observation in observations {
      time = observation.count.time
      if observation.street == 0 {
        observation.count.time = Span { start: time.start + lateness, end: time.end + lateness }
      }
    }

    ratio = compared(observations, 0, 1)
    if ratio.low <= mean / 100.0 <= ratio.high { hits += 1 }
    errors += (ratio.value / (mean / 100.0)).ln()
  }

  expect is_near((errors / 400.0).exp(), 1.0, share: 0.08)
  expect hits >= 368  // That's 92%.
}

test "a ratio too large for a float is sent as Infinity" {
  var observations = List<Observation>()
  for street in 0..199 {
    observations += [seen(street, street * 15, 100_000), seen(street + 1, street * 15, 0)]
  }

  ratio = Fit(network_of(200, observations)).compare(0, 199) else panic("they aren't connected")
  expect json.encode(ratio) == `{"value":"Infinity","low":"Infinity","high":"Infinity"}`
}

// Those links take up the loop's misfit, so almost nobody is expected in one count of each.
test "a long loop of wild counts, closed by two weak links, still gives figures" {
  var observations = List<Observation>()
  for street in 0..198 {
    for round in 0..3 {
      start = (street * 3 + round) * 15
      observations += [
        seen(street, start, 100_000, length: 1m),
        seen(street + 1, start, 15, length: 1m),
      ]
    }
  }

  observations += [seen(0, -30, 0), seen(199, -21, 0), seen(199, -90, 0), seen(198, -81, 0)]
  fit = Fit(network_of(200, observations))
  for street in 0..198 {
    ratio = fit.compare(street, street + 1) else panic("they aren't connected")
    expect 1.0 < ratio.low < ratio.value < ratio.high < 100_000.0
  }

  // Its two links are alike, so the street between them comes halfway.
  (first, last, between) = (fit.levels[0], fit.levels[198], fit.levels[199])
  expect is_near(first - between, between - last, share: 1e-6)
}
