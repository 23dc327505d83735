// The studio of SPEC.md: fifty streets, and twelve students with scattered free hours, who take
// whatever the queue puts first.
import random
import ./diaries { Count, slot_at }
import ./fits { Fit }
import ./helpers { book, minute, report, sample, true_traffic }
import ./state { Street }
import ./surveys { Survey }

// The streets are spread over a square that's `kilometers` wide. Each student is free for two hours
// on each of five days.
fn new_studio(edit rng: random.Rng, kilometers: F64 = 1.0) -> State {
  var state = State {}
  for i in 0..50 {
    latitude = 52.0 + 0.009 * kilometers * rng.float()
    longitude = 4.0 + 0.015 * kilometers * rng.float()
    state.streets.insert(i.zero_pad(2), Street { name: "Street {i}", latitude, longitude })
  }

  for student in 0..12 {
    var spans = List<Span>()
    for day in 0..5 {
      start = minute(day * 1_440 + 480 + 30 * rng.below(20))
      spans.push(Span { start, end: start + 2h })
    }

    state.free_hours.insert("{student}", FreeHours { spans })
  }

  state
}

// Each student in turn claims a slot, that many times over.
fn claim_in_turn(edit state: State, turns: Int, students: Int = 12) {
  for turn in 0..turns {
    for student in 0..students {
      offers = best_offers(state, "{student}", Wish { street: none, start: none }, minute(0))
      offer = offers.first() else panic("there's no slot for a student")
      expect book(edit state, "{student}", "{student}.{turn}", offer.street, slot_at(offer.start))
    }
  }
}

// Everyone counts on time, in a town that's four times as busy at some hours as at others.
fn count_all(edit state: State, edit rng: random.Rng) {
  for student in 0..12 {
    for slot in state.diary("{student}").slots {
      bustle = 2.5 + 1.5 * (F64(slot.booked.time.start.seconds()) / 7_000.0).sin()
      pedestrians = sample(edit rng, slot.street.to_int() else panic("it's a number"), bustle)
      expect report(edit state, "{student}", slot.id, Count { time: slot.booked.time, pedestrians })
    }
  }
}

test "seven slots each connect all fifty streets, or eight in a town that's 5 km wide" {
  (kilometers, turns) = each((1.0, 7), (3.0, 7), (5.0, 8))
  var rng = random.new(u64(each(0..5))), state = new_studio(edit rng, kilometers)
  claim_in_turn(edit state, turns)
  count_all(edit state, edit rng)
  expect Survey.of(state).network().group_sizes()[0] == 50
}

// No plan could do better, since a round of two links only two groups. Each unit is about 20
// meters.
test "two students with time to spare link a new street in every round" (spots: List<(u8, u8)>) {
  var state = State {}
  for i, (north, east) in spots.first_items(12) {
    (latitude, longitude) = (F64(north) / 5_500.0, F64(east) / 5_500.0)
    state.streets.insert("{i}", Street { name: "Street {i}", latitude, longitude })
  }

  hours = FreeHours { spans: [Span { start: minute(60), end: minute(60) + 48h }] }
  for student in 0..2 { state.free_hours.insert("{student}", hours) }

  streets = state.streets.size()
  claim_in_turn(edit state, streets - 1, students: 2)
  var rng = random.new(0)
  count_all(edit state, edit rng)
  expect Survey.of(state).network().group_sizes().all(size => size == streets)
}

test "twenty slots each count every street again, and put nine in ten ratios within 60%" {
  var rng = random.new(u64(each(0..3))), state = new_studio(edit rng)
  claim_in_turn(edit state, 20)
  count_all(edit state, edit rng)

  fit = Fit(Survey.of(state).network())
  var close = 0
  for a in 0..50 {
    expect fit.network.observations.count(observation => observation.street == a) >= 3
    for b in 0..a {
      ratio = fit.compare(a, b) else panic("they aren't connected")
      if 1.0 / 1.6 <= ratio.value / (true_traffic(a) / true_traffic(b)) <= 1.6 { close += 1 }
    }
  }

  expect close * 10 >= 9 * (50 * 49 / 2)
}

// The planner's own tests start from a board, so this one starts from the stored rows.
test "the queue goes by when counts really ran, and leaves out those set aside" {
  var state = State {}
  (lateness, is_set_aside) = each((0m, false), (15m, false), (0m, true))
  for id in ["a", "b"] {
    state.streets.insert(id, Street { name: id, latitude: 0.0, longitude: 0.0 })
    start = minute(-120) + if id == "b" { lateness } else { 0m }
    expect book(edit state, id, id, id, slot_at(minute(-120)))
    expect report(edit state, id, id, Count { time: slot_at(start), pedestrians: 7 })
  }

  expect book(edit state, "a", "next", "a", slot_at(minute(60)))
  if is_set_aside { state.set_aside.put("b", minute(0)) }
  offers = best_offers(state, "c", Wish { street: none, start: minute(60) }, minute(0))
  is_linked = lateness == 0m and not is_set_aside
  expect offers[0].purpose == if is_linked { :checks_weak_link } else { :links_groups }
}
