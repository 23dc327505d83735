// Which streets are compared is proved. These test that the figures rest on the same counts.
import ../diaries { Count, slot_at }
import ../helpers { book, is_near, minute, report }
import ../spans { Span }
import ../state { State, Street }
import ./comparisons { Pair, comparison_of }
import ./estimates { estimates_of }
import ./ranking { ranking_of }

const street_ids: List<Text> = ["a", "b", "c", "d", "e"]

type StreetNumber = Int where 0 <= it < 5
type Start = Int where 0 <= it < 60
type Minutes = Int where 1 <= it <= 12

data Made {
  street: StreetNumber,
  start: Start,
  length: Minutes = 10,
  pedestrians: u8 = 100,
  is_set_aside: Bool = false,
}

// Each count has a student of its own. All were booked for one time, whenever they were made.
fn state_with(counts: [Made]) -> State {
  var state = State {}
  for id in street_ids {
    state.streets.put(id, Street { name: "Street {id}", latitude: 0.0, longitude: 0.0 })
  }

  for i, made in counts {
    (student, slot) = ("student {i}", "slot {i}")
    time = Span { start: minute(made.start), end: minute(made.start + made.length) }
    expect book(edit state, student, slot, street_ids[made.street], slot_at(minute(0)))
    expect report(edit state, student, slot, Count { time, pedestrians: made.pedestrians })
    if made.is_set_aside { state.set_aside.put(slot, minute(0)) }
  }

  state
}

fn ratio(state: State, street: Str, against: Str) -> F64? {
  comparison = comparison_of(state, Pair { street, against }) catch _ { return none }
  comparison.ratio.value
}

fn Made.overlaps(self, other: Made) -> Bool {
  not (@is_set_aside or other.is_set_aside)
    and @start < other.start + other.length
    and other.start < @start + @length
}

test "a number moves no ratio that its count isn't linked into" (others: List<Made>, one: Made) {
  before = state_with(others + [one])
  after = state_with(others + [Made { ..one, pedestrians: one.pedestrians +% 128 }])
  is_lone = not others.any(other => one.overlaps(other))
  for a in street_ids {
    if not is_lone and ratio(before, a, street_ids[one.street]) is not none { continue }
    for b in street_ids {
      if ratio(before, a, b) is some(was) { expect is_near(ratio(after, a, b) else 0.0, was, 1e-6) }
    }
  }
}

test "each figure is its own street's, and agrees with the comparisons" (counts: List<Made>) {
  state = state_with(counts)
  for group in estimates_of(state).groups {
    for a in group.streets {
      expect a.street_name == "Street {a.street}"
      expect a.counts
        == counts.count(made => street_ids[made.street] == a.street and not made.is_set_aside)
      for b in group.streets {
        expected = a.traffic.value / b.traffic.value
        expect is_near(ratio(state, a.street, b.street) else 0.0, expected, 1e-6)
      }
    }
  }
}

test "groups are listed apart, largest first, and a count that's set aside doesn't join them" {
  state = state_with([
    Made { street: 0, start: 0, pedestrians: 20 },
    Made { street: 3, start: 0, pedestrians: 80 },
    Made { street: 3, start: 30, is_set_aside: true },
    Made { street: 1, start: 30, pedestrians: 50 },
    Made { street: 2, start: 30, pedestrians: 200 },
    Made { street: 4, start: 30, pedestrians: 100 },
  ])

  listed = estimates_of(state).groups.map(group => group.streets.map(each => each.street).join(""))
  expect listed == ["ceb", "da"]
}

test "the ranking has the estimates' first group, and every street's counts" (counts: List<Made>) {
  state = state_with(counts)
  ranked = estimates_of(state).groups.first()?.streets else []
  rows = ranking_of(state)
  expect rows.map(row => "{row.street.name}") == street_ids.map(id => "Street {id}")
  for at, row in rows {
    expect row.counts == counts.count(made => made.street == at and not made.is_set_aside)
    if ranked.first_where(each => each.street == street_ids[at]) is some(estimate) {
      percent = row.percent else panic("it isn't ranked")
      tenths = 1000.0 * estimate.traffic.value / ranked[0].traffic.value
      expect (F64(percent.units) - tenths).abs() <= 0.5 + 1e-9
    } else {
      expect row.percent is none
    }
  }
}
