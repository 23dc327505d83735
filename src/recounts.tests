// The recounts' statuses and offers, against a plain model of the rules in README.md and NOTES.md.
import random
import ./diaries { Count, Slot, slot_at }
import ./free_hours { FreeHours }
import ./helpers { book, minute, place_of, report }
import ./priorities { Purpose }
import ./queue { Wish }
import ./spans { Span }
import ./state { Street }
import ./walking { Visit }

const street_ids: List<Text> = ["a", "b", "c", "d", "e"]
const students: List<Text> = ["ann", "bo", "cy", "di"]

// The day is this many quarter hours long, so a queue is never cut short.
const quarters = 12

fn pick(edit rng: random.Rng, ids: [Text]) -> Text { ids[rng.below(ids.size)] }

// The streets are 200 meters apart, so only the next one can be reached between two quarter hours.
// All times are whole minutes, and many fall just on a limit or just past it.
fn random_studio(edit rng: random.Rng, now: Int) -> State {
  var state = State {}
  for i, id in street_ids {
    state.streets.insert(id, Street { name: id, latitude: F64(i) / 556.0, longitude: 0.0 })
  }

  for student in students {
    start = minute(15 * rng.below(quarters))
    end = min(start + (1 + rng.below(quarters)) * 15m, minute(15 * quarters))
    state.free_hours.insert(student, FreeHours { spans: [Span { start, end }] })
  }

  for i in 0..rng.below(30) { try_to_add_slot(edit state, edit rng, "slot {i}", now) }
  for i in 0..rng.below(6) {
    (street, against) = (pick(edit rng, street_ids), pick(edit rng, street_ids))
    asked = minute(min(15 * rng.below(4) + rng.below(2), now))
    if street != against {
      state.recounts.insert("{i}", Recount { street, against, asked })
    }
  }

  state
}

fn try_to_add_slot(edit state: State, edit rng: random.Rng, id: Str, now: Int) {
  (student, street) = (pick(edit rng, students), pick(edit rng, street_ids))
  time = slot_at(minute(15 * rng.below(quarters)))
  if state.is_taken(street, time.start) { return }
  if not book(edit state, student, id, street, time) { return }

  // A confirmed count may be far from its booking, and even in a slot that's still to come.
  start = time.start + [0, 0, 0, 1, 9, 10, -15, -60][rng.below(8)] * 1m
  count = Count {
    time: Span { start, end: start + [10m, 10m, 1m, 40m][rng.below(4)] },
    pedestrians: 7,
  }

  if count.time.end <= minute(now) and rng.below(4) > 0 and report(edit state, student, id, count) {
    if rng.below(6) == 0 { state.set_aside.insert(id, minute(now)) }
  }
}

fn slots_in(state: State, streets: [Text], people: [Text] = students) -> List<Slot> {
  people.flat_map(person => state.diary(person).slots).filter(slot => streets.has(slot.street))
}

// With `now`, the slots with no count that haven't been missed by then are counted as booked.
fn would_be_done(state: State, recount: Recount, now: Moment?) -> Bool {
  [ones, others] = [recount.street, recount.against].map(street => {
    slots_in(state, [street])
      .filter_map(slot => match slot.count {
        some(count) => if state.set_aside.has(slot.id) { none } else { some(count.time) }
        none => if now is some(time) and time - slot.booked.time.end <= 1h {
          some(slot.booked.time)
        } else {
          none
        }
      })
      .filter(time => time.start >= recount.asked)
  }) else panic("there are two")

  ones.any(one => others.any(other => min(one.end, other.end) - max(one.start, other.start) >= 1m))
}

fn model_status(state: State, recount: Recount, now: Moment) -> Status {
  if would_be_done(state, recount, none) { return :done }
  if would_be_done(state, recount, now) { :booked } else { :open }
}

data Offered { purpose: Purpose, street: Text, start: Moment }

// The offers that serve a recount, best first, with one for each time.
fn model_offers(state: State, student: Str, wish: Wish, now: Moment) -> List<Offered> {
  others = students.filter(other => other != student)
  var ranked = List<(List<Int>, Offered)>()
  for age, recount in state.recounts.all().values() {
    if model_status(state, recount, now) is not :open { continue }
    pair = [recount.street, recount.against]
    waiting = slots_in(state, pair).count(slot => is_to_come(slot, now))
    may_start = not slots_in(state, pair, [student]).any(slot => is_to_come(slot, now))
    for quarter in 0..quarters {
      start = minute(15 * quarter)
      others_free = others.count(other => is_free(state, other, start))
      for side, street in pair {
        if not may_be_offered(state, student, wish, now, street, start) { continue }
        if slots_in(state, [pair[1 - side]], others)
            .any(slot => slot.count is none and slot.booked.time.start == start) {
          ranked.push(([0, age, quarter], Offered { purpose: :completes_recount, street, start }))
        }

        if may_start and others_free > 0 and not pair.any(each => state.is_taken(each, start)) {
          rank: List<Int> = [1, waiting, age, -others_free, quarter, side]
          ranked.push((rank, Offered { purpose: :starts_recount, street, start }))
        }
      }
    }
  }

  var best = List<Offered>()
  for (_, offer) in ranked.sorted_by(((rank, _)) => rank) {
    if not best.any(better => better.start == offer.start) { best.push(offer) }
  }

  best
}

fn is_to_come(slot: Slot, now: Moment) -> Bool {
  slot.count is none and slot.booked.time.start >= now
}

fn is_free(state: State, student: Str, start: Moment) -> Bool {
  state.free_hours.get(student) is some(hours)
    and hours.spans.any(span => span.start <= start and start + 10m <= span.end)
}

// The filters, free hours, notice and walks.
fn may_be_offered(
  state: State,
  student: Str,
  wish: Wish,
  now: Moment,
  street: Str,
  start: Moment,
) -> Bool {
  suits = match wish.start {
    some(named) => start == named
    none => start >= now + 15m and is_free(state, student, start)
  }

  suits
    and street == (wish.street else street)
    and not state.is_taken(street, start)
    and state.diary(student)
      .has_room_for(Visit { place: place_of(state, street), time: slot_at(start) })
}

fn real_offers(state: State, student: Str, wish: Wish, now: Moment) -> List<Offered> {
  queue.best_offers(state, student, wish, now)
    .map(offer => Offered { purpose: offer.purpose, street: offer.street, start: offer.start })
}

fn random_minute(edit rng: random.Rng) -> Int { 15 * rng.below(10) + [0, 1, 10, 11][rng.below(4)] }

test "each status is the model's" {
  var rng = random.new(0), seen = Set<Status>()
  for _ in 0..2_000 {
    now = random_minute(edit rng)
    state = random_studio(edit rng, now)
    expected =
      state.recounts.all().values().map(recount => model_status(state, recount, minute(now)))
    expect views(state, minute(now)).map(view => view.status) == expected
    seen.extend(expected)
  }

  expect seen.size == 3
}

test "a queue has the model's offers for recounts, and then the other times as it would without any" {
  var rng = random.new(u64(each(0..4))), seen = Set<Purpose>()
  for _ in 0..300 {
    now = random_minute(edit rng)
    state = random_studio(edit rng, now)
    var without = copy state
    without.recounts.clear()

    street = pick(edit rng, street_ids)
    start = minute(min(now.round_up(15) + 15 * rng.below(4), 15 * (quarters - 1)))
    for wish in [
      Wish { street: none, start: none },
      Wish { street, start: none },
      Wish { street: none, start },
      Wish { street, start },
    ] {
      for student in students {
        first = model_offers(state, student, wish, minute(now))
        rest = real_offers(without, student, wish, minute(now))
          .filter(offer => not first.any(better => better.start == offer.start))
        expect real_offers(state, student, wish, minute(now)) == first + rest
        seen.extend((first + rest).map(offer => offer.purpose))
      }
    }
  }

  expect seen.size == Purpose.all.size
}
