// These tests break each rule on purpose. The routes never do, so nothing else would notice if a
// rule were weakened or removed.

import ./diaries { Count, Pedestrians, slot_at }
import ./free_hours { FreeHours }
import ./helpers { book, minute, report }
import ./spans { Span }
import ./state { Invitation, Recount, Street, StreetName }
import ./walking

fn add_street(edit state: State, id: Str) {
  state.streets.put(id, Street { name: "Street {id}", latitude: 0.0, longitude: 0.0 })
}

// The slot's id is its hour.
fn add_slot(edit state: State, person: Str, hour: Int, street: Str = "high", latitude: F64 = 0.0) {
  place = walking.place_at(latitude, 0.0)
  expect book(edit state, person, "{hour}", street, slot_at(minute(60 * hour)), place)
}

// The count is made as its slot was booked.
fn add_count(edit state: State, person: Str, pedestrians: Pedestrians, at: Size = 0) {
  slot = state.diary(person).slots[at]
  expect report(edit state, person, slot.id, Count { time: slot.booked.time, pedestrians })
}

// Returns whether the rules let `user_id` make this edit, in a survey where Ann has a slot in the
// street "high", and Cy has a count.
fn is_allowed(user_id: Str, make_edit: fn(edit State)) -> Bool {
  is_allowed_in(small_survey(), user_id, make_edit)
}

fn small_survey() -> State {
  var state = State {}
  for id in ["high", "quiet"] { add_street(edit state, id) }
  add_slot(edit state, "ann", 0)
  add_slot(edit state, "cy", -1)
  add_count(edit state, "cy", 40)
  state
}

fn is_allowed_in(before: State, user_id: Str, make_edit: fn(edit State)) -> Bool {
  role = if user_id == "tutor" { tutor_role } else { 0 }
  var after = copy before, tx = saved_state.fake_tx(user_id, Moment.epoch(), role)
  make_edit(edit after)
  saved_state.run_rules(before, after, edit tx)
  tx.broken_rule is none
}

test "only the tutor changes the streets" {
  expect is_allowed("tutor", state => add_street(edit state, "low"))
  expect not is_allowed("ann", state => add_street(edit state, "low"))
  expect not is_allowed("ann", state => state.streets.remove("quiet"))
}

test "there are at most 200 streets" {
  expect is_allowed("tutor", state => for i in 2..200 { add_street(edit state, "{i}") })
  expect not is_allowed("tutor", state => for i in 2..201 { add_street(edit state, "{i}") })
}

fn name_street(edit state: State, id: Str, name: StreetName) {
  state.streets.put(id, Street { name, latitude: 0.0, longitude: 0.0 })
}

test "a street is given a name that can be seen, and told apart" {
  id = each("quiet", "new")
  expect is_allowed("tutor", state => name_street(edit state, id, "Street  low"))
  for name in ["Street  high", "\u{200b}", "a\u{0}b"] {
    expect not is_allowed("tutor", state => name_street(edit state, id, name))
  }
}

test "streets that were stored with other names stay, and can be renamed" {
  var before = small_survey()
  name_street(edit before, "twin", "Street  high")
  name_street(edit before, "blank", "\u{200b}")
  expect is_allowed_in(before, "ann", state => add_slot(edit state, "ann", 5, street: "twin"))
  expect is_allowed_in(before, "tutor", state => add_street(edit state, "low"))
  for id in ["high", "twin", "blank"] {
    expect is_allowed_in(before, "tutor", state => name_street(edit state, id, "Mews"))
  }
}

test "only the tutor invites people" {
  invitation = Invitation { expires: Moment.epoch() }
  expect is_allowed("tutor", state => state.invitations.put([0; 32], invitation))
  expect not is_allowed("ann", state => state.invitations.put([0; 32], invitation))
}

fn add_recount(edit state: State, id: Str, street: Str = "high", against: Str = "quiet") {
  state.recounts.put(id, Recount { street, against, asked: Moment.epoch() })
}

test "only the tutor asks for recounts or withdraws them" {
  user = each("tutor", "ann")
  expect is_allowed(user, state => add_recount(edit state, "a")) == (user == "tutor")

  var before = small_survey()
  add_recount(edit before, "a")
  expect is_allowed_in(before, user, state => state.recounts.remove("a")) == (user == "tutor")
}

test "there are at most 200 recounts" {
  expect is_allowed("tutor", state => for i in 0..200 { add_recount(edit state, "{i}") })
  expect not is_allowed("tutor", state => for i in 0..201 { add_recount(edit state, "{i}") })
}

test "a recount's streets exist" {
  expect not is_allowed("tutor", state => add_recount(edit state, "a", street: "unknown"))
  expect not is_allowed("tutor", state => add_recount(edit state, "a", against: "unknown"))

  var before = small_survey()
  (street, against) = each(("high", "quiet"), ("quiet", "high"))
  add_recount(edit before, "a", street, against)
  expect not is_allowed_in(before, "tutor", state => state.streets.remove("quiet"))
  expect is_allowed_in(before, "tutor", state => {
    state.streets.remove("quiet")
    state.recounts.remove("a")
  })
}

test "a slot is where its street is" {
  expect is_allowed("bo", state => add_slot(edit state, "bo", 1))
  expect not is_allowed("bo", state => add_slot(edit state, "bo", 1, street: "unknown"))
  expect not is_allowed("bo", state => add_slot(edit state, "bo", 1, latitude: 1.0))
}

// Moves the street "high" north, along with these people's slots.
fn move_high_street(edit state: State, people: [Str]) {
  _ = state.streets.update("high", street => { street.latitude = 1.0 })
  for person in people {
    diary = state.diary(person).with_street_at("high", walking.place_at(1.0, 0.0))
    state.diaries.put(person, diary)
  }
}

test "a street that has slots stays, and they move with it" {
  expect is_allowed("tutor", state => state.streets.remove("quiet"))
  expect not is_allowed("tutor", state => state.streets.remove("high"))
  expect not is_allowed("tutor", state => move_high_street(edit state, []))
  expect not is_allowed("tutor", state => move_high_street(edit state, [each("ann", "cy")]))
  expect is_allowed("tutor", state => move_high_street(edit state, ["ann", "cy"]))
}

test "a street's correction can't change anyone's count" {
  expect not is_allowed("tutor", state => {
    move_high_street(edit state, ["ann", "cy"])
    add_count(edit state, each("ann", "cy"), 41)
  })
}

test "a student changes only their own diary" {
  expect not is_allowed("bo", state => add_slot(edit state, "ann", 1))
  expect not is_allowed("bo", state => state.diaries.remove("ann"))
}

test "a student has at most 200 slots" {
  expect is_allowed("ann", state => for hour in 1..200 { add_slot(edit state, "ann", hour) })
  expect not is_allowed("ann", state => for hour in 1..201 { add_slot(edit state, "ann", hour) })
}

test "only the tutor sets counts aside" {
  expect is_allowed("tutor", state => state.set_aside.put("0", Moment.epoch()))
  expect not is_allowed("ann", state => state.set_aside.put("0", Moment.epoch()))
}

test "a student changes only their own free hours" {
  expect is_allowed("ann", state => state.free_hours.put("ann", FreeHours { spans: [] }))
  expect not is_allowed("bo", state => state.free_hours.put("ann", FreeHours { spans: [] }))
}

test "the tutor may release a student's slots, but can't book or count for them" {
  expect is_allowed("tutor", state => state.release(each("ann", "cy")))
  expect not is_allowed("bo", state => state.release("ann"))
  expect not is_allowed("tutor", state => add_slot(edit state, "ann", 1))
  expect not is_allowed("tutor", state => add_count(edit state, each("ann", "cy"), 41))
  expect not is_allowed("tutor", state => state.free_hours.put("ann", FreeHours { spans: [] }))
}

test "a count is never removed, though its student may correct it" {
  expect is_allowed("cy", state => add_count(edit state, "cy", 41))
  expect not is_allowed(each("cy", "tutor"), state => state.diaries.remove("cy"))
}

// Replaces Cy's diary with one whose only slot has the id and the count of the old one.
fn rebook_count(edit state: State, street: Str, shift: Duration) {
  slot = state.diary("cy").slots[0]
  state.diaries.remove("cy")
  expect book(edit state, "cy", slot.id, street, slot_at(slot.booked.time.start + shift))
  expect report(edit state, "cy", slot.id, slot.count else panic("Cy has a count"))
}

test "a counted slot can't change its street or booking, even if it keeps its id" {
  expect is_allowed("cy", state => rebook_count(edit state, "high", 0s))
  expect not is_allowed("cy", state => rebook_count(edit state, "quiet", 0s))
  expect not is_allowed("cy", state => rebook_count(edit state, "high", 15m))
}

// Cy has counts in the slots "-1" and "1", and none in "2".
fn survey_with_two_counts() -> State {
  var state = small_survey()
  for hour in [1, 2] { add_slot(edit state, "cy", hour, street: "quiet") }
  add_count(edit state, "cy", 50, at: 1)
  state
}

fn swap_counts(edit state: State, a: Size, b: Size) {
  _ = state.diaries.update("cy", diary => diary.swap_counts(a, b))
}

test "only its student moves a count, and not while it's set aside" {
  to: Size = each(1, 2)
  var before = survey_with_two_counts()
  expect is_allowed_in(before, "cy", state => swap_counts(edit state, 0, to))
  expect not is_allowed_in(before, each("ann", "tutor"), state => swap_counts(edit state, 0, to))

  before.set_aside.put("-1", Moment.epoch())
  expect not is_allowed_in(before, "cy", state => swap_counts(edit state, 0, to))
  expect is_allowed_in(before, "cy", state => swap_counts(edit state, 1, 2))
}

test "a move can't alter a count, or leave one behind" {
  slot = each("-1", "1", "2")
  expect not is_allowed_in(survey_with_two_counts(), "cy", state => {
    swap_counts(edit state, 0, 2)
    expect report(edit state, "cy", slot, Count { time: slot_at(minute(0)), pedestrians: 7 })
  })
}

test "a report can't overwrite another count" {
  overwrites = each(false, true)
  is_saved = is_allowed("cy", state => {
    add_slot(edit state, "cy", 1)
    add_count(edit state, "cy", 41, at: 1)
    if overwrites { add_count(edit state, "cy", 41) }
  })

  expect is_saved != overwrites
}

test "a slot lasts ten minutes from a quarter hour" {
  (start, length) = each((15m, 10m), (16m, 10m), (15m, 20m), (15m, 9m))
  time = Span { start: minute(0) + start, end: minute(0) + start + length }
  is_saved = is_allowed("bo", state => { expect book(edit state, "bo", "a", "high", time) })
  expect is_saved == (start == 15m and length == 10m)
}
