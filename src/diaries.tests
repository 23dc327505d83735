import ./helpers { minute }

fn visit(start: Int, meters: Int) -> Visit {
  Visit { place: walking.Place { x: meters, y: 0, z: 0 }, time: slot_at(minute(start)) }
}

test "five minutes between slots are enough for 270 meters" {
  var diary = Diary()
  expect diary.book("a", "high", visit(60, 0))
  expect not diary.book("b", "high", visit(60, 0))
  expect not diary.book("b", "low", visit(each(45, 75), 271))
  expect diary.book("b", "low", visit(75, 270))
}

test "a slot between two others has to suit both, until one is canceled" {
  var diary = Diary()
  expect diary.book("late", "low", visit(30, 1_000))
  expect diary.book("early", "high", visit(0, 0))
  expect not diary.has_room_for(visit(15, each(0, 500, 1_000)))

  expect diary.cancel(diary.find("late") else panic("it was booked"))
  expect diary.has_room_for(visit(15, 0))
}

fn count(start: Int) -> Count { Count { time: slot_at(minute(start)), pedestrians: 40 } }

test "a late count keeps the student from a slot that would have been in reach" {
  var diary = Diary()
  expect diary.book("a", "high", visit(0, 0))
  expect diary.has_room_for(visit(30, 1_000))
  expect diary.report(0, count(5))
  expect not diary.has_room_for(visit(30, 1_000))
}

test "a count can be corrected, but can't be canceled or overlap another" {
  var diary = Diary()
  expect diary.book("a", "high", visit(0, 0)) and diary.book("b", "low", visit(15, 100))
  expect diary.report(0, count(7)) and diary.report(0, count(8))
  expect not diary.cancel(0)
  expect not diary.report(1, count(17))
  expect diary.report(1, count(18))
}

// Rounding is clamped there, which once made it pass for a quarter hour.
test "the first moment of the calendar can't start a slot" {
  expect SlotStart.of(Moment.epoch() - forever) is none
}
