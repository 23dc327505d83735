// Reporting, correcting and moving counts.
import tasks
import server/scenarios { kill, move_clock, start }
import ../main { with_server }
import ./common {
  Studio, all_slots, claim_at, compare, moment, move_count, new_studio, person_named, report,
  rounded,
}

with scenarios

test "a student reports when they really counted, and only they and the tutor see it" {
  with_server(() => {
    Studio { tutor, ann, bo, high, .. } = new_studio()
    slot = claim_at(ann, high, "10:00").text_at("id")
    next = claim_at(ann, high, "10:15").text_at("id")
    expect report(ann, slot, "10:07", 80).text_at("error") == "in_the_future"

    move_clock(2h)
    expect report(bo, slot, "10:07", 80).status() == 404
    expect report(ann, slot, "10:17", 80, length: -10m).text_at("error") == "bad_length"
    expect report(ann, slot, "09:06", 80, length: 61m).text_at("error") == "bad_length"
    expect report(ann, slot, "10:07", -1).status() == 400
    expect report(ann, slot, "10:07", 80).text_at("count.start") == "{moment("10:07")}"
    expect report(ann, next, "10:15", 60).text_at("error") == "counts_overlap"
    expect ann.delete("/slots/{slot}").text_at("error") == "already_counted"

    path = "/people/{person_named(tutor, "ann").id}/slots"
    expect tutor.get(path).int_at("slots.0.count.pedestrians") == 80
    expect bo.get(path).status() == 403
    expect bo.get("/slots").int_at("slots.size") == 0
  })
}

test "a count that starts over half an hour from its booking has to be confirmed" {
  with_server(() => {
    Studio { tutor, ann, bo, high, mill, quay, .. } = new_studio()
    slot = claim_at(ann, high, "12:00").text_at("id")
    bos = [claim_at(bo, quay, "12:00").text_at("id"), claim_at(bo, mill, "14:00").text_at("id")]
    move_clock(6h)
    _ = report(bo, bos[0], "12:00", 60)
    _ = report(bo, bos[1], "14:00", 20)

    for clock in ["11:30:00", "12:30:00"] { expect report(ann, slot, clock, 240).status() == 200 }

    for clock in ["11:29:59", "12:30:00.001", "12:30:01", "14:00:00"] {
      for confirm_times in [none, some(false)] {
        refused = report(ann, slot, clock, 240, confirm_times: confirm_times)
        expect refused.status() == 409 and refused.text_at("error") == "far_from_booking"
        expect refused.text_at("message").contains("{moment("12:00")}")
        expect ann.get("/slots").text_at("slots.0.count.start") == "{moment("12:30")}"
      }
    }

    confirmed = report(ann, slot, "14:00", 240, confirm_times: true)
    expect confirmed.status() == 200 and not confirmed.contains("confirm_times")
    expect rounded(compare(tutor, high, mill), "ratio.value") == "11.7"
    expect compare(tutor, high, quay).text_at("error") == "not_linked"
  })
}

test "a report's other refusals come first, whether or not its times are confirmed" {
  confirm_times: Bool? = each(none, some(false), some(true))
  with_server(() => {
    Studio { ann, bo, high, .. } = new_studio()
    slots = ["12:00", "14:00"].map(clock => claim_at(ann, high, clock).text_at("id"))
    move_clock(6h)
    _ = report(ann, slots[1], "14:00", 70)

    tomorrow = "2027-03-02T14:00:00Z"
    expect report(bo, slots[0], "14:00", 70, confirm_times: confirm_times).status() == 404
    expect report(ann, slots[0], tomorrow, 70, confirm_times: confirm_times).text_at("error")
      == "in_the_future"
    expect report(ann, slots[0], "14:00", 70, confirm_times: confirm_times).text_at("error")
      == "counts_overlap"
  })
}

// This runs many times, with a crash, a power loss or a disk fault at each write and sync in turn.
test "whatever fails, a count that was accepted is kept" {
  with_server(() => {
    Studio { ann, high, .. } = new_studio()
    slots = [10, 11].map(hour => claim_at(ann, high, "{hour}:00").text_at("id"))
    move_clock(3h)
    replies =
      simulate(() => tasks.map_index(2, i => { report(ann, slots[i], "{10 + i}:00", 70 + i) }))

    saved = ann.get("/slots")
    for i, reply in replies {
      if reply.end is :status(200) { expect saved.int_at("slots.{i}.count.pedestrians") == 70 + i }
    }
  })
}

test "whatever fails, a correction leaves the old count or the new one, and no other changes" {
  with_server(() => {
    Studio { ann, high, .. } = new_studio()
    slots = [10, 11].map(hour => claim_at(ann, high, "{hour}:00").text_at("id"))
    for i, slot in slots { _ = report(ann, slot, "0{i}:00", 70, confirm_times: true) }
    before = ann.get("/slots")
    reply = simulate(() => report(ann, slots[1], "01:05", 90, confirm_times: true))

    saved = ann.get("/slots")
    expect saved.json_at("slots.0") == before.json_at("slots.0")
    if reply.end is :status(200) or saved.json_at("slots.1") != before.json_at("slots.1") {
      expect saved.text_at("slots.1.count.start") == "{moment("01:05")}"
      expect saved.int_at("slots.1.count.pedestrians") == 90
    }
  })
}

test "a count is kept exactly if it was accepted, when it races a cancellation or a removal" {
  is_removal = each(false, true)
  with_server(() => {
    Studio { tutor, ann, high, .. } = new_studio()
    slot = claim_at(ann, high, "10:00").text_at("id")
    person = "/people/{person_named(tutor, "ann").id}"
    statuses = simulate(only: [], () => tasks.map_index(2, i => match i {
      0 => report(ann, slot, "08:00", 70, confirm_times: true).status()
      else => if is_removal {
        tutor.delete(person).status()
      } else {
        ann.delete("/slots/{slot}").status()
      }
    }))

    left = tutor.get("{person}/slots")
    if statuses[0] == 200 {
      expect statuses[1] == if is_removal { 204 } else { 409 }
      expect left.int_at("slots.0.count.pedestrians") == 70
    } else {
      expect statuses == [if is_removal { 401 } else { 404 }, 204]
        and left.int_at("slots.size") == 0
    }
  })
}

// Ann holds High Street at 12:00 and Mill Lane at 12:15, and has sent her High Street count to the
// Mill Lane slot. With `both`, she has also done the reverse. Returns those two slots.
fn Studio.mix_up_counts(self, both: Bool) -> (Text, Text) {
  high_slot = claim_at(@ann, @high, "12:00").text_at("id")
  mill_slot = claim_at(@ann, @mill, "12:15").text_at("id")
  bos = ["12:00", "12:15"].map(clock => claim_at(@bo, @quay, clock).text_at("id"))
  move_clock(4h)
  expect report(@bo, bos[0], "12:00", 60).status() == 200
  expect report(@ann, mill_slot, "12:00", 240).status() == 200
  if both {
    expect report(@bo, bos[1], "12:15", 60).status() == 200
    expect report(@ann, high_slot, "12:15", 30).status() == 200
  }

  (high_slot, mill_slot)
}

fn Studio.against_quay(self, street: Str) -> Text {
  rounded(compare(@tutor, street, @quay), "ratio.value", places: 3)
}

test "a count that was sent to the wrong slot is moved to the right one" {
  with_server(() => {
    studio = new_studio()
    (high_slot, mill_slot) = studio.mix_up_counts(both: false)
    moved = move_count(studio.ann, mill_slot, high_slot)
    expect moved.status() == 200 and moved.body == studio.ann.get("/slots").body
    expect studio.against_quay(studio.high) == "3.975"
    expect compare(studio.tutor, studio.mill, studio.quay).text_at("error") == "not_linked"
    expect studio.ann.delete("/slots/{mill_slot}").status() == 204
    expect studio.ann.delete("/slots/{high_slot}").text_at("error") == "already_counted"
  })
}

test "one move swaps two counts, and that survives a crash" {
  with_server(() => {
    studio = new_studio()
    (high_slot, mill_slot) = studio.mix_up_counts(both: true)
    expect move_count(studio.ann, mill_slot, high_slot).status() == 200
    expect studio.against_quay(studio.high) == "3.975"
      and studio.against_quay(studio.mill) == "0.504"

    kill()
    start([])
    expect studio.against_quay(studio.high) == "3.975"
      and studio.against_quay(studio.mill) == "0.504"
  })
}

test "no count is moved while either is set aside" {
  which = each(0, 1)
  with_server(() => {
    studio = new_studio()
    (high_slot, mill_slot) = studio.mix_up_counts(both: true)
    aside = [high_slot, mill_slot][which]
    _ = studio.tutor.put("/set-aside/{aside}", "")
    before = studio.ann.get("/slots").body

    refused = move_count(studio.ann, mill_slot, high_slot)
    expect refused.status() == 409 and refused.text_at("error") == "is_set_aside"
    expect move_count(studio.ann, aside, aside).text_at("error") == "is_set_aside"
    expect move_count(studio.ann, aside, "unknown").status() == 404
    expect studio.ann.get("/slots").body == before

    _ = studio.tutor.delete("/set-aside/{aside}")
    expect move_count(studio.ann, mill_slot, high_slot).status() == 200
    expect studio.against_quay(studio.high) == "3.975"
  })
}

test "a student moves only a count of their own, and only to a slot of their own" {
  with_server(() => {
    studio = new_studio()
    (high_slot, mill_slot) = studio.mix_up_counts(both: false)
    Studio { tutor, ann, bo, .. } = studio
    before = all_slots([ann, bo])
    bos = bo.get("/slots").text_at("slots.1.id")
    for to in [bos, "unknown"] { expect move_count(ann, mill_slot, to).status() == 404 }
    for to in [mill_slot, high_slot] { expect move_count(ann, high_slot, to).status() == 404 }
    for other in [bo, tutor] {
      expect move_count(other, mill_slot, high_slot).status() == 404
    }

    expect move_count(bo, mill_slot, bos).status() == 404
    expect move_count(ann, mill_slot, mill_slot).status() == 200
    expect all_slots([ann, bo]) == before
  })
}

test "a move that races a cancellation or a setting aside loses nothing" {
  is_cancel = each(false, true)
  with_server(() => {
    studio = new_studio()
    (high_slot, mill_slot) = studio.mix_up_counts(both: false)
    statuses = simulate(only: [], () => tasks.map_index(2, i => match i {
      0 => move_count(studio.ann, mill_slot, high_slot).status()
      else => if is_cancel {
        studio.ann.delete("/slots/{high_slot}").status()
      } else {
        studio.tutor.put("/set-aside/{mill_slot}", "").status()
      }
    }))

    saved = studio.ann.get("/slots")
    if statuses[0] == 200 {
      expect statuses[1] == if is_cancel { 409 } else { 404 }
      expect saved.int_at("slots.0.count.pedestrians") == 240
    } else {
      expect statuses == [if is_cancel { 404 } else { 409 }, 204]
      expect saved.int_at("slots.{if is_cancel { 0 } else { 1 }}.count.pedestrians") == 240
    }
  })
}

test "whatever fails, a swap is made wholly or not at all" {
  with_server(() => {
    studio = new_studio()
    (high_slot, mill_slot) = studio.mix_up_counts(both: true)
    reply = simulate(() => move_count(studio.ann, mill_slot, high_slot))

    saved = studio.ann.get("/slots")
    numbers = [0, 1].map(i => saved.int_at("slots.{i}.count.pedestrians"))
    expect numbers == [240, 30] or numbers == [30, 240] and reply.end is not :status(200)
  })
}

test "a swap that's sent again with its idempotency key isn't undone" {
  with_server(() => {
    studio = new_studio()
    (high_slot, mill_slot) = studio.mix_up_counts(both: true)
    ann = studio.ann.with_header("idempotency-key", "one swap")
    for _ in 0..2 { expect move_count(ann, mill_slot, high_slot).status() == 200 }
    expect studio.against_quay(studio.high) == "3.975"
  })
}
