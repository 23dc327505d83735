// One student's slots. Only this module can change them, and Diary's claims cover every change.
import server/store
import ./spans { Span }
import ./walking { Place, Visit, can_make_both, leaves_time_to_walk }

// Slots start on the quarter hour, so two of them either coincide or don't overlap at all.
pub const slot_step = 15m
pub const slot_length = 10m

pub type SlotStart = Moment where can_start_slot(it), "must be on a quarter hour"

// The very last quarter hour that a Moment can hold has no room for a whole slot.
pub fn can_start_slot(start: Moment) -> Bool {
  start.micros() % slot_step.micros() == 0 and (start + slot_length) - start == slot_length
}

pub fn slot_at(start: Moment) -> Span {
  claim result.start == start
  claim if can_start_slot(start) { is_regular(result) }

  Span { start, end: start + slot_length }
}

// Whether it's the ten minutes that follow a quarter hour.
pub fn is_regular(time: Span) -> Bool {
  time.start.micros() % 900_000_000 == 0 and time.end.micros() - time.start.micros() == 600_000_000
}

pub type Pedestrians = Int where 0 <= it <= 100_000

// What a student saw, and when they really saw it.
pub data Count { time: Span, pedestrians: Pedestrians } where 1m <= time.length() <= 1h

pub data Slot { id: Text, street: Text, booked: Visit, count: Count? = none }

// Where and when the student really stood, which may be far from the time that they booked.
fn Slot.counted(self) -> Visit? { Visit { place: @booked.place, time: (try @count).time } }

fn Slot.was_counted_during(self, time: Span) -> Bool {
  @count is some(count) and count.time.overlaps(time)
}

pub fn Slot.placed_at(self, place: Place) -> Slot {
  Slot { ..self, booked: Visit { place, time: @booked.time } }
}

pub type Diary { pub readonly slots: List<Slot> = [] }
  // There's time to walk between any two slots, and not only between neighbors.
  // allow(slow-guard): rules.stet keeps a diary to 200 slots.
  claim every i in 0..@slots.size {
    every j in 0..i { can_make_both(@slots[i].booked, @slots[j].booked) }
  }
  // Nobody makes two counts at once, which would link two streets that were never seen together.
  // allow(slow-guard): as above.
  claim every i in 0..@slots.size {
    every j in 0..i {
      not (@slots[i].count is some(count) and @slots[j].was_counted_during(count.time))
    }
  }

pub Diary is store.Row

pub fn Diary.new() -> Diary { Diary {} }

// A count that ran late keeps the student at its street until it really ended.
pub fn Diary.has_room_for(self, visit: Visit) -> Bool {
  claim result == every slot in @slots {
    is_walkable(visit, slot.booked)
      and if slot.count is some(count) {
        is_walkable(visit, Visit { place: slot.booked.place, time: count.time })
      }
  }

  @slots.all(slot => {
    can_make_both(visit, slot.booked)
      and (slot.counted() is not some(counted) or can_make_both(visit, counted))
  })
}

pub spec fn is_walkable(a: Visit, b: Visit) -> Bool {
  leaves_time_to_walk(a, b) or leaves_time_to_walk(b, a)
}

// Returns false if there's no time to walk to the visit, or away from it.
pub fn Diary.book(edit self, id: Str, street: Str, visit: Visit) -> Bool {
  claim result == (old self).has_room_for(visit)
  claim @slots
    == if result { old @slots + [Slot { id, street, booked: visit }] } else { old @slots }

  if not @has_room_for(visit) { return false }
  @slots.push(Slot { id, street, booked: visit })
  true
}

// The starts of two slots that leave no time to walk between them.
pub data Clash { earlier: Moment, later: Moment }

// Returns the diary as it would be with that street at that place, or fails with a Clash.
pub fn Diary.with_street_at(self, street: Str, place: Place) -> Diary {
  spec wanted = slots_with_street_at(@slots, street, place)
  claim succeeds == are_walkable(wanted)
  claim if succeeds { result.slots == wanted }

  slots = @slots.map(slot => if slot.street == street { slot.placed_at(place) } else { slot })
  for i in 0..slots.size {
    for j in 0..i {
      (a, b) = (slots[i].booked, slots[j].booked)
      if not can_make_both(a, b) {
        fail Clash {
          earlier: min(a.time.start, b.time.start),
          later: max(a.time.start, b.time.start),
        }
      }
    }
  }

  Diary { slots }
}

pub spec fn slots_with_street_at(slots: [Slot], street: Str, place: Place) -> [Slot] {
  slots.map(slot => {
    if slot.street == street {
      Slot { ..slot, booked: Visit { ..slot.booked, place } }
    } else {
      slot
    }
  })
}

pub spec fn are_walkable(slots: [Slot]) -> Bool {
  every i in 0..slots.size {
    every j in 0..i { is_walkable(slots[i].booked, slots[j].booked) }
  }
}

pub fn Diary.find(self, id: Str) -> Size? { @slots.find_where(slot => slot.id == id) }

// Returns false if the slot has a count, which is kept for good.
pub fn Diary.cancel(edit self, at: Size) -> Bool {
  require at < @slots.size
  claim result == ((old @slots)[at].count is none)
  claim @slots == if result { (old @slots)[..at] + (old @slots)[at + 1..] } else { old @slots }

  if @slots[at].count is not none { return false }
  _ = @slots.remove(at)
  true
}

pub fn Diary.counted(self) -> List<Slot> { @slots.filter(slot => slot.count is not none) }

pub fn Diary.cancel_uncounted(edit self) {
  claim @slots == (old self).counted()

  @slots.retain(slot => slot.count is not none)
}

// Saves a slot's count, or corrects it. Returns false if it overlaps the count of another slot.
pub fn Diary.report(edit self, at: Size, count: Count) -> Bool {
  require at < @slots.size
  claim result == every i, slot in old @slots { i == at or not slot.was_counted_during(count.time) }

  // Nothing else changes, in that slot or in any other.
  spec reported = Slot { ..(old @slots)[at], count }
  claim @slots == if result { (old @slots).with_item_at(at, reported) } else { old @slots }

  for i, slot in @slots {
    if i != at and slot.was_counted_during(count.time) { return false }
  }

  @slots[at].count = count
  true
}

// Either slot may have no count.
pub fn Diary.swap_counts(edit self, a: Size, b: Size) {
  require a < @slots.size, b < @slots.size
  claim @slots == with_counts_swapped(old @slots, a, b)

  (first, second) = (@slots[a].count, @slots[b].count)
  @slots[a].count = second
  @slots[b].count = first
}

pub spec fn with_counts_swapped(slots: [Slot], a: Int, b: Int) -> [Slot] {
  require 0 <= a < slots.size, 0 <= b < slots.size

  slots
    .with_item_at(a, Slot { ..slots[a], count: slots[b].count })
    .with_item_at(b, Slot { ..slots[b], count: slots[a].count })
}
