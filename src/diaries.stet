// One student's slots. Only this module can change them, and Diary's claims cover every change.
import server/store
import ./spans { Span }
import ./walking { Visit, can_make_both, leaves_time_to_walk }

// Slots start on the quarter hour, so two of them either coincide or don't overlap at all.
pub const slot_step = 15m
pub const slot_length = 10m

pub fn slot_at(start: Moment) -> Span { Span { start, end: start + slot_length } }

pub data Slot { id: Text, street: Text, booked: Visit }

pub type Diary { pub readonly slots: List<Slot> = [] }
  // There's time to walk between any two slots, and not only between neighbors.
  // allow(slow-guard): `State.rules` keeps a diary to 200 slots.
  claim every i in 0..@slots.size {
    every j in 0..i { can_make_both(@slots[i].booked, @slots[j].booked) }
  }

pub Diary is store.Row

pub fn Diary.new() -> Diary { Diary {} }

pub fn Diary.has_room_for(self, visit: Visit) -> Bool {
  claim result == every slot in @slots {
    leaves_time_to_walk(visit, slot.booked) or leaves_time_to_walk(slot.booked, visit)
  }

  @slots.all(slot => can_make_both(visit, slot.booked))
}

// Returns false if there's no time to walk to the visit, or away from it.
pub fn Diary.book(edit self, id: Str, street: Str, visit: Visit) -> Bool {
  claim result == (old self).has_room_for(visit)
  claim @slots
    == if result { old @slots + [Slot { id, street, booked: visit }] } else { old @slots }

  if not @has_room_for(visit) { return false }
  @slots.push(Slot { id, street, booked: visit })
  true
}

pub fn Diary.find(self, id: Str) -> Size? { @slots.find_where(slot => slot.id == id) }

pub fn Diary.cancel(edit self, at: Size) {
  require at < @slots.size

  _ = @slots.remove(at)
}
