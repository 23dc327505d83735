// The stored data. rules.stet has the rules that every change to it has to pass.
import unicode
import server/saved_state { Tx }
import server/store
import ./diaries { Diary, Slot, is_regular, is_walkable }
import ./free_hours { FreeHours }
import ./names
import ./rules
import ./walking { Place, Visit }

pub const tutor_role = 1
pub const max_people = 100

pub type StreetName = Text
  where it.char_count() <= 120 and not unicode.trim(it).is_empty(), "must have 1 to 120 characters"

pub type Latitude = F64 where -90.0 <= it <= 90.0
pub type Longitude = F64 where -180.0 <= it <= 180.0

// The coordinates are those of the spot where the counter stands.
pub data Street { name: StreetName, latitude: Latitude, longitude: Longitude }

pub fn Street.place(self) -> Place { walking.place_at(@latitude, @longitude) }

// This can't go by `names.key`, or data that has two streets with one such key wouldn't open.
pub data StreetIndexes { name: store.Index<Text> }

pub StreetIndexes is store.Indexes<Text, Street> {
  fn add_keys(edit self, _id: Text, street: Street) {
    @name.add_unique(unicode.name_key(street.name))
  }
}

pub data DiaryIndexes {
  booking: store.Index<(Text, Moment)>,  // by street and start
  street: store.Index<Text>,
  counted: store.Index<Text>,  // by the id of each slot that has a count
}

pub DiaryIndexes is store.Indexes<Text, Diary> {
  fn add_keys(edit self, _person: Text, diary: Diary) {
    claim every id: Text {
      @street.has(id) == ((old @street).has(id) or diary.slots.any(slot => slot.street == id))
    }

    claim every key: (Text, Moment) {
      @booking.has(key)
        == ((old @booking).has(key)
          or diary.slots.any(slot => (slot.street, slot.booked.time.start) == key))
    }

    for slot in diary.slots {
      @booking.add_unique((slot.street, slot.booked.time.start))
      @street.add(slot.street)
      if slot.count is not none { @counted.add(slot.id) }
    }
  }
}

pub data Invitation { expires: Moment }

// The tutor wants two streets counted together. Its status is worked out, and never stored.
pub data Recount { street: Text, against: Text, asked: Moment } where street != against

pub fn Recount.has(self, street: Str) -> Bool { @street == street or @against == street }

pub type State {
  pub streets: store.Table<Text, Street, store.InMemory, StreetIndexes> = store.Table(),
  pub diaries: store.Table<Text, Diary, store.InMemory, DiaryIndexes> = store.Table(),  // by person
  pub free_hours: store.Table<Text, FreeHours> = store.Table(),  // by person
  pub set_aside: store.Table<Text, Moment> = store.Table(),  // when, by the slot's id
  pub invitations: store.Table<[u8; 32], Invitation> = store.Table(),  // by the code's hash
  pub recounts: store.Table<Text, Recount> = store.Table(),  // by id, so the oldest comes first
}

pub State is store.Tables

pub const database = saved_state.Database<State>.new()

// Someone who has never claimed a slot has no row.
pub fn State.diary(self, person: Str) -> Diary {
  // The rules and the routes both call this, so only this claim would notice a mistake in it.
  claim if @diaries.row(person) is some(stored) {
    result == stored
  } else {
    result.slots.is_empty()
  }

  @diaries.get(person) else Diary()
}

// Everyone's slots.
pub spec fn State.slots(self) -> [Slot] { @diaries.entries().flat_map(((_, diary)) => diary.slots) }

pub fn State.street_name(self, id: Str) -> Text {
  (@streets.get(id) else panic("a slot's street is never removed")).name
}

// Whether any street but this one has a name that looks like that.
pub fn State.is_name_taken(self, id: Str, name: Str) -> Bool {
  key = names.key(name)
  @streets.all().to_list().any(((other, street)) => other != id and names.key(street.name) == key)
}

pub fn State.is_booked(self, street: Str) -> Bool {
  claim result == any person: Text { @diary(person).slots.any(slot => slot.street == street) }

  @diaries.count_by(it => it.street, street) > 0
}

pub spec fn State.has_booking(self, street: Str, start: Moment) -> Bool {
  any slot in @slots() { slot.street == street and slot.booked.time.start == start }
}

pub fn State.is_taken(self, street: Str, start: Moment) -> Bool {
  claim result == any person: Text {
    @diary(person).slots.any(slot => slot.street == street and slot.booked.time.start == start)
  }

  claim result == @has_booking(street, start)

  @diaries.count_by(it => it.booking, (street, start)) > 0
}

// Every slot's street exists, and is where the slot says. So the walks that a diary allows for are
// those between the real streets.
pub spec fn State.has_slots_on_streets(self) -> Bool {
  every person: Text {
    every slot in @diary(person).slots {
      @streets.row(slot.street) is some(street)
        and if street.place() returns place { place == slot.booked.place }
    }
  }
}

pub spec fn State.has_regular_slots(self) -> Bool {
  every person: Text {
    every slot in @diary(person).slots { is_regular(slot.booked.time) }
  }
}

// No two students are sent to one street for times that overlap at all.
pub spec fn State.keeps_students_apart(self) -> Bool {
  every one: Text {
    every other: Text {
      one == other or every a in @diary(one).slots {
        every b in @diary(other).slots {
          a.street != b.street or not a.booked.time.overlaps(b.booked.time)
        }
      }
    }
  }
}

pub proof fn new_state_is_valid() {
  claim State {}.has_slots_on_streets()
  claim State {}.has_regular_slots() and State {}.keeps_students_apart()
}

// Nobody holds two slots without time to walk between the streets as they now stand.
pub proof fn walks_are_between_streets(state: State, person: Str, i: Size, j: Size) {
  spec slots = state.diary(person).slots

  require state.has_slots_on_streets(), j < i < slots.size

  claim state.streets.row(slots[i].street) is some(a)
    and state.streets.row(slots[j].street) is some(b)
    and if a.place() returns here and b.place() returns there {
      is_walkable(
        Visit { place: here, time: slots[i].booked.time },
        Visit { place: there, time: slots[j].booked.time },
      )
    }
}

// Frees a leaver's slots and hours, so that nobody is sent to partner them. Their counts stay.
pub fn State.release(edit self, person: Str) {
  _ = @diaries.update(person, diary => diary.cancel_uncounted())
  @free_hours.remove(person)
}

pub State is saved_state.Stored {
  keeps_members = true

  fn rules(before: State, after: State, edit tx: Tx) {
    // A new table won't compile until it's listed here.
    State { streets: _, diaries: _, free_hours: _, set_aside: _, invitations: _, recounts: _ } =
      after

    rules.guard_streets(before, after, edit tx)
    rules.guard_diaries(before, after, edit tx)
    rules.guard_free_hours(before, after, edit tx)
    rules.guard_set_aside(before, after, edit tx)
    rules.guard_invitations(before, after, edit tx)
    rules.guard_recounts(before, after, edit tx)

    // Valid data stays valid, which rests on rows that the change doesn't touch. These lines have
    // to stay in this function, since only one that has a `proved require` of its own passes those
    // of the guards on to the routes.
    if not tx.skips_proof {
      proved require if before.has_slots_on_streets() { after.has_slots_on_streets() }
      proved require if before.has_regular_slots() and before.keeps_students_apart() {
        after.has_regular_slots() and after.keeps_students_apart()
      }
    }
  }
}
