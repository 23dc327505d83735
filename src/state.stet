// The stored data, and the rules that every change to it has to pass.
import unicode
import server/saved_state { Tx }
import server/store
import ./diaries { Diary, Slot, is_regular, is_walkable, with_counts_swapped }
import ./free_hours { FreeHours }
import ./names
import ./walking { Place, Visit }

pub const tutor_role = 1
pub const max_streets = 200
pub const max_people = 100
pub const max_slots_each = 200
pub const max_recounts = 200

pub type StreetName = Text
  where it.char_count() <= 120 and not unicode.trim(it).is_empty(), "must have 1 to 120 characters"

pub type Latitude = F64 where -90.0 <= it <= 90.0
pub type Longitude = F64 where -180.0 <= it <= 180.0

// The coordinates are those of the spot where the counter stands.
pub data Street { name: StreetName, latitude: Latitude, longitude: Longitude }

pub fn Street.place(self) -> Place { walking.place_at(@latitude, @longitude) }

// This can't go by `names.key`, or data that has two streets with one such key wouldn't open.
pub data StreetIndexes { name: store.Index<Text> }

pub StreetIndexes is store.Indexes<Text, Street> {
  fn add_keys(edit self, _id: Text, street: Street) {
    @name.add_unique(unicode.name_key(street.name))
  }
}

pub data DiaryIndexes {
  booking: store.Index<(Text, Moment)>,  // by street and start
  street: store.Index<Text>,
  counted: store.Index<Text>,  // by the id of each slot that has a count
}

pub DiaryIndexes is store.Indexes<Text, Diary> {
  fn add_keys(edit self, _person: Text, diary: Diary) {
    claim every id: Text {
      @street.has(id) == ((old @street).has(id) or diary.slots.any(slot => slot.street == id))
    }

    claim every key: (Text, Moment) {
      @booking.has(key)
        == ((old @booking).has(key)
          or diary.slots.any(slot => (slot.street, slot.booked.time.start) == key))
    }

    for slot in diary.slots {
      @booking.add_unique((slot.street, slot.booked.time.start))
      @street.add(slot.street)
      if slot.count is not none { @counted.add(slot.id) }
    }
  }
}

pub data Invitation { expires: Moment }

// The tutor wants two streets counted together. Its status is worked out, and never stored.
pub data Recount { street: Text, against: Text, asked: Moment } where street != against

pub fn Recount.has(self, street: Str) -> Bool { @street == street or @against == street }

pub type State {
  pub streets: store.Table<Text, Street, store.InMemory, StreetIndexes> = store.Table(),
  pub diaries: store.Table<Text, Diary, store.InMemory, DiaryIndexes> = store.Table(),  // by person
  pub free_hours: store.Table<Text, FreeHours> = store.Table(),  // by person
  pub set_aside: store.Table<Text, Moment> = store.Table(),  // when, by the slot's id
  pub invitations: store.Table<[u8; 32], Invitation> = store.Table(),  // by the code's hash
  pub recounts: store.Table<Text, Recount> = store.Table(),  // by id, so the oldest comes first
}

pub State is store.Tables

pub const database = saved_state.Database<State>.new()

// Someone who has never claimed a slot has no row.
pub fn State.diary(self, person: Str) -> Diary {
  // The rules and the routes both call this, so only this claim would notice a mistake in it.
  claim if @diaries.row(person) is some(stored) {
    result == stored
  } else {
    result.slots.is_empty()
  }

  @diaries.get(person) else Diary()
}

// Everyone's slots.
pub spec fn State.slots(self) -> [Slot] { @diaries.entries().flat_map(((_, diary)) => diary.slots) }

pub fn State.street_name(self, id: Str) -> Text {
  (@streets.get(id) else panic("a slot's street is never removed")).name
}

// Whether any street but this one has a name that looks like that.
pub fn State.is_name_taken(self, id: Str, name: Str) -> Bool {
  key = names.key(name)
  @streets.all().to_list().any(((other, street)) => other != id and names.key(street.name) == key)
}

pub fn State.is_booked(self, street: Str) -> Bool {
  claim result == any person: Text { @diary(person).slots.any(slot => slot.street == street) }

  @diaries.count_by(it => it.street, street) > 0
}

pub spec fn State.has_booking(self, street: Str, start: Moment) -> Bool {
  any slot in @slots() { slot.street == street and slot.booked.time.start == start }
}

pub fn State.is_taken(self, street: Str, start: Moment) -> Bool {
  claim result == any person: Text {
    @diary(person).slots.any(slot => slot.street == street and slot.booked.time.start == start)
  }

  claim result == @has_booking(street, start)

  @diaries.count_by(it => it.booking, (street, start)) > 0
}

// Every slot's street exists, and is where the slot says. So the walks that a diary allows for are
// those between the real streets.
pub spec fn State.has_slots_on_streets(self) -> Bool {
  every person: Text {
    every slot in @diary(person).slots {
      @streets.row(slot.street) is some(street)
        and if street.place() returns place { place == slot.booked.place }
    }
  }
}

pub spec fn State.has_regular_slots(self) -> Bool {
  every person: Text {
    every slot in @diary(person).slots { is_regular(slot.booked.time) }
  }
}

// No two students are sent to one street for times that overlap at all.
pub spec fn State.keeps_students_apart(self) -> Bool {
  every one: Text {
    every other: Text {
      one == other or every a in @diary(one).slots {
        every b in @diary(other).slots {
          a.street != b.street or not a.booked.time.overlaps(b.booked.time)
        }
      }
    }
  }
}

pub proof fn new_state_is_valid() {
  claim State {}.has_slots_on_streets()
  claim State {}.has_regular_slots() and State {}.keeps_students_apart()
}

// Nobody holds two slots without time to walk between the streets as they now stand.
pub proof fn walks_are_between_streets(state: State, person: Str, i: Size, j: Size) {
  spec slots = state.diary(person).slots

  require state.has_slots_on_streets(), j < i < slots.size

  claim state.streets.row(slots[i].street) is some(a)
    and state.streets.row(slots[j].street) is some(b)
    and if a.place() returns here and b.place() returns there {
      is_walkable(
        Visit { place: here, time: slots[i].booked.time },
        Visit { place: there, time: slots[j].booked.time },
      )
    }
}

// Frees a leaver's slots and hours, so that nobody is sent to partner them. Their counts stay.
pub fn State.release(edit self, person: Str) {
  _ = @diaries.update(person, diary => diary.cancel_uncounted())
  @free_hours.remove(person)
}

pub State is saved_state.Stored {
  keeps_members = true

  fn rules(before: State, after: State, edit tx: Tx) {
    // A new table won't compile until it's listed here.
    State {
      streets,
      diaries: all_diaries,
      free_hours: all_hours,
      set_aside,
      invitations,
      recounts,
    } = after

    is_tutor = tx.role >= tutor_role

    tutor_keeps_streets = streets.all_changes(before.streets, (_, _, _) => is_tutor)
    kept_tutor_keeps_streets =
      tx.keeps_rule("only the tutor changes the streets", tutor_keeps_streets)
    proved require kept_tutor_keeps_streets

    tx.guard_rule(
      "there are at most 200 streets",
      streets.size() <= max_streets,
      message: "The survey has too many streets.",
    )

    // Older versions stored names that break this, and those stay until their street is corrected.
    names_are_clear = streets.all_changes(before.streets, (id, _, new) => {
      new is not some(street)
        or names.is_legible(street.name) and not after.is_name_taken(id, street.name)
    })

    tx.guard_rule("a street is given a name that can be seen, and told apart", names_are_clear)

    // A diary works out its walks from the places in its slots, so those have to stay true.
    slots_match_streets = all_diaries.all_changes(before.diaries, (_, _, new) => {
      new is not some(diary)
        or diary.slots.all(slot => streets.get(slot.street)?.place() == slot.booked.place)
    })

    tx.guard_rule("a slot is where its street is", slots_match_streets)

    // The index `booking` compares only starts, so it would miss slots that partly overlap.
    slots_are_regular = all_diaries.all_changes(before.diaries, (person, _, _) => {
      after.diary(person).slots.all(slot => is_regular(slot.booked.time))
    })

    tx.guard_rule("a slot lasts ten minutes from a quarter hour", slots_are_regular)

    slots_follow_streets = streets.all_changes(before.streets, (id, _, new) => {
      all_diaries.all_with_key(it => it.street, id).keys().all(person => {
        after.diary(person).slots
          .all(slot => slot.street != id or new?.place() == slot.booked.place)
      })
    })

    tx.guard_rule("a street that has slots stays, and they move with it", slots_follow_streets)

    own_diary = all_diaries.all_changes(before.diaries, (person, _, _) => {
      (earlier, later) = (before.diary(person), after.diary(person).slots)
      person == tx.user_id
        or is_tutor and (later == earlier.counted() or differ_only_in_places(earlier.slots, later))
    })

    kept_own_diary = tx.keeps_rule(
      "a diary is its student's, though the tutor may release or relocate its slots",
      own_diary,
    )
    proved require kept_own_diary

    counts_stay = all_diaries.all_changes(before.diaries, (person, _, _) => {
      (earlier, later) = (before.diary(person).slots, after.diary(person).slots)
      differ_only_in_places(earlier, later)
        or is_move(earlier, later, before.set_aside)
        or keeps_counts(earlier, later) and reports_at_most_one(earlier, later)
    })

    kept_counts_stay = tx.keeps_rule(
      "a count is never removed, and a change makes only one of a student's reports or moves",
      counts_stay,
    )
    proved require kept_counts_stay

    tx.guard_rule(
      "a student has at most 200 slots",
      after.diary(tx.user_id).slots.size <= max_slots_each,
      message: "You have too many slots.",
    )

    own_hours = all_hours.all_changes(
      before.free_hours,
      (person, _, new) => person == tx.user_id or is_tutor and new is none,
    )
    kept_own_hours =
      tx.keeps_rule("free hours are their student's, though the tutor may clear them", own_hours)
    proved require kept_own_hours

    tutor_sets_aside = set_aside.all_changes(before.set_aside, (_, _, _) => is_tutor)
    kept_tutor_sets_aside = tx.keeps_rule("only the tutor sets counts aside", tutor_sets_aside)
    proved require kept_tutor_sets_aside

    tutor_invites =
      invitations.all_changes(before.invitations, (_, _, new) => new is none or is_tutor)
    kept_tutor_invites = tx.keeps_rule("only the tutor invites people", tutor_invites)
    proved require kept_tutor_invites

    tutor_asks = recounts.all_changes(before.recounts, (_, _, _) => is_tutor)
    kept_tutor_asks =
      tx.keeps_rule("only the tutor asks for recounts or withdraws them", tutor_asks)
    proved require kept_tutor_asks

    tx.guard_rule(
      "there are at most 200 recounts",
      recounts.size() <= max_recounts,
      message: "The survey has too many recounts.",
    )

    asks_for_streets = recounts.all_changes(before.recounts, (_, _, new) => {
      new is not some(recount) or streets.has(recount.street) and streets.has(recount.against)
    })

    recounts_go_with_streets = streets.all_changes(before.streets, (id, _, new) => {
      new is not none or not recounts.all().values().any(recount => recount.has(id))
    })

    tx.guard_rule("a recount's streets exist", asks_for_streets and recounts_go_with_streets)

    // These rest on rows that the change doesn't touch.
    if not tx.skips_proof {
      proved require if before.has_slots_on_streets() {
        after.has_slots_on_streets() and slots_match_streets and slots_follow_streets
      }

      proved require if before.has_regular_slots() and before.keeps_students_apart() {
        after.has_regular_slots() and after.keeps_students_apart() and slots_are_regular
      }
    }
  }
}

// This is all that a street's correction does to a diary.
fn differ_only_in_places(before: [Slot], after: [Slot]) -> Bool {
  before.size == after.size
    and every i in 0..after.size { after[i] == before[i].placed_at(after[i].booked.place) }
}

// Two slots that aren't set aside have exchanged what they held, and all else is as it was.
fn is_move(before: [Slot], after: [Slot], set_aside: store.Table<Text, Moment>) -> Bool {
  claim result == any i in 0..before.size {
    any j in 0..before.size {
      after != before
        and after == with_counts_swapped(before, i, j)
        and set_aside.row(before[i].id) is none
        and set_aside.row(before[j].id) is none
    }
  }

  if before.size != after.size { return false }
  for i in 0..after.size {
    if after[i] == before[i] { continue }
    for j in 0..after.size {
      if after[i] == Slot { ..before[i], count: before[j].count }
          and after[j] == Slot { ..before[j], count: before[i].count }
          and not (set_aside.has(before[i].id) or set_aside.has(before[j].id))
          and every k in 0..after.size { k == i or k == j or after[k] == before[k] } {
        return true
      }
    }
  }

  false
}

// Each slot that had a count still has one, and is otherwise as it was.
fn keeps_counts(before: [Slot], after: [Slot]) -> Bool {
  before.all(earlier => {
    earlier.count is none
      or after.any(slot => slot.count is not none and slot == Slot { ..earlier, count: slot.count })
  })
}

// So a report can't overwrite another count along the way.
fn reports_at_most_one(before: [Slot], after: [Slot]) -> Bool {
  reported = after.filter(slot => slot.count is not none and not before.has(slot))
  reported.all(slot => slot == reported[0])
}
