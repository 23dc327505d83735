// The rules that every change to the stored data has to pass, with a function for each table.
//
// Every rule is checked on each change, and its comment says which of three kinds it is:
// - *Proved:* no route can break it.
// - *Proved of valid data:* no route can break it, unless the rows were wrong already. A new
//   server's are valid, and `State.rules` proves that they stay so.
// - *Only checked:* nothing but the check stops a change that breaks it.
import server/saved_state { Tx }
import server/store
import ./diaries { Slot, is_regular, with_counts_swapped }
import ./names
import ./state { State, tutor_role }

const max_streets = 200
const max_slots_each = 200
const max_recounts = 200

fn is_tutor(tx: Tx) -> Bool { tx.role >= tutor_role }

pub fn guard_streets(before: State, after: State, edit tx: Tx) {
  streets = after.streets

  // Proved.
  by_tutor = streets.all_changes(before.streets, (_, _, _) => is_tutor(tx))
  kept_by_tutor = tx.keeps_rule("only the tutor changes the streets", by_tutor)
  proved require kept_by_tutor

  // Proved of valid data.
  slots_follow = streets.all_changes(before.streets, (id, _, new) => {
    after.diaries.all_with_key(it => it.street, id).keys().all(person => {
      after.diary(person).slots.all(slot => slot.street != id or new?.place() == slot.booked.place)
    })
  })

  tx.guard_rule("a street that has slots stays, and they move with it", slots_follow)
  if not tx.skips_proof {
    proved require if before.has_slots_on_streets() { slots_follow }
  }

  // Only checked.
  tx.guard_rule(
    "there are at most 200 streets",
    streets.size() <= max_streets,
    message: "The survey has too many streets.",
  )

  // Only checked. Older versions stored names that break this, and those stay until their street is
  // corrected.
  names_are_clear = streets.all_changes(before.streets, (id, _, new) => {
    new is not some(street)
      or names.is_legible(street.name) and not after.is_name_taken(id, street.name)
  })

  tx.guard_rule("a street is given a name that can be seen, and told apart", names_are_clear)

  // Only checked.
  recounts_go_too = streets.all_changes(before.streets, (id, _, new) => {
    new is not none or not after.recounts.all().values().any(recount => recount.has(id))
  })

  tx.guard_rule("a street that's removed leaves no recount", recounts_go_too)
}

pub fn guard_diaries(before: State, after: State, edit tx: Tx) {
  // Proved.
  by_owner = after.diaries.all_changes(before.diaries, (person, _, _) => {
    (earlier, later) = (before.diary(person), after.diary(person).slots)
    person == tx.user_id
      or is_tutor(tx)
        and (later == earlier.counted() or differ_only_in_places(earlier.slots, later))
  })

  kept_by_owner = tx.keeps_rule(
    "a diary is its student's, though the tutor may release or relocate its slots",
    by_owner,
  )
  proved require kept_by_owner

  // Proved.
  counts_stay = after.diaries.all_changes(before.diaries, (person, _, _) => {
    (earlier, later) = (before.diary(person).slots, after.diary(person).slots)
    differ_only_in_places(earlier, later)
      or is_move(earlier, later, before.set_aside)
      or keeps_counts(earlier, later) and reports_at_most_one(earlier, later)
  })

  kept_counts_stay = tx.keeps_rule(
    "a count is never removed, and a change makes only one of a student's reports or moves",
    counts_stay,
  )
  proved require kept_counts_stay

  // Proved of valid data. A diary works out its walks from the places in its slots, so those have
  // to stay true.
  match_streets = after.diaries.all_changes(before.diaries, (_, _, new) => {
    new is not some(diary)
      or diary.slots.all(slot => after.streets.get(slot.street)?.place() == slot.booked.place)
  })

  tx.guard_rule("a slot is where its street is", match_streets)
  if not tx.skips_proof {
    proved require if before.has_slots_on_streets() { match_streets }
  }

  // Proved of valid data. The index `booking` compares only starts, so it would miss slots that
  // partly overlap.
  are_regular = after.diaries.all_changes(before.diaries, (person, _, _) => {
    after.diary(person).slots.all(slot => is_regular(slot.booked.time))
  })

  tx.guard_rule("a slot lasts ten minutes from a quarter hour", are_regular)
  if not tx.skips_proof {
    proved require if before.has_regular_slots() and before.keeps_students_apart() { are_regular }
  }

  // Only checked.
  tx.guard_rule(
    "a student has at most 200 slots",
    after.diary(tx.user_id).slots.size <= max_slots_each,
    message: "You have too many slots.",
  )
}

// This is all that a street's correction does to a diary.
fn differ_only_in_places(before: [Slot], after: [Slot]) -> Bool {
  before.size == after.size
    and every i in 0..after.size { after[i] == before[i].placed_at(after[i].booked.place) }
}

// Two slots that aren't set aside have exchanged what they held, and all else is as it was.
fn is_move(before: [Slot], after: [Slot], set_aside: store.Table<Text, Moment>) -> Bool {
  claim result == any i in 0..before.size {
    any j in 0..before.size {
      after != before
        and after == with_counts_swapped(before, i, j)
        and set_aside.row(before[i].id) is none
        and set_aside.row(before[j].id) is none
    }
  }

  if before.size != after.size { return false }
  for i in 0..after.size {
    if after[i] == before[i] { continue }
    for j in 0..after.size {
      if after[i] == Slot { ..before[i], count: before[j].count }
          and after[j] == Slot { ..before[j], count: before[i].count }
          and not (set_aside.has(before[i].id) or set_aside.has(before[j].id))
          and every k in 0..after.size { k == i or k == j or after[k] == before[k] } {
        return true
      }
    }
  }

  false
}

// Each slot that had a count still has one, and is otherwise as it was.
fn keeps_counts(before: [Slot], after: [Slot]) -> Bool {
  before.all(earlier => {
    earlier.count is none
      or after.any(slot => slot.count is not none and slot == Slot { ..earlier, count: slot.count })
  })
}

// So a report can't overwrite another count along the way.
fn reports_at_most_one(before: [Slot], after: [Slot]) -> Bool {
  reported = after.filter(slot => slot.count is not none and not before.has(slot))
  reported.all(slot => slot == reported[0])
}

pub fn guard_free_hours(before: State, after: State, edit tx: Tx) {
  // Proved.
  by_owner = after.free_hours.all_changes(
    before.free_hours,
    (person, _, new) => person == tx.user_id or is_tutor(tx) and new is none,
  )
  kept_by_owner =
    tx.keeps_rule("free hours are their student's, though the tutor may clear them", by_owner)
  proved require kept_by_owner
}

pub fn guard_set_aside(before: State, after: State, edit tx: Tx) {
  // Proved.
  by_tutor = after.set_aside.all_changes(before.set_aside, (_, _, _) => is_tutor(tx))
  kept_by_tutor = tx.keeps_rule("only the tutor sets counts aside", by_tutor)
  proved require kept_by_tutor
}

pub fn guard_invitations(before: State, after: State, edit tx: Tx) {
  // Proved.
  by_tutor =
    after.invitations.all_changes(before.invitations, (_, _, new) => new is none or is_tutor(tx))
  kept_by_tutor = tx.keeps_rule("only the tutor invites people", by_tutor)
  proved require kept_by_tutor
}

pub fn guard_recounts(before: State, after: State, edit tx: Tx) {
  recounts = after.recounts

  // Proved.
  by_tutor = recounts.all_changes(before.recounts, (_, _, _) => is_tutor(tx))
  kept_by_tutor = tx.keeps_rule("only the tutor asks for recounts or withdraws them", by_tutor)
  proved require kept_by_tutor

  // Only checked.
  tx.guard_rule(
    "there are at most 200 recounts",
    recounts.size() <= max_recounts,
    message: "The survey has too many recounts.",
  )

  // Only checked.
  streets_exist = recounts.all_changes(before.recounts, (_, _, new) => {
    new is not some(recount)
      or after.streets.has(recount.street) and after.streets.has(recount.against)
  })

  tx.guard_rule("a recount's streets exist", streets_exist)
}
