// Proves that a student learns no more of the others than rule 5 in NOTES.md allows. Nothing calls
// this code. Each student's route that reads the diaries has a function here, which shows that two
// states that look alike give the same reply or the same refusal. Add one for each new route.
import error
import ./boards { Board, asked_for, same_boards, sightings }
import ./diaries { Count }
import ./queue { OfferView, Wish }
import ./slots { SlotList, SlotView }
import ./state { State }

type Outcome<T> = replied(T) | refused(error.Error)

fn outcome<T>(reply: fn() -> T fails error.Error) -> Outcome<T> {
  :replied(reply() catch refusal { return :refused(refusal) })
}

// The others' numbers may differ in any way, and so may whose each slot is. The first line holds of
// every state that the server saves.
spec fn look_alike(a: State, b: State, person: Str) -> Bool {
  a.keeps_students_apart()
    and identical(a.streets, b.streets)
    and identical(a.free_hours, b.free_hours)
    and identical(a.set_aside, b.set_aside)
    and identical(a.diary(person), b.diary(person))
    and is_permutation(sightings(a), sightings(b))
    and asked_for(a) == asked_for(b)
}

pub fn same_queue(a: State, b: State, person: Str, wish: Wish, now: Moment) -> ProofOnly<Bool>
    fails nothing {
  proved require look_alike(a, b, person)
  claim result

  proof same_boards(a, b)
  first = outcome(() => queue.best_offers(a, person, wish, now))
  second = outcome(() => queue.best_offers(b, person, wish, now))
  proof_only(identical(first, second))
}

pub fn same_list(a: State, b: State, person: Str) -> ProofOnly<Bool> fails nothing {
  proved require look_alike(a, b, person)
  claim result

  (first, second) = (slots.list(a, person), slots.list(b, person))
  proof_only(identical(first, second))
}

pub fn same_claim(
  edit a: State,
  edit b: State,
  person: Str,
  id: Str,
  wish: Wish,
  now: Moment,
) -> ProofOnly<Bool> fails nothing {
  proved require look_alike(a, b, person)
  claim result

  proof same_boards(a, b)
  prove every street: Text {
    every start: Moment { a.has_booking(street, start) == b.has_booking(street, start) }
  }

  first = outcome(() => {
    slot = slots.grant(edit a, person, id, wish, now)
    slots.view(a, slot)
  })

  second = outcome(() => {
    slot = slots.grant(edit b, person, id, wish, now)
    slots.view(b, slot)
  })

  proof_only(identical(first, second))
}

pub fn same_cancel(edit a: State, edit b: State, person: Str, id: Str) -> ProofOnly<Bool>
    fails nothing {
  proved require look_alike(a, b, person)
  claim result

  first = outcome(() => slots.give_up(edit a, person, id))
  second = outcome(() => slots.give_up(edit b, person, id))
  proof_only(identical(first, second))
}

pub fn same_report(
  edit a: State,
  edit b: State,
  person: Str,
  id: Str,
  count: Count,
  is_confirmed: Bool,
  now: Moment,
) -> ProofOnly<Bool> fails nothing {
  proved require look_alike(a, b, person)
  claim result

  first = outcome(() => {
    slot = slots.save_count(edit a, person, id, count, is_confirmed, now)
    slots.view(a, slot)
  })

  second = outcome(() => {
    slot = slots.save_count(edit b, person, id, count, is_confirmed, now)
    slots.view(b, slot)
  })

  proof_only(identical(first, second))
}

pub fn same_move(edit a: State, edit b: State, person: Str, from: Str, to: Str) -> ProofOnly<Bool>
    fails nothing {
  proved require look_alike(a, b, person)
  claim result

  first = outcome(() => {
    slots.move_count(edit a, person, from, to)
    slots.list(a, person)
  })

  second = outcome(() => {
    slots.move_count(edit b, person, from, to)
    slots.list(b, person)
  })

  proof_only(identical(first, second))
}
