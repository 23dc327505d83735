// The routes by which a student claims slots, and reports and moves their counts.
import error
import json { Json }
import server/http { Created, Reply, Request, Response, SignedIn, Staff }
import server/verbs { Verbs }
import ./diaries { Count, Pedestrians, Slot, SlotStart, is_regular, slot_at, with_counts_swapped }
import ./queue { Wish }
import ./spans { Span }
import ./state { database, State }
import ./walking { Visit }

// How far ahead of the server's clock a student's watch may be.
const watch_error = 1m

// A count that starts further than this from its booking may have a mistyped time.
const max_drift = 30m

pub fn add_routes(edit router: http.Router<Text>) {
  router.read("GET /slots", list_own)
  router.write("POST /slots", claim_slot)
  router.write("DELETE /slots/:id", cancel)
  router.write("PUT /slots/:id/count", report)
  router.write("POST /slots/:id/move-count", move)
  router.read("GET /people/:person/slots", list_for_tutor)
}

pub data CountView is Json { start: Moment, end: Moment, pedestrians: Pedestrians }

pub data SlotView is Json {
  id: Text,
  street: Text,
  street_name: Text,
  start: Moment,
  end: Moment,
  count: CountView?,
  is_set_aside: Bool,
}

pub data SlotList is Json { slots: List<SlotView> }

pub fn view(state: State, slot: Slot) -> SlotView {
  SlotView {
    id: slot.id,
    street: slot.street,
    street_name: state.street_name(slot.street),
    start: slot.booked.time.start,
    end: slot.booked.time.end,
    count: slot.count.map(count => CountView {
      start: count.time.start,
      end: count.time.end,
      pedestrians: count.pedestrians,
    }),
    is_set_aside: state.set_aside.has(slot.id),
  }
}

pub fn list(state: State, person: Str) -> SlotList {
  slots = state.diary(person).slots.map(slot => view(state, slot))
  SlotList { slots: slots.sorted_by(slot => slot.start) }
}

fn list_own(caller: SignedIn<Text>, request: Request) -> SlotList {
  database.read(request, state => list(state, caller.id))
}

fn list_for_tutor(_: Staff<Text>, request: Request, person: Str) -> SlotList {
  _ = error.found(database.members().get(person))
  database.read(request, state => list(state, person))
}

// The choice is made inside the change, so students who claim at once see each other's slots.
fn claim_slot(caller: SignedIn<Text>, request: Request, wish: Wish) -> Response {
  database.write(request, caller, (state, tx) => {
    id = tx.new_id()
    slot = grant(edit state, tx.user_id, id, wish, tx.now)
    Created(view(state, slot)).respond()
  })
}

pub fn grant(edit state: State, person: Str, id: Str, wish: Wish, now: Moment) -> Slot {
  claim if succeeds {
    result.street == (wish.street else result.street)
      and (wish.start is not some(start) or result.booked.time.start == start)
      and result.booked.time.start >= now
  }

  // The slot that they're told of is the one that's saved.
  claim if succeeds {
    state.diary(person).slots == (old state).diary(person).slots + [result]
  }

  // Whatever the queue puts first can be had.
  claim if queue.best_offers(old state, person, wish, now) returns offers {
    if offers.first() is some(best) {
      succeeds and result.street == best.street and result.booked.time.start == best.start
    }
  }

  (street, start) = choose(state, person, wish, now)
  book(edit state, person, id, street, start)
}

fn choose(state: State, person: Str, wish: Wish, now: Moment) -> (Text, Moment) {
  if wish.street is some(street) and wish.start is some(start) {
    queue.check_still_to_come(start, now)
    return (street, start)
  }

  offers = queue.best_offers(state, person, wish, now)
  best = offers.first() else fail error.conflict(
    "No slot is free, in reach and shared with another student.",
    code: "no_useful_slot",
  )

  (best.street, best.start)
}

fn book(edit state: State, person: Str, id: Str, street: Str, start: SlotStart) -> Slot {
  spec earlier = (old state).diary(person)

  // The student gets that street at that time, and nothing else changes in anyone's diary.
  claim if succeeds {
    result.id == id
      and result.street == street
      and result.count is none
      and result.booked.time.start == start
      and is_regular(result.booked.time)
      and state.diary(person).slots == earlier.slots + [result]
  }

  claim state.diaries.differs_only_at(old state.diaries, person)
  claim identical(state, State { ..old state, diaries: state.diaries })

  // It's refused only if the street is unknown, out of reach or taken.
  claim succeeds
    == (state.streets.row(street) is some(known)
      and earlier.has_room_for(Visit { place: known.place(), time: slot_at(start) })
      and not (old state).is_taken(street, start))

  visit = Visit { place: error.found(state.streets.get(street)).place(), time: slot_at(start) }
  var diary = state.diary(person)
  if not diary.book(id, street, visit) {
    fail error.conflict("That leaves no time to walk between your slots.", code: "no_time_to_walk")
  }

  if state.is_taken(street, start) {
    fail error.conflict("Someone else has that street at that time.", code: "slot_taken")
  }

  state.diaries.put(person, diary)
  Slot { id, street, booked: visit }
}

fn cancel(caller: SignedIn<Text>, request: Request, id: Str) -> Response {
  database.write(request, caller, (state, tx) => {
    give_up(edit state, tx.user_id, id)
    http.empty(204)
  })
}

pub fn give_up(edit state: State, person: Str, id: Str) {
  spec earlier = (old state).diary(person).slots

  // A slot with no count can always be canceled, and it's the only one that goes.
  claim match earlier.find_where(slot => slot.id == id) {
    some(at) if earlier[at].count is none => {
      succeeds and state.diary(person).slots == earlier.without(at)
    }
    else => fails and state.diary(person).slots == earlier
  }

  claim state.diaries.differs_only_at(old state.diaries, person)
  claim identical(state, State { ..old state, diaries: state.diaries })

  var diary = state.diary(person)
  if not diary.cancel(error.found(diary.find(id))) {
    fail error.conflict("That slot has been counted.", code: "already_counted")
  }

  state.diaries.put(person, diary)
}

data Report is Json {
  start: Moment,
  end: Moment,
  pedestrians: Pedestrians,
  confirm_times: Bool = false,
}

fn Report.to_count(self) -> Count {
  claim succeeds == (1m <= @end - @start <= 1h)
  claim if succeeds {
    result.time.start == @start and result.time.end == @end and result.pedestrians == @pedestrians
  }

  if not (1m <= @end - @start <= 1h) {
    fail error.bad_request("A count lasts from a minute to an hour.", code: "bad_length")
  }

  Count { time: Span { start: @start, end: @end }, pedestrians: @pedestrians }
}

// The times are always asked for, and never taken from the slot, since they decide what links.
fn report(caller: SignedIn<Text>, request: Request, id: Str, sent: Report) -> Response {
  count = sent.to_count()
  database.write(request, caller, (state, tx) => {
    slot = save_count(edit state, tx.user_id, id, count, sent.confirm_times, tx.now)
    http.json_of(200, view(state, slot))
  })
}

pub fn save_count(
  edit state: State,
  person: Str,
  id: Str,
  count: Count,
  is_confirmed: Bool,
  now: Moment,
) -> Slot {
  spec earlier = (old state).diary(person).slots

  // The count goes in the slot that was named, and nothing else changes in anyone's diary.
  claim if succeeds {
    earlier.find_where(slot => slot.id == id) is some(at)
      and result == Slot { ..earlier[at], count }
      and state.diary(person).slots == earlier.with_item_at(at, result)
  }

  claim state.diaries.differs_only_at(old state.diaries, person)
  claim identical(state, State { ..old state, diaries: state.diaries })

  claim if fails { identical(state, old state) }

  // It's accepted if it has ended, overlaps none of the student's other counts, and either starts
  // within half an hour of its booking or is confirmed.
  claim succeeds
    == (earlier.find_where(slot => slot.id == id) is some(at)
      and count.time.end <= now + 1m
      and every i, slot in earlier {
        if i != at and slot.count is some(other) { not other.time.overlaps(count.time) }
      }
      and (is_confirmed
        or (count.time.start.micros() - earlier[at].booked.time.start.micros()).abs()
          <= 1_800_000_000))

  var diary = state.diary(person)
  at = error.found(diary.find(id))
  if count.time.end > now + watch_error {
    fail error.conflict("That count hasn't ended yet.", code: "in_the_future")
  }

  if not diary.report(at, count) {
    fail error.conflict("You made another count at that time.", code: "counts_overlap")
  }

  booked = diary.slots[at].booked.time.start
  if not (is_confirmed or -max_drift <= count.time.start - booked <= max_drift) {
    fail error.conflict(
      "That slot was booked for {booked}. If your times are right, send confirm_times too.",
      code: "far_from_booking",
    )
  }

  state.diaries.put(person, diary)
  diary.slots[at]
}

data Move is Json { to: Text }

fn move(caller: SignedIn<Text>, request: Request, id: Str, sent: Move) -> Response {
  database.write(request, caller, (state, tx) => {
    move_count(edit state, tx.user_id, id, sent.to)
    http.json_of(200, list(state, tx.user_id))
  })
}

pub fn move_count(edit state: State, person: Str, from: Str, to: Str) {
  spec earlier = (old state).diary(person).slots

  // If both slots are theirs, the first has a count and neither is set aside, the two exchange what
  // they held. Otherwise nothing changes.
  claim if earlier.find_where(slot => slot.id == from) is some(a)
      and earlier.find_where(slot => slot.id == to) is some(b)
      and earlier[a].count is not none
      and state.set_aside.row(from) is none
      and state.set_aside.row(to) is none {
    succeeds and state.diary(person).slots == with_counts_swapped(earlier, a, b)
  } else {
    fails and identical(state, old state)
  }

  // No count is lost, copied or altered.
  claim is_permutation(
    state.diary(person).slots.map(slot => slot.count),
    earlier.map(slot => slot.count),
  )

  claim state.diaries.differs_only_at(old state.diaries, person)
  claim identical(state, State { ..old state, diaries: state.diaries })

  var diary = state.diary(person)
  (source, target) = (error.found(diary.find(from)), error.found(diary.find(to)))
  if diary.slots[source].count is none { fail error.not_found() }

  // The tutor's mark is on the slot, so a move would put the count back in use.
  if state.set_aside.has(from) or state.set_aside.has(to) {
    fail error.conflict("A count that's set aside can't be moved.", code: "is_set_aside")
  }

  diary.swap_counts(source, target)
  state.diaries.put(person, diary)
}
