// What a student may learn of everyone's fieldwork. The queue is worked out from this, so it has no
// people, no slots' ids and no numbers of pedestrians.
import ./chains { is_recounted }
import ./diaries { Count, Slot }
import ./links { Observation }
import ./spans { Span }
import ./state { Recount, State, Street }
import ./surveys { Entry, Survey }

// A slot that has no count this long after it ended is taken to have been missed.
const report_grace = 1h

// What every count is taken to see. The real numbers would say more of how weak a link is, but a
// student could then work them out from the queue.
pub const typical_pedestrians = 100

// How far a slot has got. A count is known only by when it really ran.
pub type Progress = not_counted | counted(Span) | set_aside

// A slot, with its street's position in the board's lists.
pub data Booking { time: Span, street: Size, progress: Progress }

// A recount, with its streets' positions.
pub data Pairing { street: Size, against: Size, asked: Moment }

pub data Board {
  street_ids: List<Text>,
  streets: List<Street>,
  bookings: List<Booking>,
  recounts: List<Pairing>,  // The oldest comes first.
}

// Whether anyone has that street at that time.
pub spec fn Board.is_taken(self, street: Int, start: Moment) -> Bool {
  any booking in @bookings { booking.street == street and booking.time.start == start }
}

pub fn Board.of(state: State) -> Board {
  claim result.street_ids == state.streets.entries().map(((id, _)) => id)
  claim identical(result.streets, state.streets.entries().map(((_, street)) => street))
  claim every street, id in result.street_ids {
    every start: Moment {
      result.is_taken(street, start) == state.has_booking(id, start)
    }
  }

  claim result.recounts == asked_for(state).map(recount => paired(result.street_ids, recount))
  claim every recount in asked_for(state) {
    result.street_ids.has(recount.street) and result.street_ids.has(recount.against)
  }

  // These are what `same_boards` needs.
  claim is_permutation(result.bookings, placed_all(result.street_ids, sightings(state)))
  claim is_in_order(result.bookings)
  claim every slot in state.slots() { result.street_ids.has(slot.street) }

  Survey { street_ids, streets, entries } = Survey.of(state)
  prove every i, id in street_ids { street_ids.find(id) == i }
  prove every i, entry in entries { booking_of(entry) == placed(street_ids, sightings(state)[i]) }
  prove identical(entries.map(booking_of), placed_all(street_ids, sightings(state)))

  // The entries are in order of whose they are, which could show in how the planner breaks a tie.
  bookings = entries.map(booking_of).sorted_by(booking => (booking.time.start, booking.street))
  recounts = state.recounts.all().values().map(recount => pairing_of(street_ids, recount))
  Board { street_ids, streets, bookings, recounts }
}

fn pairing_of(street_ids: [Text], recount: Recount) -> Pairing {
  Pairing {
    street: street_ids.find(recount.street) else panic("a recount goes with its street"),
    against: street_ids.find(recount.against) else panic("a recount goes with its street"),
    asked: recount.asked,
  }
}

fn booking_of(entry: Entry) -> Booking {
  progress: Progress = match entry.slot.count {
    none => :not_counted
    some(_) if entry.is_set_aside => :set_aside
    some(count) => :counted(count.time)
  }

  Booking { time: entry.slot.booked.time, street: entry.street, progress }
}

// The counts that are in use, in the order that they started.
pub fn Board.real_counts(self) -> List<Observation> {
  claim every seen in result {
    any booking in @bookings { booking.really_gives(seen) }
  }

  claim every booking in @bookings {
    booking.progress is not :counted(_) or any seen in result { booking.really_gives(seen) }
  }

  @counts_during(booking => booking.real_time())
}

spec fn Booking.really_gives(self, seen: Observation) -> Bool {
  @street == seen.street and @progress is :counted(really) and really == seen.count.time
}

// The same, if the slots with no count that haven't been missed were counted as booked.
pub fn Board.expected_counts(self, now: Moment) -> List<Observation> {
  @counts_during(booking => booking.expected_time(now))
}

// A typical count for each booking that's given a time, in the order that they start.
fn Board.counts_during(self, time_of: fn(Booking) -> Span?) -> List<Observation> {
  counts = @bookings.filter_map(booking => {
    count = Count { time: try time_of(booking), pedestrians: typical_pedestrians }
    Observation { street: booking.street, count }
  })

  counts.sorted_by(each => each.count.time.start)
}

fn Booking.real_time(self) -> Span? {
  if @progress is :counted(really) { really } else { none }
}

fn Booking.expected_time(self, now: Moment) -> Span? {
  is_awaited = @progress is :not_counted and now <= @time.end + report_grace
  if is_awaited { @time } else { @real_time() }
}

// Whether these counts, in the order that they started, give the tutor what was asked for.
pub fn Pairing.is_met_by(self, counts: [Observation]) -> Bool {
  links.are_linked_since(counts, @street, @against, @asked)
}

// All that may be learned of one slot.
pub data Sighting { street: Text, booked: Span, progress: Progress }

pub spec fn sightings(state: State) -> [Sighting] {
  state.slots().map(slot => sighting_of(state, slot))
}

spec fn sighting_of(state: State, slot: Slot) -> Sighting {
  progress: Progress = if slot.count is some(count) {
    if state.set_aside.row(slot.id) is none { :counted(count.time) } else { :set_aside }
  } else {
    :not_counted
  }

  Sighting { street: slot.street, booked: slot.booked.time, progress }
}

// All that may be learned of the recounts.
pub spec fn asked_for(state: State) -> [Recount] {
  state.recounts.entries().map(((_, recount)) => recount)
}

spec fn position_of(ids: [Text], id: Str) -> Size { Size.of(ids.find(id) else 0) else 0 }

spec fn paired(ids: [Text], recount: Recount) -> Pairing {
  Pairing {
    street: position_of(ids, recount.street),
    against: position_of(ids, recount.against),
    asked: recount.asked,
  }
}

spec fn placed(ids: [Text], sighting: Sighting) -> Booking {
  street = position_of(ids, sighting.street)
  Booking { time: sighting.booked, street, progress: sighting.progress }
}

spec fn placed_all(ids: [Text], seen: [Sighting]) -> [Booking] {
  seen.map(each => placed(ids, each))
}

spec fn is_before(a: Booking, b: Booking) -> Bool {
  a.time.start < b.time.start or a.time.start == b.time.start and a.street < b.street
}

spec fn is_in_order(bookings: [Booking]) -> Bool {
  every i in 1..bookings.size { not is_before(bookings[i], bookings[i - 1]) }
}

// The board shows nothing but the streets, the recounts and the sightings, and not even the
// order that the sightings are in.
pub proof fn same_boards(a: State, b: State) {
  require a.keeps_students_apart()
  require identical(a.streets, b.streets), is_permutation(sightings(a), sightings(b))
  require asked_for(a) == asked_for(b)
  claim if Board.of(a) returns first and Board.of(b) returns second { identical(first, second) }

  if Board.of(a) returns first and Board.of(b) returns second {
    ids = first.street_ids
    prove is_permutation(first.bookings, second.bookings)

    // The bookings are the same, and with no ties they have only one sorted order.
    has_no_ties(a, ids)

    // So any two bookings have an order.
    prove every x in first.bookings {
      every y in first.bookings { is_before(x, y) or is_before(y, x) or x == y }
    }

    permutation_sorted(first.bookings, second.bookings, (x, y) => is_before(x, y))
  }
}

proof fn has_no_ties(state: State, ids: [Text]) {
  require state.keeps_students_apart(), every slot in state.slots() { ids.has(slot.street) }
  require ids.size <= 1 << 48
  claim every x in placed_all(ids, sightings(state)) {
    every y in placed_all(ids, sightings(state)) { is_before(x, y) or is_before(y, x) or x == y }
  }

  prove every x in state.slots() {
    any person: Text { state.diary(person).slots.has(x) }
  }
}

// A recount is met by the board's counts exactly when the stored counts meet it.
pub proof fn is_met_as_stored(state: State, board: Board, counts: [Observation], recount: Recount) {
  spec ids = board.street_ids

  require is_permutation(board.bookings, placed_all(ids, sightings(state)))
  require every slot in state.slots() { ids.has(slot.street) }
  require ids.has(recount.street), ids.has(recount.against), ids.size <= 1 << 48
  require every seen in counts {
    any booking in board.bookings { booking.really_gives(seen) }
  }

  require every booking in board.bookings {
    booking.progress is not :counted(_) or any seen in counts { booking.really_gives(seen) }
  }

  spec pairing = paired(ids, recount)
  claim pairing.street != pairing.against
  claim is_recounted(state, recount) == any x in counts {
    any y in counts {
      x.is_of(pairing.street, pairing.asked)
        and y.is_of(pairing.against, pairing.asked)
        and links.are_simultaneous(x, y)
    }
  }

  prove every slot in state.slots() { board.bookings.has(placed(ids, sighting_of(state, slot))) }
  prove every booking in board.bookings {
    any slot in state.slots() { booking == placed(ids, sighting_of(state, slot)) }
  }
}
