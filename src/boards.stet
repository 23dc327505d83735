// What a student may learn of everyone's fieldwork. The queue is worked out from this, so it has no
// people, no slots' ids and no numbers of pedestrians.
import ./spans { Span }
import ./state { State, Street }
import ./surveys { Entry, Survey }

// How far a slot has got. A count is known only by when it really ran.
pub type Progress = not_counted | counted(Span) | set_aside

// A slot, with its street's position in the board's lists.
pub data Booking { time: Span, street: Size, progress: Progress }

pub data Board { street_ids: List<Text>, streets: List<Street>, bookings: List<Booking> }

// Whether anyone has that street at that time.
pub spec fn Board.is_taken(self, street: Int, start: Moment) -> Bool {
  any booking in @bookings { booking.street == street and booking.time.start == start }
}

pub fn Board.of(state: State) -> Board {
  claim result.street_ids == state.streets.entries().map(((id, _)) => id)
  claim identical(result.streets, state.streets.entries().map(((_, street)) => street))
  claim every street, id in result.street_ids {
    every start: Moment {
      result.is_taken(street, start) == state.has_booking(id, start)
    }
  }

  Survey { street_ids, streets, entries } = Survey.of(state)

  // The entries are in order of whose they are, which could show in how the planner breaks a tie.
  bookings = entries.map(booking_of).sorted_by(booking => (booking.time.start, booking.street))
  Board { street_ids, streets, bookings }
}

fn booking_of(entry: Entry) -> Booking {
  progress: Progress = match entry.slot.count {
    none => :not_counted
    some(_) if entry.is_set_aside => :set_aside
    some(count) => :counted(count.time)
  }

  Booking { time: entry.slot.booked.time, street: entry.street, progress }
}
