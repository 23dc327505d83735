// Chooses the slots in which a student would do the survey the most good.
//
// The slots that start together are a *round*. The planner assumes that the slots already claimed
// will be counted as booked, so that it doesn't send two students to close the same gap.
import json { Json }
import ./boards { Board, Booking, Pairing, typical_pedestrians }
import ./diaries { Diary, SlotStart, slot_at }
import ./fits { Fit, precision_of }
import ./links { Network }
import ./walking { Place, Visit }

// In order, from the most useful.
pub type Purpose =
  | completes_recount  // It joins a student who is in the other street of an open recount.
  | starts_recount     // It's the first slot of an open recount, for another student to join.
  | links_groups       // It joins a round whose streets this one isn't connected with.
  | checks_weak_link   // It joins a round whose streets this one is the least sure against.
  | opens_round        // It's the first slot at its time, for others to join.

pub Purpose is Json

// A time at which the student could count, and how many others are free then.
pub data Opening { start: SlotStart, others_free: Size }

pub data Offer {
  street: Size,
  visit: Visit,
  purpose: Purpose,
  partners: Size,
  others_free: Size,
  stays_in_group: Bool,  // Its street is already connected with the count that's nearest in time.
  need: F64,             // The higher, the more use it is, among offers with the same purpose.
  turn: Turn,
}

// Where an offer's recount comes among those with the same purpose, and which of its streets the
// offer is for. It's the same for all offers that serve no recount.
pub data Turn { position: Size = 0, is_against: Bool = false }

// For each street that could serve a recount at some time, the best way that it could.
type Wanted = Map<Size, (Purpose, Turn)>

data Round {
  taken: Set<Size> = Set(),
  partners: List<Size> = [],  // The streets that are still to be counted.
}

pub type Planner {
  expected: Fit,
  group_sizes: List<Size>,
  pub readonly places: List<Place>,
  rounds: Map<Moment, Round>,
  street_ids: List<Text>,
  now: Moment,
  open_recounts: List<Pairing>,  // The oldest comes first.
  slots_to_come: List<Size>,     // For each street, anyone's that have no count.
}

pub fn Planner.new(board: Board, now: Moment) -> Planner {
  claim result.places.size == board.streets.size
  claim every at, street in board.streets { result.places[at] == street.place() }
  claim every street: Size {
    every start: Moment {
      result.is_taken(street, start) == board.is_taken(street, start)
    }
  }

  network = Network(board.streets.size, board.expected_counts(now))
  precisions = List.filled(network.observations.size, precision_of(F64(typical_pedestrians)))
  open_recounts = board.recounts.filter(recount => not recount.is_met_by(network.observations))
  Planner {
    group_sizes: network.group_sizes(),
    expected: Fit.with_precisions(network, precisions),
    places: board.streets.map(street => street.place()),
    rounds: rounds_of(board.bookings),
    street_ids: board.street_ids,
    now,
    open_recounts,
    slots_to_come: count_slots_to_come(board, now),
  }
}

fn count_slots_to_come(board: Board, now: Moment) -> List<Size> {
  var counts = List<Size>.filled(board.streets.size, 0)
  for booking in board.bookings {
    if booking.progress is :not_counted and booking.time.start >= now {
      counts[booking.street] += 1
    }
  }

  counts
}

fn rounds_of(bookings: [Booking]) -> Map<Moment, Round> {
  claim every street: Size {
    every start: Moment {
      has_taken(result, street, start)
        == bookings.any(booking => booking.street == street and booking.time.start == start)
    }
  }

  var rounds = Map<Moment, Round>()
  for booking in bookings {
    edit round = rounds.get_or_insert(booking.time.start, Round {})
    _ = round.taken.add(booking.street)
    if booking.progress is :not_counted { round.partners.push(booking.street) }
  }

  rounds
}

spec fn has_taken(rounds: Map<Moment, Round>, street: Size, start: Moment) -> Bool {
  rounds.get(start) is some(round) and round.taken.has(street)
}

pub spec fn Planner.is_taken(self, street: Size, start: Moment) -> Bool {
  has_taken(@rounds, street, start)
}

// Returns the best offer for each opening that has one, with the most useful first. They're
// alternatives: claiming one changes the others.
pub fn Planner.offers(self, diary: Diary, openings: [Opening], streets: [Size]) -> List<Offer> {
  claim every offer in result {
    streets.has(offer.street)
      and @places.get(offer.street) == offer.visit.place
      and not @is_taken(offer.street, offer.visit.time.start)
      and diary.has_room_for(offer.visit)
      and any opening in openings { offer.visit.time == slot_at(opening.start) }
  }

  // An opening is left out only if each street is taken or out of reach.
  claim every opening in openings {
    result.any(offer => offer.visit.time.start == opening.start)
      or every street in streets { not @is_open(diary, street, opening.start) }
  }

  startable = @recounts_to_start(diary)
  offers = openings.filter_map(opening => @best_offer(diary, opening, streets, startable))
  offers.sorted_by(offer => (offer.rank(), offer.visit.time.start))
}

// A student who's already waiting for a partner in one of a recount's streets doesn't start it
// again. Those that the fewest are waiting in come first, and then the oldest.
fn Planner.recounts_to_start(self, diary: Diary) -> List<Pairing> {
  to_come = diary.slots.filter(slot => slot.count is none and slot.booked.time.start >= @now)
  held = Set.of(to_come.map(slot => slot.street))
  @open_recounts
    .filter(it => not (held.has(@street_ids[it.street]) or held.has(@street_ids[it.against])))
    .sorted_by(it => @slots_to_come[it.street] + @slots_to_come[it.against])
}

pub spec fn Planner.is_open(self, diary: Diary, street: Size, start: Moment) -> Bool {
  not @is_taken(street, start)
    and @places.get(street) is some(place)
    and diary.has_room_for(Visit { place, time: slot_at(start) })
}

// Lower is better. A lone partner's count is wasted unless someone joins it, so that comes before
// the need.
//
// Whoever joins a new round may come from the nearest one, with no time to walk anywhere else. So
// it opens in another group if it can, which they link even by staying where they are. Then it goes
// where the most students could join it.
fn Offer.rank(self) -> (Int, Size, Bool, Int, F64) {
  (is_set_back, company) = match @purpose {
    :completes_recount => (false, 0)
    :starts_recount => (false, -@others_free)
    :links_groups | :checks_weak_link => (@partners > 1, 0)
    :opens_round => (@stays_in_group, -@others_free)
  }

  (Int(@purpose), @turn.position, is_set_back, company, -@need)
}

fn Planner.best_offer(
  self,
  diary: Diary,
  opening: Opening,
  streets: [Size],
  startable: [Pairing],
) -> Offer? {
  claim if result is some(offer) {
    streets.has(offer.street)
      and @places.get(offer.street) == offer.visit.place
      and offer.visit.time == slot_at(opening.start)
      and not @is_taken(offer.street, opening.start)
      and diary.has_room_for(offer.visit)
  } else {
    every street in streets { not @is_open(diary, street, opening.start) }
  }

  round = @rounds.get(opening.start) else Round {}
  network = @expected.network
  nearest = network.nearest_to(opening.start)
  wanted = @wanted_for_recounts(round, opening, startable)
  offers = streets.filter(street => not round.taken.has(street)).map(street => {
    (purpose, need, turn) = @best_use_of(street, round.partners, wanted)
    Offer {
      street,
      visit: Visit { place: @places[street], time: slot_at(opening.start) },
      purpose,
      partners: round.partners.size,
      others_free: opening.others_free,
      stays_in_group: nearest is some(count) and network.connects(street, count.street),
      need,
      turn,
    }
  })

  // Testing the walks costs the most, so it's done from the best down, until one passes.
  offers
    .sorted_by(offer => (offer.rank(), offer.turn.is_against))
    .first_where(offer => diary.has_room_for(offer.visit))
}

// The ways are tried from the best down, so a street keeps the first that it's given.
fn Planner.wanted_for_recounts(
  self,
  round: Round,
  opening: Opening,
  startable: [Pairing],
) -> Wanted {
  var wanted = Map<Size, (Purpose, Turn)>()
  for position, recount in @open_recounts {
    for (own, other) in [(recount.street, recount.against), (recount.against, recount.street)] {
      if round.partners.has(other) {
        _ = wanted.get_or_insert(own, (:completes_recount, Turn { position }))
      }
    }
  }

  if opening.others_free == 0 { return wanted }
  for position, recount in startable {
    if round.taken.has(recount.street) or round.taken.has(recount.against) { continue }
    for (own, is_against) in [(recount.street, false), (recount.against, true)] {
      _ = wanted.get_or_insert(own, (:starts_recount, Turn { position, is_against }))
    }
  }

  wanted
}

// Whether anyone else is already booked to count at that time.
pub fn Planner.has_partners(self, start: Moment) -> Bool {
  @rounds.get(start) is some(round) and not round.partners.is_empty()
}

fn Planner.best_use_of(
  self,
  street: Size,
  partners: [Size],
  wanted: Wanted,
) -> (Purpose, F64, Turn) {
  if wanted.get(street) is some((purpose, turn)) { return (purpose, 0.0, turn) }
  (purpose, need) = @use_of(street, partners)
  (purpose, need, Turn {})
}

fn Planner.use_of(self, street: Size, partners: [Size]) -> (Purpose, F64) {
  group_size = @group_sizes[street]
  partner = partners.first() else {
    // While there are streets to link, a larger group is better, since that keeps the chains short.
    // After that, rounds open in the street that's least well known.
    is_all_connected = group_size == @places.size
    variance = @expected.covariance.rows[street][street]
    return (:opens_round, if is_all_connected { variance } else { F64(group_size) })
  }

  // The partners are counted together, so they're all in one group.
  if not @expected.network.connects(street, partner) { return (:links_groups, F64(group_size)) }

  var total = 0.0
  for other in partners { total += @expected.variance_between(street, other) }
  (:checks_weak_link, total / F64(partners.size))
}
