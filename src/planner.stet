// Chooses the slots in which a student would do the survey the most good.
//
// The slots that start together are a *round*. The planner assumes that the slots already claimed
// will be counted as booked, so that it doesn't send two students to close the same gap. It works
// out what each slot would do, and priorities.stet says which of two is better.
import ./boards { Board, Booking, Pairing, typical_pedestrians }
import ./diaries { Diary, SlotStart, slot_at }
import ./fits { Fit, precision_of }
import ./links { Network, Observation }
import ./priorities {
  ChecksWeakLink, CompletesRecount, LinksGroups, Most, OpensRound, Priority, StartsRecount,
}
import ./walking { Place, Visit }

// A time at which the student could count, and how many others are free then.
pub data Opening { start: SlotStart, others_free: Size }

pub data Offer { street: Size, visit: Visit, partners: Size, others_free: Size, priority: Priority }

data Round {
  taken: Set<Size> = Set(),
  partners: List<Size> = [],  // The streets that are still to be counted.
}

pub type Planner {
  expected: Fit,
  group_sizes: List<Size>,
  pub readonly places: List<Place>,
  rounds: Map<Moment, Round>,
  street_ids: List<Text>,
  now: Moment,
  open_recounts: List<Pairing>,  // The oldest comes first.
  slots_to_come: List<Size>,     // For each street, anyone's that have no count.
}

pub fn Planner.new(board: Board, now: Moment) -> Planner {
  claim result.places.size == board.streets.size
  claim every at, street in board.streets { result.places[at] == street.place() }
  claim every street: Size {
    every start: Moment {
      result.is_taken(street, start) == board.is_taken(street, start)
    }
  }

  network = Network(board.streets.size, board.expected_counts(now))
  precisions = List.filled(network.observations.size, precision_of(F64(typical_pedestrians)))
  open_recounts = board.recounts.filter(recount => not recount.is_met_by(network.observations))
  Planner {
    group_sizes: network.group_sizes(),
    expected: Fit.with_precisions(network, precisions),
    places: board.streets.map(street => street.place()),
    rounds: rounds_of(board.bookings),
    street_ids: board.street_ids,
    now,
    open_recounts,
    slots_to_come: count_slots_to_come(board, now),
  }
}

fn count_slots_to_come(board: Board, now: Moment) -> List<Size> {
  var counts = List<Size>.filled(board.streets.size, 0)
  for booking in board.bookings {
    if booking.progress is :not_counted and booking.time.start >= now {
      counts[booking.street] += 1
    }
  }

  counts
}

fn rounds_of(bookings: [Booking]) -> Map<Moment, Round> {
  claim every street: Size {
    every start: Moment {
      has_taken(result, street, start)
        == bookings.any(booking => booking.street == street and booking.time.start == start)
    }
  }

  var rounds = Map<Moment, Round>()
  for booking in bookings {
    edit round = rounds.get_or_insert(booking.time.start, Round {})
    _ = round.taken.add(booking.street)
    if booking.progress is :not_counted { round.partners.push(booking.street) }
  }

  rounds
}

spec fn has_taken(rounds: Map<Moment, Round>, street: Size, start: Moment) -> Bool {
  rounds.get(start) is some(round) and round.taken.has(street)
}

pub spec fn Planner.is_taken(self, street: Size, start: Moment) -> Bool {
  has_taken(@rounds, street, start)
}

// Returns the best offer for each opening that has one, with the most useful first. They're
// alternatives: claiming one changes the others.
pub fn Planner.offers(self, diary: Diary, openings: [Opening], streets: [Size]) -> List<Offer> {
  claim every offer in result {
    streets.has(offer.street)
      and @places.get(offer.street) == offer.visit.place
      and not @is_taken(offer.street, offer.visit.time.start)
      and diary.has_room_for(offer.visit)
      and any opening in openings { offer.visit.time == slot_at(opening.start) }
  }

  // An opening is left out only if each street is taken or out of reach.
  claim every opening in openings {
    result.any(offer => offer.visit.time.start == opening.start)
      or every street in streets { not @is_open(diary, street, opening.start) }
  }

  may_start = @may_start_recounts(diary)
  var offers = openings.filter_map(opening => @best_offer(diary, opening, streets, may_start))
  offers.sort_with((a, b) => a.priority.beats(b.priority))
  offers
}

// For each open recount, whether the student may start it. They may not while they're already
// waiting for a partner in one of its streets.
fn Planner.may_start_recounts(self, diary: Diary) -> List<Bool> {
  to_come = diary.slots.filter(slot => slot.count is none and slot.booked.time.start >= @now)
  held = Set.of(to_come.map(slot => slot.street))
  @open_recounts.map(
    it => not (held.has(@street_ids[it.street]) or held.has(@street_ids[it.against]))
  )
}

pub spec fn Planner.is_open(self, diary: Diary, street: Size, start: Moment) -> Bool {
  not @is_taken(street, start)
    and @places.get(street) is some(place)
    and diary.has_room_for(Visit { place, time: slot_at(start) })
}

fn Planner.best_offer(
  self,
  diary: Diary,
  opening: Opening,
  streets: [Size],
  may_start: [Bool],
) -> Offer? {
  claim if result is some(offer) {
    streets.has(offer.street)
      and @places.get(offer.street) == offer.visit.place
      and offer.visit.time == slot_at(opening.start)
      and not @is_taken(offer.street, opening.start)
      and diary.has_room_for(offer.visit)
  } else {
    every street in streets { not @is_open(diary, street, opening.start) }
  }

  round = @rounds.get(opening.start) else Round {}
  nearest = @expected.network.nearest_to(opening.start)
  for_recounts = @recount_priorities(round, opening, may_start)
  var offers = streets.filter(street => not round.taken.has(street)).map(street => Offer {
    street,
    visit: Visit { place: @places[street], time: slot_at(opening.start) },
    partners: round.partners.size,
    others_free: opening.others_free,
    priority: for_recounts[street] else @link_priority(street, round, opening, nearest),
  })

  // Testing the walks costs the most, so it's done from the best down, until one passes.
  offers.sort_with((a, b) => a.priority.beats(b.priority))
  offers.first_where(offer => diary.has_room_for(offer.visit))
}

// For each street, the best way in which it could serve a recount at that time, if there's any.
fn Planner.recount_priorities(
  self,
  round: Round,
  opening: Opening,
  may_start: [Bool],
) -> List<Priority?> {
  Opening { start, others_free } = opening
  var best = List<Priority?>.filled(@places.size, none)
  for recount, Pairing { street, against, .. } in @open_recounts {
    completes = Priority.completes_recount(CompletesRecount { recount, start })
    if round.partners.has(against) { keep_better(edit best[street], completes) }
    if round.partners.has(street) { keep_better(edit best[against], completes) }

    if not may_start[recount] or others_free == 0 { continue }
    if round.taken.has(street) or round.taken.has(against) { continue }
    starts = StartsRecount {
      slots_to_come: @slots_to_come[street] + @slots_to_come[against],
      recount,
      others_free: Most(F64(others_free)),
      start,
      is_against: false,
    }

    keep_better(edit best[street], :starts_recount(starts))
    keep_better(edit best[against], :starts_recount(StartsRecount { ..starts, is_against: true }))
  }

  best
}

fn keep_better(edit best: Priority?, candidate: Priority) {
  if best is not some(earlier) or candidate.beats(earlier) { best = candidate }
}

// What a slot in that street would do for the links. `nearest` is the count that's nearest in time.
fn Planner.link_priority(
  self,
  street: Size,
  round: Round,
  opening: Opening,
  nearest: Observation?,
) -> Priority {
  network = @expected.network
  (group_size, start) = (@group_sizes[street], opening.start)
  partner = round.partners.first() else {
    is_all_connected = group_size == @places.size
    variance = @expected.covariance.rows[street][street]
    return :opens_round(OpensRound {
      stays_in_group: nearest is some(count) and network.connects(street, count.street),
      others_free: Most(F64(opening.others_free)),
      need: Most(if is_all_connected { variance } else { F64(group_size) }),
      start,
    })
  }

  // The partners are counted together, so they're all in one group.
  has_several_partners = round.partners.size > 1
  if not network.connects(street, partner) {
    return :links_groups(LinksGroups {
      has_several_partners,
      group_size: Most(F64(group_size)),
      start,
    })
  }

  var total = 0.0
  for other in round.partners { total += @expected.variance_between(street, other) }
  variance = Most(total / F64(round.partners.size))
  :checks_weak_link(ChecksWeakLink { has_several_partners, variance, start })
}

// Whether anyone else is already booked to count at that time.
pub fn Planner.has_partners(self, start: Moment) -> Bool {
  @rounds.get(start) is some(round) and not round.partners.is_empty()
}
