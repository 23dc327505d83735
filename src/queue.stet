// A student's free hours, and the slots that the service offers in them.
import error
import json { Json }
import server/http { Request, Response, SignedIn }
import server/store
import server/verbs { Verbs }
import ./boards { Board }
import ./free_hours { FreeHours }
import ./diaries { SlotStart, can_start_slot, slot_at }
import ./planner { Offer, Opening, Planner }
import ./priorities { Purpose }
import ./spans { Span }
import ./state { database, State, Street }
import ./walking { Visit }

// The service doesn't know where a student is now, so it gives this much notice of a slot.
const notice = 15m

const queue_length = 20

type AllHours = store.Table<Text, FreeHours>

pub fn add_routes(edit router: http.Router<Text>) {
  router.read("GET /free-hours", show_free_hours)
  router.write("PUT /free-hours", set_free_hours)
  router.read("GET /queue", show_queue)
}

data SpanList is Json { spans: List<Span> }

fn show_free_hours(caller: SignedIn<Text>, request: Request) -> SpanList {
  database.read(request, state => SpanList {
    spans: state.free_hours.get(caller.id)?.spans else [],
  })
}

// This replaces the earlier hours. Slots that were already claimed stay.
fn set_free_hours(caller: SignedIn<Text>, request: Request, sent: SpanList) -> Response {
  hours = FreeHours.from_spans(sent.spans)
    else fail error.bad_request("Give at most 200 hours at a time.", code: "too_many_hours")

  database.write(request, caller, (state, tx) => {
    state.free_hours.put(tx.user_id, hours)
    http.json_of(200, SpanList { spans: hours.spans })
  })
}

// What a student asks for. The service chooses whatever is left out.
pub data Wish { street: Text?, start: SlotStart? }
pub Wish is Json

data WishQuery is http.Query { street: Text?, start: SlotStart? }

pub data OfferView is Json {
  street: Text,
  street_name: Text,
  start: Moment,
  end: Moment,
  purpose: Purpose,
  partners: Int,
  others_free: Int,
}

data Queue is Json { offers: List<OfferView> }

fn show_queue(caller: SignedIn<Text>, request: Request, query: WishQuery) -> Queue {
  wish = Wish { street: query.street, start: query.start }
  now = Clock.now()
  database.read(request, state => Queue { offers: best_offers(state, caller.id, wish, now) })
}

// The most useful comes first.
pub fn best_offers(state: State, person: Str, wish: Wish, now: Moment) -> List<OfferView> {
  claim if succeeds {
    every offer in result { can_be_claimed(state, person, offer) }
  }

  // It's what they asked for. If they named no time, it's in their free hours, with notice.
  claim if succeeds {
    every offer in result {
      offer.street == (wish.street else offer.street)
        and suits(state.free_hours, person, wish.start, now, offer.start)
    }
  }

  // At a time that they name, there's an offer if a street that they'd take is free and in reach.
  claim if wish.start is some(start) and start >= now {
    every (id, street) in state.streets.entries() {
      if id == (wish.street else id) and is_open(state, person, id, street, start) {
        succeeds and not result.is_empty()
      }
    }
  }

  board = Board.of(state)
  streets: List<Size> = match wish.street {
    some(id) => [error.found(board.street_ids.find(id))]
    none => List.filled_by(board.streets.size, street => street)
  }

  plan = Planner(board, now)
  diary = state.diary(person)
  times = openings(state.free_hours, plan, person, wish.start, now)
  offers = plan.offers(diary, times, streets)
  prove every at, id in board.street_ids {
    if id == (wish.street else id) { streets.has(at) }
  }

  prove if wish.start is some(start) {
    every at, id in board.street_ids {
      if is_open(state, person, id, board.streets[at], start) { plan.is_open(diary, at, start) }
    }
  }

  prove if wish.start is some(start) {
    times[0].start == start
      and (not offers.is_empty() or every at in streets { not plan.is_open(diary, at, start) })
  }

  // Without this, the first claim needs the longer search.
  prove every offer in offers {
    state.streets.row(board.street_ids[offer.street]) is some(street)
      and identical(street, board.streets[offer.street])
      and is_open(state, person, board.street_ids[offer.street], street, offer.visit.time.start)
  }

  offers.first_items(queue_length).map(offer => view(board, offer))
}

// It's a regular slot in a real street, which is open to the student.
pub spec fn can_be_claimed(state: State, person: Str, offer: OfferView) -> Bool {
  can_start_slot(offer.start)
    and offer.end == offer.start + 10m
    and state.streets.row(offer.street) is some(street)
    and street.name == offer.street_name
    and is_open(state, person, offer.street, street, offer.start)
}

// Nobody has that slot, and the student has time to walk to it and from it.
spec fn is_open(state: State, person: Str, id: Str, street: Street, start: Moment) -> Bool {
  not state.has_booking(id, start)
    and state.diary(person).has_room_for(Visit { place: street.place(), time: slot_at(start) })
}

spec fn suits(
  all_hours: AllHours,
  person: Str,
  named: Moment?,
  now: Moment,
  start: Moment,
) -> Bool {
  match named {
    some(wanted) => start == wanted and start >= now
    none => start >= now + 15m and all_hours.row(person) is some(hours) and hours.has_slot(start)
  }
}

// A student who names a time is free then. Otherwise it's the times in their free hours at which
// they could have a partner, since a count made alone says nothing.
fn openings(
  all_hours: AllHours,
  plan: Planner,
  person: Str,
  named: SlotStart?,
  now: Moment,
) -> List<Opening> {
  claim if succeeds {
    every opening in result { suits(all_hours, person, named, now, opening.start) }
  }

  claim if named is some(start) and start >= now { succeeds and not result.is_empty() }

  var others_free = Map<Moment, Size>()
  for row in all_hours.all() {
    if row.key() == person { continue }
    for start in row.value().starts_from(now) { others_free.get_or_insert(start, 0) += 1 }
  }

  if named is some(start) {
    check_still_to_come(start, now)
    return [Opening { start, others_free: others_free.get(start) else 0 }]
  }

  hours = all_hours.get(person) else return []
  hours.starts_from(now + notice)
    .map(start => Opening { start, others_free: others_free.get(start) else 0 })
    .filter(opening => opening.others_free > 0 or plan.has_partners(opening.start))
}

pub fn check_still_to_come(start: Moment, now: Moment) {
  if start < now {
    fail error.conflict("That time has passed.", code: "in_the_past")
  }
}

fn view(board: Board, offer: Offer) -> OfferView {
  OfferView {
    street: board.street_ids[offer.street],
    street_name: board.streets[offer.street].name,
    start: offer.visit.time.start,
    end: offer.visit.time.end,
    purpose: offer.priority.purpose(),
    partners: offer.partners,
    others_free: offer.others_free,
  }
}
