// A student's free hours, and the slots that the service offers in them.
import error
import json { Json }
import server/http { Request, Response, SignedIn }
import server/verbs { Verbs }
import ./boards { Board }
import ./free_hours { FreeHours }
import ./diaries { SlotStart }
import ./planner { Offer, Opening, Planner, Purpose }
import ./spans { Span }
import ./state { database, State }

// The service doesn't know where a student is now, so it gives this much notice of a slot.
const notice = 15m

const queue_length = 20

pub fn add_routes(edit router: http.Router<Text>) {
  router.read("GET /free-hours", show_free_hours)
  router.write("PUT /free-hours", set_free_hours)
  router.read("GET /queue", show_queue)
}

data SpanList is Json { spans: List<Span> }

fn show_free_hours(caller: SignedIn<Text>, request: Request) -> SpanList {
  database.read(request, state => SpanList {
    spans: state.free_hours.get(caller.id)?.spans else [],
  })
}

// This replaces the earlier hours. Slots that were already claimed stay.
fn set_free_hours(caller: SignedIn<Text>, request: Request, sent: SpanList) -> Response {
  hours = FreeHours.from_spans(sent.spans)
    else fail error.bad_request("Give at most 200 hours at a time.", code: "too_many_hours")

  database.write(request, caller, (state, tx) => {
    state.free_hours.put(tx.user_id, hours)
    http.json_of(200, SpanList { spans: hours.spans })
  })
}

// What a student asks for. The service chooses whatever is left out.
pub data Wish { street: Text?, start: SlotStart? }
pub Wish is Json

data WishQuery is http.Query { street: Text?, start: SlotStart? }

pub data OfferView is Json {
  street: Text,
  street_name: Text,
  start: Moment,
  end: Moment,
  purpose: Purpose,
  partners: Int,
  others_free: Int,
}

data Queue is Json { offers: List<OfferView> }

fn show_queue(caller: SignedIn<Text>, request: Request, query: WishQuery) -> Queue {
  wish = Wish { street: query.street, start: query.start }
  now = Clock.now()
  database.read(request, state => Queue { offers: best_offers(state, caller.id, wish, now) })
}

// The most useful comes first.
pub fn best_offers(state: State, person: Str, wish: Wish, now: Moment) -> List<OfferView> {
  board = Board.of(state)
  streets: List<Size> = match wish.street {
    some(id) => [error.found(board.street_ids.find(id))]
    none => List.filled_by(board.streets.size, street => street)
  }

  plan = Planner(board, now)
  offers = plan.offers(state.diary(person), openings(state, plan, person, wish.start, now), streets)
  offers.first_items(queue_length).map(offer => view(board, offer))
}

// A student who names a time is free then. Otherwise it's the times in their free hours at which
// they could have a partner, since a count made alone says nothing.
fn openings(
  state: State,
  plan: Planner,
  person: Str,
  named: Moment?,
  now: Moment,
) -> List<Opening> {
  var others_free = Map<Moment, Size>()
  for row in state.free_hours.all() {
    if row.key() == person { continue }
    for start in row.value().starts_from(now) { others_free.get_or_insert(start, 0) += 1 }
  }

  if named is some(start) {
    check_still_to_come(start, now)
    return [Opening { start, others_free: others_free.get(start) else 0 }]
  }

  hours = state.free_hours.get(person) else return []
  hours.starts_from(now + notice)
    .map(start => Opening { start, others_free: others_free.get(start) else 0 })
    .filter(opening => opening.others_free > 0 or plan.has_partners(opening.start))
}

pub fn check_still_to_come(start: Moment, now: Moment) {
  if start < now {
    fail error.conflict("That time has passed.", code: "in_the_past")
  }
}

fn view(board: Board, offer: Offer) -> OfferView {
  OfferView {
    street: board.street_ids[offer.street],
    street_name: board.streets[offer.street].name,
    start: offer.visit.time.start,
    end: offer.visit.time.end,
    purpose: offer.purpose,
    partners: offer.partners,
    others_free: offer.others_free,
  }
}
