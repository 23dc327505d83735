// The routes by which a student claims slots.
import error
import json { Json }
import server/http { Created, Reply, Request, Response, SignedIn, Staff }
import server/verbs { Verbs }
import ./diaries { Slot, slot_at, slot_step }
import ./state { database, State }
import ./walking { Visit }

pub fn add_routes(edit router: http.Router<Text>) {
  router.read("GET /slots", list_own)
  router.write("POST /slots", claim_slot)
  router.write("DELETE /slots/:id", cancel)
  router.read("GET /people/:person/slots", list_for_tutor)
}

data SlotView is Json { id: Text, street: Text, street_name: Text, start: Moment, end: Moment }
data SlotList is Json { slots: List<SlotView> }

fn view(state: State, slot: Slot) -> SlotView {
  SlotView {
    id: slot.id,
    street: slot.street,
    street_name: state.street_name(slot.street),
    start: slot.booked.time.start,
    end: slot.booked.time.end,
  }
}

fn list(state: State, person: Str) -> SlotList {
  slots = state.diary(person).slots.map(slot => view(state, slot))
  SlotList { slots: slots.sorted_by(slot => slot.start) }
}

fn list_own(caller: SignedIn<Text>, request: Request) -> SlotList {
  database.read(request, state => list(state, caller.id))
}

fn list_for_tutor(_: Staff<Text>, request: Request, person: Str) -> SlotList {
  _ = error.found(database.members().get(person))
  database.read(request, state => list(state, person))
}

type SlotStart = Moment where it.round_down(slot_step) == it, "must be on a quarter hour"
data Claim is Json { street: Text, start: SlotStart }

fn claim_slot(caller: SignedIn<Text>, request: Request, wanted: Claim) -> Response {
  database.write(request, caller, (state, tx) => {
    if wanted.start < tx.now {
      fail error.conflict("That time has passed.", code: "in_the_past")
    }

    id = tx.new_id()
    slot = book(edit state, tx.user_id, id, wanted.street, wanted.start)
    Created(view(state, slot)).respond()
  })
}

fn book(edit state: State, person: Str, id: Str, street: Str, start: Moment) -> Slot {
  visit = Visit { place: error.found(state.streets.get(street)).place(), time: slot_at(start) }
  var diary = state.diary(person)
  if not diary.book(id, street, visit) {
    fail error.conflict("That leaves no time to walk between your slots.", code: "no_time_to_walk")
  }

  if state.diaries.has_conflict(person, diary) {
    fail error.conflict("Someone else has that street at that time.", code: "slot_taken")
  }

  state.diaries.put(person, diary)
  Slot { id, street, booked: visit }
}

fn cancel(caller: SignedIn<Text>, request: Request, id: Str) -> Response {
  database.write(request, caller, (state, tx) => {
    var diary = state.diary(tx.user_id)
    diary.cancel(error.found(diary.find(id)))
    state.diaries.put(tx.user_id, diary)
    http.empty(204)
  })
}
