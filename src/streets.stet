// The routes for the streets that the studio wants counted.
import error
import json { Json }
import server/http { Created, Reply, Request, Response, SignedIn, Staff }
import server/verbs { Verbs }
import ./diaries { Clash, are_walkable, slots_with_street_at }
import ./names
import ./state { database, Latitude, Longitude, State, Street, StreetName }

pub fn add_routes(edit router: http.Router<Text>) {
  router.read("GET /streets", list)
  router.write("POST /streets", add)
  router.write("PUT /streets/:id", correct)
  router.write("DELETE /streets/:id", remove)
}

data StreetView is Json { id: Text, name: Text, latitude: F64, longitude: F64 }
data StreetList is Json { streets: List<StreetView> }

fn view(id: Str, street: Street) -> StreetView {
  StreetView { id, name: street.name, latitude: street.latitude, longitude: street.longitude }
}

fn list(_: SignedIn<Text>, request: Request) -> StreetList {
  database.read(request, state => {
    StreetList { streets: state.streets.all().to_list().map(((id, street)) => view(id, street)) }
  })
}

// A stored name may not be legible, so StreetName can't ask for that.
type NewName = StreetName where names.is_legible(it), "must be visible, with no control characters"

data NewStreet is Json { name: NewName, latitude: Latitude, longitude: Longitude }

fn NewStreet.to_street(self) -> Street {
  Street { name: @name, latitude: @latitude, longitude: @longitude }
}

fn check_name_is_free(state: State, id: Str, street: Street) {
  if state.is_name_taken(id, street.name) {
    fail error.conflict("Another street has that name.", code: "name_taken")
  }
}

fn add(tutor: Staff<Text>, request: Request, new: NewStreet) -> Response {
  street = new.to_street()
  database.write(request, tutor, (state, tx) => {
    id = tx.new_id()
    check_name_is_free(state, id, street)
    state.streets.insert(id, street)
    Created(view(id, street)).respond()
  })
}

fn correct(tutor: Staff<Text>, request: Request, id: Str, new: NewStreet) -> Response {
  street = new.to_street()
  database.write(request, tutor, (state, tx) => {
    _ = error.found(state.streets.get(id))
    check_name_is_free(state, id, street)
    replace_street(edit state, id, street) catch Stranded { person, clash } {
      student = tx.members.get(person) else panic("an account is never deleted")
      return no_time_to_walk(student.name, clash)
    }

    http.json_of(200, view(id, street))
  })
}

// A student whom a correction would leave with no time to walk.
data Stranded { person: Text, clash: Clash }

fn replace_street(edit state: State, id: Str, street: Street) {
  // It's refused only for the sake of someone's walk, and then nothing changes.
  claim if street.place() returns spot {
    succeeds == every person: Text {
      are_walkable(slots_with_street_at((old state).diary(person).slots, id, spot))
    }
  }

  claim if fails { identical(state, old state) }

  // The street's slots go with it, and nothing else changes.
  claim if succeeds and street.place() returns spot {
    identical(state.streets.row(id), some(street)) and every person: Text {
      state.diary(person).slots == slots_with_street_at((old state).diary(person).slots, id, spot)
    }
  }

  claim state.streets.differs_only_at(old state.streets, id)
  claim identical(state, State { ..old state, streets: state.streets, diaries: state.diaries })

  place = street.place()
  people = state.diaries.all_with_key(it => it.street, id).keys()
  moved = people.map(person => {
    state.diary(person).with_street_at(id, place) catch clash { fail Stranded { person, clash } }
  })

  prove every person: Text {
    people.has(person)
      or slots_with_street_at(state.diary(person).slots, id, place) == state.diary(person).slots
  }

  spec before = state
  for done, person in people {
    invariant every other: Text {
      state.diary(other).slots
        == if people[..done].has(other) {
          slots_with_street_at(before.diary(other).slots, id, place)
        } else {
          before.diary(other).slots
        }
    }

    state.diaries.put(person, moved[done])
  }

  state.streets.put(id, street)
}

// An `error.Error` is logged, so its message can't have a student's name in it.
fn no_time_to_walk(student: Str, clash: Clash) -> Response {
  message = "That leaves {student} no time to walk between {clash.earlier} and {clash.later}."
  http.json(409, json.object().put("error", "no_time_to_walk").put("message", message).finish())
}

fn remove(tutor: Staff<Text>, request: Request, id: Str) -> Response {
  database.write(request, tutor, (state, _) => {
    _ = error.found(state.streets.get(id))
    if state.is_booked(id) {
      fail error.conflict("That street has slots.", code: "street_in_use")
    }

    for (key, recount) in state.recounts.all().to_list() {
      if recount.has(id) { state.recounts.remove(key) }
    }

    state.streets.remove(id)
    http.empty(204)
  })
}
