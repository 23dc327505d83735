// The routes for the streets that the studio wants counted.
import error
import json { Json }
import server/http { Created, Reply, Request, Response, SignedIn, Staff }
import server/verbs { Verbs }
import ./state { database, Latitude, Longitude, Street, StreetName }

pub fn add_routes(edit router: http.Router<Text>) {
  router.read("GET /streets", list)
  router.write("POST /streets", add)
  router.write("DELETE /streets/:id", remove)
}

data StreetView is Json { id: Text, name: Text, latitude: F64, longitude: F64 }
data StreetList is Json { streets: List<StreetView> }

fn view(id: Str, street: Street) -> StreetView {
  StreetView { id, name: street.name, latitude: street.latitude, longitude: street.longitude }
}

fn list(_: SignedIn<Text>, request: Request) -> StreetList {
  database.read(request, state => {
    StreetList { streets: state.streets.all().to_list().map(((id, street)) => view(id, street)) }
  })
}

data NewStreet is Json { name: StreetName, latitude: Latitude, longitude: Longitude }

fn add(tutor: Staff<Text>, request: Request, new: NewStreet) -> Response {
  database.write(request, tutor, (state, tx) => {
    id = tx.new_id()
    street = Street { name: new.name, latitude: new.latitude, longitude: new.longitude }
    if state.streets.has_conflict(id, street) {
      fail error.conflict("Another street has that name.", code: "name_taken")
    }

    state.streets.insert(id, street)
    Created(view(id, street)).respond()
  })
}

// A street can't be moved, since that could leave someone too little time to walk. To correct one,
// the tutor removes it and adds it again.
fn remove(tutor: Staff<Text>, request: Request, id: Str) -> Response {
  database.write(request, tutor, (state, _) => {
    _ = error.found(state.streets.get(id))
    if state.is_booked(id) {
      fail error.conflict("That street has slots.", code: "street_in_use")
    }

    state.streets.remove(id)
    http.empty(204)
  })
}
