// The routes by which the tutor leaves a count out of the survey, and puts it back.
import error
import server/http { Request, Response, Staff }
import server/verbs { Verbs }
import ./state { database }

pub fn add_routes(edit router: http.Router<Text>) {
  // Only the tutor may call either of these.
  claim before http.Router.adds(_, route, _) { route.entry is :staff }

  router.write("PUT /set-aside/:id", set_aside)
  router.write("DELETE /set-aside/:id", restore)
}

// A count that's set aside stays in its diary, but links with nothing.
fn set_aside(tutor: Staff<Text>, request: Request, id: Str) -> Response {
  database.write(request, tutor, (state, tx) => {
    if state.diaries.count_by(it => it.counted, id) == 0 { fail error.not_found() }
    if not state.set_aside.has(id) { state.set_aside.insert(id, tx.now) }
    http.empty(204)
  })
}

fn restore(tutor: Staff<Text>, request: Request, id: Str) -> Response {
  database.write(request, tutor, (state, _) => {
    _ = error.found(state.set_aside.get(id))
    state.set_aside.remove(id)
    http.empty(204)
  })
}
