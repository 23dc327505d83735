// The routes for a student's free hours.
import error
import json { Json }
import server/http { Request, Response, SignedIn }
import server/verbs { Verbs }
import ./free_hours { FreeHours }
import ./spans { Span }
import ./state { database }

pub fn add_routes(edit router: http.Router<Text>) {
  router.read("GET /free-hours", show_free_hours)
  router.write("PUT /free-hours", set_free_hours)
}

data SpanList is Json { spans: List<Span> }

fn show_free_hours(caller: SignedIn<Text>, request: Request) -> SpanList {
  database.read(request, state => SpanList {
    spans: state.free_hours.get(caller.id)?.spans else [],
  })
}

// This replaces the earlier hours. Slots that were already claimed stay.
fn set_free_hours(caller: SignedIn<Text>, request: Request, sent: SpanList) -> Response {
  hours = FreeHours.from_spans(sent.spans)
    else fail error.bad_request("Give at most 200 hours at a time.", code: "too_many_hours")

  database.write(request, caller, (state, tx) => {
    state.free_hours.put(tx.user_id, hours)
    http.json_of(200, SpanList { spans: hours.spans })
  })
}
