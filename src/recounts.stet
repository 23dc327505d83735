// The routes by which the tutor asks for two streets to be counted together, and sees how far that
// has got.
import error
import json { Json }
import server/http { Created, Reply, Request, Response, Staff }
import server/verbs { Verbs }
import ./boards { Board, is_met_as_stored }
import ./chains { is_recounted }
import ./state { database, Recount, State }

pub fn add_routes(edit router: http.Router<Text>) {
  // Only the tutor may call any of these.
  claim before http.Router.adds(_, route, _) { route.entry is :staff }

  router.read("GET /recounts", list)
  router.write("POST /recounts", ask)
  router.write("DELETE /recounts/:id", withdraw)
}

type Status = open | booked | done

data RecountView is Json { id: Text, street: Text, against: Text, asked: Moment, status: Status }
data RecountList is Json { recounts: List<RecountView> }

fn list(_: Staff<Text>, request: Request) -> RecountList {
  now = Clock.now()
  database.read(request, state => RecountList { recounts: views(state, now) })
}

// The oldest comes first.
fn views(state: State, now: Moment) -> List<RecountView> {
  spec stored = state.recounts.entries()
  claim result.size == stored.size
  claim every at, (id, recount) in stored {
    result[at].id == id
      and result[at].street == recount.street
      and result[at].against == recount.against
      and result[at].asked == recount.asked
      and (result[at].status is :done) == is_recounted(state, recount)
  }

  board = Board.of(state)
  (real, expected) = (board.real_counts(), board.expected_counts(now))
  rows = state.recounts.all().to_list()
  List.filled_by(rows.size, at => {
    (id, recount) = rows[at]
    proof is_met_as_stored(state, board, real, recount)
    status: Status = if board.recounts[at].is_met_by(real) {
      :done
    } else if board.recounts[at].is_met_by(expected) {
      :booked
    } else {
      :open
    }

    Recount { street, against, asked } = recount
    RecountView { id, street, against, asked, status }
  })
}

data Pair is Json { street: Text, against: Text }

fn ask(tutor: Staff<Text>, request: Request, pair: Pair) -> Response {
  database.write(request, tutor, (state, tx) => {
    id = tx.new_id()
    add(edit state, id, pair, tx.now)
    added = views(state, tx.now).first_where(view => view.id == id) else panic("it was just added")
    Created(added).respond()
  })
}

fn add(edit state: State, id: Str, pair: Pair, now: Moment) {
  Pair { street, against } = pair
  if not (state.streets.has(street) and state.streets.has(against)) { fail error.not_found() }
  if street == against {
    fail error.bad_request("A recount takes two different streets.", code: "same_street")
  }

  for view in views(state, now) {
    if view.status is not :done
        and (view.street == street and view.against == against
          or view.street == against and view.against == street) {
      fail error.conflict("That pair has a recount that isn't done.", code: "already_asked")
    }
  }

  state.recounts.insert(id, Recount { street, against, asked: now })
}

// Slots that were claimed for it stay.
fn withdraw(tutor: Staff<Text>, request: Request, id: Str) -> Response {
  database.write(request, tutor, (state, _) => {
    _ = error.found(state.recounts.get(id))
    state.recounts.remove(id)
    http.empty(204)
  })
}
