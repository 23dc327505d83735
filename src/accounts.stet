// Inviting and removing students, and logging in and out.
import error
import json { Json }
import sha256
import server/account
import server/auth
import server/http { Anyone, NoLimit, Request, Response, SignedIn, Staff }
import server/members
import server/saved_state
import server/verbs { Verbs }
import ./state { database, Invitation, State, tutor_role }

const invitation_lifetime = 24h * 7

pub fn add_routes(edit router: http.Router<Text>) {
  router.write("POST /invitations", invite)
  router.read("GET /people", list_people)
  router.write("DELETE /people/:id", remove_student)
  router.write("POST /logout", log_out)

  // These hash a password, so they get a longer time limit.
  router.with(members.slow, group => {
    group.write("POST /join", join)
    group.write("POST /login", log_in)
  })
}

fn invite(tutor: Staff<Text>, request: Request) -> Response {
  code = auth.new_token()
  response = database.write(request, tutor, (state, tx) => {
    for (hash, invitation) in state.invitations.all().to_list() {
      if invitation.expires <= tx.now { state.invitations.remove(hash) }
    }

    expires = tx.now + invitation_lifetime
    state.invitations.insert(code.hash, Invitation { expires })
    http.json(201, json.object().put("expires", expires).finish())
  })

  response.with_token("invitation", code)
}

fn check_invitation(state: State, hash: [u8; 32], now: Moment) {
  if not (state.invitations.get(hash) is some(invitation) and now < invitation.expires) {
    fail error.forbidden("That invitation is unknown, used or expired.", code: "bad_invitation")
  }
}

data Join is Json { name: Text, password: account.Password, invitation: Text }

// server/members limits the rate of this and of `log_in` itself.
fn join(_: Anyone<NoLimit>, request: Request, form: Join) -> Response {
  // Check first too, or the sign-up's 409 would tell anyone which names are taken.
  hash = sha256.sha256(form.invitation)
  check_invitation(database.state(), hash, Clock.now())

  login = members.Login(form.name, form.password)
  members.sign_up_and_log_in(
    request,
    login,
    database,
    (saved_state.Draft { state, tx }, member) => {
      check_invitation(state, hash, tx.now)
      state.invitations.remove(hash)
      http.json(201, json.object().put("id", member.id).finish())
    },
  )
}

fn log_in(_: Anyone<NoLimit>, request: Request) -> Response {
  members.log_in_by_name(request, database)
}

fn log_out(caller: SignedIn<Text>, request: Request) -> Response {
  members.log_out(request, caller, database)
}

data Person is Json { id: Text, name: Text, is_tutor: Bool, is_removed: Bool }
data People is Json { people: List<Person> }

fn list_people(_: Staff<Text>) -> People {
  people = database.members().list().items.map(member => Person {
    id: member.id,
    name: member.name,
    is_tutor: member.role >= tutor_role,
    is_removed: member.disabled,
  })

  People { people }
}

// The account is disabled and not deleted, so that its counts keep their author.
fn remove_student(tutor: Staff<Text>, request: Request, id: Str) -> Response {
  database.write(request, tutor, (state, tx) => {
    if error.found(tx.members.get(id)).role >= tutor_role {
      fail error.forbidden("A tutor can't be removed.", code: "is_tutor")
    }

    members.disable(edit tx, id, members.as_staff(tutor), database)
    state.release(id)

    // Nothing says who holds an unused invitation, and it could let this student back in.
    state.invitations.clear()
    http.empty(204)
  })
}
