// Tries the built server with real sockets and files. It runs in an empty folder, with the
// program's path in PROGRAM, a free port in PORT, and its address in URL.
import exec
import json { Json }
import settings
import web

data Login is Json { name: Text, password: Text }
data Session is Json { token: Text }
data NewStreet is Json { name: Text, latitude: F64, longitude: F64 }
data Row is Json { id: Text }
data Streets is Json { streets: List<Row> }

const password = "a long password"

// Starts the server, and waits until it says that it's ready.
fn start() -> exec.Child {
  program = settings.program("PROGRAM") else panic("PROGRAM isn't set")
  options = exec.Start {
    output: :pipe,
    error: :inherit,
    settings: [
      exec.EnvVar { name: "TUTOR_NAME", value: "tutor" },
      exec.EnvVar { name: "TUTOR_PASSWORD", value: "a long password" },
    ],
    overrides: exec.any_environment(),
  }

  :started(server) = exec.start(program, options) else panic("the server didn't start")
  if Exec.stream(server, :output)?.next() is none { panic("the server didn't start") }
  server
}

fn main() {
  url = settings.url("URL") else panic("URL isn't set")
  var api = web.Client { site: web.site(url) }, server = start()
  token = api.post_json<Session>("/login", json.encode(Login { name: "tutor", password })).token
  api.auth = web.bearer_from_secret(copy token, url)
  new = NewStreet { name: "High Street", latitude: 52.0, longitude: 4.0 }
  street = api.post_json<Row>("/streets", json.encode(new))

  _ = exec.stop(server, :kill, 0s)
  server = start()
  if api.get_json<Streets>("/streets").streets != [street] { panic("the street is lost") }
  if exec.stop(server, :term, 10s) is not :exited(0) { panic("the server didn't stop cleanly") }
}
