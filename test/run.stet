// A check of the built server, with real sockets and files.
import exec
import json { Json }
import settings
import web

data Login is Json { name: Text, password: Text }
data LoggedIn is Json { token: Text }

const operator = Login { name: "olga", password: "a long password" }

// Starts the server, and waits until it says that it's ready.
fn start() -> exec.Child {
  program = settings.program("PROGRAM") else panic("PROGRAM isn't set")
  options = exec.Start {
    output: :pipe,
    error: :inherit,
    overrides: exec.any_environment(),
    env: [
      exec.Variable { name: "OPERATOR_NAME", value: operator.name },
      exec.Variable { name: "OPERATOR_PASSWORD", value: operator.password },
    ],
  }

  :started(server) = exec.start(program, options) else panic("the server didn't start")
  if Exec.stream(server, :output)?.next() is none { panic("the server didn't start") }
  server
}

fn main() {
  url = settings.url("URL") else panic("URL isn't set")
  var api = web.Client { site: web.site(url) }, server = start()
  token = api.post_json<LoggedIn>("/login", json.encode(operator)).token
  api.auth = web.bearer_from_secret(copy token, url)
  set_shares = web.Request { method: "PUT", body: :json(`{"shares":1}`) }
  _ = api.request("/institutions/north", set_shares)

  // The institution is really on the disk.
  _ = exec.stop(server, :kill, 0s)
  server = start()
  if api.request("/institutions/north", set_shares).status != 200 { panic("it's lost") }
  if exec.stop(server, :term, 10s) is not :exited(0) { panic("the server didn't stop cleanly") }
}
