// What the scripts share, to start the built server and call it.
import exec
import json { Json }
import settings
import web

data Login is Json { name: Text, password: Text }
data Joined is Json { token: Text }

pub fn call(api: web.Client, method: Str, path: Url, body: Str, status: u16) -> Text {
  content: web.Body = if body.is_empty() { :empty } else { :bytes("application/json", body.bytes) }
  request = web.Request { method, body: content, timeout: 130s, max_body: 512 << 20 }
  :response(response) = api.send(path, request) else panic("there was no response")
  if response.status != status { panic("expected {status}, but got {response.status}") }
  response.lossy_text()
}

pub fn timed(
  api: web.Client,
  method: Str,
  path: Url,
  body: Str,
  status: u16,
  limit: Duration,
) -> Text {
  started = Clock.monotonic()
  reply = call(api, method, path, body, status)
  took = Clock.monotonic() - started
  Console.print("{method} got {status} in {took}")
  if took > limit { panic("that took too long") }
  reply
}

pub fn field(reply: Str, name: Str) -> Text { json.parse(reply).at(name).text() }

// Starts the server, and waits until it says that it's ready.
pub fn start() -> exec.Child {
  program = settings.program("PROGRAM") else panic("PROGRAM isn't set")
  options = exec.Start { output: :pipe, error: :inherit, overrides: exec.any_environment() }
  :started(server) = exec.start(program, options) else panic("the server didn't start")
  if Exec.stream(server, :output)?.next() is none { panic("the server didn't start") }
  server
}

pub fn sign_up() -> web.Client {
  url = settings.url("URL") else panic("URL isn't set")
  var api = web.Client { site: web.site(url) }
  login = Login { name: "ann", password: "a long password" }
  token = api.post_json<Joined>("/join", json.encode(login)).token
  api.auth = web.bearer_from_secret(copy token, url)
  api
}

// Returns the new table's id.
pub fn upload(api: web.Client, file: Str) -> Text {
  request = web.Request { method: "POST", body: :bytes("text/csv", file.bytes), timeout: 130s }
  field(api.request("/tables/csv?name=orders", request).text(), "id")
}
