// Times the writes that relink every row of the largest table in 15 collections. Everyone else's
// writes wait for these. README.md says how to run it.
import exec
import web
import /test/driver { call, field, sign_up, start, upload }

const row_count = 200_000
const fact_count = 15

// One customer has every order, and each of their zip code's facts has a collection.
fn split_orders(api: web.Client) -> Text {
  var file = "customer,zip," + List.filled_by(fact_count, at => "f{at}").join(",") + "\n"
  for _ in 0..row_count { file.add("ann,N1" + ",x".repeat(fact_count) + "\n") }
  id = upload(api, file)

  customers = `{"name":"customers","key":["customer"],"facts":["zip"]}`
  _ = call(api, "POST", "/tables/{id}/collections", customers, 201)
  for at in 0..fact_count {
    split = `{"name":"#","key":["zip"],"facts":["#"]}`.replace("#", "f{at}")
    _ = call(api, "POST", "/tables/{id}/collections", split, 201)
  }

  id
}

fn timed(api: web.Client, method: Str, path: Url, body: Str, status: u16) -> Text {
  started = Clock.monotonic()
  reply = call(api, method, path, body, status)
  took = Clock.monotonic() - started
  Console.print("{method} got {status} in {took}")
  if took > 45s { panic("that took too long") }
  reply
}

fn main() {
  server = start()
  api = sign_up()
  id = split_orders(api)

  code = field(timed(api, "PATCH", "/tables/{id}/rows/1", `{"cells":{"zip":"N2"}}`, 409), "confirm")
  confirmed = `{"cells":{"zip":"N2"},"confirm":"#"}`.replace("#", code)
  _ = timed(api, "PATCH", "/tables/{id}/rows/1", confirmed, 200)
  _ = exec.stop(server, :term, 10s)
}
