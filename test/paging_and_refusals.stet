// Pages through the disagreements of 200,000 rows, and has writes to them all refused, through the
// built server.
import exec
import json
import web
import ./driver { call, field, sign_up, start, timed, upload }

const row_count = 200_000

// Ann has every order but the last. She has no zip code, so each has a city of its own.
fn orders() -> Text {
  var file = "order,customer,zip,city,county\n"
  for order in 1..row_count { file.add("{order},ann,,town {order},Kent\n") }
  file + "{row_count},cy,200,Hull,York\n"
}

// Returns the first row that the page shows, and its `next`.
fn page(api: web.Client, id: Str, from: Str) -> (Int, Text) {
  path: Url = "/tables/{id}/disagreements?key=customer&facts=city&limit=1000&from={from}"
  reply = timed(api, "GET", path, "", 200, limit: 10s)
  (json.parse(reply).at("disagreements").item(0).at("rows").item(0).int(), field(reply, "next"))
}

fn expect_refusal(reply: Str, code: Str) {
  if field(reply, "error") != code { panic("the refusal isn't {code}") }
}

fn main() {
  var server = start()
  api = sign_up()
  id = upload(api, orders())
  for split in [
    `{"name":"customers","key":["customer"],"facts":["zip"]}`,
    `{"name":"zips","key":["zip"],"facts":["city","county"]}`,
  ] {
    _ = call(api, "POST", "/tables/{id}/collections", split, 201)
  }

  (_, next) = page(api, id, "")
  edit_ann = `{"cells":{"zip":"300"}}`
  refused = timed(api, "PATCH", "/tables/{id}/collections/customers/1", edit_ann, 409, limit: 10s)
  expect_refusal(refused, "contradicted")
  if not field(refused, "message").starts_with("199999 rows") { panic("the count is wrong") }

  to_hull = `{"key":{"county":"Kent"},"facts":{"zip":"200"}}`
  expect_refusal(timed(api, "POST", "/tables/{id}/settle", to_hull, 409, limit: 60s), "changes_key")

  _ = exec.stop(server, :kill, 0s)
  server = start()
  if call(api, "GET", "/tables/{id}/csv", "", 200).lines() != orders().lines() {
    panic("a refused write changed a row")
  }

  if page(api, id, next).0 != 1_001 { panic("the second page is wrong") }

  // Two rows that are still to come now have the commonest version, which sorts first.
  _ = call(api, "PATCH", "/tables/{id}/rows/5001", `{"cells":{"city":"town 5000"}}`, 200)
  if page(api, id, next).0 != 5_000 { panic("the edit hid two rows") }
  _ = exec.stop(server, :term, 10s)
}
