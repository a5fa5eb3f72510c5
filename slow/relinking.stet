// Times the writes that relink every row of the largest table, with the most collections and then
// with many records. Everyone else's writes wait for these. README.md says how to run it.
import exec
import web
import /test/driver { call, field, sign_up, start, timed, upload }

const row_count = 200_000

// One customer has every order, and `key` has their zip code. Each of its facts has a collection.
fn split_orders(api: web.Client, key: Str, fact_count: Size) -> Text {
  var file = "order,customer,zip," + List.filled_by(fact_count, at => "f{at}").join(",") + "\n"
  for row in 0..row_count { file.add("{row},ann,N1" + ",x".repeat(fact_count) + "\n") }
  id = upload(api, file)

  customers = `{"name":"customers","key":["customer"],"facts":["zip"]}`
  _ = call(api, "POST", "/tables/{id}/collections", customers, 201)
  for at in 0..fact_count {
    split = `{"name":"#","facts":["#"],"key":`.replace("#", "f{at}") + key + "}"
    _ = call(api, "POST", "/tables/{id}/collections", split, 201)
  }

  id
}

// Changes the customer's zip code in each of the three ways.
fn move_customer(api: web.Client, id: Str, limit: Duration) {
  code = field(
    timed(api, "PATCH", "/tables/{id}/rows/1", `{"cells":{"zip":"N2"}}`, 409, limit),
    "confirm",
  )
  confirmed = `{"cells":{"zip":"N2"},"confirm":"#"}`.replace("#", code)
  _ = timed(api, "PATCH", "/tables/{id}/rows/1", confirmed, 200, limit)
  _ = timed(
    api,
    "PATCH",
    "/tables/{id}/collections/customers/1",
    `{"cells":{"zip":"N3"}}`,
    200,
    limit,
  )
  settlement = `{"key":{"customer":"ann"},"facts":{"zip":"N4"}}`
  _ = timed(api, "POST", "/tables/{id}/settle", settlement, 200, limit)
}

fn main() {
  server = start()
  api = sign_up()
  move_customer(api, split_orders(api, `["zip"]`, fact_count: 15), limit: 90s)
  move_customer(api, split_orders(api, `["zip","order"]`, fact_count: 2), limit: 120s)
  _ = exec.stop(server, :term, 10s)
}
