// Times the writes that relink every row of the largest table, with the most collections and then
// with many records. Everyone else's writes wait for these. README.md says how to run it.
import exec
import web
import /test/bodies { with_confirm }
import /test/driver { field, sign_up, start, timed }
import ./orders { SharedRecord, split_orders }

// One customer has every order.
const ann = SharedRecord { name: "customers", key: ("customer", "ann"), fact: ("zip", "N1") }

// Changes the customer's zip code in each of the three ways.
fn move_customer(api: web.Client, id: Str, limit: Duration) {
  move = `{"cells":{"zip":"N2"}}`
  code = field(timed(api, "PATCH", "/tables/{id}/rows/1", move, 409, limit), "confirm")
  _ = timed(api, "PATCH", "/tables/{id}/rows/1", with_confirm(move, code), 200, limit)
  _ = timed(
    api,
    "PATCH",
    "/tables/{id}/collections/customers/1",
    `{"cells":{"zip":"N3"}}`,
    200,
    limit,
  )
  settlement = `{"key":{"customer":"ann"},"facts":{"zip":"N4"}}`
  _ = timed(api, "POST", "/tables/{id}/settle", settlement, 200, limit)
}

fn main() {
  server = start()
  api = sign_up()
  move_customer(api, split_orders(api, ann, `["zip"]`, fact_count: 15), limit: 90s)
  move_customer(api, split_orders(api, ann, `["zip","order"]`, fact_count: 2), limit: 120s)
  _ = exec.stop(server, :term, 10s)
}
