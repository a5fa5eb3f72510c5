// Times the renames that reach every row of the largest table, and the most other records.
// README.md says how to run it.
import exec
import web
import /test/driver { call, sign_up, start, timed }
import ./orders { SharedRecord, row_count, split_orders }

// Every order has the same zip code and city.
const rye = SharedRecord { name: "zips", key: ("zip", "N1"), fact: ("city", "Rye") }

fn rename_zip(api: web.Client, id: Str, limit: Duration) {
  renamed = `{"cells":{"zip":"N2","city":"Ely"}}`
  _ = timed(api, "PATCH", "/tables/{id}/collections/zips/1", renamed, 200, limit)
  if call(api, "GET", "/tables/{id}/csv", "", 200).count(",N2,Ely,") != row_count {
    panic("the rename missed a row")
  }
}

fn main() {
  server = start()
  api = sign_up()
  rename_zip(api, split_orders(api, rye, `["zip"]`, fact_count: 15), limit: 90s)
  rename_zip(api, split_orders(api, rye, `["zip","order"]`, fact_count: 2), limit: 120s)
  rename_zip(api, split_orders(api, rye, `["city","order"]`, fact_count: 2), limit: 120s)

  // Here the zip code is a fact of 200,000 records.
  id = split_orders(api, rye, `["zip"]`, fact_count: 1)
  orders = `{"name":"orders","key":["order"],"facts":["zip"]}`
  _ = call(api, "POST", "/tables/{id}/collections", orders, 201)
  rename_zip(api, id, limit: 90s)
  _ = exec.stop(server, :term, 10s)
}
