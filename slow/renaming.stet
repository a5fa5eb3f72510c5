// Times the renames that reach every row of the largest table, and the most other records.
// README.md says how to run it.
import exec
import web
import /test/driver { call, sign_up, start, timed, upload }

const row_count = 200_000

// Every order has the same zip code and city. Each of the other facts has a collection, by `key`.
fn split_orders(api: web.Client, key: Str, fact_count: Size) -> Text {
  var file = "order,zip,city," + List.filled_by(fact_count, at => "f{at}").join(",") + "\n"
  for row in 0..row_count { file.add("{row},N1,Rye" + ",x".repeat(fact_count) + "\n") }
  id = upload(api, file)

  zips = `{"name":"zips","key":["zip"],"facts":["city"]}`
  _ = call(api, "POST", "/tables/{id}/collections", zips, 201)
  for at in 0..fact_count {
    split = `{"name":"#","facts":["#"],"key":`.replace("#", "f{at}") + key + "}"
    _ = call(api, "POST", "/tables/{id}/collections", split, 201)
  }

  id
}

fn rename_zip(api: web.Client, id: Str, limit: Duration) {
  renamed = `{"cells":{"zip":"N2","city":"Ely"}}`
  _ = timed(api, "PATCH", "/tables/{id}/collections/zips/1", renamed, 200, limit)
  if call(api, "GET", "/tables/{id}/csv", "", 200).count(",N2,Ely,") != row_count {
    panic("the rename missed a row")
  }
}

fn main() {
  server = start()
  api = sign_up()
  rename_zip(api, split_orders(api, `["zip"]`, fact_count: 15), limit: 90s)
  rename_zip(api, split_orders(api, `["zip","order"]`, fact_count: 2), limit: 120s)
  rename_zip(api, split_orders(api, `["city","order"]`, fact_count: 2), limit: 120s)

  // Here the zip code is a fact of 200,000 records.
  id = split_orders(api, `["zip"]`, fact_count: 1)
  orders = `{"name":"orders","key":["order"],"facts":["zip"]}`
  _ = call(api, "POST", "/tables/{id}/collections", orders, 201)
  rename_zip(api, id, limit: 90s)
  _ = exec.stop(server, :term, 10s)
}
