// Times the writes that give every row of the largest table records of its own, or would give it
// too many. README.md says how to run it.
import exec
import /test/driver { call, sign_up, start, timed, upload }

const row_count = 200_000
const limit = 90s

fn orders(zip: Str, city: Str) -> Text {
  "customer,zip,city,county,tax\n" + "ann,{zip},{city},Kent,5\n".repeat(row_count)
}

fn by_zip(fact: Str) -> Text {
  `{"name":"#","key":["zip"],"facts":["#"]}`.replace("#", fact)
}

fn main() {
  server = start()
  api = sign_up()
  id = upload(api, orders("N1", "Rye"))
  customers = `{"name":"customers","key":["customer"],"facts":["zip"]}`
  _ = call(api, "POST", "/tables/{id}/collections", customers, 201)
  for fact in ["city", "county", "tax"] {
    _ = call(api, "POST", "/tables/{id}/collections", by_zip(fact), 201)
  }

  // With no zip code, each row needs three records, and there's room for two.
  no_zip = `{"cells":{"zip":null}}`
  _ = timed(api, "PATCH", "/tables/{id}/collections/customers/1", no_zip, 413, limit)
  _ = call(api, "DELETE", "/tables/{id}/collections/tax", "", 204)
  _ = timed(api, "PATCH", "/tables/{id}/collections/customers/1", no_zip, 200, limit)
  _ = timed(api, "POST", "/tables/{id}/collections", by_zip("tax"), 413, limit)

  settlement = `{"key":{"customer":"ann"},"facts":{"city":"Ely"}}`
  _ = timed(api, "POST", "/tables/{id}/settle", settlement, 200, limit)
  _ = timed(api, "GET", "/tables/{id}/proposals", "", 200, limit)
  _ = timed(api, "DELETE", "/tables/{id}/collections/city", "", 204, limit)
  _ = timed(api, "POST", "/tables/{id}/collections", by_zip("city"), 201, limit)
  download = call(api, "GET", "/tables/{id}/csv", "", 200)
  if download.lines() != orders("", "Ely").lines() { panic("the join is wrong") }
  _ = exec.stop(server, :term, 10s)
}
