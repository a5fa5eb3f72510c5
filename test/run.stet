// Takes the largest table that's allowed through the built server, from its upload to its deletion.
import exec
import json
import unix
import ./driver { call, field, sign_up, start, upload }

const row_count = 200_000

// 20 columns of 8 bytes. c0 is a customer, who has c1 to c9, and c1 is a zip code, which has c2
// and c3.
// Every row but the last has the same zip code, until customer 0 moves.
fn orders(moved_to: Int) -> Text {
  var file = List.filled_by(20, column => "c{column}").join(",") + "\n"
  for row in 1..row_count {
    file.add(
      line(row, customer: row % 5_000, zip: if row % 5_000 == 0 { moved_to } else { 1 }, city: 0)
    )
  }

  file + line(row_count, customer: 5_000, zip: 9, city: 1)
}

fn line(row: Int, customer: Int, zip: Int, city: Int) -> Text {
  customer.zero_pad(8)
    + cell(zip)
    + cell(city).repeat(2)
    + cell(customer).repeat(6)
    + cell(row).repeat(10)
    + "\n"
}

fn cell(number: Int) -> Text { "," + number.zero_pad(8) }

fn main() {
  var server = start()
  api = sign_up()
  id = upload(api, orders(moved_to: 1))

  proposals = json.parse(call(api, "GET", "/tables/{id}/proposals", "", 200))
  best = proposals.at("proposals").item(0)
  if best.at("key").item(0).text() != "c0" { panic("the customers weren't proposed first") }
  customers = `{"name":"customers","key":["c0"],"facts":` + best.at("facts").json().text() + "}"
  _ = call(api, "POST", "/tables/{id}/collections", customers, 201)
  _ = call(
    api,
    "POST",
    "/tables/{id}/collections",
    `{"name":"zips","key":["c1"],"facts":["c2","c3"]}`,
    201,
  )

  // One more byte in a fact counts on every row that shows it.
  _ = call(api, "PATCH", "/tables/{id}/rows/1", `{"cells":{"c2":"nine long"}}`, 413)
  _ = call(api, "POST", "/tables/{id}/rows", `{"cells":{}}`, 413)
  warning = call(api, "PATCH", "/tables/{id}/rows/1", `{"cells":{"c2":"x"}}`, 409)
  if not field(warning, "message").contains("199,998 other rows") { panic("the warning is wrong") }

  // Once c3 follows c2, that write relinks every one of those rows.
  cities = `{"name":"cities","key":["c2"],"facts":["c3"]}`
  _ = call(api, "POST", "/tables/{id}/collections", cities, 201)
  relinking = call(api, "PATCH", "/tables/{id}/rows/1", `{"cells":{"c2":"00000001"}}`, 409)
  if not relinking.contains(`"after":{"c2":"00000001","c3":"00000001"}`) {
    panic("the warning doesn't show what follows")
  }

  _ = call(
    api,
    "POST",
    "/tables/{id}/settle",
    `{"key":{"c0":"00000000"},"facts":{"c1":"00000002"}}`,
    200,
  )

  // All of that is really on the disk.
  _ = exec.stop(server, :kill, 0s)
  server = start()
  expected = orders(moved_to: 2)
  if call(api, "GET", "/tables/{id}/csv", "", 200) != expected { panic("the join is wrong") }

  _ = call(api, "DELETE", "/tables/{id}/collections/customers", "", 204)
  if call(api, "GET", "/tables/{id}/csv", "", 200) != expected { panic("the undo lost something") }
  _ = call(api, "DELETE", "/tables/{id}", "", 204)

  // On Windows, :term is a kill.
  stopped = exec.stop(server, :term, 10s)
  if stopped is not :exited(0) and Process.system() is not :windows {
    panic("the server didn't stop cleanly")
  }
}
