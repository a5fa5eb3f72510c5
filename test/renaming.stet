// Renames products of 200,000-row sheets through the built server.
import exec
import json
import web
import ./bodies { write_of }
import ./driver { call, sign_up, start, timed, upload }

const row_count = 200_000

// The first product has the SKU `first`, and the others have P1, P2 and so on.
fn orders(sku_count: Int, first: Str) -> Text {
  var file = "order,sku,product\n"
  for order in 0..row_count {
    product = order % sku_count
    file.add("{order},{if product == 0 { first } else { "P{product}" }},thing {product}\n")
  }

  file
}

fn split_orders(api: web.Client, sku_count: Int) -> Text {
  id = upload(api, orders(sku_count, first: "P0"))
  products = `{"name":"products","key":["sku"],"facts":["product"]}`
  _ = call(api, "POST", "/tables/{id}/collections", products, 201)
  id
}

fn rename_first(api: web.Client, id: Str, sku: Str, status: u16, limit: Duration) {
  cells = write_of(`{"sku":"#"}`.replace("#", sku))
  _ = timed(api, "PATCH", "/tables/{id}/collections/products/1", cells, status, limit)
}

fn expect_rows(api: web.Client, id: Str, expected: Str) {
  if call(api, "GET", "/tables/{id}/csv", "", 200).lines() != expected.lines() {
    panic("the rows are wrong")
  }
}

fn main() {
  var server = start()
  api = sign_up()
  id = split_orders(api, sku_count: 100)
  records = call(api, "GET", "/tables/{id}/collections/products?limit=1000", "", 200)
  if json.parse(records).at("records").items().count() != 100 { panic("the split is wrong") }
  rename_first(api, id, "Q0", 200, limit: 10s)

  // On every row, this key would come to 200 GB.
  all_one = split_orders(api, sku_count: 1)
  rename_first(api, all_one, "Q".repeat(1_000_000), 413, limit: 10s)
  rename_first(api, all_one, "Q0", 200, limit: 30s)

  _ = exec.stop(server, :kill, 0s)
  server = start()
  expect_rows(api, id, orders(sku_count: 100, first: "Q0"))
  expect_rows(api, all_one, orders(sku_count: 1, first: "Q0"))
  if call(api, "GET", "/tables/{id}/collections/products?limit=1000", "", 200)
      != records.replace("P0", "Q0") {
    panic("the records are wrong")
  }

  _ = exec.stop(server, :term, 10s)
}
