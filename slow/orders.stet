// The largest table of orders, for the scripts that move all its rows to other records.
import web
import /test/driver { call, upload }

pub const row_count = 200_000

// The collection `name`, with the one record that every order has. `key` and `fact` are each a
// column's name and its cell.
pub data SharedRecord { name: Str, key: (Str, Str), fact: (Str, Str) }

// Uploads the orders, and splits out their shared record. Each of `fact_count` more columns then
// gets a collection by `key`. Returns the table's id.
pub fn split_orders(api: web.Client, shared: SharedRecord, key: Str, fact_count: Size) -> Text {
  facts = List.filled_by(fact_count, at => "f{at}")
  var file = "order,{shared.key.0},{shared.fact.0},{facts.join(",")}\n"
  for row in 0..row_count {
    file.add("{row},{shared.key.1},{shared.fact.1}{",x".repeat(fact_count)}\n")
  }

  id = upload(api, file)
  split(api, id, shared.name, "[\"{shared.key.0}\"]", shared.fact.0)
  for fact in facts { split(api, id, fact, key, fact) }
  id
}

fn split(api: web.Client, id: Str, name: Str, key: Str, fact: Str) {
  body = "\{\"name\":\"{name}\",\"key\":{key},\"facts\":[\"{fact}\"]}"
  _ = call(api, "POST", "/tables/{id}/collections", body, 201)
}
