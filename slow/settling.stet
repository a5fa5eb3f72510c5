// Times the bulk settlements that change nearly every cell of the largest table, which also take
// the most memory. README.md says how to run it.
import exec
import json
import web
import /test/driver { call, field, sign_up, start, timed, upload }

const row_count = 200_000
const facts = List.filled_by(19, at => "f{at}")

// One customer has every order, and its facts have `versions` different values.
fn orders(versions: Int) -> Text {
  var file = "customer," + facts.join(",") + "\n"
  for row in 0..row_count {
    file.add("00000000" + ",{(row % versions).zero_pad(8)}".repeat(facts.size) + "\n")
  }

  file
}

// Chooses a new value for each of these facts.
fn settle(api: web.Client, id: Str, chosen: [Text], limit: Duration) {
  cells = Map<Text, Text>.of_pairs(chosen.map(fact => (fact, "the same")))
  terms = `"key":["customer"],"facts":#,"choices":[{"key":{"customer":"00000000"},"facts":@}]`
    .replace("#", json.encode(chosen))
    .replace("@", json.encode(cells))
  preview = timed(api, "POST", "/tables/{id}/settlements/preview", "\{{terms}}", 200, limit)
  confirmed = "\{{terms},\"confirm\":\"{field(preview, "confirm")}\"}"
  _ = timed(api, "POST", "/tables/{id}/settlements", confirmed, 200, limit)
}

fn main() {
  server = start()
  api = sign_up()

  // No two changes are alike, so the preview lists 3.8 million.
  settle(api, upload(api, orders(versions: row_count)), facts, limit: 30s)

  // Sixteen collections follow the first fact.
  id = upload(api, orders(versions: 50))
  for fact in facts[1..17] {
    split = `{"name":"#","key":["f0"],"facts":["#"]}`.replace("#", fact)
    _ = call(api, "POST", "/tables/{id}/collections", split, 201)
  }

  settle(api, id, facts[..1], limit: 120s)
  _ = exec.stop(server, :term, 10s)
}
