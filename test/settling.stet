// Settles sheets of 200,000 rows in bulk, through the built server.
import exec
import json
import web
import ./bodies { with_confirm }
import ./driver { call, field, sign_up, start, timed, upload }

const limit = 10s

// 25,000 customers have 8 orders each. Every fifth has the typo in one of them.
fn orders(typo: Str) -> Text {
  var file = "order,customer,address\n"
  for row in 0..200_000 {
    customer = row % 25_000
    is_mistyped = customer % 5 == 0 and row / 25_000 == customer % 8
    file.add("{row},c{customer},{customer} Elm St{if is_mistyped { typo } else { "" }}\n")
  }

  file
}

const asked = `{"key":["customer"],"facts":["address"]}`
const counts = `{"keys_settled":5000,"keys_left":0,"rows_changed":5000,"cells_changed":5000`

// Reads all the pages, and returns their code.
fn preview(api: web.Client, id: Str) -> Text {
  var from = "", codes = Set<Text>()
  for number in 1..=5 {
    reply = timed(
      api,
      "POST",
      "/tables/{id}/settlements/preview?limit=1000&from={from}",
      asked,
      200,
      limit,
    )
    page = json.parse(reply)
    if not reply.starts_with(counts + ",") { panic("the preview's counts are wrong") }
    if page.at("entries").items().count() != 1_000 { panic("the page isn't full") }
    if (page.at("next").opt_text() is none) != (number == 5) { panic("there aren't five pages") }
    from = page.at("next").opt_text() else ""
    codes.add(field(reply, "confirm"))
  }

  [code] = codes.keys() else panic("the pages have different codes")
  code
}

// Each of 100,000 keys would change a record that half of the table shows.
fn refuse_every_key(api: web.Client) {
  pairs = List.filled_by(100_000, customer => "{customer},N1,Rye\n{customer},N2,\n")
  id = upload(api, "customer,zip,address\n" + pairs.join(""))
  zips = `{"name":"zips","key":["zip"],"facts":["address"]}`
  _ = call(api, "POST", "/tables/{id}/collections", zips, 201)
  reply = timed(api, "POST", "/tables/{id}/settlements/preview", asked, 200, limit)
  if not reply.starts_with(`{"keys_settled":0,"keys_left":100000,`) { panic("a key was settled") }
}

// Each of 100,000 keys has two rows, which fill in each other's blanks to make the largest table.
fn change_every_row(api: web.Client) {
  facts = List.filled_by(19, at => "f{at}")
  header = "customer," + facts.join(",") + "\n"
  var file = copy header, expected = copy header
  for customer in 0..100_000 {
    (key, cell) = (customer.zero_pad(8), "," + customer.zero_pad(8))
    file.add("{key}{cell.repeat(10)}{",".repeat(9)}\n{key}{",".repeat(10)}{cell.repeat(9)}\n")
    expected.add("{key}{cell.repeat(19)}\n".repeat(2))
  }

  id = upload(api, file)
  request = `{"key":["customer"],"facts":` + json.encode(facts) + "}"
  code = field(call(api, "POST", "/tables/{id}/settlements/preview", request, 200), "confirm")
  _ = call(api, "POST", "/tables/{id}/settlements", with_confirm(request, code), 200)
  if call(api, "GET", "/tables/{id}/csv", "", 200).lines() != expected.lines() {
    panic("a blank wasn't filled in")
  }
}

fn main() {
  var server = start()
  api = sign_up()
  id = upload(api, orders(typo: "t"))
  confirmed = with_confirm(asked, preview(api, id))
  applied = timed(api, "POST", "/tables/{id}/settlements", confirmed, 200, limit)
  if applied != counts + "}" { panic("the counts are wrong") }

  _ = exec.stop(server, :kill, 0s)
  server = start()
  if call(api, "GET", "/tables/{id}/csv", "", 200).lines() != orders(typo: "").lines() {
    panic("the wrong cells changed")
  }

  customers = `{"name":"customers","key":["customer"],"facts":["address"]}`
  split = json.parse(call(api, "POST", "/tables/{id}/collections", customers, 201))
  if split.at("record_count").int() != 25_000 { panic("the split has the wrong records") }

  refuse_every_key(api)
  change_every_row(api)
  _ = exec.stop(server, :term, 10s)
}
