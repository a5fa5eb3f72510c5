import tasks
import server/scenarios
import /test/bodies { write_of }
import ../scenes {
  city_of_zip, confirming, customers_and_zips, is_refusal, sign_up, split_orders, split_sheet,
  upload_orders, with_server, zip_of_customer,
}

test "rows are read in pages, in the order that they came" with scenarios {
  with_server(() => {
    dev = sign_up("dev")
    orders = upload_orders(dev)
    first = dev.get("{orders}/rows?limit=4")
    expect first.int_at("rows.size") == 4
    expect first.json_at("rows.0.cells") == first.json_at("rows.1.cells")

    last = dev.get("{orders}/rows?from={first.text_at("next")}")
    expect last.json_at("rows.0")
      == `{"id":5,"cells":{"item":"pie","customer":null,"address":null}}`
    expect last.json_at("rows.1") == `{"id":6,"cells":{"item":"bun","customer":"","address":""}}`
    expect last.json_at("next") == "null"
  })
}

test "a row is edited, deleted and added, and its id isn't used again" with scenarios {
  with_server(() => {
    dev = sign_up("dev")
    orders = upload_orders(dev)
    edited = dev.patch("{orders}/rows/3", `{"cells":{"item":"ham","address":null}}`)
    expect edited.json_at("cells") == `{"item":"ham","customer":"bo","address":null}`

    expect dev.delete("{orders}/rows/6").status() == 204
    expect dev.get("{orders}/rows/6").status() == 404
    expect dev.patch("{orders}/rows/6", `{"cells":{}}`).status() == 404

    added = dev.post("{orders}/rows", `{"cells":{"item":"egg"}}`)
    expect added.status() == 201 and added.int_at("id") == 7
    expect added.json_at("cells") == `{"item":"egg","customer":null,"address":null}`
    expect dev.get(orders).int_at("row_count") == 6
  })
}

test "a write to an unknown column is refused, and names it" with scenarios {
  with_server(() => {
    dev = sign_up("dev")
    refused = dev.patch("{upload_orders(dev)}/rows/1", `{"cells":{"adress":"x"}}`)
    expect refused.status() == 400 and refused.text_at("field") == "adress"
  })
}

test "an edit of a shared fact changes nothing until it's confirmed" with scenarios {
  with_server(() => {
    dev = sign_up("dev")
    orders = split_orders(dev)
    before = dev.get("{orders}/csv").body
    moved = `{"item":"ham","address":"9 Ash"}`
    warning = dev.patch("{orders}/rows/1", write_of(moved))
    expect warning.status() == 409 and warning.json_at("affected_rows") == "[2,4]"
    expect warning.text_at("changes.0.key.customer") == "ann"
    expect warning.text_at("changes.0.before.address") == "1 Elm"
    expect warning.text_at("changes.0.after.address") == "9 Ash"
    expect dev.get("{orders}/csv").body == before

    done = dev.patch("{orders}/rows/1", confirming(warning, moved))
    expect done.status() == 200 and done.json_at("affected_rows") == "[2,4]"
    expect dev.get("{orders}/rows/2").json_at("cells")
      == `{"item":"tea","customer":"ann","address":"9 Ash"}`
  })
}

test "a fact that's shared through two collections needs confirming too" with scenarios {
  with_server(() => {
    dev = sign_up("dev")
    warning = dev.patch("{customers_and_zips(dev)}/rows/1", write_of(`{"city":"Ayr"}`))
    expect is_refusal(warning, 409, "needs_confirmation")
  })
}

test "a new row can't overwrite or blank a shared fact either" with scenarios {
  with_server(() => {
    dev = sign_up("dev")
    orders = split_orders(dev)
    blanked = `{"customer":"bo","address":null}`
    warning = dev.post("{orders}/rows", write_of(blanked))
    expect warning.status() == 409 and warning.json_at("affected_rows") == "[3]"
    expect dev.post("{orders}/rows", confirming(warning, blanked)).int_at("id") == 7
    expect dev.get("{orders}/rows/3").json_at("cells.address") == "null"
  })
}

test "a write that affects no other row needs no confirmation" with scenarios {
  with_server(() => {
    dev = sign_up("dev")
    rows = "{split_orders(dev)}/rows"
    expect dev.patch("{rows}/3", write_of(`{"address":"3 Oak"}`)).status() == 200
    expect dev.patch("{rows}/1", write_of(`{"address":"1 Elm"}`)).status() == 200
    expect dev.patch("{rows}/1", write_of(`{"customer":"bo"}`)).text_at("cells.address") == "3 Oak"
    expect dev.patch("{rows}/2", write_of(`{"customer":"cy"}`)).text_at("cells.address") == "1 Elm"
    expect dev.post(rows, write_of(`{"customer":"ann"}`)).text_at("cells.address") == "1 Elm"
    expect dev.delete("{rows}/4").status() == 204
    expect dev.get("{rows}/7").text_at("cells.address") == "1 Elm"
  })
}

test "a confirmation doesn't cover another value, or a row that came after the warning"
    with scenarios {
  with_server(() => {
    dev = sign_up("dev")
    rows = "{split_orders(dev)}/rows"
    warning = dev.patch("{rows}/1", write_of(`{"address":"9 Ash"}`))
    expect dev.patch("{rows}/1", confirming(warning, `{"address":"8 Ash"}`)).status() == 409

    _ = dev.post(rows, write_of(`{"customer":"ann"}`))
    again = dev.patch("{rows}/1", confirming(warning, `{"address":"9 Ash"}`))
    expect again.status() == 409 and again.json_at("affected_rows") == "[2,4,7]"
  })
}

// Ann has rows 1 and 2, and Bo has row 3. A customer has a zip code, which has a city.
fn nested_orders(owner: scenarios.TestClient) -> Text {
  rows = `[["tea","ann","N1","Rye"],["jam","ann","N1","Rye"],["pie","bo","N2","Ely"]]`
  split_sheet(owner, `["item","customer","zip","city"]`, rows, [zip_of_customer, city_of_zip])
}

test "a confirmed move to a zip code doesn't cover a city that it got after the warning"
    with scenarios {
  with_server(() => {
    dev = sign_up("dev")
    rows = "{nested_orders(dev)}/rows"
    move = `{"zip":"N2"}`
    warning = dev.patch("{rows}/1", write_of(move))
    expect warning.json_at("relinked_rows")
      == `[{"id":2,"before":{"zip":"N1","city":"Rye"},"after":{"zip":"N2","city":"Ely"}}]`
    expect dev.patch("{rows}/3", write_of(`{"city":"Diss"}`)).status() == 200

    before = dev.get(rows).body
    again = dev.patch("{rows}/1", confirming(warning, move))
    expect again.status() == 409 and dev.get(rows).body == before
    expect again.text_at("relinked_rows.0.after.city") == "Diss"

    // The move does nothing to an item, so this code outlasts an edit of one.
    expect dev.patch("{rows}/2", write_of(`{"item":"ham"}`)).status() == 200
    expect dev.patch("{rows}/1", confirming(again, move)).status() == 200
    expect dev.get("{rows}/2").text_at("cells.city") == "Diss"
  })
}

test "a confirmed move to a new zip code doesn't cover another city for it" with scenarios {
  with_server(() => {
    dev = sign_up("dev")
    rows = "{nested_orders(dev)}/rows"
    warning = dev.patch("{rows}/1", write_of(`{"zip":"N9","city":"Diss"}`))
    expect dev.patch("{rows}/1", confirming(warning, `{"zip":"N9","city":"Eye"}`)).status() == 409
    expect dev.get("{rows}/2").text_at("cells.city") == "Rye"
  })
}

test "a warning lists every affected row, and shows the first 20 that are relinked" with scenarios {
  with_server(() => {
    dev = sign_up("dev")
    rows = "{nested_orders(dev)}/rows"
    others = each(20, 21)
    for _ in 1..others { _ = dev.post(rows, write_of(`{"customer":"ann"}`)) }
    warning = dev.patch("{rows}/1", write_of(`{"zip":"N2"}`))
    expect warning.int_at("affected_rows.size") == others
    expect warning.int_at("relinked_rows.size") == 20
    expect warning.json_at("has_more_relinked_rows") == "{others > 20}"
  })
}

test "when two people confirm different addresses at once, one is warned again" with scenarios {
  with_server(() => {
    dev = sign_up("dev")
    rows = "{split_orders(dev)}/rows"
    moves = [`{"address":"0 Ash"}`, `{"address":"1 Ash"}`]
    warnings = moves.map(cells => dev.patch("{rows}/1", write_of(cells)))
    statuses = simulate(only: [], () => {
      tasks.map_index(2, i => dev.patch("{rows}/1", confirming(warnings[i], moves[i])).status())
    })

    expect statuses.sorted() == [200, 409]
    expect dev.get("{rows}/4").text_at("cells.address")
      == if statuses[0] == 200 { "0 Ash" } else { "1 Ash" }
  })
}

fn add_order(client: scenarios.TestClient, rows: Str, number: Int) -> scenarios.Reply {
  client.with_header("idempotency-key", "order-{number}")
    .post(rows, write_of(`{"customer":"cy","address":"5 Fir"}`))
}

test "whatever fails, an acknowledged row is kept and a retry doesn't add it twice" with scenarios {
  with_server(() => {
    dev = sign_up("dev")
    rows = "{split_orders(dev)}/rows"
    for reply in simulate(() => tasks.map_index(2, i => add_order(dev, rows, i))) {
      if reply.end is :status(201) {
        expect dev.get("{rows}/{reply.int_at("id")}").json_at("cells") == reply.json_at("cells")
      }
    }

    for i in 0..2 { expect add_order(dev, rows, i).status() == 201 }
    expect dev.get(rows).int_at("rows.size") == 8
  })
}

test "when a city is edited as a move to it is confirmed, only one of the two gets through"
    with scenarios {
  with_server(() => {
    dev = sign_up("dev")
    rows = "{nested_orders(dev)}/rows"
    move = confirming(dev.patch("{rows}/1", write_of(`{"zip":"N2"}`)), `{"zip":"N2"}`)
    statuses = simulate(
      only: [],
      () => tasks.all(
        () => dev.patch("{rows}/1", move).status(),
        () => dev.patch("{rows}/3", write_of(`{"city":"Diss"}`)).status(),
      ),
    )

    expect statuses is (200, 409) | (409, 200)
    expect [1, 2, 3].map(row => dev.get("{rows}/{row}").text_at("cells.city")).join(" ")
      == if statuses.0 == 200 { "Ely Ely Ely" } else { "Rye Rye Diss" }
  })
}

test "whatever fails, a confirmed move reaches all its rows or none, and is kept if acknowledged"
    with scenarios {
  with_server(() => {
    dev = sign_up("dev")
    orders = nested_orders(dev)
    before = dev.get("{orders}/csv").body
    move = confirming(dev.patch("{orders}/rows/1", write_of(`{"zip":"N2"}`)), `{"zip":"N2"}`)
    reply = simulate(() => dev.patch("{orders}/rows/1", move))

    scenarios.power_loss()
    scenarios.start([])
    after = dev.get("{orders}/csv").body
    if reply.end is :status(200) or after != before {
      expect after == before.replace("N1,Rye", "N2,Ely")
    }

    expect dev.get("{orders}/collections/zips").int_at("records.size")
      == if after == before { 2 } else { 1 }
  })
}
