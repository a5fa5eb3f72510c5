import server/scenarios
import ../scenes { sign_up, upload_orders, with_server }

test "rows are read in pages, in the order that they came" with scenarios {
  with_server(() => {
    dev = sign_up("dev")
    orders = upload_orders(dev)
    first = dev.get("{orders}/rows?limit=4")
    expect first.int_at("rows.size") == 4
    expect first.json_at("rows.0.cells") == first.json_at("rows.1.cells")

    last = dev.get("{orders}/rows?from={first.text_at("next")}")
    expect last.json_at("rows.0")
      == `{"id":5,"cells":{"item":"pie","customer":null,"address":null}}`
    expect last.json_at("rows.1") == `{"id":6,"cells":{"item":"bun","customer":"","address":""}}`
    expect last.json_at("next") == "null"
  })
}

test "a row is edited, deleted and added, and its id isn't used again" with scenarios {
  with_server(() => {
    dev = sign_up("dev")
    orders = upload_orders(dev)
    edited = dev.patch("{orders}/rows/3", `{"cells":{"item":"ham","address":null}}`)
    expect edited.json_at("cells") == `{"item":"ham","customer":"bo","address":null}`

    expect dev.delete("{orders}/rows/6").status() == 204
    expect dev.get("{orders}/rows/6").status() == 404
    expect dev.patch("{orders}/rows/6", `{"cells":{}}`).status() == 404

    added = dev.post("{orders}/rows", `{"cells":{"item":"egg"}}`)
    expect added.status() == 201 and added.int_at("id") == 7
    expect added.json_at("cells") == `{"item":"egg","customer":null,"address":null}`
    expect dev.get(orders).int_at("row_count") == 6
  })
}

test "a write to an unknown column is refused, and names it" with scenarios {
  with_server(() => {
    dev = sign_up("dev")
    refused = dev.patch("{upload_orders(dev)}/rows/1", `{"cells":{"adress":"x"}}`)
    expect refused.status() == 400 and refused.text_at("field") == "adress"
  })
}
