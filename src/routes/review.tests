import json
import server/scenarios
import ../scenes {
  rows_of, sign_up, split_customers, split_sheet, upload, upload_orders, with_server,
}

test "a key is one or two columns, and its facts are others" with scenarios {
  with_server(() => {
    dev = sign_up("dev")
    orders = upload_orders(dev)
    for query in [
      "facts=item",
      "key=item",
      "key=item&facts=item",
      "key=item&key=item&facts=address",
      "key=item&facts=address&facts=address",
      "key=item&facts=price",
    ] {
      expect dev.get("{orders}/disagreements?{query}").status() == 400
    }
  })
}

test "a proposal shows the rows that disagree, and is gone once it's applied" with scenarios {
  with_server(() => {
    dev = sign_up("dev")
    rows = `[["ann","Elm"],["bo","Oak"],["ann","Elm St"],["bo","Oak"],["ann","Elm"]]`
    orders = upload(dev, `["customer","address"]`, rows)
    found = dev.get("{orders}/proposals")
    expect found.json_at("proposals.0.key") == `["customer"]`
    expect found.json_at("proposals.0.rows_to_settle") == `{"address":1}`
    expect found.json_at("proposals.0.disagreements.0.rows") == "[1,5]"
    expect found.json_at("proposals.0.disagreements.1.rows") == "[3]"

    _ = dev.patch("{orders}/rows/3", `{"cells":{"address":"Elm"}}`)
    expect split_customers(dev, orders).status() == 201
    expect dev.get("{orders}/proposals").int_at("proposals.size") == 0
  })
}

test "a proposal within a collection counts the rows to settle, and not the records"
    with scenarios {
  with_server(() => {
    dev = sign_up("dev")
    rows = `["ann","N1","Rye"],["bo","N1","Rye"],["cy","N1","Ryde"],["di","N2","Ely"],`.repeat(2)
    orders =
      upload(dev, `["customer","zip","city"]`, "[" + rows + `["ed","N2","Ely"],["fi","N2","Ely"]]`)
    customers = `{"name":"customers","key":["customer"],"facts":["zip","city"]}`
    expect dev.post("{orders}/collections", customers).status() == 201

    zips = `{"key":["zip"],"facts":["city"],"repeated_cells":3,"rows_to_settle":{"city":2},`
    expect dev.get("{orders}/proposals").body.contains(zips)
    settled = dev.post("{orders}/settle", `{"key":{"zip":"N1"},"facts":{"city":"Rye"}}`)
    expect settled.json_at("changed_rows") == "[3,7]"
    expect dev.post("{orders}/collections", `{"name":"zips","key":["zip"],"facts":["city"]}`)
        .status()
      == 201
  })
}

// Each of three shirts is ordered twice in each size. Only a large P1 may have a price of its own.
fn shirt_orders(large_price: Int) -> Text {
  var rows = List<flat.Row>()
  for shirt in 1..=3 {
    for size in ["S", "M", "L"] {
      price = if shirt == 1 and size == "L" { large_price } else { 10 + shirt }
      rows.push(["P{shirt}", size, "Shirt {shirt}", "{price}"])
    }
  }

  json.encode(rows + rows)
}

test "a key that fits all of a collection's facts is proposed with all but one" with scenarios {
  large_price = each(16, 11)
  with_server(() => {
    dev = sign_up("dev")
    prices = `{"name":"prices","key":["sku","size"],"facts":["product","price"]}`
    sheet =
      split_sheet(dev, `["sku","size","product","price"]`, shirt_orders(large_price), [prices])
    by_sku = `{"key":["sku"],"facts":["product"],"repeated_cells":6,"rows_to_settle":{"product":0},`
    for query in ["", "?tolerance=0", "?tolerance=11", "?tolerance=12", "?tolerance=100"] {
      found = dev.get("{sheet}/proposals{query}").body
      expect found.contains(by_sku) and found.count(`{"key":["sku"],`) == 1
    }

    before = rows_of(dev, sheet)
    products = `{"name":"products","key":["sku"],"facts":["product"]}`
    expect dev.post("{sheet}/collections", products).status() == 201
    expect rows_of(dev, sheet) == before

    // The price is now its collection's only fact.
    expect not dev.get("{sheet}/proposals").body.contains(`{"key":["sku"],`)
  })
}
