import json
import server/scenarios
import ../scenes {
  is_refusal, rows_of, sign_up, split_customers, split_orders, split_sheet, upload, upload_orders,
  with_server,
}

test "a key is one or two columns, and its facts are others" with scenarios {
  with_server(() => {
    dev = sign_up("dev")
    orders = upload_orders(dev)
    for query in [
      "facts=item",
      "key=item",
      "key=item&facts=item",
      "key=item&key=item&facts=address",
      "key=item&facts=address&facts=address",
      "key=item&facts=price",
    ] {
      expect dev.get("{orders}/disagreements?{query}").status() == 400
    }
  })
}

test "settling a key changes the rows that disagree, and lets the split through" with scenarios {
  with_server(() => {
    dev = sign_up("dev")
    orders = upload_orders(dev)
    _ = dev.patch("{orders}/rows/4", `{"cells":{"address":"9 Ash"}}`)
    before = dev.get("{orders}/csv").body
    settled = dev.post("{orders}/settle", `{"key":{"customer":"ann"},"facts":{"address":"9 Ash"}}`)
    expect settled.json_at("changed_rows") == "[1,2]"
    expect dev.get("{orders}/csv").body == before.replace("1 Elm", "9 Ash")
    expect split_customers(dev, orders).status() == 201
  })
}

test "settling never reaches a row with another key" with scenarios {
  with_server(() => {
    dev = sign_up("dev")
    orders = split_orders(dev)
    before = dev.get("{orders}/csv").body
    jam = `{"key":{"item":"jam"},"facts":{"address":"9 Ash"}}`
    expect is_refusal(dev.post("{orders}/settle", jam), 409, "affects_other_rows")
    expect is_refusal(dev.post("{orders}/settle", jam.replace("jam", "ham")), 409, "no_such_key")
    expect dev.get("{orders}/csv").body == before
  })
}

fn settle_rye(owner: scenarios.TestClient, sheet: Str, zip: Str) -> scenarios.Reply {
  owner.post("{sheet}/settle", `{"key":{"city":"Rye"},"facts":{"zip":"#"}}`.replace("#", zip))
}

test "a city can't be settled to another city's zip code" with scenarios {
  with_server(() => {
    dev = sign_up("dev")
    sheet = split_sheet(
      dev,
      `["item","zip","city"]`,
      `[["tea","100","Rye"],["jam","100","Rye"],["bun","101","Rye"],["egg","200","Ely"]]`,
      [`{"name":"zips","key":["zip"],"facts":["city"]}`],
    )
    expect is_refusal(settle_rye(dev, sheet, "200"), 409, "changes_key")
    expect rows_of(dev, sheet) == "tea,100,Rye jam,100,Rye bun,101,Rye egg,200,Ely"
    expect settle_rye(dev, sheet, "100").json_at("changed_rows") == "[3]"

    // That holds for a key whose rows already agree, too.
    expect is_refusal(settle_rye(dev, sheet, "200"), 409, "changes_key")
    expect settle_rye(dev, sheet, "300").status() == 200
    expect rows_of(dev, sheet) == "tea,300,Rye jam,300,Rye bun,300,Rye egg,200,Ely"
  })
}

test "a proposal shows the rows that disagree, and is gone once it's applied" with scenarios {
  with_server(() => {
    dev = sign_up("dev")
    rows = `[["ann","Elm"],["bo","Oak"],["ann","Elm St"],["bo","Oak"],["ann","Elm"]]`
    orders = upload(dev, `["customer","address"]`, rows)
    found = dev.get("{orders}/proposals")
    expect found.json_at("proposals.0.key") == `["customer"]`
    expect found.json_at("proposals.0.rows_to_settle") == `{"address":1}`
    expect found.json_at("proposals.0.disagreements.0.rows") == "[1,5]"
    expect found.json_at("proposals.0.disagreements.1.rows") == "[3]"

    _ = dev.patch("{orders}/rows/3", `{"cells":{"address":"Elm"}}`)
    expect split_customers(dev, orders).status() == 201
    expect dev.get("{orders}/proposals").int_at("proposals.size") == 0
  })
}

test "a proposal within a collection counts the rows to settle, and not the records"
    with scenarios {
  with_server(() => {
    dev = sign_up("dev")
    rows = `["ann","N1","Rye"],["bo","N1","Rye"],["cy","N1","Ryde"],["di","N2","Ely"],`.repeat(2)
    orders =
      upload(dev, `["customer","zip","city"]`, "[" + rows + `["ed","N2","Ely"],["fi","N2","Ely"]]`)
    customers = `{"name":"customers","key":["customer"],"facts":["zip","city"]}`
    expect dev.post("{orders}/collections", customers).status() == 201

    zips = `{"key":["zip"],"facts":["city"],"repeated_cells":3,"rows_to_settle":{"city":2},`
    expect dev.get("{orders}/proposals").body.contains(zips)
    settled = dev.post("{orders}/settle", `{"key":{"zip":"N1"},"facts":{"city":"Rye"}}`)
    expect settled.json_at("changed_rows") == "[3,7]"
    expect dev.post("{orders}/collections", `{"name":"zips","key":["zip"],"facts":["city"]}`)
        .status()
      == 201
  })
}

// Each of three shirts is ordered twice in each size. Only a large P1 may have a price of its own.
fn shirt_orders(large_price: Int) -> Text {
  var rows = List<flat.Row>()
  for shirt in 1..=3 {
    for size in ["S", "M", "L"] {
      price = if shirt == 1 and size == "L" { large_price } else { 10 + shirt }
      rows.push(["P{shirt}", size, "Shirt {shirt}", "{price}"])
    }
  }

  json.encode(rows + rows)
}

test "a key that fits all of a collection's facts is proposed with all but one" with scenarios {
  large_price = each(16, 11)
  with_server(() => {
    dev = sign_up("dev")
    prices = `{"name":"prices","key":["sku","size"],"facts":["product","price"]}`
    sheet =
      split_sheet(dev, `["sku","size","product","price"]`, shirt_orders(large_price), [prices])
    by_sku = `{"key":["sku"],"facts":["product"],"repeated_cells":6,"rows_to_settle":{"product":0},`
    for query in ["", "?tolerance=0", "?tolerance=11", "?tolerance=12", "?tolerance=100"] {
      found = dev.get("{sheet}/proposals{query}").body
      expect found.contains(by_sku) and found.count(`{"key":["sku"],`) == 1
    }

    before = rows_of(dev, sheet)
    products = `{"name":"products","key":["sku"],"facts":["product"]}`
    expect dev.post("{sheet}/collections", products).status() == 201
    expect rows_of(dev, sheet) == before

    // The price is now its collection's only fact.
    expect not dev.get("{sheet}/proposals").body.contains(`{"key":["sku"],`)
  })
}

test "settling doesn't give a row the facts of a key that it never ends up with" with scenarios {
  with_server(() => {
    dev = sign_up("dev")
    orders = split_sheet(
      dev,
      `["customer","zip","size","band","item","price"]`,
      """
        [["ann", "N1", "S", "near", "tea", "1"],
         ["ann", "N1", "L", "near", "jam", "2"],
         ["bo", "N2", "L", "far", "jam", "9"]]
        """,
      [
        `{"name":"customers","key":["customer"],"facts":["zip"]}`,
        `{"name":"bands","key":["zip","size"],"facts":["band"]}`,
        `{"name":"prices","key":["band","item"],"facts":["price"]}`,
      ],
    )

    // With its new zip code and its old size, row 2 would be in Bo's band.
    settlement = `{"key":{"customer":"ann"},"facts":{"zip":"N2","size":"S"}}`
    expect dev.post("{orders}/settle", settlement).json_at("changed_rows") == "[1,2]"
    expect dev.get("{orders}/rows/2").json_at("cells")
      == `{"customer":"ann","zip":"N2","size":"S","band":"near","item":"jam","price":"2"}`
  })
}
