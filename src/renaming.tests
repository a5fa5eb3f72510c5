// Renaming a record's key, through the routes.
import tasks
import server/scenarios
import ./scenes {
  customers_and_zips, id_of, is_refusal, rows_of, send, sign_up, split_sheet, with_server,
}

const unchanged = "tea,ann,100,Rye jam,ann,100,Rye bun,bo,100,Rye egg,cy,200,Ely"

test "staff rename a record, which keeps its number and its rows" with scenarios {
  with_server(() => {
    (dev, clerk, stranger) = (sign_up("dev"), sign_up("clerk"), sign_up("stranger"))
    sheet = customers_and_zips(dev)
    _ = dev.put("{sheet}/staff/{id_of(clerk)}", "")
    base = dev.get("{sheet}/base").body
    expect send(stranger, sheet, "customers/1", `{"customer":"Ann"}`).status() == 404
    expect rows_of(dev, sheet) == unchanged

    renamed = send(clerk, sheet, "customers/1", `{"customer":"Ann"}`)
    expect renamed.status() == 200
    expect renamed.body == `{"id":1,"cells":{"customer":"Ann","zip":"100"},"row_count":2}`
    expect dev.get("{sheet}/rows/2").json_at("cells")
      == `{"item":"jam","customer":"Ann","zip":"100","city":"Rye"}`
    expect rows_of(dev, sheet) == unchanged.replace("ann", "Ann")
    expect dev.get("{sheet}/base").body == base.replace("ann", "Ann")
  })
}

test "after a rename, the new key finds the record and the old one is unknown" with scenarios {
  with_server(() => {
    dev = sign_up("dev")
    sheet = customers_and_zips(dev)
    _ = send(dev, sheet, "customers/1", `{"customer":"Ann"}`)
    expect dev.post("{sheet}/rows", `{"cells":{"item":"pie","customer":"Ann"}}`).json_at("cells")
      == `{"item":"pie","customer":"Ann","zip":"100","city":"Rye"}`
    expect dev.get("{sheet}/collections/customers/1").int_at("row_count") == 3

    added = dev.post("{sheet}/rows", `{"cells":{"item":"fig","customer":"ann","zip":"200"}}`)
    expect added.json_at("cells") == `{"item":"fig","customer":"ann","zip":"200","city":"Ely"}`
    expect dev.get("{sheet}/collections/customers").int_at("records.size") == 4
  })
}

test "a refused rename changes nothing, and nor does the current key" with scenarios {
  with_server(() => {
    dev = sign_up("dev")
    sheet = customers_and_zips(dev)
    for (cells, status, code) in [
      (`{"customer":"bo","zip":"200"}`, 409, "key_taken"),
      (`{"customer":"anna","item":"pie"}`, 400, "not_a_fact"),
      (`{"customer":"bo","city":"Ely"}`, 400, "not_a_fact"),
      (`{"customer":null,"zip":"200"}`, 409, "blank_key"),
      (`{"customer":""}`, 409, "blank_key"),
    ] {
      expect is_refusal(send(dev, sheet, "customers/1", cells), status, code)
    }

    expect send(dev, sheet, "customers/1", `{"customer":"ann"}`).status() == 200
    expect rows_of(dev, sheet) == unchanged
  })
}

test "a fact that's sent with a rename is followed as usual" with scenarios {
  with_server(() => {
    dev = sign_up("dev")
    sheet = customers_and_zips(dev)
    expect send(dev, sheet, "customers/1", `{"customer":"anna","zip":"200"}`).status() == 200
    expect rows_of(dev, sheet) == "tea,anna,200,Ely jam,anna,200,Ely bun,bo,100,Rye egg,cy,200,Ely"
    expect dev.get("{sheet}/collections/zips/4").int_at("row_count") == 1
    expect dev.get("{sheet}/collections/zips/5").int_at("row_count") == 3
  })
}

test "a key that's another collection's fact is renamed there too" with scenarios {
  with_server(() => {
    dev = sign_up("dev")
    sheet = customers_and_zips(dev)
    expect send(dev, sheet, "zips/4", `{"zip":"101"}`).body
      == `{"id":4,"cells":{"zip":"101","city":"Rye"},"row_count":3}`
    expect rows_of(dev, sheet) == unchanged.replace("100", "101")
    customers = "{sheet}/collections/customers"
    expect dev.get("{customers}/1").json_at("cells") == `{"customer":"ann","zip":"101"}`
    expect dev.get("{customers}/2").json_at("cells") == `{"customer":"bo","zip":"101"}`

    for name in each(["zips", "customers"], ["customers", "zips"]) {
      expect dev.delete("{sheet}/collections/{name}").status() == 204
      expect rows_of(dev, sheet) == unchanged.replace("100", "101")
    }
  })
}

const prices = `{"name":"prices","key":["sku","size"],"facts":["price"]}`
const products = `{"name":"products","key":["sku"],"facts":["product"]}`

test "either column of a key can be renamed, or both" with scenarios {
  with_server(() => {
    dev = sign_up("dev")
    rows = `[["1","P1","S","4"],["2","P1","S","4"],["3","P1","L","6"]]`
    sheet = split_sheet(dev, `["order","sku","size","price"]`, rows, [prices])
    expect send(dev, sheet, "prices/1", `{"size":"M"}`).status() == 200
    expect rows_of(dev, sheet) == "1,P1,M,4 2,P1,M,4 3,P1,L,6"
    expect is_refusal(send(dev, sheet, "prices/1", `{"size":"L"}`), 409, "key_taken")
    expect rows_of(dev, sheet) == "1,P1,M,4 2,P1,M,4 3,P1,L,6"
    expect send(dev, sheet, "prices/1", `{"sku":"P2","size":"L"}`).status() == 200
    expect rows_of(dev, sheet) == "1,P2,L,4 2,P2,L,4 3,P1,L,6"
  })
}

test "rows that a rename brings to another collection's key take its facts" with scenarios {
  with_server(() => {
    dev = sign_up("dev")
    rows = `[["P1","S","4","tea"],["P1","L","6","tea"],["P2","L","7","jam"]]`
    sheet = split_sheet(dev, `["sku","size","price","product"]`, rows, [prices, products])
    expect send(dev, sheet, "prices/1", `{"sku":"P2"}`).status() == 200
    expect rows_of(dev, sheet) == "P2,S,4,jam P1,L,6,tea P2,L,7,jam"
  })
}

test "other records whose key has the renamed column keep their numbers too" with scenarios {
  with_server(() => {
    dev = sign_up("dev")
    rows = `[["P1","S","4","tea"],["P1","L","6","tea"],["P1",null,"5","tea"],["P2","L","7","jam"]]`
    sheet = split_sheet(dev, `["sku","size","price","product"]`, rows, [products, prices])
    base = dev.get("{sheet}/base").body
    expect send(dev, sheet, "products/1", `{"sku":"Q1"}`).status() == 200
    expect rows_of(dev, sheet) == "Q1,S,4,tea Q1,L,6,tea Q1,,5,tea P2,L,7,jam"
    expect dev.get("{sheet}/base").body == base.replace("P1", "Q1")
    expect dev.post("{sheet}/rows", `{"cells":{"sku":"P1","size":"S"}}`).json_at("cells")
      == `{"sku":"P1","size":"S","price":null,"product":null}`
  })
}

test "a rename is refused if another record's row shares that cell as a fact" with scenarios {
  with_server(() => {
    dev = sign_up("dev")
    rows = `[["tea","bo","100","5"],["tea","ann","100","5"],["jam","ann","100","6"]]`
    sheet = split_sheet(dev, `["item","customer","zip","tax"]`, rows, [
      `{"name":"taxes","key":["item","zip"],"facts":["tax"]}`,
      `{"name":"customers","key":["customer"],"facts":["zip"]}`,
    ])

    refused = send(dev, sheet, "taxes/1", `{"zip":"101","tax":"9"}`)
    expect is_refusal(refused, 409, "affects_other_rows")
    expect rows_of(dev, sheet) == "tea,bo,100,5 tea,ann,100,5 jam,ann,100,6"

    _ = dev.delete("{sheet}/rows/3")
    expect send(dev, sheet, "taxes/1", `{"zip":"101","tax":"9"}`).status() == 200
    expect rows_of(dev, sheet) == "tea,bo,101,9 tea,ann,101,9"
  })
}

test "a record with one row can be given a blank key, and a name again" with scenarios {
  with_server(() => {
    dev = sign_up("dev")
    sheet = customers_and_zips(dev)
    for guest in [2, 3] {
      expect send(dev, sheet, "customers/{guest}", `{"customer":null}`).int_at("id") == guest
    }

    expect is_refusal(send(dev, sheet, "customers/3", `{"customer":"ann"}`), 409, "key_taken")
    expect send(dev, sheet, "customers/3", `{"customer":"bo"}`).int_at("id") == 3
    expect rows_of(dev, sheet) == "tea,ann,100,Rye jam,ann,100,Rye bun,,100,Rye egg,bo,200,Ely"
  })
}

test "a repeated rename gets its first reply, and doesn't undo a later one" with scenarios {
  with_server(() => {
    dev = sign_up("dev")
    sheet = customers_and_zips(dev)
    retrying = dev.with_header("idempotency-key", "k")
    first = send(retrying, sheet, "customers/1", `{"customer":"Ann"}`)
    expect send(dev, sheet, "customers/1", `{"customer":"anna"}`).status() == 200

    again = send(retrying, sheet, "customers/1", `{"customer":"Ann"}`)
    expect again.status() == 200 and again.body == first.body
    expect rows_of(dev, sheet) == unchanged.replace("ann", "anna")
  })
}

test "when two records are given one key at once, only one gets it" with scenarios {
  with_server(() => {
    dev = sign_up("dev")
    sheet = customers_and_zips(dev)
    statuses = simulate(only: [], () => {
      tasks.map_index(2, i => send(dev, sheet, "customers/{i + 1}", `{"customer":"di"}`).status())
    })

    expect statuses.sorted() == [200, 409]
    expect rows_of(dev, sheet)
      == unchanged.replace(if statuses[0] == 200 { "ann" } else { "bo" }, "di")
  })
}

test "whatever fails, a rename reaches all its rows or none, and is kept if acknowledged"
    with scenarios {
  with_server(() => {
    dev = sign_up("dev")
    sheet = customers_and_zips(dev)
    reply = simulate(() => send(dev, sheet, "zips/4", `{"zip":"101","city":"Diss"}`))

    scenarios.power_loss()
    scenarios.start([])
    after = rows_of(dev, sheet)
    if reply.end is :status(200) or after != unchanged {
      expect after == unchanged.replace("100,Rye", "101,Diss")
    }

    expect dev.get("{sheet}/collections/zips/4").text_at("cells.zip")
      == if after == unchanged { "100" } else { "101" }
  })
}
