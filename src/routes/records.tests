import json
import server/scenarios
import ../flat
import ../scenes {
  customers_and_zips, is_refusal, rows_of, send, sign_up, split_customers, split_orders,
  split_sheet, upload_orders, with_server, zipless_orders,
}

test "a split creates endpoints, which a client can join to get the flat rows" with scenarios {
  with_server(() => {
    dev = sign_up("dev")
    orders = upload_orders(dev)
    flat = dev.get("{orders}/rows")
    expect dev.get("{orders}/collections/customers").status() == 404

    customers = split_customers(dev, orders).text_at("path")
    expect dev.get("{orders}/collections").json_at("base_columns") == `["item","customer"]`
    expect dev.get(customers).int_at("records.size") == 4

    base = dev.get("{orders}/base")
    expect base.int_at("rows.size") == 6 and not base.contains("address")
    for at in 0..6 {
      cells = "rows.{at}.cells"
      record = dev.get("{customers}/{base.int_at("rows.{at}.links.customers")}")
      expect base.json_at("{cells}.item") == flat.json_at("{cells}.item")
      expect base.json_at("{cells}.customer") == flat.json_at("{cells}.customer")
      expect record.json_at("cells.customer") == flat.json_at("{cells}.customer")
      expect record.json_at("cells.address") == flat.json_at("{cells}.address")
    }
  })
}

test "a record's facts can be edited, and all its rows show that" with scenarios {
  with_server(() => {
    dev = sign_up("dev")
    orders = split_orders(dev)
    ann = "{orders}/collections/customers/1"
    edited = dev.patch(ann, `{"cells":{"customer":"ann","address":"9 Ash"}}`)
    expect edited.body == `{"id":1,"cells":{"customer":"ann","address":"9 Ash"},"row_count":3}`
    expect dev.get("{orders}/rows/4").text_at("cells.address") == "9 Ash"

    expect is_refusal(dev.patch(ann, `{"cells":{"customer":"bo"}}`), 409, "key_taken")
    expect is_refusal(dev.patch(ann, `{"cells":{"item":"ham"}}`), 400, "not_a_fact")
    expect dev.patch("{orders}/collections/customers/9", `{"cells":{}}`).status() == 404
  })
}

fn all_records(client: scenarios.TestClient, sheet: Str) -> List<Text> {
  ["csv", "base", "collections/customers", "collections/zips"].map(
    list => client.get("{sheet}/{list}").body
  )
}

test "an edit that would give a new zip code two cities is refused, and shows them" with scenarios {
  cells = each(`{"zip":"300"}`, `{"zip":"300","customer":"anna"}`)
  first_city = each(`"Rye"`, "null")
  with_server(() => {
    dev = sign_up("dev")
    sheet = zipless_orders(dev)
    _ = dev.patch("{sheet}/rows/1", `{"cells":{"city":#}}`.replace("#", first_city))
    before = all_records(dev, sheet)

    refused = send(dev, sheet, "customers/1", cells)
    expect is_refusal(refused, 409, "contradicted")
    expect refused.json_at("disagreements")
      == `[{"key":{"zip":"300"},"facts":{"city":#},"rows":[1]},`.replace("#", first_city)
        + `{"key":{"zip":"300"},"facts":{"city":"Ely"},"rows":[2]}]`
    expect all_records(dev, sheet) == before
  })
}

test "rows that agree may come to a new zip code, and any may come to a known one" with scenarios {
  with_server(() => {
    dev = sign_up("dev")
    (agreeing, differing) = (zipless_orders(dev), zipless_orders(dev))
    _ = dev.patch("{agreeing}/rows/2", `{"cells":{"city":"Rye"}}`)
    expect send(dev, agreeing, "customers/1", `{"zip":"300"}`).status() == 200
    expect rows_of(dev, agreeing) == "tea,ann,300,Rye jam,ann,300,Rye egg,cy,200,Hull"

    expect send(dev, differing, "customers/1", `{"zip":"200"}`).status() == 200
    expect rows_of(dev, differing) == "tea,ann,200,Hull jam,ann,200,Hull egg,cy,200,Hull"
  })
}

test "an unknown column is named, and an edit or a settlement may change nothing" with scenarios {
  with_server(() => {
    dev = sign_up("dev")
    sheet = customers_and_zips(dev)
    before = rows_of(dev, sheet)
    unknown = send(dev, sheet, "customers/1", `{"customer":"anna","colour":"red"}`)
    expect is_refusal(unknown, 400, "bad_request") and unknown.text_at("field") == "colour"

    empty = send(dev, sheet, "customers/1", `{}`)
    expect empty.status() == 200
    expect empty.body == `{"id":1,"cells":{"customer":"ann","zip":"100"},"row_count":2}`

    settled = dev.post("{sheet}/settle", `{"key":{"customer":"ann"},"facts":{"zip":"100"}}`)
    expect settled.status() == 200 and settled.json_at("changed_rows") == "[]"
    expect rows_of(dev, sheet) == before
  })
}

test "a rename and a settlement each say which row would affect others, and how" with scenarios {
  with_server(() => {
    dev = sign_up("dev")
    rows = `[["tea","ann","100","1"],["jam","ann","100","2"]]`
    sheet = split_sheet(dev, `["item","customer","zip","tax"]`, rows, [
      `{"name":"customers","key":["customer"],"facts":["zip"]}`,
      `{"name":"taxes","key":["item","zip"],"facts":["tax"]}`,
    ])

    renamed = send(dev, sheet, "taxes/2", `{"zip":"101"}`)
    expect is_refusal(renamed, 409, "affects_other_rows")
    expect renamed.text_at("message").starts_with("Row 1 has part of that key")

    settled = dev.post("{sheet}/settle", `{"key":{"item":"tea"},"facts":{"zip":"101"}}`)
    expect is_refusal(settled, 409, "affects_other_rows")
    expect settled.text_at("message").starts_with("Row 1 shares one of those facts")
    expect rows_of(dev, sheet) == "tea,ann,100,1 jam,ann,100,2"
  })
}

test "a refused edit shows the first 20 versions, from each collection in turn" with scenarios {
  with_server(() => {
    dev = sign_up("dev")
    rows = List<flat.Row>.filled_by(12, at => ["ann", none, "c{at + 1}", "k{at + 1}"])
    sheet = split_sheet(dev, `["customer","zip","city","county"]`, json.encode(rows), [
      `{"name":"customers","key":["customer"],"facts":["zip"]}`,
      `{"name":"cities","key":["zip"],"facts":["city"]}`,
      `{"name":"counties","key":["zip"],"facts":["county"]}`,
    ])

    refused = send(dev, sheet, "customers/1", `{"zip":"300"}`)
    expect is_refusal(refused, 409, "contradicted")
    expect refused.text_at("message") == "12 rows disagree. Settle them first."
    expect refused.int_at("disagreements.size") == 20
    for at in 0..20 {
      (column, prefix, row) = if at < 12 { ("city", "c", at + 1) } else { ("county", "k", at - 11) }
      expect refused.text_at("disagreements.{at}.facts.{column}") == "{prefix}{row}"
      expect refused.json_at("disagreements.{at}.rows") == "[{row}]"
    }
  })
}
