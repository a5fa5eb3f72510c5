import server/scenarios
import ../scenes { sign_up, split_customers, split_orders, upload_orders, with_server }

test "a split creates endpoints, which a client can join to get the flat rows" with scenarios {
  with_server(() => {
    dev = sign_up("dev")
    orders = upload_orders(dev)
    flat = dev.get("{orders}/rows")
    expect dev.get("{orders}/collections/customers").status() == 404

    customers = split_customers(dev, orders).text_at("path")
    expect dev.get("{orders}/collections").json_at("base_columns") == `["item","customer"]`
    expect dev.get(customers).int_at("records.size") == 4

    base = dev.get("{orders}/base")
    expect base.int_at("rows.size") == 6 and not base.contains("address")
    for at in 0..6 {
      cells = "rows.{at}.cells"
      record = dev.get("{customers}/{base.int_at("rows.{at}.links.customers")}")
      expect base.json_at("{cells}.item") == flat.json_at("{cells}.item")
      expect base.json_at("{cells}.customer") == flat.json_at("{cells}.customer")
      expect record.json_at("cells.customer") == flat.json_at("{cells}.customer")
      expect record.json_at("cells.address") == flat.json_at("{cells}.address")
    }
  })
}

test "a record's facts can be edited, and all its rows show that" with scenarios {
  with_server(() => {
    dev = sign_up("dev")
    orders = split_orders(dev)
    ann = "{orders}/collections/customers/1"
    edited = dev.patch(ann, `{"cells":{"customer":"ann","address":"9 Ash"}}`)
    expect edited.body == `{"id":1,"cells":{"customer":"ann","address":"9 Ash"},"row_count":3}`
    expect dev.get("{orders}/rows/4").text_at("cells.address") == "9 Ash"

    expect dev.patch(ann, `{"cells":{"customer":"bo"}}`).text_at("error") == "key_taken"
    expect dev.patch(ann, `{"cells":{"item":"ham"}}`).text_at("error") == "not_a_fact"
    expect dev.patch("{orders}/collections/customers/9", `{"cells":{}}`).status() == 404
  })
}
