import server/scenarios
import ../scenes { sign_up, upload_orders, with_server }

test "the rows that disagree are listed in pages, commonest version first" with scenarios {
  with_server(() => {
    dev = sign_up("dev")
    orders = upload_orders(dev)
    question = "{orders}/disagreements?key=customer&facts=address"
    expect dev.get(question).body == `{"disagreements":[],"next":null}`

    _ = dev.patch("{orders}/rows/1", `{"cells":{"address":"1 Elk"}}`)
    first = dev.get("{question}&limit=1")
    expect first.json_at("disagreements")
      == `[{"key":{"customer":"ann"},"facts":{"address":"1 Elm"},"rows":[2,4]}]`

    last = dev.get("{question}&from={first.int_at("next")}")
    expect last.json_at("disagreements.0.rows") == "[1]" and last.json_at("next") == "null"
    expect dev.get("{question}&from=9").int_at("disagreements.size") == 0
  })
}

test "a key is one or two columns, and its facts are others" with scenarios {
  with_server(() => {
    dev = sign_up("dev")
    orders = upload_orders(dev)
    for query in [
      "facts=item",
      "key=item",
      "key=item&facts=item",
      "key=item&key=item&facts=address",
      "key=item&facts=address&facts=address",
      "key=item&facts=price",
    ] {
      expect dev.get("{orders}/disagreements?{query}").status() == 400
    }
  })
}
