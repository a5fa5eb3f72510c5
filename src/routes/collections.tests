import tasks
import server/scenarios { power_loss, start }
import ../scenes { is_refusal, sign_up, split_customers, split_orders, upload_orders, with_server }

test "a split leaves the flat table as it was, even after a power loss" with scenarios {
  with_server(() => {
    dev = sign_up("dev")
    orders = upload_orders(dev)
    before = dev.get("{orders}/rows").body
    expect split_customers(dev, orders).status() == 201
    power_loss()
    start([])
    expect dev.get("{orders}/rows").body == before
  })
}

test "a split is refused until the row that contradicts it is mended" with scenarios {
  with_server(() => {
    dev = sign_up("dev")
    orders = upload_orders(dev)
    _ = dev.patch("{orders}/rows/4", `{"cells":{"address":null}}`)
    refused = split_customers(dev, orders)
    expect is_refusal(refused, 409, "contradicted")
    expect refused.json_at("disagreements.1")
      == `{"key":{"customer":"ann"},"facts":{"address":null},"rows":[4]}`

    _ = dev.patch("{orders}/rows/4", `{"cells":{"address":"1 Elm"}}`)
    expect split_customers(dev, orders).status() == 201
    expect is_refusal(split_customers(dev, orders), 409, "name_taken")
  })
}

test "a column can't be split out by itself" with scenarios {
  with_server(() => {
    dev = sign_up("dev")
    split = `{"name":"customers","key":["customer"],"facts":["customer"]}`
    expect is_refusal(dev.post("{upload_orders(dev)}/collections", split), 400, "bad_columns")
  })
}

test "undoing a split loses nothing, and lets the rows differ again" with scenarios {
  with_server(() => {
    dev = sign_up("dev")
    orders = split_orders(dev)
    before = dev.get("{orders}/rows").body
    expect dev.delete("{orders}/collections/customers").status() == 204
    expect dev.get("{orders}/collections/customers").status() == 404
    expect dev.get("{orders}/rows").body == before
    expect dev.patch("{orders}/rows/1", `{"cells":{"address":"9 Ash"}}`).status() == 200
    expect dev.get("{orders}/rows/2").text_at("cells.address") == "1 Elm"
  })
}

test "a split and an edit that contradicts it can't both get through" with scenarios {
  with_server(() => {
    dev = sign_up("dev")
    orders = upload_orders(dev)
    statuses = simulate(
      only: [],
      () => tasks.all(
        () => split_customers(dev, orders).status(),
        () => dev.patch("{orders}/rows/1", `{"cells":{"address":"9 Ash"}}`).status(),
      ),
    )

    expect statuses is (201, 409) | (409, 200)
    expect dev.get("{orders}/rows/2").text_at("cells.address") == "1 Elm"
  })
}

test "whatever fails, a split is whole or absent, and is kept if it was acknowledged"
    with scenarios {
  with_server(() => {
    dev = sign_up("dev")
    orders = upload_orders(dev)
    before = dev.get("{orders}/rows").body
    reply = simulate(() => split_customers(dev, orders))
    expect dev.get("{orders}/rows").body == before

    customers = dev.get("{orders}/collections/customers")
    if reply.end is :status(201) or customers.status() != 404 {
      expect customers.int_at("records.size") == 4
    }
  })
}

test "whatever fails, an undo is whole or absent, and is kept if it was acknowledged"
    with scenarios {
  with_server(() => {
    dev = sign_up("dev")
    orders = split_orders(dev)
    (flat, customers) = ("{orders}/rows", "{orders}/collections/customers")
    (rows_before, records_before) = (dev.get(flat).body, dev.get(customers).body)
    reply = simulate(() => dev.delete(customers))
    expect dev.get(flat).body == rows_before

    after = dev.get(customers)
    if reply.end is :status(204) or after.body != records_before {
      expect after.status() == 404 and scenarios.stored_rows("contents.records").is_empty()
    }
  })
}
