import server/scenarios { kill, start, stored_rows, wait }
import ../scenes {
  is_refusal, sign_up, split_customers, split_orders, upload, upload_orders, with_server,
}

test "a table is saved once for each idempotency key, and survives a crash" with scenarios {
  with_server(() => {
    dev = sign_up("dev")
    retrying = dev.with_header("idempotency-key", "k")
    for _ in 0..2 {
      expect retrying.post("/tables", `{"name":"orders","columns":["a","b"]}`).status() == 201
    }

    kill()
    start([])
    listed = dev.get("/tables")
    expect listed.int_at("tables.size") == 1
    expect listed.json_at("tables.0.columns") == `["a","b"]`
  })
}

test "columns need names, and no two the same" with scenarios {
  with_server(() => {
    dev = sign_up("dev")
    for columns in [`[]`, `[""]`, `["a","a"]`] {
      expect dev.post("/tables", `{"name":"t","columns":` + columns + "}").status() == 400
    }
  })
}

test "a row needs one cell for each column, and a cell is text or null" with scenarios {
  with_server(() => {
    dev = sign_up("dev")
    for rows in [`[[]]`, `[["x","y"]]`, `[[1.50]]`] {
      expect dev.post("/tables", `{"name":"t","columns":["a"],"rows":` + rows + "}").status() == 400
    }

    expect dev.get("/tables").int_at("tables.size") == 0
  })
}

test "a row that's too short has one code in JSON, and another in CSV" with scenarios {
  with_server(() => {
    dev = sign_up("dev")
    as_json = dev.post("/tables", `{"name":"t","columns":["a","b"],"rows":[["x"]]}`)
    expect is_refusal(as_json, 400, "ragged_row")
    expect is_refusal(dev.post("/tables/csv?name=t", "a,b\nx\n", :text), 400, "bad_csv")
  })
}

test "a developer can leave once their tables are deleted" with scenarios {
  with_server(() => {
    dev = sign_up("dev")
    orders = upload_orders(dev)
    expect is_refusal(dev.delete("/me"), 409, "owns_tables")
    expect dev.delete(orders).status() == 204
    expect dev.get(orders).status() == 404
    expect dev.delete("/me").status() == 204
  })
}

test "a CSV file comes back as it was sent" with scenarios {
  with_server(() => {
    dev = sign_up("dev")
    file = "zip,note\n007,\"a, b\"\n007,\"a, b\"\n,\"\"\n"
    id = dev.post("/tables/csv?name=zips", file, :text).text_at("id")
    expect dev.get("/tables/{id}/rows/3").json_at("cells") == `{"zip":null,"note":""}`
    expect dev.get("/tables/{id}/csv").body == file

    refused = dev.post("/tables/csv?name=zips", "a,b\n1,2\n3\n", :text)
    expect refused.status() == 400 and refused.contains("Line 3")
  })
}

test "a deleted table is erased in steps, despite a crash, and no other is" with scenarios {
  with_server(() => {
    dev = sign_up("dev")
    large =
      upload(dev, `["customer","address"]`, "[" + `["ann","Elm"],`.repeat(1_000) + `["bo","Oak"]]`)
    _ = split_customers(dev, large)
    _ = split_orders(dev)
    expect dev.delete(large).status() == 204
    kill()
    start([])
    wait(10s)
    expect stored_rows("contents.rows").size == 6 and stored_rows("contents.records").size == 4
    expect stored_rows("contents.erasures").is_empty()
  })
}

test "a repeated write doesn't show a row of a table that has been deleted" with scenarios {
  with_server(() => {
    dev = sign_up("dev")
    orders = upload_orders(dev)
    retrying = dev.with_header("idempotency-key", "k")
    expect retrying.patch("{orders}/rows/1", `{"cells":{"item":"ham"}}`).contains("1 Elm")
    expect dev.delete(orders).status() == 204
    expect retrying.patch("{orders}/rows/1", `{"cells":{"item":"ham"}}`).status() == 404
  })
}
