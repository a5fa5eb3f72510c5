import server/scenarios { kill, start }
import ../scenes { sign_up, with_server }

test "a table is saved once for each idempotency key, and survives a crash" with scenarios {
  with_server(() => {
    dev = sign_up("dev")
    retrying = dev.with_header("idempotency-key", "k")
    for _ in 0..2 {
      expect retrying.post("/tables", `{"name":"orders","columns":["a","b"]}`).status() == 201
    }

    kill()
    start([])
    listed = dev.get("/tables")
    expect listed.int_at("tables.size") == 1
    expect listed.json_at("tables.0.columns") == `["a","b"]`
  })
}

test "columns need names, and no two the same" with scenarios {
  with_server(() => {
    dev = sign_up("dev")
    for columns in [`[]`, `[""]`, `["a","a"]`] {
      expect dev.post("/tables", `{"name":"t","columns":` + columns + "}").status() == 400
    }
  })
}
