import tasks
import server/scenarios { wait }
import ../scenes { id_of, sign_up, upload_orders, with_server }

test "staff use a table's rows from when they're added until they're removed" with scenarios {
  with_server(() => {
    (dev, clerk) = (sign_up("dev"), sign_up("clerk"))
    (orders, other_client) = (upload_orders(dev), upload_orders(dev))
    expect clerk.get("{orders}/rows").status() == 404

    id = id_of(clerk)
    expect dev.put("{orders}/staff/{id}", "").status() == 204
    expect dev.get("{orders}/staff").text_at("staff.0.name") == "clerk"
    expect clerk.get("/tables").int_at("tables.size") == 1
    expect clerk.patch("{orders}/rows/1", `{"cells":{"item":"ham"}}`).status() == 200
    expect clerk.get("{other_client}/rows").status() == 404
    expect clerk.get("{other_client}/staff").status() == 404
    expect clerk.delete(orders).status() == 403

    expect dev.delete("{orders}/staff/{id}").status() == 204
    expect clerk.get("{orders}/rows").status() == 404
  })
}

test "a member who deletes their account leaves the staff, and the table stays" with scenarios {
  with_server(() => {
    (dev, clerk) = (sign_up("dev"), sign_up("clerk"))
    orders = upload_orders(dev)
    id = id_of(clerk)
    expect dev.put("{orders}/staff/{id}", "").status() == 204
    expect clerk.delete("/me").status() == 204
    wait(1m)
    expect dev.delete("{orders}/staff/{id}").status() == 404
    expect dev.put("{orders}/staff/{id}", "").status() == 404
    expect dev.get(orders).int_at("row_count") == 6
  })
}

test "being removed from one table doesn't spoil a retry in another" with scenarios {
  with_server(() => {
    (ann, bo, clerk) = (sign_up("ann"), sign_up("bo"), sign_up("clerk"))
    (anns, bos, id) = (upload_orders(ann), upload_orders(bo), id_of(clerk))
    expect ann.put("{anns}/staff/{id}", "").status() == 204
    expect bo.put("{bos}/staff/{id}", "").status() == 204

    retrying = clerk.with_header("idempotency-key", "k")
    first = retrying.post("{anns}/rows", `{"cells":{}}`)
    expect bo.delete("{bos}/staff/{id}").status() == 204
    expect retrying.post("{anns}/rows", `{"cells":{}}`).body == first.body
  })
}

test "staff may take themselves off a table, and nobody else" with scenarios {
  with_server(() => {
    (dev, first, second) = (sign_up("dev"), sign_up("first"), sign_up("second"))
    orders = upload_orders(dev)
    for member in [first, second] { _ = dev.put("{orders}/staff/{id_of(member)}", "") }
    for other in [id_of(second), id_of(dev), "nobody"] {
      expect first.delete("{orders}/staff/{other}").status() == 403
    }

    own_place = "{orders}/staff/{id_of(first)}"
    expect first.delete(own_place).status() == 204
    expect first.get(orders).status() == 404 and first.get("/tables").int_at("tables.size") == 0
    expect first.delete(own_place).status() == 404 and first.put(own_place, "").status() == 404
    expect dev.delete("{orders}/staff/{id_of(dev)}").status() == 404

    listed = dev.get("{orders}/staff")
    expect listed.int_at("staff.size") == 1 and listed.text_at("staff.0.name") == "second"
  })
}

test "two staff can leave while the owner removes one of them" with scenarios {
  with_server(() => {
    (dev, first, second) = (sign_up("dev"), sign_up("first"), sign_up("second"))
    staff = "{upload_orders(dev)}/staff"
    places = [first, second].map(member => "{staff}/{id_of(member)}")
    for place in places { _ = dev.put(place, "") }
    statuses = simulate(
      only: [],
      () => tasks.all(
        () => dev.delete(places[0]).status(),
        () => first.delete(places[0]).status(),
        () => second.delete(places[1]).status(),
      ),
    )

    expect statuses is (204, 404, 204) | (404, 204, 204)
    expect dev.get(staff).int_at("staff.size") == 0
  })
}
