// Tests of the server as a whole. Each file in routes/ has its own beside it.
import server/access_test { Customer }
import server/request_search
import server/scenarios { anonymous }
import server/two_worlds
import /test/bodies { with_confirm }
import ./scenes { confirmed, id_of, log_in, sign_up, split_orders, upload, with_server }

// A leak is recognized by the customer's name, so it goes in place of each # of a request's body.
// No cell begins with it: the access test pastes one customer's CSV download into the other's
// cells, and takes its own text for a leak if the name comes back right after an escaped line
// break.
fn marked(body: Str, name: Str) -> Text { body.replace("#", name) }

// Settles a table of its own in bulk, and leaves it so that the same requests work again.
fn set_up_settlement(owner: scenarios.TestClient, name: Str) {
  rows = `[["a #","n #","x #",null],["a #","n #","y #",null],["b #","n #","x #",null],`
    + `["b #","n #","y #",null],["c #","n #","x #",null],["c #","n #","y #",null]]`
  sheet = upload(owner, `["customer","zip","address","item"]`, marked(rows, name))
  asked = marked(
    `{"key":["customer","zip"],"facts":["address","item"],"majority":60,`
      + `"choices":[{"key":{"customer":"a #","zip":"n #"},"facts":{"address":"x #","item":null}}],`
      + `"skip":[{"customer":"b #","zip":"n #"},{"customer":"c #","zip":"n #"}]}`,
    name,
  )

  path = "{sheet}/settlements/preview?limit=1&only=left"
  preview = owner.post("{path}&from={owner.post(path, asked).text_at("next")}", asked)
  applied = owner.post("{sheet}/settlements", with_confirm(asked, preview.text_at("confirm")))
  expect applied.status() == 200
  _ = owner.patch("{sheet}/rows/2", marked(`{"cells":{"address":"y #"}}`, name))
}

// The tests that take this find every route by themselves, and copy these requests.
fn set_up_customer(name: Str) -> Customer {
  (owner, spare) = (sign_up(name), log_in(name))
  file = "item,customer,address,zip\ntea #,ann #,elm #,n1 #\njam #,ann #,elm #,n1 #\n"
  orders =
    "/tables/" + owner.post("/tables/csv?name={name}", marked(file, name), :text).text_at("id")

  // This table is left unsplit, so that it has something to propose.
  zips = `[["n1 #","rye #"],["n1 #","rye #"],["n2 #",null]]`
  _ = upload(owner, marked(`["zip #","city #"]`, name), marked(zips, name))

  (clerk, leaver) = (sign_up("{name}_clerk"), sign_up("{name}_leaver"))
  for member in [clerk, leaver] { _ = owner.put("{orders}/staff/{id_of(member)}", "") }

  for (method, path, body) in [
    ("GET", "staff", ""),
    ("POST", "rows", `{"cells":{"customer":"bo #","address":"ash #","zip":"n3 #"}}`),
    ("POST", "rows", `{"cells":{"customer":"bo #","address":"oak #","zip":"n3 #"}}`),
    ("PATCH", "rows/3", `{"cells":{"item":"pie #","customer":"bo #"}}`),
    ("GET", "disagreements?key=customer&key=zip&facts=address&facts=item", ""),
    (
      "POST",
      "settle",
      `{"key":{"customer":"bo #","zip":"n3 #"},"facts":{"address":"oak #","item":"pie #"}}`,
    ),
    ("POST", "collections", `{"name":"of-#","key":["customer"],"facts":["address","zip"]}`),
    ("POST", "collections", `{"name":"zips-#","key":["address"],"facts":["zip"]}`),
    ("DELETE", "collections/zips-#", ""),
    ("PATCH", "collections/of-#/1", `{"cells":{"address":"fir #","zip":"n2 #"}}`),
    ("PATCH", "collections/of-#/1", `{"cells":{"customer":"anna #"}}`),
  ] {
    expect owner.call(method, marked("{orders}/{path}", name), marked(body, name)).status() < 300
  }

  question = "disagreements?key=customer&key=zip&facts=address&facts=item&"
  for list in ["rows?", "base?", "collections/of-#?", question] {
    path = marked("{orders}/{list}limit=1", name)
    expect owner.get("{path}&from={owner.get(path).text_at("next")}").status() == 200
  }

  set_up_settlement(owner, name)
  Customer {
    people: [owner, clerk],
    refused: [
      (clerk, "DELETE /tables/:id"),
      (clerk, "/tables/:id/staff/*"),
      (clerk, "/tables/:id/disagreements"),
      (clerk, "/tables/:id/proposals"),
      (clerk, "/tables/:id/settle"),
      (clerk, "/tables/:id/settlements/*"),
      (clerk, "DELETE /tables/:id/collections/:name"),
      (clerk, "POST /tables/:id/collections"),
    ],
    leavers: [
      (spare, spare.new_request("POST", "/logout", "")),
      (leaver, owner.new_request("DELETE", "{orders}/staff/{id_of(leaver)}", "")),
    ],
  }
}

test "each route keeps customers apart" with scenarios {
  set_time_limit(5m)

  // Someone may work for two developers, so either can add them by the id that they hand over.
  access_test.run(with_server, set_up_customer, [
    :shared_input("PUT /tables/:id/staff/:member", "member"),
  ])
}

test "no sequence of requests breaks a rule" (seed: request_search.Seed) with scenarios {
  request_search.run(with_server, seed, set_up_customer)
}

test "nobody else can tell that Ann has a table" with scenarios {
  set_time_limit(5m)
  two_worlds.run(with_server, worlds => {
    // Every word of the scene is tried in each input of each route, so this set-up is kept short.
    (ann, bo) = (sign_up("ann"), sign_up("bo"))
    own = upload(bo, `["a","b"]`, `[["a","b"]]`)
    _ = bo.post("{own}/collections", `{"name":"a","key":["a"],"facts":["b"]}`)
    _ = bo.patch("{own}/collections/a/1", `{"cells":{"b":"a"}}`)
    _ = bo.patch("{own}/rows/1", `{"cells":{"b":"a"}}`)
    _ = bo.post("{own}/settlements", confirmed(bo, own, `{"key":["a"],"facts":["b"]}`))
    _ = worlds.secretly(
      owner: ann,
      outsiders: [bo, anonymous()],
      () => ann.post("/tables", `{"name":"secrets","columns":["a"]}`),
    )
  })
}

test "staff can't tell what's in their developer's other table" with scenarios {
  set_time_limit(5m)
  two_worlds.run(with_server, worlds => {
    // The two have the same collection and key, so that a mix-up of their records would show.
    (ann, bo) = (sign_up("ann"), sign_up("bo"))
    (open, hidden) = (upload(ann, `["a","b"]`, `[["a","b"]]`), upload(ann, `["a","b"]`, `[]`))
    for path in [open, hidden] {
      _ = ann.post("{path}/collections", `{"name":"a","key":["a"],"facts":["b"]}`)
    }

    _ = ann.put("{open}/staff/{id_of(bo)}", "")
    _ = worlds.secretly(
      owner: ann,
      outsiders: [bo],
      () => ann.post("{hidden}/rows", `{"cells":{"a":"a","b":"secret"}}`),
    )
    expect bo.patch("{open}/rows/1", `{"cells":{"b":"a"}}`).status() == 200
    expect bo.post("{open}/rows", `{"cells":{"a":"a","b":"b"}}`).status() == 409
    expect bo.post("{open}/rows", `{"cells":{"a":"b"}}`).status() == 201
    asked = confirmed(ann, open, `{"key":["a"],"facts":["b"]}`)
    expect bo.post("{open}/settlements", asked).status() == 403
  })
}

type Loss = other_deleted | other_left | deleted | left

test "a repeated write gets its first reply just while its caller has that table" with scenarios {
  (method, path, asked, is_for_staff) = each(
    ("POST", "rows", `{"cells":{"customer":"ann"}}`, true),
    ("PATCH", "rows/1", `{"cells":{"item":"ham"}}`, true),
    ("DELETE", "rows/1", "", true),
    ("PATCH", "collections/customers/1", `{"cells":{"address":"9 Ash"}}`, true),
    ("POST", "settle", `{"key":{"customer":"ann"},"facts":{"item":"ham"}}`, false),
    ("POST", "settlements", `{"key":["customer"],"facts":["item"]}`, false),
    ("POST", "collections", `{"name":"a","key":["item"],"facts":["customer"]}`, false),
    ("DELETE", "collections/customers", "", false),
  )
  loss = each(Loss.all)
  with_server(() => {
    (dev, clerk) = (sign_up("dev"), sign_up("clerk"))
    (orders, other, id) = (split_orders(dev), split_orders(dev), id_of(clerk))
    for table in [orders, other] { _ = dev.put("{table}/staff/{id}", "") }
    _ = dev.delete("{orders}/rows/3")  // Now an item determines its customer.

    body = if path == "settlements" { confirmed(dev, orders, asked) } else { asked }
    retrying = (if is_for_staff { clerk } else { dev }).with_header("idempotency-key", "k")
    first = retrying.call(method, "{orders}/{path}", body)
    removal = dev.delete(match loss {
      :other_deleted => other
      :other_left => "{other}/staff/{id}"
      :deleted => orders
      :left => "{orders}/staff/{id}"
    })

    expect first.status() < 300 and removal.status() == 204
    again = retrying.call(method, "{orders}/{path}", body)
    if loss is :deleted or (loss is :left and is_for_staff) {
      expect again.status() == 404
    } else {
      expect again.status() == first.status() and again.body == first.body
    }
  })
}
