import tasks
import server/scenarios { Reply, TestClient }
import /test/bodies { with_confirm }
import ../scenes {
  city_of_zip, confirmed, id_of, is_refusal, rows_of, sign_up, split_customers, split_orders,
  split_sheet, upload, upload_orders, with_server,
}

test "settling a key changes the rows that disagree, and lets the split through" with scenarios {
  with_server(() => {
    dev = sign_up("dev")
    orders = upload_orders(dev)
    _ = dev.patch("{orders}/rows/4", `{"cells":{"address":"9 Ash"}}`)
    before = dev.get("{orders}/csv").body
    settled = dev.post("{orders}/settle", `{"key":{"customer":"ann"},"facts":{"address":"9 Ash"}}`)
    expect settled.json_at("changed_rows") == "[1,2]"
    expect dev.get("{orders}/csv").body == before.replace("1 Elm", "9 Ash")
    expect split_customers(dev, orders).status() == 201
  })
}

test "settling never reaches a row with another key" with scenarios {
  with_server(() => {
    dev = sign_up("dev")
    orders = split_orders(dev)
    before = dev.get("{orders}/csv").body
    jam = `{"key":{"item":"jam"},"facts":{"address":"9 Ash"}}`
    expect is_refusal(dev.post("{orders}/settle", jam), 409, "affects_other_rows")
    expect is_refusal(dev.post("{orders}/settle", jam.replace("jam", "ham")), 409, "no_such_key")
    expect dev.get("{orders}/csv").body == before
  })
}

fn settle_rye(owner: TestClient, sheet: Str, zip: Str) -> Reply {
  owner.post("{sheet}/settle", `{"key":{"city":"Rye"},"facts":{"zip":"#"}}`.replace("#", zip))
}

test "a city can't be settled to another city's zip code" with scenarios {
  with_server(() => {
    dev = sign_up("dev")
    sheet = split_sheet(
      dev,
      `["item","zip","city"]`,
      `[["tea","100","Rye"],["jam","100","Rye"],["bun","101","Rye"],["egg","200","Ely"]]`,
      [city_of_zip],
    )
    expect is_refusal(settle_rye(dev, sheet, "200"), 409, "changes_key")
    expect rows_of(dev, sheet) == "tea,100,Rye jam,100,Rye bun,101,Rye egg,200,Ely"
    expect settle_rye(dev, sheet, "100").json_at("changed_rows") == "[3]"

    // That holds for a key whose rows already agree, too.
    expect is_refusal(settle_rye(dev, sheet, "200"), 409, "changes_key")
    expect settle_rye(dev, sheet, "300").status() == 200
    expect rows_of(dev, sheet) == "tea,300,Rye jam,300,Rye bun,300,Rye egg,200,Ely"
  })
}

test "settling doesn't give a row the facts of a key that it never ends up with" with scenarios {
  with_server(() => {
    dev = sign_up("dev")
    orders = split_sheet(
      dev,
      `["customer","zip","size","band","item","price"]`,
      """
        [["ann", "N1", "S", "near", "tea", "1"],
         ["ann", "N1", "L", "near", "jam", "2"],
         ["bo", "N2", "L", "far", "jam", "9"]]
        """,
      [
        `{"name":"customers","key":["customer"],"facts":["zip"]}`,
        `{"name":"bands","key":["zip","size"],"facts":["band"]}`,
        `{"name":"prices","key":["band","item"],"facts":["price"]}`,
      ],
    )

    // With its new zip code and its old size, row 2 would be in Bo's band.
    settlement = `{"key":{"customer":"ann"},"facts":{"zip":"N2","size":"S"}}`
    expect dev.post("{orders}/settle", settlement).json_at("changed_rows") == "[1,2]"
    expect dev.get("{orders}/rows/2").json_at("cells")
      == `{"customer":"ann","zip":"N2","size":"S","band":"near","item":"jam","price":"2"}`
  })
}

// The vote settles Ann and Cy. Bo's addresses are tied, and Di's rows agree.
fn upload_sheet(owner: TestClient) -> Text {
  upload(
    owner,
    `["item","customer","address","phone"]`,
    """
      [["tea", "ann", "1 Elm", "555"], ["jam", "ann", "1 Elm", null], ["pie", "ann", "1 Elm St", null],
       ["bun", "bo", "2 Oak", "777"], ["egg", "bo", "9 Ash", "777"],
       ["ham", null, "5 Fir", null], ["nut", null, "6 Yew", null],
       ["oil", "cy", "3 Ivy", ""], ["fig", "cy", "3 Ivy", null],
       ["rye", "di", "4 Bay", "888"], ["oat", "di", "4 Bay", "888"]]
      """,
  )
}

// A request for that sheet, with any further fields.
fn by_customer(more: Str = "") -> Text {
  `{"key":["customer"],"facts":["address","phone"]`
    + (if more == "" { "" } else { "," })
    + more
    + "}"
}

fn counts(reply: Reply) -> List<Int> {
  names: List<Text> = ["keys_settled", "keys_left", "rows_changed", "cells_changed"]
  names.map(name => reply.int_at(name))
}

const anns_entry = `{"key":{"customer":"ann"},"facts":{"address":"1 Elm","phone":"555"},"changes":[`
  + `{"column":"address","before":"1 Elm St","after":"1 Elm","rows":[3]},`
  + `{"column":"phone","before":null,"after":"555","rows":[2,3]}]}`

const bos_entry = `{"key":{"customer":"bo"},"reason":"no_majority","versions":[`
  + `{"key":{"customer":"bo"},"facts":{"address":"2 Oak","phone":"777"},"rows":[4]},`
  + `{"key":{"customer":"bo"},"facts":{"address":"9 Ash","phone":"777"},"rows":[5]}]}`

const cys_entry = `{"key":{"customer":"cy"},"facts":{"address":"3 Ivy","phone":""},"changes":[`
  + `{"column":"phone","before":null,"after":"","rows":[9]}]}`

test "a preview lists every key that disagrees, in pages, and changes nothing" with scenarios {
  with_server(() => {
    dev = sign_up("dev")
    sheet = upload_sheet(dev)
    (path, before) = ("{sheet}/settlements/preview", dev.get("{sheet}/csv").body)
    whole = dev.post(path, by_customer())
    expect counts(whole) == [2, 1, 3, 4] and whole.json_at("next") == "null"
    expect whole.json_at("entries") == "[{anns_entry},{bos_entry},{cys_entry}]"

    first = dev.post("{path}?limit=1", by_customer())
    second = dev.post("{path}?limit=1&from={first.text_at("next")}", by_customer())
    third = dev.post("{path}?limit=1&from={second.text_at("next")}", by_customer())
    left = dev.post("{path}?limit=1&only=left", by_customer())
    for (page, entry) in [
      (first, anns_entry),
      (second, bos_entry),
      (third, cys_entry),
      (left, bos_entry),
    ] {
      expect page.json_at("entries") == "[{entry}]"
      expect counts(page) == [2, 1, 3, 4] and page.text_at("confirm") == whole.text_at("confirm")
    }

    expect third.json_at("next") == "null" and left.json_at("next") == "null"
    expect dev.get("{sheet}/csv").body == before
    for query in ["from=x", "limit=0", "limit=1001", "only=settled"] {
      expect dev.post("{path}?{query}", by_customer()).status() == 400
    }

    // Settling the first page's key doesn't move the second page.
    _ = dev.post("{sheet}/settle", `{"key":{"customer":"ann"},"facts":{"address":"a","phone":"b"}}`)
    expect dev.post("{path}?from={first.text_at("next")}", by_customer()).json_at("entries")
      == "[{bos_entry},{cys_entry}]"
  })
}

test "only the owner may settle in bulk" with scenarios {
  with_server(() => {
    (dev, clerk, stranger) = (sign_up("dev"), sign_up("clerk"), sign_up("stranger"))
    sheet = upload_sheet(dev)
    _ = dev.put("{sheet}/staff/{id_of(clerk)}", "")
    for route in ["settlements/preview", "settlements"] {
      expect clerk.post("{sheet}/{route}", by_customer()).status() == 403
      expect stranger.post("{sheet}/{route}", by_customer()).status() == 404
    }
  })
}

test "a key is left if it's skipped, or if any fact lacks the majority" with scenarios {
  with_server(() => {
    dev = sign_up("dev")
    path = "{upload_sheet(dev)}/settlements/preview"
    expect dev.post(path, by_customer(`"majority":66`)).body == dev.post(path, by_customer()).body

    strict = dev.post(path, by_customer(`"majority":67`))
    expect counts(strict) == [1, 2, 1, 1] and strict.text_at("entries.0.reason") == "no_majority"

    skipping = dev.post(path, by_customer(`"skip":[{"customer":"cy"}]`))
    expect counts(skipping) == [1, 2, 2, 3] and skipping.text_at("entries.2.reason") == "skipped"
    expect dev.post(path, by_customer(`"skip":[{"customer":"bo"}]`)).text_at("entries.1.reason")
      == "skipped"
  })
}

test "a choice replaces the vote on just the facts that it names, and may be blank" with scenarios {
  with_server(() => {
    dev = sign_up("dev")
    path = "{upload_sheet(dev)}/settlements/preview"
    for phone in ["null", `""`] {
      choice = `"choices":[{"key":{"customer":"ann"},"facts":{"phone":#}}]`.replace("#", phone)
      expect dev.post(path, by_customer(choice)).json_at("entries.0.facts")
        == `{"address":"1 Elm","phone":#}`.replace("#", phone)
    }
  })
}

test "a request that doesn't fit gets 400, and one for a key with no entry gets 409"
    with scenarios {
  route = each("settlements/preview", "settlements")
  with_server(() => {
    dev = sign_up("dev")
    path = "{upload_sheet(dev)}/{route}"
    for_bo = `{"key":{"customer":"bo"},"facts":{"address":"9 Ash"}}`
    for more in [
      `"majority":49`,
      `"majority":100`,
      `"majority":66.5`,
      `"skips":[{"customer":"bo"}]`,
      `"skip":[{"customer":"bo"}],"choices":[` + for_bo + "]",
      `"choices":[` + "{for_bo},{for_bo}]",
      `"skip":[{"customer":"di"},{"customer":"di"}]`,
      `"skip":[{}]`,
      `"skip":[{"item":"tea"}]`,
      `"skip":[{"customer":"bo","item":"bun"}]`,
      `"choices":[{"key":{"customer":"bo"},"facts":{}}]`,
      `"choices":[{"key":{"customer":"bo"},"facts":{"item":"bun"}}]`,
      `"choices":[{"key":{"customer":"bo"},"facts":{"customer":"bo"}}]`,
    ] {
      expect dev.post(path, by_customer(more)).status() == 400
    }

    twice = dev.post(path, by_customer(`"skip":[{"customer":"ann"},{"customer":"ann"}]`))
    expect is_refusal(twice, 400, "repeated_key")
    expect dev.post(path, `{"key":["customer"],"facts":["customer"]}`).status() == 400
    for more in [
      `"skip":[{"customer":"di"}]`,
      `"skip":[{"customer":null}]`,
      `"choices":[{"key":{"customer":"ed"},"facts":{"phone":"1"}}]`,
    ] {
      refusal = dev.post(path, by_customer(more))
      expect is_refusal(refusal, 409, "nothing_to_settle")
    }
  })
}

test "a key's columns may come in any order, and changes come in the table's" with scenarios {
  with_server(() => {
    dev = sign_up("dev")
    rows =
      `[["1","2","z","p"],["1","2","y","q"],["1","2","z","q"],["2","1","x","p"],["2","1","y","p"]]`
    path = "{upload(dev, `["a","b","c","d"]`, rows)}/settlements/preview"
    asked =
      `{"key":["a","b"],"facts":["d","c"],"choices":[{"key":{"b":"2","a":"1"},"facts":{"c":"n"}}]}`
    expect dev.post(path, asked).json_at("entries.0.changes")
      == `[{"column":"c","before":"z","after":"n","rows":[1,3]},`
        + `{"column":"c","before":"y","after":"n","rows":[2]},`
        + `{"column":"d","before":"p","after":"q","rows":[1]}]`
  })
}

// Uploads rows of customer, zip and city, and splits them by zip -> city.
fn split_by_zip(owner: TestClient, rows: Str) -> Text {
  split_sheet(owner, `["customer","zip","city"]`, rows, [city_of_zip])
}

test "a settled zip code brings its city, and a city that others show is left" with scenarios {
  with_server(() => {
    dev = sign_up("dev")
    rows = `[["ann","100","Rye"],["ann","100","Rye"],["ann","200","Ely"],["bo","200","Ely"]]`
    sheet = split_by_zip(dev, rows)
    cities = dev.post("{sheet}/settlements/preview", `{"key":["customer"],"facts":["city"]}`)
    expect cities.text_at("entries.0.reason") == "affects_other_rows"

    zips = dev.post("{sheet}/settlements/preview", `{"key":["customer"],"facts":["zip"]}`)
    expect counts(zips) == [1, 0, 1, 2]
    expect zips.json_at("entries.0.changes")
      == `[{"column":"zip","before":"200","after":"100","rows":[3]},`
        + `{"column":"city","before":"Ely","after":"Rye","rows":[3]}]`

    asked = with_confirm(`{"key":["customer"],"facts":["zip"]}`, zips.text_at("confirm"))
    expect counts(dev.post("{sheet}/settlements", asked)) == [1, 0, 1, 2]
    expect rows_of(dev, sheet) == "ann,100,Rye ann,100,Rye ann,100,Rye bo,200,Ely"
  })
}

const movers = `[["ann","100","Rye"],["ann","101","Ely"],["bo","102","Ayr"],["bo","103","Ayr"]]`

test "each entry finds the table as the earlier ones left it" with scenarios {
  (first, expected_counts, expected_rows) = each(
    (
      `"choices":[{"key":{"customer":"ann"},"facts":{"zip":"300"}},`,
      [2, 0, 4, 7],
      "ann,300,Rye ann,300,Rye bo,300,Rye bo,300,Rye",
    ),
    (
      `"skip":[{"customer":"ann"}],"choices":[`,
      [1, 1, 2, 2],
      "ann,100,Rye ann,101,Ely bo,300,Ayr bo,300,Ayr",
    ),
  )
  asked = `{"key":["customer"],"facts":["zip"],#{"key":{"customer":"bo"},"facts":{"zip":"300"}}]}`.replace(
    "#",
    first,
  )
  with_server(() => {
    dev = sign_up("dev")
    sheet = split_by_zip(dev, movers)
    expect counts(dev.post("{sheet}/settlements/preview", asked)) == expected_counts
    expect counts(dev.post("{sheet}/settlements", confirmed(dev, sheet, asked))) == expected_counts
    expect rows_of(dev, sheet) == expected_rows
  })
}

test "a key is left if settling it would change it" with scenarios {
  with_server(() => {
    dev = sign_up("dev")
    path = "{split_by_zip(dev, movers)}/settlements/preview"
    voted = dev.post(path, `{"key":["city"],"facts":["zip"]}`)
    expect voted.int_at("entries.size") == 1 and voted.text_at("entries.0.key.city") == "Ayr"
    expect voted.text_at("entries.0.reason") == "no_majority"

    asked =
      `{"key":["city"],"facts":["zip"],"choices":[{"key":{"city":"Ayr"},"facts":{"zip":"100"}}]}`
    chosen = dev.post(path, asked)
    expect counts(chosen) == [0, 1, 0, 0] and chosen.text_at("entries.0.reason") == "changes_key"
  })
}

const bos_address = `"choices":[{"key":{"customer":"bo"},"facts":{"address":"9 Ash"}}]`

test "a code outlasts edits that leave its changes alone, and then the split goes through"
    with scenarios {
  with_server(() => {
    (dev, clerk) = (sign_up("dev"), sign_up("clerk"))
    sheet = upload_sheet(dev)
    _ = dev.put("{sheet}/staff/{id_of(clerk)}", "")
    previewed = dev.post("{sheet}/settlements/preview", by_customer(bos_address))
    expect counts(previewed) == [3, 0, 4, 5]

    expect clerk.patch("{sheet}/rows/10", `{"cells":{"item":"soy"}}`).status() == 200
    cod = `{"cells":{"item":"cod","customer":"ann","address":"1 Elm","phone":"555"}}`
    expect clerk.post("{sheet}/rows", cod).status() == 201

    code = previewed.text_at("confirm")
    applied = dev.post("{sheet}/settlements", with_confirm(by_customer(bos_address), code))
    expect applied.status() == 200
    expect applied.body == `{"keys_settled":3,"keys_left":0,"rows_changed":4,"cells_changed":5}`
    expect rows_of(dev, sheet)
      == "tea,ann,1 Elm,555 jam,ann,1 Elm,555 pie,ann,1 Elm,555 bun,bo,9 Ash,777 egg,bo,9 Ash,777 "
        + `ham,,5 Fir, nut,,6 Yew, oil,cy,3 Ivy,"" fig,cy,3 Ivy,"" `
        + "soy,di,4 Bay,888 oat,di,4 Bay,888 cod,ann,1 Elm,555"

    again = dev.post("{sheet}/settlements", with_confirm(by_customer(), code))
    expect is_refusal(again, 409, "plan_changed")
    customers = `{"name":"customers","key":["customer"],"facts":["address","phone"]}`
    split = dev.post("{sheet}/collections", customers)
    expect split.status() == 201 and split.int_at("record_count") == 6

    // A plan that changes nothing needs its code too.
    expect dev.post("{sheet}/settlements", by_customer()).status() == 409
    expect counts(dev.post("{sheet}/settlements", confirmed(dev, sheet, by_customer())))
      == [0, 0, 0, 0]
  })
}

const phoneless_order = `{"cells":{"item":"cod","customer":"ann","address":"1 Elm","phone":null}}`

test "a missing or stale code changes nothing, and gets no new one" with scenarios {
  with_server(() => {
    dev = sign_up("dev")
    sheet = upload_sheet(dev)
    stale = confirmed(dev, sheet, by_customer())
    _ = dev.post("{sheet}/rows", phoneless_order)
    before = rows_of(dev, sheet)
    fresh = dev.post("{sheet}/settlements/preview", by_customer())
    expect counts(fresh) == [2, 1, 4, 5]

    code = fresh.text_at("confirm")
    for asked in [stale, by_customer()] {
      refusal = dev.post("{sheet}/settlements", asked)
      expect is_refusal(refusal, 409, "plan_changed")
      expect not refusal.contains(code) and rows_of(dev, sheet) == before
    }

    expect counts(dev.post("{sheet}/settlements", with_confirm(by_customer(), code)))
      == [2, 1, 4, 5]
  })
}

test "a code is for one table, and for any request that makes the same changes" with scenarios {
  with_server(() => {
    dev = sign_up("dev")
    (sheet, twin) = (upload_sheet(dev), upload_sheet(dev))
    asked = confirmed(dev, sheet, by_customer())
    expect is_refusal(dev.post("{twin}/settlements", asked), 409, "plan_changed")

    // Row 1 gave Ann her phone, and Cy now comes first.
    _ = dev.patch("{sheet}/rows/1", `{"cells":{"customer":"cy","address":"3 Ivy","phone":""}}`)
    _ = dev.post("{sheet}/rows", phoneless_order.replace("null", `"555"`))
    reworded =
      asked.replace(`["address","phone"]`, `["phone","address"],"skip":[{"customer":"bo"}]`)
    expect counts(dev.post("{sheet}/settlements", reworded)) == [2, 1, 3, 4]
  })
}

test "a plan that would make the table too large gets 413 from both routes" with scenarios {
  with_server(() => {
    dev = sign_up("dev")
    rows = `[["ann","#"]`.replace("#", "x".repeat(100_000)) + `,["ann",null]`.repeat(320) + "]"
    sheet = upload(dev, `["customer","address"]`, rows)
    for route in ["settlements/preview", "settlements"] {
      refusal = dev.post("{sheet}/{route}", `{"key":["customer"],"facts":["address"]}`)
      expect is_refusal(refusal, 413, "table_too_large")
    }
  })
}

test "when staff overwrite a cell as a plan for it is applied, their edit is never lost"
    with scenarios {
  with_server(() => {
    (dev, clerk) = (sign_up("dev"), sign_up("clerk"))
    sheet = upload_sheet(dev)
    _ = dev.put("{sheet}/staff/{id_of(clerk)}", "")
    asked = confirmed(dev, sheet, by_customer())
    statuses = simulate(
      only: [],
      () => tasks.all(
        () => dev.post("{sheet}/settlements", asked).status(),
        () => clerk.patch("{sheet}/rows/3", `{"cells":{"address":"7 Box"}}`).status(),
      ),
    )

    expect statuses is (200, 200) | (409, 200)
    expect dev.get("{sheet}/rows/3").text_at("cells.address") == "7 Box"
    expect dev.get("{sheet}/rows/9").json_at("cells.phone")
      == if statuses.0 == 200 { `""` } else { "null" }
  })
}

test "whatever fails, a plan is saved whole or not at all, and a retry gets its counts"
    with scenarios {
  with_server(() => {
    dev = sign_up("dev")
    sheet = split_by_zip(dev, movers)
    choices = `[{"key":{"customer":"ann"},"facts":{"zip":"100"}},{"key":{"customer":"bo"},"facts":{"zip":"101"}}]`
    asked = confirmed(dev, sheet, `{"key":["customer"],"facts":["zip"],"choices":` + choices + "}")
    (before, settled) = (rows_of(dev, sheet), "ann,100,Rye ann,100,Rye bo,101,Ayr bo,101,Ayr")
    retrying = dev.with_header("idempotency-key", "k")
    reply = simulate(() => retrying.post("{sheet}/settlements", asked))

    scenarios.power_loss()
    scenarios.start([])
    after = rows_of(dev, sheet)
    expect after == settled or (after == before and reply.end is not :status(200))
    expect counts(retrying.post("{sheet}/settlements", asked)) == [2, 0, 3, 4]
    expect rows_of(dev, sheet) == settled
  })
}
