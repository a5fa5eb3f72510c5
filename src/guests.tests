// Orders with no customer, through the routes. A blank key identifies nobody.
import server/scenarios { TestClient }
import /test/bodies { write_of }
import ./scenes {
  city_of_zip, confirming, is_refusal, sign_up, split_customers, split_sheet, upload, with_server,
}

fn upload_guests(owner: TestClient) -> Text {
  upload(
    owner,
    `["item","customer","address"]`,
    """
      [["tea", "ann", "1 Elm"], ["jam", "ann", "1 Elm"], ["pie", null, "5 Fir"],
       ["bun", null, "6 Yew"], ["egg", "bo", "2 Oak"], ["ham", "bo", "2 Oak"],
       ["nut", "", "7 Ash"], ["oil", "", "7 Ash"]]
      """,
  )
}

fn affects_no_others(reply: scenarios.Reply) -> Bool {
  reply.status() == 200 and reply.json_at("affected_rows") == "[]"
}

test "each guest has a record of their own, through a split and flat writes" with scenarios {
  with_server(() => {
    dev = sign_up("dev")
    orders = upload_guests(dev)
    (rows, customers) = ("{orders}/rows", "{orders}/collections/customers")
    before = dev.get("{orders}/csv").body
    split = split_customers(dev, orders)
    expect split.status() == 201 and split.int_at("record_count") == 6

    scenarios.power_loss()
    scenarios.start([])
    base = dev.get("{orders}/base")
    expect Set.of([3, 4, 7, 8].map(id => base.int_at("rows.{id - 1}.links.customers"))).size == 4
    expect dev.get("{orders}/csv").body == before

    added = dev.post(rows, `{"cells":{"item":"fig"}}`)
    expect added.int_at("id") == 9
    expect added.json_at("cells") == `{"item":"fig","customer":null,"address":null}`
    expect affects_no_others(dev.patch("{rows}/7", write_of(`{"address":"8 Bay"}`)))
    expect dev.get("{rows}/8").text_at("cells.address") == "7 Ash"
    expect dev.get(customers).int_at("records.size") == 7

    expect dev.patch("{rows}/3", write_of(`{"customer":"ann"}`)).text_at("cells.address") == "1 Elm"
    expect dev.get(customers).int_at("records.size") == 6
    expect dev.patch("{rows}/5", write_of(`{"customer":null}`)).text_at("cells.address") == "2 Oak"
    expect dev.get(customers).int_at("records.size") == 7
    expect affects_no_others(dev.patch("{rows}/5", write_of(`{"address":"3 Ivy"}`)))
    expect dev.get("{rows}/6").text_at("cells.address") == "2 Oak"
  })
}

test "one blank cell makes a key blank, and a space doesn't" with scenarios {
  with_server(() => {
    dev = sign_up("dev")
    columns = `["shop","customer","address"]`
    rows = `[["north",null,"5 Fir"],["north",null,"6 Yew"]]`
    split = `{"name":"customers","key":["shop","customer"],"facts":["address"]}`
    made = dev.post("{upload(dev, columns, rows)}/collections", split)
    expect made.status() == 201 and made.int_at("record_count") == 2

    spaced = upload(dev, columns, rows.replace("null", `" "`))
    refused = dev.post("{spaced}/collections", split)
    expect is_refusal(refused, 409, "contradicted")
  })
}

test "a guest's zip code gives a shared city, and a blank zip code doesn't" with scenarios {
  with_server(() => {
    dev = sign_up("dev")
    cells = `[["ann","100","Rye"],["ann","100","Rye"],[null,"100","Rye"]]`
    customers = `{"name":"customers","key":["customer"],"facts":["zip","city"]}`
    orders = split_sheet(dev, `["customer","zip","city"]`, cells, [customers, city_of_zip])

    warning = dev.patch("{orders}/rows/3", write_of(`{"city":"Ely"}`))
    expect warning.status() == 409 and warning.json_at("affected_rows") == "[1,2]"

    no_zip = `{"zip":null}`
    asked = confirming(dev.patch("{orders}/rows/1", write_of(no_zip)), no_zip)
    _ = dev.patch("{orders}/rows/1", asked)
    expect dev.get("{orders}/csv").body.lines()[1..] == ["ann,,Rye", "ann,,Rye", ",100,Rye"]
    expect affects_no_others(dev.patch("{orders}/rows/1", write_of(`{"city":"Ely"}`)))

    // Ann now has two cities, so they can't go back to the customers.
    expect dev.delete("{orders}/collections/zips").status() == 204
    expect dev.get("{orders}/collections").json_at("base_columns") == `["customer","city"]`
    expect dev.get("{orders}/csv").body.lines()[1..] == ["ann,,Ely", "ann,,Rye", ",100,Rye"]
  })
}

test "a blank key has no disagreements, and can't be settled" with scenarios {
  with_server(() => {
    dev = sign_up("dev")
    orders = upload_guests(dev)
    before = dev.get("{orders}/csv").body
    listed = dev.get("{orders}/disagreements?key=customer&facts=address")
    expect listed.json_at("disagreements") == "[]"

    // No row has the last of these.
    for key in [`{"customer":null}`, `{"customer":""}`, `{"customer":"ann","item":""}`] {
      refused = dev.post("{orders}/settle", `{"facts":{"address":"5 Fir"},"key":` + key + "}")
      expect is_refusal(refused, 409, "blank_key")
    }

    expect dev.get("{orders}/csv").body == before
  })
}

test "guests count neither for a proposal nor against it" with scenarios {
  with_server(() => {
    dev = sign_up("dev")
    found = dev.get("{upload_guests(dev)}/proposals")
    counts = `"repeated_cells":2,"rows_to_settle":{"address":0},"disagreements":[],`
    expect found.body.contains(`{"key":["customer"],"facts":["address"],` + counts)
  })
}
