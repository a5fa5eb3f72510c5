// What the scenes share. A scene runs the real server on a simulated network, disk and clock.
import server/scenarios { TestClient, anonymous, as_user }
import /test/bodies { with_confirm, write_of }
import ./main

pub fn with_server(scene: fn()) { scenarios.run(main.main, scene) }

pub fn sign_up(name: Str) -> TestClient { as_user(name).with_login(enter("/join", name)) }

pub fn log_in(name: Str) -> TestClient { as_user(name).with_login(enter("/login", name)) }

pub fn id_of(member: TestClient) -> Text { enter("/login", member.name).text_at("id") }

fn enter(path: Str, name: Str) -> scenarios.Reply {
  anonymous().post(path, "name={name}&password={name}+password", :form)
}

// Uploads a table, and returns its path.
pub fn upload(owner: TestClient, columns: Str, rows: Str) -> Text {
  reply = owner.post("/tables", `{"name":"orders","columns":` + columns + `,"rows":` + rows + "}")
  "/tables/{reply.text_at("id")}"
}

// Rows 1 and 2 are duplicates, and rows 5 and 6 have the two kinds of blank.
pub fn upload_orders(owner: TestClient) -> Text {
  upload(
    owner,
    `["item","customer","address"]`,
    """
      [["tea", "ann", "1 Elm"], ["tea", "ann", "1 Elm"], ["jam", "bo", "2 Oak"],
       ["jam", "ann", "1 Elm"], ["pie", null, null], ["bun", "", ""]]
      """,
  )
}

pub fn split_customers(owner: TestClient, orders: Str) -> scenarios.Reply {
  owner.post("{orders}/collections", `{"name":"customers","key":["customer"],"facts":["address"]}`)
}

pub fn split_orders(owner: TestClient) -> Text {
  orders = upload_orders(owner)
  expect split_customers(owner, orders).status() == 201
  orders
}

pub fn split_sheet(owner: TestClient, columns: Str, rows: Str, splits: [Str]) -> Text {
  sheet = upload(owner, columns, rows)
  for split in splits {
    expect owner.post("{sheet}/collections", split).status() == 201
  }

  sheet
}

pub const zip_of_customer = `{"name":"customers","key":["customer"],"facts":["zip"]}`
pub const city_of_zip = `{"name":"zips","key":["zip"],"facts":["city"]}`

// Ann, Bo and Cy are records 1 to 3, and the zip codes 100 and 200 are records 4 and 5.
pub fn customers_and_zips(owner: TestClient) -> Text {
  split_sheet(
    owner,
    `["item","customer","zip","city"]`,
    """
      [["tea", "ann", "100", "Rye"], ["jam", "ann", "100", "Rye"], ["bun", "bo", "100", "Rye"],
       ["egg", "cy", "200", "Ely"]]
      """,
    [`{"name":"customers","key":["customer"],"facts":["zip","city"]}`, city_of_zip],
  )
}

// Ann is record 1. She has no zip code, so each of her orders has a city of its own.
pub fn zipless_orders(owner: TestClient) -> Text {
  split_sheet(
    owner,
    `["item","customer","zip","city"]`,
    `[["tea","ann",null,"Rye"],["jam","ann",null,"Ely"],["egg","cy","200","Hull"]]`,
    [zip_of_customer, city_of_zip],
  )
}

// Edits a record, which is named as in "customers/1".
pub fn send(client: TestClient, sheet: Str, record: Str, cells: Str) -> scenarios.Reply {
  client.patch("{sheet}/collections/{record}", write_of(cells))
}

pub fn is_refusal(reply: scenarios.Reply, status: Int, code: Str) -> Bool {
  reply.status() == status and reply.text_at("error") == code
}

// The rows of the CSV, with a space between them.
pub fn rows_of(client: TestClient, sheet: Str) -> Text {
  client.get("{sheet}/csv").body.lines()[1..].join(" ")
}

// A flat write, with the code from its warning.
pub fn confirming(warning: scenarios.Reply, cells: Str) -> Text {
  with_confirm(write_of(cells), warning.text_at("confirm"))
}

// A request to settle in bulk, with the code from its preview.
pub fn confirmed(owner: TestClient, sheet: Str, asked: Str) -> Text {
  with_confirm(asked, owner.post("{sheet}/settlements/preview", asked).text_at("confirm"))
}
