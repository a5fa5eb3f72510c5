// The `from` and `next` of every list that comes in pages.
import json { Json }
import random
import server/scenarios { Reply, TestClient }
import ./samples { Value }
import ./scenes {
  city_of_zip, customers_and_zips, id_of, is_refusal, sign_up, split_sheet, upload, upload_orders,
  with_server, zip_of_customer, zipless_orders,
}
import ./flat

test "the rows that disagree are listed in pages, commonest version first" with scenarios {
  with_server(() => {
    dev = sign_up("dev")
    orders = upload_orders(dev)
    question = "{orders}/disagreements?key=customer&facts=address"
    expect dev.get(question).body == `{"disagreements":[],"next":null}`

    _ = dev.patch("{orders}/rows/1", `{"cells":{"address":"1 Elk"}}`)
    first = dev.get("{question}&limit=1")
    expect first.json_at("disagreements")
      == `[{"key":{"customer":"ann"},"facts":{"address":"1 Elm"},"rows":[2,4]}]`

    last = dev.get("{question}&from={first.text_at("next")}")
    expect last.json_at("disagreements.0.rows") == "[1]" and last.json_at("next") == "null"
    expect dev.get("{question}&from=9").status() == 400
    expect dev.get("{question}&from=x").status() == 400
  })
}

test "a wrong `from` is refused, and an empty one is the first page" with scenarios {
  list = each("rows", "base", "collections/customers")
  with_server(() => {
    dev = sign_up("dev")
    (path, twin) = ("{zipless_orders(dev)}/{list}?limit=1", "{zipless_orders(dev)}/{list}?limit=1")
    first = dev.get(path)
    next = first.text_at("next")
    for from in ["3", "zz", next[..next.size - 1], dev.get(twin).text_at("next")] {
      expect is_refusal(dev.get("{path}&from={from}"), 400, "bad_request")
    }

    expect dev.get("{path}&from=").body == first.body
  })
}

test "a `next` outlasts its row and a restart" with scenarios {
  with_server(() => {
    dev = sign_up("dev")
    rows = "{zipless_orders(dev)}/rows"
    next = dev.get("{rows}?limit=1").text_at("next")
    expect dev.delete("{rows}/1").status() == 204

    scenarios.kill()
    scenarios.start([])
    expect dev.get("{rows}?limit=1&from={next}").int_at("rows.0.id") == 2
  })
}

test "a `next` doesn't work for a new collection of the same name, by another key" with scenarios {
  with_server(() => {
    dev = sign_up("dev")
    collections = "{customers_and_zips(dev)}/collections"
    next = dev.get("{collections}/customers?limit=1").text_at("next")
    expect dev.delete("{collections}/customers").status() == 204

    by_item = `{"name":"customers","key":["item"],"facts":["customer"]}`
    expect dev.post(collections, by_item).status() == 201
    expect is_refusal(dev.get("{collections}/customers?limit=1&from={next}"), 400, "bad_request")
  })
}

// A list's path below its table, and a body if it takes one.
type Listing = (Text, Text)

// They're all different lists, and each has two pages or more in `busy_sheet`.
const listings: List<Listing> = [
  ("rows?", ""),
  ("base?", ""),
  ("collections/customers?", ""),
  ("collections/zips?", ""),
  ("disagreements?key=customer&facts=item&", ""),
  ("disagreements?key=zip&facts=item&", ""),
  ("disagreements?key=customer&key=zip&facts=item&", ""),
  ("disagreements?key=customer&facts=zip&facts=item&", ""),
  ("settlements/preview?", `{"key":["customer"],"facts":["item"]}`),
  ("settlements/preview?only=left&", `{"key":["customer"],"facts":["item"]}`),
  ("settlements/preview?", `{"key":["zip"],"facts":["item"]}`),
  ("settlements/preview?", `{"key":["customer"],"facts":["item","city"]}`),
]

fn busy_sheet(owner: TestClient) -> Text {
  split_sheet(
    owner,
    `["customer","zip","item","city"]`,
    `[["ann","1","tea","Rye"],["ann","1","jam","Rye"],["bo","2","tea","Ely"],["bo","2","jam","Ely"]]`,
    [zip_of_customer, city_of_zip],
  )
}

fn page(owner: TestClient, sheet: Str, listing: Listing, from: Str, limit: Int = 1) -> Reply {
  (path, body) = listing
  owner.call(
    if body == "" { "GET" } else { "POST" },
    "{sheet}/{path}limit={limit}&from={from}",
    body,
  )
}

test "each list takes just its own `next`, whole, whatever has been written since" with scenarios {
  listing = listings[each(0..listings.size)]
  with_server(() => {
    dev = sign_up("dev")
    (sheet, twin) = (busy_sheet(dev), busy_sheet(dev))
    next = page(dev, sheet, listing, "").text_at("next")
    var wrong: List<Text> = ["3", "1.-1.1", "%C3%A9", "{next}0", "0{next}", "{next}.{next}"]
    wrong.push(page(dev, twin, listing, "").text_at("next"))
    for other in listings.filter(other => other != listing) {
      wrong.push(page(dev, sheet, other, "").text_at("next"))
    }

    for at, byte in next.bytes {
      if at > 0 { wrong.extend([next[..at], next[at..]]) }
      wrong.push("{next[..at]}{if byte == '1' { 2 } else { 1 }}{next[at + 1..]}")
    }

    for from in wrong {
      expect is_refusal(page(dev, sheet, listing, from), 400, "bad_request")
    }

    // A stranger can't tell a real one from the rest.
    stranger = sign_up("stranger")
    for from in [next, "3"] { expect page(stranger, sheet, listing, from).status() == 404 }

    second = page(dev, sheet, listing, next)
    expect second.status() == 200 and second.body != page(dev, sheet, listing, "").body
    expect dev.patch("{sheet}/rows/1", `{"cells":{"item":"pie"}}`).status() == 200
    scenarios.kill()
    scenarios.start([])
    expect page(dev, sheet, listing, next).body == second.body
  })
}

test "a `next` works with the columns in another order, and with other choices" with scenarios {
  with_server(() => {
    dev = sign_up("dev")
    sheet = busy_sheet(dev)
    question: Listing = ("disagreements?key=customer&key=zip&facts=item&facts=city&", "")
    reordered: Listing = ("disagreements?key=zip&key=customer&facts=city&facts=item&", "")
    next = page(dev, sheet, question, "").text_at("next")
    expect page(dev, sheet, reordered, next).json_at("disagreements.0.rows") == "[2]"

    path = "{sheet}/settlements/preview?only=left&limit=1"
    asked = `{"key":["customer"],"facts":["item"]}`
    chosen = asked.replace("}", `,"choices":[{"key":{"customer":"ann"},"facts":{"item":"tea"}}]}`)
    second = dev.post("{path}&from={dev.post(path, asked).text_at("next")}", chosen)
    expect second.text_at("entries.0.key.customer") == "bo"
  })
}

const addresses: Listing = ("disagreements?key=customer&facts=address&", "")
const plan: Listing = ("settlements/preview?", `{"key":["customer"],"facts":["address"]}`)

const plan_left: Listing = ("settlements/preview?only=left&", plan.1)

// The vote settles Bo and Di, and leaves Ann and Cy.
fn half_tied_sheet(owner: TestClient) -> Text {
  upload(
    owner,
    `["customer","address"]`,
    """
      [["ann", "Oak"], ["ann", "Elm"], ["bo", "Oak"], ["bo", "Oak"], ["bo", "Ash"],
       ["cy", "Fir"], ["cy", "Yew"], ["di", "Bay"], ["di", "Bay"], ["di", "Ivy"]]
      """,
  )
}

test "the pages of the keys that are left pass over the settled ones" with scenarios {
  with_server(() => {
    dev = sign_up("dev")
    sheet = half_tied_sheet(dev)
    first = page(dev, sheet, plan_left, "")
    second = page(dev, sheet, plan_left, first.text_at("next"))
    expect second.json_at("next") == "null"
    for (reply, customer) in [(first, "ann"), (second, "cy")] {
      expect reply.int_at("entries.size") == 1
      expect reply.text_at("entries.0.key.customer") == customer
      expect reply.int_at("keys_settled") == 2 and reply.int_at("keys_left") == 2
      expect reply.text_at("confirm") == first.text_at("confirm")
    }
  })
}

// The access test in main.tests can't make these two routes work with a `from`.
test "a real `next` of the disagreements or of a preview works only for the owner" with scenarios {
  listing = each(addresses, plan, plan_left)
  with_server(() => {
    (dev, clerk, leaver) = (sign_up("dev"), sign_up("clerk"), sign_up("leaver"))
    (stranger, logged_out) = (sign_up("stranger"), scenes.log_in("dev"))
    (sheet, _) = (half_tied_sheet(dev), half_tied_sheet(stranger))
    for member in [clerk, leaver] {
      expect dev.put("{sheet}/staff/{id_of(member)}", "").status() == 204
    }

    expect dev.delete("{sheet}/staff/{id_of(leaver)}").status() == 204
    expect logged_out.post("/logout", "").status() < 300

    next = page(dev, sheet, listing, "").text_at("next")
    for (caller, status) in [
      (dev, 200),
      (clerk, 403),
      (leaver, 404),
      (stranger, 404),
      (logged_out, 401),
      (scenarios.anonymous(), 401),
    ] {
      reply = page(caller, sheet, listing, next)
      expect reply.status() == status and reply.body.contains("customer") == (status == 200)
    }
  })
}

data Version { rows: List<Int> }
data Entry { versions: List<Version> = [] }
data Page is Json { disagreements: List<Version> = [], entries: List<Entry> = [], next: Text? }

// The rows of each version, on a page of either kind.
fn Page.versions(self) -> List<List<Int>> {
  (@disagreements + @entries.flat_map(entry => entry.versions)).map(version => version.rows)
}

fn Page.rows(self) -> Set<Int> { Set.of(@versions().join([])) }

fn read(owner: TestClient, sheet: Str, listing: Listing, from: Str, limit: Int) -> Page {
  reply = page(owner, sheet, listing, from, limit)
  expect reply.status() == 200
  json.decode<Page>(reply.body)
}

// The versions on all the pages after this one.
fn rest(
  owner: TestClient,
  sheet: Str,
  listing: Listing,
  first: Page,
  limit: Int,
) -> List<List<Int>> {
  var versions = List<List<Int>>(), next = copy first.next
  while next is some(from) {
    later = read(owner, sheet, listing, from, limit)
    versions.append(later.versions())
    next = later.next
  }

  versions
}

test "settling the first page of disagreements doesn't hide the second" with scenarios {
  with_server(() => {
    dev = sign_up("dev")
    rows = `[["ann","Elm"],["ann","Elk"],["bo","Oak"],["bo","Oat"]]`
    sheet = upload(dev, `["customer","address"]`, rows)
    next = read(dev, sheet, addresses, "", 2).next else panic("Bo is on a second page")
    _ = dev.post("{sheet}/settle", `{"key":{"customer":"ann"},"facts":{"address":"Elm"}}`)
    expect read(dev, sheet, addresses, next, 2).disagreements.size == 2
  })
}

type Remedy = leave | correct | delete
type PageLimit = Int where 1 <= it <= 3

test "whatever is done about the rows on each page, no row that disagrees is skipped" (
  cells: [(Value, Value, Remedy); 12],
  limit: PageLimit,
) with scenarios {
  with_server(() => {
    dev = sign_up("dev")

    // No key is blank, so that there are several to page through.
    rows = cells.map<flat.Row>(((key, fact, _)) => [key.name, fact.cell()])
    sheet = upload(dev, `["customer","address"]`, json.encode(rows))
    var seen = List<Int>(), current = read(dev, sheet, addresses, "", limit)
    loop {
      for id in current.versions().join([]) {
        seen.push(id)
        match cells[id - 1].2 {
          :leave => {}
          :correct => _ = dev.patch("{sheet}/rows/{id}", `{"cells":{"address":"right"}}`)
          :delete => _ = dev.delete("{sheet}/rows/{id}")
        }
      }

      from = current.next else break
      current = read(dev, sheet, addresses, from, limit)
    }

    remaining = read(dev, sheet, addresses, "", 100).versions().join([])
    expect remaining.all(id => seen.has(id))
    if cells.all(cell => cell.2 is :leave) { expect seen == remaining }
  })
}

test "a row that's corrected to a later key doesn't hide that key" with scenarios {
  (listing, limit) = each((addresses, 2), (plan, 1))
  with_server(() => {
    dev = sign_up("dev")
    rows = `[["ann","Oak"],["ann","Elm"],["ann","Elm"],["bo","Oak"],["bo","Ash"]]`
    sheet = upload(dev, `["customer","address"]`, rows)
    first = read(dev, sheet, listing, "", limit)
    expect listing == plan or first.versions() == [[2, 3], [1]]

    _ = dev.patch("{sheet}/rows/1", `{"cells":{"customer":"bo"}}`)
    second = page(dev, sheet, listing, first.next else panic("Bo is on a second page"), limit)
    expect second.json_at("next") == "null"
    if listing == plan {
      expect second.json_at("entries.0.changes")
        == `[{"column":"address","before":"Ash","after":"Oak","rows":[5]}]`
    } else {
      expect second.json_at("disagreements")
        == `[{"key":{"customer":"bo"},"facts":{"address":"Oak"},"rows":[1,4]},`
          + `{"key":{"customer":"bo"},"facts":{"address":"Ash"},"rows":[5]}]`
    }
  })
}

test "a row that's corrected to a later version doesn't hide that version" with scenarios {
  with_server(() => {
    dev = sign_up("dev")
    rows = json.encode("AAABBCCD".char_list().map<List<Text>>(address => ["ann", "{address}"]))
    sheet = upload(dev, `["customer","address"]`, rows)
    first = read(dev, sheet, addresses, "", 2)
    expect first.versions() == [[1, 2, 3], [4, 5]]
    second = read(dev, sheet, addresses, first.next else panic("there are four versions"), 2)
    expect second.versions() == [[6, 7], [8]] and second.next is none

    _ = dev.patch("{sheet}/rows/4", `{"cells":{"address":"D"}}`)
    expect Set.of(rest(dev, sheet, addresses, first, 2).join([])).has_all(Set.of([6, 7, 8]))
  })
}

// Adds a row, deletes one, or changes its key, its fact or both. The row may be on any page, or
// gone.
fn edit_any_row(owner: TestClient, sheet: Str, edit rng: random.Rng) {
  customer = `"customer":` + ["null", `"0"`, `"1"`, `"2"`, `"3"`][rng.below(5)]
  address = `"address":"#"`.replace("#", "{rng.below(3)}")
  cells = `{"cells":{` + [customer, address, "{customer},{address}"][rng.below(3)] + "}}"
  row = "{sheet}/rows/{1 + rng.below(14)}"
  _ = match rng.below(6) {
    0 => owner.post("{sheet}/rows", `{"cells":{` + "{customer},{address}" + "}}")
    1 => owner.delete(row)
    else => owner.patch(row, cells)
  }
}

// No key has so large a majority, so each entry lists all its rows.
const all_left: Listing =
  ("settlements/preview?", `{"key":["customer"],"facts":["address"],"majority":99}`)

// Pages through a drawn table, which is edited after each of the first four pages.
fn page_while_editing(owner: TestClient, listing: Listing, limit: Int, edit rng: random.Rng) {
  rows = List<List<Text>>.filled_by(12, _ => ["{rng.below(4)}", "{rng.below(3)}"])
  sheet = upload(owner, `["customer","address"]`, json.encode(rows))
  whole = read(owner, sheet, listing, "", 1_000).versions()
  var current = read(owner, sheet, listing, "", limit)
  expect current.versions() + rest(owner, sheet, listing, current, limit) == whole

  var unseen = Set.of(whole.join([])), pages = 1
  loop {
    unseen = unseen.difference(current.rows())
    from = current.next else break
    for _ in 0..if pages <= 4 { rng.below(3) } else { 0 } {
      edit_any_row(owner, sheet, edit rng)
      unseen = unseen.intersection(read(owner, sheet, listing, "", 1_000).rows())
    }

    current = read(owner, sheet, listing, from, limit)
    pages += 1
    expect pages <= 4 + 12  // Four keys have three versions at most.
  }

  expect unseen.is_empty()
}

test "whatever is edited meanwhile, the pages show each row that disagrees throughout, and end" (
  seed: Int,
) with scenarios {
  listing = each(addresses, all_left)
  with_server(() => {
    dev = sign_up("dev")
    var rng = random.new(seed)
    for _ in 0..20 { page_while_editing(dev, listing, 1 + rng.below(3), edit rng) }
  })
}

test "settling some keys and adding rows doesn't bring back the keys that were left"
    with scenarios {
  (listing, limit) = each((addresses, 4), (addresses, 5), (all_left, 2))
  with_server(() => {
    dev = sign_up("dev")
    rows = List<List<Text>>.filled_by(8, at => ["{at % 4}", "{at / 4}"])
    sheet = upload(dev, `["customer","address"]`, json.encode(rows))
    first = read(dev, sheet, listing, "", limit)

    // Customer 0 is left. With five versions, the first page ends partway through customer 2.
    for customer in if limit == 5 { ["1", "2"] } else { ["1"] } {
      settlement = `{"key":{"customer":"#"},"facts":{"address":"0"}}`.replace("#", customer)
      expect dev.post("{sheet}/settle", settlement).status() == 200
    }

    for customer in ["0", "3"] {
      _ = dev.post(
        "{sheet}/rows",
        `{"cells":{"customer":"#","address":"0"}}`.replace("#", customer),
      )
    }

    expect rest(dev, sheet, listing, first, limit).join([])
      == if limit == 5 { [4, 10, 8] } else { [3, 7, 4, 10, 8] }
  })
}
