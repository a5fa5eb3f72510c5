// Tests of the server as a whole. Each file in routes/ has its own beside it.
import server/access_test { Customer }
import server/request_search
import server/scenarios { anonymous }
import server/two_worlds
import ./scenes { id_of, log_in, sign_up, split_customers, upload, with_server }

// The tests that take this find every route by themselves, and copy these requests.
fn set_up_customer(name: Str) -> Customer {
  (owner, spare) = (sign_up(name), log_in(name))
  file =
    "item,customer,address\n{name} tea,{name} ann,{name} elm\n{name} jam,{name} ann,{name} elm\n"
  orders = "/tables/" + owner.post("/tables/csv?name={name}", file, :text).text_at("id")
  _ = upload(owner, `["a","b"]`, `[["NAME a","NAME b"],["NAME c",null]]`.replace("NAME", name))
  pie = `{"cells":{"item":"NAME pie","customer":"NAME bo"}}`.replace("NAME", name)
  _ = owner.post("{orders}/rows", pie)
  _ = owner.patch("{orders}/rows/3", pie)
  _ = owner.post(
    "{orders}/rows",
    `{"cells":{"customer":"NAME bo","address":"NAME oak"}}`.replace("NAME", name),
  )
  _ = owner.get("{orders}/disagreements?key=customer&facts=address&facts=item")
  _ = owner.delete("{orders}/rows/4")
  _ = split_customers(owner, orders)

  (clerk, leaver) = (sign_up("{name}_clerk"), sign_up("{name}_leaver"))
  for member in [clerk, leaver] { _ = owner.put("{orders}/staff/{id_of(member)}", "") }
  Customer {
    people: [owner, clerk],
    refused: [
      (clerk, "DELETE /tables/:id"),
      (clerk, "/tables/:id/staff/*"),
      (clerk, "/tables/:id/disagreements"),
      (clerk, "POST /tables/:id/collections"),
    ],
    leavers: [
      (spare, spare.new_request("POST", "/logout", "")),
      (leaver, owner.new_request("DELETE", "{orders}/staff/{id_of(leaver)}", "")),
    ],
  }
}

test "each route keeps customers apart" with scenarios {
  set_time_limit(5m)

  // Someone may work for two developers, so either can add them by the id that they hand over.
  access_test.run(with_server, set_up_customer, [
    :shared_input("PUT /tables/:id/staff/:member", "member"),
  ])
}

test "no sequence of requests breaks a rule" (seed: request_search.Seed) with scenarios {
  request_search.run(with_server, seed, set_up_customer)
}

test "nobody else can tell that Ann has a table" with scenarios {
  two_worlds.run(with_server, worlds => {
    (ann, bo) = (set_up_customer("ann").people[0], set_up_customer("bo").people[0])
    _ = worlds.secretly(
      owner: ann,
      outsiders: [bo, anonymous()],
      () => ann.post("/tables", `{"name":"secrets","columns":["a"]}`),
    )
  })
}
