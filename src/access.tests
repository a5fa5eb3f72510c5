fn tx_for(user_id: Str) -> Tx { saved_state.fake_tx(user_id, Moment.epoch()) }

fn owned_by(owner: Str) -> Entry {
  Entry { owner, staff: ["bo", "cy"], name: "orders", header: ["customer"] }
}

// Whether the rule lets `user_id` make this edit, when Ann has the table "t", with Bo and Cy as its
// staff.
fn is_allowed(user_id: Str, make_edit: fn(edit Catalog)) -> Bool {
  var before = Catalog()
  before.entries.insert("t", owned_by("ann"))
  var after = copy before, tx = tx_for(user_id)
  make_edit(edit after)
  after.guard_changes(before, edit tx)
  tx.broken_rule is none
}

test "only its owner adds, changes or removes a table" {
  expect is_allowed("ann", catalog => catalog.entries.remove("t"))
  expect not is_allowed("bo", catalog => catalog.entries.remove("t"))
  expect not is_allowed("bo", catalog => catalog.entries.put("t", owned_by("bo")))
  expect not is_allowed("bo", catalog => catalog.entries.put("u", owned_by("ann")))
}

test "a member owns at most 100 tables" {
  var catalog = Catalog(), tx = tx_for("ann")
  for number in 1..100 { catalog.entries.insert("{number}", owned_by("ann")) }
  _ = catalog.add(edit tx, "last", ["a"])
  expect catalog.add(edit tx, "extra", ["a"]) fails error.Error { status: 409, .. }
}

test "staff can take only themselves off a table" {
  expect is_allowed("bo", catalog => catalog.entries.put("t", owned_by("ann").without("bo")))
  expect not is_allowed("bo", catalog => catalog.entries.put("t", owned_by("ann").without("cy")))
}
