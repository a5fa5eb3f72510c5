// The rules on every change, as they'd meet a route that forgot to check who its caller is.
import ./access { Table }
import ./layout { Dependency, Split }

fn tx_for(user_id: Str) -> Tx { saved_state.fake_tx(user_id, Moment.epoch()) }

fn split_off(edit state: State, table: Table, column: Size) {
  split = Split { name: "c{column}", dependency: Dependency { key: [0], facts: [column] } }
  expect state.contents.rearrange(table, state.contents.layout(table).with_split(split))
}

// Who may make this change to Ann's table. Bo is its staff, Cy is a stranger, and "" is a job.
fn allowed_users(change: fn(edit State, Table)) -> List<Text> {
  var before = State {}, anns_tx = tx_for("ann")
  table = before.catalog.add(edit anns_tx, "orders", ["customer", "address", "phone"])
  before.contents.add_table(table, [["di", "Elm", "1"], ["di", "Elm", "1"], ["ed", "Oak", "2"]])
  before.catalog.add_staff(table, "bo")
  split_off(edit before, table, 1)

  var after = copy before
  change(edit after, table)
  users: List<Text> = ["ann", "bo", "cy", ""]
  users.filter(user_id => {
    var tx = tx_for(user_id)
    after.guard_changes(before, edit tx)
    tx.broken_rule is none
  })
}

test "only its owner and staff change a table's rows and records" {
  edits = Map<Size, Text?>.of_pairs([(each(1, 2), "new")])  // One is in a record, and one in a row.
  expect allowed_users((state, table) => { _ = state.contents.write_row(table, 3, edits, none) })
    == ["ann", "bo"]
  expect allowed_users((state, table) => state.contents.remove_row(table, 1)) == ["ann", "bo"]
}

test "only its owner splits a table or has it erased" {
  expect allowed_users((state, table) => split_off(edit state, table, 2)) == ["ann"]
  expect allowed_users((state, table) => state.contents.remove_table(table, Moment.epoch()))
    == ["ann"]
}
