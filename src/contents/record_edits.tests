import random
import ../by_hand { edited_alone }
import ../drawn { drawn_record_edit }

test "a record edit does what editing its rows would, or nothing" (
  seed: Int,
  is_sparse: Bool,
  is_old: Bool,
) {
  var rng = random.new(seed)
  (table, apart) = chained_table(edit rng, is_tangled: true, is_sparse: is_sparse)
  var start = apart
  inherited = start.inherit_blanks(table, is_old)
  for _ in 0..50 {
    split = copy start.layout(table).splits[rng.below(4)]
    number = start.links_in(table, split)[rng.below(12)]
    var stored = copy start
    stored.try_record_edit(
      table,
      split,
      number,
      drawn_record_edit(start.all_rows(table), split, edit rng),
    )
    stored.expect_consistent(table, inherited)
    expect keeps_rules(start, stored)
  }
}

test "a record edit never gives one of its rows a fact from another" (seed: Int, is_old: Bool) {
  var rng = random.new(seed)
  (table, apart) = chained_table(edit rng, is_tangled: true, is_sparse: true)
  var start = apart
  _ = start.inherit_blanks(table, is_old)
  (layout, before) = (start.layout(table), start.all_rows(table))
  for _ in 0..50 {
    split = layout.splits[rng.below(4)]
    number = start.links_in(table, split)[rng.below(12)]
    edits = drawn_record_edit(before, split, edit rng)
    var stored = copy start
    stored.edit_record(table, split, number, edits) catch _ {
      expect stored.all_rows(table) == before
      continue
    }

    ids = start.rows_using((table.id, number))
    record = stored.record(table, split, number)
    var named = Map<Size, Cell>()
    for at, column in split.dependency.columns() { named[column] = record.cells[at] }
    expect ids.map(id => stored.row(table, id)) == edited_alone(layout.value, before, ids, named)
  }
}

test "a rename needs room for its key on each of its rows, and no more" {
  (table, start) = nested_orders()
  zips = start.split_named(table, "c23")
  number = start.links_in(table, zips)[0]
  var full = start
  _ = full.change_usage(table, usage => {
    usage.text_bytes = 32_000_000 - 2
    usage.records = 500_000
  })

  before = full.all_rows(table)
  too_long = Map<Size, Cell>.of_pairs([(2, "N100")])
  expect full.edit_record(table, zips, number, too_long) fails error.Error { status: 413, .. }
  expect full.all_rows(table) == before
  full.try_record_edit(table, zips, number, Map<Size, Cell>.of_pairs([(2, "N10")]))
  expect full.row(table, 2).cells[2] == "N10"
}

test "rows that would disagree are shown, even if the first one's fact is too long for them all" {
  (table, start) =
    new_table([["tea", "ann", none, "x".repeat(1_000), "5"], ["jam", "ann", none, none, "6"]])
  var full = start
  full.try_split(table, [1], [2])
  full.try_split(table, [2], [3])
  _ = full.change_usage(table, usage => usage.text_bytes = 32_000_000 - 100)
  edits = Map<Size, Cell>.of_pairs([(1, each("ann", "anna")), (2, "N1")])
  expect full.refusal_of_edit(table, full.split_named(table, "c12"), 1, edits) == "contradicted"
}
