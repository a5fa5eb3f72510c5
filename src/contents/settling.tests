import ../drawn { crowded_rows, small_edits }

test "any key of nested collections is settled, or refused with nothing changed" {
  (table, start) = nested(crowded_rows)
  column: Size = each(0..5)
  for key in Set.of(crowded_rows.map(row => pick(row, [column]))) {
    for edits in small_edits().filter(edits => not edits.has(column)) {
      var stored = copy start
      stored.try_settle(table, [column], key, edits)
      stored.expect_consistent(table)
      expect keeps_rules(start, stored)
    }
  }
}

test "a full table can be settled in a way that makes it smaller" {
  (table, start) = new_table([
    ["a", "ann", none, none, none],
    ["bbbbbbbbbb", "ann", none, none, none],
    ["x".repeat(32_000_000 - 17), none, none, none, none],
  ])
  var stored = start
  expect stored.settle(table, Dependency { key: [1], facts: [0] }, ["ann"], ["bbb"]) == [1, 2]
}

test "a settlement that would change its key is refused for any other reason first" {
  (table, start) = new_table([
    ["tea", "ann", "1", "Rye", "a"],
    ["jam", "bo", "3", "Rye", "b"],
    ["egg", "bo", "3", "Rye", "b"],
    ["bun", "cy", "200", "Ely", "c"],
  ])
  var stored = start
  stored.try_split(table, [2], [3])
  by_city = Dependency { key: [3], facts: [2] }
  var full = copy stored
  _ = full.change_usage(table, usage => usage.text_bytes = 32_000_000)
  expect full.settle(table, by_city, ["Rye"], ["200"]) fails error.Error { status: 413, .. }

  // Row 1 would lose its key, and row 2 shares its tax with a row in Ely.
  stored.try_split(table, [1], [4])
  stored.try_write(table, 3, Map<Size, Cell>.of_pairs([(2, "200")]))
  with_tax = Dependency { key: [3], facts: [2, 4] }
  expect stored.settle(table, with_tax, ["Rye"], ["200", "a"]) fails error.Error(refusal)
    and refusal.code == "affects_other_rows"
}

test "when settled rows meet at a new key, the first one's facts are kept" {
  (table, start) = nested([
    ["tea", "ann", "N1", "Rye", "5"],
    ["jam", "bo", "N2", "Rye", "6"],
    ["jam", "ann", "N1", "Rye", "7"],
  ])
  var stored = start
  stored.try_settle(table, [3], ["Rye"], Map<Size, Cell>.of_pairs([(2, "N9")]))
  expect stored.row(table, 3).cells == ["jam", "ann", "N9", "Rye", "6"]
}
