// Writes to long chains of collections, which are judged only by where they end up.
import random
import ../drawn { drawn_cell }
import ../samples { identifies }

// Makes a flat edit, a record edit or a settlement, and returns the cells that it named. Those are
// mostly a collection's key, since that's when other cells follow.
fn Contents.drawn_write(edit self, table: Table, edit rng: random.Rng) -> Edits {
  row = @row(table, 1 + rng.below(12))
  split = copy @layout(table).splits[rng.below(4)]
  kind = rng.below(4)
  var columns = if kind == 0 { copy split.dependency.facts } else { copy split.dependency.key }
  if kind > 0 and rng.below(4) == 0 { columns.push(rng.below(7)) }
  edits = Map.of(columns, column => {
    known = @row(table, 1 + rng.below(12)).cells[column]
    (column, if rng.below(4) == 0 { drawn_cell(edit rng, 9) } else { known })
  })

  if kind == 0 {
    @try_edit_facts(table, split, @record_page(table, split, "", 1).items[0].id, edits)
  } else if kind == 1 {
    _ = @write_row(table, row.id, edits, none) catch NeedsConfirmation(warning) {
      @write_row(table, row.id, edits, warning.confirmation)
    }
  } else {
    free: List<Size> = [0, 1, 2]
    key = rng.sample(free.filter(column => not edits.has(column)), 1)
    dependency = Dependency { key, facts: edits.keys() }
    _ = @settle(table, dependency, pick(row.cells, key), edits.values()) catch refusal {
      is_filled_in = identifies(pick(row.cells, key))
      expect refusal.code == if is_filled_in { "affects_other_rows" } else { "blank_key" }
      return Map()
    }
  }

  edits
}

// A cell has what was sent, or else the fact that its row's final key had. If that key is new, it's
// the old cell of one of the rows that have it now, and if it's blank, it's the row's own.
fn Contents.expect_no_stray_cells(self, before: Contents, table: Table, edits: Edits) {
  (old_rows, new_rows) = (before.all_rows(table), @all_rows(table))
  for at, row in new_rows {
    for column, cell in row.cells {
      if edits.get(column) == some(cell) { continue }
      split = @layout(table).splits.first_where(each => each.dependency.facts.has(column)) else {
        expect cell == old_rows[at].cells[column]
        continue
      }

      columns = split.dependency.key
      key = pick(row.cells, columns)
      if not identifies(key) {
        expect cell == old_rows[at].cells[column]
        continue
      }

      source = old_rows.find_where(was => pick(was.cells, columns) == key) else new_rows.find_where(
        now => pick(now.cells, columns) == key and old_rows[now.id - 1].cells[column] == cell
      )
      expect source is some(other) and old_rows[other].cells[column] == cell
    }
  }
}

test "no write gives a row a cell from an unrelated one" (seed: Int) {
  var rng = random.new(seed)
  (table, start) = chained_table(edit rng)
  for _ in 0..50 {
    var stored = copy start
    edits = stored.drawn_write(table, edit rng)
    stored.expect_no_stray_cells(start, table, edits)
    stored.expect_consistent(table)
    expect keeps_rules(start, stored)
  }
}

test "a write needs no more room than the table takes before it or after it" (seed: Int) {
  var rng = random.new(seed)
  (table, start) = chained_table(edit rng)
  for _ in 0..20 {
    var roomy = copy start, full = copy start, same_draws = copy rng
    _ = roomy.drawn_write(table, edit rng)
    largest = max(start.text_bytes(table), roomy.text_bytes(table))
    _ = full.change_usage(table, usage => usage.text_bytes += 32_000_000 - largest)
    most_records = max(start.records.size(), roomy.records.size())
    _ = full.change_usage(table, usage => usage.records += 500_000 - most_records)
    _ = full.drawn_write(table, edit same_draws)
    expect full.all_rows(table) == roomy.all_rows(table)
  }
}
