// Judges a bulk settlement by settling its keys one at a time.
import random
import ../by_hand { disputed_keys, rows_with }
import ../drawn { crowded_rows, drawn_terms, small_edits }
import ../samples { identifies }
import ../settlements { Reason }

// Returns the facts that it settled on, or fails with the reason to leave the key.
fn Contents.settle_by_vote(edit self, table: Table, terms: Terms, key: Row) -> Row {
  if terms.skip.has(key) { fail Reason.skipped }
  group = rows_with(@all_rows(table), terms.dependency.key, key)
  facts = terms.dependency.facts.map<Cell>(column => {
    if terms.choices.get(key)?.get(column) is some(chosen) { return chosen }
    cast = group.map(row => row.cells[column]).filter(cell => identifies([cell]))
    if cast.is_empty() { return group[0].cells[column] }
    cast.first_where(cell => cast.count(each => each == cell) * 100 > terms.majority * cast.size)
      else fail Reason.no_majority
  })

  _ = @settle(table, terms.dependency, key, facts) catch refusal {
    if refusal.code == "changes_key" { fail Reason.changes_key }
    expect refusal.code == "affects_other_rows"
    fail Reason.affects_other_rows
  }

  facts
}

fn Contents.try_settle_all(edit self, table: Table, terms: Terms) {
  start = copy self
  plan = @preview(table, terms)
  expect plan.entries.map(entry => entry.key) == disputed_keys(@all_rows(table), terms.dependency)

  var in_turn = copy self
  for entry in plan.entries {
    before = in_turn.all_rows(table)
    facts = in_turn.settle_by_vote(table, terms, entry.key) catch Reason(reason) {
      expect entry.outcome is :left(left) and left.reason == reason
      continue
    }

    rewrites = before
      .map(row => Rewrite {
        id: row.id,
        before: row.cells,
        after: in_turn.row(table, row.id).cells,
      })
      .filter(rewrite => rewrite.before != rewrite.after)
      .map(rewrite => Frozen.of(rewrite))
    expect entry.outcome == :settled(settlements.Settled { facts, rewrites })
  }

  expect @settle_all(table, terms, none) fails error.Error { status: 409, .. }
  expect @settle_all(table, terms, codes.confirmation(plan.overwrites)) == plan
  expect @all_rows(table) == in_turn.all_rows(table) and @records.size() == in_turn.records.size()
  expect @differences(start, table, written: 0)
    == plan.overwrites.rows.flat_map(row => differing(row.id, row.columns, row.before, row.after))
}

test "a plan does what settling its keys in turn would" (
  seed: Int,
  is_chained: Bool,
  is_old: Bool,
) {
  var rng = random.new(seed)
  (table, start) = if is_chained { chained_table(edit rng) } else { nested(crowded_rows) }
  var stored = start
  inherited = stored.inherit_blanks(table, is_old)
  for _ in 0..20 {
    var settled = copy stored
    settled.try_settle_all(table, drawn_terms(stored.all_rows(table), edit rng))
    settled.expect_consistent(table, inherited)
    expect keeps_rules(stored, settled)
  }
}

test "a plan needs room for its result, and no more" (seed: Int) {
  var rng = random.new(seed)
  (table, start) = chained_table(edit rng)
  for _ in 0..10 {
    terms = drawn_terms(start.all_rows(table), edit rng)
    code = codes.confirmation(start.preview(table, terms).overwrites)
    var roomy = copy start, full = copy start
    _ = roomy.settle_all(table, terms, code)
    _ = full.change_usage(table, usage => {
      usage.text_bytes += 32_000_000 - roomy.text_bytes(table)
      usage.records += 500_000 - roomy.records.size()
    })

    for (bytes, records) in [(1, 0), (0, 1)] {
      var over = copy full
      _ = over.change_usage(table, usage => {
        usage.text_bytes += bytes
        usage.records += records
      })

      expect over.preview(table, terms) fails error.Error { status: 413, .. }
      expect over.settle_all(table, terms, code) fails error.Error { status: 413, .. }
    }

    _ = full.settle_all(table, terms, code)
    expect full.all_rows(table) == roomy.all_rows(table)
  }
}

test "a plan's code works just while it would make the same changes, whatever is edited meanwhile" {
  (table, start) = nested(crowded_rows)
  terms = Terms { dependency: Dependency { key: [3], facts: [each(0, 1, 4)] } }
  code = codes.confirmation(start.preview(table, terms).overwrites)
  var at_once = copy start
  _ = at_once.settle_all(table, terms, code)
  previewed = at_once.differences(start, table, written: 0)

  for row in 1..=crowded_rows.size {
    for meanwhile in small_edits().filter(edits => edits.size == 1) {
      var edited = copy start
      edited.try_write(table, row, meanwhile)
      var afresh = copy edited
      afresh.try_settle_all(table, terms)
      if afresh.differences(edited, table, written: 0) == previewed {
        _ = edited.settle_all(table, terms, code)
        expect edited.all_rows(table) == afresh.all_rows(table)
      } else {
        expect edited.settle_all(table, terms, code) fails error.Error { status: 409, .. }
      }
    }
  }
}
