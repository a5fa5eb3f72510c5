// Settling in bulk. A preview stores its plan in a draft too, which is how it meets the same
// limits.
part of contents

// Every cell that a plan changes, in the order of the rows. Its code is made from just this, so
// that the code outlasts any edit that leaves these as they are.
pub data Overwrites is Json { table_id: Text, rows: List<RowChange> }

pub fn Overwrites.confirmation(self) -> Text { codec.hex(sha256.sha256(json.encode(self))) }

pub data Plan { entries: List<Entry>, overwrites: Overwrites }

pub fn Contents.preview(self, table: Table, terms: Terms) -> Plan {
  @settled_draft(table, terms).plan
}

// `confirmation` has to be the code of a preview that listed the same changes.
pub fn Contents.settle_all(edit self, table: Table, terms: Terms, confirmation: Str?) -> Plan {
  SettledDraft { contents, plan } = take @settled_draft(table, terms)
  if confirmation != plan.overwrites.confirmation() {
    fail error.conflict(
      "`confirm` isn't the code for what this would change now. Ask for a new preview.",
      code: "plan_changed",
    )
  }

  self = contents
  plan
}

data SettledDraft { contents: Contents, plan: Plan }

fn Contents.settled_draft(self, table: Table, terms: Terms) -> SettledDraft {
  entries = settlements.plan(@layout(table).value, @all_rows(table), terms)
  rewrites = settlements.rewrites_in(entries)
  var draft = copy self
  draft.put_rewrites(table, rewrites)
  overwrites = Overwrites { table_id: table.id, rows: rewrites.map(rewrite => rewrite.change()) }
  SettledDraft { contents: draft, plan: Plan { entries, overwrites } }
}

// A row may change a record for rows that are still waiting, which then get their own cells.
fn Contents.put_rewrites(edit self, table: Table, rewrites: [Rewrite]) {
  start = @usage_of(table)
  var waiting = Set.of(rewrites.map(rewrite => rewrite.id)), left = Set<Int>()
  for rewrite in rewrites {
    if not waiting.swap_remove(rewrite.id) { panic("a plan rewrites a row only once") }
    changes = @put_row(table, FlatRow { id: rewrite.id, cells: rewrite.after }, edit left)
    if not affected_rows(changes).all(other => waiting.has(other)) {
      panic("a plan leaves a key that would affect other rows")
    }

    quota.check_records(@usage_of(table).last_record_id - start.last_record_id)
  }

  @remove_unused(table, left.keys())
  grown = rewrites.sum(rewrite => growth(rewrite.before, rewrite.after))
  @count_growth(table, rows: 0, text_bytes: grown)
}
