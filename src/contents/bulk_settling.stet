// Settling in bulk. A preview stores its plan in a draft too, which is how it meets the same
// limits.
part of contents

// Every cell that a plan changes, in the order of the rows. Its code is made from just this, so
// that the code outlasts any edit that leaves these as they are.
pub data Overwrites is Json { table_id: Text, rows: List<RowChange> }

// Whether these are just the cells that differ, in any table.
spec fn Overwrites.explain(self, before: Contents, after: Contents) -> Bool {
  (every change in @rows {
    before.shown((@table_id, change.id)) is some(was)
      and after.shown((@table_id, change.id)) is some(now)
      and change.turns(was, now)
  })
    and every id: Id {
      (after.rows.row(id) is none) == (before.rows.row(id) is none)
        and ((id.0 == @table_id and any change in @rows { change.id == id.1 })
          or after.shows_the_same(before, id))
    }
}

pub data Plan { entries: List<Entry>, overwrites: Overwrites }

// Whether each row that had a settled key still has it, and has its facts.
spec fn Plan.unites(self, dependency: Dependency, before: Contents, after: Contents) -> Bool {
  every entry in @entries {
    if entry.outcome is :settled(settled) {
      every id: Int {
        if before.shown((@overwrites.table_id, id)) is some(was)
            and flat.is_part(entry.key, was, dependency.key) {
          after.shown((@overwrites.table_id, id)) is some(now)
            and flat.is_part(entry.key, now, dependency.key)
            and flat.is_part(settled.facts, now, dependency.facts)
        }
      }
    }
  }
}

// Whether each row that changes had a settled key, which is neither blank nor skipped.
spec fn Plan.spares_other_keys(self, terms: Terms, before: Contents) -> Bool {
  every change in @overwrites.rows {
    before.shown((@overwrites.table_id, change.id)) is some(was) and any entry in @entries {
      entry.outcome is :settled(_)
        and flat.is_part(entry.key, was, terms.dependency.key)
        and not flat.is_blank(entry.key)
        and not terms.skip.has(entry.key)
    }
  }
}

// Whether each settled fact was chosen, or is one that a row with that key had.
spec fn Plan.invents_nothing(self, terms: Terms, before: Contents) -> Bool {
  every entry in @entries {
    if entry.outcome is :settled(settled) {
      settled.facts.size == terms.dependency.facts.size
        and every at, column in terms.dependency.facts {
          terms.chooses(entry.key, column, settled.facts[at]) or any id: Int {
            before.shown((@overwrites.table_id, id)) is some(was)
              and flat.is_part(entry.key, was, terms.dependency.key)
              and was.get(column) == some(settled.facts[at])
          }
        }
    }
  }
}

pub fn Contents.preview(self, table: Table, terms: Terms) -> Plan {
  @settled_draft(table, terms).plan
}

// `confirmation` has to be the code of a preview that listed the same changes.
pub fn Contents.settle_all(edit self, table: Table, terms: Terms, confirmation: Str?) -> Plan {
  claim if fails { identical(self, old self) }
  claim if succeeds { result.overwrites.table_id == table.id }
  claim if succeeds { result.overwrites.explain(old self, self) }
  claim if succeeds { result.unites(terms.dependency, old self, self) }
  claim if succeeds { result.spares_other_keys(terms, old self) }
  claim if succeeds { result.invents_nothing(terms, old self) }
  claim identical(@layouts, old @layouts)

  // It goes through just with the code that a preview would give now, and then makes that plan.
  claim if (old self).preview(table, terms) returns plan {
    if confirmation == codes.confirmation(plan.overwrites) {
      succeeds and result == plan
    } else {
      fails
    }
  } else {
    fails
  }

  SettledDraft { contents, plan } = take @settled_draft(table, terms)
  if confirmation != codes.confirmation(plan.overwrites) {
    fail error.conflict(
      "`confirm` isn't the code for what this would change now. Ask for a new preview.",
      code: "plan_changed",
    )
  }

  self = contents
  plan
}

data SettledDraft { contents: Contents, plan: Plan }

fn Contents.settled_draft(self, table: Table, terms: Terms) -> SettledDraft {
  claim if succeeds { result.plan.overwrites.table_id == table.id }
  claim if succeeds { result.plan.overwrites.explain(self, result.contents) }
  claim if succeeds { result.plan.unites(terms.dependency, self, result.contents) }
  claim if succeeds { result.plan.spares_other_keys(terms, self) }
  claim if succeeds { result.plan.invents_nothing(terms, self) }
  claim if succeeds { identical(result.contents.layouts, @layouts) }

  entries = settlements.plan(@layout(table).value, @all_rows(table), terms)
  rewrites = settlements.rewrites_in(entries)
  var draft = copy self
  draft.put_rewrites(table, rewrites)
  overwrites = Overwrites { table_id: table.id, rows: rewrites.map(rewrite => rewrite.change()) }
  SettledDraft { contents: draft, plan: Plan { entries, overwrites } }
}
