// A flat write is tried on a draft, which is kept only if it changes no other row or the caller has
// confirmed what it changes.
part of contents

// The cells that change in a row because one of its keys does, as its city follows its zip code.
pub data RelinkedRow { id: Int, columns: List<Size>, before: Row, after: Row }

fn relinked_row(id: Int, before: [Cell], after: [Cell]) -> RelinkedRow {
  var columns = List<Size>()
  for column, cell in before {
    if cell != after[column] { columns.push(column) }
  }

  RelinkedRow { id, before: pick(before, columns), after: pick(after, columns), columns }
}

// All that a write does to other rows.
pub data Effects is Json {
  table_id: Text,
  changes: List<SharedChange>,
  relinked: List<RelinkedRow>,
}

// It stops matching if any part of the effects is different when the caller confirms them.
fn Effects.confirmation(self) -> Text {
  claim result == codec.hex(sha256.sha256(json.encode(self)))

  codec.hex(sha256.sha256(json.encode(self)))
}

// So different effects share a code only if SHA-256 has a collision.
pub proof fn nothing_is_left_out_of_the_hash(a: Effects, b: Effects) {
  claim if json.encode(a) == json.encode(b) {
    json.try_decode<Effects>(json.encode(a)) == a and a == b
  }
}

// The write wasn't made. Repeating it with `confirmation` allows just these effects.
pub data NeedsConfirmation { effects: Effects, confirmation: Text }

pub data Written { row: FlatRow, effects: Effects }

data Draft { contents: Contents, written: Written }

// Edits the row `id`, or adds a row if that's none.
pub fn Contents.write_row(
  edit self,
  table: Table,
  id: Int?,
  edits: Edits,
  confirmation: Str?,
) -> Written {
  claim if succeeds and confirmation is none {
    @spares_other_rows(old self, (table.id, result.row.id))
  }

  claim if succeeds and id is some(asked) { result.row.id == asked }
  claim if fails { identical(self, old self) }

  // A code that's missing, wrong or stale lets through only a write that has no effects.
  claim if succeeds and not result.effects.changes.is_empty() {
    confirmation == result.effects.confirmation()
  }

  // The right code does let it through, and a warning gives that code.
  claim if (old self).draft(table, id, edits) returns draft {
    effects = draft.written.effects
    if effects.changes.is_empty() or confirmation == effects.confirmation() {
      succeeds and result.effects == effects
    } else {
      fails NeedsConfirmation(warning)
        and warning.effects == effects
        and warning.confirmation == effects.confirmation()
    }
  }

  // Nothing else refuses it, unless there's no such row or the table would be too large.
  claim if fails error.Error {
    (id is some(asked) and (old @rows).row((table.id, asked)) is none)
      or quota.check_size failed _
      or quota.check_records failed _
  }

  Draft { contents, written } = take @draft(table, id, edits)
  if not written.effects.changes.is_empty() {
    needed = written.effects.confirmation()
    if confirmation != needed {
      fail NeedsConfirmation { effects: written.effects, confirmation: needed }
    }
  }

  self = contents
  written
}

// The copy is cheap, since it shares the rows that it doesn't edit.
fn Contents.draft(self, table: Table, id: Int?, edits: Edits) -> Draft {
  var after = copy self
  applied = after.write_through(table, id, edits)
  relinked = applied.relinked.map(
    other => relinked_row(other, @cells_of(table, other), after.cells_of(table, other))
  )
  effects = Effects { table_id: table.id, changes: applied.changes, relinked }
  Draft { contents: after, written: Written { row: applied.row, effects } }
}
