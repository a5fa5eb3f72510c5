// Plans how to settle all of a split's disagreements at once.
import error
import ./bookmarks { Bookmark, Page, Spot }
import ./disagreements { Version }
import ./flat { Cell, Edits, FlatRow, Row, RowChange, is_part, pick }
import ./layout { Dependency, Layout }
import ./quota
import ./shared_facts { SharedFacts }
import ./votes { Majority }

// What the owner asks for. `choices` and `skip` have keys, in the order of the dependency's
// columns.
pub data Terms {
  dependency: Dependency,
  majority: Majority = 50,
  choices: Map<Row, Edits> = Map(),
  skip: Set<Row> = Set(),
}

pub type Reason = skipped | no_majority | affects_other_rows | changes_key

// A whole row, as it is and as it will be. Lists share these, since a plan may have the whole
// table.
pub data Rewrite { id: Int, before: Row, after: Row }

pub fn Rewrite.change(self) -> RowChange { flat.row_change(@id, @before, @after) }

pub data Settled { facts: Row, rewrites: List<Frozen<Rewrite>> }
pub data Left { reason: Reason, versions: List<Version> }
pub type Outcome = settled(Settled) | left(Left)
pub data Entry { key: Row, rows: List<Int>, outcome: Outcome }

// A page of a plan's entries, or of just those whose keys are left.
pub fn page(
  take entries: List<Entry>,
  only_left: Bool,
  from: Bookmark?,
  limit: Size,
) -> Page<Entry> {
  var listed = List<Entry>(), unlisted = List<Spot>()
  for entry in take entries {
    if only_left and entry.outcome is :settled(_) {
      unlisted.push(Spot.of_key(entry.rows))
    } else {
      listed.push(entry)
    }
  }

  bookmarks.page(listed, entry => Spot.of_key(entry.rows), unlisted, from, limit)
}

// Whether it gives the facts to just the rows with this key that have others, and keeps their key.
pub spec fn Settled.unites(self, key: Row, dependency: Dependency, rows: [FlatRow]) -> Bool {
  (every rewrite in @rewrites {
    (any row in rows { row.id == rewrite.id and row.cells == rewrite.before })
      and is_part(key, rewrite.before, dependency.key)
      and is_part(key, rewrite.after, dependency.key)
      and is_part(@facts, rewrite.after, dependency.facts)
  })
    and every row in rows {
      if is_part(key, row.cells, dependency.key)
          and not is_part(@facts, row.cells, dependency.facts) {
        any rewrite in @rewrites { rewrite.id == row.id }
      }
    }
}

pub spec fn Terms.chooses(self, key: Row, column: Size, cell: Cell) -> Bool {
  @choices.get(key) is some(choice) and choice.get(column) == some(cell)
}

// Whether each fact was chosen, or is one that a row with this key has.
pub spec fn Settled.invents_nothing(self, key: Row, terms: Terms, rows: [FlatRow]) -> Bool {
  @facts.size == terms.dependency.facts.size and every at, column in terms.dependency.facts {
    terms.chooses(key, column, @facts[at]) or any row in rows {
      is_part(key, row.cells, terms.dependency.key) and row.cells.get(column) == some(@facts[at])
    }
  }
}

// All that the entries rewrite, in the order of the rows.
pub fn rewrites_in(entries: [Entry]) -> List<Frozen<Rewrite>> {
  claim every rewrite in result {
    any entry in entries {
      entry.outcome is :settled(settled) and settled.rewrites.has(rewrite)
    }
  }

  claim every entry in entries {
    if entry.outcome is :settled(settled) {
      every rewrite in settled.rewrites { result.has(rewrite) }
    }
  }

  var rewrites = List<Frozen<Rewrite>>()
  for entry in entries {
    if entry.outcome is :settled(settled) { rewrites.extend(settled.rewrites) }
  }

  rewrites.sort_by_int(rewrite => rewrite.id)
  rewrites
}

// Has an entry for each key with disagreements, in the order of their first rows. An entry changes
// only rows with its own key, which they keep, so no entry changes another's votes.
pub fn plan(layout: Layout, rows: [FlatRow], terms: Terms) -> List<Entry> {
  claim if succeeds {
    every entry in result {
      if entry.outcome is :settled(settled) {
        not flat.is_blank(entry.key)
          and not terms.skip.has(entry.key)
          and settled.unites(entry.key, terms.dependency, rows)
          and settled.invents_nothing(entry.key, terms, rows)
      }
    }
  }

  claim if succeeds {
    every j, entry in result {
      every i in 0..j { result[i].key != entry.key }
    }
  }

  dependency = terms.dependency
  disputed = disputed_groups(dependency, rows)
  check_disputed("choices", terms.choices.keys(), disputed)
  check_disputed("skip", terms.skip.keys(), disputed)

  var shared = SharedFacts(layout), entries = List<Entry>(), new_bytes = 0
  for row in rows { shared.add(row.cells) }
  for key, group in disputed {
    ids = group.map(row => row.id)
    settled = settle(layout, shared, terms, key, group) catch Reason(reason) {
      left = Left { reason, versions: disagreements.find(dependency, group) }
      entries.push(Entry { key, rows: ids, outcome: :left(left) })
      continue
    }

    for rewrite in settled.rewrites { shared.remove(rewrite.before) }
    for rewrite in settled.rewrites { shared.add(rewrite.after) }

    // A later entry may free some room, so until the end only the rewritten rows have to fit.
    new_bytes += settled.rewrites.sum(rewrite => flat.text_bytes(rewrite.after))
    quota.check_size(rows.size, layout.width, new_bytes)
    entries.push(Entry { key, rows: ids, outcome: :settled(settled) })
  }

  entries
}

// Whether `group` has just the rows with this key.
spec fn is_group(group: [FlatRow], key: Row, columns: [Size], rows: [FlatRow]) -> Bool {
  (every row in group { rows.has(row) and is_part(key, row.cells, columns) })
    and every row in rows {
      if is_part(key, row.cells, columns) { group.has(row) }
    }
}

// The rows of each key that has disagreements.
fn disputed_groups(dependency: Dependency, rows: [FlatRow]) -> Map<Row, List<FlatRow>> {
  claim every key, group in result {
    not flat.is_blank(key) and is_group(group, key, dependency.key, rows)
  }

  var groups = Map<Row, List<FlatRow>>()
  for done, row in rows {
    invariant every key, group in groups {
      every each in group { rows.has(each) and is_part(key, each.cells, dependency.key) }
    }

    invariant every at in 0..done {
      every key: Row {
        if is_part(key, rows[at].cells, dependency.key) {
          groups.get(key) is some(group) and group.has(rows[at])
        }
      }
    }

    groups.get_or_insert(pick(row.cells, dependency.key), []).push(row)
  }

  groups.retain((key, group) => not flat.is_blank(key) and disagree(group, dependency.facts))
  groups
}

fn disagree(group: [FlatRow], facts: [Size]) -> Bool {
  group.any(row => facts.any(column => row.cells[column] != group[0].cells[column]))
}

fn check_disputed(list: Literal, keys: [Row], disputed: Map<Row, List<FlatRow>>) {
  if keys.find_where(key => not disputed.has(key)) is some(at) {
    fail error.conflict("The key in {list}[{at}] has no disagreements.", code: "nothing_to_settle")
  }
}

// Fails with the first reason to leave the key that applies.
fn settle(
  layout: Layout,
  shared: SharedFacts,
  terms: Terms,
  key: Row,
  group: [FlatRow],
) -> Settled {
  proved require every row in group { is_part(key, row.cells, terms.dependency.key) }
  claim if terms.skip.has(key) { fails }
  claim if succeeds { result.unites(key, terms.dependency, group) }
  claim if succeeds { result.invents_nothing(key, terms, group) }

  if terms.skip.has(key) { fail Reason.skipped }
  dependency = terms.dependency
  facts = dependency.facts.map(column => fact_for(terms, key, group, column))
  var edits = Map<Size, Cell>()
  for at, column in dependency.facts { edits[column] = facts[at] }
  prove every at, column in dependency.facts { edits.get(column) == some(facts[at]) }

  dissenting = group.filter(row => pick(row.cells, dependency.facts) != facts)
  prove every row in group {
    is_part(facts, row.cells, dependency.facts) or dissenting.has(row)
  }

  Settled { facts, rewrites: rewrite_all(layout, shared, dependency.key, dissenting, edits) }
}

// Fails if the edits would affect other rows, or change these rows' `key` columns.
fn rewrite_all(
  layout: Layout,
  shared: SharedFacts,
  key: [Size],
  rows: [FlatRow],
  edits: Edits,
) -> List<Frozen<Rewrite>> {
  claim if succeeds {
    result.size == rows.size and every at, rewrite in result { rewrite.edits(rows[at], edits, key) }
  }

  var settling = SharedFacts(layout), settled = SharedFacts(layout)
  for row in rows { settling.add(row.cells) }

  var rewrites = List<Frozen<Rewrite>>(), new_bytes = 0, changes_key = false
  for row in rows {
    invariant changes_key or every at, rewrite in rewrites { rewrite.edits(rows[at], edits, key) }

    after = shared.edited(row.cells, edits, settling, settled) else fail Reason.affects_other_rows
    if key.any(column => after[column] != row.cells[column]) { changes_key = true }

    // A long cell on every row could come to many gigabytes.
    new_bytes += flat.text_bytes(after)
    quota.check_size(rows.size, layout.width, new_bytes) catch too_large {
      if changes_key { break }
      fail too_large
    }

    settled.add(after)
    rewrites.push(Frozen.of(Rewrite { id: row.id, before: row.cells, after }))
  }

  if changes_key { fail Reason.changes_key }
  rewrites
}

// Whether it makes the edits to this row, and leaves its `key` columns alone.
spec fn Rewrite.edits(self, row: FlatRow, edits: Edits, key: [Size]) -> Bool {
  @id == row.id
    and @before == row.cells
    and flat.has_edits(@after, edits)
    and every column in key { @after.get(column) == @before.get(column) }
}

fn fact_for(terms: Terms, key: Row, group: [FlatRow], column: Size) -> Cell {
  claim if succeeds {
    terms.chooses(key, column, result) or any row in group { row.cells.get(column) == some(result) }
  }

  if terms.choices.get(key) is some(choice) and choice.get(column) is some(cell) { return cell }
  votes.winner(group.map(row => row.cells[column]), terms.majority) else fail Reason.no_majority
}
