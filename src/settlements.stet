// Plans how to settle all of a split's disagreements at once.
import error
import ./disagreements { Version }
import ./flat { Cell, Edits, FlatRow, Row, RowChange, pick }
import ./layout { Dependency, Layout }
import ./quota
import ./shared_facts { SharedFacts }
import ./votes { Majority }

// What the owner asks for. `choices` and `skip` have keys, in the order of the dependency's
// columns.
pub data Terms {
  dependency: Dependency,
  majority: Majority = 50,
  choices: Map<Row, Edits> = Map(),
  skip: Set<Row> = Set(),
}

pub type Reason = skipped | no_majority | affects_other_rows | changes_key

// A whole row, as it is and as it will be.
pub data Rewrite { id: Int, before: Row, after: Row }

pub fn Rewrite.change(self) -> RowChange { flat.row_change(@id, @before, @after) }

pub data Settled { facts: Row, rewrites: List<Rewrite> }
pub data Left { reason: Reason, versions: List<Version> }
pub type Outcome = settled(Settled) | left(Left)
pub data Entry { key: Row, first_row: Int, outcome: Outcome }

// Where it sorts in the plan. As with a version's, a page can start from this.
pub fn Entry.place(self) -> List<Int> { [@first_row] }

// All that the entries rewrite, in the order of the rows.
pub fn rewrites_in(entries: [Entry]) -> List<Rewrite> {
  var rewrites = List<Rewrite>()
  for entry in entries {
    if entry.outcome is :settled(settled) { rewrites.extend(settled.rewrites) }
  }

  rewrites.sort_by_int(rewrite => rewrite.id)
  rewrites
}

// Has an entry for each key with disagreements, in the order of their first rows. An entry changes
// only rows with its own key, which they keep, so no entry changes another's votes.
pub fn plan(layout: Layout, rows: [FlatRow], terms: Terms) -> List<Entry> {
  dependency = terms.dependency
  var disputed = rows.group_by(row => pick(row.cells, dependency.key))
  disputed.retain((key, group) => not flat.is_blank(key) and disagree(group, dependency.facts))
  check_disputed("choices", terms.choices.keys(), disputed)
  check_disputed("skip", terms.skip.keys(), disputed)

  var shared = SharedFacts(layout), entries = List<Entry>(), new_bytes = 0
  for row in rows { shared.add(row.cells) }
  for key, group in disputed {
    settled = settle(layout, shared, terms, key, group) catch Reason(reason) {
      left = Left { reason, versions: disagreements.find(dependency, group) }
      entries.push(Entry { key, first_row: group[0].id, outcome: :left(left) })
      continue
    }

    for rewrite in settled.rewrites { shared.remove(rewrite.before) }
    for rewrite in settled.rewrites { shared.add(rewrite.after) }

    // A later entry may free some room, so until the end only the rewritten rows have to fit.
    new_bytes += settled.rewrites.sum(rewrite => flat.text_bytes(rewrite.after))
    quota.check_size(rows.size, layout.width, new_bytes)
    entries.push(Entry { key, first_row: group[0].id, outcome: :settled(settled) })
  }

  entries
}

fn disagree(group: [FlatRow], facts: [Size]) -> Bool {
  group.any(row => facts.any(column => row.cells[column] != group[0].cells[column]))
}

fn check_disputed(list: Literal, keys: [Row], disputed: Map<Row, List<FlatRow>>) {
  if keys.find_where(key => not disputed.has(key)) is some(at) {
    fail error.conflict("The key in {list}[{at}] has no disagreements.", code: "nothing_to_settle")
  }
}

// Fails with the first reason to leave the key that applies.
fn settle(
  layout: Layout,
  shared: SharedFacts,
  terms: Terms,
  key: Row,
  group: [FlatRow],
) -> Settled {
  if terms.skip.has(key) { fail Reason.skipped }
  dependency = terms.dependency
  facts = dependency.facts.map(column => fact_for(terms, key, group, column))
  var edits = Map<Size, Cell>()
  for at, column in dependency.facts { edits[column] = facts[at] }

  dissenting = group.filter(row => pick(row.cells, dependency.facts) != facts)
  var settling = SharedFacts(layout), settled = SharedFacts(layout)
  for row in dissenting { settling.add(row.cells) }

  var rewrites = List<Rewrite>(), new_bytes = 0, changes_key = false
  for row in dissenting {
    after = shared.edited(row.cells, edits, settling, settled) else fail Reason.affects_other_rows
    if pick(after, dependency.key) != key { changes_key = true }

    // A long cell on every row could come to many gigabytes.
    new_bytes += flat.text_bytes(after)
    quota.check_size(dissenting.size, layout.width, new_bytes) catch too_large {
      if changes_key { break }
      fail too_large
    }

    settled.add(after)
    rewrites.push(Rewrite { id: row.id, before: row.cells, after })
  }

  if changes_key { fail Reason.changes_key }
  Settled { facts, rewrites }
}

fn fact_for(terms: Terms, key: Row, group: [FlatRow], column: Size) -> Cell {
  if terms.choices.get(key) is some(choice) and choice.get(column) is some(cell) { return cell }
  votes.winner(group.map(row => row.cells[column]), terms.majority) else fail Reason.no_majority
}
