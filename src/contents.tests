// Sets up stored tables, and has a `try_` for each kind of change, which judges it by the flat rows
// before and after. The tests here mix every kind. Each part of contents.stet has its own beside
// it, and they can use all of this.
import random
import server/saved_state
import ./access { Catalog }
import ./by_hand { edited_alone, is_contradicted, rows_with, settled_by_hand, would_disagree }
import ./drawn { Column, crowded_rows, edits_of }
import ./samples { Value, identifies, share_key }

fn new_tx() -> Tx { saved_state.fake_tx("dev", Moment.epoch()) }

fn new_table(
  rows: [Row],
  header: flat.Header = ["item", "customer", "zip", "city", "tax"],
) -> (Table, Contents) {
  var catalog = Catalog(), tx = new_tx(), stored = Contents()
  table = catalog.add(edit tx, "orders", header)
  stored.add_table(table, rows)
  (table, stored)
}

// A customer has a zip code, which gives the city, and with the item gives the tax.
fn Contents.split_nested(edit self, table: Table) {
  @try_split(table, [1], [2, 3])
  @try_split(table, [2], [3])
  @try_split(table, [0, 2], [4])
  expect @layout(table).splits.size == 3
}

fn nested(rows: [Row]) -> (Table, Contents) {
  (table, unsplit) = new_table(rows)
  var stored = unsplit
  stored.split_nested(table)
  (table, stored)
}

fn nested_orders() -> (Table, Contents) {
  nested([
    ["tea", "ann", "N1", "Rye", "5"],
    ["jam", "ann", "N1", "Rye", "6"],
    ["jam", "bo", "N2", "Ely", "7"],
  ])
}

// Splits these by customer.
fn guests(rows: [Row]) -> (Table, Contents) {
  (table, unsplit) = new_table(rows, ["item", "customer", "address"])
  var stored = unsplit
  stored.try_split(table, [1], [2])
  (table, stored)
}

// Stores one of `drawn.chained_rows`, with its four splits.
fn chained_table(
  edit rng: random.Rng,
  is_tangled: Bool = false,
  is_sparse: Bool = false,
) -> (Table, Contents) {
  (rows, dependencies) = drawn.chained_rows(edit rng, is_tangled, is_sparse)
  (table, unsplit) = new_table(rows, ["a", "b", "c", "d", "e", "f", "g"])
  var stored = unsplit
  for dependency in dependencies { stored.try_split(table, dependency.key, dependency.facts) }
  (table, stored)
}

// Stores the table as the releases did in which a blank was a key like any other.
fn Contents.merge_blanks(edit self, table: Table) {
  records = @records.all().to_list()
  var firsts = Map<Int, Int>()
  for (id, record) in records {
    firsts[id.1] = records.filter(other => other.1 == record)[0].0.1
  }

  for id in @rows.all().keys() {
    _ = @rows.update(id, row => {
      for edit link in row.links {
        link = firsts.get(link) else panic("every link has its record")
      }
    })
  }

  @remove_unused(table, firsts.keys())
}

fn Contents.shared_blanks(self, table: Table) -> List<Int> {
  @records.all()
    .under(table.id)
    .to_list()
    .filter(((id, record)) => not identifies(record.key) and @rows_using(id).size > 1)
    .map(((id, _)) => id.1)
}

// Makes the table one from an older release, if `is_old`. Returns the blank-keyed records that its
// rows then share.
fn Contents.inherit_blanks(edit self, table: Table, is_old: Bool) -> List<Int> {
  if is_old { @merge_blanks(table) }
  inherited = @shared_blanks(table)
  expect is_old or inherited.is_empty()
  inherited
}

// The number of each row's record, by the name of its collection.
fn Contents.links(self, table: Table) -> Map<Text, List<Int>> {
  rows = @base_page(table, "", 1_000).items
  var links = Map<Text, List<Int>>()
  for at, split in @layout(table).splits { links[split.name] = rows.map(row => row.links[at]) }
  links
}

fn Contents.links_in(self, table: Table, split: Split) -> List<Int> {
  @links(table).get(split.name) else panic("the table has that split")
}

fn Contents.text_bytes(self, table: Table) -> Int {
  @all_rows(table).sum(row => flat.text_bytes(row.cells))
}

fn Contents.try_split(edit self, table: Table, key: [Size], facts: [Size]) {
  dependency = Dependency { key, facts }
  (before, links) = (@all_rows(table), @links(table))
  layout = @layout(table).with_split(Split { name: "c{key[0]}{facts[0]}", dependency }) catch _ {
    return
  }

  expect @rearrange(table, layout) == not is_contradicted(before, dependency)
  expect @all_rows(table) == before
  expect links.all((name, numbers) => @links(table).get(name) == numbers)
}

fn Contents.try_undo(edit self, table: Table, undone: Split) {
  (before, links, base) = (@all_rows(table), @links(table), copy @layout(table).base)
  usual = @layout(table).without_split(undone)
  inherited = @shared_blanks(table)
  @undo(table, undone)
  expect @all_rows(table) == before
  for name, were in links {
    for at, number in @links(table).get(name) else continue {
      expect number == were[at] or inherited.has(were[at])
    }
  }

  if usual.splits.any(split => is_contradicted(before, split.dependency)) {
    expect @layout(table).base == (base + undone.dependency.facts).sorted()
  } else {
    expect @layout(table).value == usual
  }
}

// A cell of another row that a write changed: its row, its column, and what it was and is.
type Difference = (Int, Size, Cell, Cell)

fn Contents.differences(self, before: Contents, table: Table, written: Int) -> List<Difference> {
  var found = List<Difference>()
  for was in before.all_rows(table).filter(row => row.id != written) {
    for column, cell in @row(table, was.id).cells {
      if cell != was.cells[column] { found.push((was.id, column, was.cells[column], cell)) }
    }
  }

  found
}

// What a client learns from a warning about one of the rows that it lists.
fn Effects.announced(self, id: Int) -> List<Difference> {
  if @relinked.first_where(row => row.id == id) is some(row) {
    return differing(id, row.columns, row.before, row.after)
  }

  @changes
    .filter(change => change.other_rows.has(id))
    .flat_map(change => differing(id, change.split.dependency.facts, change.before, change.after))
    .sorted_by(difference => difference.1)
}

fn differing(id: Int, columns: [Size], before: [Cell], after: [Cell]) -> List<Difference> {
  List<Difference>
    .filled_by(columns.size, at => (id, columns[at], before[at], after[at]))
    .filter(difference => difference.2 != difference.3)
}

// Writes as a client would, confirming if it's asked to.
fn Contents.try_write(edit self, table: Table, id: Int?, edits: Edits) {
  saved = copy self
  before = @all_rows(table)
  var warned_of = List<Int>(), announced = List<Difference>()
  written = @write_row(table, id, edits, none) catch NeedsConfirmation(warning) {
    expect @all_rows(table) == before
    warned_of = affected_rows(warning.effects.changes)
    announced = warned_of.flat_map(other => warning.effects.announced(other))
    expect not warned_of.is_empty()
    @write_row(table, id, edits, warning.confirmation)
  }

  others = before.filter(row => row.id != id)
  expect others.filter(row => @row(table, row.id) != row).map(row => row.id) == warned_of
  for row in before.filter(each => warned_of.has(each.id)) {
    expect @layout(table).splits
      .any(split => share_key(row.cells, written.row.cells, split.dependency.key))
  }

  expect @differences(saved, table, written.row.id) == announced
  expect @row_count(table) == others.size + 1
  expect @row(table, written.row.id) == written.row
  expect edits.all((column, cell) => written.row.cells[column] == cell)

  // A cell that the write doesn't name stays as it was, unless its key has a value for it.
  was = before.first_where(row => row.id == id)?.cells else flat.blank_row(5)
  for column, cell in written.row.cells {
    if edits.has(column) { continue }
    key = @layout(table).splits
      .first_where(split => split.dependency.facts.has(column))?.dependency.key
    source = before.first_where(
      row => key is some(columns) and share_key(row.cells, written.row.cells, columns)
    )
    expect cell == (source?.cells else was)[column]
  }
}

// Returns the code of the refusal, if there is one. It has to show just the rows that would
// disagree.
fn Contents.refusal_of_edit(
  edit self,
  table: Table,
  split: Split,
  number: Int,
  edits: Edits,
) -> Text? {
  (layout, before) = (@layout(table), @all_rows(table))
  @edit_record(table, split, number, edits) catch e {
    expect @all_rows(table) == before
    match e {
      error.Error(refusal) => {
        expect refusal.status == 409
        return refusal.code
      }
      Contradicted(refusal) => {
        var named = copy edits
        for at, column in split.dependency.key {
          _ = named.get_or_insert(column, @record(table, split, number).cells[at])
        }

        alone = edited_alone(layout.value, before, @rows_using((table.id, number)), named)
        expect refusal.disputes == layout.splits.map(each => Dispute(each.dependency, alone))
        return "contradicted"
      }
    }
  }

  none
}

// An edit of a record's facts edits each of its rows, unless they would then disagree.
fn Contents.try_edit_facts(edit self, table: Table, split: Split, number: Int, edits: Edits) {
  (layout, before, links) = (@layout(table), @all_rows(table), @links_in(table, split))
  ids = @rows_using((table.id, number))
  reason: Str? = if would_disagree(layout.value, before, ids, edits) {
    "contradicted"
  } else {
    none
  }

  expect @refusal_of_edit(table, split, number, edits) == reason
  expect @links_in(table, split) == links
  if reason is none {
    expect @all_rows(table) == settled_by_hand(layout.value, before, ids, edits)
  }
}

// Settling edits each row that disagrees, unless another row would have to change to match, or the
// key would.
fn Contents.try_settle(edit self, table: Table, columns: [Size], key: Row, edits: Edits) {
  before = @all_rows(table)
  dependency = Dependency { key: columns, facts: edits.keys() }
  if not identifies(key) {
    expect @settle(table, dependency, key, edits.values()) fails error.Error { status: 409, .. }
    expect @all_rows(table) == before
    return
  }

  outsiders = before.filter(row => pick(row.cells, columns) != key)
  dissenters = before
    .filter(row => not outsiders.has(row) and edits.any((at, cell) => row.cells[at] != cell))
    .map(row => row.id)
  expected = settled_by_hand(@layout(table).value, before, dissenters, edits)
  reason: Str? = if @layout(table).splits
      .any(split => is_contradicted(expected, split.dependency)) {
    "affects_other_rows"
  } else if expected.any(row => dissenters.has(row.id) and pick(row.cells, columns) != key) {
    "changes_key"
  } else {
    none
  }

  changed = @settle(table, dependency, key, edits.values()) catch refusal {
    expect refusal.status == 409 and refusal.code == reason
    expect @all_rows(table) == before
    return
  }

  after = @all_rows(table)
  expect reason is none and after == expected
  expect changed == dissenters
  for at, row in before {
    expect (after[at] != row) == dissenters.has(row.id)
    expect pick(after[at].cells, columns) == pick(row.cells, columns)
    expect outsiders.has(row) or edits.all((column, cell) => after[at].cells[column] == cell)
  }
}

// Any edit of a record. A rename edits each of its rows, unless it has one of four reasons not to.
fn Contents.try_record_edit(edit self, table: Table, split: Split, number: Int, edits: Edits) {
  (before, links, key) = (@all_rows(table), @links_in(table, split), split.dependency.key)
  own = before.filter(row => links[before.find(row) else panic("it's listed")] == number)
  (old_key, new_key) = (pick(own[0].cells, key), pick(flat.edited(own[0].cells, edits), key))
  if new_key == old_key { return @try_edit_facts(table, split, number, edits) }

  var named = copy edits
  for at, column in key { named[column] = new_key[at] }
  expected = settled_by_hand(@layout(table).value, before, own.map(row => row.id), named)
  reason: Str? = if identifies(new_key) and not rows_with(before, key, new_key).is_empty() {
    "key_taken"
  } else if identifies(old_key) and not identifies(new_key) and own.size > 1 {
    "blank_key"
  } else if @layout(table).splits.any(each => is_contradicted(expected, each.dependency)) {
    "affects_other_rows"
  } else if would_disagree(@layout(table).value, before, own.map(row => row.id), named) {
    "contradicted"
  } else {
    none
  }

  start = copy self
  expect @refusal_of_edit(table, split, number, edits) == reason
  if reason is not none { return }

  expect @all_rows(table) == expected
  expect @links_in(table, split) == links
  for at, row in before {
    now = @row(table, row.id)
    expect if links[at] == number { pick(now.cells, key) == new_key } else { now == row }
  }

  @expect_numbers_kept(start, table, key.filter(at => named.get(at) != some(own[0].cells[at])))
}

// Where a renamed column is in the key, rows that have a record to themselves both before and after
// have the same one, unless their key is one that was known.
fn Contents.expect_numbers_kept(self, before: Contents, table: Table, renamed: [Size]) {
  for split in @layout(table).splits {
    key = split.dependency.key
    if not key.any(column => renamed.has(column)) { continue }
    (old_links, links) = (before.links_in(table, split), @links_in(table, split))
    for at, row in @all_rows(table) {
      is_known = before.all_rows(table).any(was => share_key(was.cells, row.cells, key))
      is_together =
        before.rows_using((table.id, old_links[at])) == @rows_using((table.id, links[at]))
      expect is_known or not is_together or links[at] == old_links[at]
    }
  }
}

// A join by the key columns finds just the record that the link does, unless the key is blank. Then
// no other row has that record, unless it's `inherited` from an older release. And the quota's
// counts are right.
fn Contents.expect_consistent(self, table: Table, inherited: [Int] = []) {
  rows = @all_rows(table)
  for split in @layout(table).splits {
    records = @record_page(table, split, "", 1_000).items.map(record => record.cells)
    for at, link in @links_in(table, split) {
      (key, linked) = (pick(rows[at].cells, split.dependency.key), @record(table, split, link))
      expect linked.cells == pick(rows[at].cells, split.dependency.columns())
      if identifies(key) {
        expect records.filter(cells => cells[..key.size] == key) == [linked.cells]
      } else {
        expect linked.row_count == 1 or inherited.has(link)
      }
    }
  }

  expect @usage.get(table.id)?.rows == rows.size
  expect @usage.get(table.id)?.records == @records.size()
  expect @usage.get(table.id)?.text_bytes == rows.sum(row => flat.text_bytes(row.cells))
}

fn keeps_rules(before: Contents, after: Contents) -> Bool {
  var tx = new_tx()
  after.guard_changes(before, edit tx, (_, _) => true)
  tx.broken_rule is none
}

// A u8 chooses among the rows, records or splits that there are at the time.
type Step =
  | add(List<(Column, Value)>)
  | change(u8, List<(Column, Value)>)
  | remove(u8)
  | split(Column, Column, List<Column>)
  | undo(u8)
  | edit_fact(u8, u8, Value)
  | edit_record(u8, u8, List<(Column, Value)>)
  | settle(u8, Column, Column, List<(Column, Value)>)

fn Contents.take_step(edit self, table: Table, step: Step) {
  rows = @all_rows(table)
  splits = copy @layout(table).splits
  match step {
    :add(values) => @try_write(table, none, edits_of(values))
    :change(row, values) if rows.size > 0 =>
      @try_write(table, rows[row % rows.size].id, edits_of(values))
    :remove(row) if rows.size > 0 => {
      id = rows[row % rows.size].id
      @remove_row(table, id)
      expect @all_rows(table) == rows.filter(each => each.id != id)
    }
    :split(first, second, columns) => {
      key = Set<Size>.of([first, second]).keys()
      facts =
        Set.of(columns).keys().map<Size>(column => column).filter(column => not key.has(column))
      if not facts.is_empty() { @try_split(table, key, facts) }
    }
    :undo(split) if splits.size > 0 => @try_undo(table, splits[split % splits.size])
    :edit_fact(which, number, value) if splits.size > 0 and rows.size > 0 => {
      split = splits[which % splits.size]
      records = @record_page(table, split, "", 1_000).items
      record = records[number % records.size]
      @try_edit_facts(table, split, record.id, Map.of_pairs([
        (split.dependency.facts[0], value.cell()),
      ]))
    }
    :edit_record(which, row, values) if splits.size > 0 and rows.size > 0 => {
      split = splits[which % splits.size]
      edits = edits_of(values.filter(((column, _)) => split.dependency.columns().has(column)))
      @try_record_edit(table, split, @links_in(table, split)[row % rows.size], edits)
    }
    :settle(row, first, second, values) if rows.size > 0 => {
      key = Set<Size>.of([first, second]).keys()
      edits = edits_of(values.filter(((column, _)) => not key.has(column)))
      if not edits.is_empty() {
        @try_settle(table, key, pick(rows[row % rows.size].cells, key), edits)
      }
    }
    else => {}
  }
}

test "no step changes a row that it shouldn't" (
  is_crowded: Bool,
  is_nested: Bool,
  is_old: Bool,
  steps: List<Step>,
) {
  (table, start) = new_table(if is_crowded { crowded_rows } else { [] })
  var stored = copy start
  if is_nested { stored.split_nested(table) }
  inherited = stored.inherit_blanks(table, is_old)
  for step in steps {
    before = copy stored
    stored.take_step(table, step)
    stored.expect_consistent(table, inherited)
    expect keeps_rules(before, stored)
  }

  stored.remove_table(table, Moment.epoch())
  stored.erase_some(table.id)
  expect stored.rows.size() + stored.records.size() + stored.layouts.size() + stored.usage.size()
    == 0
}

test "the rule refuses a link with no record, and a record with no row" {
  (table, before) = nested_orders()
  var dangling = copy before, orphaned = copy before
  dangling.records.remove((table.id, 1))
  orphaned.rows.remove((table.id, 3))
  expect not keeps_rules(before, dangling) and not keeps_rules(before, orphaned)
}

test "the rule refuses to put two guests under one record" {
  (table, before) = guests([["pie", none, "5 Fir"], ["bun", none, "5 Fir"]])
  var merged = copy before
  merged.merge_blanks(table)
  expect not keeps_rules(before, merged)
}

test "the rule refuses to blank the key of a record that rows share" {
  (table, before) = guests([["tea", "ann", "1 Elm"], ["jam", "ann", "1 Elm"], ["pie", "bo", none]])
  (record, is_shared) = each((1, true), (2, false))
  var blanked = copy before
  expect blanked.records.update((table.id, record), stored => stored.key = [none])
  expect keeps_rules(before, blanked) == not is_shared
}
