// Takes a table through generated steps, and judges each by the flat rows before and after it.
import random
import server/saved_state
import ./access { Catalog }
import ./by_hand {
  disputed_keys, edited_alone, is_contradicted, rows_with, settled_by_hand, would_disagree,
}
import ./drawn {
  Column, crowded_rows, drawn_cell, drawn_record_edit, drawn_terms, edits_of, small_edits,
}
import ./samples { Value, identifies, share_key }
import ./settlements { Reason }

// A u8 chooses among the rows, records or splits that there are at the time.
type Step =
  | add(List<(Column, Value)>)
  | change(u8, List<(Column, Value)>)
  | remove(u8)
  | split(Column, Column, List<Column>)
  | undo(u8)
  | edit_fact(u8, u8, Value)
  | edit_record(u8, u8, List<(Column, Value)>)
  | settle(u8, Column, Column, List<(Column, Value)>)

fn new_tx() -> Tx { saved_state.fake_tx("dev", Moment.epoch()) }

fn new_table(
  rows: [Row],
  header: flat.Header = ["item", "customer", "zip", "city", "tax"],
) -> (Table, Contents) {
  var catalog = Catalog(), tx = new_tx(), stored = Contents()
  table = catalog.add(edit tx, "orders", header)
  stored.add_table(table, rows)
  (table, stored)
}

fn Contents.try_split(edit self, table: Table, key: [Size], facts: [Size]) {
  dependency = Dependency { key, facts }
  (before, links) = (@all_rows(table), @links(table))
  layout = @layout(table).with_split(Split { name: "c{key[0]}{facts[0]}", dependency }) catch _ {
    return
  }

  expect @rearrange(table, layout) == not is_contradicted(before, dependency)
  expect @all_rows(table) == before
  expect links.all((name, numbers) => @links(table).get(name) == numbers)
}

// The number of each row's record, by the name of its collection.
fn Contents.links(self, table: Table) -> Map<Text, List<Int>> {
  rows = @base_page(table, "", 1_000).items
  var links = Map<Text, List<Int>>()
  for at, split in @layout(table).splits { links[split.name] = rows.map(row => row.links[at]) }
  links
}

fn Contents.links_in(self, table: Table, split: Split) -> List<Int> {
  @links(table).get(split.name) else panic("the table has that split")
}

fn Contents.try_undo(edit self, table: Table, undone: Split) {
  (before, links, base) = (@all_rows(table), @links(table), copy @layout(table).base)
  usual = @layout(table).without_split(undone)
  inherited = @shared_blanks(table)
  @undo(table, undone)
  expect @all_rows(table) == before
  for name, were in links {
    for at, number in @links(table).get(name) else continue {
      expect number == were[at] or inherited.has(were[at])
    }
  }

  if usual.splits.any(split => is_contradicted(before, split.dependency)) {
    expect @layout(table).base == (base + undone.dependency.facts).sorted()
  } else {
    expect @layout(table).value == usual
  }
}

// A cell of another row that a write changed: its row, its column, and what it was and is.
type Difference = (Int, Size, Cell, Cell)

fn Contents.differences(self, before: Contents, table: Table, written: Int) -> List<Difference> {
  var found = List<Difference>()
  for was in before.all_rows(table).filter(row => row.id != written) {
    for column, cell in @row(table, was.id).cells {
      if cell != was.cells[column] { found.push((was.id, column, was.cells[column], cell)) }
    }
  }

  found
}

// What a client learns from a warning about one of the rows that it lists.
fn Effects.announced(self, id: Int) -> List<Difference> {
  if @relinked.first_where(row => row.id == id) is some(row) {
    return differing(id, row.columns, row.before, row.after)
  }

  @changes
    .filter(change => change.other_rows.has(id))
    .flat_map(change => differing(id, change.split.dependency.facts, change.before, change.after))
    .sorted_by(difference => difference.1)
}

fn differing(id: Int, columns: [Size], before: [Cell], after: [Cell]) -> List<Difference> {
  List<Difference>
    .filled_by(columns.size, at => (id, columns[at], before[at], after[at]))
    .filter(difference => difference.2 != difference.3)
}

// Writes as a client would, confirming if it's asked to.
fn Contents.try_write(edit self, table: Table, id: Int?, edits: Edits) {
  saved = copy self
  before = @all_rows(table)
  var warned_of = List<Int>(), announced = List<Difference>()
  written = @write_row(table, id, edits, none) catch NeedsConfirmation(warning) {
    expect @all_rows(table) == before
    warned_of = affected_rows(warning.effects.changes)
    announced = warned_of.flat_map(other => warning.effects.announced(other))
    expect not warned_of.is_empty()
    @write_row(table, id, edits, warning.confirmation)
  }

  others = before.filter(row => row.id != id)
  expect others.filter(row => @row(table, row.id) != row).map(row => row.id) == warned_of
  for row in before.filter(each => warned_of.has(each.id)) {
    expect @layout(table).splits
      .any(split => share_key(row.cells, written.row.cells, split.dependency.key))
  }

  expect @differences(saved, table, written.row.id) == announced
  expect @row_count(table) == others.size + 1
  expect @row(table, written.row.id) == written.row
  expect edits.all((column, cell) => written.row.cells[column] == cell)

  // A cell that the write doesn't name stays as it was, unless its key has a value for it.
  was = before.first_where(row => row.id == id)?.cells else flat.blank_row(5)
  for column, cell in written.row.cells {
    if edits.has(column) { continue }
    key = @layout(table).splits
      .first_where(split => split.dependency.facts.has(column))?.dependency.key
    source = before.first_where(
      row => key is some(columns) and share_key(row.cells, written.row.cells, columns)
    )
    expect cell == (source?.cells else was)[column]
  }
}

// Returns the code of the refusal, if there is one. It has to show just the rows that would
// disagree.
fn Contents.refusal_of_edit(
  edit self,
  table: Table,
  split: Split,
  number: Int,
  edits: Edits,
) -> Text? {
  (layout, before) = (@layout(table), @all_rows(table))
  @edit_record(table, split, number, edits) catch e {
    expect @all_rows(table) == before
    match e {
      error.Error(refusal) => {
        expect refusal.status == 409
        return refusal.code
      }
      Contradicted(refusal) => {
        var named = copy edits
        for at, column in split.dependency.key {
          _ = named.get_or_insert(column, @record(table, split, number).cells[at])
        }

        alone = edited_alone(layout.value, before, @rows_using((table.id, number)), named)
        expect refusal.disputes == layout.splits.map(each => Dispute(each.dependency, alone))
        return "contradicted"
      }
    }
  }

  none
}

// An edit of a record's facts edits each of its rows, unless they would then disagree.
fn Contents.try_edit_facts(edit self, table: Table, split: Split, number: Int, edits: Edits) {
  (layout, before, links) = (@layout(table), @all_rows(table), @links_in(table, split))
  ids = @rows_using((table.id, number))
  reason: Str? = if would_disagree(layout.value, before, ids, edits) {
    "contradicted"
  } else {
    none
  }

  expect @refusal_of_edit(table, split, number, edits) == reason
  expect @links_in(table, split) == links
  if reason is none {
    expect @all_rows(table) == settled_by_hand(layout.value, before, ids, edits)
  }
}

// Settling edits each row that disagrees, unless another row would have to change to match, or the
// key would.
fn Contents.try_settle(edit self, table: Table, columns: [Size], key: Row, edits: Edits) {
  before = @all_rows(table)
  dependency = Dependency { key: columns, facts: edits.keys() }
  if not identifies(key) {
    expect @settle(table, dependency, key, edits.values()) fails error.Error { status: 409, .. }
    expect @all_rows(table) == before
    return
  }

  outsiders = before.filter(row => pick(row.cells, columns) != key)
  dissenters = before
    .filter(row => not outsiders.has(row) and edits.any((at, cell) => row.cells[at] != cell))
    .map(row => row.id)
  expected = settled_by_hand(@layout(table).value, before, dissenters, edits)
  reason: Str? = if @layout(table).splits
      .any(split => is_contradicted(expected, split.dependency)) {
    "affects_other_rows"
  } else if expected.any(row => dissenters.has(row.id) and pick(row.cells, columns) != key) {
    "changes_key"
  } else {
    none
  }

  changed = @settle(table, dependency, key, edits.values()) catch refusal {
    expect refusal.status == 409 and refusal.code == reason
    expect @all_rows(table) == before
    return
  }

  after = @all_rows(table)
  expect reason is none and after == expected
  expect changed == dissenters
  for at, row in before {
    expect (after[at] != row) == dissenters.has(row.id)
    expect pick(after[at].cells, columns) == pick(row.cells, columns)
    expect outsiders.has(row) or edits.all((column, cell) => after[at].cells[column] == cell)
  }
}

// Any edit of a record. A rename edits each of its rows, unless it has one of four reasons not to.
fn Contents.try_record_edit(edit self, table: Table, split: Split, number: Int, edits: Edits) {
  (before, links, key) = (@all_rows(table), @links_in(table, split), split.dependency.key)
  own = before.filter(row => links[before.find(row) else panic("it's listed")] == number)
  (old_key, new_key) = (pick(own[0].cells, key), pick(flat.edited(own[0].cells, edits), key))
  if new_key == old_key { return @try_edit_facts(table, split, number, edits) }

  var named = copy edits
  for at, column in key { named[column] = new_key[at] }
  expected = settled_by_hand(@layout(table).value, before, own.map(row => row.id), named)
  reason: Str? = if identifies(new_key) and not rows_with(before, key, new_key).is_empty() {
    "key_taken"
  } else if identifies(old_key) and not identifies(new_key) and own.size > 1 {
    "blank_key"
  } else if @layout(table).splits.any(each => is_contradicted(expected, each.dependency)) {
    "affects_other_rows"
  } else if would_disagree(@layout(table).value, before, own.map(row => row.id), named) {
    "contradicted"
  } else {
    none
  }

  start = copy self
  expect @refusal_of_edit(table, split, number, edits) == reason
  if reason is not none { return }

  expect @all_rows(table) == expected
  expect @links_in(table, split) == links
  for at, row in before {
    now = @row(table, row.id)
    expect if links[at] == number { pick(now.cells, key) == new_key } else { now == row }
  }

  @expect_numbers_kept(start, table, key.filter(at => named.get(at) != some(own[0].cells[at])))
}

// Where a renamed column is in the key, rows that have a record to themselves both before and after
// have the same one, unless their key is one that was known.
fn Contents.expect_numbers_kept(self, before: Contents, table: Table, renamed: [Size]) {
  for split in @layout(table).splits {
    key = split.dependency.key
    if not key.any(column => renamed.has(column)) { continue }
    (old_links, links) = (before.links_in(table, split), @links_in(table, split))
    for at, row in @all_rows(table) {
      is_known = before.all_rows(table).any(was => share_key(was.cells, row.cells, key))
      is_together =
        before.rows_using((table.id, old_links[at])) == @rows_using((table.id, links[at]))
      expect is_known or not is_together or links[at] == old_links[at]
    }
  }
}

fn Contents.take_step(edit self, table: Table, step: Step) {
  rows = @all_rows(table)
  splits = copy @layout(table).splits
  match step {
    :add(values) => @try_write(table, none, edits_of(values))
    :change(row, values) if rows.size > 0 =>
      @try_write(table, rows[row % rows.size].id, edits_of(values))
    :remove(row) if rows.size > 0 => {
      id = rows[row % rows.size].id
      @remove_row(table, id)
      expect @all_rows(table) == rows.filter(each => each.id != id)
    }
    :split(first, second, columns) => {
      key = Set<Size>.of([first, second]).keys()
      facts =
        Set.of(columns).keys().map<Size>(column => column).filter(column => not key.has(column))
      if not facts.is_empty() { @try_split(table, key, facts) }
    }
    :undo(split) if splits.size > 0 => @try_undo(table, splits[split % splits.size])
    :edit_fact(which, number, value) if splits.size > 0 and rows.size > 0 => {
      split = splits[which % splits.size]
      records = @record_page(table, split, "", 1_000).items
      record = records[number % records.size]
      @try_edit_facts(table, split, record.id, Map.of_pairs([
        (split.dependency.facts[0], value.cell()),
      ]))
    }
    :edit_record(which, row, values) if splits.size > 0 and rows.size > 0 => {
      split = splits[which % splits.size]
      edits = edits_of(values.filter(((column, _)) => split.dependency.columns().has(column)))
      @try_record_edit(table, split, @links_in(table, split)[row % rows.size], edits)
    }
    :settle(row, first, second, values) if rows.size > 0 => {
      key = Set<Size>.of([first, second]).keys()
      edits = edits_of(values.filter(((column, _)) => not key.has(column)))
      if not edits.is_empty() {
        @try_settle(table, key, pick(rows[row % rows.size].cells, key), edits)
      }
    }
    else => {}
  }
}

// A join by the key columns finds just the record that the link does, unless the key is blank. Then
// no other row has that record, unless it's `inherited` from an older release. And the quota's
// counts are right.
fn Contents.expect_consistent(self, table: Table, inherited: [Int] = []) {
  rows = @all_rows(table)
  for split in @layout(table).splits {
    records = @record_page(table, split, "", 1_000).items.map(record => record.cells)
    for at, link in @links_in(table, split) {
      (key, linked) = (pick(rows[at].cells, split.dependency.key), @record(table, split, link))
      expect linked.cells == pick(rows[at].cells, split.dependency.columns())
      if identifies(key) {
        expect records.filter(cells => cells[..key.size] == key) == [linked.cells]
      } else {
        expect linked.row_count == 1 or inherited.has(link)
      }
    }
  }

  expect @usage.get(table.id)?.rows == rows.size
  expect @usage.get(table.id)?.records == @records.size()
  expect @usage.get(table.id)?.text_bytes == rows.sum(row => flat.text_bytes(row.cells))
}

fn keeps_rules(before: Contents, after: Contents) -> Bool {
  var tx = new_tx()
  after.guard_changes(before, edit tx, (_, _) => true)
  tx.broken_rule is none
}

// A customer has a zip code, which gives the city, and with the item gives the tax.
fn Contents.split_nested(edit self, table: Table) {
  @try_split(table, [1], [2, 3])
  @try_split(table, [2], [3])
  @try_split(table, [0, 2], [4])
  expect @layout(table).splits.size == 3
}

// Stores the table as the releases did in which a blank was a key like any other.
fn Contents.merge_blanks(edit self, table: Table) {
  records = @records.all().to_list()
  var firsts = Map<Int, Int>()
  for (id, record) in records {
    firsts[id.1] = records.filter(other => other.1 == record)[0].0.1
  }

  for id in @rows.all().keys() {
    _ = @rows.update(id, row => {
      for edit link in row.links {
        link = firsts.get(link) else panic("every link has its record")
      }
    })
  }

  @remove_unused(table, firsts.keys())
}

fn Contents.shared_blanks(self, table: Table) -> List<Int> {
  @records.all()
    .under(table.id)
    .to_list()
    .filter(((id, record)) => not identifies(record.key) and @rows_using(id).size > 1)
    .map(((id, _)) => id.1)
}

// Makes the table one from an older release, if `is_old`. Returns the blank-keyed records that its
// rows then share.
fn Contents.inherit_blanks(edit self, table: Table, is_old: Bool) -> List<Int> {
  if is_old { @merge_blanks(table) }
  inherited = @shared_blanks(table)
  expect is_old or inherited.is_empty()
  inherited
}

test "no step changes a row that it shouldn't" (
  is_crowded: Bool,
  is_nested: Bool,
  is_old: Bool,
  steps: List<Step>,
) {
  (table, start) = new_table(if is_crowded { crowded_rows } else { [] })
  var stored = copy start
  if is_nested { stored.split_nested(table) }
  inherited = stored.inherit_blanks(table, is_old)
  for step in steps {
    before = copy stored
    stored.take_step(table, step)
    stored.expect_consistent(table, inherited)
    expect keeps_rules(before, stored)
  }

  stored.remove_table(table, Moment.epoch())
  stored.erase_some(table.id)
  expect stored.rows.size() + stored.records.size() + stored.layouts.size() + stored.usage.size()
    == 0
}

fn nested(rows: [Row]) -> (Table, Contents) {
  (table, unsplit) = new_table(rows)
  var stored = unsplit
  stored.split_nested(table)
  (table, stored)
}

test "any key of nested collections is settled, or refused with nothing changed" {
  (table, start) = nested(crowded_rows)
  column: Size = each(0..5)
  for key in Set.of(crowded_rows.map(row => pick(row, [column]))) {
    for edits in small_edits().filter(edits => not edits.has(column)) {
      var stored = copy start
      stored.try_settle(table, [column], key, edits)
      stored.expect_consistent(table)
      expect keeps_rules(start, stored)
    }
  }
}

// The code that an edit of row 1 asks for, and what it then does to the other rows.
fn Contents.warning_for(self, table: Table, edits: Edits) -> (Text, List<Difference>)? {
  var stored = copy self
  _ = stored.write_row(table, 1, edits, none) catch NeedsConfirmation(warning) {
    _ = stored.write_row(table, 1, edits, warning.confirmation)
    return (warning.confirmation, stored.differences(self, table, 1))
  }

  none
}

test "a code means one change to the other rows, whatever is edited before it's used" {
  (table, start) = nested(crowded_rows)
  edited_row = each(1..=crowded_rows.size)
  var meanings = Map<Text, List<Difference>>()
  for meanwhile in [Map<Size, Cell>()] + small_edits().filter(edits => edits.size == 1) {
    var stored = copy start
    stored.try_write(table, edited_row, meanwhile)
    for edits in small_edits() {
      (code, differences) = stored.warning_for(table, edits) else continue
      expect meanings.get_or_insert(code, differences) == differences
    }
  }
}

fn nested_orders() -> (Table, Contents) {
  nested([
    ["tea", "ann", "N1", "Rye", "5"],
    ["jam", "ann", "N1", "Rye", "6"],
    ["jam", "bo", "N2", "Ely", "7"],
  ])
}

test "when a customer's zip code changes, the city and the tax follow on all their rows" {
  (table, start) = nested_orders()
  var stored = copy start
  stored.try_write(table, 1, Map<Size, Cell>.of_pairs([(2, "N2")]))
  expect stored.row(table, 1).cells == ["tea", "ann", "N2", "Ely", "5"]
  expect stored.row(table, 2).cells == ["jam", "ann", "N2", "Ely", "7"]
}

test "the rule refuses a link with no record, and a record with no row" {
  (table, before) = nested_orders()
  var dangling = copy before, orphaned = copy before
  dangling.records.remove((table.id, 1))
  orphaned.rows.remove((table.id, 3))
  expect not keeps_rules(before, dangling) and not keeps_rules(before, orphaned)
}

// Splits these by customer.
fn guests(rows: [Row]) -> (Table, Contents) {
  (table, unsplit) = new_table(rows, ["item", "customer", "address"])
  var stored = unsplit
  stored.try_split(table, [1], [2])
  (table, stored)
}

test "the rule refuses to put two guests under one record" {
  (table, before) = guests([["pie", none, "5 Fir"], ["bun", none, "5 Fir"]])
  var merged = copy before
  merged.merge_blanks(table)
  expect not keeps_rules(before, merged)
}

test "the rule refuses to blank the key of a record that rows share" {
  (table, before) = guests([["tea", "ann", "1 Elm"], ["jam", "ann", "1 Elm"], ["pie", "bo", none]])
  (record, is_shared) = each((1, true), (2, false))
  var blanked = copy before
  expect blanked.records.update((table.id, record), stored => stored.key = [none])
  expect keeps_rules(before, blanked) == not is_shared
}

test "a guest's record counts toward the limit" {
  (table, start) = guests([["tea", "ann", "1 Elm"], ["jam", "ann", "1 Elm"], ["pie", none, none]])
  var full = start
  _ = full.change_usage(table, usage => usage.records = 500_000)
  _ = full.write_row(table, 3, Map<Size, Cell>.of_pairs([(2, "5 Fir")]), none)

  row: Int? = each(none, 1)
  blanked = Map<Size, Cell>.of_pairs([(1, none)])
  expect full.write_row(table, row, blanked, none) fails error.Error { status: 413, .. }
}

test "guests who already share a record read the same, and a flat write reaches only one" {
  (table, apart) = guests([["pie", none, "5 Fir"], ["bun", none, "5 Fir"]])
  var stored = copy apart
  stored.merge_blanks(table)
  expect stored.records.size() == 1 and stored.all_rows(table) == apart.all_rows(table)

  _ = stored.write_row(table, 1, Map<Size, Cell>.of_pairs([(2, "6 Yew")]), none)
  expect stored.all_rows(table).map(row => row.cells[2]) == ["6 Yew", "5 Fir"]
}

test "after any edit of a row that shares blank-keyed records, an undo loses nothing" {
  (table, apart) = nested(crowded_rows)
  var start = apart
  inherited = start.inherit_blanks(table, is_old: true)
  expect inherited.size == 3

  (row, undone) = (each(7, 8), copy start.layout(table).splits[each(0..3)])
  for edits in small_edits() {
    var stored = copy start
    stored.try_write(table, row, edits)
    stored.try_undo(table, undone)
    stored.expect_consistent(table, inherited)
    expect keeps_rules(start, stored)
  }
}

test "a full table can be settled in a way that makes it smaller" {
  (table, start) = new_table([
    ["a", "ann", none, none, none],
    ["bbbbbbbbbb", "ann", none, none, none],
    ["x".repeat(32_000_000 - 17), none, none, none, none],
  ])
  var stored = start
  expect stored.settle(table, Dependency { key: [1], facts: [0] }, ["ann"], ["bbb"]) == [1, 2]
}

test "a settlement that would change its key is refused for any other reason first" {
  (table, start) = new_table([
    ["tea", "ann", "1", "Rye", "a"],
    ["jam", "bo", "3", "Rye", "b"],
    ["egg", "bo", "3", "Rye", "b"],
    ["bun", "cy", "200", "Ely", "c"],
  ])
  var stored = start
  stored.try_split(table, [2], [3])
  by_city = Dependency { key: [3], facts: [2] }
  var full = copy stored
  _ = full.change_usage(table, usage => usage.text_bytes = 32_000_000)
  expect full.settle(table, by_city, ["Rye"], ["200"]) fails error.Error { status: 413, .. }

  // Row 1 would lose its key, and row 2 shares its tax with a row in Ely.
  stored.try_split(table, [1], [4])
  stored.try_write(table, 3, Map<Size, Cell>.of_pairs([(2, "200")]))
  with_tax = Dependency { key: [3], facts: [2, 4] }
  expect stored.settle(table, with_tax, ["Rye"], ["200", "a"]) fails error.Error(refusal)
    and refusal.code == "affects_other_rows"
}

test "when settled rows meet at a new key, the first one's facts are kept" {
  (table, start) = nested([
    ["tea", "ann", "N1", "Rye", "5"],
    ["jam", "bo", "N2", "Rye", "6"],
    ["jam", "ann", "N1", "Rye", "7"],
  ])
  var stored = start
  stored.try_settle(table, [3], ["Rye"], Map<Size, Cell>.of_pairs([(2, "N9")]))
  expect stored.row(table, 3).cells == ["jam", "ann", "N9", "Rye", "6"]
}

// The next tests try longer chains of collections, and judge a write only by where it ends up.

// Stores one of `drawn.chained_rows`, with its four splits.
fn chained_table(
  edit rng: random.Rng,
  is_tangled: Bool = false,
  is_sparse: Bool = false,
) -> (Table, Contents) {
  (rows, dependencies) = drawn.chained_rows(edit rng, is_tangled, is_sparse)
  (table, unsplit) = new_table(rows, ["a", "b", "c", "d", "e", "f", "g"])
  var stored = unsplit
  for dependency in dependencies { stored.try_split(table, dependency.key, dependency.facts) }
  (table, stored)
}

// Makes a flat edit, a record edit or a settlement, and returns the cells that it named. Those are
// mostly a collection's key, since that's when other cells follow.
fn Contents.drawn_write(edit self, table: Table, edit rng: random.Rng) -> Edits {
  row = @row(table, 1 + rng.below(12))
  split = copy @layout(table).splits[rng.below(4)]
  kind = rng.below(4)
  var columns = if kind == 0 { copy split.dependency.facts } else { copy split.dependency.key }
  if kind > 0 and rng.below(4) == 0 { columns.push(rng.below(7)) }
  edits = Map.of(columns, column => {
    known = @row(table, 1 + rng.below(12)).cells[column]
    (column, if rng.below(4) == 0 { drawn_cell(edit rng, 9) } else { known })
  })

  if kind == 0 {
    @try_edit_facts(table, split, @record_page(table, split, "", 1).items[0].id, edits)
  } else if kind == 1 {
    _ = @write_row(table, row.id, edits, none) catch NeedsConfirmation(warning) {
      @write_row(table, row.id, edits, warning.confirmation)
    }
  } else {
    free: List<Size> = [0, 1, 2]
    key = rng.sample(free.filter(column => not edits.has(column)), 1)
    dependency = Dependency { key, facts: edits.keys() }
    _ = @settle(table, dependency, pick(row.cells, key), edits.values()) catch refusal {
      is_filled_in = identifies(pick(row.cells, key))
      expect refusal.code == if is_filled_in { "affects_other_rows" } else { "blank_key" }
      return Map()
    }
  }

  edits
}

// A cell has what was sent, or else the fact that its row's final key had. If that key is new, it's
// the old cell of one of the rows that have it now, and if it's blank, it's the row's own.
fn Contents.expect_no_stray_cells(self, before: Contents, table: Table, edits: Edits) {
  (old_rows, new_rows) = (before.all_rows(table), @all_rows(table))
  for at, row in new_rows {
    for column, cell in row.cells {
      if edits.get(column) == some(cell) { continue }
      split = @layout(table).splits.first_where(each => each.dependency.facts.has(column)) else {
        expect cell == old_rows[at].cells[column]
        continue
      }

      columns = split.dependency.key
      key = pick(row.cells, columns)
      if not identifies(key) {
        expect cell == old_rows[at].cells[column]
        continue
      }

      source = old_rows.find_where(was => pick(was.cells, columns) == key) else new_rows.find_where(
        now => pick(now.cells, columns) == key and old_rows[now.id - 1].cells[column] == cell
      )
      expect source is some(other) and old_rows[other].cells[column] == cell
    }
  }
}

test "no write gives a row a cell from an unrelated one" (seed: Int) {
  var rng = random.new(seed)
  (table, start) = chained_table(edit rng)
  for _ in 0..50 {
    var stored = copy start
    edits = stored.drawn_write(table, edit rng)
    stored.expect_no_stray_cells(start, table, edits)
    stored.expect_consistent(table)
    expect keeps_rules(start, stored)
  }
}

fn Contents.text_bytes(self, table: Table) -> Int {
  @all_rows(table).sum(row => flat.text_bytes(row.cells))
}

test "a write needs no more room than the table takes before it or after it" (seed: Int) {
  var rng = random.new(seed)
  (table, start) = chained_table(edit rng)
  for _ in 0..20 {
    var roomy = copy start, full = copy start, same_draws = copy rng
    _ = roomy.drawn_write(table, edit rng)
    largest = max(start.text_bytes(table), roomy.text_bytes(table))
    _ = full.change_usage(table, usage => usage.text_bytes += 32_000_000 - largest)
    most_records = max(start.records.size(), roomy.records.size())
    _ = full.change_usage(table, usage => usage.records += 500_000 - most_records)
    _ = full.drawn_write(table, edit same_draws)
    expect full.all_rows(table) == roomy.all_rows(table)
  }
}

test "a record edit does what editing its rows would, or nothing" (
  seed: Int,
  is_sparse: Bool,
  is_old: Bool,
) {
  var rng = random.new(seed)
  (table, apart) = chained_table(edit rng, is_tangled: true, is_sparse: is_sparse)
  var start = apart
  inherited = start.inherit_blanks(table, is_old)
  for _ in 0..50 {
    split = copy start.layout(table).splits[rng.below(4)]
    number = start.links_in(table, split)[rng.below(12)]
    var stored = copy start
    stored.try_record_edit(
      table,
      split,
      number,
      drawn_record_edit(start.all_rows(table), split, edit rng),
    )
    stored.expect_consistent(table, inherited)
    expect keeps_rules(start, stored)
  }
}

test "a record edit never gives one of its rows a fact from another" (seed: Int, is_old: Bool) {
  var rng = random.new(seed)
  (table, apart) = chained_table(edit rng, is_tangled: true, is_sparse: true)
  var start = apart
  _ = start.inherit_blanks(table, is_old)
  (layout, before) = (start.layout(table), start.all_rows(table))
  for _ in 0..50 {
    split = layout.splits[rng.below(4)]
    number = start.links_in(table, split)[rng.below(12)]
    edits = drawn_record_edit(before, split, edit rng)
    var stored = copy start
    stored.edit_record(table, split, number, edits) catch _ {
      expect stored.all_rows(table) == before
      continue
    }

    ids = start.rows_using((table.id, number))
    record = stored.record(table, split, number)
    var named = Map<Size, Cell>()
    for at, column in split.dependency.columns() { named[column] = record.cells[at] }
    expect ids.map(id => stored.row(table, id)) == edited_alone(layout.value, before, ids, named)
  }
}

test "a rename needs room for its key on each of its rows, and no more" {
  (table, start) = nested_orders()
  zips = start.split_named(table, "c23")
  number = start.links_in(table, zips)[0]
  var full = start
  _ = full.change_usage(table, usage => {
    usage.text_bytes = 32_000_000 - 2
    usage.records = 500_000
  })

  before = full.all_rows(table)
  too_long = Map<Size, Cell>.of_pairs([(2, "N100")])
  expect full.edit_record(table, zips, number, too_long) fails error.Error { status: 413, .. }
  expect full.all_rows(table) == before
  full.try_record_edit(table, zips, number, Map<Size, Cell>.of_pairs([(2, "N10")]))
  expect full.row(table, 2).cells[2] == "N10"
}

test "rows that would disagree are shown, even if the first one's fact is too long for them all" {
  (table, start) =
    new_table([["tea", "ann", none, "x".repeat(1_000), "5"], ["jam", "ann", none, none, "6"]])
  var full = start
  full.try_split(table, [1], [2])
  full.try_split(table, [2], [3])
  _ = full.change_usage(table, usage => usage.text_bytes = 32_000_000 - 100)
  edits = Map<Size, Cell>.of_pairs([(1, each("ann", "anna")), (2, "N1")])
  expect full.refusal_of_edit(table, full.split_named(table, "c12"), 1, edits) == "contradicted"
}

// The rest of this file judges a bulk settlement by settling its keys one at a time.

// Returns the facts that it settled on, or fails with the reason to leave the key.
fn Contents.settle_by_vote(edit self, table: Table, terms: Terms, key: Row) -> Row {
  if terms.skip.has(key) { fail Reason.skipped }
  group = rows_with(@all_rows(table), terms.dependency.key, key)
  facts = terms.dependency.facts.map<Cell>(column => {
    if terms.choices.get(key)?.get(column) is some(chosen) { return chosen }
    cast = group.map(row => row.cells[column]).filter(cell => identifies([cell]))
    if cast.is_empty() { return group[0].cells[column] }
    cast.first_where(cell => cast.count(each => each == cell) * 100 > terms.majority * cast.size)
      else fail Reason.no_majority
  })

  _ = @settle(table, terms.dependency, key, facts) catch refusal {
    if refusal.code == "changes_key" { fail Reason.changes_key }
    expect refusal.code == "affects_other_rows"
    fail Reason.affects_other_rows
  }

  facts
}

fn Contents.try_settle_all(edit self, table: Table, terms: Terms) {
  start = copy self
  plan = @preview(table, terms)
  expect plan.entries.map(entry => entry.key) == disputed_keys(@all_rows(table), terms.dependency)

  var in_turn = copy self
  for entry in plan.entries {
    before = in_turn.all_rows(table)
    facts = in_turn.settle_by_vote(table, terms, entry.key) catch Reason(reason) {
      expect entry.outcome is :left(left) and left.reason == reason
      continue
    }

    rewrites = before
      .map(row => Rewrite {
        id: row.id,
        before: row.cells,
        after: in_turn.row(table, row.id).cells,
      })
      .filter(rewrite => rewrite.before != rewrite.after)
      .map(rewrite => Frozen.of(rewrite))
    expect entry.outcome == :settled(settlements.Settled { facts, rewrites })
  }

  expect @settle_all(table, terms, none) fails error.Error { status: 409, .. }
  expect @settle_all(table, terms, plan.overwrites.confirmation()) == plan
  expect @all_rows(table) == in_turn.all_rows(table) and @records.size() == in_turn.records.size()
  expect @differences(start, table, written: 0)
    == plan.overwrites.rows.flat_map(row => differing(row.id, row.columns, row.before, row.after))
}

test "a plan does what settling its keys in turn would" (
  seed: Int,
  is_chained: Bool,
  is_old: Bool,
) {
  var rng = random.new(seed)
  (table, start) = if is_chained { chained_table(edit rng) } else { nested(crowded_rows) }
  var stored = start
  inherited = stored.inherit_blanks(table, is_old)
  for _ in 0..20 {
    var settled = copy stored
    settled.try_settle_all(table, drawn_terms(stored.all_rows(table), edit rng))
    settled.expect_consistent(table, inherited)
    expect keeps_rules(stored, settled)
  }
}

test "a plan needs room for its result, and no more" (seed: Int) {
  var rng = random.new(seed)
  (table, start) = chained_table(edit rng)
  for _ in 0..10 {
    terms = drawn_terms(start.all_rows(table), edit rng)
    code = start.preview(table, terms).overwrites.confirmation()
    var roomy = copy start, full = copy start
    _ = roomy.settle_all(table, terms, code)
    _ = full.change_usage(table, usage => {
      usage.text_bytes += 32_000_000 - roomy.text_bytes(table)
      usage.records += 500_000 - roomy.records.size()
    })

    for (bytes, records) in [(1, 0), (0, 1)] {
      var over = copy full
      _ = over.change_usage(table, usage => {
        usage.text_bytes += bytes
        usage.records += records
      })

      expect over.preview(table, terms) fails error.Error { status: 413, .. }
      expect over.settle_all(table, terms, code) fails error.Error { status: 413, .. }
    }

    _ = full.settle_all(table, terms, code)
    expect full.all_rows(table) == roomy.all_rows(table)
  }
}

test "a plan's code works just while it would make the same changes, whatever is edited meanwhile" {
  (table, start) = nested(crowded_rows)
  terms = Terms { dependency: Dependency { key: [3], facts: [each(0, 1, 4)] } }
  code = start.preview(table, terms).overwrites.confirmation()
  var at_once = copy start
  _ = at_once.settle_all(table, terms, code)
  previewed = at_once.differences(start, table, written: 0)

  for row in 1..=crowded_rows.size {
    for meanwhile in small_edits().filter(edits => edits.size == 1) {
      var edited = copy start
      edited.try_write(table, row, meanwhile)
      var afresh = copy edited
      afresh.try_settle_all(table, terms)
      if afresh.differences(edited, table, written: 0) == previewed {
        _ = edited.settle_all(table, terms, code)
        expect edited.all_rows(table) == afresh.all_rows(table)
      } else {
        expect edited.settle_all(table, terms, code) fails error.Error { status: 409, .. }
      }
    }
  }
}
