import random
import ./discovery { Fit }
import ./flat { Cell }
import ./layout { Dependency, Split }
import ./samples { identifies, share_key }

test "following the first proposal each time untangles customers, and then their zip codes" {
  rows = List<Row>.filled_by(120, at => [
    "order {at}",
    "customer {at % 12}",
    "zip {at % 6}",
    "city {at % 3}",
  ])
  var layout = Layout.unsplit(4)
  for expected in [Dependency { key: [1], facts: [2, 3] }, Dependency { key: [2], facts: [3] }] {
    dependency = propose(layout, rows, 20)[0].dependency()
    expect dependency == expected
    layout = layout.with_split(Split { name: "by_{dependency.key[0]}", dependency })
  }

  expect propose(layout, rows, 20) == []
}

test "customers are proposed even if 30% of the orders are guests'" {
  guest: Cell = each(none, "")
  rows = List<Row>.filled_by(100, at => {
    if at < 30 { [guest, "street {at}"] } else { ["customer {at % 10}", "road {at % 10}"] }
  })

  fits: List<Fit> = [Fit { column: 1, dissenters: 0, rows: 70 }]
  expect propose(Layout.unsplit(2), rows, 20)[0] == Finding { key: [0], fits, repeated_cells: 60 }
}

// The rest of this file checks the search against a slow model of the rules in NOTES.md.

// How many rows share their key, and how many of those lack its commonest value in the column.
fn plain_fit(rows: [Row], key: [Size], column: Size) -> Fit {
  var sharing = 0, dissenters = 0
  for cells, group in rows.group_by(row => key.map(at => row[at])) {
    if group.size < 2 or not identifies(cells) { continue }
    agreeing = group.map(row => group.count(other => other[column] == row[column]))
    sharing += group.size
    dissenters += group.size - (agreeing.max() else panic("a group has a row"))
  }

  Fit { column, dissenters, rows: sharing }
}

// Whether it would have under half of the other's rate of dissent, even with `spare` more.
fn halves(fit: Fit, other: Fit, spare: Int) -> Bool {
  2 * (fit.dissenters + spare) * other.rows < other.dissenters * fit.rows
}

fn determines(rows: [Row], key: [Size], column: Size, tolerance: Percent) -> Bool {
  fit = plain_fit(rows, key, column)
  if key.has(column) or fit.dissenters * 100 > fit.rows * tolerance { return false }
  if not halves(fit, plain_fit(rows, [], column), spare: 0) { return false }
  key.size == 1 or key.all(alone => {
    not determines(rows, [alone], column, tolerance)
      or halves(fit, plain_fit(rows, [alone], column), spare: 1)
  })
}

fn plain_search(rows: [Row], columns: [Size], facts: [Size], tolerance: Percent) -> List<Finding> {
  var keys = List<List<Size>>()
  for at, column in columns {
    keys.push([column])
    for earlier in columns[..at] { keys.push([earlier, column]) }
  }

  keys.filter_map(key => {
    fits = facts
      .filter(column => determines(rows, key, column, tolerance))
      .map(column => plain_fit(rows, key, column))
    filled_in = rows.map(row => key.map(at => row[at])).filter(cells => identifies(cells))
    repeats = filled_in.size - Set.of(filled_in).size
    repeated_cells = fits.sum(fit => repeats - fit.dissenters)
    if fits.is_empty() { none } else { Finding { key, fits, repeated_cells } }
  })
}

fn plain_proposals(layout: Layout, rows: [Row], tolerance: Percent) -> List<Finding> {
  var all = plain_search(rows, layout.base, layout.base, tolerance)
  for split in layout.splits {
    (columns, facts) = (split.dependency.columns(), split.dependency.facts)
    var records = List<Row>()
    for row in rows {
      if not records.any(other => share_key(other, row, split.dependency.key)) { records.push(row) }
    }

    for finding in plain_search(records, columns, facts, tolerance) {
      if finding.fits.size < facts.size {
        all.push(finding)
        continue
      }

      left_out = finding.fits.sorted_by(fit => fit.column).sorted_by(fit => fit.dissenters).last()
      rest = facts.filter(column => column != left_out?.column)
      all.append(
        plain_search(records, columns, rest, tolerance).filter(each => each.key == finding.key)
      )
    }
  }

  all.sorted_by(finding => (-finding.repeated_cells, finding.key.size))
}

// Six columns, each of which is free or follows one or two earlier ones, some with mistakes.
fn tangled_rows(edit rng: random.Rng) -> List<Row> {
  var numbers = List.filled(rng.below(40), List<Int>())
  for column in 0..6 {
    sources = List.filled_by(if column == 0 { 0 } else { rng.below(3) }, _ => rng.below(column))
    (values, has_mistakes) = (1 + rng.below(14 - 2 * column), rng.below(3) == 0)
    var chosen = Map<List<Int>, Int>()
    for edit row in numbers {
      fresh = rng.below(values)
      usual = chosen.get_or_insert(sources.map(at => row[at]), fresh)
      is_free = sources.is_empty() or (has_mistakes and rng.below(6) == 0)
      row.push(if is_free { fresh } else { usual })
    }
  }

  numbers.map(row => row.map<Cell>(number => match number {
    0 => none
    1 => ""
    else => "{number}"
  }))
}

// Compares the two before each of several splits, and returns what was found, and in which layout.
fn expect_plain_answers(seed: Int, tolerance: Percent) -> List<(Layout, Finding)> {
  var rng = random.new(seed), layout = Layout.unsplit(6), seen = List<(Layout, Finding)>()
  rows = tangled_rows(edit rng)
  for number in 0..3 {
    found = propose(layout, rows, tolerance)
    expect found == plain_proposals(layout, rows, tolerance)
    for finding in found { seen.push((layout, finding)) }

    exact = propose(layout, rows, 0).first() else break
    layout = layout.with_split(Split { name: "c{number}", dependency: exact.dependency() })
  }

  seen
}

test "the proposals are just those that the rules allow, best first" (
  seed: Int,
  tolerance: Percent,
) {
  _ = expect_plain_answers(seed, tolerance)
}

test "the model's tables have near misses, by one column and by two, in the base and in collections" {
  var kinds = Set<(Int, Bool)>()
  for seed in 0..60 {
    for (layout, finding) in expect_plain_answers(seed, 30) {
      if finding.fits.any(fit => fit.dissenters > 0) {
        kinds.add((finding.key.size, layout.base.has(finding.fits[0].column)))
      }
    }
  }

  expect kinds.size == 4
}

test "the search finds the same when the columns are spread over a wide table" (
  seed: Int,
  tolerance: Percent,
) {
  var rng = random.new(seed)
  rows = tangled_rows(edit rng).map(row => List<Cell>.filled_by(36, at => row[at / 6]))
  columns: List<Size> = [0, 7, 15, 18, 29, 35]
  expect discovery.search(rows, columns, columns, tolerance)
    == plain_search(rows, columns, columns, tolerance)
}

// A price list, in a collection by its first two columns. Each of its facts, which may be listed in
// any order, is free or follows one of those columns, perhaps with mistakes.
fn price_list(edit rng: random.Rng) -> (Layout, List<Row>) {
  facts = rng.sample<Size>([2, 3, 4], 1 + rng.below(3))
  var rows = List<Row>.filled_by(20, at => ["sku {at / 4}", "size {at % 4}"])
  for _ in 2..5 {
    (source, mistakes) = (rng.below(4) / 3, [0, 0, 1, 2, 20][rng.below(5)])
    for edit row in rows { row.push(copy row[source]) }
    for _ in 0..mistakes { rows[rng.below(20)][rows[0].size - 1] = "odd {rng.below(3)}" }
  }

  prices = Split { name: "prices", dependency: Dependency { key: [0, 1], facts } }
  (Layout.unsplit(5).with_split(prices), rows + rows)
}

test "a column by which a collection can be split exactly is proposed, at any tolerance" (
  seed: Int,
  tolerance: Percent,
) {
  var rng = random.new(seed)
  (layout, rows) = price_list(edit rng)
  found = propose(layout, rows, tolerance)
  expect found == plain_proposals(layout, rows, tolerance)
  expect found.all(finding => layout.has_room_for(finding.dependency()))
  for key in 0..2 {
    can_split = layout.splits[0].dependency.facts.any(fact => {
      plain_fit(rows, [key], fact).dissenters == 0
        and layout.has_room_for(Dependency { key: [key], facts: [fact] })
    })

    expect not can_split or found.any(finding => {
      finding.key == [key]
        and finding.fits.any(fit => fit.dissenters == 0 and not layout.base.has(fit.column))
    })
  }
}
