// Looks for columns that are determined, or nearly, by one or two others.
//
// Only rows that share their key with another can show anything, so the rest are ignored. Of those,
// a row "dissents" in a column if it doesn't have the value that's commonest for its key.
import ./flat { Cell, Row }
import ./layout { Dependency }

pub type Percent = Int where 0 <= it <= 100

// `rows` share their key with another row, and `dissenters` of them dissent in `column`.
pub data Fit { column: Size, dissenters: Int, rows: Int }

// `repeated_cells` is how many cells only repeat their key's commonest value.
pub data Finding { key: List<Size>, fits: List<Fit>, repeated_cells: Int }

pub fn Finding.dependency(self) -> Dependency {
  Dependency { key: @key, facts: @fits.map(fit => fit.column) }
}

// Tries each one and each two of `keys` against each of `facts`. `tolerance` is how many of the
// rows may dissent.
pub fn search(rows: [Row], keys: [Size], facts: [Size], tolerance: Percent) -> List<Finding> {
  if rows.size < 2 { return [] }

  columns = List.filled_by(rows[0].size, column => encode(rows, column))
  by_row = List.filled_by(rows.size, row => columns.map(codes => codes[row]))
  var judge = Judge { columns, by_row, tolerance, tallies: List.filled(rows.size, u32(0)) }
  whole = Groups { rows: List.filled_by(rows.size, row => u32(row)), ends: [rows.size] }
  baselines = facts.map(
    column => judge.fit(whole, column, rows.size) else panic("no more can dissent than there are")
  )

  var findings = List<Finding>(), singles = List<List<Fit>>()
  for key in keys {
    groups = whole.divided_by(columns[key])
    others = baselines.filter(baseline => baseline.column != key)
    fits = judge.fits(groups, others)
    if not fits.is_empty() { findings.push(finding([key], groups, fits)) }

    for at, earlier_fits in singles {
      if groups.ends.is_empty() { break }
      pair_groups = groups.divided_by(columns[keys[at]])
      rest = others.filter(baseline => baseline.column != keys[at])
      pair_fits = judge.fits(pair_groups, rest, rivals: copy fits + earlier_fits)
      if not pair_fits.is_empty() {
        findings.push(finding([keys[at], key], pair_groups, pair_fits))
      }
    }

    singles.push(fits)
  }

  findings
}

fn finding(take key: List<Size>, groups: Groups, fits: [Fit]) -> Finding {
  repeats = groups.rows.size - groups.ends.size
  Finding { key, fits, repeated_cells: fits.sum(fit => repeats - fit.dissenters) }
}

// Numbers a column's values, so that comparing two cells is quick.
fn encode(rows: [Row], column: Size) -> List<u32> {
  var codes = Map<Cell, u32>()
  rows.map(row => codes.get_or_insert(row[column], u32(codes.size)))
}

// The rows that share their key with another, a key at a time. `ends` says where each group stops.
type Groups { rows: List<u32>, ends: List<Size> }

fn Groups.divided_by(self, codes: [u32]) -> Groups {
  var divided = Groups { rows: [], ends: [] }, sorted = copy @rows, start = 0
  for end in @ends {
    sorted[start..end].sort_by_int(row => codes[row])
    for group in sorted[start..end].chunks_by(row => codes[row]) {
      if group.size < 2 { continue }
      divided.rows.extend(group)
      divided.ends.push(divided.rows.size)
    }

    start = end
  }

  divided
}

// `columns` and `by_row` have the same codes. `tallies` has a count for each code, and is all zeros
// between groups.
type Judge { columns: [List<u32>], by_row: [List<u32>], tolerance: Percent, tallies: List<u32> }

// A baseline is how a column fits with no key at all. A rival is a fit that one of a pair of key
// columns has by itself.
fn Judge.fits(edit self, groups: Groups, baselines: [Fit], rivals: [Fit] = []) -> List<Fit> {
  rows = groups.rows.size
  at_least = @fewest_dissenters(groups)
  baselines.filter_map(baseline => {
    // Any key seems to fit a column that's nearly all one value, so a key has to leave less than
    // half of the dissent that there is without it.
    var allowed = min(rows * @tolerance / 100, baseline.under_half_among(rows))

    // A second column can hide a few mistakes by chance, so a pair has to do that with one to
    // spare.
    for rival in rivals {
      if rival.column == baseline.column {
        allowed = min(allowed, rival.under_half_among(rows) - 1)
      }
    }

    if at_least[baseline.column] > allowed { none } else { @fit(groups, baseline.column, allowed) }
  })
}

// A lower bound for each column, which rules most out far more cheaply than counting would. It
// takes a group's rows two at a time, since where two differ, at least one of them dissents.
fn Judge.fewest_dissenters(self, groups: Groups) -> List<u32> {
  var counts = List.filled(@columns.size, u32(0)), start = 0
  for end in groups.ends {
    for at in start..end - 1 by 2 {
      (a, b) =
        (@by_row[groups.rows[at]][..counts.size], @by_row[groups.rows[at + 1]][..counts.size])
      for column in 0..counts.size {
        counts[column] += if a[column] == b[column] { 0 } else { 1 }
      }
    }

    start = end
  }

  counts
}

// The most dissenters among so many rows that are at less than half of this fit's rate, or -1.
fn Fit.under_half_among(self, rows: Int) -> Int { (@dissenters * rows).ceil_div(2 * @rows) - 1 }

// Gives up once more than `allowed` rows dissent.
fn Judge.fit(edit self, groups: Groups, column: Size, allowed: Int) -> Fit? {
  codes = @columns[column][..]
  var dissenters = 0, start = 0
  for end in groups.ends {
    group = groups.rows[start..end]
    var commonest = u32(0)
    for row in group {
      @tallies[codes[row]] += 1
      commonest = max(commonest, @tallies[codes[row]])
    }

    for row in group { @tallies[codes[row]] = 0 }
    dissenters += group.size - commonest
    if dissenters > allowed { return none }
    start = end
  }

  Fit { column, dissenters, rows: groups.rows.size }
}
