// Looks for columns that are determined, or nearly, by one or two others.
//
// Only rows that share their key with another can show anything, so the rest are ignored. Of those,
// a row "dissents" in a column if it doesn't have the value that's commonest for its key. A blank
// key is never shared.
import ./flat { Cell, Row }
import ./layout { Dependency }

pub type Percent = Int where 0 <= it <= 100

// `rows` share their key with another row, and `dissenters` of them dissent in `column`.
pub data Fit { column: Size, dissenters: Int, rows: Int }

// `repeated_cells` is how many cells only repeat their key's commonest value.
pub data Finding { key: List<Size>, fits: List<Fit>, repeated_cells: Int }

pub fn Finding.dependency(self) -> Dependency {
  Dependency { key: @key, facts: @fits.map(fit => fit.column) }
}

// Tries each one and each two of `keys` against each of `facts`. `tolerance` is how many of the
// rows may dissent, and a finding has the best `most_facts` of the facts that fit.
pub fn search(
  rows: [Row],
  keys: [Size],
  facts: [Size],
  tolerance: Percent,
  most_facts: Size = flat.max_columns,
) -> List<Finding> {
  if rows.size < 2 or most_facts == 0 { return [] }

  columns = List.filled_by(rows[0].size, column => encode(rows, column))
  bands = columns.chunks(lanes).map(few => side_by_side(few))
  tallies = List.filled(blank_codes + rows.size, u32(0))
  var judge = Judge { columns, bands, tolerance, tallies }
  whole = Groups { rows: List.filled_by(rows.size, row => u32(row)), ends: [rows.size] }
  baselines = judge.fits_within(whole, Map.of(facts, column => (column, rows.size)))

  var findings = List<Finding>(), singles = List<List<Fit>>()
  for key in keys {
    groups = whole.divided_by(columns[key])
    others = baselines.filter(baseline => baseline.column != key)
    fits = judge.fits(groups, others)
    if not fits.is_empty() { findings.push(finding([key], groups, fits, most_facts)) }

    for at, earlier_fits in singles {
      if groups.ends.is_empty() { break }
      pair_groups = groups.divided_by(columns[keys[at]])
      rest = others.filter(baseline => baseline.column != keys[at])
      pair_fits = judge.fits(pair_groups, rest, rivals: copy fits + earlier_fits)
      if not pair_fits.is_empty() {
        findings.push(finding([keys[at], key], pair_groups, pair_fits, most_facts))
      }
    }

    singles.push(fits)
  }

  findings
}

// A split can't take all of a collection's facts, so `most_facts` may be one less than it has. A
// key that fits them all then does without the worst, since dropping the key would hide the rest.
fn finding(
  take key: List<Size>,
  groups: Groups,
  take fits: List<Fit>,
  most_facts: Size,
) -> Finding {
  while fits.size > most_facts {
    worst = fits.find_max_by(fit => (fit.dissenters, fit.column)) else panic("there are fits")
    _ = fits.remove(worst)
  }

  repeats = groups.rows.size - groups.ends.size
  Finding { key, fits, repeated_cells: fits.sum(fit => repeats - fit.dissenters) }
}

// Null and "" have the first codes in every column.
const blank_codes = 2

// Numbers a column's values, so that comparing two cells is quick.
fn encode(rows: [Row], column: Size) -> List<u32> {
  var codes = Map<Cell, u32>.of_pairs([(none, 0), ("", 1)])
  rows.map(row => codes.get_or_insert(row[column], u32(codes.size)))
}

// A number for each of several columns, which the processor works on at once.
const lanes = 16
type Lanes = [u32; lanes]

// Each row's codes in these columns. Any lanes that are left over have 0.
fn side_by_side(columns: [List<u32>]) -> List<Lanes> {
  var band = List<Lanes>.filled(columns[0].size, [0; lanes])
  for lane, codes in columns {
    for row, code in codes { band[row][lane] = code }
  }

  band
}

// The rows that share their key with another, a key at a time. `ends` says where each group stops.
type Groups { rows: List<u32>, ends: List<Size> }

fn Groups.divided_by(self, codes: [u32]) -> Groups {
  var divided = Groups { rows: [], ends: [] }, sorted = copy @rows, start = 0
  for end in @ends {
    sorted[start..end].sort_by_int(row => codes[row])
    for group in sorted[start..end].chunks_by(row => codes[row]) {
      if group.size < 2 or codes[group[0]] < blank_codes { continue }
      divided.rows.extend(group)
      divided.ends.push(divided.rows.size)
    }

    start = end
  }

  divided
}

// `columns` and `bands` have the same codes. `tallies` has a count for each code, and is all zeros
// between groups.
type Judge { columns: [List<u32>], bands: [List<Lanes>], tolerance: Percent, tallies: List<u32> }

// A baseline is how a column fits with no key at all. A rival is a fit that one of a pair of key
// columns has by itself.
fn Judge.fits(edit self, groups: Groups, baselines: [Fit], rivals: [Fit] = []) -> List<Fit> {
  rows = groups.rows.size
  @fits_within(groups, Map.of(baselines, baseline => {
    // Any key seems to fit a column that's nearly all one value, so a key has to leave less than
    // half of the dissent that there is without it.
    var allowed = min(rows * @tolerance / 100, baseline.under_half_among(rows))

    // A second column can hide a few mistakes by chance, so a pair has to do that with one to
    // spare.
    for rival in rivals {
      if rival.column == baseline.column {
        allowed = min(allowed, rival.under_half_among(rows) - 1)
      }
    }

    (baseline.column, allowed)
  }))
}

// The fit of each of these columns in which no more rows dissent than it's allowed.
fn Judge.fits_within(edit self, groups: Groups, allowed: Map<Size, Int>) -> List<Fit> {
  var too_many = List<Lanes>.filled(@bands.size, [0; lanes])
  for column, most in allowed {
    too_many[column / lanes][column % lanes] = u32(max(most + 1, 0))
  }

  votes = List.filled_by(@bands.size, at => vote(@bands[at], groups, too_many[at]))
  allowed.filter_map((column, most) => @fit(groups, votes[column / lanes], column, most))
}

// `backers` has a count for each group. If it's at least half of the group, rounded down, it's how
// many rows have the commonest value. If not, the commonest has that half at most.
// `fewest_dissenters` is the lower bound that this gives.
type Votes { backers: List<Lanes>, fewest_dissenters: Lanes }

// Takes a Boyer-Moore majority vote in each group, which is far cheaper than counting each value.
// It stops once every lane has `too_many` dissenters.
// No count can wrap, since it's at most the number of rows, but a guard would stop the vector code.
simd fn vote(band: [Lanes], groups: Groups, too_many: Lanes) -> Votes {
  var backers = List<Lanes>(), fewest: Lanes = [0; lanes], start = 0
  for end in groups.ends {
    var hopeful = u32(0)
    for k in 0..lanes { hopeful = hopeful | u32(fewest[k] < too_many[k]) }
    if hopeful == 0 { break }

    group = groups.rows[start..end]
    var leader: Lanes = [0; lanes], lead: Lanes = [0; lanes], count: Lanes = [0; lanes]
    for row in group {
      codes = band[row]
      for k in 0..lanes {
        leader[k] = if lead[k] == 0 { codes[k] } else { leader[k] }
        lead[k] = if codes[k] == leader[k] { lead[k] +% 1 } else { lead[k] -% 1 }
      }
    }

    for row in group {
      codes = band[row]
      for k in 0..lanes { count[k] = count[k] +% u32(codes[k] == leader[k]) }
    }

    size = u32(group.size)
    for k in 0..lanes { fewest[k] = fewest[k] +% (size -% max(count[k], size / 2)) }
    backers.push(count)
    start = end
  }

  Votes { backers, fewest_dissenters: fewest }
}

// The most dissenters among so many rows that are at less than half of this fit's rate, or -1.
fn Fit.under_half_among(self, rows: Int) -> Int { (@dissenters * rows).ceil_div(2 * @rows) - 1 }

// Gives up once more than `allowed` rows dissent.
fn Judge.fit(edit self, groups: Groups, votes: Votes, column: Size, allowed: Int) -> Fit? {
  lane = column % lanes
  var dissenters = Int(votes.fewest_dissenters[lane]), start = 0
  for number, end in groups.ends {
    if dissenters > allowed { return none }
    group = groups.rows[start..end]

    // The bound took it that half of such a group agree.
    if votes.backers[number][lane] < group.size / 2 {
      dissenters += group.size / 2 - @commonest(group, column)
    }

    start = end
  }

  if dissenters > allowed { none } else { Fit { column, dissenters, rows: groups.rows.size } }
}

// How many of these rows have the column's commonest value.
fn Judge.commonest(edit self, group: [u32], column: Size) -> Int {
  codes = @columns[column][..]
  var most = u32(0)
  for row in group {
    @tallies[codes[row]] += 1
    most = max(most, @tallies[codes[row]])
  }

  for row in group { @tallies[codes[row]] = 0 }
  most
}
