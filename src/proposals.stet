// Chooses which splits to propose, given those that a table already has.
import ./discovery { Finding, Percent }
import ./flat { Row, pick }
import ./layout { Layout }

// The base and each collection are searched by themselves, so that a fact which is already stored
// once doesn't count as repeated. Those that remove the most repetition come first.
pub fn propose(layout: Layout, rows: [Row], tolerance: Percent) -> List<Finding> {
  var findings = discovery.search(rows, layout.base, layout.base, tolerance)
  for split in layout.splits {
    dependency = split.dependency
    records = one_for_each_record(rows, dependency.key)
    most_facts = dependency.facts.size - 1  // A split can't take all of a collection's facts.
    findings.append(
      discovery.search(records, dependency.columns(), dependency.facts, tolerance, most_facts)
    )
  }

  findings.retain(finding => layout.has_room_for(finding.dependency()))
  findings.sort_by(finding => (-finding.repeated_cells, finding.key.size))
  findings
}

fn one_for_each_record(rows: [Row], key_columns: [Size]) -> List<Row> {
  var seen = Set<Row>(), firsts = List<Row>()
  for row in rows {
    key = pick(row, key_columns)
    if flat.is_blank(key) or seen.add(key) { firsts.push(row) }
  }

  firsts
}
