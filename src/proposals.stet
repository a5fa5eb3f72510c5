// Chooses which splits to propose, given those that a table already has.
import ./discovery { Finding, Percent }
import ./flat { Row, pick }
import ./layout { Layout }

// The base and each collection are searched by themselves, so that a fact which is already stored
// once doesn't count as repeated. Those that remove the most repetition come first.
pub fn propose(layout: Layout, rows: [Row], tolerance: Percent) -> List<Finding> {
  var findings = discovery.search(rows, layout.base, layout.base, tolerance)
  for split in layout.splits {
    dependency = split.dependency
    records = Map.of(rows, row => (pick(row, dependency.key), row)).values()
    findings.append(discovery.search(records, dependency.columns(), dependency.facts, tolerance))
  }

  findings.retain(finding => layout.has_room_for(finding.dependency()))
  findings.sort_by(finding => (-finding.repeated_cells, finding.key.size))
  findings
}
