// The routes that show a developer how a table could be split, and what stands in the way.
import format
import json { Json }
import server/http { Request, SignedIn }
import server/verbs { Verbs }
import ../disagreements
import ../discovery { Finding, Percent }
import ../flat { FlatRow, Header, Name }
import ../layout { Layout }
import ../proposals
import ../state { database }
import ./cursors
import ./wire { Paging, VersionView }

pub fn add_routes(edit router: http.Router<Text>) {
  router.with(wire.whole_table, group => {
    group.read("GET /tables/:id/proposals", list_proposals)
    group.read("GET /tables/:id/disagreements", list_disagreements)
  })
}

type ProposalCount = Int where 1 <= it <= 100
data Search is http.Query { tolerance: Percent = 20, limit: ProposalCount = 10 }

// `rows_to_settle` has, for each fact, the fewest rows that have to change before it can be split
// out.
data Proposal is Json {
  key: List<Name>,
  facts: List<Name>,
  repeated_cells: Int,
  rows_to_settle: Map<Name, Int>,
  disagreements: List<VersionView>,
  has_more_disagreements: Bool,
}

data ProposalList is Json { proposals: List<Proposal> }

fn proposal(header: Header, layout: Layout, rows: [FlatRow], finding: Finding) -> Proposal {
  dependency = finding.dependency()
  versions = disagreements.find(dependency, rows)

  // In a collection the search counted records, each of which may stand for many rows.
  var rows_to_settle = Map<Name, Int>()
  for position, fit in finding.fits {
    rows_to_settle[header[fit.column]] = if layout.base.has(fit.column) {
      fit.dissenters
    } else {
      disagreements.rows_to_settle(versions, position)
    }
  }

  Proposal {
    key: wire.names_of(header, dependency.key),
    facts: wire.names_of(header, dependency.facts),
    repeated_cells: finding.repeated_cells,
    rows_to_settle,
    disagreements: wire.version_views(header, dependency, versions.first_items(wire.sample_size)),
    has_more_disagreements: versions.size > wire.sample_size,
  }
}

fn list_proposals(
  caller: SignedIn<Text>,
  request: Request,
  id: Str,
  search: Search,
) -> ProposalList {
  database.read(request, state => {
    table = state.catalog.open(caller, id, :manage)
    rows = state.contents.all_rows(table)
    layout = state.contents.layout(table)
    findings = proposals.propose(layout.value, rows.map(row => row.cells), search.tolerance)
    ProposalList {
      proposals: findings.first_items(search.limit)
        .map(finding => proposal(table.header, layout.value, rows, finding)),
    }
  })
}

data Question is http.Query { key: List<Text>, facts: List<Text>, paging: format.Flat<Paging> }

data DisagreementList { disagreements: List<VersionView>, next: Text? }
DisagreementList is Json { writes_null = true }

fn list_disagreements(
  caller: SignedIn<Text>,
  request: Request,
  id: Str,
  question: Question,
) -> DisagreementList {
  database.read(request, state => {
    table = state.catalog.open(caller, id, :manage)
    dependency = wire.dependency_of(table.header, question.key, question.facts)
    listing = cursors.of_disagreements(table, dependency)
    paging = question.paging.value
    from = listing.bookmark(paging.from)
    page = disagreements.page(dependency, state.contents.all_rows(table), from, paging.limit)
    DisagreementList {
      disagreements: wire.version_views(table.header, dependency, page.items),
      next: listing.next_at(page.next),
    }
  })
}
