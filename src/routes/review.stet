// The routes by which a developer gets a table ready to split.
import json { Json }
import server/http { Request, Response, SignedIn }
import server/verbs { Verbs }
import ../disagreements
import ../state { database }
import ./wire { NamedCells, PageSize, VersionView }

pub fn add_routes(edit router: http.Router<Text>) {
  router.with(wire.whole_table, group => {
    group.read("GET /tables/:id/disagreements", list_disagreements)
    group.write("POST /tables/:id/settle", settle)
  })
}

data Question is http.Query {
  key: List<Text>,
  facts: List<Text>,
  from: Size = 0,
  limit: PageSize = 100,
}

data DisagreementList { disagreements: List<VersionView>, next: Int? }
DisagreementList is Json { writes_null = true }

fn list_disagreements(
  caller: SignedIn<Text>,
  request: Request,
  id: Str,
  question: Question,
) -> DisagreementList {
  database.read(request, state => {
    table = state.catalog.open(caller, id, :manage)
    dependency = wire.dependency_of(table.header, question.key, question.facts)
    versions = disagreements.find(dependency, state.contents.all_rows(table))
    page = versions[min(question.from, versions.size)..].first_items(question.limit)
    end = question.from + page.size
    DisagreementList {
      disagreements: wire.version_views(table.header, dependency, page),
      next: if end < versions.size { end } else { none },
    }
  })
}

data Settlement is Json { key: NamedCells, facts: NamedCells }
data Settled is Json { changed_rows: List<Int> }

fn settle(caller: SignedIn<Text>, request: Request, id: Str, chosen: Settlement) -> Response {
  database.write(request, caller, (state, _) => {
    table = state.catalog.open(caller, id, :manage)
    dependency = wire.dependency_of(table.header, chosen.key.keys(), chosen.facts.keys())
    changed_rows =
      state.contents.settle(table, dependency, chosen.key.values(), chosen.facts.values())
    http.json_of(200, Settled { changed_rows })
  })
}
