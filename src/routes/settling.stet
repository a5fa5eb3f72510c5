// Settling a split's disagreements, one key at a time or all at once.
import error
import format
import json { Json }
import server/http { Request, Response, SignedIn }
import server/verbs { Verbs }
import ../codes
import ../contents { Plan }
import ../flat { Cell, Edits, Header, Name, Row }
import ../layout { Dependency }
import ../settlements { Entry, Reason, Rewrite, Terms }
import ../state { database, write_table }
import ../votes { Majority }
import ./cursors
import ./wire { NamedCells, Paging, VersionView }

pub fn add_routes(edit router: http.Router<Text>) {
  router.with(wire.whole_table, group => {
    group.write("POST /tables/:id/settle", settle)
    group.read("POST /tables/:id/settlements/preview", preview)
    group.write("POST /tables/:id/settlements", apply)
  })
}

data Settlement is Json { key: NamedCells, facts: NamedCells }
data Settled is Json { changed_rows: List<Int> }

fn settle(caller: SignedIn<Text>, request: Request, id: Str, chosen: Settlement) -> Response {
  write_table(request, caller, id, :manage, (state, _, table) => {
    dependency = wire.dependency_of(table.header, chosen.key.keys(), chosen.facts.keys())
    changed_rows =
      state.contents.settle(table, dependency, chosen.key.values(), chosen.facts.values())
    http.json_of(200, Settled { changed_rows })
  })
}

data Choice { key: NamedCells, facts: NamedCells }

data Asked is Json {
  key: List<Text>,
  facts: List<Text>,
  majority: Majority = 50,
  choices: List<Choice> = [],
  skip: List<NamedCells> = [],
}

fn Asked.terms(self, header: Header) -> Terms {
  dependency = wire.dependency_of(header, @key, @facts)
  choices = Map.of(@choices, choice => (@key_of(choice.key), @edits_of(header, choice.facts)))
  skip = Set.of(@skip.map(key => @key_of(key)))
  if Set.of(choices.keys()).union(skip).size < @choices.size + @skip.size {
    fail error.bad_request("Name each key only once in `choices` and `skip`.", code: "repeated_key")
  }

  Terms { dependency, majority: @majority, choices, skip }
}

fn Asked.key_of(self, named: NamedCells) -> Row {
  cells = @key.filter_map(name => named.get(name))
  if cells.size != @key.size or named.size != @key.size {
    fail error.bad_request("A choice or a skip names just the key's columns.", code: "bad_columns")
  }

  cells
}

fn Asked.edits_of(self, header: Header, named: NamedCells) -> Edits {
  if named.is_empty() or named.any((name, _) => not @facts.has(name)) {
    fail error.bad_request("A choice names some or all of the facts.", code: "bad_columns")
  }

  wire.edits_of(header, named)
}

data Counts is Json { keys_settled: Int, keys_left: Int, rows_changed: Int, cells_changed: Int }

fn counts_of(plan: Plan) -> Counts {
  Counts {
    keys_settled: plan.entries.count(entry => entry.outcome is :settled(_)),
    keys_left: plan.entries.count(entry => entry.outcome is :left(_)),
    rows_changed: plan.overwrites.rows.size,
    cells_changed: plan.overwrites.rows.sum(row => row.columns.size),
  }
}

data ChangeView { column: Name, before: Cell, after: Cell, rows: List<Int> }
ChangeView is Json { writes_null = true }

// Alike changes are grouped, in the order of their columns and then of their first rows.
fn change_views(header: Header, rewrites: [Frozen<Rewrite>]) -> List<ChangeView> {
  var views = List<ChangeView>()
  for column, name in header {
    var alike = Map<(Cell, Cell), List<Int>>()
    for rewrite in rewrites {
      (before, after) = (rewrite.before[column], rewrite.after[column])
      if before != after { alike.get_or_insert((before, after), []).push(rewrite.id) }
    }

    for (before, after), rows in alike {
      views.push(ChangeView { column: name, before, after, rows })
    }
  }

  views
}

// It has either `facts` and `changes`, or `reason` and `versions`.
data EntryView is Json {
  key: NamedCells,
  facts: NamedCells? = none,
  changes: List<ChangeView>? = none,
  reason: Reason? = none,
  versions: List<VersionView>? = none,
}

fn entry_view(header: Header, dependency: Dependency, entry: Entry) -> EntryView {
  key = wire.named(wire.names_of(header, dependency.key), entry.key)
  match entry.outcome {
    :settled(settled) => EntryView {
      key,
      facts: wire.named(wire.names_of(header, dependency.facts), settled.facts),
      changes: change_views(header, settled.rewrites),
    }
    :left(left) => EntryView {
      key,
      reason: left.reason,
      versions: wire.version_views(header, dependency, left.versions),
    }
  }
}

type Filter = left
data Filtering is http.Query { only: Filter? = none }

// Both parts are flat so that a bad `from` or `limit` is reported ahead of a bad `only`.
data Wanted is http.Query { paging: format.Flat<Paging>, filtering: format.Flat<Filtering> }

data Preview { counts: format.Flat<Counts>, confirm: Text, entries: List<EntryView>, next: Text? }
Preview is Json { writes_null = true }

fn preview(
  caller: SignedIn<Text>,
  request: Request,
  id: Str,
  wanted: Wanted,
  asked: Asked,
) -> Preview {
  database.read(request, state => {
    table = state.catalog.open(caller, id, :manage)
    terms = asked.terms(table.header)
    (paging, only_left) = (wanted.paging.value, wanted.filtering.value.only is :left)
    listing = cursors.of_entries(table, terms.dependency, only_left)
    from = listing.bookmark(paging.from)
    plan = state.contents.preview(table, terms)
    (counts, confirm) = (counts_of(plan), codes.confirmation(plan.overwrites))
    page = settlements.page(take plan.entries, only_left, from, paging.limit)
    Preview {
      counts: format.Flat(counts),
      confirm,
      entries: page.items.map(entry => entry_view(table.header, terms.dependency, entry)),
      next: listing.next_at(page.next),
    }
  })
}

data Confirmed is Json { asked: format.Flat<Asked>, confirm: Text? = none }

fn apply(caller: SignedIn<Text>, request: Request, id: Str, body: Confirmed) -> Response {
  write_table(request, caller, id, :manage, (state, _, table) => {
    plan = state.contents.settle_all(table, body.asked.value.terms(table.header), body.confirm)
    http.json_of(200, counts_of(plan))
  })
}
