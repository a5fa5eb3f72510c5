// Divides a flat table into the parts that a layout asks for.
import ./flat { Cell, Row, is_part, pick }
import ./layout { Dependency, Layout }

// `first_row` is the position of the row that it was made from.
pub data Record { key: Row, facts: Row, first_row: Size }

// `links` has, for each row of the table, the position of its record.
pub data Collection { records: List<Record>, links: List<Size> }

pub data Parts { base_rows: List<Row>, collections: List<Collection> }

spec fn agree(a: [Cell], b: [Cell], columns: [Size]) -> Bool {
  every column in columns { a.get(column) == b.get(column) }
}

spec fn is_filled_in(row: [Cell], columns: [Size]) -> Bool {
  every column in columns {
    row.get(column) is some(cell) and cell is not none and cell != ""
  }
}

pub spec fn contradict(a: [Cell], b: [Cell], dependency: Dependency) -> Bool {
  is_filled_in(a, dependency.key)
    and agree(a, b, dependency.key)
    and not agree(a, b, dependency.facts)
}

// Whether no two rows contradict the dependency.
spec fn holds(dependency: Dependency, rows: [Row]) -> Bool {
  every a in rows {
    every b in rows { not contradict(a, b, dependency) }
  }
}

spec fn Record.is_from(self, row: [Cell], dependency: Dependency) -> Bool {
  is_part(@key, row, dependency.key) and is_part(@facts, row, dependency.facts)
}

// Whether each row is linked to a record with its own key and its own facts.
spec fn Collection.describes(self, rows: [Row], dependency: Dependency) -> Bool {
  @links.size == rows.size and every at, link in @links {
    link < @records.size and @records[link].is_from(rows[at], dependency)
  }
}

// Only a blank key has two records, so a join by any other can't multiply rows.
spec fn Collection.has_unique_keys(self) -> Bool {
  every i, a in @records {
    every j, b in @records { i == j or a.key != b.key or flat.is_blank(a.key) }
  }
}

// Whether two rows link to the same record only if their key is filled in.
spec fn Collection.keeps_blanks_apart(self, rows: [Row], dependency: Dependency) -> Bool {
  every i, row in rows {
    every j in 0..i {
      @links.get(i) != @links.get(j) or is_filled_in(row, dependency.key)
    }
  }
}

fn extract(dependency: Dependency, rows: [Row]) -> Collection? {
  claim (result is not none) == holds(dependency, rows)
  claim if result is some(collection) {
    collection.describes(rows, dependency)
      and collection.has_unique_keys()
      and collection.keeps_blanks_apart(rows, dependency)
  }

  var records = List<Record>(), links = List<Size>(), positions = Map<Row, Size>()
  for at, row in rows {
    invariant links.size == at
    invariant every i in 0..at {
      links[i] < records.size and records[links[i]].is_from(rows[i], dependency)
    }

    invariant every each in records {
      each.first_row < at and each.is_from(rows[each.first_row], dependency)
    }

    invariant every i, each in records { flat.is_blank(each.key) or positions.get(each.key) == i }
    invariant every key, i in positions {
      i < records.size and records[i].key == key and not flat.is_blank(key)
    }

    record = Record {
      key: pick(row, dependency.key),
      facts: pick(row, dependency.facts),
      first_row: at,
    }

    if positions.get(record.key) is some(position) {
      if records[position].facts != record.facts { return none }
      links.push(position)
    } else {
      if not flat.is_blank(record.key) { positions[record.key] = records.size }
      links.push(records.size)
      records.push(record)
    }
  }

  Collection { records, links }
}

// Whether these are the rows' base cells, and a collection of their facts for each split.
pub spec fn Parts.divides(self, layout: Layout, rows: [Row]) -> Bool {
  @base_rows.size == rows.size
    and (every at, row in rows { is_part(@base_rows[at], row, layout.base) })
    and @collections.size == layout.splits.size
    and every at, split in layout.splits {
      @collections[at].describes(rows, split.dependency)
        and @collections[at].has_unique_keys()
        and @collections[at].keeps_blanks_apart(rows, split.dependency)
    }
}

// Returns none if a row contradicts one of the layout's splits.
pub fn divide(layout: Layout, rows: [Row]) -> Parts? {
  claim (result is not none) == every split in layout.splits { holds(split.dependency, rows) }
  claim if result is some(parts) { parts.divides(layout, rows) }

  var collections = List<Collection>()
  for split in layout.splits { collections.push(try extract(split.dependency, rows)) }
  Parts { base_rows: rows.map(row => pick(row, layout.base)), collections }
}

// Joining the parts gives back each row, in its place.
pub proof fn join_undoes_divide(layout: Layout, rows: [Row], at: Size) {
  require at < rows.size and rows[at].size == layout.width

  claim if divide(layout, rows) is some(parts) {
    parts.base_rows.size == rows.size
      and layout.join(
        parts.base_rows[at],
        parts.collections.map(each => each.records[each.links[at]].facts),
      ) == rows[at]
  }
}
