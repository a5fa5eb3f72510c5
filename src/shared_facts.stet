// The facts that a table's rows share, worked out from the flat rows alone. A plan tries each of
// its keys on this. On the stored records it would take quadratic time, since each key that's
// refused would list all the rows of the record that it reaches.
import ./flat { Cell, Edits, Row, pick }
import ./layout { Layout }

// A split's position in the layout, and one of its keys.
type Place = (Size, Row)

data Record { facts: Row, users: Int = 0 }

// It has no record for a blank key, since rows share nothing by one.
pub type SharedFacts { layout: read Layout, records: Map<Place, Record> }

pub fn SharedFacts.new(layout: Layout) -> SharedFacts { SharedFacts { layout, records: Map() } }

pub fn SharedFacts.add(edit self, row: [Cell]) {
  for position, split in @layout.splits {
    key = pick(row, split.dependency.key)
    if flat.is_blank(key) { continue }
    @records.get_or_insert_by((position, key), () => Record {
      facts: pick(row, split.dependency.facts),
    }).users += 1
  }
}

pub fn SharedFacts.remove(edit self, row: [Cell]) {
  for position, split in @layout.splits {
    place: Place = (position, pick(row, split.dependency.key))
    if flat.is_blank(place.1) { continue }
    edit record = @records.get(place) else panic("the row was added")
    record.users -= 1
    if record.users == 0 { _ = @records.swap_remove(place) }
  }
}

// Edits one of the rows that are being settled together, as `Contents.settle` does. `settling` has
// all those rows as they were, and `settled` has the earlier ones as they'll be. Returns none if
// that would change a fact that any other row shows.
pub fn SharedFacts.edited(
  self,
  row: Row,
  edits: Edits,
  settling: SharedFacts,
  settled: SharedFacts,
) -> Row? {
  claim if result is some(cells) { cells.size == row.size and flat.has_edits(cells, edits) }

  var cells = flat.edited(row, edits)
  for position, split in @layout.splits {
    place: Place = (position, pick(cells, split.dependency.key))
    record = @records.get(place) else settled.records.get(place) else continue
    for at, column in split.dependency.facts {
      if not edits.has(column) {
        cells[column] = record.facts[at]
      } else if cells[column] != record.facts[at] and settling.users(place) < record.users {
        return none
      }
    }
  }

  cells
}

fn SharedFacts.users(self, place: Place) -> Int { @records.get(place)?.users else 0 }
