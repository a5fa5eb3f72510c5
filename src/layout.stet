// Where each of a table's columns is kept, and how a row's parts are joined again.
import server/store
import ./flat { Cell, Row, is_part }

pub type Width = Int where 1 <= it <= flat.max_columns

// It's part of a path.
pub type CollectionName = Text where is_collection_name(it), "must be 1 to 64 of a-z, 0-9, _ and -"

fn is_collection_name(name: Str) -> Bool {
  1 <= name.size <= 64 and name.bytes.all(byte => byte is 'a'..='z' | '0'..='9' | '_' | '-')
}

// The statement that rows which agree in the `key` columns also agree in the `facts` columns.
pub data Dependency { key: List<Size>, facts: List<Size> }

pub fn Dependency.columns(self) -> List<Size> { @key + @facts }

// A collection, which holds the facts once for each key.
pub data Split { name: CollectionName, dependency: Dependency }

// `base` has the columns that are still kept with each row. One split's facts may be another's key,
// as a customer's zip code is a city's, and then it comes before that one in `splits`.
pub type Layout {
  pub readonly width: Width,
  pub readonly base: List<Size>,
  pub readonly splits: List<Split>,
}
  claim every column in 0..@width {
    @base.has(column) or any split in @splits { split.dependency.facts.has(column) }
  }

pub Layout is store.Row

pub fn Layout.unsplit(width: Width) -> Layout {
  claim result.width == width and result.splits.is_empty()
  claim result.base.size == width and every at, column in result.base { column == at }

  arranged(width, [])
}

fn arranged(width: Width, take splits: List<Split>) -> Layout {
  var base = List<Size>()
  for column in 0..width {
    if not splits.any(split => split.dependency.facts.has(column)) { base.push(column) }
  }

  Layout { width, base, splits }
}

// Each row stores a link for each collection, so this is part of a table's quota.
const max_splits = 16

pub type Refusal = name_taken | too_many_collections | empties_collection | circular

// Moves the new split's facts out of the base, or out of whichever collection has them now.
pub fn Layout.with_split(self, new: Split) -> Layout {
  if @position_of(new.name) is not none { fail Refusal.name_taken }
  arranged(@width, @splits_with(new))
}

// Whether `with_split` would accept this, under a name that's free.
pub fn Layout.has_room_for(self, dependency: Dependency) -> Bool {
  _ = @splits_with(Split { name: "proposed", dependency }) catch _ { return false }
  true
}

fn Layout.splits_with(self, new: Split) -> List<Split> {
  if @splits.size >= max_splits { fail Refusal.too_many_collections }

  var splits = copy @splits
  for edit split in splits {
    split.dependency.facts.retain(column => not new.dependency.facts.has(column))
    if split.dependency.facts.is_empty() { fail Refusal.empties_collection }
  }

  splits.push(new)
  in_link_order(splits)
}

// Undoes a split. Its facts go to the collection that has its key, or else to the base.
pub fn Layout.without_split(self, undone: Split) -> Layout {
  var splits = @splits.filter(split => split.name != undone.name)
  if edit splits.first_where(split => split.is_parent_of(undone)) is some(parent) {
    parent.dependency.facts.extend(undone.dependency.facts)
  }

  arranged(@width, splits)
}

// Undoes a split, and leaves the other collections as they are.
pub fn Layout.with_facts_in_base(self, undone: Split) -> Layout {
  arranged(@width, @splits.filter(split => split.name != undone.name))
}

// `with_split` keeps this true. It isn't a claim of the type, since saved layouts are older than
// it.
pub fn Layout.has_different_names(self) -> Bool {
  every j in 0..@splits.size {
    every i in 0..j { @splits[i].name != @splits[j].name }
  }
}

pub fn Layout.position_of(self, name: Str) -> Size? {
  @splits.find_where(split => split.name == name)
}

fn Split.leads_to(self, other: Split) -> Bool {
  other.dependency.key.any(column => @dependency.facts.has(column))
}

fn Split.is_parent_of(self, other: Split) -> Bool {
  @leads_to(other) and other.dependency.key.all(column => @dependency.columns().has(column))
}

fn in_link_order(take waiting: List<Split>) -> List<Split> {
  var ordered = List<Split>()
  while not waiting.is_empty() {
    next = waiting.find_where(split => not waiting.any(other => other.leads_to(split)))
    ordered.push(waiting.remove(next else fail Refusal.circular))
  }

  ordered
}

// Whether these are the parts of `row`: its cells in the base, and its facts in each collection.
pub spec fn Layout.are_parts(self, base_cells: [Cell], facts: [Row], row: [Cell]) -> Bool {
  row.size == @width
    and is_part(base_cells, row, @base)
    and facts.size == @splits.size
    and every at, split in @splits { is_part(facts[at], row, split.dependency.facts) }
}

// The row that these parts make. Each column is read from wherever it's kept.
pub spec fn Layout.joined(self, base_cells: [Cell], facts: [Row]) -> [Cell] {
  opaque

  claim result.size == @width
  claim every row: Row {
    if @are_parts(base_cells, facts, row) { result == row }
  }

  range_list(0, @width).map(column => @cell_of(column, base_cells, facts))
}

spec fn Layout.cell_of(self, column: Int, base_cells: [Cell], facts: [Row]) -> Cell {
  if @base.find_where(each => each == column) is some(at) { return try base_cells.get(at) }
  position = try @splits.find_where(split => split.dependency.facts.any(each => each == column))
  at = try @splits[position].dependency.facts.find_where(each => each == column)
  try (try facts.get(position)).get(at)
}

pub fn Layout.join(self, base_cells: [Cell], facts: [Row]) -> Row {
  require base_cells.size == @base.size and facts.size == @splits.size
  require every at, split in @splits { facts[at].size == split.dependency.facts.size }
  claim result == @joined(base_cells, facts)
  claim every row: Row {
    if @are_parts(base_cells, facts, row) { result == row }
  }

  List<Cell>.filled_by(@width, column => @cell_in(column, base_cells, facts))
}

fn Layout.cell_in(self, column: Size, base_cells: [Cell], facts: [Row]) -> Cell {
  claim result == @cell_of(column, base_cells, facts)

  if @base.find(column) is some(at) { return base_cells[at] }
  for position, split in @splits {
    if split.dependency.facts.find(column) is some(at) { return facts[position][at] }
  }

  panic("every column is kept somewhere")
}
